// A trail shows just one of the orders that its dates allow. This widens its breaks to take in the
// days on which their missing steps would fall in the others.
import ./dates { Span }
import ./points { Points }
import ./trail { Break, Step }

// Returns `breaks`, which are some of those in `steps`, each with the span to report.
pub fn widen(breaks: [Break], steps: [Step]) -> List<Break> {
  if breaks.is_empty() { return [] }

  var spans = List<Span>()
  told = Points.new(steps)
  for at in reported(told, breaks) {
    spans.push(told.for_loose_ends(at).joined(told.for_strays(at)))
  }

  // An unproved step's date can't hold the others in place, so they're tried without it too.
  if steps.any(step => not step.is_proved) {
    proved = Points.new(steps.filter(step => step.is_proved))
    for at in reported(proved, breaks) { spans.push(proved.for_loose_ends(at)) }
  }

  var widened = copy breaks
  for span in spans { cover(edit widened, span) }
  widened
}

// Returns the points inside `breaks` at which a step is missing.
fn reported(points: Points, breaks: [Break]) -> List<Int> {
  points.missing.filter(at => covers(breaks, points.days[at]))
}

// Stretches the nearest break over `span`, unless the breaks have all its days already.
fn cover(edit breaks: List<Break>, span: Span) {
  require not breaks.is_empty()

  if covers(breaks, span) { return }
  nearest = breaks.find_min_by(each => {
    (each.span.first - span.first).abs() + (each.span.last - span.last).abs()
  }) else panic("there's a break")

  breaks[nearest].span = breaks[nearest].span.joined(span)
}

fn covers(breaks: [Break], span: Span) -> Bool {
  var day = Int(span.first)
  for each in breaks.sorted_by(one => one.span.first) {
    if each.span.has(day) { day = each.span.last + 1 }
  }

  day > span.last
}
