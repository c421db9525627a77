// A trail shows just one of the orders that its dates allow. This widens its breaks to take in the
// days on which their missing steps would fall in the others.
import ./dates { Span }
import ./orders
import ./points { Points }
import ./trail { Break, Step }

// Returns `breaks`, each with the span to report. Gaps of another kind stand for `unreported`.
pub fn widen(breaks: [Break], unreported: [Break], steps: [Step]) -> List<Break> {
  // Widening never adds a gap, drops one or takes a day from one.
  claim are_widened(result, breaks)

  if breaks.is_empty() { return [] }

  var widened = stretched_by_hearsay(breaks, steps)
  doubt = doubtful_days(breaks, unreported, steps)
  for span in doubt.spans { cover(edit widened, span) }

  if doubt.untried is some(life) {
    for edit each in widened { each.has_too_many_orders = covers([each], life) }
  }

  widened
}

spec fn are_widened(wide: [Break], breaks: [Break]) -> Bool {
  wide.size == breaks.size and every at, each in breaks {
    wide[at].after == each.after
      and wide[at].before == each.before
      and wide[at].span.first <= each.span.first
      and each.span.last <= wide[at].span.last
  }
}

// Stretches each break over the reach of the hearsay in it, unless the breaks have those days.
fn stretched_by_hearsay(breaks: [Break], steps: [Step]) -> List<Break> {
  claim are_widened(result, breaks)

  open = dates.union(breaks.map(each => each.span))
  breaks.map(each => {
    // A loan could have begun at another point even if it joins up here.
    loans = steps[each.after + 1..each.before].filter(step => step.effect == :entrusts)
    reach = (each.loose.map(at => steps[at]) + loans).flat_map(step => step.leeway.reach)
    wanted = reach.filter(span => not open.any(days => days.includes(span)))
    Break {
      ..each,
      span: if wanted.is_empty() { each.span } else { each.span.joined(dates.extent(wanted)) },
    }
  })
}

// Spans in which a missing step could have been. If there were too many orders to try, then it
// could have been on any day of the trail, and `untried` has those.
data Doubt { spans: List<Span>, untried: Span? }

fn doubtful_days(breaks: [Break], unreported: [Break], steps: [Step]) -> Doubt {
  told = Points.new(steps)
  var spans = missing_in(breaks, told).map(at => told.for_strays(at))
  var readings: List<Points> = [told]

  // An unproved step's date can't hold the others in place, so they're tried without it too.
  proved = Points.new(steps.filter(step => step.is_proved))
  if proved.steps.size < steps.size { readings.push(proved) }

  all = breaks + unreported
  var untried: Span? = none
  for points in readings {
    missing = missing_in(breaks, points)
    if missing.is_empty() { continue }
    spans += missing.map(at => points.for_loose_ends(at))
    life = trail.extent(points.steps)

    // Hearsay that's held in place has its reach instead.
    free = Points.new(points.steps.filter(step => not step.is_held_in_place()))
    days = orders.days_of_missing_steps(free.steps, free.missing.size)
    if days is none { untried = life }
    spans += (days else [life]).filter(span => not covers(all, span))
  }

  spans += missing_in(breaks, proved).map(at => proved.for_unexplained_start(at))
  Doubt { spans, untried }
}

// Returns the points inside `breaks` at which a step is missing.
fn missing_in(breaks: [Break], points: Points) -> List<Int> {
  points.missing.filter(at => covers(breaks, points.days[at]))
}

// Stretches the nearest break over `span`, unless the breaks have all its days already.
fn cover(edit breaks: List<Break>, span: Span) {
  require not breaks.is_empty()
  claim every day: Int {
    if span.has(day) or have_day(old breaks, day) { have_day(breaks, day) }
  }

  if covers(breaks, span) { return }
  nearest = breaks.find_min_by(each => {
    distance = (each.span.first - span.first).abs() + (each.span.last - span.last).abs()
    (not each.span.overlaps(span), distance)
  }) else panic("there's a break")

  breaks[nearest].span = breaks[nearest].span.joined(span)
}

spec fn have_day(breaks: [Break], day: Int) -> Bool {
  any each in breaks { each.span.first <= day <= each.span.last }
}

fn covers(breaks: [Break], span: Span) -> Bool {
  claim if result {
    every day in span.first..span.last + 1 { have_day(breaks, day) }
  }

  dates.cover(breaks.map(each => each.span), span)
}
