// Follows a trail in every order that its dates allow. If a work went to one stop twice and came
// back once, either visit could be the one with a step missing, whichever the trail shows.
import time { DayNumber }
import ./dates { Span }
import ./trail { Step }

// The orders can double with each vague date, so the search stops when it has handled about this
// many steps.
const effort_limit = 2_000_000

type Search {
  steps: List<Step>,           // Those between the making and the offer, by their first days.
  proved_by: List<DayNumber>,  // The earliest last day among the proved steps from each one on.
  passed_once: Set<Text>,      // The stops with just one way in and one way out.
}

// How far an order has got. Orders with the same progress can go on in the same ways.
data Progress {
  here: Text?,
  since: DayNumber,  // The earliest that it can be by now, going by the proved steps.
  ready: List<Int>,  // The steps that the dates allow next.
  later: Int,        // The steps from this one on have to wait for one of those.
}

// For each progress, the days of the first missing step, the second and so on, in the orders that
// get there with the fewest.
type Frontier = Map<Progress, List<Span>>

// Returns the days of each missing step, in all the orders that have the fewest. `most` is how many
// the arranged trail has. Returns none if there are too many orders to try.
pub fn days_of_missing_steps(steps: [Step], most: Size) -> List<Span>? {
  require steps.size >= 2

  life = trail.extent(steps)
  search = Search.new(steps, life)
  var frontier = Frontier(), effort = 0
  frontier[
    search.refilled(Progress { here: steps[0].to, since: life.first, ready: [], later: 0 })
  ] = []
  for _ in search.steps {
    var next = Frontier()
    for progress, missing in frontier {
      days = search.days_at(progress)
      for at in search.choices(progress) {
        joins = search.steps[at].starts_from(progress.here)
        if not joins and missing.size == most { continue }

        // Following a single order costs nothing, however long it is.
        if not next.is_empty() { effort += progress.ready.size + missing.size }
        if effort > effort_limit { return none }
        var so_far = copy missing
        if not joins { so_far.push(days) }
        edit kept = next.get_or_insert(search.after(progress, at), copy so_far)
        kept = merged(kept, so_far)
      }
    }

    frontier = next
  }

  var fewest: List<Span>? = none
  for progress, missing in frontier {
    joins = steps[steps.size - 1].starts_from(progress.here)
    all = if joins { missing } else { missing + [search.days_at(progress)] }
    fewest = merged(fewest else all, all)
  }

  some(fewest else panic("the arranged trail is one of the orders"))
}

// Returns the shorter list of missing steps, or if they're as long, one that takes in both.
fn merged(a: [Span], b: [Span]) -> List<Span> {
  if a.size < b.size { return a }
  if b.size < a.size { return b }
  List.filled_by(a.size, at => a[at].joined(b[at]))
}

fn Search.new(all: [Step], life: Span) -> Search {
  steps = all[1..all.size - 1].sorted_by(step => step.span.first)
  var proved_by = List.filled(steps.size + 1, life.last)
  for at, step in reverse steps {
    proved_by[at] = if step.is_proved {
      min(step.span.last, proved_by[at + 1])
    } else {
      proved_by[at + 1]
    }
  }

  var ways_in = Map<Text, Int>(), ways_out = Map<Text, Int>()
  for step in all {
    if step.to is some(to) { ways_in.increment(to) }
    for from in step.from { ways_out.increment(from) }
  }

  once = ways_in.keys().filter(stop => ways_in.get(stop) == 1 and ways_out.get(stop) == 1)
  Search { steps, proved_by, passed_once: Set.of(once) }
}

fn Search.after(self, progress: Progress, taken: Int) -> Progress {
  step = @steps[taken]
  @refilled(Progress {
    here: step.to,
    since: if step.is_proved { max(progress.since, step.span.first) } else { progress.since },
    ready: progress.ready.filter(at => at != taken),
    later: progress.later,
  })
}

// Makes ready each step that no remaining step is certainly before.
fn Search.refilled(self, take progress: Progress) -> Progress {
  var deadline = dates.last_day
  for at in progress.ready { deadline = min(deadline, @steps[at].span.last) }
  while @steps.get(progress.later) is some(step) and step.span.first <= deadline {
    deadline = min(deadline, step.span.last)
    progress.ready.push(progress.later)
    progress.later += 1
  }

  progress
}

// Returns when a step that's missing at this point could have been.
fn Search.days_at(self, progress: Progress) -> Span {
  var last = @proved_by[progress.later]
  for at in progress.ready {
    if @steps[at].is_proved { last = min(last, @steps[at].span.last) }
  }

  Span { first: progress.since, last }
}

// Returns the steps that are worth trying next. Some can be taken at once if they don't move the
// date on, since putting them off could neither save a missing step nor give one more days. Those
// are a sighting here, and either half of a lone round trip.
fn Search.choices(self, progress: Progress) -> List<Int> {
  here = progress.here else return progress.ready
  due = progress.ready.filter(at => {
    step = @steps[at]
    step.from.size == 1 and (not step.is_proved or step.span.first <= progress.since)
  })

  var leads_back = Set<Str>()
  for at in due {
    step = @steps[at]
    if step.to == here and @passed_once.has(step.from[0]) { leads_back.add(step.from[0]) }
  }

  for at in due {
    step = @steps[at]
    if not step.starts_from(here) { continue }
    comes_back = step.to is some(to) and (to == here or leads_back.has(to))
    if comes_back or @passed_once.has(here) { return [at] }
  }

  progress.ready
}
