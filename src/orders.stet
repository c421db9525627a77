// Follows a trail in every order that its dates allow. If a work went to one stop twice and came
// back once, either visit could be the one with a step missing, whichever the trail shows.
import time { DayNumber }
import ./dates { Span }
import ./trail { Step }

// The orders can double with each vague date, so the search stops when it has handled about this
// many steps.
const effort_limit = 2_000_000

type Search {
  steps: List<Step>,           // Those between the making and the offer, by their first days.
  positions: List<Size>,       // Where each of them is in the trail.
  proved_by: List<DayNumber>,  // The earliest last day among the proved steps from each one on.
  passed_once: Set<Text>,      // The unwatched stops with just one way in and one way out.
}

// How far an order has got. Orders with the same progress can go on in the same ways.
data Progress {
  here: Text?,
  since: DayNumber,  // The earliest that it can be by now, going by the proved steps.
  ready: List<Int>,  // The steps that the dates allow next.
  later: Int,        // The steps from this one on have to wait for one of those.
}

// A point in some orders. It has the work at `here`, with that many steps missing so far.
pub data Stage { here: Text?, days: Span, missed: Size, branches: List<Branch> = [] }

// Taking the trail's step at this position leads to that stage, which is later in their list.
pub data Branch { step: Size, stage: Size }

// Returns the days of each missing step, in all the orders that have the fewest. `most` is how many
// the arranged trail has. Returns none if there are too many orders to try.
pub fn days_of_missing_steps(steps: [Step], most: Size) -> List<Span>? {
  require steps.size >= 2

  var found = List<Span>()
  for stage in try stages(steps, most, Set()) {
    if stage.branches.all(branch => steps[branch.step].starts_from(stage.here)) { continue }
    if stage.missed == found.size { found.push(stage.days) }
    found[stage.missed] = found[stage.missed].joined(stage.days)
  }

  found
}

// Returns the stages of the orders that miss the fewest steps, from just after the making to just
// after the offer. A stage that only other orders reach has no branches. A lone visit is tried at
// just one time, unless its stop is `watched`. Returns none if there are too many orders to try.
pub fn stages(steps: [Step], most: Size, watched: Set<Text>) -> List<Stage>? {
  require steps.size >= 2

  life = trail.extent(steps)
  search = Search.new(steps, life, watched)
  start = search.refilled(Progress { here: steps[0].to, since: life.first, ready: [], later: 0 })
  var found: List<Stage> = [search.stage_at(start, 0)]
  var frontier = Map<Progress, Size>(), effort = 0
  frontier[start] = 0
  for _ in search.steps {
    var next = Map<Progress, Size>()
    for progress, from in frontier {
      for at in search.choices(progress) {
        missed = found[from].missed_after(search.steps[at])
        if missed > most { continue }

        // Following a single order costs nothing, however long it is.
        if not next.is_empty() { effort += progress.ready.size + found[from].missed }
        if effort > effort_limit { return none }
        onward = search.after(progress, at)
        stage = next.get(onward) else found.size
        if stage == found.size {
          found.push(search.stage_at(onward, missed))
          next[onward] = stage
        }

        found[stage].missed = min(found[stage].missed, missed)
        found[from].branches.push(Branch { step: search.positions[at], stage })
      }
    }

    frontier = next
  }

  with_fewest_missing(found, frontier.values(), steps)
}

fn Stage.missed_after(self, step: Step) -> Size {
  if step.starts_from(@here) { @missed } else { @missed + 1 }
}

// Leads the `last` stages on to the offer, and keeps just the branches that miss the fewest steps.
fn with_fewest_missing(take found: List<Stage>, last: [Size], steps: [Step]) -> List<Stage> {
  offer = steps[steps.size - 1]
  fewest = last.map(at => found[at].missed_after(offer)).min()
    else panic("the arranged trail is one of the orders")

  to_offer = Branch { step: steps.size - 1, stage: found.size }
  for at in last { found[at].branches.push(to_offer) }
  found.push(Stage { here: offer.to, days: offer.span, missed: fewest })
  for at in reverse 0..to_offer.stage {
    found[at].branches = found[at].branches.filter(branch => {
      next = found[branch.stage]
      next.missed == found[at].missed_after(steps[branch.step])
        and (branch == to_offer or not next.branches.is_empty())
    })
  }

  found
}

fn Search.new(all: [Step], life: Span, watched: Set<Text>) -> Search {
  positions = List.filled_by(all.size - 2, at => Size(at + 1)).sorted_by(at => all[at].span.first)
  steps = positions.map(at => all[at])
  var proved_by = List.filled(steps.size + 1, life.last)
  for at, step in reverse steps {
    proved_by[at] = if step.is_proved {
      min(step.span.last, proved_by[at + 1])
    } else {
      proved_by[at + 1]
    }
  }

  var ways_in = Map<Text, Int>(), ways_out = Map<Text, Int>()
  for step in all {
    if step.to is some(to) { ways_in.increment(to) }
    for from in step.from { ways_out.increment(from) }
  }

  once = ways_in.keys().filter(stop => ways_in.get(stop) == 1 and ways_out.get(stop) == 1)
  Search { steps, positions, proved_by, passed_once: Set.of(once).difference(watched) }
}

fn Search.after(self, progress: Progress, taken: Int) -> Progress {
  step = @steps[taken]
  @refilled(Progress {
    here: step.to,
    since: if step.is_proved { max(progress.since, step.span.first) } else { progress.since },
    ready: progress.ready.filter(at => at != taken),
    later: progress.later,
  })
}

// Makes ready each step that no remaining step is certainly before.
fn Search.refilled(self, take progress: Progress) -> Progress {
  var deadline = dates.last_day
  for at in progress.ready { deadline = min(deadline, @steps[at].span.last) }
  while @steps.get(progress.later) is some(step) and step.span.first <= deadline {
    deadline = min(deadline, step.span.last)
    progress.ready.push(progress.later)
    progress.later += 1
  }

  progress
}

// Its days are when a step that's missing at this point could have been.
fn Search.stage_at(self, progress: Progress, missed: Size) -> Stage {
  var last = @proved_by[progress.later]
  for at in progress.ready {
    if @steps[at].is_proved { last = min(last, @steps[at].span.last) }
  }

  Stage { here: progress.here, days: Span { first: progress.since, last }, missed }
}

// Returns the steps that are worth trying next. Some can be taken at once if they don't move the
// date on, since putting them off could neither save a missing step nor give one more days. Those
// are a sighting here, and either half of a lone round trip.
fn Search.choices(self, progress: Progress) -> List<Int> {
  here = progress.here else return progress.ready
  due = progress.ready.filter(at => {
    step = @steps[at]
    step.from.size == 1 and (not step.is_proved or step.span.first <= progress.since)
  })

  var leads_back = Set<Str>()
  for at in due {
    step = @steps[at]
    if step.to == here and @passed_once.has(step.from[0]) { leads_back.add(step.from[0]) }
  }

  for at in due {
    step = @steps[at]
    if not step.starts_from(here) { continue }
    comes_back = step.to is some(to) and (to == here or leads_back.has(to))
    if comes_back or @passed_once.has(here) { return [at] }
  }

  progress.ready
}
