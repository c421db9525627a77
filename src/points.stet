// Tries the steps that don't join up at the other points of a trail that their dates allow, to see
// when the missing step would then have been.
import time { DayNumber }
import ./dates { Span }
import ./hearsay/receipts
import ./runs { DatedRun, Run }
import ./trail { Step }

// The points of an arranged trail. Point `at` is just before `steps[at]`.
pub type Points {
  pub readonly steps: List<Step>,
  pub readonly days: List<Span>,    // When each could have been, going by the proved steps.
  pub readonly missing: List<Int>,  // Those at which a step doesn't follow on from the last.
}

pub fn Points.new(steps: [Step]) -> Points {
  require steps.size >= 2

  life = trail.extent(steps)
  var days = List.filled(steps.size, life)
  var missing = List<Int>()
  var first = life.first
  var last = life.last
  for at in 1..steps.size {
    days[at].first = first
    if steps[at].is_proved { first = max(first, steps[at].span.first) }
    if not steps[at].starts_from(steps[at - 1].to) { missing.push(at) }
  }

  for at in reverse 1..steps.size {
    if steps[at].is_proved { last = min(last, steps[at].span.last) }
    days[at].last = last
  }

  Points { steps, days, missing }
}

// Returns when the step that's missing at a point could have been, if it ended a loan or a trip
// just before that point, or began one just after. A transfer isn't expected to be undone, so the
// steps that it joins hold it in place. But a restitution undoes a seizure, as a return does a
// loan. A loan that has a receipt isn't a loose end.
pub fn Points.for_loose_ends(self, at: Int) -> Span {
  var span = @days[at], run = runs.empty_at(at)
  for start in reverse @piece_start(at)..at {
    if @steps[start].is_transfer() and not @steps[start].seizes() { break }
    if receipts.is_ended(@steps[start]) { break }
    run = run.grown(start, @steps)
    if not @steps[start].moves() { continue }

    // It could have set out on any of the work's visits to its first stop.
    for point in @open_to(run) {
      if @could_set_out(run, point) { span = span.joined(@days_after(run, point)) }
    }
  }

  // Hearsay that's held in place can't have begun anywhere else.
  if @steps[at].is_held_in_place() { return span }

  has_no_way_in = not @steps.any(step => step.moves() and @steps[at].starts_from(step.to))
  run = runs.empty_at(at)
  for last in at..@piece_end(at) {
    if @steps[last].is_transfer() and not @steps[last].restores() { break }
    run = run.grown(last, @steps)
    if not @steps[last].moves() { continue }

    // It could have come back on any visit to its last stop. If the trail joins up without it and
    // nothing leads to it, then nothing had to come first, so any earlier point will do as well.
    is_free = has_no_way_in and @steps[run.end].starts_from(@steps[at - 1].to)
    for point in @open_to(run) {
      fits = @joins_end(run, point) or (is_free and point < at)
      if fits and not @joins_start(run, point) { span = span.joined(@days_before(run, point)) }
    }
  }

  span
}

// Returns the same if the work next moves by a handover or a crossing, from a stop that nothing
// brings it to. That could be as early as its dates allow, however many more steps it would miss.
pub fn Points.for_unexplained_start(self, at: Int) -> Span {
  moves = @steps[at..@piece_end(at)].filter(step => step.moves() or step.is_transfer())
  var starts = moves.first_items(1).filter(step => not step.is_transfer())

  // If a loan is shown after its own return, that doesn't say how the lender got the work.
  if moves is [back, out, ..] and back.effect == :other and out.effect == :entrusts {
    if back.starts_from(out.to) { starts.push(out) }
  }

  var span = @days[at]
  for step in starts {
    if not lead_to(step, @steps[..at]) and first_day_adrift(step, @steps[..at]) is some(day) {
      span.first = min(span.first, day)
    }
  }

  span
}

// Says whether one of the `earlier` steps brings the work to where `step` starts, on a visit that
// isn't surely over by then.
fn lead_to(step: Step, earlier: [Step]) -> Bool {
  for at, other in reverse earlier {
    if not step.starts_from(other.to) {
      if other.span.is_before(step.span) { return false }
    } else if at == 0 or other.moves() or other.is_transfer() {
      return true
    }
  }

  false
}

// Returns the first day on which a step could be missing just before `step`, in any order.
fn first_day_adrift(step: Step, earlier: [Step]) -> DayNumber? {
  surely_before = earlier.filter(other => other.span.is_before(step.span))
  since = surely_before.map(other => other.span.first).max() else dates.first_day
  elsewhere = earlier.filter(other => since <= other.span.last and not step.starts_from(other.to))
  elsewhere.map(other => max(since, other.span.first)).min()
}

// Returns when the step that's missing at a point could have been, if the steps on either side of
// it join up at neither end.
pub fn Points.for_strays(self, at: Int) -> Span {
  var span = @days[at]
  if @missing.last_where(other => other < at) is some(start) {
    span = span.joined(@after_stray(Run { start, end: at }.dated(@steps)))
  }

  if @missing.first_where(other => other > at) is some(end) {
    span = span.joined(@before_stray(Run { start: at, end }.dated(@steps)))
  }

  span
}

// Returns the same for both ends of a run.
pub fn Points.for_stray(self, run: Run) -> Span {
  if not @missing.has(run.start) or not @missing.has(run.end) { return @days[run.start] }
  dated = run.dated(@steps)
  @before_stray(dated).joined(@after_stray(dated))
}

fn Points.before_stray(self, run: DatedRun) -> Span {
  var span = @days[run.start]
  for point in @homes_for(run) {
    if not @joins_start(run, point) { span = span.joined(@days_before(run, point)) }
  }

  span
}

fn Points.after_stray(self, run: DatedRun) -> Span {
  var span = @days[run.end]
  for point in @homes_for(run) {
    if not @joins_end(run, point) { span = span.joined(@days_after(run, point)) }
  }

  span
}

// A stray run belongs where one of its ends would join. Failing that, it could be anywhere. But it
// isn't stray if the hearsay at one end is held in place.
fn Points.homes_for(self, run: DatedRun) -> List<Int> {
  if @steps[run.start].is_held_in_place() or @steps[run.end - 1].is_held_in_place() { return [] }
  open = @open_to(run)
  joining = open.filter(point => @joins_start(run, point) or @joins_end(run, point))
  if joining.is_empty() { open } else { joining }
}

// Returns the other points at which the dates allow a run.
fn Points.open_to(self, run: DatedRun) -> List<Int> {
  var open = List<Int>()
  for point in 1..@steps.size {
    if run.start <= point <= run.end { continue }
    if @days[point].first <= run.begun_by and run.ended_from <= @days[point].last {
      open.push(point)
    }
  }

  open
}

fn Points.joins_start(self, run: DatedRun, point: Int) -> Bool {
  @steps[run.start].starts_from(@steps[point - 1].to)
}

// A visit to a stop can begin with a missing step, and be known only from the step after it.
fn Points.could_set_out(self, run: DatedRun, point: Int) -> Bool {
  if @joins_start(run, point) { return true }
  next = @steps[point]
  if next.starts_from(@steps[point - 1].to) { return false }

  giver: Text? = if next.is_transfer() { next.giver() } else { next.from.first() }
  @steps[run.start].starts_from(giver)
    or (next.restores() and @steps[run.start].starts_from(next.to))
}

fn Points.joins_end(self, run: DatedRun, point: Int) -> Bool {
  @steps[point].starts_from(@steps[run.end - 1].to)
}

fn Points.days_before(self, run: DatedRun, point: Int) -> Span {
  Span { first: @days[point].first, last: min(@days[point].last, run.begun_by) }
}

fn Points.days_after(self, run: DatedRun, point: Int) -> Span {
  Span { first: max(@days[point].first, run.ended_from), last: @days[point].last }
}

// These say how far the steps on each side of a point follow on, short of the making and the offer.
fn Points.piece_start(self, at: Int) -> Int { @missing.last_where(other => other < at) else 1 }

fn Points.piece_end(self, at: Int) -> Int {
  @missing.first_where(other => other > at) else (@steps.size - 1)
}
