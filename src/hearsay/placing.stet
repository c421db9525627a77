// Arranging a trail one step at a time can leave vaguely dated hearsay where it doesn't fit. This
// moves it, a run at a time, for as long as its dates allow a better place.
import ../conflicts
import ../hearsay
import ../history { History }
import ../promises
import ../runs { Run }
import ../trail { Step, is_reordering }
import ./receipts
import ./tenures { Tenure }

// The search keeps the best order so far when it has handled about this many steps.
const effort_limit = 2_000_000

// Some records that can't all be where an order has them.
data Fault { records: List<Size>, has_hearsay: Bool = true }

// What's wrong with an order, with the worst first.
data Score {
  unblamed: Int,  // The faults that don't list the hearsay that causes them.
  faults: Int,
  misfits: Int,  // The records in those.
  breaks: Int,
  intruders: Int,  // The steps that make a break where the documented accounts leave none.
  missing: Int,    // The points at which a step doesn't follow on from the last.
}

Score is Ordered

// Moves hearsay into a gap that the documented accounts leave, or next to an account that it joins.
// If it would be in a conflict there too, it stays where it is.
pub fn among_owners(owners: [Step], history: History) -> List<Step> {
  require owners.size >= 2
  claim is_reordering(result, owners)
  claim if promises.keeps_to_dates(owners) { promises.keeps_to_dates(result) }

  others = owners.filter(step => not hearsay.is_of_an_owner(step, history))
  if others.size == owners.size { return owners }

  alone = trail.arrange(others)
  known = Set.of(conflicts.contradictions(history, alone).map(each => alone[each.later].record))
  in_order_of(owners, search(owners, history, steps => contradicted(steps, known, history)))
}

// Moves hearsay of a transfer to where the owners have it, and of a loan to where its lender could
// have had the work.
pub fn among_holders(holders: [Step], owners: [Step], history: History) -> List<Step> {
  require holders.size >= 2
  claim is_reordering(result, holders)
  claim if promises.keeps_to_dates(holders) { promises.keeps_to_dates(result) }

  if not holders.any(step => hearsay.is_hearsay(step, history)) { return holders }
  positions = Map.of_pairs(List.filled_by(owners.size, at => (owners[at].record, Int(at))))
  owned = tenures.by_party(owners, history)
  order = search(holders, history, steps => {
    out_of_turn(steps, positions, owned, history)
      + parted_returns(steps, history)
      + receipts.late_loans(steps).map(records => Fault { records })
  })

  in_order_of(holders, order)
}

// The search isn't proved, so its order is checked against the dates.
fn in_order_of(steps: [Step], order: [Step]) -> List<Step> {
  require steps.size >= 2
  claim is_reordering(result, steps) and promises.keeps_to_dates(result)

  turns = Map.of_pairs(List.filled_by(order.size, at => (order[at].record, Int(at))))
  sorted = trail.sorted_between_ends(steps, step => turns[step.record])
  if not trail.is_in_date_order(sorted) { panic("a run only moves to where its dates allow") }
  sorted
}

// Returns the conflicts between owners that hearsay has a part in. The `known` records conflict
// with earlier ones even without it.
fn contradicted(owners: [Step], known: Set<Size>, history: History) -> List<Fault> {
  conflicts.contradictions(history, owners).filter_map(each => {
    has_hearsay = each.listed.any(at => hearsay.is_of_an_owner(owners[at], history))
    if not has_hearsay and known.has(owners[each.later].record) { return none }
    Fault { records: each.listed.map(at => owners[at].record), has_hearsay }
  })
}

// Returns the hearsay that's on the wrong side of a documented account of ownership, for its
// parties or for another account of its event. `positions` says where each record is in the owners'
// trail.
fn out_of_turn(
  holders: [Step],
  positions: Map<Size, Int>,
  owned: Map<Text?, List<Tenure>>,
  history: History,
) -> List<Fault> {
  var found = List<Fault>(), start = 0, first_told = Map<Str, Int>()
  for end in 1..holders.size {
    if not holders[end].is_proved { continue }
    before = positions.get(holders[end].record) else continue
    after = positions[holders[start].record]
    var borrowers = Set<Text?>()
    for step in holders[start + 1..end] {
      var fits = true
      if hearsay.is_of_an_owner(step, history) { fits = after < positions[step.record] < before }
      if step.effect == :entrusts and hearsay.is_hearsay(step, history) {
        lender = step.from.first()
        if owned.get(lender) is some(times) and not borrowers.has(lender) {
          fits = times.any(each => after < each.last and each.first <= before)
        }

        event = history.records[step.record].account.event
        if first_told.get_or_insert(event, end) != end { fits = false }
      }

      if not fits { found.push(Fault { records: [step.record] }) }
      if step.effect == :entrusts { borrowers.add(step.to) }
    }

    start = end
  }

  found
}

// Returns the hearsay of a return that doesn't follow on, with the hearsay of the loan that it
// ends.
fn parted_returns(holders: [Step], history: History) -> List<Fault> {
  var loans = Map<(Text?, Text?), Size>()
  for step in holders {
    if step.effect == :entrusts and hearsay.is_hearsay(step, history) {
      loans[(step.from.first(), step.to)] = step.record
    }
  }

  var found = List<Fault>()
  for at, step in holders {
    if not hearsay.is_of_a_holder(step, history) or hearsay.follows_on(holders, at, history) {
      continue
    }

    if step.effect != :entrusts and loans.get((step.to, step.from.first())) is some(loan) {
      found.push(Fault { records: [loan, step.record] })
    }
  }

  found
}

fn search(arranged: [Step], history: History, faults_in: fn([Step]) -> List<Fault>) -> List<Step> {
  var effort = 0
  var steps = improved(arranged, history, edit effort, faults_in)
  while after_a_detour(steps, history, edit effort, faults_in) is some(better) { steps = better }
  steps
}

// Moves one run at a time to its best place, for as long as that helps and leaves it at no fault.
fn improved(
  take steps: List<Step>,
  history: History,
  edit effort: Int,
  faults_in: fn([Step]) -> List<Fault>,
) -> List<Step> {
  loop {
    faults = faults_in(steps)
    var least = score(steps, faults, history), best: (Run, Int)? = none
    for run in movable_runs(steps, misfits_in(faults), history) {
      if best is not none or effort > effort_limit { break }
      effort += steps.size
      for point in places_for(run, steps, history) {
        if effort > effort_limit { break }
        effort += steps.size
        moved = move(edit steps, run, point)
        left = faults_in(steps)
        scored = score(steps, left, history)
        if scored < least and not has_any(steps, moved, misfits_in(left)) {
          least = scored
          best = (run, point)
        }

        _ = move(edit steps, moved, if point < run.start { run.end } else { run.start })
      }
    }

    (run, point) = best else return steps
    _ = move(edit steps, run, point)
  }
}

// It can take several moves to mend a fault. This tries a first move that's no help by itself.
fn after_a_detour(
  steps: [Step],
  history: History,
  edit effort: Int,
  faults_in: fn([Step]) -> List<Fault>,
) -> List<Step>? {
  faults = faults_in(steps)
  misfits = misfits_in(faults)
  to_beat = score(steps, faults, history)
  for run in movable_runs(steps, misfits, history) {
    if effort > effort_limit or not has_any(steps, run, misfits) { break }
    for point in places_for(run, steps, history) {
      if effort > effort_limit { break }
      var tried = copy steps
      _ = move(edit tried, run, point)
      tried = improved(tried, history, edit effort, faults_in)
      left = faults_in(tried)
      if score(tried, left, history) < to_beat and not has_any(steps, run, misfits_in(left)) {
        return tried
      }
    }
  }

  none
}

fn misfits_in(faults: [Fault]) -> Set<Size> { Set.of(faults.flat_map(fault => fault.records)) }

fn score(steps: [Step], faults: [Fault], history: History) -> Score {
  var breaks = 0, intruders = 0, missing = 0, after = 0
  for at in 1..steps.size {
    if not hearsay.follows_on(steps, at, history) { missing += 1 }
    if not steps[at].is_proved { continue }
    here = steps[after].to
    if steps[at].starts_from(here) {
      elsewhere = steps[after + 1..at].count(step => not step.stays_at(here))
      intruders += elsewhere
      if elsewhere > 0 { breaks += 1 }
    } else {
      breaks += 1
    }

    after = at
  }

  Score {
    unblamed: faults.count(fault => not fault.has_hearsay),
    faults: faults.size,
    misfits: misfits_in(faults).size,
    breaks,
    intruders,
    missing,
  }
}

// Hearsay moves with what it joins, or alone. Documented accounts move only to make way for a
// misfit, and never part from those that they join. Runs with a misfit come first.
fn movable_runs(steps: [Step], misfits: Set<Size>, history: History) -> List<Run> {
  var found = Set<Run>()
  chains = hearsay.longest_runs(steps, history, step => {
    hearsay.is_of_an_owner(step, history) or hearsay.is_of_a_holder(step, history)
  })

  found.extend(chains)
  for chain in chains {
    for at in chain.start..chain.end {
      found.extend([
        Run { ..chain, start: at },
        Run { ..chain, end: at + 1 },
        Run { start: at, end: at + 1 },
      ])
    }
  }

  pieces = hearsay.longest_runs(steps, history, _ => true)
  urgent = (found.keys() + pieces).filter(run => has_any(steps, run, misfits))
  urgent + found.keys().filter(run => {
    hearsay.is_of_an_owner(steps[run.start], history) and not has_any(steps, run, misfits)
  })
}

fn has_any(steps: [Step], run: Run, records: Set<Size>) -> Bool {
  not records.is_empty() and steps[run.start..run.end].any(step => records.has(step.record))
}

// Returns the other points that a run's dates allow, at which it joins a step or parts none that
// join. The latest is first.
fn places_for(run: Run, steps: [Step], history: History) -> List<Int> {
  dated = run.dated(steps)
  var first = run.start, last = run.end
  while first > 1 and dated.ended_from <= steps[first - 1].span.last { first -= 1 }
  while last < steps.size - 1 and steps[last].span.first <= dated.begun_by { last += 1 }

  List.filled_by(last + 1 - first, offset => last - offset).filter(point => {
    (point < run.start or run.end < point)
      and (not hearsay.follows_on(steps, point, history)
        or steps[run.start].starts_from(steps[point - 1].to)
        or steps[point].starts_from(steps[run.end - 1].to))
  })
}

// Moves a run to just before `steps[point]`, and returns where it is then.
fn move(edit steps: List<Step>, run: Run, point: Int) -> Run {
  size = run.end - run.start
  (start, middle, end) = if point < run.start {
    (point, run.start, run.end)
  } else {
    (run.start, run.end, point)
  }

  steps[start..middle].reverse()
  steps[middle..end].reverse()
  steps[start..end].reverse()
  if point < run.start { Run { start, end: start + size } } else { Run { start: end - size, end } }
}
