// Hearsay is any unproved account, but not a disputed one. It can't close a gap, so all that's left
// to decide is where it's shown, and which days its gap has to take in. That takes seven stages.
//
// `tracks.follow` runs the first five, as it puts the owners and then the holders in order:
// 1. `placing.among_owners` moves hearsay of an owner to where it fits the other accounts.
// 2. `ties.leeways` gives it a `Leeway`: the days that those accounts hold it within, if they do,
//    and the days that its gap has to reach.
// 3. `receipts.added_to` marks each undocumented loan that a documented return has to end.
// 4. `placing.among_holders` moves hearsay of a transfer to where the owners have it, and of a loan
//    to where its lender could have had the work. `inventories.arranged_with` runs this stage.
// 5. `lenders.leeways` gives each undocumented loan its `Leeway`, with the days that it could have
//    run on for. `receipts.cut_short` then ends those days at its return, if it has one.
//
// `Timeline.new` runs the other two, as it turns the breaks in those trails into gaps:
// 6. `widening.widen` stretches each break over the reach of the hearsay in it. It tries any that
//    isn't held in place at the trail's other `Points`, as it does a vaguely dated paper.
// 7. `open_days.keep` puts back each day that's in a gap when the hearsay is left out altogether.
//
// Stages 3 and 5 treat a disputed loan as they do hearsay of one. Three more modules change
// nothing, and only answer the stages' questions:
// - `tenures` says when each party was the owner.
// - `intervals` says who had the work between one step and the next, in any order that fits.
// - `lending` puts those two together, to say when a loan could have begun and ended.
import ./hearsay/lenders
import ./hearsay/placing
import ./hearsay/receipts
import ./hearsay/ties
import ./history { History }
import ./promises
import ./runs { Run }
import ./tracks { still_traced }
import ./trail { Leeway, Step }

// Returns the owners' trail with its hearsay in place, and with its leeway. That's stages 1 and 2.
pub fn fitted_among_owners(arranged: [Step], history: History) -> List<Step> {
  require arranged.size >= 2
  claim if promises.keeps_to_dates(arranged) { promises.keeps_to_dates(result) }
  claim if promises.trace_records(arranged, :ownership, history) {
    promises.trace_records(result, :ownership, history)
  }

  placed = placing.among_owners(arranged, history)
  prove if promises.trace_records(arranged, :ownership, history) {
    promises.trace_records(placed, :ownership, history)
  }

  owners = trail.with_leeways(placed, ties.leeways(placed, history))
  proof still_traced(owners, placed, :ownership, history)
  owners
}

// Gives the hearsay in the holders' trail its leeway, and moves nothing. That's stage 5.
pub fn tied_among_holders(holders: [Step], owners: [Step], history: History) -> List<Step> {
  claim if promises.keeps_to_dates(holders) { promises.keeps_to_dates(result) }
  claim if promises.trace_records(holders, :custody, history) {
    promises.trace_records(result, :custody, history)
  }

  leeways = holders_leeways(holders, owners, history)
  tied = trail.with_leeways(without_needless_handovers(holders, history), leeways)
  proof still_traced(tied, holders, :custody, history)
  tied
}

// A transfer that's held in place among the owners is held here too, and their gaps have its reach.
fn holders_leeways(holders: [Step], owners: [Step], history: History) -> Map<Size, Leeway> {
  var found = lenders.leeways(holders, owners, history)
  receipts.cut_short(edit found, holders)
  for step in owners {
    if step.is_held_in_place() { found[step.record] = Leeway { within: step.leeway.within } }
  }

  found
}

// Hearsay that a custodian became the owner moves nothing, if they have the work already.
fn without_needless_handovers(holders: [Step], history: History) -> List<Step> {
  claim result.size == holders.size
  claim every at, step in holders {
    result[at] == Step { ..step, from: result[at].from }
      and every stop in result[at].from { step.from.has(stop) }
  }

  List.filled_by(holders.size, at => {
    step = holders[at]
    is_kept = at > 0
      and is_of_an_owner(step, history)
      and holders[at - 1].to == step.to
      and step.to is some(party)
      and history.custodians.has(party)
    Step { ..step, from: step.from.filter(stop => not is_kept or step.to == stop) }
  })
}

pub fn is_hearsay(step: Step, history: History) -> Bool {
  history.records[step.record].standing == :unproved
}

// Hearsay of a seizure or a restitution doesn't count, as it's never fitted to the other accounts.
pub fn is_of_an_owner(step: Step, history: History) -> Bool {
  is_hearsay(step, history)
    and history.records[step.record].account.kind is :owned | :sale | :gift | :inheritance
}

pub fn is_of_a_holder(step: Step, history: History) -> Bool {
  is_hearsay(step, history) and history.records[step.record].account.kind.subject == :custody
}

// Says whether the step at `at` is another account of the event before it.
pub fn is_retold(steps: [Step], at: Int, history: History) -> Bool {
  records = history.records
  records[steps[at].record].account.event == records[steps[at - 1].record].account.event
}

pub fn follows_on(steps: [Step], at: Int, history: History) -> Bool {
  steps[at].starts_from(steps[at - 1].to) or is_retold(steps, at, history)
}

// Returns the longest runs of the steps that count, between the making and the offer.
pub fn longest_runs(steps: [Step], history: History, counts: fn(Step) -> Bool) -> List<Run> {
  var found = List<Run>()
  for at in 1..steps.size - 1 {
    if not counts(steps[at]) { continue }
    if found.last()?.end == at and follows_on(steps, at, history) {
      found[found.size - 1].end = at + 1
    } else {
      found.push(Run { start: at, end: at + 1 })
    }
  }

  found
}
