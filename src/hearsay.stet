// Terms for the hearsay in a trail. That's any unproved account, but not a disputed one.
import ./history { History }
import ./runs { Run }
import ./trail { Step }

pub fn is_hearsay(step: Step, history: History) -> Bool {
  history.records[step.record].standing == :unproved
}

// Hearsay of a seizure or a restitution doesn't count, as it's never fitted to the other accounts.
pub fn is_of_an_owner(step: Step, history: History) -> Bool {
  is_hearsay(step, history)
    and history.records[step.record].account.kind is :owned | :sale | :gift | :inheritance
}

pub fn is_of_a_holder(step: Step, history: History) -> Bool {
  is_hearsay(step, history) and history.records[step.record].account.kind.subject == :custody
}

// Says whether the step at `at` is another account of the event before it.
pub fn is_retold(steps: [Step], at: Int, history: History) -> Bool {
  records = history.records
  records[steps[at].record].account.event == records[steps[at - 1].record].account.event
}

pub fn follows_on(steps: [Step], at: Int, history: History) -> Bool {
  steps[at].starts_from(steps[at - 1].to) or is_retold(steps, at, history)
}

// Returns the longest runs of the steps that count, between the making and the offer.
pub fn longest_runs(steps: [Step], history: History, counts: fn(Step) -> Bool) -> List<Run> {
  var found = List<Run>()
  for at in 1..steps.size - 1 {
    if not counts(steps[at]) { continue }
    if found.last()?.end == at and follows_on(steps, at, history) {
      found[found.size - 1].end = at + 1
    } else {
      found.push(Run { start: at, end: at + 1 })
    }
  }

  found
}
