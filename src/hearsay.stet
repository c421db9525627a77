// Terms for the hearsay in a trail. That's any unproved account, but not a disputed one.
import ./history { History }
import ./trail { Step }

pub fn is_hearsay(step: Step, history: History) -> Bool {
  history.records[step.record].standing == :unproved
}

// Hearsay of a seizure or a restitution doesn't count, as it's never fitted to the other accounts.
pub fn is_of_an_owner(step: Step, history: History) -> Bool {
  is_hearsay(step, history)
    and history.records[step.record].account.kind is :owned | :sale | :gift | :inheritance
}

// Says whether the step at `at` is another account of the event before it.
pub fn is_retold(steps: [Step], at: Int, history: History) -> Bool {
  records = history.records
  records[steps[at].record].account.event == records[steps[at - 1].record].account.event
}
