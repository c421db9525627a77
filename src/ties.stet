// Finds when hearsay of an owner could have been, going by the other accounts.
import ./hearsay
import ./history { History }
import ./points { Points }
import ./trail { Leeway, Step }

// Returns the leeway of each record that's hearsay of an owner.
pub fn leeways(owners: [Step], history: History) -> Map<Size, Leeway> {
  var found = Map<Size, Leeway>()
  if not owners.any(step => hearsay.is_of_an_owner(step, history)) { return found }

  points = Points.new(owners)
  for run in hearsay.runs(owners, history, step => hearsay.is_hearsay(step, history)) {
    astray = points.for_stray(run.start, run.end)
    for step in owners[run.start..run.end] {
      if not hearsay.is_of_an_owner(step, history) { continue }
      found[step.record] = Leeway { reach: [astray.joined(step.span)] }
    }
  }

  found
}
