// The times that each party had the work, going by the owners' trail.
import ../hearsay
import ../history { History }
import ../trail { Step }

// It covers the trail's points from `first` to `last`. Point `at` is just before the step at `at`.
pub data Tenure { party: Text?, first: Int, last: Int, is_documented: Bool }

pub fn by_party(owners: [Step], history: History) -> Map<Text?, List<Tenure>> {
  var found = List<Tenure>()
  for at in 1..owners.size {
    (last, next) = (owners[at - 1], owners[at])
    if at > 1 and not last.moves() {
      edit current = found[found.size - 1]
      current.last = at
    } else if hearsay.is_retold(owners, at, history) and next.moves() {
      continue
    } else {
      // If the loss isn't entered, they could have had the work at any point before a restitution.
      if last.restores() and found.all(each => each.party != last.to) {
        found.push(Tenure { party: last.to, first: 1, last: at - 1, is_documented: false })
      }

      found.push(Tenure { party: last.to, first: at, last: at, is_documented: last.is_proved })
    }

    if not next.starts_from(last.to) {
      found.push(Tenure { party: next.from.first(), first: at, last: at, is_documented: false })
    }

    if next.is_proved { found[found.size - 1].is_documented = true }
  }

  found.filter(each => each.party is not none).group_by(each => each.party)
}
