// A tenure is one party's unbroken time as owner, going by the owners' trail. It's measured first
// in that trail's points, and then in days.
import ../dates { Span }
import ../hearsay
import ../history { History }
import ../points { Points }
import ../trail { Break, Step }
import ../widening

// It covers the trail's points from `first` to `last`. Point `at` is just before the step at `at`.
pub data Tenure { party: Text?, first: Int, last: Int, is_documented: Bool }

// The days that a tenure could have covered.
pub data TenureDays {
  days: Span,
  ended_by: Size,           // The record of a transfer, or the offer, that it was over by.
  is_traced: Bool = false,  // A documented transfer begins or ends it.
}

pub fn by_party(owners: [Step], history: History) -> Map<Text?, List<Tenure>> {
  var found = List<Tenure>()
  for at in 1..owners.size {
    (last, next) = (owners[at - 1], owners[at])
    if at > 1 and not last.moves() {
      edit current = found[found.size - 1]
      current.last = at
    } else if hearsay.is_retold(owners, at, history) and next.moves() {
      continue
    } else {
      // If the loss isn't entered, they could have had the work at any point before a restitution.
      if last.restores() and found.all(each => each.party != last.to) {
        found.push(Tenure { party: last.to, first: 1, last: at - 1, is_documented: false })
      }

      found.push(Tenure { party: last.to, first: at, last: at, is_documented: last.is_proved })
    }

    if not next.starts_from(last.to) {
      found.push(Tenure { party: next.from.first(), first: at, last: at, is_documented: false })
    }

    if next.is_proved { found[found.size - 1].is_documented = true }
  }

  found.filter(each => each.party is not none).group_by(each => each.party)
}

// A party who got the work in a gap could have had it from that gap's start, and one who parted
// with it in a gap, until its end. Only a time before a restitution can begin or end in neither a
// gap nor a documented transfer.
pub fn days_by_party(owners: [Step], history: History) -> Map<Text?, List<TenureDays>> {
  gaps = widening.widen(trail.breaks(owners), [], owners)
  points = Points.new(owners)
  spans = trail.narrowed_spans(owners)
  var found = Map<Text?, List<TenureDays>>()
  for party, all in by_party(owners, history) {
    found[party] = all.flat_map(each => {
      (got, parted) = (owners[each.first - 1], owners[each.last])
      is_start_proved = got.is_proved and got.to == party
      is_end_proved = parted.is_proved and parted.starts_from(party)
      start = if is_start_proved {
        spans[each.first - 1]
      } else {
        gap_at(each.first, gaps) else points.days[each.first]
      }

      end = if is_end_proved {
        spans[each.last]
      } else {
        gap_at(each.last, gaps) else points.days[each.last]
      }

      var reach = List<Span>()
      if got.to == party { reach += got.leeway.reach }
      if parted.starts_from(party) { reach += parted.leeway.reach }

      (shown, onward) = (Span { first: start.first, last: end.last }, owners[each.last..])
      is_traced =
        (is_start_proved and got.is_transfer()) or (is_end_proved and parted.is_transfer())
      reach.map(days => TenureDays { days, ended_by: ending(days, onward) })
        + [TenureDays { days: shown, ended_by: ending(shown, onward), is_traced }]
    })
  }

  found
}

// Returns the record of the first proved transfer that could be after these days, or of the offer.
fn ending(days: Span, onward: [Step]) -> Size {
  transfer =
    onward.find_where(step => step.is_proved and step.is_transfer() and days.last <= step.span.last)
  onward[transfer else (onward.size - 1)].record
}

fn gap_at(point: Int, gaps: [Break]) -> Span? {
  gaps.first_where(gap => gap.after < point <= gap.before)?.span
}
