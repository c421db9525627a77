// A lender has to have had the work, also where a loan, a consignment or a deposit is hearsay. This
// finds when that leaves it, and the hearsay that follows on from it.
import ./dates { Span }
import ./hearsay
import ./history { History }
import ./points { Points }
import ./tenures { Tenure }
import ./trail { Break, Leeway, Step }
import ./widening

// Returns the leeway of each such record.
pub fn leeways(holders: [Step], owners: [Step], history: History) -> Map<Size, Leeway> {
  var found = Map<Size, Leeway>()
  if not holders.any(step => hearsay.is_of_a_holder(step, history) and step.moves()) {
    return found
  }

  owned = times_owned(owners, history)
  told = Points.new(holders)
  proved = Points.new(holders.filter(step => step.is_proved))

  handovers = hearsay.runs(holders, history, step => {
    not step.is_transfer() and (step.is_proved or hearsay.is_hearsay(step, history))
  })

  for run in handovers {
    // Who has entrusted the work so far, and when, if that was by hearsay that's held in place.
    var lenders = Set<Text>(), within: Span? = none
    for at in run.start..run.end {
      step = holders[at]
      var times = List<Span>()
      if step.is_proved {
        within = none
      } else if step.effect == :entrusts {
        times = times_to_lend(step, owned, proved)
        if not times.is_empty() { within = dates.extent(times).joined(within else times[0]) }
      } else if step.moves() {
        is_back = lenders.any(lender => step.to is none or step.to == lender)
        within = if is_back { within else told.days[at] } else { none }
      }

      if step.effect == :entrusts and (step.is_proved or within is not none) {
        lenders.extend(step.from)
      }

      if within is none { continue }
      reach = (times + like_loans(step, proved)).filter_map(days => days.overlap(step.span))
      found[step.record] = Leeway { within, reach }
    }
  }

  found
}

// Returns the times that a loan's dates allow, when the documented accounts leave the work with
// its lender, or could while they owned it.
fn times_to_lend(loan: Step, owners: Map<Text?, List<Span>>, proved: Points) -> List<Span> {
  lender = loan.from.first() else return []
  owned = owners.get(lender) else []
  steps = proved.steps
  var times = List<Span>(), bought = 0
  for at in 1..steps.size {
    (here, days) = (steps[at - 1].to, proved.days[at])
    if steps[at - 1].is_transfer() { bought = at - 1 }
    is_gap = not steps[at].starts_from(here)
    if here == lender {
      times.push(days)
    } else if is_gap and owned.is_empty() and steps[at].starts_from(lender) {
      times.push(days)
    } else if is_gap or here == steps[bought].to {
      times += owned.filter_map(span => span.overlap(days))
    }
  }

  dates.union(times).filter(days => days.overlaps(loan.span))
}

// What looks like one documented loan could be two, with this loan or return between them. Returns
// the days of those that are between the same parties.
fn like_loans(step: Step, proved: Points) -> List<Span> {
  var times = List<Span>(), is_alike = false
  for at in 2..proved.steps.size {
    last = proved.steps[at - 1]
    if last.moves() {
      is_alike = last.effect == :entrusts
        and ((step.from == last.from and step.to == last.to)
          or (step.starts_from(last.to) and last.starts_from(step.to)))
    }

    if is_alike { times.push(proved.days[at]) }
  }

  times
}

// A party who got the work in a gap could have had it from that gap's start, and one who parted
// with it in a gap, until its end. Only a time before a restitution can begin or end in neither a
// gap nor a documented transfer.
fn times_owned(owners: [Step], history: History) -> Map<Text?, List<Span>> {
  gaps = widening.widen(trail.breaks(owners), [], owners)
  points = Points.new(owners)
  spans = trail.narrowed_spans(owners)
  var found = Map<Text?, List<Span>>()
  for party, all in tenures.by_party(owners, history) {
    found[party] = dates.union(all.flat_map(each => {
      (got, parted) = (owners[each.first - 1], owners[each.last])
      start = if got.is_proved and got.to == party {
        spans[each.first - 1]
      } else {
        gap_at(each.first, gaps) else points.days[each.first]
      }

      end = if parted.is_proved and parted.starts_from(party) {
        spans[each.last]
      } else {
        gap_at(each.last, gaps) else points.days[each.last]
      }

      var times: List<Span> = [Span { first: start.first, last: end.last }]
      if got.to == party { times += got.leeway.reach }
      if parted.starts_from(party) { times += parted.leeway.reach }
      times
    }))
  }

  found
}

fn gap_at(point: Int, gaps: [Break]) -> Span? {
  gaps.first_where(gap => gap.after < point <= gap.before)?.span
}
