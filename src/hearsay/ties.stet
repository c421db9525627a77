// Hearsay of a sale, a gift or an inheritance stays in order with a documented account that it
// joins at either end, directly or through other hearsay. This finds when that leaves it.
import ../dates { Span }
import ../hearsay
import ../history { History }
import ../points { Points }
import ../runs { Run }
import ../trail { Leeway, Step }
import ./intervals
import ./tenures { Tenure }

// Returns the leeway of each record that's hearsay of an owner.
pub fn leeways(owners: [Step], history: History) -> Map<Size, Leeway> {
  var found = Map<Size, Leeway>()
  if not owners.any(step => hearsay.is_of_an_owner(step, history)) { return found }

  points = Points.new(owners)
  owned = tenures.by_party(owners, history)
  for run in hearsay.longest_runs(owners, history, step => hearsay.is_hearsay(step, history)) {
    (times, is_documented) = other_times(run, points, owned)
    is_joined = joins_a_documented_account(run, owners)
    is_tied = is_joined or (is_documented and is_in_a_documented_gap(run, owners))
    astray = points.for_stray(run)
    for step in owners[run.start..run.end] {
      if not hearsay.is_of_an_owner(step, history) { continue }
      if not is_tied {
        found[step.record] = Leeway { reach: [astray.joined(step.span)] }
        continue
      }

      // If it joins nothing where it's shown, the steps that it lacks could be at those times too.
      allowed = times.filter(days => days.overlaps(step.span))
      reach = if is_joined { allowed.filter_map(days => days.overlap(step.span)) } else { allowed }
      within = dates.extent(allowed + [points.days[run.start]])
      found[step.record] = Leeway { within, reach: dates.union(reach) }
    }
  }

  for record, away in round_trips(owners, history) {
    edit leeway = found[record]
    leeway.within = leeway.within.map(days => dates.extent(away + [days]))
    leeway.reach += away
  }

  found
}

// Hearsay that an owner parted with the work and had it back would join up whenever they had it, in
// any order of the documented accounts. Returns the days that it could have been away, by the
// record of the parting.
fn round_trips(owners: [Step], history: History) -> Map<Size, List<Span>> {
  var partings = List<Step>()
  for run in hearsay.longest_runs(owners, history, step => hearsay.is_of_an_owner(step, history)) {
    var later_owners = Set<Text?>()
    for step in reverse owners[run.start..run.end] {
      if step.moves() and step.from.any(giver => later_owners.has(giver)) { partings.push(step) }
      later_owners.add(step.to)
    }
  }

  if partings.is_empty() { return Map() }
  proved = Points.new(owners.filter(step => step.is_proved))
  documented =
    intervals.in_every_order(proved, Set.of(partings.flat_map(step => step.from)), history)
  Map.of(partings, step => {
    times: List<Span> = if documented is some(all) {
      all.filter(interval => step.starts_from(interval.holder)).map(interval => interval.days)
    } else {
      [Span { ..step.span, last: intervals.surely_over_by(step.span, proved.steps, history) }]
    }

    away = times.filter_map(days => Span { ..days, first: (try days.overlap(step.span)).first })
    (step.record, dates.union(away))
  })
}

// Every account is in order with the making and the offer, so joining them only counts in a gap
// that the documented accounts leave.
fn joins_a_documented_account(run: Run, owners: [Step]) -> Bool {
  (last, next) = (owners[run.start - 1], owners[run.end])
  joins_last = last.is_proved and owners[run.start].starts_from(last.to)
  joins_next = next.is_proved and next.starts_from(owners[run.end - 1].to)
  if is_in_a_documented_gap(run, owners) { return joins_last or joins_next }
  (joins_last and run.start > 1) or (joins_next and run.end < owners.size - 1)
}

fn is_in_a_documented_gap(run: Run, owners: [Step]) -> Bool {
  last = owners[..run.start].last_where(step => step.is_proved) else panic("the making is given")
  next = owners[run.end..].first_where(step => step.is_proved) else panic("the offer is given")
  not next.starts_from(last.to)
}

// Returns the days of each point at which one of a run's transfers could have been, as its giver or
// receiver had the work then too. Also says whether any such time is documented.
fn other_times(run: Run, points: Points, owned: Map<Text?, List<Tenure>>) -> (List<Span>, Bool) {
  var times = Set<Span>(), is_documented = false
  for at in run.start..run.end {
    step = points.steps[at]
    if not step.moves() { continue }
    for party in [step.from.first(), step.to] {
      all = owned.get(party) else continue
      own = all.first_where(each => if party == step.to {
        each.first == at + 1
      } else {
        each.last == at
      }) else continue

      for other in all {
        if other == own { continue }
        for days in points.days[other.first..other.last + 1] {
          if not days.overlaps(step.span) { continue }
          times.add(days)
          if other.is_documented { is_documented = true }
        }
      }
    }
  }

  (times.keys(), is_documented)
}
