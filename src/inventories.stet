// A documented account of who owned the work, such as an inventory, doesn't usually show who held
// it. It's a step in the holders' trail only if it's at one end of a gap in ownership:
// - Where it ends a gap, that owner is taken to have had the work by then, as a buyer is. But it
//   never takes the work from a custodian.
// - Where it begins a gap, that owner is taken to have had the work until then, as a seller is. But
//   not if any account, however weak or vague, could have it with someone else at that point.
//
// `arranged_with` adds the first kind, as those can sway the order of the other steps. `completed`
// adds the second once the hearsay has its leeway, as that says where the work could have been.
import time { DayNumber }
import ./dates { Span }
import ./hearsay/placing
import ./history { History, Record, have_both_ends }
import ./promises
import ./tracks
import ./trail { Break, Step }

// Arranges the holders' steps, with the inventories that end a gap. Any that turns out to come
// while a custodian could have the work is left out, and the rest are arranged again.
pub fn arranged_with(take steps: List<Step>, owners: [Step], history: History) -> List<Step> {
  spec is_sound = have_both_ends(history.records)
    and promises.trace_records(owners, :ownership, history)
    and promises.trace_records(old steps, :custody, history)

  claim promises.keeps_to_dates(result)
  claim if is_sound { promises.trace_records(result, :custody, history) }

  for gap in trail.breaks(owners) {
    end = owners[gap.before]
    if not is_inventory(end, history) { continue }
    span = Span { first: end.span.first, last: min(end.span.last, gap.span.last) }
    steps.insert(steps.size - 1, Step { ..end, span, effect: :ends_gap })
  }

  loop {
    invariant if is_sound { promises.trace_records(steps, :custody, history) }

    holders = placing.among_holders(trail.arrange(steps), owners, history)
    prove if is_sound { promises.trace_records(holders, :custody, history) }
    premature = owned_while_entrusted(history, holders)
    if premature.is_empty() { return holders }
    steps.retain(step => not premature.has(step.record))
  }
}

// Adds the inventories that begin a gap, and backdates those that end one. The other steps keep
// their order.
pub fn completed(take holders: List<Step>, owners: [Step], history: History) -> List<Step> {
  spec is_sound = promises.trace_records(owners, :ownership, history)
    and promises.trace_records(old holders, :custody, history)

  claim if promises.keeps_to_dates(old holders) { promises.keeps_to_dates(result) }
  claim if is_sound { promises.trace_records(result, :custody, history) }

  gaps = trail.breaks(owners)
  spans = trail.narrowed_spans(owners)
  for at in dating_gaps(gaps, owners, spans) {
    invariant if is_sound { promises.trace_records(holders, :custody, history) }

    owned = owners[at]
    if not is_inventory(owned, history) { continue }
    if holders.any(step => step.record == owned.record) { continue }
    point = point_for(at, owners, spans, holders, history) else continue
    holders.insert(point, owned)
  }

  backdated(holders, starts_of(gaps, owners, history))
}

fn is_inventory(step: Step, history: History) -> Bool {
  history.records[step.record].account.kind == :owned
}

// Returns the accounts of who owned the work that could come while it's with a custodian.
fn owned_while_entrusted(history: History, holders: [Step]) -> Set<Size> {
  claim every at in result { says_who_owned(at, history.records) }

  var found = Set<Size>(), owner: Text? = none

  // The step that left it there, going by all the accounts and by just the proved ones.
  var said: Int? = none, proved: Int? = none
  for at, step in holders {
    kind = history.records[step.record].account.kind
    is_elsewhere =
      [said, proved].any(left => left is some(earlier) and holders[earlier].to != step.to)
    if kind == :owned and (is_elsewhere or could_be_returned_after(history, holders[..at], step)) {
      found.add(step.record)
      continue
    }

    could_own = step.to is some(party) and not history.custodians.has(party)
    is_given_title = kind.subject == :ownership and (step.is_proved or could_own)
    if is_given_title or (kind == :returned and could_own) { owner = step.to }

    is_with_owner = kind.subject == :ownership or (owner is not none and step.to == owner)
    said = if is_with_owner { none } else { at }
    if step.is_proved { proved = said }
  }

  found
}

// Says whether a return to someone else, among the `earlier` steps, could really be after `owned`.
// It can't be if a transfer follows it, or a proved step that's after the loan and no later than
// `owned`.
fn could_be_returned_after(history: History, earlier: [Step], owned: Step) -> Bool {
  var followed_from = dates.first_day
  for at, step in reverse earlier {
    if not step.is_proved { continue }
    if step.is_transfer() { return false }
    if step.span.last <= owned.span.last {
      followed_from = max(followed_from, step.span.first)
    } else if history.records[step.record].account.kind == :returned and step.to != owned.to {
      if followed_from <= earlier[at - 1].span.last { return true }
    }
  }

  false
}

// Returns the first day of each gap that ends at an inventory, by that inventory's record.
fn starts_of(gaps: [Break], owners: [Step], history: History) -> Map<Size, DayNumber> {
  claim every at, _ in result { says_who_owned(at, history.records) }

  var starts = Map<Size, DayNumber>()
  for gap in gaps {
    end = owners[gap.before]
    if is_inventory(end, history) { starts[end.record] = gap.span.first }
  }

  starts
}

// Unlike a buyer, an owner who ends a gap may have had the work since it began. So their account
// doesn't narrow the date of a step that's put after it.
fn backdated(take holders: List<Step>, gap_starts: Map<Size, DayNumber>) -> List<Step> {
  claim result.size == old holders.size
  claim every at, step in old holders {
    result[at] == step or (gap_starts.has(step.record) and is_backdated(result[at], step))
  }

  var earliest = dates.last_day
  for edit step in reverse holders {
    earliest = min(earliest, max(step.span.first, (step.leeway.within else step.span).first))
    if gap_starts.get(step.record) is some(start) {
      step.span.first = min(step.span.first, max(earliest, start))
    }
  }

  holders
}

spec fn says_who_owned(at: Int, records: [Record]) -> Bool {
  records.get(at) is some(record) and record.account.kind == :owned
}

spec fn is_backdated(step: Step, was: Step) -> Bool {
  step == Step { ..was, span: step.span }
    and step.span.first <= was.span.first
    and step.span.last == was.span.last
}

// Returns the positions of the proved steps that move nothing, and give a gap its first day. An
// owner's last inventory may not, if it's vaguer than another.
fn dating_gaps(gaps: [Break], owners: [Step], spans: [Span]) -> List<Size> {
  var found = List<Size>(), start: Size = 0
  for gap in gaps {
    dating = owners[start..gap.after + 1].find_where(step => {
      step.is_proved
        and step.stays_at(owners[gap.after].to)
        and step.span.first == spans[gap.after].first
    })

    if dating is some(offset) { found.push(start + offset) }
    start = gap.before
  }

  found
}

// Returns where the inventory `owners[at]` goes among the holders, unless the work could be with
// someone else then. `spans` has the dates that the owners' trail leaves for its steps.
fn point_for(at: Size, owners: [Step], spans: [Span], holders: [Step], history: History) -> Size? {
  claim if result is some(point) {
    0 < point < holders.size
      and (every step in holders[..point] { step.span.first <= owners[at].span.last })
      and every step in holders[point..] { owners[at].span.first <= step.span.last }
  }

  owned = owners[at]
  var timings = Map.of(holders, step => (step.record, timing(step.span, owned)))

  // A vaguely dated sale stays in order with the accounts that it joins. A restitution doesn't.
  for position, step in owners {
    span = if step.restores() { step.span } else { spans[position] }
    leads_to_it =
      position < at and step.is_proved and not step.restores() and span.last <= owned.span.last
    timings[step.record] = if leads_to_it { :earlier } else { timing(span, owned) }
  }

  for steps in [owners, holders] {
    // Hearsay that's held to the inventory's gap or to a later time comes after it.
    for step in steps {
      within = step.leeway.within else continue
      if timings[step.record] != :around { continue }
      timings[step.record] = if owned.span.first <= within.first {
        :later
      } else {
        timing(within, owned)
      }
    }

    if steps.any(step => timings[step.record] == :around and not step.stays_at(owned.to)) {
      return none
    }
  }

  point = (try holders.find_last_where(step => timings[step.record] == :earlier)) + 1
  (before, after) = (holders[..point], holders[point..])
  is_in_order = before.all(step => not owned.span.is_before(step.span))
    and after.all(step => not step.span.is_before(owned.span))
  if not is_in_order or after.is_empty() { return none }

  is_with_owner = surely_leave_it_with(owned.to, before)
    and not end_an_undated_absence(after, owners[..at + 1], history)
  if is_with_owner { point } else { none }
}

// When an account was, compared with the inventory.
type Timing = earlier | around | later

fn timing(span: Span, owned: Step) -> Timing {
  if span.is_before(owned.span) { return :earlier }
  if owned.span.is_before(span) { :later } else { :around }
}

// A proved step has to have the work with the owner after all else that has it with someone else,
// apart from round trips that end in a proved return.
fn surely_leave_it_with(owner: Text?, steps: [Step]) -> Bool {
  var is_settled = false, here: Text? = none

  // The last day on which a step so far could take it elsewhere, and the same for just those from
  // before the steps last failed to join up. The making and proved transfers are in order already.
  var away_until = dates.first_day - 1, astray_until = dates.first_day - 1
  for at, step in steps {
    is_rumoured_back = not step.is_proved and step.moves() and step.to == owner
    if not step.starts_from(here) or is_rumoured_back {
      is_settled = false
      astray_until = away_until
    }

    here = step.to
    if here == owner {
      // Whatever leads up to a transfer comes before it, however it's dated.
      until = if step.is_transfer() { astray_until } else { away_until }
      if step.is_proved and until < step.span.first { is_settled = true }
    } else if at > 0 and not (step.is_proved and step.is_transfer()) {
      away_until = max(away_until, step.span.last)
    }
  }

  is_settled and here == owner
}

// Says whether the work is given back to one of `owners` before any proved step has taken it away,
// so that it could have been gone for any time.
fn end_an_undated_absence(steps: [Step], owners: [Step], history: History) -> Bool {
  for step in steps {
    gives_back = history.records[step.record].account.kind is :returned | :restitution
    if gives_back and (step.to is none or owners.any(owner => owner.to == step.to)) { return true }
    if step.is_proved and step.moves() { break }
  }

  false
}
