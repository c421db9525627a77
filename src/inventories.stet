// Where a gap in ownership begins at a documented account of who owned the work, such as an
// inventory, that owner is taken to have had it until then, as a seller is. But not if any account,
// however weak or vague, could have it with someone else at that point.
import ./dates { Span }
import ./history { History }
import ./tracks { trace_records }
import ./trail { Step, keeps_to_dates }

// When an account was, compared with the inventory.
type Timing = earlier | around | later

// Returns the holders' trail with those inventories in it. Its other steps keep their order.
pub fn added_to(take holders: List<Step>, owners: [Step], history: History) -> List<Step> {
  spec is_sound =
    trace_records(owners, :ownership, history) and trace_records(old holders, :custody, history)

  claim if keeps_to_dates(old holders) { keeps_to_dates(result) }
  claim if is_sound { trace_records(result, :custody, history) }

  spans = trail.narrowed_spans(owners)
  for at in dating_gaps(owners, spans) {
    invariant if is_sound { trace_records(holders, :custody, history) }

    owned = owners[at]
    if history.records[owned.record].account.kind != :owned { continue }
    if holders.any(step => step.record == owned.record) { continue }
    point = point_for(at, owners, spans, holders, history) else continue
    holders.insert(point, owned)
  }

  holders
}

// Returns the positions of the proved steps that move nothing, and give a gap its first day. An
// owner's last inventory may not, if it's vaguer than another.
fn dating_gaps(owners: [Step], spans: [Span]) -> List<Size> {
  var found = List<Size>(), start: Size = 0
  for gap in trail.breaks(owners) {
    dating = owners[start..gap.after + 1].find_where(step => {
      step.is_proved
        and step.stays_at(owners[gap.after].to)
        and step.span.first == spans[gap.after].first
    })

    if dating is some(offset) { found.push(start + offset) }
    start = gap.before
  }

  found
}

// Returns where the inventory `owners[at]` goes among the holders, unless the work could be with
// someone else then. `spans` has the dates that the owners' trail leaves for its steps.
fn point_for(at: Size, owners: [Step], spans: [Span], holders: [Step], history: History) -> Size? {
  claim if result is some(point) {
    0 < point < holders.size
      and (every step in holders[..point] { step.span.first <= owners[at].span.last })
      and every step in holders[point..] { owners[at].span.first <= step.span.last }
  }

  owned = owners[at]
  var timings = Map.of(holders, step => (step.record, timing(step.span, owned)))

  // A vaguely dated sale stays in order with the accounts that it joins. A restitution doesn't.
  for position, step in owners {
    span = if step.restores() { step.span } else { spans[position] }
    leads_to_it =
      position < at and step.is_proved and not step.restores() and span.last <= owned.span.last
    timings[step.record] = if leads_to_it { :earlier } else { timing(span, owned) }
  }

  for steps in [owners, holders] {
    // Hearsay that's held to the inventory's gap or to a later time comes after it.
    for step in steps {
      within = step.leeway.within else continue
      if timings[step.record] != :around { continue }
      timings[step.record] = if owned.span.first <= within.first {
        :later
      } else {
        timing(within, owned)
      }
    }

    if steps.any(step => timings[step.record] == :around and not step.stays_at(owned.to)) {
      return none
    }
  }

  point = (try holders.find_last_where(step => timings[step.record] == :earlier)) + 1
  (before, after) = (holders[..point], holders[point..])
  is_in_order = before.all(step => not owned.span.is_before(step.span))
    and after.all(step => not step.span.is_before(owned.span))
  if not is_in_order or after.is_empty() { return none }

  is_with_owner = surely_leave_it_with(owned.to, before)
    and not end_an_undated_absence(after, owners[..at + 1], history)
  if is_with_owner { point } else { none }
}

fn timing(span: Span, owned: Step) -> Timing {
  if span.is_before(owned.span) { return :earlier }
  if owned.span.is_before(span) { :later } else { :around }
}

// A proved step has to have the work with the owner after all else that has it with someone else,
// apart from round trips that end in a proved return.
fn surely_leave_it_with(owner: Text?, steps: [Step]) -> Bool {
  var is_settled = false, here: Text? = none

  // The last day on which a step so far could take it elsewhere, and the same for just those from
  // before the steps last failed to join up. The making and proved transfers are in order already.
  var away_until = dates.first_day - 1, astray_until = dates.first_day - 1
  for at, step in steps {
    is_rumoured_back = not step.is_proved and step.moves() and step.to == owner
    if not step.starts_from(here) or is_rumoured_back {
      is_settled = false
      astray_until = away_until
    }

    here = step.to
    if here == owner {
      // Whatever leads up to a transfer comes before it, however it's dated.
      until = if step.is_transfer() { astray_until } else { away_until }
      if step.is_proved and until < step.span.first { is_settled = true }
    } else if at > 0 and not (step.is_proved and step.is_transfer()) {
      away_until = max(away_until, step.span.last)
    }
  }

  is_settled and here == owner
}

// Says whether the work is given back to one of `owners` before any proved step has taken it away,
// so that it could have been gone for any time.
fn end_an_undated_absence(steps: [Step], owners: [Step], history: History) -> Bool {
  for step in steps {
    gives_back = history.records[step.record].account.kind is :returned | :restitution
    if gives_back and (step.to is none or owners.any(owner => owner.to == step.to)) { return true }
    if step.is_proved and step.moves() { break }
  }

  false
}
