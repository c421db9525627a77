// Follows a history along three trails: who owned the work, who held it, and where it was.
import time { DayNumber }
import ./dates { Span }
import ./dossier { Account }
import ./evidence { Subject }
import ./hearsay
import ./history { History, Record, have_both_ends, is_agreed_on, speaks_for }
import ./inventories
import ./lenders
import ./placing
import ./receipts
import ./ties
import ./trail { Effect, Leeway, Step, is_reordering, keeps_to_dates }

// Each trail's steps are in order from the making to the offer.
pub data Trails { owners: List<Step>, holders: List<Step>, countries: List<Step> }

pub fn Trails.of(self, subject: Subject) -> [Step] {
  match subject {
    :ownership => @owners
    :custody => @holders
    :whereabouts => @countries
  }
}

// Leaves the making and the offer where they are.
pub fn Trails.sorted_by(self, turn: pure fn(Step) -> Int) -> Trails {
  claim every subject: Subject { is_reordering(result.of(subject), @of(subject)) }
  claim every subject: Subject { is_permutation(result.of(subject), @of(subject)) }

  Trails {
    owners: trail.sorted_between_ends(@owners, turn),
    holders: trail.sorted_between_ends(@holders, turn),
    countries: trail.sorted_between_ends(@countries, turn),
  }
}

// The steps go from the making to the offer. Each record that bears on the subject has one, and
// each says what its record does, with what corroborates it. The owners' trail has no others.
pub spec fn trace_records(steps: [Step], subject: Subject, history: History) -> Bool {
  records = history.records
  steps.size >= 2
    and steps[0].record == 0
    and steps[steps.size - 1].record == records.size - 1
    and (every step in steps { is_true_to_record(step, subject, history) })
    and every at, record in records { not bears_on(record, subject) or has_step_for(at, steps) }
}

spec fn has_step_for(record: Int, steps: [Step]) -> Bool {
  any step in steps { step.record == record }
}

spec fn bears_on(record: Record, subject: Subject) -> Bool {
  kind = record.account.kind
  record.standing != :supporting and kind != :settlement and match subject {
    :ownership =>
      kind is not :loan | :consignment | :deposit | :returned | :held | :crossing | :stay
    :custody => kind is not :owned | :crossing | :stay
    :whereabouts => kind is :made | :crossing or record.account.country is not none
  }
}

spec fn is_true_to_record(step: Step, subject: Subject, history: History) -> Bool {
  history.records.get(step.record) is some(record)
    and step.is_proved == (record.standing is :documented | :given)
    and (subject != :ownership or bears_on(record, subject))
    and (any position, other in history.records {
      speaks_for(position, step.record, history)
        and has_stops_of(step, subject, record.account, other.account)
    })
    and (has_dates_of(step, record)
      or is_agreed_on(step.span, step.record, history)
      // An owner may have had the work long before the date of their inventory.
      or (subject == :custody and record.account.kind == :owned))
}

// The custodian and the country are as `detailed` gives them.
spec fn has_stops_of(step: Step, subject: Subject, account: Account, detailed: Account) -> Bool {
  if subject == :whereabouts {
    return step.to == (account.destination else detailed.country)
      and every stop in step.from { detailed.country == stop }
  }

  // An offer through an agent needs the work to be with them.
  if subject == :custody and account.kind == :offered and detailed.via is not none {
    return step.to == (account.to else account.party)
      and every stop in step.from { detailed.via == stop }
  }

  // A new owner may get the work from an agent, or have it already.
  has_other_ways =
    subject == :custody and account.kind is not :loan | :consignment | :deposit | :returned
  step.to == (account.to else account.party) and every stop in step.from {
    (account.from else account.party) == stop
      or (has_other_ways and (detailed.via == stop or step.to == stop))
  }
}

// A stay's step is its start, its end or the whole of it.
spec fn has_dates_of(step: Step, record: Record) -> Bool {
  until = record.until else return step.span == record.span
  step.span == record.span
    or step.span == until
    or (step.span.first == record.span.first and step.span.last == until.last)
}

pub fn follow(history: History) -> Trails {
  // Ownership is traced without loans, consignments and sightings, so they can neither close nor
  // narrow a gap in it.
  claim every step in result.owners { is_about_ownership(step, history) }
  claim every subject: Subject { keeps_to_dates(result.of(subject)) }
  claim if have_both_ends(history.records) {
    every subject: Subject { trace_records(result.of(subject), subject, history) }
  }

  owners = follow_owners(history)
  holders = follow_holders(history, owners)
  Trails { owners, holders, countries: trail.arrange(steps_of(history, :whereabouts)) }
}

fn follow_owners(history: History) -> List<Step> {
  claim every step in result { is_about_ownership(step, history) }
  claim keeps_to_dates(result)
  claim if have_both_ends(history.records) { trace_records(result, :ownership, history) }

  placed = placing.among_owners(trail.arrange(steps_of(history, :ownership)), history)
  prove if have_both_ends(history.records) { trace_records(placed, :ownership, history) }
  owners = trail.with_leeways(placed, ties.leeways(placed, history))
  proof still_traced(owners, placed, :ownership, history)
  owners
}

// A step says what its record does whatever its leeway and its receipt, and with fewer stops to
// start from.
proof fn still_traced(steps: [Step], before: [Step], subject: Subject, history: History) {
  require steps.size == before.size
  require every at, step in steps {
    step == Step { ..before[at], from: step.from, leeway: step.leeway, receipt: step.receipt }
      and every stop in step.from { before[at].from.has(stop) }
  }

  claim if trace_records(before, subject, history) { trace_records(steps, subject, history) }
}

fn steps_of(history: History, subject: Subject) -> List<Step> {
  claim if subject == :ownership {
    every step in result { is_about_ownership(step, history) }
  }

  claim if have_both_ends(history.records) { trace_records(result, subject, history) }

  var steps = List<Step>()
  for at, record in history.records {
    invariant every step in steps { is_true_to_record(step, subject, history) }

    invariant if at > 0 and bears_on(history.records[at - 1], subject) {
      steps.size > 0 and steps[steps.size - 1].record == at - 1
    }

    // A corroborating account's facts are in the step of the one that it supports.
    if record.standing == :supporting and history.corroborating.has(at) { continue }
    steps.append(steps_for(at, history.as_agreed(at), subject))
  }

  steps
}

fn steps_for(at: Size, record: Record, subject: Subject) -> List<Step> {
  claim if bears_on(record, subject) { not result.is_empty() }
  claim every step in result {
    step.record == at
      and step.is_proved == (record.standing is :documented | :given)
      and has_stops_of(step, subject, record.account, record.account)
      and has_dates_of(step, record)
      and (subject != :ownership or bears_on(record, subject))
  }

  // Its event is already a step, though it may be the only account to give the country.
  is_repeat = record.standing == :supporting
  if is_repeat and (subject != :whereabouts or record.account.kind == :crossing) { return [] }
  match subject {
    :ownership => ownership_steps(at, record)
    :custody => custody_steps(at, record)
    :whereabouts => country_steps(at, record)
  }
}

// Where an account of who owned the work ends a gap in ownership, that owner is taken to have had
// it by then, as a buyer is, and where one begins a gap, until then. But such an account never
// takes it from a custodian.
fn follow_holders(history: History, owners: [Step]) -> List<Step> {
  spec is_sound = have_both_ends(history.records) and trace_records(owners, :ownership, history)

  claim keeps_to_dates(result)
  claim if is_sound { trace_records(result, :custody, history) }

  entered = steps_of(history, :custody)
  var steps = receipts.added_to(entered, history), gap_starts = Map<Size, DayNumber>()
  proof still_traced(steps, entered, :custody, history)
  for gap in trail.breaks(owners) {
    invariant every at, _ in gap_starts { says_who_owned(at, history.records) }
    invariant if is_sound { trace_records(steps, :custody, history) }

    end = owners[gap.before]
    if history.records[end.record].account.kind != :owned { continue }
    span = Span { first: end.span.first, last: min(end.span.last, gap.span.last) }
    steps.insert(steps.size - 1, Step { ..end, span, effect: :ends_gap })
    gap_starts[end.record] = gap.span.first
  }

  loop {
    invariant if is_sound { trace_records(steps, :custody, history) }

    holders = placing.among_holders(trail.arrange(steps), owners, history)
    prove if is_sound { trace_records(holders, :custody, history) }
    premature = owned_while_entrusted(history, holders)
    if premature.is_empty() {
      tied = with_hearsay_tied(holders, owners, history)
      whole = inventories.added_to(tied, owners, history)
      prove if is_sound { trace_records(whole, :custody, history) }
      return backdated(whole, gap_starts)
    }

    steps.retain(step => not premature.has(step.record))
  }
}

fn with_hearsay_tied(holders: [Step], owners: [Step], history: History) -> List<Step> {
  claim if keeps_to_dates(holders) { keeps_to_dates(result) }
  claim if trace_records(holders, :custody, history) { trace_records(result, :custody, history) }

  leeways = holders_leeways(holders, owners, history)
  tied = trail.with_leeways(without_needless_handovers(holders, history), leeways)
  proof still_traced(tied, holders, :custody, history)
  tied
}

// A transfer that's held in place among the owners is held here too, and their gaps have its reach.
fn holders_leeways(holders: [Step], owners: [Step], history: History) -> Map<Size, Leeway> {
  var found = lenders.leeways(holders, owners, history)
  for step in owners {
    if step.is_held_in_place() { found[step.record] = Leeway { within: step.leeway.within } }
  }

  found
}

// Hearsay that a custodian became the owner moves nothing, if they have the work already.
fn without_needless_handovers(holders: [Step], history: History) -> List<Step> {
  claim result.size == holders.size
  claim every at, step in holders {
    result[at] == Step { ..step, from: result[at].from }
      and every stop in result[at].from { step.from.has(stop) }
  }

  List.filled_by(holders.size, at => {
    step = holders[at]
    is_kept = at > 0
      and hearsay.is_of_an_owner(step, history)
      and holders[at - 1].to == step.to
      and step.to is some(party)
      and history.custodians.has(party)
    Step { ..step, from: step.from.filter(stop => not is_kept or step.to == stop) }
  })
}

// Unlike a buyer, such an owner may have had the work since their gap began. So their account
// doesn't narrow the date of a step that's put after it.
fn backdated(take holders: List<Step>, gap_starts: Map<Size, DayNumber>) -> List<Step> {
  claim result.size == old holders.size
  claim every at, step in old holders {
    result[at] == step or (gap_starts.has(step.record) and is_backdated(result[at], step))
  }

  var earliest = dates.last_day
  for edit step in reverse holders {
    earliest = min(earliest, max(step.span.first, (step.leeway.within else step.span).first))
    if gap_starts.get(step.record) is some(start) {
      step.span.first = min(step.span.first, max(earliest, start))
    }
  }

  holders
}

spec fn says_who_owned(at: Int, records: [Record]) -> Bool {
  records.get(at) is some(record) and record.account.kind == :owned
}

spec fn is_backdated(step: Step, was: Step) -> Bool {
  step == Step { ..was, span: step.span }
    and step.span.first <= was.span.first
    and step.span.last == was.span.last
}

// Returns the accounts of who owned the work that could come while it's with a custodian.
fn owned_while_entrusted(history: History, holders: [Step]) -> Set<Size> {
  claim every at in result { says_who_owned(at, history.records) }

  var found = Set<Size>(), owner: Text? = none

  // The step that left it there, going by all the accounts and by just the proved ones.
  var said: Int? = none, proved: Int? = none
  for at, step in holders {
    kind = history.records[step.record].account.kind
    is_elsewhere =
      [said, proved].any(left => left is some(earlier) and holders[earlier].to != step.to)
    if kind == :owned and (is_elsewhere or could_be_returned_after(history, holders[..at], step)) {
      found.add(step.record)
      continue
    }

    could_own = step.to is some(party) and not history.custodians.has(party)
    is_given_title = kind.subject == :ownership and (step.is_proved or could_own)
    if is_given_title or (kind == :returned and could_own) { owner = step.to }

    is_with_owner = kind.subject == :ownership or (owner is not none and step.to == owner)
    said = if is_with_owner { none } else { at }
    if step.is_proved { proved = said }
  }

  found
}

// Says whether a return to someone else, among the `earlier` steps, could really be after `owned`.
// It can't be if a transfer follows it, or a proved step that's after the loan and no later than
// `owned`.
fn could_be_returned_after(history: History, earlier: [Step], owned: Step) -> Bool {
  var followed_from = dates.first_day
  for at, step in reverse earlier {
    if not step.is_proved { continue }
    if step.is_transfer() { return false }
    if step.span.last <= owned.span.last {
      followed_from = max(followed_from, step.span.first)
    } else if history.records[step.record].account.kind == :returned and step.to != owned.to {
      if followed_from <= earlier[at - 1].span.last { return true }
    }
  }

  false
}

pub spec fn is_about_ownership(step: Step, history: History) -> Bool {
  history.records.get(step.record) is some(record)
    and record.account.kind is not :loan | :consignment | :deposit | :returned | :held | :crossing
      | :stay | :settlement
    and step.is_proved == (record.standing is :documented | :given)
}

fn ownership_steps(at: Size, record: Record) -> List<Step> {
  account = record.account
  if account.kind.subject != :ownership or account.kind == :settlement { return [] }
  [step_for(at, record, [account.from else account.party], account.to else account.party)]
}

// A new owner is taken to get the work from the old owner or their agent, unless they already have
// it. An owner needn't hold it otherwise. The offer has no papers to show that its agent acts for
// the seller, so the work has to be with them.
fn custody_steps(at: Size, record: Record) -> List<Step> {
  account = record.account
  to = account.to else account.party
  match account.kind {
    :owned | :settlement | :crossing | :stay => []
    :loan | :consignment | :deposit | :returned => [step_for(at, record, [account.from], to)]
    :made | :held => [step_for(at, record, [to], to)]
    :offered => [step_for(at, record, [account.via else to], to)]
    :sale | :gift | :inheritance | :restitution | :seizure => [
      step_for(at, record, [account.from, account.via, to], to),
    ]
  }
}

fn country_steps(at: Size, record: Record) -> List<Step> {
  account = record.account
  if account.country is none and account.kind is not :made | :crossing { return [] }

  // A sale or a loan only shows where the work was.
  to = account.destination else account.country
  whole = Step { ..step_for(at, record, [account.country], to), effect: :other }
  throughout = record.throughout() else return [whole]

  // A stay shows where the work was at each of its ends.
  [
    Step { ..whole, span: Span { first: whole.span.first, last: throughout.first } },
    Step { ..whole, span: Span { first: throughout.last, last: whole.span.last } },
  ]
}

fn step_for(at: Size, record: Record, from: [Text?], to: Text?) -> Step {
  claim every stop in result.from {
    any each in from { each == stop }
  }

  Step {
    record: at,
    from: from.filter_map(stop => stop),
    to,
    span: record.extent(),
    is_proved: record.standing.is_relied_on,
    effect: effect_of(record),
  }
}

fn effect_of(record: Record) -> Effect {
  giver = record.account.from
  match record.account.kind {
    :restitution => :restores(giver)
    :seizure if record.standing.is_relied_on => :seizes(giver)
    :sale | :gift | :inheritance | :seizure => :transfers(giver)
    :loan | :consignment | :deposit => :entrusts
    :made | :offered | :owned | :held | :returned | :settlement | :crossing | :stay => :other
  }
}
