// Follows a history along three trails: who owned the work, who held it, and where it was.
import ./dates { Span }
import ./dossier { Account }
import ./evidence { Subject }
import ./hearsay
import ./hearsay/receipts
import ./history { History, Record, have_both_ends }
import ./inventories
import ./pooling
import ./promises
import ./trail { Effect, Step, is_reordering }

// Each trail's steps are in order from the making to the offer.
pub data Trails { owners: List<Step>, holders: List<Step>, countries: List<Step> }

pub fn Trails.of(self, subject: Subject) -> [Step] {
  match subject {
    :ownership => @owners
    :custody => @holders
    :whereabouts => @countries
  }
}

// Leaves the making and the offer where they are.
pub fn Trails.sorted_by(self, turn: pure fn(Step) -> Int) -> Trails {
  claim every subject: Subject { is_reordering(result.of(subject), @of(subject)) }
  claim every subject: Subject { is_permutation(result.of(subject), @of(subject)) }

  Trails {
    owners: trail.sorted_between_ends(@owners, turn),
    holders: trail.sorted_between_ends(@holders, turn),
    countries: trail.sorted_between_ends(@countries, turn),
  }
}

pub fn follow(history: History) -> Trails {
  claim every subject: Subject { promises.keeps_to_dates(result.of(subject)) }

  // Ownership is traced without loans, consignments and sightings, so they can neither close nor
  // narrow a gap in it.
  claim if have_both_ends(history.records) {
    every subject: Subject { promises.trace_records(result.of(subject), subject, history) }
  }

  owners = follow_owners(history)
  holders = follow_holders(history, owners)
  Trails { owners, holders, countries: trail.arrange(steps_of(history, :whereabouts)) }
}

fn follow_owners(history: History) -> List<Step> {
  claim promises.keeps_to_dates(result)
  claim if have_both_ends(history.records) { promises.trace_records(result, :ownership, history) }

  hearsay.fitted_among_owners(trail.arrange(steps_of(history, :ownership)), history)
}

// A step says what its record does whatever its leeway and its receipt, and with fewer stops to
// start from.
pub proof fn still_traced(steps: [Step], before: [Step], subject: Subject, history: History) {
  require steps.size == before.size
  require every at, step in steps {
    step == Step { ..before[at], from: step.from, leeway: step.leeway, receipt: step.receipt }
      and every stop in step.from { before[at].from.has(stop) }
  }

  claim if promises.trace_records(before, subject, history) {
    promises.trace_records(steps, subject, history)
  }
}

fn steps_of(history: History, subject: Subject) -> List<Step> {
  claim if have_both_ends(history.records) { promises.trace_records(result, subject, history) }

  agreed = pooling.all_pooled(history.records)
  var steps = List<Step>()
  for at, record in history.records {
    invariant every step in steps { promises.is_true_to_record(step, subject, history) }

    invariant if at > 0 and promises.bears_on(history.records[at - 1], subject) {
      steps.size > 0 and steps[steps.size - 1].record == at - 1
    }

    // A corroborating account's facts are in the step of the one that it supports.
    if record.standing == :corroborating { continue }
    steps.append(steps_for(at, agreed[at], subject))
  }

  steps
}

fn steps_for(at: Size, record: Record, subject: Subject) -> List<Step> {
  claim if promises.bears_on(record, subject) { not result.is_empty() }
  claim every step in result {
    step.record == at
      and step.is_proved == (record.standing is :documented | :given)
      and promises.has_stops_of(step, subject, record.account, record.account)
      and promises.has_dates_of(step, record)
      and (subject != :ownership or promises.bears_on(record, subject))
  }

  // Its event is already a step, though it may be the only account to give the country.
  is_repeat = record.standing.gives_way
  if is_repeat and (subject != :whereabouts or record.account.kind == :crossing) { return [] }
  match subject {
    :ownership => ownership_steps(at, record)
    :custody => custody_steps(at, record)
    :whereabouts => country_steps(at, record)
  }
}

fn follow_holders(history: History, owners: [Step]) -> List<Step> {
  claim promises.keeps_to_dates(result)
  claim if have_both_ends(history.records) and promises.trace_records(owners, :ownership, history) {
    promises.trace_records(result, :custody, history)
  }

  entered = steps_of(history, :custody)
  steps = receipts.added_to(entered, history)
  proof still_traced(steps, entered, :custody, history)
  arranged = inventories.arranged_with(steps, owners, history)
  inventories.completed(hearsay.tied_among_holders(arranged, owners, history), owners, history)
}

fn ownership_steps(at: Size, record: Record) -> List<Step> {
  account = record.account
  if account.kind.subject != :ownership or account.kind == :settlement { return [] }
  [step_for(at, record, [account.from else account.party], account.to else account.party)]
}

// A new owner is taken to get the work from the old owner or their agent, unless they already have
// it. An owner needn't hold it otherwise. The offer has no papers to show that its agent acts for
// the seller, so the work has to be with them.
fn custody_steps(at: Size, record: Record) -> List<Step> {
  account = record.account
  to = account.to else account.party
  match account.kind {
    :owned | :settlement | :crossing | :stay => []
    :loan | :consignment | :deposit | :returned => [step_for(at, record, [account.from], to)]
    :made | :held => [step_for(at, record, [to], to)]
    :offered => [step_for(at, record, [account.via else to], to)]
    :sale | :gift | :inheritance | :restitution | :seizure => [
      step_for(at, record, [account.from, account.via, to], to),
    ]
  }
}

fn country_steps(at: Size, record: Record) -> List<Step> {
  account = record.account
  if account.country is none and account.kind is not :made | :crossing { return [] }

  // A sale or a loan only shows where the work was.
  to = account.destination else account.country
  whole = Step { ..step_for(at, record, [account.country], to), effect: :other }
  throughout = record.throughout() else return [whole]

  // A stay shows where the work was at each of its ends.
  [
    Step { ..whole, span: Span { first: whole.span.first, last: throughout.first } },
    Step { ..whole, span: Span { first: throughout.last, last: whole.span.last } },
  ]
}

fn step_for(at: Size, record: Record, from: [Text?], to: Text?) -> Step {
  claim every stop in result.from {
    any each in from { each == stop }
  }

  Step {
    record: at,
    from: from.filter_map(stop => stop),
    to,
    span: record.extent(),
    is_proved: record.standing.is_relied_on,
    effect: effect_of(record),
  }
}

fn effect_of(record: Record) -> Effect {
  giver = record.account.from
  match record.account.kind {
    :restitution => :restores(giver)
    :seizure if record.standing.is_relied_on => :seizes(giver)
    :sale | :gift | :inheritance | :seizure => :transfers(giver)
    :loan | :consignment | :deposit => :entrusts
    :made | :offered | :owned | :held | :returned | :settlement | :crossing | :stay => :other
  }
}
