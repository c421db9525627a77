// Follows a history along three trails: who owned the work, who held it, and where it was.
import ./dates { Span }
import ./dossier { Account, form_of }
import ./evidence { Subject }
import ./history { History, Record }
import ./trail { Effect, Step }

// Returns the steps of one subject's trail, in order from the making to the offer.
pub fn follow(history: History, subject: Subject) -> List<Step> {
  // Ownership is traced without loans, consignments and sightings, so they can neither close nor
  // narrow a gap in it.
  claim if subject == :ownership {
    every step in result { is_about_ownership(step, history) }
  }

  var steps = List<Step>()
  for at, record in history.records {
    // Its event is already a step, though it may be the only account to give the country.
    is_repeat = record.standing == :supporting
    if is_repeat and (subject != :whereabouts or record.account.kind == :crossing) { continue }
    steps.append(match subject {
      :ownership => ownership_steps(at, record)
      :custody => custody_steps(at, record)
      :whereabouts => country_steps(at, record)
    })
  }

  trail.arrange(steps)
}

spec fn is_about_ownership(step: Step, history: History) -> Bool {
  history.records.get(step.record) is some(record)
    and record.account.kind is not :loan | :consignment | :deposit | :returned | :held | :crossing
      | :stay
    and step.is_proved == (record.standing is :documented | :given)
}

fn ownership_steps(at: Size, record: Record) -> List<Step> {
  account = record.account
  if account.kind.subject != :ownership { return [] }
  [step_for(at, record, [account.from else account.party], account.to else account.party)]
}

// A new owner is taken to get the work from the old owner or their agent, unless they already have
// it. An owner needn't hold it otherwise.
fn custody_steps(at: Size, record: Record) -> List<Step> {
  account = record.account
  to = account.to else account.party
  match account.kind {
    :owned | :crossing | :stay => []
    :loan | :consignment | :deposit | :returned => [step_for(at, record, [account.from], to)]
    :made | :held => [step_for(at, record, [to], to)]
    :sale | :gift | :inheritance | :restitution | :seizure | :offered => [
      step_for(at, record, [account.from, account.via, to], to),
    ]
  }
}

fn country_steps(at: Size, record: Record) -> List<Step> {
  account = record.account
  if account.country is none and account.kind is not :made | :crossing { return [] }

  // A sale or a loan only shows where the work was.
  to = account.destination else account.country
  whole = Step { ..step_for(at, record, [account.country], to), effect: :other }
  throughout = record.throughout() else return [whole]

  // A stay shows where the work was at each of its ends.
  [
    Step { ..whole, span: Span { first: whole.span.first, last: throughout.first } },
    Step { ..whole, span: Span { first: throughout.last, last: whole.span.last } },
  ]
}

fn step_for(at: Size, record: Record, from: [Text?], to: Text?) -> Step {
  Step {
    record: at,
    from: from.filter_map(stop => stop),
    to,
    span: record.extent(),
    is_proved: record.standing.is_relied_on,
    effect: effect_of(record.account),
  }
}

fn effect_of(account: Account) -> Effect {
  if form_of(account.kind) == :transfer { return :transfers(account.from) }
  if account.kind is :loan | :consignment | :deposit { :entrusts } else { :other }
}
