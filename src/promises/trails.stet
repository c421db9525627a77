// What it means for a trail's steps to tell a history, within its dates.
part of promises

// The steps go from the making to the offer. Each record that bears on the subject has one, and
// each says what its record does, with what corroborates it. The owners' trail has no others.
pub spec fn trace_records(steps: [Step], subject: Subject, history: History) -> Bool {
  records = history.records
  steps.size >= 2
    and steps[0].record == 0
    and steps[steps.size - 1].record == records.size - 1
    and (every step in steps { is_true_to_record(step, subject, history) })
    and every at, record in records { not bears_on(record, subject) or has_step_for(at, steps) }
}

spec fn has_step_for(record: Int, steps: [Step]) -> Bool {
  any step in steps { step.record == record }
}

pub spec fn bears_on(record: Record, subject: Subject) -> Bool {
  kind = record.account.kind
  record.standing is not :corroborating | :supporting and kind != :settlement and match subject {
    :ownership =>
      kind is not :loan | :consignment | :deposit | :returned | :held | :crossing | :stay
    :custody => kind is not :owned | :crossing | :stay
    :whereabouts => kind is :made | :crossing or record.account.country is not none
  }
}

pub spec fn is_true_to_record(step: Step, subject: Subject, history: History) -> Bool {
  history.records.get(step.record) is some(record)
    and step.is_proved == (record.standing is :documented | :given)
    and (subject != :ownership or bears_on(record, subject))
    and (any other in history.records {
      speaks_for(other, record) and has_stops_of(step, subject, record.account, other.account)
    })
    and (has_dates_of(step, record)
      or is_agreed_on(step.span, record, history.records)
      // An owner may have had the work long before the date of their inventory.
      or (subject == :custody and record.account.kind == :owned))
}

// The custodian and the country are as `detailed` gives them.
pub spec fn has_stops_of(
  step: Step,
  subject: Subject,
  account: Account,
  detailed: Account,
) -> Bool {
  if subject == :whereabouts {
    return step.to == (account.destination else detailed.country)
      and every stop in step.from { detailed.country == stop }
  }

  // An offer through an agent needs the work to be with them.
  if subject == :custody and account.kind == :offered and detailed.via is not none {
    return step.to == (account.to else account.party)
      and every stop in step.from { detailed.via == stop }
  }

  // A new owner may get the work from an agent, or have it already.
  has_other_ways =
    subject == :custody and account.kind is not :loan | :consignment | :deposit | :returned
  step.to == (account.to else account.party) and every stop in step.from {
    (account.from else account.party) == stop
      or (has_other_ways and (detailed.via == stop or step.to == stop))
  }
}

// A stay's step is its start, its end or the whole of it.
pub spec fn has_dates_of(step: Step, record: Record) -> Bool {
  until = record.until else return step.span == record.span
  step.span == record.span
    or step.span == until
    or (step.span.first == record.span.first and step.span.last == until.last)
}

// `other` is that record, or corroborates it.
pub spec fn speaks_for(other: Record, record: Record) -> Bool {
  other == record
    or (other.standing == :corroborating
      and record.standing == :documented
      and other.account.event == record.account.event)
}

// Each end of `span` is given by the record, or by an account that speaks for it.
pub spec fn is_agreed_on(span: Span, record: Record, records: [Record]) -> Bool {
  record.span.first <= span.first
    and span.last <= record.span.last
    and (record.until is none or span == record.span)
    and (span.first == record.span.first
      or any other in records { speaks_for(other, record) and other.span.first == span.first })
    and (span.last == record.span.last
      or any other in records { speaks_for(other, record) and other.span.last == span.last })
}

// Between the making and the offer, no step comes before one that's certainly earlier.
pub spec fn keeps_to_dates(trail: [Step]) -> Bool {
  every later in 1..trail.size - 1 {
    every earlier in 1..later { trail[earlier].span.first <= trail[later].span.last }
  }
}

// A step starts where the one before it ended, and is proved if it moves the work. The last step
// is the offer, which needs no proof.
pub spec fn is_carried(trail: [Step], at: Int) -> Bool {
  1 <= at < trail.size
    and trail[at].starts_from(trail[at - 1].to)
    and (trail[at].is_proved or trail[at].stays_at(trail[at].to) or at == trail.size - 1)
}

// `span` has each day on which the step at `at`, or one that's missing just before it, could have
// happened.
pub spec fn takes_in(span: Span, trail: [Step], at: Int) -> Bool {
  every day: Int {
    if could_be_over(trail, at, day) and could_be_to_come(trail, at, day) {
      span.first <= day <= span.last
    }
  }
}

// The steps before `at` could all have happened by that day.
spec fn could_be_over(trail: [Step], at: Int, day: Int) -> Bool {
  every earlier in 0..at {
    not has_a_sure_date(trail, earlier) or trail[earlier].span.first <= day
  }
}

// The steps from `at` on could all have happened on or after that day.
spec fn could_be_to_come(trail: [Step], at: Int, day: Int) -> Bool {
  every later in at..trail.size {
    not has_a_sure_date(trail, later) or day <= trail[later].span.last
  }
}

// The making and the offer are taken as given, and any other step's date counts if it's proved.
pub spec fn has_a_sure_date(trail: [Step], at: Int) -> Bool {
  0 <= at < trail.size and (at == 0 or at == trail.size - 1 or trail[at].is_proved)
}
