// A gap that could overlap a concern is escalated, and no stay helps a persecuted owner's.
part of promises

pub spec fn escalates_every_concern(report: Report, policy: Policy) -> Bool {
  every finding in report.findings {
    is_escalated_if_of_concern(finding, records_in(report), policy)
      and (finding.action != :escalate or report.recommendation == :escalate)
  }
}

pub spec fn is_escalated_if_of_concern(
  finding: Finding,
  records: [Record],
  policy: Policy,
) -> Bool {
  finding.action == :escalate or every concern in policy.concerns {
    every day: Int {
      if finding.gap.span.has(day) and concern.period.span(policy.circa_years).has(day) {
        rule_out(records, concern, day)
          and (finding.gap.kind != :border or is_inside_a_stay(day, records))
      }
    }
  }
}

pub spec fn is_inside_a_stay(day: Int, records: [Record]) -> Bool {
  any record in records {
    record.standing == :documented
      and record.until is some(until)
      and record.span.last < day < until.first
  }
}

// A documented stay has the work outside the concern's countries on that day, and no account at all
// could put it inside them.
pub spec fn rule_out(records: [Record], concern: Concern, day: Int) -> Bool {
  (any record in records {
    surely_covers(record, day) and record.standing == :documented
  })
    and every record in records {
      not could_put_there(record, concern, day)
        and not could_come_from_there(record, records, concern, day)
    }
}

spec fn surely_covers(record: Record, day: Int) -> Bool {
  record.until is some(until) and record.span.last <= day <= until.first
}

spec fn could_put_there(record: Record, concern: Concern, day: Int) -> Bool {
  account = record.account
  record.span.first <= day <= (record.until else record.span).last
    and ((account.country is some(country) and is_among(country, concern))
      or (account.destination is some(destination) and is_among(destination, concern)))
}

// A crossing that names no origin could be from anywhere that its documented accounts allow.
spec fn could_come_from_there(
  record: Record,
  records: [Record],
  concern: Concern,
  day: Int,
) -> Bool {
  record.account.kind == :crossing
    and record.account.country is none
    and record.span.has(day)
    and every other in records {
      if other.standing == :documented
          and other.account.event == record.account.event
          and other.account.country is some(origin) {
        is_among(origin, concern)
      }
    }
}

spec fn is_among(country: Text, concern: Concern) -> Bool {
  named = concern.countries else return true
  any each in named { each == country }
}

// No stay helps a gap in ownership that begins with a persecuted owner, or in which one is said to
// have owned the work.
pub spec fn is_escalated_for_the_persecuted(
  finding: Finding,
  parties: [Party],
  policy: Policy,
) -> Bool {
  gap = finding.gap
  finding.action == :escalate or gap.kind != :ownership or every party in parties {
    every day: Int {
      not (is_owner_in(gap, party) and gap.span.has(day) and was_persecuted_on(day, party, policy))
    }
  }
}

pub spec fn is_owner_in(gap: Gap, party: Party) -> Bool {
  any at, record in gap.records {
    account = record.account
    if at == 0 {
      (account.to else account.party) == party.id
    } else {
      at < gap.records.size - 1
        and (account.from == party.id or account.to == party.id or account.party == party.id)
    }
  }
}

pub spec fn was_persecuted_on(day: Int, party: Party, policy: Policy) -> Bool {
  any concern in policy.concerns {
    party.persecuted.has(concern.name) and concern.period.span(policy.circa_years).has(day)
  }
}
