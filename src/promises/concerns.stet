// A gap that could overlap a concern is escalated, and no stay helps a persecuted owner's.
part of promises

pub spec fn escalates_every_concern(report: Report, policy: Policy) -> Bool {
  every finding in report.findings {
    is_escalated_if_of_concern(finding, records_in(report), policy)
      and (finding.action != :escalate or report.recommendation == :escalate)
  }
}

pub spec fn is_escalated_if_of_concern(
  finding: Finding,
  records: [Record],
  policy: Policy,
) -> Bool {
  finding.action == :escalate or every concern in policy.concerns {
    every day: Int {
      if finding.gap.span.has(day) and concern.period.span(policy.circa_years).has(day) {
        rule_out(records, concern, day)
          and (finding.gap.kind != :border or is_inside_a_stay(day, records))
      }
    }
  }
}

pub spec fn is_inside_a_stay(day: Int, records: [Record]) -> Bool {
  any record in records {
    record.standing == :documented
      and record.until is some(until)
      and record.span.last < day < until.first
  }
}

// No stay helps a gap in ownership that begins with a persecuted owner, or in which one is said to
// have owned the work.
pub spec fn is_escalated_for_the_persecuted(
  finding: Finding,
  parties: [Party],
  policy: Policy,
) -> Bool {
  gap = finding.gap
  finding.action == :escalate or gap.kind != :ownership or every party in parties {
    every day: Int {
      not (is_owner_in(gap, party) and gap.span.has(day) and was_persecuted_on(day, party, policy))
    }
  }
}

pub spec fn is_owner_in(gap: Gap, party: Party) -> Bool {
  any at, record in gap.records {
    account = record.account
    if at == 0 {
      (account.to else account.party) == party.id
    } else {
      at < gap.records.size - 1
        and (account.from == party.id or account.to == party.id or account.party == party.id)
    }
  }
}

pub spec fn was_persecuted_on(day: Int, party: Party, policy: Policy) -> Bool {
  any concern in policy.concerns {
    party.persecuted.has(concern.name) and concern.period.span(policy.circa_years).has(day)
  }
}
