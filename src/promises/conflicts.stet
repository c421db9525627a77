// Accounts that conflict are disputed, and are reported side by side.
part of promises

pub spec fn reports_rival_accounts(report: Report, dossier: Dossier, policy: Policy) -> Bool {
  every a in dossier.accounts {
    every b in dossier.accounts {
      if are_rivals(a, b, policy) {
        any finding in report.findings { is_conflict_between(finding.gap, a, b, dossier) }
      }
    }
  }
}

pub spec fn are_rivals(a: Account, b: Account, policy: Policy) -> Bool {
  a.event == b.event
    and (conflicts.differ_on_a_fact(a, b)
      or a.date.span(policy.circa_years).last < b.date.span(policy.circa_years).first
      or (a.until is some(one)
        and b.until is some(other)
        and one.span(policy.circa_years).last < other.span(policy.circa_years).first))
}

pub spec fn is_conflict_between(gap: Gap, a: Account, b: Account, dossier: Dossier) -> Bool {
  gap.kind == :conflict
    and list_as_entered(gap.records, a, dossier)
    and list_as_entered(gap.records, b, dossier)
}

pub spec fn relies_on_nothing_contested(report: Report) -> Bool {
  contested_are_disputed(records_in(report)) and has_every_conflict(report, records_in(report))
}

pub spec fn has_every_conflict(report: Report, records: [Record]) -> Bool {
  every a in records {
    every b in records {
      if conflicts.tell_it_differently(a, b) or contradicts_stay(b, a) {
        any finding in report.findings { sets_side_by_side(finding.gap, a, b) }
      }
    }
  }
}

// No account that backs one side of a conflict is left out of it.
pub spec fn lists_whole_events(report: Report) -> Bool {
  every finding in report.findings { conflicts.has_whole_events(finding.gap, records_in(report)) }
}
