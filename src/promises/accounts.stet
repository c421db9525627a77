// Every account is in the report as it was entered, with the right editions of its sources.
part of promises

pub spec fn has_just_what_was_entered(report: Report, dossier: Dossier, policy: Policy) -> Bool {
  (every account in dossier.accounts { list_as_entered(records_in(report), account, dossier) })
    and every record in records_in(report) { comes_from(record, dossier, policy) }
}

// The account is there as it was entered, with exactly the sources that it cites.
spec fn list_as_entered(records: [Record], account: Account, dossier: Dossier) -> Bool {
  any record in records { is_faithful(record, account, dossier) }
}

pub spec fn has_just(report: Report, records: [Record]) -> Bool {
  (every record in records { records_in(report).has(record) })
    and every record in records_in(report) { records.has(record) }
}

// Conflicting sources keep their original citations, and every other account has current editions.
pub spec fn cites_the_right_editions(report: Report, dossier: Dossier) -> Bool {
  (every record in records_in(report) {
    if is_in_a_conflict(record.account, report) {
      history.cites_as_entered(record, dossier)
    } else {
      history.cites_current_editions(record, dossier)
    }
  })
    and every gap in gaps_in(report) {
      gap.kind != :conflict
        or every record in gap.records { history.cites_as_entered(record, dossier) }
    }
}

pub spec fn is_in_a_conflict(account: Account, report: Report) -> Bool {
  any finding in report.findings {
    finding.gap.kind == :conflict
      and any record in finding.gap.records { record.account == account }
  }
}
