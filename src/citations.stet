// Conflicting sources keep their original citations. A later edition may not say what the earlier
// one did, and may be the very source that contradicts it.
import ./dossier { Account }
import ./editions
import ./evidence { Source }
import ./history { Record }
import ./provenance { Report }

// Gives each account that a conflict lists the editions that were entered, wherever it's shown.
pub fn keep_originals_in_conflicts(take report: Report, sources: [Source]) -> Report {
  originals = Map.of(
    conflicting_accounts(report).keys(),
    account => (account, editions.as_entered(account.sources, sources)),
  )

  for edit finding in report.findings { restore_all(edit finding.gap.records, originals) }
  for edit loss in report.resolved {
    restore_all(edit loss.records, originals)
    restore_all(edit loss.resolved_by, originals)
  }

  for edit caution in report.cautions { restore(edit caution.record, originals) }
  restore_all(edit report.ownership, originals)
  restore_all(edit report.custody, originals)
  restore_all(edit report.whereabouts, originals)
  report
}

fn conflicting_accounts(report: Report) -> Set<Account> {
  var accounts = Set<Account>()
  for finding in report.findings {
    if finding.gap.kind != :conflict { continue }
    for record in finding.gap.records { accounts.add(record.account) }
  }

  accounts
}

fn restore_all(edit records: List<Record>, originals: Map<Account, List<Source>>) {
  for edit record in records { restore(edit record, originals) }
}

fn restore(edit record: Record, originals: Map<Account, List<Source>>) {
  if originals.get(record.account) is some(sources) { record.sources = sources }
}
