// A draft report has the records as the history has them. This gives them the form that's shown.
import ./dossier { Account, Dossier }
import ./editions
import ./evidence { Source }
import ./history { Record }
import ./promises { is_in_a_conflict }
import ./provenance { Finding, Report }

// Gives each account that a conflict lists the editions that were entered, wherever it's shown. A
// later edition may not say what the earlier one did, and may be the very source that contradicts
// it. A corroborating account is shown as supporting.
pub fn finish(take report: Report, dossier: Dossier) -> Report {
  claim promises.is_finished(result, old report, dossier)

  originals = Map.of(
    conflicting_accounts(report).keys(),
    account => (account, editions.as_entered(account.sources, dossier.sources)),
  )

  spec draft = report
  prove every record: Record {
    promises.finished(record, draft, dossier) == shown(record, originals)
  }

  for at, edit finding in report.findings {
    invariant every done in 0..at {
      promises.is_finished_finding(report.findings[done], draft.findings[done], draft, dossier)
    }

    show_all(edit finding.gap.records, originals)
  }

  for edit loss in report.resolved {
    show_all(edit loss.records, originals)
    show_all(edit loss.resolved_by, originals)
  }

  for edit caution in report.cautions { show(edit caution.record, originals) }
  show_all(edit report.ownership, originals)
  show_all(edit report.custody, originals)
  show_all(edit report.whereabouts, originals)
  report
}

fn conflicting_accounts(report: Report) -> Set<Account> {
  claim every account: Account { result.has(account) == is_in_a_conflict(account, report) }

  var accounts = Set<Account>()
  for finding in report.findings {
    if finding.gap.kind != :conflict { continue }
    for record in finding.gap.records { accounts.add(record.account) }
  }

  accounts
}

fn show_all(edit records: List<Record>, originals: Map<Account, List<Source>>) {
  claim records == (old records).map(record => shown(record, originals))

  for edit record in records { show(edit record, originals) }
}

fn show(edit record: Record, originals: Map<Account, List<Source>>) {
  if originals.get(record.account) is some(sources) { record.sources = sources }
  if record.standing == :corroborating { record.standing = :supporting }
}

spec fn shown(record: Record, originals: Map<Account, List<Source>>) -> Record {
  Record {
    ..record,
    sources: originals.get(record.account) else record.sources,
    standing: if record.standing == :corroborating { :supporting } else { record.standing },
  }
}
