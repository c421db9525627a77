// Conflicting sources keep their original citations. A later edition may not say what the earlier
// one did, and may be the very source that contradicts it.
import ./dossier { Account, Dossier }
import ./editions
import ./evidence { Source }
import ./history { Record }
import ./promises { is_in_a_conflict }
import ./provenance { Finding, Report }

// `report` is `draft`, except that each account in a conflict has the editions that were entered.
pub spec fn is_restored(report: Report, draft: Report, dossier: Dossier) -> Bool {
  report.recommendation == draft.recommendation
    and report.findings.size == draft.findings.size
    and (every at, finding in report.findings {
      is_restored_finding(finding, draft.findings[at], draft, dossier)
    })
    and are_restored(report.ownership, draft.ownership, draft, dossier)
    and are_restored(report.custody, draft.custody, draft, dossier)
    and are_restored(report.whereabouts, draft.whereabouts, draft, dossier)
}

spec fn is_restored_finding(
  finding: Finding,
  before: Finding,
  draft: Report,
  dossier: Dossier,
) -> Bool {
  (finding.action, finding.gap.kind, finding.gap.span)
      == (before.action, before.gap.kind, before.gap.span)
    and are_restored(finding.gap.records, before.gap.records, draft, dossier)
}

pub spec fn are_restored(
  records: [Record],
  before: [Record],
  draft: Report,
  dossier: Dossier,
) -> Bool {
  records == before.map(record => restored(record, draft, dossier))
}

pub spec fn restored(record: Record, draft: Report, dossier: Dossier) -> Record {
  if not is_in_a_conflict(record.account, draft) { return record }
  Record { ..record, sources: editions.entered_editions(record.account.sources, dossier.sources) }
}

// Gives each account that a conflict lists the editions that were entered, wherever it's shown.
pub fn keep_originals_in_conflicts(take report: Report, dossier: Dossier) -> Report {
  claim is_restored(result, old report, dossier)

  originals = Map.of(
    conflicting_accounts(report).keys(),
    account => (account, editions.as_entered(account.sources, dossier.sources)),
  )

  spec draft = report
  prove every record: Record {
    restored(record, draft, dossier)
      == Record { ..record, sources: originals.get(record.account) else record.sources }
  }

  for at, edit finding in report.findings {
    invariant every done in 0..at {
      is_restored_finding(report.findings[done], draft.findings[done], draft, dossier)
    }

    restore_all(edit finding.gap.records, originals)
  }

  for edit loss in report.resolved {
    restore_all(edit loss.records, originals)
    restore_all(edit loss.resolved_by, originals)
  }

  for edit caution in report.cautions { restore(edit caution.record, originals) }
  restore_all(edit report.ownership, originals)
  restore_all(edit report.custody, originals)
  restore_all(edit report.whereabouts, originals)
  report
}

fn conflicting_accounts(report: Report) -> Set<Account> {
  claim every account: Account { result.has(account) == is_in_a_conflict(account, report) }

  var accounts = Set<Account>()
  for finding in report.findings {
    if finding.gap.kind != :conflict { continue }
    for record in finding.gap.records { accounts.add(record.account) }
  }

  accounts
}

fn restore_all(edit records: List<Record>, originals: Map<Account, List<Source>>) {
  claim records == (old records).map(record => Record {
    ..record,
    sources: originals.get(record.account) else record.sources,
  })

  for edit record in records { restore(edit record, originals) }
}

fn restore(edit record: Record, originals: Map<Account, List<Source>>) {
  if originals.get(record.account) is some(sources) { record.sources = sources }
}
