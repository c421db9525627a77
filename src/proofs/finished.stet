// The lemmas that say that finishing a draft breaks none of a report's promises.
part of provenance

spec fn is_made_from(report: Report, draft: Report, dossier: Dossier) -> Bool {
  promises.have_own_ids(dossier.sources)
    and promises.are_soundly_replaced(dossier.sources)
    and promises.is_finished(report, draft, dossier)
    and every record in records_in(draft) { promises.cites_current_editions(record, dossier) }
}

proof fn records_match(report: Report, draft: Report, dossier: Dossier, policy: Policy) {
  require is_made_from(report, draft, dossier)
  claim promises.are_finished(records_in(report), records_in(draft), draft, dossier)
  claim every record in records_in(draft) {
    shown = promises.finished(record, draft, dossier)
    (every source in record.sources {
      any other in shown.sources { other.kind == source.kind }
    })
      and (not promises.has_enough_sources(record, policy)
        or promises.has_enough_sources(shown, policy))
  } by {
    promises.entered_weigh_as_much(record.account.sources, dossier.sources, record.account.kind)
  }
}

proof fn finishing_keeps_the_accounts(
  report: Report,
  draft: Report,
  dossier: Dossier,
  policy: Policy,
) {
  require is_made_from(report, draft, dossier)
  require promises.has_just_what_was_entered(draft, dossier, policy)
  claim promises.cites_the_right_editions(report, dossier)
  claim promises.has_just_what_was_entered(report, dossier, policy)

  records_match(report, draft, dossier, policy)
}

proof fn finishing_keeps_the_evidence(
  report: Report,
  draft: Report,
  dossier: Dossier,
  policy: Policy,
) {
  require is_made_from(report, draft, dossier)
  require promises.stand_on_evidence(records_in(draft), policy)
  require every record in records_in(draft) { promises.is_soundly_judged(record, dossier) }
  claim promises.counts_editions_once(report, dossier, policy)
  claim promises.stand_on_evidence(records_in(report), policy)
  claim every record in records_in(report) { promises.is_soundly_judged(record, dossier) }

  records_match(report, draft, dossier, policy)
}

proof fn finishing_keeps_the_gaps(report: Report, draft: Report, dossier: Dossier, policy: Policy) {
  require is_made_from(report, draft, dossier)
  require promises.lists_every_unproved_move(draft, dossier, policy)
  require promises.questions_a_seller_without_title(draft, dossier)
  require promises.questions_an_agent_without_papers(draft, dossier)
  claim promises.lists_every_unproved_move(report, dossier, policy)
  claim promises.questions_a_seller_without_title(report, dossier)
  claim promises.questions_an_agent_without_papers(report, dossier)

  records_match(report, draft, dossier, policy)
}

proof fn finishing_keeps_the_verdict(
  report: Report,
  draft: Report,
  dossier: Dossier,
  policy: Policy,
) {
  require is_made_from(report, draft, dossier)
  require promises.escalates_every_concern(draft, policy)
  require every finding in draft.findings {
    promises.is_escalated_for_the_persecuted(finding, dossier.parties, policy)
  }

  require draft.recommendation != :proceed or promises.has_only_early_gaps(draft, policy)
  require promises.is_most_serious_first(draft.findings)
  claim promises.escalates_every_concern(report, policy)
  claim every finding in report.findings {
    promises.is_escalated_for_the_persecuted(finding, dossier.parties, policy)
  }

  claim report.recommendation != :proceed or promises.has_only_early_gaps(report, policy)
  claim promises.is_most_serious_first(report.findings)

  records_match(report, draft, dossier, policy)
}

proof fn finishing_keeps_the_losses(
  report: Report,
  draft: Report,
  dossier: Dossier,
  policy: Policy,
) {
  require is_made_from(report, draft, dossier)
  require promises.escalates_every_open_loss(draft, dossier, policy)
  claim promises.escalates_every_open_loss(report, dossier, policy)

  records_match(report, draft, dossier, policy)
  spec shown = records_in(report)
  spec records = records_in(draft)
  prove every event: Text {
    every day: Int {
      if promises.could_be_on(event, day, shown, policy) {
        promises.could_be_on(event, day, records, policy)
      }
    }
  }

  prove every at, record in records {
    if promises.is_presumed_forced(shown[at], shown, dossier.parties, policy) {
      promises.is_presumed_forced(record, records, dossier.parties, policy)
    }
  }

  prove every record in records {
    every at, attempt in records {
      if promises.puts_right(attempt, record.account.event, records, dossier.parties, policy) {
        promises.puts_right(shown[at], record.account.event, shown, dossier.parties, policy)
      }
    }
  }

  prove every kind: GapKind {
    every at, record in records {
      if promises.list_as(kind, record, gaps_in(draft)) {
        promises.list_as(kind, shown[at], gaps_in(report))
      }
    }
  }
}

proof fn finishing_keeps_the_conflicts(
  report: Report,
  draft: Report,
  dossier: Dossier,
  policy: Policy,
) {
  require is_made_from(report, draft, dossier)
  require promises.reports_rival_accounts(draft, dossier, policy)
  require promises.relies_on_nothing_contested(draft)
  claim promises.reports_rival_accounts(report, dossier, policy)
  claim promises.relies_on_nothing_contested(report)

  records_match(report, draft, dossier, policy)
  spec shown = records_in(report)
  spec records = records_in(draft)
  prove every at, finding in draft.findings {
    every position, record in records {
      if finding.gap.records.has(record) { report.findings[at].gap.records.has(shown[position]) }
    }
  }

  prove every i, a in records {
    every j, b in records {
      if promises.tell_it_differently(a, b) or promises.contradicts_stay(b, a) {
        any finding in report.findings {
          promises.sets_side_by_side(finding.gap, shown[i], shown[j])
        }
      }
    }
  }
}

proof fn finishing_keeps_the_events_whole(
  report: Report,
  draft: Report,
  dossier: Dossier,
  policy: Policy,
) {
  require is_made_from(report, draft, dossier)
  require promises.lists_whole_events(draft)
  claim promises.lists_whole_events(report)

  records_match(report, draft, dossier, policy)
}
