// The lemmas that carry the claims about a review's parts to the dossier and the report.
part of provenance

proof fn accounts_are_reported(
  report: Report,
  records: [Record],
  dossier: Dossier,
  policy: Policy,
) {
  require promises.are_as_entered(records, dossier, policy) and has_just(report, records)
  require every record in records { promises.comes_from(record, dossier, policy) }
  claim promises.has_just_what_was_entered(report, dossier, policy)
}

proof fn concerns_are_escalated(report: Report, records: [Record], policy: Policy) {
  require has_just(report, records)
  require every finding in report.findings {
    promises.is_escalated_if_of_concern(finding, records, policy)
  }

  claim every finding in report.findings {
    promises.is_escalated_if_of_concern(finding, records_in(report), policy)
  }
}

proof fn open_losses_are_escalated(
  report: Report,
  open: [Gap],
  records: [Record],
  dossier: Dossier,
  policy: Policy,
) {
  require promises.are_as_entered(records, dossier, policy) and has_just(report, records)
  require every gap in open { conflicts.is_kept(gap, gaps_in(report)) }
  require promises.list_every_open_loss(open, records, dossier.parties, policy)
  require every finding in report.findings {
    finding.gap.kind is not :seizure | :forced_sale
      or (finding.action == :escalate and report.recommendation == :escalate)
  }

  claim promises.escalates_every_open_loss(report, dossier, policy)
  claim promises.escalates_every_unanswered_seizure(report, dossier)

  prove every at, account in dossier.accounts {
    if account.kind == :seizure and report.recommendation != :escalate {
      promises.is_resolved(account.event, records, dossier.parties, policy)
    }
  } by {
    prove records[at + 1].account == account
  }

  spec shown = records_in(report)
  prove every event: Text {
    every day: Int {
      promises.could_be_on(event, day, shown, policy)
        == promises.could_be_on(event, day, records, policy)
    }
  }

  prove every record in records {
    if promises.is_presumed_forced(record, shown, dossier.parties, policy) {
      promises.is_presumed_forced(record, records, dossier.parties, policy)
    }
  }

  prove every record in records {
    every attempt in records {
      if promises.puts_right(attempt, record.account.event, records, dossier.parties, policy) {
        promises.puts_right(attempt, record.account.event, shown, dossier.parties, policy)
      }
    }
  }

  prove promises.list_every_open_loss(gaps_in(report), records, dossier.parties, policy)
}

proof fn rivals_are_reported(report: Report, records: [Record], dossier: Dossier, policy: Policy) {
  require promises.are_as_entered(records, dossier, policy)
  require promises.has_every_conflict(report, records)
  claim promises.reports_rival_accounts(report, dossier, policy)

  prove every i, a in dossier.accounts {
    every j, b in dossier.accounts {
      if promises.are_rivals(a, b, policy) {
        promises.tell_it_differently(records[i + 1], records[j + 1])
      }
    }
  }
}

proof fn events_are_whole(report: Report, records: [Record]) {
  require has_just(report, records)
  require every finding in report.findings { promises.has_whole_events(finding.gap, records) }
  claim promises.lists_whole_events(report)
}

proof fn breaks_are_reported(report: Report, timeline: Timeline, dossier: Dossier, policy: Policy) {
  spec records = timeline.history.records

  require promises.are_as_entered(records, dossier, policy) and has_just(report, records)
  require promises.stand_on_evidence(records, policy)
  require every gap in timeline.gaps { conflicts.is_kept(gap, gaps_in(report)) }
  require every subject: Subject {
    steps = timeline.trails.of(subject)
    promises.trace_records(steps, subject, timeline.history)
      and promises.keeps_to_dates(steps)
      and promises.cover_every_break(timeline.gaps, subject, steps, records)
  }

  claim promises.is_behind(timeline, report, dossier, policy)

  // This would be proved without the step, but only by a long search.
  prove every subject: Subject {
    every gap in timeline.gaps {
      not promises.is_about(gap, subject) or gaps_in(report).has(gap)
    }
  }

  prove every subject: Subject {
    promises.cover_every_break(gaps_in(report), subject, timeline.trails.of(subject), records)
  }
}

proof fn unproved_moves_are_listed(
  report: Report,
  timeline: Timeline,
  dossier: Dossier,
  policy: Policy,
) {
  spec records = timeline.history.records

  require promises.is_behind(timeline, report, dossier, policy)
  require every account in dossier.accounts { promises.fits_its_kind(account) }
  require promises.stand_on_evidence(records, policy)

  claim promises.lists_every_unproved_move(report, dossier, policy)

  prove every at, account in dossier.accounts {
    if account.kind is not :owned | :held | :stay | :settlement
        and records[at + 1].standing is :unproved | :disputed {
      any gap in gaps_in(report) {
        promises.is_about(gap, account.kind.subject) and gap.records.has(records[at + 1])
      }
    }
  } by {
    unproved_move_is_in_a_gap(
      gaps_in(report),
      timeline.trails.of(account.kind.subject),
      timeline.history,
      at + 1,
    )
  }
}

proof fn unproved_move_is_in_a_gap(found: [Gap], steps: [Step], traced: History, at: Int) {
  spec records = traced.records

  require 0 < at < records.size - 1

  spec account = records[at].account
  spec subject = account.kind.subject

  require promises.fits_its_kind(account)
    and account.kind is not :owned | :held | :stay | :settlement
  require records[at].standing is :unproved | :disputed
  require promises.trace_records(steps, subject, traced)
    and promises.cover_every_break(found, subject, steps, records)

  claim any gap in found {
    promises.is_about(gap, subject) and gap.records.has(records[at])
  }

  if steps.find_where(step => step.record == at) is some(position) {
    prove not promises.is_carried(steps, position)
  }
}

proof fn seller_is_traced(report: Report, timeline: Timeline, dossier: Dossier, policy: Policy) {
  spec records = timeline.history.records
  spec owners = timeline.trails.of(:ownership)

  require promises.is_behind(timeline, report, dossier, policy)
  require every account in dossier.accounts { promises.fits_its_kind(account) }
  require promises.stand_on_evidence(records, policy)

  claim promises.questions_a_seller_without_title(report, dossier)

  // The first step that has the work with the seller is the making, a gap's or a good transfer.
  prove owners[owners.size - 1].to == dossier.offer.seller
  if owners.find_where(step => step.to == dossier.offer.seller) is some(first) {
    prove if first == 0 { dossier.artwork.artist == dossier.offer.seller }
    if first > 0 and promises.is_carried(owners, first) {
      at = owners[first].record
      prove promises.gives_title(records[at], dossier.offer.seller)
    }
  }
}

proof fn agent_is_traced(report: Report, timeline: Timeline, dossier: Dossier, policy: Policy) {
  spec records = timeline.history.records
  spec holders = timeline.trails.holders

  require promises.are_as_entered(records, dossier, policy) and has_just(report, records)
  require promises.trace_records(holders, :custody, timeline.history)
  require every account in dossier.accounts { promises.fits_its_kind(account) }
  require promises.stand_on_evidence(records, policy)
  require report.recommendation != :proceed or gaps.has_papers_for_agent(holders, records)

  claim promises.questions_an_agent_without_papers(report, dossier)
}
