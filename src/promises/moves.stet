// No transfer, handover or crossing gets by without evidence or a gap.
part of promises

// For each of owners, holders and countries, the accounts have an order within their dates that's
// documented from the making to the offer, except where the report has a gap.
pub spec fn has_a_gap_for_every_break(report: Report, dossier: Dossier, policy: Policy) -> Bool {
  any draft: Report {
    is_restored(report, draft, dossier)
      and any timeline: Timeline { is_behind(timeline, draft, dossier, policy) }
  }
}

pub spec fn is_behind(
  timeline: Timeline,
  report: Report,
  dossier: Dossier,
  policy: Policy,
) -> Bool {
  records = timeline.history.records
  are_as_entered(records, dossier, policy)
    and is_corroborated_by_evidence(timeline.history, policy)
    and has_just(report, records)
    and every subject: Subject {
      steps = timeline.trails.of(subject)
      trace_records(steps, subject, timeline.history)
        and keeps_to_dates(steps)
        and cover_every_break(gaps_in(report), subject, steps, records)
    }
}

// The next three say what mustn't happen to the museum, with no mention of orders or steps. First,
// no transfer, handover or crossing that was entered gets by without evidence.
pub spec fn lists_every_unproved_move(report: Report, dossier: Dossier, policy: Policy) -> Bool {
  every account in dossier.accounts {
    account.kind is :owned | :held | :stay | :settlement
      or have_evidence_of(records_in(report), account.event, policy)
      or any gap in gaps_in(report) {
        gaps.is_about(gap, account.kind.subject) and list_as_entered(gap.records, account, dossier)
      }
  }
}

// Second, it isn't offered the work by someone who merely has it, and told of no gap in ownership.
pub spec fn questions_a_seller_without_title(report: Report, dossier: Dossier) -> Bool {
  dossier.artwork.artist == dossier.offer.seller
    or (any record in records_in(report) { gives_title(record, dossier.offer.seller) })
    or any gap in gaps_in(report) { gap.kind == :ownership }
}

pub spec fn gives_title(record: Record, party: Text?) -> Bool {
  record.account.kind is :sale | :gift | :inheritance | :restitution | :seizure
    and record.account.to == party
    and record.standing == :documented
}

// Third, it isn't told to proceed with an agent whom no documented account gives the work to.
pub spec fn questions_an_agent_without_papers(report: Report, dossier: Dossier) -> Bool {
  agent = dossier.offer.via else return true
  report.recommendation != :proceed
    or dossier.offer.seller == agent
    or dossier.artwork.artist == agent
    or any record in records_in(report) {
      record.account.to == agent and record.standing == :documented
    }
}
