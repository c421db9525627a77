// No transfer, handover or crossing gets by without evidence or a gap.
part of promises

// For each of owners, holders and countries, the accounts have an order within their dates that's
// documented from the making to the offer, except where the report has a gap.
pub spec fn has_a_gap_for_every_break(report: Report, dossier: Dossier, policy: Policy) -> Bool {
  any draft: Report {
    is_finished(report, draft, dossier)
      and any timeline: Timeline { is_behind(timeline, draft, dossier, policy) }
  }
}

pub spec fn is_behind(
  timeline: Timeline,
  report: Report,
  dossier: Dossier,
  policy: Policy,
) -> Bool {
  records = timeline.history.records
  are_as_entered(records, dossier, policy)
    and stand_on_evidence(records, policy)
    and has_just(report, records)
    and every subject: Subject {
      steps = timeline.trails.of(subject)
      trace_records(steps, subject, timeline.history)
        and keeps_to_dates(steps)
        and cover_every_break(gaps_in(report), subject, steps, records)
    }
}

// The next three say what mustn't happen to the museum, with no mention of orders or steps. First,
// no transfer, handover or crossing that was entered gets by without evidence.
pub spec fn lists_every_unproved_move(report: Report, dossier: Dossier, policy: Policy) -> Bool {
  every account in dossier.accounts {
    account.kind is :owned | :held | :stay | :settlement
      or have_evidence_of(records_in(report), account.event, policy)
      or any gap in gaps_in(report) {
        is_about(gap, account.kind.subject) and list_as_entered(gap.records, account, dossier)
      }
  }
}

// Second, it isn't offered the work by someone who merely has it, and told of no gap in ownership.
pub spec fn questions_a_seller_without_title(report: Report, dossier: Dossier) -> Bool {
  dossier.artwork.artist == dossier.offer.seller
    or (any record in records_in(report) { gives_title(record, dossier.offer.seller) })
    or any gap in gaps_in(report) { gap.kind == :ownership }
}

pub spec fn gives_title(record: Record, party: Text?) -> Bool {
  record.account.kind is :sale | :gift | :inheritance | :restitution | :seizure
    and record.account.to == party
    and record.standing == :documented
}

// Third, it isn't told to proceed with an agent whom no documented account gives the work to.
pub spec fn questions_an_agent_without_papers(report: Report, dossier: Dossier) -> Bool {
  agent = dossier.offer.via else return true
  report.recommendation != :proceed
    or dossier.offer.seller == agent
    or dossier.artwork.artist == agent
    or any record in records_in(report) {
      record.account.to == agent and record.standing == :documented
    }
}

// There's a gap for each step that doesn't follow on from the last, or moves the work without
// proof.
pub spec fn cover_every_break(
  found: [Gap],
  subject: Subject,
  steps: [Step],
  records: [Record],
) -> Bool {
  every at in 1..steps.size {
    is_carried(steps, at)
      or (subject == :custody and is_between_owners(steps, at, records))
      or any gap in found { reports(gap, subject, steps, at, records) }
  }
}

// The gap lists the accounts on both sides of a point in a trail, and has all of that point's days.
pub spec fn reports(gap: Gap, subject: Subject, steps: [Step], at: Int, records: [Record]) -> Bool {
  1 <= at < steps.size
    and is_about(gap, subject)
    and lists(gap, steps[at - 1], records)
    and lists(gap, steps[at], records)
    and takes_in(gap.span, steps, at)
}

pub spec fn lists(gap: Gap, step: Step, records: [Record]) -> Bool {
  records.get(step.record) is some(record) and gap.records.has(record)
}

pub spec fn is_about(gap: Gap, subject: Subject) -> Bool {
  (subject, gap.kind) is (:ownership, :ownership) | (:custody, :custody) | (:whereabouts, :border)
}

// The work is with an owner before this point and after it, so it's for the owners' trail to judge.
pub spec fn is_between_owners(steps: [Step], at: Int, records: [Record]) -> Bool {
  1 <= at < steps.size
    and is_of_ownership(steps[at - 1], records)
    and is_of_ownership(steps[at], records)
}

spec fn is_of_ownership(step: Step, records: [Record]) -> Bool {
  Record { account, .. } = records.get(step.record) else return false
  account.kind.subject == :ownership
    and (account.kind != :offered or account.via is none or account.via == account.party)
}
