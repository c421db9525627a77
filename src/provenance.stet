// The library's entry point: reviews an artwork's history against a museum's policy.
part proofs/provenance, proofs/finished

import json { Json }
import ./drafts
import ./conflicts
import ./dossier { Dossier, Invalid, Party, form_of }
import ./evidence { Subject }
import ./gaps { Gap, GapKind }
import ./history { History, Record }
import ./losses { Losses, ResolvedLoss }
import ./persecution { could_be_under, exposed_in }
import ./policy { Policy, Whereabouts, could_be_there }
import ./pooling
import ./promises { gaps_in, has_just, records_in }
import ./standings { disputing_keeps_the_rules }
import ./timeline { Timeline }
import ./trail { Step }
import ./whereabouts

// These are in order of seriousness.
pub type Action = proceed | research | escalate

pub data Finding {
  action: Action,        // This is `proceed` for a gap that the policy tolerates.
  concerns: List<Text>,  // The names of those that the gap could overlap.
  gap: Gap,
}

// A documented transfer that could have been in a period and place of concern. It isn't a gap or a
// loss, but its papers may not show whether it was forced.
pub data Caution { concerns: List<Text>, record: Record }

pub data Report {
  title: Text,
  recommendation: Action,
  findings: List<Finding>,            // The most serious is first.
  resolved: List<ResolvedLoss> = [],  // The earliest is first.
  cautions: List<Caution>,

  // Every account is in one of these three, each of which is in historical order.
  ownership: List<Record>,
  custody: List<Record>,
  whereabouts: List<Record>,
}

pub Report is Json

pub fn review(dossier: Dossier, policy: Policy) -> Report fails Invalid {
  claim succeeds
    == (promises.is_well_formed(dossier, policy) and promises.has_possible_dates(dossier, policy))
  claim if succeeds { promises.has_just_what_was_entered(result, dossier, policy) }
  claim if succeeds { promises.cites_the_right_editions(result, dossier) }
  claim if succeeds { promises.lists_whole_events(result) }
  claim if succeeds { promises.counts_editions_once(result, dossier, policy) }

  // Possession never proves ownership.
  claim if succeeds {
    every record in records_in(result) { promises.is_soundly_judged(record, dossier) }
  }

  claim if succeeds { promises.stand_on_evidence(records_in(result), policy) }
  claim if succeeds { promises.has_a_gap_for_every_break(result, dossier, policy) }
  claim if succeeds { promises.lists_every_unproved_move(result, dossier, policy) }
  claim if succeeds { promises.questions_a_seller_without_title(result, dossier) }
  claim if succeeds { promises.questions_an_agent_without_papers(result, dossier) }
  claim if succeeds { promises.escalates_every_concern(result, policy) }
  claim if succeeds {
    every finding in result.findings {
      promises.is_escalated_for_the_persecuted(finding, dossier.parties, policy)
    }
  }

  claim if succeeds { promises.escalates_every_open_loss(result, dossier, policy) }
  claim if succeeds { promises.escalates_every_unanswered_seizure(result, dossier) }
  claim if succeeds { promises.reports_rival_accounts(result, dossier, policy) }
  claim if succeeds { promises.relies_on_nothing_contested(result) }
  claim if succeeds and result.recommendation == :proceed {
    promises.has_only_early_gaps(result, policy)
  }

  claim if succeeds { promises.is_most_serious_first(result.findings) }

  entered = History.new(dossier, policy)
  timeline = Timeline.new(entered, policy)
  proof disputing_keeps_the_rules(timeline.history.records, entered.records, dossier, policy)
  lost = losses.review(timeline.history, dossier.parties, policy)
  report = report_on(dossier, timeline, lost, policy)

  // This would be proved without its lemma, but only by a long search.
  proof accounts_are_reported(report, timeline.history.records, dossier, policy)
  proof concerns_are_escalated(report, timeline.history.records, policy)
  proof open_losses_are_escalated(report, lost.open, timeline.history.records, dossier, policy)
  proof rivals_are_reported(report, timeline.history.records, dossier, policy)
  proof events_are_whole(report, timeline.history.records)
  proof breaks_are_reported(report, timeline, dossier, policy)
  proof unproved_moves_are_listed(report, timeline, dossier, policy)
  proof seller_is_traced(report, timeline, dossier, policy)
  proof agent_is_traced(report, timeline, dossier, policy)

  spec draft = report
  finished = drafts.finish(report, dossier)
  proof finishing_keeps_the_accounts(finished, draft, dossier, policy)
  proof finishing_keeps_the_evidence(finished, draft, dossier, policy)
  proof finishing_keeps_the_gaps(finished, draft, dossier, policy)
  proof finishing_keeps_the_verdict(finished, draft, dossier, policy)
  proof finishing_keeps_the_losses(finished, draft, dossier, policy)
  proof finishing_keeps_the_conflicts(finished, draft, dossier, policy)
  proof finishing_keeps_the_events_whole(finished, draft, dossier, policy)
  finished
}

fn report_on(dossier: Dossier, timeline: Timeline, lost: Losses, policy: Policy) -> Report {
  spec records = timeline.history.records

  // A gap that could overlap a period and place of concern is escalated, and so is the whole work.
  claim every finding in result.findings {
    promises.is_escalated_if_of_concern(finding, records, policy)
      and (finding.action != :escalate or result.recommendation == :escalate)
  }

  claim every finding in result.findings {
    promises.is_escalated_for_the_persecuted(finding, dossier.parties, policy)
      and (finding.gap.kind is not :seizure | :forced_sale or finding.action == :escalate)
  }

  claim if result.recommendation == :proceed { promises.has_only_early_gaps(result, policy) }
  claim if result.recommendation == :proceed {
    gaps.has_papers_for_agent(timeline.trails.holders, records)
  }

  claim promises.is_most_serious_first(result.findings)
  claim promises.has_every_conflict(result, records)
  claim every finding in result.findings { promises.has_whole_events(finding.gap, records) }
  claim has_just(result, records)
  claim every gap in timeline.gaps { conflicts.is_kept(gap, gaps_in(result)) }
  claim every gap in lost.open { conflicts.is_kept(gap, gaps_in(result)) }

  history = timeline.history
  trails = timeline.trails
  known = whereabouts.from_records(history.records)
  prove every rest in known.at_rest().stays {
    every day in rest.span.first..rest.span.last + 1 { promises.is_inside_a_stay(day, records) }
  }

  before_agent = gaps.before_agent(history, trails.holders, timeline.gaps)
  found = all_gaps(timeline, lost.open)
  findings = rank(found, history, dossier.parties, policy, known, before_agent)
  prove every gap in found { findings.map(finding => finding.gap).has(gap) }

  // The claims on concerns and agents would be proved without these steps, but only by a long
  // search.
  prove every finding in findings {
    promises.is_escalated_if_of_concern(finding, records, policy)
  }

  prove if before_agent is some(gap) {
    any finding in findings { finding.gap == gap and finding.action != :proceed }
  }

  agreed = pooling.all_pooled(history.records)
  Report {
    title: dossier.artwork.title,
    recommendation: recommend(findings),
    findings,
    resolved: lost.resolved,
    cautions: trails.owners.filter_map(step => {
      caution(history.records[step.record], agreed[step.record], lost.events, policy)
    }),
    ownership: chain(history, :ownership, trails.owners),
    custody: chain(history, :custody, trails.holders),
    whereabouts: chain(history, :whereabouts, trails.countries),
  }
}

fn all_gaps(timeline: Timeline, open_losses: List<Gap>) -> List<Gap> {
  spec records = timeline.history.records

  claim every gap in timeline.gaps { conflicts.is_kept(gap, result) }
  claim every gap in open_losses { conflicts.is_kept(gap, result) }
  claim every gap in result { promises.has_whole_events(gap, records) }
  claim every a in records {
    every b in records {
      if promises.tell_it_differently(a, b) or promises.contradicts_stay(b, a) {
        any gap in result { promises.sets_side_by_side(gap, a, b) }
      }
    }
  }

  history = timeline.history
  found = [
    conflicts.between_accounts(history.records),
    open_losses,
    timeline.gaps,
    conflicts.between_owners(history, timeline.trails.owners),
    conflicts.with_stays(history),
    conflicts.with_the_making(history),
  ].flat_map(each => each)

  conflicts.with_supporting_accounts(found, history.records)
}

spec fn is_of_concern(gap: Gap, policy: Policy, whereabouts: Whereabouts) -> Bool {
  any concern in policy.concerns {
    any day: Int {
      gap.span.has(day)
        and concern.period.span(policy.circa_years).has(day)
        and could_be_there(whereabouts, concern, day)
    }
  }
}

// `before_agent` is the gap in which the offer's agent got the work, which is never tolerated.
fn judge(
  gap: Gap,
  history: History,
  parties: [Party],
  policy: Policy,
  whereabouts: Whereabouts,
  before_agent: Gap?,
) -> Finding {
  spec is_grave = gap.kind is :seizure | :forced_sale
    or is_of_concern(gap, policy, whereabouts)
    or (gap.kind == :border and is_of_concern(gap, policy, whereabouts.at_rest()))

  claim result.gap == gap
  claim if is_grave { result.action == :escalate }
  claim promises.is_escalated_for_the_persecuted(result, parties, policy)
  claim if result.action == :escalate and not is_grave {
    gap.kind == :ownership
      and any party in parties { persecution.could_be_during(party, gap.span, policy) }
  }

  claim if result.action == :proceed {
    not policy.requires_documents(gap.span) and before_agent != gap
  }

  exposed = exposed_in(gap, parties, history)
  concerns = policy.concerns.filter(concern => {
    if exposed.any(party => could_be_under(party, concern, gap.span, policy)) { return true }
    if gap.kind == :forced_sale { return false }

    // An undocumented crossing could have been on the day that a stay began or ended.
    policy.could_overlap(concern, gap.span, whereabouts)
      or (gap.kind == :border and policy.could_overlap(concern, gap.span, whereabouts.at_rest()))
  })

  action: Action = if not concerns.is_empty() or gap.kind is :seizure | :forced_sale {
    :escalate
  } else if policy.requires_documents(gap.span) or before_agent == gap {
    :research
  } else {
    :proceed
  }

  Finding { action, concerns: concerns.map(concern => concern.name), gap }
}

// Ranks by action, then by kind of gap, and then puts the longest and the earliest first.
fn rank(
  found: [Gap],
  history: History,
  parties: [Party],
  policy: Policy,
  whereabouts: Whereabouts,
  before_agent: Gap?,
) -> List<Finding> {
  claim every gap in found {
    any finding in result { finding.gap == gap }
  }

  claim every finding in result { found.has(finding.gap) }
  claim every finding in result {
    finding == judge(finding.gap, history, parties, policy, whereabouts, before_agent)
  }

  claim promises.is_most_serious_first(result)

  findings = found.map(gap => judge(gap, history, parties, policy, whereabouts, before_agent))
  findings.sorted_by(finding => {
    gap = finding.gap
    (-Int(finding.action), Int(gap.kind), -gap.span.days(), gap.span.first)
  })
}

fn recommend(findings: [Finding]) -> Action {
  if findings.any(finding => finding.action == :escalate) { return :escalate }
  if findings.any(finding => finding.action == :research) { :research } else { :proceed }
}

// `agreed` is the record with its pooled facts. `lost_in` has the events that are reported as
// losses instead.
fn caution(record: Record, agreed: Record, lost_in: Set<Text>, policy: Policy) -> Caution? {
  if record.standing != :documented or form_of(record.account.kind) != :transfer { return none }
  if lost_in.has(record.account.event) { return none }
  concerns = policy.concerns.filter(concern => {
    concern.period.span(policy.circa_years).overlaps(agreed.span)
      and (agreed.account.country.map(country => concern.covers(country)) else true)
  })

  if concerns.is_empty() { return none }
  Caution { concerns: concerns.map(concern => concern.name), record }
}

// Returns the records about a subject, in the order of its trail.
fn chain(history: History, subject: Subject, steps: [Step]) -> List<Record> {
  claim every record in result { history.records.has(record) }
  claim every record in history.records {
    record.account.kind.subject != subject or result.has(record)
  }

  history.records.filter(record => record.account.kind.subject == subject).sorted_by(record => {
    if record.account.kind == :settlement { return place_of_settlement(record, history, steps) }

    position = steps.find_where(step => history.records[step.record] == record)
      else steps.find_where(
        step => history.records[step.record].account.event == record.account.event
      )
      else panic("a record is in its trail, or supports one that is")

    (position, Int.max_value(), record.standing.gives_way)
  })
}

// A settlement isn't in the trail. It goes just before the first step that's surely later, or else
// the offer.
fn place_of_settlement(record: Record, history: History, steps: [Step]) -> (Int, Int, Bool) {
  days = if record.standing == :documented or record.standing.gives_way {
    pooling.days_of(record.account.event, history)
  } else {
    record.span
  }

  next = steps[1..].find_where(step => days.is_before(step.span)) else (steps.size - 2)
  (next + 1, days.last, record.standing.gives_way)
}
