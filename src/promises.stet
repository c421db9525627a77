// What a report promises of the dossier and the policy that it came from. `review` claims each.
import ./citations
import ./conflicts { contradicts_stay, sets_side_by_side }
import ./dossier { Account, Dossier, Party }
import ./editions
import ./evidence { SourceKind, Subject }
import ./gaps { Gap, GapKind, cover_every_break }
import ./history {
  Record, comes_from, contested_are_disputed, could_be_on, have_evidence_of, is_faithful, rule_out,
}
import ./policy { Policy }
import ./provenance { Finding, Report }
import ./timeline { Timeline }
import ./tracks { trace_records }
import ./trail { keeps_to_dates }

pub spec fn records_in(report: Report) -> [Record] {
  report.ownership + report.custody + report.whereabouts
}

pub spec fn gaps_in(report: Report) -> [Gap] { report.findings.map(finding => finding.gap) }

pub spec fn has_just(report: Report, records: [Record]) -> Bool {
  (every record in records { records_in(report).has(record) })
    and every record in records_in(report) { records.has(record) }
}

// The account is there as it was entered, with exactly the sources that it cites.
spec fn list_as_entered(records: [Record], account: Account, dossier: Dossier) -> Bool {
  any record in records { is_faithful(record, account, dossier) }
}

pub spec fn has_just_what_was_entered(report: Report, dossier: Dossier, policy: Policy) -> Bool {
  (every account in dossier.accounts { list_as_entered(records_in(report), account, dossier) })
    and every record in records_in(report) { comes_from(record, dossier, policy) }
}

// Conflicting sources keep their original citations, and every other account has current editions.
pub spec fn cites_the_right_editions(report: Report, dossier: Dossier) -> Bool {
  (every record in records_in(report) {
    if is_in_a_conflict(record.account, report) {
      history.cites_as_entered(record, dossier)
    } else {
      history.cites_current_editions(record, dossier)
    }
  })
    and every gap in gaps_in(report) {
      gap.kind != :conflict
        or every record in gap.records { history.cites_as_entered(record, dossier) }
    }
}

// No account that backs one side of a conflict is left out of it.
pub spec fn lists_whole_events(report: Report) -> Bool {
  every finding in report.findings { conflicts.has_whole_events(finding.gap, records_in(report)) }
}

// One author's word doesn't prove an account by being cited in several editions, even in a
// conflict.
pub spec fn counts_editions_once(report: Report, dossier: Dossier, policy: Policy) -> Bool {
  every record in records_in(report) {
    current = editions.current_editions(record.account.sources, dossier.sources)
    record.standing != :documented
      or evidence.are_enough(current, record.account.kind, policy.secondary_sources)
  }
}

pub spec fn is_in_a_conflict(account: Account, report: Report) -> Bool {
  any finding in report.findings {
    finding.gap.kind == :conflict
      and any record in finding.gap.records { record.account == account }
  }
}

pub spec fn escalates_every_concern(report: Report, policy: Policy) -> Bool {
  every finding in report.findings {
    is_escalated_if_of_concern(finding, records_in(report), policy)
      and (finding.action != :escalate or report.recommendation == :escalate)
  }
}

pub spec fn is_escalated_if_of_concern(
  finding: Finding,
  records: [Record],
  policy: Policy,
) -> Bool {
  finding.action == :escalate or every concern in policy.concerns {
    every day: Int {
      if finding.gap.span.has(day) and concern.period.span(policy.circa_years).has(day) {
        rule_out(records, concern, day)
          and (finding.gap.kind != :border or is_inside_a_stay(day, records))
      }
    }
  }
}

pub spec fn is_inside_a_stay(day: Int, records: [Record]) -> Bool {
  any record in records {
    record.standing == :documented
      and record.until is some(until)
      and record.span.last < day < until.first
  }
}

// No stay helps a gap in ownership that begins with a persecuted owner, or in which one is said to
// have owned the work.
pub spec fn is_escalated_for_the_persecuted(
  finding: Finding,
  parties: [Party],
  policy: Policy,
) -> Bool {
  gap = finding.gap
  finding.action == :escalate or gap.kind != :ownership or every party in parties {
    every day: Int {
      not (is_owner_in(gap, party) and gap.span.has(day) and was_persecuted_on(day, party, policy))
    }
  }
}

pub spec fn is_owner_in(gap: Gap, party: Party) -> Bool {
  any at, record in gap.records {
    account = record.account
    if at == 0 {
      (account.to else account.party) == party.id
    } else {
      at < gap.records.size - 1
        and (account.from == party.id or account.to == party.id or account.party == party.id)
    }
  }
}

pub spec fn was_persecuted_on(day: Int, party: Party, policy: Policy) -> Bool {
  any concern in policy.concerns {
    party.persecuted.has(concern.name) and concern.period.span(policy.circa_years).has(day)
  }
}

// Each account of a loss that isn't resolved is in a gap of that kind.
pub spec fn list_every_open_loss(
  found: [Gap],
  records: [Record],
  parties: [Party],
  policy: Policy,
) -> Bool {
  every record in records {
    is_resolved(record.account.event, records, parties, policy)
      or ((record.account.kind != :seizure or list_as(:seizure, record, found))
        and (not is_presumed_forced(record, records, parties, policy)
          or list_as(:forced_sale, record, found)))
  }
}

pub spec fn list_as(kind: GapKind, record: Record, found: [Gap]) -> Bool {
  any gap in found { gap.kind == kind and gap.records.has(record) }
}

pub spec fn escalates_every_open_loss(report: Report, dossier: Dossier, policy: Policy) -> Bool {
  list_every_open_loss(gaps_in(report), records_in(report), dossier.parties, policy)
    and every finding in report.findings {
      finding.gap.kind is not :seizure | :forced_sale
        or (finding.action == :escalate and report.recommendation == :escalate)
    }
}

pub spec fn is_presumed_forced(
  record: Record,
  records: [Record],
  parties: [Party],
  policy: Policy,
) -> Bool {
  record.account.kind is :sale | :gift and any giver in parties {
    record.account.from == giver.id
      and could_be_while_persecuted(record.account.event, giver, records, policy)
  }
}

pub spec fn could_be_while_persecuted(
  event: Str,
  party: Party,
  records: [Record],
  policy: Policy,
) -> Bool {
  any day: Int {
    could_be_on(event, day, records, policy) and was_persecuted_on(day, party, policy)
  }
}

pub spec fn is_resolved(loss: Str, records: [Record], parties: [Party], policy: Policy) -> Bool {
  any attempt in records { puts_right(attempt, loss, records, parties, policy) }
}

pub spec fn puts_right(
  attempt: Record,
  loss: Str,
  records: [Record],
  parties: [Party],
  policy: Policy,
) -> Bool {
  account = attempt.account
  paper: SourceKind = if account.kind == :restitution {
    :restitution_order
  } else {
    :settlement_agreement
  }

  account.resolves == loss
    and (any source in attempt.sources { source.kind == paper })
    and (any victim in parties {
      (any record in records {
        record.account.event == loss and record.account.from == victim.id
      })
        and (account.to else account.party) is some(receiver)
        and (receiver == victim.id or receiver == victim.heir)
        and not could_be_while_persecuted(account.event, victim, records, policy)
    })
    and could_follow(account.event, loss, records)
    and attempt.standing != :disputed
    and every record in records { record.account.event != loss or record.standing != :disputed }
}

// Some account of `event` ends no sooner than some account of `earlier` begins.
spec fn could_follow(event: Str, earlier: Str, records: [Record]) -> Bool {
  any first in records {
    any second in records {
      first.account.event == earlier
        and second.account.event == event
        and (first.span.first <= second.span.last
          or first.span.first <= (second.until else second.span).last)
    }
  }
}

// Whatever the rules for resolving it are, a seizure that no account even names is escalated.
pub spec fn escalates_every_unanswered_seizure(report: Report, dossier: Dossier) -> Bool {
  report.recommendation == :escalate or every account in dossier.accounts {
    account.kind != :seizure or any other in dossier.accounts { other.resolves == account.event }
  }
}

pub spec fn reports_rival_accounts(report: Report, dossier: Dossier, policy: Policy) -> Bool {
  every a in dossier.accounts {
    every b in dossier.accounts {
      if are_rivals(a, b, policy) {
        any finding in report.findings { is_conflict_between(finding.gap, a, b, dossier) }
      }
    }
  }
}

pub spec fn are_rivals(a: Account, b: Account, policy: Policy) -> Bool {
  a.event == b.event
    and (conflicts.differ_on_a_fact(a, b)
      or a.date.span(policy.circa_years).last < b.date.span(policy.circa_years).first
      or (a.until is some(one)
        and b.until is some(other)
        and one.span(policy.circa_years).last < other.span(policy.circa_years).first))
}

pub spec fn is_conflict_between(gap: Gap, a: Account, b: Account, dossier: Dossier) -> Bool {
  gap.kind == :conflict
    and list_as_entered(gap.records, a, dossier)
    and list_as_entered(gap.records, b, dossier)
}

pub spec fn relies_on_nothing_contested(report: Report) -> Bool {
  contested_are_disputed(records_in(report)) and has_every_conflict(report, records_in(report))
}

pub spec fn has_every_conflict(report: Report, records: [Record]) -> Bool {
  every a in records {
    every b in records {
      if conflicts.tell_it_differently(a, b) or contradicts_stay(b, a) {
        any finding in report.findings { sets_side_by_side(finding.gap, a, b) }
      }
    }
  }
}

// For each of owners, holders and countries, the accounts have an order within their dates that's
// documented from the making to the offer, except where the report has a gap.
pub spec fn has_a_gap_for_every_break(report: Report, dossier: Dossier, policy: Policy) -> Bool {
  any draft: Report {
    citations.is_restored(report, draft, dossier)
      and any timeline: Timeline { is_behind(timeline, draft, dossier, policy) }
  }
}

pub spec fn is_behind(
  timeline: Timeline,
  report: Report,
  dossier: Dossier,
  policy: Policy,
) -> Bool {
  records = timeline.history.records
  history.are_as_entered(records, dossier, policy)
    and history.is_corroborated_by_evidence(timeline.history, policy)
    and has_just(report, records)
    and every subject: Subject {
      steps = timeline.trails.of(subject)
      trace_records(steps, subject, timeline.history)
        and keeps_to_dates(steps)
        and cover_every_break(gaps_in(report), subject, steps, records)
    }
}

// The next three say what mustn't happen to the museum, with no mention of orders or steps. First,
// no transfer, handover or crossing that was entered gets by without evidence.
pub spec fn lists_every_unproved_move(report: Report, dossier: Dossier, policy: Policy) -> Bool {
  every account in dossier.accounts {
    account.kind is :owned | :held | :stay | :settlement
      or have_evidence_of(records_in(report), account.event, policy)
      or any gap in gaps_in(report) {
        gaps.is_about(gap, account.kind.subject) and list_as_entered(gap.records, account, dossier)
      }
  }
}

// Second, it isn't offered the work by someone who merely has it, and told of no gap in ownership.
pub spec fn questions_a_seller_without_title(report: Report, dossier: Dossier) -> Bool {
  dossier.artwork.artist == dossier.offer.seller
    or (any record in records_in(report) { gives_title(record, dossier.offer.seller) })
    or any gap in gaps_in(report) { gap.kind == :ownership }
}

pub spec fn gives_title(record: Record, party: Text?) -> Bool {
  record.account.kind is :sale | :gift | :inheritance | :restitution | :seizure
    and record.account.to == party
    and record.standing == :documented
}

// Third, it isn't told to proceed with an agent whom no documented account gives the work to.
pub spec fn questions_an_agent_without_papers(report: Report, dossier: Dossier) -> Bool {
  agent = dossier.offer.via else return true
  report.recommendation != :proceed
    or dossier.offer.seller == agent
    or dossier.artwork.artist == agent
    or any record in records_in(report) {
      record.account.to == agent and record.standing == :documented
    }
}

// Every gap ended before the date from which the policy needs documents.
pub spec fn has_only_early_gaps(report: Report, policy: Policy) -> Bool {
  every finding in report.findings {
    policy.documented_since is some(since)
      and finding.gap.span.last < since.span(policy.circa_years).first
  }
}
