// The lemmas that carry the claims about a review's parts to the dossier and the report.
part of provenance

proof fn concerns_are_escalated(report: Report, records: [Record], policy: Policy) {
  require has_just(report, records)
  require every finding in report.findings {
    promises.is_escalated_if_of_concern(finding, records, policy)
  }

  claim every finding in report.findings {
    promises.is_escalated_if_of_concern(finding, records_in(report), policy)
  }
}

proof fn rivals_are_reported(report: Report, records: [Record], dossier: Dossier, policy: Policy) {
  require history.are_as_entered(records, dossier, policy)
  require promises.has_every_conflict(report, records)
  claim promises.reports_rival_accounts(report, dossier, policy)

  prove every i, a in dossier.accounts {
    every j, b in dossier.accounts {
      if promises.are_rivals(a, b, policy) {
        conflicts.tell_it_differently(records[i + 1], records[j + 1])
      }
    }
  }
}

proof fn breaks_are_reported(report: Report, timeline: Timeline, dossier: Dossier, policy: Policy) {
  spec records = timeline.history.records

  require history.are_as_entered(records, dossier, policy) and has_just(report, records)
  require every gap in timeline.gaps { gaps_in(report).has(gap) }
  require every subject: Subject {
    steps = timeline.trails.of(subject)
    trace_records(steps, subject, records)
      and keeps_to_dates(steps)
      and gaps.cover_every_break(timeline.gaps, subject, steps, records)
  }

  claim promises.is_behind(timeline, report, dossier, policy)
  claim promises.has_a_gap_for_every_break(report, dossier, policy)
}
