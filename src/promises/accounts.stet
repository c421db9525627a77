// Every account is in the report as it was entered, with the right editions of its sources.
part of promises

pub spec fn has_just_what_was_entered(report: Report, dossier: Dossier, policy: Policy) -> Bool {
  (every account in dossier.accounts { list_as_entered(records_in(report), account, dossier) })
    and every record in records_in(report) { comes_from(record, dossier, policy) }
}

// The account is there as it was entered, with exactly the sources that it cites.
spec fn list_as_entered(records: [Record], account: Account, dossier: Dossier) -> Bool {
  any record in records { is_faithful(record, account, dossier) }
}

pub spec fn has_just(report: Report, records: [Record]) -> Bool {
  (every record in records { records_in(report).has(record) })
    and every record in records_in(report) { records.has(record) }
}

// Conflicting sources keep their original citations, and every other account has current editions.
pub spec fn cites_the_right_editions(report: Report, dossier: Dossier) -> Bool {
  (every record in records_in(report) {
    if is_in_a_conflict(record.account, report) {
      cites_as_entered(record, dossier)
    } else {
      cites_current_editions(record, dossier)
    }
  })
    and every gap in gaps_in(report) {
      gap.kind != :conflict or every record in gap.records { cites_as_entered(record, dossier) }
    }
}

pub spec fn is_in_a_conflict(account: Account, report: Report) -> Bool {
  any finding in report.findings {
    finding.gap.kind == :conflict
      and any record in finding.gap.records { record.account == account }
  }
}

// A record has its account as it was entered, with all the sources that it cites and no others,
// either in their current editions or in those entered.
pub spec fn is_faithful(record: Record, account: Account, dossier: Dossier) -> Bool {
  record.account == account
    and (cites_current_editions(record, dossier) or cites_as_entered(record, dossier))
}

pub spec fn cites_current_editions(record: Record, dossier: Dossier) -> Bool {
  record.sources == current_editions(record.account.sources, dossier.sources)
}

pub spec fn cites_as_entered(record: Record, dossier: Dossier) -> Bool {
  record.sources == entered_editions(record.account.sources, dossier.sources)
}

pub spec fn comes_from(record: Record, dossier: Dossier, policy: Policy) -> Bool {
  is_the_making(record, dossier, policy)
    or is_the_offer(record, dossier)
    or (dossier.accounts.has(record.account)
      and is_faithful(record, record.account, dossier)
      and is_dated_as_entered(record, dossier, policy))
}

pub spec fn are_as_entered(records: [Record], dossier: Dossier, policy: Policy) -> Bool {
  records.size == dossier.accounts.size + 2
    and is_the_making(records[0], dossier, policy)
    and is_the_offer(records[records.size - 1], dossier)
    and every at, account in dossier.accounts {
      is_faithful(records[at + 1], account, dossier)
        and is_dated_as_entered(records[at + 1], dossier, policy)
    }
}

spec fn is_the_making(record: Record, dossier: Dossier, policy: Policy) -> Bool {
  (account, artwork) = (record.account, dossier.artwork)
  account.kind == :made
    and (account.party, account.country, account.date)
      == (artwork.artist, artwork.country, artwork.made)
    and moves_nothing(record)
    and is_dated_as_entered(record, dossier, policy)
}

spec fn is_the_offer(record: Record, dossier: Dossier) -> Bool {
  (account, offer) = (record.account, dossier.offer)
  account.kind == :offered
    and account.party == offer.seller
    and account.via == offer.via
    and account.country == offer.country
    and moves_nothing(record)
    and record.span.first == offer.date.day_number()
    and record.span.last == offer.date.day_number()
}

spec fn moves_nothing(record: Record) -> Bool {
  record.account is Account { from: none, to: none, destination: none, resolves: none, .. }
    and record.until is none
}

// A record has all the days that its account's dates could mean, from the making to the offer or
// the end of its stay, and no day that they couldn't.
pub spec fn is_dated_as_entered(record: Record, dossier: Dossier, policy: Policy) -> Bool {
  made = dossier.artwork.made.span(policy.circa_years).first
  offered = dossier.offer.date.day_number()
  start = record.account.date.span(policy.circa_years)
  end = record.account.until
    else return record.until is none and is_cut_from(record.span, start, made, offered)

  record.until is some(until)
    and is_cut_from(until, end.span(policy.circa_years), made, offered)
    and is_cut_from(record.span, start, made, until.last)
}

spec fn is_cut_from(span: Span, written: Span, first: Int, last: Int) -> Bool {
  written.first <= span.first <= max(written.first, first)
    and min(written.last, last) <= span.last <= written.last
}

// The sources that have these ids, each once and in the dossier's order.
pub spec fn entered_editions(ids: [Name], sources: [Source]) -> [Source] {
  sources.filter(source => any id in ids { id == source.id })
}

// The same for their current editions.
pub spec fn current_editions(ids: [Name], sources: [Source]) -> [Source] {
  sources.filter(source => any id in ids { current_edition(id, sources) == source.id })
}

// A line of editions that isn't a circle has fewer steps than there are sources.
pub spec fn current_edition(id: Text, sources: [Source]) -> Text {
  edition_after(sources.size, id, sources)
}

// Returns the id that's reached by following `replaced_by` that many times, or as far as it goes.
pub spec fn edition_after(steps: Int, id: Text, sources: [Source]) -> Text {
  if steps <= 0 { return id }
  earlier = edition_after(steps - 1, id, sources)
  replacement_of(earlier, sources) else earlier
}

pub spec fn replacement_of(id: Text, sources: [Source]) -> Text? {
  at = try sources.find_where(source => source.id == id)
  sources[at].replaced_by
}

pub spec fn have_own_ids(sources: [Source]) -> Bool { sources.all_distinct(source => source.id) }

// `report` is `draft`, except that each account in a conflict has the editions that were entered,
// and each that corroborates is shown as supporting.
pub spec fn is_finished(report: Report, draft: Report, dossier: Dossier) -> Bool {
  report.recommendation == draft.recommendation
    and report.findings.size == draft.findings.size
    and (every at, finding in report.findings {
      is_finished_finding(finding, draft.findings[at], draft, dossier)
    })
    and are_finished(report.ownership, draft.ownership, draft, dossier)
    and are_finished(report.custody, draft.custody, draft, dossier)
    and are_finished(report.whereabouts, draft.whereabouts, draft, dossier)
}

pub spec fn is_finished_finding(
  finding: Finding,
  before: Finding,
  draft: Report,
  dossier: Dossier,
) -> Bool {
  (finding.action, finding.gap.kind, finding.gap.span)
      == (before.action, before.gap.kind, before.gap.span)
    and are_finished(finding.gap.records, before.gap.records, draft, dossier)
}

pub spec fn are_finished(
  records: [Record],
  before: [Record],
  draft: Report,
  dossier: Dossier,
) -> Bool {
  records == before.map(record => finished(record, draft, dossier))
}

pub spec fn finished(record: Record, draft: Report, dossier: Dossier) -> Record {
  Record {
    ..record,
    sources: if is_in_a_conflict(record.account, draft) {
      entered_editions(record.account.sources, dossier.sources)
    } else {
      record.sources
    },
    standing: if record.standing == :corroborating { :supporting } else { record.standing },
  }
}
