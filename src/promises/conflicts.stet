// Accounts that conflict are disputed, and are reported side by side.
part of promises

pub spec fn reports_rival_accounts(report: Report, dossier: Dossier, policy: Policy) -> Bool {
  every a in dossier.accounts {
    every b in dossier.accounts {
      if are_rivals(a, b, policy) {
        any finding in report.findings { is_conflict_between(finding.gap, a, b, dossier) }
      }
    }
  }
}

pub spec fn are_rivals(a: Account, b: Account, policy: Policy) -> Bool {
  a.event == b.event
    and (differ_on_a_fact(a, b)
      or a.date.span(policy.circa_years).last < b.date.span(policy.circa_years).first
      or (a.until is some(one)
        and b.until is some(other)
        and one.span(policy.circa_years).last < other.span(policy.circa_years).first))
}

pub spec fn is_conflict_between(gap: Gap, a: Account, b: Account, dossier: Dossier) -> Bool {
  gap.kind == :conflict
    and list_as_entered(gap.records, a, dossier)
    and list_as_entered(gap.records, b, dossier)
}

pub spec fn relies_on_nothing_contested(report: Report) -> Bool {
  contested_are_disputed(records_in(report)) and has_every_conflict(report, records_in(report))
}

pub spec fn has_every_conflict(report: Report, records: [Record]) -> Bool {
  every a in records {
    every b in records {
      if tell_it_differently(a, b) or contradicts_stay(b, a) {
        any finding in report.findings { sets_side_by_side(finding.gap, a, b) }
      }
    }
  }
}

pub spec fn contested_are_disputed(records: [Record]) -> Bool {
  every record in records {
    record.standing == :disputed or not is_contested(record, records)
  }
}

pub spec fn is_contested(record: Record, records: [Record]) -> Bool {
  any other in records {
    tell_it_differently(record, other)
      or contradicts_stay(other, record)
      or contradicts_the_making(record, other)
  }
}

// Two accounts of one event give it different kinds, parties, countries or losses to resolve, or
// dates with no day in common.
pub spec fn tell_it_differently(a: Record, b: Record) -> Bool {
  a.account.event == b.account.event
    and (differ_on_a_fact(a.account, b.account)
      or a.span.last < b.span.first
      or b.span.last < a.span.first
      or (a.until is some(one)
        and b.until is some(other)
        and (one.last < other.first or other.last < one.first)))
}

pub spec fn differ_on_a_fact(x: Account, y: Account) -> Bool {
  x.kind != y.kind
    or (x.from is not none and y.from is not none and x.from != y.from)
    or (x.to is not none and y.to is not none and x.to != y.to)
    or (x.from is not none and x.from == y.to)
    or (x.to is not none and x.to == y.from)
    or (x.via is not none and y.via is not none and x.via != y.via)
    or (x.party is not none and y.party is not none and x.party != y.party)
    or (x.country is not none and y.country is not none and x.country != y.country)
    or (x.destination is not none and y.destination is not none and x.destination != y.destination)
    or (x.resolves is not none and y.resolves is not none and x.resolves != y.resolves)
}

// `other` names another country or crosses a border, and however their dates are read, that's after
// the day on which the stay begins and before the day on which it ends.
pub spec fn contradicts_stay(other: Record, stay: Record) -> Bool {
  until = stay.until else return false
  (begun_by, ended_from) = (stay.span.last, until.first)
  (country, destination) = (other.account.country, other.account.destination)
  is_elsewhere = other.account.kind == :crossing
    or (country is not none and country != stay.account.country)
    or (destination is not none and destination != stay.account.country)
  if begun_by > ended_from or not is_elsewhere { return false }

  end = other.until else return begun_by < other.span.first and other.span.last < ended_from
  if other.span.last <= end.first { return begun_by < end.first and other.span.last < ended_from }
  begun_by < other.span.first and end.last < ended_from
}

spec fn contradicts_the_making(record: Record, making: Record) -> Bool {
  making.account.kind == :made and record.span.last < making.span.first
}

// The gap is a conflict that lists both, and has all the days of `b`, which contradicts `a`.
pub spec fn sets_side_by_side(gap: Gap, a: Record, b: Record) -> Bool {
  gap.kind == :conflict and gap.records.has(a) and gap.records.has(b) and has_days_of(gap.span, b)
}

pub spec fn has_days_of(span: Span, record: Record) -> Bool {
  span.first <= record.span.first and (record.until else record.span).last <= span.last
}

// No account that backs one side of a conflict is left out of it.
pub spec fn lists_whole_events(report: Report) -> Bool {
  every finding in report.findings { has_whole_events(finding.gap, records_in(report)) }
}

// If it's a conflict, it lists all the accounts of an event or none, unless they differ.
pub spec fn has_whole_events(gap: Gap, records: [Record]) -> Bool {
  gap.kind != :conflict or every listed in gap.records {
    is_told_differently(listed.account.event, records) or every other in records {
      other.account.event != listed.account.event or gap.records.has(other)
    }
  }
}

pub spec fn is_told_differently(event: Text, records: [Record]) -> Bool {
  any a in records {
    a.account.event == event and any b in records { tell_it_differently(a, b) }
  }
}
