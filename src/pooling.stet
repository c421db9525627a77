// Documented accounts that agree pool their facts. Their event has the custodian and the country
// that any of them gives, and just the days that they all allow.
import ./dates { Span }
import ./dossier { Account }
import ./history { History, Record, extent_of }
import ./policy { Policy }
import ./promises { is_agreed_on, speaks_for }

// Returns a record with the facts of those of `records` that corroborate it.
pub fn pooled(record: Record, records: [Record]) -> Record {
  claim is_filled_in(result, record, records)

  var agreed = copy record
  if record.standing != :documented or record.until is not none { return agreed }
  for other in records {
    if other.standing != :corroborating or other.account.event != record.account.event { continue }
    if agreed.account.via is none { agreed.account.via = other.account.via }
    if agreed.account.country is none { agreed.account.country = other.account.country }
    agreed.span =
      agreed.span.overlap(other.span) else panic("accounts with no date in common are disputed")
  }

  agreed
}

// Does the same for all of them, without searching them all for each one.
pub fn all_pooled(records: [Record]) -> List<Record> {
  claim result.size == records.size
  claim every at, record in records { is_filled_in(result[at], record, records) }

  corroborating = records.filter(record => record.standing == :corroborating)
  records.map(record => pooled(record, corroborating))
}

// Returns the chosen records that stand for their events, with their pooled facts.
pub fn leads_where(records: [Record], is_chosen: fn(Record) -> Bool) -> List<Record> {
  leads = records.filter(record => not record.standing.gives_way and is_chosen(record))
  leads.map(record => pooled(record, records))
}

// Returns the days that an event's documented accounts all allow. If it has none to rely on, it
// could have been on any day from the first of its accounts to the last.
pub fn days_of(event: Str, history: History) -> Span {
  claim are_days_of(result, event, history)

  records = history.records
  lead =
    records.find_where(record => record.standing == :documented and record.account.event == event)
  if lead is some(at) {
    pooled(records[at], records).span
  } else {
    extent_of(history.accounts_of(event))
  }
}

pub spec fn is_filled_in(agreed: Record, record: Record, records: [Record]) -> Bool {
  (via, country, span) = (agreed.account.via, agreed.account.country, agreed.span)
  agreed == Record { ..record, span, account: Account { ..record.account, via, country } }
    and (record.account.country is none or country == record.account.country)
    and (via == record.account.via
      or any other in records { speaks_for(other, record) and other.account.via == via })
    and (country == record.account.country or any other in records {
      speaks_for(other, record) and other.account.country == country
    })
    and is_agreed_on(span, record, records)
}

// `span` begins and ends with accounts of the event, and has each day that it could be on.
pub spec fn are_days_of(span: Span, event: Str, history: History) -> Bool {
  records = history.records
  (any record in records {
    record.account.event == event and record.span.first <= span.first
  })
    and (any record in records {
      record.account.event == event
        and (span.last <= record.span.last or span.last <= (record.until else record.span).last)
    })
    and every policy: Policy {
      every day: Int {
        if promises.stand_on_evidence(records, policy)
            and promises.could_be_on(event, day, records, policy) {
          span.has(day)
        }
      }
    }
}
