// Works out which countries the work was surely in and could have been in, to rule concerns out.
import ./history { Record }
import ./policy { Concern, Presence, Whereabouts, could_be_there }
import ./promises

pub fn from_records(records: [Record]) -> Whereabouts {
  // Only a documented stay can show that the work was elsewhere, and only between its dates.
  claim every stay in result.stays {
    any record in records {
      record.standing == :documented
        and record.until is some(until)
        and record.span.last <= stay.span.first
        and stay.span.last <= until.first
        and record.countries().has(stay.country)
    }
  }

  claim every concern: Concern {
    every day: Int {
      could_be_there(result, concern, day) or promises.rule_out(records, concern, day)
    }
  }

  var whereabouts = Whereabouts { stays: [], sightings: [] }
  for at, record in records {
    invariant every done in records[..at] { is_sighted(done, whereabouts.sightings) }
    invariant every done in records[..at] { has_its_origin(done, records, whereabouts) }

    countries = record.countries()
    whereabouts.sightings += countries.map(country => Presence { country, span: record.extent() })
    if record.standing == :documented and record.throughout() is some(span) {
      whereabouts.stays += countries.map(country => Presence { country, span })
    }

    if record.account.kind != :crossing or record.account.country is not none { continue }
    if documented_country(record.account.event, records) is some(country) {
      whereabouts.sightings.push(Presence { country, span: record.span })
    } else {
      whereabouts.from_anywhere.push(record.span)
    }
  }

  whereabouts
}

fn documented_country(event: Str, records: [Record]) -> Text? {
  lead = try records.first_where(record => {
    record.standing == :documented and record.account.event == event
  })

  lead.account.country
}

spec fn has_its_origin(record: Record, records: [Record], whereabouts: Whereabouts) -> Bool {
  record.account.kind != :crossing
    or record.account.country is not none
    or whereabouts.from_anywhere.has(record.span)
    or any lead in records {
      lead.standing == :documented
        and lead.account.event == record.account.event
        and lead.account.country is some(country)
        and whereabouts.sightings.has(Presence { country, span: record.span })
    }
}

spec fn is_sighted(record: Record, sightings: [Presence]) -> Bool {
  is_sighted_in(record.account.country, record, sightings)
    and is_sighted_in(record.account.destination, record, sightings)
}

spec fn is_sighted_in(country: Text?, record: Record, sightings: [Presence]) -> Bool {
  country is none or any seen in sightings {
    country == seen.country
      and seen.span.first == record.span.first
      and seen.span.last == (record.until else record.span).last
  }
}
