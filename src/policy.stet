// A museum's acquisition policy, and whether a gap could overlap one of its concerns.
import json { Json }
import ./dates { Approximate, Span, Years }
import ./evidence { SourceCount }

pub type Name = Text where not it.is_blank(), "can't be blank"
pub type Names = List<Name> where not it.is_empty(), "can't be empty"

pub data Policy {
  // Every country that a concern or a dossier may name. Without this list, a stay in "Deutschland"
  // would show that a work wasn't in "Germany".
  countries: Names,
  concerns: List<Concern>,
  circa_years: Years = 5,

  // How many secondary sources can stand in for a primary one. If it's none, no number can.
  secondary_sources: SourceCount? = none,

  // Gaps that end before this date are only noted, unless they could overlap a concern.
  documented_since: Approximate? = none,
}

// A period and place of concern. If `countries` is none, it's a concern everywhere.
pub data Concern { name: Name, period: Approximate, countries: Names? = none }

pub Policy is Json

pub fn Concern.covers(self, country: Str) -> Bool {
  countries = @countries else return true
  countries.any(each => each == country)
}

pub data Presence { country: Text, span: Span }

// What's known of where the work was.
pub data Whereabouts {
  stays: List<Presence>,  // It's proved to have been there on every day of the span.
  sightings: List<Presence>,  // Some account, however weak, puts it there on some day of the span.
  from_anywhere: List<Span> = [],  // On some day of each, it came from an unknown country.
}

// Returns just the stays, without their first and last days, on which the work may have travelled.
pub fn Whereabouts.at_rest(self) -> Whereabouts {
  claim never panics
  claim every rest in result.stays {
    any stay in @stays {
      stay.span.first < rest.span.first and rest.span.last < stay.span.last
    }
  }

  stays = @stays.filter(stay => stay.span.days() > 2).map(stay => Presence {
    country: stay.country,
    span: Span { first: stay.span.first + 1, last: stay.span.last - 1 },
  })

  Whereabouts { stays, sightings: [] }
}

// Says whether the work could have been in one of a concern's countries on that day.
pub spec fn could_be_there(whereabouts: Whereabouts, concern: Concern, day: Int) -> Bool {
  (any seen in whereabouts.sightings { concern.covers(seen.country) and seen.span.has(day) })
    or (any days in whereabouts.from_anywhere { days.has(day) })
    or (every stay in whereabouts.stays { concern.covers(stay.country) or not stay.span.has(day) })
}

// Says whether some day of `span` is in the concern's period, and the work could have been in one
// of its countries then.
pub fn Policy.could_overlap(self, concern: Concern, span: Span, whereabouts: Whereabouts) -> Bool {
  claim result == any day: Int {
    span.has(day)
      and concern.period.span(@circa_years).has(day)
      and could_be_there(whereabouts, concern, day)
  }

  shared = span.overlap(concern.period.span(@circa_years)) else return false
  for seen in whereabouts.sightings {
    if concern.covers(seen.country) and seen.span.overlaps(shared) {
      prove could_be_there(whereabouts, concern, max(seen.span.first, shared.first))
      return true
    }
  }

  for days in whereabouts.from_anywhere {
    if days.overlaps(shared) {
      prove could_be_there(whereabouts, concern, max(days.first, shared.first))
      return true
    }
  }

  // Follow the stays in other countries from one to the next, until a day has none.
  var day = Int(shared.first)
  while day <= shared.last {
    invariant every earlier in shared.first..day {
      any stay in whereabouts.stays { stay.span.has(earlier) and not concern.covers(stay.country) }
    }

    stay = whereabouts.stays.first_where(each => {
      each.span.has(day) and not concern.covers(each.country)
    }) else {
      prove could_be_there(whereabouts, concern, day)
      return true
    }

    day = stay.span.last + 1
  }

  false
}

// Says whether the policy asks for documents for any day of `span`.
pub fn Policy.requires_documents(self, span: Span) -> Bool {
  since = @documented_since else return true
  span.last >= since.span(@circa_years).first
}
