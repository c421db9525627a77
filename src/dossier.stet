// What the curators enter about one artwork, and the checks that it has to pass to be reviewed.
import json { Json }
import time { Date }
import ./dates { Approximate }
import ./evidence { EventKind, Source }
import ./policy { Name, Policy }

pub data Dossier {
  artwork: Artwork,
  offer: Offer,
  parties: List<Party>,
  sources: List<Source> = [],
  accounts: List<Account> = [],  // These can be in any order.
}

// The artist is a party's id, and counts as the first owner.
pub data Artwork { title: Name, artist: Name? = none, made: Approximate, country: Name? = none }

// Who is selling the work to the museum, and where it is on that date.
pub data Offer { seller: Name, via: Name? = none, date: Date, country: Name }

// An auction house is a dealer.
pub type Role = artist | collector | dealer | institution | state

pub data Party { id: Name, name: Name, role: Role }

// What one or more sources say about an event. Sources that differ go in separate accounts that
// name the same event. A party or a country that's none is unknown.
pub data Account {
  event: Name,
  kind: EventKind,
  from: Name? = none,
  to: Name? = none,
  via: Name? = none,    // The custodian who had the work when its ownership passed.
  party: Name? = none,  // Who owned or held the work.
  date: Approximate = dates.unknown(),
  until: Approximate? = none,  // The end of a stay.
  country: Name? = none,       // Where the work was. For a crossing, that's where it left.
  destination: Name? = none,
  sources: List<Name> = [],
}

// The names of the events at the two ends of every history.
pub const making_event = "making"
pub const offer_event = "offer"

pub Dossier is Json
pub Account is Json

// A mistake in what was entered. `field` is a path such as "accounts[2].from".
pub data Invalid { field: Text, problem: Text }

pub Invalid is Shown {
  fn text(self) -> Text { "{@field}: {@problem}" }
}

// Which of an account's fields a kind of event uses.
pub type Form = transfer | handover | presence | crossing | stay | end_of_history

pub table form_of(kind: EventKind) -> Form {
  :sale or :gift or :inheritance or :restitution or :seizure => :transfer
  :loan or :consignment or :deposit or :returned => :handover
  :owned or :held   => :presence
  :crossing         => :crossing
  :stay             => :stay
  :made or :offered => :end_of_history
}

type Field = from | to | via | party | until | country | destination
type Need = required | allowed | refused

table need(form: Form, field: Field) -> Need {
  :transfer or :handover | :from or :to       => :allowed
  :transfer              | :via               => :allowed
  :presence              | :party             => :required
  :crossing              | :destination       => :required
  :stay                  | :until or :country => :required
  _                      | :country           => :allowed
  _                      | _                  => :refused
}

fn Account.has(self, field: Field) -> Bool {
  match field {
    :from => @from is not none
    :to => @to is not none
    :via => @via is not none
    :party => @party is not none
    :until => @until is not none
    :country => @country is not none
    :destination => @destination is not none
  }
}

// Names that have been declared, and what to call their list in a message.
type Declared { names: Set<Text>, list: Text }

fn Declared.unique(ids: [Text], list: Str) -> Declared {
  var names = Set<Text>()
  for at, id in ids {
    if names.has(id) {
      fail Invalid { field: "{list}[{at}].id", problem: "\"{id}\" is used twice" }
    }

    names.add(id)
  }

  Declared { names, list }
}

fn Declared.check(self, field: Str, name: Str?) {
  if name is some(given) and not @names.has(given) {
    fail Invalid { field, problem: "\"{given}\" isn't in {@list}" }
  }
}

// Fails on the first name that wasn't declared, or field that doesn't fit its account.
pub fn Dossier.check(self, policy: Policy) fails Invalid {
  countries = Declared { names: Set.of(policy.countries), list: "the policy's countries" }
  for at, concern in policy.concerns {
    named = concern.countries else continue
    for country in named {
      countries.check("the policy's concerns[{at}].countries", country)
    }
  }

  parties = Declared.unique(@parties.map(party => party.id), "parties")
  sources = Declared.unique(@sources.map(source => source.id), "sources")
  if @sources.find_where(source => source.citation.is_blank()) is some(at) {
    fail Invalid { field: "sources[{at}].citation", problem: "can't be blank" }
  }

  parties.check("artwork.artist", @artwork.artist)
  countries.check("artwork.country", @artwork.country)
  parties.check("offer.seller", @offer.seller)
  parties.check("offer.via", @offer.via)
  countries.check("offer.country", @offer.country)
  for at, account in @accounts {
    path = "accounts[{at}]"
    account.check_form(path)
    parties.check("{path}.from", account.from)
    parties.check("{path}.to", account.to)
    parties.check("{path}.via", account.via)
    parties.check("{path}.party", account.party)
    countries.check("{path}.country", account.country)
    countries.check("{path}.destination", account.destination)
    for id in account.sources { sources.check("{path}.sources", id) }
  }
}

fn Account.check_form(self, path: Str) {
  form = form_of(@kind)
  if form == :end_of_history {
    fail Invalid { field: "{path}.kind", problem: "enter this under artwork or offer" }
  }

  if @event == making_event or @event == offer_event {
    fail Invalid { field: "{path}.event", problem: "\"{@event}\" is reserved" }
  }

  for field in Field.all {
    problem = match need(form, field) {
      :required if not @has(field) => "is required"
      :refused if @has(field) => "isn't used"
      else => continue
    }

    fail Invalid { field: "{path}.{field.name}", problem: "{problem} when kind is {@kind.name}" }
  }

  if @to is not none and @to == @from {
    fail Invalid { field: "{path}.to", problem: "is the same as from" }
  }

  if @destination is not none and @destination == @country {
    fail Invalid { field: "{path}.destination", problem: "is the same as country" }
  }
}
