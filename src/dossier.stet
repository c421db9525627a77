// What the curators enter about one artwork, and the checks that it has to pass to be reviewed.
import json { Json }
import time { Date }
import ./dates { Approximate }
import ./editions
import ./evidence { EventKind, Source }
import ./policy { Name, Policy }
import ./promises

pub data Dossier {
  artwork: Artwork,
  offer: Offer,
  parties: List<Party>,
  sources: List<Source> = [],
  accounts: List<Account> = [],  // These can be in any order.
}

// The artist is a party's id, and counts as the first owner.
pub data Artwork { title: Name, artist: Name? = none, made: Approximate, country: Name? = none }

// Who is selling the work to the museum, and where it is on that date.
pub data Offer { seller: Name, via: Name? = none, date: Date, country: Name }

// An auction house is a dealer.
pub type Role = artist | collector | dealer | institution | state

pub data Party {
  id: Name,
  name: Name,
  role: Role,
  persecuted: List<Name> = [],  // The names of the policy's concerns under which they were.
  heir: Name? = none,           // Another party, who stands for all their heirs.
}

// What one or more sources say about an event. Sources that differ go in separate accounts that
// name the same event. A party or a country that's none is unknown.
pub data Account {
  event: Name,
  kind: EventKind,
  from: Name? = none,
  to: Name? = none,
  via: Name? = none,    // The custodian who had the work when its ownership passed.
  party: Name? = none,  // Who owned or held the work, or gave up their claim to it.
  date: Approximate = dates.unknown(),
  until: Approximate? = none,  // The end of a stay.
  country: Name? = none,       // Where the work was. For a crossing, that's where it left.
  destination: Name? = none,
  resolves: Name? = none,  // The event that a restitution or a settlement is meant to put right.
  sources: List<Name> = [],
}

// If this is the offer, returns whoever makes it for the seller.
pub fn Account.agent(self) -> Text? {
  if @kind == :offered and @via != @party { @via } else { none }
}

// The names of the events at the two ends of every history.
pub const making_event = "making"
pub const offer_event = "offer"

pub Dossier is Json
pub Account is Json

// A mistake in what was entered. `field` is a path such as "accounts[2].from".
pub data Invalid { field: Text, problem: Text }

pub Invalid is Shown {
  fn text(self) -> Text { "{@field}: {@problem}" }
}

// Which of an account's fields a kind of event uses.
pub type Form = transfer | handover | presence | crossing | stay | settlement | end_of_history

pub table form_of(kind: EventKind) -> Form {
  :sale or :gift or :inheritance or :restitution or :seizure => :transfer
  :loan or :consignment or :deposit or :returned => :handover
  :owned or :held   => :presence
  :crossing         => :crossing
  :stay             => :stay
  :settlement       => :settlement
  :made or :offered => :end_of_history
}

type Field = from | to | via | party | until | country | destination | resolves
type Need = required | allowed | refused

table need(form: Form, kind: EventKind, field: Field) -> Need {
  :transfer or :handover | _            | :from or :to        => :allowed
  :transfer              | _            | :via                => :allowed
  :transfer              | :restitution | :resolves           => :allowed
  :presence              | _            | :party              => :required
  :crossing              | _            | :destination        => :required
  :stay                  | _            | :until or :country  => :required
  :settlement            | _            | :party or :resolves => :required
  :settlement            | _            | :country            => :refused
  _                      | _            | :country            => :allowed
  _                      | _            | _                   => :refused
}

fn Account.has(self, field: Field) -> Bool {
  match field {
    :from => @from is not none
    :to => @to is not none
    :via => @via is not none
    :party => @party is not none
    :until => @until is not none
    :country => @country is not none
    :destination => @destination is not none
    :resolves => @resolves is not none
  }
}

// Names that have been declared, and what to call their list in a message.
type Declared { names: Set<Text>, list: Text }

fn Declared.unique(ids: [Text], list: Str) -> Declared {
  claim succeeds == promises.has_no_repeats(ids)
  claim if succeeds {
    every id: Text { result.names.has(id) == ids.has(id) }
  }

  var names = Set<Text>()
  for at, id in ids {
    invariant every name: Text { names.has(name) == ids[..at].has(name) }

    if names.has(id) {
      fail Invalid { field: "{list}[{at}].id", problem: "\"{id}\" is used twice" }
    }

    names.add(id)
  }

  Declared { names, list }
}

fn Declared.check(self, field: Str, name: Str?) {
  if name is some(given) and not @names.has(given) {
    fail Invalid { field, problem: "\"{given}\" isn't in {@list}" }
  }
}

// Fails on the first name that wasn't declared, or field that doesn't fit its account.
pub fn Dossier.check(self, policy: Policy) fails Invalid {
  claim succeeds == promises.is_well_formed(self, policy)

  countries = Declared { names: Set.of(policy.countries), list: "the policy's countries" }
  for at, concern in policy.concerns {
    named = concern.countries else continue
    for country in named {
      countries.check("the policy's concerns[{at}].countries", country)
    }
  }

  prove every concern in policy.concerns {
    if concern.countries is some(named) {
      every country in named { promises.is_country(country, policy) }
    }
  }

  parties = Declared.unique(@parties.map(party => party.id), "parties")
  sources = Declared.unique(@sources.map(source => source.id), "sources")
  if @sources.find_where(source => source.citation.is_blank()) is some(at) {
    fail Invalid { field: "sources[{at}].citation", problem: "can't be blank" }
  }

  _ = editions.current_ids(@sources)
  @check_parties(policy)
  parties.check("artwork.artist", @artwork.artist)
  countries.check("artwork.country", @artwork.country)
  parties.check("offer.seller", @offer.seller)
  parties.check("offer.via", @offer.via)
  countries.check("offer.country", @offer.country)
  prove promises.is_country(@artwork.country, policy)
    and promises.is_country(@offer.country, policy)

  for at, account in @accounts {
    invariant every done in @accounts[..at] {
      promises.fits_its_kind(done) and promises.uses_declared_names(done, self, policy)
    }

    path = "accounts[{at}]"
    account.check_form(path)
    parties.check("{path}.from", account.from)
    parties.check("{path}.to", account.to)
    parties.check("{path}.via", account.via)
    parties.check("{path}.party", account.party)
    countries.check("{path}.country", account.country)
    countries.check("{path}.destination", account.destination)
    for id in account.sources { sources.check("{path}.sources", id) }

    // This would be proved without the step, but only by a long search.
    prove promises.uses_declared_names(account, self, policy)
  }

  @check_resolves()
}

fn Dossier.check_parties(self, policy: Policy) {
  claim succeeds == promises.are_well_described(self, policy)

  ids = Declared { names: Set.of(@parties.map(party => Text(party.id))), list: "parties" }
  concerns = Declared {
    names: Set.of(policy.concerns.map(concern => Text(concern.name))),
    list: "the policy's concerns",
  }

  for at, party in @parties {
    for name in party.persecuted { concerns.check("parties[{at}].persecuted", name) }
    ids.check("parties[{at}].heir", party.heir)
    if party.heir == party.id {
      fail Invalid { field: "parties[{at}].heir", problem: "is the same as id" }
    }
  }
}

fn Dossier.check_resolves(self) {
  claim succeeds == promises.only_name_possible_losses(@accounts)

  partings = @accounts.filter(account => account.kind is :sale | :gift | :seizure)
  events = Declared {
    names: Set.of(partings.map(account => Text(account.event))),
    list: "the sales, gifts and seizures",
  }

  for at, account in @accounts { events.check("accounts[{at}].resolves", account.resolves) }
}

fn Account.check_form(self, path: Str) {
  claim succeeds == promises.fits_its_kind(self)

  form = form_of(@kind)
  if form == :end_of_history {
    fail Invalid { field: "{path}.kind", problem: "enter this under artwork or offer" }
  }

  if @event == making_event or @event == offer_event {
    fail Invalid { field: "{path}.event", problem: "\"{@event}\" is reserved" }
  }

  for field in Field.all {
    problem = match need(form, @kind, field) {
      :required if not @has(field) => "is required"
      :refused if @has(field) => "isn't used"
      else => continue
    }

    fail Invalid { field: "{path}.{field.name}", problem: "{problem} when kind is {@kind.name}" }
  }

  if @to is not none and @to == @from {
    fail Invalid { field: "{path}.to", problem: "is the same as from" }
  }

  if @destination is not none and @destination == @country {
    fail Invalid { field: "{path}.destination", problem: "is the same as country" }
  }
}
