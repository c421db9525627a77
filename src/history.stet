// A dossier's accounts with their dates, parties and sources worked out.
import json { Json }
import time { Date }
import ./dates { Approximate, Span, Years }
import ./dossier { Account, Dossier, Invalid, making_event, offer_event }
import ./editions { Editions }
import ./evidence { Source }
import ./policy { Policy }
import ./promises
import ./standings { Standing }
import ./summaries { summarize }

pub data Record {
  account: Account,
  summary: Text,
  span: Span,             // When it could have happened, or a stay could have begun.
  until: Span?,           // When a stay could have ended.
  sources: List<Source>,  // Current editions, unless a report lists the account in a conflict.
  standing: Standing,
}

pub Record is Json

// The records are the making, then the accounts as they were entered, and then the offer.
pub data History { records: List<Record>, names: Map<Text, Text>, custodians: Set<Text> }

// Returns all the days that the record could be about.
pub fn Record.extent(self) -> Span {
  until = @until else return @span
  Span { first: @span.first, last: until.last }
}

// Returns all the days that any of the records could be about.
pub fn extent_of(records: [Record]) -> Span {
  claim every record in records { promises.has_days_of(result, record) }
  claim any record in records { record.span.first == result.first }
  claim any record in records { (record.until else record.span).last == result.last }

  dates.extent(records.map(record => record.extent()))
}

// Returns the days that a stay covers however its dates are read.
pub fn Record.throughout(self) -> Span? {
  until = try @until
  if @span.last <= until.first { Span { first: @span.last, last: until.first } } else { none }
}

pub fn Record.countries(self) -> List<Text> {
  claim every name: Text {
    result.has(name) == (@account.country == name or @account.destination == name)
  }

  var countries = List<Text>()
  if @account.country is some(country) { countries.push(country) }
  if @account.destination is some(country) { countries.push(country) }
  countries
}

// The making is first and the offer last, and neither gives way to another account.
pub spec fn have_both_ends(records: [Record]) -> Bool {
  [making, .., offer] = records else return false
  making.account.kind == :made
    and offer.account.kind == :offered
    and offer.account.country is not none
    and not making.standing.gives_way
    and not offer.standing.gives_way
}

pub fn History.new(dossier: Dossier, policy: Policy) -> History fails Invalid {
  claim succeeds
    == (promises.is_well_formed(dossier, policy) and promises.has_possible_dates(dossier, policy))
  claim if succeeds { promises.are_as_entered(result.records, dossier, policy) }
  claim if succeeds {
    every record in result.records { promises.is_soundly_judged(record, dossier) }
  }

  claim if succeeds {
    every record in result.records { promises.cites_current_editions(record, dossier) }
  }

  claim if succeeds { promises.stand_on_evidence(result.records, policy) }
  claim if succeeds { promises.contested_are_disputed(result.records) }
  claim if succeeds { have_both_ends(result.records) }

  dossier.check(policy)
  names = Map.of(dossier.parties, party => (Text(party.id), Text(party.name)))
  offered = dossier.offer.date.day_number()
  made = span_within(
    Span { first: dates.first_day, last: offered },
    dossier.artwork.made,
    policy.circa_years,
    "artwork.made",
  )

  life = Span { first: made.first, last: offered }
  custodians = standings.custodians_in(dossier)
  editions = Editions.new(dossier.sources)
  var records = List<Record>()
  for at, account in dossier.accounts {
    invariant records.size == at
    invariant every record in records {
      record.standing == :unproved
        or (record.standing == :documented and promises.has_enough_sources(record, policy))
    }

    invariant every done in 0..at {
      promises.could_be_by(offered, dossier.accounts[done], policy.circa_years)
    }

    invariant every record in records { promises.is_dated_as_entered(record, dossier, policy) }
    invariant every done in 0..at {
      promises.is_faithful(records[done], dossier.accounts[done], dossier)
    }

    invariant every record in records { promises.cites_current_editions(record, dossier) }
    invariant every record in records { promises.is_soundly_judged(record, dossier) }

    (span, until) = account_dates(account, life, policy.circa_years, "accounts[{at}]")
    sources = editions.as_current(account.sources, dossier.sources)
    standing = standings.by_sources(account, sources, editions, custodians, policy)
    records.push(Record {
      account,
      summary: summarize(account, names),
      span,
      until,
      sources,
      standing,
    })
  }

  making = given(making_account(dossier), made, names)
  offer = given(offer_account(dossier), Span { first: offered, last: offered }, names)
  History { records: standings.settle([making] + records + [offer]), names, custodians }
}

pub fn History.accounts_of(self, event: Str) -> List<Record> {
  @records.filter(record => record.account.event == event)
}

// Returns the history as if no hearsay had been entered, apart from any that's disputed.
pub fn History.without_hearsay(self) -> History {
  records = @records.filter(record => record.standing is not :unproved | :supporting)
  History { records, names: @names, custodians: @custodians }
}

fn account_dates(account: Account, life: Span, circa_years: Years, path: Str) -> (Span, Span?) {
  span = span_within(life, account.date, circa_years, "{path}.date")
  end = account.until else return (span, none)
  until = span_within(life, end, circa_years, "{path}.until")
  if not until.is_before(span) { return (span, until) }

  // It may have ended before the work was made, which is a conflict to report.
  by_then = Span { first: dates.first_day, last: until.last }
  start = account.date.span(circa_years).overlap(by_then)
    else fail Invalid { field: "{path}.until", problem: "is before the date" }

  (start, until)
}

// A date before the work was made is kept whole, since it's a conflict to report.
fn span_within(life: Span, date: Approximate, circa_years: Years, field: Str) -> Span {
  span = date.span(circa_years)
  if life.is_before(span) {
    fail Invalid { field, problem: "is after the offer, on {Date.from_day_number(life.last)}" }
  }

  span.overlap(life) else span
}

fn making_account(dossier: Dossier) -> Account {
  artwork = dossier.artwork
  Account {
    event: making_event,
    kind: :made,
    party: artwork.artist,
    date: artwork.made,
    country: artwork.country,
  }
}

fn offer_account(dossier: Dossier) -> Account {
  offer = dossier.offer
  Account {
    event: offer_event,
    kind: :offered,
    party: offer.seller,
    via: offer.via,
    date: dates.exactly(offer.date),
    country: offer.country,
  }
}

fn given(account: Account, span: Span, names: Map<Text, Text>) -> Record {
  Record {
    account,
    summary: summarize(account, names),
    span,
    until: none,
    sources: [],
    standing: :given,
  }
}

pub fn History.name_of(self, id: Str?) -> Text { summaries.name_of(id, @names) }
