// Short ways for tests to write a policy and a dossier.
import json
import random
import time { Date }
import ./dates { Approximate, Span }
import ./dossier { Account, Artwork, Dossier, Offer, Party }
import ./evidence { EventKind, Source, SourceKind }
import ./policy { Concern, Name, Policy }

const example_policy_file: Str = embed "../examples/policy.json"

pub fn example_policy() -> Policy { json.decode_strict<Policy>(example_policy_file) }

pub fn date(text: Str) -> Approximate { Approximate.read(text) else panic("that's a date") }

pub fn museum_policy() -> Policy {
  Policy {
    countries: ["France", "Germany", "Canada"],
    concerns: [
      Concern { name: "War", period: date("1933..1945"), countries: ["France", "Germany"] },
    ],
    secondary_sources: 2,
  }
}

// A work that `artist` made in France in 1900, and that `seller` offers there in 2020. It has one
// source of each kind, whose id is the kind's name.
pub fn painting(seller: Name, accounts: List<Account>) -> Dossier {
  collectors = ["ann", "bo", "cy", "di", "ed"].map(id => Party { id, name: id, role: :collector })
  Dossier {
    artwork: Artwork { title: "Harbour", artist: "artist", made: date("1900"), country: "France" },
    offer: Offer { seller, date: Date { year: 2020, month: 6, day: 1 }, country: "France" },
    parties: collectors + [
      Party { id: "artist", name: "artist", role: :artist },
      Party { id: "dealer", name: "dealer", role: :dealer },
      Party { id: "museum", name: "museum", role: :institution },
    ],
    sources: SourceKind.all.map(kind => Source {
      id: kind.name,
      kind,
      citation: "The {kind.words}",
    }),
    accounts,
  }
}

// The same work, but made in Germany, where it's offered on 2026-11-02. It suits the example
// policy.
pub fn german_painting(made: Str, seller: Name, accounts: List<Account>) -> Dossier {
  var dossier = painting(seller, accounts)
  dossier.artwork.made = date(made)
  dossier.artwork.country = "Germany"
  dossier.offer.date = Date { year: 2026, month: 11, day: 2 }
  dossier.offer.country = "Germany"
  dossier
}

// This and the functions below make an account with a primary source, if its kind can have one.
fn documented(kind: EventKind, event: Name, when: Str) -> Account {
  sources: List<Name> = evidence.primary_sources(kind).first_items(1).map(source => source.name)
  Account { event, kind, date: date(when), sources }
}

pub fn passed(kind: EventKind, from: Name, to: Name, when: Str) -> Account {
  Account { ..documented(kind, "{kind.name} {from} {to} {when}", when), from, to }
}

pub fn sale(from: Name, to: Name, when: Str) -> Account { passed(:sale, from, to, when) }

pub fn owned(party: Name, when: Str) -> Account {
  Account { ..documented(:owned, "owned {party} {when}", when), party }
}

pub fn held(party: Name, when: Str) -> Account {
  Account { ..documented(:held, "held {party} {when}", when), party }
}

pub fn settlement(party: Name, resolves: Name, when: Str) -> Account {
  Account { ..documented(:settlement, "settlement {party} {when}", when), party, resolves }
}

pub fn crossing(country: Name, destination: Name, when: Str) -> Account {
  Account { ..documented(:crossing, "crossing {destination} {when}", when), country, destination }
}

pub fn stay(country: Name, when: Str, until: Str) -> Account {
  Account { ..documented(:stay, "stay {country} {when}", when), country, until: date(until) }
}

pub fn citing(account: Account, kinds: [SourceKind]) -> Account {
  Account { ..account, sources: kinds.map(kind => kind.name) }
}

// One catalogue isn't enough for the sample policies, so this makes the account hearsay.
pub fn catalogued(account: Account) -> Account { citing(account, [:catalogue_raisonne]) }

// Makes each account a separate event, however alike they are.
pub fn numbered(accounts: [Account]) -> List<Account> {
  List.filled_by(accounts.size, at => Account { ..accounts[at], event: "event {at}" })
}

// Everything in an invented history happens on this day of its year.
pub fn midsummer(year: Int) -> Int {
  (Date.of(year, 6, 24) else panic("that's a date")).day_number()
}

pub fn years(span: Span) -> Text {
  "{Date.from_day_number(span.first).year}-{Date.from_day_number(span.last).year}"
}

pub fn lent(owner: Name, borrower: Name, from: Str, until: Str) -> List<Account> {
  [passed(:loan, owner, borrower, from), passed(:returned, borrower, owner, until)]
}

pub fn auction(seller: Name, buyer: Name, when: Str) -> Account {
  Account { ..sale(seller, buyer, when), via: "dealer" }
}

pub fn one_of<T: Copy + Owned>(edit rng: random.Rng, choices: [T]) -> T {
  choices[rng.below(choices.size)]
}
