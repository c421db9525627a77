// Draws histories in which owners, holders and countries all change, and checks the review against
// a slow model that looks for one order of the accounts that joins up for all three.
import random
import time { Date }
import ./dossier { Account, Dossier, Party }
import ./policy { Policy }
import ./provenance { Report }
import ./reviews { all_records }
import ./samples { crossing, date, held, numbered, owned, painting, passed, sale }

data State { owner: Text, holder: Text, country: Text }
data Dated { account: Account, first: Int, last: Int }

// `states` has the one before each account, and then the one at the offer.
data Story { accounts: List<Dated>, states: List<State> }

// Each new owner, borrower and destination is one of `choices`, or else has never come up before.
fn draw_story(edit rng: random.Rng, size: Size, choices: Int?) -> Story {
  var now = State { owner: "party 0", holder: "party 0", country: "country 0" }
  var story = Story { accounts: [], states: [copy now] }, home: Text? = none, year = 1920
  while story.accounts.size < size or now.holder != now.owner {
    number = choices.map(count => rng.below(count)) else story.states.size
    (party, country) = ("party {number}", "country {number}")
    var account = match rng.below(8) {
      0 | 1 if party != now.owner => Account {
        ..sale(now.owner, party, "unknown"),
        via: if now.holder == now.owner { none } else { now.holder },
      }
      2 | 3 if now.holder != now.owner => passed(:returned, now.holder, now.owner, "unknown")
      2 | 3 => passed(:loan, now.owner, "borrower {number}", "unknown")
      4 | 5 if home is some(back) => crossing(now.country, back, "unknown")
      4 | 5 if country != now.country => crossing(now.country, country, "unknown")
      6 => held(now.holder, "unknown")
      else => owned(now.owner, "unknown")
    }

    if rng.below(2) == 0 { account.country = now.country }
    if account.kind == :crossing {
      home = if home is none and rng.below(3) > 0 { now.country } else { none }
    }

    now = after(now, account) else panic("a story is true")
    year += rng.below(4)
    reach = [1, 4, 12, 999, 999][rng.below(5)]
    (first, last) = (max(year - rng.below(reach), 1901), min(year + rng.below(reach), 2999))
    story.accounts.push(Dated { account, first, last })
    story.states.push(copy now)
  }

  story
}

// Returns none if the account doesn't join up.
fn after(now: State, account: Account) -> State? {
  if account.country is some(country) and country != now.country { return none }
  match account.kind {
    :owned if account.party == now.owner => now
    :held if account.party == now.holder => now
    :crossing => State { ..now, country: try account.destination }
    :loan | :returned if account.from == now.holder => State { ..now, holder: try account.to }
    :sale
      if account.from == now.owner
        and [account.from, account.via, account.to].has(now.holder) => State {
          ..now,
          owner: try account.to,
          holder: try account.to,
        }
    else => none
  }
}

// Keeps each way of going on: the positions of the accounts that are left, and the state so far.
fn has_an_order(story: Story) -> Bool {
  var ways = Set<(List<Int>, State)>()
  ways.add((List.filled_by(story.accounts.size, at => at), story.states[0]))
  for _ in story.accounts {
    var further = Set<(List<Int>, State)>()
    for (left, now) in ways {
      for at in left {
        dated = story.accounts[at]
        if left.any(other => story.accounts[other].last < dated.first) { continue }
        next = after(now, dated.account) else continue
        further.add((left.filter(other => other != at), next))
      }
    }

    ways = further
  }

  ways.any(((_, now)) => now == story.states[story.states.size - 1])
}

// An old work has a gap in ownership up to 1890, which the policy tolerates.
fn review(edit rng: random.Rng, story: Story, is_old: Bool) -> Report {
  var accounts =
    story.accounts.map(each => Account { ..each.account, date: date("{each.first}..{each.last}") })
  if is_old { accounts.push(sale("ann", "party 0", "1890")) }
  rng.shuffle(edit accounts)

  end = story.states[story.states.size - 1]
  var dossier = painting(end.owner, numbered(accounts))
  dossier.artwork.artist = if is_old { "artist" } else { "party 0" }
  dossier.artwork.made = date("1650")
  dossier.artwork.country = "country 0"
  dossier.offer.country = end.country
  dossier.offer.date = Date { year: 3000, month: 1, day: 1 }

  var policy = Policy { countries: ["nowhere"], concerns: [], documented_since: date("1900") }
  for number in 0..=story.states.size {
    policy.countries.push("country {number}")
    for id in ["party {number}", "borrower {number}"] {
      dossier.parties.push(Party { id, name: id, role: :collector })
    }
  }

  provenance.review(dossier, policy)
}

// Has one account name the owner or the country of another time, as a mistaken paper would, and
// takes the dates from some of the sales and crossings that might give it away.
fn muddle(edit rng: random.Rng, edit story: Story) {
  for edit dated in story.accounts {
    if dated.account.kind is :sale | :crossing and rng.below(3) > 0 {
      dated.first = 1901
      dated.last = 2999
    }
  }

  other = story.states[rng.below(story.states.size)]
  at = rng.below(story.accounts.size)
  edit account = story.accounts[at].account
  match account.kind {
    :owned => account.party = other.owner
    :crossing => {}
    else => account.country = other.country
  }
}

fn expect_agreement_with_model(seed: u64) {
  var rng = random.new(seed)
  for round in 0..24 {
    var story = draw_story(edit rng, 5 + rng.below(3), if round % 2 == 0 { 3 } else { none })
    muddle(edit rng, edit story)
    report = review(edit rng, story, round % 3 == 0)
    if has_an_order(story) {
      expect all_records(report).all(record => record.standing != :disputed)
    } else {
      expect report.recommendation != :proceed
    }
  }
}

test "papers that can't all be right never proceed, and those that can aren't disputed" (
  seed: u64,
) {
  expect_agreement_with_model(seed)
}

// This seed draws a buy-back and a resale through one borrower, after an early gap.
test "two sales through one borrower don't clash" { expect_agreement_with_model(17179869195) }

test "a complete history has no findings if no owner, borrower or destination comes up twice" (
  seed: u64,
) {
  var rng = random.new(seed)
  story = draw_story(edit rng, 5 + rng.below(60), none)
  expect review(edit rng, story, false).findings.is_empty()
}
