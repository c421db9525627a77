import ./policy { Concern }
import ./samples { crossing, date, held, museum_policy, painting, passed, sale, settlement, stay }

fn refusal(dossier: Dossier, policy: Policy = museum_policy()) -> Text {
  dossier.check(policy) catch e { return "{e}" }
  "accepted"
}

fn refusal_of(account: Account) -> Text { refusal(painting("ann", [account])) }

test "each form of account is accepted" {
  account = each(
    sale("artist", "ann", "1910"),
    held("dealer", "1910"),
    crossing("France", "Canada", "1910"),
    stay("France", "1910", "1920"),
    Account { event: "a sale of which nothing is known", kind: :sale },
  )
  expect refusal_of(account) == "accepted"
}

test "a name that wasn't declared is refused" {
  expect refusal_of(sale("artist", "anne", "1910")) == `accounts[0].to: "anne" isn't in parties`
  expect refusal_of(Account { ..held("ann", "1910"), sources: ["diary"] })
    == `accounts[0].sources: "diary" isn't in sources`
  expect refusal_of(stay("Deutschland", "1930", "1950"))
    == `accounts[0].country: "Deutschland" isn't in the policy's countries`
  expect refusal(painting("anne", [])) == `offer.seller: "anne" isn't in parties`
}

test "a concern can't name a country that no dossier could" {
  concerns = [Concern { name: "War", period: date("1940"), countries: ["Germny"] }]
  expect refusal(painting("ann", []), Policy { ..museum_policy(), concerns })
    == `the policy's concerns[0].countries: "Germny" isn't in the policy's countries`
}

test "an id is used once, and a source has a citation" {
  var dossier = painting("ann", [])
  dossier.sources[1].citation = " "
  expect refusal(dossier) == "sources[1].citation: can't be blank"
  dossier.parties[1].id = "ann"
  expect refusal(dossier) == `parties[1].id: "ann" is used twice`
}

test "a field that doesn't fit its account is refused, and not ignored" {
  expect refusal_of(Account { ..held("ann", "1910"), to: "bo" })
    == "accounts[0].to: isn't used when kind is held"
  expect refusal_of(Account { ..stay("France", "1910", "1920"), until: none })
    == "accounts[0].until: is required when kind is stay"
  expect refusal_of(sale("ann", "ann", "1910")) == "accounts[0].to: is the same as from"
  expect refusal_of(crossing("France", "France", "1910"))
    == "accounts[0].destination: is the same as country"
  expect refusal_of(Account { event: "offer", kind: :sale })
    == `accounts[0].event: "offer" is reserved`
  expect refusal_of(Account { event: "end", kind: :offered })
    == "accounts[0].kind: enter this under artwork or offer"
}

test "a party can only be persecuted under one of the policy's concerns" {
  var dossier = painting("ann", [])
  dossier.parties[1].persecuted = ["War"]
  expect refusal(dossier) == "accepted"
  dossier.parties[1].persecuted.push("Wra")
  expect refusal(dossier) == `parties[1].persecuted: "Wra" isn't in the policy's concerns`
}

// The first account is the event "first", and is of that kind.
fn refusal_after(kind: EventKind, account: Account) -> Text {
  refusal(painting("ann", [
    Account { ..passed(kind, "ann", "bo", "1938"), event: "first" },
    account,
  ]))
}

test "a restitution or a settlement can only resolve a sale, a gift or a seizure" {
  account = each(settlement("ann", "first", "2004"), Account {
    ..passed(:restitution, "bo", "ann", "1949"),
    resolves: "first",
  })

  expect refusal_after(each(:sale, :gift, :seizure), account) == "accepted"
  expect refusal_after(each(:loan, :inheritance, :restitution), account)
    == `accounts[1].resolves: "first" isn't in the sales, gifts and seizures`
  expect refusal_after(:sale, Account { ..account, resolves: "frist" })
    == `accounts[1].resolves: "frist" isn't in the sales, gifts and seizures`
}

test "a settlement has a party and resolves something, and takes no country" {
  settled = settlement("ann", "first", "2004")
  expect refusal_after(:sale, Account { ..settled, resolves: none })
    == "accounts[1].resolves: is required when kind is settlement"
  expect refusal_after(:sale, Account { ..settled, party: none })
    == "accounts[1].party: is required when kind is settlement"
  expect refusal_after(:sale, Account { ..settled, country: "France" })
    == "accounts[1].country: isn't used when kind is settlement"
  expect refusal_after(:sale, Account { ..settled, to: "bo" })
    == "accounts[1].to: isn't used when kind is settlement"
}

test "no other kind of account resolves anything" {
  kind = each(EventKind.sale, EventKind.seizure, EventKind.returned)
  expect refusal_after(:sale, Account { ..passed(kind, "bo", "ann", "1949"), resolves: "first" })
    == "accounts[1].resolves: isn't used when kind is {kind.name}"
}

test "an heir is another of the parties" {
  var dossier = painting("ann", [])
  dossier.parties[0].heir = "museum"
  expect refusal(dossier) == "accepted"
  dossier.parties[0].heir = "ann"
  expect refusal(dossier) == "parties[0].heir: is the same as id"
  dossier.parties[0].heir = "anne"
  expect refusal(dossier) == `parties[0].heir: "anne" isn't in parties`
}
