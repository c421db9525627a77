// A work that comes from an unknown country. Most of these histories have it in Switzerland from
// 1930 to 1950.
import ./dossier { Account }
import ./policy { Name }
import ./provenance { Report }
import ./reviews { german_review, outline, outline_in_any_order }
import ./samples { citing, crossing, example_policy, german_painting, sale, stay }

fn stayed() -> Account { stay("Switzerland", "1930", "1950") }

fn with_the_stay(accounts: List<Account>) -> List<Account> {
  [sale("artist", "ann", "1912"), crossing("Germany", "Switzerland", "1930"), stayed()] + accounts
}

fn review_with_the_stay(accounts: List<Account>) -> Report {
  report = german_review("1905", "ann", with_the_stay(accounts), "Switzerland")
  expect outline(report) == outline_in_any_order("ann", with_the_stay(accounts), "Switzerland")
  report
}

fn arrival(when: Str) -> Account {
  entered = Account { ..crossing("France", "Switzerland", when), event: "arrival", country: none }
  citing(entered, [:shipping_record])
}

const every_concern: List<Text> = ["Nazi Germany", "Annexed Austria", "Occupied France"]

test "an arrival during a stay is a conflict, and the stay rules nothing out" {
  arrived = each(arrival("1941"), citing(arrival("1941"), [:letter]))
  report = review_with_the_stay([arrived])
  expect report.recommendation == :escalate
  [conflict] = report.findings.filter(each => each.gap.kind == :conflict) else panic("one conflict")
  expect "{conflict.gap.span}" == "1941-01-01 to 1941-12-31" and conflict.concerns == every_concern
  expect conflict.gap.records.map(record => record.account) == [stayed(), arrived]
  expect conflict.gap.records[0].standing == :disputed
}

test "an arrival that only could be during a stay is no conflict, but could be from any country of concern" {
  report = review_with_the_stay([arrival("1925..1941")])
  expect report.findings.all(each => each.gap.kind == :border)
  expect report.findings[0].action == :escalate and report.findings[0].concerns == every_concern
}

test "an arrival in a stay's first year, or after the stay, leaves the war ruled out" {
  report = review_with_the_stay([arrival(each("1930", "1955"))])
  expect report.recommendation == :research
    and report.findings.all(each => each.gap.kind == :border)
}

test "only a documented account of the crossing can say where it was from" {
  named = Account { ..crossing("Austria", "Switzerland", "1925..1941"), event: "arrival" }
  (other, concerns): (Account, List<Text>) =
    each((named, ["Annexed Austria"]), (citing(named, [:letter]), every_concern))
  expect review_with_the_stay([arrival("1925..1941"), other]).findings[0].concerns == concerns
}

test "an unknown country of making leaves a border gap until an account names a country" {
  (country, expected): (Name?, Text) = each(
    (none, "escalate border 1905-01-01 to 2026-11-02"),
    ("Germany", "research border 1905-01-01 to 1912-12-31"),
  )
  var dossier =
    german_painting("1905", "ann", [Account { ..sale("artist", "ann", "1912"), country }])
  dossier.artwork.country = none
  report = provenance.review(dossier, example_policy())
  expect outline(report) == [expected] and expected.starts_with(report.recommendation.name)
}
