// ann is persecuted under Nazi Germany, and her heir is di. ed seizes things.
import ./policy { Name }
import ./provenance { Report }
import ./reviews {
  accounts_in, german_review, orders_of_entry, outline, review_from_1912, victim_review,
}
import ./samples { citing, owned, passed, sale, settlement }
import ./wording

fn sold() -> Account {
  Account { ..sale("ann", "bo", "1938-11-20"), event: "sale", country: "Germany" }
}

fn settled(party: Name = "di", when: Str = "2004-03-01") -> Account {
  Account { ..settlement(party, "sale", when), event: "deal" }
}

fn seized(from: Name) -> Account {
  Account { ..passed(:seizure, from, "ed", "1939"), event: "seizure" }
}

fn restituted(to: Name) -> Account {
  Account { ..passed(:restitution, "ed", to, "1949"), event: "return", resolves: "seizure" }
}

fn resolved_in(report: Report) -> List<(List<Account>, List<Account>)> {
  report.resolved.map(loss => (accounts_in(loss.records), accounts_in(loss.resolved_by)))
}

test "a settlement with the victim or their heir resolves a forced sale" {
  deal = settled(each("di", "ann"), each("2004-03-01", "1945-05-09"))
  report = victim_review("bo", [sold(), deal])
  expect report.recommendation == :proceed
  expect report.findings.is_empty() and report.cautions.is_empty()
  expect resolved_in(report) == [([sold()], [deal])]
}

test "the text has a resolved loss's accounts and citations" {
  expect wording.text(victim_review("bo", [sold(), settled()])).starts_with("""
    Provenance review: Harbour
    Recommendation: PROCEED. The history meets the policy.

    RESOLVED LOSSES

    1. Presumed forced sale, 1938-11-20
       Accounts:
       - 1938-11-20: sold by ann to bo, in Germany [sale: documented]
           The bill of sale (bill of sale)
       Resolved by:
       - 2004-03-01: settled with di, to resolve "sale" [deal: documented]
           The settlement agreement (settlement agreement)

    OWNERSHIP
    """)
}

test "a settlement that falls short is listed with the forced sale, which says why" {
  under_duress = "it could be in a period under which the victim was persecuted"
  (deal, reason) = each(
    (citing(settled(), [:publication, :letter]), "it doesn't cite a settlement agreement"),
    (citing(settled(), [:restitution_order]), "it doesn't cite a settlement agreement"),
    (settled("bo"), "it isn't with the victim or their heir"),
    (settled("di", "1930"), "it's earlier than the loss"),
    (settled("di", "1939"), under_duress),
    (settled("di", "1945-05-08..1960"), under_duress),
    (settled("di", "unknown"), under_duress),
    (
      settled("bo", "1930"),
      "it isn't with the victim or their heir, and it's earlier than the loss",
    ),
  )
  report = victim_review("bo", [sold(), deal])
  expect report.recommendation == :escalate and report.resolved.is_empty()
  expect outline(report) == ["escalate forced_sale 1938-11-20"]
  expect accounts_in(report.findings[0].gap.records) == [sold(), deal]
  expect report.findings[0].gap.problem.ends_with(
    " The settlement \"deal\" ({deal.date}) falls short: {reason}."
  )
}

test "one good account resolves a loss, whatever others fall short" {
  other = Account { ..settled("bo"), event: "first try" }
  report = victim_review("bo", [sold(), other, citing(settled(), [:letter]), settled()])
  expect report.findings.is_empty() and resolved_in(report) == [([sold()], [settled()])]
}

test "a settlement has the days that its documented accounts allow" {
  vague = settled("di", "unknown")
  expect victim_review("bo", [sold(), vague, settled()]).recommendation == :proceed
  expect victim_review("bo", [sold(), vague, citing(settled(), [:letter])]).recommendation
    == :escalate
}

test "a disputed settlement resolves nothing" {
  letter = citing(settled("di", "2006"), [:letter])
  report = victim_review("bo", [sold(), settled(), letter])
  expect report.recommendation == :escalate and report.resolved.is_empty()
  expect outline(report)
    == ["escalate forced_sale 1938-11-20", "research conflict 2004-03-01 to 2006-12-31"]
  expect report.findings[0].gap.problem.contains("(2004-03-01) falls short: it's disputed.")

  listed = report.findings[1].gap.records
  expect accounts_in(listed) == [settled(), letter]
  expect listed.map(record => record.sources[0].citation)
    == ["The settlement agreement", "The letter"]
}

test "a disputed loss isn't resolved" {
  report = victim_review("bo", [sold(), Account { ..sold(), to: "cy" }, settled()])
  expect report.resolved.is_empty()
  expect report.findings[0].gap.problem.ends_with("falls short: the loss is disputed.")
}

test "a seizure that was restituted to the heir is resolved" {
  report = victim_review("bo", [seized("ann"), restituted("di"), sale("di", "bo", "1960")])
  expect report.recommendation == :proceed
  expect report.findings.is_empty() and report.cautions.is_empty()
  expect resolved_in(report) == [([seized("ann")], [restituted("di")])]
}

test "a restitution doesn't resolve a seizure that it doesn't name" {
  unnamed = Account { ..restituted("di"), resolves: none }
  report = victim_review("bo", [seized("ann"), unnamed, sale("di", "bo", "1960")])
  expect outline(report) == ["escalate seizure 1939-01-01 to 1939-12-31"]
}

test "a restitution that cites no order resolves nothing, though secondary sources document it" {
  said = citing(restituted("di"), [:letter, :publication, :settlement_agreement])
  report = victim_review("di", [seized("ann"), said])
  expect outline(report) == ["escalate seizure 1939-01-01 to 1939-12-31"]
  expect accounts_in(report.findings[0].gap.records) == [seized("ann"), said]
  expect report.findings[0].gap.problem.ends_with("it doesn't cite a restitution order.")
}

test "resolving an undocumented seizure leaves its gap" {
  recorded = citing(seized("ann"), [:official_record])
  report = victim_review("bo", [recorded, restituted("di"), sale("di", "bo", "1960")])
  expect report.recommendation == :escalate and report.resolved.size == 1
  expect outline(report) == ["escalate ownership 1912-01-01 to 1949-12-31"]
}

test "a gap after a seizure is escalated even after a settlement" {
  report = victim_review("bo", [
    citing(seized("ann"), [:settlement_agreement]),
    owned("bo", "1955"),
    settlement("di", "seizure", "2004"),
  ])
  expect report.recommendation == :escalate and report.resolved.size == 1
  expect outline(report) == ["escalate ownership 1939-01-01 to 1955-12-31"]
  expect report.findings[0].gap.problem.contains("from ed to bo")
}

test "a loss with no known victim stays open" {
  report = victim_review("ann", [Account { ..seized("ann"), from: none }, restituted("ann")])
  expect report.resolved.is_empty()
  expect report.findings[0].gap.problem.ends_with("falls short: the victim isn't known.")
}

test "a victim who wasn't persecuted can settle at any time but before the loss" {
  (when, is_resolved) = each(("unknown", true), ("1939-01-01", true), ("1938-12-31", false))
  report = review_from_1912("ed", [seized("ann"), settlement("ann", "seizure", when)])
  expect report.findings.is_empty() == is_resolved
}

fn sold_to_cy() -> Account { Account { ..sale("ann", "cy", "1935"), event: "sale" } }

test "resolving one loss leaves another open" {
  report = review_from_1912("cy", [sold_to_cy(), seized("cy"), restituted("cy")], persecuted: [
    "ann", "cy",
  ])
  expect outline(report) == ["escalate forced_sale 1935-01-01 to 1935-12-31"]
  expect resolved_in(report) == [([seized("cy")], [restituted("cy")])]
}

test "a restitution to one victim doesn't resolve another's loss" {
  misdirected = Account { ..restituted("cy"), resolves: "sale" }
  report =
    review_from_1912("cy", [sold_to_cy(), seized("cy"), misdirected], persecuted: ["ann", "cy"])
  expect report.resolved.is_empty()
  expect outline(report) == [
    "escalate seizure 1939-01-01 to 1939-12-31",
    "escalate forced_sale 1935-01-01 to 1935-12-31",
  ]
}

test "resolved losses are listed earliest first" {
  report = review_from_1912(
    "cy",
    [seized("cy"), restituted("cy"), sold_to_cy(), settled()],
    persecuted: ["ann", "cy"],
  )
  expect report.findings.is_empty()
  expect report.resolved.map(loss => loss.kind) == [:forced_sale, :seizure]
}

test "naming a transfer that isn't a loss changes nothing" {
  report = review_from_1912("bo", [sold(), settled()])
  expect report.findings.is_empty() and report.resolved.is_empty()
  expect report.cautions.map(each => each.record.account) == [sold()]
}

test "a vague forced sale is listed before a seizure that falls within its dates" {
  accounts = [
    sale("artist", "ann", "1912"),
    Account { ..sale("ann", "bo", "1935..1950"), event: "sale" },
    Account { ..passed(:seizure, "bo", "ed", "1940"), event: "seizure" },
    Account { ..passed(:restitution, "ed", "bo", "1946"), resolves: "seizure" },
    settled("ann", "2004"),
  ]
  for order in orders_of_entry(accounts) {
    report = german_review("1905", "bo", order, persecuted: ["ann"])
    expect report.recommendation == :proceed and report.findings.is_empty()
    expect report.resolved.map(loss => "{loss.kind.name} {loss.span}")
      == ["forced_sale 1935-01-01 to 1950-12-31", "seizure 1940-01-01 to 1940-12-31"]
  }
}
