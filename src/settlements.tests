// A settlement is listed under ownership, but takes no part in any trail.
import ./dossier { Account }
import ./provenance { Report }
import ./reviews { german_review, outline }
import ./samples { citing, date, owned, passed, sale, settlement }

// The artist sold the work to ann in 1912, in the event "first".
fn review_after_first_sale(seller: Str, accounts: List<Account>) -> Report {
  german_review(
    "1905",
    seller,
    [Account { ..sale("artist", "ann", "1912"), event: "first" }] + accounts,
  )
}

test "a settlement makes no gap, whoever it's with and however weak it is" {
  settled = settlement(each("artist", "cy", "dealer"), "first", each("1935", "unknown"))
  report = review_after_first_sale("ann", [each(settled, citing(settled, [:testimony]))])
  expect report.findings.is_empty() and report.cautions.is_empty()
}

test "a settlement neither begins nor ends a gap" {
  settled = settlement(each("ann", "bo"), "first", each("1920", "1950"))
  report = review_after_first_sale("bo", [settled])
  expect report.findings == review_after_first_sale("bo", []).findings
  expect outline(report) == ["escalate ownership 1912-01-01 to 2026-11-02"]
}

test "a settlement is listed under ownership, as late as its dates allow" {
  early = settlement("ann", "first", "1950")
  report = review_after_first_sale("bo", [
    settlement("cy", "first", "unknown"),
    settlement("di", "first", "2004"),
    citing(Account { ..early, date: date("after 1940") }, [:letter]),
    early,
    owned("ann", "1950"),
    sale("ann", "bo", "1960"),
  ])
  expect report.ownership.map(record => "{record.account.date} {record.summary}") == [
    "1905 made by artist, in Germany",
    "1912 sold by artist to ann",
    "1950 owned by ann",
    `1950 settled with ann, to resolve "first"`,
    `after 1940 settled with ann, to resolve "first"`,
    "1960 sold by ann to bo",
    `2004 settled with di, to resolve "first"`,
    `unknown settled with cy, to resolve "first"`,
    "2026-11-02 offered by bo, in Germany",
  ]
}

test "accounts of one event conflict if they differ on what it resolves, but not if one leaves it out" {
  sold = Account { ..sale("ann", "bo", "1950"), event: "second" }
  given_back = Account { ..passed(:restitution, "bo", "ann", "1960"), resolves: "first" }
  expect review_after_first_sale("ann", [
    sold,
    given_back,
    Account { ..given_back, resolves: none },
  ]).findings.is_empty()

  settled = settlement("ann", "first", "2004")
  report = review_after_first_sale("bo", [sold, settled, Account { ..settled, resolves: "second" }])
  expect outline(report) == ["research conflict 2004-01-01 to 2004-12-31"]
  expect report.findings[0].gap.problem.ends_with("differ on what it resolves.")
}
