// Reviews of histories whose owners, holders and countries each join up, but not all at once.
import ./dossier { Account }
import ./gaps { Gap }
import ./provenance { Report }
import ./reviews { all_records, conflicts_in, german_review, outline, review_from_1912 }
import ./samples {
  auction, citing, crossing, held, lent, numbered, owned, passed, sale, stay, years,
}

fn placed(account: Account, country: Str) -> Account { Account { ..account, country } }

// Expects one conflict, which lists just these accounts, and disputes just the vague ones.
fn expect_clash(report: Report, vague: [Account], pulling: [Account]) -> Gap {
  [gap] = conflicts_in(report) else panic("expected one conflict in {outline(report)}")
  expect gap.records.size == vague.size + pulling.size
  for account in vague + pulling {
    record = gap.records.first_where(each => each.account == account) else panic("it's listed")
    expect record.standing == if vague.has(account) { :disputed } else { :documented }
    expect record.sources.map(source => source.id) == account.sources
    if pulling.has(account) { expect gap.span.joined(record.span) == gap.span }
  }

  expect all_records(report).count(record => record.standing == :disputed) == vague.size
  gap
}

test "a sale can't be both before the buyer's inventory and after the seller's loan" {
  sold = sale("ann", "bo", each("1930s", "c. 1935", "unknown"))
  pulling = [owned("bo", "1931")] + lent("ann", "museum", "1938", "1938")
  (made, bought) =
    each(("1905", sale("artist", "ann", "1912")), ("1650", sale("cy", "ann", "1890")))
  report = german_review(made, "bo", [bought, sold] + pulling)
  expect report.recommendation == :escalate
  gap = expect_clash(report, [sold], pulling)
  expect gap.documents.any(document => document.contains("dated bill of sale"))
  expect report.findings.any(
    each => each.gap.kind == :ownership
      and each.gap.records.has(
        gap.records.first_where(record => record.account == sold) else panic("it's listed")
      )
  )
}

test "a clash can run through two sales" {
  sales = [sale("ann", "bo", "unknown"), sale("bo", "cy", "unknown")]
  pulling = [owned("cy", "1931")] + lent("ann", "museum", "1938", "1938")
  report = review_from_1912("cy", sales + pulling)
  expect report.recommendation == :escalate
  _ = expect_clash(report, sales, pulling)
}

test "a sale can't be both before the work left the country and after the seller's inventory" {
  sold = placed(sale("ann", "bo", "1930s"), "Germany")
  pulling = [crossing("Germany", "France", "1932"), owned("ann", "1938")]
  report = review_from_1912("bo", [sold] + pulling, "France")
  expect report.recommendation == :escalate
  _ = expect_clash(report, [sold], pulling)
}

test "a clash after the war is escalated only if the disputed sale's gap reaches back to it" {
  sold = sale("ann", "bo", each("1960s", "unknown"))
  pulling = [owned("bo", "1961")] + lent("ann", "museum", "1968", "1968")
  bought = [sale("artist", "cy", "1912"), sale("cy", "ann", "1950")]
  report = german_review("1905", "bo", bought + [sold] + pulling)
  expect report.recommendation == :research
  _ = expect_clash(report, [sold], pulling)
  expect report.findings.all(each => "{each.gap.span}" >= "1950")

  expect outline(review_from_1912("bo", [sold] + pulling))[0]
    == "escalate ownership 1912-01-01 to 1961-12-31"
}

test "a vague sale that fits between a loan and an inventory is no conflict" {
  (loan, inventory) = each(("1931", "1938"), ("1935", "1935"))
  accounts =
    [sale("ann", "bo", "1930s"), owned("bo", inventory)] + lent("ann", "museum", loan, loan)
  report = review_from_1912("bo", accounts)
  expect report.findings.is_empty() and report.recommendation == :proceed
}

test "a clash is found whatever other gaps the history has" {
  sold = sale("ann", "bo", each("1930s", "unknown"))
  pulling = [owned("bo", "1931")] + lent("ann", "museum", "1938", "1938")
  (seller, other) = each(
    ("di", sale("cy", "di", "1960")),
    ("cy", citing(sale("bo", "cy", "1960"), [:testimony])),
    ("bo", passed(:loan, "ann", "di", "1920")),
    ("bo", passed(:loan, "bo", "di", "1950")),
    ("bo", citing(passed(:loan, "ann", "di", "unknown"), [:testimony])),
    ("bo", crossing("Germany", "France", "unknown")),
  )
  _ = expect_clash(review_from_1912(seller, [sold, other] + pulling), [sold], pulling)
}

test "a loan pulls even if one of its ends is lost" {
  sold = sale("ann", "bo", "1930s")
  pulling = [owned("bo", "1931"), lent("ann", "museum", "1938", "1938")[each(0, 1)]]
  _ = expect_clash(review_from_1912("bo", [sold] + pulling), [sold], pulling)
}

test "accounts can clash with no dates to pull them" {
  vague = [
    placed(sale("ann", "bo", "unknown"), "Germany"),
    placed(owned("ann", "unknown"), "France"),
  ]
  left = crossing("Germany", "France", each("1935-06-01", "unknown"))
  gap = expect_clash(review_from_1912("bo", vague + [left], "France"), vague, [left])
  expect gap.problem
    == `For the owners and countries to join up, "owned ann unknown" and "sale ann bo unknown" would have to be both early and late.`
}

test "a conflict takes in the days that are left for its vague account" {
  seen = placed(owned("ann", "1940..1960"), "France")
  pulling = [sale("ann", "bo", "1947"), crossing("Germany", "France", "1950")]
  report = review_from_1912("bo", [seen] + pulling, "France")
  _ = expect_clash(report, [seen], pulling)
  expect outline(report) == ["escalate conflict 1940-01-01 to 1960-12-31"]

  early = [sale("ann", "bo", "unknown"), owned("bo", "1921"), sale("bo", "cy", "1930")]
  expect outline(review_from_1912("cy", early + lent("ann", "museum", "1928", "1928")))
    .has("research conflict 1912-01-01 to 1930-12-31")
}

test "each clash is a conflict of its own" {
  first = [sale("ann", "bo", "1920s"), owned("bo", "1921")] + lent("ann", "museum", "1928", "1928")
  second = [sale("bo", "cy", "1960s"), owned("cy", "1961")] + lent("bo", "di", "1968", "1968")
  expect conflicts_in(review_from_1912("cy", first + second)).map(gap => years(gap.span)).sorted()
    == ["1920-1929", "1960-1969"]
}

test "a second account of a sale can place it, if it's documented" {
  sold = Account { ..sale("ann", "bo", "1930s"), via: "dealer" }
  second = Account { ..sold, via: none, country: "Germany" }
  others = [crossing("Germany", "France", "1932"), owned("ann", "1938")]
  [gap] = conflicts_in(review_from_1912("bo", [sold, second] + others, "France"))
    else panic("one conflict")
  expect gap.records.size == 4
  expect review_from_1912("bo", [sold, citing(second, [:testimony])] + others, "France").findings
    .is_empty()
}

test "a trail that contradicts itself has a gap, and no vague account is blamed" {
  accounts = [sale("ann", "bo", "1950"), sale("bo", "cy", "unknown"), owned("cy", "1940")]
  report = review_from_1912("cy", accounts)
  expect report.recommendation == :escalate
  expect report.ownership.all(record => record.standing != :disputed)
}

test "two deposits can't both be ended by one sale and one buy-back" {
  var accounts: List<Account> = [
    passed(:deposit, "ann", "dealer", "1925"),
    passed(:deposit, "ann", "dealer", "1938"),
    sale("ann", "dealer", "unknown"),
    sale("dealer", "ann", "unknown"),
  ]
  var entered = List<Account>()
  while not accounts.is_empty() { entered.push(accounts.remove(each(0..accounts.size))) }
  expect review_from_1912("ann", numbered(entered)).recommendation == :escalate
}

test "a sale at home can't be during a trip abroad" {
  sold = placed(sale("ann", "bo", "1930s"), "Germany")
  pulling = [owned("bo", "1932"), crossing("France", "Germany", "1935")]
  bought = each(sale("artist", "ann", "1912"), owned("ann", "1890"))
  report =
    german_review("1650", "bo", [bought, crossing("Germany", "France", "1929"), sold] + pulling)
  expect report.recommendation == :escalate
  _ = expect_clash(report, [sold], pulling)
}

test "a clash can run through a gap" {
  sold = sale("ann", "bo", "1930s")
  pulling = [owned("cy", "1931")] + lent("ann", "museum", "1938", "1938")
  onward = each(List<Account>(), [citing(sale("bo", "cy", "unknown"), [:testimony])])
  _ = expect_clash(review_from_1912("cy", [sold] + onward + pulling), [sold], pulling)
}

test "a history with too many orders to find one that joins up is a conflict that says so" {
  var accounts: List<Account> = [
    crossing("Germany", "France", "1960"),
    crossing("France", "Germany", "1970"),
    placed(sale("ann", "bo", "1961..1975"), "Germany"),
    owned("bo", "1965"),
  ]
  for museum in ["museum", "dealer", "cy", "di", "ed"] {
    for _ in 0..6 { accounts += lent("ann", museum, "1950s", "1950s") }
    accounts += lent("bo", museum, "1990", "1990")
  }

  report = review_from_1912("bo", numbered(accounts))
  expect outline(report) == ["escalate conflict 1905-01-01 to 2026-11-02"]
  expect report.findings[0].gap.problem.contains("too many orders")
  expect report.findings[0].gap.problem.ends_with("Closer dates would narrow it.")
}

test "a loan at home can't be between two accounts of one trip abroad" {
  vague: List<Account> = [
    placed(sale("ann", "bo", "unknown"), "France"),
    placed(passed(:loan, "bo", "museum", "unknown"), "Germany"),
    placed(passed(:returned, "museum", "bo", "unknown"), "France"),
  ]
  trip = [crossing("Germany", "France", "1950"), crossing("France", "Germany", "1960")]
  [gap] = conflicts_in(
    review_from_1912("bo", vague + trip + [placed(owned("bo", "1955"), "France")])
  ) else panic("one conflict")
  expect gap.records.any(record => record.account == vague[1] and record.standing == :disputed)
}

test "what a disputed sale leaves missing in its conflict isn't a second conflict" {
  sold = sale("ann", "bo", "unknown")
  pulling = [passed(:consignment, "bo", "dealer", "1926"), owned("ann", "1927")]
  later = [owned("bo", "1923..1934"), auction("bo", "cy", "1932")]
  _ = expect_clash(review_from_1912("cy", [sold] + pulling + later), [sold], pulling)
}

test "a sighting at home can't be between a loan abroad and the sale that ends it" {
  seen = placed(held("bo", "unknown"), "Germany")
  report = review_from_1912("cy", [
    crossing("Germany", "France", "1950"),
    placed(sale("ann", "bo", "1951"), "France"),
    seen,
    placed(passed(:consignment, "bo", "dealer", "unknown"), "France"),
    crossing("France", "Germany", "1960"),
    auction("bo", "cy", "1970"),
  ])
  [gap] = conflicts_in(report) else panic("one conflict")
  expect gap.records.any(record => record.account == seen and record.standing == :disputed)
}

test "an early gap in ownership doesn't excuse a clash between loans" {
  report = german_review(
    "1650",
    "bo",
    [
      owned("ann", "1890"),
      passed(:loan, "ann", "museum", "unknown"),
      placed(passed(:returned, "museum", "ann", "unknown"), "France"),
      placed(passed(:consignment, "ann", "dealer", "unknown"), "Germany"),
      crossing("Germany", "France", "unknown"),
      auction("ann", "bo", "1990"),
    ],
    "France",
  )
  expect conflicts_in(report).size == 1 and report.recommendation == :escalate
}

// The holders join up only if the gift ends the loan, which is before its giver bought the work.
test "an early gap in ownership doesn't excuse a loan that no one order ends" {
  report = german_review("1650", "bo", [
    passed(:loan, "artist", "bo", "1700"),
    Account { ..sale("cy", "ann", "1710"), from: none },
    passed(:gift, "ann", "bo", "before 1800"),
  ])
  [gap] = conflicts_in(report) else panic("expected one conflict in {outline(report)}")
  expect gap.problem.starts_with("There's no order of the documented accounts")
  expect years(gap.span) == "1650-2026" and report.recommendation == :escalate
}

test "a gap of one day leaves room for its missing step" {
  report = review_from_1912("bo", [owned("ann", "1920-06-01"), owned("bo", "before 1920-06-01")])
  expect outline(report) == ["research ownership 1920-06-01"]
}

test "a tolerated gap stays open until the account that ends it" {
  report = german_review("1650", "bo", [owned("artist", "before 1700"), owned("bo", "1700")])
  expect outline(report) == ["proceed ownership 1650-01-01 to 1700-12-31"]
}

test "a sale abroad can't be during a stay" {
  sold = placed(sale("ann", "bo", "unknown"), "France")
  trip: List<Account> = [
    crossing("Germany", "France", "unknown"),
    sold,
    crossing("France", "Germany", "unknown"),
  ]
  known = trip + [stay("Germany", "1930", "1950"), owned("ann", "1935")]
  expect review_from_1912("bo", known + [owned("bo", each("1950", "1960"))]).findings.is_empty()

  report = review_from_1912("bo", known + [owned("bo", "1945")])
  [gap] = conflicts_in(report) else panic("one conflict")
  expect gap.records.any(record => record.account == sold and record.standing == :disputed)
  expect gap.records.any(record => record.account.kind == :stay) and years(gap.span) == "1930-2026"
  expect report.recommendation == :escalate
}

test "a trip can come before a stay that a vague sighting could fall in" {
  report = review_from_1912("ann", [
    stay("Germany", "1920..1930", "1950"),
    placed(held("ann", "1931..1940"), "Germany"),
    crossing("Germany", "France", "unknown"),
    placed(owned("ann", "1925..1945"), "France"),
    crossing("France", "Germany", "unknown"),
  ])
  expect report.findings.is_empty()
}
