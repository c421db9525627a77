// Reviews of histories whose owners, holders and countries each join up, but not all at once.
import ./dossier { Account }
import ./gaps { Gap }
import ./provenance { Report }
import ./samples { crossing, german_review, lent, numbered, outline, owned, passed, sale }

// The work was made in 1905, and sold to ann in 1912.
fn report_of(seller: Str, accounts: List<Account>, country: Str = "Germany") -> Report {
  german_review("1905", seller, [sale("artist", "ann", "1912")] + accounts, country)
}

fn placed(account: Account, country: Str) -> Account { Account { ..account, country } }

fn conflicts_in(report: Report) -> List<Gap> {
  report.findings.map(each => each.gap).filter(gap => gap.kind == :conflict)
}

// Expects one conflict, which lists just these accounts, and disputes just the vague ones.
fn expect_clash(report: Report, vague: [Account], pulling: [Account]) -> Gap {
  [gap] = conflicts_in(report) else panic("expected one conflict in {outline(report)}")
  expect gap.records.size == vague.size + pulling.size
  for account in vague + pulling {
    record = gap.records.first_where(each => each.account == account) else panic("it's listed")
    expect record.standing == if vague.has(account) { :disputed } else { :documented }
    expect record.sources.map(source => source.id) == account.sources
    if pulling.has(account) { expect gap.span.joined(record.span) == gap.span }
  }

  all = report.ownership + report.custody + report.whereabouts
  expect all.count(record => record.standing == :disputed) == vague.size
  gap
}

test "a sale can't be both before the buyer's inventory and after the seller's loan" {
  sold = sale("ann", "bo", each("1930s", "c. 1935", "unknown"))
  pulling = [owned("bo", "1931")] + lent("ann", "museum", "1938", "1938")
  (made, bought) =
    each(("1905", sale("artist", "ann", "1912")), ("1650", sale("cy", "ann", "1890")))
  report = german_review(made, "bo", [bought, sold] + pulling)
  expect report.recommendation == :escalate
  gap = expect_clash(report, [sold], pulling)
  expect gap.documents.any(document => document.contains("dated bill of sale"))
  expect report.findings.any(
    each => each.gap.kind == :ownership
      and each.gap.records.has(
        gap.records.first_where(record => record.account == sold) else panic("it's listed")
      )
  )
}

test "a clash can run through two sales" {
  sales = [sale("ann", "bo", "unknown"), sale("bo", "cy", "unknown")]
  pulling = [owned("cy", "1931")] + lent("ann", "museum", "1938", "1938")
  report = report_of("cy", sales + pulling)
  expect report.recommendation == :escalate
  _ = expect_clash(report, sales, pulling)
}

test "a sale can't be both before the work left the country and after the seller's inventory" {
  sold = placed(sale("ann", "bo", "1930s"), "Germany")
  pulling = [crossing("Germany", "France", "1932"), owned("ann", "1938")]
  report = report_of("bo", [sold] + pulling, "France")
  expect report.recommendation == :escalate
  _ = expect_clash(report, [sold], pulling)
}

test "a clash after the war is escalated only if the disputed sale's gap reaches back to it" {
  sold = sale("ann", "bo", each("1960s", "unknown"))
  pulling = [owned("bo", "1961")] + lent("ann", "museum", "1968", "1968")
  bought = [sale("artist", "cy", "1912"), sale("cy", "ann", "1950")]
  report = german_review("1905", "bo", bought + [sold] + pulling)
  expect report.recommendation == :research
  _ = expect_clash(report, [sold], pulling)
  expect report.findings.all(each => "{each.gap.span}" >= "1950")

  expect outline(report_of("bo", [sold] + pulling))[0]
    == "escalate ownership 1912-01-01 to 1961-12-31"
}

test "a vague sale that fits between a loan and an inventory is no conflict" {
  (loan, inventory) = each(("1931", "1938"), ("1935", "1935"))
  accounts =
    [sale("ann", "bo", "1930s"), owned("bo", inventory)] + lent("ann", "museum", loan, loan)
  report = report_of("bo", accounts)
  expect report.findings.is_empty() and report.recommendation == :proceed
}

test "two deposits can't both be ended by one sale and one buy-back" {
  var accounts: List<Account> = [
    passed(:deposit, "ann", "dealer", "1925"),
    passed(:deposit, "ann", "dealer", "1938"),
    sale("ann", "dealer", "unknown"),
    sale("dealer", "ann", "unknown"),
  ]
  var entered = List<Account>()
  while not accounts.is_empty() { entered.push(accounts.remove(each(0..accounts.size))) }
  expect report_of("ann", numbered(entered)).recommendation == :escalate
}
