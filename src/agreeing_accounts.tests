// Reviews in which each of two documented accounts of an event gives some of its facts.
import ./dossier { Account }
import ./reviews { german_review, outline }
import ./samples { auction, citing, crossing, date, lent, owned, passed, sale, stay }

test "an undated account doesn't hide the date that another gives the sale" {
  dated = sale("ann", "bo", "1938")
  placed = Account { ..dated, date: date("unknown"), country: "Germany" }
  expect outline(german_review("1890", "bo", [owned("bo", "1895"), dated, placed]))
    == ["escalate ownership 1895-01-01 to 1938-12-31", "proceed ownership 1890-01-01 to 1895-12-31"]
}

test "a sale ends a consignment even if one account leaves the dealer out" {
  sold = auction("artist", "bo", "1938")
  placed = Account { ..sold, via: none, date: date("1938-03-01"), country: "Germany" }
  consigned = passed(:consignment, "artist", "dealer", "1937")
  expect german_review("1890", "bo", [consigned, sold, placed]).findings.is_empty()
}

test "an account that names both parties stands for a sale" {
  sold = sale("artist", "bo", "1938")
  catalogued = Account { ..sold, via: "dealer", country: "Germany" }
  partial = each(Account { ..catalogued, from: none }, Account { ..catalogued, to: none })
  expect german_review("1890", "bo", [partial, sold]).findings.is_empty()
}

test "each documented account of a stay rules a place out on its own days" {
  whole = stay("Switzerland", "1930", "1950")
  begun = Account { ..whole, date: date("1930-02-01"), until: date("after 1931") }
  accounts = [crossing("Germany", "Switzerland", "1920"), whole, begun]
  expect outline(german_review("1890", "bo", accounts, "Switzerland"))
    == ["research ownership 1890-01-01 to 2026-11-02"]
}

test "only a documented account can put a sale outside a place of concern" {
  sold = sale("artist", "bo", "1938")
  placed = Account { ..sold, from: none, country: "Switzerland" }
  (other, cautions) = each((placed, 0), (citing(placed, [:testimony]), 1))
  accounts = [crossing("Germany", "Switzerland", "1920"), sold, other]
  expect german_review("1890", "bo", accounts, "Switzerland").cautions.size == cautions
}

test "one account's date and another's country can interrupt a stay" {
  stayed = stay("Switzerland", "1930", "1950")
  dated = owned("artist", "1938")
  placed = Account { ..dated, date: date("unknown"), country: "United States" }
  accounts = [crossing("Germany", "Switzerland", "1920"), stayed, dated, placed]
  report = german_review("1890", "artist", accounts, "Switzerland")
  expect report.recommendation == :escalate
  expect report.findings.any(each => {
    each.gap.kind == :conflict and each.gap.records.map(record => record.account) == accounts[1..]
  })
}

test "a sale is pulled both ways within the dates that its accounts agree on" {
  sold = Account { ..sale("artist", "bo", "unknown"), country: "Germany" }
  dated = Account { ..sold, date: date("1960s"), country: none }
  pulls = [owned("bo", "1961")] + lent("artist", "museum", "1968", "1968")
  expect outline(german_review("1890", "bo", [sold, dated] + pulls))
    .has("research conflict 1960-01-01 to 1969-12-31")
}

test "an undated account of a gift doesn't widen a conflict between owners" {
  given = passed(:gift, "ann", "bo", "1968")
  placed = Account { ..given, date: date("unknown"), country: "Germany" }
  bought: List<Account> = [sale("artist", "cy", "1912"), sale("cy", "ann", "1950")]
  report = german_review("1905", "ann", bought + each([given, placed], [placed, given]))
  expect outline(report)
    == ["research ownership 1968-01-01 to 2026-11-02", "research conflict 1968-01-01 to 2026-11-02"]
  for records in [report.ownership, report.findings[1].gap.records] {
    for account in [given, placed] {
      expect records.any(record => {
        record.account == account
          and record.sources.map(source => source.citation) == ["The deed of gift"]
      })
    }
  }
}

test "an undated second account doesn't widen a clash that its event pulls on" {
  listed = owned("bo", "1961")
  undated = Account { ..listed, date: date("unknown") }
  bought: List<Account> = [sale("artist", "cy", "1912"), sale("cy", "ann", "1950")]
  clash = [sale("ann", "bo", "1960s"), listed] + lent("ann", "museum", "1968", "1968")
  second = each(undated, citing(undated, [:testimony]))
  expect outline(german_review("1905", "bo", bought + clash + [second]))
    == outline(german_review("1905", "bo", bought + clash))
}

test "an undated second account doesn't widen a conflict with a stay" {
  dated = owned("artist", "1960")
  placed = Account { ..dated, date: date("unknown"), country: "France" }
  expect outline(german_review("1905", "artist", [stay("Germany", "1950", "1970"), dated, placed]))
    .has("research conflict 1960-01-01 to 1960-12-31")
}

test "an account that contradicts a stay by itself gives the conflict all its own days" {
  dated = owned("artist", "1960")
  placed = Account { ..dated, date: date("1955..1965"), country: "France" }
  expect outline(german_review("1905", "artist", [stay("Germany", "1950", "1970"), dated, placed]))
    .has("research conflict 1955-01-01 to 1965-12-31")
}
