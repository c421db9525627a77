// Reviews of a work that was made in 1905, and has a gap in ownership that begins after the war.
import ./dossier { Account }
import ./evidence { EventKind }
import ./provenance { Report }
import ./reviews { german_review, outline }
import ./samples { auction, citing, held, lent, owned, passed, sale }

// cy bought it in 1912, and has an inventory of 1950.
fn review_after_inventory(seller: Str, accounts: List<Account>) -> Report {
  german_review("1905", seller, [sale("artist", "cy", "1912"), owned("cy", "1950")] + accounts)
}

fn auctioned(consigned: Str = "1990") -> List<Account> {
  [passed(:consignment, "ann", "dealer", consigned), auction("ann", "bo", "1990-06-12")]
}

test "an auction or a loan doesn't pull a postwar gap back into the war" {
  expect outline(review_after_inventory("bo", auctioned()))
    == ["research ownership 1950-01-01 to 1990-06-12", "research custody 1950-01-01 to 1990-06-12"]
  expect outline(review_after_inventory("ann", lent("ann", "museum", "1990", "1990")))
    == ["research ownership 1950-01-01 to 2026-11-02", "research custody 1950-01-01 to 1990-12-31"]
}

test "an inventory doesn't end its owner's loan, or date a vague consignment" {
  expect outline(
    review_after_inventory("bo", auctioned() + [passed(:loan, "cy", "museum", "1930")])
  )[0] == "escalate custody 1930-01-01 to 1990-06-12"
  expect outline(review_after_inventory("bo", auctioned("1935..1990")))[0]
    == "escalate custody 1912-01-01 to 1990-06-12"
}

fn rumoured(account: Account) -> Account { citing(account, [:testimony]) }

// Returns one way in which ann comes into the record in 1990, with who offers the work in the end.
fn each_sequel() -> (Text, List<Account>) {
  match each(0..7) {
    0 => ("bo", auctioned())
    1 => ("bo", [rumoured(auctioned()[0]), auctioned()[1]])
    2 => ("di", auctioned() + [passed(:inheritance, "bo", "di", "unknown"), owned("di", "unknown")])
    3 => ("ann", lent("ann", "museum", "1990", "1990"))
    4 => ("ann", [passed(:deposit, "ann", "museum", "c. 1990")])
    5 => ("bo", auctioned() + [Account { ..passed(:returned, "di", "bo", "2000"), to: none }])
    else => ("bo", [held("ann", "1989"), sale("ann", "bo", "1990")])
  }
}

test "whatever the next owner does, no finding starts before the inventory that begins their gap" {
  bought = sale("artist", "cy", "1912")
  earlier: List<Account> = match each(0..12) {
    0 => [bought]
    1 => [sale("artist", "ed", "unknown"), sale("ed", "cy", "before 1960")]
    2 => [passed(:consignment, "artist", "dealer", "1912"), auction("artist", "cy", "1912")]
    3 => [bought] + lent("cy", "museum", "1930", "1930") + [rumoured(held("museum", "1930"))]
    4 => [bought] + lent("cy", "museum", "1930s", "c. 1938")
    5 => [bought, held("cy", "1920"), rumoured(held("cy", "1925"))]
    6 => [bought, owned("cy", "1920"), owned("cy", "unknown")]
    7 => [rumoured(sale("artist", "cy", "1660")), owned("cy", "1890")]
    8 => [sale("artist", "cy", "1660"), passed(:returned, "museum", "cy", "before 1890")]
    9 => [bought, rumoured(owned("cy", "1950-01-01"))]
    10 => [rumoured(sale("artist", "cy", "1880..1950")), owned("cy", "1890")]
    else => [sale("ed", "cy", "1890")]
  }

  (seller, later) = each_sequel()
  inventory = owned("cy", each("1950", "1950-01-01", "1950s"))
  report = german_review("1650", seller, later + [inventory] + earlier)
  expect report.recommendation == :research
  expect report.findings.all(each => each.action == :proceed or "{each.gap.span}" >= "1950")
}

test "an offer through an agent doesn't pull a gap back before the inventory that begins it" {
  accounts: List<Account> = [sale("artist", "cy", "1912"), owned("cy", "1950")]
  expect outline(german_review("1905", "ann", accounts, via: "dealer"))
    == ["research ownership 1950-01-01 to 2026-11-02", "research custody 1950-01-01 to 2026-11-02"]
}

fn custody_gaps(report: Report) -> List<Text> {
  outline(report).filter(gap => gap.contains(" custody "))
}

test "if the work could be with someone else, the inventory changes no gap in custody" {
  out = passed(each(EventKind.loan, EventKind.consignment), "cy", "museum", "1930")
  back = passed(:returned, "museum", "cy", "1935")
  elsewhere: List<Account> = match each(0..17) {
    0 => [out]
    1 => [rumoured(out)]
    2 => [out, rumoured(back)]
    3 => [rumoured(out), rumoured(back)]
    4 => [out, rumoured(held("cy", "1935"))]
    5 => [out, passed(:returned, "museum", "cy", each("1935..1950", "after 1935", "1955"))]
    6 => [out, passed(:loan, "cy", "museum", "1931..1940"), back]
    7 => [out, back] + lent("cy", "di", "unknown", "unknown")
    8 => [held("museum", each("1930", "1950", "1950..1960", "unknown"))]
    9 => [rumoured(held("museum", each("1930", "1950-12-31..1960", "unknown")))]
    10 => [passed(:returned, "museum", "cy", "1955")]
    11 => [
      rumoured(passed(:loan, "cy", "museum", "1952")),
      passed(:returned, "museum", "cy", "1955"),
    ]
    12 => [held("di", "1952"), passed(:restitution, "di", "cy", "1955")]
    13 => [out, held("di", "1932..1938"), held("cy", "1935..1940")]
    14 => [out, held("di", "1933"), passed(:loan, "cy", "museum", "1931..1940"), back]
    15 => [held("museum", "1908"), held("di", "1911..1912-06")]
    else => [out, back, rumoured(held("museum", "1940"))]
  }

  (seller, later) = each_sequel()
  without = german_review("1905", seller, [sale("artist", "cy", "1912")] + elsewhere + later)
  expect custody_gaps(review_after_inventory(seller, elsewhere + later)) == custody_gaps(without)
}

test "an inventory changes no gap in custody if the work could still have been with an earlier owner" {
  earlier: List<Account> = match each(0..4) {
    0 => [passed(:restitution, "artist", "cy", each("unknown", "1940..1950")), owned("cy", "1947")]
    1 => [rumoured(passed(:restitution, "artist", "cy", "1940..1950")), owned("cy", "1947")]
    2 => [rumoured(sale("ed", "di", "1940..1950")), owned("cy", "1947")]
    else => [sale("artist", "ed", "unknown"), sale("di", "cy", "1912")]
  }

  expect custody_gaps(german_review("1905", "bo", earlier + [owned("cy", "1950")] + auctioned()))
    == custody_gaps(german_review("1905", "bo", earlier + auctioned()))
}

test "an inventory that's unproved, or has a rival owner, doesn't shorten a gap in custody" {
  bought = sale("artist", "cy", "1912")
  others: List<Account> = match each(0..2) {
    0 => [rumoured(owned("cy", "1950"))]
    else => [owned("cy", "1950"), rumoured(owned("di", "1950..1960"))]
  }

  expect outline(german_review("1905", "bo", [bought] + others + auctioned()))
    .has("escalate custody 1912-01-01 to 1990-06-12")
}

test "an inventory doesn't hide a clash over the sale before it" {
  accounts = [sale("artist", "ed", "1912"), sale("ed", "cy", "1950s"), owned("cy", "1951")]
  report = german_review("1905", "bo", accounts + lent("ed", "museum", "1958", "1958"))
  expect outline(report).has("research conflict 1950-01-01 to 1959-12-31")
}
