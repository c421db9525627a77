// Reviews of a work that was made in 1650, and comes into the record long afterwards.
import ./dossier { Account }
import ./provenance { Report }
import ./samples { auction, citing, german_review, held, lent, outline, owned, passed, sale }

fn report_of(seller: Str, accounts: List<Account>) -> Report {
  german_review("1650", seller, accounts)
}

test "a work that's first known from an inventory can be auctioned or lent" {
  (seller, later) = each(
    ("bo", [passed(:consignment, "ann", "dealer", "1990"), auction("ann", "bo", "1990-06-12")]),
    ("ann", [passed(:loan, "ann", "di", "1990"), passed(:returned, "di", "ann", "1990")]),
  )
  report = report_of(seller, [owned("ann", "1890")] + later)
  expect outline(report) == ["proceed ownership 1650-01-01 to 1890-12-31"]
  expect report.recommendation == :proceed
}

test "an inventory doesn't end an earlier owner's loan" {
  earlier = [sale("bo", "cy", "1870"), passed(:loan, "cy", "museum", "1880")]

  // Nor does it with the help of a sighting there, or of hearsay.
  other = each(
    List<Account>(),
    [held("museum", "1880")],
    [citing(passed(:returned, "museum", "cy", "1885"), [:testimony])],
    [citing(sale("cy", "ann", "1885"), [:testimony])],
  )
  report =
    report_of("ann", earlier + other + [owned("ann", "1890")] + lent("ann", "di", "1990", "1990"))
  expect outline(report)[0] == "escalate custody 1880-01-01 to 1990-12-31"
  expect report.recommendation == :escalate
}

test "an unproved inventory doesn't show who had the work" {
  accounts = [citing(owned("ann", "1890"), [:testimony])] + lent("ann", "di", "1990", "1990")
  expect outline(report_of("ann", accounts)).has("escalate custody 1650-01-01 to 1990-12-31")
}
