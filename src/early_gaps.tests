// Reviews of a work that was made in 1650, and comes into the record long afterwards.
import ./dossier { Account }
import ./evidence { EventKind }
import ./reviews { german_review, old_master_review, outline }
import ./samples { auction, citing, held, lent, owned, passed, sale }

test "a work that's first known from an inventory can be auctioned or lent" {
  (seller, later) = each(
    ("bo", [passed(:consignment, "ann", "dealer", "1990"), auction("ann", "bo", "1990-06-12")]),
    ("ann", [passed(:loan, "ann", "di", "1990"), passed(:returned, "di", "ann", "1990")]),
  )
  report = old_master_review(seller, [owned("ann", "1890")] + later)
  expect outline(report) == ["proceed ownership 1650-01-01 to 1890-12-31"]
  expect report.recommendation == :proceed
}

test "an inventory doesn't end an earlier owner's loan" {
  earlier = [sale("bo", "cy", "1870"), passed(:loan, "cy", "museum", "1880")]

  // Nor does it with the help of a sighting there, or of hearsay.
  other = each(
    List<Account>(),
    [held("museum", "1880")],
    [citing(passed(:returned, "museum", "cy", "1885"), [:testimony])],
    [citing(sale("cy", "ann", "1885"), [:testimony])],
  )
  report = old_master_review(
    "ann",
    earlier + other + [owned("ann", "1890")] + lent("ann", "di", "1990", "1990"),
  )
  expect outline(report)[0] == "escalate custody 1880-01-01 to 1990-12-31"
  expect report.recommendation == :escalate
}

test "hearsay can leave the work with a custodian, whom an inventory doesn't take it from" {
  left = each(
    passed(:loan, "cy", "museum", "1880"),
    passed(:consignment, "cy", "dealer", "1880"),
    passed(:deposit, "cy", "museum", "1880"),
    held("museum", "1880"),
  )
  accounts = [sale("bo", "cy", "1870"), citing(left, [:testimony]), owned("ann", "1890")]
  report = old_master_review("ann", accounts)
  expect outline(report)[0] == "escalate custody 1870-01-01 to 2026-11-02"
  expect report.recommendation == :escalate
}

test "an inventory doesn't date the return of an earlier owner's loan" {
  accounts = lent("artist", "museum", "1911", "1920..1950") + [owned("ann", "1926")]
  expect outline(german_review("1905", "ann", accounts))
    == ["escalate custody 1920-01-01 to 2026-11-02", "research ownership 1905-01-01 to 1926-12-31"]
}

test "an inventory ends a gap in custody if a loan was surely back by its last possible day" {
  (returned, action) = each(("1881..1890-12-31", "proceed"), ("1881..1891-01-01", "escalate"))
  earlier = [sale("bo", "cy", "1870")] + lent("cy", "museum", "1880", returned)
  later = [owned("ann", "1885..1890")] + lent("ann", "di", "1990", "1990")
  expect old_master_review("ann", earlier + later).recommendation.name == action
}

test "a vague return to an earlier owner is escalated just if one of its years would be" {
  kind = each(EventKind.loan, EventKind.consignment, EventKind.deposit)
  (when, worst) = each(
    ("1881..1889", "1889"),
    ("1881..1890", "1890"),
    ("1881..1891", "1891"),
    ("before 1950", "1940"),
    ("unknown", "1940"),
  )
  others = each(
    List<Account>(),
    [held("cy", "1875")],
    [held("museum", "1880")],
    [citing(held("cy", "1885"), [:testimony])],
    lent("cy", "di", "1875", "1876"),
    lent("ann", "di", "1990", "1990"),
  )
  entrusted = passed(kind, "cy", "museum", each("1880", "before 1880"))
  accounts = [sale("bo", "cy", "1870"), entrusted, owned("ann", "1890")] + others
  vague = old_master_review("ann", accounts + [passed(:returned, "museum", "cy", when)])
  exact = old_master_review("ann", accounts + [passed(:returned, "museum", "cy", worst)])
  expect vague.recommendation == exact.recommendation
}

test "hearsay doesn't show that a vague return was before an inventory" {
  loan = [sale("bo", "cy", "1870")] + lent("cy", "museum", "1911", "1920..1950")
  rumour = each(
    sale("cy", "ann", "1925"),
    passed(:gift, "cy", "di", "1925"),
    held("cy", "1925"),
    passed(:loan, "cy", "di", "1925"),
  )
  report = old_master_review("ann", loan + [citing(rumour, [:testimony]), owned("ann", "1926")])
  expect outline(report)[0] == "escalate custody 1920-01-01 to 2026-11-02"
}

test "a lender's later papers show that an undated return was before the inventory" {
  later = each(lent("cy", "di", "1885", "1886"), [held("cy", "1885")], [sale("cy", "di", "1885")])
  accounts = [sale("bo", "cy", "1870"), owned("ann", "1890")] + later
  expect old_master_review("ann", accounts + lent("cy", "museum", "1880", "unknown")).recommendation
    == :proceed
}

test "an unproved inventory doesn't show who had the work" {
  accounts = [citing(owned("ann", "1890"), [:testimony])] + lent("ann", "di", "1990", "1990")
  expect outline(old_master_review("ann", accounts))
    .has("escalate custody 1650-01-01 to 1990-12-31")
}

// How an owner comes into the record, with no account of how the last one parted with the work.
type Arrival = inventory | purchase | purchase_from_nobody_known
type Handover = loan | consignment

fn arrival_of(owner: Str, arrival: Arrival, when: Str) -> Account {
  match arrival {
    :inventory => owned(owner, when)
    :purchase => sale("di", owner, when)
    :purchase_from_nobody_known => Account { ..sale("di", owner, when), from: none }
  }
}

test "whatever an owner does later, it doesn't lengthen the gap that they ended" {
  earlier = each(
    List<Account>(),
    [owned("cy", "1800")],
    [owned("cy", "1800"), held("cy", "1810")] + lent("cy", "museum", "1820", "1830"),
    [citing(sale("artist", "ann", "1880"), [:testimony])],
    [citing(owned("cy", "1800"), [:testimony])] + lent("cy", "museum", "1820", "1830"),
    [citing(held("ann", "1880"), [:testimony])],
  )
  arrival = arrival_of("ann", each(Arrival.all), each("1890", "c. 1890", "1880..1899"))
  when = each("1990", "1890", "1890..1990", "after 1890")
  (seller, later): (Str, List<Account>) = match each(Handover.all) {
    :loan => ("ann", lent("ann", "museum", when, when))
    :consignment =>
      ("bo", [passed(:consignment, "ann", "dealer", when), auction("ann", "bo", "1990")])
  }

  report = old_master_review(seller, later + [arrival] + earlier)
  ends = report.findings.filter(each => each.gap.kind == :ownership).map(each => each.gap.span.last)
  expect report.findings.all(each => ends.any(end => each.gap.span.last <= end))
  expect report.recommendation == :proceed
}

test "whoever is said to own the work, a custodian keeps it until it's handed on" {
  entrusted = passed(
    each(EventKind.loan, EventKind.consignment, EventKind.deposit),
    "cy",
    "museum",
    each("1880", "1880..1895"),
  )
  owners = each(List<Account>(), [owned("di", "1885")]) + [owned("ann", "1890")]
  accounts = [sale("bo", "cy", "1870"), entrusted] + owners + lent("ann", "dealer", "1990", "1990")
  expect outline(old_master_review("ann", accounts))[0]
    == "escalate custody 1880-01-01 to 1990-12-31"
}

test "an owner could have lent the work before their inventory, but not before their gap" {
  accounts = [sale("artist", "cy", "1660"), owned("cy", "1942"), owned("ann", "1950")]
  (when, start) = each(("after 1944", "1944"), ("unknown", "1942"), ("1960", "1960"))
  gaps = outline(old_master_review("ann", accounts[..] + [passed(:loan, "ann", "museum", when)]))
  expect gaps.count(gap => gap.ends_with(" custody {start}-01-01 to 2026-11-02")) == 1
}

test "a vague restitution doesn't pass for how an early owner first got the work" {
  (when, end) = each(("unknown", "2026-11-02"), ("before 1950", "1950-12-31"))
  report = old_master_review("ann", [owned("ann", "1890"), passed(:restitution, "bo", "ann", when)])
  expect outline(report) == ["escalate ownership 1650-01-01 to {end}"]
}

test "a restitution that's dated before the inventory ends an early gap" {
  report =
    old_master_review("ann", [owned("ann", "1890"), passed(:restitution, "bo", "ann", "1815")])
  expect outline(report) == ["proceed ownership 1650-01-01 to 1815-12-31"]
}

test "an owner who's first known from a restitution could have lent the work before it" {
  accounts = [
    passed(:loan, "ann", "museum", "after 1929"),
    passed(:restitution, "bo", "ann", "1951"),
  ]
  expect outline(old_master_review("ann", accounts))
    .has("escalate custody 1929-01-01 to 2026-11-02")
}

// The holders' trail puts the undated sale first, as its buyer already has the work.
test "a buy-back that joins up for the owners leaves no gap in custody" {
  accounts = [owned("bo", "1660"), sale("bo", "ann", "1670"), sale("ann", "artist", "unknown")]
  expect outline(old_master_review("artist", accounts))
    == ["proceed ownership 1650-01-01 to 1660-12-31"]
}
