// Reviews of histories whose dates leave the order of events open, under the example policy.
import ./dossier { Account }
import ./evidence { EventKind }
import ./reviews { german_review, outline, review_from_1912 }
import ./samples { auction, citing, crossing, held, lent, numbered, owned, passed, sale }

test "a later loan doesn't move an unreturned one out of the war" {
  unreturned = passed(:loan, "ann", "museum", "1940s")
  expect review_from_1912("ann", [unreturned]).recommendation == :escalate

  report = review_from_1912("ann", [unreturned] + lent("ann", "di", "1947", "1948"))
  expect report.recommendation == :escalate
  expect outline(report) == ["escalate custody 1940-01-01 to 2026-11-02"]
  expect report.findings[0].concerns.has("Nazi Germany")
}

test "a later trip doesn't move a crossing with no way back out of the war" {
  report = review_from_1912("ann", [
    crossing("Germany", "France", "1935..1955"),
    crossing("Germany", "Switzerland", "1950"),
    crossing("Switzerland", "Germany", "1951"),
  ])
  expect report.recommendation == :escalate
  expect outline(report) == ["escalate border 1935-01-01 to 2026-11-02"]
}

test "a return with no loan could have come before another loan" {
  unlent = passed(:returned, "museum", "ann", "1935..1955")
  report = review_from_1912("ann", [unlent] + lent("ann", each("di", "museum"), "1947", "1948"))
  expect report.recommendation == :escalate
  expect outline(report) == ["escalate custody 1912-01-01 to 1955-12-31"]
}

test "a buyer had nothing to lend before the sale" {
  report =
    review_from_1912("bo", [sale("ann", "bo", "1950"), passed(:loan, "bo", "museum", "1940..1960")])
  expect report.recommendation == :research
  expect outline(report) == ["research custody 1950-01-01 to 2026-11-02"]
}

test "an owner had nothing to lend while the work was out on another loan" {
  accounts = [passed(:loan, "ann", "museum", "1950s")] + lent("ann", "di", "1930", "1950")
  expect outline(review_from_1912("ann", accounts)) == ["research custody 1950-01-01 to 2026-11-02"]
  expect review_from_1912("ann", accounts + [passed(:loan, "ann", "cy", "1955")]).recommendation
    == :research
}

test "an unreturned loan isn't held in place by another gap, or by hearsay" {
  other =
    each(held("dealer", "1960"), citing(passed(:returned, "museum", "ann", "1949"), [:testimony]))
  accounts = [passed(:loan, "ann", "museum", "1940s"), other] + lent("ann", "di", "1947", "1948")
  expect outline(review_from_1912("ann", accounts))[0]
    .starts_with("escalate custody 1940-01-01 to ")
}

test "an owner who's first known from losing the work could have lent it before that" {
  seized = passed(:seizure, "bo", "cy", "1951")
  report = review_from_1912("bo", [
    passed(:loan, "bo", "museum", "after 1929"),
    each(seized, citing(seized, []), sale("bo", "cy", "1951")),
    sale("cy", "bo", "1951"),
  ])
  expect outline(report).has("escalate custody 1929-01-01 to 2026-11-02")
}

test "a holder or an owner who joins up with nobody could be on either side of a sale" {
  (stray, kind) =
    each((held("dealer", "1940..1960"), "custody"), (owned("cy", "1940..1960"), "ownership"))
  expect outline(review_from_1912("bo", [sale("ann", "bo", "1950"), stray]))
    .has("escalate {kind} 1912-01-01 to 1960-12-31")
}

test "a rumoured owner could be on either side of an inventory" {
  (seller, inventory, when) =
    each(("cy", owned("ann", "1950"), "1940..1960"), ("bo", owned("bo", "1915..1925"), "1920"))
  report = review_from_1912(seller, [inventory, citing(owned("di", when), [:testimony])])
  expect outline(report) == ["escalate ownership 1912-01-01 to 2026-11-02"]
}

test "hearsay that joins up at just one end widens its gap to all its days" {
  rumour = citing(passed(:gift, "cy", "bo", "1940..1965"), [:testimony])
  expect outline(review_from_1912("bo", [sale("ann", "bo", "1960"), rumour]))
    == ["escalate ownership 1940-01-01 to 2026-11-02"]
}

test "two crossings on one day could have been in either order" {
  report = review_from_1912("ann", [
    crossing("Switzerland", "Germany", "1950-06-01"),
    crossing("Germany", "France", "1950-06-01"),
  ])
  expect outline(report) == ["escalate border 1905-01-01 to 2026-11-02"]
}

test "a return with no loan could have come during another loan" {
  unlent = passed(:returned, "museum", "ann", "1935..1955")
  expect outline(review_from_1912("ann", [unlent] + lent("ann", "di", "1930", "1948")))
    == ["escalate custody 1930-01-01 to 1955-12-31"]
}

test "vague accounts that join up don't widen a later gap" {
  when = each("1940s", "unknown")
  accounts = [passed(:loan, "ann", "museum", "1947")] + lent("ann", "di", when, when)
  expect outline(review_from_1912("ann", accounts)) == ["research custody 1947-01-01 to 2026-11-02"]

  sales = [owned("ann", "1947"), sale("ann", "bo", when), sale("cy", "di", "1960")]
  expect outline(review_from_1912("di", sales)) == ["research ownership 1947-01-01 to 1960-12-31"]
}

test "either of two crossings could be the one with no way back" {
  report = review_from_1912("ann", [
    crossing("Germany", "France", "1935..1947"),
    crossing("France", "Germany", "1948"),
    crossing("Germany", "France", "1946..1950"),
  ])
  expect outline(report) == ["escalate border 1935-01-01 to 2026-11-02"]
}

test "many undated trips and sightings that join up don't widen a later gap" {
  var accounts: List<Account> = [crossing("Germany", "France", "1990")]
  for country in ["Austria", "Switzerland", "United Kingdom", "United States"] {
    accounts += [crossing("Germany", country, "unknown"), crossing(country, "Germany", "unknown")]
  }

  accounts.grow_by(40, Account { ..held("ann", "unknown"), country: "Germany" })
  expect outline(review_from_1912("ann", numbered(accounts)))
    == ["research border 1990-01-01 to 2026-11-02"]
}

test "a history with too many orders to try gets the widest gap, unless it joins up" {
  var trips = List<Account>()
  for _ in 0..30 {
    trips += [crossing("Germany", "France", "1950s"), crossing("France", "Germany", "1950s")]
  }

  expect review_from_1912("ann", numbered(trips)).findings.is_empty()
  expect outline(review_from_1912("ann", numbered(trips[1..])))
    == ["escalate border 1905-01-01 to 2026-11-02"]
}

// Tries the accounts in every order of entry.
fn expect_no_gaps(seller: Str, take accounts: List<Account>) {
  var entered = List<Account>()
  while not accounts.is_empty() { entered.push(accounts.remove(each(0..accounts.size))) }
  report = review_from_1912(seller, numbered(entered))
  expect outline(report) == []
  expect report.recommendation == :proceed
}

test "a consignment comes before its auction, however vaguely it's dated" {
  when = each("1928", "1928-06", "1928-06-12", "c. 1927", "unknown")
  expect_no_gaps("bo", [
    passed(:consignment, "ann", "dealer", when),
    auction("ann", "bo", "1928-06-12"),
  ])
}

test "a loan or a deposit comes before a gift to its holder" {
  expect_no_gaps("museum", [
    passed(each(EventKind.loan, EventKind.deposit), "ann", "museum", "c. 1925"),
    passed(:gift, "ann", "museum", "1929-02-01"),
  ])
}

test "a handover onward comes before the auction that ends it" {
  expect_no_gaps("bo", [
    passed(:consignment, "ann", "di", "1928"),
    passed(:consignment, "di", "dealer", "1928"),
    auction("ann", "bo", "1928-06-12"),
  ])
}

test "a consignment that's dated after its auction leaves two gaps" {
  report = review_from_1912("bo", [
    passed(:consignment, "ann", "dealer", "1928-06-13"),
    auction("ann", "bo", "1928-06-12"),
  ])
  expect report.recommendation == :escalate
  expect outline(report)
    == ["escalate custody 1928-06-13 to 2026-11-02", "research custody 1928-06-12 to 1928-06-13"]
}

test "two auctions at one house come in the order of their owners" {
  expect_no_gaps("cy", [
    passed(:consignment, "ann", "dealer", "1928"),
    auction("ann", "bo", "1928"),
    passed(:consignment, "bo", "dealer", "1928"),
    auction("bo", "cy", "1928-11-05"),
  ])
}

test "a loan that was returned comes before a gift to the borrower, and so does a second one" {
  accounts =
    lent("ann", "museum", "c. 1925", "c. 1926") + [passed(:gift, "ann", "museum", "1929-02-01")]
  expect_no_gaps("museum", accounts + each([], [passed(:loan, "ann", "museum", "c. 1927")]))
}

test "a loan back to the giver stays after the gift" {
  expect_no_gaps("museum", [
    passed(:loan, "ann", "museum", "c. 1925"),
    passed(:gift, "ann", "museum", "1929-02-01"),
    passed(:loan, "museum", "ann", "c. 1930"),
    passed(:returned, "ann", "museum", "1950"),
  ])
}

test "a gap on the way to an auction ends with it" {
  sold = auction("ann", "bo", "1928-06-12")
  expect outline(review_from_1912("bo", [sold, passed(:consignment, "di", "dealer", "1928")]))
    == ["research custody 1912-01-01 to 1928-06-12"]

  astray = [passed(:consignment, "ann", "dealer", "1928"), passed(:deposit, "dealer", "di", "1928")]
  expect outline(review_from_1912("bo", [sold] + astray))
    == ["research custody 1928-01-01 to 1928-06-12"]
}

test "a vague auction waits for a consignment that follows a loan" {
  expect_no_gaps(
    "bo",
    lent("ann", "museum", "unknown", "1925") + [
      held("museum", "1924"),
      passed(:consignment, "ann", "dealer", "1928"),
      auction("ann", "bo", "c. 1927"),
    ],
  )
}

test "a borrower returns the work to each owner in turn" {
  expect_no_gaps(
    "bo",
    lent("ann", "museum", "1918", "unknown") + [
      sale("ann", "bo", "1920"),
      passed(:loan, "bo", "museum", "1920"),
      passed(:returned, "museum", "bo", "1920"),
    ],
  )
}

test "a gap that's as wide as it is for too many orders says so" {
  var loans = List<Account>()
  for museum in ["museum", "dealer", "bo", "di", "ed"] {
    for _ in 0..2 { loans += lent("ann", museum, "unknown", "unknown") }
  }

  bought = [sale("artist", "cy", "1912"), sale("cy", "ann", "1950")]
  report = german_review("1905", "ann", numbered(bought + loans[..19]))
  expect outline(report) == ["escalate custody 1905-01-01 to 2026-11-02"]
  expect report.findings[0].gap.problem.ends_with(
    " There were too many orders of the accounts to try, so the gap runs from the making to the offer. Closer dates would narrow it."
  )

  // These are as wide for another reason, or narrower.
  for plain in [
    german_review("1905", "ann", []),
    german_review("1905", "ann", bought + loans[..1]),
  ] {
    expect plain.findings.size == 1 and not plain.findings[0].gap.problem.contains("too many")
  }
}

test "an undated loan waits for one that's dated" {
  seen = each(held("di", "1930"), citing(held("di", "1930"), [:testimony]))
  expect_no_gaps(
    "ann",
    lent("ann", "museum", "1922", "1926") + lent("ann", "di", "unknown", "unknown") + [seen],
  )
}

test "a later owner's auction doesn't end an earlier owner's consignment" {
  report = german_review("1940", "cy", [
    passed(:consignment, "artist", "dealer", "before 1960"),
    sale("artist", "ann", "unknown"),
    sale("ann", "bo", "before 1974"),
    passed(:consignment, "bo", "dealer", "1972"),
    auction("bo", "cy", "before 1993"),
  ])
  expect outline(report) == ["escalate custody 1940-01-01 to 2026-11-02"]
}
