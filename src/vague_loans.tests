// Hearsay of a loan whose dates let it begin at more than one point in the documented history.
import ./dossier { Account }
import ./evidence { EventKind }
import ./reviews { german_review, outline, outline_in_any_order }
import ./samples { auction, catalogued, held, lent, numbered, owned, passed, sale }

fn exhibited(lender: Str, from: Str, until: Str = "unknown") -> List<Account> {
  lent(lender, "museum", from, until).map(catalogued)
}

// ann bought the work in 1912, and lent it to cy from 1924 to 1925.
fn early_papers() -> List<Account> {
  [sale("artist", "ann", "1912")] + lent("ann", "cy", "1924", "1925")
}

fn sold_in(year: Str, accounts: List<Account>) -> List<Text> {
  outline_in_any_order("bo", early_papers() + accounts + [sale("ann", "bo", year)])
}

const until_the_sale: List<Text> = ["escalate custody 1912-01-01 to 1965-12-31"]

test "a loan that could have begun after a documented one runs on until the next paper" {
  kind = each(EventKind.loan, EventKind.deposit, EventKind.consignment)
  told = [
    passed(kind, "ann", "museum", each("1920s", "before 1930", "c. 1925")),
    passed(:returned, "museum", "ann", "unknown"),
  ]
  expect sold_in("1965", told.map(catalogued)) == until_the_sale
}

test "hearsay of a return doesn't end a catalogue's loan, however it's dated" {
  back = each("before 1950", "after 1921", "1920s", "1922")
  expect sold_in("1965", exhibited("ann", "1920s", back)) == until_the_sale
}

test "other hearsay, or the lender's inventory, doesn't end a catalogue's loan" {
  more: List<Account> = match each(0..3) {
    0 => [catalogued(held("museum", "before 1938"))]
    1 => lent("ann", "di", "1921", "1921").map(catalogued)
    else => [owned("ann", "1931")]
  }

  expect sold_in("1965", exhibited("ann", "1920s") + more) == until_the_sale
}

test "the next owner's inventory doesn't end a catalogue's loan" {
  accounts = [sale("artist", "ann", "1912"), owned("ed", "1931"), sale("ed", "bo", "1965")]
  expect outline_in_any_order("bo", accounts + exhibited("ann", "1928", "1929"))
    == until_the_sale + ["research ownership 1912-01-01 to 1931-12-31"]
}

test "a documented loan, sighting or sale ends a catalogue's loan" {
  told = exhibited("ann", "1920s")
  expect sold_in("1965", told + lent("ann", "di", "1937", "1941"))
    == ["escalate custody 1912-01-01 to 1937-12-31"]

  until_1931: List<Text> = ["research custody 1912-01-01 to 1931-12-31"]
  expect sold_in("1965", told + lent("ann", "di", "1931", "1932")) == until_1931
  expect sold_in("1965", told + [held("ann", "1931")]) == until_1931
  expect sold_in("1931", told) == until_1931
}

test "a loan that had to begin before the documented one is over by then" {
  expect sold_in("1965", exhibited("ann", each("1921", "1910s")))
    == ["research custody 1912-01-01 to 1924-12-31"]

  papers = [sale("artist", "ann", "1912")] + lent("ann", "cy", "1928", "1972")
  expect outline_in_any_order("ann", papers + exhibited("ann", "1920s"))
    == ["research custody 1912-01-01 to 1928-12-31"]
}

test "a loan that runs on still stays within its lender's time" {
  papers = [sale("artist", "ed", "1912"), sale("ed", "ann", "1950"), sale("ann", "bo", "1990")]
  accounts = papers + lent("ann", "cy", "1964", "1965") + exhibited("ann", each("1960s", "unknown"))
  expect outline_in_any_order("bo", accounts) == ["research custody 1950-01-01 to 1990-12-31"]
}

test "a stranger's loan runs on from any point that its dates allow" {
  expect sold_in("1965", exhibited("ed", "1920s", "1922")) == until_the_sale
}

test "a loan that could be the second half of a documented one runs on until that one's return" {
  papers = [sale("artist", "ann", "1912")] + lent("ann", "museum", "1924", "1972")
  expect outline_in_any_order("ann", papers + exhibited("ann", "before 1929", "1915"))
    == ["escalate custody 1912-01-01 to 1972-12-31"]
}

// ann had the work twice. Either time could have begun with the sale of 1950.
fn bought_twice() -> List<Account> {
  [
    sale("artist", "ed", "1912"),
    sale("ed", "ann", "unknown"),
    auction("ann", "ed", "unknown"),
    sale("ed", "ann", "1950"),
  ]
}

fn consigned(when: Str) -> Account { catalogued(passed(:consignment, "ann", "dealer", when)) }

test "a lender could have had the work at a time that the report doesn't show" {
  expect outline_in_any_order("ann", bought_twice() + [consigned("1935..1955")])
    == ["escalate custody 1935-01-01 to 2026-11-02"]
  expect outline_in_any_order("ann", bought_twice() + [consigned("1952")])
    == ["research custody 1950-01-01 to 2026-11-02"]
}

test "a lender couldn't have had the work in an order that the inventories rule out" {
  listed: List<Account> = each([owned("ed", "1970")], [owned("ann", "1920"), owned("ed", "1925")])
  expect outline_in_any_order("ann", bought_twice() + listed + [consigned("1935..1955")])
    == ["research custody 1950-01-01 to 2026-11-02"]
}

test "a borrower whose documented loan is undated could have lent it on at any such time" {
  papers = [held("ann", "1930")] + lent("ann", "di", "unknown", "unknown")
  expect sold_in("1965", papers + exhibited("di", "unknown")) == until_the_sale
}

test "a loan doesn't run on through the time of a buyer whose purchase is vaguely dated" {
  papers = [
    sale("artist", "ann", "1912"),
    passed(:consignment, "ann", "dealer", "1920"),
    auction("ann", "bo", "1920..1950"),
  ]
  expect outline_in_any_order("bo", papers + exhibited("ann", "1915..1925"))
    == ["research custody 1912-01-01 to 1925-12-31"]
}

test "a loan doesn't run on through an order in which its lender buys the work back before selling it" {
  papers = [
    sale("artist", "ed", "1912"),
    sale("ed", "ann", "1923"),
    sale("ann", "ed", "1920s"),
    sale("ed", "ann", "1950"),
  ]
  expect outline_in_any_order("ann", papers + exhibited("ann", "1924"))
    == ["research custody 1923-01-01 to 1929-12-31"]
}

test "with too many orders to try, the gap has the loan's own days and runs on to a later paper" {
  shuttled = List.filled(20, lent("bo", "di", "after 1970", "after 1970")).flat_map(pair => pair)
  papers = [sale("artist", "ed", "1912"), sale("ed", "ann", "1950"), sale("ann", "bo", "1965")]
  accounts = numbered(papers + shuttled + exhibited("ann", "1940..1955"))
  expect outline(german_review("1905", "bo", accounts))
    == ["escalate custody 1940-01-01 to 1965-12-31"]
}

test "a consignment that joins up with the papers could still have begun earlier" {
  papers = [
    sale("artist", "ann", "1912"),
    held("ann", "1946"),
    held("dealer", "1949"),
    auction("ann", "bo", "1950"),
  ]
  expect outline_in_any_order("bo", papers + [consigned("after 1935")])
    == ["escalate custody 1935-01-01 to 1950-12-31"]
}

test "a lender could have had the work back by hearsay" {
  papers = [
    sale("artist", "ann", "1912"),
    held("museum", "1930"),
    passed(:returned, "museum", "ann", "1950"),
  ]
  told = exhibited("ann", "1926") + [catalogued(passed(:loan, "ann", "museum", "1925..1955"))]
  expect outline_in_any_order("ann", papers + told)
    == ["escalate custody 1925-01-01 to 2026-11-02", "research custody 1912-01-01 to 1930-12-31"]
}

test "hearsay of a loan runs on even if its accounts conflict" {
  told = ["museum", "di"].flat_map(borrower => [
    Account { ..passed(:loan, "ann", borrower, "1920s"), event: "out" },
    Account { ..passed(:returned, borrower, "ann", "1920s"), event: "back" },
  ])
  expect sold_in("1965", told.map(catalogued))
    == until_the_sale + List.filled(2, Text("research conflict 1920-01-01 to 1929-12-31"))
}

// Two agreements differ on the borrower, and so do two registers of the return.
fn disputed_loan(when: Str) -> List<Account> {
  ["museum", "di"].flat_map(borrower => [
    Account { ..passed(:loan, "ann", borrower, when), event: "out" },
    Account { ..passed(:returned, borrower, "ann", when), event: "back" },
  ])
}

test "a disputed loan with good sources runs on until the next paper" {
  conflicts = List.filled(2, Text("research conflict 1920-01-01 to 1929-12-31"))
  expect sold_in("1965", disputed_loan("1920s")) == until_the_sale + conflicts
  expect sold_in("1965", disputed_loan("1920s") + [held("ann", "1931")])
    == conflicts + ["research custody 1912-01-01 to 1931-12-31"]
}

test "a disputed loan that had to begin before the documented one is over by then" {
  expect sold_in("1965", disputed_loan("1921"))
    == List.filled(2, Text("research conflict 1921-01-01 to 1921-12-31"))
      + ["research custody 1912-01-01 to 1924-12-31"]
}

test "a disputed return ends nothing" {
  out = [EventKind.loan, :consignment].map(kind => Account {
    ..passed(kind, "ann", "museum", "1920s"),
    event: "out",
  })

  back = ["1921", "1922"].map(when => Account {
    ..passed(:returned, "museum", "ann", when),
    event: "back",
  })

  expect outline_in_any_order(
    "ann",
    [sale("artist", "ann", "1912"), held("ann", "1925")] + out + back,
  )
    == [
      "escalate custody 1912-01-01 to 2026-11-02",
      "research conflict 1920-01-01 to 1929-12-31",
      "research conflict 1921-01-01 to 1922-12-31",
    ]
}
