// A catalogue tells of a loan, and a receipt of its return. ann had the work from 1912 to 1965.
import ../dossier { Account }
import ../evidence { EventKind }
import ../reviews { outline_in_any_order }
import ../samples { auction, catalogued, citing, date, held, lent, numbered, passed, sale }

fn until_the_sale(accounts: List<Account>) -> List<Text> {
  outline_in_any_order("bo", [sale("artist", "ann", "1912"), sale("ann", "bo", "1965")] + accounts)
}

fn loan(when: Str) -> Account { catalogued(passed(:loan, "ann", "museum", when)) }

fn receipt(when: Str = "1922-09-01") -> Account {
  citing(passed(:returned, "museum", "ann", when), [:receipt])
}

const ended: List<Text> = ["research custody 1912-01-01 to 1922-09-01"]

fn expect_to_run_on(accounts: List<Account>) {
  worst = until_the_sale(accounts)[0]
  expect worst.starts_with("escalate custody ") and worst.ends_with(" to 1965-12-31")
}

test "a receipt ends a loan that its date lets come first" {
  kind = each(EventKind.loan, EventKind.deposit, EventKind.consignment)
  told = Account { ..loan(each("1922", "1920s", "unknown", "1922-09-01")), kind }
  expect until_the_sale([told, receipt()]) == ended
}

test "a receipt of 1938 leaves the loan in the war" {
  expect until_the_sale([loan("1922"), receipt("1938")])
    == ["escalate custody 1912-01-01 to 1938-12-31"]
}

test "two receipts end two loans" {
  expect until_the_sale([loan("1922"), receipt(), loan("1926"), receipt("1926-09-01")])
    == ["research custody 1912-01-01 to 1922-09-01", "research custody 1922-09-01 to 1926-09-01"]
}

test "each loan is over by the first receipt that has to end it" {
  later = [held("ann", "1946"), loan("1950"), receipt("1950-09-01")]
  expect until_the_sale([loan("1922"), receipt()] + later)
    == ended + ["research custody 1946-01-01 to 1950-09-01"]
}

test "a receipt doesn't end a later loan" {
  expect_to_run_on([loan(each("1923", "1922-09-02")), receipt()])
}

test "a return that's from someone else or from nobody, or isn't documented, doesn't end a loan" {
  expect_to_run_on([
    loan("1922"),
    each(
      Account { ..receipt(), from: "cy" },
      Account { ..receipt(), from: none },
      citing(receipt(), [:letter]),
    ),
  ])
}

test "a disputed receipt doesn't end a loan" {
  expect_to_run_on([loan("1922"), receipt(), Account { ..receipt(), date: date("1922-10-01") }])
}

test "with one receipt for two loans, either could be left over" {
  expect_to_run_on(numbered([loan("1920s"), loan(each("1920s", "1921")), receipt()]))
}

test "a return ends its own documented handover, and not a catalogue's loan" {
  out = passed(:loan, "ann", "museum", "1921")
  papers: List<Account> = match each(0..4) {
    0 => [out]
    1 => [Account { ..out, from: none }]
    2 => [Account { ..out, to: none }]
    else => [passed(:loan, "ann", "di", "1921"), passed(:loan, "di", "museum", "1921")]
  }

  expect_to_run_on([loan("1920s"), receipt()] + papers)
}

test "a handover that has its own end, or was surely over, isn't the return's" {
  earlier: List<Account> = each(lent("ann", "museum", "1915", "1915"), [
    passed(:loan, "ann", "museum", "1915"),
    held("ann", "1918"),
  ])

  expect until_the_sale([loan("1922"), receipt()] + earlier)
    == until_the_sale([receipt()] + earlier)
}

test "a receipt doesn't belong to an earlier owner's consignment to the same house" {
  expect outline_in_any_order("ann", [
    passed(:consignment, "artist", "dealer", "1912"),
    auction("artist", "ann", "1912"),
    catalogued(passed(:consignment, "ann", "dealer", "1922")),
    passed(:returned, "dealer", "ann", "1922-09-01"),
  ]) == ended
}

test "several accounts of one event are one loan" {
  again = citing(each(loan("1920s"), Account { ..loan("1920s"), to: none }), [:letter])
  expect until_the_sale([loan("1920s"), again, receipt()]) == ended
}

test "a sighting or hearsay that follows on from a loan stays before its receipt" {
  told =
    each(held("museum", "1922-05"), catalogued(held("museum", "1922")), catalogued(receipt("1922")))

  expect until_the_sale([loan("1922"), told, receipt()]).all(gap => gap.starts_with("research "))
}

test "a receipt ends a disputed loan, but only as far as its accounts fit the return" {
  agreed = passed(:loan, "ann", "museum", "1922")
  expect until_the_sale([agreed, Account { ..agreed, kind: :deposit }, receipt()])
    == ["research conflict 1922-01-01 to 1922-12-31"] + ended

  rival = each(Account { ..agreed, to: "di" }, Account { ..agreed, date: date("1923") })
  expect_to_run_on([agreed, rival, receipt()])
}

test "a receipt that's dated just by its year ends a loan of that year, or an undated one" {
  expect until_the_sale([loan("1922-10"), receipt("1922")])
    == ["research custody 1912-01-01 to 1922-12-31"]
  expect until_the_sale([loan("unknown"), receipt("1950")])
    == ["escalate custody 1912-01-01 to 1950-12-31"]
}

// README.md has this as a known limit.
test "a receipt doesn't shorten a gap that the papers alone leave open, until they're dated closely" {
  bought = sale("artist", "ann", "1912")
  papers = [bought, receipt("c. 1927"), sale("ann", "bo", "1920s")]
  expect outline_in_any_order("bo", papers + [loan("1924")])
    == ["escalate custody 1912-01-01 to 2026-11-02"]
  expect outline_in_any_order("bo", papers)
    == ["escalate custody 1922-01-01 to 2026-11-02", "research custody 1912-01-01 to 1932-12-31"]

  dated = [bought, loan("1924"), receipt("1927"), sale("ann", "bo", "1929")]
  expect outline_in_any_order("bo", dated) == ["research custody 1912-01-01 to 1927-12-31"]
}
