// A documented handover or crossing that starts where nothing is shown to have brought the work.
import ./dossier { Account }
import ./reviews { outline_in_any_order }
import ./samples { crossing, held, lent, passed, sale }

// The artist sold the work to ann in 1912.
fn after_the_sale(accounts: List<Account>, seller: Str = "ann") -> List<Text> {
  outline_in_any_order(seller, [sale("artist", "ann", "1912")] + accounts)
}

// The museum returns the work to ann in 1952, and she lends it to di at about that time.
fn postwar() -> List<Account> {
  [passed(:returned, "museum", "ann", "1952"), passed(:loan, "ann", "di", "c. 1953")]
}

fn deposited(when: Str) -> Account { passed(:deposit, "cy", "museum", when) }

const since_the_sale: List<Text> = ["escalate custody 1912-01-01 to 2026-11-02"]

test "a postwar loan doesn't move a stranger's deposit out of the war" {
  deposit = each(deposited("1940s"), Account { ..deposited("1940s"), from: none })
  expect after_the_sale([deposit] + postwar()) == since_the_sale
}

test "a stranger's deposit is no earlier than its dates and the papers before it allow" {
  expect after_the_sale([deposited("1948..1949"), held("ann", "1947")] + postwar())
    == ["research custody 1947-01-01 to 2026-11-02"]
}

test "a postwar crossing doesn't move one from a third country out of the war" {
  expect after_the_sale([
    crossing("Austria", "Switzerland", "1940s"),
    crossing("Switzerland", "Germany", "1952"),
    crossing("Germany", "France", "c. 1953"),
  ]) == ["escalate border 1905-01-01 to 2026-11-02"]
}

test "a postwar sale doesn't move a loan by an unknown party out of the war" {
  loan = Account { ..passed(:loan, "cy", "museum", "1940s"), from: none }
  sold = Account { ..sale("ann", "bo", "1947"), to: none }
  expect after_the_sale([loan, sold], "museum")
    == ["escalate custody 1912-01-01 to 1949-12-31", "research ownership 1947-01-01 to 2026-11-02"]
}

fn lent_around_a_sale_by(lender: Str) -> List<Text> {
  outline_in_any_order("ann", [
    sale("artist", "ed", "1912"),
    sale("ed", "ann", "1950"),
    passed(:loan, lender, "museum", "1935..1955"),
    passed(:returned, "museum", "ann", "1960"),
  ])
}

test "a stranger could have lent the work before a sale, and its buyer couldn't" {
  expect lent_around_a_sale_by("cy") == ["escalate custody 1912-01-01 to 1955-12-31"]
  expect lent_around_a_sale_by("ann") == []
}

test "seeing the work with a stranger who deposits it doesn't show when they got it" {
  expect after_the_sale([deposited("1940s"), held("cy", "1948")] + postwar()) == since_the_sale
}

test "the return of a stranger's own deposit doesn't show when they got the work" {
  accounts = [deposited("1940s"), passed(:returned, "museum", "cy", "1947"), held("ann", "1946")]
  expect after_the_sale(accounts)
    == ["escalate custody 1912-01-01 to 1947-12-31", "research custody 1947-01-01 to 2026-11-02"]
}

test "a visit that was surely over doesn't show when a depositor got the work" {
  expect after_the_sale(lent("ann", "cy", "1920", "1921") + [deposited("1940s")] + postwar())
    == ["escalate custody 1921-01-01 to 2026-11-02"]
}

test "an undated return stays after the deposit that brought the work" {
  accounts = [deposited("1948"), passed(:returned, "museum", "cy", "unknown"), held("ann", "1947")]
  expect after_the_sale(accounts)
    == ["research custody 1948-01-01 to 2026-11-02", "research custody 1947-01-01 to 1948-12-31"]
}

test "a seller of 1920 who deposits the work in the 1940s could have had it back at any time since" {
  papers = [sale("artist", "cy", "1912"), sale("cy", "ann", "1920"), deposited("1940s")]
  expect outline_in_any_order("ann", papers + postwar())
    == ["escalate custody 1920-01-01 to 2026-11-02"]
}
