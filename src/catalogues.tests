// Reviews of documented histories, with what a catalogue adds about owners and exhibitions.
import ./dossier { Account }
import ./evidence { EventKind }
import ./provenance { Report }
import ./reviews { german_review, old_master_review, outline }
import ./samples { catalogued, citing, held, lent, owned, passed, sale }

// The work was made in 1905. The artist sold it to ed in 1912, and ed to ann in 1950.
fn review_from_1950(seller: Str, accounts: List<Account>) -> Report {
  german_review(
    "1905",
    seller,
    [sale("artist", "ed", "1912"), sale("ed", "ann", "1950")] + accounts,
  )
}

// Then cy sold it to bo in 1970, which leaves a gap from ann to cy.
fn with_a_gap(accounts: List<Account>) -> Report {
  review_from_1950("bo", [sale("cy", "bo", "1970")] + accounts)
}

// Returns the accounts between the ends of the last gap.
fn listed(report: Report) -> List<Account> {
  records = report.findings[report.findings.size - 1].gap.records
  records[1..records.size - 1].map(record => record.account)
}

const ann_to_cy = "research ownership 1950-01-01 to 1970-12-31"

test "a former owner who fits a gap is listed in it, and widens it as far as their dates reach" {
  (when, gap): (Str, Text) = each(
    ("c. 1968", "research ownership 1950-01-01 to 2026-11-02"),
    ("unknown", "escalate ownership 1905-01-01 to 2026-11-02"),
    ("1960s", ann_to_cy),
  )
  former = catalogued(each(owned("di", when), passed(:gift, "museum", "di", when)))
  report = with_a_gap([former])
  expect outline(report) == [gap]
  expect listed(report) == [former]
}

test "a former owner who's too late for the gap, or has no gap to fall in, is a conflict" {
  expect outline(with_a_gap([catalogued(owned("di", "1975"))])) == [
    "research ownership 1970-01-01 to 2026-11-02",
    ann_to_cy,
    "research conflict 1975-01-01 to 2026-11-02",
  ]
  expect outline(review_from_1950("ann", [catalogued(owned("di", "1960s"))]))
    == ["research ownership 1950-01-01 to 2026-11-02", "research conflict 1960-01-01 to 2026-11-02"]
}

test "accounts in a gap conflict only if their dates allow no order in which they agree" {
  former: List<Account> = [catalogued(owned("di", "c. 1958")), catalogued(owned("cy", "1962"))]
  report = with_a_gap(each(former, former.reversed()))
  expect outline(report) == [ann_to_cy]
  expect listed(report) == former

  expect outline(with_a_gap([catalogued(owned("di", "1963")), former[1]]))
    == [ann_to_cy, "research conflict 1963-01-01 to 1970-12-31"]
}

test "one former owner goes to an earlier gap to make room for another" {
  report = german_review("1905", "bo", [
    sale("ed", "ann", "1950"),
    sale("cy", "bo", "1970"),
    catalogued(owned("ann", "1964..1974")),
    catalogued(owned("di", "before 1955")),
  ])
  expect report.findings.map(each => each.gap.kind) == [:ownership, :ownership]
}

test "a sale that fits a gap adds no gap in custody before the next owner's loan" {
  accounts = [catalogued(sale("dealer", "di", "c. 1968"))] + lent("bo", "museum", "1980", "1981")
  expect outline(with_a_gap(accounts)) == ["research ownership 1950-01-01 to 2026-11-02"]
}

test "hearsay of a sale to the custodian who has the work already adds no gap in custody" {
  entrusted = passed(each(EventKind.loan, EventKind.consignment), "ann", "cy", "1960")
  expect outline(with_a_gap([entrusted, catalogued(sale("ann", "cy", "unknown"))])) == [ann_to_cy]
}

test "a gap names the hearsay that stretches it, and no other" {
  plain = "No adequate evidence shows how ownership passed from ann to cy."
  inside = catalogued(owned("museum", "1960s"))
  expect with_a_gap([inside]).findings[0].gap.problem == plain

  when = each("c. 1968", "unknown", "1970", "1950s")
  expect with_a_gap([inside, catalogued(owned("di", when))]).findings[0].gap.problem
    == "{plain} Hearsay of \"owned di {when}\" stretches the gap, and a closer date would narrow it."
}

// The work was made in 1650, and ed sold it to ann in 1890.
fn old_master(accounts: List<Account>) -> Report {
  old_master_review("ann", [sale("ed", "ann", "1890")] + accounts)
}

fn undated(kind: EventKind, from: Str, to: Str) -> Account {
  catalogued(passed(kind, from, to, "unknown"))
}

const artist_to_ed = "proceed ownership 1650-01-01 to 1890-12-31"

test "an undated purchase is over by the buyer's own sale" {
  bought = undated(each(EventKind.sale, EventKind.gift, EventKind.inheritance), "di", "ed")
  told: List<Account> = match each(0..5) {
    0 => [bought]
    1 => [Account { ..bought, from: none }]
    2 => [undated(:sale, "cy", "di"), bought]
    3 => [catalogued(owned("di", "unknown")), bought]
    else => [bought, citing(bought, [:letter])]
  }

  report = old_master(told.reversed())
  expect report.recommendation == :proceed
  expect outline(report) == [artist_to_ed]
  expect listed(report).size == told.size and told.all(account => listed(report).has(account))
}

test "an undated sale comes after the seller's own purchase" {
  expect outline(with_a_gap([undated(:sale, "ann", "di")])) == [ann_to_cy]
}

test "an undated sale comes after the seller's inventory, however often it's told" {
  told = List.filled(each(1, 2), undated(:sale, "ann", "di"))
  papers = [sale("artist", "ann", "1912"), owned("ann", "1950"), sale("cy", "bo", "1970")]
  expect outline(german_review("1905", "bo", papers + told + lent("cy", "museum", "1965", "1965")))
    == [ann_to_cy, "research custody 1950-01-01 to 1965-12-31"]
}

test "if the seller had the work twice, the gap allows for each time" {
  report = german_review("1905", "bo", [
    sale("artist", "ann", "1912"),
    sale("ann", "ed", "1940"),
    sale("ed", "ann", "1950"),
    sale("cy", "bo", "1970"),
    undated(:sale, "ann", "di"),
  ])
  expect outline(report) == ["escalate ownership 1912-01-01 to 1970-12-31"]
  expect report.findings[0].gap.problem.contains(`"sale ann di unknown" stretches`)
}

fn sold_and_bought_back(when: Str) -> List<Account> {
  [sale("ann", "di", when), sale("di", "ann", when)].map(catalogued)
}

test "a sale and a purchase back leave a gap until the next paper, whichever time they were in" {
  papers = [
    sale("artist", "ann", "1912"),
    sale("ann", "ed", "1924"),
    sale("ed", "ann", "1925"),
    sale("ann", "bo", "1965"),
  ]
  report = german_review("1905", "bo", papers + sold_and_bought_back("1920s"))
  expect outline(report) == ["escalate ownership 1912-01-01 to 1965-12-31"]
  expect report.findings[0].gap.problem.contains(`"sale ann di 1920s" stretches`)
  expect outline(german_review("1905", "bo", papers + sold_and_bought_back("1921")))
    == ["research ownership 1912-01-01 to 1924-12-31"]
}

test "a sale and a purchase back could be at a time that the report doesn't show" {
  papers = [sale("ed", "ann", "unknown"), sale("ann", "ed", "unknown")]
  expect outline(review_from_1950("ann", papers + sold_and_bought_back("1935..1955")))
    == ["escalate ownership 1935-01-01 to 2026-11-02"]
}

test "a sale that fits an early gap could still have been after the seller bought the work" {
  expect outline(old_master([catalogued(sale("ann", "di", "1880..1895"))]))
    == ["escalate ownership 1650-01-01 to 2026-11-02"]
}

test "a purchase that's dated after the buyer's own sale is a conflict" {
  expect outline(old_master([catalogued(sale("di", "ed", "1938"))])) == [
    "escalate ownership 1890-01-01 to 2026-11-02",
    "escalate conflict 1938-01-01 to 2026-11-02",
    artist_to_ed,
  ]
}

test "a forced sale keeps its own days" {
  accounts: List<Account> = [sale("ed", "ann", "1890"), undated(:sale, "di", "ed")]
  expect outline(german_review("1650", "ann", accounts, persecuted: ["di"]))
    == ["escalate forced_sale 1650-01-01 to 2026-11-02", artist_to_ed]
}

test "nothing holds hearsay of a seizure or a restitution in place" {
  told = undated(each(EventKind.seizure, EventKind.restitution), "di", "ed")
  expect outline(old_master([told])).has("escalate ownership 1650-01-01 to 2026-11-02")
}

// Returns hearsay that the lender entrusted the work to the museum, and perhaps of what came of it.
fn each_undated_loan(lender: Str) -> List<Account> {
  kind = each(EventKind.loan, EventKind.consignment, EventKind.deposit)
  (out, back) = (undated(kind, lender, "museum"), undated(:returned, "museum", lender))
  match each(0..5) {
    0 => [out, back]
    1 => [out]
    2 => [out, out, back]
    3 => [out, catalogued(held("museum", "unknown")), back]
    else => [out, undated(:loan, "museum", "dealer"), undated(:returned, "dealer", lender)]
  }
}

test "a lender had nothing to lend before they bought the work" {
  earlier = each(List<Account>(), lent("ed", "di", "1935", "1936"))
  expect outline(review_from_1950("ann", earlier + each_undated_loan("ann")))
    == ["research custody 1950-01-01 to 2026-11-02"]
}

test "a lender had nothing to lend after they sold the work" {
  expect outline(old_master(each_undated_loan("ed")))
    == [artist_to_ed, "proceed custody 1650-01-01 to 1890-12-31"]
}

test "a lender who had the work twice could have lent it either time" {
  papers = [sale("artist", "ann", "1912"), sale("ann", "ed", "1940"), sale("ed", "ann", "1950")]
  expect outline(german_review("1905", "ann", papers + each_undated_loan("ann")))
    == ["escalate custody 1912-01-01 to 2026-11-02"]
}

test "a lender who got the work in a gap could have had it from that gap's start" {
  accounts = [sale("artist", "ed", "1912"), owned("ann", "1950")] + each_undated_loan("ann")
  expect outline(german_review("1905", "ann", accounts))
    == ["escalate ownership 1912-01-01 to 1950-12-31", "escalate custody 1912-01-01 to 2026-11-02"]
  expect outline(german_review("1905", "ann", accounts + [owned("ed", "1948")]))
    == ["research ownership 1948-01-01 to 1950-12-31", "research custody 1948-01-01 to 2026-11-02"]
}

test "a lender who's only known from a sale or from hearsay could have had the work all through a gap" {
  accounts = [catalogued(owned("di", "1960s"))] + each_undated_loan(each("cy", "di"))
  expect outline(with_a_gap(accounts)) == [ann_to_cy, "research custody 1950-01-01 to 1970-12-31"]
}

test "a loan by a stranger could have been at any time" {
  expect outline(review_from_1950("ann", each_undated_loan("di")))
    == ["escalate custody 1905-01-01 to 2026-11-02"]
}

test "hearsay of a return follows its documented loan, or any other between the same two" {
  accounts: List<Account> = [
    passed(:loan, "ann", "museum", "1960"),
    undated(:returned, "museum", "ann"),
  ]
  expect outline(review_from_1950("ann", accounts + lent("ed", "museum", "1935", "1936")))
    == ["research custody 1960-01-01 to 2026-11-02"]
  expect outline(review_from_1950("ann", accounts + lent("ann", "museum", "1955", "1956")))
    == ["research custody 1955-01-01 to 2026-11-02"]
}
