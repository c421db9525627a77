// Short ways for tests to review the sample dossiers, and to read the reports.
import random
import ./dossier { Account }
import ./gaps { Gap, GapKind }
import ./history { Record }
import ./policy { Name, Policy }
import ./provenance { Report }
import ./samples { example_policy, german_painting, museum_policy, painting, sale }

// Reviews the German painting under the example policy.
pub fn german_review(
  made: Str,
  seller: Name,
  accounts: List<Account>,
  offered_in: Name = "Germany",
  via: Name? = none,
  persecuted: List<Name> = [],  // They're persecuted under Nazi Germany. di is ann's heir.
) -> Report {
  var dossier = german_painting(made, seller, accounts)
  for edit party in dossier.parties {
    if persecuted.has(party.id) { party.persecuted = ["Nazi Germany"] }
    if party.id == "ann" { party.heir = "di" }
  }

  dossier.offer.country = offered_in
  dossier.offer.via = via
  provenance.review(dossier, example_policy())
}

// The German painting was made in 1905, and the artist sold it to ann in 1912.
pub fn review_from_1912(
  seller: Name,
  accounts: List<Account>,
  offered_in: Name = "Germany",
  persecuted: List<Name> = [],
) -> Report {
  all = [sale("artist", "ann", "1912")] + accounts
  german_review("1905", seller, all, offered_in, persecuted: persecuted)
}

// The same, but ann was persecuted.
pub fn victim_review(
  seller: Name,
  accounts: List<Account>,
  offered_in: Name = "Germany",
) -> Report {
  review_from_1912(seller, accounts, offered_in, persecuted: ["ann"])
}

// The German painting was made in 1650.
pub fn old_master_review(seller: Name, accounts: List<Account>) -> Report {
  german_review("1650", seller, accounts)
}

// The painting was made in France in 1900, and the artist sold it to ann in 1910.
pub fn french_review(
  seller: Name,
  accounts: List<Account>,
  policy: Policy = museum_policy(),
) -> Report {
  provenance.review(painting(seller, [sale("artist", "ann", "1910")] + accounts), policy)
}

// Returns a line for each finding, with its action, its kind and its days.
pub fn outline(report: Report) -> List<Text> {
  report.findings.map(each => "{each.action.name} {each.gap.kind.name} {each.gap.span}")
}

// Returns the accounts as they're given, and then in a dozen other orders.
pub fn orders_of_entry(accounts: List<Account>) -> List<List<Account>> {
  var rng = random.new(1), orders: List<List<Account>> = [accounts]
  for at in 0..12 {
    orders.push(orders[at])
    rng.shuffle(edit orders[at + 1])
  }

  orders
}

// Returns the outline for the German painting of 1905, and expects it in each order of entry.
pub fn outline_in_any_order(
  seller: Name,
  accounts: List<Account>,
  offered_in: Name = "Germany",
) -> List<Text> {
  outlines = orders_of_entry(accounts)
    .map(order => outline(german_review("1905", seller, order, offered_in)))
  for other in outlines { expect other == outlines[0] }
  outlines[0]
}

pub fn gaps_of(kind: GapKind, report: Report) -> List<Gap> {
  report.findings.map(finding => finding.gap).filter(gap => gap.kind == kind)
}

pub fn conflicts_in(report: Report) -> List<Gap> { gaps_of(:conflict, report) }

pub fn all_records(report: Report) -> List<Record> {
  report.ownership + report.custody + report.whereabouts
}

pub fn accounts_in(records: [Record]) -> List<Account> { records.map(record => record.account) }
