import random
import ./dossier { Account }
import ./provenance { Report }
import ./reviews { conflicts_in, french_review, german_review, outline }
import ./samples {
  catalogued, citing, crossing, date, museum_policy, numbered, one_of, owned, painting, sale, stay,
  years,
}

fn citations(gap: Gap) -> List<Text> {
  gap.records.flat_map(record => record.sources.map(source => source.citation))
}

test "both accounts of a disputed event are reported, each with its citation" {
  first = Account { ..sale("ann", "bo", "1960"), country: "France" }
  (second, point) = each(
    (Account { ..first, kind: :loan }, "what happened"),
    (Account { ..first, to: "cy" }, "who took part"),
    (Account { ..first, date: date("1962") }, "when it was"),
    (Account { ..first, date: date("1962"), country: "Canada" }, "when it was and where it was"),
  )
  report = french_review("bo", [owned("ann", "1950"), first, citing(second, [:testimony])])
  [gap] = conflicts_in(report) else panic("one conflict")
  expect gap.problem == "Accounts of \"sale ann bo 1960\" differ on {point}."
  expect citations(gap) == ["The bill of sale", "The testimony"]
  expect gap.records.map(record => record.standing) == [:disputed, :disputed]
  expect report.findings.any(finding => finding.gap.kind == :ownership)
}

test "a conflict is escalated if either account's date could be of concern" {
  first = sale("ann", "bo", "1960")
  report = french_review("bo", [first, Account { ..first, date: date("1945") }])
  expect report.findings.any(
    finding => finding.gap.kind == :conflict and finding.action == :escalate
  )
}

test "an account that agrees supports the documented one, and stays in the report" {
  first = sale("ann", "bo", "1960")
  vaguer = Account { ..first, from: none, date: date("c. 1962") }
  report = french_review("bo", [each(vaguer, citing(vaguer, [:letter])), first])
  expect report.recommendation == :proceed
  expect report.ownership.map(record => record.standing)
    == [:given, :documented, :documented, :supporting, :given]
  expect report.ownership[2].account == first
}

test "weak accounts that agree don't conflict, and don't add up to proof" {
  first = citing(sale("ann", "bo", "1960"), [:letter])
  report = french_review("bo", [first, citing(first, [:publication])])
  expect report.findings.map(finding => finding.gap.kind) == [:ownership]
}

test "an owner who parts with the work twice is a conflict" {
  report = french_review("cy", [
    sale("ann", "bo", "1950"),
    citing(sale("ann", "cy", "1960"), [:auction_record]),
  ])
  [gap] = conflicts_in(report) else panic("one conflict")
  expect gap.problem
    == `ann is the owner in "sale ann cy 1960", but had ceased to be by "sale ann bo 1950".`
  expect citations(gap) == ["The bill of sale", "The auction record naming the buyer"]
}

test "a rival owner is a conflict, and buying the work back isn't" {
  expect conflicts_in(french_review("ann", [owned("bo", "1950")])).map(gap => years(gap.span))
    == ["1950-2020"]
  expect french_review("ann", [sale("ann", "bo", "1950"), sale("bo", "ann", "1960")]).findings
    .is_empty()
}

test "a rival's claim is a conflict, however weak its sources are" {
  told = each(owned("cy", "1938"), sale("ann", "cy", "1938"), sale("bo", "cy", "1938"))
  (rival, cited): (Account, List<Text>) = each(
    (citing(told, [:testimony]), ["The testimony"]),
    (citing(told, [:letter]), ["The letter"]),
    (citing(told, []), []),
  )
  report = german_review("1905", "ann", [sale("artist", "ann", "1912"), rival])
  expect outline(report).has("escalate conflict 1938-01-01 to 2026-11-02")
  [gap] = conflicts_in(report) else panic("one conflict")
  expect gap.records[0].account == rival and citations(gap) == cited
}

test "a rumour that an earlier owner still had the work is a conflict" {
  rumour = citing(owned("ann", "1960"), [:testimony])
  expect conflicts_in(french_review("bo", [sale("ann", "bo", "1950"), rumour]))
    .any(gap => gap.records.map(record => record.account) == [sale("ann", "bo", "1950"), rumour])
}

test "a stay that another account interrupts is disputed, and rules nothing out" {
  abroad = [
    crossing("France", "Canada", "1920-01-01"),
    stay("Canada", "1920-01-01", "1960-01-01"),
    crossing("Canada", "France", "1960-01-01"),
    sale("bo", "cy", "1947"),
  ]
  expect french_review("cy", abroad).recommendation == :research

  other = each(Account { ..owned("cy", "1955"), country: "France" }, stay("France", "1955", "1970"))
  report = french_review("cy", abroad + [other])
  expect conflicts_in(report)
    .any(gap => gap.records.map(record => record.account) == [abroad[1], other])
  expect report.findings[0].gap.kind == :ownership and report.findings[0].action == :escalate
}

test "an account from before the work was made is a conflict" {
  report = provenance.review(painting("ann", [sale("artist", "ann", "1890")]), museum_policy())
  expect outline(report)
    == ["escalate ownership 1890-01-01 to 2020-06-01", "research conflict 1890-01-01 to 1900-12-31"]
  expect conflicts_in(report).map(gap => gap.problem)
    == [`"sale artist ann 1890" is dated before the work was made.`]
}

test "a stay that ended before the making is a conflict, however vague its start is" {
  report = french_review("ann", [stay("France", each("1880", "1880..1910", "unknown"), "1890")])
  [gap] = conflicts_in(report) else panic("one conflict")
  expect gap.problem.ends_with("is dated before the work was made.")
}

test "a sale that's dated before the making doesn't end a gap" {
  report = german_review("1890", "bo", [sale("ann", "bo", "1838")])
  expect outline(report)
    == ["escalate ownership 1838-01-01 to 2026-11-02", "proceed conflict 1838-01-01 to 1890-12-31"]
}

test "a stay that's dated from before the making rules nothing out" {
  var dossier = painting("ann", [stay("Canada", "1850", "1950")])
  dossier.artwork.country = "Canada"
  dossier.offer.country = "Canada"
  expect outline(provenance.review(dossier, museum_policy()))[0]
    == "escalate ownership 1900-01-01 to 2020-06-01"
}

test "one account's seller can't be the other's buyer" {
  sold = Account { ..sale("bo", "cy", "1898"), to: none }
  bought =
    citing(Account { ..sold, from: none, to: "bo", date: date("1898-03") }, [:auction_record])
  report = german_review("1890", "bo", [sale("artist", "bo", "1895"), sold, bought])
  expect report.recommendation == :escalate
  expect conflicts_in(report)
    .any(gap => gap.records.map(record => record.account) == [sold, bought])
}

test "a conflict between owners cites all the hearsay that makes it" {
  (first, second) = each(
    (owned("bo", "1960"), owned("cy", "1980")),
    (sale("ann", "bo", "1960"), sale("ann", "bo", "1960")),
    (owned("artist", "1960"), owned("artist", "1980")),
  )
  report = french_review("ann", [citing(first, [:letter]), citing(second, [:publication])])
  expect conflicts_in(report)
    .any(gap => citations(gap).last_items(2) == ["The letter", "The publication"])
}

test "a conflict between two documented sales cites the hearsay that alone makes it" {
  rumour = citing(owned("ann", "1902"), [:letter])
  accounts: List<Account> = [rumour, sale("bo", "cy", "1910"), sale("ann", "di", "1920")]
  [gap] = conflicts_in(provenance.review(painting("di", accounts), museum_policy()))
    else panic("one conflict")
  expect gap.records.map(record => record.account) == accounts
}

// The papers leave no gap, and nothing is said to bring the work back to their owners.
test "each rumour of a rival owner is cited in a conflict, however it's dated" (seed: u64) {
  var rng = random.new(seed)
  rumours = numbered(List.filled_by(1 + rng.below(4), _ => {
    var rivals: List<Text> = ["cy", "di", "ed"]
    rng.shuffle(edit rivals)
    when = "{one_of(edit rng, ["", "c. ", "before ", "after "])}{1905 + rng.below(110)}"
    giver = one_of<Text>(edit rng, ["ann", "bo", rivals[1]])
    catalogued(one_of(edit rng, [owned(rivals[0], when), sale(giver, rivals[0], when)]))
  }))

  cited = conflicts_in(french_review("bo", [sale("ann", "bo", "1950")] + rumours))
    .flat_map(gap => gap.records)
  for rumour in rumours { expect cited.any(record => record.account == rumour) }
}
