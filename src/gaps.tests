import ./dossier { Account, Dossier }
import ./losses
import ./samples {
  citing, crossing, held, museum_policy, owned, painting, passed, sale, stay, years,
}
import ./tracks

fn gaps_found(dossier: Dossier) -> List<Gap> {
  history = History.new(dossier, museum_policy())
  trails = tracks.follow(history)
  losses.review(history, dossier.parties, museum_policy()).open
    + Subject.all.flat_map(subject => in_trail(history, subject, trails))
}

// The artist sold the work to ann in 1910.
fn after_ann(seller: Str, accounts: List<Account>) -> Dossier {
  painting(seller, [sale("artist", "ann", "1910")] + accounts)
}

fn kinds_and_years(seller: Str, accounts: List<Account>) -> List<Text> {
  gaps_found(after_ann(seller, accounts)).map(gap => "{gap.kind.name} {years(gap.span)}")
}

test "a documented history has no gaps" {
  expect kinds_and_years("cy", [
    passed(:loan, "ann", "museum", "1920"),
    held("museum", "1921"),
    owned("ann", "1922"),
    passed(:returned, "museum", "ann", "1923"),
    passed(:inheritance, "ann", "bo", "1950"),
    passed(:consignment, "bo", "dealer", "1960"),
    Account { ..sale("bo", "cy", "1960"), via: "dealer" },
  ]).is_empty()
}

test "a missing handover is named, with the documents that could close it" {
  [gap] = gaps_found(after_ann("cy", [sale("bo", "cy", "1960")])) else panic("one gap")
  expect gap.problem == "No adequate evidence shows how ownership passed from ann to bo."
  expect gap.records.map(record => record.summary) == ["sold by artist to ann", "sold by bo to cy"]
  expect gap.documents == [
    "From ann to bo: bill of sale, auction record naming the buyer, deed of gift, will or probate record",
  ]
}

test "a handover with weak sources is a gap" {
  gift = citing(passed(:gift, "ann", "bo", "1915"), [:letter])
  [gap] = gaps_found(after_ann("cy", [gift, sale("bo", "cy", "1960")])) else panic("one gap")
  expect years(gap.span) == "1910-1960"
  expect gap.documents == [`For "gift ann bo 1915": deed of gift`]
}

test "a consignee or a borrower who sells the work as their own leaves a gap" {
  (kind, party) = each((EventKind.consignment, "dealer"), (EventKind.loan, "museum"))
  accounts = [passed(kind, "ann", party, "1920"), held(party, "1925"), sale(party, "bo", "1950")]
  [gap] = gaps_found(after_ann("bo", accounts)) else panic("one gap")
  expect gap.kind == :ownership and years(gap.span) == "1910-1950"
  expect gap.problem.ends_with(" Possession by {party} doesn't prove ownership.")
}

test "a dealer is said to have mere possession only if their purchase isn't proved" {
  bought = sale("bo", "dealer", "1920")
  for account in [bought, citing(bought, [:stock_book])] {
    found = gaps_found(after_ann("cy", [account]))
    expect found.any(gap => gap.problem.contains("Possession by dealer")) == (account != bought)
  }
}

test "a dealer who bought the work can sell it" {
  expect kinds_and_years("bo", [sale("ann", "dealer", "1920"), sale("dealer", "bo", "1950")])
    .is_empty()
}

test "the seller has to be the last owner, and the artist the first" {
  expect kinds_and_years("dealer", [passed(:consignment, "ann", "dealer", "2019")])
    == ["ownership 1910-2020"]
  var dossier = painting("ann", [owned("ann", "1925")])
  dossier.artwork.artist = none
  expect gaps_found(dossier).map(gap => gap.problem)
    == ["No adequate evidence shows how ownership passed from an unknown party to ann."]
}

test "a loan has to be documented, and to end" {
  loan = passed(:loan, "ann", "museum", "1920")
  back = passed(:returned, "museum", "ann", "1921")
  later = sale("ann", "bo", "1950")
  expect kinds_and_years("bo", [citing(loan, []), back, later]) == ["custody 1910-1921"]
  expect kinds_and_years("bo", [loan, later]) == ["custody 1920-1950"]
  expect kinds_and_years("museum", [loan, sale("ann", "museum", "1950")]).is_empty()
}

test "a work that's still on consignment can be offered through the dealer" {
  var dossier = after_ann("ann", [passed(:consignment, "ann", "dealer", "2019")])
  expect gaps_found(dossier).map(gap => gap.kind) == [:custody]
  dossier.offer.via = "dealer"
  expect gaps_found(dossier).is_empty()
}

test "a holder whom nobody gave the work to is a gap in custody" {
  expect kinds_and_years("ann", [held("dealer", "1930")])
    == ["custody 1910-1930", "custody 1930-2020"]
}

test "each change of country needs a documented crossing" {
  out = crossing("France", "Canada", "1920")
  back = crossing("Canada", "France", "1960")
  expect kinds_and_years("ann", [out, back]).is_empty()
  expect kinds_and_years("ann", [out]) == ["border 1920-2020"]
  expect kinds_and_years("ann", [citing(out, [:shipping_record]), back]) == ["border 1900-1960"]
  expect kinds_and_years("ann", [stay("Canada", "1925", "1950")])
    == ["border 1900-1925", "border 1950-2020"]
  expect kinds_and_years("bo", [Account { ..sale("ann", "bo", "1950"), country: "Canada" }, back])
    == ["border 1900-1950"]
}

test "a seizure is reported even after a restitution" {
  expect kinds_and_years("ann", [
    citing(passed(:seizure, "ann", "bo", "1941"), []),
    passed(:restitution, "bo", "ann", "1947"),
  ]) == ["seizure 1941-1941", "ownership 1910-1947"]
}

test "two accounts of one handover don't call for a handover back" {
  first = sale("ann", "bo", "1960")
  [gap] =
    gaps_found(after_ann("bo", [first, Account { ..first, kind: :gift }])) else panic("one gap")
  expect gap.documents.all(document => document.starts_with(`For "sale ann bo 1960"`))
}
