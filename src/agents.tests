// Reviews of a work that was made in 1905, and is sold or offered through a dealer.
import ./dossier { Account }
import ./evidence { SourceKind }
import ./provenance { Report }
import ./reviews { german_review, outline }
import ./samples { auction, citing, held, passed, sale }

test "a documented sale needs no consignment, but one that's entered needs evidence" {
  sales = [sale("artist", "ann", "1912"), citing(auction("ann", "bo", "1990"), [:auction_record])]
  expect german_review("1905", "bo", sales).findings.is_empty()

  (source, gaps): (SourceKind, List<Text>) =
    each((:auction_record, []), (:testimony, ["escalate custody 1912-01-01 to 1990-12-31"]))
  consigned = citing(passed(:consignment, "ann", "dealer", "1990"), [source])
  expect outline(german_review("1905", "bo", sales + [consigned])) == gaps
}

fn offered_by_dealer(accounts: List<Account>, made: Str = "1905") -> Report {
  german_review(made, "ann", accounts, via: "dealer")
}

fn bought_in_1950() -> List<Account> { [sale("artist", "cy", "1912"), sale("cy", "ann", "1950")] }

test "an offer through a dealer is a gap in custody until a consignment is documented" {
  (accounts, gap): (List<Account>, Text) = each(
    (bought_in_1950(), "research custody 1950-01-01 to 2026-11-02"),
    (bought_in_1950() + consigned_and_returned(), "research custody 2011-01-01 to 2026-11-02"),
    ([sale("artist", "ann", "1912")], "escalate custody 1912-01-01 to 2026-11-02"),
  )
  report = offered_by_dealer(accounts)
  expect outline(report) == [gap] and gap.starts_with(report.recommendation.name)
  expect report.findings[0].gap.problem
    == "No adequate evidence shows how the work was handed over from ann to dealer."
  expect report.findings[0].gap.documents.any(document => document.contains("consignment note"))

  papered = offered_by_dealer(accounts + [passed(:consignment, "ann", "dealer", "2026")])
  expect papered.findings.is_empty() and papered.recommendation == :proceed
}

fn consigned_and_returned() -> List<Account> {
  [passed(:consignment, "ann", "dealer", "2010"), passed(:returned, "dealer", "ann", "2011")]
}

test "a seller who's named as their own agent needs no consignment" {
  expect german_review("1905", "ann", bought_in_1950(), via: "ann").findings.is_empty()
}

test "an early sighting with the dealer doesn't show how they got the work" {
  accounts: List<Account> = [sale("artist", "ann", "1660"), held("dealer", "1890")]
  expect outline(offered_by_dealer(accounts, made: "1650"))
    == ["research custody 1660-01-01 to 1890-12-31"]

  later = [held("ann", "1895"), passed(:consignment, "ann", "dealer", "2026")]
  expect offered_by_dealer(accounts + later, made: "1650").recommendation == :proceed
}

test "the dealer who offers the work may have handed it on for an earlier owner" {
  report = offered_by_dealer([
    passed(:consignment, "artist", "dealer", "1921"),
    passed(:consignment, "dealer", "di", "after 1919"),
    Account { ..sale("artist", "cy", "1921"), via: "di" },
    passed(:consignment, "cy", "di", "1935"),
    Account { ..sale("cy", "ann", "after 1931"), via: "di" },
    passed(:consignment, "ann", "dealer", "2026"),
  ])
  expect outline(report) == []
}

test "a dealer may sell the work for one owner, and hand it on for a later one" {
  report = german_review("1905", "cy", [
    passed(:consignment, "artist", "dealer", "after 1917"),
    auction("artist", "ann", "after 1917"),
    sale("ann", "bo", "c. 1929"),
    passed(:consignment, "bo", "dealer", "unknown"),
    passed(:consignment, "dealer", "di", "unknown"),
    Account { ..sale("bo", "cy", "1935"), via: "di" },
  ])
  expect outline(report) == []
}
