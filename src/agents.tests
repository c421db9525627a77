// Reviews of a work that was made in 1905, and is sold or offered through a dealer.
import ./evidence { SourceKind }
import ./samples { auction, citing, german_review, outline, passed, sale }

test "a documented sale needs no consignment, but one that's entered needs evidence" {
  sales = [sale("artist", "ann", "1912"), citing(auction("ann", "bo", "1990"), [:auction_record])]
  expect german_review("1905", "bo", sales).findings.is_empty()

  (source, gaps): (SourceKind, List<Text>) =
    each((:auction_record, []), (:testimony, ["escalate custody 1912-01-01 to 1990-12-31"]))
  consigned = citing(passed(:consignment, "ann", "dealer", "1990"), [source])
  expect outline(german_review("1905", "bo", sales + [consigned])) == gaps
}
