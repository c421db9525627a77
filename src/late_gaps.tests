// Reviews of a work that was made in 1905, and has a gap in ownership that begins after the war.
import ./dossier { Account }
import ./provenance { Report }
import ./samples { auction, german_review, lent, outline, owned, passed, sale }

// cy bought it in 1912, and has an inventory of 1950.
fn report_of(seller: Str, accounts: List<Account>) -> Report {
  german_review("1905", seller, [sale("artist", "cy", "1912"), owned("cy", "1950")] + accounts)
}

fn auctioned(consigned: Str = "1990") -> List<Account> {
  [passed(:consignment, "ann", "dealer", consigned), auction("ann", "bo", "1990-06-12")]
}

test "an auction or a loan doesn't pull a postwar gap back into the war" {
  expect outline(report_of("bo", auctioned()))
    == ["research ownership 1950-01-01 to 1990-06-12", "research custody 1950-01-01 to 1990-06-12"]
  expect outline(report_of("ann", lent("ann", "museum", "1990", "1990")))
    == ["research ownership 1950-01-01 to 2026-11-02", "research custody 1950-01-01 to 1990-12-31"]
}

test "an inventory doesn't end its owner's loan, or date a vague consignment" {
  expect outline(report_of("bo", auctioned() + [passed(:loan, "cy", "museum", "1930")]))[0]
    == "escalate custody 1930-01-01 to 1990-06-12"
  expect outline(report_of("bo", auctioned("1935..1990")))[0]
    == "escalate custody 1912-01-01 to 1990-06-12"
}
