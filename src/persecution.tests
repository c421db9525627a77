import ./dossier { Account }
import ./policy { Name }
import ./provenance { Report }
import ./reviews { german_review, outline }
import ./samples { citing, crossing, owned, passed, sale, stay }

// The work was in Switzerland throughout the war, and `seller` offers it there.
fn review_with_swiss_stay(seller: Str, accounts: List<Account>, persecuted: List<Name>) -> Report {
  abroad = [crossing("Germany", "Switzerland", "1930"), stay("Switzerland", "1931", "1946")]
  german_review("1905", seller, abroad + accounts, "Switzerland", persecuted: persecuted)
}

fn bought() -> Account { sale("artist", "ann", "1912") }

test "no stay rules out the concerns of the owner who begins a gap" {
  report = review_with_swiss_stay("bo", [bought()], ["ann"])
  expect outline(report) == ["escalate ownership 1912-01-01 to 2026-11-02"]
  expect report.findings[0].concerns == ["Nazi Germany"]
  expect outline(review_with_swiss_stay("bo", [bought()], []))
    == ["research ownership 1912-01-01 to 2026-11-02"]
}

test "a persecuted owner who begins a gap may be the artist, or known from an inventory or a second account" {
  (accounts, owner): (List<Account>, Name) = each(
    ([], "artist"),
    ([bought(), owned("ann", "1925")], "ann"),
    ([Account { ..bought(), to: none }, Account { ..bought(), from: none }], "ann"),
  )
  expect review_with_swiss_stay("bo", accounts, [owner]).findings[0].concerns == ["Nazi Germany"]
  expect review_with_swiss_stay("bo", accounts, []).recommendation == :research
}

test "no stay rules out the concerns of anyone who's said in a gap to have owned the work" {
  rumour = each(owned("cy", "1925"), sale("ann", "cy", "1925"), sale("cy", "bo", "1960"))
  report = review_with_swiss_stay("bo", [bought(), citing(rumour, [:testimony])], ["cy"])
  expect outline(report) == ["escalate ownership 1912-01-01 to 2026-11-02"]
  expect report.findings[0].concerns == ["Nazi Germany"]
}

test "a stay still counts for an earlier owner, a later one, or a gap of another kind" {
  expect review_with_swiss_stay("bo", [bought()], ["artist", "bo"]).recommendation == :research
  expect review_with_swiss_stay("bo", [bought(), sale("cy", "bo", "1960")], ["cy"]).recommendation
    == :research
  expect outline(
    review_with_swiss_stay("ann", [bought(), passed(:loan, "ann", "museum", "1935")], ["ann"])
  ) == ["research custody 1935-01-01 to 2026-11-02"]
}

test "a persecuted owner's gap isn't escalated if it misses their concerns" {
  expect outline(review_with_swiss_stay("bo", [bought(), owned("ann", "1945-05-09")], ["ann"]))
    == ["research ownership 1945-05-09 to 2026-11-02"]
}
