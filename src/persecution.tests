import ./dossier { Account }
import ./policy { Name }
import ./provenance { Report }
import ./samples { citing, crossing, german_review, outline, owned, passed, sale, stay }

// The work was in Switzerland throughout the war, and `seller` offers it there.
fn report_of(seller: Str, accounts: List<Account>, persecuted: List<Name>) -> Report {
  abroad = [crossing("Germany", "Switzerland", "1930"), stay("Switzerland", "1931", "1946")]
  german_review("1905", seller, abroad + accounts, "Switzerland", persecuted: persecuted)
}

fn bought() -> Account { sale("artist", "ann", "1912") }

test "no stay rules out the concerns of the owner who begins a gap" {
  report = report_of("bo", [bought()], ["ann"])
  expect outline(report) == ["escalate ownership 1912-01-01 to 2026-11-02"]
  expect report.findings[0].concerns == ["Nazi Germany"]
  expect outline(report_of("bo", [bought()], [])) == ["research ownership 1912-01-01 to 2026-11-02"]
}

test "that owner may be the artist, or be known from an inventory or a second account" {
  (accounts, owner): (List<Account>, Name) = each(
    ([], "artist"),
    ([bought(), owned("ann", "1925")], "ann"),
    ([Account { ..bought(), to: none }, Account { ..bought(), from: none }], "ann"),
  )
  expect report_of("bo", accounts, [owner]).findings[0].concerns == ["Nazi Germany"]
  expect report_of("bo", accounts, []).recommendation == :research
}

test "nor of anyone who's said in the gap to have owned the work" {
  rumour = each(owned("cy", "1925"), sale("ann", "cy", "1925"), sale("cy", "bo", "1960"))
  report = report_of("bo", [bought(), citing(rumour, [:testimony])], ["cy"])
  expect outline(report) == ["escalate ownership 1912-01-01 to 2026-11-02"]
  expect report.findings[0].concerns == ["Nazi Germany"]
}

test "a stay still counts for an earlier owner, a later one, or a gap of another kind" {
  expect report_of("bo", [bought()], ["artist", "bo"]).recommendation == :research
  expect report_of("bo", [bought(), sale("cy", "bo", "1960")], ["cy"]).recommendation == :research
  expect outline(report_of("ann", [bought(), passed(:loan, "ann", "museum", "1935")], ["ann"]))
    == ["research custody 1935-01-01 to 2026-11-02"]
}

test "a persecuted owner's gap isn't escalated if it misses their concerns" {
  expect outline(report_of("bo", [bought(), owned("ann", "1945-05-09")], ["ann"]))
    == ["research ownership 1945-05-09 to 2026-11-02"]
}
