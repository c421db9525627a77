// Reviews in which hearsay could sway the order of vaguely dated papers.
import ../dossier { Account }
import ../reviews { german_review, outline }
import ../samples { catalogued, passed, sale }

test "hearsay of an early sale doesn't end a later gap" {
  papers: List<Account> = [sale("cy", "di", "before 1942"), sale("ann", "bo", "1924")]
  for accounts in [papers, papers + [catalogued(sale("ed", "ann", "1921"))]] {
    expect outline(german_review("1905", "di", accounts)) == [
      "escalate ownership 1924-01-01 to 2026-11-02",
      "research ownership 1905-01-01 to 1924-12-31",
    ]
  }
}

test "hearsay of a return doesn't take a documented loan out of the war" {
  papers: List<Account> = [
    passed(:loan, "artist", "museum", "unknown"),
    sale("artist", "ann", "1915"),
  ]
  for accounts in [papers, papers + [catalogued(passed(:returned, "museum", "artist", "1910"))]] {
    expect outline(german_review("1905", "ann", accounts))[0]
      == "escalate custody 1905-01-01 to 2026-11-02"
  }
}
