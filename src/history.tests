import ./provenance
import ./samples { citing, crossing, museum_policy, owned, painting, passed, sale, stay }

fn history_of(accounts: List<Account>) -> History {
  History.new(painting("ann", accounts), museum_policy())
}

// Leaves out the making and the offer.
fn records_of(accounts: List<Account>) -> List<Record> {
  copy history_of(accounts).records[1..accounts.size + 1]
}

fn standings_of(accounts: List<Account>) -> List<Standing> {
  records_of(accounts).map(record => record.standing)
}

test "a record has its account's words, sources and standing" {
  account = Account { ..sale("artist", "ann", "1910"), via: "dealer", country: "France" }
  record = records_of([citing(account, [:bill_of_sale, :letter])])[0]
  expect record.summary == "sold by artist to ann, through dealer, in France"
  expect record.sources.map(source => source.citation) == ["The bill of sale", "The letter"]
  expect record.standing == :documented
  expect standings_of([citing(account, [:letter, :letter])]) == [:unproved]
}

test "a vague date is cut to the time between the making and the offer" {
  records = records_of(["unknown", "c. 1902", "1890"].map(when => owned("ann", when)))
  expect records.map(record => "{record.span}")
    == ["1900-01-01 to 2020-06-01", "1900-01-01 to 1907-12-31", "1890-01-01 to 1890-12-31"]
}

test "a date after the offer, or a stay that ends before it begins, is refused" {
  expect history_of([owned("ann", "9999")]) fails Invalid {
    field: "accounts[0].date",
    problem: "is after the offer, on 2020-06-01",
  }

  expect history_of([stay("France", "1950", "1940")]) fails Invalid {
    field: "accounts[0].until",
    problem: "is before the date",
  }
}

test "an inventory doesn't prove that a dealer, a borrower or a looter was the owner" {
  expect standings_of([owned("bo", "1930")]) == [:documented]
  expect standings_of([owned("dealer", "1930")]) == [:unproved]
  handover = each(
    passed(:loan, "ann", "bo", "1920"),
    passed(:deposit, "ann", "bo", "1920"),
    passed(:consignment, "ann", "bo", "1920"),
    passed(:seizure, "ann", "bo", "1920"),
    passed(:returned, "bo", "ann", "1940"),
    Account { ..sale("ann", "cy", "1940"), via: "bo" },
    Account { ..passed(:seizure, "ann", "cy", "1940"), via: "bo" },
  )
  expect standings_of([owned("bo", "1930"), handover])[0] == :unproved
}

test "the literature doesn't prove that the agent who's offering the work was its owner" {
  said = citing(sale("artist", "bo", "1938"), [:letter, :publication])
  var dossier = painting("ann", [said, sale("bo", "ann", "1960")])
  expect provenance.review(dossier, museum_policy()).recommendation == :proceed
  dossier.offer.via = "bo"
  expect provenance.review(dossier, museum_policy()).recommendation == :escalate
}

test "a source with a blank id is never cited" {
  var dossier = painting("ann", [sale("artist", "ann", "1910")])
  dossier.sources.push(Source { id: "", kind: :letter, citation: "A letter" })
  expect History.new(dossier, museum_policy()).records[1].sources.size == 1
}
