import ./dossier { Account, Dossier }
import ./evidence { SourceKind }
import ./history { Record }
import ./policy { Policy }
import ./provenance { Report }
import ./reviews { outline }
import ./samples { date, example_policy, german_painting, owned, sale, stay }
import ./wording

fn catalogue(id: Text, citation: Text) -> Source {
  Source { id, kind: :catalogue_raisonne, citation }
}

// Ann sells the work to Bo in 1938, citing `cited`. Each pair is a source and its replacement.
fn oster(cited: List<Name>, replaced: [(Str, Str)] = [("first", "second")]) -> Dossier {
  var dossier = german_painting("1905", "bo", [
    Account { ..sale("artist", "ann", "1912"), sources: ["bill"] },
    Account { ..sale("ann", "bo", "1938"), sources: cited },
  ])
  dossier.sources = [
    Source { id: "bill", kind: :bill_of_sale, citation: "Bill of 1912" },
    catalogue("first", "Oster (1994), no. 61"),
    Source { id: "letter", kind: :letter, citation: "Letter of 1939" },
    catalogue("second", "Oster (2010), no. 74"),
    catalogue("third", "Oster (2021), no. 80"),
  ]
  for edit source in dossier.sources {
    for (id, later) in replaced {
      if source.id == id { source.replaced_by = later }
    }
  }

  dossier
}

fn reviewed(dossier: Dossier) -> Report { provenance.review(dossier, example_policy()) }

fn refusal_of(replaced: [(Str, Str)]) -> Text {
  _ = reviewed(oster(["letter"], replaced)) catch e { return "{e}" }
  "accepted"
}

test "an edition may be replaced in turn, and several may be replaced by one" {
  expect refusal_of([("first", "second"), ("second", "third")]) == "accepted"
  expect refusal_of([("third", "second"), ("second", "first")]) == "accepted"
  expect refusal_of([("first", "third"), ("second", "third")]) == "accepted"
}

test "a replacement is a declared source of the same kind, even if no account cites it" {
  expect refusal_of([("first", "fourth")]) == `sources[1].replaced_by: "fourth" isn't in sources`
  expect refusal_of([("first", "")]) == `sources[1].replaced_by: "" isn't in sources`
  expect refusal_of([("first", "letter")])
    == `sources[1].replaced_by: "letter" is of kind letter, and not catalogue_raisonne`
}

test "a circle of editions is refused, and its first source is named" {
  expect refusal_of([("first", "first")]) == `sources[1].replaced_by: "first" leads back to "first"`
  expect refusal_of([("first", "second"), ("second", "third"), ("third", "second")])
    == `sources[3].replaced_by: "third" leads back to "second"`
}

test "a line of editions may take in every source, and so may a circle" {
  size = each(1..20)
  var sources = List.filled_by(size, at => Source {
    ..catalogue("{at}", "Edition {at}"),
    replaced_by: "{(at + 1) % size}",
  })

  expect Editions.new(sources) fails Invalid { field: "sources[0].replaced_by", .. }
  sources[size - 1].replaced_by = none
  expect Editions.new(sources) succeeds
}

fn expect_unproved(report: Report) {
  expect report.ownership[2].standing == :unproved and report.recommendation == :escalate
  expect outline(report) == ["escalate ownership 1912-01-01 to 2026-11-02"]
}

fn expect_documented(report: Report) {
  expect report.ownership[2].standing == :documented and report.recommendation == :proceed
  expect report.cautions.size == 1
}

test "editions of one catalogue don't prove a sale" {
  expect_unproved(reviewed(oster(["first"])))
  expect_unproved(reviewed(oster(["first", "second"])))
  expect_unproved(reviewed(oster(["first", "third"], [("first", "second"), ("second", "third")])))
  expect_unproved(reviewed(oster(["first", "second"], [("first", "third"), ("second", "third")])))
}

test "an edition and an unrelated source prove a sale" {
  expect_documented(reviewed(oster(["first", "second"], [])))
  expect_documented(reviewed(oster(["first", each("letter", "third")])))
}

test "a second entry of any edition counts as one with every edition" {
  var dossier = oster([each("first", "second"), "again"])
  dossier.sources.push(catalogue("again", each("Oster (1994), no. 61", "OSTER (2010), no. 74 ")))
  expect_unproved(reviewed(dossier))
}

test "two entries of an edition stay one source if different editions replace them" {
  var dossier = oster([each("first", "second"), each("again", "third")])
  dossier.sources.push(Source {
    ..catalogue("again", "Oster (1994), no. 61"),
    replaced_by: "third",
  })

  expect_unproved(reviewed(dossier))
}

fn citations_of(record: Record) -> List<Text> { record.sources.map(source => source.citation) }

test "a gap and the list of owners cite the current edition, once" {
  report = reviewed(oster(["first"]))
  sold = report.ownership[2]
  expect citations_of(sold) == ["Oster (2010), no. 74"] and sold.account.sources == ["first"]
  expect report.findings[0].gap.records[1] == sold

  text = wording.text(report)
  expect text.count("Oster (2010), no. 74") == 2 and not text.contains("Oster (1994)")
  expect wording.text(reviewed(oster(["first", "second"]))) == text
}

test "the current edition is the last in its line" {
  in_line = reviewed(oster(["first", "third"], [("first", "second"), ("second", "third")]))
  merged = reviewed(oster(["first", "second"], [("first", "third"), ("second", "third")]))
  expect citations_of(in_line.ownership[2]) == ["Oster (2021), no. 80"]
  expect wording.text(merged) == wording.text(in_line)
}

test "a current edition is cited in its own place in the dossier's order" {
  expect citations_of(reviewed(oster(["first", "letter"])).ownership[2])
    == ["Letter of 1939", "Oster (2010), no. 74"]
}

test "a primary source that's replaced still proves its event" {
  citation = "Bill of 1912, corrected copy"
  var dossier = oster(["first", "letter"], [("first", "second"), ("bill", "copy")])
  dossier.sources.push(Source { id: "copy", kind: :bill_of_sale, citation })
  report = reviewed(dossier)
  expect_documented(report)
  expect report.ownership[1].standing == :documented
  expect citations_of(report.ownership[1]) == [citation]
}

test "editions that differ on a sale each keep their citation, in just the accounts that conflict" {
  var dossier = oster(["first"])
  dossier.accounts[0].sources.push("first")
  dossier.accounts.push(Account { ..dossier.accounts[1], to: "cy", sources: ["second"] })
  report = reviewed(dossier)
  conflict =
    report.findings.first_where(each => each.gap.kind == :conflict) else panic("they differ")
  expect conflict.gap.records.map(citations_of)
    == [["Oster (1994), no. 61"], ["Oster (2010), no. 74"]]
  expect conflict.gap.records.all(record => report.ownership.has(record))
  expect citations_of(report.ownership[1]) == ["Bill of 1912", "Oster (2010), no. 74"]
}

// A bill and the first edition each tell of a sale in 1950.
fn sold_by_two_accounts() -> Dossier {
  var dossier = oster(["bill"])
  dossier.accounts[1].date = date("1950")
  dossier.accounts.push(Account { ..dossier.accounts[1], sources: ["first"] })
  dossier
}

test "an old edition that supports a sale is in the conflict with the edition that denies it" {
  var dossier = sold_by_two_accounts()
  dossier.accounts.push(Account { ..owned("ann", "1955"), sources: ["second"] })
  if each(false, true) { dossier.accounts.reverse() }
  report = reviewed(dossier)
  expect report.recommendation == :research
  conflict =
    report.findings.last_where(each => each.gap.kind == :conflict) else panic("they differ")
  expect "{conflict.gap.span}" == "1950-01-01 to 1955-12-31"
  expect conflict.gap.records.map(citations_of)
    == [["Bill of 1912"], ["Oster (1994), no. 61"], ["Oster (2010), no. 74"]]
  expect report.ownership[2..5] == conflict.gap.records[..]
}

test "with no conflict, the supporting account cites the current edition" {
  report = reviewed(sold_by_two_accounts())
  expect report.recommendation == :proceed
  expect citations_of(report.ownership[3]) == ["Oster (2010), no. 74"]
}

test "a conflict with a stay lists a vaguer account of either side, and keeps its dates" {
  stayed = Account { ..stay("Germany", "1950", "1970"), sources: ["register"] }
  abroad = Account { ..sale("ann", "bo", "1960"), country: "France", sources: ["bill"] }
  var dossier = oster([])
  dossier.sources.push(Source { id: "register", kind: :custody_register, citation: "Register" })
  told: List<Account> = [
    stayed,
    Account { ..stayed, until: date("unknown"), sources: ["first"] },
    abroad,
    Account { ..abroad, date: date("unknown"), country: none, sources: ["first"] },
  ]
  dossier.accounts = [dossier.accounts[0]] + told
  conflict = reviewed(dossier).findings.first_where(each => each.gap.kind == :conflict)
    else panic("the sale is during the stay")
  expect "{conflict.gap.span}" == "1960-01-01 to 1960-12-31"
  expect conflict.gap.records.map(record => record.account) == told
  expect conflict.gap.records.flat_map(citations_of).count(cited => cited.contains("1994")) == 2
}
