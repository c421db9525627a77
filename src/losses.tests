import ./dossier { Account }
import ./evidence { SourceKind }
import ./provenance { Report }
import ./samples { citing, german_review, outline, passed, sale }

// The artist sold the work to ann in 1912.
fn report_of(seller: Str, accounts: List<Account>) -> Report {
  german_review("1905", seller, [sale("artist", "ann", "1912")] + accounts)
}

fn seized(from: Str, when: Str, source: SourceKind = :restitution_order) -> Account {
  Account { ..citing(passed(:seizure, from, "ed", when), [source]), event: "loss" }
}

fn accounts_in(records: [Record]) -> List<Account> { records.map(record => record.account) }

test "a documented seizure joins up, and is escalated but not listed for duress" {
  source = each(SourceKind.restitution_order, SourceKind.settlement_agreement)
  report = report_of("bo", [seized("ann", "1939", source), sale("ed", "bo", "1960")])
  expect outline(report) == ["escalate seizure 1939-01-01 to 1939-12-31"]
  expect report.cautions.is_empty()
}

test "any other seizure is a gap too, which says what would prove it" {
  report = report_of("bo", [seized("ann", "1939", :official_record), sale("ed", "bo", "1960")])
  expect outline(report)
    == ["escalate seizure 1939-01-01 to 1939-12-31", "escalate ownership 1912-01-01 to 1960-12-31"]
  expect report.findings[1].gap.documents
    == [`For "loss": restitution order or settlement agreement`]
}

test "a documented seizure is one finding, with the days that its documented accounts allow" {
  told = [seized("ann", "1930s"), seized("ann", "1938..1941"), seized("ann", "1939", :letter)]
  report = report_of("ed", told)
  expect outline(report) == ["escalate seizure 1938-01-01 to 1939-12-31"]
  expect accounts_in(report.findings[0].gap.records) == told
}

test "each account of an undocumented seizure is a finding" {
  report = report_of("ed", [seized("ann", "1930s", :letter), seized("ann", "1939", :testimony)])
  expect outline(report) == [
    "escalate seizure 1930-01-01 to 1939-12-31",
    "escalate seizure 1939-01-01 to 1939-12-31",
    "escalate ownership 1912-01-01 to 2026-11-02",
  ]
}
