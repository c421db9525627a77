import ./dossier { Account }
import ./evidence { EventKind, SourceKind }
import ./provenance { Action }
import ./reviews {
  accounts_in, german_review, orders_of_entry, outline, review_from_1912, victim_review,
}
import ./samples { citing, crossing, owned, passed, sale, stay }
import ./wording

fn sold(when: Str, kind: EventKind = :sale) -> Account {
  Account { ..passed(kind, "ann", "bo", when), event: "loss", country: "Germany" }
}

fn seized(from: Str, when: Str, source: SourceKind = :restitution_order) -> Account {
  Account { ..citing(passed(:seizure, from, "ed", when), [source]), event: "loss" }
}

test "a documented seizure joins up, and is escalated but not listed for duress" {
  source = each(SourceKind.restitution_order, SourceKind.settlement_agreement)
  report = victim_review("bo", [seized("ann", "1939", source), sale("ed", "bo", "1960")])
  expect outline(report) == ["escalate seizure 1939-01-01 to 1939-12-31"]
  expect report.cautions.is_empty()
}

test "an undocumented seizure is also a gap in ownership, which says what would prove it" {
  report = victim_review("bo", [seized("ann", "1939", :official_record), sale("ed", "bo", "1960")])
  expect outline(report)
    == ["escalate seizure 1939-01-01 to 1939-12-31", "escalate ownership 1912-01-01 to 1960-12-31"]
  expect report.findings[1].gap.documents
    == [`For "loss": restitution order or settlement agreement`]
}

test "a documented seizure is one finding, with the days that its documented accounts allow" {
  told = [seized("ann", "1930s"), seized("ann", "1938..1941"), seized("ann", "1939", :letter)]
  report = victim_review("ed", told)
  expect outline(report) == ["escalate seizure 1938-01-01 to 1939-12-31"]
  expect accounts_in(report.findings[0].gap.records) == told
}

test "each account of an undocumented seizure is a finding" {
  report = victim_review("ed", [seized("ann", "1930s", :letter), seized("ann", "1939", :testimony)])
  expect outline(report) == [
    "escalate seizure 1930-01-01 to 1939-12-31",
    "escalate seizure 1939-01-01 to 1939-12-31",
    "escalate ownership 1912-01-01 to 2026-11-02",
  ]
}

test "a persecuted party's sale or gift is presumed forced if it could share a day with their concern" {
  kind = each(EventKind.sale, EventKind.gift)
  (when, days) = each(
    ("1938-11-20", "1938-11-20"),
    ("c. 1930", "1925-01-01 to 1935-12-31"),
    ("1920..1933-01-30", "1920-01-01 to 1933-01-30"),
    ("1945-05-08", "1945-05-08"),
  )
  report = victim_review("bo", [sold(when, kind)])
  expect outline(report) == ["escalate forced_sale {days}"]
  expect report.recommendation == :escalate and report.cautions.is_empty()
  expect wording.text(report).contains("ESCALATE. A sale or gift is presumed forced")

  finding = report.findings[0]
  expect finding.concerns == ["Nazi Germany"]
  expect accounts_in(finding.gap.records) == [sold(when, kind)]
  expect finding.gap.documents == ["A restitution order, or a settlement with ann or their heirs"]
}

test "a persecuted party's sale before or after their concern isn't presumed forced" {
  report = victim_review("bo", [sold(each("1932", "1933-01-29", "1945-05-09"))])
  expect report.recommendation == :proceed and report.findings.is_empty()
}

test "an inheritance, or a sale by someone who wasn't persecuted, is only listed for duress" {
  (kind, persecuted) =
    each((EventKind.inheritance, "ann"), (EventKind.restitution, "ann"), (EventKind.sale, "bo"))
  report = review_from_1912("bo", [sold("1938-11-20", kind)], persecuted: [persecuted])
  expect report.recommendation == :proceed and report.findings.is_empty()
  expect report.cautions.map(each => each.record.account) == [sold("1938-11-20", kind)]
}

fn in_switzerland() -> List<Account> {
  [crossing("Germany", "Switzerland", "1930"), stay("Switzerland", "1931", "1946")]
}

test "a refugee's sale abroad is presumed forced" {
  accounts = in_switzerland() + [Account { ..sold("1941"), country: "Switzerland" }]
  report = victim_review("bo", accounts, offered_in: "Switzerland")
  expect outline(report) == ["escalate forced_sale 1941-01-01 to 1941-12-31"]
  expect report.findings[0].concerns == ["Nazi Germany"]
  expect review_from_1912("bo", accounts, "Switzerland").recommendation == :proceed
}

test "any account that names a persecuted giver counts, however weak" {
  rumour = citing(sold("1938"), [:testimony])
  expect outline(victim_review("bo", [rumour])) == [
    "escalate forced_sale 1938-01-01 to 1938-12-31",
    "escalate ownership 1912-01-01 to 2026-11-02",
  ]

  other = Account { ..sold("1938"), from: each(none, "cy") }
  report = victim_review("bo", [other, rumour])
  expect outline(report)[0] == "escalate forced_sale 1938-01-01 to 1938-12-31"
  expect accounts_in(report.findings[0].gap.records) == [other, rumour]
}

fn forced_days(accounts: List<Account>) -> List<Text> {
  found = victim_review("bo", accounts).findings.filter(each => each.gap.kind == :forced_sale)
  found.map(each => "{each.gap.span}")
}

test "a sale has its event's own days, which only its documented accounts narrow" {
  vague = sold("c. 1930")
  expect forced_days([vague, owned("bo", "1931")]) == ["1925-01-01 to 1935-12-31"]
  expect forced_days([vague, citing(sold("1932"), [:letter])]) == ["1925-01-01 to 1935-12-31"]
  expect forced_days([vague, sold("1934..1950")]) == ["1934-01-01 to 1935-12-31"]
  expect forced_days([vague, sold("1932")]) == []
  expect forced_days([citing(vague, [:letter]), sold("1932")]) == []
  expect forced_days([sold("1930"), sold("1950")]) == ["1930-01-01 to 1950-12-31"]
}

test "a forced sale is ranked just after seizures" {
  report = victim_review("di", [sold("1935"), passed(:seizure, "bo", "ed", "1939-03-01")])
  expect report.findings.map(each => each.gap.kind) == [:seizure, :forced_sale, :ownership]
}

test "the recommendation's line says how many transfers there are to check for duress" {
  (accounts, seller, line): (List<Account>, Str, Str) = each(
    ([sold("1932")], "bo", "PROCEED. The history meets the policy."),
    (
      [sold("1938-11-20", :inheritance)],
      "bo",
      "PROCEED. The history meets the policy. There is 1 transfer to check for duress.",
    ),
    (
      [sold("1935"), sale("bo", "cy", "1938"), sale("cy", "di", "1940")],
      "di",
      "ESCALATE. A sale or gift is presumed forced, and isn't resolved. There are 2 transfers to check for duress.",
    ),
  )
  expect wording.text(victim_review(seller, accounts)).lines()[1] == "Recommendation: {line}"
}

// A generated history showed this. The work may never have come back from ed.
test "a vaguely dated seizure could be after a restitution that ends some other loss" {
  report =
    victim_review("ann", [passed(:restitution, "cy", "ann", "1920"), seized("ann", "before 1940")])
  expect outline(report)
    == ["escalate seizure 1905-01-01 to 1940-12-31", "escalate ownership 1912-01-01 to 2026-11-02"]
}

test "a sale in a range is presumed forced only by the end that its \"c.\" is written on" {
  (when, action, expected): (Str, Action, List<Text>) = each(
    ("c. 1930..1932", :proceed, []),
    ("c. 1930..c. 1932", :escalate, ["escalate forced_sale 1925-01-01 to 1937-12-31"]),
  )
  for order in orders_of_entry([sale("artist", "ann", "1912"), sale("ann", "bo", when)]) {
    report = german_review("1905", "bo", order, persecuted: ["ann"])
    expect report.recommendation == action and outline(report) == expected
  }
}
