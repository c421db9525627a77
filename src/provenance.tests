import ./dossier { Account }
import ./evidence { EventKind }
import ./reviews { french_review, german_review }
import ./samples {
  citing, crossing, date, held, museum_policy, owned, painting, passed, sale, stay, years,
}

fn ranking(report: Report) -> List<Text> {
  report.findings.map(each => "{each.action.name} {each.gap.kind.name} {years(each.gap.span)}")
}

test "a documented history proceeds, and is put in order" {
  report = french_review("cy", [
    sale("bo", "cy", "c. 1955"),
    passed(:returned, "museum", "ann", "1920"),
    passed(:loan, "ann", "museum", "1920"),
    sale("ann", "bo", "1958"),
  ])
  expect report.recommendation == :proceed and report.findings.is_empty()
  expect report.ownership.map(record => record.summary) == [
    "made by artist, in France",
    "sold by artist to ann",
    "sold by ann to bo",
    "sold by bo to cy",
    "offered by cy, in France",
  ]
  expect report.custody.map(record => record.account.kind) == [:loan, :returned]
}

test "a dossier with no accounts is one long gap" {
  expect ranking(review(painting("ann", []), museum_policy())) == ["escalate ownership 1900-2020"]
}

test "a gap is escalated if it could overlap a concern, and otherwise researched" {
  later = sale("bo", "cy", "1960")
  expect french_review("cy", [later]).findings.map(finding => finding.concerns) == [["War"]]
  expect french_review("cy", [owned("ann", "1945-12-31"), later]).recommendation == :escalate
  expect french_review("cy", [owned("ann", "c. 1950"), later]).recommendation == :escalate
  expect french_review("cy", [owned("ann", "1946-01-01"), later]).recommendation == :research
}

test "possession doesn't move a gap out of a period of concern" {
  sighting =
    each(held("ann", "1950"), held("dealer", "1950"), citing(owned("ann", "1950"), [:label]))
  expect ranking(french_review("cy", [sighting, sale("bo", "cy", "1960")]))[0]
    == "escalate ownership 1910-1960"
}

test "a gap abroad is escalated until a documented stay covers the period" {
  abroad = [
    crossing("France", "Canada", "1920"),
    sale("bo", "cy", "1950"),
    crossing("Canada", "France", "1960"),
  ]
  throughout = stay("Canada", "1925", "1948")
  expect ranking(french_review("cy", abroad)) == ["escalate ownership 1910-1950"]
  expect ranking(french_review("cy", abroad + [throughout])) == ["research ownership 1910-1950"]
  expect french_review("cy", abroad + [citing(throughout, [:letter])]).recommendation == :escalate
  expect french_review("cy", abroad + [stay("Canada", "1925", "1945")]).recommendation == :escalate
}

test "an undocumented crossing could be on the first or last day of a stay" {
  (from, until, action) = each(
    ("1933-01-01", "1950", Action.escalate),
    ("1930", "1945-12-31", Action.escalate),
    ("1932-12-31", "1946-01-01", Action.research),
  )
  expect french_review("ann", [stay("Canada", from, until)]).recommendation == action
}

test "a gap before the policy's date is only noted, unless it could overlap a concern" {
  policy = Policy { ..museum_policy(), documented_since: date("1970") }
  early = french_review("cy", [sale("bo", "cy", "1920")], policy)
  expect early.recommendation == :proceed and ranking(early) == ["proceed ownership 1910-1920"]
  expect french_review("cy", [sale("bo", "cy", "1960")], policy).recommendation == :escalate
}

test "a seizure is escalated at any date" {
  policy = Policy { ..museum_policy(), documented_since: date("1970") }
  report = french_review(
    "ann",
    [citing(passed(:seizure, "ann", "bo", "1914"), []), passed(:restitution, "bo", "ann", "1919")],
    policy,
  )
  expect ranking(report) == ["escalate seizure 1914-1914", "proceed ownership 1910-1919"]
}

test "gaps are ranked by action, kind and length" {
  report = french_review("di", [
    owned("bo", "1912"),
    crossing("France", "Canada", "1930"),
    Account { ..owned("bo", "1950"), country: "France" },
    owned("cy", "1970"),
    sale("cy", "di", "1980"),
  ])
  expect report.recommendation == :escalate
  expect ranking(report)
    == ["escalate border 1930-1950", "research ownership 1950-1970", "research ownership 1910-1912"]
}

test "of two gaps that are as long, the earlier is first" {
  report = french_review("cy", [
    owned("ann", "1950-03-01"),
    owned("bo", "1950-09-01"),
    owned("bo", "1970-03-01"),
    owned("cy", "1970-09-01"),
  ])
  expect ranking(report) == ["research ownership 1950-1950", "research ownership 1970-1970"]
}

test "a documented sale in a period and place of concern is pointed out" {
  report = french_review("bo", [sale("ann", "bo", "1938")])
  expect report.recommendation == :proceed
  expect report.cautions.map(each => (each.record.summary, each.concerns))
    == [("sold by ann to bo", ["War"])]
  expect french_review("bo", [Account { ..sale("ann", "bo", "1938"), country: "Canada" }]).cautions
    .is_empty()
}

test "a documented transfer of any kind is pointed out if even one of its days is of concern" {
  kind = each(EventKind.gift, EventKind.sale, EventKind.inheritance, EventKind.restitution)
  (when, is_listed) = each(
    ("1930..1950", true),
    ("1920..1933-01-30", true),
    ("1945-05-08..1950", true),
    ("1920..1933-01-29", false),
    ("1945-05-09..1950", false),
  )
  passing = Account { ..passed(kind, "ann", "bo", when), country: "Germany" }
  report = german_review("1905", "bo", [sale("artist", "ann", "1912"), passing])
  expect report.recommendation == :proceed
  expect report.cautions.map(each => (each.record.account, each.concerns))
    == if is_listed { [(passing, ["Nazi Germany"])] } else { [] }
}

test "an inventory, or a sale that's a gap already, isn't pointed out as a documented transfer" {
  report =
    french_review("bo", [owned("ann", "1936"), citing(sale("ann", "bo", "1938"), [:testimony])])
  expect report.cautions.is_empty()
}

test "a restitution isn't escalated by itself" {
  expect french_review("bo", [passed(:restitution, "ann", "bo", "1950")]).findings.is_empty()
}

test "a stay's first and last days rule a place out for a gap in ownership" {
  abroad = [
    crossing("France", "Canada", "1920"),
    stay("Canada", "1933-01-01", "1945-12-31"),
    crossing("Canada", "France", "1960"),
  ]
  expect ranking(french_review("bo", abroad)) == ["research ownership 1910-2020"]
}
