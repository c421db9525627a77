// Writes a report for people to read.
import printf
import ./history { Record }
import ./losses { ResolvedLoss }
import ./provenance { Action, Finding, Report }
import ./standings { Standing }

table advice(action: Action, has_forced_sale: Bool) -> Str {
  :proceed  | _     => "PROCEED. The history meets the policy."
  :research | _     => "RESEARCH. There are gaps, but none could overlap a period and place of concern."
  :escalate | true  => "ESCALATE. A sale or gift is presumed forced, and isn't resolved."
  :escalate | false => "ESCALATE. A gap could overlap a period and place of concern, or the work was seized."
}

table duress_note(transfers: Int) -> Text {
  0    => ""
  1    => " There is 1 transfer to check for duress."
  else => " There are {transfers} transfers to check for duress."
}

table urgency(action: Action) -> Str {
  :proceed  => "tolerated by the policy"
  :research => "research"
  :escalate => "escalate"
}

table remark(standing: Standing) -> Str {
  :given                        => "taken as given"
  :documented                   => "documented"
  :unproved                     => "not proved"
  :disputed                     => "disputed"
  :corroborating or :supporting => "supporting account"
}

pub fn text(report: Report) -> Text {
  has_forced_sale = report.findings.any(finding => finding.gap.kind == :forced_sale)
  var lines: List<Text> = [
    "Provenance review: {report.title}",
    "Recommendation: {advice(report.recommendation, has_forced_sale)}{duress_note(report.cautions.size)}",
  ]
  if not report.findings.is_empty() { lines += ["", "GAPS, MOST SERIOUS FIRST"] }
  for at, finding in report.findings { lines += [""] + finding_lines(at + 1, finding) }

  if not report.resolved.is_empty() { lines += ["", "RESOLVED LOSSES"] }
  for at, loss in report.resolved { lines += [""] + resolved_lines(at + 1, loss) }

  if not report.cautions.is_empty() { lines += ["", "DOCUMENTED TRANSFERS TO CHECK FOR DURESS"] }
  for caution in report.cautions {
    lines.push("- {headline(caution.record)} ({caution.concerns.join("; ")})")
  }

  lines += section("OWNERSHIP", report.ownership)
  lines += section("CUSTODY, WHICH ISN'T OWNERSHIP", report.custody)
  lines += section("CROSSINGS AND STAYS", report.whereabouts)

  // A line break in a name or a citation mustn't be able to pass for a line of the report.
  lines.map(line => printf.replace_control_chars(line) + "\n").join("")
}

fn finding_lines(rank: Int, finding: Finding) -> List<Text> {
  gap = finding.gap
  var body: List<Text> = [gap.problem]
  if not finding.concerns.is_empty() { body.push("Could overlap: {finding.concerns.join("; ")}") }
  body += ["Accounts:"] + gap.records.flat_map(record_lines)
  body += ["Documents that might close it:"] + gap.documents.map(document => "- {document}")
  ["{rank}. {gap.kind.title}, {gap.span} ({urgency(finding.action)})"]
    + body.map(line => "   {line}")
}

fn resolved_lines(number: Int, loss: ResolvedLoss) -> List<Text> {
  var body: List<Text> = ["Accounts:"] + loss.records.flat_map(record_lines)
  body += ["Resolved by:"] + loss.resolved_by.flat_map(record_lines)
  ["{number}. {loss.kind.title}, {loss.span}"] + body.map(line => "   {line}")
}

fn section(title: Text, records: [Record]) -> List<Text> {
  if records.is_empty() { [] } else { ["", title] + records.flat_map(record_lines) }
}

fn record_lines(record: Record) -> List<Text> {
  ["- {headline(record)} [{record.account.event}: {remark(record.standing)}]"]
    + record.sources.map(source => "    {source.citation} ({source.kind.words})")
}

fn headline(record: Record) -> Text {
  date = "{record.account.date}"
  "{if date == "unknown" { "undated" } else { date }}: {record.summary}"
}
