// How the gaps are ranked, and when the work may proceed.
part of promises

// Every gap ended before the date from which the policy needs documents.
pub spec fn has_only_early_gaps(report: Report, policy: Policy) -> Bool {
  every finding in report.findings {
    policy.documented_since is some(since)
      and finding.gap.span.last < since.span(policy.circa_years).first
  }
}

pub spec fn is_most_serious_first(findings: [Finding]) -> Bool {
  every at in 1..findings.size { not outranks(findings[at], findings[at - 1]) }
}

spec fn outranks(a: Finding, b: Finding) -> Bool {
  if a.action != b.action { return a.action == :escalate or b.action == :proceed }
  if a.gap.kind != b.gap.kind { return gravity(a.gap.kind) > gravity(b.gap.kind) }

  (x, y) = (a.gap.span, b.gap.span)
  longer_by = (x.last - x.first) - (y.last - y.first)
  longer_by > 0 or (longer_by == 0 and x.first < y.first)
}

spec fn gravity(kind: GapKind) -> Int {
  match kind {
    :seizure => 6
    :forced_sale => 5
    :ownership => 4
    :conflict => 3
    :border => 2
    :custody => 1
  }
}
