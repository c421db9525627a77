// How the gaps are ranked, and when the work may proceed.
part of promises

// Every gap ended before the date from which the policy needs documents.
pub spec fn has_only_early_gaps(report: Report, policy: Policy) -> Bool {
  every finding in report.findings {
    policy.documented_since is some(since)
      and finding.gap.span.last < since.span(policy.circa_years).first
  }
}
