// An account is documented only by enough sources, and possession never proves ownership.
part of promises

// One author's word doesn't prove an account by being cited in several editions, even in a
// conflict.
pub spec fn counts_editions_once(report: Report, dossier: Dossier, policy: Policy) -> Bool {
  every record in records_in(report) {
    current = editions.current_editions(record.account.sources, dossier.sources)
    record.standing != :documented
      or evidence.are_enough(current, record.account.kind, policy.secondary_sources)
  }
}
