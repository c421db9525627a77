// When the parties were persecuted. That goes by a concern's period alone, since refugees sold
// abroad.
import ./dates { Span }
import ./dossier { Party }
import ./gaps { Gap }
import ./history { Record }
import ./policy { Concern, Policy }

pub fn could_be_under(party: Party, concern: Concern, span: Span, policy: Policy) -> Bool {
  party.persecuted.has(concern.name) and concern.period.span(policy.circa_years).overlaps(span)
}

// Says whether the party was persecuted on any day of `span`.
pub fn could_be_during(party: Party, span: Span, policy: Policy) -> Bool {
  policy.concerns.any(concern => could_be_under(party, concern, span, policy))
}

pub fn is_sale_or_gift_by(record: Record, party: Party) -> Bool {
  record.account.kind is :sale | :gift and record.account.from == party.id
}

// Returns those of the `persecuted` whose concerns count for a gap wherever the work was.
pub fn exposed_in(gap: Gap, persecuted: [Party]) -> List<Party> {
  persecuted.filter(party => {
    gap.kind == :forced_sale and gap.records.any(record => is_sale_or_gift_by(record, party))
  })
}
