// When the parties were persecuted. That goes by a concern's period alone, since refugees sold
// abroad.
import ./dates { Span }
import ./dossier { Party }
import ./gaps { Gap }
import ./history { History, Record }
import ./policy { Concern, Name, Policy }
import ./promises

pub fn could_be_under(party: Party, concern: Concern, span: Span, policy: Policy) -> Bool {
  party.persecuted.has(concern.name) and concern.period.span(policy.circa_years).overlaps(span)
}

// Says whether the party was persecuted on any day of `span`.
pub fn could_be_during(party: Party, span: Span, policy: Policy) -> Bool {
  claim result == any day: Int {
    span.has(day) and promises.was_persecuted_on(day, party, policy)
  }

  prove every concern in policy.concerns {
    first = max(span.first, concern.period.span(policy.circa_years).first)
    if could_be_under(party, concern, span, policy) {
      span.has(first) and promises.was_persecuted_on(first, party, policy)
    }
  }

  policy.concerns.any(concern => could_be_under(party, concern, span, policy))
}

pub fn is_sale_or_gift_by(record: Record, party: Party) -> Bool {
  record.account.kind is :sale | :gift and record.account.from == party.id
}

// Returns the parties whose concerns count for a gap wherever the work was.
pub fn exposed_in(gap: Gap, parties: [Party], history: History) -> List<Party> {
  claim every party in result { parties.has(party) and gap.kind is :forced_sale | :ownership }
  claim every party in parties {
    if gap.kind == :ownership and promises.is_owner_in(gap, party) {
      result.has(party) or party.persecuted.is_empty()
    }
  }

  if gap.kind is not :forced_sale | :ownership { return [] }
  persecuted = parties.filter(party => not party.persecuted.is_empty())
  if gap.kind == :forced_sale {
    return persecuted.filter(party => gap.records.any(record => is_sale_or_gift_by(record, party)))
  }

  first = first_owners(gap, history)
  persecuted.filter(party => first.has(party.id) or is_said_to_own_it(party, gap))
}

// The account that stands for a gap's first event may leave its receiver to another.
fn first_owners(gap: Gap, history: History) -> List<Name> {
  start = gap.records[0].account
  if (start.to else start.party) is some(owner) { return [owner] }
  history.accounts_of(start.event).filter_map(record => record.account.to)
}

// Goes by the accounts between the gap's ends. To say that they parted with the work is to say that
// they owned it.
fn is_said_to_own_it(party: Party, gap: Gap) -> Bool {
  any at in 1..gap.records.size - 1 {
    account = gap.records[at].account
    account.party == party.id or account.to == party.id or account.from == party.id
  }
}
