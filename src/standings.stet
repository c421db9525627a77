// Decides how far each account can be relied on. That takes three stages:
// 1. `by_sources` judges each account on its own sources, as documented or unproved.
// 2. `settle` disputes the accounts that conflict, and picks one to stand for each other event.
// 3. `dispute` disputes any event that `Timeline.new` then finds has to be both early and late.
import ./conflicts
import ./dossier { Account, Dossier }
import ./editions { Editions }
import ./evidence { Source }
import ./history { Record }
import ./policy { Policy }
import ./promises

// An account that gives way agrees with a documented one, which stands for their event. If it has
// adequate sources of its own it's corroborating, and `pooling` adds its facts to that one's. A
// report shows both kinds as supporting.
pub table Standing | is_relied_on: Bool | gives_way: Bool {
  given            | true               | false  // The making or the offer.
  documented       | true               | false
  unproved         | false              | false
  disputed         | false              | false  // However good its own sources are.
  corroborating    | false              | true
  supporting       | false              | true
}

pub fn by_sources(
  account: Account,
  sources: [Source],
  editions: Editions,
  custodians: Set<Text>,
  policy: Policy,
) -> Standing {
  is_of_custodian = (account.to else account.party) is some(party) and custodians.has(party)
  is_adequate =
    evidence.is_adequate(account.kind, sources, policy.secondary_sources, is_of_custodian, editions)
  if is_adequate { :documented } else { :unproved }
}

// Returns the parties who may have had the work without owning it.
pub fn custodians_in(dossier: Dossier) -> Set<Text> {
  claim every id: Text {
    if promises.is_custodian(id, dossier) { result.has(id) }
  }

  var custodians = Set<Text>()
  for party in dossier.parties {
    if party.role == :dealer { custodians.add(party.id) }
  }

  for account in dossier.accounts {
    if custodian_in(account) is some(party) { custodians.add(party) }
    if account.via is some(party) { custodians.add(party) }
  }

  if dossier.offer.via is some(party) { custodians.add(party) }

  custodians
}

fn custodian_in(account: Account) -> Text? {
  match account.kind {
    :loan | :consignment | :deposit | :seizure => account.to
    :returned => account.from
    else => none
  }
}

// Stops relying on records that conflict, and lets one documented record stand for each event on
// which the accounts agree. A stay moves nothing, so each documented account of one can stand.
pub fn settle(records: [Record]) -> List<Record> {
  claim result.size == records.size
  claim every at, record in records {
    result[at] == Record { ..record, standing: result[at].standing }
      and (result[at].standing == record.standing or not result[at].standing.is_relied_on)
  }

  claim every at, record in records {
    if promises.is_contested(record, records) { result[at].standing == :disputed }
  }

  claim every at, record in records {
    if result[at].standing.gives_way and not record.standing.gives_way {
      any lead in records {
        lead.standing == :documented and lead.account.event == record.account.event
      }
    }
  }

  claim every at, record in records {
    if result[at].standing == :corroborating { record.standing is :documented | :corroborating }
  }

  is_contested = conflicts.contested(records)
  weighed = List.filled_by(records.size, at => {
    if is_contested[at] { Record { ..records[at], standing: :disputed } } else { records[at] }
  })

  var leads = Map<Text, Int>()
  for at, record in weighed {
    invariant every event, position in leads {
      0 <= position < at
        and records[position].standing == :documented
        and records[position].account.event == event
    }

    if record.standing != :documented { continue }
    edit lead = leads.get_or_insert(record.account.event, at)
    if vagueness(record) < vagueness(weighed[lead]) { lead = at }
  }

  List.filled_by(weighed.size, at => {
    record = weighed[at]
    has_lead = leads.get(record.account.event) is some(lead) and lead != at
    match record.standing {
      :documented if has_lead and record.account.kind != :stay => Record {
        ..record,
        standing: :corroborating,
      }
      :unproved if has_lead => Record { ..record, standing: :supporting }
      else => record
    }
  })
}

// The parties count most, as `pooling` can fill in the rest.
fn vagueness(record: Record) -> (Int, Int, Int) {
  account = record.account
  (
    [account.from, account.to].count(fact => fact is none),
    [account.via, account.country].count(fact => fact is none),
    record.span.days(),
  )
}

// Stops relying on the accounts of these events.
pub fn dispute(edit records: List<Record>, events: Set<Text>) {
  claim only_loses_standing(records, old records)

  for edit record in records {
    if not events.has(record.account.event) { continue }
    if record.standing == :documented { record.standing = :disputed }
    if record.standing == :corroborating { record.standing = :supporting }
  }
}

// The records are as they were, except that some may now be disputed, or no longer corroborate.
pub spec fn only_loses_standing(records: [Record], before: [Record]) -> Bool {
  records.size == before.size and every at, record in before {
    records[at] == record
      or records[at] == Record { ..record, standing: :disputed }
      or (record.standing == :corroborating
        and records[at] == Record { ..record, standing: :supporting })
  }
}

pub proof fn disputing_keeps_the_rules(
  records: [Record],
  before: [Record],
  dossier: Dossier,
  policy: Policy,
) {
  require only_loses_standing(records, before)
  require promises.are_as_entered(before, dossier, policy)
  claim promises.are_as_entered(records, dossier, policy)
  claim every record in records { promises.comes_from(record, dossier, policy) }
  claim if promises.stand_on_evidence(before, policy) {
    promises.stand_on_evidence(records, policy)
  }

  claim if promises.contested_are_disputed(before) { promises.contested_are_disputed(records) }
}
