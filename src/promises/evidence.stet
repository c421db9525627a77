// An account is documented only by enough sources, and possession never proves ownership.
part of promises

// One author's word doesn't prove an account by being cited in several editions, even in a
// conflict.
pub spec fn counts_editions_once(report: Report, dossier: Dossier, policy: Policy) -> Bool {
  every record in records_in(report) {
    current = current_editions(record.account.sources, dossier.sources)
    record.standing != :documented
      or are_enough(current, record.account.kind, policy.secondary_sources)
  }
}

// Only the making and the offer are taken as given, and an account only gives way to another of
// its event that has enough sources.
pub spec fn stand_on_evidence(records: [Record], policy: Policy) -> Bool {
  every record in records {
    match record.standing {
      :given => record.account.kind is :made | :offered
      :documented | :corroborating => has_enough_sources(record, policy)
      :supporting => have_evidence_of(records, record.account.event, policy)
      :unproved | :disputed => true
    }
  }
}

pub spec fn has_enough_sources(record: Record, policy: Policy) -> Bool {
  are_enough(record.sources, record.account.kind, policy.secondary_sources)
}

pub spec fn have_evidence_of(records: [Record], event: Text, policy: Policy) -> Bool {
  any record in records {
    record.account.event == event and has_enough_sources(record, policy)
  }
}

// There's a primary source for the event, or as many secondary ones as can stand in for one.
pub spec fn are_enough(
  sources: [Source],
  event: EventKind,
  secondary_needed: SourceCount?,
) -> Bool {
  (any source in sources { weight(event, source.kind) == :primary })
    or (secondary_needed is some(needed)
      and sources.count(source => weight(event, source.kind) == :secondary) >= needed)
}

pub spec fn is_soundly_judged(record: Record, dossier: Dossier) -> Bool {
  record.standing != :documented or is_more_than_possession(record.account, record.sources, dossier)
}

// Ownership needs a source that shows more than possession. A custodian's needs the record of a
// transfer, and a seizure or a settlement needs the record of a loss being put right.
spec fn is_more_than_possession(account: Account, sources: [Source], dossier: Dossier) -> Bool {
  if account.kind.subject != :ownership { return true }
  if account.kind is :seizure | :settlement {
    return any source in sources { is_record_of_redress(source.kind) }
  }

  if (account.to else account.party) is some(owner) and is_custodian(owner, dossier) {
    return account.kind != :owned and any source in sources { is_title_document(source.kind) }
  }

  any source in sources { not shows_only_possession(source.kind) }
}

pub spec fn is_custodian(id: Str, dossier: Dossier) -> Bool {
  (any party in dossier.parties { party.id == id and party.role == :dealer })
    or dossier.offer.via == id
    or any account in dossier.accounts {
      (account.kind is :loan | :consignment | :deposit | :seizure and account.to == id)
        or (account.kind == :returned and account.from == id)
        or account.via == id
    }
}

// The sources that record ownership passing from one party to another.
pub spec fn is_title_document(source: SourceKind) -> Bool {
  source is :bill_of_sale | :auction_record | :deed_of_gift | :will | :probate_record
    | :restitution_order
}

// The sources that record a loss being put right.
pub spec fn is_record_of_redress(source: SourceKind) -> Bool {
  source is :restitution_order | :settlement_agreement
}

// The sources that show only who had the work, or where it was.
pub spec fn shows_only_possession(source: SourceKind) -> Bool {
  source is :loan_agreement | :consignment_note | :stock_book | :custody_register | :receipt
    | :exhibition_catalogue | :label | :photograph | :export_licence | :customs_record
    | :shipping_record
}
