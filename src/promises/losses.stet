// A seizure or a presumed forced sale is escalated until an account resolves it.
part of promises

pub spec fn escalates_every_open_loss(report: Report, dossier: Dossier, policy: Policy) -> Bool {
  list_every_open_loss(gaps_in(report), records_in(report), dossier.parties, policy)
    and every finding in report.findings {
      finding.gap.kind is not :seizure | :forced_sale
        or (finding.action == :escalate and report.recommendation == :escalate)
    }
}

// Each account of a loss that isn't resolved is in a gap of that kind.
pub spec fn list_every_open_loss(
  found: [Gap],
  records: [Record],
  parties: [Party],
  policy: Policy,
) -> Bool {
  every record in records {
    is_resolved(record.account.event, records, parties, policy)
      or ((record.account.kind != :seizure or list_as(:seizure, record, found))
        and (not is_presumed_forced(record, records, parties, policy)
          or list_as(:forced_sale, record, found)))
  }
}

pub spec fn list_as(kind: GapKind, record: Record, found: [Gap]) -> Bool {
  any gap in found { gap.kind == kind and gap.records.has(record) }
}

pub spec fn is_presumed_forced(
  record: Record,
  records: [Record],
  parties: [Party],
  policy: Policy,
) -> Bool {
  record.account.kind is :sale | :gift and any giver in parties {
    record.account.from == giver.id
      and could_be_while_persecuted(record.account.event, giver, records, policy)
  }
}

pub spec fn could_be_while_persecuted(
  event: Str,
  party: Party,
  records: [Record],
  policy: Policy,
) -> Bool {
  any day: Int {
    could_be_on(event, day, records, policy) and was_persecuted_on(day, party, policy)
  }
}

pub spec fn is_resolved(loss: Str, records: [Record], parties: [Party], policy: Policy) -> Bool {
  any attempt in records { puts_right(attempt, loss, records, parties, policy) }
}

pub spec fn puts_right(
  attempt: Record,
  loss: Str,
  records: [Record],
  parties: [Party],
  policy: Policy,
) -> Bool {
  account = attempt.account
  paper: SourceKind = if account.kind == :restitution {
    :restitution_order
  } else {
    :settlement_agreement
  }

  account.resolves == loss
    and (any source in attempt.sources { source.kind == paper })
    and (any victim in parties {
      (any record in records {
        record.account.event == loss and record.account.from == victim.id
      })
        and (account.to else account.party) is some(receiver)
        and (receiver == victim.id or receiver == victim.heir)
        and not could_be_while_persecuted(account.event, victim, records, policy)
    })
    and could_follow(account.event, loss, records)
    and attempt.standing != :disputed
    and every record in records { record.account.event != loss or record.standing != :disputed }
}

// Some account of `event` ends no sooner than some account of `earlier` begins.
spec fn could_follow(event: Str, earlier: Str, records: [Record]) -> Bool {
  any first in records {
    any second in records {
      first.account.event == earlier
        and second.account.event == event
        and (first.span.first <= second.span.last
          or first.span.first <= (second.until else second.span).last)
    }
  }
}

// Some account of the event allows that day. If one is documented, so does each with enough
// sources.
pub spec fn could_be_on(event: Str, day: Int, records: [Record], policy: Policy) -> Bool {
  (any record in records {
    record.account.event == event
      and record.span.first <= day <= (record.until else record.span).last
  })
    and ((every record in records {
      record.account.event != event or record.standing != :documented
    })
      or every record in records {
        record.account.event != event
          or not has_enough_sources(record, policy)
          or record.span.has(day)
      })
}

// Whatever the rules for resolving it are, a seizure that no account even names is escalated.
pub spec fn escalates_every_unanswered_seizure(report: Report, dossier: Dossier) -> Bool {
  report.recommendation == :escalate or every account in dossier.accounts {
    account.kind != :seizure or any other in dossier.accounts { other.resolves == account.event }
  }
}
