// Finds the events in which an owner lost the work against their will: seizures, and sales or gifts
// that are presumed forced. Each is either resolved or a gap.
import json { Json }
import ./dates { Span }
import ./dossier { Party }
import ./gaps { Gap, GapKind }
import ./history { History, Record }
import ./persecution { could_be_during, is_sale_or_gift_by }
import ./policy { Policy }
import ./pooling { are_days_of }
import ./promises
import ./redress

pub data Loss {
  kind: GapKind,  // A seizure or a forced sale.
  event: Text,
  span: Span,
  victims: List<Party>,   // There's one at most, unless the accounts conflict.
  records: List<Record>,  // The event's accounts.
}

pub data ResolvedLoss {
  kind: GapKind,
  span: Span,
  records: List<Record>,  // The event's accounts.
  resolved_by: List<Record>,
}

pub ResolvedLoss is Json

pub data Losses {
  open: List<Gap>,
  resolved: List<ResolvedLoss>,  // The earliest is first.
  events: Set<Text>,             // The names of them all.
}

pub fn review(history: History, parties: [Party], policy: Policy) -> Losses {
  claim if promises.stand_on_evidence(history.records, policy) {
    promises.list_every_open_loss(result.open, history.records, parties, policy)
  }

  lost = find(history, parties, policy)
  resolved = lost.filter_map(loss => loss.resolved(history, policy))
  Losses {
    open: still_open(lost, history, policy),
    resolved: resolved.sorted_by(loss => (loss.span.first, loss.span.last)),
    events: Set.of(lost.map(loss => loss.event)),
  }
}

fn still_open(lost: [Loss], history: History, policy: Policy) -> List<Gap> {
  claim every loss in lost { is_resolved_or_listed(loss, result, history, policy) }

  var open = List<Gap>()
  for loss in lost { open.append(loss.gaps(history, policy)) }

  open
}

spec fn is_resolved_or_listed(loss: Loss, found: [Gap], history: History, policy: Policy) -> Bool {
  is_listed_in(found, loss) or every parties: List<Party> {
    if is_drawn_from(loss, history, parties)
        and promises.stand_on_evidence(history.records, policy) {
      promises.is_resolved(loss.event, history.records, parties, policy)
    }
  }
}

// The loss has its event's days and accounts, and one of those names each victim as the giver.
pub spec fn is_drawn_from(loss: Loss, history: History, parties: [Party]) -> Bool {
  are_days_of(loss.span, loss.event, history)
    and (every record in history.records {
      record.account.event != loss.event or loss.records.has(record)
    })
    and every victim in loss.victims {
      parties.has(victim) and any record in history.records {
        record.account.event == loss.event and record.account.from == victim.id
      }
    }
}

spec fn have_loss_of(lost: [Loss], kind: GapKind, record: Record) -> Bool {
  any loss in lost { loss.kind == kind and loss.event == record.account.event }
}

spec fn are_all_in(lost: [Loss], history: History, parties: [Party], policy: Policy) -> Bool {
  (every loss in lost { is_drawn_from(loss, history, parties) })
    and every record in history.records {
      (record.account.kind != :seizure or have_loss_of(lost, :seizure, record))
        and (not promises.is_presumed_forced(record, history.records, parties, policy)
          or have_loss_of(lost, :forced_sale, record))
    }
}

fn find(history: History, parties: [Party], policy: Policy) -> List<Loss> {
  claim if promises.stand_on_evidence(history.records, policy) {
    are_all_in(result, history, parties, policy)
  }

  persecuted = parties.filter(party => not party.persecuted.is_empty())
  seized = events_where(history, record => record.account.kind == :seizure)
  sold = events_where(history, record => persecuted.any(party => is_sale_or_gift_by(record, party)))
  seizures = seized.map(event => seizure(event, history, parties))
  forced = sold.filter_map(event => forced_sale(event, history, persecuted, policy))
  prove every loss in seizures { is_drawn_from(loss, history, parties) }
  prove every loss in forced { is_drawn_from(loss, history, parties) }
  prove every record in history.records {
    record.account.kind != :seizure or have_loss_of(seizures, :seizure, record)
  }

  prove every record in history.records {
    if promises.is_presumed_forced(record, history.records, parties, policy) {
      promises.is_presumed_forced(record, history.records, persecuted, policy)
        and sold.has(record.account.event)
    }
  }

  prove every record in history.records {
    if promises.stand_on_evidence(history.records, policy)
        and promises.is_presumed_forced(record, history.records, parties, policy) {
      have_loss_of(forced, :forced_sale, record)
    }
  }

  seizures + forced
}

fn events_where(history: History, counts: pure fn(Record) -> Bool) -> List<Text> {
  claim every record in history.records {
    if counts(record) { result.has(record.account.event) }
  }

  Set.of(history.records.filter(counts).map(record => Text(record.account.event))).keys()
}

fn seizure(event: Text, history: History, parties: [Party]) -> Loss {
  claim result.kind == :seizure
    and result.event == event
    and is_drawn_from(result, history, parties)

  records = history.accounts_of(event)
  victims = parties.filter(party => records.any(record => record.account.from == party.id))
  Loss { kind: :seizure, event, span: pooling.days_of(event, history), victims, records }
}

fn forced_sale(event: Text, history: History, persecuted: [Party], policy: Policy) -> Loss? {
  claim if result is some(loss) {
    loss.kind == :forced_sale and loss.event == event and is_drawn_from(loss, history, persecuted)
  }

  claim if result is none and promises.stand_on_evidence(history.records, policy) {
    every record in history.records {
      record.account.event != event
        or not promises.is_presumed_forced(record, history.records, persecuted, policy)
    }
  }

  records = history.accounts_of(event)
  span = pooling.days_of(event, history)
  victims = persecuted.filter(party => {
    records.any(record => is_sale_or_gift_by(record, party))
      and could_be_during(party, span, policy)
  })

  if victims.is_empty() { none } else { Loss { kind: :forced_sale, event, span, victims, records } }
}

// Returns the restitutions and settlements that name the loss.
fn Loss.attempts(self, history: History) -> List<Record> {
  history.records.filter(record => record.account.resolves == @event)
}

fn Loss.resolved(self, history: History, policy: Policy) -> ResolvedLoss? {
  resolved_by =
    @attempts(history).filter(attempt => redress.resolves(attempt, self, history, policy))
  if resolved_by.is_empty() { return none }
  ResolvedLoss { kind: @kind, span: @span, records: @records, resolved_by }
}

spec fn is_listed_in(found: [Gap], loss: Loss) -> Bool {
  every record in loss.records {
    if loss.kind == :forced_sale {
      promises.list_as(:forced_sale, record, found)
    } else {
      record.account.kind != :seizure or promises.list_as(:seizure, record, found)
    }
  }
}

// A resolved loss has no gaps. Those of an open one list each attempt, and why it falls short.
fn Loss.gaps(self, history: History, policy: Policy) -> List<Gap> {
  claim is_resolved_or_listed(self, result, history, policy)

  if @resolved(history, policy) is not none { return [] }
  attempts = @attempts(history)
  reasons = Set.of(attempts.map(attempt => redress.why_not(attempt, self, history, policy)))
  explanation = reasons.map(reason => " {reason}").join("")
  @bare_gaps(history).map(gap => Gap {
    ..gap,
    problem: "{gap.problem}{explanation}",
    records: gap.records + attempts.filter(attempt => not gap.records.has(attempt)),
  })
}

// A documented account stands for a seizure. Without one, each account of it is a gap.
fn Loss.bare_gaps(self, history: History) -> List<Gap> {
  claim is_listed_in(result, self)

  if @kind == :forced_sale { return [forced_sale_gap(self)] }
  if @records.first_where(record => record.standing == :documented) is some(lead) {
    return [Gap { ..seizure_gap(lead, history), span: @span, records: @records }]
  }

  @records
    .filter(record => record.account.kind == :seizure)
    .map(record => seizure_gap(record, history))
}

fn forced_sale_gap(loss: Loss) -> Gap {
  victim = loss.victims.map(party => Text(party.name)).join(" or ")
  Gap {
    kind: :forced_sale,
    span: loss.span,
    problem: "{victim} could have parted with the work in \"{loss.event}\" while persecuted, so that's presumed forced, in whichever country it was.",
    records: loss.records,
    documents: [redress_for(victim)],
  }
}

fn seizure_gap(record: Record, history: History) -> Gap {
  Gap {
    kind: :seizure,
    span: record.span,
    problem: "The work is said to have been {record.summary}. A seizure passes no title.",
    records: [record],
    documents: [
      redress_for(history.name_of(record.account.from)),
      "Entries for the work in registers of looted and stolen art",
    ],
  }
}

fn redress_for(victim: Str) -> Text {
  "A restitution order, or a settlement with {victim} or their heirs"
}
