// Finds the events in which an owner lost the work against their will: seizures, and sales or gifts
// that are presumed forced. Each is either resolved or a gap.
import json { Json }
import ./dates { Span }
import ./dossier { Party }
import ./gaps { Gap, GapKind }
import ./history { History, Record }
import ./persecution { could_be_during, is_sale_or_gift_by }
import ./policy { Policy }
import ./redress

pub data Loss {
  kind: GapKind,  // A seizure or a forced sale.
  event: Text,
  span: Span,
  victims: List<Party>,   // There's one at most, unless the accounts conflict.
  records: List<Record>,  // The event's accounts.
}

pub data ResolvedLoss {
  kind: GapKind,
  span: Span,
  records: List<Record>,  // The event's accounts.
  resolved_by: List<Record>,
}

pub ResolvedLoss is Json

pub fn find(history: History, parties: [Party], policy: Policy) -> List<Loss> {
  persecuted = parties.filter(party => not party.persecuted.is_empty())
  seized = events_where(history, record => record.account.kind == :seizure)
  sold = events_where(history, record => persecuted.any(party => is_sale_or_gift_by(record, party)))
  seized.map(event => seizure(event, history, parties))
    + sold.filter_map(event => forced_sale(event, history, persecuted, policy))
}

fn events_where(history: History, counts: pure fn(Record) -> Bool) -> List<Text> {
  Set.of(history.records.filter(counts).map(record => Text(record.account.event))).keys()
}

fn seizure(event: Text, history: History, parties: [Party]) -> Loss {
  records = history.accounts_of(event)
  victims = parties.filter(party => records.any(record => record.account.from == party.id))
  Loss { kind: :seizure, event, span: history.days_of(event), victims, records }
}

fn forced_sale(event: Text, history: History, persecuted: [Party], policy: Policy) -> Loss? {
  records = history.accounts_of(event)
  span = history.days_of(event)
  victims = persecuted.filter(party => {
    records.any(record => is_sale_or_gift_by(record, party))
      and could_be_during(party, span, policy)
  })

  if victims.is_empty() { none } else { Loss { kind: :forced_sale, event, span, victims, records } }
}

// Returns the restitutions and settlements that name the loss.
fn Loss.attempts(self, history: History) -> List<Record> {
  history.records.filter(record => record.account.resolves == @event)
}

pub fn Loss.resolved(self, history: History, policy: Policy) -> ResolvedLoss? {
  resolved_by =
    @attempts(history).filter(attempt => redress.resolves(attempt, self, history, policy))
  if resolved_by.is_empty() { return none }
  ResolvedLoss { kind: @kind, span: @span, records: @records, resolved_by }
}

// A resolved loss has no gaps. An open one's list each attempt, and say why it falls short.
pub fn Loss.gaps(self, history: History, policy: Policy) -> List<Gap> {
  if @resolved(history, policy) is not none { return [] }
  attempts = @attempts(history)
  reasons = Set.of(attempts.map(attempt => redress.why_not(attempt, self, history, policy)))
  explanation = reasons.map(reason => " {reason}").join("")
  @bare_gaps(history).map(gap => Gap {
    ..gap,
    problem: "{gap.problem}{explanation}",
    records: gap.records + attempts.filter(attempt => not gap.records.has(attempt)),
  })
}

// A documented account stands for a seizure. Without one, each account of it is a gap.
fn Loss.bare_gaps(self, history: History) -> List<Gap> {
  if @kind == :forced_sale { return [forced_sale_gap(self)] }
  if @records.first_where(record => record.standing == :documented) is some(lead) {
    return [Gap { ..seizure_gap(lead, history), span: @span, records: @records }]
  }

  @records
    .filter(record => record.account.kind == :seizure)
    .map(record => seizure_gap(record, history))
}

fn forced_sale_gap(loss: Loss) -> Gap {
  victim = loss.victims.map(party => Text(party.name)).join(" or ")
  Gap {
    kind: :forced_sale,
    span: loss.span,
    problem: "{victim} could have parted with the work in \"{loss.event}\" while persecuted, so that's presumed forced, in whichever country it was.",
    records: loss.records,
    documents: [redress_for(victim)],
  }
}

fn seizure_gap(record: Record, history: History) -> Gap {
  Gap {
    kind: :seizure,
    span: record.span,
    problem: "The work is said to have been {record.summary}. A seizure passes no title.",
    records: [record],
    documents: [
      redress_for(history.name_of(record.account.from)),
      "Entries for the work in registers of looted and stolen art",
    ],
  }
}

fn redress_for(victim: Str) -> Text {
  "A restitution order, or a settlement with {victim} or their heirs"
}
