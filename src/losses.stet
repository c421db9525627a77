// Finds the events in which an owner lost the work against their will.
import ./dates { Span }
import ./gaps { Gap, GapKind }
import ./history { History, Record }

pub data Loss {
  kind: GapKind,
  event: Text,
  span: Span,
  records: List<Record>,  // The event's accounts.
}

pub fn find(history: History) -> List<Loss> {
  seizures = history.records.filter(record => record.account.kind == :seizure)
  Set.of(seizures.map(record => Text(record.account.event))).keys().map(event => Loss {
    kind: :seizure,
    event,
    span: history.days_of(event),
    records: history.accounts_of(event),
  })
}

// A documented account stands for a seizure. Without one, each account of it is a gap.
pub fn Loss.gaps(self, history: History) -> List<Gap> {
  if @records.first_where(record => record.standing == :documented) is some(lead) {
    return [Gap { ..seizure(lead, history), span: @span, records: @records }]
  }

  @records.filter(record => record.account.kind == :seizure).map(record => seizure(record, history))
}

fn seizure(record: Record, history: History) -> Gap {
  Gap {
    kind: :seizure,
    span: record.span,
    problem: "The work is said to have been {record.summary}. A seizure passes no title.",
    records: [record],
    documents: [
      "A restitution order, or a settlement with {history.name_of(record.account.from)} or their heirs",
      "Entries for the work in registers of looted and stolen art",
    ],
  }
}
