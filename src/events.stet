// The events of a history. Each happened once, though it may be a step in several
// trails.
import ./dates { Span }
import ./evidence { Subject }
import ./history { History }
import ./pooling
import ./tracks { Trails }
import ./trail { Step }

// A stay is two of these, one for each of its ends.
pub data Event {
  name: Text,
  span: Span,
  parts: List<Part> = [],
  throughout: Span?,  // If it ends a stay, the days that the stay surely covers.
}

// One of an event's steps, and its position in that subject's trail.
pub data Part { subject: Subject, position: Size, step: Step }

// Returns the events of the records that count, none of which may be disputed.
pub fn in_trails(history: History, trails: Trails, counts: fn(Size) -> Bool) -> List<Event> {
  // If several accounts tell of an event, it was within the dates of each.
  var agreed = Map<Text, Span>()
  for at, record in pooling.all_pooled(history.records) {
    if not counts(at) { continue }
    days = record.span
    edit span = agreed.get_or_insert(record.account.event, days)
    span = span.overlap(days) else panic("accounts with no date in common are disputed")
  }

  var events = Map<(Text, Span), Event>()
  for subject in Subject.all {
    for position, step in trails.of(subject) {
      if not counts(step.record) { continue }
      record = history.records[step.record]
      account = record.account

      // An owner who ends a gap had the work by this date, but may have had it long before.
      if step.effect == :ends_gap { continue }

      name: Text = account.event
      span = if account.kind == :stay { step.span } else { agreed[name] }
      throughout = if record.throughout() is some(days) and days.last == span.first {
        days
      } else {
        none
      }

      edit event = events.get_or_insert((name, span), Event { name, span, throughout })
      event.parts.push(Part { subject, position, step })
    }
  }

  events.values()
}

// Says whether this is the way back from a loan or a trip that `other` begins.
pub fn Event.undoes(self, other: Event) -> Bool {
  @parts.any(back => other.parts.any(out => {
    back.subject == out.subject
      and back.step.moves()
      and not back.step.is_transfer()
      and back.step.starts_from(out.step.to)
      and out.step.starts_from(back.step.to)
  }))
}

// Says whether the two take the work between the same stops in every trail.
pub fn Event.is_like(self, other: Event) -> Bool {
  @parts.size == other.parts.size and every at, part in @parts {
    twin = other.parts[at]
    part.subject == twin.subject
      and part.step.from == twin.step.from
      and part.step.to == twin.step.to
  }
}
