// Finds the handovers and border crossings that lack evidence, and says what might supply it.
import json { Json }
import ./dates { Span }
import ./evidence { EventKind, Subject }
import ./history { History, Record }
import ./promises
import ./tracks { Trails }
import ./trail { Break, Step, takes_in_its_steps }
import ./widening

// Among gaps that call for the same action, these are ranked in this order.
pub table GapKind | title: Str {
  seizure         | "Seizure"
  forced_sale     | "Presumed forced sale"
  ownership       | "Gap in ownership"
  conflict        | "Conflicting accounts"
  border          | "Undocumented border crossing"
  custody         | "Undocumented change of custody"
}

pub type Documents = List<Text> where not it.is_empty()

pub data Gap {
  kind: GapKind,
  span: Span,
  problem: Text,
  records: List<Record>,  // The accounts in it and at its ends.
  documents: Documents,   // What might close it.
}

pub Gap is Json

pub const too_many_orders = "There were too many orders of the accounts to try, so the gap runs from the making to the offer. Closer dates would narrow it."

// Returns the gaps in a subject's trail.
pub fn in_trail(history: History, subject: Subject, trails: Trails) -> List<Gap> {
  claim promises.cover_every_break(result, subject, trails.of(subject), history.records)

  steps = trails.of(subject)
  all = trail.breaks(steps)
  repeats = all.filter(each => is_repeat(history, subject, steps, each))
  reported = all.filter(each => not is_repeat(history, subject, steps, each))
  widened = widening.widen(reported, shared_with_owners(repeats, trails), steps)
  prove every each in reported { takes_in_its_steps(each, steps) }
  prove every at in 0..widened.size { takes_in_its_steps(widened[at], steps) }

  // This isn't needed, but it's why the claim holds: each break is a repeat, or is reported.
  prove every at in 1..steps.size {
    promises.is_carried(steps, at)
      or (subject == :custody and promises.is_between_owners(steps, at, history.records))
      or any each in widened { each.after < at <= each.before }
  }

  widened.map(each => gap_for(history, subject, steps, each))
}

// With no custody record or agent in it, a break in custody would only repeat a gap in ownership.
fn is_repeat(history: History, subject: Subject, steps: [Step], each: Break) -> Bool {
  claim if result {
    subject == :custody and every at in each.after + 1..each.before + 1 {
      promises.is_between_owners(steps, at, history.records)
    }
  }

  subject == :custody and steps[each.after..each.before + 1].all(step => {
    account = history.records[step.record].account
    account.kind.subject == :ownership and account.agent() is none
  })
}

// Returns those breaks in custody that the owners' trail has too. The rest come from putting the
// transfers in another order, so no gap in ownership stands in for them.
fn shared_with_owners(repeats: [Break], trails: Trails) -> List<Break> {
  if repeats.is_empty() { return [] }

  broken = Set.of(trail.breaks(trails.owners).flat_map(each => led_to_by(each, trails.owners)))
  repeats.filter(each => led_to_by(each, trails.holders).any(record => broken.has(record)))
}

// Returns the records inside a break and at its end.
fn led_to_by(each: Break, steps: [Step]) -> List<Size> {
  steps[each.after + 1..each.before + 1].map(step => step.record)
}

fn gap_for(history: History, subject: Subject, steps: [Step], each: Break) -> Gap {
  claim if takes_in_its_steps(each, steps) {
    every at in each.after + 1..each.before + 1 {
      promises.reports(result, subject, steps, at, history.records)
    }
  }

  stretch = steps[each.after..each.before + 1]
  var records = stretch.map(step => history.records[step.record])
  records.dedup()  // A stay has two steps.
  var problem = describe(history, subject, stretch)
  if subject == :ownership { problem += stretching(history, steps, each) }
  if each.has_too_many_orders { problem += " {too_many_orders}" }
  Gap {
    kind: kind_of(subject),
    span: each.span,
    problem,
    records,
    documents: wanted_documents(history, subject, stretch),
  }
}

// If the offer has an agent, they made the work or a proved step gives it to them.
pub spec fn has_papers_for_agent(holders: [Step], records: [Record]) -> Bool {
  agent = records.last()?.account.agent() else return true
  any at, step in holders {
    step.to == agent
      and (at == 0 or (step.is_proved and records.get(step.record)?.account.party != agent))
  }
}

// Returns the gap in which the offer's agent got the work, unless a documented account shows how.
pub fn before_agent(history: History, holders: [Step], found: [Gap]) -> Gap? {
  claim if result is some(gap) {
    found.has(gap) and gap.kind == :custody
  } else {
    has_papers_for_agent(holders, history.records)
  }

  records = history.records
  agent = try records[records.size - 1].account.agent()

  // Seeing the work with them doesn't show that.
  known = holders[..holders.size - 1].find_last_where(step => {
    step.is_proved and records[step.record].account.party != agent
  }) else 0

  if holders[known].to == agent { return none }
  sides = holders[known..known + 2].map(step => records[step.record])
  found.last_where(gap => gap.kind == :custody and sides.all(side => gap.records.has(side)))
    else panic("the work got to the agent in a break")
}

pub table kind_of(subject: Subject) -> GapKind {
  :ownership   => :ownership
  :custody     => :custody
  :whereabouts => :border
}

fn describe(history: History, subject: Subject, stretch: [Step]) -> Text {
  start = stretch[0]
  end = stretch[stretch.size - 1]
  from = stop_name(history, subject, start.to)
  route = if end.starts_from(start.to) {
    "from {from} and back"
  } else {
    "from {from} to {stop_name(history, subject, end.from.first())}"
  }

  match subject {
    :ownership =>
      "No adequate evidence shows how ownership passed {route}.{mere_possession(history, stretch)}"
    :custody => "No adequate evidence shows how the work was handed over {route}."
    :whereabouts => "No adequate evidence shows how the work moved {route}."
  }
}

// Returns a sentence for each event whose hearsay stretches a break beyond its ends.
fn stretching(history: History, steps: [Step], each: Break) -> Text {
  culprits = each.loose.filter(at => steps[at].leeway.reach.any(span => {
    span.overlap(each.span) is some(days) and not each.between.includes(days)
  }))

  Set.of(culprits.map(at => Text(history.records[steps[at].record].account.event)))
    .map(event => " Hearsay of \"{event}\" stretches the gap, and a closer date would narrow it.")
    .join("")
}

// Returns a sentence for each custodian whom a stretch treats as an owner without proof.
fn mere_possession(history: History, stretch: [Step]) -> Text {
  var parties = Set<Text>()
  for step in stretch[1..] {
    parties.extend(step.from)
    if not step.is_proved and step.to is some(to) { parties.add(to) }
  }

  parties
    .filter(party => history.custodians.has(party) and stretch[0].to != party)
    .map(party => " Possession by {history.name_of(party)} doesn't prove ownership.")
    .join("")
}

// Every break has a step that doesn't follow on from the last, or that moves without proof.
fn wanted_documents(history: History, subject: Subject, stretch: [Step]) -> Documents {
  var documents = List<Text>()
  for at in 1..stretch.size {
    step = stretch[at]
    here = stretch[at - 1].to
    record = history.records[step.record]
    is_unproved_move = not step.is_proved and not step.stays_at(step.to)

    // No link is missing between two tellings of one event.
    is_retold = is_unproved_move
      and history.records[stretch[at - 1].record].account.event == record.account.event

    if not step.starts_from(here) and not is_retold {
      documents.push_unique(missing_link(history, subject, here, step.from.first()))
    }

    if is_unproved_move {
      documents.push_unique("For \"{record.account.event}\": {sources_for([record.account.kind])}")
    }
  }

  // Whatever else is said to have brought the work to an agent, a consignment would do.
  agent = history.records[stretch[stretch.size - 1].record].account.agent()
  if subject == :custody and agent is not none and agent != stretch[0].to {
    documents.push_unique(missing_link(history, subject, stretch[0].to, agent))
  }

  documents
}

fn missing_link(history: History, subject: Subject, from: Str?, to: Str?) -> Text {
  route = "From {stop_name(history, subject, from)} to {stop_name(history, subject, to)}"
  "{route}: {sources_for(links_in(subject))}"
}

// Returns the events that could be a missing link in a subject's trail.
fn links_in(subject: Subject) -> List<EventKind> {
  match subject {
    :ownership => [:sale, :gift, :inheritance]
    :custody => [:loan, :consignment, :deposit, :returned]
    :whereabouts => [:crossing]
  }
}

// Lists the primary sources for any of these events, as in "will or probate record".
pub fn sources_for(events: [EventKind]) -> Text {
  var words = Set.of(events.flat_map(evidence.primary_sources)).map(source => Text(source.words))
  last = words.pop() else panic("each of these events has a primary source")
  if words.is_empty() { last } else { "{words.join(", ")} or {last}" }
}

fn stop_name(history: History, subject: Subject, stop: Str?) -> Text {
  if subject == :whereabouts { stop else "an unknown country" } else { history.name_of(stop) }
}
