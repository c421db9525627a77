// Finds accounts that can't both be right. It never chooses between them.
import ./clashes { Clash }
import ./dossier { Account }
import ./evidence { Subject }
import ./gaps { Gap }
import ./hearsay
import ./history { History, Record, extent_of }
import ./pooling
import ./promises
import ./trail { Step }

table Detail | words: Str {
  kind       | "what happened"
  parties    | "who took part"
  date       | "when it was"
  country    | "where it was"
  resolves   | "what it resolves"
}

// A fact that one account leaves out doesn't differ from the other's.
fn differ_on(detail: Detail, a: Record, b: Record) -> Bool {
  (x, y) = (a.account, b.account)
  match detail {
    :kind => x.kind != y.kind
    :parties => differ(x.from, y.from)
      or differ(x.to, y.to)
      or differ(x.via, y.via)
      or differ(x.party, y.party)
      or are_same(x.from, y.to)
      or are_same(x.to, y.from)
    :date => not a.span.overlaps(b.span)
      or (a.until is some(one) and b.until is some(other) and not one.overlaps(other))
    :country => differ(x.country, y.country) or differ(x.destination, y.destination)
    :resolves => differ(x.resolves, y.resolves)
  }
}

fn differ(a: Str?, b: Str?) -> Bool { a is some(one) and b is some(other) and one != other }

fn are_same(a: Str?, b: Str?) -> Bool { a is not none and a == b }

fn disagree(a: Record, b: Record) -> Bool {
  claim result == promises.tell_it_differently(a, b)

  a.account.event == b.account.event
    and (differ_on(:kind, a, b)
      or differ_on(:parties, a, b)
      or differ_on(:date, a, b)
      or differ_on(:country, a, b)
      or differ_on(:resolves, a, b))
}

fn disputed_events(records: [Record]) -> Set<Text> {
  claim every a in records {
    every b in records {
      if promises.tell_it_differently(a, b) { result.has(a.account.event) }
    }
  }

  claim every event in result { promises.is_told_differently(event, records) }

  by_event = records.group_by(record => Text(record.account.event))
  var events = Set<Text>()
  for record in records {
    event = record.account.event
    if by_event[event].any(other => disagree(record, other)) { events.add(event) }
  }

  events
}

// Says whether `other` surely puts the work in another country during a stay. The stay's first and
// last days don't count, as the work may have travelled on them.
fn interrupts(stay: Record, other: Record) -> Bool {
  claim result == promises.contradicts_stay(other, stay)

  throughout = stay.throughout() else return false

  // A crossing has the work in two countries, even if it names just one.
  is_here = other.countries().all(country => stay.account.country == country)
  if is_here and other.account.kind != :crossing { return false }
  if other.throughout() is some(days) {
    return days.first < throughout.last and throughout.first < days.last
  }

  throughout.first < other.extent().first and other.extent().last < throughout.last
}

// Says whether agreeing accounts of one event interrupt a stay, though none does by itself.
fn interrupt_only_together(stay: Record, told: [Record]) -> Bool {
  if told.any(each => each.until is not none or interrupts(stay, each)) { return false }
  var span = told[0].span
  for each in told { span = span.overlap(each.span) else return false }
  told.any(each => interrupts(stay, Record { ..each, span })) and disputed_events(told).is_empty()
}

fn interruptions_of(stay: Record, records: [Record]) -> List<Record> {
  claim every other in records {
    if promises.contradicts_stay(other, stay) { result.has(other) }
  }

  if stay.until is none { return [] }
  events = records.group_by(record => Text(record.account.event)).values()
  records.filter(other => interrupts(stay, other))
    + events.filter(told => interrupt_only_together(stay, told)).flat_map(told => told)
}

// Says for each record whether the accounts of its event differ, it's a stay that's interrupted, or
// it's dated before the making.
pub fn contested(records: [Record]) -> List<Bool> {
  claim result.size == records.size
  claim every at, record in records {
    if promises.is_contested(record, records) { result[at] }
  }

  disputed = disputed_events(records)
  makings = records.filter(record => record.account.kind == :made)
  records.map(record => {
    disputed.has(record.account.event)
      or not interruptions_of(record, records).is_empty()
      or makings.any(making => record.span.is_before(making.span))
  })
}

// Returns the gaps, with each conflict listing the accounts that support those in it. Accounts that
// differ support nothing, and have a conflict of their own.
pub fn with_supporting_accounts(found: [Gap], records: [Record]) -> List<Gap> {
  claim every gap in found { is_kept(gap, result) }
  claim every gap in result { promises.has_whole_events(gap, records) }

  disputed = disputed_events(records)
  agreeing = records.filter(record => not disputed.has(record.account.event))
  found.map(gap => {
    if gap.kind != :conflict { return gap }
    Gap { ..gap, records: with_rest_of_events(gap.records, agreeing) }
  })
}

// The gap is among those found. If it's a conflict, it may list more accounts there.
pub spec fn is_kept(gap: Gap, found: [Gap]) -> Bool {
  if gap.kind != :conflict { return found.has(gap) }
  any each in found {
    each == Gap { ..gap, records: each.records }
      and every record in gap.records { each.records.has(record) }
  }
}

// Follows the first listed account of each event with those of `records` that aren't listed.
fn with_rest_of_events(listed: [Record], records: [Record]) -> List<Record> {
  claim every record in listed { result.has(record) }
  claim every record in result {
    every other in records {
      other.account.event != record.account.event or result.has(other)
    }
  }

  known = Set.of(listed)
  events = Set.of(listed.map(record => Text(record.account.event)))
  var unlisted = records.filter(other => events.has(other.account.event) and not known.has(other))
  var all = List<Record>()
  for at, record in listed {
    invariant every done in listed[..at] { all.has(done) }
    invariant every each in all { events.has(each.account.event) }
    invariant every other in unlisted {
      listed[at..].any(each => each.account.event == other.account.event)
    }

    invariant every other in records {
      not events.has(other.account.event)
        or listed.has(other)
        or unlisted.has(other)
        or all.has(other)
    }

    all.push(record)
    all += unlisted.filter(other => other.account.event == record.account.event)
    unlisted.retain(other => other.account.event != record.account.event)
  }

  all
}

pub fn between_accounts(records: [Record]) -> List<Gap> {
  claim every a in records {
    every b in records {
      if promises.tell_it_differently(a, b) {
        any gap in result { promises.sets_side_by_side(gap, a, b) }
      }
    }
  }

  disputed_events(records).keys().map(event => {
    accounts = records.filter(record => record.account.event == event)
    details =
      Detail.all.filter(detail => accounts.any(a => accounts.any(b => differ_on(detail, a, b))))
    conflict(
      "Accounts of \"{event}\" differ on {details.map(detail => detail.words).join(" and ")}.",
      accounts,
    )
  })
}

pub fn with_stays(history: History) -> List<Gap> {
  claim every stay in history.records {
    every other in history.records {
      if promises.contradicts_stay(other, stay) {
        any gap in result { promises.sets_side_by_side(gap, stay, other) }
      }
    }
  }

  records = history.records
  interrupted = records.filter(stay => not interruptions_of(stay, records).is_empty())
  interrupted.map(stay => with_stay(stay, history))
}

fn with_stay(stay: Record, history: History) -> Gap {
  claim every other in history.records {
    if promises.contradicts_stay(other, stay) { promises.sets_side_by_side(result, stay, other) }
  }

  others = interruptions_of(stay, history.records)
  alone = others.filter(other => interrupts(stay, other))
  together = pooling.leads_where(
    history.records,
    record => others.has(record) and not interrupts(stay, record),
  )
  problem = "The work is put in another country during \"{stay.account.event}\"."
  Gap { ..conflict(problem, [stay] + others), span: extent_of(alone + together) }
}

pub fn with_the_making(history: History) -> List<Gap> {
  making = history.records[0]
  history.records.filter(record => record.span.is_before(making.span)).map(record => {
    conflict("\"{record.account.event}\" is dated before the work was made.", [making, record])
  })
}

// A party owns or disposes of the work in the step at `later`, though it had gone to someone else
// by the one at `earlier`, with no account of its coming back. `listed` has both, and any hearsay
// that says as much as either.
pub data Contradiction { earlier: Size, later: Size, listed: List<Size> }

// `owners` is the trail of ownership.
pub fn contradictions(history: History, owners: [Step]) -> List<Contradiction> {
  var found = List<Contradiction>(), owner: Str? = none, lost_at = Map<Str, Size>()
  for later, step in owners {
    record = history.records[step.record]
    if record.standing == :disputed { continue }
    if step.from.first() is some(party) and lost_at.get(party) is some(earlier) {
      if history.records[owners[earlier].record].account.event != record.account.event {
        found.push(Contradiction {
          earlier,
          later,
          listed: with_hearsay(earlier, later, owners, history),
        })
      }
    }

    if owner is some(party) { lost_at[party] = later }
    if step.from.first() is some(party) { lost_at[party] = later }
    owner = none
    if step.to is some(party) {
      _ = lost_at.swap_remove(party)
      owner = party
    }
  }

  found
}

// Hearsay may be all that gives the party the work in the first place, or all that takes it away.
// It may also retell either event, or go on treating the party as the owner.
fn with_hearsay(earlier: Size, later: Size, owners: [Step], history: History) -> List<Size> {
  party = owners[later].from.first()
  var first = earlier, last = later
  while hearsay.is_retold(owners, first, history) { first -= 1 }

  var got = first
  while owners[got - 1].to == party and hearsay.is_of_an_owner(owners[got - 1], history) {
    got -= 1
  }

  if owners[got - 1].to != party and not owners[earlier].starts_from(party) { first = got }

  while not owners[last].is_proved and hearsay.is_of_an_owner(owners[last + 1], history) {
    if not owners[last + 1].starts_from(party)
        and not hearsay.is_retold(owners, last + 1, history) {
      break
    }

    last += 1
  }

  is_surely_gone = owners[earlier..later].any(step => step.is_proved)
  var listed = List<Size>()
  for at in first..=last {
    is_bystander = is_surely_gone and earlier < at < later
    if at == earlier
        or at == later
        or (hearsay.is_of_an_owner(owners[at], history) and not is_bystander) {
      listed.push(at)
    }
  }

  listed
}

pub fn between_owners(history: History, owners: [Step]) -> List<Gap> {
  contradictions(history, owners).map(each => {
    (earlier, later) = (owners[each.earlier], owners[each.later])
    (ceased, event) =
      (history.records[earlier.record].account.event, history.records[later.record].account.event)
    party = history.name_of(later.from.first())
    problem = "{party} is the owner in \"{event}\", but had ceased to be by \"{ceased}\"."
    listed = each.listed.map(at => history.records[owners[at].record])
    Gap { ..conflict(problem, listed), span: earlier.span.joined(later.span) }
  })
}

table stops_of(subject: Subject) -> Str {
  :ownership   => "owners"
  :custody     => "holders"
  :whereabouts => "countries"
}

pub fn between_trails(history: History, clash: Clash) -> Gap {
  names = clash.vague.map(event => "\"{event}\"").join(" and ")
  stops = clash.subjects.map(subject => stops_of(subject)).join(" and ")
  problem = "For the {stops} to join up, {names} would have to be both early and late."
  listed = Set.of(clash.events)
  records = history.records.filter(record => listed.has(record.account.event))
  var gap = conflict(problem, records.sorted_by(record => record.span.last))
  dating = records.filter(record => record.standing == :disputed).map(record => {
    "To date \"{record.account.event}\": a dated {gaps.sources_for([record.account.kind])}"
  })

  // A stay pulls with just one of its ends, but the conflict has all its days.
  pulling = pooling.leads_where(history.records, record => clash.pulling.has(record.account.event))
  Gap { ..gap, span: clash.span.joined(extent_of(pulling)), documents: dating + gap.documents }
}

// For a history that's too tangled to say which accounts clash, or if not `is_certain`, whether any
// do.
pub fn without_one_order(history: History, is_certain: Bool) -> Gap {
  what = "order of the documented accounts that joins up for owners, holders and countries at once"
  problem = if is_certain {
    "There's no {what}, apart from any gaps that are listed."
  } else {
    "The review found no {what}. {gaps.too_many_orders}"
  }

  var gap = conflict(problem, history.records.filter(record => record.standing.is_relied_on))
  gap.documents = ["Any that date these accounts more closely"] + gap.documents
  gap
}

fn conflict(problem: Str, take records: List<Record>) -> Gap {
  claim result.kind == :conflict and result.records == old records
  claim every record in result.records { promises.has_days_of(result.span, record) }

  var documents: List<Text> = [
    "The originals of the sources cited, to check each account against them",
  ]
  kinds = records
    .map(record => record.account.kind)
    .filter(kind => not evidence.primary_sources(kind).is_empty())
  if not kinds.is_empty() { documents.push("An independent {gaps.sources_for(kinds)}") }
  Gap { kind: :conflict, span: extent_of(records), problem, records, documents }
}
