// Holds the three trails to one timeline, since each event happened once for all of them.
import ./clashes { Clash }
import ./conflicts
import ./dates { Span }
import ./events { Event }
import ./evidence { Subject }
import ./gaps { Gap }
import ./hearsay/open_days
import ./history { History, have_both_ends }
import ./one_order { Opening }
import ./policy { Policy }
import ./precedence { Link }
import ./promises
import ./standings { only_loses_standing }
import ./tracks { Trails }
import ./trail { is_reordering }

// `gaps` has those in the trails, and the conflicts between them.
pub data Timeline { history: History, trails: Trails, gaps: List<Gap> }

pub spec fn cover_every_trail(found: [Gap], trails: Trails, history: History) -> Bool {
  every subject: Subject {
    promises.cover_every_break(found, subject, trails.of(subject), history.records)
  }
}

// Disputes each account that the trails need at different times, and follows them without it.
pub fn Timeline.new(entered: History, policy: Policy) -> Timeline {
  claim only_loses_standing(result.history.records, entered.records)
  claim every subject: Subject { promises.keeps_to_dates(result.trails.of(subject)) }
  claim cover_every_trail(result.gaps, result.trails, result.history)
  claim if have_both_ends(entered.records) {
    every subject: Subject {
      promises.trace_records(result.trails.of(subject), subject, result.history)
    }
  }

  var history = copy entered, found = List<Clash>()
  loop {
    without_hearsay = compare_without_hearsay(history, found, policy)
    match compare(history, tracks.follow(history), found, without_hearsay, policy) {
      :clash(more) => {
        standings.dispute(edit history.records, Set.of(more.flat_map(clash => clash.vague)))
        found += more
      }
      :settled(shown, reported) => {
        between = found.map(clash => conflicts.between_trails(history, clash))
        return Timeline { history, trails: shown, gaps: reported + between }
      }
    }
  }
}

type Comparison = clash(List<Clash>) | settled(Trails, List<Gap>)

// Hearsay can sway the order in which the documented accounts are read, so they're compared without
// it first. Returns none if there's no hearsay.
fn compare_without_hearsay(history: History, known: [Clash], policy: Policy) -> Comparison? {
  documented = history.without_hearsay()
  if documented.records.size == history.records.size { return none }
  compare(documented, tracks.follow(documented), known, none, policy)
}

// Links show most clashes at once, even inside a gap. It takes a search to rule out the rest.
fn compare(
  history: History,
  trails: Trails,
  known: [Clash],
  without_hearsay: Comparison?,
  policy: Policy,
) -> Comparison {
  claim if result is :settled(shown, _) {
    every subject: Subject { is_permutation(shown.of(subject), trails.of(subject)) }
  }

  claim if result is :settled(shown, _) { shown == trails or is_rearrangement(shown, trails) }
  claim if result is :settled(shown, found) { cover_every_trail(found, shown, history) }
  claim if result is :settled(_, found) and without_hearsay is some(:settled(_, left_open)) {
    open_days.are_kept(left_open, found)
  }

  documented = events.in_trails(history, trails, at => history.records[at].standing == :documented)
  var links = precedence.links(documented, trails)
  plain = clashes.find(documented, links)
  if not plain.is_empty() { return :clash(plain) }

  if without_hearsay is some(:clash(own)) { return :clash(own) }
  left_open = if without_hearsay is some(:settled(_, own)) { own } else { List<Gap>() }

  var reported = gaps_along(history, trails)
  if not reported.is_empty() and rearranged(history, trails) is some(joined) {
    return :settled(joined, open_days.keep(gaps_along(history, joined), left_open))
  }

  reported = open_days.keep(reported, left_open)

  // What holds up the search may be only half of a clash, so it's tried again with those links too.
  openings = openings_in(reported, known, documented, policy)
  loop {
    match one_order.search(documented, links, trails, openings) {
      :found(_) => break
      :stuck(obstacles) if not obstacles.is_empty() => links += obstacles
      :stuck(_) => {
        reported.push(conflicts.without_one_order(history, is_certain: true))
        break
      }
      :too_many_orders => {
        reported.push(conflicts.without_one_order(history, is_certain: false))
        break
      }
    }

    hidden = clashes.find(documented, links)
    if not hidden.is_empty() { return :clash(hidden) }
  }

  :settled(trails, reported)
}

fn gaps_along(history: History, trails: Trails) -> List<Gap> {
  claim cover_every_trail(result, trails, history)

  Subject.all.flat_map(subject => gaps.in_trail(history, subject, trails))
}

spec fn is_rearrangement(shown: Trails, trails: Trails) -> Bool {
  every subject: Subject {
    is_reordering(shown.of(subject), trails.of(subject))
      and promises.keeps_to_dates(shown.of(subject))
  }
}

// Arranging a trail one step at a time can leave gaps in a complete history. This returns the
// trails in an order that has none, if every move is documented and the search finds one.
fn rearranged(history: History, trails: Trails) -> Trails? {
  claim if result is some(joined) { is_rearrangement(joined, trails) }

  if Subject.all.any(
    subject => trails.of(subject).any(step => step.moves() and not step.is_proved)
  ) {
    return none
  }

  all = events.in_trails(
    history,
    trails,
    at => history.records[at].standing is not :given | :disputed,
  )
  between_ends = Subject.all.sum(subject => trails.of(subject).size - 2)
  if all.sum(event => event.parts.size) < between_ends { return none }
  :found(order) = one_order.search(all, precedence.links(all, trails), trails, []) else return none

  var turns = Map<(Size, Span), Int>()
  for turn, at in order {
    for part in all[at].parts { turns[(part.step.record, part.step.span)] = turn }
  }

  // The search isn't proved, so its order is only shown if the dates are seen to allow it.
  joined = trails.sorted_by(step => turns[(step.record, step.span)])
  if Subject.all.all(subject => trail.is_in_date_order(joined.of(subject))) { joined } else { none }
}

// Returns where the report already allows for missing steps.
fn openings_in(
  reported: [Gap],
  known: [Clash],
  documented: [Event],
  policy: Policy,
) -> List<Opening> {
  var openings = List<Opening>()
  for subject in Subject.all {
    for gap in reported.filter(each => each.kind == gaps.kind_of(subject)) {
      // Undated accounts could all fall in the last days of a gap. If it's one that the policy may
      // tolerate, that would hide their clash, so it's closed by the account that ends it.
      end = gap.records[gap.records.size - 1].account.event
      ended_by = if policy.requires_documents(gap.span) {
        none
      } else {
        documented.find_last_where(event => event.name == end and gap.span.last <= event.span.last)
      }

      openings.push(Opening { subject, span: gap.span, ended_by })
    }

    for clash in known.filter(each => each.subjects.has(subject)) {
      openings.push(Opening { subject, span: clash.span, ended_by: none })
    }
  }

  openings
}
