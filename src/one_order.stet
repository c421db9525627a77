// Looks for one order of the documented events that joins up for owners, holders and countries at
// once, apart from steps that are missing inside the gaps that it's given.
import time { DayNumber }
import ./dates { Span }
import ./events { Event, Part }
import ./evidence { Subject }
import ./precedence { Link }
import ./tracks { Trails }

// The orders can double with each vague date, so the search stops when backing out of dead ends has
// had it handle about this many events.
const effort_limit = 2_000_000

// A subject's trail may miss steps on these days, until the event that ends the gap, if there's
// one.
pub data Opening { subject: Subject, span: Span, ended_by: Size? }

pub type Outcome =
  | found(List<Size>)
  | stuck(List<Link>)  // There's no such order. These links held up the one that got furthest.
  | too_many_orders

// Where a trail has the work. If it has passed a gap since, its next step can start from anywhere.
data Place { stop: Text?, is_loose: Bool }

// A point in an order, before the next event is chosen.
data Fork {
  places: List<Place>,  // There's one for each subject.
  since: Int,           // The earliest that it can be by now.
  deadline: Int,        // The latest, given the events that are left.
  openings_left: Size,
  stay: Size?,  // The event that ends a stay, if the deadline falls during one.
  tried: List<Size> = [],
}

type Search {
  events: [Event],
  trails: read Trails,
  openings: [Opening],
  stay_starts: List<DayNumber>,
  followers: List<List<Int>>,  // For each event, those that are linked after it.
  waiting: List<Int>,          // And how many that are linked before it are still to come.
  ways_back: List<Size?>,      // And the one linked after it that brings the work back, if any.
  is_way_back: List<Bool>,
  is_taken: List<Bool>,
  steps_taken: [Int; 3] = [0; 3],  // In each subject's trail.
  order: List<Size> = [],
  path: List<Fork> = [],  // The fork before each event in the order, and the one after the last.
}

pub fn search(events: [Event], links: [Link], trails: Trails, openings: [Opening]) -> Outcome {
  var search = Search.new(events, links, trails, openings)
  var dead_ends = Set<(List<Bool>, List<Place>)>(), effort = 0
  var furthest = -1, obstacles = List<Link>()
  while not search.path.is_empty() {
    if search.is_finished() { return :found(search.order) }

    is_known = not dead_ends.is_empty() and dead_ends.has(search.progress())
    if not is_known and search.next_choice() is some(at) {
      search.advance(at)
      continue
    }

    if search.order.size > furthest {
      furthest = search.order.size
      obstacles = Subject.all.flat_map(subject => search.obstacles(subject))
    }

    effort += events.size
    if effort > effort_limit { return :too_many_orders }

    dead_ends.add(search.progress())
    for _ in 0..=search.detour_size() { search.retreat() }
  }

  :stuck(obstacles)
}

fn Search.new(events: [Event], links: [Link], trails: Trails, openings: [Opening]) -> Search {
  var waiting = List.filled(events.size, 0)
  var ways_back = List<Size?>.filled(events.size, none)
  var is_way_back = List.filled(events.size, false)
  for link in links {
    waiting[link.later] += 1
    if events[link.later].undoes(events[link.earlier]) {
      ways_back[link.earlier] = link.later
      is_way_back[link.later] = true
    }
  }

  var search = Search {
    events,
    trails,
    openings,
    stay_starts: events.filter_map(event => event.throughout?.first),
    followers: precedence.graph_of(events, links).to_lists(),
    waiting,
    ways_back,
    is_way_back,
    is_taken: List.filled(events.size, false),
  }

  places = Subject.all.map(subject => Place { stop: trails.of(subject)[0].to, is_loose: false })
  search.arrive(places, dates.first_day)
  search
}

fn Search.here(self) -> read Fork { @path[@path.size - 1] }

// Orders with the same progress can go on in the same ways.
fn Search.progress(self) -> (List<Bool>, List<Place>) { (copy @is_taken, copy @here().places) }

fn Search.offer(self, subject: Subject) -> Part {
  steps = @trails.of(subject)
  Part { subject, position: steps.size - 1, step: steps[steps.size - 1] }
}

fn Search.is_finished(self) -> Bool {
  @order.size == @events.size and Subject.all.all(subject => @here().allows(@offer(subject)))
}

fn Search.is_ready(self, at: Size) -> Bool {
  not @is_taken[at] and @waiting[at] == 0 and @events[at].span.first <= @here().deadline
}

// Says whether taking this event next would put the work in another country during a stay.
fn Search.interrupts_stay(self, at: Size) -> Bool {
  end = @events[@here().stay else return false]
  end.throughout is some(days)
    and days.first < max(@here().since, @events[at].span.first)
    and @events[at].parts.any(
      part => part.subject == :whereabouts and not part.step.stays_at(end.parts[0].step.to)
    )
}

// Of two events that differ only in their dates, such as two handovers from a dealer to an auction
// house, it can't help to take the one that's due later first, unless a gap needs that, or the
// other would move the date past the start of a stay.
fn Search.is_as_good_as_tried(self, at: Size) -> Bool {
  here = @here()
  if here.tried.is_empty() { return false }
  if here.tried.has(at) { return true }
  here.openings_left == 0
    and @followers[at].is_empty()
    and here.tried.any(
      other => @events[other].span.last <= @events[at].span.last
        and @events[other].is_like(@events[at])
        and not @passes_a_stay_start(here.since, @events[other].span.first)
    )
}

fn Search.passes_a_stay_start(self, since: Int, until: Int) -> Bool {
  @stay_starts.any(day => since <= day < until)
}

fn Fork.joins(self, part: Part) -> Bool { part.step.starts_from(@places[Int(part.subject)].stop) }

fn Fork.allows(self, part: Part) -> Bool { @places[Int(part.subject)].is_loose or @joins(part) }

// Prefers an event that joins up, then a sighting, and then a round trip that can be got out of the
// way, since `detour_size` needn't try those again. After them comes the event that's least ahead
// of its turn in the trails as they're arranged.
fn Search.next_choice(self) -> Size? {
  here = @here()
  var choices = List<Size>()
  for at, event in @events {
    if not @is_ready(at) or @is_as_good_as_tried(at) or @interrupts_stay(at) { continue }
    if event.parts.all(part => here.allows(part)) { choices.push(at) }
  }

  choices.min_by(at => {
    parts = @events[at].parts
    var ahead = 0
    for part in parts {
      ahead = max(ahead, part.position - @steps_taken[Int(part.subject)])
    }

    (
      parts.any(part => not here.joins(part)),
      parts.any(part => part.step.moves()),
      not @is_way_back[at],
      not @could_come_straight_back(at),
      ahead,
    )
  })
}

fn Search.could_come_straight_back(self, at: Size) -> Bool {
  back = @ways_back[at] else return false
  @events[back].span.first <= @here().deadline
    and @waiting[back] == @followers[at].count(later => later == back)
}

fn Search.advance(edit self, at: Size) {
  var places = copy @here().places
  for part in @events[at].parts {
    places[Int(part.subject)] = Place { stop: part.step.to, is_loose: false }
    @steps_taken[Int(part.subject)] += 1
  }

  @path[@path.size - 1].tried.push(at)
  @order.push(at)
  @is_taken[at] = true
  for later in @followers[at] { @waiting[later] -= 1 }
  @arrive(places, max(@here().since, @events[at].span.first))
}

fn Search.arrive(edit self, take places: List<Place>, since: Int) {
  var deadline = dates.last_day
  for at, event in @events {
    if not @is_taken[at] { deadline = min(deadline, event.span.last) }
  }

  is_with_owner = places[Int(Subject.custody)].stop == places[Int(Subject.ownership)].stop
  var openings_left = 0
  for opening in @openings {
    if opening.span.last < since or (opening.ended_by is some(at) and @is_taken[at]) { continue }
    openings_left += 1
    if deadline < opening.span.first { continue }
    places[Int(opening.subject)].is_loose = true

    // A missing sale is a missing handover too, but it doesn't take the work from a custodian.
    if opening.subject == :ownership and is_with_owner {
      places[Int(Subject.custody)].is_loose = true
    }
  }

  stay = @events.find_where(
    event => event.throughout is some(days) and days.first < deadline < days.last
  )
  @path.push(Fork { places, since, deadline, openings_left, stay })
}

fn Search.retreat(edit self) {
  _ = @path.pop()
  at = @order.pop() else return
  @is_taken[at] = false
  for part in @events[at].parts { @steps_taken[Int(part.subject)] -= 1 }
  for later in @followers[at] { @waiting[later] += 1 }
}

// Returns how many of the last events are sightings and round trips to stops that nothing else
// needs. It can't have hurt to take those, so if this is a dead end, so is the point before them.
fn Search.detour_size(self) -> Size {
  var needed = Set<(Subject, Text?)>()
  for at, event in @events {
    if @is_taken[at] { continue }
    for part in event.parts {
      needed.add((part.subject, part.step.to))
      for from in part.step.from { needed.add((part.subject, from)) }
    }
  }

  for subject in Subject.all {
    for from in @offer(subject).step.from { needed.add((subject, from)) }
  }

  here = @here()
  var size: Size = 0
  for start, at in reverse @order {
    before = @path[start]
    is_harmless = @events[at].parts.all(part => {
      is_home = part.step.to == here.places[Int(part.subject)].stop
      before.joins(part)
        and not part.step.is_transfer()
        and (is_home or not needed.has((part.subject, part.step.to)))
    })

    // Moving the date on does hurt if it passes the end of a gap, or the start of a stay.
    has_passed =
      before.openings_left != here.openings_left or @passes_a_stay_start(before.since, here.since)
    if not is_harmless or has_passed { break }
    if before.places == here.places { size = @order.size - start }
  }

  size
}

// Says why the events that are due can't come next in a subject's trail. If the work is still to
// come to where one needs it, that one waits for it to leave here. If not, it had to be earlier.
fn Search.obstacles(self, subject: Subject) -> List<Link> {
  if @order.size == @events.size {
    return if @obstacle_to_offer(subject) is some(link) { [link] } else { [] }
  }

  var left = List<(Size, Part)>()
  for at, event in @events {
    if @is_taken[at] { continue }
    for part in event.parts.filter(each => each.subject == subject) { left.push((at, part)) }
  }

  left.sort_by(((_, part)) => part.position)
  moves = left.filter(((_, part)) => part.step.moves())
  onward = moves.first_where(((_, part)) => @here().joins(part))
  left.filter_map(((at, part)) => {
    if not @is_ready(at) { return none }
    if subject == :whereabouts and @interrupts_stay(at) {
      return Link { earlier: try @here().stay, later: at, subject }
    }

    if @here().allows(part) { return none }
    if moves.any(((other, move)) => other != at and part.step.starts_from(move.step.to)) {
      return Link { earlier: (try onward).0, later: at, subject }
    }

    last_chance = try @path.find_last_where(fork => fork.joins(part))
    Link { earlier: at, later: @order[last_chance], subject }
  })
}

// The step that took the work from where it's offered had to come before the one that had it there.
fn Search.obstacle_to_offer(self, subject: Subject) -> Link? {
  offer = @offer(subject)
  if @here().allows(offer) { return none }
  left_at = try @path.find_last_where(fork => fork.joins(offer))
  previous =
    try @order[..left_at].last_where(at => @events[at].parts.any(part => part.subject == subject))
  Link { earlier: @order[left_at], later: previous, subject }
}
