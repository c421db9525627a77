// Which events have to come before which, and what that does to their dates.
import graph { Graph }
import ./dates
import ./events { Event }
import ./evidence { Subject }
import ./tracks { Trails }
import ./visits

// For this subject's trail to join up, the event at `earlier` has to be before the one at `later`.
pub data Link { earlier: Size, later: Size, subject: Subject }

// When an event could have been, going by the dates of all that have to come before and after it.
// If they contradict each other, `earliest` is after `latest`.
pub data Window { earliest: Int, latest: Int }

pub fn links(events: [Event], trails: Trails) -> List<Link> {
  var event_at = Map<(Subject, Size), Size>()
  for at, event in events {
    for part in event.parts { event_at[(part.subject, part.position)] = at }
  }

  Subject.all.flat_map(subject => {
    own = visits.ordered_pairs(trails.of(subject)).filter_map(((first, second)) => {
      earlier = try event_at.get((subject, first))
      later = try event_at.get((subject, second))
      if earlier == later { none } else { Link { earlier, later, subject } }
    })

    // Where a trail contradicts itself it has a gap already, and it can't hold the others to that.
    broken = Set.of(strained(events, own))
    own.filter(link => not broken.has(link))
  })
}

// Returns the links that lead from a later date to an earlier one, or that go round in a circle.
pub fn strained(events: [Event], all: [Link]) -> List<Link> {
  days = windows(events, all, _ => true)
  circles = graph_of(events, all).cycles()
  all.filter(link => {
    days[link.earlier].earliest > days[link.later].latest
      or (circles[link.earlier] is not none and circles[link.earlier] == circles[link.later])
  })
}

pub fn graph_of(events: [Event], all: [Link]) -> Graph {
  Graph.from_edges(events.size, all.map(link => (Int(link.earlier), Int(link.later))))
    else panic("links are between events")
}

// Goes by the dates of just the events that count.
pub fn windows(events: [Event], all: [Link], counts: fn(Int) -> Bool) -> List<Window> {
  order = graph_of(events, all)
  counted = List.filled_by(events.size, at => at).filter(counts)
  by_start = counted.sorted_by(at => -Int(events[at].span.first))
  by_end = counted.sorted_by(at => events[at].span.last)
  before = order.reversed().first_goal(by_start)
  after = order.first_goal(by_end)
  List.filled_by(events.size, at => Window {
    earliest: before[at].map(rank => events[by_start[rank]].span.first) else dates.first_day,
    latest: after[at].map(rank => events[by_end[rank]].span.last) else dates.last_day,
  })
}
