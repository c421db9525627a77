// Finds vaguely dated events that one trail needs to be early, and another needs to be late.
import ./dates { Span }
import ./events { Event }
import ./evidence { Subject }
import ./precedence { Link }
import ./visits { preferring }

pub data Clash {
  events: List<Text>,       // The names of all that it runs through.
  vague: List<Text>,        // The names of those that are pulled both ways.
  pulling: List<Text>,      // The names of those whose dates pull.
  subjects: List<Subject>,  // The trails that they pull through.
  span: Span,
}

pub fn find(events: [Event], links: [Link]) -> List<Clash> {
  strained = precedence.strained(events, links)
  if strained.is_empty() { return [] }

  var pulled_by = List.filled(events.size, Set<Subject>())
  for link in strained {
    pulled_by[link.earlier].add(link.subject)
    pulled_by[link.later].add(link.subject)
  }

  windows = precedence.windows(events, links, _ => true)
  pulls = List.filled_by(events.size, at => {
    events[at].span.last < windows[at].earliest or windows[at].latest < events[at].span.first
  })

  unpulled = precedence.windows(events, links, at => not pulls[at])
  tension = precedence.graph_of(events, strained)
  circles = tension.cycles()
  groups = tension.connected_components().to_lists()
  groups.filter(group => group.size > 1).map(group => {
    // In a circle, it's the most closely dated that pull.
    shortest = group.map(at => events[at].span.days()).min()
    pulling = preferring(
      group,
      at => pulls[at] or (circles[at] is not none and events[at].span.days() == shortest),
    )
    vague = preferring(preferring(group, at => pulled_by[at].size > 1), at => not pulling.has(at))

    // It takes in those that pull, and each day that the other accounts leave for the vague ones.
    var span = events[pulling[0]].span
    for at in pulling { span = span.joined(events[at].span) }
    for at in vague {
      span.first = min(span.first, max(unpulled[at].earliest, events[at].span.first))
      span.last = max(span.last, min(unpulled[at].latest, events[at].span.last))
    }

    Clash {
      events: Set.of(group.map(at => events[at].name)).keys(),
      vague: Set.of(vague.map(at => events[at].name)).keys(),
      pulling: pulling.map(at => events[at].name),
      subjects: Subject.all.filter(subject => group.any(at => pulled_by[at].has(subject))),
      span,
    }
  })
}
