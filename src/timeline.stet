// Holds the three trails to one timeline, since each event happened once for all of them.
import ./clashes { Clash }
import ./conflicts
import ./events
import ./evidence { Subject }
import ./gaps { Gap }
import ./history { History, only_loses_standing }
import ./precedence
import ./tracks { Trails }

// `gaps` has those in the trails, and the conflicts between them.
pub data Timeline { history: History, trails: Trails, gaps: List<Gap> }

// Disputes each account that the trails need at different times, and follows them without it.
pub fn Timeline.new(entered: History) -> Timeline {
  claim only_loses_standing(result.history.records, entered.records)

  var history = copy entered, found = List<Clash>()
  loop {
    trails = tracks.follow(history)
    documented = events.in_trails(history, trails)
    more = clashes.find(documented, precedence.links(documented, trails))
    if more.is_empty() {
      in_trails =
        Subject.all.flat_map(subject => gaps.in_trail(history, subject, trails.of(subject)))
      between = found.map(clash => conflicts.between_trails(history, clash))
      return Timeline { history, trails, gaps: in_trails + between }
    }

    history.dispute(Set.of(more.flat_map(clash => clash.vague)))
    found += more
  }
}
