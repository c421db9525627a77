// Finds the steps that have to come before others for a trail to join up, whatever their dates. If
// the work has one way into a stop, that comes before all else there, and one way out comes after.
import graph
import ./trail { Step }

// How the step at a position moves the work. A transfer, the making and the offer are final, which
// means that they aren't expected to be undone.
data Way { position: Size, from: Text?, to: Text?, is_final: Bool }

// The ways into and out of some stops, and the positions of all the steps that involve them.
data Visit { ins: List<Way> = [], outs: List<Way> = [], positions: List<Size> = [] }

// Returns pairs of positions in an arranged trail, with the step that has to be earlier first.
pub fn ordered_pairs(steps: [Step]) -> List<(Size, Size)> {
  direct = direct_ways(steps)
  (by_transfer, unplaced) = ways_from_custodians(steps)
  ways = direct + by_transfer
  stops = Set.of(steps.flat_map(step => step.from) + steps.filter_map(step => step.to)).keys()
  var pairs = List<(Size, Size)>()

  // The work can go round the stops of a circuit in any order, but it can't come back to them.
  moves = direct.filter_map(way => (try way.from, try way.to))
  circuits = graph.strongly_connected_components(stops, moves)
  reached = Set.of(ways.filter_map(way => way.to))
  left = Set.of(ways.filter_map(way => way.from)).union(unplaced)
  for visit in visits(circuits, ways, steps) {
    // A crossing or a loan that leads nowhere has probably just lost the papers for its other half.
    ins = preferring(visit.ins, way => {
      way.is_final or (way.from is some(stop) and reached.has(stop))
    })

    var outs = preferring(preferring(visit.outs, way => way.is_final), way => {
      way.is_final or (way.to is some(stop) and left.has(stop))
    })

    // An agent who hands the work on may have it again, to sell for a later owner.
    if outs is [exit] and not exit.is_final and exit.from is some(stop) and unplaced.has(stop) {
      outs.clear()
    }

    pairs += pairs_in(Visit { ..visit, ins, outs }, steps)

    // If the work was entrusted to the buyer or an agent for the transfer, that's when it left.
    [transfer] = outs else continue
    handovers =
      visit.outs.filter(way => not way.is_final and steps[transfer.position].starts_from(way.to))
    positions = visit.positions.filter(at => at != transfer.position)
    pairs += pairs_in(Visit { outs: handovers, positions }, steps)
  }

  // Inside a circuit, a stop that the work passes just once is in order too.
  inner = circuits.filter(circuit => circuit.size > 1).flat_map(circuit => circuit)
  for visit in visits(inner.map(stop => List.filled(1, stop)), ways, steps) {
    if visit.ins.size == 1 and visit.outs.size == 1 { pairs += pairs_in(visit, steps) }
  }

  pairs
}

// A transfer is from its seller, whoever had the work.
fn direct_ways(steps: [Step]) -> List<Way> {
  var ways: List<Way> = [Way { position: 0, from: none, to: steps[0].to, is_final: true }]
  for position in 1..steps.size {
    step = steps[position]
    if step.is_transfer() {
      ways.push(Way { position, from: step.giver(), to: step.to, is_final: true })
    } else if position == steps.size - 1 {
      ways.push(Way { position, from: step.to, to: none, is_final: true })
    } else if step.moves() {
      ways.push(Way { position, from: step.from.first(), to: step.to, is_final: false })
    }
  }

  ways
}

// A transfer is also a way out for the custodian from whom it takes the work, though not a final
// one, as a later owner may use them too. If they act in several, the trail may not have the work
// with them for the right ones, so those don't count. Also returns the agents, in a transfer or
// the offer, who are left with no such way.
fn ways_from_custodians(steps: [Step]) -> (List<Way>, Set<Text>) {
  var ways = List<Way>(), times_acting = Map<Text?, Int>()
  for position in 1..steps.size {
    step = steps[position]
    if not step.is_transfer() and position < steps.size - 1 { continue }
    for via in step.from.filter(stop => step.to != stop and step.giver() != stop) {
      times_acting.increment(via)
      if steps[position - 1].to == via and step.is_transfer() {
        ways.push(Way { position, from: via, to: step.to, is_final: false })
      }
    }
  }

  ways.retain(way => times_acting.get(way.from) == 1)
  agents = Set.of(times_acting.keys().filter_map(via => via))
  unplaced = agents.difference(Set.of(ways.filter_map(way => way.from)))
  (ways, unplaced)
}

// Returns a visit for each group of stops.
fn visits(groups: [List<Text>], ways: [Way], steps: [Step]) -> List<Visit> {
  var group_of = Map<Text?, Size>()
  for at, group in groups {
    for stop in group { group_of[stop] = at }
  }

  var found = List.filled(groups.size, Visit {})
  for position, step in steps {
    if group_of.get(step.to) is some(at) { found[at].positions.push(position) }
  }

  for way in ways {
    (from, to) = (group_of.get(way.from), group_of.get(way.to))
    if from == to { continue }
    if from is some(at) {
      found[at].positions.push(way.position)
      add_once(edit found[at].outs, way)
    }

    if to is some(at) { add_once(edit found[at].ins, way) }
  }

  found
}

fn add_once(edit ways: List<Way>, way: Way) {
  if ways.all(other => other.position != way.position) { ways.push(way) }
}

// If a documented step's date puts it outside the visit, then there was another visit, and any of
// the steps could belong to that one.
fn pairs_in(visit: Visit, steps: [Step]) -> List<(Size, Size)> {
  var pairs = List<(Size, Size)>()
  dated = visit.positions.filter(at => steps[at].is_proved).map(at => steps[at].span)
  if visit.ins is [entry] and not dated.any(span => span.is_before(steps[entry.position].span)) {
    pairs += visit.positions.filter(at => at != entry.position).map(at => (entry.position, at))
  }

  if visit.outs is [exit] and not dated.any(span => steps[exit.position].span.is_before(span)) {
    pairs += visit.positions.filter(at => at != exit.position).map(at => (at, exit.position))
  }

  pairs
}

// Returns the items that pass the test, or all of them if none does.
pub fn preferring<T: Copy + Owned>(items: [T], is_preferred: fn(T) -> Bool) -> List<T> {
  preferred = items.filter(is_preferred)
  if preferred.is_empty() { copy items } else { preferred }
}
