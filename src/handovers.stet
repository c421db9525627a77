// A transfer via a custodian, or to one, ends their loan, consignment or deposit. So where the
// dates allow it, the handovers that brought the work to them come first.
import ./trail { Step }

// Returns a handover that has to come before `remaining[chosen]`, if that's a transfer. The work is
// at `here`. If there's a choice, it's one that could be as early as `deadline`.
pub fn due_before(chosen: Size, remaining: [Step], here: Text?, deadline: Int) -> Size? {
  require chosen < remaining.size
  claim if result is some(at) {
    at < remaining.size
      and remaining[chosen].is_transfer()
      and not remaining[chosen].span.is_before(remaining[at].span)
  }

  transfer = remaining[chosen]
  if not transfer.is_transfer() { return none }

  seller = transfer.giver()
  var in_time = List<Size>()
  for at, step in remaining {
    if step.is_transfer() or transfer.span.is_before(step.span) { continue }
    if step.moves() { in_time.push(at) }
  }

  if in_time.is_empty() { return none }
  custodians = custodians_of(transfer, seller, remaining, in_time)
  later = later_stops(chosen, seller, remaining)
  due = in_time.filter(at => {
    step = remaining[at]
    is_from_here = step.starts_from(here)
    is_ended = step.effect == :entrusts and step.to is some(to) and custodians.has(to)
    can_wait = step.from.any(from => later.has(from))

    // It's only worth waiting for the seller's own handover.
    if step.span.first > deadline {
      return is_ended and is_from_here and here == seller and not can_wait
    }

    if is_ended { return is_from_here or not can_wait }

    // A custodian has nothing to hand onward after the transfer, or to return to the seller.
    if not is_from_here or here == seller or not transfer.starts_from(here) { return false }
    if step.effect == :entrusts { return not can_wait }
    step.to is some(party) and seller == party and not later.has(party)
  })

  due.min_by(at => {
    step = remaining[at]
    (step.span.first > deadline, not step.starts_from(here), step.span.last)
  })
}

// Returns those whose custody a transfer ends, and those through whom the work was entrusted to
// them.
fn custodians_of(transfer: Step, seller: Str?, remaining: [Step], handovers: [Size]) -> Set<Text> {
  var givers = Map<Text, List<Text>>()
  for at in handovers {
    step = remaining[at]
    if step.effect == :entrusts and step.to is some(to) {
      givers.get_or_insert(to, []).extend(step.from)
    }
  }

  var found = Set<Text>(), unvisited = copy transfer.from
  while unvisited.pop() is some(stop) {
    if seller == stop { continue }
    if givers.swap_remove(stop) is some(more) { unvisited.append(more) }
    found.add(stop)
  }

  found
}

// Returns the stops that may have the work to hand over at some later point in the trail.
fn later_stops(chosen: Size, seller: Str?, remaining: [Step]) -> Set<Str> {
  var stops = Set<Str>()
  for at, step in remaining {
    if at != chosen and step.giver() is some(other) { stops.add(other) }

    // A seller can only lend the work again by owning it again.
    if step.to == seller and not step.is_transfer() { continue }
    if step.moves() and step.to is some(to) { stops.add(to) }
  }

  stops
}
