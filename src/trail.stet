// Puts steps in order, and finds where they fail to join up. The same code follows a work from
// owner to owner, from holder to holder and from country to country. Each of those is a "stop".
import time { DayNumber }
import ./dates { Span }
import ./handovers
import ./hearsay/receipts
import ./promises

pub data Step {
  record: Size,      // Its position in the history's records.
  from: List<Text>,  // The stops that it can start from, or none if that's unknown.
  to: Text?,
  span: Span,
  is_proved: Bool,
  effect: Effect = :other,
  leeway: Leeway = Leeway {},
  receipt: Receipt? = none,  // It's an undocumented loan, and a documented return ends it.
}

// The record of that return, and its last possible day.
pub data Receipt { record: Size, day: DayNumber }

// When hearsay could have been, going by the other accounts.
pub data Leeway {
  within: Span? = none,    // If they hold it in place, it wasn't outside these days.
  reach: List<Span> = [],  // The days that the gaps have to take in for it.
}

// Gives each step the leeway of its record, if that has one.
pub fn with_leeways(steps: [Step], leeways: Map<Size, Leeway>) -> List<Step> {
  claim result.size == steps.size
  claim every at, step in steps { result[at] == Step { ..step, leeway: result[at].leeway } }

  steps.map(step => Step { ..step, leeway: leeways.get(step.record) else step.leeway })
}

// What kind of step it is. In the first three, ownership passes from that party, if they're known.
// The step's other stops are then custodians.
pub type Effect =
  | transfers(Text?)
  | seizes(Text?)    // A documented seizure, which a missing restitution may have undone.
  | restores(Text?)  // A restitution, so the work had been at `to` before.
  | ends_gap         // Among the holders, an inventory that ends a gap in ownership.
  | entrusts         // A loan, a consignment or a deposit.
  | other

// Says whether it gives the work to a new owner. One whose inventory ends a gap is like a buyer.
pub fn Step.is_transfer(self) -> Bool { @effect is not :entrusts | :other }

pub fn Step.seizes(self) -> Bool { @effect is :seizes(_) }

pub fn Step.restores(self) -> Bool { @effect is :restores(_) }

// Returns the party from whom ownership passes, if it does and they're known.
pub fn Step.giver(self) -> Str? {
  match @effect {
    :transfers(party) | :seizes(party) | :restores(party) => party
    :ends_gap | :entrusts | :other => none
  }
}

// That's a loan, a consignment or a deposit that's hearsay or disputed.
pub fn Step.is_undocumented_loan(self) -> Bool { @effect == :entrusts and not @is_proved }

// A step that stays at a stop shows only that the work was there.
pub fn Step.stays_at(self, stop: Text?) -> Bool {
  stop is some(here) and @to == stop and @from.size == 1 and @from[0] == here
}

pub fn Step.starts_from(self, stop: Text?) -> Bool { stop is some(here) and @from.has(here) }

pub fn Step.moves(self) -> Bool { not @stays_at(@to) }

pub fn Step.is_held_in_place(self) -> Bool { @leeway.within is not none }

// Returns all the days on which any of the steps could have happened.
pub fn extent(steps: [Step]) -> Span { dates.extent(steps.map(step => step.span)) }

// A stretch of a trail that the evidence doesn't carry the work across. `after` and `before` are
// the positions of the steps at its ends.
pub data Break {
  after: Size,
  before: Size,
  span: Span,
  between: Span,  // The days that its ends leave for it, before any widening.
  loose: List<Size>,  // The positions of its steps that could belong somewhere else.
  has_too_many_orders: Bool = false,  // They couldn't all be tried, so it spans the whole trail.
}

pub fn is_in_date_order(trail: [Step]) -> Bool {
  claim result == promises.keeps_to_dates(trail)

  var since = dates.first_day
  for at in 1..trail.size - 1 {
    invariant every earlier in 1..at { trail[earlier].span.first <= since }
    invariant since == dates.first_day
      or any earlier in 1..at { trail[earlier].span.first == since }

    if trail[at].span.last < since { return false }
    since = max(since, trail[at].span.first)
  }

  true
}

// The two have the same steps, and begin and end with the same ones.
pub spec fn is_reordering(trail: [Step], steps: [Step]) -> Bool {
  trail.size == steps.size
    and trail.size >= 2
    and trail[0] == steps[0]
    and trail[trail.size - 1] == steps[steps.size - 1]
    and (every step in steps { trail.has(step) })
    and every step in trail { steps.has(step) }
}

pub fn sorted_between_ends(steps: [Step], turn: pure fn(Step) -> Int) -> List<Step> {
  require steps.size >= 2
  claim is_reordering(result, steps)
  claim is_permutation(result, steps)

  end = steps.size - 1
  [steps[0]] + steps[1..end].sorted_by(turn) + [steps[end]]
}

// Orders all the steps but the first and the last, which stay where they are. No step is put before
// one that's certainly earlier, and within that limit each follows on from the last if it can.
pub fn arrange(steps: [Step]) -> List<Step> {
  require steps.size >= 2
  claim is_reordering(result, steps)
  claim promises.keeps_to_dates(result)

  var trail: List<Step> = [steps[0]], remaining = copy steps[1..steps.size - 1]
  while not remaining.is_empty() {
    invariant every at in 0..steps.size - 1 { trail.has(steps[at]) or remaining.has(steps[at]) }

    invariant every step in remaining {
      every at in 1..trail.size { trail[at].span.first <= step.span.last }
    }

    owner = (trail.last_where(step => step.is_transfer()) else trail[0]).to
    trail.push(remaining.remove(choose_next(remaining, trail[trail.size - 1].to, owner)))
  }

  trail.push(steps[steps.size - 1])
  trail
}

// How well a step follows on from the current stop, with the best first.
type Fit =
  | stays_here
  | goes_and_returns
  | leaves_here
  | out_of_turn
  | starts_afresh
  | follows_another

fn choose_next(remaining: [Step], here: Text?, owner: Text?) -> Size {
  require not remaining.is_empty()
  claim result < remaining.size
  claim every step in remaining { remaining[result].span.first <= step.span.last }

  var deadline = dates.last_day
  for at, step in remaining {
    invariant deadline == dates.last_day
      or any done in 0..at { deadline == remaining[done].span.last }

    deadline = min(deadline, step.span.last)
  }

  receipts.next_in_turn(choose_by(deadline, remaining, here, owner), remaining, deadline)
}

// Returns a step that could be as early as `deadline`, which is the earliest of their last days.
fn choose_by(deadline: Int, remaining: [Step], here: Text?, owner: Text?) -> Size {
  proved require any step in remaining { step.span.last == deadline }
  proved require every step in remaining { deadline <= step.span.last }
  claim result < remaining.size and remaining[result].span.first <= deadline

  best = best_fit(remaining, here, owner, step => step.span.first <= deadline)
  next = handovers.due_before(best, remaining, here, deadline) else best
  if remaining[next].span.first <= deadline { return next }

  // That handover has to wait for some other step, so transfers wait too if they can.
  other = best_fit(remaining, here, owner, step => {
    if step.is_transfer() { step.span.last == deadline } else { step.span.first <= deadline }
  })

  handovers.due_before(other, remaining, here, deadline) else other
}

fn best_fit(
  remaining: [Step],
  here: Text?,
  owner: Text?,
  could_be_next: pure fn(Step) -> Bool,
) -> Size {
  claim result < remaining.size
  claim if remaining.any(could_be_next) { could_be_next(remaining[result]) }

  // What the steps that could come next say about each stop.
  var reached = Set<Str>(), visited = Set<Str>(), leads_here = Set<Str>()
  for step in remaining {
    if not could_be_next(step) { continue }
    to = step.to else continue
    visited.add(to)
    if step.moves() { reached.add(to) }
    if step.moves() and step.to == here {
      for from in step.from { leads_here.add(from) }
    }
  }

  has_choice = remaining.count(step => could_be_next(step) and step.starts_from(here)) > 1
  later_owners = if has_choice { owners_after(owner, remaining) } else { Set<Str>() }
  remaining.find_min_by(step => {
    if not could_be_next(step) { return (true, 0, 0, 0) }
    fit: Fit = if step.stays_at(here) {
      :stays_here
    } else if step.starts_from(here) {
      if is_out_of_turn(step, here, later_owners) {
        :out_of_turn
      } else if step.to is some(to) and leads_here.has(to) {
        :goes_and_returns
      } else {
        :leaves_here
      }
    } else if awaits_another(step, reached, visited) {
      :follows_another
    } else {
      :starts_afresh
    }

    (false, Int(fit), Int(step.span.last), Int(step.span.first))
  }) else panic("there's a step left")
}

fn owners_after(owner: Text?, remaining: [Step]) -> Set<Str> {
  var owners = Set<Str>()
  for step in remaining {
    if step.is_transfer() and step.to != owner and step.to is some(to) { owners.add(to) }
  }

  owners
}

// One custodian may serve several owners. Says whether it's selling or returning the work for a
// later one.
fn is_out_of_turn(step: Step, here: Text?, later_owners: Set<Str>) -> Bool {
  match step.effect {
    :transfers(seller) | :seizes(seller) | :restores(seller) =>
      seller != here and seller is some(party) and later_owners.has(party)
    :ends_gap | :entrusts => false
    :other => step.to is some(party) and later_owners.has(party)
  }
}

// Says whether some other step brings the work to where this one starts, or shows it there first.
fn awaits_another(step: Step, reached: Set<Str>, visited: Set<Str>) -> Bool {
  if step.moves() {
    return step.from.any(from => step.to != from and visited.has(from))
  }

  not step.is_transfer() and reached.has(step.from[0])
}

pub spec fn takes_in_its_steps(each: Break, trail: [Step]) -> Bool {
  each.after < each.before < trail.size
    and every at in each.after + 1..each.before + 1 { promises.takes_in(each.span, trail, at) }
}

// Returns the breaks in an arranged trail.
pub fn breaks(trail: [Step]) -> List<Break> {
  require trail.size >= 2
  claim every at in 1..trail.size {
    promises.is_carried(trail, at) or any each in result { each.after < at <= each.before }
  }

  claim every each in result { takes_in_its_steps(each, trail) }

  spans = narrowed_spans(trail)
  has_loop = comes_back(trail)
  var found = List<Break>(), after: Size = 0
  for at in 1..trail.size {
    invariant after < at and (at < trail.size or after == at - 1)
    invariant promises.has_a_sure_date(trail, after)
    invariant every done in 1..after + 1 {
      promises.is_carried(trail, done) or any each in found { each.after < done <= each.before }
    }

    if not is_anchor(trail, at) { continue }
    stretch = trail[after..at + 1]
    if not is_unbroken(stretch) {
      between = Span { first: spans[after].first, last: spans[at].last }
      loose = loose_steps(trail, after, at, has_loop)
      found.push(Break { after, before: at, span: widened(between, loose, trail), between, loose })
    }

    after = at
  }

  found
}

// Says whether a step can be the end of a break.
fn is_anchor(trail: [Step], at: Size) -> Bool {
  require at < trail.size

  at == 0
    or at == trail.size - 1
    or (trail[at].is_proved and not fits_later(trail[at], trail[at + 1..]))
}

// Says whether a step that stays at a stop could as well belong to a later visit to that stop. If
// so, it doesn't show how long this visit lasted. A transfer begins a visit, even if it doesn't say
// where from. Hearsay that's held in place has its reach instead.
fn fits_later(step: Step, onward: [Step]) -> Bool {
  if step.moves() or step.is_transfer() { return false }
  var has_left = false
  for other in onward {
    if has_left and other.starts_from(step.to) and not other.is_held_in_place() { return true }
    if step.span.is_before(other.span) { return false }
    if not other.stays_at(step.to) { has_left = true }
  }

  false
}

// The steps between two anchors do no harm if they only repeat where the work is known to have
// been.
fn is_unbroken(stretch: [Step]) -> Bool {
  require stretch.size >= 2

  here = stretch[0].to
  stretch[stretch.size - 1].starts_from(here)
    and stretch[1..stretch.size - 1].all(step => step.stays_at(here))
}

// Returns when each step could have happened. Of two anchors with no break between them, the second
// can't be before the first, which narrows a vague date.
pub fn narrowed_spans(trail: [Step]) -> List<Span> {
  require trail.size >= 2
  claim lose_no_possible_day(result, trail)

  var joined = List<(Size, Size)>(), after: Size = 0
  for at in 1..trail.size {
    invariant after < at and promises.has_a_sure_date(trail, after)
    invariant every pair in joined {
      pair.0 < pair.1
        and promises.has_a_sure_date(trail, pair.0)
        and promises.has_a_sure_date(trail, pair.1)
    }

    if not is_anchor(trail, at) { continue }
    if is_unbroken(trail[after..at + 1]) { joined.push((after, at)) }
    after = at
  }

  // The first step is kept first even if another is dated before it.
  var spans = trail.map(step => step.span)
  for step in trail { spans[0].first = min(spans[0].first, step.span.first) }
  for (earlier, later) in joined {
    spans[later].first = max(spans[later].first, spans[earlier].first)
  }

  for (earlier, later) in reverse joined {
    spans[earlier].last = min(spans[earlier].last, spans[later].last)
  }

  spans
}

spec fn lose_no_possible_day(spans: [Span], trail: [Step]) -> Bool {
  spans.size == trail.size and every at in 0..trail.size {
    if promises.has_a_sure_date(trail, at) {
      (any earlier in 0..at + 1 {
        promises.has_a_sure_date(trail, earlier) and spans[at].first <= trail[earlier].span.first
      })
        and any later in at..trail.size {
          promises.has_a_sure_date(trail, later) and trail[later].span.last <= spans[at].last
        }
    }
  }
}

// Unless the steps of a break lead all the way from one end to the other, on a trail that has just
// one place for them, they could belong somewhere else.
fn loose_steps(trail: [Step], after: Size, before: Size, has_loop: Bool) -> List<Size> {
  is_linked = every at in after + 1..before + 1 { trail[at].starts_from(trail[at - 1].to) }
  if is_linked and not has_loop { return [] }

  var loose = List<Size>()
  for at in after + 1..before {
    step = trail[at]
    repeats_an_end =
      step.stays_at(trail[after].to) or (not step.moves() and trail[before].starts_from(step.to))
    if not repeats_an_end { loose.push(at) }
  }

  loose
}

// An unproved step's date never narrows a break, but it can widen one. The break takes in all the
// days of a loose step, unless other accounts hold that in place.
fn widened(between: Span, loose: [Size], trail: [Step]) -> Span {
  claim result.first <= between.first and between.last <= result.last

  var span = between
  for at in loose {
    if not trail[at].is_held_in_place() { span = span.joined(trail[at].span) }
  }

  span
}

// Says whether the work comes back to a stop that it has left.
fn comes_back(trail: [Step]) -> Bool {
  var visited = Set<Str>(), here: Text? = none
  for step in trail {
    if step.to is some(to) and step.to != here {
      if visited.has(to) { return true }
      visited.add(to)
    }

    here = step.to
  }

  false
}
