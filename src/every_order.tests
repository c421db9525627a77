// Draws short histories that keep coming back to the same few stops, and checks the review against
// a slow model that tries every order of their accounts.
import random
import time { Date }
import ./dossier { Account }
import ./gaps { GapKind }
import ./provenance
import ./samples { crossing, held, museum_policy, numbered, painting, passed }

const countries: List<Text> = ["France", "Germany", "Canada", "Spain", "Peru"]
const holders: List<Text> = ["artist", "ann", "bo", "cy", "di"]
const made = 1900
const offered = 2020

// The work goes from one numbered stop to another, or is seen at one, in some year of a range.
data Move { from: Int?, to: Int, first: Int, last: Int }

// A step that an order leaves out just before a move, and the years in which it could have been.
data Missing { before: Move, first: Int, last: Int }

fn draw_moves(edit rng: random.Rng) -> List<Move> {
  var moves = List<Move>(), here = 0, year = made + 20
  for at in 0..7 {
    year += rng.below(10)
    to = if at == 6 or (here != 0 and rng.below(2) == 0) { 0 } else { rng.below(5) }
    reach = [1, 8, 20][rng.below(3)]
    moves.push(Move {
      from: here,
      to,
      first: year - rng.below(reach),
      last: year + rng.below(reach),
    })

    here = to
  }

  rng.shuffle(edit moves)
  moves.truncate(4 + rng.below(3))
  moves
}

// Returns what's missing from each order of the moves that their dates allow.
fn every_order(moves: [Move], here: Int, year: Int) -> List<List<Missing>> {
  if moves.is_empty() {
    offer = Move { from: 0, to: 0, first: offered, last: offered }
    return [with_step([], here, offer, year, offered)]
  }

  deadline = moves.map(move => move.last).min() else panic("there's a move")
  var found = List<List<Missing>>()
  for at, move in moves {
    if move.first > deadline { continue }
    for rest in every_order(moves[..at] + moves[at + 1..], move.to, max(year, move.first)) {
      found.push(with_step(rest, here, move, year, deadline))
    }
  }

  found
}

fn with_step(
  take order: List<Missing>,
  here: Int,
  move: Move,
  first: Int,
  last: Int,
) -> List<Missing> {
  if move.from != here { order.push(Missing { before: move, first, last }) }
  order
}

fn account_of(move: Move, kind: GapKind) -> Account {
  when = "{move.first}..{move.last}"
  from = move.from else {
    named = account_of(Move { ..move, from: (move.to + 1) % 5 }, kind)
    return Account { ..named, from: none, country: none }
  }

  match (kind, from == move.to) {
    (:border, true) => Account { ..held("artist", when), country: countries[move.to] }
    (:border, false) => crossing(countries[from], countries[move.to], when)
    (_, true) => held(holders[move.to], when)
    (_, false) =>
      passed(if move.to == 0 { :returned } else { :loan }, holders[from], holders[move.to], when)
  }
}

fn expect_gaps(kind: GapKind, moves: [Move], missing: [Missing]) {
  var policy = museum_policy()
  for country in countries { policy.countries.push_unique(country) }
  accounts = numbered(moves.map(move => account_of(move, kind)))
  report = provenance.review(painting("artist", accounts), policy)
  for step in Set.of(missing) {
    for year in step.first..=step.last {
      day = (Date.of(year, 3, 1) else panic("that's a date")).day_number()
      expect report.findings.any(each => each.gap.kind == kind and each.gap.span.has(day))
      if 1933 <= year <= 1945 { expect report.recommendation == :escalate }
    }
  }
}

test "gaps cover the missing steps of every order that has the fewest" (seed: u64) {
  var rng = random.new(seed)
  for kind in [GapKind.border, :custody] {
    moves = draw_moves(edit rng)
    orders = every_order(moves, 0, made)
    fewest = orders.map(order => order.size).min()
    expect_gaps(kind, moves, orders.filter(order => order.size == fewest).flat_map(order => order))
  }
}

// Says whether a move starts where neither the making nor another move could have left the work. If
// it was surely seen there first, the missing step is the one before that sighting.
fn starts_from_nowhere(move: Move, moves: [Move]) -> Bool {
  move.from != move.to and move.from != 0 and not moves.any(other => {
    is_earlier = if other.from == other.to {
      other.last < move.first
    } else {
      other.first <= move.last
    }

    is_earlier and move.from == other.to
  })
}

test "a move from nowhere could be as early as its dates allow, however many steps that misses" (
  seed: u64,
) {
  var rng = random.new(seed)
  for kind in [GapKind.border, :custody] {
    var moves = draw_moves(edit rng)
    if rng.below(2) == 0 { moves[0].from = none }
    missing = every_order(moves, 0, made)
      .flat_map(order => order)
      .filter(step => starts_from_nowhere(step.before, moves))

    // Whether it's also put as late as they allow depends on what it leads to.
    expect_gaps(kind, moves, missing.map(step => Missing {
      ..step,
      last: min(step.last, step.before.first),
    }))
  }
}
