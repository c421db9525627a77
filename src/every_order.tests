// Draws short histories that keep coming back to the same few stops, and checks the review against
// a slow model that tries every order of their accounts.
import random
import time { Date }
import ./gaps { GapKind }
import ./provenance
import ./dossier { Account }
import ./samples { crossing, held, museum_policy, numbered, painting, passed }

const countries: List<Text> = ["France", "Germany", "Canada", "Spain", "Peru"]
const holders: List<Text> = ["artist", "ann", "bo", "cy", "di"]
const made = 1900
const offered = 2020

// The work goes from one numbered stop to another, or is seen at one, in some year of a range.
data Move { from: Int, to: Int, first: Int, last: Int }

// How many steps an order leaves out, and the years in which they could have been.
data Missing { count: Int, years: Set<Int> }

fn draw_moves(edit rng: random.Rng) -> List<Move> {
  var moves = List<Move>(), here = 0, year = made + 20
  for at in 0..7 {
    year += rng.below(10)
    to = if at == 6 or (here != 0 and rng.below(2) == 0) { 0 } else { rng.below(5) }
    reach = [1, 8, 20][rng.below(3)]
    moves.push(Move {
      from: here,
      to,
      first: year - rng.below(reach),
      last: year + rng.below(reach),
    })

    here = to
  }

  rng.shuffle(edit moves)
  moves.truncate(4 + rng.below(3))
  moves
}

// Returns what's missing from each order of the moves that their dates allow.
fn every_order(moves: [Move], here: Int, year: Int) -> List<Missing> {
  if moves.is_empty() {
    return [with_step(Missing { count: 0, years: Set() }, here, 0, year, offered)]
  }

  deadline = moves.map(move => move.last).min() else panic("there's a move")
  var found = List<Missing>()
  for at, move in moves {
    if move.first > deadline { continue }
    for rest in every_order(moves[..at] + moves[at + 1..], move.to, max(year, move.first)) {
      found.push(with_step(rest, here, move.from, year, deadline))
    }
  }

  found
}

fn with_step(take missing: Missing, from: Int, to: Int, first: Int, last: Int) -> Missing {
  if from == to { return missing }
  missing.count += 1
  for year in first..=last { missing.years.add(year) }
  missing
}

fn account_of(move: Move, kind: GapKind) -> Account {
  when = "{move.first}..{move.last}"
  match (kind, move.from == move.to) {
    (:border, true) => Account { ..held("artist", when), country: countries[move.to] }
    (:border, false) => crossing(countries[move.from], countries[move.to], when)
    (_, true) => held(holders[move.to], when)
    (_, false) => passed(
      if move.to == 0 { :returned } else { :loan },
      holders[move.from],
      holders[move.to],
      when,
    )
  }
}

test "gaps cover the missing steps of every order that has the fewest" (seed: u64) {
  var rng = random.new(seed), policy = museum_policy()
  for country in countries { policy.countries.push_unique(country) }
  for kind in [GapKind.border, :custody] {
    moves = draw_moves(edit rng)
    accounts = numbered(moves.map(move => account_of(move, kind)))
    report = provenance.review(painting("artist", accounts), policy)

    orders = every_order(moves, 0, made)
    fewest = orders.map(order => order.count).min()
    for order in orders.filter(each => each.count == fewest) {
      for year in order.years {
        day = (Date.of(year, 3, 1) else panic("that's a date")).day_number()
        expect report.findings.any(each => each.gap.kind == kind and each.gap.span.has(day))
        if 1933 <= year <= 1945 { expect report.recommendation == :escalate }
      }
    }
  }
}
