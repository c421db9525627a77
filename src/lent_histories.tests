// Invents a complete, documented history of sales and loans, and adds hearsay of more loans. A slow
// model tries every order of the papers, to say when the work could have been out on each of those.
import random
import ./dates { Span }
import ./dossier { Account }
import ./evidence { EventKind }
import ./gaps { GapKind }
import ./provenance { Report }
import ./samples { catalogued, date, held, museum_policy, numbered, one_of, painting, passed }

const made = 1900
const offered = 2020
const owners: List<Text> = ["ann", "bo", "cy"]
const borrowers: List<Text> = ["museum", "dealer", "di"]

data Period { first: Int, last: Int }

// The work goes from one party to another in some year of a period, or is seen with one.
data Move { kind: EventKind, from: Text, to: Text, period: Period }

// A time between two papers, and who had the work then.
data Holding { holder: Text, period: Period }

fn around(edit rng: random.Rng, year: Int, reaches: [Int]) -> Period {
  reach = one_of(edit rng, reaches) + 1
  Period { first: max(made, year - rng.below(reach)), last: min(offered, year + rng.below(reach)) }
}

// Returns the moves in their true order.
fn draw_papers(edit rng: random.Rng) -> List<Move> {
  var moves = List<Move>(), owner: Text = "artist", holder: Text = "artist", year = made + 10
  size = 3 + rng.below(5)
  while moves.size < size or holder != owner {
    year = min(offered, year + rng.below(12))
    (kind, to): (EventKind, Text) = match rng.below(5) {
      0 => (:held, holder)
      _ if holder != owner => (:returned, owner)
      1 | 2 => (:loan, one_of(edit rng, borrowers))
      else => (:sale, one_of(edit rng, owners.filter(party => party != owner)))
    }

    moves.push(Move { kind, from: holder, to, period: around(edit rng, year, [0, 0, 5, 20, 200]) })
    holder = to
    if kind == :sale { owner = to }
  }

  moves
}

// With vague papers, the review may show them in a poor order and err toward a wider gap.
fn draw_dated_papers(edit rng: random.Rng) -> List<Move> {
  var papers = draw_papers(edit rng), year = made
  for edit move in papers {
    year += 1 + rng.below(8)
    move.period = Period { first: year, last: year }
  }

  papers
}

// Returns loans by those who had the work, and returns whose dates needn't fit them.
fn draw_hearsay(edit rng: random.Rng, possible: [Holding]) -> List<Move> {
  var moves = List<Move>()
  for _ in 0..1 + rng.below(2) {
    Holding { holder, period } = one_of(edit rng, possible)
    year = period.first + rng.below(period.last + 1 - period.first)
    kind = one_of(edit rng, [EventKind.loan, :consignment, :deposit])
    to = one_of(edit rng, borrowers.filter(party => party != holder) + ["ed"])
    moves.push(Move { kind, from: holder, to, period: around(edit rng, year, [0, 5, 20, 200]) })
    if rng.below(3) > 0 {
      back = around(edit rng, min(offered, year + rng.below(10)), [0, 5, 200])
      moves.push(Move { kind: :returned, from: to, to: holder, period: back })
    }
  }

  moves
}

fn holdings(papers: [Move]) -> List<Holding> {
  holdings_from("artist", made, papers, seller_after(papers)).keys()
}

// Returns those of each order in which the papers that are left bring the work to the seller.
fn holdings_from(holder: Text, since: Int, papers: [Move], seller: Text) -> Set<Holding> {
  deadline = papers.map(move => move.period.last).min() else offered
  var found = Set<Holding>()
  for at, move in papers {
    if move.from != holder or move.period.first > deadline { continue }
    left = papers[..at] + papers[at + 1..]
    found.add_all(holdings_from(move.to, max(since, move.period.first), left, seller))
  }

  if not found.is_empty() or (papers.is_empty() and holder == seller) {
    found.add(Holding { holder, period: Period { first: since, last: deadline } })
  }

  found
}

// Returns the years in which the work could have been out on one of the loans.
fn years_out(hearsay: [Move], possible: [Holding]) -> Set<Int> {
  var years = Set<Int>()
  for loan in hearsay.filter(move => move.kind != :returned) {
    for each in possible {
      if each.holder != loan.from or loan.period.last < each.period.first { continue }
      for year in max(loan.period.first, each.period.first)..=each.period.last { years.add(year) }
    }
  }

  years
}

fn account_of(move: Move) -> Account {
  when = "{move.period.first}..{move.period.last}"
  if move.kind == :held { held(move.to, when) } else { passed(move.kind, move.from, move.to, when) }
}

fn review(edit rng: random.Rng, seller: Str, take accounts: List<Account>) -> Report {
  rng.shuffle(edit accounts)
  provenance.review(painting(seller, accounts), museum_policy())
}

fn accounts_of(papers: [Move], hearsay: [Move]) -> List<Account> {
  numbered(papers.map(account_of) + hearsay.map(move => catalogued(account_of(move))))
}

fn rival_of(account: Account) -> Account {
  match account.kind {
    :returned => Account { ..account, from: if account.to == "ann" { "bo" } else { "ann" } }
    :loan => Account { ..account, kind: :deposit }
    else => Account { ..account, kind: :loan }
  }
}

fn seller_after(moves: [Move]) -> Text { moves[moves.size - 1].to }

fn march_of(year: Int) -> Span { date("{year}-03").span(0) }

fn expect_gaps(kind: GapKind, years: Set<Int>, report: Report) {
  open = report.findings.filter(each => each.gap.kind == kind).map(each => each.gap.span)
  expect years.keys().filter(year => not dates.cover(open, march_of(year))) == []
  if years.any(year => 1933 <= year <= 1945) { expect report.recommendation == :escalate }
}

test "whenever the work could have been out on an unproved loan, there's a gap" (seed: u64) {
  var rng = random.new(seed)
  for _ in 0..5 {
    papers = draw_papers(edit rng)
    possible = holdings(papers)
    hearsay = draw_hearsay(edit rng, possible)
    var accounts = accounts_of(papers, hearsay)

    // A second catalogue may dispute it all.
    if rng.below(4) == 0 { accounts += accounts[papers.size..].map(rival_of) }

    expect_gaps(
      :custody,
      years_out(hearsay, possible),
      review(edit rng, seller_after(papers), accounts),
    )
  }
}

// Returns another telling of a loan or a return, with another borrower or another date.
fn told_otherwise(edit rng: random.Rng, move: Move) -> Move {
  year = made + rng.below(offered - made)
  if rng.below(2) == 0 and not (move.period.first <= year <= move.period.last) {
    return Move { ..move, period: Period { first: year, last: year } }
  }

  other = one_of(edit rng, borrowers.filter(party => party != move.from and party != move.to))
  if move.kind == :returned { Move { ..move, from: other } } else { Move { ..move, to: other } }
}

test "whenever the work could have been out on a disputed loan, there's a gap, whatever its sources" (
  seed: u64,
) {
  var rng = random.new(seed)
  for _ in 0..5 {
    papers = draw_papers(edit rng)
    possible = holdings(papers)
    told = draw_hearsay(edit rng, possible)
    var rivals = List<Move>(), accounts = accounts_of(papers + told, [])
    for at, move in told {
      rivals.push(told_otherwise(edit rng, move))
      accounts.push(Account { ..account_of(rivals[at]), event: accounts[papers.size + at].event })
    }

    expect_gaps(
      :custody,
      years_out(told + rivals, possible),
      review(edit rng, seller_after(papers), accounts),
    )
  }
}

test "an owner's loan leaves no gap before their first purchase, or after their last sale" (
  seed: u64,
) {
  var rng = random.new(seed)
  for _ in 0..5 {
    papers = draw_dated_papers(edit rng)
    loan = Move { ..draw_hearsay(edit rng, holdings(papers))[0], to: "ed" }
    sales = papers.filter(move => move.kind == :sale)
    first =
      sales.filter(move => move.to == loan.from).map(move => move.period.first).min() else continue
    sold = sales.filter(move => move.from == loan.from).map(move => move.period.last).max()
    last = if seller_after(papers) == loan.from { offered } else { sold else panic("they sold it") }
    for finding in review(edit rng, seller_after(papers), accounts_of(papers, [loan])).findings {
      expect date("{first}..{last}").span(0).includes(finding.gap.span)
    }
  }
}

test "each true loan is in a gap, if papers and hearsay each tell part of them" (seed: u64) {
  var rng = random.new(seed)
  for _ in 0..5 {
    moves = draw_papers(edit rng)
    var papers = List<Move>(), hearsay = List<Move>(), years = Set<Int>()
    for at, move in moves {
      if move.kind is not :loan | :returned or rng.below(2) == 0 {
        papers.push(move)
        continue
      }

      hearsay.push(move)
      if move.kind == :returned { continue }
      for year in made..=offered {
        has_begun = moves[..at + 1].all(each => each.period.first <= year)
        if has_begun and moves[at + 1..].all(each => year <= each.period.last) { years.add(year) }
      }
    }

    expect_gaps(
      :custody,
      years,
      review(edit rng, seller_after(moves), accounts_of(papers, hearsay)),
    )
  }
}

// A history in which vague hearsay has replaced the papers of some loans, but not of their returns.
data Receipted { papers: List<Move>, hearsay: List<Move>, receipts: List<Move> }

fn with_receipts_only(edit rng: random.Rng, moves: [Move]) -> Receipted {
  var told = Receipted { papers: [], hearsay: [], receipts: [] }
  for at, move in moves {
    if move.kind != :loan or rng.below(4) == 0 {
      told.papers.push(move)
      continue
    }

    told.hearsay.push(Move { ..move, period: around(edit rng, move.period.first, [0, 5, 20, 200]) })
    told.receipts.push(
      moves[at..].first_where(each => each.kind == :returned) else panic("it ends")
    )
  }

  told
}

test "if each unproved loan has a receipt, no gap runs past the last of those" (seed: u64) {
  var rng = random.new(seed)
  for _ in 0..5 {
    moves = draw_dated_papers(edit rng)
    told = with_receipts_only(edit rng, moves)
    last = told.receipts.last() else continue
    report = review(edit rng, seller_after(moves), accounts_of(told.papers, told.hearsay))
    for finding in report.findings {
      expect date("before {last.period.last}").span(0).includes(finding.gap.span)
    }
  }
}

// Says whether each receipt could end a different one of the loans.
fn could_each_end_one(receipts: [Move], loans: [Move]) -> Bool {
  back = receipts.first() else return true
  List.filled_by(loans.size, at => at).any(at => {
    (loans[at].from, loans[at].to) == (back.to, back.from)
      and loans[at].period.first <= back.period.last
      and could_each_end_one(receipts[1..], loans[..at] + loans[at + 1..])
  })
}

test "with one loan too many for the receipts, any that could be left over runs on" (seed: u64) {
  var rng = random.new(seed)
  for _ in 0..5 {
    moves = draw_dated_papers(edit rng)
    told = with_receipts_only(edit rng, moves)
    if told.hearsay.is_empty() { continue }
    again = one_of(edit rng, told.hearsay)
    loans =
      told.hearsay + [Move { ..again, period: around(edit rng, again.period.last, [0, 5, 20]) }]
    var left_over = List<Move>()
    for at, loan in loans {
      if could_each_end_one(told.receipts, loans[..at] + loans[at + 1..]) { left_over.push(loan) }
    }

    expect_gaps(
      :custody,
      years_out(left_over, holdings(moves)),
      review(edit rng, seller_after(moves), accounts_of(told.papers, loans)),
    )
  }
}

test "there's a gap whenever an owner could have sold and bought back by hearsay" (seed: u64) {
  var rng = random.new(seed)
  for _ in 0..5 {
    sales = draw_papers(edit rng).filter(move => move.kind == :sale)
    if sales.is_empty() { continue }
    possible = holdings(sales)
    out = Move { ..draw_hearsay(edit rng, possible)[0], kind: :sale, to: "ed" }
    accounts = accounts_of(sales, [out, Move { ..out, from: out.to, to: out.from }])
    expect_gaps(
      :ownership,
      years_out([out], possible),
      review(edit rng, seller_after(sales), accounts),
    )
  }
}
