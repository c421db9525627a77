// A documented return with no documented handover of its own ends an undocumented loan, consignment
// or deposit between the same two named parties. Each return ends one, so this finds the loans that
// can't be left over.
//
// Only this module reads a step's `receipt`. A loan that has one comes before its return
// (`next_in_turn` and `late_loans`), is over by then (`cut_short`), and isn't a loose end
// (`is_ended`).
import time { DayNumber }
import ../dates { Span }
import ../hearsay
import ../history { History }
import ../trail { Leeway, Receipt, Step }

data Parties { lender: Text, borrower: Text }

// The accounts of one event. The earliest of them lets it begin on `first`, and all do by `last`.
data Loan { records: List<Size>, first: DayNumber, last: DayNumber }

// Returns the holders' steps, with a receipt for each loan that a return has to end.
pub fn added_to(steps: [Step], history: History) -> List<Step> {
  claim result.size == steps.size
  claim every at, step in steps { result[at] == Step { ..step, receipt: result[at].receipt } }

  loans = by_parties(steps.filter(step => step.is_undocumented_loan()), history)
  borrowers = Set.of(loans.keys().map(parties => parties.borrower))
  spare = spare_returns(steps.filter(step => step.is_proved), borrowers, history)
  var found = Map<Size, Receipt>()
  for parties, told in loans {
    returns = spare.filter(back => back.to == parties.lender and back.starts_from(parties.borrower))
    for record, receipt in ended_by(returns, told) { found[record] = receipt }
  }

  steps.map(step => Step { ..step, receipt: found.get(step.record) })
}

pub fn is_ended(step: Step) -> Bool { step.receipt is not none }

// Returns `next`, unless it's a return that has to wait for the loan that it ends, and so for
// whatever that has to wait for. `deadline` is the earliest of the steps' last days.
pub fn next_in_turn(next: Size, remaining: [Step], deadline: Int) -> Size {
  proved require next < remaining.size and remaining[next].span.first <= deadline
  proved require any step in remaining { step.span.last == deadline }
  claim result < remaining.size and remaining[result].span.first <= deadline

  due = remaining.find_min_by(step => step.span.last) else panic("there's a step left")
  for at in [next, due] {
    loan = remaining.find_where(step => step.receipt?.record == remaining[at].record) else return at
    if remaining[loan].span.first <= deadline { return loan }
  }

  panic("a loan could have begun by the last day of its return")
}

// For each return that's before loans that it ends, returns their records and then its own.
pub fn late_loans(holders: [Step]) -> List<List<Size>> {
  var awaited = Map<Size, List<Size>>(), found = List<List<Size>>()
  for step in reverse holders {
    if step.receipt is some(receipt) { awaited.get_or_insert(receipt.record, []).push(step.record) }
    if awaited.get(step.record) is some(loans) { found.push(loans + [step.record]) }
  }

  found
}

// A loan that's over by its return's last day is held in place, and has no later days.
pub fn cut_short(edit leeways: Map<Size, Leeway>, holders: [Step]) {
  for loan in holders {
    receipt = loan.receipt else continue
    by_then = Span { first: dates.first_day, last: receipt.day }
    edit leeway = leeways[loan.record]
    if leeway.within is none { leeway.reach.push(loan.span) }
    leeway.within = leeway.within?.overlap(by_then) else loan.span.overlap(by_then)
    leeway.reach = leeway.reach.filter_map(days => days.overlap(by_then))
  }
}

// Takes the returns in turn. Once there have been as many as the loans that could have begun, those
// are all over, whichever return was whose.
fn ended_by(returns: [Step], take loans: List<Loan>) -> Map<Size, Receipt> {
  var found = Map<Size, Receipt>(), returned = 0
  for back in returns {
    day = back.span.last
    if returned < loans.count(loan => loan.last <= day) { returned += 1 }
    if returned < loans.count(loan => loan.first <= day) { continue }

    for record in loans.filter(loan => loan.first <= day).flat_map(loan => loan.records) {
      found[record] = Receipt { record: back.record, day }
    }

    loans.retain(loan => day < loan.first)
    returned = 0
  }

  found
}

fn by_parties(loans: [Step], history: History) -> Map<Parties, List<Loan>> {
  var found = Map<Parties, List<Loan>>()
  for _, told in loans.group_by(step => Text(history.records[step.record].account.event)) {
    for parties in Set.of(told.filter_map(parties_to)) {
      // Accounts that agree are of the same loan, even if some leave a party out.
      alike = told.filter(step => hearsay.is_hearsay(step, history) or parties_to(step) == parties)
      starts = alike.map(step => step.span.first).sorted()
      found.get_or_insert(parties, []).push(Loan {
        records: alike.map(step => step.record),
        first: starts[0],
        last: starts[starts.size - 1],
      })
    }
  }

  found
}

fn parties_to(loan: Step) -> Parties? {
  Parties { lender: try loan.from.first(), borrower: try loan.to }
}

// Returns the documented returns by these borrowers that have no documented handover of their own,
// in order of their last days.
fn spare_returns(proved: [Step], borrowers: Set<Text>, history: History) -> List<Step> {
  ends = proved.filter(step => {
    (step.is_transfer() or history.records[step.record].account.kind == :returned)
      and step.from.any(holder => borrowers.has(holder))
  })

  var handovers = proved.filter(step => step.effect == :entrusts).sorted_by(step => step.span.last)
  var spare = List<Step>()
  for end in ends.sorted_by(step => (step.span.last, step.is_transfer(), step.span.first)) {
    days = days_to_hand_over(end, proved)
    own = handovers.find_where(out => {
      out.span.overlaps(days) and out.starts_from(owner_in(end)) and end.starts_from(out.to)
    })

    if own is some(at) { handovers.remove(at) } else if not end.is_transfer() { spare.push(end) }
  }

  // A handover that nothing else ends could be a return's own too, whoever it's from.
  spare.filter(back => {
    days = days_to_hand_over(back, proved)
    not handovers.any(
      out => out.span.overlaps(days) and (out.to is none or back.starts_from(out.to))
    )
  })
}

// Returns the party on whose behalf a custodian returns the work, or parts with it in a transfer.
fn owner_in(end: Step) -> Text? {
  if end.is_transfer() { end.giver() } else { end.to }
}

// A handover that `end` ends wasn't before a transfer, or before its owner last had the work.
fn days_to_hand_over(end: Step, proved: [Step]) -> Span {
  owner = owner_in(end)
  var first = dates.first_day
  for step in proved {
    was_back =
      step.is_transfer() or step.starts_from(owner) or (owner is not none and step.to == owner)
    if was_back and step.span.is_before(end.span) { first = max(first, step.span.first) }
  }

  Span { first, last: end.span.last }
}
