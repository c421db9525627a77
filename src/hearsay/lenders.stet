// A lender has to have had the work, also where a loan, a consignment or a deposit is hearsay or
// disputed. This finds when that leaves it and the hearsay that follows on from it, and how long
// the work could then have been away.
import ../dates { Span }
import ../hearsay
import ../history { History }
import ../points { Points }
import ../runs { Run }
import ../trail { Leeway, Step }
import ./lending { Lending, LoanDates }

// Returns the leeway of each such record.
pub fn leeways(holders: [Step], owners: [Step], history: History) -> Map<Size, Leeway> {
  var found = Map<Size, Leeway>()
  loans = holders.filter(step => step.is_undocumented_loan())
  if loans.is_empty()
      and not holders.any(step => hearsay.is_of_a_holder(step, history) and step.moves()) {
    return found
  }

  told = Points.new(holders)
  lending = Lending.new(loans, told, owners, history)
  handovers = hearsay.longest_runs(holders, history, step => {
    not step.is_transfer() and (step.is_proved or hearsay.is_hearsay(step, history))
  })

  for run in handovers { hold_in_place(edit found, run, told, lending, history) }

  // Nothing holds the other loans in place, but they run on all the same.
  for loan in loans.filter(each => not found.has(each.record)) {
    found[loan.record] = Leeway { reach: days_away(loan, lending.when_loose(loan, history)) }
  }

  found
}

// Adds the leeway of the hearsay in a run of handovers. A loan is held in place if the papers let
// its lender have the work within its dates. So is the hearsay that follows on from it, and that of
// a return to one of the run's lenders.
fn hold_in_place(
  edit found: Map<Size, Leeway>,
  run: Run,
  told: Points,
  lending: Lending,
  history: History,
) {
  // Who has entrusted the work so far, and when, if that was by hearsay that's held in place.
  var lenders = Set<Text>(), within: Span? = none
  for at in run.start..run.end {
    step = told.steps[at]
    var possible = List<LoanDates>()
    if step.is_proved {
      within = none
    } else if step.effect == :entrusts {
      own = lending.by_papers(step)
      possible = own + lending.by_other_orders(step, history)
      if own.any(each => each.begun.overlaps(step.span)) {
        times =
          dates.union(possible.map(each => each.begun)).filter(days => days.overlaps(step.span))
        within = dates.extent(times).joined(within else times[0])
      }
    } else if step.moves() {
      is_back = lenders.any(lender => step.to is none or step.to == lender)
      within = if is_back { within else told.days[at] } else { none }
    }

    if step.effect == :entrusts and (step.is_proved or within is not none) {
      lenders.extend(step.from)
    }

    if within is none { continue }
    reach = days_away(step, possible + lending.within_like_loans(step))
    found[step.record] = Leeway { within, reach }
  }
}

// Returns the days that the work could have been away, from each start that a step's dates allow.
fn days_away(step: Step, possible: [LoanDates]) -> List<Span> {
  dates.union(possible.filter_map(each => {
    begun = try each.begun.overlap(step.span)
    Span { ..begun, last: max(begun.last, each.until) }
  }))
}
