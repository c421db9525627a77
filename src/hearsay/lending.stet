// Says when an undocumented loan could have begun and how long it could have lasted, going by its
// lender's tenures and the intervals between the holders' steps.
import time { DayNumber }
import ../dates { Span }
import ../history { History }
import ../points { Points }
import ../trail { Step }
import ./intervals { Interval }
import ./tenures { TenureDays }

// One way that a loan could have gone: it began on any of these days, and lasted until that one.
pub data LoanDates { begun: Span, until: DayNumber }

// What the other accounts say about when a loan could have begun.
pub type Lending {
  owned: Map<Text?, List<TenureDays>>,
  could_own: Map<Text?, List<Span>>?,  // In any order, or none if there are too many to try.
  documented: List<Interval>,
  told: List<Interval>,  // Those that end in such a loan, in orders that have the hearsay too.
  untried: List<Step>?,  // The proved steps, if they have too many orders to try.
}

pub fn Lending.new(loans: [Step], told: Points, owners: [Step], history: History) -> Lending {
  lenders = Set.of(loans.flat_map(loan => loan.from))
  proved = Points.new(told.steps.filter(step => step.is_proved))
  documented = intervals.in_every_order(proved, lenders, history)
  with_hearsay = intervals.in_every_order(told, lenders, history) else []
  shown = intervals.as_shown(proved, history)
  owned = tenures.days_by_party(owners, history)
  titles =
    intervals.in_every_order(Points.new(owners.filter(step => step.is_proved)), lenders, history)
  Lending {
    could_own: if titles is some(all) { days_as_owner(all + shown, owned) } else { none },
    owned,
    told: with_hearsay.filter(
      interval => interval.next.is_undocumented_loan()
        and interval.is_linked
        and not interval.is_gap()
    ),
    untried: if documented is none { proved.steps } else { none },
    documented: documented else shown,
  }
}

fn days_as_owner(all: [Interval], owned: Map<Text?, List<TenureDays>>) -> Map<Text?, List<Span>> {
  var days = Map.of_pairs(owned.map((party, times) => (party, times.map(each => each.days))))
  for interval in all { days.get_or_insert(interval.holder, []).push(interval.days) }
  Map.of_pairs(days.map((party, spans) => (party, dates.union(spans))))
}

fn loan_in(interval: Interval) -> LoanDates {
  LoanDates { begun: interval.days, until: interval.until }
}

// The holders' trail leaves out most inventories, so it has orders that they rule out. An owner's
// interval counts just for the days that they could have owned the work, or the report shows that.
fn Lending.by_holder(self, interval: Interval) -> List<LoanDates> {
  if not interval.is_with_owner { return [loan_in(interval)] }
  could_own = @could_own else return [loan_in(interval)]
  times = could_own.get(interval.holder) else []
  times.filter_map(days => LoanDates {
    begun: try days.overlap(interval.days),
    until: interval.until,
  })
}

// Returns when the documented accounts leave the work with a loan's lender, or could while they
// owned it.
pub fn Lending.by_papers(self, loan: Step) -> List<LoanDates> {
  lender = loan.from.first() else return []
  owned = @owned.get(lender) else []
  var possible = owned.flat_map(each => during_tenure(each, @documented))
  for interval in @documented {
    if interval.holder == lender {
      possible += @by_holder(interval)
    } else if owned.is_empty() and interval.is_gap() and interval.next.starts_from(lender) {
      possible.push(loan_in(interval))
    }
  }

  possible
}

// Another owner's interval may share days with theirs, but their loan can't run on through it. A
// traced tenure has intervals of its own to run on through.
fn during_tenure(owned: TenureDays, documented: [Interval]) -> List<LoanDates> {
  var over_by = dates.first_day
  for interval in documented {
    if interval.next.record == owned.ended_by { over_by = max(over_by, interval.days.last) }
  }

  documented.filter_map(interval => {
    days = try interval.days.overlap(owned.days)
    if not interval.is_with_owner and not interval.is_gap() { return none }
    runs_on = interval.is_gap() or not owned.is_traced
    LoanDates {
      begun: days,
      until: if runs_on { min(interval.until, over_by) } else { days.first },
    }
  })
}

// Returns when hearsay could leave the work with a loan's lender, or an order that wasn't tried.
pub fn Lending.by_other_orders(self, loan: Step, history: History) -> List<LoanDates> {
  var possible = @told
    .filter(interval => interval.next.record == loan.record)
    .flat_map(interval => @by_holder(interval))
  if @untried is some(proved) {
    possible.push(LoanDates {
      begun: loan.span,
      until: intervals.surely_over_by(loan.span, proved, history),
    })
  }

  possible
}

// What looks like one documented loan could be two, with this loan or return between them. Returns
// the intervals of those that are between the same parties.
pub fn Lending.within_like_loans(self, step: Step) -> List<LoanDates> {
  @documented.filter_map(interval => {
    loan = try interval.loan
    is_alike = (step.from == loan.from and step.to == loan.to)
      or (step.starts_from(loan.to) and loan.starts_from(step.to))
    if is_alike { loan_in(interval) } else { none }
  })
}

// Returns all the dates of a loan that isn't held in place. If its lender isn't known to have had
// the work within its dates, it could have begun at any point.
pub fn Lending.when_loose(self, loan: Step, history: History) -> List<LoanDates> {
  var possible = @by_papers(loan)
  if not possible.any(each => each.begun.overlaps(loan.span)) {
    possible = @documented.map(loan_in)
  }

  possible + @by_other_orders(loan, history) + @within_like_loans(loan)
}
