// A lender has to have had the work, also where a loan, a consignment or a deposit is hearsay or
// disputed. This finds when that leaves it and the hearsay that follows on from it, and how long
// the work could then have been away.
import time { DayNumber }
import ../dates { Span }
import ../hearsay
import ../history { History }
import ../points { Points }
import ../trail { Break, Leeway, Step }
import ../widening
import ./spells { Spell }
import ./tenures { Tenure }

// A loan could have begun on any of these days, and lasted until that one.
data Chance { days: Span, until: DayNumber }

// A time when a party could have owned the work.
data Ownership {
  days: Span,
  ended_by: Size,           // The record of a transfer, or the offer, that it was over by.
  is_traced: Bool = false,  // A documented transfer begins or ends it, so it has spells of its own.
}

// What the other accounts say about when a loan could have begun.
type Lending {
  owned: Map<Text?, List<Ownership>>,
  could_own: Map<Text?, List<Span>>?,  // In any order, or none if there are too many to try.
  documented: List<Spell>,
  told: List<Spell>,     // Those that end in an unproved loan, in orders that have the hearsay too.
  untried: List<Step>?,  // The proved steps, if they have too many orders to try.
}

// Returns the leeway of each such record.
pub fn leeways(holders: [Step], owners: [Step], history: History) -> Map<Size, Leeway> {
  var found = Map<Size, Leeway>()
  loans = holders.filter(step => step.is_undocumented_loan())
  if loans.is_empty()
      and not holders.any(step => hearsay.is_of_a_holder(step, history) and step.moves()) {
    return found
  }

  told = Points.new(holders)
  lending = Lending.new(loans, told, owners, history)
  handovers = hearsay.longest_runs(holders, history, step => {
    not step.is_transfer() and (step.is_proved or hearsay.is_hearsay(step, history))
  })

  for run in handovers {
    // Who has entrusted the work so far, and when, if that was by hearsay that's held in place.
    var lenders = Set<Text>(), within: Span? = none
    for at in run.start..run.end {
      step = holders[at]
      var chances = List<Chance>()
      if step.is_proved {
        within = none
      } else if step.effect == :entrusts {
        own = lending.chances_to_lend(step)
        chances = own + lending.other_chances(step, history)
        if own.any(each => each.days.overlaps(step.span)) {
          times =
            dates.union(chances.map(each => each.days)).filter(days => days.overlaps(step.span))
          within = dates.extent(times).joined(within else times[0])
        }
      } else if step.moves() {
        is_back = lenders.any(lender => step.to is none or step.to == lender)
        within = if is_back { within else told.days[at] } else { none }
      }

      if step.effect == :entrusts and (step.is_proved or within is not none) {
        lenders.extend(step.from)
      }

      if within is none { continue }
      found[step.record] = Leeway {
        within,
        reach: days_away(step, chances + lending.like_loans(step)),
      }
    }
  }

  for loan in loans.filter(each => not found.has(each.record)) {
    found[loan.record] = Leeway { reach: days_away(loan, lending.loose_chances(loan, history)) }
  }

  found
}

fn Lending.new(loans: [Step], told: Points, owners: [Step], history: History) -> Lending {
  lenders = Set.of(loans.flat_map(loan => loan.from))
  proved = Points.new(told.steps.filter(step => step.is_proved))
  documented = spells.in_every_order(proved, lenders, history)
  with_hearsay = spells.in_every_order(told, lenders, history) else []
  shown = spells.as_shown(proved, history)
  owned = times_owned(owners, history)
  titles =
    spells.in_every_order(Points.new(owners.filter(step => step.is_proved)), lenders, history)
  Lending {
    could_own: if titles is some(all) { days_by_party(all + shown, owned) } else { none },
    owned,
    told: with_hearsay.filter(
      spell => spell.next.is_undocumented_loan() and spell.is_linked and not spell.is_gap()
    ),
    untried: if documented is none { proved.steps } else { none },
    documented: documented else shown,
  }
}

fn days_by_party(all: [Spell], owned: Map<Text?, List<Ownership>>) -> Map<Text?, List<Span>> {
  var days = Map.of_pairs(owned.map((party, times) => (party, times.map(each => each.days))))
  for spell in all { days.get_or_insert(spell.holder, []).push(spell.days) }
  Map.of_pairs(days.map((party, spans) => (party, dates.union(spans))))
}

// Returns the days that the work could have been away, from each chance that a step's dates allow.
fn days_away(step: Step, chances: [Chance]) -> List<Span> {
  dates.union(chances.filter_map(each => {
    begun = try each.days.overlap(step.span)
    Span { ..begun, last: max(begun.last, each.until) }
  }))
}

fn chance_in(spell: Spell) -> Chance { Chance { days: spell.days, until: spell.until } }

// The holders' trail leaves out most inventories, so it has orders that they rule out. An owner's
// spell counts just for the days that they could have owned the work, or the report shows that.
fn Lending.holders_chances(self, spell: Spell) -> List<Chance> {
  if not spell.is_with_owner { return [chance_in(spell)] }
  could_own = @could_own else return [chance_in(spell)]
  times = could_own.get(spell.holder) else []
  times.filter_map(days => Chance { days: try days.overlap(spell.days), until: spell.until })
}

// Returns when the documented accounts leave the work with a loan's lender, or could while they
// owned it.
fn Lending.chances_to_lend(self, loan: Step) -> List<Chance> {
  lender = loan.from.first() else return []
  owned = @owned.get(lender) else []
  var chances = owned.flat_map(each => chances_as_owner(each, @documented))
  for spell in @documented {
    if spell.holder == lender {
      chances += @holders_chances(spell)
    } else if owned.is_empty() and spell.is_gap() and spell.next.starts_from(lender) {
      chances.push(chance_in(spell))
    }
  }

  chances
}

// Returns when hearsay could leave the work with a loan's lender, or an order that wasn't tried.
fn Lending.other_chances(self, loan: Step, history: History) -> List<Chance> {
  var chances = @told
    .filter(spell => spell.next.record == loan.record)
    .flat_map(spell => @holders_chances(spell))
  if @untried is some(proved) {
    chances.push(Chance {
      days: loan.span,
      until: spells.surely_over_by(loan.span, proved, history),
    })
  }

  chances
}

// Returns all the chances of a loan that isn't held in place. If its lender isn't known to have had
// the work within its dates, it could have begun at any point.
fn Lending.loose_chances(self, loan: Step, history: History) -> List<Chance> {
  var chances = @chances_to_lend(loan)
  if not chances.any(each => each.days.overlaps(loan.span)) { chances = @documented.map(chance_in) }
  chances + @other_chances(loan, history) + @like_loans(loan)
}

// Another owner's spell may share days with theirs, but their loan can't run on through it.
fn chances_as_owner(owned: Ownership, documented: [Spell]) -> List<Chance> {
  var over_by = dates.first_day
  for spell in documented {
    if spell.next.record == owned.ended_by { over_by = max(over_by, spell.days.last) }
  }

  documented.filter_map(spell => {
    days = try spell.days.overlap(owned.days)
    if not spell.is_with_owner and not spell.is_gap() { return none }
    runs_on = spell.is_gap() or not owned.is_traced
    Chance { days, until: if runs_on { min(spell.until, over_by) } else { days.first } }
  })
}

// What looks like one documented loan could be two, with this loan or return between them. Returns
// the spells of those that are between the same parties.
fn Lending.like_loans(self, step: Step) -> List<Chance> {
  @documented.filter_map(spell => {
    loan = try spell.loan
    is_alike = (step.from == loan.from and step.to == loan.to)
      or (step.starts_from(loan.to) and loan.starts_from(step.to))
    if is_alike { chance_in(spell) } else { none }
  })
}

// A party who got the work in a gap could have had it from that gap's start, and one who parted
// with it in a gap, until its end. Only a time before a restitution can begin or end in neither a
// gap nor a documented transfer.
fn times_owned(owners: [Step], history: History) -> Map<Text?, List<Ownership>> {
  gaps = widening.widen(trail.breaks(owners), [], owners)
  points = Points.new(owners)
  spans = trail.narrowed_spans(owners)
  var found = Map<Text?, List<Ownership>>()
  for party, all in tenures.by_party(owners, history) {
    found[party] = all.flat_map(each => {
      (got, parted) = (owners[each.first - 1], owners[each.last])
      is_start_proved = got.is_proved and got.to == party
      is_end_proved = parted.is_proved and parted.starts_from(party)
      start = if is_start_proved {
        spans[each.first - 1]
      } else {
        gap_at(each.first, gaps) else points.days[each.first]
      }

      end = if is_end_proved {
        spans[each.last]
      } else {
        gap_at(each.last, gaps) else points.days[each.last]
      }

      var reach = List<Span>()
      if got.to == party { reach += got.leeway.reach }
      if parted.starts_from(party) { reach += parted.leeway.reach }

      (shown, onward) = (Span { first: start.first, last: end.last }, owners[each.last..])
      is_traced =
        (is_start_proved and got.is_transfer()) or (is_end_proved and parted.is_transfer())
      reach.map(days => Ownership { days, ended_by: ending(days, onward) })
        + [Ownership { days: shown, ended_by: ending(shown, onward), is_traced }]
    })
  }

  found
}

// Returns the record of the first proved transfer that could be after these days, or of the offer.
fn ending(days: Span, onward: [Step]) -> Size {
  transfer =
    onward.find_where(step => step.is_proved and step.is_transfer() and days.last <= step.span.last)
  onward[transfer else (onward.size - 1)].record
}

fn gap_at(point: Int, gaps: [Break]) -> Span? {
  gaps.first_where(gap => gap.after < point <= gap.before)?.span
}
