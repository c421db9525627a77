// The intervals between one step of a trail and the next, in the orders that its dates allow.
import time { DayNumber }
import ../dates { Span }
import ../history { History }
import ../orders { Branch, Stage }
import ../points { Points }
import ../trail { Step }

// The time between two steps that are next to each other in some order.
pub data Interval {
  holder: Text?,  // The account before it leaves the work with them.
  is_with_owner: Bool,
  is_linked: Bool,  // No step is missing since the last proved one.
  loan: Step?,      // The loan, consignment or deposit that brought it to them, if one did.
  next: Step,
  days: Span,
  until: DayNumber,  // A loan that began in it could have lasted until this day.
}

pub fn Interval.is_gap(self) -> Bool { not @next.starts_from(@holder) }

// Returns those of the order that the report shows. `proved` has the holders' proved steps.
pub fn as_shown(proved: Points, history: History) -> List<Interval> {
  steps = proved.steps
  stages = List.filled_by(steps.size - 1, at => Stage {
    here: steps[at].to,
    days: proved.days[at + 1],
    missed: proved.missing.count(point => point <= at),
    branches: [Branch { step: at + 1, stage: at + 1 }],
  })

  along(stages, steps, history)
}

// Returns those of every order that misses the fewest steps, with each time that these parties
// could have had the work. Returns none if there are too many orders to try.
pub fn in_every_order(shown: Points, parties: Set<Text>, history: History) -> List<Interval>? {
  steps = with_handovers_to_buyers(shown.steps, history)
  along(try orders.stages(steps, shown.missing.size, parties), steps, history)
}

// A buyer can only have the work already if they're a custodian, or the trail shows them with it.
// Otherwise an owner could seem to buy it back before they'd sold it.
fn with_handovers_to_buyers(steps: [Step], history: History) -> List<Step> {
  List.filled_by(steps.size, at => {
    step = steps[at]
    if at == 0 or not step.moves() or steps[at - 1].to == step.to { return step }
    Step { ..step, from: step.from.filter(stop => step.to != stop or history.custodians.has(stop)) }
  })
}

// How an order got to a stage: whose the work is, the position of the step that entrusted it to its
// holder, and whether the steps since the last proved one join up.
data Terms { owner: Text?, loan: Size?, is_linked: Bool }

fn Terms.after(self, at: Size, here: Text?, steps: [Step]) -> Terms {
  step = steps[at]
  Terms {
    owner: if step.is_transfer() { step.to } else { @owner },
    loan: if not step.moves() { @loan } else if step.effect == :entrusts { at } else { none },
    is_linked: step.is_proved or (@is_linked and step.starts_from(here)),
  }
}

fn along(stages: [Stage], steps: [Step], history: History) -> List<Interval> {
  until = last_days_of_loans(stages, steps, history)
  var found = Set<Interval>(), arrivals = Map<Int, List<Terms>>()
  arrivals[0] = [Terms { owner: steps[0].to, loan: none, is_linked: true }]
  for at, stage in stages {
    for terms in arrivals.swap_remove(at) else [] {
      for branch in stage.branches {
        arrivals.get_or_insert(branch.stage, [])
          .push_unique(terms.after(branch.step, stage.here, steps))
        found.add(Interval {
          holder: stage.here,
          is_with_owner: stage.here == terms.owner,
          is_linked: terms.is_linked,
          loan: terms.loan.map(position => steps[position]),
          next: steps[branch.step],
          days: stage.days,
          until: until[at],
        })
      }
    }
  }

  found.keys()
}

// Returns how long a loan that began at each stage could have lasted.
fn last_days_of_loans(stages: [Stage], steps: [Step], history: History) -> List<DayNumber> {
  var until = stages.map(stage => stage.days.last)
  for at, stage in reverse stages {
    for branch in stage.branches {
      if not ends_a_loan(steps[branch.step], history) {
        until[at] = max(until[at], until[branch.stage])
      }
    }
  }

  until
}

// Returns how long a loan that began on one of these days could have lasted, by the dates alone.
pub fn surely_over_by(begun: Span, proved: [Step], history: History) -> DayNumber {
  later = proved.filter(step => begun.is_before(step.span) and ends_a_loan(step, history))
  later.map(step => step.span.last).min() else trail.extent(proved).last
}

// An account of who owned the work doesn't show who held it.
fn ends_a_loan(step: Step, history: History) -> Bool {
  history.records[step.record].account.kind != :owned
}
