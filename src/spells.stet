// The spells between one documented account of who held the work and the next.
import time { DayNumber }
import ./dates { Span }
import ./history { History }
import ./points { Points }
import ./trail { Step }

pub data Spell {
  holder: Text?,  // The account before it leaves the work with them.
  is_with_owner: Bool,
  next: Step,
  days: Span,
  until: DayNumber,  // A loan that began in it could have lasted until this day.
}

pub fn Spell.is_gap(self) -> Bool { not @next.starts_from(@holder) }

// `proved` has the proved steps of the holders' trail.
pub fn as_shown(proved: [Step], history: History) -> List<Spell> {
  points = Points.new(proved)
  var found = List<Spell>(), owner = proved[0].to
  for at in 1..proved.size {
    (holder, days) = (proved[at - 1].to, points.days[at])
    if proved[at - 1].is_transfer() { owner = holder }
    found.push(Spell {
      holder,
      is_with_owner: holder == owner,
      next: proved[at],
      days,
      until: days.last,
    })
  }

  for at in reverse 0..found.size - 1 {
    if not ends_a_loan(found[at].next, history) { found[at].until = found[at + 1].until }
  }

  found
}

// An account of who owned the work doesn't show who held it.
fn ends_a_loan(step: Step, history: History) -> Bool {
  history.records[step.record].account.kind != :owned
}
