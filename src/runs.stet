// Runs of steps in a trail, and the dates that limit where else in it they could go.
import time { DayNumber }
import ./dates
import ./trail { Step }

// The steps in `start..end`, which follow on from each other.
pub data Run { start: Int, end: Int }

// A run that can't have begun after `begun_by`, or ended before `ended_from`.
pub data DatedRun { start: Int, end: Int, begun_by: DayNumber, ended_from: DayNumber }

pub fn Run.dated(self, steps: [Step]) -> DatedRun {
  var run = empty_at(@start)
  for at in @start..@end { run = run.grown(at, steps) }
  run
}

pub fn empty_at(at: Int) -> DatedRun {
  DatedRun { start: at, end: at, begun_by: dates.last_day, ended_from: dates.first_day }
}

// Returns the run with the step at `at`, which is next to it.
pub fn DatedRun.grown(self, at: Int, steps: [Step]) -> DatedRun {
  DatedRun {
    start: min(@start, at),
    end: max(@end, at + 1),
    begun_by: min(@begun_by, steps[at].span.last),
    ended_from: max(@ended_from, steps[at].span.first),
  }
}
