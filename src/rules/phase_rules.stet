// Which of a project's phases have a year, and how a round may change that.
import ../rounds { Application, Phase, Year }
import ./total_rules { same_totals }

// Whether a phase is granted for `year` or earlier. One that's waiting has no year, so it isn't.
pub spec fn has_permits_by(phase: Phase, year: Int) -> Bool {
  phase.granted is some(granted) and granted <= year
}

// Whether the phase that `phases[at]` depends on, if any, has permits by `year`.
pub spec fn may_follow(phases: [Phase], at: Int, year: Int) -> Bool {
  require 0 <= at < phases.size

  number = phases[at].after else at
  number == 0 or (number <= at and has_permits_by(phases[number - 1], year))
}

pub spec fn is_in_order(application: Application) -> Bool {
  every at, phase in application.phases {
    if phase.granted is some(year) { may_follow(application.phases, at, year) }
  }
}

pub spec fn has_a_grant(application: Application) -> Bool {
  any phase in application.phases { phase.granted is not none }
}

pub spec fn is_waiting(decided: Application) -> Bool {
  any phase in decided.phases { phase.granted is none }
}

// Whether a project has a phase that's waiting, or promised for a year after `year`.
pub spec fn is_unfinished(decided: Application, year: Int) -> Bool {
  any phase in decided.phases { not has_permits_by(phase, year) }
}

// Whether the only change is that waiting phases got a year from `first` to `last`. So no phase has
// been trimmed, dropped or moved.
pub spec fn only_gains(before: Application, after: Application, first: Int, last: Int) -> Bool {
  after == Application { ..before, phases: after.phases }
    and after.phases.size == before.phases.size
    and every at, phase in before.phases {
      now = after.phases[at]
      now == Phase { ..phase, granted: now.granted }
        and (now.granted == phase.granted
          or (phase.granted is none and now.granted is some(year) and first <= year <= last))
    }
}

pub spec fn all_only_gain(
  before: [Application],
  after: [Application],
  first: Int,
  last: Int,
) -> Bool {
  after.size == before.size
    and every at in 0..before.size { only_gains(before[at], after[at], first, last) }
}

// Whether a change only gives `year` to waiting phases, and leaves none ahead of its dependency.
pub spec fn grants_only(year: Year, before: [Application], after: [Application]) -> Bool {
  all_only_gain(before, after, year, year)
    and (every application in after { is_in_order(application) })
    and every other: Year { other == year or same_totals(before, after, other) }
}

// Whether a phase had no year, was free to go ahead in `year`, and didn't get that year.
pub spec fn missed_out(before: Application, after: Application, at: Int, year: Year) -> Bool {
  0 <= at < before.phases.size
    and at < after.phases.size
    and before.phases[at].granted is none
    and after.phases[at].granted != year
    and may_follow(after.phases, at, year)
}
