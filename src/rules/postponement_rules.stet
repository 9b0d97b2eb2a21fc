// When a phase may be postponed, and what that changes.
import ../names { name_key }
import ../rounds { Application, Phase, Round }
import ./builder_rules { homes_toward_limit }
import ./stage_rules { allows, usage }

pub spec fn is_named(round: Round, project: Int, name: Str) -> Bool {
  application = round.applications.get(project) else return false
  name_key(application.name) == name_key(name)
}

// Whether the only change is that one project's phase `number` now has `year`.
pub spec fn only_moves(before: Round, after: Round, project: Int, number: Int, year: Int) -> Bool {
  entered = before.applications.get(project) else return false
  moved = after.applications.get(project) else return false
  after == Round { ..before, applications: after.applications }
    and after.applications.size == before.applications.size
    and (every other, application in before.applications {
      other == project or after.applications[other] == application
    })
    and only_moves_phase(entered, moved, number, year)
}

pub spec fn only_moves_phase(
  before: Application,
  after: Application,
  number: Int,
  year: Int,
) -> Bool {
  after == Application { ..before, phases: after.phases }
    and after.phases.size == before.phases.size
    and 1 <= number <= before.phases.size
    and every at, phase in before.phases {
      now = after.phases[at]
      now == Phase { ..phase, granted: now.granted }
        and if at + 1 == number {
          (now.granted else 0) == year
        } else {
          now.granted == phase.granted
        }
    }
}

// Whether the phase has a promise that's still to come, and `year` is a later one that has limits,
// isn't behind a promise that depends on the phase, and has room for it as a commitment.
pub spec fn may_postpone(round: Round, project: Int, number: Int, year: Int) -> Bool {
  application = round.applications.get(project) else return false
  phase = application.phases.get(number - 1) else return false
  promised = phase.granted else return false
  limits = round.limits.get(year - round.year) else return false
  round.year <= promised < year
    and (every at, other in application.phases {
      if (other.after else at) == number { (other.granted else year) >= year }
    })
    and allows(
      :future(round.future_percent),
      limits,
      usage(round.applications, limits.year),
      homes_toward_limit(project, round.applications, limits.year),
      application.category,
      phase,
    )
}
