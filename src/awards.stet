// Decides which phases are granted, and for which year.
import ./ledgers { Ledger }
import ./rounds { Application, Category, Count, Percent, Phase, Problem, Round, is_ready }

// Each stage goes through all the applications, best first.
type Stage =
  | reserved  // Eligible applicants draw on their reserves, and have first call on the sewer.
  | open      // Whatever is left, reserved or not, is open to everyone.
  // Projects that have started share part of a later year. Its reserves stay shut.
  | future(Percent)

pub fn points(application: Application) -> Count { application.score + application.credit }

// Returns the applications' positions, best first. A tie in points goes to the one with more
// waiting credit, and then to the one that was filed first.
pub fn ranking(applications: [Application]) -> List<Size> {
  var order = List<Size>.filled_by(applications.size, at => at)
  order.sort_by(at => (-points(applications[at]), -applications[at].credit))
  order
}

// Returns the same round, with a year in each phase that it grants.
pub fn award(round: Round) -> Round fails Problem {
  round.validate()

  var applications = round.applications
  order = ranking(applications)
  var ledger = Ledger.of(round.limits[0], applications)
  run_stage(:reserved, order, edit applications, edit ledger)
  run_stage(:open, order, edit applications, edit ledger)

  for limits in round.limits[1..] {
    ledger = Ledger.of(limits, applications)
    run_stage(:future(round.future_percent), order, edit applications, edit ledger)
  }

  Round { ..round, applications }
}

fn run_stage(
  stage: Stage,
  order: [Size],
  edit applications: List<Application>,
  edit ledger: Ledger,
) {
  for at in order { consider(stage, edit applications[at], edit ledger) }
}

// Grants each waiting phase that's ready and fits. One pass is enough, because a phase is listed
// after the one it depends on.
fn consider(stage: Stage, edit application: Application, edit ledger: Ledger) {
  if stage is :future(_) and not application.has_started() { return }

  year = ledger.limits.year
  for at in 0..application.phases.size {
    phase = application.phases[at]
    is_candidate = phase.granted is none and is_ready(application.phases, at, year)
    if is_candidate and fits(stage, ledger, application.category, phase) {
      ledger.record(application.category, phase)
      application.phases[at].granted = year
    }
  }
}

fn fits(stage: Stage, ledger: Ledger, category: Category, phase: Phase) -> Bool {
  ledger.has_room(phase) and match stage {
    // A phase can't be split, so it may top up its reserve with as many permits as it finds there.
    :reserved => phase.homes.ceil_div(2) <= ledger.reserve_left(category)
      and ledger.spares_reserves(category, phase)
    :open => true
    :future(percent) =>
      ledger.stays_within(percent, phase) and ledger.spares_reserves(category, phase)
  }
}
