// Decides which phases are granted, and for which year.
import ./ledgers { Ledger }
import ./rounds { Application, Count, Problem, Round, is_ready }

pub fn points(application: Application) -> Count { application.score + application.credit }

// Returns the applications' positions, best first. A tie in points goes to the one with more
// waiting credit, and then to the one that was filed first.
pub fn ranking(applications: [Application]) -> List<Size> {
  var order = List<Size>.filled_by(applications.size, at => at)
  order.sort_by(at => (-points(applications[at]), -applications[at].credit))
  order
}

// Returns the same round, with a year in each phase that it grants.
pub fn award(round: Round) -> Round fails Problem {
  round.validate()

  var applications = round.applications
  order = ranking(applications)
  var ledger = Ledger.of(round.limits[0], applications)
  for at in order { consider(edit applications[at], edit ledger) }

  Round { ..round, applications }
}

// Grants each waiting phase that's ready and fits. One pass is enough, because a phase is listed
// after the one it depends on.
fn consider(edit application: Application, edit ledger: Ledger) {
  year = ledger.limits.year
  for at in 0..application.phases.size {
    phase = application.phases[at]
    if phase.granted is none and is_ready(application.phases, at, year) and ledger.has_room(phase) {
      ledger.record(phase)
      application.phases[at].granted = year
    }
  }
}
