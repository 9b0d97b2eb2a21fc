// Carries promises and waiting credit from one round into the next.
import ./awards
import ./rounds { Application, Count, Problem, Round, Year }

// Returns an application's credit once the round for `year` has been decided. It grows if the
// project was passed over, and is spent when the project has permits for this year or a later one.
pub fn credit_after(decided: Application, year: Year, waiting_credit: Count) -> Count {
  is_waiting = decided.phases.any(phase => phase.granted is none)
  is_served = decided.phases.any(phase => phase.granted is some(granted) and granted >= year)
  if is_waiting and not is_served { decided.credit + waiting_credit } else { 0 }
}

fn is_finished(decided: Application, year: Year) -> Bool {
  decided.phases.all(phase => phase.granted is some(granted) and granted <= year)
}

// Decides this round, and returns the start of the next one. The planner then adds the new
// applications, and the limits for one more year.
pub fn next_round(round: Round) -> Round fails Problem {
  // Every project with a phase that's waiting or still to come is carried over, with all its years.
  claim if succeeds {
    if awards.award(round) returns awarded {
      every application in awarded.applications {
        if application.phases.any(phase => (phase.granted else 10_000) > round.year) {
          any kept in result.applications {
            kept == Application { ..application, credit: kept.credit }
          }
        }
      }
    }
  }

  // A project that has never had a phase granted is carried over with more credit.
  claim if succeeds {
    if awards.award(round) returns awarded {
      every application in awarded.applications {
        if application.phases.size > 0 and not application.has_started() {
          any kept in result.applications {
            kept.name == application.name
              and kept.credit == application.credit + round.waiting_credit
          }
        }
      }
    }
  }

  decided = awards.award(round)
  next_year = Year.of(round.year + 1) else fail :no_next_year

  var applications = List<Application>()
  for application in decided.applications {
    if is_finished(application, round.year) { continue }
    credit = credit_after(application, round.year, round.waiting_credit)
    applications.push(Application { ..application, credit })
  }

  Round { ..round, year: next_year, limits: copy round.limits[1..], applications }
}
