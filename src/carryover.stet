// Carries promises and waiting credit from one round into the next.
import ./awards
import ./rounds { Application, Count, Problem, Round, Year }
import ./rules/carryover_rules { carries_over, credit_due, is_passed_over }
import ./rules/input_rules { has_own_names }
import ./rules/phase_rules { is_waiting }
import ./rules/total_rules { total_homes, total_sewer }

// Returns an application's credit once the round for `year` has been decided. It grows if the
// project was passed over, and is spent once every phase has a year.
pub fn credit_after(decided: Application, year: Year, waiting_credit: Count) -> Count {
  claim result == credit_due(decided, year, waiting_credit)
  claim if is_waiting(decided) { result >= decided.credit }

  if decided.phases.all(phase => phase.granted is not none) { return 0 }
  is_served = decided.phases.any(phase => phase.granted is some(granted) and granted >= year)
  if is_served { decided.credit } else { decided.credit + waiting_credit }
}

// Decides this round, and returns the start of the next one. The planner then adds the new
// applications, and the limits for one more year.
pub fn next_round(round: Round) -> Round fails Problem {
  // Every round that can be awarded has a next one, until the years run out.
  claim succeeds == (awards.award(round) succeeds and round.year < 9999)

  // The year moves on by one and its limits go. The other limits and the town's terms stay.
  claim if succeeds {
    result.year == round.year + 1
      and result.limits == round.limits[1..]
      and result == Round {
        ..round,
        year: result.year,
        limits: result.limits,
        applications: result.applications,
      }
  }

  // Just the unfinished projects are carried over, each once, with the credit that's due to it.
  claim if succeeds {
    if awards.award(round) returns awarded { carries_over(awarded, result.applications) }
  }

  // The next two follow from that one. They're kept because they state the town's rules on credit
  // directly, and would catch a slip in `credit_due`.
  //
  // A project that's passed over is carried over with more credit, even if it has started.
  claim if succeeds {
    if awards.award(round) returns awarded {
      every application in awarded.applications {
        if is_passed_over(application, round.year) {
          any kept in result.applications {
            kept.name == application.name
              and kept.credit == application.credit + round.waiting_credit
          }
        }
      }
    }
  }

  // A project never loses credit while one of its phases has no year.
  claim if succeeds {
    if awards.award(round) returns awarded {
      every application in awarded.applications {
        if is_waiting(application) {
          any kept in result.applications {
            kept.name == application.name and kept.credit >= application.credit
          }
        }
      }
    }
  }

  // No name is there twice, and each later year starts with just what has been committed in it.
  claim if succeeds { has_own_names(result.applications) }
  claim if succeeds {
    if awards.award(round) returns awarded {
      every limits in result.limits {
        total_homes(result.applications, limits.year)
            == total_homes(awarded.applications, limits.year)
          and total_sewer(result.applications, limits.year)
            == total_sewer(awarded.applications, limits.year)
      }
    }
  }

  decided = awards.award(round)
  next_year = Year.of(round.year + 1) else fail :no_next_year
  applications = carry(decided)
  Round { ..round, year: next_year, limits: copy round.limits[1..], applications }
}

fn carry(take decided: Round) -> List<Application> {
  claim carries_over(decided, result)
  claim if has_own_names(decided.applications) { has_own_names(result) }
  claim every later: Year {
    if later > decided.year {
      total_homes(result, later) == total_homes(decided.applications, later)
        and total_sewer(result, later) == total_sewer(decided.applications, later)
    }
  }

  var applications = List<Application>()
  for application in decided.applications {
    if application.is_finished_by(decided.year) { continue }
    credit = credit_after(application, decided.year, decided.waiting_credit)
    applications.push(Application { ..application, credit })
  }

  applications
}
