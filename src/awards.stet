// Decides which phases are granted, and for which year.
import ./ledgers { Ledger }
import ./rounds { Application, Count, Problem, Round }
import ./rules {
  all_only_gain, is_in_order, is_sound, is_within, keeps_reserves, keeps_share, protects_eligible,
  same_totals, wastes_no_room,
}
import ./stages

pub fn points(application: Application) -> Count { application.score + application.credit }

// Returns the applications' positions, best first. A tie in points goes to the one with more
// waiting credit, and then to the one that was filed first.
pub fn ranking(applications: [Application]) -> List<Size> {
  claim is_permutation(result, range_list(0, applications.size))
  claim every place in 1..result.size {
    better = applications[result[place - 1]]
    worse = applications[result[place]]
    (better.score + better.credit, better.credit, result[place])
      > (worse.score + worse.credit, worse.credit, result[place - 1])
  }

  var order = List<Size>.filled_by(applications.size, at => at)
  order.sort_by(at => (-points(applications[at]), -applications[at].credit))
  order
}

// Returns the same round, with a year in each phase that it grants.
pub fn award(round: Round) -> Round fails Problem {
  // A round is refused just when it has a mistake, or promises that already exceed a limit.
  claim succeeds
    == (is_sound(round) and every limits in round.limits { is_within(limits, round.applications) })

  // No year's awards exceed its permit cap or its sewer capacity.
  claim if succeeds {
    every limits in round.limits { is_within(limits, result.applications) }
  }

  // Phases are granted whole, only for years that have limits, and every promise keeps its year.
  claim if succeeds {
    result == Round { ..round, applications: result.applications }
      and all_only_gain(
        round.applications,
        result.applications,
        round.year,
        round.year + round.limits.size - 1,
      )
  }

  // No phase is ahead of the phase it depends on.
  claim if succeeds {
    every application in result.applications { is_in_order(application) }
  }

  // A future year is never committed beyond its share, and its reserves never open.
  claim if succeeds {
    every ahead in 1..round.limits.size {
      keeps_share(
        round.limits[ahead],
        round.future_percent,
        round.applications,
        result.applications,
      ) and keeps_reserves(round.limits[ahead], round.applications, result.applications)
    }
  }

  // No phase waits, or is put off to a later year, if this year has room for it.
  claim if succeeds {
    wastes_no_room(round.limits[0], round.applications, result.applications)
  }

  // A general project never takes the permits or the sewer of a phase that its reserve would hold.
  claim if succeeds {
    protects_eligible(round.limits[0], round.applications, result.applications)
  }

  round.validate()

  var applications = round.applications
  order = ranking(applications)
  var ledger = Ledger.of(round.limits[0], applications)
  stages.run(:reserved, order, edit applications, edit ledger)
  stages.run(:open, order, edit applications, edit ledger)

  for ahead in 1..round.limits.size {
    invariant all_only_gain(round.applications, applications, round.year, round.year + ahead - 1)
    invariant every application in applications { is_in_order(application) }
    invariant every at in 0..ahead { is_within(round.limits[at], applications) }
    invariant wastes_no_room(round.limits[0], round.applications, applications)
    invariant protects_eligible(round.limits[0], round.applications, applications)
    invariant every at in 1..ahead {
      keeps_share(round.limits[at], round.future_percent, round.applications, applications)
        and keeps_reserves(round.limits[at], round.applications, applications)
    }

    invariant every at in ahead..round.limits.size {
      same_totals(round.applications, applications, round.limits[at].year)
    }

    ledger = Ledger.of(round.limits[ahead], applications)
    stages.run(:future(round.future_percent), order, edit applications, edit ledger)
  }

  Round { ..round, applications }
}
