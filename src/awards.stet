// Decides which phases are granted, and for which year.
import ./ledgers { Ledger }
import ./rounds { Application, Category, Count, Percent, Phase, Problem, Round, Year, is_ready }
import ./rules {
  all_only_gain, homes_granted, is_in_order, is_within, keeps_reserves, keeps_share, only_gains,
  same_totals, sewer_granted, wastes_no_room, protects_eligible, eligible_homes, eligible_sewer,
  homes_for, sewer_for,
}

// Each stage goes through all the applications, best first.
type Stage =
  | reserved  // Eligible applicants draw on their reserves, and have first call on the sewer.
  | open      // Whatever is left, reserved or not, is open to everyone.
  // Projects that have started share part of a later year. Its reserves stay shut.
  | future(Percent)

pub fn points(application: Application) -> Count { application.score + application.credit }

// Returns the applications' positions, best first. A tie in points goes to the one with more
// waiting credit, and then to the one that was filed first.
pub fn ranking(applications: [Application]) -> List<Size> {
  claim is_permutation(result, range_list(0, applications.size))
  claim every place in 1..result.size {
    better = applications[result[place - 1]]
    worse = applications[result[place]]
    (better.score + better.credit, better.credit, result[place])
      > (worse.score + worse.credit, worse.credit, result[place - 1])
  }

  var order = List<Size>.filled_by(applications.size, at => at)
  order.sort_by(at => (-points(applications[at]), -applications[at].credit))
  order
}

// Returns the same round, with a year in each phase that it grants.
pub fn award(round: Round) -> Round fails Problem {
  // A round is refused only for a mistake in it, or for promises that already exceed a limit.
  claim if round.validate() returns _ {
    succeeds == every limits in round.limits { is_within(limits, round.applications) }
  }

  // No year's awards exceed its permit cap or its sewer capacity.
  claim if succeeds {
    every limits in round.limits { is_within(limits, result.applications) }
  }

  // Phases are granted whole, only for years that have limits, and every promise keeps its year.
  claim if succeeds {
    result == Round { ..round, applications: result.applications }
      and all_only_gain(
        round.applications,
        result.applications,
        round.year,
        round.year + round.limits.size - 1,
      )
  }

  // No phase is ahead of the phase it depends on.
  claim if succeeds {
    every application in result.applications { is_in_order(application) }
  }

  // A future year is never committed beyond its share, and its reserves never open.
  claim if succeeds {
    every ahead in 1..round.limits.size {
      keeps_share(
        round.limits[ahead],
        round.future_percent,
        round.applications,
        result.applications,
      ) and keeps_reserves(round.limits[ahead], round.applications, result.applications)
    }
  }

  // No phase waits, or is put off to a later year, if this year has room for it.
  claim if succeeds {
    wastes_no_room(round.limits[0], round.applications, result.applications)
  }

  // A general project never takes the permits or the sewer of a phase that its reserve would hold.
  claim if succeeds {
    protects_eligible(round.limits[0], round.applications, result.applications)
  }

  round.validate()

  var applications = round.applications
  order = ranking(applications)
  var ledger = Ledger.of(round.limits[0], applications)
  run_stage(:reserved, order, edit applications, edit ledger)
  run_stage(:open, order, edit applications, edit ledger)

  for ahead in 1..round.limits.size {
    invariant all_only_gain(round.applications, applications, round.year, round.year + ahead - 1)
    invariant every application in applications { is_in_order(application) }
    invariant every at in 0..ahead { is_within(round.limits[at], applications) }
    invariant wastes_no_room(round.limits[0], round.applications, applications)
    invariant protects_eligible(round.limits[0], round.applications, applications)
    invariant every at in 1..ahead {
      keeps_share(round.limits[at], round.future_percent, round.applications, applications)
        and keeps_reserves(round.limits[at], round.applications, applications)
    }

    invariant every at in ahead..round.limits.size {
      same_totals(round.applications, applications, round.limits[at].year)
    }

    ledger = Ledger.of(round.limits[ahead], applications)
    run_stage(:future(round.future_percent), order, edit applications, edit ledger)
  }

  Round { ..round, applications }
}

fn run_stage(
  stage: Stage,
  order: [Size],
  edit applications: List<Application>,
  edit ledger: Ledger,
) {
  spec year = old ledger.limits.year
  proved require every at in order { at < applications.size }
  proved require every at in 0..applications.size { order.has(at) }

  // The reserves open only after every eligible phase has been tried against them.
  proved require if stage is :open {
    every application in applications { is_settled(:reserved, ledger, application) }
  }

  proved require ledger.counts(applications)
  proved require every application in applications { is_in_order(application) }

  claim ledger.limits == old ledger.limits and ledger.counts(applications)
  claim all_only_gain(old applications, applications, year, year)
  claim every application in applications { is_in_order(application) }
  claim every other: Year {
    other == year or same_totals(old applications, applications, other)
  }

  claim stage is :open or keeps_reserves(ledger.limits, old applications, applications)
  claim if stage is :future(percent) {
    keeps_share(ledger.limits, percent, old applications, applications)
  }

  claim every application in applications { is_settled(stage, ledger, application) }

  claim if stage is :reserved {
    homes_for(:general, applications, year) == homes_for(:general, old applications, year)
      and sewer_for(:general, applications, year) == sewer_for(:general, old applications, year)
  }

  claim eligible_homes(applications, year) >= eligible_homes(old applications, year)
    and eligible_sewer(applications, year) >= eligible_sewer(old applications, year)
  claim ledger.affordable_homes >= old ledger.affordable_homes
    and ledger.single_lots >= old ledger.single_lots
  claim if stage is :open {
    every at, application in applications {
      application == (old applications)[at] or ledger.reserve_left(application.category) == 0
    }
  }

  for done, at in order {
    invariant if stage is :open {
      every application in applications { is_settled(:reserved, ledger, application) }
    }

    invariant every earlier in order[..done] { is_settled(stage, ledger, applications[earlier]) }

    consider(stage, edit applications[at], edit ledger)
  }
}

// Whether the stage has nothing more to give to this application.
spec fn is_settled(stage: Stage, ledger: Ledger, application: Application) -> Bool {
  stage is :future(_) or every at, phase in application.phases {
    if phase.granted is none and rules.may_follow(application.phases, at, ledger.limits.year) {
      not fits(stage, ledger, application.category, phase)
    }
  }
}

// Grants each waiting phase that's ready and fits. One pass is enough, because a phase is listed
// after the one it depends on.
fn consider(stage: Stage, edit application: Application, edit ledger: Ledger) {
  spec this = old ledger.limits.year
  proved require is_in_order(application)

  claim ledger.has_added(
    old ledger,
    application.category,
    homes_granted(application, this) - homes_granted(old application, this),
    sewer_granted(application, this) - sewer_granted(old application, this),
  )
  claim stage is :open
    or ledger.spoken_for() <= max((old ledger).spoken_for(), ledger.limits.permits)
  claim if stage is :future(percent) {
    ledger == old ledger
      or (ledger.permits_used * 100 <= ledger.limits.permits * percent
        and ledger.sewer_used * 100 <= ledger.limits.sewer * percent)
  }

  claim only_gains(old application, application, this, this)
  claim is_in_order(application)
  claim is_settled(stage, ledger, application)
  claim if stage is :reserved and application.category is :general {
    application == old application
  }

  claim if stage is :open and is_settled(:reserved, old ledger, old application) {
    application == old application or ledger.reserve_left(application.category) == 0
  }

  claim ledger.permits_used >= old ledger.permits_used
    and ledger.sewer_used >= old ledger.sewer_used
  claim every other: Year {
    other == this
      or (homes_granted(application, other) == homes_granted(old application, other)
        and sewer_granted(application, other) == sewer_granted(old application, other))
  }

  if stage is :future(_) and not application.has_started() { return }

  year = ledger.limits.year
  for at in 0..application.phases.size {
    phase = application.phases[at]
    is_candidate = phase.granted is none and is_ready(application.phases, at, year)
    if is_candidate and fits(stage, ledger, application.category, phase) {
      ledger.record(application.category, phase)
      application.phases[at].granted = year
    }
  }
}

fn fits(stage: Stage, ledger: Ledger, category: Category, phase: Phase) -> Bool {
  ledger.has_room(phase) and match stage {
    // A phase can't be split, so it may top up its reserve with as many permits as it finds there.
    :reserved => phase.homes.ceil_div(2) <= ledger.reserve_left(category)
      and ledger.spares_reserves(category, phase)
    :open => true
    :future(percent) =>
      ledger.stays_within(percent, phase) and ledger.spares_reserves(category, phase)
  }
}
