// Decides which phases are granted, and for which year.
import ./builders { identify }
import ./ledgers { Ledger }
import ./rounds { Application, Count, Limits, Percent, Problem, Round, Year }
import ./stages
import ./rules/builder_rules { are_builders }
import ./rules/commitment_rules {
  commits_only_to_started, fills_future_share, keeps_commitment_terms, starts_nobody,
}
import ./rules/fairness_rules {
  protects_better, protects_eligible, protects_first_lots, protects_from_leftovers, protects_lots,
  wastes_no_room,
}
import ./rules/input_rules { has_sound_limits, is_sound, lots_have_one_home }
import ./rules/phase_rules { all_only_gain, grants_only, is_in_order }
import ./rules/settled_rules { are_reserves_settled }
import ./rules/stage_rules {
  follows_stages, is_best_first, is_future_year, is_this_year, precedes_leftovers, serves_reserves,
}
import ./rules/total_rules { is_within_capacity, same_totals }
import ./lemmas/builder_lemmas { still_builders }
import ./lemmas/commitment_lemmas {
  fills_future_share_from_start, keeps_terms_from_start, keeps_terms_to_end,
  still_fills_future_share, still_keeps_terms, still_only_started,
}
import ./lemmas/leftover_lemmas { leftovers_come_last, still_protects_from_leftovers }
import ./lemmas/lot_lemmas { first_lots_come_first, still_protects_first_lots }
import ./lemmas/rank_lemmas { still_protects_better, turns_protect_better }

pub fn points(application: Application) -> Count { application.score + application.credit }

// Returns the applications' positions, best first. A tie in points goes to the one with more
// waiting credit, and then to the one that was filed first.
pub fn ranking(applications: [Application]) -> List<Size> {
  claim is_permutation(result, range_list(0, applications.size))
  claim is_best_first(result, applications)

  var order = List<Size>.filled_by(applications.size, at => at)
  order.sort_by(at => (-points(applications[at]), -applications[at].credit))
  order
}

// Returns the same round, with a year in each phase that it grants.
pub fn award(round: Round) -> Round fails Problem {
  // A round is refused just when it has a mistake, or promises that already exceed a limit.
  claim succeeds
    == (is_sound(round)
      and every limits in round.limits { is_within_capacity(limits, round.applications) })

  // No year's awards exceed its permit cap or its sewer capacity.
  claim if succeeds {
    every limits in round.limits { is_within_capacity(limits, result.applications) }
  }

  // Phases are granted whole, only for years that have limits, and every promise keeps its year.
  claim if succeeds {
    result == Round { ..round, applications: result.applications }
      and all_only_gain(
        round.applications,
        result.applications,
        round.year,
        round.year + round.limits.size - 1,
      )
  }

  // No application vanishes. Each has a phase that a plan shows, as waiting or in a listed year.
  claim if succeeds {
    every application in result.applications {
      any phase in application.phases {
        round.year <= (phase.granted else round.year) < round.year + round.limits.size
      }
    }
  }

  // No phase is ahead of the phase it depends on.
  claim if succeeds {
    every application in result.applications { is_in_order(application) }
  }

  // No commitment goes beyond its year's future share or its builder's limit, or takes the permits
  // or the sewer that are held for another category's reserve.
  claim if succeeds {
    every ahead in 1..round.limits.size {
      keeps_commitment_terms(
        round.limits[ahead],
        round.future_percent,
        round.applications,
        result.applications,
      )
    }
  }

  // No phase waits, or is put off to a later year, if this year has room for it.
  claim if succeeds {
    wastes_no_room(round.limits[0], round.applications, result.applications)
  }

  // A general project never takes the permits or the sewer of a phase that its reserve half covers.
  claim if succeeds {
    protects_eligible(round.limits[0], round.applications, result.applications)
  }

  // No other category takes the permit or the sewer of a single lot that its reserve would hold.
  claim if succeeds {
    protects_lots(round.limits[0], round.applications, result.applications)
  }

  // A ready phase that's within the limit never loses this year's room to the leftover awards.
  claim if succeeds {
    protects_from_leftovers(round.limits[0], round.applications, result.applications)
  }

  // No builder's second single lot takes the room of another builder's first.
  claim if succeeds {
    protects_first_lots(round.limits[0], round.applications, result.applications)
  }

  // A project gets a commitment only if it starts this year, or already had a phase granted.
  claim if succeeds {
    commits_only_to_started(round.year, round.applications, result.applications)
  }

  // No phase of a started project waits, or is put off, if a future year's share has room for it
  // within its builder's limit.
  claim if succeeds {
    every ahead in 1..round.limits.size {
      fills_future_share(
        round.limits[ahead],
        round.future_percent,
        round.applications,
        result.applications,
      )
    }
  }

  // Awards follow the ranking. In each stage, a project gets just the phases that are ready and fit
  // in what the better projects have left.
  claim if succeeds {
    follows_stages(round, round.limits.size - 1, result.applications)
  }

  // A worse project never takes this year's room from a better one of the same category, unless it
  // has a reserve that's too small for the better one's phase, or that's beyond its builder's
  // limit.
  claim if succeeds {
    protects_better(round.limits[0], round.applications, result.applications)
  }

  round.validate()

  var applications = round.applications
  order = ranking(applications)
  builders = identify(applications)
  award_this_year(round.limits[0], order, builders, edit applications)
  spec this_year = applications
  proof still_builders(builders, round.applications, this_year)
  commit_future_years(round, order, builders, edit applications)
  proof still_protects_better(
    round.limits[0],
    round.applications,
    this_year,
    applications,
    round.year + round.limits.size - 1,
  )
  proof still_protects_from_leftovers(
    round.limits[0],
    round.applications,
    this_year,
    applications,
    round.year + round.limits.size - 1,
  )
  proof still_protects_first_lots(
    round.limits[0],
    round.applications,
    this_year,
    applications,
    round.year + round.limits.size - 1,
  )
  Round { ..round, applications }
}

// The claims of this function and those below are their parts of `award`'s.
fn award_this_year(
  limits: Limits,
  order: [Size],
  builders: [Size],
  edit applications: List<Application>,
) fails Problem {
  proved require is_permutation(order, range_list(0, applications.size))
  proved require builders.size == applications.size, are_builders(builders, applications)
  proved require is_best_first(order, applications)
  proved require every application in applications { is_in_order(application) }
  proved require lots_have_one_home(applications)

  claim succeeds == is_within_capacity(limits, old applications)
  claim grants_only(limits.year, old applications, applications)
  claim if succeeds { is_within_capacity(limits, applications) }
  claim if succeeds { wastes_no_room(limits, old applications, applications) }
  claim if succeeds { protects_eligible(limits, old applications, applications) }
  claim if succeeds { protects_lots(limits, old applications, applications) }
  claim if succeeds { protects_better(limits, old applications, applications) }
  claim if succeeds { protects_first_lots(limits, old applications, applications) }
  claim if succeeds {
    protects_from_leftovers(limits, old applications, applications)
  }

  claim commits_only_to_started(limits.year, old applications, applications)
  claim is_best_first(order, applications)
  claim if succeeds { is_this_year(limits, old applications, applications) }

  var ledger = Ledger.of(limits, builders, applications)
  serve_reserves(order, edit applications, edit ledger)
  spec reserved = applications
  stages.run(:open, order, edit applications, edit ledger)
  spec opened = applications
  prove all_only_gain(old applications, opened, limits.year, limits.year)
  prove protects_lots(limits, old applications, opened)
  prove protects_eligible(limits, old applications, opened)
  prove precedes_leftovers(limits, old applications, opened)
  stages.run(:leftovers, order, edit applications, edit ledger)
  prove all_only_gain(old applications, applications, limits.year, limits.year)
  prove is_within_capacity(limits, applications)
  proof leftovers_come_last(limits, old applications, reserved, opened, applications)
  proof first_lots_come_first(limits, old applications, opened, applications)
  proof turns_protect_better(limits, old applications, opened, applications)
}

fn serve_reserves(order: [Size], edit applications: List<Application>, edit ledger: Ledger) {
  spec limits = old ledger.limits
  proved require is_permutation(order, range_list(0, applications.size))
  proved require is_best_first(order, applications)
  proved require ledger.tracks(applications)
  proved require every application in applications { is_in_order(application) }

  claim ledger.limits == limits and ledger.tracks(applications)
  claim grants_only(limits.year, old applications, applications)
  claim are_reserves_settled(ledger, applications)
  claim protects_eligible(limits, old applications, applications)
  claim protects_lots(limits, old applications, applications)
  claim is_best_first(order, applications)
  claim serves_reserves(limits, old applications, applications)

  stages.run(:first_lots, order, edit applications, edit ledger)
  stages.run(:reserved(:single_lot), order, edit applications, edit ledger)
  spec lots = applications
  prove all_only_gain(old applications, lots, limits.year, limits.year)
  prove protects_lots(limits, old applications, lots)
  stages.run(:reserved(:affordable), order, edit applications, edit ledger)
  prove all_only_gain(old applications, applications, limits.year, limits.year)
  prove are_reserves_settled(ledger, applications)
}

fn commit_future_years(
  round: Round,
  order: [Size],
  builders: [Size],
  edit applications: List<Application>,
) fails Problem {
  spec entered = round.applications
  spec percent = round.future_percent
  proved require has_sound_limits(round)
  proved require is_permutation(order, range_list(0, applications.size))
  proved require builders.size == applications.size, are_builders(builders, applications)
  proved require is_best_first(order, applications)
  proved require every application in applications { is_in_order(application) }
  proved require all_only_gain(entered, applications, round.year, round.year)
  proved require every other: Year {
    other == round.year or same_totals(entered, applications, other)
  }

  proved require lots_have_one_home(entered)
  proved require commits_only_to_started(round.year, entered, applications)
  proved require follows_stages(round, 0, applications)

  claim succeeds
    == every at in 1..round.limits.size { is_within_capacity(round.limits[at], entered) }
  claim all_only_gain(
    old applications,
    applications,
    round.year + 1,
    round.year + round.limits.size - 1,
  )
  claim every application in applications { is_in_order(application) }
  claim same_totals(old applications, applications, round.year)
  claim commits_only_to_started(round.year, entered, applications)
  claim if succeeds { follows_stages(round, round.limits.size - 1, applications) }
  claim if succeeds {
    every at in 1..round.limits.size {
      is_within_capacity(round.limits[at], applications)
        and keeps_commitment_terms(round.limits[at], percent, entered, applications)
        and fills_future_share(round.limits[at], percent, entered, applications)
    }
  }

  for ahead in 1..round.limits.size {
    // The prover can find some of these, but together they show how the claims grow year by year.
    invariant all_only_gain(entered, applications, round.year, round.year + ahead - 1)
    invariant all_only_gain(old applications, applications, round.year + 1, round.year + ahead - 1)
    invariant every application in applications { is_in_order(application) }
    invariant same_totals(old applications, applications, round.year)
    invariant commits_only_to_started(round.year, entered, applications)
    invariant is_best_first(order, applications)
    invariant are_builders(builders, applications)
    invariant follows_stages(round, ahead - 1, applications)
    invariant every at in 1..ahead { is_within_capacity(round.limits[at], entered) }
    invariant every at in 1..ahead { is_within_capacity(round.limits[at], applications) }
    invariant every at in 1..ahead {
      keeps_commitment_terms(round.limits[at], percent, entered, applications)
    }

    // The years that are done stay full.
    invariant every at in 1..ahead {
      fills_future_share(round.limits[at], percent, entered, applications)
    }

    invariant every at in ahead..round.limits.size {
      same_totals(entered, applications, round.limits[at].year)
    }

    spec so_far = applications
    commit_year(round.limits[ahead], round.future_percent, order, builders, edit applications)

    proof still_builders(builders, so_far, applications)
    prove every at in 0..ahead { same_totals(so_far, applications, round.limits[at].year) }

    proof keeps_terms_from_start(
      round.limits[ahead],
      percent,
      entered,
      so_far,
      applications,
      round.year,
    )
    prove every at in 1..ahead {
      keeps_commitment_terms(round.limits[at], percent, entered, applications)
    } by {
      keeps_terms_to_end(
        round.limits[at],
        percent,
        entered,
        so_far,
        applications,
        round.year + ahead,
      )
    }

    // A future year starts no project, so each commitment is still to one that had started.
    proof still_only_started(round.year, entered, so_far, applications, round.year + ahead)

    // This year is full for the phases that waited at the start, and the earlier years stay so.
    proof fills_future_share_from_start(
      round.limits[ahead],
      percent,
      entered,
      so_far,
      applications,
      round.year,
    )
    prove every at in 1..ahead {
      fills_future_share(round.limits[at], percent, entered, applications)
    } by {
      still_fills_future_share(
        round.limits[at],
        percent,
        entered,
        so_far,
        applications,
        round.year + ahead,
      )
    }
  }
}

fn commit_year(
  limits: Limits,
  percent: Percent,
  order: [Size],
  builders: [Size],
  edit applications: List<Application>,
) fails Problem {
  proved require is_permutation(order, range_list(0, applications.size))
  proved require builders.size == applications.size, are_builders(builders, applications)
  proved require is_best_first(order, applications), lots_have_one_home(applications)
  proved require every application in applications { is_in_order(application) }

  claim succeeds == is_within_capacity(limits, old applications)
  claim grants_only(limits.year, old applications, applications)
  claim starts_nobody(old applications, applications)
  claim is_best_first(order, applications)
  claim if succeeds {
    is_future_year(limits, percent, old applications, applications)
  }

  claim if succeeds {
    is_within_capacity(limits, applications)
      and keeps_commitment_terms(limits, percent, old applications, applications)
      and fills_future_share(limits, percent, old applications, applications)
  }

  var ledger = Ledger.of(limits, builders, applications)
  stages.run(:future(percent), order, edit applications, edit ledger)
  spec middle = applications

  // An affordable project may have needed less sewer than was held for the permits that it took.
  // That can make room for a general project whose turn had passed.
  stages.run(:future(percent), order, edit applications, edit ledger)
  proof still_keeps_terms(limits, percent, old applications, middle, applications)
}
