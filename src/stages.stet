// Offers one year's capacity to the applications, under one set of terms.
import ./ledgers { Ledger }
import ./rounds { Application, Category, Percent, Phase, Year, is_ready }
import ./rules/commitment_rules { fills_future_share, keeps_commitment_terms, starts_nobody }
import ./rules/input_rules { lots_have_one_home }
import ./rules/phase_rules { grants_only, has_a_grant, is_in_order, only_gains }
import ./rules/settled_rules {
  are_eligible_settled, are_reserves_settled, are_settled, is_settled, may_open_reserves,
}
import ./rules/stage_rules { allows, is_best_first, is_due, is_stage, is_turn, reserve_of }
import ./rules/total_rules {
  eligible_only_gain, homes_granted, homes_in, serves_only, sewer_granted, sewer_in,
}
import ./lemmas/builder_lemmas { only_one_gains, still_builders }
import ./lemmas/commitment_lemmas {
  settled_fills_future_share, still_keeps_terms, turn_keeps_terms,
}
import ./lemmas/stage_lemmas { has_had_turns, one_more_turn }

pub type Stage =
  | first_lots          // Single lots within the limit use their reserve.
  | reserved(Category)  // One category uses its reserve, and may top it up from any free permits.
  | open                // What's left, reserved or not, is open to all phases within the limit.
  | leftovers           // What's still left is open to all phases, whatever the limit.
  | future(Percent)     // Projects that have started get part of a later year, within the limit.

fn fits(stage: Stage, ledger: Ledger, project: Size, category: Category, phase: Phase) -> Bool {
  spec builder_has = ledger.by_builder.homes(project, category)
  claim result == allows(stage, ledger.limits, ledger.used(), builder_has, category, phase)

  ledger.has_room(phase) and match stage {
    :first_lots => category is :single_lot
      and ledger.reserve_left(category) > 0
      and ledger.builder_may_have(project, category, phase)
    :reserved(served) =>
      category == served and phase.homes.ceil_div(2) <= ledger.reserve_left(category)
    :open => ledger.builder_may_have(project, category, phase)
    :leftovers => true
    :future(percent) => ledger.shortage(percent, project, category, phase) is none
  }
}

// Goes through all the applications in this order, and grants what fits in the ledger's year.
pub fn run(stage: Stage, order: [Size], edit applications: List<Application>, edit ledger: Ledger) {
  spec limits = old ledger.limits

  // An eligible project's commitment may free held sewer for a general one that has had its turn.
  spec is_final =
    stage is not :future(_) or are_eligible_settled(stage, old ledger, old applications)

  proved require is_permutation(order, range_list(0, applications.size))
  proved require is_best_first(order, applications), ledger.tracks(applications)
  proved require every application in applications { is_in_order(application) }
  proved require if stage is :future(_) { lots_have_one_home(applications) }

  // A reserve opens only after every eligible phase has been tried against it.
  proved require may_open_reserves(stage, ledger, applications)

  // Each project has one turn, by rank, and the next stage can start from the result.
  claim is_stage(stage, limits, old applications, applications)
  claim grants_only(limits.year, old applications, applications)
  claim is_best_first(order, applications)
  claim ledger.limits == limits and ledger.tracks(applications)

  // Nothing that fits is left waiting.
  claim are_eligible_settled(stage, ledger, applications)
  claim if is_final { are_settled(stage, ledger, applications) }

  // A future year takes only commitments that meet the terms, and ends up full.
  claim if stage is :future(percent) {
    keeps_commitment_terms(limits, percent, old applications, applications)
      and starts_nobody(old applications, applications)
      and if is_final {
        fills_future_share(limits, percent, old applications, applications)
      }
  }

  // These three show that a phase which missed its reserve didn't lose to a later category.
  claim eligible_only_gain(old applications, applications, limits.year)
  claim if reserve_of(stage) is some(served) {
    serves_only(served, limits.year, old applications, applications)
  }

  claim if stage is :open | :leftovers {
    are_reserves_settled(ledger, applications)
      and serves_beyond_reserves(ledger, old applications, applications)
  }

  for done, at in order {
    invariant ledger.tracks(applications)
    invariant has_had_turns(done, order, stage, limits, old applications, applications)
    invariant eligible_only_gain(old applications, applications, limits.year)
    invariant every earlier in order[..done] {
      if is_final or applications[earlier].category is not :general {
        is_settled(stage, ledger, earlier, applications[earlier])
      }
    }

    invariant if stage is :open | :leftovers { are_reserves_settled(ledger, applications) }
    invariant if stage is :future(percent) {
      lots_have_one_home(applications)
        and keeps_commitment_terms(limits, percent, old applications, applications)
        and if is_final { are_eligible_settled(stage, ledger, applications) }
    }

    spec so_far = applications
    consider(stage, at, edit applications[at], edit ledger)
    proof {
      only_one_gains(at, so_far, applications, limits.year)
      still_builders(ledger.by_builder.builders, so_far, applications)
      one_more_turn(done, order, stage, limits, old applications, so_far, applications)
      if stage is :future(percent) {
        turn_keeps_terms(at, percent, limits, so_far, applications)
        still_keeps_terms(limits, percent, old applications, so_far, applications)
      }
    }
  }

  proof if is_final and stage is :future(percent) {
    settled_fills_future_share(percent, ledger, old applications, applications)
  }
}

// Whether each project that gained by a change has none of its reserve left. That's so of an open
// stage, since an eligible phase that had to wait for one was larger than its reserve.
spec fn serves_beyond_reserves(
  ledger: Ledger,
  before: [Application],
  after: [Application],
) -> Bool {
  after.size == before.size and every at, application in after {
    application == before[at] or ledger.reserve_left(application.category) == 0
  }
}

// Grants each waiting phase that's ready and fits. One pass is enough, because a phase is listed
// after the one it depends on.
fn consider(stage: Stage, project: Size, edit application: Application, edit ledger: Ledger) {
  spec this_year = old ledger.limits.year
  spec builder_has = (old ledger).by_builder.homes(project, (old application).category)
  proved require is_in_order(application), project < ledger.by_builder.builders.size

  // These are `run`'s claims, for one application.
  claim ledger.has_added(
    old ledger,
    application.category,
    homes_granted(application, this_year) - homes_granted(old application, this_year),
    sewer_granted(application, this_year) - sewer_granted(old application, this_year),
  )
  claim ledger.by_builder.has_added(
    old ledger.by_builder,
    project,
    application.category,
    homes_granted(application, this_year) - homes_granted(old application, this_year),
  )
  claim if is_settled(stage, old ledger, project, old application) {
    application == old application
  }

  claim only_gains(old application, application, this_year, this_year)
  claim is_turn(
    stage,
    old ledger.limits,
    (old ledger).used(),
    builder_has,
    old application,
    application,
  )
  claim is_in_order(application)
  claim is_settled(stage, ledger, project, application)
  claim if stage is :future(_) {
    has_a_grant(old application) or application == old application
  }

  claim if reserve_of(stage) is some(served) and application.category != served {
    application == old application
  }

  claim if stage is :open | :leftovers
      and is_settled(:reserved(application.category), old ledger, project, old application) {
    application == old application or ledger.reserve_left(application.category) == 0
  }

  claim ledger.permits_used >= old ledger.permits_used
    and ledger.sewer_used >= old ledger.sewer_used
  claim every other: Year {
    other == this_year
      or (homes_granted(application, other) == homes_granted(old application, other)
        and sewer_granted(application, other) == sewer_granted(old application, other))
  }

  if stage is :future(_) and not application.has_started() { return }

  year = ledger.limits.year
  for at in 0..application.phases.size {
    invariant only_gains(old application, application, year, year)

    // The phases still to come are untouched.
    invariant every rest in at..application.phases.size {
      application.phases[rest] == (old application).phases[rest]
    }

    invariant ledger.has_added(
      old ledger,
      application.category,
      homes_in(application.phases[..at], year) - homes_in((old application).phases[..at], year),
      sewer_in(application.phases[..at], year) - sewer_in((old application).phases[..at], year),
    )
    invariant ledger.by_builder.has_added(
      old ledger.by_builder,
      project,
      application.category,
      ledger.permits_used - old ledger.permits_used,
    )

    // Those that are done got the year just if it was due to them.
    invariant every done in 0..at {
      if (old application).phases[done].granted is none {
        (application.phases[done].granted is not none) == is_due(
          stage,
          old ledger.limits,
          (old ledger).used(),
          builder_has,
          old application,
          application,
          done,
        )
      }
    }

    phase = application.phases[at]
    is_candidate = phase.granted is none and is_ready(application.phases, at, year)
    if is_candidate and fits(stage, ledger, project, application.category, phase) {
      ledger.record(project, application.category, phase)
      application.phases[at].granted = year
    }
  }
}
