// Offers one year's capacity to the applications, under one set of terms.
import ./ledgers { Ledger }
import ./rounds { Application, Category, Percent, Phase, Year, is_ready }
import ./rules/commitment_rules { fills_future_share, keeps_commitment_terms, starts_nobody }
import ./rules/input_rules { lots_have_one_home }
import ./rules/phase_rules { all_only_gain, has_a_grant, is_in_order, may_follow, only_gains }
import ./rules/stage_rules { allows, is_best_first, is_due, is_stage, is_turn, reserve_of, usage }
import ./rules/total_rules {
  eligible_homes, eligible_only_gain, eligible_sewer, homes_for, homes_granted, homes_in,
  same_totals, sewer_for, sewer_granted, sewer_in, total_homes, total_sewer,
}
import ./lemmas/builder_lemmas { only_one_gains, still_builders }
import ./lemmas/commitment_lemmas { still_keeps_terms, turn_keeps_terms }
import ./lemmas/stage_lemmas { has_had_turns, one_more_turn }

pub type Stage =
  | first_lots          // Single lots within the limit use their reserve.
  | reserved(Category)  // One category uses its reserve, and may top it up from any free permits.
  | open                // What's left, reserved or not, is open to all phases within the limit.
  | leftovers           // What's still left is open to all phases, whatever the limit.
  | future(Percent)     // Projects that have started get part of a later year, within the limit.

fn fits(stage: Stage, ledger: Ledger, project: Size, category: Category, phase: Phase) -> Bool {
  spec builder_has = ledger.by_builder.homes(project, category)
  claim result == allows(stage, ledger.limits, ledger.used(), builder_has, category, phase)

  ledger.has_room(phase) and match stage {
    :first_lots => category is :single_lot
      and ledger.reserve_left(category) > 0
      and ledger.builder_may_have(project, category, phase)
    :reserved(served) =>
      category == served and phase.homes.ceil_div(2) <= ledger.reserve_left(category)
    :open => ledger.builder_may_have(project, category, phase)
    :leftovers => true
    :future(percent) => ledger.shortage(percent, project, category, phase) is none
  }
}

// Whether the stage has nothing more to give to this application.
pub spec fn is_settled(
  stage: Stage,
  ledger: Ledger,
  project: Int,
  application: Application,
) -> Bool {
  builder_has = ledger.by_builder.homes(project, application.category)
  (stage is :future(_) and not has_a_grant(application)) or every at, phase in application.phases {
    if phase.granted is none and may_follow(application.phases, at, ledger.limits.year) {
      not allows(stage, ledger.limits, ledger.used(), builder_has, application.category, phase)
    }
  }
}

spec fn are_eligible_settled(stage: Stage, ledger: Ledger, applications: [Application]) -> Bool {
  every project, application in applications {
    application.category is :general or is_settled(stage, ledger, project, application)
  }
}

proof fn settled_fills_future_share(
  percent: Percent,
  ledger: Ledger,
  before: [Application],
  after: [Application],
) {
  require ledger.counts(after), ledger.by_builder.counts(after, ledger.limits.year)
  require all_only_gain(before, after, ledger.limits.year, ledger.limits.year)
  require every project, application in after {
    is_settled(:future(percent), ledger, project, application)
  }

  claim fills_future_share(ledger.limits, percent, before, after)

  // `is_settled` speaks of the ledger's totals, and `fills_future_share` of the applications'.
  prove usage(after, ledger.limits.year) == ledger.used()
}

// Goes through all the applications in this order, and grants what fits in the ledger's year.
pub fn run(stage: Stage, order: [Size], edit applications: List<Application>, edit ledger: Ledger) {
  spec year = old ledger.limits.year

  // An eligible project's commitment may free held sewer for a general one that has had its turn.
  spec is_final =
    stage is not :future(_) or are_eligible_settled(stage, old ledger, old applications)
  proved require every at in order { at < applications.size }
  proved require every at in 0..applications.size { order.has(at) }
  proved require is_best_first(order, applications)

  // A reserve opens, to top-ups or to everyone, only after every eligible phase has been tried
  // against it.
  proved require if stage is :reserved(:affordable) | :open | :leftovers {
    every project, application in applications {
      is_settled(:reserved(:single_lot), ledger, project, application)
    }
  }

  proved require if stage is :open | :leftovers {
    every project, application in applications {
      is_settled(:reserved(:affordable), ledger, project, application)
    }
  }

  proved require if stage is :future(_) { lots_have_one_home(applications) }
  proved require ledger.counts(applications),
    ledger.by_builder.counts(applications, ledger.limits.year)
  proved require every application in applications { is_in_order(application) }

  claim ledger.limits == old ledger.limits and ledger.counts(applications)
  claim ledger.by_builder.counts(applications, ledger.limits.year)
  claim all_only_gain(old applications, applications, year, year)
  claim is_best_first(order, applications)
  claim is_stage(stage, ledger.limits, old applications, applications)
  claim every application in applications { is_in_order(application) }
  claim every other: Year {
    other == year or same_totals(old applications, applications, other)
  }

  // A future year's reserves never open.
  claim if stage is :future(percent) {
    keeps_commitment_terms(ledger.limits, percent, old applications, applications)
  }

  claim are_eligible_settled(stage, ledger, applications)
  claim if is_final {
    every project, application in applications { is_settled(stage, ledger, project, application) }
  }

  claim if is_final and stage is :future(percent) {
    fills_future_share(ledger.limits, percent, old applications, applications)
  }

  claim if stage is :future(_) { starts_nobody(old applications, applications) }

  // The rest shows that an eligible phase which missed its reserve didn't lose to a general one.
  claim if stage is :first_lots | :reserved(_) {
    homes_for(:general, applications, year) == homes_for(:general, old applications, year)
      and sewer_for(:general, applications, year) == sewer_for(:general, old applications, year)
  }

  claim eligible_homes(applications, year) >= eligible_homes(old applications, year)
    and eligible_sewer(applications, year) >= eligible_sewer(old applications, year)
  claim eligible_only_gain(old applications, applications, year)

  // And that a single lot didn't lose to another category.
  claim if reserve_of(stage) is some(:single_lot) {
    total_homes(applications, year) - homes_for(:single_lot, applications, year)
        == total_homes(old applications, year) - homes_for(:single_lot, old applications, year)
      and total_sewer(applications, year) - sewer_for(:single_lot, applications, year)
        == total_sewer(old applications, year) - sewer_for(:single_lot, old applications, year)
  }

  claim if reserve_of(stage) is some(served) {
    every at, application in applications {
      application.category == served or application == (old applications)[at]
    }
  }

  // An eligible project that had to wait for an open stage was larger than its reserve.
  claim if stage is :open | :leftovers {
    every at, application in applications {
      application == (old applications)[at] or ledger.reserve_left(application.category) == 0
    }
  }

  // The reserves have nothing more to give once they're open.
  claim if stage is :open | :leftovers {
    every project, application in applications {
      is_settled(:reserved(application.category), ledger, project, application)
    }
  }

  for done, at in order {
    invariant ledger.by_builder.counts(applications, ledger.limits.year)
    invariant if stage is :open | :leftovers {
      every project, application in applications {
        is_settled(:reserved(application.category), ledger, project, application)
      }
    }

    invariant if stage is :future(_) { lots_have_one_home(applications) }
    invariant if stage is :future(_) and is_final {
      are_eligible_settled(stage, ledger, applications)
    }

    invariant every earlier in order[..done] {
      if is_final or applications[earlier].category is not :general {
        is_settled(stage, ledger, earlier, applications[earlier])
      }
    }

    invariant eligible_only_gain(old applications, applications, year)
    invariant if stage is :future(percent) {
      keeps_commitment_terms(ledger.limits, percent, old applications, applications)
    }

    invariant has_had_turns(done, order, stage, old ledger.limits, old applications, applications)

    spec so_far = applications
    consider(stage, at, edit applications[at], edit ledger)
    proof only_one_gains(at, so_far, applications, year)
    proof still_builders(ledger.by_builder.builders, so_far, applications)
    proof one_more_turn(done, order, stage, ledger.limits, old applications, so_far, applications)
    proof if stage is :future(percent) {
      turn_keeps_terms(at, percent, ledger.limits, so_far, applications)
      still_keeps_terms(ledger.limits, percent, old applications, so_far, applications)
    }
  }

  prove if is_final and stage is :future(percent) {
    fills_future_share(ledger.limits, percent, old applications, applications)
  } by {
    if stage is :future(percent) {
      settled_fills_future_share(percent, ledger, old applications, applications)
    }
  }
}

// Grants each waiting phase that's ready and fits. One pass is enough, because a phase is listed
// after the one it depends on.
fn consider(stage: Stage, project: Size, edit application: Application, edit ledger: Ledger) {
  spec this_year = old ledger.limits.year
  spec builder_has = (old ledger).by_builder.homes(project, (old application).category)
  proved require is_in_order(application), project < ledger.by_builder.builders.size

  // These are `run`'s claims, for one application.
  claim ledger.has_added(
    old ledger,
    application.category,
    homes_granted(application, this_year) - homes_granted(old application, this_year),
    sewer_granted(application, this_year) - sewer_granted(old application, this_year),
  )
  claim ledger.by_builder.has_added(
    old ledger.by_builder,
    project,
    application.category,
    homes_granted(application, this_year) - homes_granted(old application, this_year),
  )
  claim if is_settled(stage, old ledger, project, old application) {
    application == old application
  }

  claim only_gains(old application, application, this_year, this_year)
  claim is_turn(
    stage,
    old ledger.limits,
    (old ledger).used(),
    builder_has,
    old application,
    application,
  )
  claim is_in_order(application)
  claim is_settled(stage, ledger, project, application)
  claim if stage is :future(_) {
    has_a_grant(old application) or application == old application
  }

  claim if reserve_of(stage) is some(served) and application.category != served {
    application == old application
  }

  claim if stage is :open | :leftovers
      and is_settled(:reserved(application.category), old ledger, project, old application) {
    application == old application or ledger.reserve_left(application.category) == 0
  }

  claim ledger.permits_used >= old ledger.permits_used
    and ledger.sewer_used >= old ledger.sewer_used
  claim every other: Year {
    other == this_year
      or (homes_granted(application, other) == homes_granted(old application, other)
        and sewer_granted(application, other) == sewer_granted(old application, other))
  }

  if stage is :future(_) and not application.has_started() { return }

  year = ledger.limits.year
  for at in 0..application.phases.size {
    invariant only_gains(old application, application, year, year)
    invariant every rest in at..application.phases.size {
      application.phases[rest] == (old application).phases[rest]
    }

    invariant ledger.has_added(
      old ledger,
      application.category,
      homes_in(application.phases[..at], year) - homes_in((old application).phases[..at], year),
      sewer_in(application.phases[..at], year) - sewer_in((old application).phases[..at], year),
    )
    invariant ledger.by_builder.has_added(
      old ledger.by_builder,
      project,
      application.category,
      ledger.permits_used - old ledger.permits_used,
    )
    invariant every done in 0..at {
      if (old application).phases[done].granted is none {
        (application.phases[done].granted is not none) == is_due(
          stage,
          old ledger.limits,
          (old ledger).used(),
          builder_has,
          old application,
          application,
          done,
        )
      }
    }

    phase = application.phases[at]
    is_candidate = phase.granted is none and is_ready(application.phases, at, year)
    if is_candidate and fits(stage, ledger, project, application.category, phase) {
      ledger.record(project, application.category, phase)
      application.phases[at].granted = year
    }
  }
}
