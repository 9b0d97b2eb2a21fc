// Shows that taking turns by rank keeps a worse project from taking a better one's room. The idea
// is that all that had been given out by the end of a project's turn is still there without its
// rivals.
import ../rounds { Application, Limits }
import ../stages { Stage }
import ../rules/builder_rules { builder_limit_allows, homes_toward_limit }
import ../rules/fairness_rules { lost_fairly, protects_better, without_rivals }
import ../rules/phase_rules { all_only_gain, is_in_order, missed_out }
import ../rules/stage_rules { is_stage, precedes_leftovers, reserve_of }
import ../rules/total_rules { is_within_capacity, unused_reserve }
import ./stage_lemmas {
  after_turn, are_stages, needs_a_reserve, stages_only_gain, turn_settles, was_ready,
}
import ./total_lemmas { has_no_more, nobody_loses, totals_grow }

// A project loses fairly if it had a turn in the first stage that gave its category anything.
proof fn loses_fairly_in(
  stage: Stage,
  limits: Limits,
  before: [Application],
  start: [Application],
  end: [Application],
  after: [Application],
  project: Int,
  at: Int,
) {
  require 0 <= project < before.size, all_only_gain(before, start, limits.year, limits.year)
  require every other in 0..before.size {
    before[other].category != before[project].category or start[other] == before[other]
  }

  require is_stage(stage, limits, start, end), all_only_gain(end, after, limits.year, limits.year)
  require is_within_capacity(limits, after), after.size == before.size, is_in_order(after[project])
  require stage is :open
    or (reserve_of(stage) == before[project].category
      and unused_reserve(before[project].category, limits, before) > 0)
  claim lost_fairly(limits, before, after, project, at)

  year = limits.year
  category = before[project].category
  undone = without_rivals(project, before, after)
  nobody_loses(start, end, year)
  nobody_loses(end, after, year)
  if missed_out(before[project], after[project], at, year) {
    phase = before[project].phases[at]
    if (stage is :open or unused_reserve(category, limits, undone) > 0)
        and builder_limit_allows(
          limits,
          category,
          homes_toward_limit(project, undone, year),
          phase,
        ) {
      was_ready(stage, limits, start, end, after, undone, project, at, phase)
      turn_settles(stage, limits, start, end, project, at)
      totals_grow(after_turn(project, start, end), undone, year, project)
    }
  }
}

proof fn loses_fairly(
  limits: Limits,
  before: [Application],
  firsts: [Application],
  lots: [Application],
  reserved: [Application],
  opened: [Application],
  after: [Application],
  project: Int,
  at: Int,
) {
  require are_stages(limits, before, firsts, lots, reserved, opened, after)
  require after.size == before.size, 0 <= project < before.size
  claim lost_fairly(limits, before, after, project, at)

  year = limits.year
  category = before[project].category
  stages_only_gain(limits, before, firsts, lots, reserved, opened, after)
  if unused_reserve(category, limits, before) == 0 {
    // With no reserve left, the category gets nothing before the open stage.
    nobody_loses(before, firsts, year)
    nobody_loses(before, lots, year)
    totals_grow(before, firsts, year, project)
    totals_grow(before, lots, year, project)
    prove every other in 0..before.size {
      if before[other].category == category { reserved[other] == before[other] }
    } by {
      needs_a_reserve(:first_lots, limits, before, firsts, other)
      needs_a_reserve(:reserved(:single_lot), limits, firsts, lots, other)
      needs_a_reserve(:reserved(:affordable), limits, lots, reserved, other)
    }

    loses_fairly_in(:open, limits, before, reserved, opened, after, project, at)
  } else if category is :single_lot {
    loses_fairly_in(:first_lots, limits, before, before, firsts, after, project, at)
  } else {
    // The single lots' two stages give nothing to an affordable project.
    prove every other in 0..before.size {
      if before[other].category == category { lots[other] == before[other] }
    } by {
      needs_a_reserve(:first_lots, limits, before, firsts, other)
      needs_a_reserve(:reserved(:single_lot), limits, firsts, lots, other)
    }

    loses_fairly_in(:reserved(:affordable), limits, before, lots, reserved, after, project, at)
  }
}

pub proof fn turns_protect_better(
  limits: Limits,
  before: [Application],
  opened: [Application],
  after: [Application],
) {
  require precedes_leftovers(limits, before, opened), is_stage(:leftovers, limits, opened, after)
  require is_within_capacity(limits, after), every application in after { is_in_order(application) }
  claim protects_better(limits, before, after)

  prove every reserved: List<Application> {
    every firsts: List<Application> {
      every lots: List<Application> {
        if are_stages(limits, before, firsts, lots, reserved, opened, after) {
          protects_better(limits, before, after)
        }
      }
    }
  } by {
    prove every project in 0..before.size {
      every at in 0..before[project].phases.size { lost_fairly(limits, before, after, project, at) }
    } by {
      loses_fairly(limits, before, firsts, lots, reserved, opened, after, project, at)
    }
  }
}

// Commitments for later years change none of that.
pub proof fn still_protects_better(
  limits: Limits,
  before: [Application],
  middle: [Application],
  after: [Application],
  last: Int,
) {
  require protects_better(limits, before, middle),
    all_only_gain(middle, after, limits.year + 1, last)
  claim protects_better(limits, before, after)

  year = limits.year
  prove every at in 0..before.size {
    has_no_more(middle[at], after[at], year) and has_no_more(after[at], middle[at], year)
  }

  prove every project in 0..before.size {
    every at in 0..before[project].phases.size { lost_fairly(limits, before, after, project, at) }
  } by {
    then = without_rivals(project, before, middle)
    now = without_rivals(project, before, after)
    prove lost_fairly(limits, before, middle, project, at)

    // The prover can find these, but only by a long search.
    prove every other in 0..before.size {
      has_no_more(then[other], now[other], year) and has_no_more(now[other], then[other], year)
    }

    totals_grow(then, now, year, project)
    totals_grow(now, then, year, project)
    prove missed_out(before[project], after[project], at, year)
      == missed_out(before[project], middle[project], at, year)
  }
}
