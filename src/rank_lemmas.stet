// Shows that taking turns by rank keeps a worse project from taking a better one's room. The idea
// is that all that had been given out by the end of a project's turn is still there without its
// rivals.
import ./builder_lemmas { builder_gains, only_one_gains }
import ./builder_rules { builder_limit_allows, homes_toward_limit }
import ./fairness_rules { lost_fairly, protects_better, without_rivals }
import ./phase_rules { all_only_gain, is_in_order, may_follow, missed_out, only_gains }
import ./rounds { Application, Limits, Phase, Year }
import ./stage_rules { at_turn, is_stage, precedes_leftovers, reserve_of }
import ./stages { Stage }
import ./total_rules {
  homes_for, homes_granted, homes_in, is_within_capacity, lacks_room, sewer_granted, sewer_in,
  total_homes, total_sewer, unused_reserve,
}

pub spec fn has_no_more(less: Application, more: Application, year: Year) -> Bool {
  less.category == more.category
    and less.builder == more.builder
    and homes_granted(less, year) <= homes_granted(more, year)
    and sewer_granted(less, year) <= sewer_granted(more, year)
}

pub spec fn after_turn(
  project: Int,
  before: [Application],
  after: [Application],
) -> List<Application> {
  require 0 <= project < before.size, after.size == before.size

  at_turn(project, before, after).with_item_at(project, after[project])
}

// A project's first phases gain no more than all of them do.
proof fn gains_add_up(before: Application, after: Application, year: Year, count: Int) {
  require only_gains(before, after, year, year), 0 <= count <= before.phases.size
  claim 0
    <= homes_in(after.phases[..count], year) - homes_in(before.phases[..count], year)
    <= homes_granted(after, year) - homes_granted(before, year)
  claim 0
    <= sewer_in(after.phases[..count], year) - sewer_in(before.phases[..count], year)
    <= sewer_granted(after, year) - sewer_granted(before, year)
}

pub proof fn nobody_loses(before: [Application], after: [Application], year: Year) {
  require all_only_gain(before, after, year, year)
  claim every at in 0..before.size { has_no_more(before[at], after[at], year) }
}

// If nobody has less, the totals grow by at least what one project gains.
pub proof fn totals_grow(less: [Application], more: [Application], year: Year, project: Int) {
  require 0 <= project < less.size, more.size == less.size
  require every at in 0..less.size { has_no_more(less[at], more[at], year) }
  claim total_homes(more, year) - total_homes(less, year)
    >= homes_granted(more[project], year) - homes_granted(less[project], year)
  claim total_sewer(more, year) - total_sewer(less, year)
    >= sewer_granted(more[project], year) - sewer_granted(less[project], year)
  claim homes_for(less[project].category, more, year)
      - homes_for(less[project].category, less, year)
    >= homes_granted(more[project], year) - homes_granted(less[project], year)
  claim homes_toward_limit(project, more, year) - homes_toward_limit(project, less, year)
    >= homes_granted(more[project], year) - homes_granted(less[project], year)

  builder_gains(project, project, less[project].category, less, more, year)
}

// A ready phase that's left waiting doesn't fit when its project's turn ends.
pub proof fn turn_settles(
  stage: Stage,
  limits: Limits,
  before: [Application],
  after: [Application],
  project: Int,
  at: Int,
) {
  require is_stage(stage, limits, before, after)
  require 0 <= project < before.size,
    after.size == before.size,
    0 <= at < after[project].phases.size
  require stage is :open or reserve_of(stage) == before[project].category
  require after[project].phases[at].granted is none,
    may_follow(after[project].phases, at, limits.year)
  claim lacks_room(limits, after_turn(project, before, after), after[project].phases[at])
    or not builder_limit_allows(
      limits,
      before[project].category,
      homes_toward_limit(project, after_turn(project, before, after), limits.year),
      after[project].phases[at],
    )
    or (stage is not :open
      and after[project].phases[at].homes
        > 2 * unused_reserve(before[project].category, limits, after_turn(project, before, after)))

  gains_add_up(before[project], after[project], limits.year, at)
  only_one_gains(
    project,
    at_turn(project, before, after),
    after_turn(project, before, after),
    limits.year,
  )
}

// A reserve's stage gives nothing to another category, or if the reserve was already empty.
pub proof fn needs_a_reserve(
  stage: Stage,
  limits: Limits,
  before: [Application],
  reserved: [Application],
  project: Int,
) {
  require is_stage(stage, limits, before, reserved), stage is :first_lots | :reserved(_)
  require 0 <= project < before.size, reserved.size == before.size
  require reserve_of(stage) != before[project].category
    or unused_reserve(before[project].category, limits, before) == 0
  claim reserved[project] == before[project]

  totals_grow(before, at_turn(project, before, reserved), limits.year, project)
  prove every at in 0..before[project].phases.size {
    reserved[project].phases[at] == before[project].phases[at]
  } by {
    gains_add_up(before[project], reserved[project], limits.year, at)
  }
}

// Whether a round passes from `start` to `end` in a stage that serves this project, and `view` has
// the project's own result and all that had been given out by the end of its turn.
pub spec fn shows_turn(
  stage: Stage,
  limits: Limits,
  start: [Application],
  end: [Application],
  after: [Application],
  view: [Application],
  project: Int,
) -> Bool {
  0 <= project < start.size
    and (stage is :open or reserve_of(stage) == start[project].category)
    and is_stage(stage, limits, start, end)
    and all_only_gain(start, end, limits.year, limits.year)
    and all_only_gain(end, after, limits.year, limits.year)
    and view.size == start.size
    and view[project] == after[project]
    and every other in 0..start.size {
      has_no_more(after_turn(project, start, end)[other], view[other], limits.year)
    }
}

// If a project hasn't used up its reserve or its builder's limit, the later stages gave it nothing.
// So a phase that's ready in the end was ready for this stage.
pub proof fn was_ready(
  stage: Stage,
  limits: Limits,
  start: [Application],
  end: [Application],
  after: [Application],
  view: [Application],
  project: Int,
  at: Int,
  missed: Phase,
) {
  decreases at
  require shows_turn(stage, limits, start, end, after, view, project)
  require 0 <= at < start[project].phases.size, is_within_capacity(limits, after)
  require is_in_order(after[project]), may_follow(after[project].phases, at, limits.year)
  require stage is :open or unused_reserve(start[project].category, limits, view) > 0
  require builder_limit_allows(
    limits,
    start[project].category,
    homes_toward_limit(project, view, limits.year),
    missed,
  )
  claim may_follow(end[project].phases, at, limits.year)

  year = limits.year
  if not may_follow(end[project].phases, at, year) {
    needed = (start[project].phases[at].after else at) - 1
    was_ready(stage, limits, start, end, after, view, project, needed, missed)
    turn_settles(stage, limits, start, end, project, needed)
    nobody_loses(start, end, year)
    nobody_loses(end, after, year)
    gains_add_up(end[project], after[project], year, needed)
    gains_add_up(end[project], after[project], year, needed + 1)

    // A later stage granted the phase that's needed, so the year had room for it. It was therefore
    // too large for its reserve or its builder's limit, and has used that up.
    prove homes_granted(after[project], year)
      >= homes_granted(end[project], year) + start[project].phases[needed].homes
    totals_grow(after_turn(project, start, end), after, year, project)
    totals_grow(after_turn(project, start, end), view, year, project)
  }
}

// A project loses fairly if it had a turn in the first stage that gave its category anything.
proof fn loses_fairly_in(
  stage: Stage,
  limits: Limits,
  before: [Application],
  start: [Application],
  end: [Application],
  after: [Application],
  project: Int,
  at: Int,
) {
  require 0 <= project < before.size, all_only_gain(before, start, limits.year, limits.year)
  require every other in 0..before.size {
    before[other].category != before[project].category or start[other] == before[other]
  }

  require is_stage(stage, limits, start, end), all_only_gain(end, after, limits.year, limits.year)
  require is_within_capacity(limits, after), after.size == before.size, is_in_order(after[project])
  require stage is :open
    or (reserve_of(stage) == before[project].category
      and unused_reserve(before[project].category, limits, before) > 0)
  claim lost_fairly(limits, before, after, project, at)

  year = limits.year
  category = before[project].category
  undone = without_rivals(project, before, after)
  nobody_loses(start, end, year)
  nobody_loses(end, after, year)
  if missed_out(before[project], after[project], at, year) {
    phase = before[project].phases[at]
    if (stage is :open or unused_reserve(category, limits, undone) > 0)
        and builder_limit_allows(
          limits,
          category,
          homes_toward_limit(project, undone, year),
          phase,
        ) {
      was_ready(stage, limits, start, end, after, undone, project, at, phase)
      turn_settles(stage, limits, start, end, project, at)
      totals_grow(after_turn(project, start, end), undone, year, project)
    }
  }
}

// Whether these are the applications before this year's stages, and after each.
pub spec fn are_stages(
  limits: Limits,
  before: [Application],
  firsts: [Application],
  lots: [Application],
  reserved: [Application],
  opened: [Application],
  after: [Application],
) -> Bool {
  is_stage(:first_lots, limits, before, firsts)
    and is_stage(:reserved(:single_lot), limits, firsts, lots)
    and is_stage(:reserved(:affordable), limits, lots, reserved)
    and is_stage(:open, limits, reserved, opened)
    and is_stage(:leftovers, limits, opened, after)
    and is_within_capacity(limits, after)
    and every application in after { is_in_order(application) }
}

// What a round has at any stage, it keeps.
pub proof fn stages_only_gain(
  limits: Limits,
  before: [Application],
  firsts: [Application],
  lots: [Application],
  reserved: [Application],
  opened: [Application],
  after: [Application],
) {
  spec year = limits.year

  require are_stages(limits, before, firsts, lots, reserved, opened, after)

  claim all_only_gain(before, firsts, year, year) and all_only_gain(firsts, lots, year, year)
  claim all_only_gain(lots, reserved, year, year) and all_only_gain(reserved, opened, year, year)
  claim all_only_gain(opened, after, year, year)
  claim all_only_gain(before, lots, year, year) and all_only_gain(before, reserved, year, year)
  claim all_only_gain(reserved, after, year, year) and all_only_gain(firsts, after, year, year)
  claim all_only_gain(before, after, year, year)
}

proof fn loses_fairly(
  limits: Limits,
  before: [Application],
  firsts: [Application],
  lots: [Application],
  reserved: [Application],
  opened: [Application],
  after: [Application],
  project: Int,
  at: Int,
) {
  require are_stages(limits, before, firsts, lots, reserved, opened, after)
  require after.size == before.size, 0 <= project < before.size
  claim lost_fairly(limits, before, after, project, at)

  year = limits.year
  category = before[project].category
  stages_only_gain(limits, before, firsts, lots, reserved, opened, after)
  if unused_reserve(category, limits, before) == 0 {
    // With no reserve left, the category gets nothing before the open stage.
    nobody_loses(before, firsts, year)
    nobody_loses(before, lots, year)
    totals_grow(before, firsts, year, project)
    totals_grow(before, lots, year, project)
    prove every other in 0..before.size {
      if before[other].category == category { reserved[other] == before[other] }
    } by {
      needs_a_reserve(:first_lots, limits, before, firsts, other)
      needs_a_reserve(:reserved(:single_lot), limits, firsts, lots, other)
      needs_a_reserve(:reserved(:affordable), limits, lots, reserved, other)
    }

    loses_fairly_in(:open, limits, before, reserved, opened, after, project, at)
  } else if category is :single_lot {
    loses_fairly_in(:first_lots, limits, before, before, firsts, after, project, at)
  } else {
    // The single lots' two stages give nothing to an affordable project.
    prove every other in 0..before.size {
      if before[other].category == category { lots[other] == before[other] }
    } by {
      needs_a_reserve(:first_lots, limits, before, firsts, other)
      needs_a_reserve(:reserved(:single_lot), limits, firsts, lots, other)
    }

    loses_fairly_in(:reserved(:affordable), limits, before, lots, reserved, after, project, at)
  }
}

pub proof fn turns_protect_better(
  limits: Limits,
  before: [Application],
  opened: [Application],
  after: [Application],
) {
  require precedes_leftovers(limits, before, opened), is_stage(:leftovers, limits, opened, after)
  require is_within_capacity(limits, after), every application in after { is_in_order(application) }
  claim protects_better(limits, before, after)

  prove every reserved: List<Application> {
    every firsts: List<Application> {
      every lots: List<Application> {
        if are_stages(limits, before, firsts, lots, reserved, opened, after) {
          protects_better(limits, before, after)
        }
      }
    }
  } by {
    stages_only_gain(limits, before, firsts, lots, reserved, opened, after)
    prove every project in 0..before.size {
      every at in 0..before[project].phases.size { lost_fairly(limits, before, after, project, at) }
    } by {
      loses_fairly(limits, before, firsts, lots, reserved, opened, after, project, at)
    }
  }
}

// Commitments for later years change none of that.
pub proof fn still_protects_better(
  limits: Limits,
  before: [Application],
  middle: [Application],
  after: [Application],
  last: Int,
) {
  require protects_better(limits, before, middle),
    all_only_gain(middle, after, limits.year + 1, last)
  claim protects_better(limits, before, after)

  year = limits.year
  prove every at in 0..before.size {
    has_no_more(middle[at], after[at], year) and has_no_more(after[at], middle[at], year)
  }

  prove every project in 0..before.size {
    every at in 0..before[project].phases.size { lost_fairly(limits, before, after, project, at) }
  } by {
    then = without_rivals(project, before, middle)
    now = without_rivals(project, before, after)
    prove lost_fairly(limits, before, middle, project, at)

    // The prover can find these, but only by a long search.
    prove every other in 0..before.size {
      has_no_more(then[other], now[other], year) and has_no_more(now[other], then[other], year)
    }

    totals_grow(then, now, year, project)
    totals_grow(now, then, year, project)
    prove missed_out(before[project], after[project], at, year)
      == missed_out(before[project], middle[project], at, year)
  }
}
