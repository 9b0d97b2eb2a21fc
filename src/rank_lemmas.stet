// Shows that taking turns by rank keeps a worse project from taking a better one's room. The idea
// is that all that had been given out by the end of a project's turn is still there without its
// rivals.
import ./rounds { Application, Category, Limits, Year }
import ./rules {
  all_only_gain, homes_for, homes_granted, homes_in, is_in_order, is_within, may_follow, missed_out,
  only_gains, sewer_granted, sewer_in, total_homes, total_sewer, unused_reserve,
}
import ./stage_rules { at_turn, is_stage, lacks_room, lost_fairly, protects_better, without_rivals }
import ./stages { Stage }

spec fn has_no_more(less: Application, more: Application, year: Year) -> Bool {
  less.category == more.category
    and homes_granted(less, year) <= homes_granted(more, year)
    and sewer_granted(less, year) <= sewer_granted(more, year)
}

spec fn after_turn(project: Int, before: [Application], after: [Application]) -> List<Application> {
  require 0 <= project < before.size, after.size == before.size

  at_turn(project, before, after).with_item_at(project, after[project])
}

// A project's first phases gain no more than all of them do.
proof fn gains_add_up(before: Application, after: Application, year: Year, count: Int) {
  require only_gains(before, after, year, year), 0 <= count <= before.phases.size
  claim 0
    <= homes_in(after.phases[..count], year) - homes_in(before.phases[..count], year)
    <= homes_granted(after, year) - homes_granted(before, year)
  claim 0
    <= sewer_in(after.phases[..count], year) - sewer_in(before.phases[..count], year)
    <= sewer_granted(after, year) - sewer_granted(before, year)
}

proof fn nobody_loses(before: [Application], after: [Application], year: Year) {
  require all_only_gain(before, after, year, year)
  claim every at in 0..before.size { has_no_more(before[at], after[at], year) }
}

// If nobody has less, the totals grow by at least what one project gains.
proof fn totals_grow(less: [Application], more: [Application], year: Year, project: Int) {
  require 0 <= project < less.size, more.size == less.size
  require every at in 0..less.size { has_no_more(less[at], more[at], year) }
  claim total_homes(more, year) - total_homes(less, year)
    >= homes_granted(more[project], year) - homes_granted(less[project], year)
  claim total_sewer(more, year) - total_sewer(less, year)
    >= sewer_granted(more[project], year) - sewer_granted(less[project], year)
  claim homes_for(less[project].category, more, year)
      - homes_for(less[project].category, less, year)
    >= homes_granted(more[project], year) - homes_granted(less[project], year)
}

// A ready phase that's left waiting doesn't fit when its project's turn ends.
proof fn turn_settles(
  stage: Stage,
  limits: Limits,
  before: [Application],
  after: [Application],
  project: Int,
  at: Int,
) {
  require is_stage(stage, limits, before, after)
  require 0 <= project < before.size,
    after.size == before.size,
    0 <= at < after[project].phases.size
  require stage is :open or stage == :reserved(before[project].category)
  require after[project].phases[at].granted is none,
    may_follow(after[project].phases, at, limits.year)
  claim lacks_room(limits, after_turn(project, before, after), after[project].phases[at])
    or (stage is :reserved(_)
      and after[project].phases[at].homes
        > 2 * unused_reserve(before[project].category, limits, after_turn(project, before, after)))

  gains_add_up(before[project], after[project], limits.year, at)
}

// A reserve's stage gives nothing to another category, or if the reserve was already empty.
proof fn needs_a_reserve(
  served: Category,
  limits: Limits,
  before: [Application],
  reserved: [Application],
  project: Int,
) {
  require is_stage(:reserved(served), limits, before, reserved)
  require 0 <= project < before.size, reserved.size == before.size
  require before[project].category != served or unused_reserve(served, limits, before) == 0
  claim reserved[project] == before[project]

  totals_grow(before, at_turn(project, before, reserved), limits.year, project)
  prove every at in 0..before[project].phases.size {
    reserved[project].phases[at] == before[project].phases[at]
  } by {
    gains_add_up(before[project], reserved[project], limits.year, at)
  }
}

// Whether a round passes from `start` to `end` in the stage for this category's reserve, and has
// given the category nothing before that.
spec fn is_own_stage(
  category: Category,
  limits: Limits,
  before: [Application],
  start: [Application],
  end: [Application],
  after: [Application],
) -> Bool {
  all_only_gain(before, start, limits.year, limits.year)
    and is_stage(:reserved(category), limits, start, end)
    and all_only_gain(start, end, limits.year, limits.year)
    and all_only_gain(end, after, limits.year, limits.year)
    and every other in 0..before.size {
      before[other].category != category or start[other] == before[other]
    }
}

// If a project's reserve isn't used up without its rivals, the open stage gave it nothing. So a
// phase that's ready in the end was ready for the reserve's stage.
proof fn was_ready(
  limits: Limits,
  before: [Application],
  start: [Application],
  end: [Application],
  after: [Application],
  project: Int,
  at: Int,
) {
  decreases at
  require 0 <= project < before.size, 0 <= at < before[project].phases.size
  require is_own_stage(before[project].category, limits, before, start, end, after)
  require is_within(limits, after)
  require is_in_order(after[project]), may_follow(after[project].phases, at, limits.year)
  require unused_reserve(before[project].category, limits, without_rivals(project, before, after))
    > 0
  claim may_follow(end[project].phases, at, limits.year)

  year = limits.year
  if not may_follow(end[project].phases, at, year) {
    needed = (before[project].phases[at].after else at) - 1
    was_ready(limits, before, start, end, after, project, needed)
    turn_settles(:reserved(before[project].category), limits, start, end, project, needed)
    nobody_loses(start, end, year)
    nobody_loses(end, after, year)
    gains_add_up(end[project], after[project], year, needed)
    gains_add_up(end[project], after[project], year, needed + 1)

    // The open stage granted the phase that's needed, so the year had room for it. It was therefore
    // larger than its reserve, and has used that up.
    prove homes_granted(after[project], year)
      >= homes_granted(end[project], year) + before[project].phases[needed].homes
    totals_grow(after_turn(project, start, end), after, year, project)
    totals_grow(
      after_turn(project, start, end),
      without_rivals(project, before, after),
      year,
      project,
    )
  }
}

proof fn loses_fairly_with_reserve(
  limits: Limits,
  before: [Application],
  start: [Application],
  end: [Application],
  after: [Application],
  project: Int,
  at: Int,
) {
  require 0 <= project < before.size
  require is_own_stage(before[project].category, limits, before, start, end, after)
  require is_within(limits, after), is_in_order(after[project])
  require unused_reserve(before[project].category, limits, before) > 0
  claim lost_fairly(limits, before, after, project, at)

  year = limits.year
  category = before[project].category
  undone = without_rivals(project, before, after)
  nobody_loses(start, end, year)
  nobody_loses(end, after, year)
  if missed_out(before[project], after[project], at, year)
      and unused_reserve(category, limits, undone) > 0 {
    was_ready(limits, before, start, end, after, project, at)
    turn_settles(:reserved(category), limits, start, end, project, at)
    totals_grow(after_turn(project, start, end), undone, year, project)
  }
}

proof fn loses_fairly(
  limits: Limits,
  before: [Application],
  lots: [Application],
  reserved: [Application],
  after: [Application],
  project: Int,
  at: Int,
) {
  require is_stage(:reserved(:single_lot), limits, before, lots)
  require is_stage(:reserved(:affordable), limits, lots, reserved)
  require is_stage(:open, limits, reserved, after)
  require after.size == before.size, 0 <= project < before.size
  require is_within(limits, after), is_in_order(after[project])
  claim lost_fairly(limits, before, after, project, at)

  year = limits.year
  category = before[project].category
  nobody_loses(before, lots, year)
  nobody_loses(lots, reserved, year)
  nobody_loses(reserved, after, year)
  if unused_reserve(category, limits, before) == 0 {
    totals_grow(before, lots, year, project)
    prove every other in 0..before.size {
      if before[other].category == category { reserved[other] == before[other] }
    } by {
      needs_a_reserve(:single_lot, limits, before, lots, other)
      needs_a_reserve(:affordable, limits, lots, reserved, other)
    }

    if missed_out(before[project], after[project], at, year) {
      turn_settles(:open, limits, reserved, after, project, at)
      undone = without_rivals(project, before, after)
      totals_grow(after_turn(project, reserved, after), undone, year, project)
    }
  } else if category is :single_lot {
    loses_fairly_with_reserve(limits, before, before, lots, after, project, at)
  } else {
    prove every other in 0..before.size {
      if before[other].category == category { lots[other] == before[other] }
    } by {
      needs_a_reserve(:single_lot, limits, before, lots, other)
    }

    loses_fairly_with_reserve(limits, before, lots, reserved, after, project, at)
  }
}

pub proof fn turns_protect_better(
  limits: Limits,
  before: [Application],
  lots: [Application],
  reserved: [Application],
  after: [Application],
) {
  require is_stage(:reserved(:single_lot), limits, before, lots)
  require is_stage(:reserved(:affordable), limits, lots, reserved)
  require is_stage(:open, limits, reserved, after)
  require is_within(limits, after), every application in after { is_in_order(application) }
  claim protects_better(limits, before, after)

  prove every project in 0..before.size {
    every at in 0..before[project].phases.size { lost_fairly(limits, before, after, project, at) }
  } by {
    loses_fairly(limits, before, lots, reserved, after, project, at)
  }
}

// Commitments for later years change none of that.
pub proof fn still_protects_better(
  limits: Limits,
  before: [Application],
  middle: [Application],
  after: [Application],
  last: Int,
) {
  require protects_better(limits, before, middle),
    all_only_gain(middle, after, limits.year + 1, last)
  claim protects_better(limits, before, after)

  year = limits.year
  prove every at in 0..before.size {
    has_no_more(middle[at], after[at], year) and has_no_more(after[at], middle[at], year)
  }

  prove every project in 0..before.size {
    every at in 0..before[project].phases.size { lost_fairly(limits, before, after, project, at) }
  } by {
    prove rules.same_totals(
      without_rivals(project, before, middle),
      without_rivals(project, before, after),
      year,
    )
    prove lost_fairly(limits, before, middle, project, at)
  }
}
