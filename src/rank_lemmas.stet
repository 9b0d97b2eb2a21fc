// Shows that taking turns by rank keeps a worse project from taking a better one's room. The idea
// is that all that had been given out by the end of a project's turn is still there without its
// rivals.
import ./rounds { Application, Category, Limits, Year }
import ./rules {
  all_only_gain, homes_for, homes_granted, homes_in, is_in_order, is_within, may_follow, missed_out,
  only_gains, sewer_granted, sewer_in, total_homes, total_sewer, unused_reserve,
}
import ./stage_rules { at_turn, is_stage, lacks_room, lost_fairly, protects_better, without_rivals }
import ./stages { Stage }

spec fn has_no_more(less: Application, more: Application, year: Year) -> Bool {
  less.category == more.category
    and homes_granted(less, year) <= homes_granted(more, year)
    and sewer_granted(less, year) <= sewer_granted(more, year)
}

spec fn after_turn(project: Int, before: [Application], after: [Application]) -> List<Application> {
  require 0 <= project < before.size, after.size == before.size

  at_turn(project, before, after).with_item_at(project, after[project])
}

// A project's first phases gain no more than all of them do.
proof fn gains_add_up(before: Application, after: Application, year: Year, count: Int) {
  require only_gains(before, after, year, year), 0 <= count <= before.phases.size
  claim 0
    <= homes_in(after.phases[..count], year) - homes_in(before.phases[..count], year)
    <= homes_granted(after, year) - homes_granted(before, year)
  claim 0
    <= sewer_in(after.phases[..count], year) - sewer_in(before.phases[..count], year)
    <= sewer_granted(after, year) - sewer_granted(before, year)
}

proof fn nobody_loses(before: [Application], after: [Application], year: Year) {
  require all_only_gain(before, after, year, year)
  claim every at in 0..before.size { has_no_more(before[at], after[at], year) }
}

// If nobody has less, the totals grow by at least what one project gains.
proof fn totals_grow(less: [Application], more: [Application], year: Year, project: Int) {
  require 0 <= project < less.size, more.size == less.size
  require every at in 0..less.size { has_no_more(less[at], more[at], year) }
  claim total_homes(more, year) - total_homes(less, year)
    >= homes_granted(more[project], year) - homes_granted(less[project], year)
  claim total_sewer(more, year) - total_sewer(less, year)
    >= sewer_granted(more[project], year) - sewer_granted(less[project], year)
  claim homes_for(less[project].category, more, year)
      - homes_for(less[project].category, less, year)
    >= homes_granted(more[project], year) - homes_granted(less[project], year)
}

// A ready phase that's left waiting doesn't fit when its project's turn ends.
proof fn turn_settles(
  stage: Stage,
  limits: Limits,
  before: [Application],
  after: [Application],
  project: Int,
  at: Int,
) {
  require stage is not :future(_), is_stage(stage, limits, before, after)
  require 0 <= project < before.size,
    after.size == before.size,
    0 <= at < after[project].phases.size
  require after[project].phases[at].granted is none,
    may_follow(after[project].phases, at, limits.year)
  claim lacks_room(limits, after_turn(project, before, after), after[project].phases[at])
    or (stage is :reserved
      and after[project].phases[at].homes
        > unused_reserve(before[project].category, limits, after_turn(project, before, after)))

  gains_add_up(before[project], after[project], limits.year, at)
}

// The reserves' stage gives nothing to a project whose reserve was already empty.
proof fn needs_a_reserve(
  limits: Limits,
  before: [Application],
  reserved: [Application],
  project: Int,
) {
  require is_stage(:reserved, limits, before, reserved)
  require 0 <= project < before.size, reserved.size == before.size
  require unused_reserve(before[project].category, limits, before) == 0
  claim reserved[project] == before[project]

  totals_grow(before, at_turn(project, before, reserved), limits.year, project)
  prove every at in 0..before[project].phases.size {
    reserved[project].phases[at] == before[project].phases[at]
  } by {
    gains_add_up(before[project], reserved[project], limits.year, at)
  }
}

// If a project's reserve isn't used up without its rivals, the open stage gave it nothing. So a
// phase that's ready in the end was ready for the reserves' stage.
proof fn was_ready(
  limits: Limits,
  before: [Application],
  reserved: [Application],
  after: [Application],
  project: Int,
  at: Int,
) {
  decreases at
  require is_stage(:reserved, limits, before, reserved)
  require all_only_gain(before, reserved, limits.year, limits.year)
  require all_only_gain(reserved, after, limits.year, limits.year), is_within(limits, after)
  require 0 <= project < before.size, 0 <= at < before[project].phases.size
  require is_in_order(after[project]), may_follow(after[project].phases, at, limits.year)
  require unused_reserve(before[project].category, limits, without_rivals(project, before, after))
    > 0
  claim may_follow(reserved[project].phases, at, limits.year)

  year = limits.year
  if not may_follow(reserved[project].phases, at, year) {
    needed = (before[project].phases[at].after else at) - 1
    was_ready(limits, before, reserved, after, project, needed)
    turn_settles(:reserved, limits, before, reserved, project, needed)
    nobody_loses(before, reserved, year)
    nobody_loses(reserved, after, year)
    gains_add_up(reserved[project], after[project], year, needed)
    gains_add_up(reserved[project], after[project], year, needed + 1)

    // The open stage granted the phase that's needed, so the year had room for it. It was therefore
    // larger than its reserve, and has used that up.
    prove homes_granted(after[project], year)
      >= homes_granted(reserved[project], year) + before[project].phases[needed].homes
    totals_grow(after_turn(project, before, reserved), after, year, project)
    totals_grow(
      after_turn(project, before, reserved),
      without_rivals(project, before, after),
      year,
      project,
    )
  }
}

proof fn loses_fairly(
  limits: Limits,
  before: [Application],
  reserved: [Application],
  after: [Application],
  project: Int,
  at: Int,
) {
  require is_stage(:reserved, limits, before, reserved), is_stage(:open, limits, reserved, after)
  require after.size == before.size, 0 <= project < before.size
  require is_within(limits, after), is_in_order(after[project])
  claim lost_fairly(limits, before, after, project, at)

  year = limits.year
  category = before[project].category
  undone = without_rivals(project, before, after)
  nobody_loses(before, reserved, year)
  nobody_loses(reserved, after, year)
  if missed_out(before[project], after[project], at, year) {
    if unused_reserve(category, limits, before) == 0 {
      prove every other in 0..before.size {
        if before[other].category == category { reserved[other] == before[other] }
      } by {
        needs_a_reserve(limits, before, reserved, other)
      }

      turn_settles(:open, limits, reserved, after, project, at)
      totals_grow(after_turn(project, reserved, after), undone, year, project)
    } else if unused_reserve(category, limits, undone) > 0 {
      was_ready(limits, before, reserved, after, project, at)
      turn_settles(:reserved, limits, before, reserved, project, at)
      totals_grow(after_turn(project, before, reserved), undone, year, project)
    }
  }
}

pub proof fn turns_protect_better(
  limits: Limits,
  before: [Application],
  reserved: [Application],
  after: [Application],
) {
  require is_stage(:reserved, limits, before, reserved), is_stage(:open, limits, reserved, after)
  require is_within(limits, after), every application in after { is_in_order(application) }
  claim protects_better(limits, before, after)

  prove every project in 0..before.size {
    every at in 0..before[project].phases.size { lost_fairly(limits, before, after, project, at) }
  } by {
    loses_fairly(limits, before, reserved, after, project, at)
  }
}

// Commitments for later years change none of that.
pub proof fn still_protects_better(
  limits: Limits,
  before: [Application],
  middle: [Application],
  after: [Application],
  last: Int,
) {
  require protects_better(limits, before, middle),
    all_only_gain(middle, after, limits.year + 1, last)
  claim protects_better(limits, before, after)

  year = limits.year
  prove every at in 0..before.size {
    has_no_more(middle[at], after[at], year) and has_no_more(after[at], middle[at], year)
  }

  prove every project in 0..before.size {
    every at in 0..before[project].phases.size { lost_fairly(limits, before, after, project, at) }
  } by {
    prove rules.same_totals(
      without_rivals(project, before, middle),
      without_rivals(project, before, after),
      year,
    )
    prove lost_fairly(limits, before, middle, project, at)
  }
}
