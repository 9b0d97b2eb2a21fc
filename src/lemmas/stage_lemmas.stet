// Steps that lead from single turns to a whole stage, and from a stage back to one project's turn.
import ../rounds { Application, Limits, Phase }
import ../stages { Stage }
import ../rules/builder_rules { builder_limit_allows, homes_toward_limit }
import ../rules/phase_rules { all_only_gain, is_in_order, may_follow }
import ../rules/stage_rules { at_turn, is_best_first, is_stage, is_turn, reserve_of, usage }
import ../rules/total_rules { homes_granted, is_within_capacity, lacks_room, unused_reserve }
import ./builder_lemmas { only_one_gains }
import ./total_lemmas { gains_add_up, has_no_more, nobody_loses, totals_grow }

// Whether the first `done` projects in the order have had their turns, and the rest are untouched.
pub spec fn has_had_turns(
  done: Int,
  order: [Size],
  stage: Stage,
  limits: Limits,
  before: [Application],
  now: [Application],
) -> Bool {
  opaque
  now.size == before.size and every place, project in order {
    project < before.size
      and if place < done {
        is_turn(
          stage,
          limits,
          usage(at_turn(project, before, now), limits.year),
          homes_toward_limit(project, at_turn(project, before, now), limits.year),
          before[project],
          now[project],
        )
      } else {
        now[project] == before[project]
      }
  }
}

pub proof fn one_more_turn(
  done: Int,
  order: [Size],
  stage: Stage,
  limits: Limits,
  before: [Application],
  middle: [Application],
  after: [Application],
) {
  require 0 <= done < order.size, is_best_first(order, before)
  require every project in 0..before.size { order.has(project) }
  require has_had_turns(done, order, stage, limits, before, middle)
  require middle.size == before.size, after.size == before.size, order[done] < before.size
  require every other in 0..before.size { other == order[done] or after[other] == middle[other] }
  require is_turn(
    stage,
    limits,
    usage(middle, limits.year),
    homes_toward_limit(order[done], middle, limits.year),
    middle[order[done]],
    after[order[done]],
  )
  claim has_had_turns(done + 1, order, stage, limits, before, after)

  prove at_turn(order[done], before, after) == middle
  prove every place in 0..done {
    at_turn(order[place], before, after) == at_turn(order[place], before, middle)
  }
}

pub spec fn after_turn(
  project: Int,
  before: [Application],
  after: [Application],
) -> List<Application> {
  require 0 <= project < before.size, after.size == before.size

  at_turn(project, before, after).with_item_at(project, after[project])
}

// A ready phase that's left waiting doesn't fit when its project's turn ends.
pub proof fn turn_settles(
  stage: Stage,
  limits: Limits,
  before: [Application],
  after: [Application],
  project: Int,
  at: Int,
) {
  require is_stage(stage, limits, before, after)
  require 0 <= project < before.size,
    after.size == before.size,
    0 <= at < after[project].phases.size
  require stage is :open or reserve_of(stage) == before[project].category
  require after[project].phases[at].granted is none,
    may_follow(after[project].phases, at, limits.year)
  claim lacks_room(limits, after_turn(project, before, after), after[project].phases[at])
    or not builder_limit_allows(
      limits,
      before[project].category,
      homes_toward_limit(project, after_turn(project, before, after), limits.year),
      after[project].phases[at],
    )
    or (stage is not :open
      and after[project].phases[at].homes
        > 2 * unused_reserve(before[project].category, limits, after_turn(project, before, after)))

  gains_add_up(before[project], after[project], limits.year, at)
  only_one_gains(
    project,
    at_turn(project, before, after),
    after_turn(project, before, after),
    limits.year,
  )
}

// A reserve's stage gives nothing to another category, or if the reserve was already empty.
pub proof fn needs_a_reserve(
  stage: Stage,
  limits: Limits,
  before: [Application],
  reserved: [Application],
  project: Int,
) {
  require is_stage(stage, limits, before, reserved), stage is :first_lots | :reserved(_)
  require 0 <= project < before.size, reserved.size == before.size
  require reserve_of(stage) != before[project].category
    or unused_reserve(before[project].category, limits, before) == 0
  claim reserved[project] == before[project]

  totals_grow(before, at_turn(project, before, reserved), limits.year, project)
  prove every at in 0..before[project].phases.size {
    reserved[project].phases[at] == before[project].phases[at]
  } by {
    gains_add_up(before[project], reserved[project], limits.year, at)
  }
}

// Whether a round passes from `start` to `end` in a stage that serves this project, and `view` has
// the project's own result and all that had been given out by the end of its turn.
pub spec fn shows_turn(
  stage: Stage,
  limits: Limits,
  start: [Application],
  end: [Application],
  after: [Application],
  view: [Application],
  project: Int,
) -> Bool {
  0 <= project < start.size
    and (stage is :open or reserve_of(stage) == start[project].category)
    and is_stage(stage, limits, start, end)
    and all_only_gain(start, end, limits.year, limits.year)
    and all_only_gain(end, after, limits.year, limits.year)
    and view.size == start.size
    and view[project] == after[project]
    and every other in 0..start.size {
      has_no_more(after_turn(project, start, end)[other], view[other], limits.year)
    }
}

// If a project hasn't used up its reserve or its builder's limit, the later stages gave it nothing.
// So a phase that's ready in the end was ready for this stage.
pub proof fn was_ready(
  stage: Stage,
  limits: Limits,
  start: [Application],
  end: [Application],
  after: [Application],
  view: [Application],
  project: Int,
  at: Int,
  missed: Phase,
) {
  decreases at
  require shows_turn(stage, limits, start, end, after, view, project)
  require 0 <= at < start[project].phases.size, is_within_capacity(limits, after)
  require is_in_order(after[project]), may_follow(after[project].phases, at, limits.year)
  require stage is :open or unused_reserve(start[project].category, limits, view) > 0
  require builder_limit_allows(
    limits,
    start[project].category,
    homes_toward_limit(project, view, limits.year),
    missed,
  )
  claim may_follow(end[project].phases, at, limits.year)

  year = limits.year
  if not may_follow(end[project].phases, at, year) {
    needed = (start[project].phases[at].after else at) - 1
    was_ready(stage, limits, start, end, after, view, project, needed, missed)
    turn_settles(stage, limits, start, end, project, needed)
    nobody_loses(start, end, year)
    nobody_loses(end, after, year)
    gains_add_up(end[project], after[project], year, needed)
    gains_add_up(end[project], after[project], year, needed + 1)

    // A later stage granted the phase that's needed, so the year had room for it. It was therefore
    // too large for its reserve or its builder's limit, and has used that up.
    prove homes_granted(after[project], year)
      >= homes_granted(end[project], year) + start[project].phases[needed].homes
    totals_grow(after_turn(project, start, end), after, year, project)
    totals_grow(after_turn(project, start, end), view, year, project)
  }
}

// Whether these are the applications before this year's stages, and after each.
pub spec fn are_stages(
  limits: Limits,
  before: [Application],
  firsts: [Application],
  lots: [Application],
  reserved: [Application],
  opened: [Application],
  after: [Application],
) -> Bool {
  is_stage(:first_lots, limits, before, firsts)
    and is_stage(:reserved(:single_lot), limits, firsts, lots)
    and is_stage(:reserved(:affordable), limits, lots, reserved)
    and is_stage(:open, limits, reserved, opened)
    and is_stage(:leftovers, limits, opened, after)
    and is_within_capacity(limits, after)
    and every application in after { is_in_order(application) }
}

// What a round has at any stage, it keeps.
pub proof fn stages_only_gain(
  limits: Limits,
  before: [Application],
  firsts: [Application],
  lots: [Application],
  reserved: [Application],
  opened: [Application],
  after: [Application],
) {
  spec year = limits.year

  require are_stages(limits, before, firsts, lots, reserved, opened, after)

  claim all_only_gain(before, firsts, year, year) and all_only_gain(firsts, lots, year, year)
  claim all_only_gain(lots, reserved, year, year) and all_only_gain(reserved, opened, year, year)
  claim all_only_gain(opened, after, year, year)
  claim all_only_gain(before, lots, year, year) and all_only_gain(before, reserved, year, year)
  claim all_only_gain(reserved, after, year, year) and all_only_gain(firsts, after, year, year)
  claim all_only_gain(before, after, year, year)
}
