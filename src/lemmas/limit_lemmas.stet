// Shows that commitments keep every builder within its limit, first for one turn and then for many.
import ../rounds { Application, Limits, Percent }
import ../rules/builder_rules { builder_homes, homes_toward_limit, same_builder }
import ../rules/commitment_rules { has_phase_of, keeps_builder_limit, keeps_limit_of }
import ../rules/phase_rules { all_only_gain, only_gains }
import ../rules/stage_rules { Usage, is_turn }
import ../rules/total_rules { homes_in }
import ./builder_lemmas { builder_gains, only_one_gains, same_builder_same_homes, same_homes }
import ./total_lemmas { nobody_loses }

// What a turn gives to a project's first `count` phases is nothing, within the limit, or one phase.
proof fn phases_keep_limit(
  count: Int,
  percent: Percent,
  limits: Limits,
  used: Usage,
  builder_has: Int,
  before: Application,
  after: Application,
) {
  decreases count
  require only_gains(before, after, limits.year, limits.year), 0 <= count <= before.phases.size
  require is_turn(:future(percent), limits, used, builder_has, before, after)
  require before.category is :general, builder_has >= 0

  spec gain =
    homes_in(after.phases[..count], limits.year) - homes_in(before.phases[..count], limits.year)
  claim gain >= 0
  claim if gain > 0 and limits.builder_limit is some(limit) and builder_has + gain > limit {
    builder_has == 0
      and any phase in after.phases { phase.granted == limits.year and phase.homes == gain }
  }

  if count > 0 {
    phases_keep_limit(count - 1, percent, limits, used, builder_has, before, after)
  }
}

pub proof fn turn_keeps_limit(
  project: Int,
  percent: Percent,
  limits: Limits,
  used: Usage,
  before: [Application],
  after: [Application],
) {
  require 0 <= project < before.size, after.size == before.size
  require every other in 0..before.size { other == project or after[other] == before[other] }
  require only_gains(before[project], after[project], limits.year, limits.year)
  require is_turn(
    :future(percent),
    limits,
    used,
    homes_toward_limit(project, before, limits.year),
    before[project],
    after[project],
  )
  claim keeps_builder_limit(limits, before, after)

  only_one_gains(project, before, after, limits.year)
  if before[project].category is :general {
    builder_has = homes_toward_limit(project, before, limits.year)
    phases_keep_limit(
      before[project].phases.size,
      percent,
      limits,
      used,
      builder_has,
      before[project],
      after[project],
    )
  }

  // The builder's other projects see the same permits, and other builders see no change.
  prove every other in 0..before.size { keeps_limit_of(other, limits, before, after) } by {
    if same_builder(before, other, project) {
      same_builder_same_homes(other, project, :general, before, limits.year)
    }
  }
}

// Two changes that each keep the limit also keep it together.
pub proof fn still_keeps_limit(
  limits: Limits,
  before: [Application],
  middle: [Application],
  after: [Application],
) {
  require keeps_builder_limit(limits, before, middle), keeps_builder_limit(limits, middle, after)
  require all_only_gain(before, middle, limits.year, limits.year)
  require all_only_gain(middle, after, limits.year, limits.year)
  claim keeps_builder_limit(limits, before, after)

  nobody_loses(before, middle, limits.year)
  prove every project in 0..before.size { keeps_limit_of(project, limits, before, after) } by {
    builder_gains(project, project, :general, before, middle, limits.year)
    had = builder_homes(project, :general, middle, limits.year)
    prove if has_phase_of(had, project, middle, limits.year) {
      has_phase_of(had, project, after, limits.year)
    }

    prove keeps_limit_of(project, limits, before, middle)
    prove keeps_limit_of(project, limits, middle, after)
  }
}

// The awards for earlier years make no difference to it.
pub proof fn keeps_limit_from_start(
  limits: Limits,
  before: [Application],
  middle: [Application],
  after: [Application],
  first: Int,
) {
  require all_only_gain(before, middle, first, limits.year - 1)
  require keeps_builder_limit(limits, middle, after)
  claim keeps_builder_limit(limits, before, after)

  same_homes(before, middle, limits.year)
}

// Nor do those for later ones.
pub proof fn keeps_limit_to_end(
  limits: Limits,
  before: [Application],
  middle: [Application],
  after: [Application],
  later: Int,
) {
  require keeps_builder_limit(limits, before, middle), middle.size == before.size
  require later > limits.year, all_only_gain(middle, after, later, later)
  claim keeps_builder_limit(limits, before, after)

  same_homes(middle, after, limits.year)
  prove every project in 0..before.size { keeps_limit_of(project, limits, before, after) } by {
    had = builder_homes(project, :general, middle, limits.year)
    prove if has_phase_of(had, project, middle, limits.year) {
      has_phase_of(had, project, after, limits.year)
    }

    prove keeps_limit_of(project, limits, before, middle)
  }
}
