// The six stages, and the order in which each one serves the projects.
import ../rounds { Application, Category, Limits, Percent, Phase, Round, Year }
import ../stages { Stage }
import ./builder_rules { builder_limit_allows, homes_toward_limit }
import ./phase_rules { all_only_gain, has_a_grant, may_follow }
import ./total_rules { homes_for, homes_in, sewer_in, total_homes, total_sewer }

// What has been given out of one year.
pub spec data Usage { homes: Int, sewer: Int, affordable_homes: Int, single_lots: Int }

pub spec fn usage(applications: [Application], year: Year) -> Usage {
  Usage {
    homes: total_homes(applications, year),
    sewer: total_sewer(applications, year),
    affordable_homes: homes_for(:affordable, applications, year),
    single_lots: homes_for(:single_lot, applications, year),
  }
}

pub spec fn Usage.plus(self, category: Category, homes: Int, sewer: Int) -> Usage {
  Usage {
    homes: @homes + homes,
    sewer: @sewer + sewer,
    affordable_homes: @affordable_homes + if category is :affordable { homes } else { 0 },
    single_lots: @single_lots + if category is :single_lot { homes } else { 0 },
  }
}

pub spec fn Usage.reserve_left(self, limits: Limits, category: Category) -> Int {
  match category {
    :general => 0
    :affordable => max(limits.affordable_reserve - @affordable_homes, 0)
    :single_lot => max(limits.single_lot_reserve - @single_lots, 0)
  }
}

// The category whose reserve a stage gives out, if any.
pub spec fn reserve_of(stage: Stage) -> Category? {
  match stage {
    :first_lots => :single_lot
    :reserved(served) => served
    :open | :leftovers | :future(_) => none
  }
}

// Whether a stage's terms leave room for this phase, once `used` has been given out. `builder_has`
// is how much of that counts toward its builder's limit.
pub spec fn allows(
  stage: Stage,
  limits: Limits,
  used: Usage,
  builder_has: Int,
  category: Category,
  phase: Phase,
) -> Bool {
  own = used.reserve_left(limits, category)
  total = used.plus(category, phase.homes, phase.sewer)
  still_held = total.reserve_left(limits, :affordable) + total.reserve_left(limits, :single_lot)
  held_for_others = still_held - total.reserve_left(limits, category)
  spares_others = total.homes + held_for_others <= limits.permits
  is_within_limit = builder_limit_allows(limits, category, builder_has, phase)
  total.homes <= limits.permits and total.sewer <= limits.sewer and match stage {
    :first_lots => category is :single_lot and own > 0 and is_within_limit
    :reserved(served) => category == served and phase.homes <= 2 * own
    :open => is_within_limit
    :leftovers => true
    :future(percent) => is_within_limit
      and spares_others
      and (phase.sewer == 0
        or (limits.sewer - total.sewer) * limits.permits >= held_for_others * limits.sewer)
      and total.homes * 100 <= limits.permits * percent
      and total.sewer * 100 <= limits.sewer * percent
  }
}

// Whether one project ranks above another: by points, then by credit, then by being filed first.
pub spec fn outranks(applications: [Application], better: Int, worse: Int) -> Bool {
  first = applications.get(better) else return false
  second = applications.get(worse) else return false
  (first.score + first.credit, first.credit, worse)
    > (second.score + second.credit, second.credit, better)
}

pub spec fn is_best_first(order: [Size], applications: [Application]) -> Bool {
  every later in 0..order.size {
    every earlier in 0..later { outranks(applications, order[earlier], order[later]) }
  }
}

// The applications when a project's turn comes: only those that outrank it have been served.
pub spec fn at_turn(
  project: Int,
  before: [Application],
  after: [Application],
) -> List<Application> {
  require after.size == before.size
  claim result.size == before.size
  claim every other in 0..before.size {
    result[other] == if outranks(before, other, project) { after[other] } else { before[other] }
  }

  range_list(0, before.size)
    .map(other => if outranks(before, other, project) { after[other] } else { before[other] })
}

// Whether the phase at `at` is due its permits in a turn that begins with `used` and `builder_has`:
// it's ready, and fits beside what the project's earlier phases got.
pub spec fn is_due(
  stage: Stage,
  limits: Limits,
  used: Usage,
  builder_has: Int,
  before: Application,
  after: Application,
  at: Int,
) -> Bool {
  require 0 <= at < before.phases.size, after.phases.size == before.phases.size

  year = limits.year
  homes = homes_in(after.phases[..at], year) - homes_in(before.phases[..at], year)
  sewer = sewer_in(after.phases[..at], year) - sewer_in(before.phases[..at], year)
  (stage is not :future(_) or has_a_grant(before))
    and may_follow(after.phases, at, year)
    and allows(
      stage,
      limits,
      used.plus(before.category, homes, sewer),
      builder_has + homes,
      before.category,
      before.phases[at],
    )
}

// Whether a project's turn grants every waiting phase that's due, and no other.
pub spec fn is_turn(
  stage: Stage,
  limits: Limits,
  used: Usage,
  builder_has: Int,
  before: Application,
  after: Application,
) -> Bool {
  after.phases.size == before.phases.size and every at in 0..before.phases.size {
    if before.phases[at].granted is none {
      (after.phases[at].granted is not none)
        == is_due(stage, limits, used, builder_has, before, after, at)
    }
  }
}

// Whether `after` is what comes of giving each project one turn, from the best to the worst.
pub spec fn is_stage(
  stage: Stage,
  limits: Limits,
  before: [Application],
  after: [Application],
) -> Bool {
  opaque
  all_only_gain(before, after, limits.year, limits.year) and every project in 0..before.size {
    used = usage(at_turn(project, before, after), limits.year)
    builder_has = homes_toward_limit(project, at_turn(project, before, after), limits.year)
    is_turn(stage, limits, used, builder_has, before[project], after[project])
  }
}

// Whether `after` is what comes of this year's stages, and then those for each of the next `ahead`
// years.
pub spec fn follows_stages(round: Round, ahead: Int, after: [Application]) -> Bool {
  decreases ahead

  limits = round.limits.get(ahead) else return false
  if ahead == 0 { return is_this_year(limits, round.applications, after) }
  any before: List<Application> {
    follows_stages(round, ahead - 1, before)
      and is_future_year(limits, round.future_percent, before, after)
  }
}

pub spec fn is_this_year(limits: Limits, before: [Application], after: [Application]) -> Bool {
  any opened: List<Application> {
    precedes_leftovers(limits, before, opened) and is_stage(:leftovers, limits, opened, after)
  }
}

// Whether `opened` is what comes of this year's first four stages.
pub spec fn precedes_leftovers(
  limits: Limits,
  before: [Application],
  opened: [Application],
) -> Bool {
  any reserved: List<Application> {
    serves_reserves(limits, before, reserved) and is_stage(:open, limits, reserved, opened)
  }
}

pub spec fn serves_reserves(
  limits: Limits,
  before: [Application],
  reserved: [Application],
) -> Bool {
  any firsts: List<Application> {
    is_stage(:first_lots, limits, before, firsts) and any lots: List<Application> {
      is_stage(:reserved(:single_lot), limits, firsts, lots)
        and is_stage(:reserved(:affordable), limits, lots, reserved)
    }
  }
}

pub spec fn is_future_year(
  limits: Limits,
  percent: Percent,
  before: [Application],
  after: [Application],
) -> Bool {
  any middle: List<Application> {
    is_stage(:future(percent), limits, before, middle)
      and is_stage(:future(percent), limits, middle, after)
  }
}
