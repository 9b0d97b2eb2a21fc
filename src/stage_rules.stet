// The terms of the claims about who gets a year's room. Like those in rules.stet, they call none of
// the code that they judge.
import ./rounds { Application, Category, Limits, Percent, Phase, Year }
import ./rules { has_a_grant, homes_for, may_follow, total_homes, total_sewer }
import ./stages { Stage }

// What has been given out of one year.
pub spec data Usage { homes: Int, sewer: Int, affordable_homes: Int, single_lots: Int }

pub spec fn usage(applications: [Application], year: Year) -> Usage {
  Usage {
    homes: total_homes(applications, year),
    sewer: total_sewer(applications, year),
    affordable_homes: homes_for(:affordable, applications, year),
    single_lots: homes_for(:single_lot, applications, year),
  }
}

pub spec fn Usage.plus(self, category: Category, homes: Int, sewer: Int) -> Usage {
  Usage {
    homes: @homes + homes,
    sewer: @sewer + sewer,
    affordable_homes: @affordable_homes + if category is :affordable { homes } else { 0 },
    single_lots: @single_lots + if category is :single_lot { homes } else { 0 },
  }
}

pub spec fn Usage.reserve_left(self, limits: Limits, category: Category) -> Int {
  match category {
    :general => 0
    :affordable => max(limits.affordable_reserve - @affordable_homes, 0)
    :single_lot => max(limits.single_lot_reserve - @single_lots, 0)
  }
}

// Whether a stage's terms leave room for this phase, once `used` has been given out.
pub spec fn allows(
  stage: Stage,
  limits: Limits,
  used: Usage,
  category: Category,
  phase: Phase,
) -> Bool {
  own = used.reserve_left(limits, category)
  total = used.plus(category, phase.homes, phase.sewer)
  still_held = total.reserve_left(limits, :affordable) + total.reserve_left(limits, :single_lot)
  spares_others = phase.homes <= own or total.homes + still_held <= limits.permits
  total.homes <= limits.permits and total.sewer <= limits.sewer and match stage {
    :reserved => spares_others and phase.homes <= 2 * own
    :open => true
    :future(percent) => spares_others
      and total.homes * 100 <= limits.permits * percent
      and total.sewer * 100 <= limits.sewer * percent
  }
}

pub spec fn starts_nobody(before: [Application], after: [Application]) -> Bool {
  after.size == before.size and every project in 0..after.size {
    has_a_grant(after[project]) == has_a_grant(before[project])
  }
}

// Whether each project that has a grant either had one before, or has permits for `year`.
pub spec fn commits_only_to_started(
  year: Year,
  before: [Application],
  after: [Application],
) -> Bool {
  after.size == before.size and every project, application in after {
    if has_a_grant(application) {
      has_a_grant(before[project]) or any phase in application.phases { phase.granted == year }
    }
  }
}

// Whether a future year has no room for any phase of a started project that's ready by then, and
// is left waiting or put off to a later year.
pub spec fn fills_share(
  limits: Limits,
  percent: Percent,
  before: [Application],
  after: [Application],
) -> Bool {
  after.size == before.size and every project, application in after {
    every at, phase in application.phases {
      if has_a_grant(application)
          and before[project].phases.get(at)?.granted is none
          and (phase.granted else 10_000) > limits.year
          and may_follow(application.phases, at, limits.year) {
        not allows(:future(percent), limits, usage(after, limits.year), application.category, phase)
      }
    }
  }
}
