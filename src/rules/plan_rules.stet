// What a plan has to show.
import ../plans { BuilderPermits, Grant, Reason, Waiting, WaitingPhase, YearPlan }
import ../rounds { Application, Limits, Year }
import ./builder_rules { builder_homes, builder_limit_allows, homes_toward_limit, same_builder }
import ./carryover_rules { credit_due }
import ./phase_rules { is_waiting, may_follow }
import ./total_rules { total_homes, total_sewer }

pub spec fn adds_up(year: YearPlan, limits: Limits, decided: [Application]) -> Bool {
  homes = total_homes(decided, limits.year)
  sewer = total_sewer(decided, limits.year)
  year.limits == limits
    and year.grants.sum(grant => grant.homes) == homes
    and year.grants.sum(grant => grant.sewer) == sewer
    and year.free_permits == limits.permits - homes
    and year.free_sewer == limits.sewer - sewer
}

// One project's grants for a year, among its first `count` phases.
pub spec fn grants_among(
  count: Int,
  year: Year,
  entered: Application,
  decided: Application,
) -> List<Grant> {
  require count <= decided.phases.size

  range_list(0, count).filter(at => decided.phases[at].granted == year).map(at => Grant {
    project: decided.name,
    category: decided.category,
    phase: at + 1,
    homes: decided.phases[at].homes,
    sewer: decided.phases[at].sewer,
    is_new: entered.phases.get(at)?.granted is none,
  })
}

pub spec fn grants_due(year: Year, entered: Application, decided: Application) -> List<Grant> {
  grants_among(decided.phases.size, year, entered, decided)
}

// Whether `listed` is just the year's grants, with the projects in this order.
pub spec fn lists_grants(
  listed: [Grant],
  year: Year,
  order: [Size],
  entered: [Application],
  decided: [Application],
) -> Bool {
  (every at in order { at < entered.size and at < decided.size })
    and listed == order.flat_map(at => grants_due(year, entered[at], decided[at]))
}

// Whether an application is the first to name its builder, and that has permits for `year`.
pub spec fn has_row(project: Int, decided: [Application], year: Year) -> Bool {
  decided.get(project)?.builder is not none
    and (every earlier in 0..project { not same_builder(decided, project, earlier) })
    and builder_homes(project, :general, decided, year)
        + builder_homes(project, :affordable, decided, year)
        + builder_homes(project, :single_lot, decided, year)
      > 0
}

// Whether `listed` is just the builders with permits for `year` that the first `count` applications
// name.
pub spec fn lists_builders(
  listed: [BuilderPermits],
  count: Int,
  decided: [Application],
  year: Year,
) -> Bool {
  opaque
  projects = range_list(0, count).filter(project => has_row(project, decided, year))
  listed.size == projects.size and every row, permits in listed {
    decided.get(projects[row])?.builder == permits.builder
      and permits.general == builder_homes(projects[row], :general, decided, year)
      and permits.affordable == builder_homes(projects[row], :affordable, decided, year)
      and permits.single_lot == builder_homes(projects[row], :single_lot, decided, year)
  }
}

// `builder_has` is how many of this year's permits count toward the project's builder's limit.
pub spec fn applies(
  reason: Reason,
  decided: Application,
  at: Int,
  builder_has: Int,
  this_year: YearPlan,
) -> Bool {
  require 0 <= at < decided.phases.size

  phases = decided.phases
  match reason {
    :dependency => not may_follow(phases, at, this_year.limits.year)
    :over_cap => phases[at].homes > this_year.limits.permits
    :over_sewer => phases[at].sewer > this_year.limits.sewer
    :builder_limit =>
      not builder_limit_allows(this_year.limits, decided.category, builder_has, phases[at])
    :permits => phases[at].homes > this_year.free_permits
    :sewer => phases[at].sewer > this_year.free_sewer
  }
}

// Whether a phase isn't ready for this year, or is too large for what the year has left.
pub spec fn has_reason(decided: Application, at: Int, this_year: YearPlan) -> Bool {
  require 0 <= at < decided.phases.size

  not may_follow(decided.phases, at, this_year.limits.year)
    or decided.phases[at].homes > this_year.free_permits
    or decided.phases[at].sewer > this_year.free_sewer
}

pub spec fn is_first_reason(
  reason: Reason,
  decided: Application,
  at: Int,
  builder_has: Int,
  this_year: YearPlan,
) -> Bool {
  require 0 <= at < decided.phases.size

  applies(reason, decided, at, builder_has, this_year) and every other: Reason {
    if Int(other) < Int(reason) { not applies(other, decided, at, builder_has, this_year) }
  }
}

// Whether `listed` is just the phases with no year, among the first `count`.
pub spec fn lists_phases(
  listed: [WaitingPhase],
  count: Int,
  decided: Application,
  builder_has: Int,
  this_year: YearPlan,
) -> Bool {
  phases = decided.phases
  positions = range_list(0, count).filter(at => phases.get(at)?.granted is none)
  listed.size == positions.size and every row, it in listed {
    at = positions[row]
    0 <= at < phases.size
      and it.phase == at + 1
      and it.homes == phases[at].homes
      and it.sewer == phases[at].sewer
      and is_first_reason(it.reason, decided, at, builder_has, this_year)
  }
}

pub spec fn describes(
  waiting: Waiting,
  decided: Application,
  builder_has: Int,
  this_year: YearPlan,
  waiting_credit: Int,
) -> Bool {
  waiting.project == decided.name
    and waiting.points == decided.score + decided.credit
    and waiting.next_credit == credit_due(decided, this_year.limits.year, waiting_credit)
    and lists_phases(waiting.phases, decided.phases.size, decided, builder_has, this_year)
}

// Whether `listed` is just the projects that have a phase waiting, in this order.
pub spec fn lists_waiting(
  listed: [Waiting],
  order: [Size],
  decided: [Application],
  this_year: YearPlan,
  waiting_credit: Int,
) -> Bool {
  projects = order.filter(at => at < decided.size and is_waiting(decided[at]))
  listed.size == projects.size and every row, waiting in listed {
    projects[row] < decided.size
      and describes(
        waiting,
        decided[projects[row]],
        homes_toward_limit(projects[row], decided, this_year.limits.year),
        this_year,
        waiting_credit,
      )
  }
}
