// Lays out a round's result: its awards, the schedule, the capacity still free and who is waiting.
import json { Json }
import ./awards
import ./carryover
import ./ledgers { Ledger }
import ./rounds { Application, Category, Count, Homes, Limits, Phase, Problem, Round, Year }
import ./rules {
  credit_due, homes_granted, is_waiting, is_within, may_follow, sewer_granted, total_homes,
  total_sewer,
}

pub data Plan {
  year: Year,
  schedule: List<YearPlan>,  // this year's awards, and then each future year's commitments
  waiting: List<Waiting>,    // best first
}

pub data YearPlan {
  limits: Limits,
  grants: List<Grant>,  // best first
  free_permits: Count,
  free_sewer: Count,
}

pub data Grant {
  project: Text,
  category: Category,
  phase: Count,
  homes: Homes,
  sewer: Count,
  is_new: Bool,  // false if an earlier round promised it
}

// A project with phases that have no year yet.
pub data Waiting {
  project: Text,
  points: Count,       // its score and credit in this round
  next_credit: Count,  // the credit that it takes into the next round
  phases: List<WaitingPhase>,
}

pub data WaitingPhase { phase: Count, homes: Homes, sewer: Count, reason: Reason }

// Why a phase wasn't granted for this year. If several apply, it's the first.
pub table Reason | text: Str {
  dependency     | "needs an earlier phase"
  over_cap       | "larger than the year's cap"
  over_sewer     | "larger than the year's sewer capacity"
  permits        | "too few permits left"
  sewer          | "too little sewer left"
}

Plan is Json

pub spec fn adds_up(year: YearPlan, limits: Limits, decided: [Application]) -> Bool {
  homes = total_homes(decided, limits.year)
  sewer = total_sewer(decided, limits.year)
  year.limits == limits
    and year.grants.sum(grant => grant.homes) == homes
    and year.grants.sum(grant => grant.sewer) == sewer
    and year.free_permits == limits.permits - homes
    and year.free_sewer == limits.sewer - sewer
}

// One project's grants for a year, among its first `count` phases.
pub spec fn grants_among(
  count: Int,
  year: Year,
  entered: Application,
  decided: Application,
) -> List<Grant> {
  require count <= decided.phases.size

  range_list(0, count).filter(at => decided.phases[at].granted == year).map(at => Grant {
    project: decided.name,
    category: decided.category,
    phase: at + 1,
    homes: decided.phases[at].homes,
    sewer: decided.phases[at].sewer,
    is_new: entered.phases.get(at)?.granted is none,
  })
}

pub spec fn grants_due(year: Year, entered: Application, decided: Application) -> List<Grant> {
  grants_among(decided.phases.size, year, entered, decided)
}

pub spec fn applies(reason: Reason, phases: [Phase], at: Int, this_year: YearPlan) -> Bool {
  require 0 <= at < phases.size

  match reason {
    :dependency => not may_follow(phases, at, this_year.limits.year)
    :over_cap => phases[at].homes > this_year.limits.permits
    :over_sewer => phases[at].sewer > this_year.limits.sewer
    :permits => phases[at].homes > this_year.free_permits
    :sewer => phases[at].sewer > this_year.free_sewer
  }
}

pub spec fn has_reason(phases: [Phase], at: Int, this_year: YearPlan) -> Bool {
  require 0 <= at < phases.size

  applies(:dependency, phases, at, this_year)
    or applies(:permits, phases, at, this_year)
    or applies(:sewer, phases, at, this_year)
}

pub spec fn is_first_reason(reason: Reason, phases: [Phase], at: Int, this_year: YearPlan) -> Bool {
  require 0 <= at < phases.size

  applies(reason, phases, at, this_year) and every other: Reason {
    if Int(other) < Int(reason) { not applies(other, phases, at, this_year) }
  }
}

// Whether `listed` is just the phases with no year, among the first `count`.
pub spec fn lists_phases(
  listed: [WaitingPhase],
  count: Int,
  phases: [Phase],
  this_year: YearPlan,
) -> Bool {
  positions = range_list(0, count).filter(at => phases.get(at)?.granted is none)
  listed.size == positions.size and every row, it in listed {
    at = positions[row]
    0 <= at < phases.size
      and it.phase == at + 1
      and it.homes == phases[at].homes
      and it.sewer == phases[at].sewer
      and is_first_reason(it.reason, phases, at, this_year)
  }
}

pub spec fn describes(
  waiting: Waiting,
  decided: Application,
  this_year: YearPlan,
  waiting_credit: Int,
) -> Bool {
  waiting.project == decided.name
    and waiting.points == decided.score + decided.credit
    and waiting.next_credit == credit_due(decided, this_year.limits.year, waiting_credit)
    and lists_phases(waiting.phases, decided.phases.size, decided.phases, this_year)
}

// Whether `listed` is just the projects that have a phase waiting, in this order.
pub spec fn lists_waiting(
  listed: [Waiting],
  order: [Size],
  decided: [Application],
  this_year: YearPlan,
  waiting_credit: Int,
) -> Bool {
  projects = order.filter(at => at < decided.size and is_waiting(decided[at]))
  listed.size == projects.size and every row, waiting in listed {
    projects[row] < decided.size
      and describes(waiting, decided[projects[row]], this_year, waiting_credit)
  }
}

// Decides the round, and lays out the result.
pub fn plan(round: Round) -> Plan fails Problem {
  // Every round that can be awarded has a plan.
  claim succeeds == (awards.award(round) succeeds)

  // Each year's grants add up to what `award` gave it, and the rest of its limits is shown as free.
  claim if succeeds {
    if awards.award(round) returns awarded {
      result.schedule.size == round.limits.size and every at, year in result.schedule {
        adds_up(year, round.limits[at], awarded.applications)
      }
    }
  }

  // Each year lists just the phases that have its permits, best project first.
  claim if succeeds {
    if awards.award(round) returns awarded {
      every ahead, year in result.schedule {
        year.grants == awards.ranking(awarded.applications).flat_map(
          at => grants_due(
            round.limits[ahead].year,
            round.applications[at],
            awarded.applications[at],
          )
        )
      }
    }
  }

  // The waiting list has just the phases with no year, best project first. Each has the first
  // reason that applies, and each project has the credit that it takes into the next round.
  claim if succeeds {
    if awards.award(round) returns awarded {
      result.year == round.year
        and lists_waiting(
          result.waiting,
          awards.ranking(awarded.applications),
          awarded.applications,
          result.schedule[0],
          round.waiting_credit,
        )
    }
  }

  decided = awards.award(round).applications
  order = awards.ranking(decided)

  schedule = round.limits.map(limits => plan_year(limits, round.applications, decided, order))
  waiting = order.filter_map(at => waiting_for(decided[at], schedule[0], round.waiting_credit))
  Plan { year: round.year, schedule, waiting }
}

fn plan_year(
  limits: Limits,
  entered: [Application],
  decided: [Application],
  order: [Size],
) -> YearPlan fails Problem {
  proved require is_permutation(order, range_list(0, decided.size))
  proved require entered.size == decided.size
  claim succeeds == is_within(limits, decided)
  claim if succeeds { adds_up(result, limits, decided) }
  claim if succeeds {
    result.grants == order.flat_map(at => grants_due(limits.year, entered[at], decided[at]))
  }

  var grants = List<Grant>()
  for done, at in order {
    invariant grants.sum(grant => grant.homes)
      == order[..done].sum(it => homes_granted(decided[it], limits.year))
    invariant grants.sum(grant => grant.sewer)
      == order[..done].sum(it => sewer_granted(decided[it], limits.year))

    grants.append(grants_for(limits.year, entered[at], decided[at]))
  }

  ledger = Ledger.of(limits, decided)
  YearPlan { limits, grants, free_permits: ledger.free_permits(), free_sewer: ledger.free_sewer() }
}

fn grants_for(year: Year, entered: Application, decided: Application) -> List<Grant> {
  claim result == grants_due(year, entered, decided)
  claim result.sum(grant => grant.homes) == homes_granted(decided, year)
  claim result.sum(grant => grant.sewer) == sewer_granted(decided, year)

  var grants = List<Grant>()
  for at, phase in decided.phases {
    invariant grants == grants_among(at, year, entered, decided)

    if phase.granted != year { continue }
    grants.push(Grant {
      project: decided.name,
      category: decided.category,
      phase: at + 1,
      homes: phase.homes,
      sewer: phase.sewer,
      is_new: entered.phases[at].granted is none,
    })
  }

  grants
}

fn waiting_for(decided: Application, this_year: YearPlan, waiting_credit: Count) -> Waiting? {
  proved require every at, phase in decided.phases {
    if phase.granted is none { has_reason(decided.phases, at, this_year) }
  }

  claim (result is not none) == is_waiting(decided)
  claim if result is some(waiting) { describes(waiting, decided, this_year, waiting_credit) }

  var phases = List<WaitingPhase>()
  for at, phase in decided.phases {
    invariant lists_phases(phases, at, decided.phases, this_year)

    if phase.granted is not none { continue }
    reason = reason_for(decided, at, this_year)
    phases.push(WaitingPhase { phase: at + 1, homes: phase.homes, sewer: phase.sewer, reason })
  }

  if phases.is_empty() { return none }
  Waiting {
    project: decided.name,
    points: awards.points(decided),
    next_credit: carryover.credit_after(decided, this_year.limits.year, waiting_credit),
    phases,
  }
}

fn reason_for(decided: Application, at: Size, this_year: YearPlan) -> Reason {
  require at < decided.phases.size

  // This rules out the panic below.
  proved require has_reason(decided.phases, at, this_year)
  claim is_first_reason(result, decided.phases, at, this_year)

  phase = decided.phases[at]
  if not rounds.is_ready(decided.phases, at, this_year.limits.year) { return :dependency }
  if phase.homes > this_year.limits.permits { return :over_cap }
  if phase.sewer > this_year.limits.sewer { return :over_sewer }
  if phase.homes > this_year.free_permits { return :permits }
  if phase.sewer > this_year.free_sewer { return :sewer }
  panic("a phase that's ready and fits is never left waiting")
}
