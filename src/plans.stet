// Lays out a round's result: its awards, the schedule, the capacity still free and who is waiting.
import json { Json }
import ./awards
import ./builders { BuilderTotals, identify, is_within_builder_limit }
import ./carryover
import ./ledgers { Ledger }
import ./rounds { Application, Category, Count, Homes, Limits, Problem, Round, Year }
import ./rules/phase_rules { is_waiting }
import ./rules/plan_rules {
  adds_up, describes, grants_among, grants_due, has_reason, is_first_reason, lists_builders,
  lists_grants, lists_waiting,
}
import ./rules/total_rules { homes_granted, sewer_granted }

pub data Plan {
  year: Year,
  schedule: List<YearPlan>,  // this year's awards, and then each future year's commitments
  waiting: List<Waiting>,    // best first
}

pub data YearPlan {
  limits: Limits,
  grants: List<Grant>,  // best first
  free_permits: Count,
  free_sewer: Count,
  builders: List<BuilderPermits>,  // in the order that the round first names them
}

// What a named builder has in one year, promises included.
pub data BuilderPermits {
  builder: Text,  // as the first application that names it spells it
  general: Count,
  affordable: Count,
  single_lot: Count,
}

pub data Grant {
  project: Text,
  category: Category,
  phase: Count,
  homes: Homes,
  sewer: Count,
  is_new: Bool,  // false if an earlier round promised it
}

// A project with phases that have no year yet.
pub data Waiting {
  project: Text,
  points: Count,       // its score and credit in this round
  next_credit: Count,  // the credit that it takes into the next round
  phases: List<WaitingPhase>,
}

pub data WaitingPhase { phase: Count, homes: Homes, sewer: Count, reason: Reason }

// Why a phase wasn't granted for this year. If several apply, it's the first.
pub table Reason | text: Str {
  dependency     | "needs an earlier phase"
  over_cap       | "larger than the year's cap"
  over_sewer     | "larger than the year's sewer capacity"
  builder_limit  | "builder has its share"
  permits        | "too few permits left"
  sewer          | "too little sewer left"
}

Plan is Json

// Decides the round, and lays out the result.
pub fn plan(round: Round) -> Plan fails Problem {
  // Every round that can be awarded has a plan.
  claim succeeds == (awards.award(round) succeeds)

  // Each year's grants add up to what `award` gave it, and the rest of its limits is shown as free.
  claim if succeeds {
    if awards.award(round) returns awarded {
      result.schedule.size == round.limits.size and every at, year in result.schedule {
        adds_up(year, round.limits[at], awarded.applications)
      }
    }
  }

  // Each year lists just the phases that have its permits, best project first.
  claim if succeeds {
    if awards.award(round) returns awarded {
      order = awards.ranking(awarded.applications)
      every year in result.schedule {
        lists_grants(year.grants, year.limits.year, order, round.applications, awarded.applications)
      }
    }
  }

  // Each year lists just the named builders that have its permits, as the round first names them.
  claim if succeeds {
    if awards.award(round) returns awarded {
      every year in result.schedule {
        lists_builders(
          year.builders, awarded.applications.size, awarded.applications, year.limits.year,
        )
      }
    }
  }

  // The waiting list has just the phases with no year, best project first. Each has the first
  // reason that applies, and each project has the credit that it takes into the next round.
  claim if succeeds {
    if awards.award(round) returns awarded {
      result.year == round.year
        and lists_waiting(
          result.waiting,
          awards.ranking(awarded.applications),
          awarded.applications,
          result.schedule[0],
          round.waiting_credit,
        )
    }
  }

  decided = awards.award(round).applications
  order = awards.ranking(decided)
  builders = identify(decided)

  ledger = Ledger.of(round.limits[0], builders, decided)
  this_year = plan_year(ledger, round.applications, decided, order)
  waiting = waiting_list(decided, order, ledger.by_builder, this_year, round.waiting_credit)

  var schedule: List<YearPlan> = [this_year]
  for limits in round.limits[1..] {
    later = Ledger.of(limits, builders, decided)
    schedule.push(plan_year(later, round.applications, decided, order))
  }

  Plan { year: round.year, schedule, waiting }
}

fn plan_year(
  ledger: Ledger,
  entered: [Application],
  decided: [Application],
  order: [Size],
) -> YearPlan {
  proved require is_permutation(order, range_list(0, decided.size))
  proved require entered.size == decided.size
  proved require ledger.tracks(decided)
  claim adds_up(result, ledger.limits, decided)
  claim lists_grants(result.grants, ledger.limits.year, order, entered, decided)
  claim lists_builders(result.builders, decided.size, decided, ledger.limits.year)

  limits = ledger.limits
  var grants = List<Grant>()
  for done, at in order {
    invariant grants.sum(grant => grant.homes)
      == order[..done].sum(it => homes_granted(decided[it], limits.year))
    invariant grants.sum(grant => grant.sewer)
      == order[..done].sum(it => sewer_granted(decided[it], limits.year))

    grants.append(grants_for(limits.year, entered[at], decided[at]))
  }

  YearPlan {
    limits,
    grants,
    free_permits: ledger.free_permits(),
    free_sewer: ledger.free_sewer(),
    builders: builders_for(ledger, decided),
  }
}

fn builders_for(ledger: Ledger, decided: [Application]) -> List<BuilderPermits> {
  spec year = ledger.limits.year
  proved require ledger.by_builder.counts(decided, year)
  claim lists_builders(result, decided.size, decided, year)

  by_builder = ledger.by_builder
  var rows = List<BuilderPermits>()
  for at, application in decided {
    invariant lists_builders(rows, at, decided, year)

    builder = application.builder else continue
    if by_builder.builders[at] != at { continue }
    general = by_builder.permits(at, :general)
    affordable = by_builder.permits(at, :affordable)
    single_lot = by_builder.permits(at, :single_lot)
    if general > 0 or affordable > 0 or single_lot > 0 {
      rows.push(BuilderPermits { builder, general, affordable, single_lot })
    }
  }

  rows
}

fn grants_for(year: Year, entered: Application, decided: Application) -> List<Grant> {
  claim result == grants_due(year, entered, decided)
  claim result.sum(grant => grant.homes) == homes_granted(decided, year)
  claim result.sum(grant => grant.sewer) == sewer_granted(decided, year)

  var grants = List<Grant>()
  for at, phase in decided.phases {
    invariant grants == grants_among(at, year, entered, decided)

    if phase.granted != year { continue }
    grants.push(Grant {
      project: decided.name,
      category: decided.category,
      phase: at + 1,
      homes: phase.homes,
      sewer: phase.sewer,
      is_new: entered.phases[at].granted is none,
    })
  }

  grants
}

fn waiting_list(
  decided: [Application],
  order: [Size],
  by_builder: BuilderTotals,
  this_year: YearPlan,
  waiting_credit: Count,
) -> List<Waiting> {
  proved require every at in order { at < decided.size }
  proved require by_builder.counts(decided, this_year.limits.year)
  proved require every application in decided {
    every at, phase in application.phases {
      if phase.granted is none { has_reason(application, at, this_year) }
    }
  }

  claim lists_waiting(result, order, decided, this_year, waiting_credit)

  var waiting = List<Waiting>()
  for at in order {
    builder_has = by_builder.permits(at, decided[at].category)
    if waiting_for(decided[at], builder_has, this_year, waiting_credit) is some(row) {
      waiting.push(row)
    }
  }

  waiting
}

// `builder_has` is how many of this year's permits count toward the project's builder's limit.
fn waiting_for(
  decided: Application,
  builder_has: Count,
  this_year: YearPlan,
  waiting_credit: Count,
) -> Waiting? {
  proved require every at, phase in decided.phases {
    if phase.granted is none { has_reason(decided, at, this_year) }
  }

  claim (result is not none) == is_waiting(decided)
  claim if result is some(waiting) {
    describes(waiting, decided, builder_has, this_year, waiting_credit)
  }

  var phases = List<WaitingPhase>()
  for at, phase in decided.phases {
    if phase.granted is not none { continue }
    reason = reason_for(decided, at, builder_has, this_year)
    phases.push(WaitingPhase { phase: at + 1, homes: phase.homes, sewer: phase.sewer, reason })
  }

  if phases.is_empty() { return none }
  Waiting {
    project: decided.name,
    points: awards.points(decided),
    next_credit: carryover.credit_after(decided, this_year.limits.year, waiting_credit),
    phases,
  }
}

fn reason_for(decided: Application, at: Size, builder_has: Count, this_year: YearPlan) -> Reason {
  require at < decided.phases.size

  // This rules out the panic below.
  proved require has_reason(decided, at, this_year)
  claim is_first_reason(result, decided, at, builder_has, this_year)

  phase = decided.phases[at]
  if not rounds.is_ready(decided.phases, at, this_year.limits.year) { return :dependency }
  if phase.homes > this_year.limits.permits { return :over_cap }
  if phase.sewer > this_year.limits.sewer { return :over_sewer }
  if not is_within_builder_limit(this_year.limits, decided.category, builder_has, phase) {
    return :builder_limit
  }

  if phase.homes > this_year.free_permits { return :permits }
  if phase.sewer > this_year.free_sewer { return :sewer }
  panic("a phase that's ready and fits is never left waiting")
}
