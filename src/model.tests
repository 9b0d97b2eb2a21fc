// Runs a small town for several years, and compares each round with a slow model of the rules.
import ./awards
import ./carryover
import ./plans
import ./rounds { Application, Category, Limits, Percent, Phase, Round, Year }

// The numbers are small so that ties, exact fits and full years are all common.
type Small = Int where 0 <= it <= 7
type Few<T> = List<T> where it.size <= 6

data DrawnPhase { extra_homes: Small, sewer: Small, after: Small? }
data DrawnProject { category: Category, score: Small, first: DrawnPhase, rest: Few<DrawnPhase> }

data DrawnYear {
  unreserved: Small,
  affordable: Small,
  single_lots: Small,
  sewer: Small,
  filed: Few<DrawnProject>,
}

fn limits_of(drawn: DrawnYear, year: Year) -> Limits {
  Limits {
    year,
    permits: drawn.unreserved * 2 + drawn.affordable + drawn.single_lots,
    sewer: drawn.sewer * 5,
    affordable_reserve: drawn.affordable,
    single_lot_reserve: drawn.single_lots,
  }
}

fn application_of(drawn: DrawnProject, name: Str) -> Application {
  var phases: List<Phase> = [Phase { homes: 1, sewer: drawn.first.sewer }]
  if drawn.category is not :single_lot {
    phases[0].homes += drawn.first.extra_homes
    for at, it in drawn.rest {
      after = it.after.map(number => rounds.Count(number % (at + 2)))
      phases.push(Phase { homes: it.extra_homes + 1, sewer: it.sewer, after })
    }
  }

  Application { name, category: drawn.category, score: drawn.score, phases }
}

// Calls `inspect` with each year's round, which includes what the earlier ones left.
fn each_round<E>(years: [DrawnYear], percent: Percent, inspect: fn(Round) fails E) {
  var round = Round {
    year: 2027,
    future_percent: percent,
    waiting_credit: 2,
    limits: List.filled_by(years.size, at => limits_of(years[at], 2027 + at)),
    applications: [],
  }

  for drawn in years {
    for at, project in drawn.filed {
      round.applications.push(application_of(project, "{round.year}/{at}"))
    }

    inspect(round)
    round = carryover.next_round(round)
  }
}

// The model keeps no totals. It lists a year's permits one by one, by who holds them.
fn holders(round: Round, year: Year) -> List<Category> {
  var permits = List<Category>()
  for application in round.applications {
    for phase in application.phases {
      if phase.granted == year { permits.grow_by(phase.homes, application.category) }
    }
  }

  permits
}

fn flow(round: Round, year: Year) -> Int {
  round.applications.flat_map(it => it.phases).filter(it => it.granted == year).sum(it => it.sewer)
}

fn unused_reserve(round: Round, limits: Limits, category: Category) -> Int {
  size = match category {
    :general => 0
    :affordable => limits.affordable_reserve
    :single_lot => limits.single_lot_reserve
  }

  max(0, size - holders(round, limits.year).count(holder => holder == category))
}

fn may_follow(phases: [Phase], at: Size, year: Year) -> Bool {
  number = phases[at].after else at
  number == 0 or (phases[number - 1].granted else 9999) <= year
}

type Rule = from_reserve | from_anything | from_future

// Grants the phase, and takes it back if that has broken a rule.
fn attempt(edit round: Round, project: Size, at: Size, limits: Limits, rule: Rule) {
  application = round.applications[project]
  phase = application.phases[at]
  if phase.granted is not none or not may_follow(application.phases, at, limits.year) { return }

  own = unused_reserve(round, limits, application.category)
  round.applications[project].phases[at].granted = limits.year

  permits = holders(round, limits.year).size
  sewer = flow(round, limits.year)
  still_held = Category.all.sum(category => unused_reserve(round, limits, category))
  spares_others = phase.homes <= own or permits + still_held <= limits.permits
  is_allowed = permits <= limits.permits and sewer <= limits.sewer and match rule {
    :from_reserve => phase.homes <= 2 * own and spares_others
    :from_anything => true
    :from_future => spares_others
      and permits * 100 <= limits.permits * round.future_percent
      and sewer * 100 <= limits.sewer * round.future_percent
  }

  if not is_allowed { round.applications[project].phases[at].granted = none }
}

// Unlike the library, this takes the future project by project, and not year by year.
fn model(entered: Round) -> Round {
  var round = entered
  order = List<Size>
    .filled_by(round.applications.size, at => at)
    .sorted_by(at => {
      application = entered.applications[at]
      (application.score + application.credit, application.credit, -at)
    })
    .reversed()

  for rule in [Rule.from_reserve, Rule.from_anything, Rule.from_future] {
    for project in order {
      phases = copy round.applications[project].phases
      if rule is :from_future and phases.all(phase => phase.granted is none) { continue }
      for at in 0..phases.size {
        for limits in entered.limits {
          if (limits.year > entered.year) == (rule is :from_future) {
            attempt(edit round, project, at, limits, rule)
          }
        }
      }
    }
  }

  round
}

test "each round matches the model" (years: Few<DrawnYear>, percent: Percent) {
  each_round(years, percent, round => {
    expected = model(round)
    expect awards.award(round) == expected
    expect awards.award(expected) == expected

    plan = plans.plan(round)
    for at, limits in round.limits {
      year = plan.schedule[at]
      expect year.grants.sum(grant => grant.homes) == holders(expected, limits.year).size
      expect year.grants.sum(grant => grant.sewer) == flow(expected, limits.year)
      expect year.free_permits == limits.permits - holders(expected, limits.year).size
      expect year.free_sewer == limits.sewer - flow(expected, limits.year)
    }

    expect plan.waiting.sum(waiting => waiting.phases.size)
      == expected.applications.sum(it => it.phases.count(phase => phase.granted is none))
  })
}

// This looks only at the result, and knows nothing of stages or top-ups.
test "a general project never takes the room of an applicant who fits in a reserve" (
  years: Few<DrawnYear>,
  percent: Percent,
) {
  each_round(years, percent, round => {
    var undone = awards.award(round)  // The result, less this round's grants to general projects.
    for at, application in round.applications {
      if application.category is :general { undone.applications[at] = application }
    }

    limits = round.limits[0]
    for application in undone.applications {
      for at, phase in application.phases {
        has_permits = phase.granted is some(year) and year <= round.year
        was_promised = round.applications.any(
          entered => entered.name == application.name and entered.phases[at].granted is not none
        )
        if has_permits or was_promised or not may_follow(application.phases, at, round.year) {
          continue
        }

        expect phase.homes > unused_reserve(undone, limits, application.category)
          or phase.homes > limits.permits - holders(undone, round.year).size
          or phase.sewer > limits.sewer - flow(undone, round.year)
      }
    }
  })
}
