import ./plans
import ./rounds { Limits, Phase }
import ./samples { lot, phase, project, town }

test "finished projects leave, promises stay, and a project that's passed over gains credit" {
  round = town(
    [
      project("Finished", 9, [phase(10)]),
      project("Passed over", 7, [phase(10)]),
      project("Promised", 8, [phase(10), phase(10)]),
    ],
    years: 2,
  )

  expect next_round(round) == Round {
    ..round,
    year: 2028,
    limits: [round.limits[1]],
    applications: [
      Application { ..project("Passed over", 7, [phase(10)]), credit: 5 },
      project("Promised", 8, [phase(10, granted: 2027), phase(10, granted: 2028)]),
    ],
  }
}

test "permits for this year or later stop credit from growing, and it grows again after that" {
  for (year, credit) in [(2026, 20), (2027, 15), (2028, 15)] {
    phases = [phase(1, granted: Year(year)), phase(99)]
    round = town([Application { ..project("A", 1, phases), credit: 15 }], years: 2)
    expect next_round(round).applications[0].credit == credit
  }
}

test "a project keeps its credit until every phase has a year" {
  hill = Application {
    ..project("Hill", 50, [phase(1, sewer: 300), phase(15, sewer: 4500)]),
    credit: 30,
  }

  applications = [project("Top", 90, [phase(10, sewer: 3000)]), hill]

  one_year = town(applications, sewer: 6000, future_percent: 100)
  plan = plans.plan(one_year)
  expect plan.schedule[0].grants.map(it => "{it.project} {it.phase}") == ["Top 1", "Hill 1"]
  expect plan.waiting.map(it => "{it.project} {it.next_credit}") == ["Hill 30"]
  expect next_round(one_year).applications == [
    Application { ..hill, phases: [phase(1, sewer: 300, granted: 2027), phase(15, sewer: 4500)] },
  ]

  two_years = town(applications, sewer: 6000, years: 2, future_percent: 100)
  phases: List<Phase> = [phase(1, sewer: 300, granted: 2027), phase(15, sewer: 4500, granted: 2028)]
  expect next_round(two_years).applications == [Application { ..hill, credit: 0, phases }]
}

test "a project that keeps waiting overtakes better newcomers in the end" {
  var round = town([project("Patient", 80, [phase(20)])], years: 4)
  for _ in 0..3 {
    round.applications.push(project("Newcomer", 94, [phase(20)]))
    round = next_round(round)
    expect round.applications.map(application => application.name) == ["Patient"]
  }

  round.applications.push(project("Newcomer", 94, [phase(20)]))
  expect next_round(round).applications.map(application => application.name) == ["Newcomer"]
}

test "a single lot finds its reserve still there when its year comes" {
  applications = [
    project("Promised", 0, [phase(10, granted: 2028)]),
    project("Affordable", 1, [phase(20), phase(10)], :affordable),
  ]

  round = town(applications, affordable: 10, single_lots: 4, years: 2)
  var next = next_round(Round { ..round, future_percent: 100 })
  next.applications.push(lot("Lot", 99))
  expect awards.award(next).applications[2].phases[0].granted == 2028
}

test "a single lot finds sewer for its reserve when its year comes" {
  big = project("Big", 1, [phase(16, sewer: 6000), phase(16, sewer: 6000)])
  var next = next_round(town([big], sewer: 6000, single_lots: 4, years: 2, future_percent: 100))
  next.applications.push(lot("Lot", 99, sewer: 300))
  expect awards.award(next).applications[1].phases[0].granted == 2028
}

test "an affordable phase that finds the future share taken gets its reserve when that year comes" {
  phases = [phase(1, sewer: 100), phase(10, sewer: 1000)]
  applications = [project("Hill", 90, phases), project("Depot", 50, phases, :affordable)]
  var round = town(applications, sewer: 6000, years: 2, future_percent: 50)
  round.limits[0].permits = 2
  round.limits[1].affordable_reserve = 10

  plan = plans.plan(round)
  expect plan.schedule[0].grants.map(it => "{it.project} {it.phase}") == ["Hill 1", "Depot 1"]
  expect plan.schedule[1].grants.map(it => "{it.project} {it.phase}") == ["Hill 2"]
  expect plan.waiting.map(it => (it.project, it.next_credit)) == [("Depot", 0)]
  expect plan.waiting[0].phases.map(it => "{it.phase} {it.reason.name}") == ["2 over_cap"]

  next_year = plans.plan(next_round(round)).schedule[0]
  expect next_year.grants.map(it => "{it.project} {it.phase}") == ["Hill 2", "Depot 2"]
  expect next_year.free_permits == 0
}

test "the next year's limits are never made up" {
  expect next_round(next_round(town([]))) fails :missing_limits(2028)

  last = Round { ..town([]), year: 9999, limits: [Limits { year: 9999, permits: 1, sewer: 1 }] }
  expect next_round(last) fails :no_next_year
}
