import ./samples { built_by, lot, phase, project, summary, town }

test "the schedule lists each year's grants, best first, and what's still free" {
  round = town(
    [
      lot("Lot", 1),
      project("Oak", 9, [phase(3, granted: 2026), phase(12, granted: 2027), phase(9)]),
    ],
    years: 3,
  )

  oak = Grant { project: "Oak", category: :general, phase: 2, homes: 12, sewer: 120, is_new: false }
  one = Grant { project: "Lot", category: :single_lot, phase: 1, homes: 1, sewer: 10, is_new: true }
  later = Grant { ..oak, phase: 3, homes: 9, sewer: 90, is_new: true }
  expect plan(round) == Plan {
    year: 2027,
    schedule: [
      YearPlan {
        limits: round.limits[0],
        grants: [oak, one],
        free_permits: 7,
        free_sewer: 870,
        builders: [],
      },
      YearPlan {
        limits: round.limits[1],
        grants: [later],
        free_permits: 11,
        free_sewer: 910,
        builders: [],
      },
      YearPlan {
        limits: round.limits[2],
        grants: [],
        free_permits: 20,
        free_sewer: 1000,
        builders: [],
      },
    ],
    waiting: [],
  }
}

test "each year lists its named builders, as the round first orders and spells them" {
  applications = [
    built_by("zenith ", project("Too large", 1, [phase(21)])),
    built_by("Idle", project("Stalled", 1, [phase(1, granted: 2026), phase(21)])),
    built_by("Acme", project("Mill", 9, [phase(3, granted: 2027), phase(4, granted: 2028)])),
    built_by(" ACME", project("Depot", 8, [phase(5)], :affordable)),
    built_by("Zenith", lot("Elm", 2)),
    built_by("acme", project("North", 7, [phase(2)])),
    project("Acme", 3, [phase(6)]),
  ]

  acme = BuilderPermits { builder: "Acme", general: 5, affordable: 5, single_lot: 0 }
  zenith = BuilderPermits { builder: "zenith ", general: 0, affordable: 0, single_lot: 1 }
  schedule = plan(town(applications, years: 3)).schedule
  expect schedule[0].builders == [zenith, acme]
  expect schedule[1].builders == [BuilderPermits { ..acme, general: 4, affordable: 0 }]
  expect schedule[2].builders.is_empty()
}

test "the sewer that a future year holds for a reserve shows as free" {
  big = project("Big", 1, [phase(16, sewer: 6000), phase(16, sewer: 4800)])
  later = plan(town([big], sewer: 6000, single_lots: 4, years: 2, future_percent: 100)).schedule[1]
  expect (later.free_permits, later.free_sewer) == (4, 1200)
}

test "those who wait are listed best first, with their next credit" {
  late = Application { ..project("Late", 1, [phase(6)]), credit: 3 }
  waiting = plan(town([late, project("Partly", 9, [phase(15), phase(7)])])).waiting
  expect waiting == [
    Waiting {
      project: "Partly",
      points: 9,
      next_credit: 0,
      phases: [WaitingPhase { phase: 2, homes: 7, sewer: 70, reason: :permits }],
    },
    Waiting {
      project: "Late",
      points: 4,
      next_credit: 8,
      phases: [WaitingPhase { phase: 1, homes: 6, sewer: 60, reason: :permits }],
    },
  ]
}

test "each waiting phase has its reason" {
  phases = [
    phase(15),
    phase(21),
    phase(1),
    phase(1, sewer: 1001, after: 0),
    phase(20, after: 0),
    phase(5, sewer: 1000, after: 0),
  ]

  expect plan(town([project("A", 1, phases)])).waiting[0].phases.map(it => it.reason)
    == [:over_cap, :dependency, :over_sewer, :permits, :sewer]
}

test "only a project that has started gets past years that have no permits" {
  hill = project("Hill", 90, [phase(1, sewer: 100, granted: 2026), phase(5, sewer: 500)])
  birch = project("Birch", 50, [phase(5, sewer: 500)])
  var round = town([hill, birch], sewer: 6000, years: 3, future_percent: 100)
  for edit limits in round.limits[..2] {
    limits.permits = 0
    limits.sewer = 0
  }

  result = plan(round)
  expect result.schedule[2].grants.map(it => "{it.project} {it.phase}") == ["Hill 2"]
  expect result.schedule.map(year => year.free_permits) == [0, 0, 15]
  expect result.waiting == [
    Waiting {
      project: "Birch",
      points: 50,
      next_credit: 5,
      phases: [WaitingPhase { phase: 1, homes: 5, sewer: 500, reason: :over_cap }],
    },
  ]
}

fn depot(score: Count, homes: Homes) -> Application {
  project("Depot", score, [phase(homes, sewer: homes * 300)], :affordable)
}

test "a single lot gets its sewer ahead of a better affordable project" {
  round =
    town([depot(80, 12), lot("Elm", 50, sewer: 300)], sewer: 3600, affordable: 12, single_lots: 4)
  expect summary(round) == "Elm; Depot for sewer"
  expect plan(round).schedule[0].free_permits == 19
  expect plan(round).waiting[0].next_credit == 5
}

test "a top-up may use what the single lots left of their reserve" {
  applications = [project("Big", 90, [phase(15, sewer: 4500)]), depot(50, 12)]
  var round = town(applications, permits: 15, sewer: 6000, affordable: 10, single_lots: 4)
  expect summary(round) == "Depot; Big for permits"
  expect plan(round).schedule[0].free_permits == 3

  for name in ["A", "B", "C", "D"] { round.applications.push(lot(name, 10, sewer: 300)) }
  expect summary(round) == "A B C D; Big for permits; Depot for permits"
  expect plan(round).schedule[0].free_permits == 11
}

test "single lots go first when promises have left too little for both reserves" {
  mill = project("Mill", 0, [phase(10, sewer: 1000, granted: 2027)])
  applications = [mill, depot(90, 10), lot("Elm", 10, sewer: 300)]
  round = town(applications, sewer: 6000, affordable: 10, single_lots: 4)
  expect summary(round) == "Elm Mill; Depot for permits"
  expect plan(round).schedule[0].free_permits == 9
}
