// How the permits are shared among builders.
import ./carryover
import ./plans { BuilderPermits, plan }
import ./report
import ./samples { built_by, lot, phase, project, summary, town }

fn acme(application: Application) -> Application { built_by("Acme", application) }

fn acme_has(general: Count, affordable: Count = 0, single_lot: Count = 0) -> List<BuilderPermits> {
  [BuilderPermits { builder: "Acme", general, affordable, single_lot }]
}

fn north_south_birch() -> List<Application> {
  [
    acme(project("North", 90, [phase(8)])),
    built_by(" ACME", project("South", 80, [phase(8)])),
    project("Birch", 50, [phase(6)]),
  ]
}

test "a builder's second project gives way to a worse one, once it would pass the limit" {
  round = town(north_south_birch(), builder_limit: each(8, 15))
  expect summary(round) == "North Birch; South for builder_limit"

  result = plan(round)
  expect result.schedule[0].free_permits == 6
  expect result.schedule[0].builders == acme_has(8)
  expect result.waiting[0].next_credit == 5
  expect report.text(result).ends_with("builder has its share")
  expect carryover.next_round(round).applications
    == [Application { ..north_south_birch()[1], credit: 5 }]
}

test "a builder may reach the limit exactly, and needn't have one" {
  expect summary(town(north_south_birch(), builder_limit: each(16, none)))
    == "North South; Birch for permits"
}

test "leftovers are open whatever the limit" {
  round = town(north_south_birch(), permits: 22, builder_limit: 8)
  expect summary(round) == "North South Birch"
  expect plan(round).schedule[0].builders == acme_has(16)
}

test "a builder's first phase may be of any size" {
  applications = [
    acme(project("Tower", 90, [phase(14)])),
    acme(project("Annex", 80, [phase(1)])),
    project("Birch", 50, [phase(6)]),
  ]
  expect summary(town(applications, builder_limit: each(0, 8)))
    == "Tower Birch; Annex for builder_limit"
}

test "a project with no builder is one of its own, in future years too" {
  hill = project("Hill", 1, [phase(8), phase(5), phase(4), phase(10)])
  var round = town([hill], years: 4, future_percent: 100, builder_limit: 8)
  round.limits[0].permits = 8

  result = plan(round)
  expect result.schedule.map(year => year.grants.map(grant => grant.phase)) == [[1], [2], [3], [4]]
  expect result.schedule.all(year => year.builders.is_empty())
  expect not report.text(result).contains("Builders")
}

test "a future year has its own limit, counts its own promises, and gives out no leftovers" {
  mill = acme(project("Mill", 1, [phase(5, granted: 2028)]))
  hill = acme(project("Hill", 2, [phase(20), phase(4)]))
  for (limit, expected) in [(9, "Hill, Hill Mill"), (8, "Hill, Mill; Hill for builder_limit")] {
    var round = town([mill, hill], years: 2, future_percent: 100, builder_limit: 8)
    round.limits[1].builder_limit = Count(limit)
    expect summary(round) == expected
  }
}

fn acme_lots() -> List<Application> { [lot("A1", 90), lot("A2", 80), lot("A3", 70)].map(acme) }

test "every builder's first single lot goes ahead of a second, even with no builder limit" {
  applications = acme_lots() + [lot("Elm", 10), project("Birch", 5, [phase(2)])]
  expect summary(town(applications, permits: 4, single_lots: 2))
    == "A1 Elm Birch; A2 for builder_limit; A3 for builder_limit"
}

test "a second single lot may use what's left of the reserve, before that opens" {
  applications = acme_lots() + [lot("Elm", 10), project("Birch", 5, [phase(1)])]
  expect summary(town(applications, permits: 4, single_lots: 3))
    == "A1 A2 Elm Birch; A3 for builder_limit"
}

test "with no reserve, a second single lot gets only leftovers" {
  applications = acme_lots() + [lot("Elm", 10), project("Birch", 5, [phase(1)])]
  round = town(applications, permits: 4, builder_limit: 8)
  expect summary(round) == "A1 A2 Elm Birch; A3 for builder_limit"
  expect plan(round).schedule[0].builders == acme_has(0, single_lot: 2)
}

test "a promised single lot is its builder's first, but only in its own year" {
  for (year, expected) in [(2027, "Elm Old, ; New for builder_limit"), (2028, "New Elm, Old")] {
    applications = [acme(lot("Old", 1, granted: Year(year))), acme(lot("New", 90)), lot("Elm", 10)]
    round = town(
      applications,
      permits: 2,
      single_lots: 2,
      years: 2,
      future_percent: 100,
      builder_limit: 8,
    )
    expect summary(round) == expected
  }
}

test "a single lot that doesn't fit leaves its builder's next one as the first" {
  applications = [acme(lot("Wet", 90, sewer: 1001)), acme(lot("Dry", 80)), lot("Elm", 10)]
  expect summary(town(applications, permits: 1, single_lots: 1, builder_limit: 8))
    == "Dry; Wet for over_sewer; Elm for permits"
}

test "single lots and general permits don't count against each other" {
  birch = project("Birch", 5, [phase(1)])
  applications = [
    acme(lot("A1", 90)),
    acme(project("North", 80, [phase(4)])),
    acme(project("South", 70, [phase(4)])),
    birch,
  ]
  expect summary(town(applications, permits: 9, builder_limit: 8))
    == "A1 North South; Birch for permits"

  late_lot = [acme(project("North", 80, [phase(9)])), acme(lot("A1", 70)), birch]
  expect summary(town(late_lot, permits: 10, builder_limit: 8)) == "North A1; Birch for permits"
}

test "affordable phases are always within the limit, and don't count toward it" {
  depot = acme(project("Depot", 40, [phase(6), phase(6)], :affordable))
  applications = [depot, acme(project("North", 30, [phase(8)])), project("Birch", 10, [phase(8)])]
  round = town(applications, affordable: 6, builder_limit: 8)
  expect summary(round) == "Depot Depot North; Birch for permits"
  expect plan(round).schedule[0].builders == acme_has(8, affordable: 12)
}

test "promises count and may exceed the limit, and a project's name isn't a builder's" {
  mill = acme(project("Mill", 20, [phase(6, granted: 2027), phase(6, granted: 2027)]))
  applications = [mill, acme(project("North", 90, [phase(2)])), project("Acme", 50, [phase(8)])]
  round = town(applications, builder_limit: 8)
  expect summary(round) == "Acme Mill Mill; North for builder_limit"
  expect plan(round).schedule[0].builders == acme_has(12)
}

test "the builder's limit is a reason after the dependency and the size, and before what's left" {
  phases = [
    phase(15),
    phase(21),
    phase(1),
    phase(1, sewer: 1001, after: 0),
    phase(6, sewer: 0, after: 0),
    phase(1, sewer: 1000, after: 0),
  ]

  round = town([project("A", 1, phases)], builder_limit: 8)
  expect plan(round).waiting[0].phases.map(it => it.reason)
    == [:over_cap, :dependency, :over_sewer, :builder_limit, :builder_limit]
}

test "the reason counts the leftovers that came after the phase's own turn" {
  // Wide is within the limit at its turn, and lacks sewer. Late then passes the limit.
  wide = acme(project("Wide", 80, [phase(1, sewer: 1000)]))
  applications = [
    acme(project("North", 90, [phase(4)])),
    wide,
    acme(project("Late", 70, [phase(5)])),
  ]
  expect summary(town(applications[..2], builder_limit: 8)) == "North; Wide for sewer"
  expect summary(town(applications, builder_limit: 8)) == "North Late; Wide for builder_limit"
}

test "the largest limit doesn't overflow" {
  huge = Int.max_value()
  applications = ["A", "B"].map(name => acme(project(name, 1, [phase(huge, sewer: 0)])))
  expect summary(town(applications, permits: huge, builder_limit: huge)) == "A; B for builder_limit"
}
