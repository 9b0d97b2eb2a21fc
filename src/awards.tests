import ./rounds { Category, Homes, Phase }
import ./samples { lot, phase, project, town }

// The year that each phase gets, application by application, or "-" if it waits.
fn outcome(round: Round) -> Text {
  award(round).applications
    .map(application => application.phases.map(it => it.granted.map(y => "{y}") else "-").join(" "))
    .join(", ")
}

test "the best score goes first, and a smaller project takes what a larger one can't" {
  expect outcome(town([
    project("Low", 1, [phase(8)]),
    project("Middle", 2, [phase(9)]),
    project("Top", 3, [phase(12)]),
  ])) == "2027, -, 2027"

  expect outcome(town([])) == ""
}

test "credit adds to a score, and a tie goes to the longer wait and then the earlier filing" {
  first = project("First", 10, [phase(20)])
  second = project("Second", 10, [phase(20)])
  expect outcome(town([first, second])) == "2027, -"
  expect outcome(town([first, Application { ..second, score: 5, credit: 5 }])) == "-, 2027"
  expect outcome(town([first, Application { ..second, score: 4, credit: 5 }])) == "2027, -"
}

test "a phase is granted whole, within both the cap and the sewer capacity" {
  expect outcome(town([project("A", 1, [phase(20)])], sewer: 200)) == "2027"
  expect outcome(town([project("A", 1, [phase(21)])])) == "-"
  expect outcome(town([project("A", 1, [phase(20)])], sewer: 199)) == "-"
}

test "a phase waits for the one it depends on, and only for that one" {
  expect outcome(town([project("A", 1, [phase(5), phase(30), phase(1)])])) == "2027 - -"
  expect outcome(town([project("A", 1, [phase(5), phase(30), phase(1, after: each(0, 1))])]))
    == "2027 - 2027"
}

test "earlier promises come first, and keep their year" {
  promised = project("Promised", 0, [phase(20, granted: 2026), phase(15, granted: 2027)])
  expect outcome(town([promised, project("New", 99, [phase(6)])])) == "2026 2027, -"

  later = project("Later", 1, [phase(1, granted: 2028)])
  expect outcome(town([later], years: 2)) == "2028"
}

test "a round is refused if its promises already exceed a limit" {
  promised = project("A", 1, [phase(15, granted: 2027)])
  expect award(town([promised], permits: 14)) fails :overcommitted(2027)
  expect award(town([promised], sewer: 149)) fails :overcommitted(2027)
}

fn affordable(score: Count, phases: [Phase]) -> Application {
  project("Affordable {score}", score, phases, :affordable)
}

test "eligible applicants get their reserves ahead of a better score" {
  applications = [project("Top", 99, [phase(20)]), affordable(1, [phase(6)]), lot("Lot", 0)]
  expect outcome(town(applications, affordable: 6, single_lots: 1)) == "-, 2027, 2027"
  expect outcome(town(applications)) == "2027, -, -"
}

test "a reserve isn't left without sewer" {
  applications = [project("Top", 99, [phase(10)]), lot("Lot", 0)]
  expect outcome(town(applications, sewer: 100, single_lots: 1)) == "-, 2027"
}

test "unused reserves open to the best score, even if it needs them to fit" {
  applications = [project("Top", 99, [phase(19)]), project("Small", 50, [phase(5)]), lot("Lot", 0)]
  expect outcome(town(applications, affordable: 6, single_lots: 4)) == "2027, -, 2027"
}

test "once a reserve is used up, its applicants compete by score" {
  applications = [lot("A", 1), lot("B", 2), lot("C", 3), project("General", 9, [phase(18)])]
  expect outcome(town(applications, single_lots: 1)) == "-, 2027, 2027, 2027"
}

test "a phase may top up its reserve if that covers at least half of it" {
  top = project("Top", 99, [phase(15)])
  expect outcome(town([top, affordable(1, [phase(12)])], affordable: 6)) == "-, 2027"
  expect outcome(town([top, affordable(1, [phase(13)])], affordable: 6)) == "2027, -"
}

test "a worse project may draw on a reserve that can't half cover a better one" {
  applications = [affordable(9, [phase(15)]), affordable(1, [phase(6)])]
  expect outcome(town(applications, affordable: 7)) == "-, 2027"
  expect outcome(town(applications, affordable: each(0, 8))) == "2027, -"
}

test "a top-up never takes a reserved permit that a single lot can use" {
  applications = [affordable(99, [phase(20)]), lot("Lot", 0)]
  expect outcome(town(applications, affordable: 19, single_lots: 1)) == "-, 2027"
}

test "promises that cut into the reserves don't open what's left of them early" {
  promised = project("Promised", 99, [phase(17, granted: 2027), phase(3)])
  expect outcome(town([promised, lot("Lot", 0)], affordable: 5, single_lots: 5)) == "2027 -, 2027"
}

test "reserves that promises have cut into go to single lots first, whatever their rank" {
  promised = project("Promised", 0, [phase(17, granted: 2027)])
  applications = [promised, affordable(5, [phase(3)]), lot("Lot", Count(each(1, 9)))]
  expect outcome(town(applications, affordable: 5, single_lots: 5)) == "2027, -, 2027"
}

test "a lot beyond its reserve doesn't go ahead of an affordable top-up" {
  applications = [lot("A", 9), lot("B", 8), affordable(1, [phase(19)])]
  expect outcome(town(applications, affordable: 10, single_lots: 1)) == "2027, -, 2027"
}

test "later phases are committed to the earliest year whose share has room" {
  phases = [phase(20), phase(6), phase(4), phase(1), phase(11), phase(1)]
  expect outcome(town([project("A", 1, phases)], years: 4)) == "2027 2028 2028 2029 - -"
}

test "the share rounds down, and covers sewer too" {
  applications = [project("A", 1, [phase(20), phase(11)])]
  expect outcome(town(applications, permits: 22, sewer: 220, years: 2)) == "2027 2028"
  expect outcome(town(applications, permits: 21, sewer: 220, years: 2)) == "2027 -"
  expect outcome(town(applications, permits: 22, sewer: 219, years: 2)) == "2027 -"
}

test "earlier promises count toward the share, and stand even if they exceed it" {
  started = project("Started", 9, [phase(20), phase(2)])
  for (homes, expected) in [(8, "2027 2028, 2028"), (9, "2027 -, 2028"), (20, "2027 -, 2028")] {
    promised = project("Promised", 1, [phase(Homes(homes), granted: 2028)])
    expect outcome(town([started, promised], years: 2)) == expected
  }

  too_many = project("Promised", 1, [phase(21, granted: 2028)])
  expect award(town([too_many], years: 2)) fails :overcommitted(2028)
}

test "a project that can't start gets no commitment" {
  applications = [project("Top", 9, [phase(20)]), project("Next", 8, [phase(1)])]
  expect outcome(town(applications, years: 2)) == "2027, -"
}

test "a future year's reserve is only for those who are eligible" {
  phases = [phase(20), phase(5)]
  expect outcome(town([project("A", 1, phases)], affordable: 15, years: 2)) == "2027 2028"
  expect outcome(town([project("A", 1, phases)], affordable: 16, years: 2)) == "2027 -"
  expect outcome(town([affordable(1, phases)], affordable: 16, years: 2)) == "2027 2028"
}

test "a commitment doesn't take the other reserve, even if promises have cut into the two" {
  // The promise leaves 10 permits in 2028, and the reserves come to 14.
  promised = project("Promised", 0, [phase(10, granted: 2028)])
  for (homes, expected) in [(6, "2028, 2027 2028"), (7, "2028, 2027 -"), (10, "2028, 2027 -")] {
    applications = [promised, affordable(1, [phase(20), phase(Homes(homes))])]
    round = town(applications, affordable: 10, single_lots: 4, years: 2)
    expect outcome(Round { ..round, future_percent: 100 }) == expected
  }
}

test "a commitment leaves a future year's reserve its part of the sewer" {
  for (sewer, expected) in [(4800, "2027 2028"), (4801, "2027 -")] {
    big = project("Big", 1, [phase(16, sewer: 6000), phase(16, sewer: Count(sewer))])
    round = town([big], sewer: 6000, single_lots: 4, years: 2, future_percent: 100)
    expect outcome(round) == expected
  }
}

test "the sewer that's held rounds up, and is only for the other categories" {
  for (category, most) in [(Category.general, 533), (Category.affordable, 866)] {
    for (sewer, expected) in [(most, "2027 2028"), (most + 1, "2027 -")] {
      hill = project("Hill", 1, [phase(20, sewer: 6000), phase(10, sewer: Count(sewer))], category)
      var round = town([hill], sewer: 6000, future_percent: 100)
      round.limits.push(Limits {
        year: 2028,
        permits: 30,
        sewer: 1000,
        affordable_reserve: 10,
        single_lot_reserve: 4,
      })

      expect outcome(round) == expected
    }
  }
}

test "a phase that would take held sewer gets a later year that has room" {
  big = project("Big", 1, [phase(16, sewer: 6000), phase(16, sewer: 4801)])
  var round = town([big], sewer: 6000, single_lots: 4, years: 3, future_percent: 100)
  round.limits[2].single_lot_reserve = 3
  expect outcome(round) == "2027 2029"
}

test "a promise that cuts into held sewer stands, and only a phase that needs none can join it" {
  promised = project("Promised", 0, [phase(1, sewer: 5000, granted: 2028)])
  for (sewer, expected) in [(0, "2028, 2027 2028"), (1, "2028, 2027 -")] {
    big = project("Big", 1, [phase(20, sewer: 0), phase(1, sewer: Count(sewer))])
    round = town([promised, big], sewer: 6000, single_lots: 4, years: 2, future_percent: 100)
    expect outcome(round) == expected
  }
}

test "held sewer that an affordable commitment doesn't need goes to a project that was refused it" {
  // 2028 holds 3,000 at Big's first turn, and nothing once the affordable reserve is used up.
  big = project("Big", 9, [phase(10, sewer: 0), phase(10, sewer: 3500)])
  for (sewer, expected) in [(2500, "2027 2028, 2027 2028"), (2501, "2027 2029, 2027 2028")] {
    depot = affordable(1, [phase(10, sewer: 0), phase(10, sewer: Count(sewer))])
    var round = town([big, depot], sewer: 6000, affordable: 10, years: 3, future_percent: 100)
    round.limits[2].affordable_reserve = 0
    expect outcome(round) == expected
  }
}

test "sewer that's freed partway through a pass goes to the next project in that pass" {
  big = project("Big", 9, [phase(18, sewer: 0), phase(10, sewer: 3500)])
  depot = affordable(5, [phase(1, sewer: 0), phase(10, sewer: 2000)])
  low = project("Low", 1, [phase(1, sewer: 0), phase(10, sewer: 3500)])
  var round = town([big, depot, low], sewer: 6000, years: 2, future_percent: 100)
  round.limits[1].affordable_reserve = 10
  expect outcome(round) == "2027 -, 2027 2028, 2027 2028"
}

test "the largest numbers don't overflow" {
  huge = Int.max_value()
  phases = [huge, huge / 2, 1].map(homes => Phase { homes: Homes(homes), sewer: Count(homes) })
  round =
    town([affordable(huge - 5, phases)], permits: huge, sewer: huge, affordable: huge, years: 2)
  expect outcome(round) == "2027 2028 -"
}

test "the largest reserves hold their sewer to the last unit" {
  huge = Int.max_value()
  for (sewer, expected) in [(1, "2027 2028"), (2, "2027 -")] {
    big = project("Big", 1, [phase(huge, sewer: 0), phase(1, sewer: Count(sewer))])
    round = town([big], permits: huge, sewer: huge, affordable: huge - 2, single_lots: 1, years: 2)
    expect outcome(round) == expected
  }
}
