import ./samples { lot, phase, project, town }

// The year that each phase gets, application by application, or "-" if it waits.
fn outcome(round: Round) -> Text {
  award(round).applications
    .map(application => application.phases.map(it => it.granted.map(y => "{y}") else "-").join(" "))
    .join(", ")
}

test "the best score goes first, and a smaller project takes what a larger one can't" {
  expect outcome(town([
    project("Low", 1, [phase(8)]),
    project("Middle", 2, [phase(9)]),
    project("Top", 3, [phase(12)]),
  ])) == "2027, -, 2027"

  expect outcome(town([])) == ""
}

test "credit adds to a score, and a tie goes to the longer wait and then the earlier filing" {
  first = project("First", 10, [phase(20)])
  second = project("Second", 10, [phase(20)])
  expect outcome(town([first, second])) == "2027, -"
  expect outcome(town([first, Application { ..second, score: 5, credit: 5 }])) == "-, 2027"
  expect outcome(town([first, Application { ..second, score: 4, credit: 5 }])) == "2027, -"
}

test "a phase is granted whole, within both the cap and the sewer capacity" {
  expect outcome(town([project("A", 1, [phase(20)])], sewer: 200)) == "2027"
  expect outcome(town([project("A", 1, [phase(21)])])) == "-"
  expect outcome(town([project("A", 1, [phase(20)])], sewer: 199)) == "-"
}

test "a phase waits for the one it depends on, and only for that one" {
  expect outcome(town([project("A", 1, [phase(5), phase(30), phase(1)])])) == "2027 - -"
  expect outcome(town([project("A", 1, [phase(5), phase(30), phase(1, after: each(0, 1))])]))
    == "2027 - 2027"
}

test "earlier promises come first, and keep their year" {
  promised = project("Promised", 0, [phase(20, granted: 2026), phase(15, granted: 2027)])
  expect outcome(town([promised, project("New", 99, [phase(6)])])) == "2026 2027, -"

  later = project("Later", 1, [phase(1, granted: 2028)])
  expect outcome(town([later], years: 2)) == "2028"
}

test "a round is refused if its promises already exceed a limit" {
  promised = project("A", 1, [phase(15, granted: 2027)])
  expect award(town([promised], permits: 14)) fails :overcommitted(2027)
  expect award(town([promised], sewer: 149)) fails :overcommitted(2027)
}

fn affordable(score: Count, phases: [Phase]) -> Application {
  project("Affordable {score}", score, phases, :affordable)
}

test "eligible applicants get their reserves ahead of a better score" {
  applications = [project("Top", 99, [phase(20)]), affordable(1, [phase(6)]), lot("Lot", 0)]
  expect outcome(town(applications, affordable: 6, single_lots: 1)) == "-, 2027, 2027"
  expect outcome(town(applications)) == "2027, -, -"
}

test "a reserve isn't left without sewer" {
  applications = [project("Top", 99, [phase(10)]), lot("Lot", 0)]
  expect outcome(town(applications, sewer: 100, single_lots: 1)) == "-, 2027"
}

test "unused reserves open to the best score, even if it needs them to fit" {
  applications = [project("Top", 99, [phase(19)]), project("Small", 50, [phase(5)]), lot("Lot", 0)]
  expect outcome(town(applications, affordable: 6, single_lots: 4)) == "2027, -, 2027"
}

test "once a reserve is used up, its applicants compete by score" {
  applications = [lot("A", 1), lot("B", 2), lot("C", 3), project("General", 9, [phase(18)])]
  expect outcome(town(applications, single_lots: 1)) == "-, 2027, 2027, 2027"
}

test "a phase may top up its reserve if that covers at least half of it" {
  top = project("Top", 99, [phase(15)])
  expect outcome(town([top, affordable(1, [phase(12)])], affordable: 6)) == "-, 2027"
  expect outcome(town([top, affordable(1, [phase(13)])], affordable: 6)) == "2027, -"
}

test "a top-up never takes the other reserve" {
  applications = [affordable(99, [phase(20)]), lot("Lot", 0)]
  expect outcome(town(applications, affordable: 19, single_lots: 1)) == "-, 2027"
}

test "promises that cut into the reserves don't open what's left of them early" {
  promised = project("Promised", 99, [phase(17, granted: 2027), phase(3)])
  expect outcome(town([promised, lot("Lot", 0)], affordable: 5, single_lots: 5)) == "2027 -, 2027"
}
