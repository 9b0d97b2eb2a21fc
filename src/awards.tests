import ./samples { phase, project, town }

// The year that each phase gets, application by application, or "-" if it waits.
fn outcome(round: Round) -> Text {
  award(round).applications
    .map(application => application.phases.map(it => it.granted.map(y => "{y}") else "-").join(" "))
    .join(", ")
}

test "the best score goes first, and a smaller project takes what a larger one can't" {
  expect outcome(town([
    project("Low", 1, [phase(8)]),
    project("Middle", 2, [phase(9)]),
    project("Top", 3, [phase(12)]),
  ])) == "2027, -, 2027"

  expect outcome(town([])) == ""
}

test "credit adds to a score, and a tie goes to the longer wait and then the earlier filing" {
  first = project("First", 10, [phase(20)])
  second = project("Second", 10, [phase(20)])
  expect outcome(town([first, second])) == "2027, -"
  expect outcome(town([first, Application { ..second, score: 5, credit: 5 }])) == "-, 2027"
  expect outcome(town([first, Application { ..second, score: 4, credit: 5 }])) == "2027, -"
}

test "a phase is granted whole, within both the cap and the sewer capacity" {
  expect outcome(town([project("A", 1, [phase(20)])], sewer: 200)) == "2027"
  expect outcome(town([project("A", 1, [phase(21)])])) == "-"
  expect outcome(town([project("A", 1, [phase(20)])], sewer: 199)) == "-"
}

test "a phase waits for the one it depends on, and only for that one" {
  expect outcome(town([project("A", 1, [phase(5), phase(30), phase(1)])])) == "2027 - -"
  expect outcome(town([project("A", 1, [phase(5), phase(30), phase(1, after: each(0, 1))])]))
    == "2027 - 2027"
}

test "earlier promises come first, and keep their year" {
  promised = project("Promised", 0, [phase(20, granted: 2026), phase(15, granted: 2027)])
  expect outcome(town([promised, project("New", 99, [phase(6)])])) == "2026 2027, -"

  later = project("Later", 1, [phase(1, granted: 2028)])
  expect outcome(town([later], years: 2)) == "2028"
}

test "a round is refused if its promises already exceed a limit" {
  promised = project("A", 1, [phase(15, granted: 2027)])
  expect award(town([promised], permits: 14)) fails :overcommitted(2027)
  expect award(town([promised], sewer: 149)) fails :overcommitted(2027)
}
