// These tests run the real main on a simulated machine.
import server/scenarios { CommandResult, run_command }
import ./rounds { Limits, Phase }
import ./samples { built_by, mill_and_birch, phase, project, town }

const demo: [u8] = embed "../demo/2027.json"
const readme: [u8] = embed "../README.md"
const demo_report: [u8] = embed "../test/2027.out"

fn with_tool(scene: fn()) { scenarios.run(main, autostart: false, scene) }

fn demo_text() -> Text { demo.utf8_lossy() }

fn refusal(message: Str) -> CommandResult {
  CommandResult { exit_code: 1, stderr: "permits: {message}\n" }
}

test "plan prints tables" with scenarios {
  with_tool(() => {
    expect run_command("plan -", input: demo_text())
      == CommandResult { stdout: demo_report.utf8_lossy() }
  })
}

test "README.md shows the demo, and just what plan prints for it" {
  expect readme.contains("```json\n{demo_text()}```")
  expect readme.contains("```text\n{demo_report.utf8_lossy()}```")
}

test "plan --json prints the library's plan" with scenarios {
  with_tool(() => {
    run = run_command("plan - --json", input: demo_text())
    expect run.exit_code == 0
    expect json.decode_strict<plans.Plan>(run.stdout) == plans.plan(json.decode<Round>(demo))
  })
}

test "plan --json has just these fields, in this order" with scenarios {
  with_tool(() => {
    hill = built_by("Acme", project("Hill", 90, [phase(12, sewer: 1200), phase(21, sewer: 2100)]))
    input = json.encode(town([hill], sewer: 6000, future_percent: 100))
    run = run_command("plan - --json", input: input)
    expect run.exit_code == 0
    expect run.stdout.words().list().join("")
      == `{"year":2027,"schedule":[{"limits":{"year":2027,`
        + `"permits":20,"sewer":6000,"affordable_reserve":0,"single_lot_reserve":0},`
        + `"grants":[{"project":"Hill","category":"general","phase":1,"homes":12,"sewer":1200,`
        + `"is_new":true}],"free_permits":8,"free_sewer":4800,`
        + `"builders":[{"builder":"Acme","general":12,"affordable":0,"single_lot":0}]}],`
        + `"waiting":[{"project":"Hill","points":90,"next_credit":0,`
        + `"phases":[{"phase":2,"homes":21,"sewer":2100,"reason":"over_cap"}]}]}`
  })
}

test "what next prints can be read as the following round" with scenarios {
  with_tool(() => {
    next = run_command("next -", input: demo_text()).stdout
    plan = json.decode<plans.Plan>(run_command("plan - --json", input: next).stdout)
    expect plan.year == 2028
    expect plan.schedule[0].grants.map(grant => "{grant.project} {grant.phase} {grant.is_new}")
      == ["Orchard Hill 2 false", "Quarry Ridge 1 true"]
  })
}

test "next carries over builders and their limits as entered, and adds none" with scenarios {
  with_tool(() => {
    south = built_by(" ACME", project("South", 80, [phase(21, sewer: 0)]))
    input = json.encode(town([south], years: 2, builder_limit: 0))
    next = run_command("next -", input: input).stdout
    expect next.contains(`"builder": " ACME"`) and next.contains(`"builder_limit": 0`)

    plan = json.parse(run_command("plan - --json", input: next).stdout)
    expect plan.at("schedule").item(0).at("limits").at("builder_limit").int() == 0

    expect not run_command("next -", input: demo_text()).stdout.contains("builder")
  })
}

test "the year 9999 has a plan, but no next round" with scenarios {
  with_tool(() => {
    var round =
      town([project("Hill", 90, [phase(12, sewer: 1200)])], sewer: 6000, future_percent: 100)
    round.year = 9999
    round.limits[0].year = 9999

    plan = json.decode<plans.Plan>(run_command("plan - --json", input: json.encode(round)).stdout)
    expect plan.schedule[0].grants.map(grant => "{grant.project} {grant.homes}") == ["Hill 12"]
    expect run_command("next -", input: json.encode(round))
      == refusal("no round can follow the year 9999")
  })
}

test "a mistake in the round is named, and nothing is awarded" with scenarios {
  with_tool(() => {
    for (from, to, message) in [
      (`"homes": 18`, `"homes": 0`, `"applications[2].phases[0].homes": must be at least 1`),
      (`"sewer": 300}`, `"sewer": -1}`, `"applications[4].phases[0].sewer": can't be negative`),
      (
        `"credit": 5`,
        `"credits": 5`,
        `"applications[2]": line 20: credits isn't allowed here. Did you mean credit?`,
      ),
      (
        `Quarry Ridge`,
        `mill pond`,
        `application "mill pond": another application has the same name`,
      ),
      (
        `"year": 2029`,
        `"year": 2030`,
        "expected limits for 2029: list them year by year, from the round's year",
      ),
      (
        `"homes": 6`,
        `"homes": 41`,
        "the phases already granted for 2027 need more permits or sewer than it has",
      ),
      (`"permits": 30`, `"permits": 11`, "the reserves for 2029 add up to more than its permits"),
      (`Quarry Ridge`, ` `, `application " ": its name is blank`),
      (
        `"score": 71`,
        `"builder": "  ", "score": 71`,
        `application "Mill Pond": its builder's name is blank`,
      ),
      (
        `"permits": 30`,
        `"builder_limit": -1, "permits": 30`,
        `"limits[2].builder_limit": can't be negative`,
      ),
      (`{"homes": 18, "sewer": 5400}`, "", `application "Quarry Ridge": it has no phases`),
      (
        `"homes": 1,`,
        `"homes": 2,`,
        `application "14 Elm Street": a single lot must be one phase of one home`,
      ),
      (
        `"credit": 5`,
        `"credit": 9223372036854775807`,
        `application "Quarry Ridge": its score and credit are too large to add up`,
      ),
      (
        `"homes": 14`,
        `"after": 3, "homes": 14`,
        `application "Orchard Hill": phase 2 can only depend on a phase that's listed before it`,
      ),
      (
        `"granted": 2026`,
        `"granted": 2028`,
        `application "Mill Pond": phase 2 is granted ahead of the phase it depends on`,
      ),
      (
        `"granted": 2027`,
        `"granted": 2030`,
        `application "Mill Pond": phase 2 is granted for a year that has no limits`,
      ),
    ] {
      for command in ["plan -", "next -", "postpone - 'Mill Pond' 2 2029"] {
        expect run_command(command, input: demo_text().replace(from, to)) == refusal(message)
      }
    }
  })
}

test "a refusal names the limits first, then the applications, then the promises" with scenarios {
  with_tool(() => {
    applications = [
      project("Mill", 20, [phase(21, sewer: 2100, granted: 2028)]),
      project("Pond", 20, [phase(21, sewer: 2100, granted: 2027)]),
      project("Oak", 10, []),
      built_by("", project("Elm", 99, [phase(1, sewer: 100)])),
    ]

    var round = town(applications, sewer: 6000, years: 2, future_percent: 100)
    round.limits[1].affordable_reserve = 21
    expect run_command("plan -", input: json.encode(round))
      == refusal("the reserves for 2028 add up to more than its permits")

    round.limits[1].affordable_reserve = 0
    expect run_command("plan -", input: json.encode(round))
      == refusal(`application "Oak": it has no phases`)

    round.applications.truncate(2)
    expect run_command("plan -", input: json.encode(round))
      == refusal("the phases already granted for 2027 need more permits or sewer than it has")
  })
}

test "a project that's entered in two spellings is refused" with scenarios {
  with_tool(() => {
    for (first, second) in [("Mill Pond", "Mill  Pond"), ("Yılmaz Court", "YILMAZ COURT")] {
      applications = [
        project(first, 1, [phase(5, sewer: 500)]),
        project(second, 1, [phase(5, sewer: 500)]),
      ]
      for command in ["plan -", "next -"] {
        expect run_command(command, input: json.encode(town(applications, years: 2)))
          == refusal("application \"{second}\": another application has the same name")
      }
    }
  })
}

fn mill(phases: [Phase], years: Size = 1) -> Text {
  json.encode(town([project("Mill", 1, phases)], sewer: 6000, years: years, future_percent: 100))
}

test "a project whose only promise is mistyped as a past year is refused" with scenarios {
  with_tool(() => {
    for command in ["plan -", "next -"] {
      expect run_command(command, input: mill([phase(15, sewer: 4500, granted: 2017)])) == refusal(
        `application "Mill": it's already finished, since all its phases are granted for past years`
      )
    }
  })
}

test "a promise for this year is accepted, and so is a past one with a phase to come"
    with scenarios {
  with_tool(() => {
    run = run_command("plan - --json", input: mill([phase(15, sewer: 4500, granted: 2027)]))
    expect json.decode<plans.Plan>(run.stdout).schedule[0].free_permits == 5

    unfinished = mill([phase(15, sewer: 4500, granted: 2017), phase(5, sewer: 1500)])
    plan = json.decode<plans.Plan>(run_command("plan - --json", input: unfinished).stdout)
    expect plan.schedule[0].grants.map(grant => grant.phase) == [2]
  })
}

test "postpone prints the same round in next's form, with just that year changed" with scenarios {
  with_tool(() => {
    entered = json.pretty(json.encode(mill_and_birch())) + "\n"
    moved = run_command("postpone - Mill 2 2028", input: entered)
    expect moved == CommandResult { stdout: entered.replace(`"granted": 2027`, `"granted": 2028`) }

    again = run_command("postpone - Mill 2 2030", input: moved.stdout)
    expect again == CommandResult { stdout: entered.replace(`"granted": 2027`, `"granted": 2030`) }
    expect run_command("postpone - ' MILL ' 2 2030", input: entered) == again
  })
}

test "postpone finds a project by another spelling, and keeps its own" with scenarios {
  with_tool(() => {
    court = project("Yılmaz Court", 1, [phase(10, sewer: 1000, granted: 2027)])
    round = town([court], sewer: 6000, years: 2, future_percent: 100, builder_limit: 10)
    run = run_command("postpone - 'YILMAZ  COURT' 1 2028", input: json.encode(round))
    expect run.exit_code == 0
    expect json.decode<Round>(run.stdout) == Round {
      ..round,
      applications: [project("Yılmaz Court", 1, [phase(10, sewer: 1000, granted: 2028)])],
    }
  })
}

test "a refused move names the project and the reason, and prints no round" with scenarios {
  with_tool(() => {
    for (move, message) in [
      ("Oak 1 2028", `1 of "Oak" to 2028: the round has no such project`),
      ("Mill 3 2028", `3 of "Mill" to 2028: the project has no such phase`),
      ("mill 0 2028", `0 of "Mill" to 2028: the project has no such phase`),
      ("Mill -1 2028", `-1 of "Mill" to 2028: the project has no such phase`),
      ("Birch 1 2028", `1 of "Birch" to 2028: the round has no promise for that phase`),
      ("Mill 1 2028", `1 of "Mill" to 2028: it was granted for 2026, which is over`),
      (
        "Mill 2 2027",
        `2 of "Mill" to 2027: it's promised for 2027, and the new year must be later`,
      ),
      ("Mill 2 2031", `2 of "Mill" to 2031: the round has no limits for that year`),
      ("Mill 2 10000", `2 of "Mill" to 10000: the round has no limits for that year`),
    ] {
      expect run_command("postpone - {move}", input: json.encode(mill_and_birch()))
        == refusal("can't postpone phase {message}")
    }
  })
}

fn check_mill_is_refused(round: Round, reason: Str) {
  expect run_command("postpone - Mill 1 2028", input: json.encode(round))
    == refusal("can't postpone phase 1 of \"Mill\" to 2028: {reason}")
}

test "a move that would break one of the town's rules says which" with scenarios {
  with_tool(() => {
    entered =
      mill([phase(6, sewer: 3000, granted: 2027), phase(4, sewer: 1000, granted: 2028)], years: 3)
    expect run_command("postpone - Mill 1 2029", input: entered) == refusal(
      `can't postpone phase 1 of "Mill" to 2029: `
        + "phase 2 depends on it, and is promised for an earlier year"
    )

    round = json.decode<Round>(entered)
    next = round.limits[1]
    for (limits, reason) in [
      (Limits { ..next, permits: 9 }, "that year has too few permits left"),
      (Limits { ..next, sewer: 3999 }, "that year has too little sewer left"),
      (
        Limits { ..next, affordable_reserve: 11 },
        "it would take permits that are reserved for another category",
      ),
      (
        Limits { ..next, affordable_reserve: 7 },
        "it would take sewer that's held for another category's reserve",
      ),
      (
        Limits { ..next, builder_limit: 9 },
        "it wouldn't be within its builder's limit for that year",
      ),
    ] {
      check_mill_is_refused(Round { ..round, limits: [round.limits[0], limits] }, reason)
    }

    halved = Round { ..round, future_percent: 50 }
    check_mill_is_refused(halved, "that year would be committed beyond the future share")
  })
}

test "a move that would break several of the town's rules names the first" with scenarios {
  with_tool(() => {
    applications = [
      built_by("Acme", project("Mill", 20, [phase(8, sewer: 5000, granted: 2027)])),
      built_by("Acme", project("Pond", 20, [phase(4, sewer: 400, granted: 2028)])),
    ]

    var round = town(applications, sewer: 6000, years: 2, future_percent: 50)
    round.limits[1].affordable_reserve = 10
    round.limits[1].builder_limit = 10
    check_mill_is_refused(round, "that year would be committed beyond the future share")

    round.future_percent = 100
    check_mill_is_refused(round, "it would take permits that are reserved for another category")

    round.limits[1].affordable_reserve = 8
    check_mill_is_refused(round, "it would take sewer that's held for another category's reserve")

    round.applications[0].phases[0].sewer = 800
    check_mill_is_refused(round, "it wouldn't be within its builder's limit for that year")
  })
}

test "postpone refuses another project's mistake as plan does" with scenarios {
  with_tool(() => {
    var round = mill_and_birch()
    round.applications[1].builder = "  "
    for command in ["plan -", "postpone - Mill 2 2028"] {
      expect run_command(command, input: json.encode(round))
        == refusal(`application "Birch": its builder's name is blank`)
    }
  })
}

test "postpone needs a project and two numbers" with scenarios {
  with_tool(() => {
    for move in ["Mill two 2028", "Mill 2 soon", "Mill 1.5 2028", "Mill 2", "Mill", ""] {
      run = run_command("postpone - {move}", input: json.encode(mill_and_birch()))
      expect run.exit_code == 2 and run.stdout == ""
    }
  })
}

test "a phase or a year is a wrong command line only if it doesn't fit in 64 bits" with scenarios {
  with_tool(() => {
    entered = mill([phase(8, sewer: 800, granted: 2027)], years: 2)
    largest = "9223372036854775807"
    expect run_command("postpone - Mill {largest} 2028", input: entered) == refusal(
      "can't postpone phase {largest} of \"Mill\" to 2028: the project has no such phase"
    )
    expect run_command("postpone - Mill 1 {largest}", input: entered) == refusal(
      "can't postpone phase 1 of \"Mill\" to {largest}: the round has no limits for that year"
    )

    for move in ["9223372036854775808 2028", "1 9223372036854775808"] {
      run = run_command("postpone - Mill {move}", input: entered)
      expect run.exit_code == 2 and run.stdout == ""
    }
  })
}

test "any name can be postponed, though one that looks like an option follows --" with scenarios {
  with_tool(() => {
    for name in ["14", "help", `A\B "C"`, "\u{c9}cole", "-North"] {
      entered = json.encode(town([project(name, 1, [phase(1, sewer: 0, granted: 2027)])], years: 2))
      run = run_command("postpone - -- '{name}' 1 2028", input: entered)
      expect json.decode<Round>(run.stdout).applications
        == [project(name, 1, [phase(1, sewer: 0, granted: 2028)])]
    }
  })
}

test "a missing file or a wrong command exits with 2" with scenarios {
  with_tool(() => {
    expect run_command("plan x")
      == CommandResult { exit_code: 2, stderr: "permits: \"x\": no such file or folder\n" }
    expect run_command("").exit_code == 2
    expect run_command("--help").stdout.contains("usage")
  })
}

// Changes one byte of the demo, or cuts it short there.
test "a damaged round is either planned or refused" (position: u16, new_byte: u8?) {
  var input = copy demo
  at = Int(position) % input.size
  if new_byte is some(byte) { input[at] = byte } else { input.truncate(at) }

  round = json.decode_strict<Round>(input) catch _ { return }
  plan = plans.plan(round) catch _ { return }
  expect report.text(plan).starts_with("Awards for 2027\n")
}
