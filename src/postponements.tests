import ./carryover
import ./plans { BuilderPermits }
import ./rounds { Application, Category, Count, Homes, Phase }
import ./samples { built_by, lot, mill_and_birch, phase, project, roomy_town, town }

// Why the move is refused, or none if it's made.
fn refused(round: Round, name: Str, number: Int, year: Int) -> Reason? {
  _ = postpone(round, name, number, year) catch Refusal(refusal) { return refusal.reason }
  none
}

test "a postponed phase is an earlier promise for its new year, and frees its old one" {
  round = mill_and_birch()
  expect plans.plan(round).waiting.map(it => (it.project, it.phases[0].reason))
    == [("Birch", plans.Reason.permits)]

  moved = postpone(round, "Mill", 2, 2028)
  expect moved == roomy_town([
    project("Mill", 20, [
      phase(8, sewer: 800, granted: 2026),
      phase(12, sewer: 1200, granted: 2028),
    ]),
    project("Birch", 50, [phase(10, sewer: 1000)]),
  ])

  schedule = plans.plan(moved).schedule
  expect schedule[0].grants.map(it => "{it.project} {it.phase} {it.is_new}") == ["Birch 1 true"]
  expect schedule[1].grants.map(it => "{it.project} {it.phase} {it.is_new}") == ["Mill 2 false"]
  expect schedule.map(year => year.free_permits) == [10, 8, 20, 20]
}

test "a project is found as names are compared, and a phase may be postponed twice" {
  moved = postpone(mill_and_birch(), " MILL ", 2, 2030)
  expect moved.applications[0].name == "Mill"
  expect postpone(postpone(mill_and_birch(), "Mill", 2, 2028), "Mill", 2, 2030) == moved

  accented = roomy_town([project("\u{c9}cole ", 1, [phase(1, granted: 2027)])])
  expect postpone(accented, "e\u{301}cole", 1, 2028).applications[0].name == "\u{c9}cole "
  expect refused(accented, each("ecole", ""), 1, 2028) == :no_such_project
}

test "a project keeps its builder, its credit and its waiting phase" {
  phases = [phase(6, sewer: 600, granted: 2028), phase(30, sewer: 3000)]
  pond = Application { ..built_by("Acme", project("Pond", 30, phases)), credit: 10 }
  moved = postpone(roomy_town([pond]), "Pond", 1, 2029)
  expect moved.applications == [
    Application { ..pond, phases: [phase(6, sewer: 600, granted: 2029), phase(30, sewer: 3000)] },
  ]

  schedule = plans.plan(moved).schedule
  expect schedule[1].builders.is_empty()
  expect schedule[2].builders
    == [BuilderPermits { builder: "Acme", general: 6, affordable: 0, single_lot: 0 }]
  expect refused(roomy_town([pond]), "Pond", 1, 2027) == :not_later(2028)
}

test "a postponed single lot is carried into the next round" {
  elm = lot("Elm", 10, sewer: 100, granted: 2027)
  expect carryover.next_round(roomy_town([elm])).applications.is_empty()
  expect carryover.next_round(postpone(roomy_town([elm]), "Elm", 1, 2028)).applications
    == [Application { ..elm, phases: [phase(1, sewer: 100, granted: 2028)] }]
}

test "only a promise that's still to come moves, and only to a later year that has limits" {
  round = mill_and_birch()
  expect refused(round, "Oak", 1, 2028) == :no_such_project
  expect refused(round, "Mill", each(Int.min_value(), 0, 3, Int.max_value()), 2028)
    == :no_such_phase
  expect refused(round, "Birch", 1, 2028) == :not_promised
  expect refused(round, "Mill", 1, 2028) == :already_past(2026)
  expect refused(round, "Mill", 2, each(Int.min_value(), 2026, 2027)) == :not_later(2027)
  expect refused(round, "Mill", 2, each(2031, 10_000, Int.max_value())) == :no_limits
}

test "a phase that this round would award isn't a promise yet" {
  round = roomy_town([project("New", 1, [phase(20), phase(20)])])
  expect refused(round, "New", each(1, 2), 2030) == :not_promised
}

test "a phase may join one that depends on it, but not pass it" {
  phases = [phase(1, granted: 2027), phase(1, granted: 2028), phase(1, after: 1, granted: 2029)]
  round = roomy_town([project("Chain", 1, phases)])
  expect refused(round, "Chain", 1, 2028) is none
  expect refused(round, "Chain", 1, 2029) == :needed_by(2)

  // The third phase depends on the first, so the second may pass it.
  moved = postpone(round, "Chain", 2, 2030)
  expect refused(moved, "Chain", 1, 2029) is none
  expect refused(moved, "Chain", 1, 2030) == :needed_by(3)
}

test "a round that can't be planned is refused first, even if the move would mend it" {
  var round = mill_and_birch()
  round.limits[0].permits = 11
  expect postpone(round, each("Mill", "Oak"), 2, 2028) fails Problem.overcommitted(2027)

  round.applications[1].builder = "  "
  expect postpone(round, "Mill", 2, 2028) fails Problem.application("Birch", :blank_builder)
}

// Adds a project whose one phase is promised for 2027, and says why that can't move to 2028.
fn refused_in(
  take round: Round,
  moving: Phase,
  category: Category = :general,
  builder: Text? = none,
) -> Reason? {
  mover = project("Mover", 1, [Phase { ..moving, granted: 2027 }], category)
  round.applications.push(Application { ..mover, builder })
  refused(round, "Mover", 1, 2028)
}

test "a move may fill its new year's permits and sewer, but not exceed them" {
  other = project("Other", 1, [phase(8, sewer: 400, granted: 2028)])
  round = town([other], years: 2, future_percent: 100)
  category = each(Category.general, Category.affordable)
  expect refused_in(round, phase(12, sewer: 600), category) is none
  expect refused_in(round, phase(13, sewer: 600), category) == :permits
  expect refused_in(round, phase(12, sewer: 601), category) == :sewer
}

test "a move stays within the future share, which rounds down" {
  other = project("Other", 1, [phase(4, sewer: 40, granted: 2028)])
  round = town([other], years: 2, future_percent: 54)
  expect refused_in(round, phase(6, sewer: 500)) is none
  expect refused_in(round, phase(7, sewer: 500)) == :future_share
  expect refused_in(round, phase(6, sewer: 501)) == :future_share

  closed = town([], years: 2, future_percent: 0)
  expect refused_in(closed, phase(1, sewer: 0), each(Category.all)) == :future_share
}

test "a move may use its own reserve, but not another category's" {
  round = town([], affordable: 6, single_lots: 4, years: 2, future_percent: 100)
  for (category, most) in [(Category.general, 10), (Category.affordable, 16)] {
    expect refused_in(round, phase(Homes(most), sewer: 0), category) is none
    expect refused_in(round, phase(Homes(most + 1), sewer: 0), category) == :reserved_permits
  }

  one_for_lots = town([], affordable: 19, single_lots: 1, years: 2, future_percent: 100)
  expect refused_in(one_for_lots, phase(1, sewer: 0), :single_lot) is none
  none_for_lots = town([], affordable: 20, years: 2, future_percent: 100)
  expect refused_in(none_for_lots, phase(1, sewer: 0), :single_lot) == :reserved_permits
}

test "a move leaves the sewer that's held for another category's reserve" {
  var round = town([], single_lots: 4, years: 2, future_percent: 100)
  expect refused_in(round, phase(1, sewer: 800)) is none
  expect refused_in(round, phase(1, sewer: 801)) == :held_sewer
  expect refused_in(round, phase(1, sewer: 1000), :single_lot) is none

  // This promise has already cut into that sewer.
  round.applications.push(project("Other", 1, [phase(1, sewer: 900, granted: 2028)]))
  expect refused_in(round, phase(1, sewer: 0)) is none
  expect refused_in(round, phase(1, sewer: 1)) == :held_sewer
}

test "a move keeps its builder within the limit, unless it's its only general phase there" {
  other = built_by("ACME ", project("Other", 1, [phase(4, sewer: 0, granted: 2028)]))
  cases: List<(Count, Category, Text, Reason?)> = [
    (11, :general, "Acme", none),
    (10, :general, "Acme", :builder_limit),
    (0, :general, "Birch", none),
    (0, :affordable, "Acme", none),
  ]

  for (limit, category, builder, expected) in cases {
    round = town([other], years: 2, future_percent: 100, builder_limit: limit)
    expect refused_in(round, phase(7, sewer: 0), category, builder) == expected
  }

  alone = project("No builder", 1, [phase(7, granted: 2027), phase(4, granted: 2028)])
  round = town([alone], years: 2, future_percent: 100, builder_limit: 10)
  expect refused(round, "No builder", 1, 2028) == :builder_limit
}

test "a single lot can't join another of its builder's" {
  other = built_by("Acme", lot("Other", 1, sewer: 0, granted: 2028))
  round = town([other], years: 2, future_percent: 100)
  expect refused_in(round, phase(1, sewer: 0), :single_lot, builder: "Acme") == :builder_limit
  expect refused_in(round, phase(1, sewer: 0), :single_lot, builder: "Birch") is none
}

test "a move goes ahead of the commitments that the round has yet to make" {
  round = roomy_town([
    project("Mill", 1, [phase(12, sewer: 0, granted: 2027)]),
    project("Oak", 99, [phase(8), phase(20)]),
  ])
  expect awards.award(round).applications[1].phases[1].granted == 2028
  expect awards.award(postpone(round, "Mill", 1, 2028)).applications[1].phases[1].granted == 2029
}

test "a promise that stands beyond a lowered limit doesn't stop a move to another year" {
  var round = roomy_town([
    project("Mill", 1, [phase(12, sewer: 0, granted: each(2027, 2028))]),
    project("Oak", 1, [phase(8, sewer: 0, granted: 2028)]),
  ])
  round.future_percent = 60
  round.limits[1].affordable_reserve = 20
  expect refused(round, "Mill", 1, 2029) is none
}
