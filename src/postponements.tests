import ./carryover
import ./plans { BuilderPermits }
import ./rounds { Application, Category, Count, Homes, Percent }
import ./samples { built_by, mill_and_birch, phase, project, roomy_town, sized, town }

// Why the move is refused, or none if it's made.
fn refused(round: Round, name: Str, number: Int, year: Int) -> Reason? {
  _ = postpone(round, name, number, year) catch Refusal(refusal) { return refusal.reason }
  none
}

test "a postponed phase is an earlier promise for its new year, and frees its old one" {
  round = mill_and_birch()
  expect plans.plan(round).waiting.map(it => (it.project, it.phases[0].reason))
    == [("Birch", plans.Reason.permits)]

  moved = postpone(round, "Mill", 2, 2028)
  expect moved == roomy_town([
    project("Mill", 20, [sized(8, 800, granted: 2026), sized(12, 1200, granted: 2028)]),
    project("Birch", 50, [sized(10, 1000)]),
  ])

  schedule = plans.plan(moved).schedule
  expect schedule[0].grants.map(it => "{it.project} {it.phase} {it.is_new}") == ["Birch 1 true"]
  expect schedule[1].grants.map(it => "{it.project} {it.phase} {it.is_new}") == ["Mill 2 false"]
  expect schedule.map(year => year.free_permits) == [10, 8, 20, 20]
}

test "a project is found as names are compared, and a phase may be postponed twice" {
  moved = postpone(mill_and_birch(), " MILL ", 2, 2030)
  expect moved.applications[0].name == "Mill"
  expect postpone(postpone(mill_and_birch(), "Mill", 2, 2028), "Mill", 2, 2030) == moved

  accented = roomy_town([project("\u{c9}cole ", 1, [phase(1, granted: 2027)])])
  expect postpone(accented, "e\u{301}cole", 1, 2028).applications[0].name == "\u{c9}cole "
  expect refused(accented, each("ecole", ""), 1, 2028) == :no_such_project
}

test "a project keeps its builder, its credit and its waiting phase" {
  phases = [sized(6, 600, granted: 2028), sized(30, 3000)]
  pond = Application { ..built_by("Acme", project("Pond", 30, phases)), credit: 10 }
  moved = postpone(roomy_town([pond]), "Pond", 1, 2029)
  expect moved.applications
    == [Application { ..pond, phases: [sized(6, 600, granted: 2029), sized(30, 3000)] }]

  schedule = plans.plan(moved).schedule
  expect schedule[1].builders.is_empty()
  expect schedule[2].builders
    == [BuilderPermits { builder: "Acme", general: 6, affordable: 0, single_lot: 0 }]
  expect refused(roomy_town([pond]), "Pond", 1, 2027) == :not_later(2028)
}

test "a postponed single lot is carried into the next round" {
  elm = project("Elm", 10, [sized(1, 100, granted: 2027)], :single_lot)
  expect carryover.next_round(roomy_town([elm])).applications.is_empty()
  expect carryover.next_round(postpone(roomy_town([elm]), "Elm", 1, 2028)).applications
    == [Application { ..elm, phases: [sized(1, 100, granted: 2028)] }]
}

test "only a promise that's still to come moves, and only to a later year that has limits" {
  round = mill_and_birch()
  expect refused(round, "Oak", 1, 2028) == :no_such_project
  expect refused(round, "Mill", each(Int.min_value(), 0, 3, Int.max_value()), 2028)
    == :no_such_phase
  expect refused(round, "Birch", 1, 2028) == :not_promised
  expect refused(round, "Mill", 1, 2028) == :already_past(2026)
  expect refused(round, "Mill", 2, each(Int.min_value(), 2026, 2027)) == :not_later(2027)
  expect refused(round, "Mill", 2, each(2031, 10_000, Int.max_value())) == :no_limits
}

test "a phase that this round would award isn't a promise yet" {
  round = roomy_town([project("New", 1, [phase(20), phase(20)])])
  expect refused(round, "New", each(1, 2), 2030) == :not_promised
}

test "a phase may join one that depends on it, but not pass it" {
  phases = [phase(1, granted: 2027), phase(1, granted: 2028), phase(1, after: 1, granted: 2029)]
  round = roomy_town([project("Chain", 1, phases)])
  expect refused(round, "Chain", 1, 2028) is none
  expect refused(round, "Chain", 1, 2029) == :needed_by(2)

  // The third phase depends on the first, so the second may pass it.
  moved = postpone(round, "Chain", 2, 2030)
  expect refused(moved, "Chain", 1, 2029) is none
  expect refused(moved, "Chain", 1, 2030) == :needed_by(3)
}

test "a round that can't be planned is refused first, even if the move would mend it" {
  var round = mill_and_birch()
  round.limits[0].permits = 11
  expect postpone(round, each("Mill", "Oak"), 2, 2028) fails Problem.overcommitted(2027)

  round.applications[1].builder = "  "
  expect postpone(round, "Mill", 2, 2028) fails Problem.application("Birch", :blank_builder)
}

// A project whose one phase is promised for `year`.
fn promised(
  name: Str,
  homes: Homes,
  sewer: Count,
  year: Year,
  category: Category = :general,
) -> Application {
  project(name, 1, [sized(homes, sewer, granted: year)], category)
}

// Why `mover` can't go to 2028, beside the promises of these others. That year has 20 permits and
// 1,000 of sewer.
fn refused_beside(
  others: [Application],
  mover: Application,
  future_percent: Percent = 100,
  affordable: Count = 0,
  single_lots: Count = 0,
  builder_limit: Count? = none,
) -> Reason? {
  var round = town(others, 20, 1000, affordable, single_lots, 2, future_percent, builder_limit)
  round.applications.push(mover)
  refused(round, mover.name, 1, 2028)
}

test "a move may fill its new year's permits and sewer, but not exceed them" {
  others = [promised("Other", 8, 400, 2028)]
  category = each(Category.general, Category.affordable)
  expect refused_beside(others, promised("A", 12, 600, 2027, category)) is none
  expect refused_beside(others, promised("A", 13, 600, 2027, category)) == :permits
  expect refused_beside(others, promised("A", 12, 601, 2027, category)) == :sewer
}

test "a move stays within the future share, which rounds down" {
  others = [promised("Other", 4, 40, 2028)]
  expect refused_beside(others, promised("A", 6, 500, 2027), future_percent: 54) is none
  expect refused_beside(others, promised("A", 7, 500, 2027), future_percent: 54) == :future_share
  expect refused_beside(others, promised("A", 6, 501, 2027), future_percent: 54) == :future_share
  expect refused_beside([], promised("A", 1, 0, 2027, each(Category.all)), future_percent: 0)
    == :future_share
}

test "a move may use its own reserve, but not another category's" {
  for (category, most) in [(Category.general, 10), (Category.affordable, 16)] {
    fitting = promised("A", Homes(most), 0, 2027, category)
    expect refused_beside([], fitting, affordable: 6, single_lots: 4) is none
    larger = promised("A", Homes(most + 1), 0, 2027, category)
    expect refused_beside([], larger, affordable: 6, single_lots: 4) == :reserved_permits
  }

  lot = promised("Lot", 1, 0, 2027, :single_lot)
  expect refused_beside([], lot, affordable: 19, single_lots: 1) is none
  expect refused_beside([], lot, affordable: 20) == :reserved_permits
}

test "a move leaves the sewer that's held for another category's reserve" {
  expect refused_beside([], promised("A", 1, 800, 2027), single_lots: 4) is none
  expect refused_beside([], promised("A", 1, 801, 2027), single_lots: 4) == :held_sewer
  expect refused_beside([], promised("A", 1, 1000, 2027, :single_lot), single_lots: 4) is none

  // This promise has already cut into that sewer.
  others = [promised("Other", 1, 900, 2028)]
  expect refused_beside(others, promised("A", 1, 0, 2027), single_lots: 4) is none
  expect refused_beside(others, promised("A", 1, 1, 2027), single_lots: 4) == :held_sewer
}

test "a move keeps its builder within the limit, unless it's its only general phase there" {
  others = [built_by("ACME ", promised("Other", 4, 0, 2028))]
  large = promised("A", 7, 0, 2027)
  expect refused_beside(others, built_by("Acme", large), builder_limit: 11) is none
  expect refused_beside(others, built_by("Acme", large), builder_limit: 10) == :builder_limit
  expect refused_beside(others, built_by("Birch", large), builder_limit: 0) is none

  affordable = built_by("Acme", promised("A", 7, 0, 2027, :affordable))
  expect refused_beside(others, affordable, builder_limit: 0) is none

  phases = [phase(7, granted: 2027), phase(4, granted: 2028)]
  expect refused_beside([], project("No builder", 1, phases), builder_limit: 10) == :builder_limit
}

test "a move counts its builder's promises however the name is spaced" {
  applications = [
    built_by("Acme Homes", promised("North", 6, 600, 2027)),
    built_by("Acme  Homes", promised("South", 6, 600, 2028)),
  ]
  round = town(applications, sewer: 6000, years: 2, future_percent: 100, builder_limit: 10)
  expect refused(round, "North", 1, 2028) == :builder_limit
}

test "a single lot can't join another of its builder's" {
  others = [built_by("Acme", promised("Other", 1, 0, 2028, :single_lot))]
  lot = promised("Lot", 1, 0, 2027, :single_lot)
  expect refused_beside(others, built_by("Acme", lot)) == :builder_limit
  expect refused_beside(others, built_by("Birch", lot)) is none
}

test "a move goes ahead of the commitments that the round has yet to make" {
  round = roomy_town([promised("Mill", 12, 0, 2027), project("Oak", 99, [phase(8), phase(20)])])
  expect awards.award(round).applications[1].phases[1].granted == 2028
  expect awards.award(postpone(round, "Mill", 1, 2028)).applications[1].phases[1].granted == 2029
}

test "a promise that stands beyond a lowered limit doesn't stop a move to another year" {
  var round = roomy_town([promised("Mill", 12, 0, each(2027, 2028)), promised("Oak", 8, 0, 2028)])
  round.future_percent = 60
  round.limits[1].affordable_reserve = 20
  expect refused(round, "Mill", 1, 2029) is none
}
