import ./samples { built_by, lot, phase, project, town }

fn flaw_in(application: Application) -> Flaw? {
  town([application], years: 2).validate() catch problem {
    :application(_, flaw) = problem else panic("the limits are sound")
    return flaw
  }

  none
}

test "the limits run year by year from the round's year" {
  var round = town([], years: 3)
  round.validate()
  _ = round.limits.remove(1)
  expect round.validate() fails :missing_limits(2028)
  expect town([], years: 0).validate() fails :missing_limits(2027)
  expect Round { ..town([]), year: 2026 }.validate() fails :missing_limits(2026)
}

test "the reserves may take the whole cap, but no more" {
  town([], affordable: 15, single_lots: 5).validate()
  expect town([], affordable: 15, single_lots: 6).validate() fails :reserves_exceed_cap(2027)

  huge = Int.max_value()
  expect town([], permits: huge, affordable: huge, single_lots: huge)
    .validate() fails :reserves_exceed_cap(2027)
}

test "each application has a name of its own" {
  expect flaw_in(lot(" ", 1)) == :blank_name
  expect town([lot("Oak", 1), lot("oak ", 2)]).validate() fails :application("oak ", :repeated_name)
}

test "a builder's name isn't blank, but may be shared, or be a project's" {
  expect flaw_in(built_by(each("", "  ", "\t\u{a0}"), lot("A", 1))) == :blank_builder
  town([built_by("Acme", lot("Acme", 1)), built_by("Acme", lot("B", 1))]).validate()
}

test "a project has phases, and a single lot has just one home" {
  expect flaw_in(project("A", 1, [])) == :no_phases
  expect flaw_in(lot("A", 1)) is none
  expect flaw_in(project("A", 1, [phase(2)], :single_lot)) == :not_one_home
  expect flaw_in(project("A", 1, [phase(1), phase(1)], :single_lot)) == :not_one_home
}

test "there has to be room to add this round's waiting credit" {
  expect flaw_in(lot("A", Int.max_value() - 5)) is none
  expect flaw_in(Application { ..lot("A", Int.max_value() - 5), credit: 1 }) == :too_many_points
}

test "a phase depends only on one that's listed before it" {
  expect flaw_in(project("A", 1, [phase(1), phase(1, after: each(0, 1))])) is none
  expect flaw_in(project("A", 1, [phase(1), phase(1, after: each(2, 3, 99)), phase(1)]))
    == :bad_dependency(2)
}

test "earlier grants have to be in order, and in years that have limits" {
  promised = phase(1, granted: 2027)
  expect flaw_in(project("A", 1, [phase(1, granted: each(2020, 2027)), promised])) is none
  expect flaw_in(project("A", 1, [phase(1, granted: 2028), promised])) == :granted_early(2)
  expect flaw_in(project("A", 1, [phase(1), promised])) == :granted_early(2)
  expect flaw_in(project("A", 1, [phase(1), phase(1, after: 0, granted: 2028)])) is none
  expect flaw_in(project("A", 1, [phase(1, granted: 2029)])) == :granted_beyond_limits(1)
}

test "an application needs a phase that's waiting, or granted for this year or later" {
  past = phase(1, granted: each(1, 2026))
  expect flaw_in(project("A", 1, [past])) == :already_finished
  expect flaw_in(project("A", 1, [past], :single_lot)) == :already_finished
  expect flaw_in(project("A", 1, [past, past])) == :already_finished
  expect flaw_in(project("A", 1, [past, phase(1, granted: each(none, 2027, 2028))])) is none
  expect flaw_in(project("A", 1, [phase(1), Phase { ..past, after: 0 }])) is none
}
