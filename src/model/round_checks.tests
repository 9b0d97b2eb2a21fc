// Compares generated rounds with the model, and checks each rule by itself. The tests come first,
// then `check_round`, which lists the checks, and then those in the same order.
import json
import ../awards
import ../carryover
import ../plans { Plan }
import ../rounds { Category, Homes, Limits, Phase, Round, Year }
import ../samples
import ./model {
  best_first, builder_phases, flow, is_within_builder_limit, may_follow, permits_given,
  unused_reserve,
}
import ./towns { Town, busy_town, overcommitted_year }

test "a sparse town's rounds match the model, and keep the rules" (town: Town) {
  town.each_round(check_round)
}

test "a busy town's rounds match the model, and keep the rules" (seed: u64) {
  busy_town(seed).each_round(check_round)
}

// Busy towns seldom have a phase waiting for a future year whose reserves are cut, so this tries
// every way to reserve, promise and ask for the permits of a small one.
test "a crowded future year matches the model, and keeps the rules" {
  promised = samples.project(
    "Promised",
    1,
    [samples.phase(Homes(each(1..=5)), granted: 2028)],
    each(Category.general, Category.affordable),
  )

  started = samples.project(
    "Started",
    1,
    [samples.phase(5, granted: 2027), samples.phase(Homes(each(1..=5)))],
    each(Category.general, Category.affordable),
  )

  for affordable in 0..=5 {
    for single_lots in 0..=5 - affordable {
      check_round(
        samples.town(
          [promised, started],
          permits: 5,
          affordable: affordable,
          single_lots: single_lots,
          years: 2,
          future_percent: 100,
        )
      )
    }
  }
}

// Moves all of one project's years by the same amount, as a slip of the planner's might.
test "a project with mistyped years is in the plan, or is named in a refusal" (seed: u64) {
  busy_town(seed).each_round(round => {
    for at, application in round.applications {
      for slip in [-10, -2, -1, 1] {
        var mistyped = copy round
        for edit phase in mistyped.applications[at].phases {
          phase.granted = phase.granted.map(year => Year(year + slip))
        }

        plan = plans.plan(mistyped) catch problem {
          match problem {
            :application(name, _) => expect name == application.name
            else =>
              expect overcommitted_year(mistyped) is some(year) and problem == :overcommitted(year)
          }

          continue
        }

        expect is_in_plan(plan, application.name)
      }
    }
  })
}

fn is_in_plan(plan: Plan, name: Str) -> Bool {
  plan.waiting.any(it => it.project == name)
    or plan.schedule.any(year => year.grants.any(grant => grant.project == name))
}

pub fn check_round(round: Round) {
  if overcommitted_year(round) is some(year) {
    expect awards.award(round) fails :overcommitted(year)
    expect plans.plan(round) fails :overcommitted(year)
    expect carryover.next_round(round) fails :overcommitted(year)
    return
  }

  check_against_model(round)
  check_reserves_protect_from([:general], round)
  check_reserves_protect_from([:general, :affordable], round)
  check_strained_years_get_no_worse(round)
  check_future_reserves_stay_closed(round)
  check_held_sewer_is_left(round)
  check_credit_is_kept(round)
  check_commitments_keep_builder_limit(round)
  check_leftovers_come_last(round)
  check_first_lots_come_first(round)
}

fn check_against_model(round: Round) {
  expected = model.award(round)
  expect awards.award(round) == expected
  expect awards.award(expected) == expected

  next = carryover.next_round(round)
  expect next == model.next_round(expected)
  expect json.decode_strict<Round>(json.encode(next)) == next

  expect plans.plan(round) == model.plan(round, expected)
}

// The rivals never take the room of an applicant whose reserve covers half of its phase. This looks
// only at the result, and knows nothing of stages.
fn check_reserves_protect_from(rivals: [Category], round: Round) {
  var undone = awards.award(round)  // The result, less this round's grants to the rivals.
  for at, application in round.applications {
    if rivals.has(application.category) { undone.applications[at] = application }
  }

  limits = round.limits[0]
  for application in undone.applications {
    if rivals.has(application.category) { continue }
    for at, phase in application.phases {
      has_permits = phase.granted is some(year) and year <= round.year
      was_promised = round.applications.any(
        entered => entered.name == application.name and entered.phases[at].granted is not none
      )
      if has_permits or was_promised or not may_follow(application.phases, at, round.year) {
        continue
      }

      expect phase.homes > 2 * unused_reserve(undone, limits, application.category)
        or phase.homes > limits.permits - permits_given(undone, round.year).size
        or phase.sewer > limits.sewer - flow(undone, round.year)
    }
  }
}

// Promises stand after a future year's limits are lowered, and the round makes that year no worse.
fn check_strained_years_get_no_worse(round: Round) {
  decided = awards.award(round)
  for limits in round.limits[1..] {
    before = permits_given(round, limits.year)
    after = permits_given(decided, limits.year)
    if is_over_future_share(round, limits) { expect after == before }
    if cuts_into_reserves(round, limits) {
      for category in Category.all {
        gained = after.count(it => it == category) - before.count(it => it == category)
        expect 0 <= gained <= unused_reserve(round, limits, category)
      }
    }
  }
}

pub fn is_over_future_share(round: Round, limits: Limits) -> Bool {
  permits_given(round, limits.year).size * 100 > limits.permits * round.future_percent
    or flow(round, limits.year) * 100 > limits.sewer * round.future_percent
}

pub fn cuts_into_reserves(round: Round, limits: Limits) -> Bool {
  held = Category.all.sum(category => unused_reserve(round, limits, category))
  permits_given(round, limits.year).size + held > limits.permits
}

// A future year's applicants haven't been considered yet, so no round leaves them less.
fn check_future_reserves_stay_closed(round: Round) {
  decided = awards.award(round)
  for limits in round.limits[1..] {
    for category in Category.all {
      expect within_reach(decided, limits, category) >= within_reach(round, limits, category)
    }
  }
}

// The permits of a reserve that its applicants have, or could still get.
pub fn within_reach(round: Round, limits: Limits, category: Category) -> Int {
  permits = permits_given(round, limits.year)
  permits.count(it => it == category)
    + min(unused_reserve(round, limits, category), limits.permits - permits.size)
}

// If a round gives a future year's sewer to others, each permit that's still reserved has at least
// the year's average left. That goes for either reserve, and for the two together.
fn check_held_sewer_is_left(round: Round) {
  decided = awards.award(round)
  groups: List<List<Category>> = [[:affordable], [:single_lot], [:affordable, :single_lot]]
  for eligible in groups {
    var others = copy decided  // The result, less this round's grants to those who are eligible.
    for at, application in round.applications {
      if eligible.has(application.category) { others.applications[at] = application }
    }

    for limits in round.limits[1..] {
      if flow(others, limits.year) == flow(round, limits.year) { continue }
      reserved = eligible.sum(category => unused_reserve(decided, limits, category))
      expect (limits.sewer - flow(others, limits.year)) * limits.permits >= reserved * limits.sewer
    }
  }
}

// Nobody who's still waiting loses credit, and the plan shows what the next round gives them.
fn check_credit_is_kept(round: Round) {
  entered = Map.of(round.applications, it => (it.name, it.credit))
  carried = Map.of(carryover.next_round(round).applications, it => (it.name, it.credit))
  for waiting in plans.plan(round).waiting {
    expect entered.get(waiting.project) is some(credit) and waiting.next_credit >= credit
    expect carried.get(waiting.project) == waiting.next_credit
  }
}

// A builder that gains general permits in a future year is within its limit, or has just one phase.
fn check_commitments_keep_builder_limit(round: Round) {
  decided = awards.award(round)
  for limits in round.limits[1..] {
    limit = limits.builder_limit else continue
    for application in round.applications {
      builder_has = builder_phases(decided, application, :general, limits.year)
      if builder_has == builder_phases(round, application, :general, limits.year) { continue }
      expect builder_has.size == 1 or builder_has.sum(phase => phase.homes) <= limit
    }
  }
}

// No phase that's within the limit loses its room to the leftovers.
fn check_leftovers_come_last(round: Round) {
  decided = awards.award(round)
  undone = model.before_leftovers(round)
  for project in 0..round.applications.size {
    for phase in missed_within_limit(round, decided, project) { expect not has_room(undone, phase) }
  }
}

fn has_room(round: Round, phase: Phase) -> Bool {
  permits_given(round, round.year).size + phase.homes <= round.limits[0].permits
    and flow(round, round.year) + phase.sewer <= round.limits[0].sewer
}

// A project's phases that were ready for this year and within the limit, but didn't get it.
fn missed_within_limit(entered: Round, decided: Round, project: Size) -> List<Phase> {
  application = decided.applications[project]
  var missed = List<Phase>()
  for at, phase in application.phases {
    if entered.applications[project].phases[at].granted is none
        and phase.granted != entered.year
        and may_follow(application.phases, at, entered.year)
        and is_within_builder_limit(decided, entered.limits[0], application, phase) {
      missed.push(phase)
    }
  }

  missed
}

// A first lot that waits wouldn't have fitted in the place of all the second ones together.
fn check_first_lots_come_first(round: Round) {
  decided = awards.award(round)
  var undone = copy decided
  for at in second_lots(round, decided) { undone.applications[at] = round.applications[at] }
  for project, application in round.applications {
    if application.category is not :single_lot { continue }
    for phase in missed_within_limit(round, decided, project) { expect not has_room(undone, phase) }
  }
}

// The single lots that this round awards to a builder with a promised or a better one.
pub fn second_lots(entered: Round, decided: Round) -> List<Size> {
  var so_far = entered, seconds = List<Size>()
  for project in best_first(entered) {
    lot = decided.applications[project]
    if lot.category is not :single_lot or lot == entered.applications[project] { continue }
    if not builder_phases(so_far, lot, :single_lot, entered.year).is_empty() {
      seconds.push(project)
    }

    so_far.applications[project] = lot
  }

  seconds
}
