// Runs a small town for several years, and compares each round with a slow model of the rules.
import json
import ./awards
import ./carryover
import ./plans { BuilderPermits, Grant, Plan, Reason, Waiting, WaitingPhase, YearPlan }
import ./postponements { Refusal, postpone }
import ./rounds { Application, Category, Homes, Limits, Phase, Round, Year }
import ./samples
import ./towns { Town, busy_town, each_busy_round, overcommitted_year }

// The model keeps no totals. It lists a year's permits one by one, by the category that has each.
fn permits_given(round: Round, year: Year) -> List<Category> {
  var permits = List<Category>()
  for application in round.applications {
    for phase in application.phases {
      if phase.granted == year { permits.grow_by(phase.homes, application.category) }
    }
  }

  permits
}

fn flow(round: Round, year: Year) -> Int {
  round.applications.flat_map(it => it.phases).filter(it => it.granted == year).sum(it => it.sewer)
}

fn unused_reserve(round: Round, limits: Limits, category: Category) -> Int {
  size = match category {
    :general => 0
    :affordable => limits.affordable_reserve
    :single_lot => limits.single_lot_reserve
  }

  max(0, size - permits_given(round, limits.year).count(it => it == category))
}

// The towns spell their builders in ASCII, apart from what's replaced here.
fn plain_words(name: Str) -> List<Text> {
  name
    .replace("\u{a0}", " ")
    .replace("İ", "i")
    .replace("ı", "i")
    .words()
    .map(word => word.lower_ascii())
}

// The applications of this one's builder.
fn portfolio(round: Round, application: Application) -> List<Application> {
  builder =
    application.builder else return round.applications.filter(it => it.name == application.name)
  round.applications.filter(
    it => it.builder is some(other) and plain_words(other) == plain_words(builder)
  )
}

// The phases of one category that this application's builder has for a year.
fn builder_phases(
  round: Round,
  application: Application,
  category: Category,
  year: Year,
) -> List<Phase> {
  portfolio(round, application)
    .filter(it => it.category == category)
    .flat_map(it => it.phases)
    .filter(phase => phase.granted == year)
}

fn may_follow(phases: [Phase], at: Size, year: Year) -> Bool {
  number = phases[at].after else at
  number == 0 or (phases[number - 1].granted is some(granted) and granted <= year)
}

// Whether a phase that has no permits for this year would be within its builder's limit there.
fn is_within_builder_limit(
  round: Round,
  limits: Limits,
  application: Application,
  phase: Phase,
) -> Bool {
  builder_has = builder_phases(round, application, application.category, limits.year)
  match application.category {
    :general => builder_has.is_empty()
      or limits.builder_limit is none
      or (limits.builder_limit is some(limit)
        and builder_has.sum(it => it.homes) + phase.homes <= limit)
    :single_lot => builder_has.is_empty()
    :affordable => true
  }
}

type Rule =
  | first_from_lot_reserve
  | from_lot_reserve
  | from_affordable_reserve
  | from_anything
  | from_leftovers
  | from_future

// Grants the phase, and takes it back if that has broken a rule.
fn attempt(edit round: Round, project: Size, at: Size, limits: Limits, rule: Rule) {
  application = round.applications[project]
  phase = application.phases[at]
  if phase.granted is not none or not may_follow(application.phases, at, limits.year) { return }

  own = unused_reserve(round, limits, application.category)
  is_within_limit = is_within_builder_limit(round, limits, application, phase)
  round.applications[project].phases[at].granted = limits.year

  permits = permits_given(round, limits.year).size
  sewer = flow(round, limits.year)
  others = Category.all.filter(category => category != application.category)
  held_for_others = others.sum(category => unused_reserve(round, limits, category))
  spares_others = permits + held_for_others <= limits.permits
  is_allowed = permits <= limits.permits and sewer <= limits.sewer and match rule {
    :first_from_lot_reserve =>
      application.category is :single_lot and phase.homes <= own and is_within_limit
    :from_lot_reserve => application.category is :single_lot and phase.homes <= own
    :from_affordable_reserve => application.category is :affordable and phase.homes <= 2 * own
    :from_anything => is_within_limit
    :from_leftovers => true
    :from_future => is_within_limit
      and spares_others
      and (phase.sewer == 0
        or limits.sewer - sewer >= (held_for_others * limits.sewer).ceil_div(limits.permits))
      and permits * 100 <= limits.permits * round.future_percent
      and sewer * 100 <= limits.sewer * round.future_percent
  }

  if not is_allowed { round.applications[project].phases[at].granted = none }
}

fn best_first(round: Round) -> List<Size> {
  List<Size>
    .filled_by(round.applications.size, at => at)
    .sorted_by(at => {
      application = round.applications[at]
      (application.score + application.credit, application.credit, -at)
    })
    .reversed()
}

fn offer(edit round: Round, limits: Limits, rule: Rule) {
  for project in best_first(round) {
    phases = copy round.applications[project].phases
    if rule is :from_future and phases.all(phase => phase.granted is none) { continue }
    for at in 0..phases.size { attempt(edit round, project, at, limits, rule) }
  }
}

fn before_leftovers(entered: Round) -> Round {
  var round = entered
  offer(edit round, entered.limits[0], :first_from_lot_reserve)
  offer(edit round, entered.limits[0], :from_lot_reserve)
  offer(edit round, entered.limits[0], :from_affordable_reserve)
  offer(edit round, entered.limits[0], :from_anything)
  round
}

// Unlike the library, this offers a future year again and again, until nobody gains by it.
fn model(entered: Round) -> Round {
  var round = before_leftovers(entered)
  offer(edit round, entered.limits[0], :from_leftovers)

  for limits in entered.limits[1..] {
    loop {
      before = round
      offer(edit round, limits, :from_future)
      if round == before { break }
    }
  }

  round
}

// The last year that a project has permits for, or 0 if it has none.
fn last_year(application: Application) -> Int {
  application.phases.filter_map(phase => phase.granted).max() else 0
}

fn model_credit(decided: Round, application: Application) -> Int {
  if last_year(application) < decided.year {
    application.credit + decided.waiting_credit
  } else if application.phases.any(phase => phase.granted is none) {
    application.credit
  } else {
    0
  }
}

fn model_next_round(decided: Round) -> Round {
  var next = decided
  next.year += 1
  _ = next.limits.remove(0)
  next.applications.retain(
    it => last_year(it) > decided.year or it.phases.any(phase => phase.granted is none)
  )
  for edit application in next.applications {
    application.credit = model_credit(decided, application)
  }

  next
}

fn model_reason(decided: Round, application: Application, at: Size) -> Reason {
  limits = decided.limits[0]
  phase = application.phases[at]
  Reason.all.first_where(reason => match reason {
    :dependency => not may_follow(application.phases, at, decided.year)
    :over_cap => phase.homes > limits.permits
    :over_sewer => phase.sewer > limits.sewer
    :builder_limit => not is_within_builder_limit(decided, limits, application, phase)
    :permits => permits_given(decided, decided.year).size + phase.homes > limits.permits
    :sewer => flow(decided, decided.year) + phase.sewer > limits.sewer
  }) else panic("the model left a phase waiting for no reason")
}

fn model_builders(decided: Round, year: Year) -> List<BuilderPermits> {
  var rows = List<BuilderPermits>()
  for application in decided.applications {
    builder = application.builder else continue
    if portfolio(decided, application)[0] != application { continue }
    homes = Category.all.map(
      it => builder_phases(decided, application, it, year).sum(phase => phase.homes)
    )
    if homes.sum() == 0 { continue }
    rows.push(BuilderPermits {
      builder,
      general: homes[0],
      affordable: homes[1],
      single_lot: homes[2],
    })
  }

  rows
}

// Unlike the library, this starts from empty years, and files each phase where it belongs.
fn model_plan(entered: Round, decided: Round) -> Plan {
  var schedule = entered.limits.map(limits => YearPlan {
    limits,
    grants: [],
    free_permits: limits.permits,
    free_sewer: limits.sewer,
    builders: model_builders(decided, limits.year),
  })

  var waiting = List<Waiting>()
  for project in best_first(entered) {
    application = decided.applications[project]
    var phases = List<WaitingPhase>()
    for at, phase in application.phases {
      (homes, sewer) = (phase.homes, phase.sewer)
      year = phase.granted else {
        reason = model_reason(decided, application, at)
        phases.push(WaitingPhase { phase: at + 1, homes, sewer, reason })
        continue
      }

      if year < entered.year { continue }
      edit planned = schedule[year - entered.year]
      planned.free_permits -= homes
      planned.free_sewer -= sewer
      planned.grants.push(Grant {
        project: application.name,
        category: application.category,
        phase: at + 1,
        homes,
        sewer,
        is_new: phase != entered.applications[project].phases[at],
      })
    }

    if phases.is_empty() { continue }
    waiting.push(Waiting {
      project: application.name,
      points: application.score + application.credit,
      next_credit: model_credit(decided, application),
      phases,
    })
  }

  Plan { year: entered.year, schedule, waiting }
}

fn check_against_model(round: Round) {
  expected = model(round)
  expect awards.award(round) == expected
  expect awards.award(expected) == expected

  next = carryover.next_round(round)
  expect next == model_next_round(expected)
  expect json.decode_strict<Round>(json.encode(next)) == next

  expect plans.plan(round) == model_plan(round, expected)
}

// The rivals never take the room of an applicant whose reserve covers half of its phase. This looks
// only at the result, and knows nothing of stages.
fn check_protected_from(rivals: [Category], round: Round) {
  var undone = awards.award(round)  // The result, less this round's grants to the rivals.
  for at, application in round.applications {
    if rivals.has(application.category) { undone.applications[at] = application }
  }

  limits = round.limits[0]
  for application in undone.applications {
    if rivals.has(application.category) { continue }
    for at, phase in application.phases {
      has_permits = phase.granted is some(year) and year <= round.year
      was_promised = round.applications.any(
        entered => entered.name == application.name and entered.phases[at].granted is not none
      )
      if has_permits or was_promised or not may_follow(application.phases, at, round.year) {
        continue
      }

      expect phase.homes > 2 * unused_reserve(undone, limits, application.category)
        or phase.homes > limits.permits - permits_given(undone, round.year).size
        or phase.sewer > limits.sewer - flow(undone, round.year)
    }
  }
}

fn is_over_future_share(round: Round, limits: Limits) -> Bool {
  permits_given(round, limits.year).size * 100 > limits.permits * round.future_percent
    or flow(round, limits.year) * 100 > limits.sewer * round.future_percent
}

fn cuts_into_reserves(round: Round, limits: Limits) -> Bool {
  held = Category.all.sum(category => unused_reserve(round, limits, category))
  permits_given(round, limits.year).size + held > limits.permits
}

// Promises stand after a future year's limits are lowered, and the round makes that year no worse.
fn check_strained_years(round: Round) {
  decided = awards.award(round)
  for limits in round.limits[1..] {
    before = permits_given(round, limits.year)
    after = permits_given(decided, limits.year)
    if is_over_future_share(round, limits) { expect after == before }
    if cuts_into_reserves(round, limits) {
      for category in Category.all {
        gained = after.count(it => it == category) - before.count(it => it == category)
        expect 0 <= gained <= unused_reserve(round, limits, category)
      }
    }
  }
}

// The permits of a reserve that its applicants have, or could still get.
fn within_reach(round: Round, limits: Limits, category: Category) -> Int {
  permits = permits_given(round, limits.year)
  permits.count(it => it == category)
    + min(unused_reserve(round, limits, category), limits.permits - permits.size)
}

// A future year's applicants haven't been considered yet, so no round leaves them less.
fn check_future_reserves(round: Round) {
  decided = awards.award(round)
  for limits in round.limits[1..] {
    for category in Category.all {
      expect within_reach(decided, limits, category) >= within_reach(round, limits, category)
    }
  }
}

// If a round gives a future year's sewer to others, each permit that's still reserved has at least
// the year's average left. That goes for either reserve, and for the two together.
fn check_future_sewer(round: Round) {
  decided = awards.award(round)
  groups: List<List<Category>> = [[:affordable], [:single_lot], [:affordable, :single_lot]]
  for eligible in groups {
    var others = copy decided  // The result, less this round's grants to those who are eligible.
    for at, application in round.applications {
      if eligible.has(application.category) { others.applications[at] = application }
    }

    for limits in round.limits[1..] {
      if flow(others, limits.year) == flow(round, limits.year) { continue }
      reserved = eligible.sum(category => unused_reserve(decided, limits, category))
      expect (limits.sewer - flow(others, limits.year)) * limits.permits >= reserved * limits.sewer
    }
  }
}

// Nobody who's still waiting loses credit, and the plan shows what the next round gives them.
fn check_credit_is_kept(round: Round) {
  entered = Map.of(round.applications, it => (it.name, it.credit))
  carried = Map.of(carryover.next_round(round).applications, it => (it.name, it.credit))
  for waiting in plans.plan(round).waiting {
    expect entered.get(waiting.project) is some(credit) and waiting.next_credit >= credit
    expect carried.get(waiting.project) == waiting.next_credit
  }
}

// A builder that gains general permits in a future year is within its limit, or has just one phase.
fn check_commitments_keep_builder_limit(round: Round) {
  decided = awards.award(round)
  for limits in round.limits[1..] {
    limit = limits.builder_limit else continue
    for application in round.applications {
      builder_has = builder_phases(decided, application, :general, limits.year)
      if builder_has == builder_phases(round, application, :general, limits.year) { continue }
      expect builder_has.size == 1 or builder_has.sum(phase => phase.homes) <= limit
    }
  }
}

fn has_room(round: Round, phase: Phase) -> Bool {
  permits_given(round, round.year).size + phase.homes <= round.limits[0].permits
    and flow(round, round.year) + phase.sewer <= round.limits[0].sewer
}

// A project's phases that were ready for this year and within the limit, but didn't get it.
fn missed_within_limit(entered: Round, decided: Round, project: Size) -> List<Phase> {
  application = decided.applications[project]
  var missed = List<Phase>()
  for at, phase in application.phases {
    if entered.applications[project].phases[at].granted is none
        and phase.granted != entered.year
        and may_follow(application.phases, at, entered.year)
        and is_within_builder_limit(decided, entered.limits[0], application, phase) {
      missed.push(phase)
    }
  }

  missed
}

// No phase that's within the limit loses its room to the leftovers.
fn check_leftovers_come_last(round: Round) {
  decided = awards.award(round)
  undone = before_leftovers(round)
  for project in 0..round.applications.size {
    for phase in missed_within_limit(round, decided, project) { expect not has_room(undone, phase) }
  }
}

// The single lots that this round awards to a builder with a promised or a better one.
fn second_lots(entered: Round, decided: Round) -> List<Size> {
  var so_far = entered, seconds = List<Size>()
  for project in best_first(entered) {
    lot = decided.applications[project]
    if lot.category is not :single_lot or lot == entered.applications[project] { continue }
    if not builder_phases(so_far, lot, :single_lot, entered.year).is_empty() {
      seconds.push(project)
    }

    so_far.applications[project] = lot
  }

  seconds
}

// A first lot that waits wouldn't have fitted in the place of all the second ones together.
fn check_first_lots_come_first(round: Round) {
  decided = awards.award(round)
  var undone = copy decided
  for at in second_lots(round, decided) { undone.applications[at] = round.applications[at] }
  for project, application in round.applications {
    if application.category is not :single_lot { continue }
    for phase in missed_within_limit(round, decided, project) { expect not has_room(undone, phase) }
  }
}

fn check_round(round: Round) {
  if overcommitted_year(round) is some(year) {
    expect awards.award(round) fails :overcommitted(year)
    expect plans.plan(round) fails :overcommitted(year)
    expect carryover.next_round(round) fails :overcommitted(year)
    return
  }

  check_against_model(round)
  check_protected_from([:general], round)
  check_protected_from([:general, :affordable], round)
  check_strained_years(round)
  check_future_reserves(round)
  check_future_sewer(round)
  check_credit_is_kept(round)
  check_commitments_keep_builder_limit(round)
  check_leftovers_come_last(round)
  check_first_lots_come_first(round)
}

test "a sparse town's rounds match the model, and keep the rules" (town: Town) {
  town.each_round(check_round)
}

test "a busy town's rounds match the model, and keep the rules" (seed: u64) {
  busy_town(seed).each_round(check_round)
}

test "busy towns often lower a limit after promises were made" {
  var refused = 0, over_share = 0, cut_this_year = 0, cut_later = 0
  each_busy_round(round => {
    check_round(round)
    if overcommitted_year(round) is not none {
      refused += 1
      return
    }

    if round.limits[1..].any(limits => is_over_future_share(round, limits)) { over_share += 1 }
    if cuts_into_reserves(round, round.limits[0]) { cut_this_year += 1 }
    if round.limits[1..].any(limits => cuts_into_reserves(round, limits)) { cut_later += 1 }
  })

  for count in [refused, over_share, cut_this_year, cut_later] { expect count >= 50 }
}

test "busy towns often meet the builder limit" {
  var over_limit = 0, leftovers = 0, seconds = 0, fewer_commitments = 0
  each_busy_round(round => {
    if overcommitted_year(round) is not none { return }
    decided = awards.award(round)
    reasons = plans.plan(round).waiting.flat_map(it => it.phases).map(phase => phase.reason)
    if reasons.has(:builder_limit) { over_limit += 1 }
    if permits_given(before_leftovers(round), round.year) != permits_given(decided, round.year) {
      leftovers += 1
    }

    if not second_lots(round, decided).is_empty() { seconds += 1 }

    var unlimited = copy round
    for edit limits in unlimited.limits[1..] { limits.builder_limit = none }
    if awards.award(unlimited).applications != decided.applications { fewer_commitments += 1 }
  })

  for count in [over_limit, leftovers, seconds, fewer_commitments] { expect count >= 50 }
}

// Busy towns seldom have a phase waiting for a future year whose reserves are cut, so this tries
// every way to reserve, promise and ask for the permits of a small one.
test "a crowded future year matches the model, and keeps the rules" {
  promised = samples.project(
    "Promised",
    1,
    [samples.phase(Homes(each(1..=5)), granted: 2028)],
    each(Category.general, Category.affordable),
  )

  started = samples.project(
    "Started",
    1,
    [samples.phase(5, granted: 2027), samples.phase(Homes(each(1..=5)))],
    each(Category.general, Category.affordable),
  )

  for affordable in 0..=5 {
    for single_lots in 0..=5 - affordable {
      check_round(
        samples.town(
          [promised, started],
          permits: 5,
          affordable: affordable,
          single_lots: single_lots,
          years: 2,
          future_percent: 100,
        )
      )
    }
  }
}

fn is_in_plan(plan: Plan, name: Str) -> Bool {
  plan.waiting.any(it => it.project == name)
    or plan.schedule.any(year => year.grants.any(grant => grant.project == name))
}

// Moves all of one project's years by the same amount, as a slip of the planner's might.
test "a project with mistyped years is in the plan, or is named in a refusal" (seed: u64) {
  busy_town(seed).each_round(round => {
    for at, application in round.applications {
      for slip in [-10, -2, -1, 1] {
        var mistyped = copy round
        for edit phase in mistyped.applications[at].phases {
          phase.granted = phase.granted.map(year => Year(year + slip))
        }

        plan = plans.plan(mistyped) catch problem {
          match problem {
            :application(name, _) => expect name == application.name
            else =>
              expect overcommitted_year(mistyped) is some(year) and problem == :overcommitted(year)
          }

          continue
        }

        expect is_in_plan(plan, application.name)
      }
    }
  })
}

// Takes the promise back, and asks for the new year as a commitment would. Returns none if the move
// can't be made.
fn model_postponed(entered: Round, project: Size, at: Size, year: Int) -> Round? {
  promised = try entered.applications[project].phases[at].granted
  limits = try entered.limits.first_where(it => it.year == year)
  if promised < entered.year or year <= promised { return none }

  var round = entered
  round.applications[project].phases[at].granted = none
  attempt(edit round, project, at, limits, :from_future)
  phases = round.applications[project].phases
  if phases[at].granted is none { return none }
  for other, phase in phases {
    if phase.granted is some(granted) and not may_follow(phases, other, granted) { return none }
  }

  round
}

// The round can still be planned, and no future year is strained that wasn't before.
fn check_move_is_harmless(entered: Round, moved: Round) {
  _ = plans.plan(moved)
  for limits in entered.limits[1..] {
    expect is_over_future_share(entered, limits) or not is_over_future_share(moved, limits)
    expect cuts_into_reserves(entered, limits) or not cuts_into_reserves(moved, limits)
    for category in [Category.affordable, Category.single_lot] {
      size = if category is :affordable {
        limits.affordable_reserve
      } else {
        limits.single_lot_reserve
      }

      expect within_reach(moved, limits, category)
        >= min(within_reach(entered, limits, category), size)
    }
  }
}

// Tries one move, and returns why it was refused.
fn check_move(round: Round, project: Size, at: Size, year: Int) -> postponements.Reason? {
  name = round.applications[project].name
  expected = model_postponed(round, project, at, year)
  moved = postpone(round, " {name}", at + 1, year) catch Refusal(refusal) {
    expect expected is none and refusal.project == name
    return refusal.reason
  }

  expect expected == moved
  check_move_is_harmless(round, moved)
  none
}

// Tries every phase in every year, and in one more at each end. Returns how each move ended.
fn check_moves(round: Round) -> List<postponements.Reason?> {
  if overcommitted_year(round) is some(year) {
    expect postpone(
      round,
      round.applications[0].name,
      1,
      year + 1,
    ) fails rounds.Problem.overcommitted(year)
    return []
  }

  // Once it's awarded, the round has promises for its own year too, in every category.
  var outcomes = List<postponements.Reason?>()
  for entered in [round, awards.award(round)] {
    for project, application in entered.applications {
      for at in 0..application.phases.size {
        for year in round.year - 1..=round.year + round.limits.size {
          outcomes.push(check_move(entered, project, at, year))
        }
      }
    }
  }

  outcomes
}

test "a sparse town's moves match the model, and do no harm" (town: Town) {
  town.each_round(round => { _ = check_moves(round) })
}

test "busy towns' moves match the model, do no harm, and often meet each rule" {
  var outcomes = List<postponements.Reason?>()
  for seed in 0..200 {
    busy_town(u64(seed)).each_round(round => outcomes.append(check_moves(round)))
  }

  expect outcomes.count(it => it is none) >= 50
  expect outcomes.count(it => it is some(:needed_by(_))) >= 50
  shortages: List<postponements.Reason> = [
    :permits,
    :sewer,
    :future_share,
    :reserved_permits,
    :held_sewer,
    :builder_limit,
  ]
  for reason in shortages { expect outcomes.count(it => it == reason) >= 50 }
}
