// Postpones every phase of generated rounds to every year, and compares each move with the model.
import ../awards
import ../plans
import ../postponements { Reason, Refusal }
import ../rounds { Category, Round }
import ./model
import ./round_checks { cuts_into_reserves, is_over_future_share, within_reach }
import ./towns { Town, overcommitted_year }

test "a sparse town's moves match the model, and do no harm" (town: Town) {
  town.each_round(round => { _ = check_moves(round) })
}

// Tries every phase in every year, and in one more at each end. Returns how each move ended.
pub fn check_moves(round: Round) -> List<Reason?> {
  if overcommitted_year(round) is some(year) {
    expect postponements.postpone(
      round,
      round.applications[0].name,
      1,
      year + 1,
    ) fails rounds.Problem.overcommitted(year)
    return []
  }

  // Once it's awarded, the round has promises for its own year too, in every category.
  var outcomes = List<Reason?>()
  for entered in [round, awards.award(round)] {
    for project, application in entered.applications {
      for at in 0..application.phases.size {
        for year in round.year - 1..=round.year + round.limits.size {
          outcomes.push(check_move(entered, project, at, year))
        }
      }
    }
  }

  outcomes
}

// Tries one move, and returns why it was refused.
fn check_move(round: Round, project: Size, at: Size, year: Int) -> Reason? {
  name = round.applications[project].name
  expected = model.postpone(round, project, at, year)
  moved = postponements.postpone(round, " {name}", at + 1, year) catch Refusal(refusal) {
    expect expected is none and refusal.project == name
    return refusal.reason
  }

  expect expected == moved
  check_move_is_harmless(round, moved)
  none
}

// The round can still be planned, and no future year is strained that wasn't before.
fn check_move_is_harmless(entered: Round, moved: Round) {
  _ = plans.plan(moved)
  for limits in entered.limits[1..] {
    expect is_over_future_share(entered, limits) or not is_over_future_share(moved, limits)
    expect cuts_into_reserves(entered, limits) or not cuts_into_reserves(moved, limits)
    for category in [Category.affordable, Category.single_lot] {
      size = if category is :affordable {
        limits.affordable_reserve
      } else {
        limits.single_lot_reserve
      }

      expect within_reach(moved, limits, category)
        >= min(within_reach(entered, limits, category), size)
    }
  }
}
