// Counts what a fixed set of busy towns covers, so that no check passes for lack of cases. The
// first and the last test also run the checks on those towns.
import ../awards
import ../plans
import ../postponements { Reason }
import ./model { permits_given }
import ./move_checks { check_moves }
import ./round_checks { check_round, cuts_into_reserves, is_over_future_share, second_lots }
import ./towns { busy_town, each_busy_round, overcommitted_year }

test "busy towns often lower a limit after promises were made" {
  var refused = 0, over_share = 0, cut_this_year = 0, cut_later = 0
  each_busy_round(round => {
    check_round(round)
    if overcommitted_year(round) is not none {
      refused += 1
      return
    }

    if round.limits[1..].any(limits => is_over_future_share(round, limits)) { over_share += 1 }
    if cuts_into_reserves(round, round.limits[0]) { cut_this_year += 1 }
    if round.limits[1..].any(limits => cuts_into_reserves(round, limits)) { cut_later += 1 }
  })

  for count in [refused, over_share, cut_this_year, cut_later] { expect count >= 50 }
}

test "busy towns often meet the builder limit" {
  var over_limit = 0, leftovers = 0, seconds = 0, fewer_commitments = 0
  each_busy_round(round => {
    if overcommitted_year(round) is not none { return }
    decided = awards.award(round)
    reasons = plans.plan(round).waiting.flat_map(it => it.phases).map(phase => phase.reason)
    if reasons.has(:builder_limit) { over_limit += 1 }
    if permits_given(model.before_leftovers(round), round.year)
        != permits_given(decided, round.year) {
      leftovers += 1
    }

    if not second_lots(round, decided).is_empty() { seconds += 1 }

    var unlimited = copy round
    for edit limits in unlimited.limits[1..] { limits.builder_limit = none }
    if awards.award(unlimited).applications != decided.applications { fewer_commitments += 1 }
  })

  for count in [over_limit, leftovers, seconds, fewer_commitments] { expect count >= 50 }
}

test "busy towns' moves match the model, do no harm, and often meet each rule" {
  var outcomes = List<Reason?>()
  for seed in 0..200 {
    busy_town(u64(seed)).each_round(round => outcomes.append(check_moves(round)))
  }

  expect outcomes.count(it => it is none) >= 50
  expect outcomes.count(it => it is some(:needed_by(_))) >= 50
  shortages: List<Reason> = [
    :permits,
    :sewer,
    :future_share,
    :reserved_permits,
    :held_sewer,
    :builder_limit,
  ]
  for reason in shortages { expect outcomes.count(it => it == reason) >= 50 }
}
