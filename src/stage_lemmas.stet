// Steps that lead from one turn to a whole stage, and from one stage to a whole round.
import ./builder_lemmas { same_homes }
import ./builder_rules { homes_toward_limit }
import ./commitment_rules {
  commits_only_to_started, fills_future_share, keeps_held_sewer, starts_nobody,
}
import ./phase_rules { all_only_gain }
import ./rounds { Application, Limits, Percent, Year }
import ./stage_rules { at_turn, is_best_first, is_turn, usage }
import ./stages { Stage }
import ./total_rules { eligible_only_gain, same_totals }

pub proof fn still_only_started(
  year: Year,
  before: [Application],
  middle: [Application],
  after: [Application],
  later: Int,
) {
  require commits_only_to_started(year, before, middle)
  require all_only_gain(middle, after, later, later), starts_nobody(middle, after)
  claim commits_only_to_started(year, before, after)
}

// A year that its stage has filled is also full for the phases that waited when the round began.
pub proof fn fills_future_share_from_start(
  limits: Limits,
  percent: Percent,
  before: [Application],
  middle: [Application],
  after: [Application],
  first: Int,
) {
  require all_only_gain(before, middle, first, limits.year - 1)
  require all_only_gain(middle, after, limits.year, limits.year)
  require fills_future_share(limits, percent, middle, after)
  claim fills_future_share(limits, percent, before, after)
}

// A year stays full through the stages for later ones.
pub proof fn still_fills_future_share(
  limits: Limits,
  percent: Percent,
  before: [Application],
  middle: [Application],
  after: [Application],
  later: Int,
) {
  require fills_future_share(limits, percent, before, middle)
  require later > limits.year, all_only_gain(middle, after, later, later)
  require starts_nobody(middle, after), same_totals(middle, after, limits.year)
  claim fills_future_share(limits, percent, before, after)

  same_homes(middle, after, limits.year)
}

// Two changes that each leave the held sewer also leave it together.
pub proof fn still_keeps_held_sewer(
  limits: Limits,
  before: [Application],
  middle: [Application],
  after: [Application],
) {
  require keeps_held_sewer(limits, before, middle), eligible_only_gain(before, middle, limits.year)
  require keeps_held_sewer(limits, middle, after), eligible_only_gain(middle, after, limits.year)
  claim keeps_held_sewer(limits, before, after)
}

// Whether the first `done` projects in the order have had their turns, and the rest are untouched.
pub spec fn has_had_turns(
  done: Int,
  order: [Size],
  stage: Stage,
  limits: Limits,
  before: [Application],
  now: [Application],
) -> Bool {
  opaque
  now.size == before.size and every place, project in order {
    project < before.size
      and if place < done {
        is_turn(
          stage,
          limits,
          usage(at_turn(project, before, now), limits.year),
          homes_toward_limit(project, at_turn(project, before, now), limits.year),
          before[project],
          now[project],
        )
      } else {
        now[project] == before[project]
      }
  }
}

pub proof fn one_more_turn(
  done: Int,
  order: [Size],
  stage: Stage,
  limits: Limits,
  before: [Application],
  middle: [Application],
  after: [Application],
) {
  require 0 <= done < order.size, is_best_first(order, before)
  require every project in 0..before.size { order.has(project) }
  require has_had_turns(done, order, stage, limits, before, middle)
  require middle.size == before.size, after.size == before.size, order[done] < before.size
  require every other in 0..before.size { other == order[done] or after[other] == middle[other] }
  require is_turn(
    stage,
    limits,
    usage(middle, limits.year),
    homes_toward_limit(order[done], middle, limits.year),
    middle[order[done]],
    after[order[done]],
  )
  claim has_had_turns(done + 1, order, stage, limits, before, after)

  prove at_turn(order[done], before, after) == middle
  prove every place in 0..done {
    at_turn(order[place], before, after) == at_turn(order[place], before, middle)
  }
}
