// Shows that a second single lot never takes the room of another builder's first. The idea is that
// the first was refused in a stage that gives out no second lots, and before any stage that did.
import ../rounds { Application, Limits }
import ../stages { Stage }
import ../rules/builder_rules { homes_toward_limit, same_builder }
import ../rules/fairness_rules {
  is_second_lot, is_unserved_lot, protects_first_lots, without_second_lots,
}
import ../rules/input_rules { lots_have_one_home }
import ../rules/phase_rules { all_only_gain, is_in_order }
import ../rules/stage_rules { at_turn, is_stage, outranks, precedes_leftovers }
import ../rules/total_rules { is_within_capacity, lacks_room, unused_reserve }
import ./builder_lemmas { are_alike, builder_gains, gain_from, same_builder_same_homes, same_homes }
import ./stage_lemmas { after_turn, are_stages, needs_a_reserve, stages_only_gain, turn_settles }
import ./total_lemmas { has_no_more, nobody_loses, totals_grow }

// Whether a round passes from `start` to `end` in a stage that keeps single lots to the limit.
spec fn is_limited_stage(
  stage: Stage,
  limits: Limits,
  start: [Application],
  end: [Application],
  after: [Application],
) -> Bool {
  stage is :first_lots | :open
    and is_stage(stage, limits, start, end)
    and all_only_gain(start, end, limits.year, limits.year)
    and all_only_gain(end, after, limits.year, limits.year)
    and lots_have_one_home(start)
    and is_within_capacity(limits, after)
    and every application in after { is_in_order(application) }
}

proof fn was_first_at_turn(
  stage: Stage,
  limits: Limits,
  start: [Application],
  end: [Application],
  after: [Application],
  lot: Int,
) {
  require is_limited_stage(stage, limits, start, end, after), 0 <= lot < start.size
  require start[lot].category is :single_lot, end[lot] != start[lot]
  claim homes_toward_limit(lot, at_turn(lot, start, end), limits.year) == 0
  claim stage is :open or unused_reserve(:single_lot, limits, at_turn(lot, start, end)) > 0

  prove start[lot].phases[0].granted is none and end[lot].phases[0].granted is not none
}

// If the stage grants a lot, a better one of its builder's was refused for good.
proof fn better_lot_lacks_room(
  stage: Stage,
  limits: Limits,
  start: [Application],
  end: [Application],
  after: [Application],
  lot: Int,
  better: Int,
) {
  require is_limited_stage(stage, limits, start, end, after)
  require 0 <= lot < start.size, start[lot].category is :single_lot, end[lot] != start[lot]
  require 0 <= better < start.size, start[better].category is :single_lot
  require same_builder(start, lot, better), outranks(start, better, lot)
  claim after[better].phases[0].granted == end[better].phases[0].granted

  year = limits.year
  if after[better].phases[0].granted != end[better].phases[0].granted {
    was_first_at_turn(stage, limits, start, end, after, lot)
    turn_settles(stage, limits, start, end, better, 0)
    nobody_loses(start, end, year)
    nobody_loses(end, after, year)
    totals_grow(after_turn(better, start, end), at_turn(lot, start, end), year, better)
    same_builder_same_homes(lot, better, :single_lot, at_turn(lot, start, end), year)
    totals_grow(after_turn(better, start, end), after, year, better)
  }
}

proof fn grants_no_second_lot(
  stage: Stage,
  limits: Limits,
  before: [Application],
  start: [Application],
  end: [Application],
  after: [Application],
  lot: Int,
) {
  require all_only_gain(before, start, limits.year, limits.year)
  require is_limited_stage(stage, limits, start, end, after), 0 <= lot < start.size
  claim end[lot] == start[lot] or not is_second_lot(lot, limits.year, before, after)

  year = limits.year
  if start[lot].category is :single_lot and end[lot] != start[lot] {
    was_first_at_turn(stage, limits, start, end, after, lot)
    in_the_end = at_turn(lot, before, after)
    in_its_turn = at_turn(lot, start, end)
    prove are_alike(in_the_end, in_its_turn) and are_alike(in_the_end, start)
    prove every other in 0..start.size {
      gain_from(other, lot, :single_lot, in_the_end, in_its_turn, year) >= 0
    } by {
      if start[other].category is :single_lot
          and same_builder(in_the_end, lot, other)
          and outranks(start, other, lot) {
        better_lot_lacks_room(stage, limits, start, end, after, lot, other)
      }
    }

    builder_gains(lot, lot, :single_lot, in_the_end, in_its_turn, year)
  }
}

// A lot whose builder ends with none was refused in this stage for lack of room or of a reserve.
proof fn lacked_room_at_turn(
  stage: Stage,
  limits: Limits,
  before: [Application],
  start: [Application],
  end: [Application],
  after: [Application],
  lot: Int,
) {
  require all_only_gain(before, start, limits.year, limits.year)
  require is_limited_stage(stage, limits, start, end, after), 0 <= lot < before.size
  require is_unserved_lot(lot, limits.year, before, after)
  require stage is :open or unused_reserve(:single_lot, limits, end) > 0
  require every other in 0..before.size {
    start[other] == before[other] or not is_second_lot(other, limits.year, before, after)
  }

  claim lacks_room(limits, without_second_lots(limits.year, before, after), before[lot].phases[0])

  year = limits.year
  undone = without_second_lots(year, before, after)
  nobody_loses(start, end, year)
  nobody_loses(end, after, year)
  prove every other in 0..before.size { has_no_more(end[other], undone[other], year) } by {
    grants_no_second_lot(stage, limits, before, start, end, after, other)
  }

  turn_settles(stage, limits, start, end, lot, 0)
  totals_grow(after_turn(lot, start, end), end, year, lot)
  totals_grow(end, after, year, lot)
  totals_grow(end, undone, year, lot)
}

proof fn first_lot_lacks_room(
  limits: Limits,
  before: [Application],
  firsts: [Application],
  lots: [Application],
  reserved: [Application],
  opened: [Application],
  after: [Application],
  lot: Int,
) {
  require are_stages(limits, before, firsts, lots, reserved, opened, after)
  require lots_have_one_home(before), after.size == before.size, 0 <= lot < before.size
  require is_unserved_lot(lot, limits.year, before, after)
  claim lacks_room(limits, without_second_lots(limits.year, before, after), before[lot].phases[0])

  stages_only_gain(limits, before, firsts, lots, reserved, opened, after)
  if unused_reserve(:single_lot, limits, firsts) > 0 {
    lacked_room_at_turn(:first_lots, limits, before, before, firsts, after, lot)
  } else {
    // The first lots used up the reserve, so no second one got any of it.
    prove every other in 0..before.size {
      reserved[other] == before[other] or not is_second_lot(other, limits.year, before, after)
    } by {
      if before[other].category is :single_lot {
        grants_no_second_lot(:first_lots, limits, before, before, firsts, after, other)
        needs_a_reserve(:reserved(:single_lot), limits, firsts, lots, other)
      }
    }

    lacked_room_at_turn(:open, limits, before, reserved, opened, after, lot)
  }
}

pub proof fn first_lots_come_first(
  limits: Limits,
  before: [Application],
  opened: [Application],
  after: [Application],
) {
  require precedes_leftovers(limits, before, opened), is_stage(:leftovers, limits, opened, after)
  require is_within_capacity(limits, after), every application in after { is_in_order(application) }
  require lots_have_one_home(before), after.size == before.size
  claim protects_first_lots(limits, before, after)

  prove every reserved: List<Application> {
    every firsts: List<Application> {
      every lots: List<Application> {
        if are_stages(limits, before, firsts, lots, reserved, opened, after) {
          protects_first_lots(limits, before, after)
        }
      }
    }
  } by {
    prove every lot in 0..before.size {
      if is_unserved_lot(lot, limits.year, before, after) {
        lacks_room(limits, without_second_lots(limits.year, before, after), before[lot].phases[0])
      }
    } by {
      first_lot_lacks_room(limits, before, firsts, lots, reserved, opened, after, lot)
    }
  }
}

// Commitments for later years change none of that.
pub proof fn still_protects_first_lots(
  limits: Limits,
  before: [Application],
  middle: [Application],
  after: [Application],
  last: Int,
) {
  require protects_first_lots(limits, before, middle),
    all_only_gain(middle, after, limits.year + 1, last)
  claim protects_first_lots(limits, before, after)

  year = limits.year
  same_homes(middle, after, year)
  prove every lot in 0..before.size {
    is_second_lot(lot, year, before, after) == is_second_lot(lot, year, before, middle)
  } by {
    same_homes(at_turn(lot, before, middle), at_turn(lot, before, after), year)
  }

  if before.size > 0 {
    totals_grow(
      without_second_lots(year, before, middle),
      without_second_lots(year, before, after),
      year,
      0,
    )
  }
}
