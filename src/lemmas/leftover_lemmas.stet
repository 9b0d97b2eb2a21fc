// Shows that the leftovers take no room from a phase that's within the limit. Such a phase was also
// ready and within the limit at its turn in the open stage, so it was refused for lack of room.
import ../rounds { Application, Limits }
import ../rules/builder_rules { builder_limit_allows, homes_toward_limit }
import ../rules/fairness_rules { protects_from_leftovers, spares_within_limit }
import ../rules/phase_rules { all_only_gain, is_in_order, missed_out }
import ../rules/stage_rules { is_stage, serves_reserves }
import ../rules/total_rules { is_within_capacity, lacks_room }
import ./builder_lemmas { same_homes }
import ./stage_lemmas { after_turn, turn_settles, was_ready }
import ./total_lemmas { nobody_loses, totals_grow }

proof fn lacked_room_when_open(
  limits: Limits,
  reserved: [Application],
  opened: [Application],
  after: [Application],
  project: Int,
  at: Int,
) {
  require is_stage(:open, limits, reserved, opened),
    all_only_gain(opened, after, limits.year, limits.year)
  require 0 <= project < reserved.size, after.size == reserved.size
  require is_within_capacity(limits, after), is_in_order(after[project])
  require missed_out(reserved[project], after[project], at, limits.year)

  spec phase = reserved[project].phases[at]

  require builder_limit_allows(
    limits,
    reserved[project].category,
    homes_toward_limit(project, after, limits.year),
    phase,
  )

  claim lacks_room(limits, opened, phase)

  year = limits.year
  nobody_loses(reserved, opened, year)
  nobody_loses(opened, after, year)
  was_ready(:open, limits, reserved, opened, after, after, project, at, phase)
  turn_settles(:open, limits, reserved, opened, project, at)
  totals_grow(after_turn(project, reserved, opened), opened, year, project)
  totals_grow(after_turn(project, reserved, opened), after, year, project)
}

pub proof fn leftovers_come_last(
  limits: Limits,
  before: [Application],
  reserved: [Application],
  opened: [Application],
  after: [Application],
) {
  require serves_reserves(limits, before, reserved),
    all_only_gain(before, reserved, limits.year, limits.year)
  require is_stage(:open, limits, reserved, opened),
    all_only_gain(opened, after, limits.year, limits.year)
  require is_within_capacity(limits, after), every application in after { is_in_order(application) }
  claim protects_from_leftovers(limits, before, after)

  prove all_only_gain(reserved, after, limits.year, limits.year)
  prove every project in 0..before.size {
    every at, phase in before[project].phases {
      if missed_out(before[project], after[project], at, limits.year)
          and builder_limit_allows(
            limits,
            before[project].category,
            homes_toward_limit(project, after, limits.year),
            phase,
          ) {
        lacks_room(limits, opened, phase)
      }
    }
  } by {
    lacked_room_when_open(limits, reserved, opened, after, project, at)
  }
}

// Commitments for later years change none of that.
pub proof fn still_protects_from_leftovers(
  limits: Limits,
  before: [Application],
  middle: [Application],
  after: [Application],
  last: Int,
) {
  require protects_from_leftovers(limits, before, middle),
    all_only_gain(middle, after, limits.year + 1, last)
  claim protects_from_leftovers(limits, before, after)

  same_homes(middle, after, limits.year)
  prove every opened: List<Application> {
    if spares_within_limit(limits, before, opened, middle) {
      spares_within_limit(limits, before, opened, after)
    }
  }
}
