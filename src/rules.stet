// The terms that the claims are written in. They read only a round's data, and call none of the
// code that they judge. But they share names.stet with it, so that's only tested.
import ./names { is_blank, name_key }
import ./rounds { Application, Category, Limits, Phase, Round, Year }

pub spec fn homes_in(phases: [Phase], year: Year) -> Int {
  phases.sum(phase => if phase.granted == year { phase.homes } else { 0 })
}

pub spec fn sewer_in(phases: [Phase], year: Year) -> Int {
  phases.sum(phase => if phase.granted == year { phase.sewer } else { 0 })
}

pub spec fn homes_granted(application: Application, year: Year) -> Int {
  homes_in(application.phases, year)
}

pub spec fn sewer_granted(application: Application, year: Year) -> Int {
  sewer_in(application.phases, year)
}

pub spec fn total_homes(applications: [Application], year: Year) -> Int {
  applications.sum(application => homes_granted(application, year))
}

pub spec fn total_sewer(applications: [Application], year: Year) -> Int {
  applications.sum(application => sewer_granted(application, year))
}

pub spec fn is_within_capacity(limits: Limits, applications: [Application]) -> Bool {
  total_homes(applications, limits.year) <= limits.permits
    and total_sewer(applications, limits.year) <= limits.sewer
}

// Whether a phase is granted for `year` or earlier. One that's waiting has no year, so it isn't.
pub spec fn has_permits_by(phase: Phase, year: Int) -> Bool {
  phase.granted is some(granted) and granted <= year
}

// Whether the phase that `phases[at]` depends on, if any, has permits by `year`.
pub spec fn may_follow(phases: [Phase], at: Int, year: Int) -> Bool {
  require 0 <= at < phases.size

  number = phases[at].after else at
  number == 0 or (number <= at and has_permits_by(phases[number - 1], year))
}

pub spec fn is_in_order(application: Application) -> Bool {
  every at, phase in application.phases {
    if phase.granted is some(year) { may_follow(application.phases, at, year) }
  }
}

// Whether the planner has made none of the mistakes that a round is refused for.
pub spec fn is_sound(round: Round) -> Bool {
  has_sound_limits(round)
    and has_own_names(round.applications)
    and every application in round.applications {
      is_sound_application(
        application,
        round.waiting_credit,
        round.year,
        round.year + round.limits.size - 1,
      )
    }
}

pub spec fn has_sound_limits(round: Round) -> Bool {
  round.limits.size > 0 and every ahead, limits in round.limits {
    limits.year == round.year + ahead
      and limits.affordable_reserve + limits.single_lot_reserve <= limits.permits
  }
}

pub spec fn has_own_names(applications: [Application]) -> Bool {
  every at, application in applications {
    key = name_key(application.name)
    not is_blank(application.name)
      and every earlier in 0..at { name_key(applications[earlier].name) != key }
  }
}

pub spec fn is_sound_application(
  application: Application,
  waiting_credit: Int,
  this_year: Int,
  last_year: Int,
) -> Bool {
  phases = application.phases
  phases.size > 0
    and (if application.builder is some(builder) { not is_blank(builder) })
    and (application.category is not :single_lot or (phases.size == 1 and phases[0].homes == 1))
    and application.score + application.credit + waiting_credit <= Int.max_value()
    and is_in_order(application)
    and is_unfinished(application, this_year - 1)
    and every at, phase in phases {
      (phase.after else 0) <= at and (phase.granted else 0) <= last_year
    }
}

// Whether the only change is that waiting phases got a year from `first` to `last`. So no phase has
// been trimmed, dropped or moved.
pub spec fn only_gains(before: Application, after: Application, first: Int, last: Int) -> Bool {
  after == Application { ..before, phases: after.phases }
    and after.phases.size == before.phases.size
    and every at, phase in before.phases {
      now = after.phases[at]
      now == Phase { ..phase, granted: now.granted }
        and (now.granted == phase.granted
          or (phase.granted is none and now.granted is some(year) and first <= year <= last))
    }
}

pub spec fn all_only_gain(
  before: [Application],
  after: [Application],
  first: Int,
  last: Int,
) -> Bool {
  after.size == before.size
    and every at in 0..before.size { only_gains(before[at], after[at], first, last) }
}

pub spec fn homes_for(category: Category, applications: [Application], year: Year) -> Int {
  applications.sum(it => if it.category == category { homes_granted(it, year) } else { 0 })
}

// The permits of a reserve that its own applicants haven't used.
pub spec fn unused_reserve(category: Category, limits: Limits, applications: [Application]) -> Int {
  size = match category {
    :general => 0
    :affordable => limits.affordable_reserve
    :single_lot => limits.single_lot_reserve
  }

  max(size - homes_for(category, applications, limits.year), 0)
}

// The permits that a year needs in order to keep its promises and still fill both reserves.
pub spec fn spoken_for(limits: Limits, applications: [Application]) -> Int {
  total_homes(applications, limits.year)
    + unused_reserve(:affordable, limits, applications)
    + unused_reserve(:single_lot, limits, applications)
}

// Whether a change leaves room to fill both reserves at once, or at least no less room than there
// was.
pub spec fn keeps_room_for_both_reserves(
  limits: Limits,
  before: [Application],
  after: [Application],
) -> Bool {
  spoken_for(limits, after) <= max(spoken_for(limits, before), limits.permits)
}

// Whether a change gives none of a year's permits to other categories, or leaves enough of them
// free for all that's unused of this one's reserve.
pub spec fn others_spare_reserve(
  category: Category,
  limits: Limits,
  before: [Application],
  after: [Application],
) -> Bool {
  year = limits.year
  gained = total_homes(after, year) - total_homes(before, year)
  own_gain = homes_for(category, after, year) - homes_for(category, before, year)
  gained == own_gain
    or total_homes(after, year) + unused_reserve(category, limits, after) <= limits.permits
}

// Whether that's so of each reserve. This adds to `keeps_room_for_both_reserves` if promises have
// left too little for both, since one category could then fill its reserve out of the other's.
pub spec fn takes_no_other_reserve(
  limits: Limits,
  before: [Application],
  after: [Application],
) -> Bool {
  others_spare_reserve(:affordable, limits, before, after)
    and others_spare_reserve(:single_lot, limits, before, after)
}

// Whether `taken` more sewer leaves at least the part of a year's sewer that goes with `reserved`
// of its permits. Promises may have left less, and then none can be taken.
pub spec fn leaves_sewer_for(
  reserved: Int,
  taken: Int,
  limits: Limits,
  before: [Application],
) -> Bool {
  left = limits.sewer - total_sewer(before, limits.year) - taken
  taken == 0 or left * limits.permits >= reserved * limits.sewer
}

// Whether the sewer that a change gives to other categories leaves each unused reserve its part,
// and the sewer that it gives to general projects leaves both.
pub spec fn keeps_held_sewer(limits: Limits, before: [Application], after: [Application]) -> Bool {
  year = limits.year
  gained = total_sewer(after, year) - total_sewer(before, year)
  by_affordable = sewer_for(:affordable, after, year) - sewer_for(:affordable, before, year)
  by_lots = sewer_for(:single_lot, after, year) - sewer_for(:single_lot, before, year)
  affordable = unused_reserve(:affordable, limits, after)
  lots = unused_reserve(:single_lot, limits, after)
  leaves_sewer_for(affordable, gained - by_affordable, limits, before)
    and leaves_sewer_for(lots, gained - by_lots, limits, before)
    and leaves_sewer_for(affordable + lots, gained - by_affordable - by_lots, limits, before)
}

// Whether a change adds nothing to a year, or leaves it within `percent` of both its limits.
pub spec fn keeps_future_share(
  limits: Limits,
  percent: Int,
  before: [Application],
  after: [Application],
) -> Bool {
  homes = total_homes(after, limits.year)
  sewer = total_sewer(after, limits.year)
  (homes == total_homes(before, limits.year) and sewer == total_sewer(before, limits.year))
    or (homes * 100 <= limits.permits * percent and sewer * 100 <= limits.sewer * percent)
}

// Whether two lists of applications take the same from a year.
pub spec fn same_totals(before: [Application], after: [Application], year: Year) -> Bool {
  total_homes(after, year) == total_homes(before, year)
    and total_sewer(after, year) == total_sewer(before, year)
    and homes_for(:affordable, after, year) == homes_for(:affordable, before, year)
    and homes_for(:single_lot, after, year) == homes_for(:single_lot, before, year)
    and homes_for(:general, after, year) == homes_for(:general, before, year)
    and sewer_for(:affordable, after, year) == sewer_for(:affordable, before, year)
    and sewer_for(:single_lot, after, year) == sewer_for(:single_lot, before, year)
    and sewer_for(:general, after, year) == sewer_for(:general, before, year)
}

// Whether neither reserve's applicants have less of a year than they had.
pub spec fn eligible_only_gain(before: [Application], after: [Application], year: Year) -> Bool {
  homes_for(:affordable, after, year) >= homes_for(:affordable, before, year)
    and homes_for(:single_lot, after, year) >= homes_for(:single_lot, before, year)
    and sewer_for(:affordable, after, year) >= sewer_for(:affordable, before, year)
    and sewer_for(:single_lot, after, year) >= sewer_for(:single_lot, before, year)
}

// Whether a phase had no year, was free to go ahead in `year`, and didn't get that year.
pub spec fn missed_out(before: Application, after: Application, at: Int, year: Year) -> Bool {
  0 <= at < before.phases.size
    and at < after.phases.size
    and before.phases[at].granted is none
    and after.phases[at].granted != year
    and may_follow(after.phases, at, year)
}

// Whether each phase that missed out is too large for what the year has left.
pub spec fn wastes_no_room(limits: Limits, before: [Application], after: [Application]) -> Bool {
  free_permits = limits.permits - total_homes(after, limits.year)
  free_sewer = limits.sewer - total_sewer(after, limits.year)
  after.size == before.size and every project in 0..before.size {
    every at, phase in before[project].phases {
      if missed_out(before[project], after[project], at, limits.year) {
        phase.homes > free_permits or phase.sewer > free_sewer
      }
    }
  }
}

pub spec fn sewer_for(category: Category, applications: [Application], year: Year) -> Int {
  applications.sum(it => if it.category == category { sewer_granted(it, year) } else { 0 })
}

// Whether each phase that missed out, though its unused reserve covers at least half of it, is too
// large for the year even if every new award to a general project is taken back.
pub spec fn protects_eligible(limits: Limits, before: [Application], after: [Application]) -> Bool {
  year = limits.year
  general_homes = homes_for(:general, after, year) - homes_for(:general, before, year)
  general_sewer = sewer_for(:general, after, year) - sewer_for(:general, before, year)
  after.size == before.size and every project in 0..before.size {
    reserve = unused_reserve(before[project].category, limits, after)
    every at, phase in before[project].phases {
      if missed_out(before[project], after[project], at, year) and phase.homes <= 2 * reserve {
        phase.homes > limits.permits - total_homes(after, year) + general_homes
          or phase.sewer > limits.sewer - total_sewer(after, year) + general_sewer
      }
    }
  }
}

// Whether each single lot that missed out, though its reserve isn't used up, is too large for the
// year even if every new award to the other categories is taken back.
pub spec fn protects_lots(limits: Limits, before: [Application], after: [Application]) -> Bool {
  year = limits.year
  lots_homes = homes_for(:single_lot, after, year) - homes_for(:single_lot, before, year)
  lots_sewer = sewer_for(:single_lot, after, year) - sewer_for(:single_lot, before, year)
  reserve = unused_reserve(:single_lot, limits, after)
  after.size == before.size and every project in 0..before.size {
    every at, phase in before[project].phases {
      if before[project].category is :single_lot
          and missed_out(before[project], after[project], at, year)
          and phase.homes <= reserve {
        phase.homes > limits.permits - total_homes(before, year) - lots_homes
          or phase.sewer > limits.sewer - total_sewer(before, year) - lots_sewer
      }
    }
  }
}

// What the affordable projects and the single lots take from a year.
pub spec fn eligible_homes(applications: [Application], year: Year) -> Int {
  total_homes(applications, year) - homes_for(:general, applications, year)
}

pub spec fn eligible_sewer(applications: [Application], year: Year) -> Int {
  total_sewer(applications, year) - sewer_for(:general, applications, year)
}

// This follows from `is_sound`. So a single lot that has started has nothing left to commit.
pub spec fn lots_have_one_home(applications: [Application]) -> Bool {
  every application in applications {
    application.category is not :single_lot
      or (application.phases.size == 1 and application.phases[0].homes == 1)
  }
}

pub spec fn has_a_grant(application: Application) -> Bool {
  any phase in application.phases { phase.granted is not none }
}

pub spec fn is_waiting(decided: Application) -> Bool {
  any phase in decided.phases { phase.granted is none }
}

// Whether a project has a phase that's waiting, or promised for a year after `year`.
pub spec fn is_unfinished(decided: Application, year: Int) -> Bool {
  any phase in decided.phases { not has_permits_by(phase, year) }
}

// Whether a project has a phase waiting, and no permits for `year` or later.
pub spec fn is_passed_over(decided: Application, year: Int) -> Bool {
  is_waiting(decided) and every phase in decided.phases { (phase.granted else 0) < year }
}

pub spec fn credit_due(decided: Application, year: Int, waiting_credit: Int) -> Int {
  kept = if is_waiting(decided) { decided.credit } else { 0 }
  kept + if is_passed_over(decided, year) { waiting_credit } else { 0 }
}

// Whether `carried` is the unfinished projects, in the order they were filed, with no change but
// to their credit.
pub spec fn carries_over(decided: Round, carried: [Application]) -> Bool {
  unfinished = decided.applications.filter(it => is_unfinished(it, decided.year))
  carried.size == unfinished.size and every at, kept in carried {
    kept == Application { ..unfinished[at], credit: kept.credit }
      and kept.credit == credit_due(unfinished[at], decided.year, decided.waiting_credit)
  }
}
