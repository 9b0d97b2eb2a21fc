// What a commitment has to leave of a future year, and who gets one.
import ../rounds { Application, Category, Limits, Percent, Year }
import ./builder_rules { builder_homes, homes_toward_limit, same_builder }
import ./phase_rules { has_a_grant, has_permits_by, may_follow }
import ./stage_rules { allows, usage }
import ./total_rules { homes_for, sewer_for, total_homes, total_sewer, unused_reserve }

// Whether what a change adds to a future year meets all the terms of a commitment, which follow.
pub spec fn keeps_commitment_terms(
  limits: Limits,
  percent: Percent,
  before: [Application],
  after: [Application],
) -> Bool {
  opaque
  keeps_future_share(limits, percent, before, after)
    and keeps_room_for_both_reserves(limits, before, after)
    and takes_no_other_reserve(limits, before, after)
    and keeps_held_sewer(limits, before, after)
    and keeps_builder_limit(limits, before, after)
}

// Whether a change adds nothing to a year, or leaves it within `percent` of both its limits.
pub spec fn keeps_future_share(
  limits: Limits,
  percent: Int,
  before: [Application],
  after: [Application],
) -> Bool {
  homes = total_homes(after, limits.year)
  sewer = total_sewer(after, limits.year)
  (homes == total_homes(before, limits.year) and sewer == total_sewer(before, limits.year))
    or (homes * 100 <= limits.permits * percent and sewer * 100 <= limits.sewer * percent)
}

// The permits that a year needs in order to keep its promises and still fill both reserves.
pub spec fn spoken_for(limits: Limits, applications: [Application]) -> Int {
  total_homes(applications, limits.year)
    + unused_reserve(:affordable, limits, applications)
    + unused_reserve(:single_lot, limits, applications)
}

// Whether a change leaves room to fill both reserves at once, or at least no less room than there
// was.
pub spec fn keeps_room_for_both_reserves(
  limits: Limits,
  before: [Application],
  after: [Application],
) -> Bool {
  spoken_for(limits, after) <= max(spoken_for(limits, before), limits.permits)
}

// Whether a change gives none of a year's permits to other categories, or leaves enough of them
// free for all that's unused of this one's reserve.
pub spec fn others_spare_reserve(
  category: Category,
  limits: Limits,
  before: [Application],
  after: [Application],
) -> Bool {
  year = limits.year
  gained = total_homes(after, year) - total_homes(before, year)
  own_gain = homes_for(category, after, year) - homes_for(category, before, year)
  gained == own_gain
    or total_homes(after, year) + unused_reserve(category, limits, after) <= limits.permits
}

// Whether that's so of each reserve. This adds to `keeps_room_for_both_reserves` if promises have
// left too little for both, since one category could then fill its reserve out of the other's.
pub spec fn takes_no_other_reserve(
  limits: Limits,
  before: [Application],
  after: [Application],
) -> Bool {
  others_spare_reserve(:affordable, limits, before, after)
    and others_spare_reserve(:single_lot, limits, before, after)
}

// Whether `taken` more sewer leaves at least the part of a year's sewer that goes with `reserved`
// of its permits. Promises may have left less, and then none can be taken.
pub spec fn leaves_sewer_for(
  reserved: Int,
  taken: Int,
  limits: Limits,
  before: [Application],
) -> Bool {
  left = limits.sewer - total_sewer(before, limits.year) - taken
  taken == 0 or left * limits.permits >= reserved * limits.sewer
}

// Whether the sewer that a change gives to other categories leaves each unused reserve its part,
// and the sewer that it gives to general projects leaves both.
pub spec fn keeps_held_sewer(limits: Limits, before: [Application], after: [Application]) -> Bool {
  year = limits.year
  gained = total_sewer(after, year) - total_sewer(before, year)
  by_affordable = sewer_for(:affordable, after, year) - sewer_for(:affordable, before, year)
  by_lots = sewer_for(:single_lot, after, year) - sewer_for(:single_lot, before, year)
  affordable = unused_reserve(:affordable, limits, after)
  lots = unused_reserve(:single_lot, limits, after)
  leaves_sewer_for(affordable, gained - by_affordable, limits, before)
    and leaves_sewer_for(lots, gained - by_lots, limits, before)
    and leaves_sewer_for(affordable + lots, gained - by_affordable - by_lots, limits, before)
}

// Whether a project's builder has a general phase of this size for `year`.
pub spec fn has_phase_of(
  homes: Int,
  project: Int,
  applications: [Application],
  year: Year,
) -> Bool {
  any other, application in applications {
    same_builder(applications, project, other)
      and application.category is :general
      and any phase in application.phases { phase.granted == year and phase.homes == homes }
  }
}

// Whether a change adds nothing to the general permits of a project's builder, or leaves them
// within the limit, or they're all for its one new phase.
pub spec fn keeps_limit_of(
  project: Int,
  limits: Limits,
  before: [Application],
  after: [Application],
) -> Bool {
  limit = limits.builder_limit else return true
  had = builder_homes(project, :general, before, limits.year)
  has = builder_homes(project, :general, after, limits.year)
  has == had or has <= limit or (had == 0 and has_phase_of(has, project, after, limits.year))
}

pub spec fn keeps_builder_limit(
  limits: Limits,
  before: [Application],
  after: [Application],
) -> Bool {
  opaque
  every project in 0..before.size { keeps_limit_of(project, limits, before, after) }
}

pub spec fn starts_nobody(before: [Application], after: [Application]) -> Bool {
  after.size == before.size and every project in 0..after.size {
    has_a_grant(after[project]) == has_a_grant(before[project])
  }
}

// Whether each project that has a grant either had one before, or has permits for `year`.
pub spec fn commits_only_to_started(
  year: Year,
  before: [Application],
  after: [Application],
) -> Bool {
  after.size == before.size and every project, application in after {
    if has_a_grant(application) {
      has_a_grant(before[project]) or any phase in application.phases { phase.granted == year }
    }
  }
}

// Whether a future year has no room for any phase of a started project that's ready by then, is
// within its limit, and is left waiting or put off to a later year.
pub spec fn fills_future_share(
  limits: Limits,
  percent: Percent,
  before: [Application],
  after: [Application],
) -> Bool {
  after.size == before.size and every project, application in after {
    every at, phase in application.phases {
      if has_a_grant(application)
          and before[project].phases.get(at)?.granted is none
          and not has_permits_by(phase, limits.year)
          and may_follow(application.phases, at, limits.year) {
        not allows(
          :future(percent),
          limits,
          usage(after, limits.year),
          homes_toward_limit(project, after, limits.year),
          application.category,
          phase,
        )
      }
    }
  }
}
