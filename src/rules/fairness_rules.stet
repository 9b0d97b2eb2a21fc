// Who may not lose this year's room to whom. These all follow from the stages in stage_rules.stet.
import ../rounds { Application, Limits, Year }
import ./builder_rules { builder_limit_allows, homes_toward_limit }
import ./phase_rules { missed_out }
import ./stage_rules { at_turn, outranks, precedes_leftovers }
import ./total_rules { homes_for, lacks_room, sewer_for, total_homes, total_sewer, unused_reserve }

// Whether each phase that missed out is too large for what the year has left.
pub spec fn wastes_no_room(limits: Limits, before: [Application], after: [Application]) -> Bool {
  free_permits = limits.permits - total_homes(after, limits.year)
  free_sewer = limits.sewer - total_sewer(after, limits.year)
  after.size == before.size and every project in 0..before.size {
    every at, phase in before[project].phases {
      if missed_out(before[project], after[project], at, limits.year) {
        phase.homes > free_permits or phase.sewer > free_sewer
      }
    }
  }
}

// Whether each phase that missed out, though its unused reserve covers at least half of it, is too
// large for the year even if every new award to a general project is taken back.
pub spec fn protects_eligible(limits: Limits, before: [Application], after: [Application]) -> Bool {
  year = limits.year
  general_homes = homes_for(:general, after, year) - homes_for(:general, before, year)
  general_sewer = sewer_for(:general, after, year) - sewer_for(:general, before, year)
  after.size == before.size and every project in 0..before.size {
    reserve = unused_reserve(before[project].category, limits, after)
    every at, phase in before[project].phases {
      if missed_out(before[project], after[project], at, year) and phase.homes <= 2 * reserve {
        phase.homes > limits.permits - total_homes(after, year) + general_homes
          or phase.sewer > limits.sewer - total_sewer(after, year) + general_sewer
      }
    }
  }
}

// Whether each single lot that missed out, though its reserve isn't used up, is too large for the
// year even if every new award to the other categories is taken back.
pub spec fn protects_lots(limits: Limits, before: [Application], after: [Application]) -> Bool {
  year = limits.year
  lots_homes = homes_for(:single_lot, after, year) - homes_for(:single_lot, before, year)
  lots_sewer = sewer_for(:single_lot, after, year) - sewer_for(:single_lot, before, year)
  reserve = unused_reserve(:single_lot, limits, after)
  after.size == before.size and every project in 0..before.size {
    every at, phase in before[project].phases {
      if before[project].category is :single_lot
          and missed_out(before[project], after[project], at, year)
          and phase.homes <= reserve {
        phase.homes > limits.permits - total_homes(before, year) - lots_homes
          or phase.sewer > limits.sewer - total_sewer(before, year) - lots_sewer
      }
    }
  }
}

// Whether `other` is a worse project of the same category.
pub spec fn is_rival(other: Int, project: Int, applications: [Application]) -> Bool {
  outranks(applications, project, other)
    and applications.get(other)?.category == applications.get(project)?.category
}

// The result of a round, with every new award to a project's rivals taken back.
pub spec fn without_rivals(
  project: Int,
  before: [Application],
  after: [Application],
) -> List<Application> {
  require after.size == before.size
  claim result.size == before.size
  claim every other in 0..before.size {
    result[other] == if is_rival(other, project, before) { before[other] } else { after[other] }
  }

  range_list(0, before.size)
    .map(other => if is_rival(other, project, before) { before[other] } else { after[other] })
}

// Whether a phase that missed out is too large for the year even without its rivals. This leaves
// out one that its reserve can't half cover, since a smaller rival may draw on that first, and
// one that's beyond its builder's limit even without them.
pub spec fn lost_fairly(
  limits: Limits,
  before: [Application],
  after: [Application],
  project: Int,
  at: Int,
) -> Bool {
  opaque

  require 0 <= project < before.size, after.size == before.size

  if not missed_out(before[project], after[project], at, limits.year) { return true }
  category = before[project].category
  phase = before[project].phases[at]
  undone = without_rivals(project, before, after)
  exceeds_reserve = unused_reserve(category, limits, before) > 0
    and phase.homes > 2 * unused_reserve(category, limits, undone)
  exceeds_limit = not builder_limit_allows(
    limits,
    category,
    homes_toward_limit(project, undone, limits.year),
    phase,
  )
  exceeds_reserve or exceeds_limit or lacks_room(limits, undone, phase)
}

pub spec fn protects_better(limits: Limits, before: [Application], after: [Application]) -> Bool {
  after.size == before.size and every project in 0..before.size {
    every at in 0..before[project].phases.size { lost_fairly(limits, before, after, project, at) }
  }
}

// Whether each phase that missed out, though it's within the limit, is too large for what the year
// had left at `opened`.
pub spec fn spares_within_limit(
  limits: Limits,
  before: [Application],
  opened: [Application],
  after: [Application],
) -> Bool {
  opaque
  after.size == before.size and every project in 0..before.size {
    every at, phase in before[project].phases {
      if missed_out(before[project], after[project], at, limits.year)
          and builder_limit_allows(
            limits,
            before[project].category,
            homes_toward_limit(project, after, limits.year),
            phase,
          ) {
        lacks_room(limits, opened, phase)
      }
    }
  }
}

// Whether that's so with the leftover awards taken back.
pub spec fn protects_from_leftovers(
  limits: Limits,
  before: [Application],
  after: [Application],
) -> Bool {
  any opened: List<Application> {
    precedes_leftovers(limits, before, opened)
      and spares_within_limit(limits, before, opened, after)
  }
}

// Whether this is a single lot whose builder has a promised or a better one for the year.
pub spec fn is_second_lot(
  lot: Int,
  year: Year,
  before: [Application],
  after: [Application],
) -> Bool {
  require after.size == before.size

  before.get(lot)?.category == :single_lot
    and homes_toward_limit(lot, at_turn(lot, before, after), year) > 0
}

// The result of a round, with every new award to a second single lot taken back.
pub spec fn without_second_lots(
  year: Year,
  before: [Application],
  after: [Application],
) -> List<Application> {
  opaque

  require after.size == before.size
  claim result.size == before.size
  claim every lot in 0..before.size {
    result[lot] == if is_second_lot(lot, year, before, after) { before[lot] } else { after[lot] }
  }

  range_list(0, before.size)
    .map(lot => if is_second_lot(lot, year, before, after) { before[lot] } else { after[lot] })
}

// Whether a single lot missed out, and its builder has none for the year.
pub spec fn is_unserved_lot(
  lot: Int,
  year: Year,
  before: [Application],
  after: [Application],
) -> Bool {
  require 0 <= lot < before.size, after.size == before.size

  before[lot].category is :single_lot
    and missed_out(before[lot], after[lot], 0, year)
    and homes_toward_limit(lot, after, year) == 0
}

// Whether each such lot is too large for the year, even with all the second lots taken back.
pub spec fn protects_first_lots(
  limits: Limits,
  before: [Application],
  after: [Application],
) -> Bool {
  opaque
  after.size == before.size and every lot in 0..before.size {
    if is_unserved_lot(lot, limits.year, before, after) {
      lacks_room(limits, without_second_lots(limits.year, before, after), before[lot].phases[0])
    }
  }
}
