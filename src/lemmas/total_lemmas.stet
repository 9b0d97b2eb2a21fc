// Steps that show how a year's totals grow with what its applications gain.
import ../rounds { Application, Category, Year }
import ../rules/builder_rules { homes_toward_limit }
import ../rules/phase_rules { all_only_gain, only_gains }
import ../rules/total_rules {
  homes_for, homes_granted, homes_in, sewer_for, sewer_granted, sewer_in, total_homes, total_sewer,
}
import ./builder_lemmas { builder_gains }

pub spec fn has_no_more(less: Application, more: Application, year: Year) -> Bool {
  less.category == more.category
    and less.builder == more.builder
    and homes_granted(less, year) <= homes_granted(more, year)
    and sewer_granted(less, year) <= sewer_granted(more, year)
}

// A project's first phases gain no more than all of them do.
pub proof fn gains_add_up(before: Application, after: Application, year: Year, count: Int) {
  require only_gains(before, after, year, year), 0 <= count <= before.phases.size
  claim 0
    <= homes_in(after.phases[..count], year) - homes_in(before.phases[..count], year)
    <= homes_granted(after, year) - homes_granted(before, year)
  claim 0
    <= sewer_in(after.phases[..count], year) - sewer_in(before.phases[..count], year)
    <= sewer_granted(after, year) - sewer_granted(before, year)
}

pub proof fn nobody_loses(before: [Application], after: [Application], year: Year) {
  require all_only_gain(before, after, year, year)
  claim every at in 0..before.size { has_no_more(before[at], after[at], year) }
}

// If nobody has less, the totals grow by at least what one project gains.
pub proof fn totals_grow(less: [Application], more: [Application], year: Year, project: Int) {
  require 0 <= project < less.size, more.size == less.size
  require every at in 0..less.size { has_no_more(less[at], more[at], year) }
  claim total_homes(more, year) - total_homes(less, year)
    >= homes_granted(more[project], year) - homes_granted(less[project], year)
  claim total_sewer(more, year) - total_sewer(less, year)
    >= sewer_granted(more[project], year) - sewer_granted(less[project], year)
  claim homes_for(less[project].category, more, year)
      - homes_for(less[project].category, less, year)
    >= homes_granted(more[project], year) - homes_granted(less[project], year)
  claim homes_toward_limit(project, more, year) - homes_toward_limit(project, less, year)
    >= homes_granted(more[project], year) - homes_granted(less[project], year)

  builder_gains(project, project, less[project].category, less, more, year)
}

// If only one project changes, the totals change by just what it gains.
pub proof fn only_one_adds(project: Int, before: [Application], after: [Application], year: Year) {
  require 0 <= project < before.size, after.size == before.size
  require every other in 0..before.size { other == project or after[other] == before[other] }
  require after[project].category == before[project].category

  spec homes = homes_granted(after[project], year) - homes_granted(before[project], year)
  spec sewer = sewer_granted(after[project], year) - sewer_granted(before[project], year)
  claim total_homes(after, year) == total_homes(before, year) + homes
  claim total_sewer(after, year) == total_sewer(before, year) + sewer
  claim every category: Category {
    is_theirs = category == before[project].category
    homes_for(category, after, year)
        == homes_for(category, before, year) + (if is_theirs { homes } else { 0 })
      and sewer_for(category, after, year)
        == sewer_for(category, before, year) + (if is_theirs { sewer } else { 0 })
  }
}
