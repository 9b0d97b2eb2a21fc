// Finds who is behind each application, and what each builder may still have of one year.
import ./names { name_key }
import ./rounds { Application, Category, Count, Limits, Phase, Year }
import ./rules/builder_rules { are_builders, builder_homes, builder_limit_allows }

// Returns each application's builder, as the position of the first application that names it. One
// that names none is a builder of its own.
pub fn identify(applications: [Application]) -> List<Size> {
  claim result.size == applications.size and are_builders(result, applications)

  var firsts = Map<Text, Size>(), builders = List<Size>()
  for at, application in applications {
    invariant builders.size == at
    invariant every key, first in firsts {
      first < at and applications[first].builder is some(name) and name_key(name) == key
    }

    invariant every done in 0..at {
      builders[done] <= done
        and if applications[done].builder is some(name) {
          firsts.get(name_key(name)) == builders[done]
        } else {
          builders[done] == done
        }
    }

    if application.builder is some(name) {
      builders.push(firsts.get_or_insert(name_key(name), at))
    } else {
      builders.push(at)
    }
  }

  builders
}

// Whether a phase is within the limit. `builder_has` is how many of the year's permits its builder
// has in the same category. Phases can't be split, so a builder's first may be of any size.
pub fn is_within_builder_limit(
  limits: Limits,
  category: Category,
  builder_has: Count,
  phase: Phase,
) -> Bool {
  claim result == builder_limit_allows(limits, category, builder_has, phase)

  match category {
    :general => {
      limit = limits.builder_limit else return true
      builder_has == 0 or phase.homes <= limit - builder_has
    }
    :affordable => true
    :single_lot => builder_has == 0
  }
}

data Totals { general: Count = 0, affordable: Count = 0, single_lot: Count = 0 }

// What each builder has of one year's permits.
pub type BuilderTotals {
  pub readonly builders: [Size],  // from `identify`
  totals: List<Totals>,
}

pub spec fn BuilderTotals.homes(self, project: Int, category: Category) -> Int {
  opaque

  claim result >= 0

  builder = @builders.get(project) else return 0
  totals = @totals.get(builder) else return 0
  match category {
    :general => totals.general
    :affordable => totals.affordable
    :single_lot => totals.single_lot
  }
}

// Whether these are the applications' builders, and what each has in `year`.
pub spec fn BuilderTotals.counts(self, applications: [Application], year: Year) -> Bool {
  @builders.size == applications.size
    and are_builders(@builders, applications)
    and every project in 0..applications.size {
      every category: Category {
        @homes(project, category) == builder_homes(project, category, applications, year)
      }
    }
}

// Whether this is `before`, with just these homes added for the builder of `project`.
pub spec fn BuilderTotals.has_added(
  self,
  before: BuilderTotals,
  project: Int,
  category: Category,
  homes: Int,
) -> Bool {
  @builders == before.builders and every other in 0..@builders.size {
    every kind: Category {
      is_theirs = kind == category and @builders.get(project) == @builders[other]
      @homes(other, kind) == before.homes(other, kind) + if is_theirs { homes } else { 0 }
    }
  }
}

pub fn BuilderTotals.new(builders: [Size]) -> BuilderTotals {
  claim result.builders == builders
  claim every project in 0..builders.size {
    every category: Category { result.homes(project, category) == 0 }
  }

  BuilderTotals { builders, totals: List.filled(builders.size, Totals {}) }
}

// The permits of one category that belong to the builder of the application at `project`.
pub fn BuilderTotals.permits(self, project: Size, category: Category) -> Count {
  claim result == @homes(project, category)

  totals = @totals[@builders[project]]
  match category {
    :general => totals.general
    :affordable => totals.affordable
    :single_lot => totals.single_lot
  }
}

pub fn BuilderTotals.add(edit self, project: Size, category: Category, homes: Count) {
  claim @has_added(old self, project, category, homes)

  edit totals = @totals[@builders[project]]
  match category {
    :general => totals.general += homes
    :affordable => totals.affordable += homes
    :single_lot => totals.single_lot += homes
  }
}
