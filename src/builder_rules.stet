// The terms of the claims about builders. Like those in rules.stet, they call none of the code that
// they judge.
import ./names { name_key }
import ./rounds { Application, Category, Limits, Phase, Year }
import ./rules { homes_granted }

// An application that names no builder shares its builder with no other.
pub spec fn same_builder(applications: [Application], one: Int, other: Int) -> Bool {
  first = applications.get(one)?.builder else return one == other
  second = applications.get(other)?.builder else return false
  name_key(first) == name_key(second)
}

// Whether `builders` has, for each application, the position of the first with the same builder.
pub spec fn are_builders(builders: [Size], applications: [Application]) -> Bool {
  opaque
  builders.size == applications.size and every one in 0..builders.size {
    builders[one] <= one
      and same_builder(applications, one, builders[one])
      and every other in 0..builders.size {
        (builders[one] == builders[other]) == same_builder(applications, one, other)
      }
  }
}

// The permits of one category and year that a project's builder has, in the first `count`
// applications.
pub spec fn builder_homes_among(
  count: Int,
  project: Int,
  category: Category,
  applications: [Application],
  year: Year,
) -> Int {
  claim result >= 0

  last = applications.get(count - 1) else return 0
  counts = last.category == category and same_builder(applications, project, count - 1)
  builder_homes_among(count - 1, project, category, applications, year)
    + if counts { homes_granted(last, year) } else { 0 }
}

pub spec fn builder_homes(
  project: Int,
  category: Category,
  applications: [Application],
  year: Year,
) -> Int {
  opaque

  claim result >= 0

  builder_homes_among(applications.size, project, category, applications, year)
}

// The permits that count toward a project's limit: its builder's, in its own category.
pub spec fn homes_toward_limit(project: Int, applications: [Application], year: Year) -> Int {
  category = applications.get(project)?.category else return 0
  builder_homes(project, category, applications, year)
}

// Whether a phase is within the limit, when `builder_has` is its `homes_toward_limit`.
pub spec fn builder_limit_allows(
  limits: Limits,
  category: Category,
  builder_has: Int,
  phase: Phase,
) -> Bool {
  match category {
    :general => if limits.builder_limit is some(limit) {
      builder_has == 0 or builder_has + phase.homes <= limit
    }
    :affordable => true
    :single_lot => builder_has == 0
  }
}

// Whether a project's builder has a general phase of this size for `year`.
pub spec fn has_phase_of(
  homes: Int,
  project: Int,
  applications: [Application],
  year: Year,
) -> Bool {
  any other, application in applications {
    same_builder(applications, project, other)
      and application.category is :general
      and any phase in application.phases { phase.granted == year and phase.homes == homes }
  }
}

// Whether a change adds nothing to the general permits of a project's builder, or leaves them
// within the limit, or they're all for its one new phase.
pub spec fn keeps_limit_of(
  project: Int,
  limits: Limits,
  before: [Application],
  after: [Application],
) -> Bool {
  limit = limits.builder_limit else return true
  had = builder_homes(project, :general, before, limits.year)
  has = builder_homes(project, :general, after, limits.year)
  has == had or has <= limit or (had == 0 and has_phase_of(has, project, after, limits.year))
}

pub spec fn keeps_builder_limit(
  limits: Limits,
  before: [Application],
  after: [Application],
) -> Bool {
  opaque
  every project in 0..before.size { keeps_limit_of(project, limits, before, after) }
}
