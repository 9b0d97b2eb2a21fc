// Who is behind an application, and what counts toward that builder's limit.
import ../names { name_key }
import ../rounds { Application, Category, Limits, Phase, Year }
import ./total_rules { homes_granted }

// An application that names no builder shares its builder with no other.
pub spec fn same_builder(applications: [Application], one: Int, other: Int) -> Bool {
  first = applications.get(one)?.builder else return one == other
  second = applications.get(other)?.builder else return false
  name_key(first) == name_key(second)
}

// Whether `builders` has, for each application, the position of the first with the same builder.
pub spec fn are_builders(builders: [Size], applications: [Application]) -> Bool {
  opaque
  builders.size == applications.size and every one in 0..builders.size {
    builders[one] <= one
      and same_builder(applications, one, builders[one])
      and every other in 0..builders.size {
        (builders[one] == builders[other]) == same_builder(applications, one, other)
      }
  }
}

// The permits of one category and year that a project's builder has, in the first `count`
// applications.
pub spec fn builder_homes_among(
  count: Int,
  project: Int,
  category: Category,
  applications: [Application],
  year: Year,
) -> Int {
  claim result >= 0

  last = applications.get(count - 1) else return 0
  counts = last.category == category and same_builder(applications, project, count - 1)
  builder_homes_among(count - 1, project, category, applications, year)
    + if counts { homes_granted(last, year) } else { 0 }
}

pub spec fn builder_homes(
  project: Int,
  category: Category,
  applications: [Application],
  year: Year,
) -> Int {
  opaque

  claim result >= 0

  builder_homes_among(applications.size, project, category, applications, year)
}

// The permits that count toward a project's limit: its builder's, in its own category.
pub spec fn homes_toward_limit(project: Int, applications: [Application], year: Year) -> Int {
  category = applications.get(project)?.category else return 0
  builder_homes(project, category, applications, year)
}

// Whether a phase is within the limit, when `builder_has` is its `homes_toward_limit`.
pub spec fn builder_limit_allows(
  limits: Limits,
  category: Category,
  builder_has: Int,
  phase: Phase,
) -> Bool {
  match category {
    :general => if limits.builder_limit is some(limit) {
      builder_has == 0 or builder_has + phase.homes <= limit
    }
    :affordable => true
    :single_lot => builder_has == 0
  }
}
