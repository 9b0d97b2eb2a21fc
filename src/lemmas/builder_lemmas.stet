// Steps that show how a builder's permits change with those of its applications.
import ../rounds { Application, Category, Year }
import ../rules/builder_rules { are_builders, builder_homes, builder_homes_among, same_builder }
import ../rules/total_rules { homes_granted }

// Whether two lists have the same builders, in the same categories.
pub spec fn are_alike(before: [Application], after: [Application]) -> Bool {
  after.size == before.size and every at in 0..before.size {
    after[at].builder == before[at].builder and after[at].category == before[at].category
  }
}

pub proof fn still_builders(builders: [Size], before: [Application], after: [Application]) {
  require are_builders(builders, before), are_alike(before, after)
  claim are_builders(builders, after)
}

// What one application's gain adds to the permits of a project's builder.
pub spec fn gain_from(
  gainer: Int,
  project: Int,
  category: Category,
  before: [Application],
  after: [Application],
  year: Year,
) -> Int {
  require 0 <= gainer < before.size, after.size == before.size

  if before[gainer].category != category or not same_builder(before, project, gainer) { return 0 }
  homes_granted(after[gainer], year) - homes_granted(before[gainer], year)
}

// If no other application of a builder's has less, it gains at least what `gainer` does. If none
// has more either, it gains just that.
proof fn gains_among(
  count: Int,
  gainer: Int,
  project: Int,
  category: Category,
  before: [Application],
  after: [Application],
  year: Year,
) {
  decreases count
  require are_alike(before, after), 0 <= gainer < before.size, 0 <= count <= before.size
  require every other in 0..before.size {
    other == gainer or gain_from(other, project, category, before, after, year) >= 0
  }

  claim builder_homes_among(count, project, category, after, year)
    >= builder_homes_among(count, project, category, before, year)
      + if gainer < count { gain_from(gainer, project, category, before, after, year) } else { 0 }

  if count > 0 {
    gains_among(count - 1, gainer, project, category, before, after, year)
  }
}

pub proof fn builder_gains(
  gainer: Int,
  project: Int,
  category: Category,
  before: [Application],
  after: [Application],
  year: Year,
) {
  require are_alike(before, after), 0 <= gainer < before.size
  require every other in 0..before.size {
    other == gainer or gain_from(other, project, category, before, after, year) >= 0
  }

  claim builder_homes(project, category, after, year)
    >= builder_homes(project, category, before, year)
      + gain_from(gainer, project, category, before, after, year)

  gains_among(before.size, gainer, project, category, before, after, year)
}

pub proof fn only_one_gains(gainer: Int, before: [Application], after: [Application], year: Year) {
  require are_alike(before, after), 0 <= gainer < before.size
  require every other in 0..before.size { other == gainer or after[other] == before[other] }
  claim every project in 0..before.size {
    every category: Category {
      builder_homes(project, category, after, year)
        == builder_homes(project, category, before, year)
          + gain_from(gainer, project, category, before, after, year)
    }
  } by {
    builder_gains(gainer, project, category, before, after, year)
    builder_gains(gainer, project, category, after, before, year)
  }
}

pub proof fn same_homes(before: [Application], after: [Application], year: Year) {
  require are_alike(before, after)
  require every at in 0..before.size {
    homes_granted(after[at], year) == homes_granted(before[at], year)
  }

  claim every project in 0..before.size {
    every category: Category {
      builder_homes(project, category, after, year)
        == builder_homes(project, category, before, year)
    }
  }
}

// A builder has the same permits, whichever of its projects is asked.
pub proof fn same_builder_same_homes(
  one: Int,
  other: Int,
  category: Category,
  applications: [Application],
  year: Year,
) {
  require same_builder(applications, one, other)
  claim builder_homes(one, category, applications, year)
    == builder_homes(other, category, applications, year)
}
