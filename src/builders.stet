// Finds who is behind each application, and what each builder may still have of one year.
import unicode
import ./rounds { Application, Category, Count, Limits, Phase }

// Returns each application's builder, as the position of the first application that names it. One
// that names none is a builder of its own.
pub fn identify(applications: [Application]) -> List<Size> {
  var firsts = Map<Text, Size>(), builders = List<Size>()
  for at, application in applications {
    if application.builder is some(name) {
      builders.push(firsts.get_or_insert(unicode.name_key(name), at))
    } else {
      builders.push(at)
    }
  }

  builders
}

// Whether a phase is within the limit, if its builder has `held` of the year's permits in the same
// category. Phases can't be split, so a builder's first may be of any size.
pub fn is_within_limit(limits: Limits, category: Category, held: Count, phase: Phase) -> Bool {
  match category {
    :general => {
      limit = limits.builder_limit else return true
      held == 0 or phase.homes <= limit - held
    }
    :affordable => true
    :single_lot => held == 0
  }
}

data Holding { general: Count = 0, affordable: Count = 0, single_lot: Count = 0 }

// What each builder has of one year's permits.
pub type Holdings {
  builders: [Size],  // from `identify`
  by_builder: List<Holding>,
}

pub fn Holdings.new(builders: [Size]) -> Holdings {
  Holdings { builders, by_builder: List.filled(builders.size, Holding {}) }
}

// The permits of one category that belong to the builder of the application at `project`.
pub fn Holdings.held(self, project: Size, category: Category) -> Count {
  holding = @by_builder[@builders[project]]
  match category {
    :general => holding.general
    :affordable => holding.affordable
    :single_lot => holding.single_lot
  }
}

pub fn Holdings.add(edit self, project: Size, category: Category, homes: Count) {
  edit holding = @by_builder[@builders[project]]
  match category {
    :general => holding.general += homes
    :affordable => holding.affordable += homes
    :single_lot => holding.single_lot += homes
  }
}
