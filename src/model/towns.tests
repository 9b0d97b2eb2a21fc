// Makes years of rounds for a small town, from generated values.
import random
import ../carryover
import ../rounds { Application, Category, Limits, Percent, Phase, Round, Year }

// The numbers are small so that ties, exact fits and full years are all common.
type Small = Int where 0 <= it <= 7
type Few<T> = List<T> where it.size <= 6

data DrawnPhase { extra_homes: Small, sewer: Small, after: Small? }

data DrawnProject {
  builder: Small?,
  category: Category,
  score: Small,
  first: DrawnPhase,
  rest: Few<DrawnPhase>,
}

// Three builders, with several spellings. The last is also the name of a project.
const builder_names: List<Text> = [
  "Acme Homes",
  " ACME  HOMES",
  "acme\thomes ",
  "Acme \u{a0}Homes",
  "Birch",
  "BİRCH",
  "Bırch",
  "2027/0",
]

// A change that the town makes after it has made promises. `ahead` picks one of the years left.
// A limit goes to near what's promised: one less for a `margin` of 0, and exactly that for 1.
type Revision =
  | permits(ahead: Small, margin: Small)
  | sewer(ahead: Small, margin: Small)
  | reserve_everything(ahead: Small, single_lots: Small)
  | share(Percent)
  | builder_limit(ahead: Small, limit: Small)

data DrawnYear {
  unreserved: Small,
  affordable: Small,
  single_lots: Small,
  sewer: Small,
  builder_limit: Small?,
  filed: Few<DrawnProject>,
  revisions: Few<Revision>,
}

pub type Town { years: Few<DrawnYear>, percent: Percent }

// A Town that's generated as a test's parameter shrinks well, but is so sparse that it seldom makes
// a promise. This one has four years, and applicants in each.
pub fn busy_town(seed: u64) -> Town {
  var rng = random.new(seed)
  years = List.filled_by(4, _ => DrawnYear {
    unreserved: small(edit rng),
    affordable: small(edit rng),
    single_lots: small(edit rng),
    sewer: small(edit rng),
    builder_limit: maybe_small(edit rng),
    filed: List.filled_by(2 + rng.below(3), _ => any_project(edit rng)),
    revisions: List.filled_by(rng.below(3), _ => any_revision(edit rng)),
  })

  Town { years, percent: 30 + rng.below(71) }
}

fn small(edit rng: random.Rng) -> Small { rng.below(8) }

fn maybe_small(edit rng: random.Rng) -> Small? {
  if rng.below(3) == 0 { none } else { small(edit rng) }
}

fn any_phase(edit rng: random.Rng) -> DrawnPhase {
  after: Small? = if rng.below(3) == 0 { small(edit rng) } else { none }
  DrawnPhase { extra_homes: small(edit rng), sewer: small(edit rng), after }
}

fn any_project(edit rng: random.Rng) -> DrawnProject {
  DrawnProject {
    builder: maybe_small(edit rng),
    category: Category.all[rng.below(Category.all.size)],
    score: small(edit rng),
    first: any_phase(edit rng),
    rest: List.filled_by(rng.below(5), _ => any_phase(edit rng)),
  }
}

fn any_revision(edit rng: random.Rng) -> Revision {
  match rng.below(5) {
    0 => :permits(small(edit rng), small(edit rng))
    1 => :sewer(small(edit rng), small(edit rng))
    2 => :reserve_everything(small(edit rng), small(edit rng))
    3 => :builder_limit(small(edit rng), small(edit rng))
    else => :share(rng.below(101))
  }
}

fn limits_of(drawn: DrawnYear, year: Year) -> Limits {
  Limits {
    year,
    permits: drawn.unreserved * 2 + drawn.affordable + drawn.single_lots,
    sewer: drawn.sewer * 5,
    affordable_reserve: drawn.affordable,
    single_lot_reserve: drawn.single_lots,
    builder_limit: drawn.builder_limit.map(limit => rounds.Count(limit * 2)),
  }
}

fn application_of(drawn: DrawnProject, name: Str) -> Application {
  var phases: List<Phase> = [Phase { homes: 1, sewer: drawn.first.sewer }]
  if drawn.category is not :single_lot {
    phases[0].homes += drawn.first.extra_homes
    for at, it in drawn.rest {
      after = it.after.map(number => rounds.Count(number % (at + 2)))
      phases.push(Phase { homes: it.extra_homes + 1, sewer: it.sewer, after })
    }
  }

  builder = drawn.builder.map(at => builder_names[at])
  Application { name, builder, category: drawn.category, score: drawn.score, phases }
}

fn promised(round: Round, year: Year) -> List<Phase> {
  round.applications.flat_map(it => it.phases).filter(phase => phase.granted == year)
}

// Returns the first year whose promises exceed one of its limits.
pub fn overcommitted_year(round: Round) -> Year? {
  for limits in round.limits {
    phases = promised(round, limits.year)
    if phases.sum(it => it.homes) > limits.permits or phases.sum(it => it.sewer) > limits.sewer {
      return limits.year
    }
  }

  none
}

fn revise(edit round: Round, revision: Revision) {
  match revision {
    :permits(ahead, margin) => {
      at = ahead % round.limits.size
      homes = promised(round, round.limits[at].year).sum(it => it.homes)
      edit limits = round.limits[at]
      limits.permits = max(homes + margin - 1, 0)
      limits.single_lot_reserve = min(limits.single_lot_reserve, limits.permits)
      limits.affordable_reserve =
        min(limits.affordable_reserve, limits.permits - limits.single_lot_reserve)
    }
    :sewer(ahead, margin) => {
      at = ahead % round.limits.size
      sewer = promised(round, round.limits[at].year).sum(it => it.sewer)
      round.limits[at].sewer = max(sewer + margin - 1, 0)
    }
    :reserve_everything(ahead, single_lots) => {
      edit limits = round.limits[ahead % round.limits.size]
      limits.single_lot_reserve = min(single_lots, limits.permits)
      limits.affordable_reserve = limits.permits - limits.single_lot_reserve
    }
    :share(percent) => round.future_percent = percent
    :builder_limit(ahead, limit) => round.limits[ahead % round.limits.size].builder_limit = limit
  }
}

// Calls `inspect` with each year's round, which includes what the earlier ones left, and again
// after each revision. One that leaves a year overcommitted is inspected too, and then withdrawn.
pub fn Town.each_round<E>(self, inspect: fn(Round) fails E) {
  var round = Round {
    year: 2027,
    future_percent: @percent,
    waiting_credit: 2,
    limits: List.filled_by(@years.size, at => limits_of(@years[at], 2027 + at)),
    applications: [],
  }

  for drawn in @years {
    for at, project in drawn.filed {
      round.applications.push(application_of(project, "{round.year}/{at}"))
    }

    inspect(round)
    for revision in drawn.revisions {
      var revised = round
      revise(edit revised, revision)
      inspect(revised)
      if overcommitted_year(revised) is none { round = revised }
    }

    round = carryover.next_round(round)
  }
}

// The same rounds on every run, so that a test can count the cases that it has met.
pub fn each_busy_round<E>(inspect: fn(Round) fails E) {
  for seed in 0..2000 { busy_town(u64(seed)).each_round(inspect) }
}
