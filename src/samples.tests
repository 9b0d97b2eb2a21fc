// Short ways to write rounds, and to read their plans, in tests.
import ./plans { plan }
import ./rounds { Application, Category, Count, Homes, Limits, Percent, Phase, Round, Year }

// Unless `sewer` gives the whole phase's demand, its homes need 10 units each.
pub fn phase(
  homes: Homes,
  sewer: Count? = none,
  after: Count? = none,
  granted: Year? = none,
) -> Phase {
  Phase { homes, sewer: sewer else (homes * 10), after, granted }
}

pub fn project(
  name: Str,
  score: Count,
  phases: [Phase],
  category: Category = :general,
) -> Application {
  Application { name, category, score, phases: copy phases }
}

pub fn lot(name: Str, score: Count, sewer: Count? = none, granted: Year? = none) -> Application {
  project(name, score, [phase(1, sewer: sewer, granted: granted)], :single_lot)
}

pub fn built_by(builder: Str, application: Application) -> Application {
  Application { ..application, builder }
}

// A round for 2027, in which every year has the same limits. Pass the numbers by name.
pub fn town(
  applications: [Application],
  permits: Count = 20,
  sewer: Count = 1000,
  affordable: Count = 0,
  single_lots: Count = 0,
  years: Size = 1,
  future_percent: Percent = 50,
  builder_limit: Count? = none,
) -> Round {
  limits = List.filled_by(years, at => Limits {
    year: 2027 + at,
    permits,
    sewer,
    affordable_reserve: affordable,
    single_lot_reserve: single_lots,
    builder_limit,
  })

  Round { year: 2027, future_percent, waiting_credit: 5, limits, applications: copy applications }
}

// Four years, all of which may be committed.
pub fn roomy_town(applications: [Application]) -> Round {
  town(applications, sewer: 6000, years: 4, future_percent: 100)
}

// Mill's promise for this year leaves too few permits for Birch.
pub fn mill_and_birch() -> Round {
  roomy_town([
    project("Mill", 20, [
      phase(8, sewer: 800, granted: 2026),
      phase(12, sewer: 1200, granted: 2027),
    ]),
    project("Birch", 50, [phase(10, sewer: 1000)]),
  ])
}

// Who gets each year's permits, and why the rest wait, as in "Elm Oak, Oak; Birch for sewer".
pub fn summary(round: Round) -> Text {
  result = plan(round)
  years = result.schedule.map(year => year.grants.map(grant => grant.project).join(" "))
  waiting = result.waiting.map(it => "; {it.project} for {it.phases[0].reason.name}")
  years.join(", ") + waiting.join("")
}
