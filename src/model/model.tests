// A slow, plain model of the library: awarding, the next round, the plan and postponing, and then
// how it counts. It shares only types with the code and the claims, so that it can judge them.
import ../plans { BuilderPermits, Grant, Plan, Reason, Waiting, WaitingPhase, YearPlan }
import ../rounds { Application, Category, Limits, Phase, Round, Year }

// Unlike the library, this offers a future year again and again, until nobody gains by it.
pub fn award(entered: Round) -> Round {
  var round = before_leftovers(entered)
  offer(edit round, entered.limits[0], :from_leftovers)

  for limits in entered.limits[1..] {
    loop {
      before = round
      offer(edit round, limits, :from_future)
      if round == before { break }
    }
  }

  round
}

pub fn before_leftovers(entered: Round) -> Round {
  var round = entered
  offer(edit round, entered.limits[0], :first_from_lot_reserve)
  offer(edit round, entered.limits[0], :from_lot_reserve)
  offer(edit round, entered.limits[0], :from_affordable_reserve)
  offer(edit round, entered.limits[0], :from_anything)
  round
}

type Rule =
  | first_from_lot_reserve
  | from_lot_reserve
  | from_affordable_reserve
  | from_anything
  | from_leftovers
  | from_future

fn offer(edit round: Round, limits: Limits, rule: Rule) {
  for project in best_first(round) {
    phases = copy round.applications[project].phases
    if rule is :from_future and phases.all(phase => phase.granted is none) { continue }
    for at in 0..phases.size { attempt(edit round, project, at, limits, rule) }
  }
}

// Grants the phase, and takes it back if that has broken a rule.
fn attempt(edit round: Round, project: Size, at: Size, limits: Limits, rule: Rule) {
  application = round.applications[project]
  phase = application.phases[at]
  if phase.granted is not none or not may_follow(application.phases, at, limits.year) { return }

  own = unused_reserve(round, limits, application.category)
  is_within_limit = is_within_builder_limit(round, limits, application, phase)
  round.applications[project].phases[at].granted = limits.year

  permits = permits_given(round, limits.year).size
  sewer = flow(round, limits.year)
  others = Category.all.filter(category => category != application.category)
  held_for_others = others.sum(category => unused_reserve(round, limits, category))
  spares_others = permits + held_for_others <= limits.permits
  is_allowed = permits <= limits.permits and sewer <= limits.sewer and match rule {
    :first_from_lot_reserve =>
      application.category is :single_lot and phase.homes <= own and is_within_limit
    :from_lot_reserve => application.category is :single_lot and phase.homes <= own
    :from_affordable_reserve => application.category is :affordable and phase.homes <= 2 * own
    :from_anything => is_within_limit
    :from_leftovers => true
    :from_future => is_within_limit
      and spares_others
      and (phase.sewer == 0
        or limits.sewer - sewer >= (held_for_others * limits.sewer).ceil_div(limits.permits))
      and permits * 100 <= limits.permits * round.future_percent
      and sewer * 100 <= limits.sewer * round.future_percent
  }

  if not is_allowed { round.applications[project].phases[at].granted = none }
}

pub fn best_first(round: Round) -> List<Size> {
  List<Size>
    .filled_by(round.applications.size, at => at)
    .sorted_by(at => {
      application = round.applications[at]
      (application.score + application.credit, application.credit, -at)
    })
    .reversed()
}

pub fn may_follow(phases: [Phase], at: Size, year: Year) -> Bool {
  number = phases[at].after else at
  number == 0 or (phases[number - 1].granted is some(granted) and granted <= year)
}

// Whether a phase that has no permits for this year would be within its builder's limit there.
pub fn is_within_builder_limit(
  round: Round,
  limits: Limits,
  application: Application,
  phase: Phase,
) -> Bool {
  builder_has = builder_phases(round, application, application.category, limits.year)
  match application.category {
    :general => builder_has.is_empty()
      or limits.builder_limit is none
      or (limits.builder_limit is some(limit)
        and builder_has.sum(it => it.homes) + phase.homes <= limit)
    :single_lot => builder_has.is_empty()
    :affordable => true
  }
}

pub fn next_round(decided: Round) -> Round {
  var next = decided
  next.year += 1
  _ = next.limits.remove(0)
  next.applications.retain(
    it => last_year(it) > decided.year or it.phases.any(phase => phase.granted is none)
  )
  for edit application in next.applications {
    application.credit = next_credit(decided, application)
  }

  next
}

fn next_credit(decided: Round, application: Application) -> Int {
  if last_year(application) < decided.year {
    application.credit + decided.waiting_credit
  } else if application.phases.any(phase => phase.granted is none) {
    application.credit
  } else {
    0
  }
}

// The last year that a project has permits for, or 0 if it has none.
fn last_year(application: Application) -> Int {
  application.phases.filter_map(phase => phase.granted).max() else 0
}

// Unlike the library, this starts from empty years, and files each phase where it belongs.
pub fn plan(entered: Round, decided: Round) -> Plan {
  var schedule = entered.limits.map(limits => YearPlan {
    limits,
    grants: [],
    free_permits: limits.permits,
    free_sewer: limits.sewer,
    builders: builder_rows(decided, limits.year),
  })

  var waiting = List<Waiting>()
  for project in best_first(entered) {
    application = decided.applications[project]
    var phases = List<WaitingPhase>()
    for at, phase in application.phases {
      (homes, sewer) = (phase.homes, phase.sewer)
      year = phase.granted else {
        reason = waiting_reason(decided, application, at)
        phases.push(WaitingPhase { phase: at + 1, homes, sewer, reason })
        continue
      }

      if year < entered.year { continue }
      edit planned = schedule[year - entered.year]
      planned.free_permits -= homes
      planned.free_sewer -= sewer
      planned.grants.push(Grant {
        project: application.name,
        category: application.category,
        phase: at + 1,
        homes,
        sewer,
        is_new: phase != entered.applications[project].phases[at],
      })
    }

    if phases.is_empty() { continue }
    waiting.push(Waiting {
      project: application.name,
      points: application.score + application.credit,
      next_credit: next_credit(decided, application),
      phases,
    })
  }

  Plan { year: entered.year, schedule, waiting }
}

fn waiting_reason(decided: Round, application: Application, at: Size) -> Reason {
  limits = decided.limits[0]
  phase = application.phases[at]
  Reason.all.first_where(reason => match reason {
    :dependency => not may_follow(application.phases, at, decided.year)
    :over_cap => phase.homes > limits.permits
    :over_sewer => phase.sewer > limits.sewer
    :builder_limit => not is_within_builder_limit(decided, limits, application, phase)
    :permits => permits_given(decided, decided.year).size + phase.homes > limits.permits
    :sewer => flow(decided, decided.year) + phase.sewer > limits.sewer
  }) else panic("the model left a phase waiting for no reason")
}

fn builder_rows(decided: Round, year: Year) -> List<BuilderPermits> {
  var rows = List<BuilderPermits>()
  for application in decided.applications {
    builder = application.builder else continue
    if portfolio(decided, application)[0] != application { continue }
    homes = Category.all.map(
      it => builder_phases(decided, application, it, year).sum(phase => phase.homes)
    )
    if homes.sum() == 0 { continue }
    rows.push(BuilderPermits {
      builder,
      general: homes[0],
      affordable: homes[1],
      single_lot: homes[2],
    })
  }

  rows
}

// Takes the promise back, and asks for the new year as a commitment would. Returns none if the move
// can't be made.
pub fn postpone(entered: Round, project: Size, at: Size, year: Int) -> Round? {
  promised = try entered.applications[project].phases[at].granted
  limits = try entered.limits.first_where(it => it.year == year)
  if promised < entered.year or year <= promised { return none }

  var round = entered
  round.applications[project].phases[at].granted = none
  attempt(edit round, project, at, limits, :from_future)
  phases = round.applications[project].phases
  if phases[at].granted is none { return none }
  for other, phase in phases {
    if phase.granted is some(granted) and not may_follow(phases, other, granted) { return none }
  }

  round
}

// The model keeps no totals. It lists a year's permits one by one, by the category that has each.
pub fn permits_given(round: Round, year: Year) -> List<Category> {
  var permits = List<Category>()
  for application in round.applications {
    for phase in application.phases {
      if phase.granted == year { permits.grow_by(phase.homes, application.category) }
    }
  }

  permits
}

pub fn flow(round: Round, year: Year) -> Int {
  round.applications.flat_map(it => it.phases).filter(it => it.granted == year).sum(it => it.sewer)
}

pub fn unused_reserve(round: Round, limits: Limits, category: Category) -> Int {
  size = match category {
    :general => 0
    :affordable => limits.affordable_reserve
    :single_lot => limits.single_lot_reserve
  }

  max(0, size - permits_given(round, limits.year).count(it => it == category))
}

// The phases of one category that this application's builder has for a year.
pub fn builder_phases(
  round: Round,
  application: Application,
  category: Category,
  year: Year,
) -> List<Phase> {
  portfolio(round, application)
    .filter(it => it.category == category)
    .flat_map(it => it.phases)
    .filter(phase => phase.granted == year)
}

// The applications of this one's builder.
fn portfolio(round: Round, application: Application) -> List<Application> {
  builder =
    application.builder else return round.applications.filter(it => it.name == application.name)
  round.applications.filter(
    it => it.builder is some(other) and plain_words(other) == plain_words(builder)
  )
}

// The towns spell their builders in ASCII, apart from what's replaced here.
fn plain_words(name: Str) -> List<Text> {
  name
    .replace("\u{a0}", " ")
    .replace("İ", "i")
    .replace("ı", "i")
    .words()
    .map(word => word.lower_ascii())
}
