// What the planner enters for one yearly round, and the checks that it has to pass.
import json { Json }
import ./names { is_blank, name_key }
import ./rules/input_rules { is_sound, is_sound_application }
import ./rules/phase_rules { is_unfinished, may_follow }

pub type Year = Int where 1 <= it <= 9999
pub type Count = Int where it >= 0, "can't be negative"
pub type Homes = Int where it >= 1, "must be at least 1"
pub type Percent = Int where 0 <= it <= 100

// Says which reserve an application may use. A general one may use neither.
pub type Category = general | affordable | single_lot

// The smallest part of a project that's worth building. Phases are numbered from 1.
pub data Phase {
  homes: Homes,
  sewer: Count,           // the whole phase's demand, in the same unit as the limits
  after: Count? = none,   // the phase it depends on, or 0 for none. By default, the one before it
  granted: Year? = none,  // the year that its permits are for
}

pub data Application {
  name: Text,
  builder: Text? = none,  // without one, the application is a builder of its own
  category: Category = :general,
  score: Count,
  credit: Count = 0,  // points earned by being passed over
  phases: List<Phase>,
}

// What one year may give out. The reserves are part of `permits`.
pub data Limits {
  year: Year,
  permits: Count,
  sewer: Count,
  affordable_reserve: Count = 0,
  single_lot_reserve: Count = 0,
  builder_limit: Count? = none,  // on one builder's general permits
}

pub data Round {
  year: Year,
  future_percent: Percent,          // how much of a future year may be committed
  waiting_credit: Count,            // the points that a project gains when it's passed over
  limits: List<Limits>,             // for `year`, and then each future year that may be committed
  applications: List<Application>,  // in the order they were filed, which breaks ties
}

Round is Json

pub type Problem =
  | missing_limits(year: Int)
  | reserves_exceed_cap(year: Year)
  | overcommitted(year: Year)
  | no_next_year
  | application(name: Text, Flaw)

// What can be wrong with one application.
pub type Flaw =
  | blank_name
  | repeated_name
  | blank_builder
  | no_phases
  | not_one_home
  | too_many_points
  | bad_dependency(phase: Int)
  | granted_early(phase: Int)
  | granted_beyond_limits(phase: Int)
  | already_finished

Problem is Shown {
  fn text(self) -> Text {
    match self {
      :missing_limits(year) =>
        "expected limits for {year}: list them year by year, from the round's year"
      :reserves_exceed_cap(year) => "the reserves for {year} add up to more than its permits"
      :overcommitted(year) =>
        "the phases already granted for {year} need more permits or sewer than it has"
      :no_next_year => "no round can follow the year 9999"
      :application(name, flaw) => "application \"{name}\": {describe(flaw)}"
    }
  }
}

fn describe(flaw: Flaw) -> Text {
  match flaw {
    :blank_name => "its name is blank"
    :repeated_name => "another application has the same name"
    :blank_builder => "its builder's name is blank"
    :no_phases => "it has no phases"
    :not_one_home => "a single lot must be one phase of one home"
    :too_many_points => "its score and credit are too large to add up"
    :bad_dependency(phase) => "phase {phase} can only depend on a phase that's listed before it"
    :granted_early(phase) => "phase {phase} is granted ahead of the phase it depends on"
    :granted_beyond_limits(phase) => "phase {phase} is granted for a year that has no limits"
    :already_finished => "it's already finished, since all its phases are granted for past years"
  }
}

// Returns the number of the phase that `phases[at]` depends on, or 0 if it stands alone.
pub fn dependency(phases: [Phase], at: Size) -> Count {
  require at < phases.size

  phases[at].after else at
}

// Whether what `phases[at]` depends on has been granted for `year` or earlier.
pub fn is_ready(phases: [Phase], at: Size, year: Year) -> Bool {
  require at < phases.size
  claim result == may_follow(phases, at, year)

  number = dependency(phases, at)
  number == 0 or (number <= at and phases[number - 1].granted is some(granted) and granted <= year)
}

pub fn Application.has_started(self) -> Bool { @phases.any(phase => phase.granted is not none) }

// Whether every phase has been granted for `year` or earlier.
pub fn Application.is_finished_by(self, year: Int) -> Bool {
  claim result == not is_unfinished(self, year)

  @phases.all(phase => phase.granted is some(granted) and granted <= year)
}

// Fails with the first mistake in the round.
pub fn Round.validate(self) fails Problem {
  // Every sound round passes, and no other.
  claim succeeds == is_sound(self)

  if @limits.is_empty() { fail :missing_limits(@year) }
  for at, limits in @limits {
    if limits.year != @year + at { fail :missing_limits(@year + at) }
    if limits.affordable_reserve > limits.permits - limits.single_lot_reserve {
      fail :reserves_exceed_cap(limits.year)
    }
  }

  last_year = @limits[@limits.size - 1].year
  var names = Set<Text>()
  for at, application in @applications {
    invariant every key: Text {
      names.has(key) == any earlier in 0..at { name_key(@applications[earlier].name) == key }
    }

    name = application.name
    if is_blank(name) { fail :application(name, :blank_name) }
    if not names.add(name_key(name)) { fail :application(name, :repeated_name) }
    if application.flaw(@waiting_credit, @year, last_year) is some(flaw) {
      fail :application(name, flaw)
    }
  }
}

fn Application.flaw(self, waiting_credit: Count, this_year: Year, last_year: Year) -> Flaw? {
  claim (result is none) == is_sound_application(self, waiting_credit, this_year, last_year)

  if @builder is some(builder) and is_blank(builder) { return :blank_builder }
  if @phases.is_empty() { return :no_phases }
  if @category is :single_lot and (@phases.size > 1 or @phases[0].homes > 1) {
    return :not_one_home
  }

  if @score.checked_add(@credit)?.checked_add(waiting_credit) is none { return :too_many_points }

  for at, phase in @phases {
    if dependency(@phases, at) > at { return :bad_dependency(at + 1) }
    year = phase.granted else continue
    if year > last_year { return :granted_beyond_limits(at + 1) }
    if not is_ready(@phases, at, year) { return :granted_early(at + 1) }
  }

  if @is_finished_by(this_year - 1) { return :already_finished }
  none
}
