// Shows that a move which is allowed keeps the round sound, and every year within its limits.
import ../rounds { Application, Category, Round, Year }
import ../rules/builder_rules { same_builder }
import ../rules/commitment_rules { keeps_builder_limit, keeps_commitment_terms, keeps_limit_of }
import ../rules/input_rules { has_sound_limits, is_sound, is_sound_application }
import ../rules/postponement_rules { may_postpone, only_moves, only_moves_phase }
import ../rules/total_rules {
  homes_for, homes_granted, is_within_capacity, sewer_for, sewer_granted, total_homes, total_sewer,
}
import ./builder_lemmas { only_one_gains, same_builder_same_homes }

// What a move adds to one year, out of a phase's homes or sewer.
spec fn gain(amount: Int, promised: Year?, new_year: Int, year: Year) -> Int {
  (if new_year == year { amount } else { 0 }) - if promised == year { amount } else { 0 }
}

proof fn phase_moves(
  before: Application,
  after: Application,
  number: Int,
  new_year: Int,
  year: Year,
) {
  require only_moves_phase(before, after, number, new_year), new_year > 0

  spec phase = before.phases[number - 1]
  claim homes_granted(after, year)
    == homes_granted(before, year) + gain(phase.homes, phase.granted, new_year, year)
  claim sewer_granted(after, year)
    == sewer_granted(before, year) + gain(phase.sewer, phase.granted, new_year, year)
}

proof fn totals_move(
  before: Round,
  after: Round,
  project: Int,
  number: Int,
  new_year: Int,
  year: Year,
) {
  require only_moves(before, after, project, number, new_year), new_year > 0

  spec application = before.applications[project]
  spec phase = application.phases[number - 1]
  spec homes = gain(phase.homes, phase.granted, new_year, year)
  spec sewer = gain(phase.sewer, phase.granted, new_year, year)
  claim total_homes(after.applications, year) == total_homes(before.applications, year) + homes
  claim total_sewer(after.applications, year) == total_sewer(before.applications, year) + sewer
  claim every category: Category {
    homes_for(category, after.applications, year)
      == homes_for(category, before.applications, year)
        + if category == application.category { homes } else { 0 }
  }

  claim every category: Category {
    sewer_for(category, after.applications, year)
      == sewer_for(category, before.applications, year)
        + if category == application.category { sewer } else { 0 }
  }

  phase_moves(application, after.applications[project], number, new_year, year)
}

pub proof fn move_stays_sound(before: Round, after: Round, project: Int, number: Int, year: Int) {
  require is_sound(before)
  require may_postpone(before, project, number, year),
    only_moves(before, after, project, number, year)
  claim is_sound(after)

  prove is_sound_application(
    after.applications[project],
    before.waiting_credit,
    before.year,
    before.year + before.limits.size - 1,
  )
}

pub proof fn move_stays_within_capacity(
  before: Round,
  after: Round,
  project: Int,
  number: Int,
  year: Int,
) {
  require has_sound_limits(before)
  require every limits in before.limits { is_within_capacity(limits, before.applications) }
  require may_postpone(before, project, number, year),
    only_moves(before, after, project, number, year)
  claim every limits in before.limits { is_within_capacity(limits, after.applications) } by {
    totals_move(before, after, project, number, year, limits.year)
  }
}

proof fn move_keeps_limit(before: Round, after: Round, project: Int, number: Int, year: Int) {
  require has_sound_limits(before)
  require may_postpone(before, project, number, year),
    only_moves(before, after, project, number, year)

  spec limits = before.limits[year - before.year]
  claim keeps_builder_limit(limits, before.applications, after.applications)

  entered = before.applications
  moved = after.applications
  phase_moves(entered[project], moved[project], number, year, limits.year)
  only_one_gains(project, entered, moved, limits.year)
  prove moved[project].phases[number - 1].granted == limits.year
  prove every other in 0..entered.size { keeps_limit_of(other, limits, entered, moved) } by {
    if same_builder(entered, other, project) {
      same_builder_same_homes(other, project, :general, entered, limits.year)
      prove same_builder(moved, other, project)
    }
  }
}

pub proof fn move_keeps_terms(before: Round, after: Round, project: Int, number: Int, year: Int) {
  require has_sound_limits(before)
  require may_postpone(before, project, number, year),
    only_moves(before, after, project, number, year)

  spec limits = before.limits[year - before.year]
  claim keeps_commitment_terms(
    limits, before.future_percent, before.applications, after.applications,
  )

  totals_move(before, after, project, number, year, limits.year)
  move_keeps_limit(before, after, project, number, year)
}
