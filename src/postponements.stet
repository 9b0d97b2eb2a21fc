// Moves a promised phase to a later year, and changes nothing else in the round.
import ./awards
import ./builders { identify }
import ./ledgers { Ledger, Shortage }
import ./names { name_key }
import ./rounds { Problem, Round, Year, dependency }
import ./rules/commitment_rules { keeps_commitment_terms }
import ./rules/input_rules { has_sound_limits, is_sound }
import ./rules/phase_rules { is_in_order }
import ./rules/postponement_rules { is_named, may_postpone, only_moves }
import ./rules/total_rules { is_within_capacity }
import ./lemmas/postponement_lemmas {
  move_keeps_terms, move_stays_sound, move_stays_within_capacity,
}

// A move that can't be made. The project is spelled as the round has it, if it's there.
pub data Refusal { project: Text, phase: Int, year: Int, reason: Reason }

// If several apply, it's the first.
pub type Reason =
  | no_such_project
  | no_such_phase
  | not_promised
  | already_past(granted: Year)
  | not_later(promised: Year)
  | no_limits
  | needed_by(phase: Int)
  | permits
  | sewer
  | future_share
  | reserved_permits
  | held_sewer
  | builder_limit

Refusal is Shown {
  fn text(self) -> Text {
    "can't postpone phase {@phase} of \"{@project}\" to {@year}: {describe(@reason)}"
  }
}

fn describe(reason: Reason) -> Text {
  match reason {
    :no_such_project => "the round has no such project"
    :no_such_phase => "the project has no such phase"
    :not_promised => "the round has no promise for that phase"
    :already_past(granted) => "it was granted for {granted}, which is over"
    :not_later(promised) => "it's promised for {promised}, and the new year must be later"
    :no_limits => "the round has no limits for that year"
    :needed_by(phase) => "phase {phase} depends on it, and is promised for an earlier year"
    :permits => "that year has too few permits left"
    :sewer => "that year has too little sewer left"
    :future_share => "that year would be committed beyond the future share"
    :reserved_permits => "it would take permits that are reserved for another category"
    :held_sewer => "it would take sewer that's held for another category's reserve"
    :builder_limit => "it wouldn't be within its builder's limit for that year"
  }
}

// Returns the same round, with this phase promised for `year`. Phases are numbered from 1. It fails
// with a Problem if the round can't be planned, and otherwise with a Refusal if the move can't be
// made.
pub fn postpone(round: Round, project: Str, phase: Int, year: Int) -> Round
    fails Problem | Refusal {
  // A move is made just when the round can be planned, and the named project's phase may move.
  claim succeeds
    == (awards.award(round) succeeds and any at in 0..round.applications.size {
      is_named(round, at, project) and may_postpone(round, at, phase, year)
    })

  // It changes that one phase's year, and nothing else in the round.
  claim if succeeds {
    any at in 0..round.applications.size {
      is_named(round, at, project) and only_moves(round, result, at, phase, year)
    }
  }

  // A round that can't be planned fails as a Problem, whatever the move, and no other does.
  claim (fails Problem) == (awards.award(round) fails)

  // `plan` won't refuse what it returns: the round is sound, and no year is over its limits.
  claim if succeeds {
    is_sound(result)
      and every limits in result.limits { is_within_capacity(limits, result.applications) }
  }

  // No phase is ahead of the phase it depends on.
  claim if succeeds {
    every application in result.applications { is_in_order(application) }
  }

  // The move meets the same terms in its new year as any commitment.
  claim if succeeds {
    limits = round.limits[year - round.year]
    keeps_commitment_terms(limits, round.future_percent, round.applications, result.applications)
  }

  _ = awards.award(round)  // This refuses just what `plan` does.

  key = name_key(project)
  at = round.applications.find_where(it => name_key(it.name) == key)
    else fail Refusal { project, phase, year, reason: :no_such_project }
  if obstacle(round, at, phase, year) is some(reason) {
    fail Refusal { project: round.applications[at].name, phase, year, reason }
  }

  var moved = round
  moved.applications[at].phases[phase - 1].granted = Year(year)
  proof move_stays_sound(round, moved, at, phase, year)
  proof move_stays_within_capacity(round, moved, at, phase, year)
  proof move_keeps_terms(round, moved, at, phase, year)
  moved
}

// Why the application at `project` can't have its phase `number` moved to `year`.
fn obstacle(round: Round, project: Size, number: Int, year: Int) -> Reason? fails Problem {
  proved require project < round.applications.size, has_sound_limits(round)
  proved require every limits in round.limits { is_within_capacity(limits, round.applications) }
  claim succeeds and (result is none) == may_postpone(round, project, number, year)

  application = round.applications[project]
  phases = application.phases
  if number < 1 or number > phases.size { return :no_such_phase }
  promised = phases[number - 1].granted else return :not_promised
  if promised < round.year { return :already_past(promised) }
  if year <= promised { return :not_later(promised) }
  if year - round.year >= round.limits.size { return :no_limits }

  for at, phase in phases {
    if dependency(phases, at) == number and phase.granted is some(granted) and granted < year {
      return :needed_by(at + 1)
    }
  }

  // A postponed phase is a new commitment of its year, so it needs room on the same terms as one.
  // Only the promises that are entered count, since `plan` makes its commitments around them.
  builders = identify(round.applications)
  ledger = Ledger.of(round.limits[year - round.year], builders, round.applications)
  phase = phases[number - 1]
  reason_for(try ledger.shortage(round.future_percent, project, application.category, phase))
}

table reason_for(shortage: Shortage) -> Reason {
  :permits          => :permits
  :sewer            => :sewer
  :future_share     => :future_share
  :reserved_permits => :reserved_permits
  :held_sewer       => :held_sewer
  :builder_limit    => :builder_limit
}
