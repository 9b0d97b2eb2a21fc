// Which rounds the input checks accept.
import ../names { is_blank, name_key }
import ../rounds { Application, Round }
import ./phase_rules { is_in_order, is_unfinished }

// Whether the planner has made none of the mistakes that a round is refused for.
pub spec fn is_sound(round: Round) -> Bool {
  has_sound_limits(round)
    and has_own_names(round.applications)
    and every application in round.applications {
      is_sound_application(
        application,
        round.waiting_credit,
        round.year,
        round.year + round.limits.size - 1,
      )
    }
}

pub spec fn has_sound_limits(round: Round) -> Bool {
  round.limits.size > 0 and every ahead, limits in round.limits {
    limits.year == round.year + ahead
      and limits.affordable_reserve + limits.single_lot_reserve <= limits.permits
  }
}

pub spec fn has_own_names(applications: [Application]) -> Bool {
  every at, application in applications {
    key = name_key(application.name)
    not is_blank(application.name)
      and every earlier in 0..at { name_key(applications[earlier].name) != key }
  }
}

pub spec fn is_sound_application(
  application: Application,
  waiting_credit: Int,
  this_year: Int,
  last_year: Int,
) -> Bool {
  phases = application.phases
  phases.size > 0
    and (if application.builder is some(builder) { not is_blank(builder) })
    and (application.category is not :single_lot or (phases.size == 1 and phases[0].homes == 1))
    and application.score + application.credit + waiting_credit <= Int.max_value()
    and is_in_order(application)
    and is_unfinished(application, this_year - 1)
    and every at, phase in phases {
      (phase.after else 0) <= at and (phase.granted else 0) <= last_year
    }
}

// This follows from `is_sound`. So a single lot that has started has nothing left to commit.
pub spec fn lots_have_one_home(applications: [Application]) -> Bool {
  every application in applications {
    application.category is not :single_lot
      or (application.phases.size == 1 and application.phases[0].homes == 1)
  }
}
