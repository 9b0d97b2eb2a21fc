// What one round hands on to the next.
import ../rounds { Application, Round }
import ./phase_rules { is_unfinished, is_waiting }

// Whether a project has a phase waiting, and no permits for `year` or later.
pub spec fn is_passed_over(decided: Application, year: Int) -> Bool {
  is_waiting(decided) and every phase in decided.phases { (phase.granted else 0) < year }
}

pub spec fn credit_due(decided: Application, year: Int, waiting_credit: Int) -> Int {
  kept = if is_waiting(decided) { decided.credit } else { 0 }
  kept + if is_passed_over(decided, year) { waiting_credit } else { 0 }
}

// Whether `carried` is the unfinished projects, in the order they were filed, with no change but
// to their credit.
pub spec fn carries_over(decided: Round, carried: [Application]) -> Bool {
  unfinished = decided.applications.filter(it => is_unfinished(it, decided.year))
  carried.size == unfinished.size and every at, kept in carried {
    kept == Application { ..unfinished[at], credit: kept.credit }
      and kept.credit == credit_due(unfinished[at], decided.year, decided.waiting_credit)
  }
}
