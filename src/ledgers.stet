// Counts what one year has given out.
import ./rounds { Application, Count, Limits, Phase, Problem }

pub type Ledger {
  pub readonly limits: Limits,
  pub readonly permits_used: Count = 0,
  pub readonly sewer_used: Count = 0,
}

// Adds up the phases that are granted for the year of these limits.
pub fn Ledger.of(limits: Limits, applications: [Application]) -> Ledger fails Problem {
  var ledger = Ledger { limits }
  for application in applications {
    for phase in application.phases {
      if phase.granted != limits.year { continue }
      if not ledger.has_room(phase) { fail :overcommitted(limits.year) }
      ledger.record(phase)
    }
  }

  ledger
}

pub fn Ledger.free_permits(self) -> Count { @limits.permits - @permits_used }
pub fn Ledger.free_sewer(self) -> Count { @limits.sewer - @sewer_used }

pub fn Ledger.has_room(self, phase: Phase) -> Bool {
  phase.homes <= @free_permits() and phase.sewer <= @free_sewer()
}

pub fn Ledger.record(edit self, phase: Phase) {
  require @has_room(phase)

  @permits_used += phase.homes
  @sewer_used += phase.sewer
}
