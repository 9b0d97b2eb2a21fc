// Counts what one year has given out.
import ./rounds { Application, Category, Count, Limits, Percent, Phase, Problem }

pub type Ledger {
  pub readonly limits: Limits,
  pub readonly permits_used: Count = 0,
  pub readonly sewer_used: Count = 0,
  pub readonly affordable_homes: Count = 0,
  pub readonly single_lots: Count = 0,
}

// Adds up the phases that are granted for the year of these limits.
pub fn Ledger.of(limits: Limits, applications: [Application]) -> Ledger fails Problem {
  var ledger = Ledger { limits }
  for application in applications {
    for phase in application.phases {
      if phase.granted != limits.year { continue }
      if not ledger.has_room(phase) { fail :overcommitted(limits.year) }
      ledger.record(application.category, phase)
    }
  }

  ledger
}

pub fn Ledger.free_permits(self) -> Count { @limits.permits - @permits_used }
pub fn Ledger.free_sewer(self) -> Count { @limits.sewer - @sewer_used }

// Every permit that a category gets counts against its reserve, until that's used up.
pub fn Ledger.reserve_left(self, category: Category) -> Count {
  match category {
    :general => 0
    :affordable => max(@limits.affordable_reserve - @affordable_homes, 0)
    :single_lot => max(@limits.single_lot_reserve - @single_lots, 0)
  }
}

pub fn Ledger.has_room(self, phase: Phase) -> Bool {
  phase.homes <= @free_permits() and phase.sewer <= @free_sewer()
}

// Whether the phase can do without the permits that are reserved for others.
pub fn Ledger.spares_reserves(self, category: Category, phase: Phase) -> Bool {
  // This is negative if earlier promises have cut into the reserves. A category still keeps its
  // own.
  unreserved = @free_permits() - @reserve_left(:affordable) - @reserve_left(:single_lot)
  phase.homes - @reserve_left(category) <= max(unreserved, 0)
}

// Whether the year would still be within `percent` of both its limits, with this phase added.
pub fn Ledger.stays_within(self, percent: Percent, phase: Phase) -> Bool {
  phase.homes <= share(@limits.permits, percent) - @permits_used
    and phase.sewer <= share(@limits.sewer, percent) - @sewer_used
}

// Rounds down.
fn share(whole: Count, percent: Percent) -> Count { Count(i128(whole) * percent / 100) }

pub fn Ledger.record(edit self, category: Category, phase: Phase) {
  require @has_room(phase)

  @permits_used += phase.homes
  @sewer_used += phase.sewer
  match category {
    :general => {}
    :affordable => @affordable_homes += phase.homes
    :single_lot => @single_lots += phase.homes
  }
}
