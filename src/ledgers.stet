// Counts what one year has given out, and says what it still has room for.
import ./builders { BuilderTotals, is_within_builder_limit }
import ./rounds { Application, Category, Count, Limits, Percent, Phase, Problem }
import ./rules/builder_rules { are_builders, builder_homes_among, builder_limit_allows }
import ./rules/stage_rules { Usage, allows }
import ./rules/total_rules {
  homes_for, homes_granted, is_within_capacity, sewer_granted, total_homes, total_sewer,
}

pub type Ledger {
  pub readonly limits: Limits,
  pub readonly permits_used: Count = 0,
  pub readonly sewer_used: Count = 0,
  pub readonly affordable_homes: Count = 0,
  pub readonly single_lots: Count = 0,
  pub readonly by_builder: BuilderTotals,
}
  claim @permits_used <= @limits.permits and @sewer_used <= @limits.sewer

pub spec fn Ledger.used(self) -> Usage {
  Usage {
    homes: @permits_used,
    sewer: @sewer_used,
    affordable_homes: @affordable_homes,
    single_lots: @single_lots,
  }
}

// Whether the ledger's totals are those of these applications.
spec fn Ledger.counts(self, applications: [Application]) -> Bool {
  @permits_used == total_homes(applications, @limits.year)
    and @sewer_used == total_sewer(applications, @limits.year)
    and @affordable_homes == homes_for(:affordable, applications, @limits.year)
    and @single_lots == homes_for(:single_lot, applications, @limits.year)
}

// Whether that's so of each builder's totals too.
pub spec fn Ledger.tracks(self, applications: [Application]) -> Bool {
  @counts(applications) and @by_builder.counts(applications, @limits.year)
}

// Whether this is `before`, with just these homes and this sewer demand added.
pub spec fn Ledger.has_added(
  self,
  before: Ledger,
  category: Category,
  homes: Int,
  sewer: Int,
) -> Bool {
  @limits == before.limits
    and @permits_used == before.permits_used + homes
    and @sewer_used == before.sewer_used + sewer
    and @affordable_homes
      == before.affordable_homes + if category is :affordable { homes } else { 0 }
    and @single_lots == before.single_lots + if category is :single_lot { homes } else { 0 }
}

// Adds up the phases that are granted for the year of these limits.
pub fn Ledger.of(limits: Limits, builders: [Size], applications: [Application]) -> Ledger
    fails Problem {
  from builders
  proved require builders.size == applications.size, are_builders(builders, applications)
  claim succeeds == is_within_capacity(limits, applications)
  claim if succeeds { result.limits == limits and result.tracks(applications) }

  var ledger = Ledger { limits, by_builder: BuilderTotals.new(builders) }
  for at, application in applications {
    invariant ledger.limits == limits and ledger.counts(applications[..at])
    invariant every project in 0..applications.size {
      every category: Category {
        ledger.by_builder.homes(project, category)
          == builder_homes_among(at, project, category, applications, limits.year)
      }
    }

    ledger.record_promises(at, application)
  }

  ledger
}

fn Ledger.record_promises(edit self, project: Size, application: Application) fails Problem {
  spec homes = homes_granted(application, old @limits.year)
  spec sewer = sewer_granted(application, old @limits.year)
  claim fails == (homes > (old self).free_permits() or sewer > (old self).free_sewer())
  claim if succeeds { @has_added(old self, application.category, homes, sewer) }
  claim if succeeds {
    @by_builder.has_added(old @by_builder, project, application.category, homes)
  }

  for phase in application.phases {
    if phase.granted != @limits.year { continue }
    if not @has_room(phase) { fail :overcommitted(@limits.year) }
    @record(project, application.category, phase)
  }
}

pub fn Ledger.free_permits(self) -> Count { @limits.permits - @permits_used }
pub fn Ledger.free_sewer(self) -> Count { @limits.sewer - @sewer_used }

// Every permit that a category gets counts against its reserve, until that's used up.
pub fn Ledger.reserve_left(self, category: Category) -> Count {
  match category {
    :general => 0
    :affordable => max(@limits.affordable_reserve - @affordable_homes, 0)
    :single_lot => max(@limits.single_lot_reserve - @single_lots, 0)
  }
}

pub fn Ledger.has_room(self, phase: Phase) -> Bool {
  phase.homes <= @free_permits() and phase.sewer <= @free_sewer()
}

// Whether the builder of the application at `project` is within the limit with this phase.
pub fn Ledger.builder_may_have(self, project: Size, category: Category, phase: Phase) -> Bool {
  claim result
    == builder_limit_allows(@limits, category, @by_builder.homes(project, category), phase)

  is_within_builder_limit(@limits, category, @by_builder.permits(project, category), phase)
}

pub fn Ledger.record(edit self, project: Size, category: Category, phase: Phase) {
  require @has_room(phase)

  @permits_used += phase.homes
  @sewer_used += phase.sewer
  @by_builder.add(project, category, phase.homes)
  match category {
    :general => {}
    :affordable => @affordable_homes += phase.homes
    :single_lot => @single_lots += phase.homes
  }
}

// What a future year lacks for a commitment.
pub type Shortage = permits | sewer | future_share | reserved_permits | held_sewer | builder_limit

// The terms of a commitment, whether a round makes it or the planner postpones a phase. Returns the
// first that this phase doesn't meet. It's inline because a round asks it of every waiting phase.
pub inline fn Ledger.shortage(
  self,
  percent: Percent,
  project: Size,
  category: Category,
  phase: Phase,
) -> Shortage? {
  spec builder_has = @by_builder.homes(project, category)
  claim (result is none) == allows(:future(percent), @limits, @used(), builder_has, category, phase)

  if phase.homes > @free_permits() { return :permits }
  if phase.sewer > @free_sewer() { return :sewer }
  if not @fits_future_share(percent, phase) { return :future_share }
  if not @spares_reserves(category, phase) { return :reserved_permits }
  if not @spares_sewer(category, phase) { return :held_sewer }
  if not @builder_may_have(project, category, phase) { return :builder_limit }
  none
}

// Whether the year would still be within `percent` of both its limits, with this phase added.
fn Ledger.fits_future_share(self, percent: Percent, phase: Phase) -> Bool {
  phase.homes <= share(@limits.permits, percent) - @permits_used
    and phase.sewer <= share(@limits.sewer, percent) - @sewer_used
}

// Rounds down.
fn share(whole: Count, percent: Percent) -> Count { Count(i128(whole) * percent / 100) }

// Earlier promises may have cut into the reserves, so this can exceed the permits that are free.
fn Ledger.reserved_for_others(self, category: Category) -> i128 {
  i128(@reserve_left(:affordable)) + @reserve_left(:single_lot) - @reserve_left(category)
}

// Whether the phase can do without the permits that are reserved for others.
fn Ledger.spares_reserves(self, category: Category, phase: Phase) -> Bool {
  @free_permits() - phase.homes >= @reserved_for_others(category)
}

// Whether the phase can do without the sewer that's held for those permits. Both sides are
// multiplied by the cap, which has the effect of rounding what's held up.
fn Ledger.spares_sewer(self, category: Category, phase: Phase) -> Bool {
  left = i128(@free_sewer() - phase.sewer)
  phase.sewer == 0 or left * @limits.permits >= @reserved_for_others(category) * @limits.sewer
}
