// What a list of applications takes from one year, and what that leaves.
import ../rounds { Application, Category, Limits, Phase, Year }

pub spec fn homes_in(phases: [Phase], year: Year) -> Int {
  phases.sum(phase => if phase.granted == year { phase.homes } else { 0 })
}

pub spec fn sewer_in(phases: [Phase], year: Year) -> Int {
  phases.sum(phase => if phase.granted == year { phase.sewer } else { 0 })
}

pub spec fn homes_granted(application: Application, year: Year) -> Int {
  homes_in(application.phases, year)
}

pub spec fn sewer_granted(application: Application, year: Year) -> Int {
  sewer_in(application.phases, year)
}

pub spec fn total_homes(applications: [Application], year: Year) -> Int {
  applications.sum(application => homes_granted(application, year))
}

pub spec fn total_sewer(applications: [Application], year: Year) -> Int {
  applications.sum(application => sewer_granted(application, year))
}

pub spec fn homes_for(category: Category, applications: [Application], year: Year) -> Int {
  applications.sum(it => if it.category == category { homes_granted(it, year) } else { 0 })
}

pub spec fn sewer_for(category: Category, applications: [Application], year: Year) -> Int {
  applications.sum(it => if it.category == category { sewer_granted(it, year) } else { 0 })
}

// What the affordable projects and the single lots take from a year.
pub spec fn eligible_homes(applications: [Application], year: Year) -> Int {
  total_homes(applications, year) - homes_for(:general, applications, year)
}

pub spec fn eligible_sewer(applications: [Application], year: Year) -> Int {
  total_sewer(applications, year) - sewer_for(:general, applications, year)
}

// The permits of a reserve that its own applicants haven't used.
pub spec fn unused_reserve(category: Category, limits: Limits, applications: [Application]) -> Int {
  size = match category {
    :general => 0
    :affordable => limits.affordable_reserve
    :single_lot => limits.single_lot_reserve
  }

  max(size - homes_for(category, applications, limits.year), 0)
}

pub spec fn is_within_capacity(limits: Limits, applications: [Application]) -> Bool {
  total_homes(applications, limits.year) <= limits.permits
    and total_sewer(applications, limits.year) <= limits.sewer
}

pub spec fn lacks_room(limits: Limits, applications: [Application], phase: Phase) -> Bool {
  total_homes(applications, limits.year) + phase.homes > limits.permits
    or total_sewer(applications, limits.year) + phase.sewer > limits.sewer
}

// Whether two lists of applications take the same from a year.
pub spec fn same_totals(before: [Application], after: [Application], year: Year) -> Bool {
  total_homes(after, year) == total_homes(before, year)
    and total_sewer(after, year) == total_sewer(before, year)
    and homes_for(:affordable, after, year) == homes_for(:affordable, before, year)
    and homes_for(:single_lot, after, year) == homes_for(:single_lot, before, year)
    and homes_for(:general, after, year) == homes_for(:general, before, year)
    and sewer_for(:affordable, after, year) == sewer_for(:affordable, before, year)
    and sewer_for(:single_lot, after, year) == sewer_for(:single_lot, before, year)
    and sewer_for(:general, after, year) == sewer_for(:general, before, year)
}

// Whether the reserves' applicants have no less of a year than they had, apart or together.
pub spec fn eligible_only_gain(before: [Application], after: [Application], year: Year) -> Bool {
  homes_for(:affordable, after, year) >= homes_for(:affordable, before, year)
    and homes_for(:single_lot, after, year) >= homes_for(:single_lot, before, year)
    and sewer_for(:affordable, after, year) >= sewer_for(:affordable, before, year)
    and sewer_for(:single_lot, after, year) >= sewer_for(:single_lot, before, year)
    and eligible_homes(after, year) >= eligible_homes(before, year)
    and eligible_sewer(after, year) >= eligible_sewer(before, year)
}

// Whether a change is only to the projects of one reserve, so the others take what they did.
pub spec fn serves_only(
  served: Category,
  year: Year,
  before: [Application],
  after: [Application],
) -> Bool {
  after.size == before.size
    and (every at, application in after {
      application.category == served or application == before[at]
    })
    and homes_for(:general, after, year) == homes_for(:general, before, year)
    and sewer_for(:general, after, year) == sewer_for(:general, before, year)
    and total_homes(after, year) - homes_for(served, after, year)
      == total_homes(before, year) - homes_for(served, before, year)
    and total_sewer(after, year) - sewer_for(served, after, year)
      == total_sewer(before, year) - sewer_for(served, before, year)
}
