// Shows that what holds of each turn in a future year holds of the whole round's commitments.
import ../ledgers { Ledger }
import ../rounds { Application, Limits, Percent, Phase, Year }
import ../rules/builder_rules { homes_toward_limit }
import ../rules/commitment_rules {
  commits_only_to_started, fills_future_share, keeps_commitment_terms, keeps_held_sewer,
  starts_nobody,
}
import ../rules/phase_rules { all_only_gain, only_gains }
import ../rules/settled_rules { are_settled }
import ../rules/stage_rules { Usage, allows, is_turn, usage }
import ../rules/total_rules { eligible_only_gain, homes_in, same_totals, sewer_in }
import ./builder_lemmas { same_homes }
import ./limit_lemmas {
  keeps_limit_from_start, keeps_limit_to_end, still_keeps_limit, turn_keeps_limit,
}
import ./total_lemmas { nobody_loses, only_one_adds }

// What a turn gives to a project's first `count` phases is nothing, or would have been allowed as
// one phase, apart from the builder's limit.
proof fn phases_fit_together(
  count: Int,
  percent: Percent,
  limits: Limits,
  used: Usage,
  builder_has: Int,
  before: Application,
  after: Application,
) {
  decreases count
  require only_gains(before, after, limits.year, limits.year), 0 <= count <= before.phases.size
  require is_turn(:future(percent), limits, used, builder_has, before, after)
  require used.homes >= 0, used.sewer >= 0

  spec homes =
    homes_in(after.phases[..count], limits.year) - homes_in(before.phases[..count], limits.year)
  spec sewer =
    sewer_in(after.phases[..count], limits.year) - sewer_in(before.phases[..count], limits.year)
  claim 0 <= homes <= limits.permits and 0 <= sewer <= limits.sewer
  claim if homes == 0 {
    sewer == 0
  } else {
    allows(:future(percent), limits, used, 0, before.category, Phase { homes, sewer })
  }

  if count > 0 {
    phases_fit_together(count - 1, percent, limits, used, builder_has, before, after)
  }
}

pub proof fn turn_keeps_terms(
  project: Int,
  percent: Percent,
  limits: Limits,
  before: [Application],
  after: [Application],
) {
  require 0 <= project < before.size, after.size == before.size
  require every other in 0..before.size { other == project or after[other] == before[other] }
  require only_gains(before[project], after[project], limits.year, limits.year)

  spec used = usage(before, limits.year)
  spec builder_has = homes_toward_limit(project, before, limits.year)

  require is_turn(:future(percent), limits, used, builder_has, before[project], after[project])

  claim keeps_commitment_terms(limits, percent, before, after)

  count = before[project].phases.size
  phases_fit_together(count, percent, limits, used, builder_has, before[project], after[project])
  only_one_adds(project, before, after, limits.year)
  turn_keeps_limit(project, percent, limits, used, before, after)
}

// Two changes that each leave the held sewer also leave it together.
proof fn still_keeps_held_sewer(
  limits: Limits,
  before: [Application],
  middle: [Application],
  after: [Application],
) {
  require keeps_held_sewer(limits, before, middle), eligible_only_gain(before, middle, limits.year)
  require keeps_held_sewer(limits, middle, after), eligible_only_gain(middle, after, limits.year)
  claim keeps_held_sewer(limits, before, after)
}

// The same goes for all the terms.
pub proof fn still_keeps_terms(
  limits: Limits,
  percent: Percent,
  before: [Application],
  middle: [Application],
  after: [Application],
) {
  require keeps_commitment_terms(limits, percent, before, middle)
  require keeps_commitment_terms(limits, percent, middle, after)
  require all_only_gain(before, middle, limits.year, limits.year)
  require all_only_gain(middle, after, limits.year, limits.year)
  claim keeps_commitment_terms(limits, percent, before, after)

  nobody_loses(before, middle, limits.year)
  nobody_loses(middle, after, limits.year)
  still_keeps_held_sewer(limits, before, middle, after)
  still_keeps_limit(limits, before, middle, after)
}

// The awards for earlier years make no difference to the terms.
pub proof fn keeps_terms_from_start(
  limits: Limits,
  percent: Percent,
  before: [Application],
  middle: [Application],
  after: [Application],
  first: Int,
) {
  require all_only_gain(before, middle, first, limits.year - 1),
    same_totals(before, middle, limits.year)
  require keeps_commitment_terms(limits, percent, middle, after)
  claim keeps_commitment_terms(limits, percent, before, after)

  keeps_limit_from_start(limits, before, middle, after, first)
}

// Nor do those for later ones.
pub proof fn keeps_terms_to_end(
  limits: Limits,
  percent: Percent,
  before: [Application],
  middle: [Application],
  after: [Application],
  later: Int,
) {
  require keeps_commitment_terms(limits, percent, before, middle), middle.size == before.size
  require later > limits.year, all_only_gain(middle, after, later, later)
  require same_totals(middle, after, limits.year)
  claim keeps_commitment_terms(limits, percent, before, after)

  keeps_limit_to_end(limits, before, middle, after, later)
}

pub proof fn still_only_started(
  year: Year,
  before: [Application],
  middle: [Application],
  after: [Application],
  later: Int,
) {
  require commits_only_to_started(year, before, middle)
  require all_only_gain(middle, after, later, later), starts_nobody(middle, after)
  claim commits_only_to_started(year, before, after)
}

pub proof fn settled_fills_future_share(
  percent: Percent,
  ledger: Ledger,
  before: [Application],
  after: [Application],
) {
  require ledger.tracks(after)
  require all_only_gain(before, after, ledger.limits.year, ledger.limits.year)
  require are_settled(:future(percent), ledger, after)
  claim fills_future_share(ledger.limits, percent, before, after)

  // `is_settled` speaks of the ledger's totals, and `fills_future_share` of the applications'.
  prove usage(after, ledger.limits.year) == ledger.used()
}

// A year that its stage has filled is also full for the phases that waited when the round began.
pub proof fn fills_future_share_from_start(
  limits: Limits,
  percent: Percent,
  before: [Application],
  middle: [Application],
  after: [Application],
  first: Int,
) {
  require all_only_gain(before, middle, first, limits.year - 1)
  require all_only_gain(middle, after, limits.year, limits.year)
  require fills_future_share(limits, percent, middle, after)
  claim fills_future_share(limits, percent, before, after)
}

// A year stays full through the stages for later ones.
pub proof fn still_fills_future_share(
  limits: Limits,
  percent: Percent,
  before: [Application],
  middle: [Application],
  after: [Application],
  later: Int,
) {
  require fills_future_share(limits, percent, before, middle)
  require later > limits.year, all_only_gain(middle, after, later, later)
  require starts_nobody(middle, after), same_totals(middle, after, limits.year)
  claim fills_future_share(limits, percent, before, after)

  same_homes(middle, after, limits.year)
}
