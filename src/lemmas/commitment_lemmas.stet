// Shows that what holds of one year's commitments holds of the whole round's.
import ../rounds { Application, Limits, Percent, Year }
import ../rules/commitment_rules {
  commits_only_to_started, fills_future_share, keeps_held_sewer, starts_nobody,
}
import ../rules/phase_rules { all_only_gain }
import ../rules/total_rules { eligible_only_gain, same_totals }
import ./builder_lemmas { same_homes }

// Two changes that each leave the held sewer also leave it together.
pub proof fn still_keeps_held_sewer(
  limits: Limits,
  before: [Application],
  middle: [Application],
  after: [Application],
) {
  require keeps_held_sewer(limits, before, middle), eligible_only_gain(before, middle, limits.year)
  require keeps_held_sewer(limits, middle, after), eligible_only_gain(middle, after, limits.year)
  claim keeps_held_sewer(limits, before, after)
}

pub proof fn still_only_started(
  year: Year,
  before: [Application],
  middle: [Application],
  after: [Application],
  later: Int,
) {
  require commits_only_to_started(year, before, middle)
  require all_only_gain(middle, after, later, later), starts_nobody(middle, after)
  claim commits_only_to_started(year, before, after)
}

// A year that its stage has filled is also full for the phases that waited when the round began.
pub proof fn fills_future_share_from_start(
  limits: Limits,
  percent: Percent,
  before: [Application],
  middle: [Application],
  after: [Application],
  first: Int,
) {
  require all_only_gain(before, middle, first, limits.year - 1)
  require all_only_gain(middle, after, limits.year, limits.year)
  require fills_future_share(limits, percent, middle, after)
  claim fills_future_share(limits, percent, before, after)
}

// A year stays full through the stages for later ones.
pub proof fn still_fills_future_share(
  limits: Limits,
  percent: Percent,
  before: [Application],
  middle: [Application],
  after: [Application],
  later: Int,
) {
  require fills_future_share(limits, percent, before, middle)
  require later > limits.year, all_only_gain(middle, after, later, later)
  require starts_nobody(middle, after), same_totals(middle, after, limits.year)
  claim fills_future_share(limits, percent, before, after)

  same_homes(middle, after, limits.year)
}
