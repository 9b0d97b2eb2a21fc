// Steps that take the claims about one stage to the claims about a whole round.
import ./rounds { Application, Limits, Percent, Year }
import ./rules { all_only_gain, same_totals }
import ./stage_rules { commits_only_to_started, fills_share, starts_nobody }

pub proof fn still_only_started(
  year: Year,
  before: [Application],
  middle: [Application],
  after: [Application],
  later: Int,
) {
  require commits_only_to_started(year, before, middle)
  require all_only_gain(middle, after, later, later), starts_nobody(middle, after)
  claim commits_only_to_started(year, before, after)
}

// What a year's stage did is still true when it's compared with the start of the round.
pub proof fn fills_share_from_start(
  limits: Limits,
  percent: Percent,
  before: [Application],
  middle: [Application],
  after: [Application],
  first: Int,
) {
  require all_only_gain(before, middle, first, limits.year - 1)
  require all_only_gain(middle, after, limits.year, limits.year)
  require fills_share(limits, percent, middle, after)
  claim fills_share(limits, percent, before, after)
}

// A later year's stage doesn't undo it.
pub proof fn still_fills_share(
  limits: Limits,
  percent: Percent,
  before: [Application],
  middle: [Application],
  after: [Application],
  later: Int,
) {
  require fills_share(limits, percent, before, middle)
  require later > limits.year, all_only_gain(middle, after, later, later)
  require starts_nobody(middle, after), same_totals(middle, after, limits.year)
  claim fills_share(limits, percent, before, after)
}
