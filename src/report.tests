import ./rounds { Application }
import ./samples { built_by, lot, phase, project, town }

test "an empty round still shows its capacity" {
  expect text(plans.plan(town([]))) == """
    Awards for 2027
      none

    Capacity
      Year  Permits  Free  Sewer   Free
      2027       20    20  1,000  1,000

    Waiting
      none
    """
}

test "the builders follow the capacity, year by year" {
  applications = [
    built_by("Oak & Sons", lot("Elm", 1)),
    built_by("Acme", project("Mill", 9, [phase(1200), phase(4, after: 0, granted: 2028)])),
    built_by("Acme", project("Depot", 8, [phase(5)], :affordable)),
  ]

  round = town(applications, permits: 2000, sewer: 20_000, years: 2)
  sections = text(plans.plan(round)).split_text("\n\n").list()
  expect sections[2].starts_with("Capacity\n") and sections[4].starts_with("Waiting\n")
  expect sections[3] == """
    Builders
      Year  Builder     General  Affordable  Single lots
      2027  Oak & Sons        0           0            1
      2027  Acme          1,200           5            0
      2028  Acme              4           0            0
    """
}

test "each waiting phase has a row, with its reason in words" {
  oak = project("Oak", 9, [phase(15), phase(21), phase(1), phase(6, after: 1)])
  elm = project("Elm", 1, [phase(2, sewer: 1001), phase(3, sewer: 900, after: 0)])
  report = text(plans.plan(town([Application { ..elm, credit: 3 }, oak])))
  expect report.split_text("\n\n").last() == """
    Waiting
      Project  Points  Next credit  Phase  Homes  Sewer  Why not this year
      Oak           9            0      2     21    210  larger than the year's cap
      Oak           9            0      3      1     10  needs an earlier phase
      Oak           9            0      4      6     60  too few permits left
      Elm           4            8      1      2  1,001  larger than the year's sewer capacity
      Elm           4            8      2      3    900  too little sewer left
    """
}

test "a name can't forge a row, or control the terminal" {
  name = "A\n  B\u{1b}[2J"
  forged = text(plans.plan(town([built_by(name, lot(name, 1))])))
  expect forged.lines().size == text(plans.plan(town([built_by("A", lot("A", 1))]))).lines().size
  expect not forged.contains("\u{1b}")
}
