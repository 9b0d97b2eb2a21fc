import ./samples { lot, town }

test "an empty round still shows its capacity" {
  expect text(plans.plan(town([]))) == """
    Awards for 2027
      none

    Capacity
      Year  Permits  Free  Sewer   Free
      2027       20    20  1,000  1,000

    Waiting
      none
    """
}

test "a name can't forge a row, or control the terminal" {
  forged = text(plans.plan(town([lot("A\n  B\u{1b}[2J", 1)])))
  expect forged.lines().size == text(plans.plan(town([lot("A", 1)]))).lines().size
  expect not forged.contains("\u{1b}")
}
