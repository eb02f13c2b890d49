// How names and amounts are read and printed, in any kind of line.
import server/scenarios { CommandResult }
import ./runs { expect_run }

test "exactly one hour or lux-hour is singular" with scenarios {
  input = """
    today 2027-01-06
    object card 51 lux-hours per 7 days
    try card display peek 2027-02-01 to 2027-02-01 50 lux 1 hour
    reserve card display peek 2027-02-01 to 2027-02-01 50 lux 1 hours
    list card
    try card display more 2027-02-02 to 2027-02-02 1 lux 1.5 hours
    object leaf 0 lux-hours per 7 days
    reserve leaf display peek 2027-02-01 to 2027-02-01 1 lux 1 hour
    """
  stdout = """
    line 3: fits card display peek: 1 lux-hour to spare
    line 4: reserved card display peek
    line 5: card display peek 2027-02-01 to 2027-02-01 50 lux 1 hour
    line 6: TOO MUCH card display more: 2027-01-27 to 2027-02-02 would have 51.5 lux-hours, 0.5 too many
    line 6: shorter: none
    line 6: dimmer: 2027-02-02 to 2027-02-02 0.66 lux 1.5 hours
    line 6: fewer hours: 2027-02-02 to 2027-02-02 1 lux 1 hour
    line 6: later: 2027-02-08 to 2027-02-08 1 lux 1.5 hours
    line 8: REFUSED leaf display peek: 2027-01-26 to 2027-02-01 would have 1 lux-hour, 1 too many

    """
  expect_run(input, CommandResult { exit_code: 1, stdout })
}

test "names that differ only in case get two budgets" with scenarios {
  input = """
    today 2027-01-06
    object quilt 15000 lux-hours per 365 days
    object Quilt 15000 lux-hours per 365 days
    reserve quilt loan lyon 2027-11-01 to 2027-11-30 50 lux 8 hours
    list Quilt
    reserve Quilt loan lyon 2027-11-01 to 2027-11-30 50 lux 8 hours
    """
  stdout = """
    line 4: reserved quilt loan lyon
    line 5: Quilt has no displays or loans
    line 6: reserved Quilt loan lyon

    """
  expect_run(input, CommandResult { stdout })
}

test "a point always begins the decimals" with scenarios {
  input = """
    today 2027-01-06
    object card 15.000 lux-hours per 7 days
    try card display peek 2027-02-01 to 2027-02-01 2 lux 7.30 hours
    """
  stdout = """
    line 3: fits card display peek: 0.4 lux-hours to spare

    """
  expect_run(input, CommandResult { stdout })
}
