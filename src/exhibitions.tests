// Runs the real main on files that ask what would fit, and book several objects together.
import server/scenarios { CommandResult, run_command }
import ./main

fn expect_run(input: Str, expected: CommandResult) {
  scenarios.run(main.main, autostart: false, () => { expect run_command("", input) == expected })
}

test "an exhibition is booked whole or not at all, and canceled an object at a time"
    with scenarios {
  input = """
    today 2027-01-06
    object quilt 15000 lux-hours per 365 days
    object sampler 50000 lux-hours per 365 days
    object lace 12000 lux-hours per 365 days
    reserve quilt sampler lace display stitches 2027-03-01 to 2027-04-09 50 lux 8 hours
    list sampler
    reserve quilt sampler lace display stitches 2027-03-01 to 2027-03-30 50 lux 8 hours
    today 2027-03-11
    cancel lace stitches
    list quilt
    list lace
    """
  stdout = """
    line 5: REFUSED quilt display stitches: 2026-04-10 to 2027-04-09 would have 16,000 lux-hours, 1,000 too many
    line 5: NOT BOOKED sampler display stitches
    line 5: REFUSED lace display stitches: 2026-04-10 to 2027-04-09 would have 16,000 lux-hours, 4,000 too many
    line 6: sampler has no displays or loans
    line 7: reserved quilt display stitches
    line 7: reserved sampler display stitches
    line 7: reserved lace display stitches
    line 9: canceled lace stitches, which frees 2027-03-11 to 2027-03-30
    line 10: quilt display stitches 2027-03-01 to 2027-03-30 50 lux 8 hours
    line 11: lace display stitches 2027-03-01 to 2027-03-10 50 lux 8 hours

    """
  expect_run(input, CommandResult { exit_code: 1, stdout })
}

test "an object can't be named twice" with scenarios {
  input = """
    today 2027-01-06
    object quilt 15000 lux-hours per 365 days
    object lace 12000 lux-hours per 365 days
    reserve quilt lace quilt display spring 2027-03-01 to 2027-03-10 50 lux 8 hours
    """
  stderr = "lightbudget: line 4: an object is named twice\n"
  expect_run(input, CommandResult { exit_code: 2, stderr })
}
