// Files that reserve, for one object or for an exhibition.
import server/scenarios { CommandResult }
import ./runs { expect_run }

test "an exhibition is booked whole or not at all, and canceled an object at a time"
    with scenarios {
  input = """
    today 2027-01-06
    object quilt 15000 lux-hours per 365 days
    object sampler 50000 lux-hours per 365 days
    object lace 12000 lux-hours per 365 days
    reserve quilt sampler lace display stitches 2027-03-01 to 2027-04-09 50 lux 8 hours
    list sampler
    reserve quilt sampler lace display stitches 2027-03-01 to 2027-03-30 50 lux 8 hours
    today 2027-03-11
    cancel lace stitches
    list quilt
    list lace
    """
  stdout = """
    line 5: REFUSED quilt display stitches: 2026-04-10 to 2027-04-09 would have 16,000 lux-hours, 1,000 too many
    line 5: NOT BOOKED sampler display stitches
    line 5: REFUSED lace display stitches: 2026-04-10 to 2027-04-09 would have 16,000 lux-hours, 4,000 too many
    line 6: sampler has no displays or loans
    line 7: reserved quilt display stitches
    line 7: reserved sampler display stitches
    line 7: reserved lace display stitches
    line 9: canceled lace stitches, which frees 2027-03-11 to 2027-03-30
    line 10: quilt display stitches 2027-03-01 to 2027-03-30 50 lux 8 hours
    line 11: lace display stitches 2027-03-01 to 2027-03-10 50 lux 8 hours

    """
  expect_run(input, CommandResult { exit_code: 1, stdout })
}

test "an object can't be named twice" with scenarios {
  input = """
    today 2027-01-06
    object quilt 15000 lux-hours per 365 days
    object lace 12000 lux-hours per 365 days
    reserve quilt lace quilt display spring 2027-03-01 to 2027-03-10 50 lux 8 hours
    """
  stderr = "lightbudget: line 4: an object is named twice\n"
  expect_run(input, CommandResult { exit_code: 2, stderr })
}

test "a display with no end date, and an allowance for life" with scenarios {
  input = """
    today 2027-01-06
    object vase 584000 lux-hours per 365 days
    reserve vase display hall 2027-01-06 to 9999-12-31 200 lux 8 hours
    reserve vase display gala 9000-06-01 to 9000-06-01 50 lux 2 hours
    object lace 20000 lux-hours per 3652425 days
    record lace display old 1990-03-01 to 1990-03-30 50 lux 8 hours
    reserve lace loan far 2500-03-01 to 2500-03-21 50 lux 8 hours
    reserve lace loan far 2500-03-01 to 2500-03-20 50 lux 8 hours
    """
  stdout = """
    line 3: reserved vase display hall
    line 4: REFUSED vase display gala: 8999-06-02 to 9000-06-01 would have 584,100 lux-hours, 100 too many
    line 6: recorded lace display old
    line 7: REFUSED lace loan far: 0000-01-01 to 2500-03-21 would have 20,400 lux-hours, 400 too many
    line 8: reserved lace loan far

    """
  expect_run(input, CommandResult { exit_code: 1, stdout })
}

test "a booking at 0 lux is refused if it touches a window that's over" with scenarios {
  input = """
    today 2027-01-06
    object veil 1000 lux-hours per 30 days
    record veil display gala 2026-12-31 to 2026-12-31 500 lux 8 hours
    reserve veil loan crate 2027-01-29 to 2027-01-29 0 lux 8 hours
    reserve veil loan crate 2027-01-30 to 2027-01-30 0 lux 8 hours
    """
  stdout = """
    line 3: recorded veil display gala, OVER THE ALLOWANCE: 2026-12-02 to 2026-12-31 has 4,000 lux-hours, 3,000 too many
    line 4: REFUSED veil loan crate: 2026-12-31 to 2027-01-29 would have 4,000 lux-hours, 3,000 too many
    line 5: reserved veil loan crate

    """
  expect_run(input, CommandResult { exit_code: 1, stdout })
}
