// Files that ask what would fit.
import server/scenarios { CommandResult }
import ./runs { expect_run }

test "a try books nothing, and leaves the exit code alone" with scenarios {
  input = """
    today 2027-01-06
    object quilt 15000 lux-hours per 365 days
    record quilt display autumn 2026-10-01 to 2026-10-20 50 lux 8 hours
    try quilt loan lyon 2027-11-01 to 2027-11-30 50 lux 8 hours
    reserve quilt loan lyon 2027-11-01 to 2027-11-30 50 lux 8 hours
    try quilt display spring 2027-03-01 to 2027-03-10 50 lux 8 hours
    try quilt display spring 2027-03-01 to 2027-03-10 37.5 lux 8 hours
    list quilt
    """
  stdout = """
    line 3: recorded quilt display autumn
    line 4: fits quilt loan lyon: 3,000 lux-hours to spare
    line 5: reserved quilt loan lyon
    line 6: TOO MUCH quilt display spring: 2026-12-01 to 2027-11-30 would have 16,000 lux-hours, 1,000 too many
    line 6: shorter: 2027-03-01 to 2027-03-07 50 lux 8 hours
    line 6: dimmer: 2027-03-01 to 2027-03-10 37.5 lux 8 hours
    line 6: fewer hours: 2027-03-01 to 2027-03-10 50 lux 6 hours
    line 6: later: 2028-10-24 to 2028-11-02 50 lux 8 hours
    line 7: fits quilt display spring: 0 lux-hours to spare
    line 8: quilt display autumn 2026-10-01 to 2026-10-20 50 lux 8 hours
    line 8: quilt loan lyon 2027-11-01 to 2027-11-30 50 lux 8 hours

    """
  expect_run(input, CommandResult { stdout })
}

test "cutting the excess off the end isn't enough, but the shorter offer is" with scenarios {
  input = """
    today 2027-01-06
    object print 4000 lux-hours per 10 days
    record print display old 2027-01-01 to 2027-01-05 100 lux 7 hours
    reserve print loan oslo 2027-01-16 to 2027-01-20 50 lux 10 hours
    try print display winter 2027-01-06 to 2027-01-15 50 lux 6 hours
    reserve print display winter 2027-01-06 to 2027-01-07 50 lux 6 hours
    reserve print display winter 2027-01-06 to 2027-01-06 50 lux 6 hours
    """
  stdout = """
    line 3: recorded print display old
    line 4: reserved print loan oslo
    line 5: TOO MUCH print display winter: 2027-01-01 to 2027-01-10 would have 5,000 lux-hours, 1,000 too many
    line 5: shorter: 2027-01-06 to 2027-01-06 50 lux 6 hours
    line 5: dimmer: 2027-01-06 to 2027-01-15 16.66 lux 6 hours
    line 5: fewer hours: 2027-01-06 to 2027-01-15 50 lux 2 hours
    line 5: later: 2027-01-21 to 2027-01-30 50 lux 6 hours
    line 6: REFUSED print display winter: 2026-12-29 to 2027-01-07 would have 4,100 lux-hours, 100 too many
    line 7: reserved print display winter

    """
  expect_run(input, CommandResult { exit_code: 1, stdout })
}

test "an offer has to fit the objects that fitted already" with scenarios {
  input = """
    today 2027-01-06
    object fan 2000 lux-hours per 10 days
    object map 2000 lux-hours per 5 days
    record fan display old 2027-01-01 to 2027-01-04 50 lux 8 hours
    reserve map loan oslo 2027-01-11 to 2027-01-15 50 lux 8 hours
    try fan display asia 2027-01-06 to 2027-01-10 50 lux 8 hours
    try map fan display asia 2027-01-06 to 2027-01-10 50 lux 8 hours
    """
  stdout = """
    line 4: recorded fan display old
    line 5: reserved map loan oslo
    line 6: TOO MUCH fan display asia: 2027-01-01 to 2027-01-10 would have 3,600 lux-hours, 1,600 too many
    line 6: shorter: 2027-01-06 to 2027-01-06 50 lux 8 hours
    line 6: dimmer: 2027-01-06 to 2027-01-10 10 lux 8 hours
    line 6: fewer hours: 2027-01-06 to 2027-01-10 50 lux 1.6 hours
    line 6: later: 2027-01-10 to 2027-01-14 50 lux 8 hours
    line 7: fits map display asia: 0 lux-hours to spare
    line 7: TOO MUCH fan display asia: 2027-01-01 to 2027-01-10 would have 3,600 lux-hours, 1,600 too many
    line 7: shorter: 2027-01-06 to 2027-01-06 50 lux 8 hours
    line 7: dimmer: 2027-01-06 to 2027-01-10 10 lux 8 hours
    line 7: fewer hours: 2027-01-06 to 2027-01-10 50 lux 1.6 hours
    line 7: later: 2027-01-16 to 2027-01-20 50 lux 8 hours

    """
  expect_run(input, CommandResult { stdout })
}

test "a loan that's at risk is judged in place of its reservation, which stays" with scenarios {
  input = """
    today 2027-01-06
    object quilt 15000 lux-hours per 365 days
    reserve quilt loan lyon 2027-03-01 to 2027-03-30 50 lux 8 hours
    today 2027-03-11
    allowance quilt 10000 lux-hours per 365 days
    try quilt loan lyon 2027-03-11 to 2027-03-30 50 lux 8 hours
    try quilt loan lyon 2027-03-11 to 2027-03-25 50 lux 8 hours
    list quilt
    """
  stdout = """
    line 3: reserved quilt loan lyon
    line 5: changed the allowance of quilt
    line 5: AT RISK quilt loan lyon: 2026-03-31 to 2027-03-30 would have 12,000 lux-hours, 2,000 too many
    line 6: TOO MUCH quilt loan lyon in place of its reservation: 2026-03-31 to 2027-03-30 would have 12,000 lux-hours, 2,000 too many
    line 6: shorter: 2027-03-11 to 2027-03-25 50 lux 8 hours
    line 6: dimmer: 2027-03-11 to 2027-03-30 37.5 lux 8 hours
    line 6: fewer hours: 2027-03-11 to 2027-03-30 50 lux 6 hours
    line 6: later: 2028-02-14 to 2028-03-04 50 lux 8 hours
    line 7: fits quilt loan lyon in place of its reservation: 0 lux-hours to spare
    line 8: quilt loan lyon 2027-03-01 to 2027-03-30 50 lux 8 hours
    line 8: AT RISK quilt loan lyon: 2026-03-31 to 2027-03-30 would have 12,000 lux-hours, 2,000 too many

    """
  expect_run(input, CommandResult { exit_code: 1, stdout })
}

test "some offers don't exist" with scenarios {
  input = """
    today 2027-01-06
    object veil 1000 lux-hours per 30 days
    record veil display old 2027-01-01 to 2027-01-05 50 lux 8 hours
    try veil display gala 2027-01-10 to 2027-01-11 50 lux 8 hours
    try veil display long 2027-06-01 to 2027-06-03 50 lux 8 hours
    """
  stdout = """
    line 3: recorded veil display old, OVER THE ALLOWANCE: 2026-12-07 to 2027-01-05 has 2,000 lux-hours, 1,000 too many
    line 4: TOO MUCH veil display gala: 2026-12-13 to 2027-01-11 would have 2,800 lux-hours, 1,800 too many
    line 4: shorter: none
    line 4: dimmer: none
    line 4: fewer hours: none
    line 4: later: 2027-02-03 to 2027-02-04 50 lux 8 hours
    line 5: TOO MUCH veil display long: 2027-05-05 to 2027-06-03 would have 1,200 lux-hours, 200 too many
    line 5: shorter: 2027-06-01 to 2027-06-02 50 lux 8 hours
    line 5: dimmer: 2027-06-01 to 2027-06-03 41.66 lux 8 hours
    line 5: fewer hours: 2027-06-01 to 2027-06-03 50 lux 6.66 hours
    line 5: later: none

    """
  expect_run(input, CommandResult { exit_code: 1, stdout })
}

test "a try beside a display that's booked until 9999" with scenarios {
  input = """
    today 2027-01-06
    object banner 30000 lux-hours per 365 days
    reserve banner display hall 2027-01-06 to 9999-12-31 10 lux 8 hours
    try banner display gala 2028-06-01 to 2028-06-10 50 lux 8 hours
    """
  stdout = """
    line 3: reserved banner display hall
    line 4: TOO MUCH banner display gala: 2027-06-12 to 2028-06-10 would have 33,200 lux-hours, 3,200 too many
    line 4: shorter: 2028-06-01 to 2028-06-02 50 lux 8 hours
    line 4: dimmer: 2028-06-01 to 2028-06-10 10 lux 8 hours
    line 4: fewer hours: 2028-06-01 to 2028-06-10 50 lux 1.6 hours
    line 4: later: none

    """
  expect_run(input, CommandResult { stdout })
}

test "a try rescues one object while its label is new to another" with scenarios {
  input = """
    today 2027-01-06
    object loan 2000 lux-hours per 10 days
    object lace 1200 lux-hours per 10 days
    reserve loan loan oslo 2028-02-27 to 2028-03-02 50 lux 8 hours
    try loan lace display oslo 2028-02-28 to 2028-03-01 50 lux 8 hours
    """
  stdout = """
    line 4: reserved loan loan oslo
    line 5: fits loan display oslo in place of its reservation: 800 lux-hours to spare
    line 5: fits lace display oslo: 0 lux-hours to spare

    """
  expect_run(input, CommandResult { stdout })
}
