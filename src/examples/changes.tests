// Files that change a reservation.
import server/scenarios { CommandResult }
import ./runs { expect_run, run_file }

test "a loan slips, and keeps its label" with scenarios {
  input = """
    today 2027-01-06
    object quilt 15000 lux-hours per 365 days
    reserve quilt loan lyon 2027-11-01 to 2027-11-30 50 lux 8 hours
    change quilt lyon 2027-11-15 to 2027-12-14 50 lux 8 hours
    list quilt
    cancel quilt lyon
    """
  stdout = """
    line 3: reserved quilt loan lyon
    line 4: changed quilt loan lyon
    line 5: quilt loan lyon 2027-11-15 to 2027-12-14 50 lux 8 hours
    line 6: canceled quilt lyon, which frees 2027-11-15 to 2027-12-14

    """
  expect_run(input, CommandResult { stdout })
}

test "a change that's refused leaves the reservation as it was" with scenarios {
  input = """
    today 2027-01-06
    object quilt 15000 lux-hours per 365 days
    reserve quilt loan lyon 2027-11-01 to 2027-11-30 50 lux 8 hours
    reserve quilt display spring 2027-03-01 to 2027-03-10 37.5 lux 8 hours
    change quilt spring 2027-03-01 to 2027-03-10 50 lux 8 hours
    list quilt
    """
  stdout = """
    line 3: reserved quilt loan lyon
    line 4: reserved quilt display spring
    line 5: REFUSED quilt display spring: 2026-12-01 to 2027-11-30 would have 16,000 lux-hours, 1,000 too many
    line 6: quilt display spring 2027-03-01 to 2027-03-10 37.5 lux 8 hours
    line 6: quilt loan lyon 2027-11-01 to 2027-11-30 50 lux 8 hours

    """
  expect_run(input, CommandResult { exit_code: 1, stdout })
}

test "a show can be moved to today, and land on the limit but not over it" with scenarios {
  input = """
    today 2027-01-06
    object print 4000 lux-hours per 10 days
    reserve print display winter 2027-02-01 to 2027-02-05 50 lux 8 hours
    change print winter 2027-01-06 to 2027-01-15 50 lux 8 hours
    change print winter 2027-02-01 to 2027-02-10 50.01 lux 8 hours
    list print
    """
  stdout = """
    line 3: reserved print display winter
    line 4: changed print display winter
    line 5: REFUSED print display winter: 2027-02-01 to 2027-02-10 would have 4,000.8 lux-hours, 0.8 too many
    line 6: print display winter 2027-01-06 to 2027-01-15 50 lux 8 hours

    """
  expect_run(input, CommandResult { exit_code: 1, stdout })
}

test "a change that asks for less light is refused if it's still too much" with scenarios {
  input = """
    today 2027-01-06
    object quilt 15000 lux-hours per 365 days
    reserve quilt loan lyon 2027-11-01 to 2027-11-30 50 lux 8 hours
    allowance quilt 9000 lux-hours per 365 days
    change quilt lyon 2027-11-01 to 2027-11-30 45 lux 8 hours
    change quilt lyon 2027-11-01 to 2027-11-30 37.5 lux 8 hours
    list quilt
    """
  stdout = """
    line 3: reserved quilt loan lyon
    line 4: changed the allowance of quilt
    line 4: AT RISK quilt loan lyon: 2026-12-01 to 2027-11-30 would have 12,000 lux-hours, 3,000 too many
    line 5: REFUSED quilt loan lyon: 2026-12-01 to 2027-11-30 would have 10,800 lux-hours, 1,800 too many
    line 6: changed quilt loan lyon
    line 7: quilt loan lyon 2027-11-01 to 2027-11-30 37.5 lux 8 hours

    """
  expect_run(input, CommandResult { exit_code: 1, stdout })
}

test "a change keeps its order of entry, and leaves the rest of an exhibition" with scenarios {
  input = """
    today 2027-01-06
    object quilt 15000 lux-hours per 365 days
    object lace 15000 lux-hours per 365 days
    reserve quilt lace display stitches 2027-05-01 to 2027-05-10 50 lux 8 hours
    reserve quilt display gala 2027-04-01 to 2027-04-01 50 lux 3 hours
    change quilt stitches 2027-04-01 to 2027-04-10 40 lux 7.5 hours
    list quilt
    list lace
    """
  stdout = """
    line 4: reserved quilt display stitches
    line 4: reserved lace display stitches
    line 5: reserved quilt display gala
    line 6: changed quilt display stitches
    line 7: quilt display stitches 2027-04-01 to 2027-04-10 40 lux 7.5 hours
    line 7: quilt display gala 2027-04-01 to 2027-04-01 50 lux 3 hours
    line 8: lace display stitches 2027-05-01 to 2027-05-10 50 lux 8 hours

    """
  expect_run(input, CommandResult { stdout })
}

test "a running loan is extended, and its days so far still count" with scenarios {
  input = """
    today 2027-01-06
    object quilt 15000 lux-hours per 365 days
    reserve quilt loan lyon 2027-11-01 to 2027-11-30 50 lux 8 hours
    today 2027-11-20
    change quilt lyon 2027-11-01 to 2027-12-08 50 lux 8 hours
    change quilt lyon 2027-11-01 to 2027-12-07 50 lux 8 hours
    list quilt
    """
  stdout = """
    line 3: reserved quilt loan lyon
    line 5: REFUSED quilt loan lyon: 2026-12-09 to 2027-12-08 would have 15,200 lux-hours, 200 too many
    line 6: changed quilt loan lyon
    line 7: quilt loan lyon 2027-11-01 to 2027-12-07 50 lux 8 hours

    """
  expect_run(input, CommandResult { exit_code: 1, stdout })
}

test "a loan that has ended can't be changed" with scenarios {
  input = """
    today 2027-01-06
    object quilt 15000 lux-hours per 365 days
    reserve quilt loan lyon 2027-11-01 to 2027-11-30 50 lux 8 hours
    today 2027-12-01
    change quilt lyon 2027-12-01 to 2027-12-05 50 lux 8 hours
    """
  stderr = "lightbudget: line 5: that display or loan has ended, so it can't be changed\n"
  expect_run(input, CommandResult { exit_code: 2, stderr })
}

test "a first day can't be moved to before today" with scenarios {
  input = """
    today 2027-01-06
    object quilt 15000 lux-hours per 365 days
    reserve quilt loan lyon 2027-11-01 to 2027-11-30 50 lux 8 hours
    change quilt lyon 2027-01-05 to 2027-01-20 50 lux 8 hours
    """
  stderr = "lightbudget: line 4: a first or last day can't be moved to before today\n"
  expect_run(input, CommandResult { exit_code: 2, stderr })
}

test "a running loan's first day and lights have to stay as booked" with scenarios {
  terms = each(
    "2027-11-01 to 2027-11-30 25 lux 8 hours",
    "2027-11-01 to 2027-11-30 40 lux 10 hours",
    "2027-11-20 to 2027-12-19 50 lux 8 hours",
    "2027-11-20 to 2027-11-25 50 lux 8 hours",
    "2027-11-19 to 2027-11-25 50 lux 8 hours",
  )
  input = """
    today 2027-01-06
    object quilt 15000 lux-hours per 365 days
    reserve quilt loan lyon 2027-11-01 to 2027-11-30 50 lux 8 hours
    today 2027-11-20
    change quilt lyon {terms}
    list quilt
    """
  complaint = "that display or loan has begun, so only its last day can be changed. Write its first day and lights as booked"
  expect_run(input, CommandResult { exit_code: 2, stderr: "lightbudget: line 5: {complaint}\n" })
}

test "a loan at risk is saved by any of a try's offers" with scenarios {
  offer = each(
    "2027-11-01 to 2027-11-14 50 lux 8 hours",
    "2027-11-01 to 2027-11-30 37.5 lux 8 hours",
    "2027-11-01 to 2027-11-30 50 lux 6 hours",
    "2027-11-06 to 2027-12-05 50 lux 8 hours",
  )
  input = """
    today 2027-03-04
    object quilt 15000 lux-hours per 365 days
    reserve quilt loan lyon 2027-11-01 to 2027-11-30 50 lux 8 hours
    record quilt display spring 2027-03-01 to 2027-03-03 37.5 lux 8 hours
    record quilt display autumn 2026-11-20 to 2026-12-10 50 lux 8 hours
    try quilt loan lyon 2027-11-01 to 2027-11-30 50 lux 8 hours
    change quilt lyon {offer}
    """
  stdout = run_file(input).stdout
  expect stdout.contains(": {offer}\n")
  expect stdout.ends_with("line 7: changed quilt loan lyon\n")
}
