// Files that correct a display or loan, by lines that are added at the end.
import server/scenarios { CommandResult }
import ./runs { expect_run }

const still_running = "that display or loan hasn't ended, so it can't be corrected. If it has had more light than was booked, record the extra under a new label"

test "a record is lengthened, and a loan that has taken place still counts" with scenarios {
  input = """
    today 2027-01-06
    object quilt 15000 lux-hours per 365 days
    record quilt display autumn 2026-10-01 to 2026-10-05 50 lux 8 hours
    reserve quilt loan lyon 2027-02-01 to 2027-03-02 50 lux 8 hours
    today 2027-04-01
    correct quilt autumn 2026-10-01 to 2026-10-10 50 lux 8 hours
    reserve quilt display summer 2027-06-01 to 2027-06-25 50 lux 8 hours
    list quilt
    """
  stdout = """
    line 3: recorded quilt display autumn
    line 4: reserved quilt loan lyon
    line 6: corrected quilt display autumn, OVER THE ALLOWANCE: 2026-03-03 to 2027-03-02 has 16,000 lux-hours, 1,000 too many
    line 7: REFUSED quilt display summer: 2026-06-26 to 2027-06-25 would have 26,000 lux-hours, 11,000 too many
    line 8: quilt display autumn 2026-10-01 to 2026-10-10 50 lux 8 hours
    line 8: quilt loan lyon 2027-02-01 to 2027-03-02 50 lux 8 hours

    """
  expect_run(input, CommandResult { exit_code: 1, stdout })
}

test "a correction that lowers the light makes room, and changes no earlier answer" with scenarios {
  input = """
    today 2027-01-06
    object quilt 15000 lux-hours per 365 days
    record quilt display autumn 2026-10-01 to 2026-10-03 500 lux 8 hours
    reserve quilt loan lyon 2027-03-01 to 2027-03-30 50 lux 8 hours
    correct quilt autumn 2026-10-01 to 2026-10-03 50 lux 8 hours
    list quilt
    reserve quilt loan lyon 2027-03-01 to 2027-03-30 50 lux 8 hours
    """
  stdout = """
    line 3: recorded quilt display autumn
    line 4: REFUSED quilt loan lyon: 2026-03-31 to 2027-03-30 would have 24,000 lux-hours, 9,000 too many
    line 5: corrected quilt display autumn
    line 6: quilt display autumn 2026-10-01 to 2026-10-03 50 lux 8 hours
    line 7: reserved quilt loan lyon

    """
  expect_run(input, CommandResult { exit_code: 1, stdout })
}

test "a loan can't be corrected on its last day" with scenarios {
  input = """
    today 2027-01-06
    object quilt 15000 lux-hours per 365 days
    reserve quilt loan lyon 2027-02-01 to 2027-03-02 50 lux 8 hours
    today 2027-03-02
    correct quilt lyon 2027-02-01 to 2027-03-01 50 lux 8 hours
    """
  expect_run(input, CommandResult {
    exit_code: 2,
    stderr: "lightbudget: line 5: {still_running}\n",
  })
}

test "a running loan that's too bright can't be corrected, but staff are told what to do"
    with scenarios {
  input = """
    today 2027-01-06
    object quilt 15000 lux-hours per 365 days
    reserve quilt loan lyon 2027-11-01 to 2027-11-30 50 lux 8 hours
    today 2027-11-20
    correct quilt lyon 2027-11-01 to 2027-11-19 100 lux 8 hours
    """
  expect_run(input, CommandResult {
    exit_code: 2,
    stderr: "lightbudget: line 5: {still_running}\n",
  })
}

test "a running loan's extra light counts at once, and just once after the loan is corrected"
    with scenarios {
  input = """
    today 2027-01-06
    object quilt 15000 lux-hours per 365 days
    reserve quilt loan lyon 2027-11-01 to 2027-11-30 50 lux 8 hours
    today 2027-11-20
    record quilt loan lyon-extra 2027-11-01 to 2027-11-19 50 lux 8 hours
    reserve quilt display winter 2027-12-10 to 2027-12-16 50 lux 8 hours
    today 2027-12-01
    correct quilt lyon-extra 2027-11-01 to 2027-11-19 0 lux 8 hours
    correct quilt lyon 2027-11-01 to 2027-11-30 100 lux 8 hours
    """
  stdout = """
    line 3: reserved quilt loan lyon
    line 5: recorded quilt loan lyon-extra, OVER THE ALLOWANCE: 2026-12-01 to 2027-11-30 has 19,600 lux-hours, 4,600 too many
    line 5: AT RISK quilt loan lyon: 2026-12-01 to 2027-11-30 would have 19,600 lux-hours, 4,600 too many
    line 6: REFUSED quilt display winter: 2026-12-17 to 2027-12-16 would have 22,400 lux-hours, 7,400 too many
    line 8: corrected quilt loan lyon-extra
    line 9: corrected quilt loan lyon, OVER THE ALLOWANCE: 2026-12-01 to 2027-11-30 has 24,000 lux-hours, 9,000 too many

    """
  expect_run(input, CommandResult { exit_code: 1, stdout })
}

test "a correction can't reach today" with scenarios {
  input = """
    today 2027-01-06
    object quilt 15000 lux-hours per 365 days
    record quilt display autumn 2026-10-01 to 2026-10-05 50 lux 8 hours
    correct quilt autumn 2026-10-01 to 2027-01-06 50 lux 8 hours
    """
  stderr = "lightbudget: line 4: a past display has to end before today\n"
  expect_run(input, CommandResult { exit_code: 2, stderr })
}

test "a correction and a new allowance name what's at risk, but not what's on the limit"
    with scenarios {
  input = """
    today 2027-01-06
    object silk 4000 lux-hours per 30 days
    reserve silk loan oslo 2027-01-10 to 2027-01-14 50 lux 8 hours
    reserve silk loan rome 2027-02-01 to 2027-02-02 50 lux 8 hours
    reserve silk display hall 2027-01-19 to 2027-01-21 50 lux 8 hours
    reserve silk display march 2027-03-10 to 2027-03-19 50 lux 8 hours
    today 2027-01-20
    correct silk oslo 2027-01-10 to 2027-01-14 52.5 lux 8 hours
    cancel silk rome
    allowance silk 3999.5 lux-hours per 30 days
    """
  stdout = """
    line 3: reserved silk loan oslo
    line 4: reserved silk loan rome
    line 5: reserved silk display hall
    line 6: reserved silk display march
    line 8: corrected silk loan oslo, OVER THE ALLOWANCE: 2027-01-04 to 2027-02-02 has 4,100 lux-hours, 100 too many
    line 8: AT RISK silk display hall: 2027-01-04 to 2027-02-02 would have 4,100 lux-hours, 100 too many
    line 8: AT RISK silk loan rome: 2027-01-04 to 2027-02-02 would have 4,100 lux-hours, 100 too many
    line 9: canceled silk rome, which frees 2027-02-01 to 2027-02-02
    line 10: changed the allowance of silk
    line 10: AT RISK silk display march: 2027-02-18 to 2027-03-19 would have 4,000 lux-hours, 0.5 too many

    """
  expect_run(input, CommandResult { exit_code: 1, stdout })
}
