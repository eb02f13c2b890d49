// Runs the real main on files that put the past right, by lines that are added at the end.
import time { Date }
import server/scenarios { CommandResult }
import ./budget { Budget, Entry }
import ./light { Allowance, Lighting, Lux, Period }
import ./examples/runs { expect_run }
import ./samples { Few, Show }

const still_running = "that display or loan hasn't ended, so it can't be corrected. If it has had more light than was booked, record the extra under a new label"

test "a record is lengthened, and a loan that has taken place still counts" with scenarios {
  input = """
    today 2027-01-06
    object quilt 15000 lux-hours per 365 days
    record quilt display autumn 2026-10-01 to 2026-10-05 50 lux 8 hours
    reserve quilt loan lyon 2027-02-01 to 2027-03-02 50 lux 8 hours
    today 2027-04-01
    correct quilt autumn 2026-10-01 to 2026-10-10 50 lux 8 hours
    reserve quilt display summer 2027-06-01 to 2027-06-25 50 lux 8 hours
    list quilt
    """
  stdout = """
    line 3: recorded quilt display autumn
    line 4: reserved quilt loan lyon
    line 6: corrected quilt display autumn, OVER THE ALLOWANCE: 2026-03-03 to 2027-03-02 has 16,000 lux-hours, 1,000 too many
    line 7: REFUSED quilt display summer: 2026-06-26 to 2027-06-25 would have 26,000 lux-hours, 11,000 too many
    line 8: quilt display autumn 2026-10-01 to 2026-10-10 50 lux 8 hours
    line 8: quilt loan lyon 2027-02-01 to 2027-03-02 50 lux 8 hours

    """
  expect_run(input, CommandResult { exit_code: 1, stdout })
}

test "a correction that lowers the light makes room, and changes no earlier answer" with scenarios {
  input = """
    today 2027-01-06
    object quilt 15000 lux-hours per 365 days
    record quilt display autumn 2026-10-01 to 2026-10-03 500 lux 8 hours
    reserve quilt loan lyon 2027-03-01 to 2027-03-30 50 lux 8 hours
    correct quilt autumn 2026-10-01 to 2026-10-03 50 lux 8 hours
    list quilt
    reserve quilt loan lyon 2027-03-01 to 2027-03-30 50 lux 8 hours
    """
  stdout = """
    line 3: recorded quilt display autumn
    line 4: REFUSED quilt loan lyon: 2026-03-31 to 2027-03-30 would have 24,000 lux-hours, 9,000 too many
    line 5: corrected quilt display autumn
    line 6: quilt display autumn 2026-10-01 to 2026-10-03 50 lux 8 hours
    line 7: reserved quilt loan lyon

    """
  expect_run(input, CommandResult { exit_code: 1, stdout })
}

test "a loan can't be corrected on its last day" with scenarios {
  input = """
    today 2027-01-06
    object quilt 15000 lux-hours per 365 days
    reserve quilt loan lyon 2027-02-01 to 2027-03-02 50 lux 8 hours
    today 2027-03-02
    correct quilt lyon 2027-02-01 to 2027-03-01 50 lux 8 hours
    """
  expect_run(input, CommandResult {
    exit_code: 2,
    stderr: "lightbudget: line 5: {still_running}\n",
  })
}

test "a running loan that's too bright can't be corrected, but staff are told what to do"
    with scenarios {
  input = """
    today 2027-01-06
    object quilt 15000 lux-hours per 365 days
    reserve quilt loan lyon 2027-11-01 to 2027-11-30 50 lux 8 hours
    today 2027-11-20
    correct quilt lyon 2027-11-01 to 2027-11-19 100 lux 8 hours
    """
  expect_run(input, CommandResult {
    exit_code: 2,
    stderr: "lightbudget: line 5: {still_running}\n",
  })
}

test "on any day of any show, the advice is given, and following it counts all the light" (
  show: Show,
  days_shown: Few,
  extra_lux: Few,
) {
  booked = show.lighting(:middle)
  first = booked.period.first
  running = Lighting { ..booked, period: Period { first, last: booked.period.last + 1 } }
  shown = Period { first, last: min(first + days_shown, booked.period.last) }
  today = Date.from_day_number(shown.last + 1)
  var budget = Budget.new(Allowance { lux_hours: 1_000_000, window_days: 365 })
  budget.reserve(
    Entry { label: "lyon", kind: :loan, lighting: running },
    Date.from_day_number(first),
  )

  truth = Lighting { ..booked, period: shown, lux: Lux(booked.lux + Lux(extra_lux)) }
  var advice = ""
  _ = budget.correct("lyon", truth, today) catch mistake { advice = mistake.message }
  expect advice.contains("record the extra")

  // With no allowance, the excess is all the light that has fallen or is still promised.
  budget.change_allowance(Allowance { lux_hours: 0, window_days: 365 }, today)
  extra = Entry { label: "extra", kind: :loan, lighting: Lighting { ..truth, lux: Lux(extra_lux) } }
  counted = budget.record(extra, today)?.excess.units else 0
  expect counted
    == truth.daily_units() * i128(shown.last - first + 1)
      + booked.daily_units() * i128(running.period.last - shown.last)
}

test "README's extra light counts at once, and just once after the loan is corrected"
    with scenarios {
  input = """
    today 2027-01-06
    object quilt 15000 lux-hours per 365 days
    reserve quilt loan lyon 2027-11-01 to 2027-11-30 50 lux 8 hours
    today 2027-11-20
    record quilt loan lyon-extra 2027-11-01 to 2027-11-19 50 lux 8 hours
    reserve quilt display winter 2027-12-10 to 2027-12-16 50 lux 8 hours
    today 2027-12-01
    correct quilt lyon-extra 2027-11-01 to 2027-11-19 0 lux 8 hours
    correct quilt lyon 2027-11-01 to 2027-11-30 100 lux 8 hours
    """
  stdout = """
    line 3: reserved quilt loan lyon
    line 5: recorded quilt loan lyon-extra, OVER THE ALLOWANCE: 2026-12-01 to 2027-11-30 has 19,600 lux-hours, 4,600 too many
    line 5: AT RISK quilt loan lyon: 2026-12-01 to 2027-11-30 would have 19,600 lux-hours, 4,600 too many
    line 6: REFUSED quilt display winter: 2026-12-17 to 2027-12-16 would have 22,400 lux-hours, 7,400 too many
    line 8: corrected quilt loan lyon-extra
    line 9: corrected quilt loan lyon, OVER THE ALLOWANCE: 2026-12-01 to 2027-11-30 has 24,000 lux-hours, 9,000 too many

    """
  expect_run(input, CommandResult { exit_code: 1, stdout })
}

test "a correction can't reach today" with scenarios {
  input = """
    today 2027-01-06
    object quilt 15000 lux-hours per 365 days
    record quilt display autumn 2026-10-01 to 2026-10-05 50 lux 8 hours
    correct quilt autumn 2026-10-01 to 2027-01-06 50 lux 8 hours
    """
  stderr = "lightbudget: line 4: a past display has to end before today\n"
  expect_run(input, CommandResult { exit_code: 2, stderr })
}

test "the allowance is lowered, and a loan that has taken place still counts" with scenarios {
  input = """
    today 2027-01-06
    object quilt 15000 lux-hours per 365 days
    record quilt display autumn 2026-10-01 to 2026-10-05 50 lux 8 hours
    reserve quilt loan lyon 2027-02-01 to 2027-03-02 50 lux 8 hours
    today 2027-04-01
    allowance quilt 13000 lux-hours per 365 days
    reserve quilt display summer 2027-06-01 to 2027-06-02 50 lux 8 hours
    reserve quilt display winter 2027-12-01 to 2027-12-02 50 lux 10 hours
    """
  stdout = """
    line 3: recorded quilt display autumn
    line 4: reserved quilt loan lyon
    line 6: changed the allowance of quilt
    line 7: REFUSED quilt display summer: 2026-06-03 to 2027-06-02 would have 14,800 lux-hours, 1,800 too many
    line 8: reserved quilt display winter

    """
  expect_run(input, CommandResult { exit_code: 1, stdout })
}

test "a new window length flags no window that's wholly past, and changes no other object"
    with scenarios {
  input = """
    today 2027-01-06
    object silk 4000 lux-hours per 30 days
    object lace 4000 lux-hours per 30 days
    record silk display a 2027-01-02 to 2027-01-04 100 lux 8 hours
    reserve silk display b 2027-01-06 to 2027-01-15 20 lux 8 hours
    today 2027-01-12
    allowance silk 800 lux-hours per 5 days
    reserve silk loan c 2027-01-20 to 2027-01-21 50 lux 8 hours
    reserve lace loan c 2027-01-20 to 2027-01-29 50 lux 8 hours
    """
  stdout = """
    line 4: recorded silk display a
    line 5: reserved silk display b
    line 7: changed the allowance of silk
    line 8: reserved silk loan c
    line 9: reserved lace loan c

    """
  expect_run(input, CommandResult { stdout })
}

test "a late record names the promised loan that it puts over" with scenarios {
  input = """
    today 2027-01-06
    object quilt 15000 lux-hours per 365 days
    record quilt display old 2025-12-01 to 2025-12-30 50 lux 8 hours
    reserve quilt loan lyon 2027-03-01 to 2027-03-30 50 lux 8 hours
    record quilt display autumn 2026-10-01 to 2026-10-20 50 lux 8 hours
    """
  stdout = """
    line 3: recorded quilt display old
    line 4: reserved quilt loan lyon
    line 5: recorded quilt display autumn, OVER THE ALLOWANCE: 2025-10-21 to 2026-10-20 has 20,000 lux-hours, 5,000 too many
    line 5: AT RISK quilt loan lyon: 2026-03-31 to 2027-03-30 would have 20,000 lux-hours, 5,000 too many

    """
  expect_run(input, CommandResult { exit_code: 1, stdout })
}

test "a correction and a new allowance name what's at risk, but not what's on the limit"
    with scenarios {
  input = """
    today 2027-01-06
    object silk 4000 lux-hours per 30 days
    reserve silk loan oslo 2027-01-10 to 2027-01-14 50 lux 8 hours
    reserve silk loan rome 2027-02-01 to 2027-02-02 50 lux 8 hours
    reserve silk display hall 2027-01-19 to 2027-01-21 50 lux 8 hours
    reserve silk display march 2027-03-10 to 2027-03-19 50 lux 8 hours
    today 2027-01-20
    correct silk oslo 2027-01-10 to 2027-01-14 52.5 lux 8 hours
    cancel silk rome
    allowance silk 3999.5 lux-hours per 30 days
    """
  stdout = """
    line 3: reserved silk loan oslo
    line 4: reserved silk loan rome
    line 5: reserved silk display hall
    line 6: reserved silk display march
    line 8: corrected silk loan oslo, OVER THE ALLOWANCE: 2027-01-04 to 2027-02-02 has 4,100 lux-hours, 100 too many
    line 8: AT RISK silk display hall: 2027-01-04 to 2027-02-02 would have 4,100 lux-hours, 100 too many
    line 8: AT RISK silk loan rome: 2027-01-04 to 2027-02-02 would have 4,100 lux-hours, 100 too many
    line 9: canceled silk rome, which frees 2027-02-01 to 2027-02-02
    line 10: changed the allowance of silk
    line 10: AT RISK silk display march: 2027-02-18 to 2027-03-19 would have 4,000 lux-hours, 0.5 too many

    """
  expect_run(input, CommandResult { exit_code: 1, stdout })
}

test "a list warns of a loan at risk, until a change saves it" with scenarios {
  input = """
    today 2027-01-06
    object quilt 15000 lux-hours per 365 days
    reserve quilt loan lyon 2027-11-01 to 2027-11-30 50 lux 8 hours
    allowance quilt 9000 lux-hours per 365 days
    today 2027-11-01
    list quilt
    change quilt lyon 2027-11-01 to 2027-11-30 37.5 lux 8 hours
    list quilt
    """
  stdout = """
    line 3: reserved quilt loan lyon
    line 4: changed the allowance of quilt
    line 4: AT RISK quilt loan lyon: 2026-12-01 to 2027-11-30 would have 12,000 lux-hours, 3,000 too many
    line 6: quilt loan lyon 2027-11-01 to 2027-11-30 50 lux 8 hours
    line 6: AT RISK quilt loan lyon: 2026-12-01 to 2027-11-30 would have 12,000 lux-hours, 3,000 too many
    line 7: changed quilt loan lyon
    line 8: quilt loan lyon 2027-11-01 to 2027-11-30 37.5 lux 8 hours

    """
  expect_run(input, CommandResult { exit_code: 1, stdout })
}

test "a list names what's at risk as of today, in its own order" with scenarios {
  input = """
    today 2027-01-06
    object print 4000 lux-hours per 10 days
    reserve print loan ghent 2027-02-06 to 2027-02-10 50 lux 8 hours
    reserve print display winter 2027-02-01 to 2027-02-05 50 lux 8 hours
    reserve print display spring 2027-04-01 to 2027-04-02 50 lux 8 hours
    allowance print 3000 lux-hours per 10 days
    today 2027-02-03
    list print
    today 2027-02-11
    list print
    """
  stdout = """
    line 3: reserved print loan ghent
    line 4: reserved print display winter
    line 5: reserved print display spring
    line 6: changed the allowance of print
    line 6: AT RISK print display winter: 2027-02-01 to 2027-02-10 would have 4,000 lux-hours, 1,000 too many
    line 6: AT RISK print loan ghent: 2027-02-01 to 2027-02-10 would have 4,000 lux-hours, 1,000 too many
    line 8: print display winter 2027-02-01 to 2027-02-05 50 lux 8 hours
    line 8: print loan ghent 2027-02-06 to 2027-02-10 50 lux 8 hours
    line 8: print display spring 2027-04-01 to 2027-04-02 50 lux 8 hours
    line 8: AT RISK print display winter: 2027-02-01 to 2027-02-10 would have 4,000 lux-hours, 1,000 too many
    line 8: AT RISK print loan ghent: 2027-02-01 to 2027-02-10 would have 4,000 lux-hours, 1,000 too many
    line 10: print display winter 2027-02-01 to 2027-02-05 50 lux 8 hours
    line 10: print loan ghent 2027-02-06 to 2027-02-10 50 lux 8 hours
    line 10: print display spring 2027-04-01 to 2027-04-02 50 lux 8 hours

    """
  expect_run(input, CommandResult { exit_code: 1, stdout })
}
