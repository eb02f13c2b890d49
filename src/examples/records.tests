// Files that record light that has already fallen.
import server/scenarios { CommandResult }
import ./runs { expect_run }

test "a record that's over the allowance is flagged" with scenarios {
  input = """
    today 2027-01-06
    object quilt 15000 lux-hours per 365 days
    record quilt loan a 2026-12-31 to 2026-12-31 1600.05 lux 10 hours
    """
  window = "2026-01-01 to 2026-12-31 has 16,000.5 lux-hours, 1,000.5 too many"
  stdout = "line 3: recorded quilt loan a, OVER THE ALLOWANCE: {window}\n"
  expect_run(input, CommandResult { exit_code: 1, stdout })
}

test "light that a record missed is added at the end, and a past loan still counts" with scenarios {
  input = """
    today 2027-01-06
    object quilt 15000 lux-hours per 365 days
    record quilt display autumn 2026-10-01 to 2026-10-05 50 lux 8 hours
    reserve quilt loan lyon 2027-02-01 to 2027-03-02 50 lux 8 hours
    today 2027-04-01
    record quilt display autumn-extra 2026-10-06 to 2026-10-10 50 lux 8 hours
    reserve quilt display summer 2027-06-01 to 2027-06-25 50 lux 8 hours
    """
  stdout = """
    line 3: recorded quilt display autumn
    line 4: reserved quilt loan lyon
    line 6: recorded quilt display autumn-extra, OVER THE ALLOWANCE: 2026-03-03 to 2027-03-02 has 16,000 lux-hours, 1,000 too many
    line 7: REFUSED quilt display summer: 2026-06-26 to 2027-06-25 would have 26,000 lux-hours, 11,000 too many

    """
  expect_run(input, CommandResult { exit_code: 1, stdout })
}

test "a late record names the promised loan that it puts over" with scenarios {
  input = """
    today 2027-01-06
    object quilt 15000 lux-hours per 365 days
    record quilt display old 2025-12-01 to 2025-12-30 50 lux 8 hours
    reserve quilt loan lyon 2027-03-01 to 2027-03-30 50 lux 8 hours
    record quilt display autumn 2026-10-01 to 2026-10-20 50 lux 8 hours
    """
  stdout = """
    line 3: recorded quilt display old
    line 4: reserved quilt loan lyon
    line 5: recorded quilt display autumn, OVER THE ALLOWANCE: 2025-10-21 to 2026-10-20 has 20,000 lux-hours, 5,000 too many
    line 5: AT RISK quilt loan lyon: 2026-03-31 to 2027-03-30 would have 20,000 lux-hours, 5,000 too many

    """
  expect_run(input, CommandResult { exit_code: 1, stdout })
}
