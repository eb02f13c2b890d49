// Files that give an object a new allowance.
import server/scenarios { CommandResult }
import ./runs { expect_run }

test "the allowance is lowered, and a loan that has taken place still counts" with scenarios {
  input = """
    today 2027-01-06
    object quilt 15000 lux-hours per 365 days
    record quilt display autumn 2026-10-01 to 2026-10-05 50 lux 8 hours
    reserve quilt loan lyon 2027-02-01 to 2027-03-02 50 lux 8 hours
    today 2027-04-01
    allowance quilt 13000 lux-hours per 365 days
    reserve quilt display summer 2027-06-01 to 2027-06-02 50 lux 8 hours
    reserve quilt display winter 2027-12-01 to 2027-12-02 50 lux 10 hours
    """
  stdout = """
    line 3: recorded quilt display autumn
    line 4: reserved quilt loan lyon
    line 6: changed the allowance of quilt
    line 7: REFUSED quilt display summer: 2026-06-03 to 2027-06-02 would have 14,800 lux-hours, 1,800 too many
    line 8: reserved quilt display winter

    """
  expect_run(input, CommandResult { exit_code: 1, stdout })
}

test "a new window length flags no window that's wholly past, and changes no other object"
    with scenarios {
  input = """
    today 2027-01-06
    object silk 4000 lux-hours per 30 days
    object lace 4000 lux-hours per 30 days
    record silk display a 2027-01-02 to 2027-01-04 100 lux 8 hours
    reserve silk display b 2027-01-06 to 2027-01-15 20 lux 8 hours
    today 2027-01-12
    allowance silk 800 lux-hours per 5 days
    reserve silk loan c 2027-01-20 to 2027-01-21 50 lux 8 hours
    reserve lace loan c 2027-01-20 to 2027-01-29 50 lux 8 hours
    """
  stdout = """
    line 4: recorded silk display a
    line 5: reserved silk display b
    line 7: changed the allowance of silk
    line 8: reserved silk loan c
    line 9: reserved lace loan c

    """
  expect_run(input, CommandResult { stdout })
}
