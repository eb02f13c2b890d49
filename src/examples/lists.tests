// Files that list an object, with its warnings.
import server/scenarios { CommandResult }
import ./runs { expect_run }

test "a list warns of a loan at risk, until a change saves it" with scenarios {
  input = """
    today 2027-01-06
    object quilt 15000 lux-hours per 365 days
    reserve quilt loan lyon 2027-11-01 to 2027-11-30 50 lux 8 hours
    allowance quilt 9000 lux-hours per 365 days
    today 2027-11-01
    list quilt
    change quilt lyon 2027-11-01 to 2027-11-30 37.5 lux 8 hours
    list quilt
    """
  stdout = """
    line 3: reserved quilt loan lyon
    line 4: changed the allowance of quilt
    line 4: AT RISK quilt loan lyon: 2026-12-01 to 2027-11-30 would have 12,000 lux-hours, 3,000 too many
    line 6: quilt loan lyon 2027-11-01 to 2027-11-30 50 lux 8 hours
    line 6: AT RISK quilt loan lyon: 2026-12-01 to 2027-11-30 would have 12,000 lux-hours, 3,000 too many
    line 7: changed quilt loan lyon
    line 8: quilt loan lyon 2027-11-01 to 2027-11-30 37.5 lux 8 hours

    """
  expect_run(input, CommandResult { exit_code: 1, stdout })
}

test "a list names what's at risk as of today, in its own order" with scenarios {
  input = """
    today 2027-01-06
    object print 4000 lux-hours per 10 days
    reserve print loan ghent 2027-02-06 to 2027-02-10 50 lux 8 hours
    reserve print display winter 2027-02-01 to 2027-02-05 50 lux 8 hours
    reserve print display spring 2027-04-01 to 2027-04-02 50 lux 8 hours
    allowance print 3000 lux-hours per 10 days
    today 2027-02-03
    list print
    today 2027-02-11
    list print
    """
  stdout = """
    line 3: reserved print loan ghent
    line 4: reserved print display winter
    line 5: reserved print display spring
    line 6: changed the allowance of print
    line 6: AT RISK print display winter: 2027-02-01 to 2027-02-10 would have 4,000 lux-hours, 1,000 too many
    line 6: AT RISK print loan ghent: 2027-02-01 to 2027-02-10 would have 4,000 lux-hours, 1,000 too many
    line 8: print display winter 2027-02-01 to 2027-02-05 50 lux 8 hours
    line 8: print loan ghent 2027-02-06 to 2027-02-10 50 lux 8 hours
    line 8: print display spring 2027-04-01 to 2027-04-02 50 lux 8 hours
    line 8: AT RISK print display winter: 2027-02-01 to 2027-02-10 would have 4,000 lux-hours, 1,000 too many
    line 8: AT RISK print loan ghent: 2027-02-01 to 2027-02-10 would have 4,000 lux-hours, 1,000 too many
    line 10: print display winter 2027-02-01 to 2027-02-05 50 lux 8 hours
    line 10: print loan ghent 2027-02-06 to 2027-02-10 50 lux 8 hours
    line 10: print display spring 2027-04-01 to 2027-04-02 50 lux 8 hours

    """
  expect_run(input, CommandResult { exit_code: 1, stdout })
}
