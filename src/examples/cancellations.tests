// Files that cancel a reservation.
import server/scenarios { CommandResult }
import ./runs { expect_run }

test "a cancel on the first day frees the label" with scenarios {
  input = """
    today 2027-01-06
    object quilt 15000 lux-hours per 365 days
    reserve quilt loan lyon 2027-11-01 to 2027-11-30 50 lux 8 hours
    today 2027-11-01
    cancel quilt lyon
    reserve quilt display lyon 2027-12-01 to 2027-12-30 50 lux 10 hours
    list quilt
    """
  stdout = """
    line 3: reserved quilt loan lyon
    line 5: canceled quilt lyon, which frees 2027-11-01 to 2027-11-30
    line 6: reserved quilt display lyon
    line 7: quilt display lyon 2027-12-01 to 2027-12-30 50 lux 10 hours

    """
  expect_run(input, CommandResult { stdout })
}

test "a cancel after the first day keeps the label" with scenarios {
  input = """
    today 2027-01-06
    object quilt 15000 lux-hours per 365 days
    reserve quilt loan lyon 2027-11-01 to 2027-11-30 50 lux 8 hours
    today 2027-11-02
    cancel quilt lyon
    reserve quilt loan lyon 2027-12-01 to 2027-12-05 50 lux 8 hours
    """
  stderr = "lightbudget: line 6: the object already has a display or loan with that label\n"
  expect_run(input, CommandResult { exit_code: 2, stderr })
}

test "a loan that has ended can't be canceled by moving today back" with scenarios {
  input = """
    today 2027-01-06
    object quilt 15000 lux-hours per 365 days
    reserve quilt loan lyon 2027-11-01 to 2027-11-30 50 lux 8 hours
    today 2027-12-01
    today 2027-10-31
    cancel quilt lyon
    """
  stderr = "lightbudget: line 5: today can't move backward\n"
  expect_run(input, CommandResult { exit_code: 2, stderr })
}
