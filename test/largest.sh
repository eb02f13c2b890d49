#!/bin/sh
# Runs the built program, $PROGRAM, on the widest request that it allows, and on large files.
set -eu
. "$(dirname "$0")/helpers.sh"

# Runs the file `in`, and checks the exit code and the last line of the output.
expect_ending() {
  expect_exit "$1" in
  [ "$(tail -n 1 out)" = "$2" ] || fail "expected '$2', but got '$(tail -n 1 out)'"
}

# The longest window, the longest loan and the brightest light. The total is
# 92,233,720,368,547,758.07 lux times 24 hours times 3,652,425 days.
cat > in <<'END'
today 0000-01-01
object quilt 1 lux-hours per 3652425 days
reserve quilt loan all 0000-01-01 to 9999-12-31 92233720368547758.07 lux 24 hours
END
expect_ending 1 "line 3: REFUSED quilt loan all: 0000-01-01 to 9999-12-31 would have\
 8,085,041,906,810,233,086,451,674 lux-hours, 8,085,041,906,810,233,086,451,673 too many"

# 10,000 objects with ten loans each, of which the last is refused.
awk 'BEGIN {
  print "today 2027-01-06"
  for (object = 1; object <= 10000; object++) {
    print "object o" object " 36000 lux-hours per 3650 days"
    for (year = 2028; year <= 2037; year++) {
      print "reserve o" object " loan " year " " year "-03-01 to " year "-03-10 50 lux 8 hours"
    }
  }
}' > in
expect_ending 1 "line 110001: REFUSED o10000 loan 2037: 2027-03-14 to 2037-03-10 would have\
 40,000 lux-hours, 4,000 too many"
expect_count 10000 REFUSED

# One object with 8,400 one-day records, which use up its allowance exactly.
awk 'BEGIN {
  print "today 2027-01-06"
  print "object quilt 3360000 lux-hours per 36500 days"
  for (year = 2002; year <= 2026; year++) for (month = 1; month <= 12; month++) {
    for (day = 1; day <= 28; day++) {
      date = sprintf("%d-%02d-%02d", year, month, day)
      print "record quilt display " date " " date " to " date " 50 lux 8 hours"
    }
  }
  print "reserve quilt display more 2027-01-06 to 2027-01-06 1 lux 1 hour"
}' > in
expect_ending 1 "line 8403: REFUSED quilt display more: 1927-02-01 to 2027-01-06 would have\
 3,360,001 lux-hours, 1 too many"

# A display with no end in sight, and then 2,000 records, of which the last puts it at risk.
awk 'BEGIN {
  print "today 2027-01-06"
  print "object quilt 147999 lux-hours per 365 days"
  print "reserve quilt display always 2027-01-06 to 9999-12-31 50 lux 8 hours"
  for (i = 1; i <= 2000; i++) {
    print "record quilt display " i " 2027-01-05 to 2027-01-05 1.2 lux 1 hour"
  }
}' > in
expect_ending 1 "line 2003: AT RISK quilt display always: 2027-01-05 to 2028-01-04 would have\
 148,000 lux-hours, 1 too many"
expect_count 1 'AT RISK'

# 2,000 one-day loans, one more at the end of the calendar, and then 2,000 records, each of which
# has to look at every loan. A last allowance, with the longest window, puts them all at risk.
awk 'BEGIN {
  print "today 2027-01-06"
  print "object quilt 2000000 lux-hours per 3650 days"
  print "reserve quilt loan last 9999-12-31 to 9999-12-31 50 lux 8 hours"
  for (i = 0; i < 4000; i++) {
    year = (i < 2000 ? 2028 : 2000) + int(i / 250)
    date = sprintf("%d-%02d-%02d", year, 1 + int(i / 25) % 10, 1 + i % 25)
    print (i < 2000 ? "reserve" : "record") " quilt loan " date " " date " to " date " 50 lux 8 hours"
  }
  print "allowance quilt 1600399 lux-hours per 3652425 days"
}' > in
expect_ending 1 "line 4004: AT RISK quilt loan last: 0000-01-01 to 9999-12-31 would have\
 1,600,400 lux-hours, 1 too many"
expect_count 2001 'AT RISK'

# The widest try, beside a loan that fills the calendar. One more hundredth of a lux, for 24 hours on
# each of 3,652,425 days, would be 876,582 lux-hours.
cat > in <<'END'
today 0000-01-01
object quilt 4529007 lux-hours per 3652425 days
reserve quilt loan all 0000-01-01 to 9999-12-31 1 lux 1 hour
try quilt display sun 0000-01-01 to 9999-12-31 92233720368547758.07 lux 24 hours
END
expect_ending 0 "line 4: later: none"
expect_count 1 '^line 4: dimmer: 0000-01-01 to 9999-12-31 0.01 lux 24 hours$'

# 20 objects on show until 9999, and 200 tries of them all. The window that ends with the new show has
# room for it once 40 of its days are after the old one.
awk 'BEGIN {
  print "today 2027-01-06"
  for (i = 1; i <= 20; i++) { print "object o" i " 30000 lux-hours per 365 days"; all = all " o" i }
  print "reserve" all " display hall 2027-01-06 to 9999-06-30 10 lux 8 hours"
  for (i = 1; i <= 200; i++) print "try" all " display gala 2028-06-01 to 2028-06-10 50 lux 8 hours"
}' > in
expect_ending 0 "line 222: later: 9999-07-31 to 9999-08-09 50 lux 8 hours"

# An exhibition of 10,000 objects, each of which is away in a different half year, so that the first
# gap that they share is 5,000 years off. It's refused now, and booked then.
awk 'function ask(keyword, dates) {
  printf "%s", keyword
  for (i = 9999; i >= 0; i--) printf " o%d", i
  print " display grand " dates " 50 lux 8 hours"
}
BEGIN {
  print "today 2027-01-06"
  for (i = 0; i < 10000; i++) {
    year = 2028 + int(i / 2)
    print "object o" i " 4000 lux-hours per 365 days"
    date = year (i % 2 ? "-07-01" : "-01-01")
    print "reserve o" i " loan away " date " to " date " 500 lux 8 hours"
  }
  ask("reserve", "2028-01-01 to 2028-01-10")
  ask("try", "2028-01-01 to 2028-01-10")
  ask("reserve", "7028-06-30 to 7028-07-09")
}' > in
expect_ending 1 "line 20004: reserved o0 display grand"
expect_count 1 '^line 20003: later: 7028-06-30 to 7028-07-09 50 lux 8 hours$'
expect_count 9997 'NOT BOOKED'

# The widest change, of a loan that has begun. Its first day still counts.
cat > in <<'END'
today 0000-01-01
object quilt 922000000000000 lux-hours per 3652425 days
reserve quilt loan all 0000-01-01 to 0000-01-02 10000000000000 lux 24 hours
today 0000-01-02
change quilt all 0000-01-01 to 9999-12-31 10000000000000 lux 24 hours
END
expect_ending 1 "line 5: REFUSED quilt loan all: 0000-01-01 to 9999-12-31 would have\
 876,582,000,000,000,000,000 lux-hours, 876,581,078,000,000,000,000 too many"

# 4,000 one-day loans, which are each moved and lit twice as brightly. The last doesn't quite fit.
awk 'BEGIN {
  print "today 2027-01-06"
  print "object quilt 3199999 lux-hours per 3650 days"
  for (i = 1; i <= 4000; i++) print "reserve quilt loan " i " 2028-01-01 to 2028-01-01 50 lux 8 hours"
  for (i = 1; i <= 4000; i++) print "change quilt " i " 2037-03-10 to 2037-03-10 100 lux 8 hours"
}' > in
expect_ending 1 "line 8002: REFUSED quilt loan 4000: 2027-03-14 to 2037-03-10 would have\
 3,200,000 lux-hours, 1 too many"
expect_count 3999 changed
