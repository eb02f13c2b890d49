#!/bin/sh
# Runs the built program, $PROGRAM, on files with far last days and long windows.
set -eu
. "$(dirname "$0")/helpers.sh"

# Runs the file `in`, and checks the exit code and how many lines of the output match a pattern.
# Each file takes well under a second, so the run is killed after five.
expect_quickly() {
  (ulimit -t 5; expect_exit "$1" in)
  expect_count "$2" "$3"
}

# 5,000 objects, each on display with no end date.
awk 'BEGIN {
  print "today 2027-01-06"
  for (i = 1; i <= 5000; i++) {
    print "object o" i " 600000 lux-hours per 365 days"
    print "reserve o" i " display hall 2027-01-06 to 9999-12-31 200 lux 8 hours"
  }
}' > in
expect_quickly 0 5000 ": reserved o"

# 200 objects with an allowance for life, and ten month-long records each.
awk 'BEGIN {
  print "today 2027-01-06"
  for (i = 1; i <= 200; i++) {
    print "object o" i " 1200000 lux-hours per 3652425 days"
    for (year = 2010; year < 2020; year++) {
      print "record o" i " display " year " " year "-04-01 to " year "-04-30 50 lux 8 hours"
    }
  }
}' > in
expect_quickly 0 2000 ": recorded o[0-9]* display [0-9]*$"

# Both at once, with a try that's too much, a change, a correction and a display at risk.
awk 'BEGIN {
  print "today 2027-01-06"
  for (i = 1; i <= 5000; i++) {
    print "object o" i " 600000000 lux-hours per 3652425 days"
    print "record o" i " display old 1990-03-01 to 1990-03-30 50 lux 8 hours"
    print "reserve o" i " display hall 2027-01-06 to 9999-12-31 20 lux 8 hours"
    print "try o" i " loan away 2028-01-06 to 8999-12-31 200 lux 8 hours"
    print "change o" i " hall 2027-01-06 to 9999-12-31 25 lux 8 hours"
    print "correct o" i " old 0000-01-01 to 1990-03-30 50 lux 8 hours"
  }
}' > in
expect_quickly 1 5000 ": AT RISK o[0-9]* display hall"
