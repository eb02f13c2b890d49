import ./samples { Era, Show, lit }

fn worst(lightings: [Lighting], touching: Lighting, days: WindowDays) -> Text {
  window = worst_window(lightings, touching.period, days)
  "{window.period()}: {window.exposure}"
}

test "a display counts only for its days inside the window" {
  march = lit("2027-03-01", "2027-03-31", 50, 8)
  april = lit("2027-04-08", "2027-04-08", 10, 1)

  // Only the last two days of March are within ten days of April 8.
  expect worst([march, april], april, 10) == "2027-03-30 to 2027-04-08: 810"
}

test "the worst window may begin on the period's last day, and reach forward" {
  show = lit("2027-03-01", "2027-03-05", 10, 1)
  loan = lit("2027-03-14", "2027-04-30", 50, 8)
  expect worst([loan, show], show, 10) == "2027-03-05 to 2027-03-14: 410"
}

test "a heavier window that doesn't touch the period is left out" {
  show = lit("2027-03-01", "2027-03-05", 10, 1)
  loan = lit("2027-03-15", "2027-04-30", 50, 8)
  expect worst([loan, show], show, 10) == "2027-02-24 to 2027-03-05: 50"
}

test "displays that share a day add up" {
  gallery = lit("2027-03-01", "2027-03-31", 50, 8)
  reception = lit("2027-03-10", "2027-03-10", 30, 2.5)
  expect worst([gallery, reception], gallery, 1) == "2027-03-10 to 2027-03-10: 475"
}

test "a leap day is a day like any other" {
  show = lit("2028-02-28", "2028-03-01", 1, 1)
  expect worst([show], show, 3) == "2028-02-28 to 2028-03-01: 3"
}

test "a window is cut at the ends of the calendar" {
  first = lit("0000-01-01", "0000-01-01", 1, 1)
  last = lit("9999-12-31", "9999-12-31", 1, 1)
  expect worst([first], first, 365) == "0000-01-01 to 0000-01-01: 1"
  expect worst([], last, 2) == "9999-12-30 to 9999-12-31: 0"

  // The worst window is the earliest of its ties, so only a caller's own can run off the far end.
  beyond = Window { start: last.period.first, days: 365, exposure: Exposure { units: 0 } }
  expect beyond.period() == last.period
}

test "following the slopes finds the same window as visiting each day" (
  era: Era,
  shows: List<Show>,
  touching: Show,
  extra_days: u8,
) {
  lightings = shows.map(show => show.lighting(era))
  period = touching.lighting(era).period
  days = Int(extra_days) + 1
  expect worst_by_slopes(lightings, period, days) == worst_by_days(lightings, period, days)
}
