import ./samples { Era, Show, lit }

type Days = Int where 1 <= it <= 90

test "the slopes give each window's light, in order" (
  era: Era,
  shows: List<Show>,
  touching: Show,
  days: Days,
) {
  lightings = shows.map(show => show.lighting(era))
  period = touching.lighting(era).period
  var next = period.first - days + 1
  for slope in slopes_across(lightings, period, days) {
    expect slope.first == next
    next = slope.last + 1
    for start in slope.first..next {
      var units: i128 = 0
      for lighting in lightings {
        for day in lighting.period.first..=lighting.period.last {
          if start <= day < start + days { units += lighting.daily_units() }
        }
      }

      expect slope.light_at(start) == units
    }
  }

  expect next == period.last + 1
}

test "a display that's booked until 9999 rises, stays level and falls" {
  always = lit("2027-01-06", "9999-12-31", 1, 1)
  expect slopes_across([always], always.period, 365).map(slope => slope.gain)
    == [10_000, 0, -10_000]
}
