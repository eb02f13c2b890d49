import ./light { DailyHours, Lux, LuxHours }

type Day = Int where 0 <= it <= 200
type Few = Int where 0 <= it <= 12

// The days are spread out enough to leave gaps, and the amounts are few enough to tie.
data Show { first: Day, extra_days: Few, lux: Few }

fn Show.lighting(self) -> Lighting {
  Lighting {
    period: Period { first: @first, last: @first + @extra_days },
    lux: Lux(@lux),
    hours: 1,
  }
}

test "judging many periods at once agrees with judging each" (
  shows: List<Show>,
  is_sorted: Bool,
  limit: Day,
  extra_days: Few,
) {
  var lightings = shows.map(show => show.lighting())
  if is_sorted { lightings.sort_by(lighting => lighting.period.first) }
  periods = lightings.map(lighting => lighting.period)
  allowance = Allowance { lux_hours: LuxHours(limit), window_days: extra_days + 1 }
  expect worst_overruns(lightings, periods, allowance)
    == periods.map(period => worst_overrun(lightings, period, allowance))
}
