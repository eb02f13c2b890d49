import ./light { Lux, LuxHours }
import ./samples { Few, Show }

type Delay = Int where 0 <= it <= 140

// Sample shows crowd together. These open over 200 days, which leaves long gaps, and their amounts
// are few enough to tie.
fn spread_out(show: Show, delay: Delay) -> Lighting {
  first = show.offset + delay
  Lighting { period: Period { first, last: first + show.extra_days }, lux: Lux(show.lux), hours: 1 }
}

test "judging many periods at once agrees with judging each" (
  shows: List<(Show, Delay)>,
  is_sorted: Bool,
  limit: u8,
  extra_days: Few,
) {
  var lightings = shows.map(((show, delay)) => spread_out(show, delay))
  if is_sorted { lightings.sort_by(lighting => lighting.period.first) }
  periods = lightings.map(lighting => lighting.period)
  allowance = Allowance { lux_hours: LuxHours(limit), window_days: extra_days + 1 }
  expect worst_overruns(lightings, periods, allowance)
    == periods.map(period => worst_overrun(lightings, period, allowance))
}
