import ./overruns { fit_of }
import ./samples { Era, Few, Show, lit }

test "the tightest room is what the worst window has left" (
  era: Era,
  shows: List<Show>,
  added: Show,
  limit: u8,
  extra_days: Few,
) {
  lightings = shows.map(show => show.lighting(era))
  lighting = added.lighting(era)
  allowance = Allowance { lux_hours: light.LuxHours(limit), window_days: extra_days + 1 }
  left = rooms_beside(lightings, allowance)
    .filter(room => room.days_of(lighting.period) > 0)
    .map(room => room.units - i128(room.days_of(lighting.period)) * lighting.daily_units())

  expect left.min() == match fit_of(lightings + [lighting], lighting.period, allowance) {
    :spare(spare) => spare.units
    :over(worst) => -worst.excess.units
  }
}

test "a display that's booked until 9999 takes few rooms" {
  always = lit("2027-01-06", "9999-12-31", 10, 8)
  rooms = rooms_beside([always], Allowance { lux_hours: 30_000, window_days: 365 })

  // One is before it, and one is during it. The others are where it comes into view, and leaves.
  expect rooms.size == 2 + 2 * 365
}
