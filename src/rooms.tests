import ./overruns { fit_of }
import ./samples { Era, Few, Show, lit }

test "the tightest room is what the worst window has left" (
  era: Era,
  shows: List<Show>,
  added: Show,
  limit: u8,
  extra_days: Few,
) {
  lightings = shows.map(show => show.lighting(era))
  lighting = added.lighting(era)
  allowance = Allowance { lux_hours: light.LuxHours(limit), window_days: extra_days + 1 }
  left = rooms_beside(lightings, allowance, lighting)
    .filter(room => room.days_of(lighting.period) > 0)
    .map(room => room.units - i128(room.days_of(lighting.period)) * lighting.daily_units())

  expect left.min() == match fit_of(lightings + [lighting], lighting.period, allowance) {
    :spare(spare) => spare.units
    :over(worst) => -worst.excess.units
  }
}

test "a display that's booked until 9999 takes few rooms" {
  always = lit("2027-01-06", "9999-12-31", 10, 8)
  gala = lit("2028-06-01", "2028-06-10", 50, 8)
  allowance = Allowance { lux_hours: 30_000, window_days: each(365, 36_500, 3_652_425) }

  // The longest slope is halved up to 22 times in a few places, and each half takes two rooms.
  expect rooms_beside([always], allowance, gala).size < 200
}

// A long show's days, and a long window's, come in steps of this many.
type Stride = Int where 1 <= it <= 30_000

fn stretched(show: Show, stride: Stride) -> Lighting {
  first = show.offset * stride
  period = Period { first, last: first + show.extra_days * stride }
  Lighting { ..show.lighting(:middle), period }
}

test "the rooms decide each variation of a long show, in a long window" (
  stride: Stride,
  shows: List<Show>,
  show: Show,
  limit: u8,
  strides: Few,
  days: u16,
) {
  lightings = shows.map(each => stretched(each, stride))
  asked = stretched(show, stride)
  allowance = Allowance {
    lux_hours: light.LuxHours(Int(limit) * stride),
    window_days: strides * stride + 1,
  }

  rooms = rooms_beside(lightings, allowance, asked)

  Period { first, last } = asked.period
  shorter = Period { first, last: max(first, last - Int(days)) }
  later = Period { first: first + Int(days), last: last + Int(days) }
  for period in [shorter, later] {
    other = Lighting { ..asked, period }
    is_allowed = rooms.all(room => {
      room.days_of(period) == 0 or i128(room.days_of(period)) * other.daily_units() <= room.units
    })

    expect is_allowed == (fit_of(lightings + [other], period, allowance) is :spare(_))
  }
}
