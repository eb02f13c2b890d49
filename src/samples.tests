// Short ways for tests to write values.
import time { Date }
import ./light { AnyHours, AnyLux, DailyHours, Lighting, Lux, Period }

pub fn date(text: Str) -> Date { Date.parse(text) else panic("a test has a bad date") }

pub fn period(first: Str, last: Str) -> Period {
  Period.between(date(first), date(last)) else panic("a test's period runs backward")
}

pub fn lit(first: Str, last: Str, lux: Lux, hours: DailyHours) -> Lighting {
  Lighting { period: period(first, last), lux, hours }
}

pub type Few = Int where 0 <= it <= 12
type Day = Int where 0 <= it <= 60

// Generated shows fall in the 73 days from one of these, so they may reach either end of the
// calendar.
pub table Era | first: Int {
  earliest    | light.first_calendar_day
  middle      | -30
  latest      | light.last_calendar_day - 72
}

pub data Show { offset: Day, extra_days: Few, lux: Few, half_hours: Few }

pub fn Show.lighting(self, era: Era) -> Lighting {
  first = era.first + @offset
  Lighting {
    period: Period { first, last: first + @extra_days },
    lux: Lux(AnyLux.units(@lux * 25)),
    hours: DailyHours(AnyHours.units(@half_hours * 50)),
  }
}
