// Short ways for tests to write values.
import time { Date }
import ./light { DailyHours, Lighting, Lux, Period }

pub fn date(text: Str) -> Date { Date.parse(text) else panic("a test has a bad date") }

pub fn period(first: Str, last: Str) -> Period {
  Period.between(date(first), date(last)) else panic("a test's period runs backward")
}

pub fn lit(first: Str, last: Str, lux: Lux, hours: DailyHours) -> Lighting {
  Lighting { period: period(first, last), lux, hours }
}
