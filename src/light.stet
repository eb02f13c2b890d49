// The quantities of a light budget, and what "the light in a window" means.
import time { Date, DayNumber }

pub type AnyLux = Decimal(2)
pub type AnyHours = Decimal(2)

// Four places hold any product of a Lux and a DailyHours, so nothing is ever rounded.
pub type AnyLuxHours = Decimal(4)

pub type Lux = AnyLux where it >= 0
pub type DailyHours = AnyHours where 0 <= it <= 24
pub type LuxHours = AnyLuxHours where it >= 0

// The code and the claims both compare lux times hours with an allowance by their bare units.
claim Lux(1).units * DailyHours(1).units == LuxHours(1).units

// These return none for a number that's out of range, or has too many decimal places.
pub fn read_lux(text: Str) -> Lux? { Lux.of(try read_amount<AnyLux>(text)) }
pub fn read_hours(text: Str) -> DailyHours? { DailyHours.of(try read_amount<AnyHours>(text)) }
pub fn read_lux_hours(text: Str) -> LuxHours? { LuxHours.of(try read_amount<AnyLuxHours>(text)) }

const decimal_digits = ascii_set("0123456789")

// Zeros count as places too, since whoever writes 1.500 lux may well mean fifteen hundred.
fn read_amount<Amount: Decimal>(text: Str) -> Amount? {
  (_, fraction) = text.cut('.')
  if fraction is some(after) and after.skip(0, decimal_digits) > Amount.places { return none }
  Amount.read(text)
}

pub const first_calendar_day = -719_528
pub const last_calendar_day = 2_932_896

// The longest window is the whole calendar, from year 0 to year 9999.
pub const max_window_days = last_calendar_day - first_calendar_day + 1

pub type WindowDays = Int where 1 <= it <= max_window_days

// The most light that an object may get in any `window_days` consecutive days.
pub data Allowance { lux_hours: LuxHours, window_days: WindowDays }

// A total amount of light, in ten-thousandths of a lux-hour. It's wider than LuxHours so that an
// absurd booking is refused like any other, and doesn't overflow.
pub data Exposure { units: i128 }

pub Exposure is Shown {
  // Prints lux-hours, as in 12,000.5.
  fn text(self) -> Text {
    claim never panics

    sign = if @units < 0 { "-" } else { "" }
    whole = (@units / 10_000).abs()
    fraction = Int(@units % 10_000).abs()
    "{sign}{whole}.{fraction.zero_pad(4)}".with_commas().without_trailing_zeros()
  }
}

// Consecutive days, including both the first and the last.
pub data Period { first: DayNumber, last: DayNumber } where first <= last

pub spec fn Period.has(self, date: Date) -> Bool { @first <= date.day_number() <= @last }

// Returns none if `last` is before `first`.
pub fn Period.between(first: Date, last: Date) -> Period? {
  claim never panics
  claim (result is none) == last.is_before(first)

  // It has the days from the one date to the other, and no others.
  claim if result is some(period) {
    every date: Date {
      period.has(date) == (not date.is_before(first) and not date.is_after(last))
    }
  }

  if last.day_number() < first.day_number() { return none }
  Period { first: first.day_number(), last: last.day_number() }
}

// Returns the period's days from `day` on.
pub fn Period.rest_from(self, day: DayNumber) -> Period {
  require day <= @last
  claim every date: Date {
    result.has(date) == (@has(date) and date.day_number() >= day)
  }

  Period { first: max(@first, day), last: @last }
}

pub Period is Shown {
  fn text(self) -> Text {
    "{Date.from_day_number(@first)} to {Date.from_day_number(@last)}"
  }
}

// A period prints as the dates that it was made from.
pub proof fn period_prints_its_dates(first: Date, last: Date) {
  claim if Period.between(first, last) is some(period) { period.text() == "{first} to {last}" }
}

// When an object is lit, how brightly, and for how long each day.
pub data Lighting { period: Period, lux: Lux, hours: DailyHours }

// Returns one day's light, in Exposure's units.
pub fn Lighting.daily_units(self) -> i128 {
  claim result == @lux.units * @hours.units

  i128(@lux.units) * i128(@hours.units)
}

// The claims of the other modules are all stated in these terms, which use Exposure's units.

pub spec fn light_from(lighting: Lighting, day: Int) -> Int {
  claim result >= 0

  is_lit = lighting.period.first <= day <= lighting.period.last
  if is_lit { lighting.lux.units * lighting.hours.units } else { 0 }
}

pub spec fn light_on(lightings: [Lighting], day: Int) -> Int {
  lightings.sum(lighting => light_from(lighting, day))
}

// The light in the window of `days` days that begins on day `start`.
pub spec fn light_in(lightings: [Lighting], start: Int, days: Int) -> Int {
  range_list(start, start + days).sum(day => light_on(lightings, day))
}

// Whether that window has a day in common with `period`.
pub spec fn touches(period: Period, start: Int, days: Int) -> Bool {
  start <= period.last and period.first < start + days
}
