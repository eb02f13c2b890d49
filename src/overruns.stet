// Judges the windows that touch a period against an allowance.
//
// src/README.md shows where this comes in the search.
import ./light { Allowance, Exposure, Lighting, Period, WindowDays, light_in, touches }
import ./windows { Window, is_worst, worst_window }

// A window that's over the allowance, and by how much.
pub data Overrun { window: Window, excess: Exposure }

// Whether every window that touches `period` is within the allowance.
pub spec fn fits(lightings: [Lighting], period: Period, allowance: Allowance) -> Bool {
  every start: Int {
    if touches(period, start, allowance.window_days) {
      light_in(lightings, start, allowance.window_days) <= allowance.lux_hours.units
    }
  }
}

// Whether `overrun` is the worst window that touches `period`, with its exact excess.
pub spec fn is_worst_overrun(
  overrun: Overrun,
  lightings: [Lighting],
  period: Period,
  allowance: Allowance,
) -> Bool {
  is_worst(overrun.window, lightings, period, allowance.window_days)
    and overrun.excess.units == overrun.window.exposure.units - allowance.lux_hours.units
    and overrun.excess.units > 0
}

// Returns the worst window that touches `period`, or none if they're all within the allowance.
pub fn worst_overrun(lightings: [Lighting], period: Period, allowance: Allowance) -> Overrun? {
  claim (result is none) == fits(lightings, period, allowance)
  claim if result is some(overrun) { is_worst_overrun(overrun, lightings, period, allowance) }

  if fit_of(lightings, period, allowance) is :over(overrun) { overrun } else { none }
}

// What the worst window has left of the allowance, or else how far over it is.
pub type Fit = spare(Exposure) | over(Overrun)

pub spec fn is_fit(fit: Fit, lightings: [Lighting], period: Period, allowance: Allowance) -> Bool {
  match fit {
    :over(overrun) => is_worst_overrun(overrun, lightings, period, allowance)
    :spare(spare) => {
      days = allowance.window_days
      most = allowance.lux_hours.units - spare.units
      spare.units >= 0
        and (any start: Int {
          touches(period, start, days) and light_in(lightings, start, days) == most
        })
        and every start: Int {
          if touches(period, start, days) { light_in(lightings, start, days) <= most }
        }
    }
  }
}

// Judges the worst window that touches `period`.
pub fn fit_of(lightings: [Lighting], period: Period, allowance: Allowance) -> Fit {
  claim is_fit(result, lightings, period, allowance)
  claim (result is :spare(_)) == fits(lightings, period, allowance)

  window = worst_window(lightings, period, allowance.window_days)
  excess = window.exposure.units - i128(allowance.lux_hours.units)
  if excess <= 0 { return :spare(Exposure { units: -excess }) }
  :over(Overrun { window, excess: Exposure { units: excess } })
}

// Returns each period's worst window, or none if it fits. Any order gives the same answers, but
// it's fastest if the periods are in order of their first days.
//
// One search across all of their days usually settles them all. If it doesn't, each half is tried.
pub fn worst_overruns(
  lightings: [Lighting],
  periods: [Period],
  allowance: Allowance,
) -> List<Overrun?> {
  claim result.size == periods.size
  claim every i, period in periods {
    match result[i] {
      none => fits(lightings, period, allowance)
      some(overrun) => is_worst_overrun(overrun, lightings, period, allowance)
    }
  }

  if periods.is_empty() { return [] }

  if not has_long_gap(periods, allowance.window_days, lightings.size) {
    days = until_last_opening(span(periods), lightings)
    proof windows.only_fades(lightings, days.last, allowance.window_days)
    worst = worst_overrun(lightings, days, allowance) else return List.filled(periods.size, none)
    if periods.all(period => shares_a_day(worst.window, period)) {
      return List.filled(periods.size, some(worst))
    }
  }

  half = periods.size / 2
  worst_overruns(lightings, periods[..half], allowance)
    + worst_overruns(lightings, periods[half..], allowance)
}

fn shares_a_day(window: Window, period: Period) -> Bool {
  window.start <= period.last and period.first < window.start + window.days
}

// Whether the periods have a gap that isn't worth searching across. No window spans a gap that's
// longer than itself, so if anything is over, a search across it is wasted. Without this test, 200
// far-apart loans that were all at risk took four times as long.
//
// If nothing is over, it's the split that's wasted. That costs another pass over every lighting,
// while crossing a gap costs at most about a step for each day. So a gap also needs a day for each
// lighting. Without that, 400 weekly loans with a three-day window took seven times as long.
fn has_long_gap(periods: [Period], window_days: WindowDays, lighting_count: Size) -> Bool {
  days = window_days + lighting_count
  for i in 1..periods.size {
    if periods[i].first - periods[i - 1].last > days { return true }
  }

  false
}

// Returns the days from the earliest of these to the latest.
fn span(periods: [Period]) -> Period {
  require not periods.is_empty()
  claim every period in periods { result.first <= period.first and period.last <= result.last }

  var all = periods[0]
  for period in periods {
    all = Period { first: min(all.first, period.first), last: max(all.last, period.last) }
  }

  all
}

// Cuts `period` short on the last day that any lighting begins, since no window that begins after
// that can be worse. Slopes would cross the rest cheaply, but only after sorting the lightings. The
// cut often leaves so few days that `worst_window` visits them instead. Without it, 300 daily
// records beside a display until 9999 took over twice as long.
fn until_last_opening(period: Period, lightings: [Lighting]) -> Period {
  claim result.first == period.first and result.last <= period.last
  claim result.last == period.last
    or every lighting in lightings { lighting.period.first <= result.last }

  var opening = period.first
  for lighting in lightings { opening = max(opening, lighting.period.first) }
  Period { first: period.first, last: min(period.last, opening) }
}
