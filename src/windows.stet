// Finds the window with the most light, among all those that touch a period.
//
// src/README.md shows where this comes in the search.
import time { Date }
import ./light { Exposure, Lighting, Period, WindowDays, light_from, light_in, light_on, touches }
import ./slopes { slopes_across, window_slides }

part proofs/windows

// The `days` consecutive days that begin on day `start`, and the light in them. At least one of
// them is on the calendar.
pub data Window { start: Int, days: WindowDays, exposure: Exposure }
  where light.first_calendar_day - days < start <= light.last_calendar_day

// Returns the window's dates. One that runs off the calendar is cut there, where nothing is lit.
pub fn Window.period(self) -> Period {
  claim never panics
  claim every date: Date {
    result.has(date) == (@start <= date.day_number() < @start + @days)
  }

  Period {
    first: max(@start, light.first_calendar_day),
    last: min(@start + @days - 1, light.last_calendar_day),
  }
}

// Returns the light on each of the `count` days from day `from`. Each lighting is only marked where
// it begins and ends, so a long one costs no more than a short one.
fn daily_light(lightings: [Lighting], from: Int, count: Size) -> List<i128> {
  claim result.size == count
  claim every i in 0..count { result[i] == light_on(lightings, from + i) }

  var changes = List.filled(count, i128(0))
  for at, lighting in lightings {
    invariant every i in 0..count {
      changes[i]
        == light_on(lightings[..at], from + i)
          - if i == 0 { 0 } else { light_on(lightings[..at], from + i - 1) }
    }

    on = max(lighting.period.first - from, 0)
    off = lighting.period.last + 1 - from
    if on >= count or off <= 0 { continue }
    changes[on] += lighting.daily_units()
    if off < count { changes[off] -= lighting.daily_units() }
  }

  for day in 1..count {
    // The days before `day` now hold their light, and the rest still hold the change in it.
    invariant every i in 0..min(day, count) { changes[i] == light_on(lightings, from + i) }
    invariant every i in day..count {
      changes[i] == light_on(lightings, from + i) - light_on(lightings, from + i - 1)
    }

    changes[day] += changes[day - 1]
  }

  changes
}

// Whether `window` has the most light of all those that touch `period`, and is the earliest if
// several tie.
pub spec fn is_worst(window: Window, lightings: [Lighting], period: Period, days: Int) -> Bool {
  window.days == days
    and touches(period, window.start, days)
    and window.exposure.units == light_in(lightings, window.start, days)
    and every start: Int {
      if touches(period, start, days) {
        light_in(lightings, start, days) <= window.exposure.units
          and (start >= window.start or light_in(lightings, start, days) < window.exposure.units)
      }
    }
}

pub fn worst_window(lightings: [Lighting], period: Period, days: WindowDays) -> Window {
  claim is_worst(result, lightings, period, days)

  // Where lightings are crowded together, it's quicker to visit each day than to sort them.
  if period.last - period.first + 2 * days <= days_per_sort * lightings.size {
    worst_by_days(lightings, period, days)
  } else {
    worst_by_slopes(lightings, period, days)
  }
}

// About this many days can be visited in the time that it takes to sort one lighting.
const days_per_sort = 32

fn worst_by_slopes(lightings: [Lighting], period: Period, days: WindowDays) -> Window {
  claim is_worst(result, lightings, period, days)

  all = slopes_across(lightings, period, days)
  var start: Int = all[0].first, units = all[0].units
  for at, slope in all {
    invariant touches(period, start, days) and units == light_in(lightings, start, days)
    invariant start <= if at == 0 { all[0].first } else { all[at - 1].last }
    invariant at == 0 or every other in all[0].first..all[at - 1].last + 1 {
      light_in(lightings, other, days) <= units
        and (other >= start or light_in(lightings, other, days) < units)
    }

    top = if slope.gain > 0 { slope.last } else { slope.first }
    if slope.light_at(top) > units {
      start = top
      units = slope.light_at(top)
    }
  }

  Window { start, days, exposure: Exposure { units } }
}

fn worst_by_days(lightings: [Lighting], period: Period, days: WindowDays) -> Window {
  claim is_worst(result, lightings, period, days)

  earliest = period.first - days + 1
  daily = daily_light(lightings, earliest, period.last + days - earliest)

  var units: i128 = 0
  for i in 0..days {
    invariant units == light_in(lightings, earliest, i)

    units += daily[i]
  }

  var worst = Window { start: earliest, days, exposure: Exposure { units } }
  for start in earliest + 1..period.last + 1 {
    invariant units == light_in(lightings, start - 1, days)
    invariant worst.days == days and earliest <= worst.start < start
    invariant worst.exposure.units == light_in(lightings, worst.start, days)
    invariant every other in earliest..start {
      light_in(lightings, other, days) <= worst.exposure.units
        and (other >= worst.start or light_in(lightings, other, days) < worst.exposure.units)
    }

    // The window moves on by a day, so it gains its new last day and loses its old first one.
    proof window_slides(lightings, start, days)
    units += daily[start - earliest + days - 1] - daily[start - earliest - 1]
    if units > worst.exposure.units { worst = Window { start, days, exposure: Exposure { units } } }
  }

  worst
}
