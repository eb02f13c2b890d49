// Follows a window's light as it slides along the calendar, without visiting each day. The light
// rises or falls evenly, except where a lighting begins or ends at one of the window's edges.
//
// src/README.md shows where this comes in the search.
import ./light { Lighting, Period, WindowDays, light_from, light_in, light_on }

part proofs/slopes

// The first day of a window, which may be well before the calendar's.
pub type Start = Int
  where light.first_calendar_day - light.max_window_days <= it <= light.last_calendar_day

// The windows that begin on day `first` through day `last`. The first has `units` of light, and
// each has `gain` more than the one before.
pub data Slope { first: Start, last: Start, units: i128, gain: i128 } where first <= last

// Returns the light in the window that begins on day `start`.
pub fn Slope.light_at(self, start: Int) -> i128 { @units + i128(start - @first) * @gain }

pub spec fn Slope.is_exact(self, lightings: [Lighting], days: Int) -> Bool {
  every start in @first..@last + 1 {
    light_in(lightings, start, days) == @units + (start - @first) * @gain
  }
}

// Whether the slopes follow on from each other, from day `from` until just before day `end`.
pub spec fn run_between(all: [Slope], from: Int, end: Int) -> Bool {
  end == (if all.is_empty() { from } else { all[all.size - 1].last + 1 })
    and every i, slope in all {
      from <= slope.first
        and slope.last < end
        and slope.first == if i == 0 { from } else { all[i - 1].last + 1 }
    }
}

// Returns the light in each window of `days` days that touches `period`, in order. There are at
// most four slopes for each lighting, and one more.
pub fn slopes_across(lightings: [Lighting], period: Period, days: WindowDays) -> List<Slope> {
  claim run_between(result, period.first - days + 1, period.last + 1)
  claim every slope in result { slope.is_exact(lightings, days) }

  from = period.first - days + 1
  all = bends(lightings, days, from, period.last + 1)
  var slopes = List<Slope>(), start = from
  var units = window_light(lightings, from, days), gain: i128 = 0
  slopes.reserve(all.size)
  for at, bend in all {
    // The gain is what the bends so far add up to.
    invariant gain == all[..at].sum(each => each.units)
    invariant every i in 0..at { all[i].start <= start }
    invariant units == light_in(lightings, start, days)
    invariant run_between(slopes, from, start) and start <= period.last + 1

    if start < bend.start {
      prove every each in start..bend.start {
        light_on(lightings, each + days) - light_on(lightings, each) == gain
      } by {
        gain_between(all, at, each)
      }

      proof slides_evenly(lightings, start, bend.start, days, gain)
      slope = Slope { first: start, last: bend.start - 1, units, gain }
      slopes.push(slope)
      units = slope.light_at(bend.start)
      start = bend.start
    }

    gain += bend.units
  }

  slopes
}

// Returns how many of the period's days are in the window of `days` days from day `start`.
pub fn days_inside(period: Period, start: Start, days: Size) -> Int {
  max(min(start + days - 1, period.last) - max(start, period.first) + 1, 0)
}

fn window_light(lightings: [Lighting], start: Start, days: WindowDays) -> i128 {
  claim result == light_in(lightings, start, days)

  var units: i128 = 0
  for at, lighting in lightings {
    invariant units == light_in(lightings[..at], start, days)

    proof adds_its_days(lightings[..at], lighting, start, days)
    units += i128(days_inside(lighting.period, start, days)) * lighting.daily_units()
  }

  units
}

// As a window slides on by a day, it gains one day's light and loses another's. From the window
// that begins on day `start`, that net gain is higher by `units`.
data Bend { start: Int, units: i128 }

spec fn gain_at(all: [Bend], start: Int) -> Int {
  all.sum(bend => if bend.start <= start { bend.units } else { 0 })
}

// Returns the bends from day `from` until day `end`, in order. The last is an empty one, on `end`.
fn bends(lightings: [Lighting], days: WindowDays, from: Int, end: Int) -> List<Bend> {
  require from < end
  claim every start in from..end {
    gain_at(result, start) == light_on(lightings, start + days) - light_on(lightings, start)
  }

  claim every i in 0..result.size {
    every j in 0..i { result[j].start <= result[i].start }
  }

  claim every bend in result { bend.start <= end }
  claim any bend in result { bend.start == end }

  var all: List<Bend> = [Bend { start: from, units: 0 }]
  all.reserve(4 * lightings.size + 1)
  for at, lighting in lightings {
    invariant all.size > 0 and all[0].start == from and every bend in all { bend.start < end }
    invariant every start in from..end {
      gain_at(all, start)
        == light_on(lightings[..at], start + days) - light_on(lightings[..at], start)
    }

    units = lighting.daily_units()
    on = lighting.period.first
    off = lighting.period.last + 1
    add_bend(edit all, Bend { start: on - days, units }, end)
    add_bend(edit all, Bend { start: off - days, units: -units }, end)
    add_bend(edit all, Bend { start: on, units: -units }, end)
    add_bend(edit all, Bend { start: off, units }, end)
  }

  all.push(Bend { start: end, units: 0 })
  all.sort_by_int(bend => bend.start)
  all
}

// Only the bends in view are worth sorting. So an earlier one joins the first, and a later one is
// left out.
fn add_bend(edit all: List<Bend>, bend: Bend, end: Int) {
  require all.size > 0
  claim all.size > 0 and all[0].start == old all[0].start
  claim if every each in old all { each.start < end } {
    every each in all { each.start < end }
  }

  claim every start in all[0].start..end {
    gain_at(all, start)
      == gain_at(old all, start) + if bend.start <= start { bend.units } else { 0 }
  }

  if bend.start <= all[0].start {
    all[0].units += bend.units
  } else if bend.start < end {
    all.push(bend)
  }
}
