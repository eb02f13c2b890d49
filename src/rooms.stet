// Works out how much room is left in every window on the calendar, so that many lightings can be
// weighed against one object without adding up its light again.
import ./light { Allowance, Lighting, Period, WindowDays, light_from, light_in, light_on, touches }
import ./overruns { fits }
import ./slopes

// Each window of `days` days from day `first` through day `last` has `units` of the allowance left.
// That's negative if they're over it.
pub data Room { first: Int, last: Int, days: WindowDays, units: i128 }
  where light.first_calendar_day - days <= first <= light.last_calendar_day
    and first + days - 1 <= last

// Returns the most of the period's days that are in any one of these windows.
pub fn Room.days_of(self, period: Period) -> Int {
  claim never panics

  shared = min(@last, period.last) - max(@first, period.first) + 1
  max(min(shared, @days), 0)
}

// Whether these windows can take the lighting, or aren't touched by it.
pub spec fn Room.allows(self, lighting: Lighting) -> Bool {
  lit = @days_of(lighting.period)
  lit == 0 or lit * (lighting.lux.units * lighting.hours.units) <= @units
}

pub spec fn all_allow(rooms: [Room], lighting: Lighting) -> Bool {
  every room in rooms { room.allows(lighting) }
}

// As a window slides on by a day, it gains one day's light and loses another's. From the window
// that begins on day `start`, that net gain is higher by `units`.
data Bend { start: Int, units: i128 }

spec fn gain_at(all: [Bend], start: Int) -> Int {
  all.sum(bend => if bend.start <= start { bend.units } else { 0 })
}

// Returns the bends in order. The last is an empty one, just past the end of the calendar.
fn bends(lightings: [Lighting], days: WindowDays) -> List<Bend> {
  claim every start: Int {
    gain_at(result, start) == light_on(lightings, start + days) - light_on(lightings, start)
  }

  claim every i in 0..result.size {
    every j in 0..i { result[j].start <= result[i].start }
  }

  claim every bend in result { bend.start >= light.first_calendar_day - days }
  claim any bend in result { bend.start > light.last_calendar_day }

  var all: List<Bend> = [Bend { start: light.last_calendar_day + 1, units: 0 }]
  for at, lighting in lightings {
    invariant every start: Int {
      gain_at(all, start)
        == light_on(lightings[..at], start + days) - light_on(lightings[..at], start)
    }

    units = lighting.daily_units()
    on = lighting.period.first
    off = lighting.period.last + 1
    all.push(Bend { start: on - days, units })
    all.push(Bend { start: off - days, units: -units })
    all.push(Bend { start: on, units: -units })
    all.push(Bend { start: off, units })
  }

  all.sorted_by(bend => bend.start)
}

// Returns the room in every window. Neighbors with the same light share a Room, so a display that's
// booked until 9999 costs no more than one that's as long as the window.
pub fn rooms_beside(lightings: [Lighting], allowance: Allowance) -> List<Room> {
  claim every added: Lighting {
    all_allow(result, added) == fits(lightings + [added], added.period, allowance)
  }

  days = allowance.window_days
  var rooms = List<Room>(), start = light.first_calendar_day - days
  var units = i128(allowance.lux_hours.units), gain: i128 = 0
  all = bends(lightings, days)
  prove light_in(lightings, start, days) == 0 by {
    prove every day: Int {
      day >= light.first_calendar_day or light_on(lightings, day) == 0
    }
  }

  for at, bend in all {
    // The gain is what the bends so far add up to.
    invariant gain == all[..at].sum(each => each.units)
    invariant every i in 0..at { all[i].start <= start }
    invariant units == allowance.lux_hours.units - light_in(lightings, start, days)
    invariant are_exact(rooms, lightings, allowance) and reach(rooms, days, start)

    while start < bend.start {
      invariant are_exact(rooms, lightings, allowance) and reach(rooms, days, start)

      next = if gain == 0 { bend.start } else { start + 1 }
      prove every each in start..next {
        light_on(lightings, each + days) - light_on(lightings, each) == gain
      } by {
        gain_between(all, at, each)
      }

      proof slides_evenly(lightings, start, next, days, gain)
      rooms.push(Room { first: start, last: next + days - 2, days, units })
      units -= gain
      start = next
    }

    gain += bend.units
  }

  prove every added: Lighting {
    all_allow(rooms, added) == fits(lightings + [added], added.period, allowance)
  } by {
    rooms_decide(rooms, lightings, allowance, start, added)
  }

  rooms
}

// Whether every window in each of the rooms has just what that room says.
spec fn are_exact(rooms: [Room], lightings: [Lighting], allowance: Allowance) -> Bool {
  every room in rooms {
    room.days == allowance.window_days and every start in room.first..room.last - room.days + 2 {
      room.units == allowance.lux_hours.units - light_in(lightings, start, room.days)
    }
  }
}

spec fn Room.has_window(self, start: Int) -> Bool { @first <= start and start + @days - 1 <= @last }

// Whether each window on the calendar that begins before day `end` is in one of the rooms.
spec fn reach(rooms: [Room], days: Int, end: Int) -> Bool {
  every start in light.first_calendar_day - days..end {
    any room in rooms { room.has_window(start) }
  }
}

proof fn gain_between(all: [Bend], at: Int, start: Int) {
  require 0 <= at <= all.size
  require every i in 0..at { all[i].start <= start },
    every i in at..all.size { start < all[i].start }
  claim gain_at(all, start) == all[..at].sum(bend => bend.units)
}

proof fn slides_evenly(lightings: [Lighting], from: Int, to: Int, days: Int, gain: Int) {
  decreases to - from
  require days >= 1 and from < to and (gain == 0 or to == from + 1)
  require every start in from..to {
    light_on(lightings, start + days) - light_on(lightings, start) == gain
  }

  claim light_in(lightings, to, days) == light_in(lightings, from, days) + gain
  claim every start in from..to {
    light_in(lightings, start, days) == light_in(lightings, from, days)
  }

  slopes.window_slides(lightings, to, days)
  if to > from + 1 { slides_evenly(lightings, from, to - 1, days, gain) }
}

spec fn days_inside(period: Period, start: Int, days: Int) -> Int {
  max(min(start + days - 1, period.last) - max(start, period.first) + 1, 0)
}

proof fn adds_its_days(lightings: [Lighting], added: Lighting, start: Int, days: Int) {
  require days >= 0
  claim light_in(lightings + [added], start, days)
    == light_in(lightings, start, days)
      + days_inside(added.period, start, days) * (added.lux.units * added.hours.units)

  if days > 0 {
    adds_its_days(lightings, added, start, days - 1)
    spec day = start + days - 1
    prove light_on(lightings + [added], day) == light_on(lightings, day) + light_from(added, day)
  }
}

proof fn rooms_decide(
  rooms: [Room],
  lightings: [Lighting],
  allowance: Allowance,
  end: Int,
  added: Lighting,
) {
  require are_exact(rooms, lightings, allowance)
  require end > light.last_calendar_day and reach(rooms, allowance.window_days, end)
  claim all_allow(rooms, added) == fits(lightings + [added], added.period, allowance)

  spec days = allowance.window_days
  spec period = added.period

  // Each window that's touched is in some room, and has no more of the period's days than that.
  if all_allow(rooms, added) {
    prove every start: Int {
      if touches(period, start, days) {
        light_in(lightings + [added], start, days) <= allowance.lux_hours.units
      }
    } by {
      adds_its_days(lightings, added, start, days)
    }
  }

  if fits(lightings + [added], period, allowance) {
    prove every room in rooms { room.allows(added) } by {
      // This is the room's window that has the most of the period's days.
      spec start = min(max(period.first, room.first), room.last - days + 1)
      adds_its_days(lightings, added, start, days)
    }
  }
}
