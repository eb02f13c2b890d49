// Works out how much room is left in every window on the calendar, so that many lightings can be
// weighed against one object without adding up its light again.
import ./light { Allowance, Lighting, Period, WindowDays }
import ./overruns { fits }

// Each window of `days` days from day `first` through day `last` has `units` of the allowance left.
// That's negative if they're over it.
pub data Room { first: Int, last: Int, days: WindowDays, units: i128 }
  where first + days - 1 <= last

// Returns the most of the period's days that are in any one of these windows.
pub fn Room.days_of(self, period: Period) -> Int {
  shared = min(@last, period.last) - max(@first, period.first) + 1
  max(min(shared, @days), 0)
}

// Whether these windows can take the lighting, or aren't touched by it.
pub spec fn Room.allows(self, lighting: Lighting) -> Bool {
  lit = @days_of(lighting.period)
  lit == 0 or lit * lighting.daily_units() <= @units
}

pub spec fn all_allow(rooms: [Room], lighting: Lighting) -> Bool {
  every room in rooms { room.allows(lighting) }
}

// As a window slides on by a day, it gains one day's light and loses another's. From the window
// that begins on day `start`, that net gain is higher by `units`.
data Bend { start: Int, units: i128 }

// Returns the bends in order. The last is an empty one, just past the end of the calendar.
fn bends(lightings: [Lighting], days: WindowDays) -> List<Bend> {
  var all: List<Bend> = [Bend { start: light.last_calendar_day + 1, units: 0 }]
  for lighting in lightings {
    units = lighting.daily_units()
    on = lighting.period.first
    off = lighting.period.last + 1
    all.push(Bend { start: on - days, units })
    all.push(Bend { start: off - days, units: -units })
    all.push(Bend { start: on, units: -units })
    all.push(Bend { start: off, units })
  }

  all.sorted_by(bend => bend.start)
}

// Returns the room in every window. Neighbors with the same light share a Room, so a display that's
// booked until 9999 costs no more than one that's as long as the window.
pub fn rooms_beside(lightings: [Lighting], allowance: Allowance) -> List<Room> {
  claim every added: Lighting {
    all_allow(result, added) == fits(lightings + [added], added.period, allowance)
  }

  days = allowance.window_days
  var rooms = List<Room>(), start = light.first_calendar_day - days
  var units = i128(allowance.lux_hours.units), gain: i128 = 0
  for bend in bends(lightings, days) {
    while start < bend.start {
      next = if gain == 0 { bend.start } else { start + 1 }
      rooms.push(Room { first: start, last: next + days - 2, days, units })
      units -= gain
      start = next
    }

    gain += bend.units
  }

  rooms
}
