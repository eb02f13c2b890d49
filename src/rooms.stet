// Works out how much room is left in the windows that decide a try, so that many lightings can be
// weighed against one object without adding up its light again.
//
// src/README.md shows where this comes in the search.
import ./light { Allowance, Lighting, Period, WindowDays, light_in, touches }
import ./overruns { fits }
import ./slopes { Slope, Start, adds_its_days, days_inside, run_between, slopes_across }

part proofs/rooms

// No window of `days` days from day `first` through day `last` has more than `units` of the
// allowance left. That's negative if they're over it.
pub data Room { first: Int, last: Int, days: WindowDays, units: i128 }
  where light.first_calendar_day - days <= first <= light.last_calendar_day
    and first + days - 1 <= last

// Returns the most of the period's days that are in any one of these windows.
pub fn Room.days_of(self, period: Period) -> Int {
  claim never panics

  shared = min(@last, period.last) - max(@first, period.first) + 1
  max(min(shared, @days), 0)
}

// Whether these windows can take the lighting, or aren't touched by it.
pub spec fn Room.allows(self, lighting: Lighting) -> Bool {
  lit = @days_of(lighting.period)
  lit == 0 or lit * (lighting.lux.units * lighting.hours.units) <= @units
}

pub spec fn all_allow(rooms: [Room], lighting: Lighting) -> Bool {
  every room in rooms { room.allows(lighting) }
}

// Whether `other` could be an offer for `asked`. It has the same dates, or else the same lights and
// either closes sooner or opens later.
pub spec fn is_variation(other: Lighting, asked: Lighting) -> Bool {
  wanted = asked.period
  offered = other.period
  is_shorter = offered.first == wanted.first and offered.last < wanted.last
  is_later =
    offered.first > wanted.first and offered.last - offered.first == wanted.last - wanted.first
  offered == wanted
    or (other.lux == asked.lux and other.hours == asked.hours and (is_shorter or is_later))
}

// Returns rooms that decide whether each variation of `asked` fits. There are few of them, however
// long the window and the lightings are.
pub fn rooms_beside(lightings: [Lighting], allowance: Allowance, asked: Lighting) -> List<Room> {
  claim every other: Lighting {
    if is_variation(other, asked) {
      all_allow(result, other) == fits(lightings + [other], other.period, allowance)
    }
  }

  onward = Period { first: asked.period.first, last: light.last_calendar_day }
  all = slopes_across(lightings, onward, allowance.window_days)
  var rooms = List<Room>()
  rooms.reserve(2 * all.size)
  for at, slope in all {
    invariant every other: Lighting {
      if is_variation(other, asked) {
        all_allow(rooms, other) == every each in all[..at] { has_room(each, allowance, other) }
      }
    }

    add_rooms(edit rooms, slope, allowance, asked)
  }

  prove every other: Lighting {
    if is_variation(other, asked) {
      all_allow(rooms, other) == fits(lightings + [other], other.period, allowance)
    }
  } by {
    slopes_decide(all, lightings, allowance, onward, other)
  }

  rooms
}

// Halves the slope until the ends of each part stand alike. Then one room holds all of that part's
// windows to what its roomier end has left, and another is just its tighter end.
fn add_rooms(edit rooms: List<Room>, slope: Slope, allowance: Allowance, asked: Lighting) {
  require slope.first > asked.period.first - allowance.window_days
  claim every other: Lighting {
    if is_variation(other, asked) {
      all_allow(rooms, other) == (all_allow(old rooms, other) and has_room(slope, allowance, other))
    }
  }

  Slope { first, last, .. } = slope
  head = room_at(slope, allowance, first)
  tail = room_at(slope, allowance, last)
  whole = Room { ..head, last: tail.last, units: max(head.units, tail.units) }
  if head.units == tail.units {
    prove every other: Lighting { whole.allows(other) == has_room(slope, allowance, other) } by {
      whole_is_fair(whole, slope, allowance, other)
    }

    rooms.push(whole)
  } else if head.standing(asked) == tail.standing(asked) {
    tightest = if head.units < tail.units { head } else { tail }
    prove every other: Lighting {
      if is_variation(other, asked) {
        (whole.allows(other) and tightest.allows(other)) == has_room(slope, allowance, other)
      }
    } by {
      two_rooms_decide(head, tail, whole, slope, allowance, asked, other)
    }

    rooms.push(whole)
    rooms.push(tightest)
  } else {
    middle = first + (last - first) / 2
    early = Slope { ..slope, last: middle }
    late = Slope { ..slope, first: middle + 1, units: slope.light_at(middle + 1) }
    add_rooms(edit rooms, early, allowance, asked)
    add_rooms(edit rooms, late, allowance, asked)
  }
}

// Returns the room in the slope's one window that begins on day `start`.
fn room_at(slope: Slope, allowance: Allowance, start: Start) -> Room {
  days = allowance.window_days
  units = i128(allowance.lux_hours.units) - slope.light_at(start)
  Room { first: start, last: start + days - 1, days, units }
}

// How one window stands toward the show that was asked for. Along a slope, each of these can only
// change a few times.
data Standing {
  has_opening: Bool,  // It begins on or before the show's first day.
  has_closing: Bool,  // It ends after the show's last day.
  is_beyond: Bool,    // It begins after the show's last day.
  is_over: Bool,      // It's over the allowance already.
  takes_show: Bool,   // It has room for the show's days that are in it.
  takes_any: Bool,    // It would have room wherever the show was moved.
}

fn Room.standing(self, asked: Lighting) -> Standing {
  Period { first, last } = asked.period
  Standing {
    has_opening: @first <= first,
    has_closing: @last > last,
    is_beyond: @first > last,
    is_over: @units < 0,
    takes_show: i128(@days_of(asked.period)) * asked.daily_units() <= @units,
    takes_any: i128(min(last - first + 1, @days)) * asked.daily_units() <= @units,
  }
}
