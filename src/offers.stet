// Finds the least change of each kind that makes a display or loan fit every one of some objects.
import time { DayNumber }
import ./budget { Budget }
import ./light { AnyHours, AnyLux, DailyHours, Lighting, Lux, Period }
import ./rooms { Room, rooms_beside }

// Each offer changes one thing in what was asked for. It's none if no such change would fit.
pub data Offers { shorter: Lighting?, dimmer: Lighting?, fewer_hours: Lighting?, later: Lighting? }

pub fn offers_for(budgets: [Budget], asked: Lighting) -> Offers {
  period = asked.period
  var last = period.last - 1, lux = asked.lux.units - 1, hours = asked.hours.units - 1
  var blocked = List<Openings>()
  for budget in budgets {
    rooms = rooms_beside(budget.lightings(), budget.allowance)
    last = min(last, latest_closing(rooms, asked))
    lux = largest_factor(rooms, period, asked.hours.units, lux)
    hours = largest_factor(rooms, period, asked.lux.units, hours)
    blocked += blocked_openings(rooms, asked)
  }

  Offers {
    shorter: if last >= period.first {
      Lighting { ..asked, period: Period { first: period.first, last } }
    } else {
      none
    },
    dimmer: if lux > 0 { Lighting { ..asked, lux: Lux(AnyLux.units(lux)) } } else { none },
    fewer_hours: if hours > 0 {
      Lighting { ..asked, hours: DailyHours(AnyHours.units(hours)) }
    } else {
      none
    },
    later: opening_on(first_unblocked(blocked, period.first + 1), asked),
  }
}

// Returns how many times `each` fits in the room, which is 0 if the room is already over. Returns
// none if it fits all `wanted` times.
fn rationed(room: Room, each: i128, wanted: Int) -> Int? {
  if wanted <= 0 or i128(wanted) * each <= room.units { return none }
  if room.units < 0 { 0 } else { Int(room.units / each) }
}

// Returns the latest of its days on which `asked` could close, or else a day before them all.
fn latest_closing(rooms: [Room], asked: Lighting) -> Int {
  var last: Int = asked.period.last
  for room in rooms {
    days = rationed(room, asked.daily_units(), room.days_of(asked.period)) else continue
    last = min(last, max(asked.period.first, room.first) + days - 1)
  }

  last
}

// A day's light is lux times hours. Given the one, this returns the most of the other that fits, up
// to `ceiling`, or 0 if none does. They're all in hundredths.
fn largest_factor(rooms: [Room], period: Period, given: Int, ceiling: Int) -> Int {
  var most = ceiling
  for room in rooms {
    days = room.days_of(period)
    if days > 0 {
      most = rationed(room, i128(days) * i128(given), most) else most
    }
  }

  most
}

// Consecutive days on which a show might open. They may run off the calendar.
data Openings { first: Int, last: Int }

// Returns the days on which a show with the length and lights of `asked` can't open.
fn blocked_openings(rooms: [Room], asked: Lighting) -> List<Openings> {
  length = asked.period.last - asked.period.first + 1
  var blocked = List<Openings>()
  for room in rooms {
    days = rationed(room, asked.daily_units(), min(length, room.days)) else continue

    // These openings put more than that many of the show's days in one of the room's windows.
    next = Openings { first: room.first + days + 1 - length, last: room.last - days }

    // Neighboring rooms block much the same days, and there may be millions of them.
    if edit blocked.last() is some(run) and next.first <= run.last and run.first <= next.last {
      run = Openings { first: min(run.first, next.first), last: max(run.last, next.last) }
    } else {
      blocked.push(next)
    }
  }

  blocked
}

// Returns the first day, from day `from` on, that isn't blocked.
fn first_unblocked(blocked: [Openings], from: Int) -> Int {
  var day = from
  for run in blocked.sorted_by(each => each.first) {
    if run.first > day { break }
    day = max(day, run.last + 1)
  }

  day
}

// Moves `asked` to open on day `first`, or returns none if it wouldn't then be on the calendar.
fn opening_on(first: Int, asked: Lighting) -> Lighting? {
  last = first + asked.period.last - asked.period.first
  Lighting {
    ..asked,
    period: Period { first: try DayNumber.of(first), last: try DayNumber.of(last) },
  }
}
