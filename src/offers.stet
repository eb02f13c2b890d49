// Finds the least change of each kind that makes a display or loan fit every one of some objects.
//
// src/README.md shows where this comes in the search.
import time { DayNumber }
import ./budget { Budget }
import ./light { AnyHours, AnyLux, DailyHours, Lighting, Lux, Period }
import ./rooms { Room, all_allow, rooms_beside }

// Each offer changes one thing in what was asked for. It's none if no such change would fit.
pub data Offers { shorter: Lighting?, dimmer: Lighting?, fewer_hours: Lighting?, later: Lighting? }

pub type Remedy = shorter | dimmer | fewer_hours | later

// Whether `other` is `asked` with just this one thing changed.
pub spec fn Remedy.changes(self, asked: Lighting, other: Lighting) -> Bool {
  wanted = asked.period
  offered = other.period
  match self {
    :shorter => offered.first == wanted.first
      and offered.last < wanted.last
      and other.lux == asked.lux
      and other.hours == asked.hours
    :dimmer =>
      offered == wanted and 0 < other.lux.units < asked.lux.units and other.hours == asked.hours
    :fewer_hours =>
      offered == wanted and other.lux == asked.lux and 0 < other.hours.units < asked.hours.units
    :later => offered.first > wanted.first
      and offered.last - offered.first == wanted.last - wanted.first
      and other.lux == asked.lux
      and other.hours == asked.hours
  }
}

pub spec fn Remedy.prefers(self, one: Lighting, other: Lighting) -> Bool {
  match self {
    :shorter => one.period.last > other.period.last
    :dimmer => one.lux.units > other.lux.units
    :fewer_hours => one.hours.units > other.hours.units
    :later => one.period.first < other.period.first
  }
}

pub spec fn fits_all(budgets: [Budget], lighting: Lighting) -> Bool {
  every budget in budgets { budget.has_room_for(lighting) }
}

// Whether `offer` is the best change of this kind that fits, or is none because no such change
// does.
pub spec fn Remedy.is_best(self, offer: Lighting?, budgets: [Budget], asked: Lighting) -> Bool {
  (if offer is some(best) { @changes(asked, best) and fits_all(budgets, best) } else { true })
    and every other: Lighting {
      if @changes(asked, other) and fits_all(budgets, other) {
        offer is some(best) and not @prefers(other, best)
      }
    }
}

pub spec fn Offers.are_best(self, budgets: [Budget], asked: Lighting) -> Bool {
  Remedy.shorter.is_best(@shorter, budgets, asked)
    and Remedy.dimmer.is_best(@dimmer, budgets, asked)
    and Remedy.fewer_hours.is_best(@fewer_hours, budgets, asked)
    and Remedy.later.is_best(@later, budgets, asked)
}

pub fn offers_for(budgets: [Budget], asked: Lighting) -> Offers {
  claim result.are_best(budgets, asked)

  period = asked.period
  var last = period.last - 1, lux = asked.lux.units - 1, hours = asked.hours.units - 1
  var blocked = List<Openings>()
  for at, budget in budgets {
    invariant last < period.last and lux < asked.lux.units and hours < asked.hours.units
    invariant every other: Lighting {
      if Remedy.shorter.changes(asked, other) {
        fits_all(budgets[..at], other) == (other.period.last <= last)
      }
    }

    invariant every other: Lighting {
      if Remedy.dimmer.changes(asked, other) {
        fits_all(budgets[..at], other) == (other.lux.units <= lux)
      }
    }

    invariant every other: Lighting {
      if Remedy.fewer_hours.changes(asked, other) {
        fits_all(budgets[..at], other) == (other.hours.units <= hours)
      }
    }

    invariant every other: Lighting {
      if Remedy.later.changes(asked, other) {
        fits_all(budgets[..at], other) != has_day(blocked, other.period.first)
      }
    }

    rooms = rooms_beside(budget.lightings(), budget.allowance, asked)
    proof factors_commute(rooms)
    last = min(last, latest_closing(rooms, asked))
    lux = largest_factor(rooms, period, asked.hours.units, lux)
    hours = largest_factor(rooms, period, asked.lux.units, hours)
    blocked += blocked_openings(rooms, asked)
  }

  Offers {
    shorter: if last >= period.first {
      Lighting { ..asked, period: Period { first: period.first, last } }
    } else {
      none
    },
    dimmer: if lux > 0 { Lighting { ..asked, lux: Lux(AnyLux.units(lux)) } } else { none },
    fewer_hours: if hours > 0 {
      Lighting { ..asked, hours: DailyHours(AnyHours.units(hours)) }
    } else {
      none
    },
    later: opening_on(first_unblocked(blocked, period.first + 1), asked),
  }
}

// Returns how many times `each` fits in the room, which is 0 if the room is already over. Returns
// none if it fits all `wanted` times.
fn rationed(room: Room, each: i128, wanted: Int) -> Int? {
  require each >= 0
  claim if result is some(most) { 0 <= most < wanted }
  claim every times in 1..wanted + 1 {
    (times * each <= room.units) == (times <= (result else wanted))
  }

  if wanted <= 0 or i128(wanted) * each <= room.units { return none }
  if room.units < 0 { 0 } else { Int(room.units / each) }
}

// Returns the latest of its days on which `asked` could close, or else a day before them all.
fn latest_closing(rooms: [Room], asked: Lighting) -> Int {
  claim every other: Lighting {
    if Remedy.shorter.changes(asked, other) {
      all_allow(rooms, other) == (other.period.last <= result)
    }
  }

  var last: Int = asked.period.last
  for at, room in rooms {
    invariant every other: Lighting {
      if Remedy.shorter.changes(asked, other) {
        all_allow(rooms[..at], other) == (other.period.last <= last)
      }
    }

    days = rationed(room, asked.daily_units(), room.days_of(asked.period)) else continue
    last = min(last, max(asked.period.first, room.first) + days - 1)
  }

  last
}

spec fn all_take(rooms: [Room], period: Period, given: Int, amount: Int) -> Bool {
  every room in rooms {
    room.days_of(period) == 0 or amount * (room.days_of(period) * given) <= room.units
  }
}

proof fn factors_commute(rooms: [Room]) {
  claim every other: Lighting {
    all_allow(rooms, other) == all_take(rooms, other.period, other.hours.units, other.lux.units)
      and all_allow(rooms, other)
        == all_take(rooms, other.period, other.lux.units, other.hours.units)
  }
}

// A day's light is lux times hours. Given the one, this returns the most of the other that fits, up
// to `ceiling`, or 0 if none does. They're all in hundredths.
fn largest_factor(rooms: [Room], period: Period, given: Int, ceiling: Int) -> Int {
  require given >= 0
  claim result <= ceiling
  claim every amount in 1..ceiling + 1 {
    all_take(rooms, period, given, amount) == (amount <= result)
  }

  var most = ceiling
  for room in rooms {
    days = room.days_of(period)
    if days > 0 {
      most = rationed(room, i128(days) * i128(given), most) else most
    }
  }

  most
}

// Consecutive days on which a show might open. They may run off the calendar.
data Openings { first: Int, last: Int }

spec fn has_day(runs: [Openings], day: Int) -> Bool {
  any run in runs { run.first <= day <= run.last }
}

// Returns the days on which a show with the length and lights of `asked` can't open.
fn blocked_openings(rooms: [Room], asked: Lighting) -> List<Openings> {
  claim every other: Lighting {
    if Remedy.later.changes(asked, other) {
      all_allow(rooms, other) != has_day(result, other.period.first)
    }
  }

  length = asked.period.last - asked.period.first + 1
  var blocked = List<Openings>()
  for at, room in rooms {
    invariant every other: Lighting {
      if Remedy.later.changes(asked, other) {
        all_allow(rooms[..at], other) != has_day(blocked, other.period.first)
      }
    }

    days = rationed(room, asked.daily_units(), min(length, room.days)) else continue

    // These openings put more than that many of the show's days in one of the room's windows.
    next = Openings { first: room.first + days + 1 - length, last: room.last - days }
    prove every other: Lighting {
      if Remedy.later.changes(asked, other) {
        room.allows(other) != (next.first <= other.period.first <= next.last)
      }
    }

    add_run(edit blocked, next)
  }

  blocked
}

// Neighboring rooms block much the same days, so a run that overlaps the last one is merged into
// it, which leaves fewer to sort.
fn add_run(edit runs: List<Openings>, next: Openings) {
  claim every day: Int {
    has_day(runs, day) == (has_day(old runs, day) or next.first <= day <= next.last)
  }

  if edit runs.last() is some(run) and next.first <= run.last and run.first <= next.last {
    run = Openings { first: min(run.first, next.first), last: max(run.last, next.last) }
  } else {
    runs.push(next)
  }
}

// Returns the first day, from day `from` on, that isn't blocked.
fn first_unblocked(blocked: [Openings], from: Int) -> Int {
  claim result >= from and not has_day(blocked, result)
  claim every day in from..result { has_day(blocked, day) }

  runs = blocked.sorted_by(run => run.first)
  var day = from
  for at, run in runs {
    invariant day >= from and every i in 0..at { runs[i].last < day }

    if run.first > day { break }
    day = max(day, run.last + 1)
  }

  day
}

// Moves `asked` to open on day `first`, or returns none if it wouldn't then be on the calendar.
fn opening_on(first: Int, asked: Lighting) -> Lighting? {
  last = first + asked.period.last - asked.period.first
  Lighting {
    ..asked,
    period: Period { first: try DayNumber.of(first), last: try DayNumber.of(last) },
  }
}
