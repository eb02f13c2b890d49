// Why the few rooms that stand for a slope decide a try just as all of its windows would.
part of rooms

spec fn left_at(slope: Slope, allowance: Allowance, start: Int) -> Int {
  allowance.lux_hours.units - slope.units - (start - slope.first) * slope.gain
}

// Whether the slope's window that begins on day `start` can take `added`, or isn't touched by it.
spec fn has_room_at(slope: Slope, allowance: Allowance, added: Lighting, start: Start) -> Bool {
  lit = days_inside(added.period, start, allowance.window_days)
  lit == 0 or lit * (added.lux.units * added.hours.units) <= left_at(slope, allowance, start)
}

spec fn has_room(slope: Slope, allowance: Allowance, added: Lighting) -> Bool {
  every start in slope.first..slope.last + 1 { has_room_at(slope, allowance, added, start) }
}

// Whether the room is the slope's windows from `first` through `last`, held to the roomier end.
spec fn Room.spans(self, slope: Slope, allowance: Allowance, first: Int, last: Int) -> Bool {
  @days == allowance.window_days
    and @first == first
    and @last == last + @days - 1
    and @units == max(left_at(slope, allowance, first), left_at(slope, allowance, last))
}

// The whole slope's room refuses nothing that fits, and is all that a level slope needs.
proof fn whole_is_fair(whole: Room, slope: Slope, allowance: Allowance, added: Lighting) {
  spec is_level = left_at(slope, allowance, slope.first) == left_at(slope, allowance, slope.last)

  require whole.spans(slope, allowance, slope.first, slope.last)

  claim if has_room(slope, allowance, added) { whole.allows(added) }
  claim if is_level and whole.allows(added) { has_room(slope, allowance, added) }

  // This is the slope's window that has the most of the period's days.
  spec fullest = min(max(added.period.first, slope.first), slope.last)
  prove days_inside(added.period, fullest, whole.days) == whole.days_of(added.period)
  prove left_at(slope, allowance, fullest) <= whole.units
}

// Where a slope's ends stand alike, its whole room and its tighter end's are all that it needs.
proof fn two_rooms_decide(
  head: Room,
  tail: Room,
  whole: Room,
  slope: Slope,
  allowance: Allowance,
  asked: Lighting,
  other: Lighting,
) {
  spec tightest = if head.units < tail.units { head } else { tail }

  require head.spans(slope, allowance, slope.first, slope.first)
  require tail.spans(slope, allowance, slope.last, slope.last)
  require whole.spans(slope, allowance, slope.first, slope.last)
  require head.last >= asked.period.first and head.standing(asked) == tail.standing(asked)
  require is_variation(other, asked)

  claim (whole.allows(other) and tightest.allows(other)) == has_room(slope, allowance, other)

  whole_is_fair(whole, slope, allowance, other)
  if whole.allows(other) and tightest.allows(other) {
    alike_ends_take(head, tail, whole, asked, other)
    ends_decide(head, tail, slope, allowance, other)
  }
}

// More days than lie between any window and any show.
const ages = 10_000_000

// The most days of the lighting that the room can take, which is negative if it's over already.
// Reasoning in days keeps products out of the proofs below.
spec fn Room.ration(self, added: Lighting) -> Int {
  opaque

  claim (result < 0) == (@units < 0)
  claim every lit in -ages..ages {
    (lit * (added.lux.units * added.hours.units) <= @units) == (lit <= result)
  }

  each = added.lux.units * added.hours.units
  if each > 0 { @units.floor_div(each) } else if @units < 0 { -ages - 1 } else { ages }
}

// Whether a room with that ration can take the period's days, or isn't touched by them.
spec fn Room.takes(self, period: Period, ration: Int) -> Bool {
  @days_of(period) == 0 or @days_of(period) <= ration
}

// A window's share of a period is the least of three numbers, each of which changes evenly along a
// slope. This says that the same one of them fits at both ends, or that no window is touched.
spec fn ends_take(head: Room, tail: Room, added: Lighting) -> Bool {
  Period { first, last } = added.period
  at_head = head.ration(added)
  at_tail = tail.ration(added)
  last < head.first
    or tail.last < first
    or (head.last - first + 1 <= at_head and tail.last - first + 1 <= at_tail)
    or (last - head.first + 1 <= at_head and last - tail.first + 1 <= at_tail)
    or min(last - first + 1, head.days) <= min(at_head, at_tail)
}

proof fn alike_ends_take(head: Room, tail: Room, whole: Room, asked: Lighting, other: Lighting) {
  require head.days == whole.days
    and head.first == whole.first
    and head.last == head.first + head.days - 1
  require tail.days == whole.days
    and tail.last == whole.last
    and tail.last == tail.first + tail.days - 1
  require whole.units == max(head.units, tail.units)
  require head.last >= asked.period.first and head.standing(asked) == tail.standing(asked)
  require is_variation(other, asked)
    and head.allows(other)
    and tail.allows(other)
    and whole.allows(other)
  claim ends_take(head, tail, other)

  spec at_head = head.ration(other)
  spec at_tail = tail.ration(other)
  spec was = asked.period
  spec most = min(was.last - was.first + 1, head.days)
  prove head.takes(other.period, at_head)
  prove tail.takes(other.period, at_tail)

  // Where both ends are short of room, this is what rules out a later show that lies between them.
  prove whole.takes(other.period, max(at_head, at_tail))
  prove (at_head < 0) == (at_tail < 0)
  if other.period != was {
    prove (head.days_of(was) <= at_head) == head.standing(asked).takes_show
    prove (tail.days_of(was) <= at_tail) == tail.standing(asked).takes_show
    prove (most <= at_head) == head.standing(asked).takes_any
    prove (most <= at_tail) == tail.standing(asked).takes_any
  }
}

// If the ends of a slope take the lighting in the same way, so does every window between them.
proof fn ends_decide(head: Room, tail: Room, slope: Slope, allowance: Allowance, added: Lighting) {
  require head.spans(slope, allowance, slope.first, slope.first)
  require tail.spans(slope, allowance, slope.last, slope.last)
  require ends_take(head, tail, added)
  claim has_room(slope, allowance, added)

  Period { first, last } = added.period
  prove every start in slope.first..slope.last + 1 {
    has_room_at(slope, allowance, added, start)
  } by {
    fits_between(head, tail, slope, allowance, added, start, head.days - first, 1)
    fits_between(head, tail, slope, allowance, added, start, last + 1, -1)
    fits_between(head, tail, slope, allowance, added, start, min(last - first + 1, head.days), 0)
  }
}

// If `base + step * start` days of light fit at both ends of a slope, they fit between them.
proof fn fits_between(
  head: Room,
  tail: Room,
  slope: Slope,
  allowance: Allowance,
  added: Lighting,
  start: Start,
  base: Int,
  step: Int,
) {
  spec at_head = base + step * head.first
  spec at_tail = base + step * tail.first
  spec each = added.lux.units * added.hours.units

  require head.spans(slope, allowance, slope.first, slope.first)
  require tail.spans(slope, allowance, slope.last, slope.last)
  require slope.first <= start <= slope.last
  require -ages <= base + step * head.first < ages and -ages <= base + step * tail.first < ages

  claim if at_head <= head.ration(added)
      and at_tail <= tail.ration(added)
      and days_inside(added.period, start, head.days) <= base + step * start {
    has_room_at(slope, allowance, added, start)
  }

  if at_head <= head.ration(added) and at_tail <= tail.ration(added) {
    prove at_head * each <= head.units
    prove at_tail * each <= tail.units
    prove (base + step * start) * each <= left_at(slope, allowance, start)
  }
}

proof fn slopes_decide(
  all: [Slope],
  lightings: [Lighting],
  allowance: Allowance,
  onward: Period,
  added: Lighting,
) {
  require run_between(all, onward.first - allowance.window_days + 1, onward.last + 1)
  require every slope in all { slope.is_exact(lightings, allowance.window_days) }
  require onward.first <= added.period.first and added.period.last <= onward.last
  claim fits(lightings + [added], added.period, allowance)
    == every slope in all { has_room(slope, allowance, added) }

  spec days = allowance.window_days
  prove every slope in all {
    every start in slope.first..slope.last + 1 {
      has_room_at(slope, allowance, added, start)
        == (not touches(added.period, start, days)
          or light_in(lightings + [added], start, days) <= allowance.lux_hours.units)
    }
  } by {
    adds_its_days(lightings, added, start, days)
  }

  prove every start in onward.first - days + 1..onward.last + 1 {
    any slope in all { slope.first <= start <= slope.last }
  }
}
