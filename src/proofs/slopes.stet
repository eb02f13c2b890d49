// Why a window's light changes evenly from one bend to the next, and what one lighting adds to it.
part of slopes

proof fn gain_between(all: [Bend], at: Int, start: Int) {
  require 0 <= at <= all.size
  require every i in 0..at { all[i].start <= start },
    every i in at..all.size { start < all[i].start }
  claim gain_at(all, start) == all[..at].sum(bend => bend.units)
}

pub proof fn window_slides(lightings: [Lighting], start: Int, days: Int) {
  require days >= 1
  claim light_in(lightings, start, days)
    == light_in(lightings, start - 1, days)
      + light_on(lightings, start + days - 1)
      - light_on(lightings, start - 1)
}

proof fn slides_evenly(lightings: [Lighting], from: Int, to: Int, days: Int, gain: Int) {
  decreases to - from
  require days >= 1 and from <= to
  require every start in from..to {
    light_on(lightings, start + days) - light_on(lightings, start) == gain
  }

  claim every start in from..to + 1 {
    light_in(lightings, start, days) == light_in(lightings, from, days) + (start - from) * gain
  }

  if to > from {
    // The last window has one day's gain more than the one before.
    window_slides(lightings, to, days)
    slides_evenly(lightings, from, to - 1, days, gain)
  }
}

pub proof fn adds_its_days(lightings: [Lighting], added: Lighting, start: Start, days: Size) {
  claim light_in(lightings + [added], start, days)
    == light_in(lightings, start, days)
      + days_inside(added.period, start, days) * (added.lux.units * added.hours.units)

  if days > 0 {
    adds_its_days(lightings, added, start, days - 1)
    spec day = start + days - 1
    prove light_on(lightings + [added], day) == light_on(lightings, day) + light_from(added, day)
  }
}
