// Facts about a window's light that hold however it was found.
part of windows

// The harm: staff add up the light between the dates that they were given, and get another total.
pub proof fn dates_hold_the_light(window: Window, lightings: [Lighting]) {
  spec dates = window.period()
  claim light_in(lightings, dates.first, dates.last - dates.first + 1)
    == light_in(lightings, window.start, window.days)

  // The days that are cut off the window are dark.
  prove every day: Int {
    light.first_calendar_day <= day <= light.last_calendar_day or light_on(lightings, day) == 0
  }

  spec after = window.start + window.days
  prove light_in(lightings, window.start, dates.first - window.start) == 0

  // The same goes for the far end.
  prove light_in(lightings, dates.last + 1, after - dates.last - 1) == 0
}

// Once every lighting has begun, no later window has more light.
pub proof fn only_fades(lightings: [Lighting], from: Int, days: Int) {
  require days >= 1
  claim if every lighting in lightings { lighting.period.first <= from } {
    every start: Int {
      if start >= from {
        light_in(lightings, start, days) <= light_in(lightings, from, days)
      }
    }
  }
}
