// Judges the windows that touch a period against an allowance.
import ./light { Allowance, Exposure, Lighting, Period, light_in, touches }
import ./windows { Window, is_worst, worst_window }

// A window that's over the allowance, and by how much.
pub data Overrun { window: Window, excess: Exposure }

// Whether every window that touches `period` is within the allowance.
pub spec fn fits(lightings: [Lighting], period: Period, allowance: Allowance) -> Bool {
  every start: Int {
    if touches(period, start, allowance.window_days) {
      light_in(lightings, start, allowance.window_days) <= allowance.lux_hours.units
    }
  }
}

// Whether `overrun` is the worst window that touches `period`, with its exact excess.
pub spec fn is_worst_overrun(
  overrun: Overrun,
  lightings: [Lighting],
  period: Period,
  allowance: Allowance,
) -> Bool {
  is_worst(overrun.window, lightings, period, allowance.window_days)
    and overrun.excess.units == overrun.window.exposure.units - allowance.lux_hours.units
    and overrun.excess.units > 0
}

// Returns the worst window that touches `period`, or none if they're all within the allowance.
pub fn worst_overrun(lightings: [Lighting], period: Period, allowance: Allowance) -> Overrun? {
  claim (result is none) == fits(lightings, period, allowance)
  claim if result is some(overrun) { is_worst_overrun(overrun, lightings, period, allowance) }

  window = worst_window(lightings, period, allowance.window_days)
  excess = window.exposure.units - i128(allowance.lux_hours.units)
  if excess > 0 { Overrun { window, excess: Exposure { units: excess } } } else { none }
}
