// Compares the offers with a search that tries every candidate, from the best to the worst.
import time { Date }
import ./budget { Entry }
import ./light { Allowance, LuxHours }
import ./samples { Era, Few, Show, date, lit }

data Object { shows: List<Show>, limit: u8, extra_days: Few }

// The allowance comes last, so that some windows may be over it.
fn Object.budget(self, era: Era) -> Budget {
  today = Date.from_day_number(era.first)
  var budget = Budget.new(Allowance { lux_hours: 1_000_000, window_days: 1 })
  for at, show in @shows {
    budget.reserve(Entry { label: "{at}", kind: :loan, lighting: show.lighting(era) }, today)
  }

  allowance = Allowance { lux_hours: LuxHours(@limit), window_days: @extra_days + 1 }
  budget.change_allowance(allowance, today)
  budget
}

fn first_fit(budgets: [Budget], count: Int, candidate: fn(Int) -> Lighting) -> Lighting? {
  for step in 1..count {
    lighting = candidate(step)
    if budgets.all(budget => budget.overrun_with(lighting) is none) { return lighting }
  }

  none
}

test "each offer is the first candidate that fits every object" (
  era: Era,
  objects: (Object, Object?, Object?),
  show: Show,
) {
  budgets = [some(objects.0), objects.1, objects.2].filter_map(object => object?.budget(era))
  asked = show.lighting(era)
  Period { first, last } = asked.period
  offers = offers_for(budgets, asked)
  expect offers.shorter == first_fit(budgets, last - first + 1, step => {
    Lighting { ..asked, period: Period { first, last: last - step } }
  })

  expect offers.dimmer == first_fit(budgets, asked.lux.units, step => {
    Lighting { ..asked, lux: Lux(AnyLux.units(asked.lux.units - step)) }
  })

  expect offers.fewer_hours == first_fit(budgets, asked.hours.units, step => {
    Lighting { ..asked, hours: DailyHours(AnyHours.units(asked.hours.units - step)) }
  })

  // After 100 days, every window is dark, so one opening is as good as the next.
  expect offers.later == first_fit(budgets, min(100, light.last_calendar_day - last + 1), step => {
    Lighting { ..asked, period: Period { first: first + step, last: last + step } }
  })
}

test "a later show may end on the calendar's last day, but not after it" {
  var budget = Budget.new(Allowance { lux_hours: 400, window_days: 1 })
  hall = Entry { label: "hall", kind: :display, lighting: lit("2027-01-06", "9999-12-29", 50, 8) }
  budget.reserve(hall, date("2027-01-06"))
  expect offers_for([budget], lit("2028-06-01", "2028-06-02", 50, 8)).later
    == lit("9999-12-30", "9999-12-31", 50, 8)
  expect offers_for([budget], lit("2028-06-01", "2028-06-03", 50, 8)).later is none
}

test "an absurd show gets exact offers, and doesn't overflow" {
  budget = Budget.new(Allowance { lux_hours: 876_000_000_000_000, window_days: 365 })
  sun = lit("2027-01-01", "9999-12-31", 90_000_000_000_000_000, 24)
  offers = offers_for([budget], sun)
  expect offers.dimmer == Lighting { ..sun, lux: 100_000_000_000 }
  expect offers.shorter is none and offers.fewer_hours is none and offers.later is none
}
