// Uses the library from outside, so it sees only what another project would.
import time { Date }
import lightbudget {
  Allowance, Budget, Collection, CollectionMistake, Entry, Lighting, Mistake, Period, Refusal,
}

const today = Date { year: 2027, month: 1, day: 6 }
const yearly = Allowance { lux_hours: 15_000, window_days: 365 }

fn loan_until(last: Date) -> Entry {
  first = Date { year: 2027, month: 3, day: 1 }
  period = Period.between(first, last) else panic("those dates are in order")
  Entry { label: "lyon", kind: :loan, lighting: Lighting { period, lux: 50, hours: 8 } }
}

test "another project can book through a Collection, and read a refusal" {
  var museum = Collection.new(today), reason = ""
  museum.add_object("quilt", yearly)
  long_loan = loan_until(Date { year: 2027, month: 4, day: 30 })
  museum.reserve("quilt", long_loan) catch Refusal(refusal) {
    reason = "{refusal.worst.window.period()} is {refusal.worst.excess} lux-hours over"
  }

  expect reason == "2026-05-01 to 2027-04-30 is 9,400 lux-hours over"
  expect museum.budget("quilt").overrun_with(long_loan.lighting) is not none
  expect museum.cancel("drawing", "lyon") fails CollectionMistake.unknown_object
}

test "another project can keep a lone Budget" {
  var budget = Budget.new(yearly)
  loan = loan_until(Date { year: 2027, month: 3, day: 31 })
  budget.reserve(loan, today)
  expect budget.entries == [loan]
  expect budget.cancel("lyon", today) == loan.lighting.period
  expect budget.record(loan, today) fails Mistake.not_over_yet
}
