// Uses the library from outside, so it sees only what another project would.
import time { Date }
import lightbudget {
  Allowance, Budget, Collection, CollectionMistake, Entry, ExhibitionRefusal, Lighting, Mistake,
  Offers, Period, Refusal, Risk,
}

const today = Date { year: 2027, month: 1, day: 6 }
const yearly = Allowance { lux_hours: 15_000, window_days: 365 }

fn loan_until(last: Date) -> Entry {
  first = Date { year: 2027, month: 3, day: 1 }
  period = Period.between(first, last) else panic("those dates are in order")
  Entry { label: "lyon", kind: :loan, lighting: Lighting { period, lux: 50, hours: 8 } }
}

test "another project can book through a Collection, and read a refusal" {
  var museum = Collection.new(today), reason = ""
  museum.add_object("quilt", yearly)
  long_loan = loan_until(Date { year: 2027, month: 4, day: 30 })
  museum.reserve("quilt", long_loan) catch Refusal(refusal) {
    reason = "{refusal.worst.window.period()} is {refusal.worst.excess} lux-hours over"
  }

  expect reason == "2026-05-01 to 2027-04-30 is 9,400 lux-hours over"
  expect museum.budget("quilt").overrun_with(long_loan.lighting) is not none
  expect museum.cancel("drawing", "lyon") fails CollectionMistake.unknown_object
}

test "another project can keep a lone Budget" {
  var budget = Budget.new(yearly)
  loan = loan_until(Date { year: 2027, month: 3, day: 31 })
  budget.reserve(loan, today)
  expect budget.entries == [loan]
  expect budget.cancel("lyon", today) == loan.lighting.period
  expect budget.record(loan, today) fails Mistake.not_over_yet
}

test "another project can correct the past, change an allowance and ask what's at risk" {
  var museum = Collection.new(today)
  museum.add_object("quilt", yearly)
  loan = loan_until(Date { year: 2027, month: 3, day: 10 })
  museum.reserve("quilt", loan)

  eve = Date { year: 2026, month: 12, day: 31 }
  period = Period.between(eve, eve) else panic("those dates are in order")
  gala = Entry { label: "gala", kind: :display, lighting: Lighting { period, lux: 150, hours: 8 } }
  expect museum.record("quilt", gala) is none
  expect museum.correct("quilt", "gala", Lighting { ..gala.lighting, lux: 1500 }) is not none
  risks: List<Risk> = museum.at_risk("quilt")
  expect risks.map(risk => (risk.entry, "{risk.worst.excess}")) == [(loan, "1,000")]

  museum.change_allowance("quilt", Allowance { ..yearly, lux_hours: 16_000 })
  expect museum.at_risk("quilt").is_empty()
}

test "another project can ask about an exhibition, and book what it's offered" {
  var museum = Collection.new(today)
  objects: List<Text> = ["quilt", "lace"]
  for object in objects { museum.add_object(object, yearly) }
  loan = loan_until(Date { year: 2027, month: 4, day: 30 })
  expect museum.reserve_together(objects, loan) fails ExhibitionRefusal { .. }

  advice = museum.ask(objects, loan)
  expect advice.judgments.all(judgment => judgment.fit is :over(_))
  expect museum.budget("lace").ask(loan, today).offers == advice.offers
  offers: Offers = advice.offers else panic("the loan is too long")
  shorter = offers.shorter else panic("a shorter loan fits")
  expect "{shorter.period}" == "2027-03-01 to 2027-04-06"
  museum.reserve_together(objects, Entry { ..loan, lighting: shorter })
}

test "another project can change a reservation to what it's offered" {
  var museum = Collection.new(today)
  museum.add_object("quilt", yearly)
  museum.reserve("quilt", loan_until(Date { year: 2027, month: 3, day: 10 }))
  longer = loan_until(Date { year: 2027, month: 4, day: 30 })
  expect museum.change("quilt", "lyon", longer.lighting) fails Refusal { .. }

  offer = museum.ask(["quilt"], longer).offers?.shorter else panic("a shorter loan fits")
  var lone = copy museum.budget("quilt")
  lone.change("lyon", offer, today)
  museum.change("quilt", "lyon", offer)
  expect lone.entries == [Entry { ..longer, lighting: offer }]
  expect museum.budget("quilt").entries == lone.entries
}

fn call_off(edit budget: Budget, label: Str) {
  claim budget.remembers(old budget, today.day_number())
  claim budget.keeps_past(old budget, today.day_number())
  claim budget.keeps_past_lights(old budget, budget.first_unlit)

  _ = budget.cancel(label, today)
}

test "another project's claims still compile with the former names for past light" {
  var budget = Budget.new(yearly)
  budget.reserve(loan_until(Date { year: 2027, month: 3, day: 31 }), today)
  call_off(edit budget, "lyon")
  expect budget.entries.is_empty()
}
