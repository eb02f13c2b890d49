import ./light { Lux, LuxHours, WindowDays }
import ./samples { Few, Show, date, lit }

const new_year = Date { year: 2027, month: 1, day: 1 }

fn budget_of(lux_hours: LuxHours, window_days: WindowDays) -> Budget {
  Budget.new(Allowance { lux_hours, window_days })
}

fn summary(worst: Overrun) -> Text { "{worst.window.period()} over by {worst.excess}" }

// Reserves a display, and says how that went.
fn Budget.book(edit self, label: Str, lighting: Lighting, today: Date = new_year) -> Text {
  @reserve(Entry { label, kind: :display, lighting }, today) catch e {
    return match e {
      Refusal(refusal) => summary(refusal.worst)
      Mistake(mistake) => mistake.name
    }
  }

  "reserved"
}

test "landing exactly on the limit is fine, and the least bit more is refused" {
  var budget = budget_of(12_000, 365)
  expect budget.book("spring", lit("2027-04-01", "2027-04-30", 50, 8)) == "reserved"
  expect budget.book("glimpse", lit("2027-05-01", "2027-05-01", 0.01, 0.01))
    == "2026-05-02 to 2027-05-01 over by 0.0001"
}

test "a window that reaches forward into a promised loan refuses a booking, and the loan stays" {
  var budget = budget_of(15_000, 365)
  loan = Entry { label: "lyon", kind: :loan, lighting: lit("2027-11-01", "2027-11-30", 50, 8) }
  budget.reserve(loan, new_year)
  expect budget.book("spring", lit("2027-03-01", "2027-03-10", 50, 8))
    == "2026-12-01 to 2027-11-30 over by 1,000"
  expect budget.entries == [loan]

  // Either a shorter show or dimmer lights will do.
  expect budget.overrun_with(lit("2027-03-01", "2027-03-07", 50, 8)) is none
  expect budget.book("spring", lit("2027-03-01", "2027-03-10", 37.5, 8)) == "reserved"
}

test "the allowance comes back a day at a time, and not with the new year" {
  var budget = budget_of(12_000, 365)
  expect budget.book("first", lit("2029-12-01", "2029-12-30", 50, 8)) == "reserved"
  expect budget.book("second", lit("2030-11-30", "2030-12-29", 50, 8))
    == "2029-12-01 to 2030-11-30 over by 400"
  expect budget.book("second", lit("2030-12-01", "2030-12-30", 50, 8)) == "reserved"
}

test "a display that's longer than the window is judged a window at a time" {
  var budget = budget_of(2800, 7)
  expect budget.book("permanent", lit("2027-01-01", "2036-12-31", 50, 8)) == "reserved"
}

test "an absurd booking is refused, and doesn't overflow" {
  var budget = budget_of(0, 365)
  expect budget.book("sun", lit("2027-01-01", "2027-12-31", 90_000_000_000_000_000, 24))
    == "2027-01-01 to 2027-12-31 over by 788,400,000,000,000,000,000"
}

test "a reservation needs a new label, and can begin today but no earlier" {
  var budget = budget_of(12_000, 365)
  expect budget.book("winter", lit("2026-12-31", "2027-01-02", 50, 8)) == "starts_in_past"
  expect budget.book("winter", lit("2027-01-01", "2027-01-02", 50, 8)) == "reserved"
  expect budget.book("winter", lit("2027-02-01", "2027-02-02", 50, 8)) == "label_taken"
}

fn past(label: Str, lighting: Lighting) -> Entry { Entry { label, kind: :display, lighting } }

test "a past display counts against a booking for its days inside the window" {
  var budget = budget_of(4000, 30)
  expect budget.record(past("autumn", lit("2026-11-15", "2026-12-10", 10, 10)), new_year) is none

  // The worst window has 6 of autumn's days, for 600 lux-hours, and all of winter's 3,600.
  expect budget.book("winter", lit("2027-01-01", "2027-01-03", 150, 8))
    == "2026-12-05 to 2027-01-03 over by 200"
}

test "a past display that's over the allowance is recorded, and blocks only its own windows" {
  var budget = budget_of(1000, 30)
  overrun = budget.record(past("sunny", lit("2026-12-31", "2026-12-31", 500, 8)), new_year)
  expect overrun.map(summary) == "2026-12-02 to 2026-12-31 over by 3,000"
  expect budget.book("dark", lit("2027-01-29", "2027-01-29", 0, 0))
    == "2026-12-31 to 2027-01-29 over by 3,000"
  expect budget.book("later", lit("2027-01-30", "2027-01-30", 50, 8)) == "reserved"
}

test "a late record that puts a reservation over says so, and keeps the reservation" {
  var budget = budget_of(1000, 30)
  expect budget.book("winter", lit("2027-01-05", "2027-01-06", 50, 8)) == "reserved"
  overrun = budget.record(past("forgotten", lit("2026-12-20", "2026-12-20", 50, 8)), new_year)
  expect overrun.map(summary) == "2026-12-08 to 2027-01-06 over by 200"
  expect budget.entries.map(entry => entry.label) == ["winter", "forgotten"]
}

test "a record needs a new label, and has to end before today" {
  var budget = budget_of(12_000, 365)
  expect budget.record(
    past("a", lit("2026-12-30", "2027-01-01", 50, 8)),
    new_year,
  ) fails :not_over_yet
  expect budget.record(past("a", lit("2026-12-30", "2026-12-31", 50, 8)), new_year) is none
  expect budget.record(
    past("a", lit("2026-11-01", "2026-11-02", 50, 8)),
    new_year,
  ) fails :label_taken
}

test "canceling frees a reservation's light and its label" {
  var budget = budget_of(12_000, 365)
  april = lit("2027-04-01", "2027-04-30", 50, 8)
  expect budget.book("spring", april) == "reserved"
  expect budget.cancel("spring", date("2027-04-01")) == april.period
  expect budget.entries.is_empty()
  may = lit("2027-05-01", "2027-05-30", 50, 8)
  expect budget.book("spring", may, date("2027-04-01")) == "reserved"
}

test "canceling a display that has begun keeps the days that were lit" {
  var budget = budget_of(12_000, 365)
  expect budget.book("spring", lit("2027-04-01", "2027-04-30", 50, 8)) == "reserved"
  expect "{budget.cancel("spring", date("2027-04-30"))}" == "2027-04-30 to 2027-04-30"
  expect budget.lightings() == [lit("2027-04-01", "2027-04-29", 50, 8)]
  expect budget.cancel("spring", date("2027-04-30")) fails :already_over
  expect budget.cancel("summer", date("2027-04-30")) fails :unknown_label
}

test "a record can't be canceled by backdating" {
  var budget = budget_of(30_000, 365)
  spring = past("spring", lit("2027-03-01", "2027-04-30", 50, 8))
  expect budget.record(spring, date("2028-01-01")) is none
  expect budget.cancel("spring", date("2027-03-01")) fails Mistake.today_goes_back
  expect budget.entries == [spring]
}

test "a request that fails still tells the budget which days have been lit" {
  var budget = budget_of(12_000, 365)
  april = lit("2027-04-01", "2027-04-30", 50, 8)
  expect budget.book("spring", april) == "reserved"

  may_day = date("2027-05-01")
  june = Entry { label: "summer", kind: :loan, lighting: lit("2027-06-01", "2027-06-30", 50, 8) }
  match each("cancel", "reserve", "record") {
    "cancel" => expect budget.cancel("spring", may_day) fails :already_over
    "reserve" => expect budget.reserve(june, may_day) fails Refusal { .. }
    else => expect budget.record(june, may_day) fails :not_over_yet
  }

  expect budget.cancel("spring", date("2027-04-30")) fails Mistake.today_goes_back
  expect budget.lightings() == [april]
}

test "no request may have an earlier today than the one before it" {
  var budget = budget_of(12_000, 365)
  autumn = past("autumn", lit("2026-10-01", "2026-10-02", 50, 8))
  expect budget.record(autumn, date("2027-01-02")) is none
  expect budget.book("spring", lit("2027-04-01", "2027-04-02", 50, 8)) == "today_goes_back"
  expect budget.record(Entry { ..autumn, label: "again" }, new_year) fails Mistake.today_goes_back
  expect budget.entries == [autumn]
}

test "a loan that was cut short is corrected in its place, and stays a loan" {
  var budget = budget_of(12_000, 365)
  loan = Entry { label: "lyon", kind: :loan, lighting: lit("2027-04-01", "2027-04-30", 50, 8) }
  budget.reserve(loan, new_year)
  expect budget.book("later", lit("2029-01-01", "2029-01-02", 50, 8)) == "reserved"
  later = budget.entries[1]

  closing = date("2027-04-11")
  dimmer = lit("2027-03-30", "2027-04-10", 40, 8)
  expect budget.correct("lyon", dimmer, closing) fails :has_days_left
  _ = budget.cancel("lyon", closing)
  expect budget.correct("lyon", dimmer, closing) is none
  expect budget.entries == [Entry { ..loan, lighting: dimmer }, later]
}

test "a correction can't be backdated, or name a display that isn't there" {
  var budget = budget_of(12_000, 365)
  autumn = past("autumn", lit("2026-10-01", "2026-10-02", 50, 8))
  expect budget.record(autumn, new_year) is none
  dark = Lighting { ..autumn.lighting, lux: 0 }
  expect budget.correct("autumn", dark, date("2026-12-31")) fails Mistake.today_goes_back
  expect budget.correct("Autumn", dark, new_year) fails :unknown_label
  expect budget.entries == [autumn]
}

test "on any day of any show, the advice is given, and following it counts all the light" (
  show: Show,
  days_shown: Few,
  extra_lux: Few,
) {
  booked = show.lighting(:middle)
  first = booked.period.first
  running = Lighting { ..booked, period: Period { first, last: booked.period.last + 1 } }
  shown = Period { first, last: min(first + days_shown, booked.period.last) }
  today = Date.from_day_number(shown.last + 1)
  var budget = Budget.new(Allowance { lux_hours: 1_000_000, window_days: 365 })
  budget.reserve(
    Entry { label: "lyon", kind: :loan, lighting: running },
    Date.from_day_number(first),
  )

  truth = Lighting { ..booked, period: shown, lux: Lux(booked.lux + Lux(extra_lux)) }
  var advice = ""
  _ = budget.correct("lyon", truth, today) catch mistake { advice = mistake.message }
  expect advice.contains("record the extra")

  // With no allowance, the excess is all the light that has fallen or is still promised.
  budget.change_allowance(Allowance { lux_hours: 0, window_days: 365 }, today)
  extra = Entry { label: "extra", kind: :loan, lighting: Lighting { ..truth, lux: Lux(extra_lux) } }
  counted = budget.record(extra, today)?.excess.units else 0
  expect counted
    == truth.daily_units() * i128(shown.last - first + 1)
      + booked.daily_units() * i128(running.period.last - shown.last)
}

fn Budget.warnings(self, today: Str) -> List<Text> {
  @at_risk(date(today)).map(risk => "{risk.entry.label}: {summary(risk.worst)}")
}

test "a running display is at risk only for its remaining days, and is listed by its first" {
  var budget = budget_of(12_000, 3)
  expect budget.book("second", lit("2027-01-02", "2027-01-09", 10, 1)) == "reserved"
  expect budget.book("first", lit("2027-01-01", "2027-01-09", 0, 0)) == "reserved"
  expect budget.book("gala", lit("2027-01-03", "2027-01-03", 100, 1)) == "reserved"
  budget.change_allowance(Allowance { lux_hours: 30, window_days: 3 }, date("2027-01-05"))

  window = "2027-01-03 to 2027-01-05 over by 100"
  expect budget.warnings("2027-01-05") == ["first: {window}", "second: {window}"]
  expect budget.warnings("2027-01-06").is_empty()

  // Asking about a later day didn't move the date, but an earlier one is a mistake.
  expect budget.warnings("2027-01-05").size == 2
  expect budget.warnings("2027-01-04") fails Mistake.today_goes_back
}

test "asking rejects an earlier date, and doesn't remember a later one" {
  var budget = budget_of(12_000, 365)
  expect budget.book("winter", lit("2027-01-01", "2027-01-02", 50, 8)) == "reserved"
  before = copy budget
  show = Entry { label: "summer", kind: :display, lighting: lit("2027-07-01", "2027-07-02", 50, 8) }
  expect budget.ask(show, date("2026-12-31")) fails Mistake.today_goes_back
  expect budget.ask(show, date("2027-07-02")) fails Mistake.starts_in_past
  expect budget.ask(show, date("2027-07-01")).judgment.fit is :spare(_)
  expect budget == before
}

test "a reservation can be rescued up to its last day, and its earlier days still count" {
  var budget = budget_of(12_000, 365)
  expect budget.book("winter", lit("2027-01-01", "2027-01-30", 50, 8)) == "reserved"
  show = Entry { label: "winter", kind: :loan, lighting: lit("2027-02-01", "2027-02-01", 25, 8) }
  judgment = budget.ask(show, date("2027-01-30")).judgment
  expect judgment.is_rescue and judgment.fit is :spare(spare) and "{spare}" == "200"
  expect budget.ask(show, date("2027-01-31")) fails Mistake.label_taken
}

// Changes a reservation, and says how that went.
fn Budget.rebook(edit self, label: Str, lighting: Lighting, today: Date = new_year) -> Text {
  before = copy @entries
  @change(label, lighting, today) catch e {
    expect @entries == before
    return match e {
      Refusal(refusal) => summary(refusal.worst)
      Mistake(mistake) => mistake.name
    }
  }

  "changed"
}

test "a change is judged without the light that it replaces, and may land on the limit" {
  var budget = budget_of(12_000, 365)
  expect budget.book("spring", lit("2027-04-01", "2027-04-30", 50, 8)) == "reserved"
  expect budget.rebook("spring", lit("2027-04-15", "2027-05-15", 50, 8))
    == "2026-05-16 to 2027-05-15 over by 400"

  // On its first day it hasn't begun, so its dates and lights can all change.
  may = lit("2027-05-01", "2027-05-15", 100, 8)
  expect budget.rebook("spring", may, date("2027-04-01")) == "changed"
  expect budget.lightings() == [may]
}

test "a change needs a reservation with days left, and moves no day into the past" {
  var budget = budget_of(12_000, 365)
  expect budget.book("spring", lit("2027-04-01", "2027-04-10", 50, 8)) == "reserved"
  today = date("2027-04-10")
  longer = lit("2027-04-01", "2027-04-11", 50, 8)
  expect budget.rebook("summer", longer, today) == "unknown_label"
  expect budget.rebook("spring", longer, date("2027-04-09")) == "today_goes_back"
  expect budget.rebook("spring", lit(each("2027-03-31", "2027-04-09"), "2027-04-11", 50, 8), today)
    == "alters_past"
  expect budget.rebook("spring", lit("2027-04-01", "2027-04-09", 50, 8), today) == "moved_into_past"
  expect budget.rebook("spring", longer, today) == "changed"
  expect budget.rebook("spring", lit("2027-04-01", "2027-04-20", 50, 8), date("2027-04-12"))
    == "no_days_left"
}

test "a change can't dim, brighten or drop the days that have been lit" {
  var budget = budget_of(20_000, 365)
  expect budget.book("spring", lit("2027-04-01", "2027-04-30", 50, 8)) == "reserved"
  wanted = each(
    lit("2027-04-01", "2027-04-30", 49.99, 8),
    lit("2027-04-01", "2027-04-30", 50, 8.01),
    lit("2027-04-02", "2027-04-30", 50, 8),
    lit("2027-06-01", "2027-06-30", 0, 0),
  )
  expect budget.rebook("spring", wanted, date("2027-04-02")) == "alters_past"
}

test "a show that has begun can move only its last day, even if it's dark" {
  var budget = budget_of(12_000, 365)
  expect budget.book("spring", lit("2027-04-01", "2027-04-30", 50, 8)) == "reserved"
  expect budget.book("dark", lit("2027-04-01", "2027-04-30", 0, 8)) == "reserved"
  expect budget.book("shut", lit("2027-04-01", "2027-04-30", 50, 0)) == "reserved"
  today = date("2027-04-10")
  expect budget.rebook("spring", lit("2027-04-01", "2027-04-10", 40, 10), today) == "alters_past"
  expect budget.rebook("dark", lit("2027-04-01", "2027-04-29", 1, 8), today) == "alters_past"
  expect budget.rebook("dark", lit("2027-04-01", "2027-04-29", 0, 7), today) == "alters_past"
  expect budget.rebook("dark", lit("2027-04-10", "2027-04-29", 50, 8), today) == "alters_past"
  expect budget.rebook("shut", lit("2027-04-01", "2027-04-29", 40, 0), today) == "alters_past"
  expect budget.rebook("spring", lit("2027-04-01", "2027-04-10", 50, 8), today) == "changed"
  expect budget.rebook("dark", lit("2027-04-01", "2027-05-29", 0, 8), today) == "changed"
}

test "a running show's change is judged only by the windows that it touches from today on" {
  var budget = budget_of(12_000, 3)
  expect budget.book("hall", lit("2027-01-01", "2027-01-09", 10, 1)) == "reserved"
  expect budget.book("gala", lit("2027-01-03", "2027-01-03", 100, 1)) == "reserved"
  budget.change_allowance(Allowance { lux_hours: 30, window_days: 3 }, new_year)
  longer = lit("2027-01-01", "2027-01-20", 10, 1)
  expect budget.rebook("hall", longer, date("2027-01-05")) == "2027-01-03 to 2027-01-05 over by 100"
  expect budget.rebook("hall", longer, date("2027-01-06")) == "changed"
  expect budget.warnings("2027-01-06").is_empty()
}
