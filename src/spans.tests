// Far last days and long windows give exact answers, and take no longer than near and short ones.
import tasks
import time { Date }
import server/scenarios { CommandResult }
import ./budget { Budget, Entry, Refusal }
import ./light { Allowance, Lighting, Lux, LuxHours, Period, WindowDays }
import ./examples/runs { expect_run }

test "a display with no end date, and an allowance for life" with scenarios {
  input = """
    today 2027-01-06
    object vase 584000 lux-hours per 365 days
    reserve vase display hall 2027-01-06 to 9999-12-31 200 lux 8 hours
    reserve vase display gala 9000-06-01 to 9000-06-01 50 lux 2 hours
    object lace 20000 lux-hours per 3652425 days
    record lace display old 1990-03-01 to 1990-03-30 50 lux 8 hours
    reserve lace loan far 2500-03-01 to 2500-03-21 50 lux 8 hours
    reserve lace loan far 2500-03-01 to 2500-03-20 50 lux 8 hours
    """
  stdout = """
    line 3: reserved vase display hall
    line 4: REFUSED vase display gala: 8999-06-02 to 9000-06-01 would have 584,100 lux-hours, 100 too many
    line 6: recorded lace display old
    line 7: REFUSED lace loan far: 0000-01-01 to 2500-03-21 would have 20,400 lux-hours, 400 too many
    line 8: reserved lace loan far

    """
  expect_run(input, CommandResult { exit_code: 1, stdout })
}

// A show may be anywhere on the calendar, and of any length, so long as it can end.
data Span { period: Period, lux: u8 } where period.last < light.last_calendar_day

fn Span.entry(self, label: Str) -> Entry {
  Entry { label, kind: :loan, lighting: Lighting { period: @period, lux: Lux(@lux), hours: 8 } }
}

fn make_every_request(allowance: Allowance, one: Span, other: Span, asked: Span) {
  dawn = Date.from_day_number(light.first_calendar_day)
  var budget = Budget.new(Allowance { ..allowance, lux_hours: 900_000_000_000_000 })
  budget.reserve(one.entry("one"), dawn)
  budget.reserve(other.entry("other"), dawn)
  budget.change_allowance(allowance, dawn)
  _ = budget.at_risk(dawn)
  _ = budget.ask(asked.entry("asked"), dawn)
  budget.change("one", asked.entry("one").lighting, dawn) catch Refusal(_) {}

  dusk = Date.from_day_number(light.last_calendar_day)
  _ = budget.record(asked.entry("asked"), dusk)
  _ = budget.correct("other", one.entry("other").lighting, dusk)
}

test "every kind of request is quick, whatever its dates and its window" (
  limit: u32,
  window_days: WindowDays,
  spans: (Span, Span, Span),
) {
  allowance = Allowance { lux_hours: LuxHours(limit), window_days }
  tasks.isolated(limits: tasks.Limits { cpu: :total(500ms) }, () => {
    for _ in 0..50 { make_every_request(allowance, spans.0, spans.1, spans.2) }
  })
}
