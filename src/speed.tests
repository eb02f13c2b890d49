// Far last days and long windows take no longer than near and short ones.
import tasks
import time { Date }
import ./budget { Budget, Entry, Refusal }
import ./light { Allowance, Lighting, Lux, LuxHours, Period, WindowDays }

// A show may be anywhere on the calendar, and of any length, so long as it can end.
data Span { period: Period, lux: u8 } where period.last < light.last_calendar_day

fn Span.entry(self, label: Str) -> Entry {
  Entry { label, kind: :loan, lighting: Lighting { period: @period, lux: Lux(@lux), hours: 8 } }
}

fn make_every_request(allowance: Allowance, one: Span, other: Span, asked: Span) {
  dawn = Date.from_day_number(light.first_calendar_day)
  var budget = Budget.new(Allowance { ..allowance, lux_hours: 900_000_000_000_000 })
  budget.reserve(one.entry("one"), dawn)
  budget.reserve(other.entry("other"), dawn)
  budget.change_allowance(allowance, dawn)
  _ = budget.at_risk(dawn)
  _ = budget.ask(asked.entry("asked"), dawn)
  budget.change("one", asked.entry("one").lighting, dawn) catch Refusal(_) {}

  dusk = Date.from_day_number(light.last_calendar_day)
  _ = budget.record(asked.entry("asked"), dusk)
  _ = budget.correct("other", one.entry("other").lighting, dusk)
}

test "every kind of request is quick, whatever its dates and its window" (
  limit: u32,
  window_days: WindowDays,
  spans: (Span, Span, Span),
) {
  allowance = Allowance { lux_hours: LuxHours(limit), window_days }
  tasks.isolated(limits: tasks.Limits { cpu: :total(500ms) }, () => {
    for _ in 0..50 { make_every_request(allowance, spans.0, spans.1, spans.2) }
  })
}
