// The terms in which the claims about a Budget, and so about a Collection, are stated. None of this
// runs. `now` is today's day number, and `before` is the budget as it was before a request.
part of budget

// What a budget holds.

pub spec fn Budget.has_label(self, label: Str) -> Bool {
  any entry in @entries { entry.label == label }
}

// The light in the object's window that begins on day `start`.
pub spec fn Budget.light_at(self, start: Int) -> Int {
  light_in(@lightings(), start, @allowance.window_days)
}

// What a request promises about past days.

// Whether each day before day `now` has at least the lux-hours that it had in `before`. A record
// may have added to them.
pub spec fn Budget.loses_no_past_light(self, before: Budget, now: Int) -> Bool {
  every day: Int {
    if day < now {
      light_on(@lightings(), day) >= light_on(before.lightings(), day)
    }
  }
}

// Whether each day before day `now` has just the lux-hours that it had in `before`, from all of its
// shows together.
pub spec fn Budget.keeps_past_totals(self, before: Budget, now: Int) -> Bool {
  every day: Int {
    if day < now {
      light_on(@lightings(), day) == light_on(before.lightings(), day)
    }
  }
}

// Whether each show that had begun in `before` still has just the same days before day `now`, with
// the same lux and the same hours. A total can't tell 50 lux for 8 hours from 40 lux for 10.
pub spec fn Budget.keeps_past_lux_and_hours(self, before: Budget, now: Int) -> Bool {
  every was in before.entries {
    was.lighting.period.first >= now or any entry in @entries {
      entry.label == was.label
        and entry.lighting.period.first == was.lighting.period.first
        and min(entry.lighting.period.last, now - 1) == min(was.lighting.period.last, now - 1)
        and entry.lighting.lux == was.lighting.lux
        and entry.lighting.hours == was.lighting.hours
    }
  }
}

// What a request promises about the days to come, and about the entries.

// Whether each day from day `now` on that has gained light since `before` is only in windows that
// are within the allowance.
pub spec fn Budget.books_safely(self, before: Budget, now: Int) -> Bool {
  every day: Int {
    if day >= now and light_on(@lightings(), day) > light_on(before.lightings(), day) {
      every start in day - @allowance.window_days + 1..day + 1 {
        @light_at(start) <= @allowance.lux_hours.units
      }
    }
  }
}

// Whether each day from day `now` on has just the light that it had in `before`.
pub spec fn Budget.keeps_future(self, before: Budget, now: Int) -> Bool {
  every day: Int {
    if day >= now {
      light_on(@lightings(), day) == light_on(before.lightings(), day)
    }
  }
}

// Whether every entry of `before` is still here, just as it was.
pub spec fn Budget.keeps_entries(self, before: Budget) -> Bool {
  before.entries.size <= @entries.size
    and every i in 0..before.entries.size { @entries[i] == before.entries[i] }
}

// Whether every entry of `before` is still here, except perhaps the one with this label.
internal spec fn Budget.keeps_other_entries(self, before: Budget, label: Str) -> Bool {
  every entry in before.entries { entry.label == label or @entries.has(entry) }
}

// Whether the entries are `before`'s, in their order, except for this label's new `lighting`.
pub spec fn Budget.has_only_replaced(self, before: Budget, label: Str, lighting: Lighting) -> Bool {
  @entries.size == before.entries.size and every i, was in before.entries {
    @entries[i].label == was.label
      and @entries[i].kind == was.kind
      and @entries[i].lighting == if was.label == label { lighting } else { was.lighting }
  }
}

// Whether nothing has changed since `before`, except that time may have passed.
pub spec fn Budget.is_unchanged_from(self, before: Budget) -> Bool {
  identical(self, Budget { ..before, first_unlit: @first_unlit })
}

// Reserving.

// Whether it makes sense to reserve `entry` on day `now`, whatever the light.
pub spec fn Budget.can_request(self, entry: Entry, now: Int) -> Bool {
  @first_unlit <= now <= entry.lighting.period.first and not @has_label(entry.label)
}

// Whether every window that `lighting` would touch has room for it.
pub spec fn Budget.has_room_for(self, lighting: Lighting) -> Bool {
  fits(@lightings() + [lighting], lighting.period, @allowance)
}

// Whether `overrun` is the worst window that `lighting` would touch, and is over the allowance.
pub spec fn Budget.would_refuse(self, lighting: Lighting, overrun: Overrun) -> Bool {
  is_worst_overrun(overrun, @lightings() + [lighting], lighting.period, @allowance)
}

// Whether this is `before` with `entry` safely added.
internal spec fn Budget.has_booked(self, before: Budget, entry: Entry, today: Date) -> Bool {
  @entries == before.entries + [entry]
    and @allowance == before.allowance
    and @first_unlit == today.day_number()
    and @loses_no_past_light(before, @first_unlit)
    and @keeps_past_lux_and_hours(before, @first_unlit)
    and @books_safely(before, @first_unlit)
}

// Asking.

// Whether it makes sense to ask about `entry` on day `now`, whatever the light.
pub spec fn Budget.can_ask(self, entry: Entry, now: Int) -> Bool {
  @first_unlit <= now <= entry.lighting.period.first
    and (not @has_label(entry.label) or @can_cancel(entry.label, now))
}

// Whether `judgment` is how `entry` would fit, once any reservation with its label was canceled.
pub spec fn Budget.is_judgment(self, judgment: Judgment, entry: Entry, today: Date) -> Bool {
  together = @after_canceling(entry.label, today).lightings() + [entry.lighting]
  judgment.is_rescue == @has_label(entry.label)
    and is_fit(judgment.fit, together, entry.lighting.period, @allowance)
}

// Canceling.

// Whether the entry with this label has any days left, from day `now` on.
pub spec fn Budget.can_cancel(self, label: Str, now: Int) -> Bool {
  any entry in @entries { entry.label == label and entry.lighting.period.last >= now }
}

// Whether `freed` is the days from day `now` on of the entry that had this label in `before`, and
// each day from then has lost just that entry's light. Its label stays only if it had begun.
pub spec fn Budget.has_freed(self, before: Budget, label: Str, now: Int, freed: Period) -> Bool {
  every entry in before.entries {
    if entry.label == label {
      freed.first == max(entry.lighting.period.first, now)
        and freed.last == entry.lighting.period.last
        and @has_label(label) == (entry.lighting.period.first < now)
        and every day: Int {
          if day >= now {
            light_on(@lightings(), day)
              == light_on(before.lightings(), day) - light_from(entry.lighting, day)
          }
        }
    }
  }
}

// Whether each entry is one of `before`'s, except that the one with this label now ends on the day
// before day `now`.
pub spec fn Budget.has_only_shortened(self, before: Budget, label: Str, now: Int) -> Bool {
  every entry in @entries {
    if entry.label == label {
      entry.lighting.period.last == now - 1 and any was in before.entries {
        was.label == label
          and was.kind == entry.kind
          and was.lighting.period.first == entry.lighting.period.first
          and was.lighting.lux == entry.lighting.lux
          and was.lighting.hours == entry.lighting.hours
      }
    } else {
      before.entries.has(entry)
    }
  }
}

// Changing.

// Whether it makes sense to change `booked` to `wanted` on day `now`, whatever the allowance. It
// has days left, neither end is moved into the past, and if it has begun, only its last day moves.
spec fn may_become(booked: Lighting, wanted: Lighting, now: Int) -> Bool {
  booked.period.last >= now
    and wanted.period.last >= now
    and if booked.period.first < now {
      wanted.period.first == booked.period.first
        and wanted.lux == booked.lux
        and wanted.hours == booked.hours
    } else {
      wanted.period.first >= now
    }
}

pub spec fn Budget.can_change(self, label: Str, lighting: Lighting, now: Int) -> Bool {
  @first_unlit <= now and any entry in @entries {
    entry.label == label and may_become(entry.lighting, lighting, now)
  }
}

// The object's lightings, with `lighting` in place of this label's.
pub spec fn Budget.lightings_with(self, label: Str, lighting: Lighting) -> [Lighting] {
  @entries.map(entry => if entry.label == label { lighting } else { entry.lighting })
}

// Whether every window that `lighting` touches, from day `now` on, would be within the allowance if
// it took the place of this label's.
pub spec fn Budget.change_fits(self, label: Str, lighting: Lighting, now: DayNumber) -> Bool {
  now <= lighting.period.last
    and fits(@lightings_with(label, lighting), lighting.period.rest_from(now), @allowance)
}

// Whether `overrun` is the worst of those windows, and is over the allowance.
pub spec fn Budget.would_refuse_change(
  self,
  label: Str,
  lighting: Lighting,
  now: DayNumber,
  overrun: Overrun,
) -> Bool {
  changed = @lightings_with(label, lighting)
  now <= lighting.period.last
    and is_worst_overrun(overrun, changed, lighting.period.rest_from(now), @allowance)
}

// Records, corrections and risks.

// Whether the entry with this label ended before day `now`.
pub spec fn Budget.can_correct(self, label: Str, now: Int) -> Bool {
  any entry in @entries { entry.label == label and entry.lighting.period.last < now }
}

// Whether `answer` is the worst window that touches `period`, or none if they all fit.
pub spec fn Budget.is_verdict(self, answer: Overrun?, period: Period) -> Bool {
  match answer {
    none => fits(@lightings(), period, @allowance)
    some(overrun) => is_worst_overrun(overrun, @lightings(), period, @allowance)
  }
}

// Whether `risks` is just the entries whose days from day `now` on touch a window that's over, each
// with the worst such window.
pub spec fn Budget.has_risks(self, risks: [Risk], now: DayNumber) -> Bool {
  every risk in risks {
    @entries.has(risk.entry)
      and risk.entry.lighting.period.last >= now
      and @is_verdict(risk.worst, risk.entry.lighting.period.rest_from(now))
  }
    and every entry in @entries {
      entry.lighting.period.last < now
        or @is_verdict(none, entry.lighting.period.rest_from(now))
        or any risk in risks { risk.entry == entry }
    }
}
