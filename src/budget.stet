// One object's light budget: its allowance, and every display that has lit it or will.
//
// `today` is always the first day whose lights haven't been on yet. A budget remembers the
// latest that it was given, so a day that has been lit can never be canceled by backdating.
//
// This file has the requests. The terms that their claims use are defined in terms/budget.stet.
import time { Date, DayNumber }
import ./light { Allowance, Lighting, Period, light_from, light_in, light_on }
import ./offers { Offers, offers_for }
import ./overruns {
  Fit, Overrun, fit_of, fits, is_fit, is_worst_overrun, worst_overrun, worst_overruns,
}

part terms/budget, terms/former_names, proofs/budget

pub type Kind = display | loan

// A display or a loan. Its label tells it from the object's others.
pub data Entry { label: Text, kind: Kind, lighting: Lighting }

// A request that makes no sense, whatever the light. It changes no entry.
pub table Mistake | message: Str {
  label_taken     | "the object already has a display or loan with that label"
  starts_in_past  | "a reservation can't begin before today"
  not_over_yet    | "a past display has to end before today"
  unknown_label   | "the object has no display or loan with that label"
  already_over    | "that display or loan has ended, so it can't be canceled"
  today_goes_back | "today can't move backward"
  has_days_left   | "that display or loan hasn't ended, so it can't be corrected. If it has had more light than was booked, record the extra under a new label"
  no_days_left    | "that display or loan has ended, so it can't be changed"
  moved_into_past | "a first or last day can't be moved to before today"
  alters_past     | "that display or loan has begun, so only its last day can be changed. Write its first day and lights as booked"
}

// A reservation that would go over the allowance. It changes no entry.
pub data Refusal { worst: Overrun }

// A reservation whose days from today on touch a window that's over, and the worst such window.
pub data Risk { entry: Entry, worst: Overrun }

// How a display or loan would fit one object. A rescue is judged in place of the reservation that
// has its label.
pub data Judgment { fit: Fit, is_rescue: Bool }

// The answer to asking about a display or loan. It has offers only if that doesn't fit.
pub data Advice { judgment: Judgment, offers: Offers? }

pub type Budget {
  pub readonly allowance: Allowance,
  pub readonly entries: List<Entry>,
  pub readonly first_unlit: DayNumber,  // The latest `today` of any request.
}
  // No two entries have the same label.
  claim every i in 0..@entries.size {
    every j in 0..i { @entries[i].label != @entries[j].label }
  }

  // These bind any method that's added later, too.
  claim every method { @first_unlit >= old @first_unlit }
  claim every method except [change_allowance] { @allowance == old @allowance }
  claim every method except [correct] { @loses_no_past_light(old self, @first_unlit) }
  claim every method except [correct] { @keeps_past_lux_and_hours(old self, @first_unlit) }
  claim every method { @books_safely(old self, @first_unlit) }
  claim every method except [cancel, change, correct] { @keeps_entries(old self) }

pub fn Budget.new(allowance: Allowance) -> Budget {
  claim result.allowance == allowance and result.entries.is_empty()
  claim every day: DayNumber { result.first_unlit <= day }

  Budget { allowance, entries: [], first_unlit: light.first_calendar_day }
}

// Books a future display or loan, unless a window that it touches would go over the allowance.
pub fn Budget.reserve(edit self, entry: Entry, today: Date) fails Refusal | Mistake {
  spec now = today.day_number()
  spec is_sensible = (old self).can_request(entry, now)
  claim @first_unlit == max(old @first_unlit, now)
  claim succeeds == (is_sensible and (old self).has_room_for(entry.lighting))
  claim if succeeds {
    @entries == old @entries + [entry] and @allowance == old @allowance
  }

  claim if fails { @is_unchanged_from(old self) }
  claim (fails Mistake(_)) == not is_sensible
  claim if fails Refusal(refusal) { (old self).would_refuse(entry.lighting, refusal.worst) }

  // The harm: whichever window you look at, it's within the allowance or has gained no light.
  claim every start: Int {
    @light_at(start) <= @allowance.lux_hours.units or @light_at(start) == (old self).light_at(start)
  }

  @advance_to(today)
  @check_request(entry, today)
  if @overrun_with(entry.lighting) is some(worst) { fail Refusal { worst } }
  @entries.push(entry)
}

internal fn Budget.check_request(self, entry: Entry, today: Date) fails Mistake {
  claim succeeds == @can_request(entry, today.day_number())

  @check_opening(entry.lighting.period, today)
  if @find(entry.label) is not none { fail Mistake.label_taken }
}

// Books what's already known to fit. An exhibition judges all of its objects first, and this can't
// fail partway through them.
internal fn Budget.reserve_checked(edit self, entry: Entry, today: Date) {
  proved require @can_request(entry, today.day_number()) and @has_room_for(entry.lighting)
  claim @has_booked(old self, entry, today)

  @first_unlit = today.day_number()
  @entries.push(entry)
}

// Returns the worst window that `lighting` would touch if it were added, or none if they'd all be
// within the allowance. Use it to try shorter dates or dimmer lights.
pub fn Budget.overrun_with(self, lighting: Lighting) -> Overrun? {
  claim (result is none) == @has_room_for(lighting)
  claim if result is some(overrun) { @would_refuse(lighting, overrun) }

  worst_overrun(@lightings() + [lighting], lighting.period, @allowance)
}

// Says whether a display or loan would fit, and if not, what would. If a reservation with days left
// has its label, it's judged as if that had just been canceled. Asking changes nothing, not even
// the budget's date.
pub fn Budget.ask(self, entry: Entry, today: Date) -> Advice fails Mistake {
  claim succeeds == @can_ask(entry, today.day_number())
  claim if succeeds { @is_judgment(result.judgment, entry, today) }
  claim if succeeds {
    rest = @after_canceling(entry.label, today)
    match result.offers {
      none => rest.has_room_for(entry.lighting)
      some(offers) =>
        not rest.has_room_for(entry.lighting) and offers.are_best([rest], entry.lighting)
    }
  }

  judgment = @judge(entry, today)
  if judgment.fit is :spare(_) { return Advice { judgment, offers: none } }
  Advice { judgment, offers: offers_for([@after_canceling(entry.label, today)], entry.lighting) }
}

internal fn Budget.judge(self, entry: Entry, today: Date) -> Judgment fails Mistake {
  claim succeeds == @can_ask(entry, today.day_number())
  claim if succeeds { @is_judgment(result, entry, today) }
  claim if succeeds {
    (result.fit is :spare(_)) == @after_canceling(entry.label, today).has_room_for(entry.lighting)
  }

  @check_opening(entry.lighting.period, today)
  replaced = @find(entry.label)
  if replaced is some(at) and @entries[at].lighting.period.last < today.day_number() {
    fail Mistake.label_taken
  }

  together = @after_canceling(entry.label, today).lightings() + [entry.lighting]
  Judgment {
    fit: fit_of(together, entry.lighting.period, @allowance),
    is_rescue: replaced is not none,
  }
}

// Returns a copy in which this label's reservation has just been canceled, if there is one.
internal fn Budget.after_canceling(self, label: Str, today: Date) -> Budget {
  var rest = self
  _ = rest.cancel(label, today) catch _ {}  // A cancel that fails changes no entry.
  rest
}

// Cancels a reservation from today on, and returns the days that this frees. If it has begun, its
// earlier days stay, as a past display with the same label.
pub fn Budget.cancel(edit self, label: Str, today: Date) -> Period fails Mistake {
  spec now = today.day_number()
  claim @first_unlit == max(old @first_unlit, now)
  claim succeeds == (now >= old @first_unlit and (old self).can_cancel(label, now))
  claim if fails { @is_unchanged_from(old self) }
  claim @allowance == old @allowance

  claim if succeeds { @has_freed(old self, label, now, result) }
  claim if succeeds { @has_only_shortened(old self, label, now) }

  // The harms: light that has fallen is forgotten, or another booking is lost.
  claim @keeps_past_totals(old self, @first_unlit)
  claim @keeps_other_entries(old self, label)

  @advance_to(today)
  at = @find(label) else fail Mistake.unknown_label
  period = @entries[at].lighting.period
  if period.last < @first_unlit { fail Mistake.already_over }

  if period.first >= @first_unlit {
    _ = @entries.remove(at)
    return period
  }

  @entries[at].lighting.period = Period { first: period.first, last: @first_unlit - 1 }
  Period { first: @first_unlit, last: period.last }
}

// Gives a reservation with days left new dates and lights, unless a window that its new days touch,
// from today on, would be over the allowance. If it has begun, only its last day may move, since
// only a correction may change the lights of a past day.
pub fn Budget.change(edit self, label: Str, lighting: Lighting, today: Date)
    fails Refusal | Mistake {
  spec now = today.day_number()
  spec is_sensible = (old self).can_change(label, lighting, now)
  claim @first_unlit == max(old @first_unlit, now)
  claim (fails Mistake(_)) == not is_sensible
  claim succeeds == (is_sensible and (old self).change_fits(label, lighting, now))
  claim if succeeds { @has_only_replaced(old self, label, lighting) }
  claim if fails Refusal(refusal) {
    (old self).would_refuse_change(label, lighting, now, refusal.worst)
  }

  // The harms: the old booking is lost to a refusal, or light that has fallen is rewritten.
  claim if fails { @is_unchanged_from(old self) }
  claim @keeps_past_totals(old self, now)

  @advance_to(today)
  at = @find(label) else fail Mistake.unknown_label
  check_change(@entries[at].lighting, lighting, @first_unlit)

  var changed = @lightings()
  changed[at] = lighting
  remaining = lighting.period.rest_from(@first_unlit)
  if worst_overrun(changed, remaining, @allowance) is some(worst) { fail Refusal { worst } }
  @entries[at].lighting = lighting
}

fn check_change(booked: Lighting, wanted: Lighting, now: DayNumber) fails Mistake {
  claim succeeds == may_become(booked, wanted, now)

  if booked.period.last < now { fail Mistake.no_days_left }
  is_moved = wanted.period.first != booked.period.first
  is_relit = wanted.lux != booked.lux or wanted.hours != booked.hours
  if booked.period.first < now and (is_moved or is_relit) { fail Mistake.alters_past }
  if wanted.period.last < now or (is_moved and wanted.period.first < now) {
    fail Mistake.moved_into_past
  }
}

// Records a past display or loan. The light has already fallen, so it's recorded even if it's over
// the allowance, and the worst window is returned. That may hold reservations, which stay.
pub fn Budget.record(edit self, entry: Entry, today: Date) -> Overrun? fails Mistake {
  spec period = entry.lighting.period
  spec now = today.day_number()
  claim @first_unlit == max(old @first_unlit, now)
  claim succeeds
    == (now >= old @first_unlit and period.last < now and not (old self).has_label(entry.label))
  claim if succeeds {
    @entries == old @entries + [entry] and @allowance == old @allowance
  }

  claim if fails { @is_unchanged_from(old self) }
  claim if succeeds { @is_verdict(result, period) }

  @advance_to(today)

  // Without this test, a future display could get in unchecked.
  if entry.lighting.period.last >= @first_unlit { fail Mistake.not_over_yet }
  if @find(entry.label) is not none { fail Mistake.label_taken }
  overrun = @overrun_with(entry.lighting)
  @entries.push(entry)
  overrun
}

// Replaces the dates and lights of a display or loan that has ended. As with a record, the light
// has already fallen, so it's never refused, and the worst window is returned if that's over.
pub fn Budget.correct(edit self, label: Str, lighting: Lighting, today: Date) -> Overrun?
    fails Mistake {
  spec now = today.day_number()
  claim @first_unlit == max(old @first_unlit, now)
  claim succeeds
    == (now >= old @first_unlit
      and lighting.period.last < now
      and (old self).can_correct(label, now))
  claim if succeeds { @has_only_replaced(old self, label, lighting) }
  claim if succeeds { @is_verdict(result, lighting.period) }
  claim if fails { @is_unchanged_from(old self) }

  // The harms: another display or loan is lost, or light is booked or canceled with no check.
  claim @keeps_other_entries(old self, label)
  claim @keeps_future(old self, now)

  @advance_to(today)
  at = @find(label) else fail Mistake.unknown_label
  if @entries[at].lighting.period.last >= @first_unlit { fail Mistake.has_days_left }
  if lighting.period.last >= @first_unlit { fail Mistake.not_over_yet }
  @entries[at].lighting = lighting
  worst_overrun(@lightings(), lighting.period, @allowance)
}

// Gives the object a new allowance, by which all of its light is judged from now on, past light
// too. It's never refused, and every reservation stays.
pub fn Budget.change_allowance(edit self, allowance: Allowance, today: Date) fails Mistake {
  spec now = today.day_number()
  claim @first_unlit == max(old @first_unlit, now)
  claim succeeds == (now >= old @first_unlit)
  claim @allowance == if succeeds { allowance } else { old @allowance }

  // The harm: a display or a loan is lost.
  claim @entries == old @entries

  @advance_to(today)
  @allowance = allowance
}

// Returns the reservations at risk, by their first day, and then in the order that they were
// booked. Ask after a record, a correction or a new allowance. Asking doesn't move the budget's
// date.
pub fn Budget.at_risk(self, today: Date) -> List<Risk> fails Mistake {
  spec now = today.day_number()
  claim succeeds == (now >= @first_unlit)
  claim if succeeds { @has_risks(result, now) }

  // The harm: a promised day is in a window that's over, and nobody is told.
  claim if succeeds {
    every entry in @entries {
      every day in max(entry.lighting.period.first, now)..entry.lighting.period.last + 1 {
        every start in day - @allowance.window_days + 1..day + 1 {
          @light_at(start) <= @allowance.lux_hours.units
            or any risk in result { risk.entry == entry }
        }
      }
    }
  }

  first_unlit = today.day_number()
  if first_unlit < @first_unlit { fail Mistake.today_goes_back }
  reservations = @entries
    .filter(entry => entry.lighting.period.last >= first_unlit)
    .sorted_by(entry => entry.lighting.period.first)
  if reservations.is_empty() { return [] }

  remaining = reservations.map(entry => entry.lighting.period.rest_from(first_unlit))
  verdicts = worst_overruns(@lightings(), remaining, @allowance)
  var risks = List<Risk>()
  for at, overrun in verdicts {
    invariant every i in 0..at {
      verdicts[i] is none or any risk in risks { risk.entry == reservations[i] }
    }

    if overrun is some(worst) { risks.push(Risk { entry: reservations[at], worst }) }
  }

  risks
}

// The code and the claims both count light through this, so an entry that it left out would be
// missed by both. That's why it has a claim of its own.
pub fn Budget.lightings(self) -> List<Lighting> {
  claim result.size == @entries.size
  claim every i, entry in @entries { result[i] == entry.lighting }

  @entries.map(entry => entry.lighting)
}

// A request that may change the budget begins here. The date is kept even if the request then
// fails, or someone who was told that a display has ended could try again with an earlier one.
fn Budget.advance_to(edit self, today: Date) {
  if today.day_number() < @first_unlit { fail Mistake.today_goes_back }
  @first_unlit = today.day_number()
}

fn Budget.check_opening(self, period: Period, today: Date) fails Mistake {
  if today.day_number() < @first_unlit { fail Mistake.today_goes_back }
  if period.first < today.day_number() { fail Mistake.starts_in_past }
}

fn Budget.find(self, label: Str) -> Int? { @entries.find_where(entry => entry.label == label) }
