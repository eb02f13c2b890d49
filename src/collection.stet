// The library's front door: a museum's objects, each with its own budget, and today's date.
//
// Today only moves forward, so a day that has been lit can never be canceled by backdating.
import time { Date }
import ./budget { Budget, Entry, Judgment, Mistake, Refusal, Risk }
import ./light { Allowance, Lighting, Period, light_on }
import ./offers { Offers, fits_all, offers_for }
import ./overruns { Overrun, fits, is_worst_overrun }

// A request that makes no sense for this collection. It changes nothing.
pub table CollectionMistake | message: Str {
  unknown_object            | "there's no object with that name"
  name_taken                | "there's already an object with that name"
  today_goes_back           | "today can't move backward"
  no_objects                | "no object is named"
  named_twice               | "an object is named twice"
}

// An exhibition that would take some object over its allowance, so none was booked. For each
// object, in the order named, it has the worst window, or none if that one fits.
pub data ExhibitionRefusal { overruns: List<Overrun?> }

// The answer to asking about an exhibition. It has a judgment for each object, in the order named.
// It has offers only if some object doesn't fit, and each of those fits them all.
pub data ExhibitionAdvice { judgments: List<Judgment>, offers: Offers? }

// `today` is the first day whose lights haven't been on yet.
pub type Collection { pub readonly today: Date, pub readonly budgets: Map<Text, Budget> }
  // A budget only hears the date with a request, so it may be behind, but it's never ahead.
  claim every _, each in @budgets { each.first_unlit <= @today.day_number() }

  claim every method { @today.day_number() >= (old @today).day_number() }
  claim every method except [advance_to] { @today == old @today }

  // An object's allowance only changes on request.
  claim every method except [change_allowance] {
    every name, before in old @budgets {
      @budgets.get(name) is some(after) and after.allowance == before.allowance
    }
  }

  // No method drops an object, or promises light that takes a window over.
  claim every method {
    every name, before in old @budgets {
      @budgets.get(name) is some(after) and after.books_safely(before, @today.day_number())
    }
  }

  // Only a correction takes away light that has fallen.
  claim every method except [correct] {
    every name, before in old @budgets {
      @budgets.get(name) is some(after) and after.loses_no_past_light(before, @today.day_number())
    }
  }

  // Only a correction changes a past day's lux or hours.
  claim every method except [correct] {
    every name, before in old @budgets {
      @budgets.get(name) is some(after)
        and after.keeps_past_lux_and_hours(before, @today.day_number())
    }
  }

  // Only canceling, changing or correcting drops or alters a display or a loan.
  claim every method except [cancel, change, correct] {
    every name, before in old @budgets {
      @budgets.get(name) is some(after) and after.keeps_entries(before)
    }
  }

pub fn Collection.new(today: Date) -> Collection {
  claim result.today == today and result.budgets.is_empty()

  Collection { today, budgets: Map() }
}

pub fn Collection.advance_to(edit self, today: Date) fails CollectionMistake {
  claim succeeds == (today.day_number() >= (old @today).day_number())
  claim identical(@budgets, old @budgets)
  claim @today == if succeeds { today } else { old @today }

  if today.day_number() < @today.day_number() { fail CollectionMistake.today_goes_back }
  @today = today
}

// Whether every object but `object` is as it was in `before`.
spec fn Collection.keeps_others(self, before: Collection, object: Str) -> Bool {
  every name: Text {
    name == object or @budgets.get(name) == before.budgets.get(name)
  }
}

// Whether nothing has changed since `before`, except that `object` may have heard today's date.
spec fn Collection.is_unchanged_from(self, before: Collection, object: Str) -> Bool {
  @today == before.today and @keeps_others(before, object) and match before.budgets.get(object) {
    none => not @budgets.has(object)
    some(was) => @budgets.get(object) is some(after) and after.is_unchanged_from(was)
  }
}

pub fn Collection.add_object(edit self, object: Str, allowance: Allowance) fails CollectionMistake {
  claim succeeds == not (old @budgets).has(object)
  claim if succeeds { @budgets.get(object) == Budget.new(allowance) }
  claim if fails { identical(self, old self) }
  claim @keeps_others(old self, object)

  if @budgets.has(object) { fail CollectionMistake.name_taken }
  @budgets[object] = Budget.new(allowance)
}

pub fn Collection.budget(self, object: Str) -> read Budget fails CollectionMistake {
  claim succeeds == @budgets.has(object)
  claim if succeeds { result == @budgets[object] }

  @budgets.get(object) else fail CollectionMistake.unknown_object
}

// Records a past display or loan, and returns the worst window if it's over the allowance.
pub fn Collection.record(edit self, object: Str, entry: Entry) -> Overrun?
    fails Mistake | CollectionMistake {
  spec period = entry.lighting.period
  claim succeeds
    == ((old @budgets).get(object) is some(before)
      and period.last < @today.day_number()
      and not before.has_label(entry.label))
  claim if succeeds {
    @budgets[object].entries == (old @budgets)[object].entries + [entry]
  }

  claim if succeeds { @budgets[object].is_verdict(result, period) }
  claim if fails { @is_unchanged_from(old self, object) }
  claim @keeps_others(old self, object)

  edit budget = @budgets.get(object) else fail CollectionMistake.unknown_object
  budget.record(entry, @today)
}

// Books a future display or loan, or fails with a Refusal if it would go over the allowance.
pub fn Collection.reserve(edit self, object: Str, entry: Entry)
    fails Refusal | Mistake | CollectionMistake {
  spec now = (old @today).day_number()
  spec is_sensible = (old @budgets).get(object) is some(known) and known.can_request(entry, now)
  claim succeeds == (is_sensible and (old @budgets)[object].has_room_for(entry.lighting))

  // A booking that makes sense is accepted or refused, and never put off as a mistake.
  claim (succeeds or fails Refusal(_)) == is_sensible
  claim if succeeds {
    @budgets[object].entries == (old @budgets)[object].entries + [entry]
  }

  claim if fails { @is_unchanged_from(old self, object) }
  claim if fails Refusal(refusal) {
    (old @budgets)[object].would_refuse(entry.lighting, refusal.worst)
  }

  claim @keeps_others(old self, object)

  // The harm: whichever window you look at, it's within the allowance or has gained no light.
  claim if succeeds {
    before = (old @budgets)[object]
    after = @budgets[object]
    every start: Int {
      after.light_at(start) <= before.allowance.lux_hours.units
        or after.light_at(start) == before.light_at(start)
    }
  }

  edit budget = @budgets.get(object) else fail CollectionMistake.unknown_object
  budget.reserve(entry, @today)
}

// Whether these are one or more of the collection's objects, each named once.
spec fn Collection.is_group(self, objects: [Text]) -> Bool {
  not objects.is_empty() and every i, object in objects {
    @budgets.has(object) and every j in 0..i { objects[j] != object }
  }
}

fn Collection.check_group(self, objects: [Text]) fails CollectionMistake {
  claim succeeds == @is_group(objects)

  if objects.is_empty() { fail CollectionMistake.no_objects }
  var named = Set<Text>()
  for at, object in objects {
    invariant every name: Text { named.has(name) == objects[..at].has(name) }

    if not @budgets.has(object) { fail CollectionMistake.unknown_object }
    if named.has(object) { fail CollectionMistake.named_twice }
    named.add(object)
  }
}

// Books a display or loan for all of the objects, or for none of them. Once they're booked, each
// has a reservation of its own.
pub fn Collection.reserve_together(edit self, objects: [Text], entry: Entry)
    fails ExhibitionRefusal | Mistake | CollectionMistake {
  spec before = old @budgets
  spec now = (old @today).day_number()
  spec is_sensible = (old self).is_group(objects)
    and every object in objects { before[object].can_request(entry, now) }
  claim succeeds
    == (is_sensible and every object in objects { before[object].has_room_for(entry.lighting) })
  claim (succeeds or fails ExhibitionRefusal(_)) == is_sensible
  claim if fails ExhibitionRefusal(refusal) {
    refusal.overruns.size == objects.size and every i, object in objects {
      match refusal.overruns[i] {
        none => before[object].has_room_for(entry.lighting)
        some(worst) => before[object].would_refuse(entry.lighting, worst)
      }
    }
  }

  claim every name: Text { objects.has(name) or @budgets.get(name) == before.get(name) }

  // The harm: the exhibition is left half booked.
  claim if fails { identical(self, old self) }
  claim if succeeds {
    every object in objects { @budgets[object].entries == before[object].entries + [entry] }
  }

  @check_group(objects)
  for object in objects { @budgets[object].check_request(entry, @today) }
  overruns = objects.map(object => @budgets[object].overrun_with(entry.lighting))
  if overruns.any(overrun => overrun is not none) { fail ExhibitionRefusal { overruns } }

  for at, object in objects {
    invariant @today == old @today
    invariant every name: Text {
      objects[..at].has(name) or @budgets.get(name) == before.get(name)
    }

    invariant every i in 0..at {
      @budgets.get(objects[i]) is some(after)
        and after.has_booked(before[objects[i]], entry, @today)
    }

    @budgets[object].reserve_checked(entry, @today)
  }
}

// Cancels a reservation from today on, and returns the days that this frees.
pub fn Collection.cancel(edit self, object: Str, label: Str) -> Period
    fails Mistake | CollectionMistake {
  spec now = (old @today).day_number()
  claim succeeds == ((old @budgets).get(object) is some(before) and before.can_cancel(label, now))
  claim if succeeds {
    @budgets[object].has_freed((old @budgets)[object], label, now, result)
      and @budgets[object].has_only_shortened((old @budgets)[object], label, now)
  }

  claim if fails { @is_unchanged_from(old self, object) }
  claim @keeps_others(old self, object)

  // It leaves just what a rescue was judged against.
  claim if succeeds {
    @budgets[object] == (old @budgets)[object].after_canceling(label, @today)
  }

  // The harms: another booking is lost, or light that has fallen is forgotten.
  claim if succeeds {
    @budgets[object].keeps_other_entries((old @budgets)[object], label)
  }

  claim if succeeds {
    @budgets[object].keeps_past_totals((old @budgets)[object], now)
  }

  edit budget = @budgets.get(object) else fail CollectionMistake.unknown_object
  budget.cancel(label, @today)
}

// Replaces the dates and lights of a display or loan that has ended, and returns the worst window
// if it's over the allowance.
pub fn Collection.correct(edit self, object: Str, label: Str, lighting: Lighting) -> Overrun?
    fails Mistake | CollectionMistake {
  spec now = (old @today).day_number()
  claim succeeds
    == ((old @budgets).get(object) is some(before)
      and lighting.period.last < now
      and before.can_correct(label, now))
  claim if succeeds {
    @budgets[object].has_only_replaced((old @budgets)[object], label, lighting)
  }

  claim if succeeds { @budgets[object].is_verdict(result, lighting.period) }
  claim if fails { @is_unchanged_from(old self, object) }
  claim @keeps_others(old self, object)

  // The harm: light is booked or canceled with no check.
  claim if succeeds { @budgets[object].keeps_future((old @budgets)[object], now) }

  edit budget = @budgets.get(object) else fail CollectionMistake.unknown_object
  budget.correct(label, lighting, @today)
}

// Gives one object's reservation new dates and lights, or fails with a Refusal if they would be
// over the allowance. If it has begun, only its last day may move.
pub fn Collection.change(edit self, object: Str, label: Str, lighting: Lighting)
    fails Refusal | Mistake | CollectionMistake {
  spec now = (old @today).day_number()
  spec is_sensible =
    (old @budgets).get(object) is some(known) and known.can_change(label, lighting, now)
  claim (succeeds or fails Refusal(_)) == is_sensible
  claim succeeds == (is_sensible and (old @budgets)[object].change_fits(label, lighting, now))
  claim if succeeds {
    @budgets[object].has_only_replaced((old @budgets)[object], label, lighting)
  }

  claim if fails Refusal(refusal) {
    (old @budgets)[object].would_refuse_change(label, lighting, now, refusal.worst)
  }

  // The harms: the old booking is lost to a refusal, the rest of an exhibition is changed too, or
  // light that has fallen is rewritten.
  claim if fails { @is_unchanged_from(old self, object) }
  claim @keeps_others(old self, object)
  claim if succeeds {
    @budgets[object].keeps_past_totals((old @budgets)[object], now)
  }

  edit budget = @budgets.get(object) else fail CollectionMistake.unknown_object
  budget.change(label, lighting, @today)
}

// Gives an object a new allowance, by which all of its light is judged from now on, past light too.
pub fn Collection.change_allowance(edit self, object: Str, allowance: Allowance)
    fails Mistake | CollectionMistake {
  claim succeeds == (old @budgets).has(object)
  claim if succeeds { @budgets[object].allowance == allowance }
  claim if fails { @is_unchanged_from(old self, object) }
  claim @keeps_others(old self, object)

  // The harm: a display or a loan is lost.
  claim if succeeds { @budgets[object].entries == (old @budgets)[object].entries }

  edit budget = @budgets.get(object) else fail CollectionMistake.unknown_object
  budget.change_allowance(allowance, @today)
}

// Returns an object's reservations at risk, by their first day, and then in the order that they
// were booked. Ask after a record, a correction or a new allowance.
pub fn Collection.at_risk(self, object: Str) -> List<Risk> fails Mistake | CollectionMistake {
  claim succeeds == @budgets.has(object)
  claim if succeeds { @budgets[object].has_risks(result, @today.day_number()) }

  @budget(object).at_risk(@today)
}

// Says whether a display or loan would fit each of the objects, and if not, what would. It changes
// nothing. An object whose reservation has that label, and has days left, is judged as if that had
// just been canceled.
pub fn Collection.ask(self, objects: [Text], entry: Entry) -> ExhibitionAdvice
    fails Mistake | CollectionMistake {
  claim succeeds
    == (@is_group(objects)
      and every object in objects { @budgets[object].can_ask(entry, @today.day_number()) })
  claim if succeeds {
    result.judgments.size == objects.size and every i, object in objects {
      @budgets[object].is_judgment(result.judgments[i], entry, @today)
    }
  }

  claim if succeeds {
    rests = objects.map(object => @budgets[object].after_canceling(entry.label, @today))
    match result.offers {
      none => fits_all(rests, entry.lighting)
      some(offers) => not fits_all(rests, entry.lighting) and offers.are_best(rests, entry.lighting)
    }
  }

  @check_group(objects)
  judgments = objects.map(object => @budgets[object].judge(entry, @today))
  if judgments.all(judgment => judgment.fit is :spare(_)) {
    return ExhibitionAdvice { judgments, offers: none }
  }

  budgets = objects.map(object => @budgets[object].after_canceling(entry.label, @today))
  ExhibitionAdvice { judgments, offers: offers_for(budgets, entry.lighting) }
}
