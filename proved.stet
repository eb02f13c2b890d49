// Rules about several requests in a row. These functions make the real calls, and exist to be
// proved.
import time { Date }
import ./src/budget { Budget, Entry, change_weighs_like_rebooking }
import ./src/collection { Collection }
import ./src/light { Lighting }
import ./src/offers { Offers }

fn is_offered(offers: Offers?, lighting: Lighting) -> Bool {
  all = offers else return false
  all.shorter == lighting
    or all.dimmer == lighting
    or all.fewer_hours == lighting
    or all.later == lighting
}

// The harm: staff cancel a loan on a try's word, and are then refused what it said would fit.
pub fn collection_keeps_its_word(
  take museum: Collection,
  objects: [Text],
  asked: Entry,
  chosen: Entry,
) -> Bool {
  claim result

  advice = museum.ask(objects, asked) catch _ { return true }
  was_promised = (chosen.lighting == asked.lighting
      and advice.judgments.all(each => each.fit is :spare(_)))
    or is_offered(advice.offers, chosen.lighting)
  if not was_promised { return true }

  spec before = museum
  for at, object in objects {
    invariant every i in at..objects.size {
      museum.budgets.get(objects[i]) == before.budgets.get(objects[i])
    }

    invariant every i in 0..at {
      museum.budgets.get(objects[i]) is some(rest) and rest.has_room_for(chosen.lighting)
    }

    if advice.judgments[at].is_rescue {
      _ = museum.cancel(object, asked.label) catch _ { return false }
    }
  }

  if objects.any(object => uses_label(museum.budgets[object], chosen.label)) { return true }
  museum.reserve_together(objects, chosen) catch _ { return false }
  true
}

// The same goes for a lone Budget.
pub fn budget_keeps_its_word(
  take budget: Budget,
  today: Date,
  asked: Entry,
  chosen: Entry,
) -> Bool {
  claim result

  advice = budget.ask(asked, today) catch _ { return true }
  was_promised = (chosen.lighting == asked.lighting and advice.judgment.fit is :spare(_))
    or is_offered(advice.offers, chosen.lighting)
  if not was_promised { return true }

  if advice.judgment.is_rescue {
    _ = budget.cancel(asked.label, today) catch _ { return false }
  }

  if uses_label(budget, chosen.label) { return true }
  budget.reserve(chosen, today) catch _ { return false }
  true
}

fn uses_label(budget: Budget, label: Str) -> Bool {
  budget.entries.any(entry => entry.label == label)
}

// The harm: staff change a loan to save it, are told that it's changed, and it's still at risk.
pub fn collection_change_is_safe(
  take museum: Collection,
  object: Str,
  label: Str,
  lighting: Lighting,
) -> Bool {
  claim result

  museum.change(object, label, lighting) catch _ { return true }
  risks = museum.at_risk(object) catch _ { return false }
  risks.all(risk => risk.entry.label != label)
}

// The same goes for a lone Budget.
pub fn budget_change_is_safe(
  take budget: Budget,
  today: Date,
  label: Str,
  lighting: Lighting,
) -> Bool {
  claim result

  budget.change(label, lighting, today) catch _ { return true }
  risks = budget.at_risk(today) catch _ { return false }
  risks.all(risk => risk.entry.label != label)
}

// The harm: a try says what would save a reservation that hasn't begun, and that change is refused.
pub fn collection_change_takes_an_offer(
  take museum: Collection,
  objects: [Text],
  object: Text,
  asked: Entry,
  chosen: Lighting,
) -> Bool {
  claim result

  advice = museum.ask(objects, asked) catch _ { return true }
  at = objects.find(object) else return true
  was_promised = (chosen == asked.lighting and advice.judgments[at].fit is :spare(_))
    or is_offered(advice.offers, chosen)
  if not was_promised or not is_yet_to_begin(museum.budgets[object], asked.label, museum.today) {
    return true
  }

  proof change_weighs_like_rebooking(museum.budgets[object], asked.label, chosen, museum.today)
  museum.change(object, asked.label, chosen) catch _ { return false }
  true
}

// The same goes for a lone Budget.
pub fn budget_change_takes_an_offer(
  take budget: Budget,
  today: Date,
  asked: Entry,
  chosen: Lighting,
) -> Bool {
  claim result

  advice = budget.ask(asked, today) catch _ { return true }
  was_promised = (chosen == asked.lighting and advice.judgment.fit is :spare(_))
    or is_offered(advice.offers, chosen)
  if not was_promised or not is_yet_to_begin(budget, asked.label, today) { return true }

  proof change_weighs_like_rebooking(budget, asked.label, chosen, today)
  budget.change(asked.label, chosen, today) catch _ { return false }
  true
}

fn is_yet_to_begin(budget: Budget, label: Str, today: Date) -> Bool {
  budget.entries.any(
    entry => entry.label == label and entry.lighting.period.first >= today.day_number()
  )
}
