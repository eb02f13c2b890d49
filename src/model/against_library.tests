// Compares the library with the model, on generated histories.
import time { Date }
import ../budget { Budget, Entry, Judgment, Mistake, Refusal, Risk }
import ../collection { Collection, CollectionMistake, ExhibitionRefusal }
import ../light {
  Allowance, AnyHours, AnyLux, AnyLuxHours, DailyHours, Lighting, Lux, LuxHours, Period,
}
import ./model {
  Action, Booking, Change, Finding, Label, LitDay, Model, Object, Outcome, Request, Rule, Step,
  Wait, World, days_after,
}
import ../offers { Offers }
import ../overruns { Overrun }

fn allowance_for(rule: Rule) -> Allowance {
  Allowance {
    lux_hours: LuxHours(AnyLuxHours.units(rule.limit())),
    window_days: rule.window_days(),
  }
}

fn entry_for(booking: Booking) -> Entry {
  lighting = Lighting {
    period: Period.between(booking.first, booking.last) else panic("those dates are in order"),
    lux: Lux(AnyLux.units(booking.lux)),
    hours: DailyHours(AnyHours.units(booking.hours)),
  }

  Entry {
    label: booking.label.name,
    kind: if booking.is_loan { :loan } else { :display },
    lighting,
  }
}

fn first_of(period: Period) -> Date { Date.from_day_number(period.first) }
fn last_of(period: Period) -> Date { Date.from_day_number(period.last) }

fn booking_for(entry: Entry) -> Booking {
  Booking {
    label: Label.from_name(entry.label) else panic("the test made that label"),
    is_loan: entry.kind is :loan,
    first: first_of(entry.lighting.period),
    last: last_of(entry.lighting.period),
    lux: entry.lighting.lux.units,
    hours: entry.lighting.hours.units,
  }
}

fn rows_of(budget: Budget, object: Object) -> List<LitDay> {
  budget.entries.flat_map(entry => booking_for(entry).rows(object))
}

fn verdict(overrun: Overrun?) -> Outcome {
  some(worst) = overrun else return :done
  dates = worst.window.period()
  :over(first_of(dates), last_of(dates), Int(worst.window.exposure.units), Int(worst.excess.units))
}

fn expect_risks(risks: [Risk], expected: [(Booking, Outcome)]) {
  expect risks.map(risk => (risk.entry, verdict(risk.worst)))
    == expected.map(((booking, outcome)) => (entry_for(booking), outcome))
}

fn freed(period: Period) -> Outcome { :freed(first_of(period), last_of(period)) }

fn finding(judgment: Judgment) -> Finding {
  is_rescue = judgment.is_rescue
  match judgment.fit {
    :spare(spare) => Finding { outcome: :done, spare: Int(spare.units), is_rescue }
    :over(worst) => Finding { outcome: verdict(worst), spare: none, is_rescue }
  }
}

fn offered(offers: Offers?, entry: Entry) -> List<Booking?> {
  each = offers else return []
  [each.shorter, each.dimmer, each.fewer_hours, each.later].map(offer => {
    offer.map(lighting => booking_for(Entry { ..entry, lighting }))
  })
}

fn outcome_of(call: fn() -> Outcome fails Refusal | Mistake | CollectionMistake) -> Outcome {
  call() catch e {
    match e {
      Refusal(refusal) => verdict(refusal.worst)
      Mistake(mistake) => :mistake(mistake.message)
      CollectionMistake(mistake) => :mistake(mistake.message)
    }
  }
}

// `before` is the model before this step, which only supplies the request's dates and amounts.
fn run_in_collection(edit collection: Collection, step: Step, before: Model) -> Outcome {
  match step {
    :act(object, :record(request)) => return verdict(
      collection.record(object.name, entry_for(before.booking(object, request, true)))
    )
    :act(object, :reserve(request)) =>
      collection.reserve(object.name, entry_for(before.booking(object, request, false)))
    :act(object, :cancel(label)) => return freed(collection.cancel(object.name, label.name))
    :act(object, :change(change)) => {
      entry = entry_for(before.changed(object, change))
      collection.change(object.name, entry.label, entry.lighting)
    }
    :act(object, :correct(request)) => {
      entry = entry_for(before.booking(object, request, true))
      return verdict(collection.correct(object.name, entry.label, entry.lighting))
    }
    :act(object, :allow(drawn)) =>
      collection.change_allowance(object.name, allowance_for(before.new_rule(object, drawn)))
    :exhibit(group, request) => {
      collection.reserve_together(
        group.names(),
        entry_for(before.show(group, request)),
      ) catch ExhibitionRefusal(refusal) {
        return :none_booked(refusal.overruns.map(verdict))
      }
    }
    :ask(group, request) => {
      entry = entry_for(before.show(group, request))
      advice = collection.ask(group.names(), entry)
      return :advice(advice.judgments.map(finding), offered(advice.offers, entry))
    }
    :wait(days) => collection.advance_to(days_after(before.today, days))
    :add(object, rule) => collection.add_object(object.name, allowance_for(rule))
  }

  :done
}

fn expect_collection_agrees(world: World, steps: [Step]) {
  var model = Model.new(world), collection = Collection.new(world.season.first_today)
  for object, rule in model.rules { collection.add_object(object.name, allowance_for(rule)) }

  for step in steps {
    outcome = outcome_of(() => run_in_collection(edit collection, step, model))
    expect outcome == model.run(step)
    expect collection.today == model.today
    expect collection.budgets.size == model.rules.size
    for object, rule in model.rules {
      expect collection.budget(object.name).allowance == allowance_for(rule)
      expect rows_of(collection.budget(object.name), object) == model.rows_of(object)
      expect_risks(collection.at_risk(object.name), model.at_risk(object))
    }
  }
}

test "a Collection agrees with the model" (world: World, steps: List<Step>) {
  expect_collection_agrees(world, steps)
}

// Few histories happen to change a show that's running or at risk, so these are built to.
test "changes to a show as it runs agree with the model" (
  world: World,
  shows: List<(Request, Wait, Rule?, Change)>,
) {
  var steps = List<Step>()
  for (request, wait, rule, change) in shows {
    steps += [:act(:quilt, :reserve(request)), :wait(wait)]
    if rule is some(drawn) { steps.push(:act(:quilt, :allow(drawn))) }
    wanted = Request { ..change.request, label: request.label }
    steps.push(:act(:quilt, :change(Change { ..change, request: wanted })))
  }

  expect_collection_agrees(world, steps)
}

fn run_in_budget(edit budget: Budget, action: Action, today: Date, before: Model) -> Outcome {
  match action {
    :record(request) =>
      verdict(budget.record(entry_for(before.booking(:quilt, request, true)), today))
    :reserve(request) => {
      budget.reserve(entry_for(before.booking(:quilt, request, false)), today)
      :done
    }
    :cancel(label) => freed(budget.cancel(label.name, today))
    :change(change) => {
      entry = entry_for(before.changed(:quilt, change))
      budget.change(entry.label, entry.lighting, today)
      :done
    }
    :correct(request) => {
      entry = entry_for(before.booking(:quilt, request, true))
      verdict(budget.correct(entry.label, entry.lighting, today))
    }
    :allow(drawn) => {
      budget.change_allowance(allowance_for(before.new_rule(:quilt, drawn)), today)
      :done
    }
  }
}

fn ask_budget(budget: Budget, request: Request, model: Model) -> Outcome {
  entry = entry_for(model.show(:lone, request))
  advice = budget.ask(entry, model.today)
  :advice([finding(advice.judgment)], offered(advice.offers, entry))
}

// Each request has its own today, which may be earlier than the last. The first has no last.
test "a lone Budget agrees with the model" (
  world: World,
  steps: List<(Wait?, Action)>,
  question: Request,
) {
  var model = Model.new(world), budget = Budget.new(allowance_for(world.quilt))
  for at, (wait, action) in steps {
    days = if at == 0 { 0 } else { wait else 0 }
    today = days_after(model.today, days)
    var expected = model.run(:wait(days))
    outcome = outcome_of(() => run_in_budget(edit budget, action, today, model))
    if expected is :done { expected = model.run(:act(:quilt, action)) }
    expect outcome == expected
    expect budget.allowance == allowance_for(model.rules[:quilt])
    expect rows_of(budget, :quilt) == model.rows
    expect_risks(budget.at_risk(model.today), model.at_risk(:quilt))
    expect outcome_of(() => ask_budget(budget, question, model)) == model.run(:ask(:lone, question))
  }
}
