// Carries out a budget file's lines in order, and words the answer to each.
import printf
import ./budget { Entry, Judgment, Mistake, Refusal }
import ./collection { Collection, CollectionMistake, ExhibitionRefusal }
import ./light { Exposure, Lighting }
import ./overruns { Overrun }
import ./statement { BadLine, Statement }

pub type Journal {
  collection: Collection? = none,  // The first `today` line makes it.
  pub readonly line_number: Int = 0,
  pub readonly output: Text = "",
  pub readonly has_overrun: Bool = false,  // Some answer, other than a try's, was over.
}

pub fn Journal.new() -> Journal { Journal {} }

pub fn Journal.run_line(edit self, line: [u8]) fails BadLine {
  @line_number += 1
  text = line.utf8() else fail BadLine { message: "the line isn't UTF-8" }
  next = statement.parse(text) else return
  if @collection is none and next is :today(today) { @collection = Collection.new(today) }
  edit collection = @collection else fail BadLine { message: "expected a today line first" }

  answer = carry_out(edit collection, next) catch e {
    match e {
      Mistake(mistake) => fail BadLine { message: mistake.message }
      CollectionMistake(mistake) => fail BadLine { message: mistake.message }
    }
  }

  if answer.is_overrun { @has_overrun = true }
  for each in answer.lines {
    @output.add("line {@line_number}: {printf.replace_control_chars(each)}\n")
  }
}

type Answer { lines: List<Text> = [], is_overrun: Bool = false }

fn carry_out(edit collection: Collection, next: Statement) -> Answer {
  match next {
    :today(today) => {
      collection.advance_to(today)
      Answer {}
    }
    :object(name, allowance) => {
      collection.add_object(name, allowance)
      Answer {}
    }
    :record(object, entry) => record(edit collection, object, entry)
    :reserve(objects, entry) => reserve(edit collection, objects, entry)
    :ask(objects, entry) => ask(collection, objects, entry)
    :cancel(object, label) => {
      freed = collection.cancel(object, label)
      Answer { lines: ["canceled {object} {label}, which frees {freed}"] }
    }
    :change(object, label, lighting) => change(edit collection, object, label, lighting)
    :correct(object, label, lighting) => correct(edit collection, object, label, lighting)
    :allowance(object, allowance) => {
      collection.change_allowance(object, allowance)
      Answer { lines: ["changed the allowance of {object}"] }.with_risks(collection, object)
    }
    :list(object) => list(collection, object)
  }
}

fn record(edit collection: Collection, object: Str, entry: Entry) -> Answer {
  overrun = collection.record(object, entry)
  flagged("recorded {title(object, entry)}", overrun).with_risks(collection, object)
}

fn correct(edit collection: Collection, object: Str, label: Str, lighting: Lighting) -> Answer {
  overrun = collection.correct(object, label, lighting)
  flagged("corrected {title_of(collection, object, label)}", overrun).with_risks(collection, object)
}

// Answers for light that has already fallen, which can be flagged but not refused.
fn flagged(done: Str, overrun: Overrun?) -> Answer {
  worst = overrun else return Answer { lines: [done] }
  Answer { lines: ["{done}, OVER THE ALLOWANCE: {describe(worst, "has")}"], is_overrun: true }
}

// Adds a line for each of the object's reservations that's at risk.
fn Answer.with_risks(take self, collection: Collection, object: Str) -> Answer {
  for risk in collection.at_risk(object) {
    @lines.push("AT RISK {title(object, risk.entry)}: {describe(risk.worst, "would have")}")
    @is_overrun = true
  }

  self
}

fn reserve(edit collection: Collection, objects: [Text], entry: Entry) -> Answer {
  collection.reserve_together(objects, entry) catch ExhibitionRefusal(refusal) {
    var answer = Answer { is_overrun: true }
    for at, object in objects {
      answer.lines.push(match refusal.overruns[at] {
        some(worst) => refused(title(object, entry), worst)
        none => "NOT BOOKED {title(object, entry)}"
      })
    }

    return answer
  }

  Answer { lines: objects.map(object => "reserved {title(object, entry)}") }
}

fn change(edit collection: Collection, object: Str, label: Str, lighting: Lighting) -> Answer {
  collection.change(object, label, lighting) catch Refusal(refusal) {
    name = title_of(collection, object, label)
    return Answer { lines: [refused(name, refusal.worst)], is_overrun: true }
  }

  Answer { lines: ["changed {title_of(collection, object, label)}"] }
}

fn refused(name: Str, worst: Overrun) -> Text { "REFUSED {name}: {describe(worst, "would have")}" }

// Nothing is booked or refused, so even an answer of TOO MUCH leaves the exit code alone.
fn ask(collection: Collection, objects: [Text], entry: Entry) -> Answer {
  advice = collection.ask(objects, entry)
  var answer = Answer {}
  for at, object in objects {
    answer.lines.push(judged(title(object, entry), advice.judgments[at]))
  }

  if advice.offers is some(offers) {
    answer.lines += [
      offered("shorter", offers.shorter),
      offered("dimmer", offers.dimmer),
      offered("fewer hours", offers.fewer_hours),
      offered("later", offers.later),
    ]
  }

  answer
}

fn offered(kind: Str, offer: Lighting?) -> Text { "{kind}: {offer.map(terms) else "none"}" }

fn judged(name: Str, judgment: Judgment) -> Text {
  place = if judgment.is_rescue { " in place of its reservation" } else { "" }
  match judgment.fit {
    :spare(spare) => "fits {name}{place}: {lux_hours(spare)} to spare"
    :over(worst) => "TOO MUCH {name}{place}: {describe(worst, "would have")}"
  }
}

// Lists an object's displays and loans by their first day, and then those at risk.
fn list(collection: Collection, object: Str) -> Answer {
  entries = collection.budget(object).entries.sorted_by(entry => entry.lighting.period.first)
  if entries.is_empty() {
    return Answer { lines: ["{object} has no displays or loans"] }
  }

  lines = entries.map(entry => "{title(object, entry)} {terms(entry.lighting)}")
  Answer { lines }.with_risks(collection, object)
}

fn terms(lighting: Lighting) -> Text {
  lux = lighting.lux.text().without_trailing_zeros()
  hours = lighting.hours.text().without_trailing_zeros()
  "{lighting.period} {lux} lux {with_unit(hours, "hour")}"
}

fn lux_hours(exposure: Exposure) -> Text { with_unit(exposure.text(), "lux-hour") }

fn with_unit(amount: Str, unit: Str) -> Text {
  if amount == "1" { "{amount} {unit}" } else { "{amount} {unit}s" }
}

fn title(object: Str, entry: Entry) -> Text { "{object} {entry.kind.name} {entry.label}" }

fn title_of(collection: Collection, object: Str, label: Str) -> Text {
  entry = collection.budget(object).entries.first_where(each => each.label == label)
    else panic("a change or a correction keeps the entry's label")
  title(object, entry)
}

fn describe(worst: Overrun, verb: Str) -> Text {
  "{worst.window.period()} {verb} {lux_hours(worst.window.exposure)}, {worst.excess} too many"
}
