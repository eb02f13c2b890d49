// Writes generated histories as files, runs the real main on them, and compares all that it prints
// and its exit code with the model's.
import server/scenarios { CommandResult }
import ../examples/runs { expect_run }
import ./model { Booking, Finding, Group, Model, Object, Outcome, Rule, Step, World, days_after }

// Writes a count of hundredths or ten-thousandths, with no trailing zeros.
fn decimal(units: Int, places: Size, has_commas: Bool = false) -> Text {
  whole = units / 10.pow(places)
  var fraction = (units % 10.pow(places)).zero_pad(places)
  while fraction.ends_with("0") { fraction.truncate(fraction.size - 1) }
  digits = if has_commas { whole.with_commas() } else { "{whole}" }
  if fraction.is_empty() { digits } else { "{digits}.{fraction}" }
}

fn counted(amount: Str, unit: Str) -> Text {
  if amount == "1" { "1 {unit}" } else { "{amount} {unit}s" }
}

fn lux_hours(units: Int) -> Text { counted(decimal(units, 4, true), "lux-hour") }

fn kind_and_label(booking: Booking) -> Text {
  "{if booking.is_loan { "loan" } else { "display" }} {booking.label.name}"
}

fn title(object: Object, booking: Booking) -> Text { "{object.name} {kind_and_label(booking)}" }

fn dates_and_light(booking: Booking) -> Text {
  light = "{decimal(booking.lux, 2)} lux {counted(decimal(booking.hours, 2), "hour")}"
  "{booking.first} to {booking.last} {light}"
}

fn details(object: Object, booking: Booking) -> Text {
  "{title(object, booking)} {dates_and_light(booking)}"
}

fn group_line(keyword: Str, group: Group, show: Booking) -> Text {
  "{keyword} {group.names().join(" ")} {kind_and_label(show)} {dates_and_light(show)}"
}

fn rule_line(keyword: Str, object: Object, rule: Rule) -> Text {
  "{keyword} {object.name} {decimal(rule.limit(), 4)} lux-hours per {rule.window_days()} days"
}

fn line_for(step: Step, before: Model) -> Text {
  match step {
    :act(object, :record(request)) =>
      "record {details(object, before.booking(object, request, true))}"
    :act(object, :reserve(request)) =>
      "reserve {details(object, before.booking(object, request, false))}"
    :act(object, :cancel(label)) => "cancel {object.name} {label.name}"
    :act(object, :change(change)) => {
      booking = before.changed(object, change)
      "change {object.name} {booking.label.name} {dates_and_light(booking)}"
    }
    :act(object, :correct(request)) => {
      booking = before.booking(object, request, true)
      "correct {object.name} {request.label.name} {dates_and_light(booking)}"
    }
    :act(object, :allow(drawn)) => rule_line("allowance", object, before.new_rule(object, drawn))
    :exhibit(group, request) => group_line("reserve", group, before.show(group, request))
    :ask(group, request) => group_line("try", group, before.show(group, request))
    :wait(days) => "today {days_after(before.today, days)}"
    :add(object, rule) => rule_line("object", object, rule)
  }
}

fn overrun_text(outcome: Outcome, verb: Str) -> Text? {
  :over(first, last, total, excess) = outcome else return none
  "{first} to {last} {verb} {lux_hours(total)}, {decimal(excess, 4, true)} too many"
}

fn finding_text(object: Object, show: Booking, finding: Finding) -> Text {
  var name = title(object, show)
  if finding.is_rescue { name.add(" in place of its reservation") }
  if finding.spare is some(spare) { return "fits {name}: {lux_hours(spare)} to spare" }

  overrun = overrun_text(finding.outcome, "would have") else panic("what has no spare is over")
  "TOO MUCH {name}: {overrun}"
}

fn offer_text(at: Int, offer: Booking?) -> Text {
  kind = ["shorter", "dimmer", "fewer hours", "later"][at]
  if offer is some(show) { "{kind}: {dates_and_light(show)}" } else { "{kind}: none" }
}

fn answers_for(step: Step, outcome: Outcome, before: Model) -> List<Text> {
  match step {
    :act(object, :record(request)) => {
      name = title(object, before.booking(object, request, true))
      overrun = overrun_text(outcome, "has") else return ["recorded {name}"]
      ["recorded {name}, OVER THE ALLOWANCE: {overrun}"]
    }
    :act(object, :reserve(request)) => {
      name = title(object, before.booking(object, request, false))
      overrun = overrun_text(outcome, "would have") else return ["reserved {name}"]
      ["REFUSED {name}: {overrun}"]
    }
    :act(object, :cancel(label)) if outcome is :freed(first, last) => [
      "canceled {object.name} {label.name}, which frees {first} to {last}",
    ]
    :act(object, :change(change)) => {
      name = title(object, before.changed(object, change))
      overrun = overrun_text(outcome, "would have") else return ["changed {name}"]
      ["REFUSED {name}: {overrun}"]
    }
    :act(object, :correct(request)) => {
      is_loan = before.rows_of(object).any(row => row.label == request.label and row.is_loan)
      name = title(object, Booking { ..before.booking(object, request, true), is_loan })
      overrun = overrun_text(outcome, "has") else return ["corrected {name}"]
      ["corrected {name}, OVER THE ALLOWANCE: {overrun}"]
    }
    :act(object, :allow(_)) => ["changed the allowance of {object.name}"]
    :exhibit(group, request) => List.filled_by(group.objects().size, at => {
      name = title(group.objects()[at], before.show(group, request))
      :none_booked(outcomes) = outcome else return "reserved {name}"
      overrun = overrun_text(outcomes[at], "would have") else return "NOT BOOKED {name}"
      "REFUSED {name}: {overrun}"
    })
    :ask(group, request) if outcome is :advice(findings, offers) => {
      show = before.show(group, request)
      List.filled_by(findings.size, at => finding_text(group.objects()[at], show, findings[at]))
        + List.filled_by(offers.size, at => offer_text(at, offers[at]))
    }
    else => []
  }
}

fn warnings_for(step: Step, after: Model) -> List<Text> {
  :act(object, :record(_) | :correct(_) | :allow(_)) = step else return []
  warnings_of(object, after)
}

fn warnings_of(object: Object, model: Model) -> List<Text> {
  model.at_risk(object).map(((booking, outcome)) => {
    overrun = overrun_text(outcome, "would have") else panic("what's at risk is over")
    "AT RISK {title(object, booking)}: {overrun}"
  })
}

fn listing(object: Object, bookings: [Booking]) -> List<Text> {
  if bookings.is_empty() { return ["{object.name} has no displays or loans"] }
  bookings.map(booking => details(object, booking))
}

// A file, and what the command should do with it.
type Script { model: Model, lines: List<Text> = [], expected: CommandResult = CommandResult {} }

fn Script.new(world: World) -> Script {
  var script = Script { model: Model.new(world) }
  script.lines = ["# Line numbers count these too.", "", "today {script.model.today}"]
  script.lines += script.model.rules.map((object, rule) => rule_line("object", object, rule))
  script
}

fn Script.write(edit self, line: Str, answers: [Text]) {
  @lines.push(line)
  for answer in answers { @expected.stdout.add("line {@lines.size}: {answer}\n") }
}

// Adds the step's line. If it's a mistake, the line is returned with its message instead.
fn Script.add(edit self, step: Step) -> (Text, Text)? {
  before = copy @model
  outcome = @model.run(step)
  if outcome is :mistake(message) { return (line_for(step, before), message) }
  warnings = warnings_for(step, @model)
  if outcome is :over(_, _, _, _) | :none_booked(_) or not warnings.is_empty() {
    @expected.exit_code = 1
  }

  @write(line_for(step, before), answers_for(step, outcome, before) + warnings)
  none
}

fn Script.list_objects(edit self) {
  for object in @model.rules.keys() {
    entries = listing(object, @model.bookings_of(object))
    @write("list {object.name}", entries + warnings_of(object, @model))
  }
}

fn Script.file(self) -> Text { @lines.join("\n") }

test "the command's answers and exit code agree with the model" (world: World, steps: List<Step>)
    with scenarios {
  // A mistake stops the run, so they're left out, or few histories would get far.
  var script = Script.new(world)
  for step in steps { _ = script.add(step) }
  script.list_objects()

  expect_run(script.file(), script.expected)
}

test "after any line, a list names just the reservations that are at risk" (
  world: World,
  steps: List<Step>,
) with scenarios {
  var script = Script.new(world)
  for step in steps {
    if script.add(step) is none { script.list_objects() }
  }

  expect_run(script.file(), script.expected)
}

test "the first mistake is all that the command prints" (
  world: World,
  steps: List<Step>,
  first_kept: u8,
) with scenarios {
  // Mistakes are left out before the step `first_kept`, so that one may come late in a history.
  var script = Script.new(world), stopped: CommandResult? = none
  for at, step in steps {
    (line, message) = script.add(step) else continue
    if at < Int(first_kept) % steps.size { continue }
    script.write(line, [])
    stderr = "lightbudget: line {script.lines.size}: {message}\n"
    if stopped is none { stopped = CommandResult { exit_code: 2, stderr } }
  }

  expect_run(script.file(), stopped else script.expected)
}

// Besides LF, these are all the characters at which Unicode says that a new line begins.
table OddBreak        | mark: Str {
  vertical_tab        | "\u{b}"
  form_feed           | "\u{c}"
  carriage_return     | "\r"
  next_line           | "\u{85}"
  line_separator      | "\u{2028}"
  paragraph_separator | "\u{2029}"
}

test "no kind of line break joins a request to the line before it" (
  world: World,
  steps: List<Step>,
  position: u8,
  odd: OddBreak,
  is_after_comment: Bool,
) with scenarios {
  var script = Script.new(world)
  for step in steps { _ = script.add(step) }

  // The first two lines are a comment and a blank.
  at = 2 + Int(position) % (script.lines.size - 2)
  before = if is_after_comment { "# A note" } else { "list quilt" }
  script.lines[at] = "{before}{odd.mark}{script.lines[at]}"

  complaint = "the line has a line break inside it, so save the file with LF or CR LF line endings"
  stderr = "lightbudget: line {at + 1}: {complaint}\n"
  expect_run(script.file(), CommandResult { exit_code: 2, stderr })
}

test "a spare CR or a page break at either end of a line does no harm" (
  world: World,
  steps: List<Step>,
  is_page_break: Bool,
) with scenarios {
  var script = Script.new(world)
  for step in steps { _ = script.add(step) }
  spare = if is_page_break { OddBreak.form_feed } else { OddBreak.carriage_return }
  for edit line in script.lines { line = "{spare.mark}{line}{spare.mark}\r" }

  expect_run(script.file(), script.expected)
}
