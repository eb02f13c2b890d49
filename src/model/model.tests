// A slow model that's written from the spec, and calls none of the program's code. Its world is a
// few weeks long, so that displays and windows often overlap and often tie.
import time { Date }

type Small = Int where 0 <= it <= 4
type Offset = Int where 0 <= it <= 9
type Nudge = Int where -1 <= it <= 1
pub type Wait = Int where -2 <= it <= 4
pub type Label = a | b | c | d | e | f

// A history begins with the quilt and the drawing, and may add the sampler.
pub type Object = quilt | drawing | sampler

// An object's lux and hours are multiples of these hundredths, and its limit is a multiple of their
// product. So even fractions often land exactly on the limit, or a ten-thousandth away from it.
table Scale | lux: Int  | hours: Int {
  whole     | 100       | 100
  finest    | 1         | 1
  uneven    | 3755      | 175
  bright    | 1_000_001 | 600
}

pub data Rule { scale: Scale, size: Offset, nudge: Nudge, extra_days: Offset }

// The limit is in ten-thousandths of a lux-hour, like every total here.
pub fn Rule.limit(self) -> Int { max(@size * 4 * @scale.lux * @scale.hours + @nudge, 0) }
pub fn Rule.window_days(self) -> Int { @extra_days + 1 }

pub table Season | first_today: Date {
  day_zero       | Date { year: 1970, month: 1, day: 1 }
  new_year       | Date { year: 2026, month: 12, day: 29 }
  leap_day       | Date { year: 2028, month: 2, day: 26 }
}

pub data World { season: Season, quilt: Rule, drawing: Rule }

pub data Request {
  label: Label,
  is_loan: Bool,
  offset: Offset,
  extra_days: Small,
  lux: Small,
  hours: Small,
}

// A change often keeps the first day or the lights, which a request would seldom hit on by chance.
pub data Change { request: Request, keeps_first: Bool, keeps_lights: Bool }

pub type Action =
  | record(Request)
  | reserve(Request)
  | cancel(Label)
  | change(Change)
  | correct(Request)
  | allow(Rule)

pub type Group = lone | pair | reversed | trio | repeated

pub fn Group.objects(self) -> List<Object> {
  match self {
    :lone => [:quilt]
    :pair => [:quilt, :drawing]
    :reversed => [:drawing, :quilt]
    :trio => [:drawing, :sampler, :quilt]
    :repeated => [:quilt, :drawing, :quilt]
  }
}

pub fn Group.names(self) -> List<Text> { @objects().map(object => "{object.name}") }

pub type Step =
  | act(Object, Action)
  | exhibit(Group, Request)
  | ask(Group, Request)
  | wait(Wait)
  | add(Object, Rule)

// A request in full. Its lux and hours are in hundredths.
pub data Booking { label: Label, is_loan: Bool, first: Date, last: Date, lux: Int, hours: Int }

pub type Outcome =
  | done
  | over(first: Date, last: Date, total: Int, excess: Int)
  | freed(first: Date, last: Date)
  | none_booked(List<Outcome>)
  | advice(List<Finding>, offers: List<Booking?>)
  | mistake(Text)

// What a try finds for one object. `outcome` is done if it fits, and only then is there a spare.
pub data Finding { outcome: Outcome, spare: Int?, is_rescue: Bool }

// The model keeps a row for each day on which a display is lit.
pub data LitDay { object: Object, label: Label, is_loan: Bool, date: Date, lux: Int, hours: Int }

pub data Model { today: Date, rules: Map<Object, Rule>, rows: List<LitDay> }

pub fn Model.new(world: World) -> Model {
  rules = Map.of_pairs([(Object.quilt, world.quilt), (Object.drawing, world.drawing)])
  Model { today: world.season.first_today, rules, rows: [] }
}

pub fn days_after(date: Date, days: Int) -> Date {
  date.plus_days(days) else panic("a history is far from the calendar's ends")
}

// A reservation begins `offset` days after the day before yesterday, and a record or a correction
// that long before today.
pub fn Model.booking(self, object: Object, request: Request, is_past: Bool) -> Booking {
  scale = @rules.get(object)?.scale else Scale.whole
  first = days_after(@today, if is_past { -request.offset } else { request.offset - 2 })
  Booking {
    label: request.label,
    is_loan: request.is_loan,
    first,
    last: days_after(first, request.extra_days),
    lux: request.lux * scale.lux,
    hours: request.hours * scale.hours,
  }
}

// An exhibition is lit on the scale of its first object.
pub fn Model.show(self, group: Group, request: Request) -> Booking {
  @booking(group.objects()[0], request, false)
}

// What the change would make of the booking that has its label.
pub fn Model.changed(self, object: Object, change: Change) -> Booking {
  drawn = @booking(object, change.request, false)
  booked = @bookings_of(object).first_where(each => each.label == drawn.label) else return drawn
  first = if change.keeps_first { booked.first } else { drawn.first }
  lights = if change.keeps_lights { booked } else { drawn }
  Booking { ..booked, first, last: max(first, drawn.last), lux: lights.lux, hours: lights.hours }
}

// An object keeps its scale, so that its old light often lands near its new limit.
pub fn Model.new_rule(self, object: Object, drawn: Rule) -> Rule {
  Rule { ..drawn, scale: @rules.get(object)?.scale else drawn.scale }
}

pub fn Booking.rows(self, object: Object) -> List<LitDay> {
  @first.through(@last).map(date => {
    LitDay { object, label: @label, is_loan: @is_loan, date, lux: @lux, hours: @hours }
  })
}

pub fn Model.rows_of(self, object: Object) -> List<LitDay> {
  @rows.filter(row => row.object == object)
}

// Gathers each label's rows, by their first day, and then in the order that they were booked.
pub fn Model.bookings_of(self, object: Object) -> List<Booking> {
  rows = @rows_of(object)
  firsts =
    rows.filter(row => not rows.any(other => other.label == row.label and other.date < row.date))
  firsts.sorted_by(row => row.date).map(row => {
    Booking {
      label: row.label,
      is_loan: row.is_loan,
      first: row.date,
      last: days_after(row.date, rows.count(other => other.label == row.label) - 1),
      lux: row.lux,
      hours: row.hours,
    }
  })
}

// Adds up every window that touches the booking, and returns the first of the worst.
fn heaviest(rule: Rule, rows: [LitDay], booking: Booking) -> (Date, Date, Int) {
  var worst = (booking.first, booking.last, -1)
  for first in days_after(booking.first, -20).through(days_after(booking.last, 20)) {
    last = days_after(first, rule.window_days() - 1)
    if not first.through(last).any(date => booking.first <= date <= booking.last) { continue }
    total = rows.filter(row => first <= row.date <= last).sum(row => row.lux * row.hours)
    if total > worst.2 { worst = (first, last, total) }
  }

  worst
}

fn verdict(rule: Rule, rows: [LitDay], booking: Booking) -> Outcome {
  (first, last, total) = heaviest(rule, rows, booking)
  if total > rule.limit() { :over(first, last, total, total - rule.limit()) } else { :done }
}

// Judges each booking's days from today on, and returns those that touch a window that's over.
pub fn Model.at_risk(self, object: Object) -> List<(Booking, Outcome)> {
  @bookings_of(object).filter_map(booking => {
    if booking.last < @today { return none }
    remaining = Booking { ..booking, first: max(booking.first, @today) }
    outcome = verdict(@rules[object], @rows_of(object), remaining)
    if outcome is :done { none } else { (booking, outcome) }
  })
}

fn Model.book(edit self, object: Object, booking: Booking, is_past: Bool) -> Outcome {
  if is_past and booking.last >= @today {
    return :mistake("a past display has to end before today")
  }

  if not is_past and booking.first < @today {
    return :mistake("a reservation can't begin before today")
  }

  if @rows_of(object).any(row => row.label == booking.label) {
    return :mistake("the object already has a display or loan with that label")
  }

  outcome = verdict(@rules[object], @rows_of(object) + booking.rows(object), booking)
  if is_past or outcome is :done { @rows += booking.rows(object) }
  outcome
}

fn Model.group_mistake(self, group: Group) -> Outcome? {
  if group is :repeated { return :mistake("an object is named twice") }
  if group.objects().all(object => @rules.has(object)) { return none }
  :mistake("there's no object with that name")
}

// Books the objects one at a time, and then takes it all back unless each was accepted.
fn Model.exhibit(edit self, group: Group, request: Request) -> Outcome {
  if @group_mistake(group) is some(mistake) { return mistake }
  before = copy @rows
  show = @show(group, request)
  outcomes = group.objects().map(object => @book(object, show, false))
  if outcomes.all(outcome => outcome is :done) { return :done }
  @rows = before
  outcomes.first_where(outcome => outcome is :mistake(_)) else :none_booked(outcomes)
}

// The object's rows with the show's, which take the place of its label's rows from today on.
fn Model.rows_with(self, object: Object, show: Booking) -> List<LitDay> {
  @rows_of(object).filter(row => row.label != show.label or row.date < @today) + show.rows(object)
}

fn Model.accepts(self, group: Group, show: Booking) -> Bool {
  group.objects().all(object => verdict(@rules[object], @rows_with(object, show), show) is :done)
}

// Returns the accepted show with the largest amount from 1 to `most`. There are too many amounts to
// try them all, so it halves the range.
fn Model.largest(self, group: Group, most: Int, with_amount: fn(Int) -> Booking) -> Booking? {
  var good = 0, bad = most + 1
  while bad - good > 1 {
    middle = (good + bad) / 2
    if @accepts(group, with_amount(middle)) { good = middle } else { bad = middle }
  }

  if good == 0 { none } else { with_amount(good) }
}

// No reservation ends more than 11 days after today, and no window is longer than 10. So if a show
// can't open within 25 days, it never can.
fn Model.postponed(self, group: Group, show: Booking) -> Booking? {
  for days in 1..=25 {
    moved = Booking {
      ..show,
      first: days_after(show.first, days),
      last: days_after(show.last, days),
    }

    if @accepts(group, moved) { return moved }
  }

  none
}

// Returns the offers in the order that they're printed.
fn Model.offers(self, group: Group, show: Booking) -> List<Booking?> {
  closings = show.first.through(show.last).map(last => Booking { ..show, last })
  [
    closings.filter(each => @accepts(group, each)).last(),
    @largest(group, show.lux, lux => Booking { ..show, lux }),
    @largest(group, show.hours, hours => Booking { ..show, hours }),
    @postponed(group, show),
  ]
}

fn Model.ask(self, group: Group, request: Request) -> Outcome {
  if @group_mistake(group) is some(mistake) { return mistake }
  show = @show(group, request)
  if show.first < @today { return :mistake("a reservation can't begin before today") }

  var findings = List<Finding>()
  for object in group.objects() {
    labeled = @rows_of(object).filter(row => row.label == show.label)
    is_rescue = labeled.any(row => row.date >= @today)
    if not is_rescue and not labeled.is_empty() {
      return :mistake("the object already has a display or loan with that label")
    }

    rule = @rules[object]
    rows = @rows_with(object, show)
    spare = rule.limit() - heaviest(rule, rows, show).2
    findings.push(Finding {
      outcome: verdict(rule, rows, show),
      spare: if spare >= 0 { spare } else { none },
      is_rescue,
    })
  }

  if findings.all(finding => finding.outcome is :done) { return :advice(findings, []) }
  :advice(findings, @offers(group, show))
}

fn Model.cancel(edit self, object: Object, label: Label) -> Outcome {
  rows = @rows_of(object).filter(row => row.label == label)
  if rows.is_empty() {
    return :mistake("the object has no display or loan with that label")
  }

  unlit = rows.filter(row => row.date >= @today)
  if unlit.is_empty() {
    return :mistake("that display or loan has ended, so it can't be canceled")
  }

  @rows.retain(row => not unlit.has(row))
  :freed(unlit[0].date, unlit[unlit.size - 1].date)
}

// The display's rows give way to new ones in the same place, and no other row is touched.
fn Model.correct(edit self, object: Object, request: Request) -> Outcome {
  at = @rows.find_where(row => row.object == object and row.label == request.label)
    else return :mistake("the object has no display or loan with that label")
  rows = @rows_of(object).filter(row => row.label == request.label)
  if rows.any(row => row.date >= @today) {
    return :mistake(
      "that display or loan hasn't ended, so it can't be corrected. If it has had more light than was booked, record the extra under a new label"
    )
  }

  booking = Booking { ..@booking(object, request, true), is_loan: rows[0].is_loan }
  if booking.last >= @today { return :mistake("a past display has to end before today") }

  @rows = @rows[..at] + booking.rows(object) + @rows[at..].filter(row => not rows.has(row))
  verdict(@rules[object], @rows_of(object), booking)
}

fn Model.change(edit self, object: Object, booking: Booking) -> Outcome {
  at = @rows.find_where(row => row.object == object and row.label == booking.label)
    else return :mistake("the object has no display or loan with that label")
  rows = @rows_of(object).filter(row => row.label == booking.label)
  if rows.all(row => row.date < @today) {
    return :mistake("that display or loan has ended, so it can't be changed")
  }

  booked = rows[0]
  is_as_booked =
    (booking.first, booking.lux, booking.hours) == (booked.date, booked.lux, booked.hours)
  if booked.date < @today and not is_as_booked {
    return :mistake(
      "that display or loan has begun, so only its last day can be changed. Write its first day and lights as booked"
    )
  }

  ends = [(booked.date, booking.first), (rows[rows.size - 1].date, booking.last)]
  if ends.any(((was, wanted)) => wanted != was and wanted < @today) {
    return :mistake("a first or last day can't be moved to before today")
  }

  after = @rows[..at] + booking.rows(object) + @rows[at..].filter(row => not rows.has(row))
  remaining = Booking { ..booking, first: max(booking.first, @today) }
  outcome = verdict(@rules[object], after.filter(row => row.object == object), remaining)
  if outcome is :done { @rows = after }
  outcome
}

pub fn Model.run(edit self, step: Step) -> Outcome {
  match step {
    :act(object, _) if not @rules.has(object) => :mistake("there's no object with that name")
    :act(object, :record(request)) => @book(object, @booking(object, request, true), true)
    :act(object, :reserve(request)) => @book(object, @booking(object, request, false), false)
    :act(object, :cancel(label)) => @cancel(object, label)
    :act(object, :change(change)) => @change(object, @changed(object, change))
    :act(object, :correct(request)) => @correct(object, request)
    :act(object, :allow(drawn)) => {
      @rules[object] = @new_rule(object, drawn)
      :done
    }
    :exhibit(group, request) => @exhibit(group, request)
    :ask(group, request) => @ask(group, request)
    :wait(days) if days < 0 => :mistake("today can't move backward")
    :wait(days) => {
      @today = days_after(@today, days)
      :done
    }
    :add(object, _) if @rules.has(object) => :mistake("there's already an object with that name")
    :add(object, rule) => {
      @rules[object] = rule
      :done
    }
  }
}
