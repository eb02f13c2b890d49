// Compares the library with a slow model that's written from the spec, and calls none of its code.
// The world is a few weeks long, so that displays and windows often overlap and often tie.
import time { Date }
import ./budget { Entry, Mistake, Overrun, Refusal }
import ./collection { Collection }
import ./light { Allowance, DailyHours, Lighting, Lux, LuxHours, Period }

type Small = Int where 0 <= it <= 4
type Offset = Int where 0 <= it <= 9
type Label = a | b | c | d | e | f

// It begins `offset` days after the day before yesterday, or for a record, that long before today.
data Request { label: Label, offset: Offset, extra_days: Small, lux: Small, hours: Small }

type Step = record(Request) | reserve(Request) | cancel(Label) | wait(Small)

// The model keeps a row for each day on which a display is lit.
data LitDay { label: Label, day: Int, lux_hours: Int }

type Model { limit: Int, window_days: Int, today: Int = 0, rows: List<LitDay> = [] }

// Adds up every window that touches the days `first..=last`, and describes the first of the worst.
fn Model.verdict(self, rows: [LitDay], first: Int, last: Int) -> Text {
  var verdict = "fits", most = @limit
  for start in first - 20..last + 20 {
    days = List.filled_by(@window_days, i => start + i)
    if not days.any(day => first <= day <= last) { continue }
    total = rows.filter(row => days.has(row.day)).sum(row => row.lux_hours)
    if total > most {
      most = total
      verdict = "{total} from day {start} is {total - @limit} over"
    }
  }

  verdict
}

fn Model.add(edit self, request: Request, first: Int, is_past: Bool) -> Text {
  last = first + request.extra_days
  if is_past and last >= @today or not is_past and first < @today { return "mistake" }
  if @rows.any(row => row.label == request.label) { return "mistake" }

  var rows = copy @rows
  for day in first..=last {
    rows.push(LitDay { label: request.label, day, lux_hours: request.lux * request.hours })
  }

  verdict = @verdict(rows, first, last)
  if is_past or verdict == "fits" { @rows = rows }
  verdict
}

fn Model.cancel(edit self, label: Label) -> Text {
  today = @today
  freed = @rows.count(row => row.label == label and row.day >= today)
  @rows.retain(row => row.label != label or row.day < today)
  if freed == 0 { "mistake" } else { "freed {freed}" }
}

fn entry_for(request: Request, first: Int) -> Entry {
  period = Period { first, last: first + request.extra_days }
  lighting = Lighting { period, lux: Lux(request.lux), hours: DailyHours(request.hours) }
  Entry { label: request.label.name, kind: :display, lighting }
}

fn describe(overrun: Overrun?) -> Text {
  some(worst) = overrun else return "fits"
  "{worst.window.exposure} from day {worst.window.start} is {worst.excess} over"
}

fn record(edit collection: Collection, entry: Entry) -> Text {
  describe(collection.record("quilt", entry)) catch Mistake(_) { "mistake" }
}

fn reserve(edit collection: Collection, entry: Entry) -> Text {
  {
    collection.reserve("quilt", entry) catch Refusal(refusal) { return describe(refusal.worst) }
  } catch Mistake(_) {
    return "mistake"
  }

  "fits"
}

fn cancel(edit collection: Collection, label: Label) -> Text {
  freed = collection.cancel("quilt", label.name) catch Mistake(_) { return "mistake" }
  "freed {freed.last - freed.first + 1}"
}

fn rows_of(collection: Collection) -> List<LitDay> {
  var rows = List<LitDay>()
  for entry in collection.budget("quilt").entries {
    label = Label.from_name(entry.label) else panic("the test made that label")
    lux_hours = entry.lighting.lux.to_int(:down) * entry.lighting.hours.to_int(:down)
    for day in entry.lighting.period.first..=entry.lighting.period.last {
      rows.push(LitDay { label, day, lux_hours })
    }
  }

  rows
}

test "the library agrees with the model" (limit: Offset, extra_days: Offset, steps: List<Step>) {
  var model = Model { limit: limit * 4, window_days: extra_days + 1 }
  var collection = Collection.new(Date.from_day_number(0))
  allowance = Allowance { lux_hours: LuxHours(model.limit), window_days: model.window_days }
  collection.add_object("quilt", allowance)

  for step in steps {
    match step {
      :record(request) => {
        first = model.today - request.offset
        expect record(edit collection, entry_for(request, first)) == model.add(request, first, true)
      }
      :reserve(request) => {
        first = model.today - 2 + request.offset
        expect reserve(edit collection, entry_for(request, first))
          == model.add(request, first, false)
      }
      :cancel(label) => expect cancel(edit collection, label) == model.cancel(label)
      :wait(days) => {
        model.today += days
        collection.advance_to(Date.from_day_number(model.today))
      }
    }

    expect rows_of(collection) == model.rows
  }
}
