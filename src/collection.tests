import ./samples { date, lit }

const yearly = Allowance { lux_hours: 12_000, window_days: 365 }

fn april() -> Entry {
  Entry { label: "spring", kind: :display, lighting: lit("2027-04-01", "2027-04-30", 50, 8) }
}

fn two_objects() -> Collection {
  var collection = Collection.new(date("2027-01-01"))
  for object in ["sampler", "drawing"] { collection.add_object(object, yearly) }
  collection
}

test "each object has its own budget and its own labels" {
  var collection = two_objects()
  collection.reserve("sampler", april())
  collection.reserve("drawing", april())
  _ = collection.cancel("sampler", "spring")
  expect collection.budget("sampler").entries.is_empty()
  expect collection.budget("drawing").entries == [april()]
}

test "adding an object again doesn't wipe its history" {
  var collection = two_objects()
  collection.reserve("sampler", april())
  expect collection.add_object("sampler", yearly) fails CollectionMistake.name_taken
  expect collection.budget("sampler").entries == [april()]
}

test "an object has to be added first" {
  var collection = two_objects()
  expect collection.reserve("quilt", april()) fails CollectionMistake.unknown_object
  expect collection.record("quilt", april()) fails CollectionMistake.unknown_object
  expect collection.cancel("quilt", "spring") fails CollectionMistake.unknown_object
  expect collection.correct("quilt", "a", april().lighting) fails CollectionMistake.unknown_object
  expect collection.change("quilt", "a", april().lighting) fails CollectionMistake.unknown_object
  expect collection.change_allowance("quilt", yearly) fails CollectionMistake.unknown_object
  expect collection.at_risk("quilt") fails CollectionMistake.unknown_object
}

test "a display that has ended can't be canceled by backdating" {
  var collection = two_objects()
  collection.reserve("sampler", april())
  collection.advance_to(date("2027-05-01"))
  collection.advance_to(date("2027-05-01"))
  expect collection.advance_to(date("2027-04-30")) fails :today_goes_back
  expect collection.cancel("sampler", "spring") fails budget.Mistake.already_over
}

test "an exhibition is booked for every object, and canceled for one at a time" {
  var collection = two_objects()
  collection.reserve_together(["drawing", "sampler"], april())
  expect collection.budget(each("drawing", "sampler")).entries == [april()]
  _ = collection.cancel("sampler", "spring")
  expect collection.budget("drawing").entries == [april()]
}

test "an exhibition that one object can't take is booked for none" {
  var collection = two_objects(), excesses = List<Text>()
  collection.add_object("lace", Allowance { ..yearly, lux_hours: 11_999 })
  before = copy collection
  collection.reserve_together(
    ["sampler", "lace", "drawing"],
    april(),
  ) catch ExhibitionRefusal(refusal) {
    excesses = refusal.overruns.map(overrun => overrun.map(worst => "{worst.excess}") else "fits")
  }

  expect excesses == ["fits", "1", "fits"]
  expect collection == before
}

test "a mistake about any object of an exhibition outranks a refusal, and books none" {
  var collection = two_objects()
  collection.add_object("lace", Allowance { ..yearly, lux_hours: 0 })
  collection.reserve("drawing", april())
  before = copy collection
  first: Text = each("sampler", "lace")
  expect collection.reserve_together([], april()) fails CollectionMistake.no_objects
  expect collection.reserve_together(
    [first, "quilt"],
    april(),
  ) fails CollectionMistake.unknown_object
  expect collection.reserve_together([first, first], april()) fails CollectionMistake.named_twice
  expect collection.reserve_together([first, "drawing"], april()) fails Mistake.label_taken
  expect collection == before
}
