import ./samples { date, lit }

const yearly = Allowance { lux_hours: 12_000, window_days: 365 }

fn april() -> Entry {
  Entry { label: "spring", kind: :display, lighting: lit("2027-04-01", "2027-04-30", 50, 8) }
}

fn two_objects() -> Collection {
  var collection = Collection.new(date("2027-01-01"))
  for object in ["sampler", "drawing"] { collection.add_object(object, yearly) }
  collection
}

test "each object has its own budget and its own labels" {
  var collection = two_objects()
  collection.reserve("sampler", april())
  collection.reserve("drawing", april())
  _ = collection.cancel("sampler", "spring")
  expect collection.budget("sampler").entries.is_empty()
  expect collection.budget("drawing").entries == [april()]
}

test "adding an object again doesn't wipe its history" {
  var collection = two_objects()
  collection.reserve("sampler", april())
  expect collection.add_object("sampler", yearly) fails CollectionMistake.name_taken
  expect collection.budget("sampler").entries == [april()]
}

test "an object has to be added first" {
  var collection = two_objects()
  expect collection.reserve("quilt", april()) fails CollectionMistake.unknown_object
  expect collection.record("quilt", april()) fails CollectionMistake.unknown_object
  expect collection.cancel("quilt", "spring") fails CollectionMistake.unknown_object
  expect collection.correct("quilt", "a", april().lighting) fails CollectionMistake.unknown_object
  expect collection.change_allowance("quilt", yearly) fails CollectionMistake.unknown_object
  expect collection.at_risk("quilt") fails CollectionMistake.unknown_object
}

test "a display that has ended can't be canceled by backdating" {
  var collection = two_objects()
  collection.reserve("sampler", april())
  collection.advance_to(date("2027-05-01"))
  collection.advance_to(date("2027-05-01"))
  expect collection.advance_to(date("2027-04-30")) fails :today_goes_back
  expect collection.cancel("sampler", "spring") fails budget.Mistake.already_over
}
