import ./samples { date, lit }

fn complaint(line: Str) -> Text {
  _ = parse(line) catch bad { return bad.message }
  "none"
}

test "each kind of line" {
  loan = Entry { label: "lyon", kind: :loan, lighting: lit("2027-03-01", "2027-03-31", 37.5, 7.25) }
  details = "T.12-1990 loan lyon 2027-03-01 to 2027-03-31 37.5 lux 7.25 hours"
  expect parse("today 2027-01-06") == :today(date("2027-01-06"))
  expect parse("object étole 15000.5 lux-hours per 365 days")
    == :object("étole", Allowance { lux_hours: 15_000.5, window_days: 365 })
  expect parse("record {details}") == :record("T.12-1990", loan)
  expect parse("reserve {details}") == :reserve(["T.12-1990"], loan)
  expect parse("  cancel\tquilt   lyon ") == :cancel("quilt", "lyon")
  expect parse("change quilt lyon 2027-03-01 to 2027-03-31 37.5 lux 7.25 hours")
    == :change("quilt", "lyon", loan.lighting)
  expect parse("correct quilt lyon 2027-03-01 to 2027-03-31 37.5 lux 7.25 hours")
    == :correct("quilt", "lyon", loan.lighting)
  expect parse("allowance quilt 0.0001 lux-hours per 1 day")
    == :allowance("quilt", Allowance { lux_hours: 0.0001, window_days: 1 })
  expect parse("list quilt") == :list("quilt")
  expect parse(each("", " \t", "# list quilt", "  #")) is none
}

test "an exhibition has one or more objects, which may have any names" {
  show = Entry { label: "loan", kind: :display, lighting: lit("2027-03-01", "2027-03-31", 50, 8) }
  details = "display loan 2027-03-01 to 2027-03-31 50 lux 8 hours"
  expect parse("reserve loan quilt display {details}")
    == :reserve(["loan", "quilt", "display"], show)
  expect parse("reserve display {details}") == :reserve(["display"], show)
  expect parse("try loan display {details}") == :ask(["loan", "display"], show)
  keyword = each("reserve", "try")
  expect complaint("{keyword} {details}")
    == "expected: {keyword} OBJECT... display|loan LABEL DATE to DATE N lux N hours"
  expect complaint("record quilt lace {details}")
    == "expected: record OBJECT display|loan LABEL DATE to DATE N lux N hours"
}

test "a line of the wrong form says what was expected" {
  expect complaint("book quilt")
    == "expected today, object, record, reserve, try, cancel, change, correct, allowance or list, but found 'book'"
  expect complaint("today") == "expected: today DATE"
  expect complaint("object quilt 15000 365") == "expected: object NAME N lux-hours per N days"
  expect complaint("cancel quilt") == "expected: cancel OBJECT LABEL"
  expect complaint(each("change q", "change q r a 2027-03-01 to 2027-03-31 50 lux 8 hours"))
    == "expected: change OBJECT LABEL DATE to DATE N lux N hours"
  expect complaint(each("correct q", "correct q loan a 2026-03-01 to 2026-03-31 50 lux 8 hours"))
    == "expected: correct OBJECT LABEL DATE to DATE N lux N hours"
  expect complaint("record q a 2026-03-01 to 2026-03-31 50 lux 8 hours")
    == "expected: record OBJECT display|loan LABEL DATE to DATE N lux N hours"
  expect complaint("allowance quilt 15000") == "expected: allowance OBJECT N lux-hours per N days"
  expect complaint("list quilt now") == "expected: list OBJECT"
  expect complaint(each("reserve", "reserve q loan a 2027-03-01 to 2027-03-31 8 hours 50 lux"))
    == "expected: reserve OBJECT... display|loan LABEL DATE to DATE N lux N hours"
  expect complaint("record q show a 2027-03-01 to 2027-03-31 50 lux 8 hours")
    == "expected display or loan, but found 'show'"
}

test "dates have to exist, and be in order" {
  expect complaint("today 2027-02-29")
    == "expected a date such as 2027-03-31, but found '2027-02-29'"
  expect complaint("record q loan a 2027-03-02 to 2027-03-01 50 lux 8 hours")
    == "the last day is before the first"
}

test "a number that's out of range or too fine is rejected, and never rounded" {
  march = "record q loan a 2027-03-01 to 2027-03-31"
  for lux in ["-1", "50.001", "dim,low", "100000000000000000", "bright"] {
    expect complaint("{march} {lux} lux 8 hours")
      == "expected 0 to 92 quadrillion lux, with at most 2 decimal places, but found '{lux}'"
  }

  for hours in ["-1", "24.01", "7.333", "7:30"] {
    expect complaint("{march} 50 lux {hours} hours")
      == "expected 0 to 24 hours, with at most 2 decimal places, but found '{hours}'"
  }

  keyword = each("object", "allowance")
  for amount in ["-1", "0.00001", "1000000000000000"] {
    expect complaint("{keyword} q {amount} lux-hours per 1 day")
      == "expected 0 to 922 trillion lux-hours, with at most 4 decimal places, but found '{amount}'"
  }

  for days in ["0", "1.5", "3652426"] {
    expect complaint("{keyword} q 1 lux-hours per {days} days")
      == "expected 1 to 3652425 days, but found '{days}'"
  }
}

test "any number with a comma, in any place for one, is told to leave it out" (
  before: u32?,
  after: u16?,
  has_decimals: Bool,
) {
  whole = if before is none and after is none {
    "0"
  } else {
    before.map(digits => "{digits}") else ""
  }

  drawn = "{whole},{after.map(digits => "{digits}") else ""}{if has_decimals { ".5" } else { "" }}"
  number = each(drawn, "1,000", "1.234.567,5")
  lights = ["{number} lux 8 hours", "50 lux {number} hours"]
  var lines = List<Text>()
  for start in [
    "record q loan a", "reserve q loan a", "try q r loan a", "change q a", "correct q a",
  ] {
    lines += lights.map(each => "{start} 2027-03-01 to 2027-03-31 {each}")
  }

  for start in ["object q", "allowance q"] {
    lines += [
      "{start} {number} lux-hours per 365 days",
      "{start} 15000 lux-hours per {number} days",
    ]
  }

  for line in lines {
    expect complaint(line) == "write '{number}' without a comma, and use a point for decimals"
  }
}

test "a point between the thousands isn't taken for a decimal point" {
  expect complaint("record q loan a 2027-03-01 to 2027-03-31 1.500 lux 8 hours")
    == "expected 0 to 92 quadrillion lux, with at most 2 decimal places, but found '1.500'"
}

test "any entry reads back as it was written" (kind: Kind, lighting: Lighting) {
  line = "reserve q {kind.name} a {lighting.period} {lighting.lux} lux {lighting.hours} hours"
  expect parse(line) == :reserve(["q"], Entry { label: "a", kind, lighting })
}
