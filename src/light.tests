import ./samples { date, lit, period }

test "a period may be one day long, but can't run backward" {
  expect "{period("2028-02-29", "2028-02-29")}" == "2028-02-29 to 2028-02-29"
  expect Period.between(date("2027-03-02"), date("2027-03-01")) is none
}

test "a day's light is the brightness times the hours, exactly" {
  for (lux, hours, expected) in [(Lux(50), DailyHours(8), "400"), (37.55, 7.25, "272.2375")] {
    units = lit("2027-03-01", "2027-03-31", lux, hours).daily_units()
    expect Exposure { units }.text() == expected
  }
}

type Whole = Int where 0 <= it <= 23
type Digit = Int where 0 <= it <= 9
type Digits = List<Digit> where it.size <= 4
type Zeros = Int where 0 <= it <= 5

test "an amount is read exactly, unless it's written with too many decimal places" (
  whole: Whole,
  digits: Digits,
  zeros: Zeros,
) {
  fraction = digits.map(digit => "{digit}").join("") + "0".repeat(zeros)
  text = "{whole}.{fraction}"
  for (units, places) in [
    (read_lux(text)?.units, 2),
    (read_hours(text)?.units, 2),
    (read_lux_hours(text)?.units, 4),
  ] {
    if fraction.size > places {
      expect units is none
    } else {
      expect units == "{whole}{fraction.pad_end(places, '0')}".to_int()
    }
  }
}

test "an exposure prints in lux-hours" {
  expect Exposure { units: 0 }.text() == "0"
  expect Exposure { units: 1 }.text() == "0.0001"
  expect Exposure { units: -5000 }.text() == "-0.5"
  expect Exposure { units: 120_005_000 }.text() == "12,000.5"
  expect Exposure { units: 1 << 70 }.text() == "118,059,162,071,741,130.3424"
}

test "the lowest exposure prints too" {
  expect Exposure { units: -(1 << 126) - (1 << 126) }.text()
    == "-17,014,118,346,046,923,173,168,730,371,588,410.5728"
}
