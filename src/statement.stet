// Reads one line of the command's file. ../README.md describes the format.
import time { Date }
import unicode
import ./budget { Entry, Kind }
import ./light { Allowance, Lighting, Period, WindowDays }

pub type Statement =
  | today(Date)
  | object(name: Text, Allowance)
  | record(object: Text, Entry)
  | reserve(objects: List<Text>, Entry)
  | ask(objects: List<Text>, Entry)
  | cancel(object: Text, label: Text)
  | change(object: Text, label: Text, Lighting)
  | correct(object: Text, label: Text, Lighting)
  | allowance(object: Text, Allowance)
  | list(object: Text)

pub data BadLine { message: Text }

const lighting_form = "DATE to DATE N lux N hours"

// Returns none for a blank line or a comment.
pub fn parse(line: Str) -> Statement? {
  // An editor may show this as two lines. If the first were a comment, the second would be skipped.
  if unicode.trim(line).chars.any(char => is_line_break(char)) {
    fail BadLine {
      message: "the line has a line break inside it, so save the file with LF or CR LF line endings",
    }
  }

  words = line.words().list()
  keyword = try words.first()
  if keyword.starts_with("#") { return none }

  match words {
    ["today", date] => :today(parse_date(date))
    ["object", name, amount, "lux-hours", "per", days, "days" | "day"] =>
      :object(name, parse_allowance(amount, days))
    ["record", object, ..] => :record(object, parse_entry(keyword, words[2..]))
    ["reserve" | "try", ..] => {
      (objects, entry) = parse_exhibition(keyword, words[1..])
      if keyword == "try" { :ask(objects, entry) } else { :reserve(objects, entry) }
    }
    ["cancel", object, label] => :cancel(object, label)
    ["change", object, label, ..] => :change(object, label, parse_lighting(keyword, words[3..]))
    ["correct", object, label, ..] => :correct(object, label, parse_lighting(keyword, words[3..]))
    ["allowance", object, amount, "lux-hours", "per", days, "days" | "day"] =>
      :allowance(object, parse_allowance(amount, days))
    ["list", object] => :list(object)
    else => fail wrong_form(keyword)
  }
}

fn is_line_break(char: Char) -> Bool { char is '\n'..='\r' | '\u{85}' | '\u{2028}' | '\u{2029}' }

fn wrong_form(keyword: Str) -> BadLine {
  message = match keyword {
    "today" => "expected: today DATE"
    "object" => "expected: object NAME N lux-hours per N days"
    "record" => "expected: record OBJECT display|loan LABEL {lighting_form}"
    "reserve" | "try" => "expected: {keyword} OBJECT... display|loan LABEL {lighting_form}"
    "cancel" => "expected: cancel OBJECT LABEL"
    "change" | "correct" => "expected: {keyword} OBJECT LABEL {lighting_form}"
    "allowance" => "expected: allowance OBJECT N lux-hours per N days"
    "list" => "expected: list OBJECT"
    else => "expected today, object, record, reserve, try, cancel, change, correct, allowance or list, but found '{keyword}'"
  }

  BadLine { message }
}

fn wrong_word(expected: Str, word: Str) -> BadLine {
  BadLine { message: "expected {expected}, but found '{word}'" }
}

// A comma may be meant to group the thousands or to begin the decimals, so it's never guessed at.
fn wrong_number(expected: Str, word: Str) -> BadLine {
  if word.has(',') and word.bytes.any(byte => byte.is_digit()) {
    return BadLine { message: "write '{word}' without a comma, and use a point for decimals" }
  }

  wrong_word(expected, word)
}

fn parse_allowance(amount: Str, days: Str) -> Allowance {
  Allowance {
    lux_hours: light.read_lux_hours(amount)
      else fail wrong_number("0 to 922 trillion lux-hours, with at most 4 decimal places", amount),
    window_days: parse_window_days(days)
      else fail wrong_number("1 to {light.max_window_days} days", days),
  }
}

fn parse_window_days(word: Str) -> WindowDays? { WindowDays.of(try word.to_int()) }

const entry_words = 9

// The entry is found by counting from the end, since an object may be named `display` or `loan`.
fn parse_exhibition(keyword: Str, words: [Str]) -> (List<Text>, Entry) {
  count = words.size - entry_words
  if count < 1 { fail wrong_form(keyword) }
  (words[..count].map(word => copy word), parse_entry(keyword, words[count..]))
}

fn parse_entry(keyword: Str, words: [Str]) -> Entry {
  // The whole form is matched first, so that a line with no kind isn't blamed for its label.
  [kind, label, _, "to", _, _, "lux", _, "hours" | "hour"] = words else fail wrong_form(keyword)
  Entry {
    kind: Kind.from_name(kind) else fail wrong_word("display or loan", kind),
    label,
    lighting: parse_lighting(keyword, words[2..]),
  }
}

fn parse_lighting(keyword: Str, words: [Str]) -> Lighting {
  [first, "to", last, lux, "lux", hours, "hours" | "hour"] = words else fail wrong_form(keyword)
  Lighting {
    period: Period.between(parse_date(first), parse_date(last))
      else fail BadLine { message: "the last day is before the first" },
    lux: light.read_lux(lux)
      else fail wrong_number("0 to 92 quadrillion lux, with at most 2 decimal places", lux),
    hours: light.read_hours(hours)
      else fail wrong_number("0 to 24 hours, with at most 2 decimal places", hours),
  }
}

fn parse_date(word: Str) -> Date {
  Date.parse(word) else fail wrong_word("a date such as 2027-03-31", word)
}
