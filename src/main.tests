// How the command deals with files, bad lines, its output and its exit code, on a simulated
// machine. The answers to each kind of line are tested in examples/ and model/.
import tasks
import server/scenarios { CommandResult, run_command, start_command, write_file }

const heading = "today 2027-01-06\nobject quilt 15000 lux-hours per 365 days\n"

const season = """
  # A comment, and then a blank line.

  record quilt display autumn 2026-10-01 to 2026-10-20 50 lux 8 hours
  reserve quilt loan lyon 2027-11-01 to 2027-11-30 50 lux 8 hours
  reserve quilt display spring 2027-03-01 to 2027-03-10 50 lux 8 hours
  reserve quilt display spring 2027-03-01 to 2027-03-10 37.5 lux 8 hours
  today 2027-03-04
  cancel quilt spring
  list quilt
  """

fn with_tool(scene: fn()) {
  scenarios.run(main, autostart: false, files: [("season", heading + season)], scene)
}

// Runs these lines after the heading, so the first of them is line 3.
fn run_lines(lines: [Str]) -> CommandResult { run_command("", input: heading + lines.join("\n")) }

fn rejected(message: Str) -> CommandResult {
  CommandResult { exit_code: 2, stderr: "lightbudget: {message}\n" }
}

test "a season with a refusal, a dimmer second try and an early closing" with scenarios {
  stdout = """
    line 5: recorded quilt display autumn
    line 6: reserved quilt loan lyon
    line 7: REFUSED quilt display spring: 2026-12-01 to 2027-11-30 would have 16,000 lux-hours, 1,000 too many
    line 8: reserved quilt display spring
    line 10: canceled quilt spring, which frees 2027-03-04 to 2027-03-10
    line 11: quilt display autumn 2026-10-01 to 2026-10-20 50 lux 8 hours
    line 11: quilt display spring 2027-03-01 to 2027-03-03 37.5 lux 8 hours
    line 11: quilt loan lyon 2027-11-01 to 2027-11-30 50 lux 8 hours

    """
  with_tool(() => {
    expect run_command("season") == CommandResult { exit_code: 1, stdout }
  })
}

test "a file with nothing over the allowance exits with 0" with scenarios {
  with_tool(() => {
    expect run_command("", input: "") == CommandResult {}
    expect run_lines(["list quilt"])
      == CommandResult { stdout: "line 3: quilt has no displays or loans\n" }
    expect run_lines(["reserve quilt loan a 2027-01-06 to 2027-01-15 150 lux 10 hours"])
      == CommandResult { stdout: "line 3: reserved quilt loan a\n" }
  })
}

test "a bad line stops the run, and no booking is confirmed" with scenarios {
  booking = "reserve quilt loan a 2027-03-01 to 2027-03-02 50 lux 8 hours"
  with_tool(() => {
    expect run_lines(["record qiult loan b 2026-12-01 to 2026-12-31 50 lux 8 hours", booking])
      == rejected("line 3: there's no object with that name")
    expect run_lines([booking, booking])
      == rejected("line 4: the object already has a display or loan with that label")
    expect run_lines([booking, "today 2027-01-05"]) == rejected("line 4: today can't move backward")
    expect run_lines([booking, "cancel"]) == rejected("line 4: expected: cancel OBJECT LABEL")
    expect run_command("", input: booking) == rejected("line 1: expected a today line first")
  })
}

test "an allowance that's written as it's printed is told about its comma" with scenarios {
  with_tool(() => {
    expect run_lines(["object lace 15,000 lux-hours per 365 days"])
      == rejected("line 3: write '15,000' without a comma, and use a point for decimals")
  })
}

test "a file with CR LF line endings may have comments and blank lines" with scenarios {
  lines = """
    # Textiles

    today 2027-01-06
    object quilt 400 lux-hours per 1 day
    reserve quilt display hall 2027-01-06 to 2027-01-31 50 lux 8 hours

    """
  with_tool(() => {
    write_file("season.txt", lines.replace("\n", "\r\n"))
    expect run_command("season.txt")
      == CommandResult { stdout: "line 5: reserved quilt display hall\n" }
  })
}

test "odd files" with scenarios {
  with_tool(() => {
    write_file(
      "windows",
      "\u{feff}today 2027-01-06\r\nobject \u{1b} 1 lux-hours per 1 day\r\nlist \u{1b}\r\n",
    )
    expect run_command("windows")
      == CommandResult { stdout: "line 3: \u{fffd} has no displays or loans\n" }
    write_file("binary", [0xff])
    expect run_command("binary") == rejected("line 1: the line isn't UTF-8")
    expect run_command("missing") == rejected("\"missing\": no such file or folder")
  })
}

test "a comment can't hide the lines after it" with scenarios {
  record = "record quilt loan a 2026-12-01 to 2026-12-31 50 lux 8 hours"
  booking = "reserve quilt loan b 2027-03-01 to 2027-03-31 50 lux 8 hours"
  complaint = "the line has a line break inside it, so save the file with LF or CR LF line endings"
  with_tool(() => {
    expect run_lines(["# Last winter\r{record}", booking]) == rejected("line 3: {complaint}")
    expect run_command("", input: "# Our budget\n{heading}{season}".replace("\n", "\r"))
      == rejected("line 1: {complaint}")
  })
}

// Changes one byte of a valid file, or cuts the file there.
test "damaged input doesn't crash or hang the program" (position: u16, new_byte: u8?) {
  question = "\ntry quilt loan lyon 2027-11-01 to 2027-12-31 50 lux 8 hours"
  change = "\nchange quilt lyon 2027-11-15 to 2027-12-14 50 lux 8 hours"
  var input = concat([heading, season, question, change])
  index = Int(position) % input.size
  if new_byte is some(byte) { input[index] = byte } else { input.truncate(index) }
  _ = tasks.isolated(limits: tasks.Limits { cpu: :total(10s), memory: 1 << 28 }, () => {
    var run = Journal.new()
    for line in input.split('\n') {
      run.run_line(line) catch _ { break }
    }

    run.line_number
  })
}

test "a reader that goes away ends the tool with 141" with scenarios {
  with_tool(() => {
    process = start_command("season")
    process.close_output()
    expect process.wait_for_exit(1m) == 141
  })
}
