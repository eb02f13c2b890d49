// lightbudget [FILE]
//
// Runs a budget file, and prints the answer to each of its requests.
import cli
import io
import system
import ./journal { Journal }
import ./statement { BadLine }

// Books museum objects for display, within their light exposure allowances. Reads standard input if
// there's no file.
data Options { file: cli.File? }

Options is cli.Cli { file as "FILE" }

// Prints the message on standard error, with any control characters escaped, and returns the code.
fn report_error(exit_code: u8, message: Str) -> u8 {
  io.report(exit_code, "lightbudget: {system.unquoted_line(message)}")
}

fn main() -> u8 {
  options = cli.read<Options>("lightbudget") catch e { return cli.report(e) }

  // A bad line stops the run with no answers. If it were skipped, a mistyped record would leave its
  // light uncounted, and the bookings after it could be wrongly accepted.
  var run = Journal.new()
  io.reader_or_stdin(options.file?.path()).each_line(line => run.run_line(line)) catch e {
    return match e {
      BadLine(bad) => report_error(2, "line {run.line_number}: {bad.message}")
      io.Error(reason) => report_error(2, "{reason}")
    }
  }

  io.with_stdout(add => add(run.output)) catch e {
    return report_error(3, "the output is incomplete: {e}")
  }

  if run.has_overrun { 1 } else { 0 }
}
