// The tests in this folder run the real main on a budget file, and compare all that it prints. Each
// is filed under the kind of line that it's about.
import server/scenarios { CommandResult, run_command }
import ../main

pub fn run_file(input: Str) -> CommandResult {
  var outcome = CommandResult {}
  scenarios.run(main.main, autostart: false, () => { outcome = run_command("", input) })
  outcome
}

pub fn expect_run(input: Str, expected: CommandResult) { expect run_file(input) == expected }
