// Helpers for the tests in end_to_end/, which run the real main on a simulated machine.
import server/scenarios { CommandResult, run_command, write_file }

pub const payments: [u8] = embed "../examples/payments.txt"

// Runs a scene on a machine that has the tool and this file.
pub fn with_file(name: Str, text: [u8], scene: fn()) {
  scenarios.run(main, autostart: false, files: [(name, text)], scene)
}

pub fn with_tool(scene: fn()) { with_file("payments", payments, scene) }

// Runs the tool on a file and on a pipe, which have to agree.
pub fn run_on(text: [u8], target: Int) -> CommandResult {
  write_file("listing", text)
  outcome = run_command("-t {target} listing")
  expect outcome == run_command("-t {target}", input: text)
  outcome
}

pub fn refused(message: Str) -> CommandResult {
  CommandResult { exit_code: 2, stderr: "letgo: {message}\n" }
}

pub fn cut_short_at(line: Int) -> CommandResult {
  reason = "the listing was cut short: it opens with \"begin\", but its last line isn't \"end\""
  refused("line {line}: {reason}")
}

pub const empty = refused("the listing is empty")

// For a refusal whose exact words don't matter.
pub fn expect_refused(outcome: CommandResult, mentioning: Str) {
  expect outcome.exit_code == 2 and outcome.stdout == "" and outcome.stderr.contains(mentioning)
}
