// letgo --target SIZE [FILE]
import cli
import cores
import io
import settings
import system
import ./listing
import ./loading
import ./planning
import ./report

// Chooses which releases to drop to free some space. It only prints a plan, and deletes nothing.
data Options {
  file: cli.FileOrDash?,  // the store's listing, or else standard input
  target: Text,           // the bytes to free, such as 5000, 20GB or 1.5GiB
}

Options is cli.Cli { file as "FILE", target as "-t --target SIZE" }

const impossible: u8 = 1
const bad_input: u8 = 2
const lost_output: u8 = 3

fn report_error(exit_code: u8, message: Str) -> u8 {
  io.report(exit_code, "letgo: {system.unquoted_line(message)}")
}

fn describe(invalid: listing.Invalid) -> Text {
  found = if invalid.word.is_empty() { "" } else { ": {invalid.word}" }
  "line {invalid.line}: {invalid.problem.message}{found}"
}

fn main() -> u8 {
  options = cli.read<Options>("letgo") catch e { return cli.report(e) }
  target = settings.SizeBase.decimal.parse_size(options.target)
    else return cli.report(cli.invalid("letgo", "--target has to be a size, such as 5000 or 20GB"))

  store = loading.load(options.file?.path()) catch e {
    return match e {
      io.Error(error) => report_error(bad_input, "{error}")
      listing.Invalid(invalid) => report_error(bad_input, describe(invalid))
    }
  }

  answer = planning.answer(store, target, cores.count())
  if answer is :plan(_, _, some(flaw)) {
    io.print_error("letgo: bug: {flaw.message}, so this one was found without regard to cost")
  }

  io.with_stdout(add => add(report.render(store, target, answer))) catch e {
    return report_error(lost_output, "the output is incomplete: {e}")
  }

  if answer is :impossible(_) { impossible } else { 0 }
}
