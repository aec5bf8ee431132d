// letgo [FILE]
import cli
import io
import system
import ./listing

// Checks a store's listing.
data Options {
  file: cli.FileOrDash?,  // the store's listing, or else standard input
}

Options is cli.Cli { file as "FILE" }

const bad_input: u8 = 2
const lost_output: u8 = 3

fn report_error(exit_code: u8, message: Str) -> u8 {
  io.report(exit_code, "letgo: {system.unquoted_line(message)}")
}

fn describe(invalid: listing.Invalid) -> Text {
  found = if invalid.word.is_empty() { "" } else { ": {invalid.word}" }
  "line {invalid.line}: {invalid.problem.message}{found}"
}

fn main() -> u8 {
  options = cli.read<Options>("letgo") catch e { return cli.report(e) }
  store = listing.parse(io.reader_or_stdin(options.file?.path()).read_all()) catch e {
    return match e {
      io.Error(error) => report_error(bad_input, "{error}")
      listing.Invalid(invalid) => report_error(bad_input, describe(invalid))
    }
  }

  output = "{store.releases.size.with_noun("release")}, {store.sizes.size.with_noun("object")}\n"
  io.with_stdout(add => add(output)) catch e {
    return report_error(lost_output, "the output is incomplete: {e}")
  }

  0
}
