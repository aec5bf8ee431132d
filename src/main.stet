// letgo --target SIZE [--steps] [--cost PATTERN=COST]... [FILE]
import cli
import cores
import io
import settings
import system
import ./faults
import ./loading
import ./planning
import ./pricing
import ./report
import ./stepping { Step }
import ./store { Store }

// Chooses which releases to drop to free some space. It only prints a plan, and deletes nothing.
data Options {
  file: cli.FileOrDash?,     // the store's listing, or else standard input
  target: Text,              // the bytes to free, such as 5000, 20GB or 1.5GiB
  steps: Bool,               // divide the plan into numbered steps, best value first
  costs: List<cli.AnyText>,  // give matching releases another cost, as in 'nightly-*=0'
}

Options is cli.Cli {
  file as "FILE", target as "-t --target SIZE", costs as "--cost PATTERN=COST"
}

const impossible: u8 = 1
const bad_input: u8 = 2
const lost_output: u8 = 3

fn report_error(exit_code: u8, message: Str) -> u8 {
  claim result == exit_code

  io.report(exit_code, "letgo: {system.unquoted_line(message)}")
}

fn describe(invalid: faults.Invalid) -> Text {
  found = if invalid.word.is_empty() { "" } else { ": {invalid.word}" }
  "line {invalid.line}: {invalid.problem.message}{found}"
}

fn explain(refusal: pricing.Refusal) -> Text {
  match refusal {
    :unmatched(pattern) =>
      "this --cost pattern matches no release: {system.decode_file_name(pattern)}"
    :too_costly => "with --cost, the costs add up to more than 2^63 - 1"
  }
}

// These aren't refused, so that a saved command still runs when protection moves.
fn warn_of_protected(store: Store, changes: [pricing.Change]) {
  for change in changes {
    if change.matches_only_protected(store.releases) {
      pattern = system.unquoted_line(system.decode_file_name(change.pattern))
      Log.line("letgo: this --cost pattern matches only protected releases: {pattern}")
    }
  }
}

fn parse_changes(values: [cli.AnyText]) -> List<pricing.Change>? {
  var changes = List<pricing.Change>()
  for value in values {
    changes.push(try pricing.parse(system.raw_name_bytes(value.text())))
  }

  changes
}

fn respond(store: Store, target: Int, in_steps: Bool) -> u8 {
  // What's printed is a right answer, and the exit code says which kind.
  claim result == lost_output
    or (io.printed() is some(text) and any planning.answer(_, _, _) returned answer {
      planning.is_right(store, target, answer)
        and if in_steps {
          any stepping.divide(_, _) returned steps {
            stepping.are_right(store, answer, steps) and report.tells(text, store, answer, steps)
          }
        } else {
          report.tells(text, store, answer, [])
        }
    })

  claim result == lost_output
    or result == if planning.can_be_met(store, target) { 0 } else { impossible }

  // It can't get out of those by saying that the output was lost.
  claim result != lost_output or io.with_stdout failed

  answer = planning.answer(store, target, cores.count())
  if answer is :plan(_, _, :slow_way(flaw)) {
    io.print_error("letgo: bug: {flaw.message}, so this one was found the slow way")
  }

  steps: List<Step> = if in_steps { stepping.divide(store, answer) } else { [] }
  text = report.render(store, target, answer, steps)
  io.with_stdout(add => add(text)) catch e {
    return report_error(lost_output, "the output is incomplete: {e}")
  }

  if answer is :impossible(_) { impossible } else { 0 }
}

fn main() -> u8 {
  // Nothing else is printed but the help, and a listing that's refused gets no answer.
  claim never uses Stdout except [respond, cli.read, cli.report]
  claim respond.calls.size <= 1
  claim not loading.load returned _
    or pricing.apply failed
    or any respond(_, _, _) returned exit_code { exit_code == result }
  claim if pricing.apply failed { result == bad_input and respond never called }

  // The store that's answered is the one that was read, with its new costs.
  claim before pricing.apply(store, _) {
    last loading.load returned loaded and identical(loaded, store)
  }

  claim before pricing.apply(_, changes) {
    last parse_changes returned parsed and parsed == changes
  }

  claim before respond(store, _, _) {
    last pricing.apply returned priced and identical(priced, store)
  }

  claim before respond(_, target, _) {
    last settings.SizeBase.parse_size returned size and size == target
  }

  options = cli.read<Options>("letgo") catch e { return cli.report(e) }
  target = settings.SizeBase.decimal.parse_size(options.target)
    else return cli.report(cli.invalid("letgo", "--target has to be a size, such as 5000 or 20GB"))

  changes = parse_changes(options.costs) else return cli.report(
    cli.invalid("letgo", "--cost has to be a pattern, = and a whole number, such as v1=5")
  )

  as_listed = loading.load(options.file?.path()) catch e {
    return match e {
      io.Error(error) => report_error(bad_input, "{error}")
      faults.Invalid(invalid) => report_error(bad_input, describe(invalid))
      faults.Empty(_) => report_error(bad_input, "the listing is empty")
      loading.StillBeingWritten(_) => report_error(bad_input, "the listing is still being written")
    }
  }

  store = pricing.apply(as_listed, changes) catch e { return report_error(bad_input, explain(e)) }
  warn_of_protected(store, changes)
  respond(store, target, options.steps)
}
