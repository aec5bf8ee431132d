// A listing that another program writes while the tool reads it.
import file_details
import io
import random
import sim
import tasks
import server/scenarios { CommandResult, main_host, run_command }
import ../main { refused, with_file, with_tool }

const still_being_written = refused("the listing is still being written")

// What another program may do to a file. `copy_with_time` is `cp -p` from a file of the same time.
// A write through a memory mapping changes no time at all.
type Change = append | overwrite | copy_with_time | rename_over | mapped

fn Change.make(self, path: Path, text: Str) {
  match self {
    :append => io.open_to_write(path).add(text)
    :mapped => main_host().edit_disk(disk => { disk.files["{path}"] = copy text.bytes })
    :overwrite => overwrite(path, text)
    :copy_with_time => {
      time = (io.stat(path) else panic("the file exists")).modified
      overwrite(path, text)
      file_details.set_times(path, time, time)
    }
    :rename_over => io.save(path, text)
  }
}

fn overwrite(path: Path, text: Str) {
  file = io.open_to_write(path)
  file.resize(0)
  file.write_at(0, text)
}

// Runs the tool, and from its nth file operation on, writes the texts with a pause after each.
fn run_while_writing(n: Int, how: Change, texts: [Text], pause: Duration) -> CommandResult {
  sim.pause_at_file_operation(
    n,
    50ms,  // This outlasts the first write, and ends before the second.
    () => run_command("-t 5 listing"),
    _ => {
      for text in texts {
        how.make("listing", text)
        _ = tasks.sleep(pause)
      }
    },
  ).0
}

// The second listing has other sizes and other roots. So a plan that takes its sizes from one and
// its references from the other is wrong for both.
test "a file that's rewritten at any point gets the old plan or the new one" with scenarios {
  width = each(64, 1)  // Only digests take the quick reader.
  (a, b) = ("a".repeat(width), "b".repeat(width))
  before = "object {a} 5\nobject {b} 1\nrelease v1 1 {a}\nrelease v2 1 {b}\n"
  more = each("", "release v3 protected\n")  // Without it, the size stays the same.
  after = "object {a} 7\nobject {b} 2\nrelease v1 1 {b}\nrelease v2 1 {a}\n{more}"
  how = each(Change.all.filter(one => one != :append))
  operation = each(1..=20)
  with_file("listing", before, () => {
    (outcome, change) = sim.pause_at_file_operation(
      operation,
      1m,
      () => run_command("-t 5 listing"),
      _ => {
        _ = tasks.sleep(1s)
        how.make("listing", after)
      },
    )

    if operation == 20 { expect change is none }  // So no operation was left out.
    expect outcome.exit_code == 0
    expect outcome == run_command("-t 5", input: before)
      or outcome == run_command("-t 5", input: after)
  })
}

// The last line protects the object, so a plan from the lines before it would free nothing.
test "a listing that's seen to grow, and goes on growing, is refused" with scenarios {
  a = "a".repeat(each(64, 1))
  start = "object {a} 5\nrelease old 1 {a}\n"

  // A piece ends at the end of a line, or within one, where that does or doesn't look like a fault.
  rest = "release new 22\nrelease live protected {a}\n"
  cut = each(15, 13, 3)
  pieces: List<Text> = [rest[..cut], rest[cut..]]
  pause = each(100ms, 900ms)

  with_tool(() => {
    var outcomes = List<CommandResult>()
    for operation in 1..=30 {
      overwrite("listing", start)
      _ = tasks.sleep(1s)
      outcomes.push(run_while_writing(operation, :append, pieces, pause))
    }

    // Only a writer that's idle from the tool's first look at the file to its last goes unseen.
    outcomes.dedup()
    expect outcomes == [
      run_command("-t 5", input: start + pieces[0]),
      still_being_written,
      run_command("-t 5", input: start),
    ]
  })
}

// Each version has its own cost, and so its own answer, and the cost may be anywhere in the file.
test "a change that only the bytes show is waited out, or refused if it goes on" (seed: u64)
    with scenarios {
  set_time_limit(120s)  // It runs the tool twice for each file operation.
  var rng = random.new(seed)
  a = "a".repeat([64, 1][rng.below(2)])
  (ahead, behind) = ("#\n".repeat(rng.below(5000)), "#\n".repeat(rng.below(5000)))
  versions = [1, 2, 3].map(cost => "{ahead}release r {cost} {a}\n{behind}object {a} 5\n")
  with_tool(() => {
    answers = versions.map(version => run_command("-t 5", input: version))
    var once = List<CommandResult>(), twice = List<CommandResult>()
    for operation in 1..=25 {
      overwrite("listing", versions[0])
      once.push(run_while_writing(operation, :mapped, versions[1..2], 600ms))
      overwrite("listing", versions[0])
      twice.push(run_while_writing(operation, :mapped, versions[1..], 600ms))
    }

    once.dedup()
    twice.dedup()
    expect once == [answers[1], answers[0]]
    expect twice == [answers[1], still_being_written, answers[0]]
  })
}
