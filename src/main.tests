// These tests run the real main on a simulated machine.
import file_details
import io
import random
import sim
import tasks
import server/scenarios { CommandResult, main_host, run_command, start_command, write_file }
import ./model

const payments: [u8] = embed "../examples/payments.txt"

// Runs a scene on a machine that has the tool and this file.
fn with_file(name: Str, text: [u8], scene: fn()) {
  scenarios.run(main, autostart: false, files: [(name, text)], scene)
}

fn with_tool(scene: fn()) { with_file("payments", payments, scene) }

// Runs the tool on a file and on a pipe, which have to agree.
fn run_on(text: [u8], target: Int) -> CommandResult {
  write_file("listing", text)
  outcome = run_command("-t {target} listing")
  expect outcome == run_command("-t {target}", input: text)
  outcome
}

fn refused(message: Str) -> CommandResult {
  CommandResult { exit_code: 2, stderr: "letgo: {message}\n" }
}

fn cut_short_at(line: Int) -> CommandResult {
  reason = "the listing was cut short: it opens with \"begin\", but its last line isn't \"end\""
  refused("line {line}: {reason}")
}

const empty = refused("the listing is empty")

const still_being_written = refused("the listing is still being written")

// For a refusal whose exact words don't matter.
fn expect_refused(outcome: CommandResult, mentioning: Str) {
  expect outcome.exit_code == 2 and outcome.stdout == "" and outcome.stderr.contains(mentioning)
}

test "prints a plan" with scenarios {
  stdout = """
          release  cost  frees alone  kept if spared
    drop  v1          3       10,000         910,000
    drop  v2          4       12,000         912,000

    Plan: drop 2 of 4 releases, at a cost of 7.
    Target: 900,000 bytes.
    Frees: 922,500 bytes in 4 objects, verified by marking.
      900,000 bytes shared among the dropped releases
      22,000 bytes held by one of them alone
      500 bytes that no release reaches

    """
  with_tool(() => {
    expect run_command("--target 900kB payments") == CommandResult { stdout }
    expect run_command("-t 900000", input: payments.utf8_lossy()) == CommandResult { stdout }
    expect run_command("-t 0.9MB -", input: payments.utf8_lossy()) == CommandResult { stdout }
  })
}

test "drops nothing if the garbage is enough" with scenarios {
  stdout = """
    Plan: drop 0 of 4 releases, at a cost of 0.
    Target: 500 bytes.
    Frees: 500 bytes in 1 object, verified by marking.
      0 bytes shared among the dropped releases
      0 bytes held by one of them alone
      500 bytes that no release reaches

    """
  with_tool(() => {
    expect run_command("-t 500 payments") == CommandResult { stdout }
  })
}

test "an impossible target exits with 1, and gives the most that could be freed" with scenarios {
  stdout = """
    Impossible: even dropping every unprotected release misses the target.
    Target: 1,048,576 bytes.
    At most: 962,500 bytes in 5 objects, verified by marking.

    """
  with_tool(() => {
    expect run_command("-t 1MiB payments") == CommandResult { exit_code: 1, stdout }
    expect run_command("-t 962500 payments").exit_code == 0
    expect run_command("-t 962501 payments").exit_code == 1
  })
}

test "bad input exits with 2, and prints no plan" with scenarios {
  with_tool(() => {
    expect run_command("-t 1 x") == refused("\"x\": no such file or folder")
    expect run_command("-t 1", input: "\nrelease v1 1 a")
      == refused("line 2: this object isn't listed: a")
    expect run_command("-t 1", input: "object") == refused("line 1: expected a name")
  })
}

// A crash can leave a file that's all zeros, and so one long word.
test "an error quotes only the start of a long word" with scenarios {
  with_tool(() => {
    expect run_command("-t 1", input: List.filled(10_000, u8(0)))
      == refused("line 1: expected \"object\" or \"release\": {`\x00`.repeat(256)}...")
  })
}

test "the target has to be a size" with scenarios {
  with_tool(() => {
    for options in ["", "-t lots", "--target=-1", "-t 0.5", "-t 9223372036854775808"] {
      expect_refused(run_command("payments {options}".trim()), mentioning: "--target")
    }
  })
}

test "a reader that goes away ends the tool with 141" with scenarios {
  with_tool(() => {
    process = start_command("-t 1 payments")
    process.close_output()
    expect process.wait_for_exit(1m) == 141
  })
}

// Changes one byte of a valid listing, or cuts it short there. Without `begin` and `end`, what's
// left after a cut is read too.
test "a damaged listing gets an answer or an error, and never a panic" (at: u16, new_byte: u8?) {
  var input = each(copy payments, payments.replace("begin\n", "").replace("end\n", ""))
  index = Int(at) % input.size
  if new_byte is some(byte) { input[index] = byte } else { input.truncate(index) }
  store = listing.parse(input).to_store() catch _ { return }
  _ = report.render(store, 20_000, planning.answer(store, 20_000))
}

test "a listing of digests gets the same plan or fault from a file and from a pipe" with scenarios {
  (a, b) = ("a".repeat(64), "b".repeat(64))
  input = "release v1 2 {a}\nobject {a} 5 {b}\n{each("", "object {b} 6\n")}"
  with_file("hashed", input, () => {
    outcome = run_command("-t 11 hashed")
    expect outcome == run_command("-t 11", input: input)
    if input.lines().size == 3 {
      expect outcome.exit_code == 0 and outcome.stdout.contains("Frees: 11 bytes in 2 objects")
    } else {
      expect outcome == refused("line 2: this object isn't listed: {b}")
    }
  })
}

// What another program may do to a file. `copy_with_time` is `cp -p` from a file of the same time.
// A write through a memory mapping changes no time at all.
type Change = append | overwrite | copy_with_time | rename_over | mapped

fn Change.make(self, path: Path, text: Str) {
  match self {
    :append => io.open_to_write(path).add(text)
    :mapped => main_host().edit_disk(disk => { disk.files["{path}"] = copy text.bytes })
    :overwrite => overwrite(path, text)
    :copy_with_time => {
      time = (io.stat(path) else panic("the file exists")).modified
      overwrite(path, text)
      file_details.set_times(path, time, time)
    }
    :rename_over => io.save(path, text)
  }
}

fn overwrite(path: Path, text: Str) {
  file = io.open_to_write(path)
  file.resize(0)
  file.write_at(0, text)
}

// The second listing has other sizes and other roots. So a plan that takes its sizes from one and
// its references from the other is wrong for both.
test "a file that's rewritten at any point gets the old plan or the new one" with scenarios {
  width = each(64, 1)  // Only digests take the quick reader.
  (a, b) = ("a".repeat(width), "b".repeat(width))
  before = "object {a} 5\nobject {b} 1\nrelease v1 1 {a}\nrelease v2 1 {b}\n"
  more = each("", "release v3 protected\n")  // Without it, the size stays the same.
  after = "object {a} 7\nobject {b} 2\nrelease v1 1 {b}\nrelease v2 1 {a}\n{more}"
  how = each(Change.all.filter(one => one != :append))
  operation = each(1..=20)
  with_file("listing", before, () => {
    (outcome, change) = sim.pause_at_file_operation(
      operation,
      1m,
      () => run_command("-t 5 listing"),
      _ => {
        _ = tasks.sleep(1s)
        how.make("listing", after)
      },
    )

    if operation == 20 { expect change is none }  // So no operation was left out.
    expect outcome.exit_code == 0
    expect outcome == run_command("-t 5", input: before)
      or outcome == run_command("-t 5", input: after)
  })
}

// Runs the tool, and from its nth file operation on, writes the texts with a pause after each.
fn run_while_writing(n: Int, how: Change, texts: [Text], pause: Duration) -> CommandResult {
  sim.pause_at_file_operation(
    n,
    50ms,  // This outlasts the first write, and ends before the second.
    () => run_command("-t 5 listing"),
    _ => {
      for text in texts {
        how.make("listing", text)
        _ = tasks.sleep(pause)
      }
    },
  ).0
}

// The last line protects the object, so a plan from the lines before it would free nothing.
test "a listing that's seen to grow, and goes on growing, is refused" with scenarios {
  a = "a".repeat(each(64, 1))
  start = "object {a} 5\nrelease old 1 {a}\n"

  // A piece ends at the end of a line, or within one, where that does or doesn't look like a fault.
  rest = "release new 22\nrelease live protected {a}\n"
  cut = each(15, 13, 3)
  pieces: List<Text> = [rest[..cut], rest[cut..]]
  pause = each(100ms, 900ms)

  with_tool(() => {
    var outcomes = List<CommandResult>()
    for operation in 1..=30 {
      overwrite("listing", start)
      _ = tasks.sleep(1s)
      outcomes.push(run_while_writing(operation, :append, pieces, pause))
    }

    // Only a writer that's idle from the tool's first look at the file to its last goes unseen.
    outcomes.dedup()
    expect outcomes == [
      run_command("-t 5", input: start + pieces[0]),
      still_being_written,
      run_command("-t 5", input: start),
    ]
  })
}

// Each version has its own cost, and so its own answer, and the cost may be anywhere in the file.
test "a change that only the bytes show is waited out, or refused if it goes on" (seed: u64)
    with scenarios {
  set_time_limit(120s)  // It runs the tool twice for each file operation.
  var rng = random.new(seed)
  a = "a".repeat([64, 1][rng.below(2)])
  (ahead, behind) = ("#\n".repeat(rng.below(5000)), "#\n".repeat(rng.below(5000)))
  versions = [1, 2, 3].map(cost => "{ahead}release r {cost} {a}\n{behind}object {a} 5\n")
  with_tool(() => {
    answers = versions.map(version => run_command("-t 5", input: version))
    var once = List<CommandResult>(), twice = List<CommandResult>()
    for operation in 1..=25 {
      overwrite("listing", versions[0])
      once.push(run_while_writing(operation, :mapped, versions[1..2], 600ms))
      overwrite("listing", versions[0])
      twice.push(run_while_writing(operation, :mapped, versions[1..], 600ms))
    }

    once.dedup()
    twice.dedup()
    expect once == [answers[1], answers[0]]
    expect twice == [answers[1], still_being_written, answers[0]]
  })
}

// Without its last word, the store would seem to free 1,000 bytes.
test "a listing that has lost its end is refused, and the whole one is answered" with scenarios {
  start = "begin\nobject a 1000\nobject b 10\nrelease old 1 a\nrelease live protected b"
  stdout = """
    Impossible: even dropping every unprotected release misses the target.
    Target: 1,000 bytes.
    At most: 0 bytes in 0 objects, verified by marking.

    """
  with_tool(() => {
    expect run_command("--target 1000", input: start) == cut_short_at(5)
    expect run_command("--target 1000", input: "{start} a\nend\n")
      == CommandResult { exit_code: 1, stdout }
  })
}

test "a cut is reported ahead of the faults that it causes" with scenarios {
  with_tool(() => {
    expect run_command("--target 1", input: "begin\nrelease old 1 a b\nobject a 1000\nobj")
      == cut_short_at(4)
  })
}

test "a comment can't stand for the end of a listing of digests" with scenarios {
  (a, b) = ("a".repeat(40), "b".repeat(40))
  text = "begin\nobject {a} 1000\nobject {b} 10 {a}\nrelease old 1 {b}\n# end\n"
  with_file("store.txt", text, () => {
    expect run_command("--target 1000 store.txt") == cut_short_at(4)
  })
}

test "objects and releases may be named begin and end" with scenarios {
  text = "# nightly\r\n\r\n begin\r\nrelease begin 3 end\r\nrelease end 4 end begin\r\n"
    + "release live protected c\r\nobject end 900\r\nobject begin 20\r\nobject c 5\r\nend \r\n# done"
  stdout = """
          release  cost  frees alone  kept if spared
    drop  begin       3            0             900
    drop  end         4           20             920

    Plan: drop 2 of 3 releases, at a cost of 7.
    Target: 900 bytes.
    Frees: 920 bytes in 2 objects, verified by marking.
      900 bytes shared among the dropped releases
      20 bytes held by one of them alone
      0 bytes that no release reaches

    """
  with_file("store.txt", text, () => {
    expect run_command("--target 900 store.txt") == CommandResult { stdout }
  })
}

test "an end with no begin is refused with its line" with scenarios {
  with_tool(() => {
    expect run_command("--target 1", input: "release old 1 a\nobject a 1000\nend\n")
      == refused("line 3: expected \"object\" or \"release\": end")
  })
}

test "begin and end with nothing between them are a store with nothing in it" with scenarios {
  stdout = """
    Plan: drop 0 of 0 releases, at a cost of 0.
    Target: 0 bytes.
    Frees: 0 bytes in 0 objects, verified by marking.
      0 bytes shared among the dropped releases
      0 bytes held by one of them alone
      0 bytes that no release reaches

    """
  with_tool(() => {
    expect run_command("--target 0", input: "begin\nend") == CommandResult { stdout }
  })
}

fn skipped_lines(edit rng: random.Rng) -> Text {
  lines = ["\n", " \t\r\n", "#\n", "# end\n", " #begin\r\n", "# object a 1\n"]
  List.filled_by(rng.below(3), _ => lines[rng.below(lines.size)]).join("")
}

fn blanks(edit rng: random.Rng) -> Text { ["", "", " ", "\t", " \r"][rng.below(5)] }

// A listing is `opening`, a store's lines, `closing` and `rest`. The first ends just after "begin",
// and `closing` just after "end".
data Wrapped { opening: Text, lines: Text, closing: Text, rest: Text }

// Half of the stores have digests for names, and so take the quick reader.
fn wrap(edit rng: random.Rng, world: model.World) -> Wrapped {
  lines = world.listing().replace(" o", [" o", " {"a".repeat(31)}"][rng.below(2)])
  Wrapped {
    opening: "{["", "\u{feff}"][rng.below(2)]}{skipped_lines(edit rng)}{blanks(edit rng)}begin",
    lines: "{blanks(edit rng)}\n{skipped_lines(edit rng)}{lines}{skipped_lines(edit rng)}",
    closing: "{blanks(edit rng)}end",
    rest: "{blanks(edit rng)}\n{skipped_lines(edit rng)}",
  }
}

// With one root there are at most eight objects, so their names are all of one width.
test "begin and end change no answer, and every cut between them is refused" (seed: u64)
    with scenarios {
  set_time_limit(120s)  // It runs the tool twice for each byte.
  var rng = random.new(seed)
  world = model.random_world(seed, root_count: 1)
  target = rng.below(world.bytes_freed(world.unprotected()) + 2)
  Wrapped { opening, lines, closing, rest } = wrap(edit rng, world)
  text = opening + lines + closing + rest
  with_tool(() => {
    answer = run_on(lines, target)
    expect answer.exit_code <= 1
    for size in opening.size..=text.size {
      outcome = run_on(text.bytes[..size], target)
      if size >= text.size - rest.size {
        expect outcome == answer
      } else {
        expect_refused(outcome, mentioning: "cut short")
      }
    }
  })
}

test "a listing with no bytes is refused" with scenarios {
  with_tool(() => { expect run_command("--target 1", input: "") == empty })
}

// A cut here leaves nothing but blank lines and comments, or else part of a word.
test "a writer that dies before it has written begin gets no answer" (seed: u64) with scenarios {
  var rng = random.new(seed)
  opening = wrap(edit rng, model.random_world(seed, root_count: 1)).opening.bytes
  with_tool(() => {
    for size in 0..opening.size {
      outcome = run_on(opening[..size], rng.below(2))
      expect outcome.exit_code == 2 and outcome.stdout == ""
      is_within_mark = opening.starts_with("\u{feff}") and 0 < size < 3
      expect (outcome == empty) == (size <= opening.size - "begin".size and not is_within_mark)
    }
  })
}

fn hidden_at(line: Int, word: Str) -> CommandResult {
  refused("line {line}: a comment goes on after a carriage return: {word}")
}

// Many editors show `live` on a line of its own.
test "a comment can't hide a protected release behind a carriage return" with scenarios {
  input = "begin\nobject a 1000\nrelease old 1 a\n# in use\rrelease live protected a\nend\n"
  with_tool(() => { expect run_on(input, 1000) == hidden_at(4, "release") })
}

test "nor can one after the end of a listing of digests" with scenarios {
  (a, b) = ("a".repeat(40), "b".repeat(40))
  input = "begin\nobject {a} 1000\nobject {b} 10\nrelease old 1 {a}\nrelease new 5 {b}\nend\n"
    + "# added later\r release live protected {a}\n"
  with_tool(() => { expect run_on(input, 1000) == hidden_at(7, "release") })
}

test "carriage returns that hide nothing are blanks" with scenarios {
  input = "# nightly\r\r\nbegin\r\n\r# in use \r\t\r\nobject a\r1000\nobject b 10\n"
    + "\rrelease old 1 a\r\nrelease live protected b\nend\r\n# done\r"
  stdout = """
          release  cost  frees alone  kept if spared
    drop  old         1        1,000           1,000

    Plan: drop 1 of 2 releases, at a cost of 1.
    Target: 1,000 bytes.
    Frees: 1,000 bytes in 1 object, verified by marking.
      0 bytes shared among the dropped releases
      1,000 bytes held by one of them alone
      0 bytes that no release reaches

    """
  with_tool(() => { expect run_on(input, 1000) == CommandResult { stdout } })
}

test "a listing that's cut short or empty is called so, whatever its comments hide" with scenarios {
  with_tool(() => {
    expect run_on("begin\nobject a 1000\nrelease old 1 a\n# done\rend\n", 1000) == cut_short_at(3)
    expect run_on("# nightly\rbegin\robject a 1000\rend\r", 1000) == empty
  })
}

test "prints a plan in steps" with scenarios {
  stdout = """
          release  cost  frees alone  kept if spared  step
    drop  v1          3       10,000         910,000     1
    drop  v2          4       12,000         912,000     1
    drop  v3          2       40,000          40,000     2

    step  releases  cost    frees  only together   in all
       1         2     7  922,000        900,000  922,500
       2         1     2   40,000              0  962,500

    Plan: drop 3 of 4 releases, at a cost of 9.
    Target: 950,000 bytes.
    Frees: 962,500 bytes in 5 objects, verified by marking.
      900,000 bytes shared among the dropped releases
      62,000 bytes held by one of them alone
      500 bytes that no release reaches

    """
  with_tool(() => {
    expect run_command("--steps --target 950kB payments") == CommandResult { stdout }
  })
}

test "a step is credited with what it shared with an earlier one" with scenarios {
  input = """
    release web-1 2 web
    release api-1 1 api libc
    release web-2 2 web notes
    release api-2 3 api
    release cron-1 5 libc
    release live protected fonts
    object web 2000 fonts
    object api 7000 fonts
    object libc 1000
    object notes 100
    object fonts 50000

    """
  stdout = """
          release  cost  frees alone  kept if spared  step
    drop  api-1       1            0           8,000     1
    drop  api-2       3            0           7,000     1
    drop  web-1       2            0           2,000     2
    drop  web-2       2          100           2,100     2
    drop  cron-1      5            0           1,000     3

    step  releases  cost  frees  only together  in all
       1         2     4  7,000          7,000   7,000
       2         2     4  2,100          2,000   9,100
       3         1     5  1,000              0  10,100

    Plan: drop 5 of 6 releases, at a cost of 13.
    Target: 10,000 bytes.
    Frees: 10,100 bytes in 4 objects, verified by marking.
      10,000 bytes shared among the dropped releases
      100 bytes held by one of them alone
      0 bytes that no release reaches

    """
  with_tool(() => {
    expect run_command("-t 10000 --steps", input: input) == CommandResult { stdout }
  })
}

test "steps of equal value stay apart, and garbage belongs to none" with scenarios {
  input = """
    release b1 1 b
    release a1 1 a
    release z 1 z
    release a2 2 a
    release b2 2 b
    release y 4 y
    object a 300
    object b 300
    object y 400
    object z 100
    object junk 200

    """
  stdout = """
          release  cost  frees alone  kept if spared  step
    drop  a1          1            0             300     1
    drop  a2          2            0             300     1
    drop  b1          1            0             300     2
    drop  b2          2            0             300     2
    drop  z           1          100             100     3
    drop  y           4          400             400     4

    step  releases  cost  frees  only together  in all
       1         2     3    300            300     500
       2         2     3    300            300     800
       3         1     1    100              0     900
       4         1     4    400              0   1,300

    Plan: drop 6 of 6 releases, at a cost of 11.
    Target: 1,300 bytes.
    Frees: 1,300 bytes in 5 objects, verified by marking.
      600 bytes shared among the dropped releases
      500 bytes held by one of them alone
      200 bytes that no release reaches

    """
  with_tool(() => {
    expect run_command("--steps --target 1300", input: input) == CommandResult { stdout }
  })
}

test "releases that cost 0 make step 1, even if it frees nothing" with scenarios {
  input = """
    release paid 4 a
    release nightly-1 0 a
    release cheap 1 b
    release nightly-2 0 a b
    release unneeded 0 c
    release live protected c
    object a 1000
    object b 500
    object c 9
    object junk 7

    """
  stdout = """
          release    cost  frees alone  kept if spared  step
    drop  nightly-1     0            0           1,000     1
    drop  nightly-2     0            0           1,500     1
    drop  cheap         1            0             500     2
    drop  paid          4            0           1,000     3

    step  releases  cost  frees  only together  in all
       1         2     0      0              0       7
       2         1     1    500              0     507
       3         1     4  1,000              0   1,507

    Plan: drop 4 of 6 releases, at a cost of 5.
    Target: 1,500 bytes.
    Frees: 1,507 bytes in 3 objects, verified by marking.
      1,500 bytes shared among the dropped releases
      0 bytes held by one of them alone
      7 bytes that no release reaches

    """
  with_tool(() => {
    expect run_command("-t 1500 --steps", input: input) == CommandResult { stdout }
  })
}

test "steps are ordered exactly, however large the numbers" with scenarios {
  input = """
    release first 1000000000000000000 a
    release second 1000000000000000000 b
    object a 2000000000000000000
    object b 2000000000000000001

    """
  stdout = """
          release                       cost                frees alone             kept if spared  step
    drop  second   1,000,000,000,000,000,000  2,000,000,000,000,000,001  2,000,000,000,000,000,001     1
    drop  first    1,000,000,000,000,000,000  2,000,000,000,000,000,000  2,000,000,000,000,000,000     2

    step  releases                       cost                      frees  only together                     in all
       1         1  1,000,000,000,000,000,000  2,000,000,000,000,000,001              0  2,000,000,000,000,000,001
       2         1  1,000,000,000,000,000,000  2,000,000,000,000,000,000              0  4,000,000,000,000,000,001

    Plan: drop 2 of 2 releases, at a cost of 2,000,000,000,000,000,000.
    Target: 4,000,000,000,000,000,001 bytes.
    Frees: 4,000,000,000,000,000,001 bytes in 2 objects, verified by marking.
      0 bytes shared among the dropped releases
      4,000,000,000,000,000,001 bytes held by one of them alone
      0 bytes that no release reaches

    """
  with_tool(() => {
    expect run_command("--steps --target 4000000000000000001", input: input)
      == CommandResult { stdout }
  })
}

test "a listing of digests gets steps too, with releases named step and drop" with scenarios {
  (a, b, c) = ("a".repeat(40), "b".repeat(40), "c".repeat(40))
  (d, e) = ("d".repeat(40), "e".repeat(40))
  text = """
    begin
    object {a} 1000 {b}
    object {b} 2000 {a} {e}
    object {c} 600
    object {d} 2400
    object {e} 90000
    release step 3 {a} {c}
    release drop 3 {b}
    release solo 1 {d}
    release live protected {e}
    end

    """
  stdout = """
          release  cost  frees alone  kept if spared  step
    drop  solo        1        2,400           2,400     1
    drop  step        3          600           3,600     2
    drop  drop        3            0           3,000     2

    step  releases  cost  frees  only together  in all
       1         1     1  2,400              0   2,400
       2         2     6  3,600          3,000   6,000

    Plan: drop 3 of 4 releases, at a cost of 7.
    Target: 6,000 bytes.
    Frees: 6,000 bytes in 4 objects, verified by marking.
      3,000 bytes shared among the dropped releases
      3,000 bytes held by one of them alone
      0 bytes that no release reaches

    """
  with_file("store.txt", text, () => {
    expect run_command("-t 6000 --steps store.txt") == CommandResult { stdout }
  })
}

test "an answer with nothing to drop is the same with --steps" with scenarios {
  input = "release old 1 a\nobject a 1000\nobject junk 500\n"
  no_drops = """
    Plan: drop 0 of 1 release, at a cost of 0.
    Target: 400 bytes.
    Frees: 500 bytes in 1 object, verified by marking.
      0 bytes shared among the dropped releases
      0 bytes held by one of them alone
      500 bytes that no release reaches

    """
  too_much = """
    Impossible: even dropping every unprotected release misses the target.
    Target: 1,501 bytes.
    At most: 1,500 bytes in 2 objects, verified by marking.

    """
  with_tool(() => {
    expect run_command("--steps --target 400", input: input) == CommandResult { stdout: no_drops }
    expect run_command("-t 1501 --steps", input: input)
      == CommandResult { exit_code: 1, stdout: too_much }
    expect run_command("-t 1 --steps", input: "begin\n{input}") == cut_short_at(4)
    expect run_command("-t 1 --steps", input: "") == empty
  })
}

test "a plan costs no more than dropping the cheapest releases first" with scenarios {
  input = """
    release v1 10 docs runtime
    release v2 10 tools
    release v3 20 docs data
    release v4 1 runtime
    release v5 10 runtime tools
    object docs 200
    object runtime 10000
    object data 10000
    object tools 600

    """
  stdout = """
          release  cost  frees alone  kept if spared
    drop  v1         10            0          10,000
    drop  v2         10            0             600
    drop  v4          1            0          10,000
    drop  v5         10            0          10,600

    Plan: drop 4 of 5 releases, at a cost of 31.
    Target: 10,600 bytes.
    Frees: 10,600 bytes in 2 objects, verified by marking.
      10,600 bytes shared among the dropped releases
      0 bytes held by one of them alone
      0 bytes that no release reaches

    """
  with_tool(() => {
    expect run_command("--target 10600", input: input) == CommandResult { stdout }
  })
}

test "a dearer cost for one release changes the plan" with scenarios {
  stdout = """
          release  cost  frees alone  kept if spared
    drop  v1          3       10,000         910,000
    drop  v2          4       12,000         912,000

    Plan: drop 2 of 4 releases, at a cost of 7.
    Target: 30,000 bytes.
    Frees: 922,500 bytes in 4 objects, verified by marking.
      900,000 bytes shared among the dropped releases
      22,000 bytes held by one of them alone
      500 bytes that no release reaches

    """
  with_tool(() => {
    expect run_command("--target 30000 --cost v3=9 payments") == CommandResult { stdout }
  })
}

const nightlies = """
  begin
  release nightly-1 6 n1 tools
  release nightly-2 6 n2 tools
  release nightly-3 6 n3
  release rc-1 4 c1
  release rc-2 5 c2
  release live protected app
  object n1 1000 base
  object n2 2000 base
  object n3 30000 base
  object tools 50000
  object c1 60000 base
  object c2 25000 base
  object app 7000 base
  object base 400000
  end

  """

test "the steps go by the new costs" with scenarios {
  stdout = """
          release    cost  frees alone  kept if spared  step
    drop  nightly-1     0        1,000          51,000     1
    drop  nightly-2     0        2,000          52,000     1
    drop  nightly-3     0       30,000          30,000     1
    drop  rc-1          4       60,000          60,000     2

    step  releases  cost   frees  only together   in all
       1         3     0  83,000         50,000   83,000
       2         1     4  60,000              0  143,000

    Plan: drop 4 of 6 releases, at a cost of 4.
    Target: 140,000 bytes.
    Frees: 143,000 bytes in 5 objects, verified by marking.
      50,000 bytes shared among the dropped releases
      93,000 bytes held by one of them alone
      0 bytes that no release reaches

    """
  with_file("store.txt", nightlies, () => {
    expect run_command("--steps --target 140000 --cost 'nightly-*=0' store.txt")
      == CommandResult { stdout }
  })
}

test "a later name wins over an earlier prefix" with scenarios {
  stdout = """
          release    cost  frees alone  kept if spared
    drop  nightly-3     0       30,000          30,000
    drop  rc-1          4       60,000          60,000

    Plan: drop 2 of 6 releases, at a cost of 4.
    Target: 85,000 bytes.
    Frees: 90,000 bytes in 2 objects, verified by marking.
      0 bytes shared among the dropped releases
      90,000 bytes held by one of them alone
      0 bytes that no release reaches

    """
  options = "--target 85000 --cost 'nightly-*=0' --cost nightly-2=500"
  with_tool(() => {
    expect run_command(options, input: nightlies) == CommandResult { stdout }
  })
}

test "a later prefix wins over an earlier name" with scenarios {
  stdout = """
          release    cost  frees alone  kept if spared
    drop  nightly-1     1        1,000          51,000
    drop  nightly-2     1        2,000          52,000
    drop  nightly-3     1       30,000          30,000

    Plan: drop 3 of 6 releases, at a cost of 3.
    Target: 80,000 bytes.
    Frees: 83,000 bytes in 4 objects, verified by marking.
      50,000 bytes shared among the dropped releases
      33,000 bytes held by one of them alone
      0 bytes that no release reaches

    """
  options = "--target 80000 --cost nightly-2=500 --cost 'nightly-*=1'"
  with_tool(() => {
    expect run_command(options, input: nightlies) == CommandResult { stdout }
  })
}

test "a pattern may have = or * within it" with scenarios {
  input = """
    release v1 8 a
    release v10 9 b
    release env=qa 7 c
    release v*x 6 d
    release v1x 5 e
    object a 100
    object b 200
    object c 300
    object d 400
    object e 500

    """
  stdout = """
          release   cost  frees alone  kept if spared
    drop  v1           1          100             100
    drop  v10         20          200             200
    drop  env=qa       2          300             300
    drop  v*x      3,000          400             400
    drop  v1x         20          500             500

    Plan: drop 5 of 5 releases, at a cost of 3,043.
    Target: 1,500 bytes.
    Frees: 1,500 bytes in 5 objects, verified by marking.
      0 bytes shared among the dropped releases
      1,500 bytes held by one of them alone
      0 bytes that no release reaches

    """
  options = "--target 1500 --cost '*=20' --cost v1=1 --cost env=qa=2 --cost 'v*x=3000'"
  with_tool(() => {
    expect run_command(options, input: input) == CommandResult { stdout }
  })
}

test "a pattern that matches no release is refused, even if the target is impossible"
    with scenarios {
  options = "--target 5000000 --cost v1=1 --cost 'nightly-*=0' {each("", "--cost v5=1")}"
  with_tool(() => {
    expect run_command(options, input: payments)
      == refused("this --cost pattern matches no release: nightly-*")
  })
}

test "a malformed --cost is refused, ahead of the listing's fault" with scenarios {
  option =
    "--cost {each("v1=cheap", "v1", "=1", "v1=", "v1=-1", "v1=protected", "''", "--steps", "")}"
  input = each(copy payments, [])
  with_tool(() => {
    expect_refused(
      run_command("--target 30000 --cost v2=1 {option}", input: input),
      mentioning: "--cost",
    )
  })
}

test "the new costs may add up to 2^63 - 1, and no more" with scenarios {
  with_tool(() => {
    expect run_command("--target 30000 --cost v1=9223372036854775802", input: payments)
      == refused("with --cost, the costs add up to more than 2^63 - 1")
    at_limit = run_command("--steps --target 950kB --cost v1=9223372036854775801", input: payments)
    expect at_limit.exit_code == 0
    expect at_limit.stdout.contains("at a cost of 9,223,372,036,854,775,807.")
  })
}

test "a listing's fault is reported whatever costs are given" with scenarios {
  input = each(
    "",
    "begin\nrelease v1 1",
    "release v1 1 missing",
    "release v1 cheap",
    "release v1 9223372036854775807\nrelease v2 1",
  )
  value = each("*=0", "mistyped=1", "v1=9223372036854775808")
  with_tool(() => {
    refusal = run_command("-t 0", input: input)
    expect refusal.exit_code == 2 and run_command("-t 0 --cost '{value}'", input: input) == refusal
  })
}

test "no cost lets a protected release be dropped" with scenarios {
  with_tool(() => {
    refusal = run_command("-t 962501 payments")
    expect refusal.exit_code == 1
    (pattern, stderr) = each(("*", ""), ("v*", ""), ("v4", warning("v4")))
    expect run_command("-t 962501 --cost '{pattern}=0' payments")
      == CommandResult { ..refusal, stderr }
  })
}

fn warning(pattern: Str) -> Text {
  "letgo: this --cost pattern matches only protected releases: {pattern}\n"
}

test "a cost for a protected release gets a warning, and the same answer" with scenarios {
  input = "begin\nobject a 1000\nrelease old 1 a\nrelease live protected a\nend\n"
  stdout = """
    Impossible: even dropping every unprotected release misses the target.
    Target: 1,000 bytes.
    At most: 0 bytes in 0 objects, verified by marking.

    """
  with_tool(() => {
    expect run_command("--target 1000 --cost live=0", input: input)
      == CommandResult { exit_code: 1, stdout, stderr: warning("live") }
  })
}

test "a pattern that matches an unprotected release too gets no warning" with scenarios {
  input = "begin\nobject a 1000\nobject b 5000\nrelease old 7 a\nrelease live protected b\nend\n"
  stdout = """
          release  cost  frees alone  kept if spared
    drop  old         1        1,000           1,000

    Plan: drop 1 of 2 releases, at a cost of 1.
    Target: 1,000 bytes.
    Frees: 1,000 bytes in 1 object, verified by marking.
      0 bytes shared among the dropped releases
      1,000 bytes held by one of them alone
      0 bytes that no release reaches

    """
  with_tool(() => {
    expect run_command("--target 1000 --cost '*=1' --cost 'li*=0'", input: input)
      == CommandResult { stdout, stderr: warning("li*") }
  })
}

test "a run that's refused gives its error, and no warning" with scenarios {
  value = each("v5=1", "v1=9223372036854775807", "v1=cheap")
  with_tool(() => {
    refusal = run_command("-t 1 --cost {value} payments")
    expect refusal.exit_code == 2
    expect run_command("-t 1 --cost v4=0 --cost {value} payments") == refusal
  })
}

test "a pattern may begin with a dash" with scenarios {
  with_tool(() => {
    answer =
      run_command("-t 1 {each("--cost ", "--cost=")}-old=7", input: "release -old 1 a\nobject a 1")
    expect answer == run_command("-t 1", input: "release -old 7 a\nobject a 1")
  })
}

// Gives a cost to the release with this number, or with `is_prefix` to each whose number begins so.
// Returns whether any took it.
fn write_cost(edit world: model.World, number: Str, is_prefix: Bool, cost: Int) -> Bool {
  var is_taken = false
  for i, edit root in world.roots {
    is_matched = if is_prefix { "{i}".starts_with(number) } else { "{i}" == number }
    if is_matched and root.cost is not none { (root.cost, is_taken) = (cost, true) }
  }

  is_taken
}

// Each value that no release takes gets a warning, in the order given.
test "the answer is that of the listing with the new costs written into it" (seed: u64)
    with scenarios {
  var rng = random.new(seed)
  var world = model.random_world(seed, root_count: 1 + rng.below(25))
  input = world.listing()
  target = rng.below(world.bytes_freed(world.unprotected()) + 2)
  options = "-t {target} {["", "--steps"][rng.below(2)]}"
  var changes = "", stderr = ""
  for _ in 0..=rng.below(5) {
    (number, is_prefix) = ("{rng.below(world.roots.size)}", rng.below(2) == 0)
    digits = if is_prefix { number[..rng.below(number.size + 1)] } else { number[..] }
    cost = rng.below([2, 20, 1 << 56][rng.below(3)])
    pattern = "r{digits}{if is_prefix { "*" } else { "" }}"
    changes.add(" --cost '{pattern}={cost}'")
    if not write_cost(edit world, digits, is_prefix, cost) { stderr.add(warning(pattern)) }
  }

  with_tool(() => {
    answer = run_command(options, input: world.listing())
    expect answer.exit_code <= 1 and answer.stderr == ""
    expect run_command(options + changes, input: input) == CommandResult { ..answer, stderr }
  })
}
