// The lines `begin` and `end`, and listings that are cut short or empty.
import random
import server/scenarios { CommandResult, run_command }
import ../main { cut_short_at, empty, expect_refused, refused, run_on, with_file, with_tool }
import ../model

fn skipped_lines(edit rng: random.Rng) -> Text {
  lines = ["\n", " \t\r\n", "#\n", "# end\n", " #begin\r\n", "# object a 1\n"]
  List.filled_by(rng.below(3), _ => lines[rng.below(lines.size)]).join("")
}

fn blanks(edit rng: random.Rng) -> Text { ["", "", " ", "\t", " \r"][rng.below(5)] }

// A listing is `opening`, a store's lines, `closing` and `rest`. The first ends just after "begin",
// and `closing` just after "end".
data Wrapped { opening: Text, lines: Text, closing: Text, rest: Text }

// Half of the stores have digests for names, and so take the quick reader.
fn wrap(edit rng: random.Rng, world: model.World) -> Wrapped {
  lines = world.listing().replace(" o", [" o", " {"a".repeat(31)}"][rng.below(2)])
  Wrapped {
    opening: "{["", "\u{feff}"][rng.below(2)]}{skipped_lines(edit rng)}{blanks(edit rng)}begin",
    lines: "{blanks(edit rng)}\n{skipped_lines(edit rng)}{lines}{skipped_lines(edit rng)}",
    closing: "{blanks(edit rng)}end",
    rest: "{blanks(edit rng)}\n{skipped_lines(edit rng)}",
  }
}

// Without its last word, the store would seem to free 1,000 bytes.
test "a listing that has lost its end is refused, and the whole one is answered" with scenarios {
  start = "begin\nobject a 1000\nobject b 10\nrelease old 1 a\nrelease live protected b"
  stdout = """
    Impossible: even dropping every unprotected release misses the target.
    Target: 1,000 bytes.
    At most: 0 bytes in 0 objects, verified by marking.

    """
  with_tool(() => {
    expect run_command("--target 1000", input: start) == cut_short_at(5)
    expect run_command("--target 1000", input: "{start} a\nend\n")
      == CommandResult { exit_code: 1, stdout }
  })
}

test "a cut is reported ahead of the faults that it causes" with scenarios {
  with_tool(() => {
    expect run_command("--target 1", input: "begin\nrelease old 1 a b\nobject a 1000\nobj")
      == cut_short_at(4)
  })
}

test "a comment can't stand for the end of a listing of digests" with scenarios {
  (a, b) = ("a".repeat(40), "b".repeat(40))
  text = "begin\nobject {a} 1000\nobject {b} 10 {a}\nrelease old 1 {b}\n# end\n"
  with_file("store.txt", text, () => {
    expect run_command("--target 1000 store.txt") == cut_short_at(4)
  })
}

test "objects and releases may be named begin and end" with scenarios {
  text = "# nightly\r\n\r\n begin\r\nrelease begin 3 end\r\nrelease end 4 end begin\r\n"
    + "release live protected c\r\nobject end 900\r\nobject begin 20\r\nobject c 5\r\nend \r\n# done"
  stdout = """
          release  cost  frees alone  kept if spared
    drop  begin       3            0             900
    drop  end         4           20             920

    Plan: drop 2 of 3 releases, at a cost of 7.
    Target: 900 bytes.
    Frees: 920 bytes in 2 objects, verified by marking.
      900 bytes shared among the dropped releases
      20 bytes held by one of them alone
      0 bytes that no release reaches

    """
  with_file("store.txt", text, () => {
    expect run_command("--target 900 store.txt") == CommandResult { stdout }
  })
}

test "an end with no begin is refused with its line" with scenarios {
  with_tool(() => {
    expect run_command("--target 1", input: "release old 1 a\nobject a 1000\nend\n")
      == refused("line 3: expected \"object\" or \"release\": end")
  })
}

test "begin and end with nothing between them are a store with nothing in it" with scenarios {
  stdout = """
    Plan: drop 0 of 0 releases, at a cost of 0.
    Target: 0 bytes.
    Frees: 0 bytes in 0 objects, verified by marking.
      0 bytes shared among the dropped releases
      0 bytes held by one of them alone
      0 bytes that no release reaches

    """
  with_tool(() => {
    expect run_command("--target 0", input: "begin\nend") == CommandResult { stdout }
  })
}

// With one root there are at most eight objects, so their names are all of one width.
test "begin and end change no answer, and every cut between them is refused" (seed: u64)
    with scenarios {
  set_time_limit(120s)  // It runs the tool twice for each byte.
  var rng = random.new(seed)
  world = model.random_world(seed, root_count: 1)
  target = rng.below(world.bytes_freed(world.unprotected()) + 2)
  Wrapped { opening, lines, closing, rest } = wrap(edit rng, world)
  text = opening + lines + closing + rest
  with_tool(() => {
    answer = run_on(lines, target)
    expect answer.exit_code <= 1
    for size in opening.size..=text.size {
      outcome = run_on(text.bytes[..size], target)
      if size >= text.size - rest.size {
        expect outcome == answer
      } else {
        expect_refused(outcome, mentioning: "cut short")
      }
    }
  })
}

test "a listing with no bytes is refused" with scenarios {
  with_tool(() => { expect run_command("--target 1", input: "") == empty })
}

// A cut here leaves nothing but blank lines and comments, or else part of a word.
test "a writer that dies before it has written begin gets no answer" (seed: u64) with scenarios {
  var rng = random.new(seed)
  opening = wrap(edit rng, model.random_world(seed, root_count: 1)).opening.bytes
  with_tool(() => {
    for size in 0..opening.size {
      outcome = run_on(opening[..size], rng.below(2))
      expect outcome.exit_code == 2 and outcome.stdout == ""
      is_within_mark = opening.starts_with("\u{feff}") and 0 < size < 3
      expect (outcome == empty) == (size <= opening.size - "begin".size and not is_within_mark)
    }
  })
}
