// Plans, and targets that can't be met.
import server/scenarios { CommandResult, run_command, start_command }
import ../main { payments, refused, with_file, with_tool }

test "prints a plan" with scenarios {
  stdout = """
          release  cost  frees alone  kept if spared
    drop  v1          3       10,000         910,000
    drop  v2          4       12,000         912,000

    Plan: drop 2 of 4 releases, at a cost of 7.
    Target: 900,000 bytes.
    Frees: 922,500 bytes in 4 objects, verified by marking.
      900,000 bytes shared among the dropped releases
      22,000 bytes held by one of them alone
      500 bytes that no release reaches

    """
  with_tool(() => {
    expect run_command("--target 900kB payments") == CommandResult { stdout }
    expect run_command("-t 900000", input: payments.utf8_lossy()) == CommandResult { stdout }
    expect run_command("-t 0.9MB -", input: payments.utf8_lossy()) == CommandResult { stdout }
  })
}

test "drops nothing if the garbage is enough" with scenarios {
  stdout = """
    Plan: drop 0 of 4 releases, at a cost of 0.
    Target: 500 bytes.
    Frees: 500 bytes in 1 object, verified by marking.
      0 bytes shared among the dropped releases
      0 bytes held by one of them alone
      500 bytes that no release reaches

    """
  with_tool(() => {
    expect run_command("-t 500 payments") == CommandResult { stdout }
  })
}

test "an impossible target exits with 1, and gives the most that could be freed" with scenarios {
  stdout = """
    Impossible: even dropping every unprotected release misses the target.
    Target: 1,048,576 bytes.
    At most: 962,500 bytes in 5 objects, verified by marking.

    """
  with_tool(() => {
    expect run_command("-t 1MiB payments") == CommandResult { exit_code: 1, stdout }
    expect run_command("-t 962500 payments").exit_code == 0
    expect run_command("-t 962501 payments").exit_code == 1
  })
}

test "a plan costs no more than dropping the cheapest releases first" with scenarios {
  input = """
    release v1 10 docs runtime
    release v2 10 tools
    release v3 20 docs data
    release v4 1 runtime
    release v5 10 runtime tools
    object docs 200
    object runtime 10000
    object data 10000
    object tools 600

    """
  stdout = """
          release  cost  frees alone  kept if spared
    drop  v1         10            0          10,000
    drop  v2         10            0             600
    drop  v4          1            0          10,000
    drop  v5         10            0          10,600

    Plan: drop 4 of 5 releases, at a cost of 31.
    Target: 10,600 bytes.
    Frees: 10,600 bytes in 2 objects, verified by marking.
      10,600 bytes shared among the dropped releases
      0 bytes held by one of them alone
      0 bytes that no release reaches

    """
  with_tool(() => {
    expect run_command("--target 10600", input: input) == CommandResult { stdout }
  })
}

test "a listing of digests gets the same plan or fault from a file and from a pipe" with scenarios {
  (a, b) = ("a".repeat(64), "b".repeat(64))
  input = "release v1 2 {a}\nobject {a} 5 {b}\n{each("", "object {b} 6\n")}"
  with_file("hashed", input, () => {
    outcome = run_command("-t 11 hashed")
    expect outcome == run_command("-t 11", input: input)
    if input.lines().size == 3 {
      expect outcome.exit_code == 0 and outcome.stdout.contains("Frees: 11 bytes in 2 objects")
    } else {
      expect outcome == refused("line 2: this object isn't listed: {b}")
    }
  })
}

test "a reader that goes away ends the tool with 141" with scenarios {
  with_tool(() => {
    process = start_command("-t 1 payments")
    process.close_output()
    expect process.wait_for_exit(1m) == 141
  })
}

test "a fraction of a byte in the target is dropped" with scenarios {
  input = "begin\nrelease spare 0 c\nrelease old 3 a\nrelease older 9 b\n"
    + "object a 1126\nobject b 5000\nobject c 10\nend\n"
  stdout = """
          release  cost  frees alone  kept if spared
    drop  old         3        1,126           1,126

    Plan: drop 1 of 3 releases, at a cost of 3.
    Target: 1,126 bytes.
    Frees: 1,126 bytes in 1 object, verified by marking.
      0 bytes shared among the dropped releases
      1,126 bytes held by one of them alone
      0 bytes that no release reaches

    """
  with_tool(() => {
    expect run_command("--target 1.1KiB -", input: input) == CommandResult { stdout }
  })
}

test "names that aren't ASCII line up, in a listing with a byte-order mark and tabs"
    with scenarios {
  text =
    "\u{feff}begin\nrelease\t版本一二三\t2\tx\nrelease été 5 y own\nrelease live protected base\n"
      + "object x 300 y\nobject y 350 x base\nobject own 20\nobject base 9000\n"
      + "object junk 30 base\nend\n"
  stdout = """
          release     cost  frees alone  kept if spared
    drop  版本一二三     2            0             650
    drop  été            5           20             670

    Plan: drop 2 of 3 releases, at a cost of 7.
    Target: 700 bytes.
    Frees: 700 bytes in 4 objects, verified by marking.
      650 bytes shared among the dropped releases
      20 bytes held by one of them alone
      30 bytes that no release reaches

    """
  with_file("store.txt", text, () => {
    expect run_command("--target 700 store.txt") == CommandResult { stdout }
  })
}
