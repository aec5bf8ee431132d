// The option --cost.
import random
import server/scenarios { CommandResult, run_command }
import ../main { expect_refused, payments, refused, with_file, with_tool }
import ../model

const nightlies = """
  begin
  release nightly-1 6 n1 tools
  release nightly-2 6 n2 tools
  release nightly-3 6 n3
  release rc-1 4 c1
  release rc-2 5 c2
  release live protected app
  object n1 1000 base
  object n2 2000 base
  object n3 30000 base
  object tools 50000
  object c1 60000 base
  object c2 25000 base
  object app 7000 base
  object base 400000
  end

  """

fn warning(pattern: Str) -> Text {
  "letgo: this --cost pattern matches only protected releases: {pattern}\n"
}

// Gives a cost to the release with this number, or with `is_prefix` to each whose number begins so.
// Returns whether any took it.
fn write_cost(edit world: model.World, number: Str, is_prefix: Bool, cost: Int) -> Bool {
  var is_taken = false
  for i, edit root in world.roots {
    is_matched = if is_prefix { "{i}".starts_with(number) } else { "{i}" == number }
    if is_matched and root.cost is not none { (root.cost, is_taken) = (cost, true) }
  }

  is_taken
}

test "a dearer cost for one release changes the plan" with scenarios {
  stdout = """
          release  cost  frees alone  kept if spared
    drop  v1          3       10,000         910,000
    drop  v2          4       12,000         912,000

    Plan: drop 2 of 4 releases, at a cost of 7.
    Target: 30,000 bytes.
    Frees: 922,500 bytes in 4 objects, verified by marking.
      900,000 bytes shared among the dropped releases
      22,000 bytes held by one of them alone
      500 bytes that no release reaches

    """
  with_tool(() => {
    expect run_command("--target 30000 --cost v3=9 payments") == CommandResult { stdout }
  })
}

test "the steps go by the new costs" with scenarios {
  stdout = """
          release    cost  frees alone  kept if spared  step
    drop  nightly-1     0        1,000          51,000     1
    drop  nightly-2     0        2,000          52,000     1
    drop  nightly-3     0       30,000          30,000     1
    drop  rc-1          4       60,000          60,000     2

    step  releases  cost   frees  only together   in all
       1         3     0  83,000         50,000   83,000
       2         1     4  60,000              0  143,000

    Plan: drop 4 of 6 releases, at a cost of 4.
    Target: 140,000 bytes.
    Frees: 143,000 bytes in 5 objects, verified by marking.
      50,000 bytes shared among the dropped releases
      93,000 bytes held by one of them alone
      0 bytes that no release reaches

    """
  with_file("store.txt", nightlies, () => {
    expect run_command("--steps --target 140000 --cost 'nightly-*=0' store.txt")
      == CommandResult { stdout }
  })
}

test "a later name wins over an earlier prefix" with scenarios {
  stdout = """
          release    cost  frees alone  kept if spared
    drop  nightly-3     0       30,000          30,000
    drop  rc-1          4       60,000          60,000

    Plan: drop 2 of 6 releases, at a cost of 4.
    Target: 85,000 bytes.
    Frees: 90,000 bytes in 2 objects, verified by marking.
      0 bytes shared among the dropped releases
      90,000 bytes held by one of them alone
      0 bytes that no release reaches

    """
  options = "--target 85000 --cost 'nightly-*=0' --cost nightly-2=500"
  with_tool(() => {
    expect run_command(options, input: nightlies) == CommandResult { stdout }
  })
}

test "a later prefix wins over an earlier name" with scenarios {
  stdout = """
          release    cost  frees alone  kept if spared
    drop  nightly-1     1        1,000          51,000
    drop  nightly-2     1        2,000          52,000
    drop  nightly-3     1       30,000          30,000

    Plan: drop 3 of 6 releases, at a cost of 3.
    Target: 80,000 bytes.
    Frees: 83,000 bytes in 4 objects, verified by marking.
      50,000 bytes shared among the dropped releases
      33,000 bytes held by one of them alone
      0 bytes that no release reaches

    """
  options = "--target 80000 --cost nightly-2=500 --cost 'nightly-*=1'"
  with_tool(() => {
    expect run_command(options, input: nightlies) == CommandResult { stdout }
  })
}

test "a pattern may have = or * within it" with scenarios {
  input = """
    release v1 8 a
    release v10 9 b
    release env=qa 7 c
    release v*x 6 d
    release v1x 5 e
    object a 100
    object b 200
    object c 300
    object d 400
    object e 500

    """
  stdout = """
          release   cost  frees alone  kept if spared
    drop  v1           1          100             100
    drop  v10         20          200             200
    drop  env=qa       2          300             300
    drop  v*x      3,000          400             400
    drop  v1x         20          500             500

    Plan: drop 5 of 5 releases, at a cost of 3,043.
    Target: 1,500 bytes.
    Frees: 1,500 bytes in 5 objects, verified by marking.
      0 bytes shared among the dropped releases
      1,500 bytes held by one of them alone
      0 bytes that no release reaches

    """
  options = "--target 1500 --cost '*=20' --cost v1=1 --cost env=qa=2 --cost 'v*x=3000'"
  with_tool(() => {
    expect run_command(options, input: input) == CommandResult { stdout }
  })
}

test "a pattern that matches no release is refused, even if the target is impossible"
    with scenarios {
  options = "--target 5000000 --cost v1=1 --cost 'nightly-*=0' {each("", "--cost v5=1")}"
  with_tool(() => {
    expect run_command(options, input: payments)
      == refused("this --cost pattern matches no release: nightly-*")
  })
}

test "a malformed --cost is refused, ahead of the listing's fault" with scenarios {
  option =
    "--cost {each("v1=cheap", "v1", "=1", "v1=", "v1=-1", "v1=protected", "''", "--steps", "")}"
  input = each(copy payments, [])
  with_tool(() => {
    expect_refused(
      run_command("--target 30000 --cost v2=1 {option}", input: input),
      mentioning: "--cost",
    )
  })
}

test "the new costs may add up to 2^63 - 1, and no more" with scenarios {
  with_tool(() => {
    expect run_command("--target 30000 --cost v1=9223372036854775802", input: payments)
      == refused("with --cost, the costs add up to more than 2^63 - 1")
    at_limit = run_command("--steps --target 950kB --cost v1=9223372036854775801", input: payments)
    expect at_limit.exit_code == 0
    expect at_limit.stdout.contains("at a cost of 9,223,372,036,854,775,807.")
  })
}

test "a listing's fault is reported whatever costs are given" with scenarios {
  input = each(
    "",
    "begin\nrelease v1 1",
    "release v1 1 missing",
    "release v1 cheap",
    "release v1 9223372036854775807\nrelease v2 1",
  )
  value = each("*=0", "mistyped=1", "v1=9223372036854775808")
  with_tool(() => {
    refusal = run_command("-t 0", input: input)
    expect refusal.exit_code == 2 and run_command("-t 0 --cost '{value}'", input: input) == refusal
  })
}

test "no cost lets a protected release be dropped" with scenarios {
  with_tool(() => {
    refusal = run_command("-t 962501 payments")
    expect refusal.exit_code == 1
    (pattern, stderr) = each(("*", ""), ("v*", ""), ("v4", warning("v4")))
    expect run_command("-t 962501 --cost '{pattern}=0' payments")
      == CommandResult { ..refusal, stderr }
  })
}

test "a cost for a protected release gets a warning, and the same answer" with scenarios {
  input = "begin\nobject a 1000\nrelease old 1 a\nrelease live protected a\nend\n"
  stdout = """
    Impossible: even dropping every unprotected release misses the target.
    Target: 1,000 bytes.
    At most: 0 bytes in 0 objects, verified by marking.

    """
  with_tool(() => {
    expect run_command("--target 1000 --cost live=0", input: input)
      == CommandResult { exit_code: 1, stdout, stderr: warning("live") }
  })
}

test "a pattern that matches an unprotected release too gets no warning" with scenarios {
  input = "begin\nobject a 1000\nobject b 5000\nrelease old 7 a\nrelease live protected b\nend\n"
  stdout = """
          release  cost  frees alone  kept if spared
    drop  old         1        1,000           1,000

    Plan: drop 1 of 2 releases, at a cost of 1.
    Target: 1,000 bytes.
    Frees: 1,000 bytes in 1 object, verified by marking.
      0 bytes shared among the dropped releases
      1,000 bytes held by one of them alone
      0 bytes that no release reaches

    """
  with_tool(() => {
    expect run_command("--target 1000 --cost '*=1' --cost 'li*=0'", input: input)
      == CommandResult { stdout, stderr: warning("li*") }
  })
}

test "a run that's refused gives its error, and no warning" with scenarios {
  value = each("v5=1", "v1=9223372036854775807", "v1=cheap")
  with_tool(() => {
    refusal = run_command("-t 1 --cost {value} payments")
    expect refusal.exit_code == 2
    expect run_command("-t 1 --cost v4=0 --cost {value} payments") == refusal
  })
}

test "a pattern may begin with a dash" with scenarios {
  with_tool(() => {
    answer =
      run_command("-t 1 {each("--cost ", "--cost=")}-old=7", input: "release -old 1 a\nobject a 1")
    expect answer == run_command("-t 1", input: "release -old 7 a\nobject a 1")
  })
}

// Each value that no release takes gets a warning, in the order given.
test "the answer is that of the listing with the new costs written into it" (seed: u64)
    with scenarios {
  var rng = random.new(seed)
  var world = model.random_world(seed, root_count: 1 + rng.below(25))
  input = world.listing()
  target = rng.below(world.bytes_freed(world.unprotected()) + 2)
  options = "-t {target} {["", "--steps"][rng.below(2)]}"
  var changes = "", stderr = ""
  for _ in 0..=rng.below(5) {
    (number, is_prefix) = ("{rng.below(world.roots.size)}", rng.below(2) == 0)
    digits = if is_prefix { number[..rng.below(number.size + 1)] } else { number[..] }
    cost = rng.below([2, 20, 1 << 56][rng.below(3)])
    pattern = "r{digits}{if is_prefix { "*" } else { "" }}"
    changes.add(" --cost '{pattern}={cost}'")
    if not write_cost(edit world, digits, is_prefix, cost) { stderr.add(warning(pattern)) }
  }

  with_tool(() => {
    answer = run_command(options, input: world.listing())
    expect answer.exit_code <= 1 and answer.stderr == ""
    expect run_command(options + changes, input: input) == CommandResult { ..answer, stderr }
  })
}

test "a cost that's too large is no fault if no release ends up with it" with scenarios {
  input = "release -old 1 a\nrelease v1 1 b\nrelease live protected\nobject a 100\nobject b 200\n"
  stdout = """
          release  cost  frees alone  kept if spared
    drop  -old        7          100             100
    drop  v1          2          200             200

    Plan: drop 2 of 3 releases, at a cost of 9.
    Target: 300 bytes.
    Frees: 300 bytes in 2 objects, verified by marking.
      0 bytes shared among the dropped releases
      300 bytes held by one of them alone
      0 bytes that no release reaches

    """
  options = "--target 300 --cost '*=99999999999999999999' --cost -old=007 --cost=v1=2"
  with_tool(() => {
    expect run_command(options, input: input) == CommandResult { stdout }
  })
}

test "a reference to a release is reported ahead of a pattern that matches nothing" with scenarios {
  input = "# nightly\n\nbegin\nobject a 5\nrelease v1 1 a\nrelease v2 1 v1\nend\n"
  with_tool(() => {
    expect run_command("--target 1 --cost mistyped=1", input: input)
      == refused("line 6: this object isn't listed: v1")
  })
}
