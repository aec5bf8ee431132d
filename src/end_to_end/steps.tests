// The option --steps.
import server/scenarios { CommandResult, run_command }
import ../main { cut_short_at, empty, with_file, with_tool }

test "prints a plan in steps" with scenarios {
  stdout = """
          release  cost  frees alone  kept if spared  step
    drop  v1          3       10,000         910,000     1
    drop  v2          4       12,000         912,000     1
    drop  v3          2       40,000          40,000     2

    step  releases  cost    frees  only together   in all
       1         2     7  922,000        900,000  922,500
       2         1     2   40,000              0  962,500

    Plan: drop 3 of 4 releases, at a cost of 9.
    Target: 950,000 bytes.
    Frees: 962,500 bytes in 5 objects, verified by marking.
      900,000 bytes shared among the dropped releases
      62,000 bytes held by one of them alone
      500 bytes that no release reaches

    """
  with_tool(() => {
    expect run_command("--steps --target 950kB payments") == CommandResult { stdout }
  })
}

test "a step is credited with what it shared with an earlier one" with scenarios {
  input = """
    release web-1 2 web
    release api-1 1 api libc
    release web-2 2 web notes
    release api-2 3 api
    release cron-1 5 libc
    release live protected fonts
    object web 2000 fonts
    object api 7000 fonts
    object libc 1000
    object notes 100
    object fonts 50000

    """
  stdout = """
          release  cost  frees alone  kept if spared  step
    drop  api-1       1            0           8,000     1
    drop  api-2       3            0           7,000     1
    drop  web-1       2            0           2,000     2
    drop  web-2       2          100           2,100     2
    drop  cron-1      5            0           1,000     3

    step  releases  cost  frees  only together  in all
       1         2     4  7,000          7,000   7,000
       2         2     4  2,100          2,000   9,100
       3         1     5  1,000              0  10,100

    Plan: drop 5 of 6 releases, at a cost of 13.
    Target: 10,000 bytes.
    Frees: 10,100 bytes in 4 objects, verified by marking.
      10,000 bytes shared among the dropped releases
      100 bytes held by one of them alone
      0 bytes that no release reaches

    """
  with_tool(() => {
    expect run_command("-t 10000 --steps", input: input) == CommandResult { stdout }
  })
}

test "steps of equal value stay apart, and garbage belongs to none" with scenarios {
  input = """
    release b1 1 b
    release a1 1 a
    release z 1 z
    release a2 2 a
    release b2 2 b
    release y 4 y
    object a 300
    object b 300
    object y 400
    object z 100
    object junk 200

    """
  stdout = """
          release  cost  frees alone  kept if spared  step
    drop  a1          1            0             300     1
    drop  a2          2            0             300     1
    drop  b1          1            0             300     2
    drop  b2          2            0             300     2
    drop  z           1          100             100     3
    drop  y           4          400             400     4

    step  releases  cost  frees  only together  in all
       1         2     3    300            300     500
       2         2     3    300            300     800
       3         1     1    100              0     900
       4         1     4    400              0   1,300

    Plan: drop 6 of 6 releases, at a cost of 11.
    Target: 1,300 bytes.
    Frees: 1,300 bytes in 5 objects, verified by marking.
      600 bytes shared among the dropped releases
      500 bytes held by one of them alone
      200 bytes that no release reaches

    """
  with_tool(() => {
    expect run_command("--steps --target 1300", input: input) == CommandResult { stdout }
  })
}

test "releases that cost 0 make step 1, even if it frees nothing" with scenarios {
  input = """
    release paid 4 a
    release nightly-1 0 a
    release cheap 1 b
    release nightly-2 0 a b
    release unneeded 0 c
    release live protected c
    object a 1000
    object b 500
    object c 9
    object junk 7

    """
  stdout = """
          release    cost  frees alone  kept if spared  step
    drop  nightly-1     0            0           1,000     1
    drop  nightly-2     0            0           1,500     1
    drop  cheap         1            0             500     2
    drop  paid          4            0           1,000     3

    step  releases  cost  frees  only together  in all
       1         2     0      0              0       7
       2         1     1    500              0     507
       3         1     4  1,000              0   1,507

    Plan: drop 4 of 6 releases, at a cost of 5.
    Target: 1,500 bytes.
    Frees: 1,507 bytes in 3 objects, verified by marking.
      1,500 bytes shared among the dropped releases
      0 bytes held by one of them alone
      7 bytes that no release reaches

    """
  with_tool(() => {
    expect run_command("-t 1500 --steps", input: input) == CommandResult { stdout }
  })
}

test "steps are ordered exactly, however large the numbers" with scenarios {
  input = """
    release first 1000000000000000000 a
    release second 1000000000000000000 b
    object a 2000000000000000000
    object b 2000000000000000001

    """
  stdout = """
          release                       cost                frees alone             kept if spared  step
    drop  second   1,000,000,000,000,000,000  2,000,000,000,000,000,001  2,000,000,000,000,000,001     1
    drop  first    1,000,000,000,000,000,000  2,000,000,000,000,000,000  2,000,000,000,000,000,000     2

    step  releases                       cost                      frees  only together                     in all
       1         1  1,000,000,000,000,000,000  2,000,000,000,000,000,001              0  2,000,000,000,000,000,001
       2         1  1,000,000,000,000,000,000  2,000,000,000,000,000,000              0  4,000,000,000,000,000,001

    Plan: drop 2 of 2 releases, at a cost of 2,000,000,000,000,000,000.
    Target: 4,000,000,000,000,000,001 bytes.
    Frees: 4,000,000,000,000,000,001 bytes in 2 objects, verified by marking.
      0 bytes shared among the dropped releases
      4,000,000,000,000,000,001 bytes held by one of them alone
      0 bytes that no release reaches

    """
  with_tool(() => {
    expect run_command("--steps --target 4000000000000000001", input: input)
      == CommandResult { stdout }
  })
}

test "a listing of digests gets steps too, with releases named step and drop" with scenarios {
  (a, b, c) = ("a".repeat(40), "b".repeat(40), "c".repeat(40))
  (d, e) = ("d".repeat(40), "e".repeat(40))
  text = """
    begin
    object {a} 1000 {b}
    object {b} 2000 {a} {e}
    object {c} 600
    object {d} 2400
    object {e} 90000
    release step 3 {a} {c}
    release drop 3 {b}
    release solo 1 {d}
    release live protected {e}
    end

    """
  stdout = """
          release  cost  frees alone  kept if spared  step
    drop  solo        1        2,400           2,400     1
    drop  step        3          600           3,600     2
    drop  drop        3            0           3,000     2

    step  releases  cost  frees  only together  in all
       1         1     1  2,400              0   2,400
       2         2     6  3,600          3,000   6,000

    Plan: drop 3 of 4 releases, at a cost of 7.
    Target: 6,000 bytes.
    Frees: 6,000 bytes in 4 objects, verified by marking.
      3,000 bytes shared among the dropped releases
      3,000 bytes held by one of them alone
      0 bytes that no release reaches

    """
  with_file("store.txt", text, () => {
    expect run_command("-t 6000 --steps store.txt") == CommandResult { stdout }
  })
}

test "an answer with nothing to drop is the same with --steps" with scenarios {
  input = "release old 1 a\nobject a 1000\nobject junk 500\n"
  no_drops = """
    Plan: drop 0 of 1 release, at a cost of 0.
    Target: 400 bytes.
    Frees: 500 bytes in 1 object, verified by marking.
      0 bytes shared among the dropped releases
      0 bytes held by one of them alone
      500 bytes that no release reaches

    """
  too_much = """
    Impossible: even dropping every unprotected release misses the target.
    Target: 1,501 bytes.
    At most: 1,500 bytes in 2 objects, verified by marking.

    """
  with_tool(() => {
    expect run_command("--steps --target 400", input: input) == CommandResult { stdout: no_drops }
    expect run_command("-t 1501 --steps", input: input)
      == CommandResult { exit_code: 1, stdout: too_much }
    expect run_command("-t 1 --steps", input: "begin\n{input}") == cut_short_at(4)
    expect run_command("-t 1 --steps", input: "") == empty
  })
}
