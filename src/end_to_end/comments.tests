// Comments and carriage returns.
import server/scenarios { CommandResult }
import ../main { cut_short_at, empty, refused, run_on, with_tool }

fn hidden_at(line: Int, word: Str) -> CommandResult {
  refused("line {line}: a comment goes on after a carriage return: {word}")
}

// Many editors show `live` on a line of its own.
test "a comment can't hide a protected release behind a carriage return" with scenarios {
  input = "begin\nobject a 1000\nrelease old 1 a\n# in use\rrelease live protected a\nend\n"
  with_tool(() => { expect run_on(input, 1000) == hidden_at(4, "release") })
}

test "nor can one after the end of a listing of digests" with scenarios {
  (a, b) = ("a".repeat(40), "b".repeat(40))
  input = "begin\nobject {a} 1000\nobject {b} 10\nrelease old 1 {a}\nrelease new 5 {b}\nend\n"
    + "# added later\r release live protected {a}\n"
  with_tool(() => { expect run_on(input, 1000) == hidden_at(7, "release") })
}

test "carriage returns that hide nothing are blanks" with scenarios {
  input = "# nightly\r\r\nbegin\r\n\r# in use \r\t\r\nobject a\r1000\nobject b 10\n"
    + "\rrelease old 1 a\r\nrelease live protected b\nend\r\n# done\r"
  stdout = """
          release  cost  frees alone  kept if spared
    drop  old         1        1,000           1,000

    Plan: drop 1 of 2 releases, at a cost of 1.
    Target: 1,000 bytes.
    Frees: 1,000 bytes in 1 object, verified by marking.
      0 bytes shared among the dropped releases
      1,000 bytes held by one of them alone
      0 bytes that no release reaches

    """
  with_tool(() => { expect run_on(input, 1000) == CommandResult { stdout } })
}

test "a listing that's cut short or empty is called so, whatever its comments hide" with scenarios {
  with_tool(() => {
    expect run_on("begin\nobject a 1000\nrelease old 1 a\n# done\rend\n", 1000) == cut_short_at(3)
    expect run_on("# nightly\rbegin\robject a 1000\rend\r", 1000) == empty
  })
}

test "a line that's hidden after the end is reported ahead of an object that isn't listed"
    with scenarios {
  input = "begin\nobject a 5 missing\nrelease v1 1 a\nend\n# done\rrelease live protected a\n"
  with_tool(() => { expect run_on(input, 1) == hidden_at(5, "release") })
}
