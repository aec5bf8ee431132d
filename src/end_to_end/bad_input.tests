// Faulty listings and targets.
import server/scenarios { run_command }
import ../parsing
import ../main { expect_refused, payments, refused, run_on, with_tool }
import ../planning
import ../report

test "bad input exits with 2, and prints no plan" with scenarios {
  with_tool(() => {
    expect run_command("-t 1 x") == refused("\"x\": no such file or folder")
    expect run_command("-t 1", input: "\nrelease v1 1 a")
      == refused("line 2: this object isn't listed: a")
    expect run_command("-t 1", input: "object") == refused("line 1: expected a name")
  })
}

// A crash can leave a file that's all zeros, and so one long word.
test "an error quotes only the start of a long word" with scenarios {
  with_tool(() => {
    expect run_command("-t 1", input: List.filled(10_000, u8(0)))
      == refused("line 1: expected \"object\" or \"release\": {`\x00`.repeat(256)}...")
  })
}

test "the target has to be a size" with scenarios {
  with_tool(() => {
    for options in ["", "-t lots", "--target=-1", "-t 0.5", "-t 9223372036854775808"] {
      expect_refused(run_command("payments {options}".trim()), mentioning: "--target")
    }
  })
}

// Changes one byte of a valid listing, or cuts it short there. Without `begin` and `end`, what's
// left after a cut is read too.
test "a damaged listing gets an answer or an error, and never a panic" (at: u16, new_byte: u8?) {
  var input = each(copy payments, payments.replace("begin\n", "").replace("end\n", ""))
  index = Int(at) % input.size
  if new_byte is some(byte) { input[index] = byte } else { input.truncate(index) }
  store = parsing.parse(input).to_store() catch _ { return }
  _ = report.render(store, 20_000, planning.answer(store, 20_000))
}

test "a digest that's listed twice is refused, even with the same size" with scenarios {
  (a, b) = ("a".repeat(32), "b".repeat(32))
  text = "begin\nobject {a} 5\nobject {b} 6\nobject {a} 5\nrelease v1 1 {a} {b}\nend\n"
  with_tool(() => {
    expect run_on(text, 1) == refused("line 4: this object is listed twice: {a}")
  })
}

test "sizes that add up to too much are refused" with scenarios {
  text = "object a 9223372036854775807\nobject b 1\nrelease v1 1 a b\n"
  with_tool(() => {
    expect run_on(text, 1) == refused("line 2: the sizes add up to more than 2^63 - 1: b")
  })
}

test "a release's name with a direction mark is refused" with scenarios {
  text = "object a 5\nrelease v1 protected\nrelease v1\u{200e} 1 a\n"
  with_tool(() => {
    expect_refused(run_on(text, 1), mentioning: "line 3: a release's name has to be one word")
  })
}
