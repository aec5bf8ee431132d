import ./faults { Problem, expect_invalid }
import ./parsing { parse }

test "an empty store needs begin and end" {
  expect parse("begin\nend").links.node_count == 0
  expect parse(each("", "\u{feff}", " \r\n\n", "# begin\n\t# end")) fails Empty {}
}

data Fault { line: Int, problem: Problem, word: Text }

// The rules for begin and end, as NOTES.md words them, on lines that are already split into words.
// Returns the fault that's reported, if the only good lines are releases.
fn expected_fault(lines: [List<Str>]) -> Fault? {
  var numbers = List.filled_by(lines.size, i => i + 1)
  numbers.retain(n => lines[n - 1].first() is some(word) and not word.starts_with("#"))
  if numbers.first() is some(first) and lines[first - 1].join(" ") == "begin" {
    last = numbers[numbers.size - 1]
    if lines[last - 1].join(" ") != "end" {
      return Fault { line: last, problem: :cut_short, word: "" }
    }

    numbers.retain(n => first < n < last)
  }

  line = try numbers.first_where(n => lines[n - 1][0] != "release")
  Fault { line, problem: :unknown_kind, word: lines[line - 1][0] }
}

test "begin and end are accepted only alone, on the first and last lines" {
  kinds = ["", "# end", "begin", " end\r", "begin end", "end #", "ending", "release N 1"]
  line_count = each(1..=5)
  for choice in 0..kinds.size.pow(line_count) {
    lines = List.filled_by(
      line_count,
      i => kinds[choice / kinds.size.pow(i) % kinds.size].replace("N", "r{i}"),
    )
    text = lines.join("\n")
    if expected_fault(lines.map(line => line.words().list())) is some(fault) {
      expect_invalid(text, fault.line, fault.problem, fault.word)
    } else if lines.all(line => line == "" or line == "# end") {
      expect parse(text) fails Empty {}
    } else {
      expect parse(text).releases.size == text.count("release")
    }
  }
}

test "a cut is reported ahead of any other fault, and other faults count every line" {
  (fault, problem, word) = each(
    ("object a x", Problem.bad_size, "x"),
    ("object a 1 b", :missing_object, "b"),
    ("release r 1", :repeated_release, "r"),
    ("\u{feff}object a 1", :unknown_kind, "\u{feff}object"),
  )
  start = "\u{feff}# note\n\nbegin\nrelease r 1\n{fault}\n"
  expect_invalid(start, 5, :cut_short, "")
  expect_invalid("{start}end", 5, problem, word)
}
