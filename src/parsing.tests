import ./faults { expect_invalid }

test "reads objects and releases in any order, with references to later lines" {
  store = parse("release v1 7 b a\nobject a 10 b b\nrelease live protected\nobject b 0 a")
  expect store.sizes == [10, 0]
  expect store.releases == [Release { name: "v1", cost: 7 }, Release { name: "live", cost: none }]
  expect store.links.to_lists() == [[1, 1], [0], [1, 0], []]
}

test "skips comments, blank lines, extra spaces, CRs and a byte-order mark" {
  store = parse("\u{feff}# object x 1\r\n\r\n  object\ta  5 a \r\n #note\n")
  expect store.sizes == [5] and store.links.to_lists() == [[0]]
}

test "a release may have an object's name" {
  expect parse("object a 1\nrelease a 1 a").links.to_lists() == [[], [0]]
}

test "a malformed line is refused" {
  expect_invalid("\nblob a 1", 2, :unknown_kind, "blob")
  expect_invalid("object\na 1", 1, :missing_name, "")
  expect_invalid("object a\n1", 1, :bad_size, "")
  expect_invalid("object a -1", 1, :bad_size, "-1")
  expect_invalid("object a protected", 1, :bad_size, "protected")
  expect_invalid("release r", 1, :bad_cost, "")
  expect_invalid("release r protect", 1, :bad_cost, "protect")
  expect_invalid("release r 1.5", 1, :bad_cost, "1.5")
  expect_invalid("release r\u{1b} 1", 1, :bad_release_name, "r\u{1b}")
  expect_invalid(concat(["release ", [0xff], " 1"]), 1, :bad_release_name, "\u{fffd}")
}

test "a listing that contradicts itself is refused" {
  expect_invalid("object a 1\nobject a 1", 2, :repeated_object, "a")
  expect_invalid("release r protected\nrelease r 1", 2, :repeated_release, "r")
  expect_invalid("object a 1 a b", 1, :missing_object, "b")
  expect_invalid("release r 1\nrelease s 1 r", 2, :missing_object, "r")
}

test "sizes and costs may add up to the largest Int, and no more" {
  most = "9223372036854775807"
  expect parse("object a {most}\nrelease r {most} a").sizes == [Int.max_value()]
  expect_invalid("object a 9223372036854775808", 1, :bad_size, "9223372036854775808")
  expect_invalid("object a {most}\nobject b 1", 2, :too_many_bytes, "b")
  expect_invalid("release r {most}\nrelease s 1", 2, :too_costly, "s")
}

test "a listing may have as many words as the limit, and no more" {
  check_length("  a  b\n\nc  \n", 3)
  expect check_length("a b\nc d", 3) fails Invalid { line: 2, problem: :too_large, word: "d" }
}

test "begin and end don't count toward the limit on words" {
  text = "begin\na b\nc\nend"
  (from, to) = begin_end.find_store(text)
  check_length(text[..to], 3, from)
  expect check_length(text[..to], 2, from) fails Invalid { line: 3, problem: :too_large, word: "c" }
}

test "each line is read once, wherever the pieces are cut" {
  text = "object a 1 b\n\n# object x 9\r\n release r 2 a\nobject b 3\nrelease s protected"
  piece_size = each(1..=text.size)
  expect read_entries(text, piece_size) == read_entries(text, text.size)
  expect read_entries("{text}\nfirst\nsecond", piece_size) fails Invalid { line: 7, .. }
  expect read_entries("begin \n{text}", piece_size, from: 5) == read_entries("#     \n{text}", 99)
}

test "references cross from one job to another" {
  count = 2 * objects_per_job + 1
  lines = List.filled_by(count, i => "object o{i} 1 o{count - 1 - i}\n")
  links = parse(lines.join("")).links
  expect links.node_count == count
  for i, targets in links.to_lists() { expect targets == [count - 1 - i] }
}

test "a name that could be misread as another release's in a plan is refused" {
  name = each("v1\u{a0}old", "v1\u{200e}")
  expect_invalid("release v1 protected\nrelease {name} 1", 2, :bad_release_name, name)
  expect parse("release été-2.0 1").releases[0].name == "été-2.0"
}

test "a comment that hides a line takes its turn among the malformed lines" {
  hiding = "# x\r y"
  expect_invalid("{hiding}\nbegin\nobject a x\nend", 1, :hidden_line, "y")
  expect_invalid("begin\n{hiding}\nobject a x\nend", 2, :hidden_line, "y")
  expect_invalid("begin\nobject a x\n{hiding}\nend\n{hiding}", 2, :bad_size, "x")
  expect_invalid("begin\nobject a 1 b\nend\n{hiding}", 4, :hidden_line, "y")
  expect_invalid("\u{feff}{hiding}\nobject a 1", 1, :hidden_line, "y")
}
