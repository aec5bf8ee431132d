import ./parsing

pub fn expect_invalid(text: [u8], line: Int, problem: Problem, word: Str) {
  _ = parsing.parse(text) catch e {
    expect e is Invalid(found) and found == Invalid { line, problem, word }
    return
  }

  panic("the listing was accepted")
}

test "a long word is cut short in an error, between two characters" {
  most = "a".repeat(256)
  expect_invalid(most, 1, :unknown_kind, most)
  expect_invalid("{most}a", 1, :unknown_kind, "{most}...")
  expect_invalid("{most[3..]}\u{1f600}a", 1, :unknown_kind, "{most[3..]}...")
}
