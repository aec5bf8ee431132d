// Cuts a line in which each release adds these bytes, at this cost. There are 7 bytes of garbage.
fn cut_line(line: [(Int, Int)]) -> List<Size> {
  var totals: List<Value> = [Value { bytes: 7, cost: 0 }]
  for i, (bytes, cost) in line {
    totals.push(Value { bytes: totals[i].bytes + bytes, cost: totals[i].cost + cost })
  }

  cut(totals, free_count: line.count(release => release.1 == 0))
}

test "an empty line has no steps" { expect cut_line([]) == [0] }

test "a step runs on past releases that free little, if a later one pays for them" {
  expect cut_line([(10, 1), (0, 1), (21, 1), (5, 1)]) == [0, 3, 4]
}

test "a tie goes to the shortest run" {
  expect cut_line([(10, 1), (0, 1), (20, 1), (20, 2)]) == [0, 1, 3, 4]
}

test "releases that cost 0 make a step of their own, even if it frees nothing" {
  expect cut_line([(0, 0), (0, 0), (9, 1)]) == [0, 2, 3]
  expect cut_line([(5, 0), (1, 0)]) == [0, 2]
}

test "one byte in billions of billions breaks a tie" {
  big = Int.max_value() / 3 - 4
  expect cut_line([(big, big), (2 * big, 2 * big)]) == [0, 1, 2]
  expect cut_line([(big, big), (2 * big + 1, 2 * big)]) == [0, 2]
}
