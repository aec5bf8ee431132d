test "lists a set's numbers, and its runs" (drawn: List<(u64, u8)>) {
  // Runs that fill a word or cross into the next would otherwise be rare.
  row = drawn.first_items(4).map(((word, kind)) => [word, ~word, 0, u64.max_value()][kind % 4])
  expected = List.filled_by(64 * row.size, n => Size(n)).filter(n => has(row, n))

  var listed = List<Size>(), in_runs = List<Size>(), last_end = -1
  each_number(row, n => listed.push(n))
  var rebuilt = List.filled(row.size, u64(0))
  each_run(row, (from, to) => {
    add_range(edit rebuilt, from, to)
    expect last_end < from < to
    last_end = to
    for n in from..to { in_runs.push(n) }
  })

  expect listed == expected and in_runs == expected and rebuilt == row
}
