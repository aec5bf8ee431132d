// Cuts a line of releases into steps. It works on running totals: `totals[n]` has the cost of the
// line's first n releases, and the bytes that a collection frees once they're dropped.
import ./groups { Value }

// What the releases in `from..to` cost, and what they add to those before them.
pub fn value_of(totals: [Value], from: Size, to: Size) -> Value {
  Value { bytes: totals[to].bytes - totals[from].bytes, cost: totals[to].cost - totals[from].cost }
}

// Returns where the best run from here ends, or the shortest of them if there's a tie.
fn end_of_best_run(totals: [Value], from: Size) -> Size {
  var end = from + 1
  for to in from + 2..totals.size {
    if value_of(totals, from, to).beats(value_of(totals, from, end)) { end = to }
  }

  end
}

// Returns where each step begins, and where the last one ends. The line's first `free_count`
// releases cost 0, and the others don't.
pub fn cut(totals: [Value], free_count: Size) -> List<Size> {
  var bounds: List<Size> = [0], from = free_count
  if free_count > 0 { bounds.push(free_count) }
  while from + 1 < totals.size {
    from = end_of_best_run(totals, from)
    bounds.push(from)
  }

  bounds
}
