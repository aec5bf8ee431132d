// Cuts a line of releases into steps. It works on running totals: `totals[n]` has the cost of the
// line's first n releases, and the bytes that a collection frees once they're dropped.
part proofs/cutting

import ./groups { Value }

// What the releases in `from..to` cost, and what they add to those before them.
pub fn value_of(totals: [Value], from: Size, to: Size) -> Value {
  Value { bytes: totals[to].bytes - totals[from].bytes, cost: totals[to].cost - totals[from].cost }
}

// Whether no step from this one on frees more bytes per cost than one before it.
pub spec fn never_improve(totals: [Value], bounds: [Int], first: Size) -> Bool {
  every j in first..bounds.size - 1 {
    every i in first..j {
      not is_better(totals, bounds[j], bounds[j + 1], bounds[i], bounds[i + 1])
    }
  }
}

// Returns where the best run from here ends, or the shortest of them if there's a tie.
fn end_of_best_run(totals: [Value], from: Size) -> Size {
  proved require from + 1 < totals.size and are_paid(totals, from)
  claim is_best_run(totals, from, result, totals.size)

  var end = from + 1
  for to in from + 2..totals.size {
    invariant is_best_run(totals, from, end, to)

    if value_of(totals, from, to).beats(value_of(totals, from, end)) { end = to }
  }

  end
}

// Returns where each step begins, and where the last one ends. The line's first `free_count`
// releases cost 0, and the others don't.
pub fn cut(totals: [Value], free_count: Size) -> List<Size> {
  proved require are_paid(totals, free_count)
  spec first_paid = min(free_count, 1)
  claim is_cut(result, totals.size - 1) and result.get(first_paid) == free_count
  claim every k in first_paid..result.size - 1 {
    is_best_run(totals, result[k], result[k + 1], totals.size)
  }

  // Whoever stops early hasn't passed up a step that's better than one they took.
  claim never_improve(totals, result, first_paid)

  var bounds: List<Size> = [0], from = free_count
  if free_count > 0 { bounds.push(free_count) }
  while from + 1 < totals.size {
    invariant every k in first_paid..bounds.size - 1 {
      is_best_run(totals, bounds[k], bounds[k + 1], totals.size)
    }

    from = end_of_best_run(totals, from)
    bounds.push(from)
  }

  prove every j in first_paid..bounds.size - 1 {
    every i in first_paid..j {
      not is_better(totals, bounds[j], bounds[j + 1], bounds[i], bounds[i + 1])
    }
  } by {
    later_is_no_better(totals, bounds, i, j)
  }

  bounds
}
