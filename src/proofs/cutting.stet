// Why taking the best run each time gives steps that never get better.
part of cutting

spec fn bytes_in(totals: [Value], from: Int, to: Int) -> Int {
  (totals.get(to)?.bytes else 0) - (totals.get(from)?.bytes else 0)
}

spec fn cost_in(totals: [Value], from: Int, to: Int) -> Int {
  (totals.get(to)?.cost else 0) - (totals.get(from)?.cost else 0)
}

// Whether the run `from..to` frees more bytes per cost than the other.
spec fn is_better(totals: [Value], from: Int, to: Int, other_from: Int, other_to: Int) -> Bool {
  bytes_in(totals, from, to) * cost_in(totals, other_from, other_to)
    > bytes_in(totals, other_from, other_to) * cost_in(totals, from, to)
}

// Whether every release from this one on costs something.
pub spec fn are_paid(totals: [Value], from: Int) -> Bool {
  0 <= from < totals.size and every j in from..totals.size {
    every i in from..j { totals[i].cost < totals[j].cost }
  }
}

// Whether no run from here to before `limit` is better than this one, and each shorter one is
// worse.
spec fn is_best_run(totals: [Value], from: Int, end: Int, limit: Int) -> Bool {
  from < end < limit and every to in from + 1..limit {
    not is_better(totals, from, to, from, end)
      and (to >= end or is_better(totals, from, end, from, to))
  }
}

// If the next run were better than the best one, the two of them together would be too.
proof fn next_is_no_better(totals: [Value], from: Int, end: Int, next: Int) {
  require is_best_run(totals, from, end, totals.size), end < next < totals.size
  claim not is_better(totals, end, next, from, end)
}

proof fn later_is_no_better(totals: [Value], bounds: [Int], i: Int, j: Int) {
  require 0 <= i <= j < bounds.size - 1, are_paid(totals, bounds[i])
  require every k in i..bounds.size - 1 {
    bounds[i] <= bounds[k] and is_best_run(totals, bounds[k], bounds[k + 1], totals.size)
  }

  decreases j - i
  claim not is_better(totals, bounds[j], bounds[j + 1], bounds[i], bounds[i + 1])

  if i < j {
    later_is_no_better(totals, bounds, i, j - 1)
    next_is_no_better(totals, bounds[j - 1], bounds[j], bounds[j + 1])
  }
}

// Whether the bounds cut `size` items into parts, none of them empty.
pub spec fn is_cut(bounds: [Int], size: Int) -> Bool {
  bounds.size > 0
    and bounds[0] == 0
    and bounds[bounds.size - 1] == size
    and every j in 0..bounds.size {
      every i in 0..j { bounds[i] < bounds[j] }
    }
}
