// Dropping the cheapest releases first, until they meet the target. No plan may cost more than
// that.
import ./claim_terms/listed
import ./claim_terms/release_costs { cost_of }
import ./marking
import ./store { Store }
import ./verifying { in_order, may_drop }

spec fn total_cost(store: Store, releases: [Int]) -> Int {
  releases.sum(release => cost_of(store, release))
}

// Whether these are just the unprotected releases, by rising cost, with ties in the listing's
// order.
spec fn is_cheapest_first(store: Store, line: [Int]) -> Bool {
  may_drop(store, line)
    and (every i, release in store.releases { release.cost is none or line.has(i) })
    and every j in 0..line.size {
      every i in 0..j {
        (earlier, later) = (cost_of(store, line[i]), cost_of(store, line[j]))
        earlier < later or (earlier == later and line[i] < line[j])
      }
    }
}

// Whether these releases cost no more than any start of that line that meets the target.
pub spec fn is_no_dearer(store: Store, target: Int, dropped: [Int]) -> Bool {
  any line: List<Size> {
    is_cheapest_first(store, line) and every count in 0..=line.size {
      if store.listed.bytes_freed(line[..count]) >= target {
        total_cost(store, dropped) <= total_cost(store, line[..count])
      }
    }
  }
}

// What's left of such a choice once some releases are spared is no dearer either.
pub proof fn sparing_is_no_dearer(store: Store, target: Int, fewer: [Int], more: [Int]) {
  require in_order(fewer), every release in fewer { more.has(release) }
  require is_no_dearer(store, target, more)
  claim is_no_dearer(store, target, fewer)

  costs_no_more(store, fewer, more)
}

proof fn costs_no_more(store: Store, fewer: [Int], more: [Int]) {
  require in_order(fewer), every release in fewer { more.has(release) }
  decreases fewer.size
  claim total_cost(store, fewer) <= total_cost(store, more)

  if fewer.last() is some(last) and more.find(last) is some(at) {
    costs_no_more(store, fewer[..fewer.size - 1], more.without(at))
  }
}

fn by_rising_cost(store: Store) -> List<Size> {
  claim is_cheapest_first(store, result)

  List
    .filled_by(store.releases.size, release => Size(release))
    .filter(release => not store.releases[release].is_protected())
    .sorted_by(release => (store.cost(release), release))
}

// Returns the length of the longest start of the line that costs less than `dropped`.
fn count_cheaper(store: Store, line: [Size], dropped: [Size]) -> Size? {
  claim (result else 0) <= line.size
  claim every n in 0..=line.size {
    (result is some(count) and n <= count)
      or total_cost(store, dropped) <= total_cost(store, line[..n])
  }

  var left = dropped.sum(release => i128(store.cost(release)))
  if left == 0 { return none }
  for count, release in line {
    left -= store.cost(release)
    if left <= 0 { return count }
  }

  line.size
}

// Whether the line's first `count` releases meet the target.
fn is_enough(store: Store, target: Int, line: [Size], count: Size) -> Bool {
  proved require count <= line.size
  claim never panics
  claim terminates
  claim result == (store.listed.bytes_freed(line[..count]) >= target)
  claim result or every n in 0..=count { store.listed.bytes_freed(line[..n]) < target }

  prove every n in 0..=count {
    store.listed.bytes_freed(line[..n]) <= store.listed.bytes_freed(line[..count])
  } by {
    listed.frees_more(store.listed, line[..n], line[..count])
  }

  marking.collect(store, line[..count]).freed.bytes >= target
}

// Returns the cheapest releases that meet the target, if they cost less than `dropped`. It takes
// one collection to find that they don't.
pub fn undercut(store: Store, target: Int, dropped: [Size]) -> List<Size>? {
  claim never panics
  claim terminates
  claim if result is some(cheaper) {
    may_drop(store, cheaper)
      and in_order(cheaper)
      and store.listed.bytes_freed(cheaper) >= target
      and is_no_dearer(store, target, cheaper)
  } else {
    is_no_dearer(store, target, dropped)
  }

  line = by_rising_cost(store)
  var count = try count_cheaper(store, line, dropped)
  if not is_enough(store, target, line, count) { return none }

  // No start that's shorter than `least` is enough, and the one of `count` releases is.
  var least: Size = 0
  while least < count {
    decreases count - least
    invariant count <= line.size and store.listed.bytes_freed(line[..count]) >= target
    invariant every n in 0..least { store.listed.bytes_freed(line[..n]) < target }

    middle = least + (count - least) / 2
    if is_enough(store, target, line, middle) { count = middle } else { least = middle + 1 }
  }

  cheaper = line[..count].sorted()
  proof listed.frees_more(store.listed, line[..count], cheaper)
  prove every n in count..=line.size {
    total_cost(store, line[..count]) <= total_cost(store, line[..n])
  }

  cheaper
}
