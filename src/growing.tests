import ./plain_search { Group }
import ./samples { group, pages_of }

fn grow_from(given: [Group], costs: [Int], needed: Int, effort: Effort = Effort {}) -> BitSet {
  pages = pages_of(given, costs.size)
  grow(pages, groups.every_group(pages), Costs(costs), needed, effort)
}

test "drops a pair whose releases free nothing separately" {
  given = [group([0], 30), group([1], 30), group([2], 30), group([3, 4], 90)]
  expect grow_from(given, [1, 1, 1, 1, 1], 90).list() == [3, 4]
}

test "a label is credited with the labels that it includes" {
  pairs = [group([0, 1], 30), group([1, 2], 30), group([0, 2], 30)]
  given = pairs[..] + [group([0, 1, 2], 1), group([3, 4, 5, 6], 100)]
  expect grow_from(given, List.filled(7, 1), 91).list() == [0, 1, 2]
}

test "a release that's already dropped makes its other groups cheaper" {
  given = [group([0], 100), group([0, 1], 20), group([2], 19)]
  expect grow_from(given, [10, 2, 3], 119).list() == [0, 1]
}

test "bytes beyond the target earn nothing" {
  expect grow_from([group([0, 1], 1_000_000), group([2], 10)], [5, 5, 1], 10).list() == [2]
}

test "meets every target that can be met, with any effort" {
  given = [group([0, 1], 5), group([1], 1), group([2, 3], 4), group([0, 3], 2), group([4], 3)]
  needed = each(0..=15)
  effort = Effort { offers: each(1, 2, 9), comparisons: each(0, 99) }
  dropped = grow_from(given, [2, 0, 1, 3, 0], needed, effort)
  expect given.filter(one => dropped.has_all(one.releases)).sum(one => one.bytes) >= needed
}

test "takes the plain search's steps, with any effort" (seed: u64, limit: u8, comparisons: u8) {
  (given, costs, needed) = samples.random_search(seed, group_count: Int(seed % 300))
  effort = Effort { offers: Int(limit) + 1, comparisons: Int(comparisons) * Int(comparisons) }
  plain_effort = plain_search.Effort { offers: effort.offers, comparisons: effort.comparisons }
  expect grow_from(given, costs, needed, effort).list()
    == plain_search.grow(given, costs, needed, plain_effort).list()
}

// With this many groups, the best are picked by a sample, and each time many of the rest are
// merged.
test "takes the plain search's steps when the offers run out again and again" (seed: u64) {
  (given, costs, needed) = samples.random_search(seed, group_count: 3000)
  offers = 1 + Int(seed % 300)
  expect grow_from(given, costs, needed, Effort { offers }).list()
    == plain_search.grow(given, costs, needed, plain_search.Effort { offers }).list()
}
