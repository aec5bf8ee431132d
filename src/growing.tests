fn group(releases: [Size], bytes: Int) -> Group { Group { releases: BitSet.of(releases), bytes } }

test "drops a pair whose releases free nothing separately" {
  groups = [group([0], 30), group([1], 30), group([2], 30), group([3, 4], 90)]
  expect grow(groups, [1, 1, 1, 1, 1], 90).list() == [3, 4]
}

test "a label is credited with the labels that it includes" {
  pairs = [group([0, 1], 30), group([1, 2], 30), group([0, 2], 30)]
  groups = pairs[..] + [group([0, 1, 2], 1), group([3, 4, 5, 6], 100)]
  expect grow(groups, List.filled(7, 1), 91).list() == [0, 1, 2]
}

test "a release that's already dropped makes its other groups cheaper" {
  groups = [group([0], 100), group([0, 1], 20), group([2], 19)]
  expect grow(groups, [10, 2, 3], 119).list() == [0, 1]
}

test "bytes beyond the target earn nothing" {
  expect grow([group([0, 1], 1_000_000), group([2], 10)], [5, 5, 1], 10).list() == [2]
}

test "meets every target that can be met, with any effort" {
  groups = [group([0, 1], 5), group([1], 1), group([2, 3], 4), group([0, 3], 2), group([4], 3)]
  needed = each(0..=15)
  effort = Effort { offers: each(1, 2, 9), comparisons: each(0, 99) }
  dropped = grow(groups, [2, 0, 1, 3, 0], needed, effort)
  expect groups.filter(one => dropped.has_all(one.releases)).sum(one => one.bytes) >= needed
}
