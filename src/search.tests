fn group(releases: [Size], bytes: Int) -> Group { Group { releases: BitSet.of(releases), bytes } }

fn choose_from_all(groups: [Group], costs: [Int], needed: Int) -> List<Size> {
  choose(groups, costs, BitSet.new().complement(costs.size), needed).list()
}

test "a huge group doesn't hide a small one that's enough" {
  groups = [group([0, 1, 2, 3], 1_000_000), group([4], 10)]
  expect choose_from_all(groups, List.filled(5, 1), 10) == [4]
  expect choose_from_all(groups, List.filled(5, 1), 11) == [0, 1, 2, 3]
}

test "finds ten releases that share in pairs, among others that look better one at a time" {
  var groups = List<Group>()
  for a in 0..10 {
    for b in 0..a { groups.push(group([a, b], 10)) }
  }

  for loner in 10..60 { groups.push(group([loner], 12)) }
  expect choose_from_all(groups, List.filled(60, 1), 450) == List.filled_by(10, i => Size(i))
}

test "a group that costs just less than the first plan is still considered" {
  groups = [group([0], 1_000), group([1], 10)]
  expect choose_from_all(groups, [5, 4], 10) == [1]
}
