import random
import ./plain_search { Group }
import ./samples { group, pages_of }

fn choose_from_all(given: [Group], costs: [Int], needed: Int) -> List<Size> {
  everything = BitSet.new().complement(costs.size)
  choose(pages_of(given, costs.size), Costs(costs), everything, needed).list()
}

test "a huge group doesn't hide a small one that's enough" {
  given = [group([0, 1, 2, 3], 1_000_000), group([4], 10)]
  expect choose_from_all(given, List.filled(5, 1), 10) == [4]
  expect choose_from_all(given, List.filled(5, 1), 11) == [0, 1, 2, 3]
}

test "finds ten releases that share in pairs, among others that look better one at a time" {
  var given = List<Group>()
  for a in 0..10 {
    for b in 0..a { given.push(group([a, b], 10)) }
  }

  for loner in 10..60 { given.push(group([loner], 12)) }
  expect choose_from_all(given, List.filled(60, 1), 450) == List.filled_by(10, i => Size(i))
}

test "a group that costs just less than the first plan is still considered" {
  given = [group([0], 1_000), group([1], 10)]
  expect choose_from_all(given, [5, 4], 10) == [1]
}

// The archive keeps the first plan's cost high, and the pairs use up the growing search's effort.
test "thousands of larger groups don't hide a cheap release that's enough" {
  (nightly, archive) = (100, 101)
  var given: List<Group> = [group([nightly], 10), group([archive], 1_000_000_000_000)]
  for a in 0..100 {
    for b in 0..a { given.push(group([a, b], 1_000_000)) }
  }

  expect choose_from_all(given, List.filled(100, 100) + [1, 1000], 10) == [nightly]
}

// The releases come in families, large and small, that share in pairs. A costlier family usually
// frees more for its cost, so that the best value is seldom the cheapest.
test "a plan never costs more than any one group that's enough" (seed: u64) {
  var rng = random.new(seed)
  var given = List<Group>(), costs = List<Int>(), targets = List<Int>()
  for family in 0..2 + rng.below(4) {
    first = costs.size
    (cost, bytes) = (10.pow(family), 100.pow(family + rng.below(2)))
    for a in first..first + [1, 4, 100][rng.below(3)] {
      costs.push(cost + rng.below(cost))
      for b in first..=a { given.push(group([a, b], bytes + rng.below(bytes))) }
    }

    targets.push(bytes + rng.below(bytes))
  }

  for needed in targets {
    enough = given.filter(one => one.bytes >= needed)
    least =
      enough.map(one => one.releases.list().sum(release => costs[release])).min() else continue
    expect choose_from_all(given, costs, needed).sum(release => costs[release]) <= least
  }
}

fn expect_plain_plan(seed: u64, group_count: Size) {
  (given, costs, needed) = samples.random_search(seed, group_count)
  plain = plain_search.choose(given, costs, BitSet.new().complement(costs.size), needed)
  expect choose_from_all(given, costs, needed) == plain.list()
}

test "chooses the plain search's plan" (seed: u64) { expect_plain_plan(seed, Int(seed % 200)) }

test "chooses the plain search's plan from several pages" { expect_plain_plan(2, 12_000) }
