import ./plain_search { Group }
import ./samples { group, pages_of }

fn trim_all(given: [Group], costs: [Int], needed: Int) -> List<Size> {
  pages = pages_of(given, costs.size)
  everything = BitSet.new().complement(costs.size)
  trim(pages, groups.every_group(pages), Costs(costs), everything, needed).list()
}

test "keeps a pair that frees more together than the others do separately" {
  given = [group([0], 30), group([1], 30), group([2], 30), group([3, 4], 100)]
  expect trim_all(given, [1, 1, 1, 1, 1], 90) == [3, 4]
  expect trim_all(given, [1, 1, 1, 9, 9], 90) == [0, 1, 2]
}

test "a target that's met exactly is met, and one byte more takes another release" {
  given = [group([0], 10), group([1], 5)]
  expect trim_all(given, [1, 1], 10) == [0]
  expect trim_all(given, [1, 1], 11) == [0, 1]
}

test "a release that costs nothing is still spared if it isn't needed" {
  expect trim_all([group([0], 1), group([1], 10)], [0, 5, 0], 10) == [1]
  expect trim_all([group([0], 1)], [0], 0) == []
}

type Member = Int where 0 <= it < 5

test "the result frees enough, and has no release to spare" (
  drawn: List<(Member, List<Member>, u8)>,
  costs: [u8; 5],
  share: u8,
) {
  given = drawn.map(((first, more, bytes)) => {
    group(more.first_items(2).map(member => Size(member)) + [Size(first)], bytes)
  })

  needed = given.sum(each => each.bytes) * share / 255
  dropped = trim_all(given, costs.map(cost => Int(cost)), needed)
  expect freed_by(given, dropped) >= needed
  for spared in dropped {
    expect freed_by(given, dropped.filter(r => r != spared)) < needed
  }
}

fn freed_by(given: [Group], dropped: [Size]) -> Int {
  given.filter(each => each.releases.list().all(r => dropped.has(r))).sum(each => each.bytes)
}

fn line_of(given: [Group], costs: [Int], dropped: [Size]) -> List<Size> {
  (free, paid) = (dropped.filter(r => costs[r] == 0), dropped.filter(r => costs[r] > 0))
  free + line_up(pages_of(given, costs.size), Costs(costs), free, paid)
}

test "a release moves back in the line once its partner has been lined up behind it" {
  given = [group([0, 1], 100), group([2], 30)]
  expect line_of(given, [1, 1, 1], [0, 1, 2]) == [0, 1, 2]
  expect line_of(given, [1, 9, 1], [0, 1, 2]) == [2, 0, 1]
}

test "what a release shares with one outside the plan doesn't move it up the line" {
  expect line_of([group([0], 1), group([0, 2], 100), group([1], 2)], [1, 1, 1], [0, 1]) == [1, 0]
}

test "releases that cost 0 count as dropped while the others are lined up" {
  given = [group([0], 5), group([1, 2], 10), group([3], 1)]
  expect line_of(given, [1, 1, 0, 0], [0, 1, 2, 3]) == [2, 3, 1, 0]
}

test "a tie keeps the listing's order, and one byte in billions of billions breaks it" {
  big = Int.max_value() / 3
  expect line_of([group([0], big), group([1], 2 * big)], [big, 2 * big], [0, 1]) == [0, 1]
  expect line_of([group([0], big), group([1], 2 * big + 1)], [big, 2 * big], [0, 1]) == [1, 0]
}
