// Takes releases back out of a plan, until none is left that can be spared.
import bitset { BitSet }
import ./labels { Group }

// A plan that's being trimmed. Groups are known by their positions in the caller's list.
type Trim {
  dropped: BitSet,
  freed_groups: BitSet,
  groups_of: List<BitSet>,  // For each release, the groups that it's in, of those freed at first.
  at_stake: List<Int>,      // For each release, the freed bytes that sparing it would keep.
  surplus: Int,             // The freed bytes beyond those that are needed.
}

fn Trim.new(groups: [Group], release_count: Size, take dropped: BitSet, needed: Int) -> Trim {
  var freed_groups = BitSet.new(), freed = 0
  var groups_of = List.filled(release_count, BitSet.new()), at_stake = List.filled(release_count, 0)
  for i, group in groups {
    if not dropped.has_all(group.releases) { continue }
    freed_groups.add(i)
    freed += group.bytes
    for release in group.releases.iter() {
      groups_of[release].add(i)
      at_stake[release] += group.bytes
    }
  }

  Trim { dropped, freed_groups, groups_of, at_stake, surplus: freed - needed }
}

// Of the releases that can be spared, returns the one that frees the least for what it costs.
fn Trim.worst_value(self, costs: [Int]) -> Size? {
  spare = @dropped.list().filter(release => @at_stake[release] <= @surplus)
  spare.min_by(release => bytes_per_cost(@at_stake[release], costs[release]))
}

fn Trim.spare(edit self, groups: [Group], release: Size) {
  @dropped.remove(release)
  @surplus -= @at_stake[release]
  var kept_groups = replace(edit @groups_of[release], BitSet.new())
  kept_groups.retain_all(@freed_groups)
  @freed_groups.remove_all(kept_groups)
  for i in kept_groups.iter() {
    for other in groups[i].releases.iter() { @at_stake[other] -= groups[i].bytes }
  }
}

// This only ranks choices, so its rounding can't make a plan wrong.
pub fn bytes_per_cost(bytes: Int, cost: Int) -> F64 {
  if bytes == 0 { 0.0 } else if cost == 0 { F64.infinity() } else { F64(bytes) / F64(cost) }
}

// `dropped` has to free `needed` bytes of the groups. Returns a part of it that still does, and
// wouldn't without any one of its releases. Each group is visited at most twice.
pub fn trim(groups: [Group], costs: [Int], take dropped: BitSet, needed: Int) -> BitSet {
  var plan = Trim(groups, costs.size, dropped, needed)
  if plan.surplus < 0 { panic("a plan that's trimmed meets the target") }
  while plan.worst_value(costs) is some(release) { plan.spare(groups, release) }
  plan.dropped
}
