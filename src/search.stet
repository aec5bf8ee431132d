// Looks for a cheap set of releases that frees enough. Finding the cheapest is NP-hard, so this
// takes the best of three greedy plans.
import bitset { BitSet }
import parallel
import ./growing { cost_of, grow }
import ./labels { Group }
import ./trimming { trim }

// `allowed` has to free `needed` bytes of the groups, and to include all of their releases.
pub fn choose(groups: [Group], costs: [Int], allowed: BitSet, needed: Int) -> BitSet {
  // Trimming down from everything finds large groups, even if no one label names them.
  first = trim(groups, costs, allowed, needed)

  // A cheaper plan can't free a group that costs as much as this whole plan. Such groups can be
  // huge, and draw a greedy search toward them, so the other two searches leave them out.
  ceiling = cost_of(first, costs)
  affordable = groups.filter(group => cost_of(group.releases, costs) < ceiling)
  if affordable.sum(group => group.bytes) < needed { return first }

  // These may free some of the groups that were left out, so each is trimmed against them all.
  (trimmed, grown) = parallel.both_complete(
    () => trim(groups, costs, trim(affordable, costs, allowed, needed), needed),
    () => trim(groups, costs, grow(affordable, costs, needed), needed),
  )
  [first, trimmed, grown].min_by(plan => cost_of(plan, costs)) else panic("there are three plans")
}
