// Looks for a cheap set of releases that frees enough. Finding the cheapest is NP-hard, so this
// takes the best of three greedy plans.
import bitset { BitSet }
import parallel
import ./groups { Costs, Page }
import ./growing { grow }
import ./trimming { trim }

// `allowed` has to include all of the groups' releases. Fails if they hold less than `needed`
// bytes.
pub fn choose(pages: [Page], costs: Costs, allowed: BitSet, needed: Int) -> BitSet {
  // Trimming down from everything finds large groups, even if no one label names them.
  all = groups.every_group(pages)
  first = trim(pages, all, costs, allowed, needed)

  // A cheaper plan can't free a group that costs as much as this whole plan. Such groups can be
  // huge, and draw a greedy search toward them, so the other two searches leave them out.
  affordable = groups.cheaper_than(pages, costs, costs.of_set(first))
  if groups.bytes_of(pages, affordable) < needed { return first }

  // These may free some of the groups that were left out, so each is trimmed against them all.
  (grown, trimmed) = parallel.both_complete(
    () => trim(pages, all, costs, grow(pages, affordable, costs, needed), needed),
    () => trim(pages, all, costs, trim(pages, affordable, costs, allowed, needed), needed),
  )
  [first, trimmed, grown].min_by(plan => costs.of_set(plan)) else panic("there are three plans")
}
