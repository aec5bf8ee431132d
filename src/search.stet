// Looks for a cheap set of releases that frees enough. Finding the cheapest is NP-hard, so this
// takes the best of three greedy plans, unless one group is enough and costs less.
//
// That's only a proposal. If dropping the cheapest releases first costs less still,
// `planning.search_for_plan` trims those and takes them in its place.
import bitset { BitSet }
import parallel
import ./groups { Costs, Page }
import ./growing { grow }
import ./trimming { trim }

// Returns the releases of the cheapest group that holds `needed` bytes by itself.
fn cheapest_group(pages: [Page], costs: Costs, needed: Int) -> BitSet? {
  var best: (Int, u64)? = none, releases: BitSet? = none
  for page in pages {
    for i, group in page.groups {
      if group.bytes < needed { continue }
      order = (costs.of_runs(page.runs_of(i)), group.rank)
      if best is some(least) and least < order { continue }
      (best, releases) = (order, page.releases_of(i))
    }
  }

  releases
}

// `allowed` has to include all of the groups' releases. Fails if they hold less than `needed`
// bytes.
pub fn choose(pages: [Page], costs: Costs, allowed: BitSet, needed: Int) -> BitSet {
  // Trimming down from everything finds large groups, even if no one label names them.
  all = groups.every_group(pages)
  first = trim(pages, all, costs, allowed, needed)

  // A cheaper plan can't free a group that costs as much as this whole plan. Such groups can be
  // huge, and draw a greedy search toward them, so the other two searches leave them out.
  affordable = groups.cheaper_than(pages, costs, costs.of_set(first))
  if groups.bytes_of(pages, affordable) < needed { return first }

  // These may free some of the groups that were left out, so each is trimmed against them all.
  (grown, trimmed) = parallel.both_complete(
    () => trim(pages, all, costs, grow(pages, affordable, costs, needed), needed),
    () => trim(pages, all, costs, trim(pages, affordable, costs, allowed, needed), needed),
  )
  var plans: List<BitSet> = [first, trimmed, grown]

  // The greedy searches go by bytes per cost, so many large groups can hide a small one from them.
  if cheapest_group(pages, costs, needed) is some(releases) {
    plans.push(trim(pages, all, costs, releases, needed))
  }

  plans.min_by(plan => costs.of_set(plan)) else panic("there's a plan")
}
