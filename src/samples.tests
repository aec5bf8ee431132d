// Helpers that convert between the program's forms of data and the plain ones.
import bitset { BitSet }
import random
import ./groups { Page }
import ./listing { Listing }
import ./plain_search { Group }
import ./store { Store }

pub fn group(releases: [Size], bytes: Int) -> Group {
  Group { releases: BitSet.of(releases), bytes }
}

// The groups are ranked in order and stored backward, so that only their ranks can break a tie.
pub fn pages_of(given: [Group], release_count: Size) -> List<Page> {
  ranks = List.filled_by(given.size, rank => rank).reversed()
  ranks.chunks(150).list().map(part => {
    found = part.map(rank => groups.Group { bytes: given[rank].bytes, rank: u64(rank) })
    Page(
      release_count,
      found,
      (i, edit runs) => groups.add_runs(edit runs, given[part[i]].releases.key()),
    )
  })
}

// Lists the groups in the order of their ranks.
pub fn groups_in(pages: [Page]) -> List<Group> {
  var ranked = List<(u64, Group)>()
  for page in pages {
    for i, one in page.groups {
      var releases = BitSet.new()
      for run in page.runs_of(i) { _ = releases.add_range(run.from, run.to) }
      ranked.push((one.rank, Group { releases, bytes: one.bytes }))
    }
  }

  ranked.sorted_by(entry => entry.0).map(entry => entry.1)
}

// Returns groups with different labels, the releases' costs, and bytes that the groups can free.
// Small numbers make for many ties.
pub fn random_search(seed: u64, group_count: Size) -> (List<Group>, List<Int>, Int) {
  var rng = random.new(seed)
  release_count = if group_count > 1000 { 64 } else { [3, 12, 64, 150][rng.below(4)] }
  largest = [2, 5, 1000][rng.below(3)]
  var given = List<Group>(), labels = Set<List<u64>>()
  for _ in 0..group_count {
    var releases = BitSet.new()
    for _ in 0..=rng.below(3) {
      from = rng.below(release_count)
      _ = releases.add_range(from, min(from + [1, 1, 2, 5, 70][rng.below(5)], release_count))
    }

    if labels.add(releases.key()) {
      given.push(Group { releases, bytes: 1 + rng.below(largest) })
    }
  }

  costs = List.filled_by(release_count, _ => Int(rng.below(min(largest + 2, 50))))
  (given, costs, given.sum(one => one.bytes) * rng.below(101) / 100)
}

// Checks that the store has just the listing's sizes, releases and references.
pub fn expect_same(found: Store, given: Listing) {
  object_count = found.sizes.low.size
  expect List.filled_by(object_count, i => found.sizes.of(i)) == given.sizes.map(size => Int(size))
  expect found.releases == given.releases

  in_listing = found.holders.map(object => Int(object))
    + List.filled_by(found.releases.size, release => Int(object_count + release))
  var references = List.filled(object_count + found.releases.size, List<Int>())
  for tile in 0..found.tiling.count() {
    for shard in found.shards {
      shard.each_reference(tile, (node, leaf) => {
        references[in_listing[node]].push(tile * found.tiling.size() + leaf)
      })
    }
  }

  for node, owner in in_listing {
    expect references[owner].all(leaf => given.links.successors(leaf).is_empty())
    expect found.least_leaves[node] == (references[owner].min() else store.no_leaf)
    for next in found.links.successors(node) { references[owner].push(in_listing[next]) }
  }

  expect references.map(row => row.sorted()) == given.links.to_lists().map(row => row.sorted())
}
