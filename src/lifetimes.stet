// Marks the object graph once, to find what a collection would free at each point in a line of
// releases that are dropped in turn. Like marking.stet, it doesn't use the labels.
//
// A mark here is a lifetime: how many of the line's releases have to go before the item does.
// Garbage has 0, and what outlasts the whole line has one more than the line's size.
import ./store { Store }
import ./tiles { Shard }

fn of_releases(store: Store, line: [Size]) -> List<u32> {
  var lifetimes = List.filled(store.releases.size, u32(line.size + 1))
  for place, release in reverse line { lifetimes[release] = u32(place + 1) }
  lifetimes
}

// A node lives as long as the longest-lived release that reaches it.
fn of_nodes(store: Store, line: [Size]) -> List<u32> {
  roots = of_releases(store, line)
  var lifetimes = List.filled(store.holders.size, u32(0)) + roots

  // The longest-lived releases come off the stack first, so that no node is visited twice.
  var to_visit = List.filled_by(roots.size, release => store.node_of(release))
  to_visit.sort_by(node => lifetimes[node])
  while to_visit.pop() is some(node) {
    lifetime = lifetimes[node]
    for next in store.links.successors(node) {
      if lifetimes[next] < lifetime {
        lifetimes[next] = lifetime
        to_visit.push(next)
      }
    }
  }

  lifetimes
}

inline fn mark_shard(shard: Shard, nodes: [u32], tile: Size, edit lifetimes: [u32]) {
  shard.each_reference(tile, (node, leaf) => {
    lifetimes[leaf] = max(lifetimes[leaf], nodes[node])
  })
}

// Gives the leaves in one tile the longest lifetimes of the nodes that refer to them.
fn mark_tile(store: Store, nodes: [u32], first: Size, edit lifetimes: [u32]) {
  tile = first / store.tiling.size()
  tiles.each_shard(store.shards, tile, shard => mark_shard(shard, nodes, tile, edit lifetimes))
}

fn of_objects(store: Store, nodes: [u32]) -> List<u32> {
  var lifetimes = List.filled(store.tiling.object_count, u32(0))
  lifetimes.parallel_chunks(store.tiling.size(), (first, edit part) => {
    mark_tile(store, nodes, first, edit part)
  })

  for node, holder in store.holders { lifetimes[holder] = max(lifetimes[holder], nodes[node]) }

  lifetimes
}

// Returns the bytes that a collection frees with none of the line dropped, with its first release
// dropped, and so on up to all of it.
pub fn bytes_freed_along(store: Store, line: [Size]) -> List<Int> {
  var by_lifetime = List.filled(line.size + 2, 0)
  for object, lifetime in of_objects(store, of_nodes(store, line)) {
    by_lifetime[lifetime] += store.sizes.of(object)
  }

  var freed: List<Int> = [by_lifetime[0]]
  for count in 0..line.size { freed.push(freed[count] + by_lifetime[count + 1]) }
  freed
}
