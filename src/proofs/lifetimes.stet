// Why an item stays, with some of a line dropped, just if its lifetime is more than their number.
part of lifetimes

spec fn are_root_lifetimes(line: [Int], roots: [u32]) -> Bool {
  every release, lifetime in roots {
    lifetime <= line.size + 1
      and every count in 0..=line.size { (lifetime > count) == not line[..count].has(release) }
  }
}

// Whether a release with a lifetime of more than `count` reaches the item.
spec fn outlives(store: Store, roots: [u32], item: Int, count: Int) -> Bool {
  any release, lifetime in roots { lifetime > count and store.listed.keeps(release, item) }
}

spec fn none_too_long(store: Store, roots: [u32], nodes: [u32]) -> Bool {
  nodes.size == store.links.node_count() and every node, lifetime in nodes {
    lifetime == 0 or outlives(store, roots, store.item_of(node), lifetime - 1)
  }
}

spec fn has_roots(store: Store, roots: [u32], nodes: [u32]) -> Bool {
  nodes.size == store.holders.size + roots.size
    and every release, lifetime in roots { nodes[store.holders.size + release] >= lifetime }
}

spec fn is_passed_on(store: Store, nodes: [u32], node: Int) -> Bool {
  0 <= node < nodes.size and every next in 0..nodes.size {
    not store.links.has(node, next) or nodes[next] >= nodes[node]
  }
}

spec fn are_node_lifetimes(store: Store, roots: [u32], nodes: [u32]) -> Bool {
  nodes.size == store.links.node_count() and every node, lifetime in nodes {
    every count: Size {
      (lifetime > count) == outlives(store, roots, store.item_of(node), count)
    }
  }
}

proof fn reaches_all(store: Store, roots: [u32], nodes: [u32]) {
  require none_too_long(store, roots, nodes), has_roots(store, roots, nodes)
  require every node in 0..nodes.size { is_passed_on(store, nodes, node) }
  claim are_node_lifetimes(store, roots, nodes)

  prove every release, root in roots {
    every node, lifetime in nodes { not store.keeps(release, node) or lifetime >= root }
  } by {
    covers(store, release, nodes.map(mark => mark >= root))
  }
}

// Whether one of the shard's first references into the tile leads to the leaf from a node with a
// lifetime of more than `count`.
spec fn holds_past(shard: Shard, nodes: [u32], tile: Int, leaf: Int, count: Int) -> Bool {
  any node, lifetime in nodes { lifetime > count and shard.holds(tile, node, leaf) }
}

spec fn is_held_past(store: Store, nodes: [u32], object: Int, count: Int) -> Bool {
  any shard in store.shards {
    holds_past(shard, nodes, object / store.tiling.size(), object % store.tiling.size(), count)
  }
}

spec fn is_holder_past(holders: [u32], nodes: [u32], object: Int, count: Int) -> Bool {
  any node, holder in holders {
    holder == object and node < nodes.size and nodes[node] > count
  }
}

proof fn marks_object(store: Store, roots: [u32], nodes: [u32], object: Size, count: Size) {
  require are_node_lifetimes(store, roots, nodes), object < store.tiling.object_count
  claim outlives(store, roots, object, count)
    == (is_held_past(store, nodes, object, count)
      or is_holder_past(store.holders, nodes, object, count))

  spec (tile, leaf) = (object / store.tiling.size(), object % store.tiling.size())
  prove is_held_past(store, nodes, object, count) == any node in 0..nodes.size {
    nodes[node] > count and tiles.holds(store.shards, tile, node, leaf)
  }

  prove every release in 0..roots.size {
    (store.listed.keeps(release, object) and not bits.is_member(store.holders, object))
      == any node in 0..nodes.size {
        store.keeps(release, node) and tiles.holds(store.shards, tile, node, leaf)
      }
  } by {
    keeps_leaf(store, release, tile, leaf)
  }
}

spec fn are_lifetimes(store: Store, line: [Int], lifetimes: [u32]) -> Bool {
  lifetimes.size == store.tiling.object_count and every object, lifetime in lifetimes {
    every count in 0..=line.size {
      (lifetime > count) == store.listed.stays(line[..count], object)
    }
  }
}

// The bytes of the first `end` objects whose lifetimes are in `from..=to`.
spec fn bytes_living(sizes: Sizes, lifetimes: [u32], end: Int, from: Int, to: Int) -> Int {
  range_list(0, end).sum(object => {
    if from <= Int(lifetimes.get(object) else 0) <= to { sizes.exact(object) } else { 0 }
  })
}

proof fn adds_lifetime(sizes: Sizes, lifetimes: [u32], count: Size) {
  claim bytes_living(sizes, lifetimes, lifetimes.size, 0, count + 1)
    == bytes_living(sizes, lifetimes, lifetimes.size, 0, count)
      + bytes_living(sizes, lifetimes, lifetimes.size, count + 1, count + 1)
}

proof fn frees_shorter_lived(store: Store, line: [Int], lifetimes: [u32], count: Size) {
  require are_lifetimes(store, line, lifetimes), count <= line.size
  claim bytes_living(store.sizes, lifetimes, lifetimes.size, 0, count)
    == store.listed.bytes_freed(line[..count])
}
