// Why marking the nodes and then the tiles keeps just what stays in the listing's graph.
part of marking

spec fn all_stay(store: Store, dropped: [Int], is_marked: [Bool]) -> Bool {
  is_marked.size == store.links.node_count() and every node in 0..is_marked.size {
    not is_marked[node] or store.listed.stays(dropped, store.item_of(node))
  }
}

spec fn are_kept_nodes(store: Store, dropped: [Int], is_marked: [Bool]) -> Bool {
  is_marked.size == store.links.node_count() and every node in 0..is_marked.size {
    is_marked[node] == store.listed.stays(dropped, store.item_of(node))
  }
}

spec fn has_roots(store: Store, dropped: [Int], is_kept: [Bool]) -> Bool {
  is_kept.size == store.links.node_count() and every release in 0..store.releases.size {
    dropped.has(release) or is_kept[store.holders.size + release]
  }
}

spec fn has_links(store: Store, node: Int, is_kept: [Bool]) -> Bool {
  0 <= node < store.links.node_count()
    and store.links.bounds[node] <= store.links.bounds[node + 1] <= store.links.targets.size
    and every at in Int(store.links.bounds[node])..Int(store.links.bounds[node + 1]) {
      store.links.targets[at] < is_kept.size and is_kept[store.links.targets[at]]
    }
}

proof fn marks_all(store: Store, dropped: [Int], is_marked: [Bool]) {
  require all_stay(store, dropped, is_marked), has_roots(store, dropped, is_marked)
  require every node in 0..is_marked.size {
    not is_marked[node] or has_links(store, node, is_marked)
  }

  claim are_kept_nodes(store, dropped, is_marked)

  prove every release in 0..store.releases.size {
    if not dropped.has(release) {
      every node in 0..is_marked.size { not store.keeps(release, node) or is_marked[node] }
    }
  } by {
    covers(store, release, is_marked)
  }
}

// Whether one of the shard's references leads from a node that's kept to this leaf of the tile.
spec fn holds_leaf(shard: Shard, is_kept: [Bool], tile: Int, leaf: Int) -> Bool {
  0 <= tile < shard.starts.size - 1
    and any at in Int(shard.starts[tile])..Int(shard.starts[tile + 1]) {
      at < shard.leaves.size and shard.leaves[at] == leaf and is_kept.get(shard.node_at(at)) == true
    }
}

spec fn is_kept_leaf(store: Store, is_kept: [Bool], object: Int) -> Bool {
  any shard in store.shards {
    holds_leaf(shard, is_kept, object / store.tiling.size(), object % store.tiling.size())
  }
}

// Whether the object stays if just these nodes do: it's one of them, or a leaf of one.
spec fn stays(store: Store, is_kept: [Bool], object: Int) -> Bool {
  is_kept_leaf(store, is_kept, object)
    or any node, holder in store.holders { holder == object and is_kept.get(node) == true }
}

proof fn marks_object(store: Store, dropped: [Int], is_marked: [Bool], object: Size) {
  require are_kept_nodes(store, dropped, is_marked), object < store.tiling.object_count
  claim stays(store, is_marked, object) == store.listed.stays(dropped, object)

  spec (tile, leaf) = (object / store.tiling.size(), object % store.tiling.size())
  prove is_kept_leaf(store, is_marked, object) == any node in 0..is_marked.size {
    is_marked[node] and tiles.holds(store.shards, tile, node, leaf)
  }

  prove every release in 0..store.releases.size {
    (store.listed.keeps(release, object) and not bits.is_member(store.holders, object))
      == any node in 0..is_marked.size {
        store.keeps(release, node) and tiles.holds(store.shards, tile, node, leaf)
      }
  } by {
    keeps_leaf(store, release, tile, leaf)
  }
}

spec fn bytes_not_marked(sizes: Sizes, is_marked: [Bool]) -> Int {
  range_list(0, is_marked.size)
    .sum(object => if is_marked.get(object) == true { 0 } else { sizes.exact(object) })
}

proof fn sweeps_exactly(store: Store, dropped: [Int], is_kept: [Bool]) {
  require are_kept(store, dropped, is_kept)
  claim bytes_not_marked(store.sizes, is_kept) == store.listed.bytes_freed(dropped)
  claim is_kept.count(kept => not kept) == store.listed.objects_freed(dropped)
}

spec fn work_left(is_marked: [Bool], to_visit: [Size]) -> Int {
  is_marked.count(marked => not marked) + to_visit.size
}
