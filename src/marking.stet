// Works out what a mark-and-sweep collection would free. It reads only the object graph, so that it
// can check a plan that was found some other way.
import bitset { BitSet }
import ./store { Store }
import ./tiles { Shard }

pub data Freed { bytes: Int = 0, objects: Int = 0 }

pub spec fn has_roots(store: Store, dropped: BitSet, is_kept: [Bool]) -> Bool {
  is_kept.size == store.links.node_count() and every release in 0..store.releases.size {
    dropped.has(release) or is_kept[store.holders.size + release]
  }
}

pub spec fn has_links(store: Store, node: Int, is_kept: [Bool]) -> Bool {
  0 <= node < store.links.node_count()
    and every next in store.links.successors(node) { next < is_kept.size and is_kept[next] }
}

// Whether a collection that keeps just these nodes leaves every remaining release whole.
pub spec fn is_safe(store: Store, dropped: BitSet, is_kept: [Bool]) -> Bool {
  has_roots(store, dropped, is_kept) and every node in 0..is_kept.size {
    if is_kept[node] { has_links(store, node, is_kept) }
  }
}

// Whether every safe collection has to keep all of these nodes.
pub spec fn is_least(store: Store, dropped: BitSet, is_kept: [Bool]) -> Bool {
  is_kept.size == store.links.node_count() and every other: List<Bool> {
    if is_safe(store, dropped, other) {
      every node in 0..is_kept.size {
        if is_kept[node] { other[node] }
      }
    }
  }
}

// Says for each node whether it's reached by a release that isn't dropped.
pub fn mark_nodes(store: Store, dropped: BitSet) -> List<Bool> {
  claim is_safe(store, dropped, result)
  claim is_least(store, dropped, result)

  var is_marked = List.filled(store.links.node_count(), false), to_visit = List<Size>()
  for release in 0..store.releases.size {
    invariant is_marked.size == store.links.node_count()

    if not dropped.has(release) {
      is_marked[store.node_of(release)] = true
      to_visit.push(store.node_of(release))
    }
  }

  while to_visit.pop() is some(node) {
    invariant has_roots(store, dropped, is_marked)
    invariant every n in to_visit { n < is_marked.size and is_marked[n] }

    // A marked node is waiting for its visit, or all that it refers to is marked.
    invariant every n in 0..is_marked.size {
      if is_marked[n] { to_visit.has(n) or has_links(store, n, is_marked) }
    }

    // Nothing is ever marked that could safely be freed.
    invariant is_least(store, dropped, is_marked)

    for at, next in store.links.successors(node) {
      invariant is_marked.size == store.links.node_count() and is_marked[node]
      invariant has_roots(store, dropped, is_marked)
      invariant every n in to_visit { n < is_marked.size and is_marked[n] }
      invariant every n in 0..is_marked.size {
        if is_marked[n] {
          n == node or to_visit.has(n) or has_links(store, n, is_marked)
        }
      }

      invariant every done in store.links.successors(node)[..at] {
        done < is_marked.size and is_marked[done]
      }

      invariant is_least(store, dropped, is_marked)

      if not is_marked[next] {
        is_marked[next] = true
        to_visit.push(next)
      }
    }
  }

  is_marked
}

// Whether one of the shard's references to this leaf of the tile comes from a node that's kept.
spec fn holds_leaf(shard: Shard, is_kept: [Bool], tile: Int, leaf: Int) -> Bool {
  0 <= tile < shard.starts.size - 1
    and any at in Int(shard.starts[tile])..Int(shard.starts[tile + 1]) {
      shard.leaves.get(at) is some(found)
        and found == leaf
        and is_kept.get(shard.node_at(at)) == true
    }
}

// Whether the object stays if just these nodes do: it's one of them, or a leaf of one.
pub spec fn stays(store: Store, is_kept: [Bool], object: Int) -> Bool {
  (any node, holder in store.holders { holder == object and is_kept.get(node) == true })
    or any shard in store.shards {
      holds_leaf(shard, is_kept, object / store.tiling.size(), object % store.tiling.size())
    }
}

// Marks the objects in one tile that are marked nodes' leaves.
fn mark_tile(store: Store, is_node_marked: [Bool], tile: Size, edit is_marked: [Bool]) {
  tiles.each_shard(store.shards, tile, shard => {
    (leaves, is_row_marked) = (shard.leaves_in(tile), is_node_marked[shard.first_node..])
    if not shard.has_one_row() {
      for i, row in shard.rows_in(tile) { is_marked[leaves[i]] |= is_row_marked[row] }
    } else if is_row_marked[0] {
      for leaf in leaves { is_marked[leaf] = true }
    }
  })
}

// Says for each object whether it's a marked node, or a leaf of one.
pub fn mark_objects(store: Store, is_node_marked: [Bool]) -> List<Bool> {
  var is_marked = List.filled(store.tiling.object_count, false)
  is_marked.parallel_chunks(store.tiling.size(), (first, edit part) => {
    mark_tile(store, is_node_marked, first / store.tiling.size(), edit part)
  })

  for node, object in store.holders { is_marked[object] |= is_node_marked[node] }
  is_marked
}

pub fn mark(store: Store, dropped: BitSet) -> List<Bool> {
  mark_objects(store, mark_nodes(store, dropped))
}

pub spec fn bytes_not_kept(store: Store, is_kept: [Bool]) -> Int {
  range_list(0, store.tiling.object_count)
    .sum(object => if stays(store, is_kept, object) { 0 } else { store.sizes.exact(object) })
}

// With no overflow to test for, this is vectorized.
simd fn sweep_small(sizes: [u32], is_marked: [Bool]) -> Freed {
  require sizes.size == is_marked.size <= 1 << 30

  var bytes = 0, objects = 0
  for object, size in sizes {
    bytes += if is_marked[object] { 0 } else { Int(size) }
    objects += Int(not is_marked[object])
  }

  Freed { bytes, objects }
}

pub fn sweep(store: Store, is_marked: [Bool]) -> Freed {
  if store.sizes.high.is_empty() { return sweep_small(store.sizes.low, is_marked) }
  var freed = Freed {}
  for object, is_kept in is_marked {
    if not is_kept {
      freed.bytes += store.sizes.of(object)
      freed.objects += 1
    }
  }

  freed
}

// Whether `bytes` is what a collection frees, if it keeps all that it has to and nothing else.
pub spec fn frees_exactly(store: Store, dropped: BitSet, bytes: Int) -> Bool {
  any is_kept: List<Bool> {
    is_safe(store, dropped, is_kept)
      and is_least(store, dropped, is_kept)
      and bytes == bytes_not_kept(store, is_kept)
  }
}
