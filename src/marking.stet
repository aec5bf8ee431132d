// Works out what a mark-and-sweep collection would free. It reads only the object graph, so that it
// can check a plan that was found some other way. The nodes are marked first, and then their
// leaves.
import bitset { BitSet }
import ./store { Sizes, Store }
import ./tiles { Shard }

pub data Freed { bytes: Int = 0, objects: Int = 0 }

pub spec fn has_roots(store: Store, dropped: BitSet, is_kept: [Bool]) -> Bool {
  is_kept.size == store.links.node_count() and every release in 0..store.releases.size {
    dropped.has(release) or is_kept[store.holders.size + release]
  }
}

pub spec fn has_links(store: Store, node: Int, is_kept: [Bool]) -> Bool {
  0 <= node < store.links.node_count()
    and store.links.bounds[node] <= store.links.bounds[node + 1] <= store.links.targets.size
    and every next in store.links.successors(node) { next < is_kept.size and is_kept[next] }
}

// Whether a collection that keeps just these nodes leaves every remaining release whole.
pub spec fn is_safe(store: Store, dropped: BitSet, is_kept: [Bool]) -> Bool {
  has_roots(store, dropped, is_kept) and every node in 0..is_kept.size {
    if is_kept[node] { has_links(store, node, is_kept) }
  }
}

// Whether every safe collection has to keep all of these nodes.
pub spec fn is_least(store: Store, dropped: BitSet, is_kept: [Bool]) -> Bool {
  is_kept.size == store.links.node_count() and every other: List<Bool> {
    if is_safe(store, dropped, other) {
      every node in 0..is_kept.size {
        if is_kept[node] { other[node] }
      }
    }
  }
}

// Says for each node whether it's reached by a release that isn't dropped.
fn mark_nodes(store: Store, dropped: BitSet) -> List<Bool> {
  claim is_safe(store, dropped, result)
  claim is_least(store, dropped, result)

  var is_marked = List.filled(store.links.node_count(), false), to_visit = List<Size>()
  for release in 0..store.releases.size {
    invariant is_marked.size == store.links.node_count()

    if not dropped.has(release) {
      is_marked[store.node_of(release)] = true
      to_visit.push(store.node_of(release))
    }
  }

  while to_visit.pop() is some(node) {
    invariant has_roots(store, dropped, is_marked)
    invariant every n in to_visit { n < is_marked.size and is_marked[n] }

    // A marked node is waiting for its visit, or all that it refers to is marked.
    invariant every n in 0..is_marked.size {
      if is_marked[n] { to_visit.has(n) or has_links(store, n, is_marked) }
    }

    // Nothing is ever marked that could safely be freed.
    invariant is_least(store, dropped, is_marked)

    for at, next in store.links.successors(node) {
      invariant is_marked.size == store.links.node_count() and is_marked[node]
      invariant has_roots(store, dropped, is_marked)
      invariant every n in to_visit { n < is_marked.size and is_marked[n] }
      invariant every n in 0..is_marked.size {
        if is_marked[n] {
          n == node or to_visit.has(n) or has_links(store, n, is_marked)
        }
      }

      invariant every done in store.links.successors(node)[..at] {
        done < is_marked.size and is_marked[done]
      }

      invariant is_least(store, dropped, is_marked)

      if not is_marked[next] {
        is_marked[next] = true
        to_visit.push(next)
      }
    }
  }

  is_marked
}

// Whether one of the shard's references leads from a node that's kept to this leaf of the tile.
spec fn holds_leaf(shard: Shard, is_kept: [Bool], tile: Int, leaf: Int) -> Bool {
  0 <= tile < shard.starts.size - 1
    and any at in Int(shard.starts[tile])..Int(shard.starts[tile + 1]) {
      at < shard.leaves.size and shard.leaves[at] == leaf and is_kept.get(shard.node_at(at)) == true
    }
}

spec fn is_kept_leaf(store: Store, is_kept: [Bool], object: Int) -> Bool {
  any shard in store.shards {
    holds_leaf(shard, is_kept, object / store.tiling.size(), object % store.tiling.size())
  }
}

// Whether the object stays if just these nodes do: it's one of them, or a leaf of one.
pub spec fn stays(store: Store, is_kept: [Bool], object: Int) -> Bool {
  is_kept_leaf(store, is_kept, object)
    or any node, holder in store.holders { holder == object and is_kept.get(node) == true }
}

inline fn mark_shard(shard: Shard, is_node_marked: [Bool], tile: Size, edit is_marked: [Bool]) {
  claim every leaf in 0..is_marked.size {
    is_marked[leaf] == ((old is_marked)[leaf] or holds_leaf(shard, is_node_marked, tile, leaf))
  }

  (leaves, is_row_marked) = (shard.leaves_in(tile), is_node_marked[shard.first_node..])
  if not shard.has_one_row() {
    for i, row in shard.rows_in(tile) { is_marked[leaves[i]] |= is_row_marked[row] }
  } else if is_row_marked[0] {
    for found in leaves { is_marked[found] = true }
  }
}

// Marks the objects in one tile that are marked nodes' leaves.
fn mark_tile(store: Store, is_node_marked: [Bool], first: Size, edit is_marked: [Bool]) {
  require first % store.tiling.size() == 0, is_marked.size <= store.tiling.size()
  claim every leaf in 0..is_marked.size {
    is_marked[leaf] == ((old is_marked)[leaf] or is_kept_leaf(store, is_node_marked, first + leaf))
  }

  tile = first / store.tiling.size()
  for i, shard in store.shards {
    tiles.load_ahead(store.shards, i, tile)
    mark_shard(shard, is_node_marked, tile, edit is_marked)
  }
}

// Says for each object whether it's a marked node, or a leaf of one.
fn mark_objects(store: Store, is_node_marked: [Bool]) -> List<Bool> {
  claim result.size == store.tiling.object_count
  claim every object, is_kept in result { is_kept == stays(store, is_node_marked, object) }

  var is_marked = List.filled(store.tiling.object_count, false)
  is_marked.parallel_chunks(store.tiling.size(), (first, edit part) => {
    invariant every object in 0..is_marked.size {
      is_marked[object] == (object < first and is_kept_leaf(store, is_node_marked, object))
    }

    mark_tile(store, is_node_marked, first, edit part)
  })

  for node, holder in store.holders {
    invariant every object in 0..is_marked.size {
      is_marked[object]
        == (is_kept_leaf(store, is_node_marked, object) or any done in 0..node {
          store.holders[done] == object and is_node_marked.get(done) == true
        })
    }

    is_marked[holder] |= is_node_marked[node]
  }

  is_marked
}

spec fn bytes_not_marked(sizes: Sizes, is_marked: [Bool]) -> Int {
  range_list(0, is_marked.size)
    .sum(object => if is_marked.get(object) == true { 0 } else { sizes.exact(object) })
}

// With no overflow to test for, this is vectorized.
simd fn sweep_small(sizes: Sizes, is_marked: [Bool]) -> Freed {
  require sizes.high.is_empty(), sizes.low.size == is_marked.size <= 1 << 30
  claim result.bytes == bytes_not_marked(sizes, is_marked)

  var bytes = 0, objects = 0
  for object, size in sizes.low {
    bytes += if is_marked[object] { 0 } else { Int(size) }
    objects += Int(not is_marked[object])
  }

  Freed { bytes, objects }
}

fn sweep(sizes: Sizes, is_marked: [Bool]) -> Freed {
  claim result.bytes == bytes_not_marked(sizes, is_marked)

  if sizes.high.is_empty() { return sweep_small(sizes, is_marked) }
  var freed = Freed {}
  for object, is_kept in is_marked {
    if not is_kept {
      freed.bytes += sizes.of(object)
      freed.objects += 1
    }
  }

  freed
}

pub spec fn bytes_not_kept(store: Store, is_kept: [Bool]) -> Int {
  range_list(0, store.tiling.object_count)
    .sum(object => if stays(store, is_kept, object) { 0 } else { store.sizes.exact(object) })
}

// Whether `bytes` is what a collection frees, if it keeps all that it has to and nothing else.
pub spec fn frees_exactly(store: Store, dropped: BitSet, bytes: Int) -> Bool {
  any is_kept: List<Bool> {
    is_safe(store, dropped, is_kept)
      and is_least(store, dropped, is_kept)
      and bytes == bytes_not_kept(store, is_kept)
  }
}

// `is_kept` has an item for each object.
pub data Collection { is_kept: List<Bool>, freed: Freed }

pub fn collect(store: Store, dropped: BitSet) -> Collection {
  claim frees_exactly(store, dropped, result.freed.bytes)

  is_node_marked = mark_nodes(store, dropped)
  is_kept = mark_objects(store, is_node_marked)
  Collection { freed: sweep(store.sizes, is_kept), is_kept }
}
