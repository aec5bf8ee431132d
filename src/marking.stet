// Works out what a mark-and-sweep collection would free. It reads only the object graph, so that it
// can check a plan that was found some other way. The nodes are marked first, and then their
// leaves.
part proofs/marking

import bitset { BitSet }
import ./bits
import ./store {
  Sizes, Store, covers, follows_link, keeps_leaf, keeps_own_node, layout_is_well_formed,
  max_objects, shards_are_within,
}
import ./tiles { Shard }

pub data Freed { bytes: Int = 0, objects: Int = 0 }

// Says for each node whether it's reached by a release that isn't dropped.
fn mark_nodes(store: Store, dropped: [Size]) -> List<Bool> {
  claim never panics
  claim terminates
  claim are_kept_nodes(store, dropped, result)

  proof layout_is_well_formed(store)
  is_dropped = BitSet.of(dropped)
  var is_marked = List.filled(store.links.node_count(), false), to_visit = List<Size>()
  for release in 0..store.releases.size {
    invariant all_stay(store, dropped, is_marked)

    if not is_dropped.has(release) {
      proof keeps_own_node(store, release)
      is_marked[store.node_of(release)] = true
      to_visit.push(store.node_of(release))
    }
  }

  while to_visit.pop() is some(node) {
    decreases work_left(is_marked, to_visit)
    invariant all_stay(store, dropped, is_marked) and has_roots(store, dropped, is_marked)
    invariant every n in to_visit { n < is_marked.size and is_marked[n] }

    // A marked node is waiting for its visit, or all that it refers to is marked.
    invariant every n in 0..is_marked.size {
      if is_marked[n] { to_visit.has(n) or has_links(store, n, is_marked) }
    }

    spec work = work_left(is_marked, to_visit)
    for at, next in store.links.successors(node) {
      invariant work_left(is_marked, to_visit) == work
      invariant all_stay(store, dropped, is_marked) and has_roots(store, dropped, is_marked)
      invariant is_marked[node]
      invariant every n in to_visit { n < is_marked.size and is_marked[n] }
      invariant every n in 0..is_marked.size {
        if is_marked[n] {
          n == node or to_visit.has(n) or has_links(store, n, is_marked)
        }
      }

      invariant every done in store.links.successors(node)[..at] {
        done < is_marked.size and is_marked[done]
      }

      proof follows_link(store, node, next)
      if not is_marked[next] {
        is_marked[next] = true
        to_visit.push(next)
      }
    }
  }

  proof marks_all(store, dropped, is_marked)
  is_marked
}

inline fn mark_shard(shard: Shard, is_node_marked: [Bool], tile: Size, edit is_marked: [Bool]) {
  proved require shard.is_within(tile, is_node_marked.size, is_marked.size)
  claim never panics
  claim every leaf in 0..is_marked.size {
    is_marked[leaf] == ((old is_marked)[leaf] or holds_leaf(shard, is_node_marked, tile, leaf))
  }

  (leaves, is_row_marked) = (shard.leaves_in(tile), is_node_marked[shard.first_node..])
  if not shard.has_one_row() {
    for i, row in shard.rows_in(tile) { is_marked[leaves[i]] |= is_row_marked[row] }
  } else if is_row_marked[0] {
    for found in leaves { is_marked[found] = true }
  }
}

// Marks the objects in one tile that are marked nodes' leaves.
fn mark_tile(store: Store, is_node_marked: [Bool], first: Size, edit is_marked: [Bool]) {
  require first % store.tiling.size() == 0, is_marked.size <= store.tiling.size()
  proved require is_node_marked.size == store.links.node_count()
  proved require store.tiling.is_tile(first / store.tiling.size(), is_marked.size)
  claim never panics
  claim every leaf in 0..is_marked.size {
    is_marked[leaf] == ((old is_marked)[leaf] or is_kept_leaf(store, is_node_marked, first + leaf))
  }

  tile = first / store.tiling.size()
  proof shards_are_within(store, tile, is_marked.size)
  for i, shard in store.shards {
    tiles.load_ahead(store.shards, i, tile)
    mark_shard(shard, is_node_marked, tile, edit is_marked)
  }
}

// Says for each object whether it's a marked node, or a leaf of one.
fn mark_objects(store: Store, is_node_marked: [Bool]) -> List<Bool> {
  proved require is_node_marked.size == store.links.node_count()
  claim never panics
  claim result.size == store.tiling.object_count
  claim every object, is_kept in result { is_kept == stays(store, is_node_marked, object) }

  var is_marked = List.filled(store.tiling.object_count, false)
  is_marked.parallel_chunks(store.tiling.size(), (first, edit part) => {
    invariant every object in 0..is_marked.size {
      is_marked[object] == (object < first and is_kept_leaf(store, is_node_marked, object))
    }

    mark_tile(store, is_node_marked, first, edit part)
  })

  for node, holder in store.holders {
    invariant every object in 0..is_marked.size {
      is_marked[object]
        == (is_kept_leaf(store, is_node_marked, object) or any done in 0..node {
          store.holders[done] == object and is_node_marked.get(done) == true
        })
    }

    is_marked[holder] |= is_node_marked[node]
  }

  is_marked
}

// With no overflow to test for, this is vectorized.
simd fn sweep_small(sizes: Sizes, is_marked: [Bool]) -> Freed {
  require sizes.high.is_empty(), sizes.low.size == is_marked.size <= max_objects
  claim result.bytes == bytes_not_marked(sizes, is_marked)
  claim result.objects == is_marked.count(is_kept => not is_kept)

  var bytes = 0, objects = 0
  for object, size in sizes.low {
    bytes += if is_marked[object] { 0 } else { Int(size) }
    objects += Int(not is_marked[object])
  }

  Freed { bytes, objects }
}

fn sweep(sizes: Sizes, is_marked: [Bool]) -> Freed {
  proved require sizes.low.size == is_marked.size <= max_objects
    and sizes.list().sum() <= Int.max_value()
  claim never panics
  claim result.bytes == bytes_not_marked(sizes, is_marked)
  claim result.objects == is_marked.count(is_kept => not is_kept)

  if sizes.high.is_empty() { return sweep_small(sizes, is_marked) }
  var freed = Freed {}
  for object, is_kept in is_marked {
    invariant 0 <= freed.bytes <= sizes.list()[..object].sum() and 0 <= freed.objects <= object

    if not is_kept {
      freed.bytes += sizes.of(object)
      freed.objects += 1
    }
  }

  freed
}

// `is_kept` has an item for each object.
pub data Collection { is_kept: List<Bool>, freed: Freed }

pub spec fn Freed.is_exact(self, store: Store, dropped: [Int]) -> Bool {
  @bytes == store.listed.bytes_freed(dropped) and @objects == store.listed.objects_freed(dropped)
}

pub spec fn are_kept(store: Store, dropped: [Int], is_kept: [Bool]) -> Bool {
  is_kept.size == store.listed.sizes.size
    and every object, kept in is_kept { kept == store.listed.stays(dropped, object) }
}

pub fn collect(store: Store, dropped: [Size]) -> Collection {
  claim never panics
  claim terminates

  // It keeps all that a remaining release reaches in the listing, and nothing else.
  claim are_kept(store, dropped, result.is_kept)
  claim result.freed.is_exact(store, dropped)

  is_node_marked = mark_nodes(store, dropped)
  is_kept = mark_objects(store, is_node_marked)
  prove every object in 0..is_kept.size {
    is_kept[object] == store.listed.stays(dropped, object)
  } by {
    marks_object(store, dropped, is_node_marked, object)
  }

  proof sweeps_exactly(store, dropped, is_kept)
  Collection { freed: sweep(store.sizes, is_kept), is_kept }
}
