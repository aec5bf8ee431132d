// Works out what a mark-and-sweep collection would free. It reads only the object graph, so that it
// can check a plan that was found some other way.
import bitset { BitSet }
import ./listing { Listing }

pub data Freed { bytes: Int = 0, objects: Int = 0 }

pub spec fn has_roots(store: Listing, dropped: BitSet, is_kept: [Bool]) -> Bool {
  is_kept.size == store.links.node_count and every release in 0..store.releases.size {
    dropped.has(release) or is_kept[store.sizes.size + release]
  }
}

pub spec fn has_links(store: Listing, node: Int, is_kept: [Bool]) -> Bool {
  0 <= node < store.links.node_count
    and every next in store.links.successors(node) { next < is_kept.size and is_kept[next] }
}

// Whether a collection that keeps just these nodes leaves every remaining release whole.
pub spec fn is_safe(store: Listing, dropped: BitSet, is_kept: [Bool]) -> Bool {
  has_roots(store, dropped, is_kept) and every node in 0..is_kept.size {
    if is_kept[node] { has_links(store, node, is_kept) }
  }
}

// Whether every safe collection has to keep all of these nodes.
pub spec fn is_least(store: Listing, dropped: BitSet, is_kept: [Bool]) -> Bool {
  is_kept.size == store.links.node_count and every other: List<Bool> {
    if is_safe(store, dropped, other) {
      every node in 0..is_kept.size {
        if is_kept[node] { other[node] }
      }
    }
  }
}

// Says for each node whether it's reached by a release that isn't dropped.
pub fn mark(store: Listing, dropped: BitSet) -> List<Bool> {
  claim is_safe(store, dropped, result)
  claim is_least(store, dropped, result)

  var is_marked = List.filled(store.links.node_count, false), to_visit = List<Size>()
  for release in 0..store.releases.size {
    invariant is_marked.size == store.links.node_count

    if not dropped.has(release) {
      is_marked[store.node_of(release)] = true
      to_visit.push(store.node_of(release))
    }
  }

  while to_visit.pop() is some(node) {
    invariant has_roots(store, dropped, is_marked)
    invariant every n in to_visit { n < is_marked.size and is_marked[n] }

    // A marked node is waiting for its visit, or all that it refers to is marked.
    invariant every n in 0..is_marked.size {
      if is_marked[n] { to_visit.has(n) or has_links(store, n, is_marked) }
    }

    // Nothing is ever marked that could safely be freed.
    invariant is_least(store, dropped, is_marked)

    for at, next in store.links.successors(node) {
      invariant is_marked.size == store.links.node_count and is_marked[node]
      invariant has_roots(store, dropped, is_marked)
      invariant every n in to_visit { n < is_marked.size and is_marked[n] }
      invariant every n in 0..is_marked.size {
        if is_marked[n] {
          n == node or to_visit.has(n) or has_links(store, n, is_marked)
        }
      }

      invariant every done in store.links.successors(node)[..at] {
        done < is_marked.size and is_marked[done]
      }

      invariant is_least(store, dropped, is_marked)

      if not is_marked[next] {
        is_marked[next] = true
        to_visit.push(next)
      }
    }
  }

  is_marked
}

pub spec fn bytes_not_kept(store: Listing, is_kept: [Bool]) -> Int {
  range_list(0, store.sizes.size)
    .sum(object => if is_kept.get(object) == true { 0 } else { store.sizes[object] })
}

pub fn sweep(store: Listing, is_marked: [Bool]) -> Freed {
  require is_marked.size >= store.sizes.size
  claim result.bytes == bytes_not_kept(store, is_marked)

  var freed = Freed {}
  for object, size in store.sizes {
    if not is_marked[object] {
      freed.bytes += size
      freed.objects += 1
    }
  }

  freed
}

// Whether `bytes` is what a collection frees, if it keeps all that it has to and nothing else.
pub spec fn frees_exactly(store: Listing, dropped: BitSet, bytes: Int) -> Bool {
  any is_kept: List<Bool> {
    is_safe(store, dropped, is_kept)
      and is_least(store, dropped, is_kept)
      and bytes == bytes_not_kept(store, is_kept)
  }
}
