// Works out what a mark-and-sweep collection would free. It reads only the object graph, so that it
// can check a plan that was found some other way.
import bitset { BitSet }
import ./store { Store }

pub data Freed { bytes: Int = 0, objects: Int = 0 }

// Says for each node whether it's reached by a release that isn't dropped.
pub fn mark(store: Store, dropped: BitSet) -> List<Bool> {
  var kept = List<Int>()
  for release in 0..store.releases.size {
    if not dropped.has(release) { kept.push(store.node_of(release)) }
  }

  var is_marked = List.filled(store.links.node_count, false)
  _ = store.links.mark_reached(edit is_marked, kept, (_, _) => true)
  is_marked
}

pub fn sweep(store: Store, is_marked: [Bool]) -> Freed {
  var freed = Freed {}
  for object, size in store.sizes {
    if not is_marked[object] {
      freed.bytes += size
      freed.objects += 1
    }
  }

  freed
}
