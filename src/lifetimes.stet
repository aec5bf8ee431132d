// Marks the object graph once, to find what a collection would free at each point in a line of
// releases that are dropped in turn. Like marking.stet, it doesn't use the labels.
//
// A mark here is a lifetime: how many of the line's releases have to go before the item does.
// Garbage has 0, and what outlasts the whole line has one more than the line's size.
part proofs/lifetimes

import ./bits
import ./store {
  Sizes, Store, covers, follows_link, keeps_leaf, keeps_own_node, layout_is_well_formed,
  shards_are_within,
}
import ./tiles { Shard }

fn of_releases(store: Store, line: [Size]) -> List<u32> {
  claim result.size == store.releases.size and are_root_lifetimes(line, result)

  var lifetimes = List.filled(store.releases.size, u32(line.size + 1))
  for place, release in reverse line {
    invariant every other, lifetime in lifetimes {
      place < lifetime <= line.size + 1
        and (lifetime > line.size or line[lifetime - 1] == other)
        and every at in place..lifetime - 1 { line[at] != other }
    }

    lifetimes[release] = u32(place + 1)
  }

  lifetimes
}

// A node lives as long as the longest-lived release that reaches it.
fn of_nodes(store: Store, roots: [u32]) -> List<u32> {
  require roots.size == store.releases.size
  claim are_node_lifetimes(store, roots, result)

  var lifetimes = List.filled(store.holders.size, u32(0)) + roots
  prove every release in 0..roots.size { store.keeps(release, store.holders.size + release) } by {
    keeps_own_node(store, release)
  }

  // The longest-lived releases come off the stack first, so that no node is visited twice.
  var to_visit = List.filled_by(roots.size, release => store.node_of(release))
  prove every node in store.holders.size..lifetimes.size {
    to_visit[node - store.holders.size] == node
  }

  to_visit.sort_by(node => lifetimes[node])
  while to_visit.pop() is some(node) {
    invariant none_too_long(store, roots, lifetimes) and has_roots(store, roots, lifetimes)
    invariant every n in 0..lifetimes.size { to_visit.has(n) or is_passed_on(store, lifetimes, n) }

    lifetime = lifetimes[node]
    for at, next in store.links.successors(node) {
      invariant none_too_long(store, roots, lifetimes) and has_roots(store, roots, lifetimes)
      invariant lifetimes[node] == lifetime
      invariant every n in 0..lifetimes.size {
        n == node or to_visit.has(n) or is_passed_on(store, lifetimes, n)
      }

      invariant every done in store.links.successors(node)[..at] {
        done < lifetimes.size and lifetimes[done] >= lifetime
      }

      proof follows_link(store, node, next)
      if lifetimes[next] < lifetime {
        lifetimes[next] = lifetime
        to_visit.push(next)
      }
    }
  }

  proof reaches_all(store, roots, lifetimes)
  lifetimes
}

inline fn mark_shard(shard: Shard, nodes: [u32], tile: Size, edit lifetimes: [u32]) {
  proved require shard.is_within(tile, nodes.size, lifetimes.size)
  claim every leaf, lifetime in lifetimes {
    every count: Size {
      (lifetime > count)
        == ((old lifetimes)[leaf] > count or holds_past(shard, nodes, tile, leaf, count))
    }
  }

  for at in Int(shard.starts[tile])..Int(shard.starts[tile + 1]) {
    invariant every leaf, lifetime in lifetimes {
      every count: Size {
        (lifetime > count)
          == ((old lifetimes)[leaf] > count or any done in Int(shard.starts[tile])..at {
            shard.leaves[done] == leaf and nodes[shard.node_at(done)] > count
          })
      }
    }

    row = if shard.has_one_row() { 0 } else { Int(shard.rows[at]) }
    edit lifetime = lifetimes[shard.leaves[at]]
    lifetime = max(lifetime, nodes[shard.first_node + row])
  }
}

// Gives the leaves in one tile the longest lifetimes of the nodes that refer to them.
fn mark_tile(store: Store, nodes: [u32], first: Size, edit lifetimes: [u32]) {
  require first % store.tiling.size() == 0, lifetimes.size <= store.tiling.size()
  proved require nodes.size == store.links.node_count()
  proved require store.tiling.is_tile(first / store.tiling.size(), lifetimes.size)
  claim every leaf, lifetime in lifetimes {
    every count: Size {
      (lifetime > count)
        == ((old lifetimes)[leaf] > count or is_held_past(store, nodes, first + leaf, count))
    }
  }

  tile = first / store.tiling.size()
  proof shards_are_within(store, tile, lifetimes.size)
  for i, shard in store.shards {
    invariant every leaf, lifetime in lifetimes {
      every count: Size {
        (lifetime > count)
          == ((old lifetimes)[leaf] > count
            or any done in 0..i { holds_past(store.shards[done], nodes, tile, leaf, count) })
      }
    }

    tiles.load_ahead(store.shards, i, tile)
    mark_shard(shard, nodes, tile, edit lifetimes)
  }
}

fn of_objects(store: Store, line: [Size]) -> List<u32> {
  claim are_lifetimes(store, line, result)

  roots = of_releases(store, line)
  nodes = of_nodes(store, roots)
  var lifetimes = List.filled(store.tiling.object_count, u32(0))
  lifetimes.parallel_chunks(store.tiling.size(), (first, edit part) => {
    invariant every object, lifetime in lifetimes {
      every count: Size {
        (lifetime > count) == (object < first and is_held_past(store, nodes, object, count))
      }
    }

    mark_tile(store, nodes, first, edit part)
  })

  for node, holder in store.holders {
    invariant lifetimes.size == store.tiling.object_count
    invariant every object, lifetime in lifetimes {
      every count: Size {
        (lifetime > count)
          == (is_held_past(store, nodes, object, count)
            or is_holder_past(store.holders[..node], nodes, object, count))
      }
    }

    lifetimes[holder] = max(lifetimes[holder], nodes[node])
  }

  prove every object, lifetime in lifetimes {
    every count in 0..=line.size { (lifetime > count) == outlives(store, roots, object, count) }
  } by {
    marks_object(store, roots, nodes, object, count)
  }

  lifetimes
}

// Returns the bytes that a collection frees with none of the line dropped, with its first release
// dropped, and so on up to all of it.
pub fn bytes_freed_along(store: Store, line: [Size]) -> List<Int> {
  claim result.size == line.size + 1
  claim every count, bytes in result { bytes == store.listed.bytes_freed(line[..count]) }

  lifetimes = of_objects(store, line)
  var by_lifetime = List.filled(line.size + 2, 0)
  for object, lifetime in lifetimes {
    invariant every n, bytes in by_lifetime {
      bytes == bytes_living(store.sizes, lifetimes, object, n, n)
    }

    by_lifetime[lifetime] += store.sizes.of(object)
  }

  var freed: List<Int> = [by_lifetime[0]]
  for count in 0..line.size {
    // With n releases dropped, all that has a lifetime of up to n is freed.
    invariant freed.size == count + 1 and every n, bytes in freed {
      bytes == bytes_living(store.sizes, lifetimes, lifetimes.size, 0, n)
    }

    proof adds_lifetime(store.sizes, lifetimes, count)
    freed.push(freed[count] + by_lifetime[count + 1])
  }

  prove every count, bytes in freed { bytes == store.listed.bytes_freed(line[..count]) } by {
    frees_shorter_lived(store, line, lifetimes, count)
  }

  freed
}
