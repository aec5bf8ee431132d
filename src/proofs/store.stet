// Why laying out a store keeps just the references that it's given.
part of store

spec fn is_part(
  rows: [List<u32>],
  holders: [u32],
  tiling: Tiling,
  links: Links,
  shards: [Shard],
) -> Bool {
  opaque
  lays_out(rows, holders, tiling, links, shards)
}

// `now[first..end]` has the leaves of `was[from..to]`, and nothing outside `first..to` has changed.
spec fn is_split(
  holders: [u32],
  was: [u32],
  from: Int,
  to: Int,
  now: [u32],
  first: Int,
  end: Int,
) -> Bool {
  now.size == was.size
    and (every at in 0..now.size { first <= at < to or now[at] == was[at] })
    and every object: Int {
      has_between(now, first, end, object)
        == (has_between(was, from, to, object) and not is_member(holders, object))
    }
}

// What has been added to `before` is the nodes of the holders in `targets[from..to]`.
spec fn are_linked(
  holders: [u32],
  targets: [u32],
  from: Int,
  to: Int,
  before: [u32],
  after: [u32],
) -> Bool {
  before.size <= after.size
    and (every at in 0..before.size { after[at] == before[at] })
    and every next: Int {
      has_between(after, before.size, after.size, next)
        == (0 <= next < holders.size and has_between(targets, from, to, holders[next]))
    }
}

// The first `done` rows have only their leaves, and the later ones are as they were given.
spec fn has_leaves(
  holders: [u32],
  given: References,
  bounds: [Size],
  targets: [u32],
  done: Int,
) -> Bool {
  0 <= done < bounds.size == given.bounds.size
    and targets.size == given.targets.size
    and bounds[done] <= given.bounds[done]
    and (every j in 0..=done {
      every i in 0..j { bounds[i] <= bounds[j] }
    })
    and (every row in done + 1..bounds.size { bounds[row] == given.bounds[row] })
    and (every at in given.bounds[done]..targets.size { targets[at] == given.targets[at] })
    and every row in 0..done {
      every object: Int {
        row_has(bounds, targets, row, object)
          == (row_has(given.bounds, given.targets, row, object) and not is_member(holders, object))
      }
    }
}

spec fn has_links(holders: [u32], given: References, links: Links, done: Int) -> Bool {
  links.is_valid() and links.node_count() == done and every row in 0..done {
    every next: Int {
      links.has(row, next)
        == (0 <= next < holders.size and row_has(given.bounds, given.targets, row, holders[next]))
    }
  }
}

proof fn makes_part(
  holders: [u32],
  tiling: Tiling,
  given: References,
  bounds: [Size],
  targets: [u32],
  links: Links,
  shards: [Shard],
) {
  require given.is_valid(tiling.object_count)
  require has_leaves(holders, given, bounds, targets, bounds.size - 1)
  require has_links(holders, given, links, bounds.size - 1)
  require every shard in shards { shard.fits(tiling, bounds.size - 1) }
  require every tile: Int, node: Int, leaf: Int {
    tiles.holds(shards, tile, node, leaf)
      == (0 <= leaf < tiling.size()
        and row_has(bounds, targets, node, tiling.object_at(tile, leaf)))
  }

  claim is_part(given.rows(), holders, tiling, links, shards)

  unfold is_part(given.rows(), holders, tiling, links, shards)
}

spec fn are_joined(parts: [Part], targets: [u32], firsts: [Int]) -> Bool {
  firsts.size == parts.size + 1
    and firsts[0] == 0
    and firsts[parts.size] == targets.size
    and every k, part in parts {
      0 <= firsts[k] <= firsts[k + 1] <= targets.size
        and targets[firsts[k]..firsts[k + 1]] == part.links.targets
    }
}

spec fn are_renumbered(before: [Shard], after: [Shard], first_node: Int) -> Bool {
  after.size == before.size and every i, shard in after {
    shard.first_node == before[i].first_node + first_node
      and shard.starts == before[i].starts
      and shard.leaves == before[i].leaves
      and shard.rows == before[i].rows
  }
}

proof fn joins_links(before: Links, more: Links, after: Links) {
  require before.is_valid(), more.is_valid(), after.targets == before.targets + more.targets
  require after.bounds.size == before.bounds.size + more.bounds.size - 1
  require after.bounds[..before.bounds.size] == before.bounds
  require every i, bound in more.bounds[1..] {
    after.bounds[before.bounds.size + i] == before.targets.size + bound
  }

  claim after.is_valid()
  claim every node: Int, next: Int {
    after.has(node, next) == (before.has(node, next) or more.has(node - before.node_count(), next))
  }
}

proof fn renumbers(before: [Shard], after: [Shard], first_node: Int) {
  require are_renumbered(before, after, first_node)
  claim every tile: Int, node: Int, leaf: Int {
    tiles.holds(after, tile, node, leaf) == tiles.holds(before, tile, node - first_node, leaf)
  }
}

proof fn adds_part(
  rows: [List<u32>],
  before: Links,
  shards: [Shard],
  part: Part,
  after: Links,
  moved: [Shard],
) {
  require is_part(rows, part.holders, part.tiling, before, shards)
  require after.targets == before.targets + part.links.targets
  require after.bounds.size == before.bounds.size + part.links.bounds.size - 1
  require part.links.bounds.size > 0, after.bounds[..before.bounds.size] == before.bounds
  require every i, bound in part.links.bounds[1..] {
    after.bounds[before.bounds.size + i] == before.targets.size + bound
  }

  require are_renumbered(part.shards, moved, rows.size)
  claim is_part(rows + part.rows, part.holders, part.tiling, after, shards + moved)
  claim after.node_count() == rows.size + part.rows.size

  joins_links(before, part.links, after)
  renumbers(part.shards, moved, rows.size)
  prove every node: Int, object: Int {
    refers(rows + part.rows, node, object)
      == (refers(rows, node, object) or refers(part.rows, node - rows.size, object))
  }

  prove every tile: Int, node: Int, leaf: Int {
    tiles.holds(shards + moved, tile, node, leaf)
      == (tiles.holds(shards, tile, node, leaf) or tiles.holds(moved, tile, node, leaf))
  }
}

spec fn row_of_object(holders: [u32], rows: [List<u32>], object: Int) -> List<u32> {
  if holders.find_where(holder => holder == object) is some(node) and node < rows.size {
    rows[node]
  } else {
    []
  }
}

spec fn graph_of(sizes: [Int], holders: [u32], rows: [List<u32>]) -> Listed {
  require bits.is_ascending(holders), holders.size <= rows.size
  require every holder in holders { holder < sizes.size }
  claim result.sizes == sizes and is_graph_of(result, holders, rows)

  Listed {
    sizes,
    references: range_list(0, sizes.size).map(object => row_of_object(holders, rows, object))
      + rows[holders.size..],
  }
}

proof fn makes_store(
  listed: Listed,
  rows: [List<u32>],
  holders: [u32],
  tiling: Tiling,
  links: Links,
  shards: [Shard],
) {
  require is_graph_of(listed, holders, rows), is_part(rows, holders, tiling, links, shards)
  require listed.sizes.size == tiling.object_count, bits.is_ascending(holders)
  require every holder in holders { holder < tiling.object_count }
  claim is_layout_of(listed, holders, tiling, links, shards)

  prove every node in 0..rows.size {
    every object: Int {
      refers(rows, node, object) == listed.refers(item_at(listed, holders, node), object)
    }
  }

  prove every from: Int, to: Int {
    if listed.refers(from, to) and from >= tiling.object_count {
      refers(rows, from - tiling.object_count + holders.size, to)
    }
  }
}
