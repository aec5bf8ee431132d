// Why laying out a store keeps just the references that it's given.
part of store

spec fn is_part(
  rows: [List<u32>],
  holders: [u32],
  tiling: Tiling,
  links: Links,
  shards: [Shard],
) -> Bool {
  opaque
  lays_out(rows, holders, tiling, links, shards)
}

// `now[first..end]` has the leaves of `was[from..to]`, and nothing outside `first..to` has changed.
spec fn is_split(
  holders: [u32],
  was: [u32],
  from: Int,
  to: Int,
  now: [u32],
  first: Int,
  end: Int,
) -> Bool {
  now.size == was.size
    and (every at in 0..now.size { first <= at < to or now[at] == was[at] })
    and every object: Int {
      has_between(now, first, end, object)
        == (has_between(was, from, to, object) and not is_member(holders, object))
    }
}

// What has been added to `before` is the nodes of the holders in `targets[from..to]`.
spec fn are_linked(
  holders: [u32],
  targets: [u32],
  from: Int,
  to: Int,
  before: [u32],
  after: [u32],
) -> Bool {
  before.size <= after.size
    and (every at in 0..before.size { after[at] == before[at] })
    and every next: Int {
      has_between(after, before.size, after.size, next)
        == (0 <= next < holders.size and has_between(targets, from, to, holders[next]))
    }
}

proof fn moves_next(
  holders: [u32],
  was: [u32],
  from: Int,
  at: Int,
  now: [u32],
  first: Int,
  end: Int,
) {
  require 0 <= first <= end <= at < was.size, 0 <= from <= at, not is_member(holders, was[at])
  require is_split(holders, was, from, at, now, first, end)
  claim is_split(holders, was, from, at + 1, now.with_item_at(end, was[at]), first, end + 1)
}

proof fn links_next(
  holders: [u32],
  targets: [u32],
  from: Int,
  at: Int,
  before: [u32],
  now: [u32],
  node: u32,
) {
  require bits.is_ascending(holders), 0 <= from <= at < targets.size
  require node < holders.size, holders[node] == targets[at]
  require are_linked(holders, targets, from, at, before, now)
  claim are_linked(holders, targets, from, at + 1, before, now + [node])
}

// The first `done` rows have only their leaves, and the later ones are as they were given.
spec fn has_leaves(
  holders: [u32],
  given: References,
  bounds: [Size],
  targets: [u32],
  done: Int,
) -> Bool {
  0 <= done < bounds.size == given.bounds.size
    and targets.size == given.targets.size
    and bounds[done] <= given.bounds[done]
    and (every j in 0..=done {
      every i in 0..j { bounds[i] <= bounds[j] }
    })
    and (every row in done + 1..bounds.size { bounds[row] == given.bounds[row] })
    and (every at in given.bounds[done]..targets.size { targets[at] == given.targets[at] })
    and every row in 0..done {
      every object: Int {
        row_has(bounds, targets, row, object)
          == (row_has(given.bounds, given.targets, row, object) and not is_member(holders, object))
      }
    }
}

spec fn has_links(holders: [u32], given: References, links: Links, done: Int) -> Bool {
  links.is_valid() and links.node_count() == done and every row in 0..done {
    every next: Int {
      links.has(row, next)
        == (0 <= next < holders.size and row_has(given.bounds, given.targets, row, holders[next]))
    }
  }
}

proof fn adds_leaves(
  holders: [u32],
  given: References,
  bounds: [Size],
  was: [u32],
  now: [u32],
  row: Int,
  end: Size,
) {
  require are_bounds(given.bounds, given.targets.size), has_leaves(holders, given, bounds, was, row)
  require row + 1 < bounds.size, bounds[row] <= end <= given.bounds[row + 1]
  require is_split(holders, was, given.bounds[row], given.bounds[row + 1], now, bounds[row], end)
  claim has_leaves(holders, given, bounds.with_item_at(row + 1, end), now, row + 1)
}

proof fn adds_links(
  holders: [u32],
  given: References,
  targets: [u32],
  before: Links,
  after: Links,
  row: Int,
) {
  require 0 <= row < given.bounds.size - 1, has_links(holders, given, before, row)
  require targets.size == given.targets.size
  require every at in given.bounds[row]..targets.size { targets[at] == given.targets[at] }
  require are_linked(
    holders,
    targets,
    given.bounds[row],
    given.bounds[row + 1],
    before.targets,
    after.targets,
  )
  require after.bounds.size == row + 2, after.bounds[..row + 1] == before.bounds
  require after.bounds[row + 1] == after.targets.size
  claim has_links(holders, given, after, row + 1)
}

proof fn makes_part(
  holders: [u32],
  tiling: Tiling,
  given: References,
  bounds: [Size],
  targets: [u32],
  links: Links,
  shards: [Shard],
) {
  require given.is_valid(tiling.object_count)
  require has_leaves(holders, given, bounds, targets, bounds.size - 1)
  require has_links(holders, given, links, bounds.size - 1)
  require every shard in shards { shard.fits(tiling, bounds.size - 1) }
  require every tile: Int, node: Int, leaf: Int {
    tiles.holds(shards, tile, node, leaf)
      == (0 <= leaf < tiling.size()
        and row_has(bounds, targets, node, tiling.object_at(tile, leaf)))
  }

  claim is_part(given.rows(), holders, tiling, links, shards)

  unfold is_part(given.rows(), holders, tiling, links, shards)
}
