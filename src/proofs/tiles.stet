// Why the counting sort that makes a shard keeps just the references that it's given.
part of tiles

spec fn count_in(tiling: Tiling, targets: [u32], tile: Int) -> Int {
  targets.count(target => target >> tiling.bits == tile)
}

spec fn are_starts(tiling: Tiling, all: [u32], starts: [u32]) -> Bool {
  starts.size == tiling.count() + 2
    and starts[0] == 0
    and every k in 1..starts.size { starts[k] == starts[k - 1] + count_in(tiling, all, k - 2) }
}

spec fn ascends(starts: [u32]) -> Bool {
  every j in 0..starts.size {
    every i in 0..j { starts[i] <= starts[j] }
  }
}

proof fn starts_ascend(tiling: Tiling, all: [u32], starts: [u32], last: Int) {
  require are_starts(tiling, all, starts), 0 <= last < starts.size
  decreases last
  claim starts[last] == all.count(target => target >> tiling.bits < last - 1)
  claim ascends(starts[..last + 1])

  if last > 0 { starts_ascend(tiling, all, starts, last - 1) }
}

// A shard that's being filled. So far, tile t has the items in `begins[t + 1]..starts[t + 1]`.
spec data Filling { begins: List<u32>, starts: List<u32>, leaves: List<u16>, rows: List<u16> }

spec fn Filling.holds(self, tile: Int, row: Int, leaf: Int) -> Bool {
  0 <= tile < min(@begins.size, @starts.size) - 2
    and any at in Int(@begins[tile + 1])..Int(@starts[tile + 1]) {
      at < @leaves.size and @leaves[at] == leaf and Int(@rows.get(at) else 0) == row
    }
}

// Each tile has just enough room for the targets that are left.
spec fn has_room(tiling: Tiling, begins: [u32], starts: [u32], left: [u32]) -> Bool {
  starts.size == begins.size >= 2 and starts[0] == 0 and every tile in 0..starts.size - 2 {
    begins[tile + 1] <= starts[tile + 1]
      and starts[tile + 1] + count_in(tiling, left, tile) == begins[tile + 2]
  }
}

spec fn is_given(bounds: [Size], targets: [u32], row: Int, object: Int, done: Int) -> Bool {
  0 <= row < bounds.size - 1 and any at in bounds[row]..bounds[row + 1] {
    at < done and at < targets.size and targets[at] == object
  }
}

spec fn is_placed(tiling: Tiling, now: Filling, bounds: [Size], targets: [u32], done: Int) -> Bool {
  every tile: Int, row: Int, leaf: Int {
    now.holds(tile, row, leaf)
      == (0 <= leaf < tiling.size()
        and is_given(bounds, targets, row, tiling.object_at(tile, leaf), done))
  }
}

proof fn splits_object(tiling: Tiling, object: u32) {
  claim object & u32(tiling.size() - 1) < tiling.size() <= 1 << 14
  claim every tile: Int, leaf: Int {
    (0 <= leaf < tiling.size() and tiling.object_at(tile, leaf) == object)
      == (tile == object >> tiling.bits and leaf == object & u32(tiling.size() - 1))
  }
}

proof fn takes_room(tiling: Tiling, begins: [u32], before: [u32], after: [u32], left: [u32]) {
  require has_room(tiling, begins, before, left), left.size > 0

  spec tile = Int(left[0] >> tiling.bits)

  require tile < before.size - 2, after.size == before.size
  require every k in 0..after.size { after[k] == before[k] + Int(k == tile + 1) }

  claim has_room(tiling, begins, after, left[1..])
  claim every t in 0..after.size - 2 {
    begins[t + 1] <= before[t + 1] and after[t + 1] <= begins[t + 2]
  }
}

proof fn adds_one(before: Filling, after: Filling, tile: Int, row: Int, leaf: Int) {
  require after.begins == before.begins, ascends(before.begins)
  require after.starts.size == before.starts.size == before.begins.size
  require 0 <= tile < before.starts.size - 2
  require every k in 0..after.starts.size {
    after.starts[k] == before.starts[k] + Int(k == tile + 1)
  }

  require every t in 0..after.starts.size - 2 {
    before.begins[t + 1] <= before.starts[t + 1] and after.starts[t + 1] <= before.begins[t + 2]
  }

  spec at = Int(before.starts[tile + 1])

  require at < after.leaves.size == before.leaves.size
  require after.leaves[at] == leaf, Int(after.rows.get(at) else 0) == row
  require every k in 0..after.leaves.size {
    k == at or (after.leaves[k] == before.leaves[k] and after.rows.get(k) == before.rows.get(k))
  }

  claim every t: Int, r: Int, l: Int {
    after.holds(t, r, l) == (before.holds(t, r, l) or (t == tile and r == row and l == leaf))
  }
}

proof fn places_next(
  tiling: Tiling,
  before: Filling,
  after: Filling,
  bounds: [Size],
  targets: [u32],
  row: Int,
  done: Int,
) {
  require are_bounds(bounds, targets.size), 0 <= row < bounds.size - 1
  require bounds[row] <= done < bounds[row + 1], is_placed(tiling, before, bounds, targets, done)
  require every t: Int, r: Int, l: Int {
    after.holds(t, r, l)
      == (before.holds(t, r, l)
        or (r == row and 0 <= l < tiling.size() and tiling.object_at(t, l) == targets[done]))
  }

  claim is_placed(tiling, after, bounds, targets, done + 1)
}

proof fn is_complete(
  tiling: Tiling,
  filled: Filling,
  shard: Shard,
  bounds: [Size],
  targets: [u32],
) {
  require are_bounds(bounds, targets.size), has_room(tiling, filled.begins, filled.starts, [])
  require is_placed(tiling, filled, bounds, targets, bounds[bounds.size - 1]), filled.begins[1] == 0
  require shard.starts == filled.starts[..filled.starts.size - 1]
  require shard.leaves == filled.leaves, shard.rows == filled.rows
  claim every tile in 0..shard.starts.size { shard.starts[tile] == filled.begins[tile + 1] }
  claim every tile: Int, node: Int, leaf: Int {
    shard.holds(tile, node, leaf)
      == (0 <= leaf < tiling.size()
        and row_has(bounds, targets, node - shard.first_node, tiling.object_at(tile, leaf)))
  }

  prove every tile in 0..shard.starts.size { shard.starts[tile] == filled.begins[tile + 1] }
  prove every tile: Int, node: Int, leaf: Int {
    shard.holds(tile, node, leaf) == filled.holds(tile, node - shard.first_node, leaf)
  }
}

spec fn is_sorted_up_to(
  tiling: Tiling,
  shards: [Shard],
  bounds: [Size],
  targets: [u32],
  end: Int,
) -> Bool {
  every tile: Int, node: Int, leaf: Int {
    holds(shards, tile, node, leaf)
      == (node < end
        and 0 <= leaf < tiling.size()
        and row_has(bounds, targets, node, tiling.object_at(tile, leaf)))
  }
}

proof fn adds_shard(
  tiling: Tiling,
  shards: [Shard],
  shard: Shard,
  bounds: [Size],
  targets: [u32],
  first: Int,
  end: Int,
) {
  require 0 <= first < end < bounds.size, is_sorted_up_to(tiling, shards, bounds, targets, first)
  require every tile: Int, node: Int, leaf: Int {
    shard.holds(tile, node, leaf)
      == (0 <= leaf < tiling.size()
        and row_has(bounds[first..end + 1], targets, node - first, tiling.object_at(tile, leaf)))
  }

  claim is_sorted_up_to(tiling, shards + [shard], bounds, targets, end)
}
