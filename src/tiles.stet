// Most references lead to leaves, which are objects that refer to nothing. Following those at
// random would miss the cache each time. So the objects are cut into tiles, each small enough to
// work on in the cache, and the references are sorted by the tile that they lead to.
part proofs/tiles

pub type Bits = Int where 0 <= it <= 14
pub const best_bits: Bits = 14

// Each tile has 2^`bits` objects, apart from the last.
pub data Tiling { object_count: Size, bits: Bits = best_bits }

pub inline fn Tiling.size(self) -> Size { 1 << @bits }

pub inline fn Tiling.count(self) -> Size { @object_count.ceil_div(@size()) }

pub spec fn Tiling.object_at(self, tile: Int, leaf: Int) -> Int { tile * @size() + leaf }

// Whether there's such a tile, and it has `size` objects.
pub spec fn Tiling.is_tile(self, tile: Int, size: Int) -> Bool {
  0 <= tile < @count() and size == min(@size(), @object_count - tile * @size())
}

// The references to leaves from some consecutive nodes, which are its rows. Each reference is an
// item of `leaves`, which is a position in the tile, and one of `rows`. If they all come from the
// first row, `rows` is empty.
pub data Shard { first_node: Size, starts: List<u32>, leaves: List<u16>, rows: List<u16> }

pub spec fn Shard.node_at(self, at: Int) -> Int { @first_node + Int(@rows.get(at) else 0) }

// Whether the shard has a reference from the node to this leaf of the tile.
pub spec fn Shard.holds(self, tile: Int, node: Int, leaf: Int) -> Bool {
  0 <= tile < @starts.size - 1 and any at in Int(@starts[tile])..Int(@starts[tile + 1]) {
    at < @leaves.size and @leaves[at] == leaf and @node_at(at) == node
  }
}

pub spec fn holds(shards: [Shard], tile: Int, node: Int, leaf: Int) -> Bool {
  any shard in shards { shard.holds(tile, node, leaf) }
}

pub spec fn Shard.fits(self, tiling: Tiling, node_count: Int) -> Bool {
  @first_node < node_count
    and (@rows.size == 0 or @rows.size == @leaves.size)
    and @starts.size == tiling.count() + 1
    and every tile in 0..tiling.count() { @starts[tile] <= @starts[tile + 1] <= @leaves.size }
}

// Whether the shard's references into the tile are from these many nodes to these many leaves.
pub spec fn Shard.is_within(self, tile: Int, node_count: Int, leaf_count: Int) -> Bool {
  @first_node < node_count
    and (@rows.size == 0 or @rows.size == @leaves.size)
    and 0 <= tile < @starts.size - 1
    and @starts[tile] <= @starts[tile + 1] <= @leaves.size
    and every at in Int(@starts[tile])..Int(@starts[tile + 1]) {
      @node_at(at) < node_count and @leaves[at] < leaf_count
    }
}

// Whether `bounds` cuts `size` items into rows, perhaps with some left over.
pub spec fn are_bounds(bounds: [Int], size: Int) -> Bool {
  bounds.size > 0 and every j in 0..bounds.size {
    bounds[j] <= size and every i in 0..j { bounds[i] <= bounds[j] }
  }
}

pub spec fn has_between(targets: [u32], from: Int, to: Int, target: Int) -> Bool {
  any at in from..to { 0 <= at < targets.size and targets[at] == target }
}

pub spec fn row_has(bounds: [Int], targets: [u32], row: Int, target: Int) -> Bool {
  0 <= row < bounds.size - 1 and has_between(targets, bounds[row], bounds[row + 1], target)
}

pub inline fn Shard.has_one_row(self) -> Bool { @rows.is_empty() }

pub inline fn Shard.leaves_in(self, tile: Size) -> [u16] {
  @leaves[@starts[tile]..@starts[tile + 1]]
}

pub inline fn Shard.rows_in(self, tile: Size) -> [u16] { @rows[@starts[tile]..@starts[tile + 1]] }

// Returns where each tile's targets begin, one place along, so that placing them leaves each start
// in its own place.
inline fn find_starts(tiling: Tiling, all: [u32]) -> List<u32> {
  claim are_starts(tiling, all, result)
  claim every target in all { target >> tiling.bits < tiling.count() }

  var starts = List.filled(tiling.count() + 2, u32(0))
  for i, target in all {
    invariant every done in all[..i] { done >> tiling.bits < tiling.count() }
    invariant every k in 0..starts.size { starts[k] == count_in(tiling, all[..i], k - 2) }

    starts[Int(target >> tiling.bits) + 2] += 1
  }

  spec counts = starts
  for tile in 1..starts.size {
    invariant starts.size == counts.size and starts[0] == 0
    invariant every k in 1..tile { starts[k] == starts[k - 1] + counts[k] }

    starts[tile] += starts[tile - 1]
  }

  starts
}

// `bounds` has where each row's targets begin, and where the last one's end.
fn Shard.new(tiling: Tiling, first_node: Size, bounds: [Size], targets: [u32]) -> Shard {
  proved require are_bounds(bounds, targets.size) and bounds.size > 1
  claim result.fits(tiling, first_node + 1)
  claim every tile: Int, node: Int, leaf: Int {
    result.holds(tile, node, leaf)
      == (0 <= leaf < tiling.size()
        and row_has(bounds, targets, node - first_node, tiling.object_at(tile, leaf)))
  }

  all = targets[bounds[0]..bounds[bounds.size - 1]]
  (shift, mask) = (tiling.bits, u32(tiling.size() - 1))
  var starts = find_starts(tiling, all)
  var leaves = List.filled(all.size, u16(0))
  var rows = List.filled(if bounds.size == 2 { 0 } else { all.size }, u16(0))
  spec begins = starts
  proof starts_ascend(tiling, all, begins, begins.size - 1)
  for row in 0..bounds.size - 1 {
    invariant has_room(tiling, begins, starts, targets[bounds[row]..bounds[bounds.size - 1]])

    for i, target in targets[bounds[row]..bounds[row + 1]] {
      spec done = bounds[row] + i

      // The tiles have just the references so far, and just enough room for the rest.
      invariant has_room(tiling, begins, starts, targets[done..bounds[bounds.size - 1]])
        and is_placed(tiling, Filling { begins, starts, leaves, rows }, bounds, targets, done)

      spec before = Filling { begins, starts, leaves, rows }
      edit at = starts[Int(target >> shift) + 1]
      leaves[at] = u16.wrap(target & mask)
      if not rows.is_empty() { rows[at] = u16(row) }
      at += 1
      spec after = Filling { begins, starts, leaves, rows }
      proof {
        splits_object(tiling, target)
        takes_room(tiling, begins, before.starts, starts, targets[done..bounds[bounds.size - 1]])
        adds_one(before, after, Int(target >> shift), row, Int(target & mask))
        places_next(tiling, before, after, bounds, targets, row, done)
      }
    }
  }

  spec filled = Filling { begins, starts, leaves, rows }
  starts.pop()
  shard = Shard { first_node, starts, leaves, rows }
  proof is_complete(tiling, filled, shard, bounds, targets)
  shard
}

// Sorts the references of nodes 0 and up. Node n's are `targets[bounds[n]..bounds[n + 1]]`.
pub fn sort(tiling: Tiling, bounds: [Size], targets: [u32]) -> List<Shard> {
  proved require are_bounds(bounds, targets.size)
  claim every shard in result { shard.fits(tiling, bounds.size - 1) }

  // No reference is lost, and none is made up.
  claim every tile: Int, node: Int, leaf: Int {
    holds(result, tile, node, leaf)
      == (0 <= leaf < tiling.size()
        and row_has(bounds, targets, node, tiling.object_at(tile, leaf)))
  }

  // A long row gets a shard to itself, which halves its size. It has to be worth a list of starts.
  long = tiling.object_count / 1024 + tiling.size() / 16 + 2
  max_rows = 4 * tiling.size()

  var shards = List<Shard>(), first: Size = 0
  while first + 1 < bounds.size {
    // The shards have just the references of the rows before `first`.
    invariant is_sorted_up_to(tiling, shards, bounds, targets, first)

    var end = first + 1
    if bounds[end] - bounds[first] < long {
      while end + 1 < bounds.size
          and end - first < max_rows
          and bounds[end + 1] - bounds[end] < long {
        end += 1
      }
    }

    if bounds[end] > bounds[first] {
      shard = Shard(tiling, first, bounds[first..end + 1], targets)
      proof adds_shard(tiling, shards, shard, bounds, targets, first, end)
      shards.push(shard)
    }

    first = end
  }

  shards
}

// Starts loading what the shards after number `i` have for this tile.
pub inline fn load_ahead(shards: [Shard], i: Size, tile: Size) {
  if shards.get(i + 8) is some(later) { later.starts.prefetch(tile) }
  soon = shards.get(i + 4) else return
  (from, to) = (Int(soon.starts[tile]), Int(soon.starts[tile + 1]))
  for at in from..min(to + 32, from + 256) by 32 {
    soon.leaves.prefetch(at)
    soon.rows.prefetch(at)
  }
}

pub inline fn each_shard(shards: [Shard], tile: Size, visit: fn(Shard)) {
  for i, shard in shards {
    load_ahead(shards, i, tile)
    visit(shard)
  }
}

// Visits each reference into the tile, as its node and its leaf's position in the tile.
pub inline fn Shard.each_reference(self, tile: Size, visit: fn(Size, u16)) {
  leaves = @leaves_in(tile)
  if @has_one_row() {
    for leaf in leaves { visit(@first_node, leaf) }
  } else {
    for i, row in @rows_in(tile) { visit(@first_node + row, leaves[i]) }
  }
}
