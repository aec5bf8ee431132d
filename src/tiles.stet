// Most references lead to leaves, which are objects that refer to nothing. Following those at
// random would miss the cache each time. So the objects are cut into tiles, each small enough to
// work on in the cache, and the references are sorted by the tile that they lead to.

pub type Bits = Int where 0 <= it <= 14
pub const best_bits: Bits = 14

// Each tile has 2^`bits` objects, apart from the last.
pub data Tiling { object_count: Size, bits: Bits = best_bits }

pub inline fn Tiling.size(self) -> Size { 1 << @bits }

pub inline fn Tiling.count(self) -> Size { @object_count.ceil_div(@size()) }

// The references to leaves from some consecutive nodes, which are its rows. Each reference is an
// item of `leaves`, which is a position in the tile, and one of `rows`. If they all come from the
// first row, `rows` is empty.
pub data Shard { first_node: Size, starts: List<u32>, leaves: List<u16>, rows: List<u16> }

pub spec fn Shard.node_at(self, at: Int) -> Int { @first_node + Int(@rows.get(at) else 0) }

pub inline fn Shard.has_one_row(self) -> Bool { @rows.is_empty() }

pub inline fn Shard.leaves_in(self, tile: Size) -> [u16] {
  @leaves[@starts[tile]..@starts[tile + 1]]
}

pub inline fn Shard.rows_in(self, tile: Size) -> [u16] { @rows[@starts[tile]..@starts[tile + 1]] }

// `bounds` has where each row's targets begin, and where the last one's end.
fn Shard.new(tiling: Tiling, first_node: Size, bounds: [Size], targets: [u32]) -> Shard {
  all = targets[bounds[0]..bounds[bounds.size - 1]]
  (shift, mask) = (tiling.bits, u32(tiling.size() - 1))

  // Each tile's count is put two places along, so that placing its targets turns it into a start.
  var starts = List.filled(tiling.count() + 2, u32(0))
  for target in all { starts[Int(target >> shift) + 2] += 1 }
  for tile in 1..starts.size { starts[tile] += starts[tile - 1] }

  var leaves = List.filled(all.size, u16(0))
  var rows = List.filled(if bounds.size == 2 { 0 } else { all.size }, u16(0))
  for row in 0..bounds.size - 1 {
    for target in targets[bounds[row]..bounds[row + 1]] {
      edit at = starts[Int(target >> shift) + 1]
      leaves[at] = u16.wrap(target & mask)
      if not rows.is_empty() { rows[at] = u16(row) }
      at += 1
    }
  }

  starts.pop()
  Shard { first_node, starts, leaves, rows }
}

// Sorts the references of nodes 0 and up. Node n's are `targets[bounds[n]..bounds[n + 1]]`.
pub fn sort(tiling: Tiling, bounds: [Size], targets: [u32]) -> List<Shard> {
  // A long row gets a shard to itself, which halves its size. It has to be worth a list of starts.
  long = tiling.object_count / 1024 + tiling.size() / 16 + 2
  max_rows = 4 * tiling.size()

  var shards = List<Shard>(), first: Size = 0
  while first + 1 < bounds.size {
    var end = first + 1
    if bounds[end] - bounds[first] < long {
      while end + 1 < bounds.size
          and end - first < max_rows
          and bounds[end + 1] - bounds[end] < long {
        end += 1
      }
    }

    if bounds[end] > bounds[first] {
      shards.push(Shard(tiling, first, bounds[first..end + 1], targets))
    }

    first = end
  }

  shards
}

// Starts loading what the shards after number `i` have for this tile.
pub inline fn load_ahead(shards: [Shard], i: Size, tile: Size) {
  if shards.get(i + 8) is some(later) { later.starts.prefetch(tile) }
  soon = shards.get(i + 4) else return
  (from, to) = (Int(soon.starts[tile]), Int(soon.starts[tile + 1]))
  for at in from..min(to + 32, from + 256) by 32 {
    soon.leaves.prefetch(at)
    soon.rows.prefetch(at)
  }
}

pub inline fn each_shard(shards: [Shard], tile: Size, visit: fn(Shard)) {
  for i, shard in shards {
    load_ahead(shards, i, tile)
    visit(shard)
  }
}

// Visits each reference into the tile, as its node and its leaf's position in the tile.
pub inline fn Shard.each_reference(self, tile: Size, visit: fn(Size, u16)) {
  leaves = @leaves_in(tile)
  if @has_one_row() {
    for leaf in leaves { visit(@first_node, leaf) }
  } else {
    for i, row in @rows_in(tile) { visit(@first_node + row, leaves[i]) }
  }
}
