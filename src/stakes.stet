// Marks from each dropped release, to find how many of the freed bytes would stay if it were
// spared. Like the rest of the verification, it doesn't use the labels.
import parallel
import ./descent { Descent }
import ./store { Store }
import ./tiles

// The bytes that each of 64 releases reaches. Adding an object by each byte of its marks takes 8
// steps, where adding by bit takes up to 64.
type Tally { by_byte: [[Int; 256]; 8] = [[0; 256]; 8] }

inline fn Tally.add(edit self, marks: u64, size: Int) {
  for i in 0..8 { @by_byte[i][(marks >> (8 * i)) & 255] += size }
}

// Holders in a row often have the same marks, and are then added together.
fn Tally.add_holders(edit self, store: Store, is_kept: [Bool], holders: [u32], marks: [u64]) {
  var last_marks: u64 = 0, bytes = 0
  for i, object in holders {
    if marks[i] == 0 or is_kept[object] { continue }
    if marks[i] != last_marks {
      @add(replace(edit last_marks, marks[i]), replace(edit bytes, 0))
    }

    bytes += store.sizes.of(object)
  }

  @add(last_marks, bytes)
}

fn Tally.bytes_with(self, bit: Size) -> Int {
  var bytes = 0
  for byte, total in @by_byte[bit / 8] { bytes += ((byte >> (bit % 8)) & 1) * total }
  bytes
}

data Reference { node: u32, leaf: u16 }

// Works on one tile at a time. Between tiles, all of `marks` is zero.
type Marker {
  references: List<Reference> = [],  // Those from short rows to the leaves that are freed.
  marks: List<u64>,
  freed: List<u16>,
  reached: List<u16>,
}

// Returns how many of `references` and of `freed` it filled.
fn Marker.find_freed(edit self, store: Store, tile: Size, is_kept: [Bool]) -> (Size, Size) {
  var count: Size = 0, freed_count: Size = 0
  tiles.each_shard(store.shards, tile, shard => {
    if shard.has_one_row() { return }
    leaves = shard.leaves_in(tile)
    @references.grow_to(count + leaves.size, Reference { node: 0, leaf: 0 })
    edit references = @references[..]
    first = u32(shard.first_node)
    for i, row in shard.rows_in(tile) {
      references[count] = Reference { node: first + row, leaf: leaves[i] }
      count += Int(not is_kept[leaves[i]])
    }
  })

  edit freed = @freed[..]
  for leaf, kept in is_kept {
    freed[freed_count] = u16(leaf)
    freed_count += Int(not kept)
  }

  (count, freed_count)
}

// Adds the tile's freed leaves to a tally for each word of `node_marks`.
simd fn Marker.add_tile(
  edit self,
  store: Store,
  tile: Size,
  is_kept: [Bool],
  node_marks: [List<u64>],
  edit tallies: [Tally],
) {
  (reference_count, freed_count) = @find_freed(store, tile, is_kept)
  edit marks = @marks[..]
  edit reached = @reached[..]
  for k, column in node_marks {
    for reference in @references[..reference_count] {
      marks[reference.leaf] |= column[reference.node]
    }

    for shard in store.shards {
      if not shard.has_one_row() { continue }
      word = column[shard.first_node]
      if word == 0 { continue }
      for leaf in shard.leaves_in(tile) { marks[leaf] |= word }
    }

    var count: Size = 0
    for leaf in @freed[..freed_count] {
      reached[count] = leaf
      count += Int(marks[leaf] != 0)
    }

    first = tile * store.tiling.size()
    edit tally = tallies[k]
    for leaf in reached[..count] { tally.add(marks[leaf], store.sizes.of(first + leaf)) }
    marks.fill(0)
  }
}

// Tallies the nth of `count` equal parts of the objects.
fn tally_part(
  store: Store,
  is_kept: [Bool],
  node_marks: [List<u64>],
  n: Size,
  count: Size,
) -> List<Tally> {
  var tallies = List.filled(node_marks.size, Tally {})
  (from, to) = (store.holders.size * n / count, store.holders.size * (n + 1) / count)
  for k, column in node_marks {
    tallies[k].add_holders(store, is_kept, store.holders[from..to], column[from..to])
  }

  size = min(store.tiling.size(), is_kept.size)
  var marker = Marker {
    marks: List.filled(size, 0),
    freed: List.filled(size, 0),
    reached: List.filled(size, 0),
  }

  for tile in store.tiling.count() * n / count..store.tiling.count() * (n + 1) / count {
    marker.add_tile(
      store,
      tile,
      is_kept.chunk_up_to(tile, store.tiling.size()),
      node_marks,
      edit tallies,
    )
  }

  tallies
}

// Returns how many bytes each of these releases reaches that aren't in `is_kept`.
pub fn unmarked_bytes_reached(
  store: Store,
  order: Descent,
  is_kept: [Bool],
  releases: [Size],
  cores: Size,
) -> List<Int> {
  var bytes = List<Int>()
  for batch in releases.chunks(descent.batch_size) {
    node_marks = order.spread(store, batch)
    parts = parallel.filled_by(cores, n => tally_part(store, is_kept, node_marks, n, cores))
    for i in 0..batch.size {
      bytes.push(parts.sum(tallies => tallies[i / 64].bytes_with(i % 64)))
    }
  }

  bytes
}
