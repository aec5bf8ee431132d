// Marks from each dropped release, to find how many of the freed bytes would stay if it were
// spared. Like the rest of the verification, it doesn't use the labels.
part proofs/stakes

import parallel
import ./bits
import ./descent { Descent }
import ./store { Sizes, Store, keeps_leaf, layout_is_well_formed, shards_are_within }
import ./tiles { Shard }

// The bytes that each of 64 releases reaches. Adding an object by each byte of its marks takes 8
// steps, where adding by bit takes up to 64.
type Tally { by_byte: [[Int; 256]; 8] = [[0; 256]; 8], added: ProofOnly<Int> = proof_only(0) }
  claim every row in @by_byte {
    every total in row { 0 <= total <= @added }
  }

inline fn Tally.add(edit self, marks: u64, size: Int) {
  proved require 0 <= size and (marks != 0 or size == 0) and @added + size <= Int.max_value()
  claim every bit in 0..=any_bit {
    @bytes(bit) == (old self).bytes(bit) + if counts(marks, bit) { size } else { 0 }
  }

  spec before = @by_byte
  for i in 0..8 { @by_byte[i][(marks >> (8 * i)) & 255] += size }

  @added = proof_only(@added + size)
  prove every bit in 0..64 {
    row_bytes(@by_byte[bit / 8], bit % 8, 256)
      == row_bytes(before[bit / 8], bit % 8, 256) + if has_bit(marks, bit) { size } else { 0 }
  } by {
    adds_to_row(before[bit / 8], @by_byte[bit / 8], marks, bit, size)
  }
}

// Holders in a row often have the same marks, and are then added together.
fn Tally.of_holders(store: Store, is_kept: [Bool], column: [u64], from: Size, to: Size) -> Tally {
  proved require fits(store, is_kept, column) and from <= to <= store.holders.size
  claim every bit in 0..=any_bit {
    result.bytes(bit) == holder_bytes(store, is_kept, column, bit, from, to)
  }

  var tally = Tally {}, last_marks: u64 = 0, bytes = 0
  proof {
    layout_is_well_formed(store)
    starts_empty(tally)
  }

  for node in from..to {
    invariant bytes >= 0 and (last_marks != 0 or bytes == 0)
    invariant every bit in 0..=any_bit {
      tally.bytes(bit) + (if counts(last_marks, bit) { bytes } else { 0 })
        == holder_bytes(store, is_kept, column, bit, from, node)
    }

    proof {
      adds_holder(store, is_kept, column, from, node)
      is_bounded(store, is_kept, column, any_bit, from, node + 1, 0, 0)
    }

    (object, marks) = (store.holders[node], column[node])
    if marks == 0 or is_kept[object] { continue }
    if marks != last_marks {
      tally.add(replace(edit last_marks, marks), replace(edit bytes, 0))
    }

    bytes += store.sizes.of(object)
  }

  proof is_bounded(store, is_kept, column, any_bit, from, to, 0, 0)
  tally.add(last_marks, bytes)
  tally
}

fn Tally.bytes_with(self, bit: Size) -> Int {
  proved require bit < 64 and @bytes(bit) <= Int.max_value()
  claim result == @bytes(bit)

  var bytes = 0
  for byte, total in @by_byte[bit / 8] {
    invariant bytes == row_bytes(@by_byte[bit / 8], bit % 8, byte)

    proof row_grows(@by_byte[bit / 8], bit % 8, byte)
    bytes += ((byte >> (bit % 8)) & 1) * total
  }

  bytes
}

data Reference { node: u32, leaf: u16 }

// Room to work on one tile at a time. Between tiles, all of `marks` is zero.
type Scratch {
  references: List<Reference> = [],  // Those from short rows to the leaves that are freed.
  marks: List<u64>,
  freed: List<u16>,
  reached: List<u16>,
} where marks.size == freed.size == reached.size

// Adds a shard's references to freed leaves after the first `count`, and returns how many there
// then are.
inline fn add_references(
  shard: Shard,
  tile: Size,
  is_kept: [Bool],
  edit references: List<Reference>,
  count: Size,
) -> Size {
  proved require count <= references.size and not shard.has_one_row()
  proved require shard.is_within(tile, u32.max_value(), is_kept.size)
  claim never panics
  claim result <= references.size
  claim every node: Int, leaf: Int {
    lists(references, result, node, leaf)
      == (lists(old references, count, node, leaf)
        or (is_kept.get(leaf) == false and shard.holds(tile, node, leaf)))
  }

  leaves = shard.leaves_in(tile)
  references.grow_to(count + leaves.size, Reference { node: 0, leaf: 0 })
  edit room = references[..]
  first = u32(shard.first_node)
  var end = count
  for i, row in shard.rows_in(tile) {
    invariant every node: Int, leaf: Int {
      lists(room, end, node, leaf)
        == (lists(old references, count, node, leaf)
          or (is_kept.get(leaf) == false and holds_before(shard, tile, i, node, leaf)))
    }

    room[end] = Reference { node: first + row, leaf: leaves[i] }
    end += Int(not is_kept[leaves[i]])
  }

  end
}

// Lists the references from short rows to the tile's freed leaves, and returns how many there are.
fn find_references(
  store: Store,
  tile: Size,
  is_kept: [Bool],
  edit references: List<Reference>,
) -> Size {
  proved require store.tiling.is_tile(tile, is_kept.size)
  claim never panics
  claim result <= references.size
    and are_references(store.shards, tile, is_kept, references, result)

  proof shards_are_within(store, tile, is_kept.size)
  var count: Size = 0
  for i, shard in store.shards {
    tiles.load_ahead(store.shards, i, tile)
    if not shard.has_one_row() {
      count = add_references(shard, tile, is_kept, edit references, count)
    }
  }

  count
}

// Lists the tile's objects that aren't kept, and returns how many there are.
fn find_freed(is_kept: [Bool], edit freed: [u16]) -> Size {
  proved require is_kept.size <= freed.size and is_kept.size <= 1 << 14
  claim result <= is_kept.size and freed[..result] == freed_in(is_kept, is_kept.size)

  var count: Size = 0
  for leaf, kept in is_kept {
    freed[count] = u16(leaf)
    count += Int(not kept)
  }

  count
}

// Gives each freed leaf the marks of all the nodes that refer to it.
inline fn mark_leaves(
  store: Store,
  tile: Size,
  is_kept: [Bool],
  references: [Reference],
  column: [u64],
  edit marks: [u64],
) {
  proved require store.tiling.is_tile(tile, is_kept.size) and is_kept.size <= marks.size
  proved require column.size == store.links.node_count() and every word in marks { word == 0 }
  proved require are_references(store.shards, tile, is_kept, references, references.size)
  claim never panics
  claim are_leaf_marks(store, tile, is_kept, column, marks)

  proof {
    shards_are_within(store, tile, is_kept.size)
    references_fit(store, tile, is_kept, references)
  }

  for i, reference in references {
    invariant every leaf, word in marks {
      every bit in 0..=any_bit {
        counts(word, bit) == is_listed_with(references, i, column, bit, leaf)
      }
    }

    proof joins_marks(marks[reference.leaf], column[reference.node])
    marks[reference.leaf] |= column[reference.node]
  }

  for i, shard in store.shards {
    invariant every leaf, word in marks {
      every bit in 0..=any_bit {
        counts(word, bit)
          == (is_listed_with(references, references.size, column, bit, leaf)
            or is_in_long_row(store.shards, i, tile, column, bit, leaf))
      }
    }

    if not shard.has_one_row() { continue }
    word = column[shard.first_node]
    if word != 0 { mark_row(shard, tile, word, edit marks) }
  }

  proof has_leaf_marks(store, tile, is_kept, references, column, marks)
}

inline fn mark_row(shard: Shard, tile: Size, word: u64, edit marks: [u64]) {
  proved require shard.has_one_row() and shard.is_within(tile, u32.max_value(), marks.size)
  claim never panics
  claim every leaf, now in marks {
    every bit in 0..=any_bit {
      counts(now, bit)
        == (counts((old marks)[leaf], bit)
          or (counts(word, bit) and shard.holds(tile, shard.first_node, leaf)))
    }
  }

  for i, found in shard.leaves_in(tile) {
    invariant every leaf, now in marks {
      now
        == if holds_before(shard, tile, i, shard.first_node, leaf) {
          (old marks)[leaf] | word
        } else {
          (old marks)[leaf]
        }
    }

    marks[found] |= word
  }
}

// Adds the freed leaves of the tile that begins at `first`. `reached` is scratch space.
inline fn Tally.add_leaves(
  edit self,
  store: Store,
  first: Size,
  freed: [u16],
  marks: [u64],
  edit reached: [u16],
) {
  proved require freed.size <= reached.size
  proved require every leaf in freed {
    leaf < marks.size and first + leaf < store.tiling.object_count
  }

  proved require @added + marked_bytes(store.sizes, first, marks, any_bit, freed) <= Int.max_value()
  claim every bit in 0..=any_bit {
    @bytes(bit) == (old self).bytes(bit) + marked_bytes(store.sizes, first, marks, bit, freed)
  }

  var count: Size = 0
  for i, leaf in freed {
    invariant count <= i
    invariant every found in reached[..count] { freed.has(found) and marks[found] != 0 }
    invariant every bit in 0..=any_bit {
      marked_bytes(store.sizes, first, marks, bit, reached[..count])
        == marked_bytes(store.sizes, first, marks, bit, freed[..i])
    }

    proof {
      adds_leaf(store.sizes, first, marks, freed[..i], leaf)
      adds_leaf(store.sizes, first, marks, reached[..count], leaf)
    }

    reached[count] = leaf
    count += Int(marks[leaf] != 0)
  }

  found = reached[..count]
  for i, leaf in found {
    invariant every bit in 0..=any_bit {
      @bytes(bit)
        == (old self).bytes(bit) + marked_bytes(store.sizes, first, marks, bit, found[..i])
    }

    proof {
      adds_leaf(store.sizes, first, marks, found[..i], leaf)
      is_less(store.sizes, first, marks, found, i + 1)
    }

    @add(marks[leaf], store.sizes.of(first + leaf))
  }
}

// Adds the tile's freed leaves to a tally for each word of `node_marks`.
simd fn Scratch.add_tile(
  edit self,
  store: Store,
  tile: Size,
  is_kept: [Bool],
  node_marks: [List<u64>],
  edit tallies: [Tally],
  share: ProofOnly<Share>,
) {
  proved require tile < store.tiling.count() and @is_ready(store)
  proved require share.to_object == tile_start(store.tiling, tile)
  proved require are_tallies(store, is_kept, node_marks, share, tallies)
  claim never panics
  claim @is_ready(store)
  claim are_tallies(
    store,
    is_kept,
    node_marks,
    Share { ..share, to_object: tile_start(store.tiling, tile + 1) },
    tallies,
  )

  first = tile * store.tiling.size()
  in_tile = is_kept[first..min(first + store.tiling.size(), is_kept.size)]
  spec next = Share { ..share, to_object: tile_start(store.tiling, tile + 1) }
  proof tile_fits(store.tiling, tile)
  reference_count = find_references(store, tile, in_tile, edit @references)
  freed_count = find_freed(in_tile, edit @freed)
  (references, freed) = (@references[..reference_count], @freed[..freed_count])
  edit marks = @marks[..]
  edit reached = @reached[..]
  for k, column in node_marks {
    invariant every j in 0..k { is_tally(store, is_kept, node_marks[j], next, tallies[j]) }
    invariant every j in k..tallies.size {
      is_tally(store, is_kept, node_marks[j], share, tallies[j])
    }

    mark_leaves(store, tile, in_tile, references, column, edit marks)
    proof adds_tile(store, is_kept, column, share, tile, marks, freed)
    tallies[k].add_leaves(store, first, freed, marks, edit reached)
    marks.fill(0)
  }
}

// Tallies the nth of `count` equal parts of the objects.
fn tally_part(
  store: Store,
  is_kept: [Bool],
  node_marks: [List<u64>],
  n: Size,
  count: Size,
) -> List<Tally> {
  proved require n < count <= max_cores and is_kept.size == store.tiling.object_count
  proved require every column in node_marks { fits(store, is_kept, column) }
  claim never panics
  claim are_tallies(store, is_kept, node_marks, share_of(store, n, n + 1, count), result)

  (holder_count, tile_count) = (store.holders.size, store.tiling.count())
  proof {
    cuts_evenly(holder_count, n, count)
    cuts_evenly(tile_count, n, count)
  }

  (from, to) = (cut(holder_count, n, count), cut(holder_count, n + 1, count))
  var tallies = List<Tally>()
  for k, column in node_marks {
    invariant tallies.size == k and every j in 0..k {
      every bit in 0..=any_bit {
        tallies[j].bytes(bit) == holder_bytes(store, is_kept, node_marks[j], bit, from, to)
      }
    }

    tallies.push(Tally.of_holders(store, is_kept, column, from, to))
  }

  size = min(store.tiling.size(), is_kept.size)
  var scratch = Scratch {
    marks: List.filled(size, 0),
    freed: List.filled(size, 0),
    reached: List.filled(size, 0),
  }

  spec whole = share_of(store, n, n + 1, count)
  for tile in cut(tile_count, n, count)..cut(tile_count, n + 1, count) {
    spec share = Share { ..whole, to_object: tile_start(store.tiling, tile) }

    invariant scratch.is_ready(store) and are_tallies(store, is_kept, node_marks, share, tallies)

    scratch.add_tile(store, tile, is_kept, node_marks, edit tallies, proof_only(share))
  }

  tallies
}

// Where the nth of `count` equal parts of `size` items begins.
inline fn cut(size: Size, n: Size, count: Size) -> Size { size * n / count }

pub const max_cores = 256

// Adds up what the parts have for the nth release of a batch.
fn add_parts(
  store: Store,
  is_kept: [Bool],
  node_marks: [List<u64>],
  parts: [List<Tally>],
  n: Size,
) -> Int {
  proved require n / 64 < node_marks.size and 0 < parts.size <= max_cores
  proved require every i, tallies in parts {
    are_tallies(store, is_kept, node_marks, share_of(store, i, i + 1, parts.size), tallies)
  }

  claim result == share_bytes(
    store,
    is_kept,
    node_marks[n / 64],
    n % 64,
    share_of(store, 0, parts.size, parts.size),
  )

  spec column = node_marks[n / 64]
  var bytes = 0
  for i, tallies in parts {
    invariant bytes
      == share_bytes(store, is_kept, column, n % 64, share_of(store, 0, i, parts.size))

    proof adds_share(store, is_kept, column, n % 64, i, parts.size)
    bytes += tallies[n / 64].bytes_with(n % 64)
  }

  bytes
}

// The bytes that the release reaches in the listing, and that aren't in `is_kept`.
pub spec fn unkept_bytes(store: Store, is_kept: [Bool], release: Int) -> Int {
  range_list(0, is_kept.size).sum(object => unkept_of(store, is_kept, release, object))
}

pub spec fn unkept_of(store: Store, is_kept: [Bool], release: Int, object: Int) -> Int {
  if is_kept.get(object) == false and store.listed.keeps(release, object) {
    store.sizes.exact(object)
  } else {
    0
  }
}

// Returns how many bytes each of these releases reaches that aren't in `is_kept`.
pub fn unmarked_bytes_reached(
  store: Store,
  order: Descent,
  is_kept: [Bool],
  releases: [Size],
  cores: Size,
) -> List<Int> {
  require 0 < cores <= max_cores, is_kept.size == store.tiling.object_count
  proved require order.is_right_for(store)
    and every release in releases { release < store.releases.size }
  claim never panics
  claim result.size == releases.size
  claim every i, bytes in result { bytes == unkept_bytes(store, is_kept, releases[i]) }

  var bytes = List<Int>()
  while bytes.size < releases.size {
    invariant every i, found in bytes { found == unkept_bytes(store, is_kept, releases[i]) }

    spec done = bytes.size
    batch = releases[bytes.size..].first_items(descent.batch_size)
    node_marks = order.spread(store, batch)
    parts = parallel.filled_by(cores, n => tally_part(store, is_kept, node_marks, n, cores))
    for n in 0..batch.size {
      invariant bytes.size == done + n

      proof covers_all(store, is_kept, node_marks[n / 64], n % 64, batch[n], cores)
      bytes.push(add_parts(store, is_kept, node_marks, parts, n))
    }
  }

  bytes
}
