// Why the tallies of holders and of tiles add up to what each release reaches, and never overflow.
part of stakes

// This stands for any bit at all, so that the same facts bound a tally's whole total.
const any_bit = 64

spec fn counts(marks: u64, bit: Int) -> Bool {
  if bit == any_bit { marks != 0 } else { has_bit(marks, bit) }
}

proof fn joins_marks(a: u64, b: u64) {
  claim every bit in 0..=any_bit { counts(a | b, bit) == (counts(a, bit) or counts(b, bit)) }
}

// ## A tally

spec fn row_term(row: [Int], bit: Int, byte: Int) -> Int {
  if 0 <= byte < min(row.size, 256) and has_bit(u64(byte), bit) { row[byte] } else { 0 }
}

spec fn row_bytes(row: [Int], bit: Int, end: Int) -> Int {
  range_list(0, end).sum(byte => row_term(row, bit, byte))
}

spec fn Tally.bytes(self, bit: Int) -> Int {
  if 0 <= bit < 64 { row_bytes(@by_byte[bit / 8], bit % 8, 256) } else { @added }
}

proof fn starts_empty(tally: Tally) {
  require tally.added == 0
  claim every bit in 0..=any_bit { tally.bytes(bit) == 0 }
}

proof fn adds_to_row(before: [Int], after: [Int], marks: u64, bit: Int, size: Int) {
  require 0 <= bit < 64, before.size == after.size == 256

  spec at = (marks >> (8 * (bit / 8))) & 255

  require every byte in 0..256 {
    after[byte] == before[byte] + if byte == at { size } else { 0 }
  }

  claim row_bytes(after, bit % 8, 256)
    == row_bytes(before, bit % 8, 256) + if has_bit(marks, bit) { size } else { 0 }

  prove has_bit(at, bit % 8) == has_bit(marks, bit) by bits
  sum_differs_at(
    range_list(0, 256),
    Int(at),
    byte => row_term(before, bit % 8, byte),
    byte => row_term(after, bit % 8, byte),
  )
}

proof fn row_grows(row: [Int], bit: Int, byte: Int) {
  require row.size == 256, 0 <= byte < 256, 0 <= bit < 8, every total in row { total >= 0 }
  claim row_bytes(row, bit, byte + 1) == row_bytes(row, bit, byte) + ((byte >> bit) & 1) * row[byte]
  claim 0 <= row_bytes(row, bit, byte) <= row_bytes(row, bit, byte + 1) <= row_bytes(row, bit, 256)

  range_list_join(0, byte + 1, 256)
}

// ## What a column of marks reaches

spec fn fits(store: Store, is_kept: [Bool], column: [u64]) -> Bool {
  is_kept.size == store.tiling.object_count and column.size == store.links.node_count()
}

spec fn holder_term(store: Store, is_kept: [Bool], column: [u64], bit: Int, node: Int) -> Int {
  if store.holders.get(node) is some(object)
      and is_kept.get(object) == false
      and counts(column.get(node) else 0, bit) {
    store.sizes.exact(object)
  } else {
    0
  }
}

spec fn holder_bytes(
  store: Store,
  is_kept: [Bool],
  column: [u64],
  bit: Int,
  from: Int,
  to: Int,
) -> Int {
  range_list(from, to).sum(node => holder_term(store, is_kept, column, bit, node))
}

proof fn adds_holder(store: Store, is_kept: [Bool], column: [u64], from: Int, node: Int) {
  require from <= node
  claim every bit in 0..=any_bit {
    holder_bytes(store, is_kept, column, bit, from, node + 1)
      == holder_bytes(store, is_kept, column, bit, from, node)
        + holder_term(store, is_kept, column, bit, node)
  }
}

spec fn is_marked_leaf(store: Store, column: [u64], bit: Int, tile: Int, leaf: Int) -> Bool {
  any node, word in column {
    counts(word, bit) and tiles.holds(store.shards, tile, node, leaf)
  }
}

spec fn leaf_term(store: Store, is_kept: [Bool], column: [u64], bit: Int, object: Int) -> Int {
  size = store.tiling.size()
  if is_kept.get(object) == false
      and is_marked_leaf(store, column, bit, object / size, object % size) {
    store.sizes.exact(object)
  } else {
    0
  }
}

spec fn leaf_bytes(
  store: Store,
  is_kept: [Bool],
  column: [u64],
  bit: Int,
  from: Int,
  to: Int,
) -> Int {
  range_list(from, to).sum(object => leaf_term(store, is_kept, column, bit, object))
}

// Some of the holders, by node, and the leaves among some of the objects.
spec data Share { from_node: Int, to_node: Int, from_object: Int, to_object: Int }

spec fn Share.is_in(self, store: Store) -> Bool {
  0 <= @from_node <= @to_node <= store.holders.size
    and 0 <= @from_object <= @to_object <= store.tiling.object_count
}

spec fn share_bytes(store: Store, is_kept: [Bool], column: [u64], bit: Int, share: Share) -> Int {
  holder_bytes(store, is_kept, column, bit, share.from_node, share.to_node)
    + leaf_bytes(store, is_kept, column, bit, share.from_object, share.to_object)
}

spec fn is_tally(store: Store, is_kept: [Bool], column: [u64], share: Share, tally: Tally) -> Bool {
  every bit in 0..=any_bit {
    tally.bytes(bit) == share_bytes(store, is_kept, column, bit, share)
  }
}

spec fn are_tallies(
  store: Store,
  is_kept: [Bool],
  node_marks: [List<u64>],
  share: Share,
  tallies: [Tally],
) -> Bool {
  share.is_in(store)
    and is_kept.size == store.tiling.object_count
    and tallies.size == node_marks.size
    and every k, column in node_marks {
      fits(store, is_kept, column) and is_tally(store, is_kept, column, share, tallies[k])
    }
}

// A sum over the first holders is one over the objects before the next.
proof fn sums_members(members: [u32], end: Int, f: fn(Int) -> Int) {
  require bits.is_ascending(members), end >= 0, every member in members { member < end }
  decreases end
  claim members.sum(member => f(member))
    == range_list(0, end).sum(object => if bits.is_member(members, object) { f(object) } else { 0 })

  if end > 0 {
    if members.last() == end - 1 {
      spec rest = members[..members.size - 1]
      sums_members(rest, end - 1, f)
      sum_same(
        range_list(0, end - 1),
        object => if bits.is_member(rest, object) { f(object) } else { 0 },
        object => if bits.is_member(members, object) { f(object) } else { 0 },
      )
    } else {
      sums_members(members, end - 1, f)
    }
  }
}

spec fn as_holder(store: Store, is_kept: [Bool], column: [u64], bit: Int, object: Int) -> Int {
  if store.holders.find_where(holder => holder == object) is some(node) {
    holder_term(store, is_kept, column, bit, node)
  } else {
    0
  }
}

spec fn object_term(store: Store, is_kept: [Bool], column: [u64], bit: Int, object: Int) -> Int {
  as_holder(store, is_kept, column, bit, object) + leaf_term(store, is_kept, column, bit, object)
}

proof fn sums_by_object(store: Store, is_kept: [Bool], column: [u64], bit: Int) {
  spec count = store.tiling.object_count
  claim holder_bytes(store, is_kept, column, bit, 0, store.holders.size)
      + leaf_bytes(store, is_kept, column, bit, 0, count)
    == range_list(0, count).sum(object => object_term(store, is_kept, column, bit, object))

  layout_is_well_formed(store)
  prove every node, holder in store.holders {
    as_holder(store, is_kept, column, bit, holder) == holder_term(store, is_kept, column, bit, node)
  }

  prove holder_bytes(store, is_kept, column, bit, 0, store.holders.size)
    == store.holders.sum(holder => as_holder(store, is_kept, column, bit, holder))
  sums_members(store.holders, count, object => as_holder(store, is_kept, column, bit, object))
  sum_same(
    range_list(0, count),
    object => if bits.is_member(store.holders, object) {
      as_holder(store, is_kept, column, bit, object)
    } else {
      0
    },
    object => as_holder(store, is_kept, column, bit, object),
  )
}

proof fn has_part(from: Int, to: Int, end: Int, f: fn(Int) -> Int) {
  require 0 <= from <= to <= end, every i in 0..end { f(i) >= 0 }
  claim 0 <= range_list(from, to).sum(f) <= range_list(0, end).sum(f)

  range_list_join(0, from, to)
  range_list_join(0, to, end)
}

// No object is counted twice, so no total is above the listing's.
proof fn is_bounded(
  store: Store,
  is_kept: [Bool],
  column: [u64],
  bit: Int,
  from_node: Int,
  to_node: Int,
  from: Int,
  to: Int,
) {
  require 0 <= from_node <= to_node <= store.holders.size,
    0 <= from <= to <= store.tiling.object_count

  spec (of_holders, of_leaves) = (
    holder_bytes(store, is_kept, column, bit, from_node, to_node),
    leaf_bytes(store, is_kept, column, bit, from, to),
  )
  claim of_holders >= 0 and of_leaves >= 0 and of_holders + of_leaves <= Int.max_value()

  spec count = store.tiling.object_count
  has_part(
    from_node,
    to_node,
    store.holders.size,
    node => holder_term(store, is_kept, column, bit, node),
  )
  has_part(from, to, count, object => leaf_term(store, is_kept, column, bit, object))
  sums_by_object(store, is_kept, column, bit)
  prove every object in 0..count {
    object_term(store, is_kept, column, bit, object) <= store.sizes.exact(object)
  }

  sum_le(
    range_list(0, count),
    object => object_term(store, is_kept, column, bit, object),
    object => store.sizes.exact(object),
  )
}

// ## One tile

spec fn tile_start(tiling: tiles.Tiling, tile: Int) -> Int {
  min(tile * tiling.size(), tiling.object_count)
}

proof fn tile_fits(tiling: tiles.Tiling, tile: Int) {
  require 0 <= tile < tiling.count()
  claim 0 <= tile * tiling.size() < tiling.object_count and 0 < tiling.size() <= 1 << 14
  claim tile_start(tiling, tile + 1)
    == min(tile * tiling.size() + tiling.size(), tiling.object_count)
}

spec fn Scratch.is_ready(self, store: Store) -> Bool {
  @marks.size == min(store.tiling.size(), store.tiling.object_count)
    and every word in @marks { word == 0 }
}

spec fn lists(references: [Reference], count: Int, node: Int, leaf: Int) -> Bool {
  any i in 0..count {
    i < references.size and references[i].node == node and references[i].leaf == leaf
  }
}

// Like `Shard.holds`, for the shard's first `count` references into the tile.
spec fn holds_before(shard: Shard, tile: Int, count: Int, node: Int, leaf: Int) -> Bool {
  0 <= tile < shard.starts.size - 1
    and any at in Int(shard.starts[tile])..shard.starts[tile] + count {
      at < shard.leaves.size and shard.leaves[at] == leaf and shard.node_at(at) == node
    }
}

spec fn are_references(
  shards: [Shard],
  tile: Int,
  is_kept: [Bool],
  references: [Reference],
  count: Int,
) -> Bool {
  every node: Int, leaf: Int {
    lists(references, count, node, leaf)
      == (is_kept.get(leaf) == false
        and any shard in shards { shard.rows.size > 0 and shard.holds(tile, node, leaf) })
  }
}

proof fn references_fit(store: Store, tile: Int, is_kept: [Bool], references: [Reference]) {
  require are_references(store.shards, tile, is_kept, references, references.size)
  claim every reference in references {
    reference.leaf < is_kept.size and reference.node < store.links.node_count()
  } by {
    layout_is_well_formed(store)
    prove lists(references, references.size, reference.node, reference.leaf)
  }
}

spec fn freed_in(is_kept: [Bool], end: Int) -> List<Int> {
  range_list(0, end).filter(leaf => is_kept.get(leaf) == false)
}

spec fn is_listed_with(
  references: [Reference],
  count: Int,
  column: [u64],
  bit: Int,
  leaf: Int,
) -> Bool {
  any i in 0..count {
    i < references.size
      and references[i].leaf == leaf
      and counts(column.get(references[i].node) else 0, bit)
  }
}

spec fn is_in_long_row(
  shards: [Shard],
  count: Int,
  tile: Int,
  column: [u64],
  bit: Int,
  leaf: Int,
) -> Bool {
  any i in 0..count {
    i < shards.size
      and shards[i].rows.size == 0
      and shards[i].holds(tile, shards[i].first_node, leaf)
      and counts(column.get(shards[i].first_node) else 0, bit)
  }
}

spec fn are_leaf_marks(
  store: Store,
  tile: Int,
  is_kept: [Bool],
  column: [u64],
  marks: [u64],
) -> Bool {
  is_kept.size <= marks.size and every leaf, kept in is_kept {
    every bit in 0..=any_bit {
      kept or counts(marks[leaf], bit) == is_marked_leaf(store, column, bit, tile, leaf)
    }
  }
}

proof fn has_leaf_marks(
  store: Store,
  tile: Int,
  is_kept: [Bool],
  references: [Reference],
  column: [u64],
  marks: [u64],
) {
  require is_kept.size <= marks.size,
    are_references(store.shards, tile, is_kept, references, references.size)
  require every leaf, word in marks {
    every bit in 0..=any_bit {
      counts(word, bit)
        == (is_listed_with(references, references.size, column, bit, leaf)
          or is_in_long_row(store.shards, store.shards.size, tile, column, bit, leaf))
    }
  }

  claim are_leaf_marks(store, tile, is_kept, column, marks)

  prove every reference in references {
    lists(references, references.size, reference.node, reference.leaf)
  }
}

spec fn marked_term(sizes: Sizes, first: Int, marks: [u64], bit: Int, leaf: Int) -> Int {
  if counts(marks.get(leaf) else 0, bit) { sizes.exact(first + leaf) } else { 0 }
}

spec fn marked_bytes(sizes: Sizes, first: Int, marks: [u64], bit: Int, leaves: [Int]) -> Int {
  leaves.sum(leaf => marked_term(sizes, first, marks, bit, leaf))
}

proof fn adds_leaf(sizes: Sizes, first: Int, marks: [u64], leaves: [Int], leaf: Int) {
  claim every bit in 0..=any_bit {
    marked_bytes(sizes, first, marks, bit, leaves + [leaf])
      == marked_bytes(sizes, first, marks, bit, leaves)
        + marked_term(sizes, first, marks, bit, leaf)
  }
}

proof fn is_less(sizes: Sizes, first: Int, marks: [u64], leaves: [Int], count: Int) {
  require 0 <= count <= leaves.size
  claim marked_bytes(sizes, first, marks, any_bit, leaves[..count])
    <= marked_bytes(sizes, first, marks, any_bit, leaves)
}

proof fn sums_tile(
  store: Store,
  is_kept: [Bool],
  column: [u64],
  bit: Int,
  tile: Int,
  in_tile: [Bool],
  marks: [u64],
  count: Int,
) {
  spec first = tile * store.tiling.size()

  require 0 <= bit <= any_bit, tile >= 0, 0 <= count <= in_tile.size <= store.tiling.size()
  require 0 <= first,
    first + in_tile.size <= is_kept.size,
    in_tile == is_kept[first..first + in_tile.size]
  require are_leaf_marks(store, tile, in_tile, column, marks)
  decreases count

  claim marked_bytes(store.sizes, first, marks, bit, freed_in(in_tile, count))
    == leaf_bytes(store, is_kept, column, bit, first, first + count)

  if count > 0 {
    spec leaf = count - 1
    sums_tile(store, is_kept, column, bit, tile, in_tile, marks, leaf)
    prove (first + leaf) / store.tiling.size() == tile
      and (first + leaf) % store.tiling.size() == leaf
  }
}

proof fn adds_tile(
  store: Store,
  is_kept: [Bool],
  column: [u64],
  share: Share,
  tile: Int,
  marks: [u64],
  freed: [Int],
) {
  spec (first, end) = (tile_start(store.tiling, tile), tile_start(store.tiling, tile + 1))

  require 0 <= tile < store.tiling.count(),
    fits(store, is_kept, column),
    share.is_in(store),
    share.to_object == first
  require 0 <= first <= end, are_leaf_marks(store, tile, is_kept[first..end], column, marks)
  require freed == freed_in(is_kept[first..end], end - first)

  spec next = Share { ..share, to_object: end }
  claim every bit in 0..=any_bit {
    share_bytes(store, is_kept, column, bit, next)
      == share_bytes(store, is_kept, column, bit, share)
        + marked_bytes(store.sizes, first, marks, bit, freed)
  } by {
    sums_tile(store, is_kept, column, bit, tile, is_kept[first..end], marks, end - first)
    range_list_join(share.from_object, first, end)
  }

  claim share_bytes(store, is_kept, column, any_bit, next) <= Int.max_value() by {
    is_bounded(
      store, is_kept, column, any_bit, share.from_node, share.to_node, share.from_object, end,
    )
  }
}

// ## The cores' shares

// The shares from number `from` up to `to`, out of `count`.
spec fn share_of(store: Store, from: Int, to: Int, count: Int) -> Share {
  require count > 0

  Share {
    from_node: store.holders.size * from / count,
    to_node: store.holders.size * to / count,
    from_object: tile_start(store.tiling, store.tiling.count() * from / count),
    to_object: tile_start(store.tiling, store.tiling.count() * to / count),
  }
}

proof fn cuts_evenly(size: Int, n: Int, count: Int) {
  require size >= 0, 0 <= n < count
  claim 0 <= size * n / count <= size * (n + 1) / count <= size
}

proof fn adds_share(store: Store, is_kept: [Bool], column: [u64], bit: Int, n: Int, count: Int) {
  require 0 <= n < count

  spec (before, more, after) = (
    share_of(store, 0, n, count),
    share_of(store, n, n + 1, count),
    share_of(store, 0, n + 1, count),
  )
  claim share_bytes(store, is_kept, column, bit, after)
    == share_bytes(store, is_kept, column, bit, before)
      + share_bytes(store, is_kept, column, bit, more)
  claim share_bytes(store, is_kept, column, bit, before) >= 0
    and share_bytes(store, is_kept, column, bit, more) >= 0
  claim share_bytes(store, is_kept, column, bit, after) <= Int.max_value()

  range_list_join(0, more.from_node, more.to_node)
  range_list_join(0, more.from_object, more.to_object)
  is_bounded(store, is_kept, column, bit, 0, more.from_node, 0, more.from_object)
  is_bounded(
    store, is_kept, column, bit, more.from_node, more.to_node, more.from_object, more.to_object,
  )
  is_bounded(store, is_kept, column, bit, 0, more.to_node, 0, more.to_object)
}

proof fn counts_object(
  store: Store,
  is_kept: [Bool],
  column: [u64],
  bit: Int,
  release: Size,
  object: Size,
) {
  require fits(store, is_kept, column), 0 <= bit < 64, object < is_kept.size
  require every node, word in column { has_bit(word, bit) == store.keeps(release, node) }
  claim object_term(store, is_kept, column, bit, object)
    == unkept_of(store, is_kept, release, object)

  spec (tile, leaf) = (object / store.tiling.size(), object % store.tiling.size())
  keeps_leaf(store, release, tile, leaf)
}

proof fn covers_all(
  store: Store,
  is_kept: [Bool],
  column: [u64],
  bit: Int,
  release: Size,
  count: Int,
) {
  require fits(store, is_kept, column), 0 <= bit < 64, count > 0
  require every node, word in column { has_bit(word, bit) == store.keeps(release, node) }
  claim share_bytes(store, is_kept, column, bit, share_of(store, 0, count, count))
    == unkept_bytes(store, is_kept, release)

  sums_by_object(store, is_kept, column, bit)
  prove every object in 0..is_kept.size {
    object_term(store, is_kept, column, bit, object) == unkept_of(store, is_kept, release, object)
  } by {
    counts_object(store, is_kept, column, bit, release, object)
  }
}
