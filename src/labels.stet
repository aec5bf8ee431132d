// Labels each object with the set of releases that reach it, and merges the objects whose labels
// are equal. Millions of objects usually come down to some thousands of groups.
//
// The nodes are labeled first. A leaf's label is then the union of those of the nodes that refer to
// it, which is worked out a tile at a time.
import parallel
import ./descent { Descent }
import ./groups { Group, Page }
import ./label_table { Quad, Tables, hash_of, no_quad }
import ./node_labels { NodeLabels, pinned, unreached }
import ./ranks
import ./store { Store }
import ./tiles

// What a protected release reaches is in neither field.
pub data Sharing { garbage: Int, pages: List<Page> }

// What's known of each object in a tile, as bits.
const has_label: u8 = 1
const is_settled: u8 = 2  // It's pinned or a holder, and so belongs in no leaf's group.

data Reference { label: u32, leaf: u16 }

// Labels the leaves of some tiles. Between tiles, all of `states` and `labels` is zero.
type Labeler {
  width: Size,
  tables: Tables,
  garbage: Int = 0,
  states: List<u8>,
  labels: List<Quad>,
  references: List<Reference> = [],
  leaves: List<u16>,
  hashes: List<u32>,
}

fn Labeler.new(width: Size, tile_size: Size) -> Labeler {
  Labeler {
    width,
    tables: Tables(width),
    states: List.filled(tile_size, 0),
    labels: List.filled(tile_size * width, no_quad),
    leaves: List.filled(tile_size, 0),
    hashes: List.filled(tile_size, 0),
  }
}

// A long row is usually a release's own, so that most of its label's words are zero.
inline fn Labeler.add_row(edit self, nodes: NodeLabels, label: u32, leaves: [u16]) {
  edit states = @states[..]
  if label == pinned {
    for leaf in leaves { states[leaf] |= is_settled }
  } else if label != unreached {
    width = @width
    for q, quad in nodes.table.label(label) {
      for k, word in quad {
        if word == 0 { continue }
        edit labels = @labels[q..]
        for leaf in leaves {
          labels[Int(leaf) * width][k] |= word
          states[leaf] |= has_label
        }
      }
    }
  }
}

// Gives each leaf its label. The loops over references have no branches, which couldn't be guessed.
simd fn Labeler.inherit(edit self, store: Store, nodes: NodeLabels, tile: Size) {
  var count: Size = 0
  tiles.each_shard(store.shards, tile, shard => {
    (leaves, numbers) = (shard.leaves_in(tile), nodes.numbers[shard.first_node..])
    if shard.has_one_row() {
      @add_row(nodes, numbers[0], leaves)
    } else {
      @references.grow_to(count + leaves.size, Reference { label: 0, leaf: 0 })
      edit references = @references[..]
      edit states = @states[..]
      for i, row in shard.rows_in(tile) {
        (label, leaf) = (numbers[row], leaves[i])
        states[leaf] |= u8(Int(label == pinned)) * is_settled
        references[count] = Reference { label, leaf }
        count += Int(label < unreached)
      }
    }
  })

  var kept: Size = 0
  edit references = @references[..count]
  edit states = @states[..]
  for i in 0..count {
    reference = references[i]
    references[kept] = reference
    kept += Int((states[reference.leaf] & is_settled) == 0)
  }

  width = @width
  edit labels = @labels[..]
  for reference in references[..kept] {
    label_table.add_all(
      edit labels.chunk(reference.leaf, width),
      nodes.table.label(reference.label),
    )
    states[reference.leaf] = has_label
  }
}

// Adds each leaf to its group or to the garbage.
simd fn Labeler.collect(edit self, store: Store, first: Size, end: Size) {
  var count: Size = 0, garbage = 0
  edit leaves = @leaves[..]
  for leaf, state in @states[..end - first] {
    leaves[count] = u16(leaf)
    count += Int(state & has_label)
    garbage += Int(state == 0) * store.sizes.of(first + leaf)
  }

  width = @width
  for i, leaf in leaves[..count] { @hashes[i] = hash_of(@labels.chunk(leaf, width)) }
  for i, leaf in leaves[..count] {
    if i + 16 < count {
      @tables.of(@hashes[i + 16]).prefetch_slot(@hashes[i + 16])
      @tables.of(@hashes[i + 8]).prefetch_label(@hashes[i + 8])
    }

    edit label = @labels.chunk(leaf, width)
    if @states[leaf] == has_label {
      object = first + leaf
      @tables.of(@hashes[i]).add(label, @hashes[i], Group {
        bytes: store.sizes.of(object),
        rank: ranks.of_leaf(object),
      })
    }

    for edit quad in label { quad = no_quad }
  }

  @garbage += garbage
  @states.fill(0)
}

fn label_leaves(store: Store, nodes: NodeLabels, from_tile: Size, to_tile: Size) -> (Int, Tables) {
  tile_size = store.tiling.size()
  var labeler = Labeler(nodes.table.width, min(tile_size, store.tiling.object_count))
  for tile in from_tile..to_tile {
    (first, end) = (tile * tile_size, min((tile + 1) * tile_size, store.tiling.object_count))
    for holder in store.holders[store.holders.partition_point(object => object < first)..] {
      if holder >= end { break }
      labeler.states[holder - first] = is_settled
    }

    labeler.inherit(store, nodes, tile)
    labeler.collect(store, first, end)
  }

  (labeler.garbage, take labeler.tables)
}

// The work is cut into a part for each core, which doesn't affect the groups or their ranks.
pub fn find_sharing(store: Store, order: Descent, cores: Size) -> Sharing {
  require cores > 0
  proved require order.fits(store.links)

  var (node_ranks, nodes) = parallel.both_complete(
    () => ranks.of_nodes(store, order),
    () => NodeLabels(store, order, cores),
  )
  var garbage = 0
  for node, number in nodes.numbers {
    bytes = if store.holders.get(node) is some(object) { store.sizes.of(object) } else { 0 }
    if number == unreached { garbage += bytes }
    if number < unreached {
      nodes.table.groups[number].absorb(Group { bytes, rank: node_ranks[node] })
    }
  }

  tile_count = store.tiling.count()
  part_count = min(cores, tile_count)
  parts = parallel.filled_by(part_count, k => {
    label_leaves(store, nodes, tile_count * k / part_count, tile_count * (k + 1) / part_count)
  })

  var tables: List<Tables> = [Tables(nodes.table.width)]
  tables[0].absorb(nodes.table)
  for (bytes, table) in take parts {
    garbage += bytes
    tables.push(table)
  }

  Sharing { garbage, pages: label_table.merge(tables, store.releases.size) }
}
