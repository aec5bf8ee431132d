// A listing as the plain reader has read it, and how to lay that out as a `Store`. The layout is
// proved to lose no reference, and to make none up.
import graph { Graph }
import parallel
import ./bits { Subset }
import ./claim_terms/listed { Listed }
import ./store { Amount, Part, Release, Sizes, Store }
import ./tiles { Tiling }

// The first nodes of `links` are the objects, in the order of `sizes`. After them comes a node for
// each release, which links to that release's roots and has no link to it.
pub data Listing { sizes: List<Amount>, releases: List<Release>, links: Graph }
  where links.node_count == sizes.size + releases.size

pub fn Listing.node_of(self, release: Size) -> Size { @sizes.size + release }

// Whether these are the references of these nodes.
spec fn Listing.has_rows(self, nodes: [u32], rows: [List<u32>]) -> Bool {
  rows.size == nodes.size and every i, node in nodes { rows[i] == @row(node) }
}

// The objects that the line of an object or a release names.
pub spec fn Listing.row(self, node: Int) -> List<u32> {
  if not (0 <= node < @links.node_count) { return [] }
  (from, to) = (@links.first_edge(node), @links.first_edge(node + 1))
  if from <= to { @links.targets[from..to] } else { [] }
}

pub spec fn Listing.listed(self) -> Listed {
  Listed { sizes: @sizes, references: range_list(0, @links.node_count).map(node => @row(node)) }
}

fn Listing.part(self, nodes: [u32], holders: Subset, tiling: Tiling) -> Part {
  claim result.is_for(holders, tiling) and @has_rows(nodes, result.rows)

  var references = store.References {}
  for i, node in nodes {
    invariant references.bounds.size == i + 1 and references.bounds[i] == references.targets.size
    invariant every k in 0..i {
      references.targets[references.bounds[k]..references.bounds[k + 1]] == @row(nodes[k])
    }

    references.targets.extend(@links.successors(node))
    references.bounds.push(references.targets.size)
  }

  Part(holders, tiling, references)
}

proof fn joins_rows(listing: Listing, nodes: [u32], cuts: [Size], parts: [Part], count: Int) {
  require cuts.size == parts.size + 1, cuts[0] == 0, tiles.are_bounds(cuts, nodes.size)
  require every job, part in parts { listing.has_rows(nodes[cuts[job]..cuts[job + 1]], part.rows) }
  require 0 <= count <= parts.size
  decreases count
  claim listing.has_rows(nodes[..cuts[count]], store.rows_of(parts[..count]))

  if count > 0 { joins_rows(listing, nodes, cuts, parts, count - 1) }
}

// Cuts these nodes into parts that have about `job_size` references each.
fn Listing.parts(
  self,
  nodes: [u32],
  holders: Subset,
  tiling: Tiling,
  job_size: Size,
) -> List<Part> {
  claim every part in result { part.is_for(holders, tiling) }
  claim @has_rows(nodes, store.rows_of(result))

  var cuts: List<Size> = [0], count = 0
  for i, node in nodes {
    invariant tiles.are_bounds(cuts, i) and cuts[0] == 0
    invariant i < nodes.size or cuts[cuts.size - 1] == i

    count += @links.successors(node).size
    if count >= job_size or i + 1 == nodes.size {
      cuts.push(i + 1)
      count = 0
    }
  }

  parts = parallel.filled_by(
    cuts.size - 1,
    job => @part(nodes[cuts[job]..cuts[job + 1]], holders, tiling),
  )
  proof joins_rows(self, nodes, cuts, parts, parts.size)
  parts
}

fn Listing.holders(self) -> List<u32> {
  claim every object in 0..@sizes.size { bits.is_member(result, object) or @row(object).size == 0 }

  var holders = List<u32>()
  for object in 0..@sizes.size {
    if not @links.successors(object).is_empty() { holders.push(u32(object)) }
  }

  holders
}

pub fn Listing.to_store(self, tile_bits: tiles.Bits = tiles.best_bits) -> Store {
  claim result.listed == @listed() and result.releases == @releases

  var nodes = @holders()
  holders = Subset(@sizes.size, nodes)
  for release in 0..@releases.size {
    invariant nodes.size == holders.members.size + release
    invariant every node, item in nodes { item == store.item_at(@listed(), holders.members, node) }

    nodes.push(u32(@node_of(release)))
  }

  tiling = Tiling { object_count: @sizes.size, bits: tile_bits }
  var sizes = Sizes {}
  for i, size in @sizes {
    invariant sizes.high.size <= sizes.low.size and sizes.list() == @sizes[..i]

    sizes.push(size)
  }

  spec members = holders.members
  parts = @parts(nodes, holders, tiling, 8 * tiling.size())
  spec rows = store.rows_of(parts)
  made = Store(sizes, @releases, holders, tiling, parts)
  prove every item in @sizes.size..@links.node_count {
    made.listed.references[item] == rows[item - @sizes.size + members.size] == @row(item)
  }

  prove every item in 0..@sizes.size { made.listed.references[item] == @row(item) }
  made
}
