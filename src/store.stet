// The object graph, and the releases that are its roots, laid out for speed.
//
// An object that refers to others is a holder, and the rest are leaves. The holders and then the
// releases are the nodes of a much smaller graph, and the references to leaves are kept apart.
part proofs/reaching, proofs/store

import parallel
import ./bits { Subset, is_member }
import ./claim_terms/listed { Listed }
import ./tiles { Shard, Tiling, are_bounds, has_between, row_has }

pub const max_objects = 1 << 30

pub type Amount = Int where it >= 0

// Scripts pick a plan's names out of its lines, so a name has to be one word.
pub type Name = Text where it.size > 0 and it.bytes.all(byte => byte > ' ')

// A protected release has no cost, since it can't be dropped at any price.
pub data Release { name: Name, cost: Amount? }

pub fn Release.is_protected(self) -> Bool { @cost is none }

pub spec fn have_own_names(releases: [Release]) -> Bool {
  every j in 0..releases.size {
    every i in 0..j { releases[i].name != releases[j].name }
  }
}

pub fn check_names(releases: [Release]) -> Bool {
  claim if result { have_own_names(releases) }

  var names = Set<Text>()
  for i, release in releases {
    invariant have_own_names(releases[..i]) and every done in releases[..i] { names.has(done.name) }

    if not names.add(release.name) { return false }
  }

  true
}

// The objects' sizes, in halves. `high` ends after the last size that needs it, so it's usually
// empty.
pub data Sizes { low: List<u32> = [], high: List<u32> = [] }

pub spec fn Sizes.exact(self, object: Int) -> Int {
  Int(@low.get(object) else 0) + Int(@high.get(object) else 0) * (1 << 32)
}

pub spec fn Sizes.list(self) -> List<Int> {
  claim result.size == @low.size and every object, size in result { size == @exact(object) >= 0 }

  range_list(0, @low.size).map(object => @exact(object))
}

pub inline fn Sizes.of(self, object: Size) -> Int {
  Int(@low[object]) + if object < @high.size { Int(@high[object]) * (1 << 32) } else { 0 }
}

pub inline fn Sizes.push(edit self, size: Amount) {
  claim if old @high.size <= old @low.size {
    @high.size <= @low.size and @list() == (old self).list() + [size]
  }

  if size >= 1 << 32 {
    @high.grow_to(@low.size, 0)
    @high.push(u32(size >> 32))
  }

  @low.push(u32.wrap(size))
}

// Small sizes can't add up to too much, so this seldom has to look at them.
fn Sizes.has_total_that_fits(self) -> Bool {
  require @low.size <= max_objects
  claim if result { @list().sum() <= Int.max_value() }

  if @high.is_empty() { return true }

  var total = 0
  for object in 0..@low.size {
    invariant total == @list()[..object].sum()

    total = total.checked_add(@of(object)) else return false
  }

  true
}

// For each of some nodes, the nodes that it refers to.
pub data Links { bounds: List<u32> = [0], targets: List<u32> = [] }

pub inline fn Links.node_count(self) -> Int { @bounds.size - 1 }

pub spec fn Links.has(self, node: Int, next: Int) -> Bool { row_has(@bounds, @targets, node, next) }

pub spec fn Links.is_valid(self) -> Bool {
  are_bounds(@bounds, @targets.size)
    and @bounds[0] == 0
    and @bounds[@bounds.size - 1] == @targets.size
}

pub inline fn Links.successors(self, node: Size) -> [u32] {
  @targets[@bounds[node]..@bounds[node + 1]]
}

// The objects that some consecutive nodes refer to. The nth's are
// `targets[bounds[n]..bounds[n + 1]]`.
pub data References { bounds: List<Size> = [0], targets: List<u32> = [] }

pub spec fn References.is_valid(self, object_count: Int) -> Bool {
  are_bounds(@bounds, @targets.size)
    and @bounds[0] == 0
    and every target in @targets { target < object_count }
}

// For each node, the objects that it refers to.
pub spec fn References.rows(self) -> List<List<u32>> {
  require are_bounds(@bounds, @targets.size)
  claim result.size == @bounds.size - 1
  claim every node: Int, object: Int {
    refers(result, node, object) == row_has(@bounds, @targets, node, object)
  }

  range_list(0, @bounds.size - 1).map(node => @targets[@bounds[node]..@bounds[node + 1]])
}

pub spec fn refers(rows: [List<u32>], node: Int, object: Int) -> Bool {
  0 <= node < rows.size and is_member(rows[node], object)
}

// What a reader hands over isn't proved, so this checks all that the layout relies on.
simd fn References.check(self, object_count: Size) -> Bool {
  claim if result { @is_valid(object_count) }

  var greatest: u32 = 0
  for target in @targets { greatest = max(greatest, target) }
  (@targets.is_empty() or greatest < object_count)
    and @bounds.first() == 0
    and @bounds.last() == @targets.size
    and @bounds.is_sorted()
}

// Whether the links are just the rows' references to holders, and the shards have just the rest.
pub spec fn lays_out(
  rows: [List<u32>],
  holders: [u32],
  tiling: Tiling,
  links: Links,
  shards: [Shard],
) -> Bool {
  links.is_valid()
    and links.node_count() == rows.size
    and (every shard in shards { shard.fits(tiling, rows.size) })
    and (every node: Int, object: Int {
      if refers(rows, node, object) { 0 <= object < tiling.object_count }
    })
    and (every node: Int, next: Int {
      links.has(node, next) == (0 <= next < holders.size and refers(rows, node, holders[next]))
    })
    and every tile: Int, node: Int, leaf: Int {
      tiles.holds(shards, tile, node, leaf)
        == (0 <= leaf < tiling.size()
          and refers(rows, node, tiling.object_at(tile, leaf))
          and not is_member(holders, tiling.object_at(tile, leaf)))
    }
}

pub const no_leaf = u32.max_value()

// Some consecutive nodes of a store, which can be laid out on a core of their own.
pub type Part {
  links: Links,
  least_leaves: List<u32>,
  shards: List<Shard>,

  // What it was made from.
  pub readonly rows: ProofOnly<List<List<u32>>>,
  holders: ProofOnly<List<u32>>,
  tiling: ProofOnly<Tiling>,
}
  claim is_part(@rows, @holders, @tiling, @links, @shards) and @least_leaves.size == @rows.size

pub spec fn Part.is_for(self, holders: Subset, tiling: Tiling) -> Bool {
  @holders == holders.members and @tiling == tiling
}

// Moves the leaves in `targets[from..to]` down to `first`, and adds the holders to `nodes`. Returns
// where those leaves end, and the least of them.
inline fn split_row(
  holders: Subset,
  edit targets: [u32],
  from: Size,
  to: Size,
  first: Size,
  edit nodes: List<u32>,
) -> (Size, u32) {
  proved require first <= from <= to <= targets.size and (holders.members.size > 0 or first == from)
  claim first <= result.0 <= to and (holders.members.size > 0 or result.0 == to)
  claim is_split(holders.members, old targets, from, to, targets, first, result.0)
  claim are_linked(holders.members, old targets, from, to, old nodes, nodes)

  var least = no_leaf, end = first
  if holders.members.is_empty() {
    for target in targets[from..to] { least = min(least, target) }
    return (to, least)
  }

  for at in from..to {
    invariant first <= end <= at

    target = targets[at]
    if holders.position_of(target) is some(node) {
      nodes.push(node)
    } else {
      least = min(least, target)
      targets[end] = target
      end += 1
    }
  }

  (end, least)
}

pub simd fn Part.new(holders: Subset, tiling: Tiling, take references: References) -> Part {
  require references.check(tiling.object_count)
  claim result.is_for(holders, tiling) and result.rows == references.rows()

  spec given = references
  rows: ProofOnly<List<List<u32>>> = proof_only(references.rows())
  var links = Links {}, least_leaves = List<u32>(), from: Size = 0
  links.bounds.reserve(references.bounds.size)
  least_leaves.reserve(references.bounds.size)

  // The references to leaves move to the front.
  edit targets = references.targets[..]
  edit bounds = references.bounds[..]
  for row in 0..bounds.size - 1 {
    invariant from == given.bounds[row] and least_leaves.size == row

    // Each row so far has been split into its leaves and its links.
    invariant has_leaves(holders.members, given, bounds, targets, row)
      and has_links(holders.members, given, links, row)

    to = bounds[row + 1]
    (end, least) = split_row(holders, edit targets, from, to, bounds[row], edit links.targets)
    links.bounds.push(u32(links.targets.size))
    least_leaves.push(least)
    (from, bounds[row + 1]) = (to, end)
  }

  links.targets.shrink_to_fit()
  shards = tiles.sort(tiling, bounds, targets)
  proof makes_part(holders.members, tiling, given, bounds, targets, links, shards)
  Part {
    links,
    least_leaves,
    shards,
    rows,
    holders: proof_only(holders.members),
    tiling: proof_only(tiling),
  }
}

pub type Store {
  pub readonly sizes: Sizes,
  pub readonly releases: List<Release>,
  pub readonly holders: List<u32>,  // The object that each of the first nodes stands for.
  pub readonly links: Links,        // Nothing links to a release's node.
  // For each node, the first leaf in the listing that it refers to.
  pub readonly least_leaves: List<u32>,
  pub readonly tiling: Tiling,
  pub readonly shards: List<Shard>,
  // The graph as it was read, which all the rules are about.
  pub readonly listed: ProofOnly<Listed>,
}
  where links.bounds.size == holders.size + releases.size + 1,
    sizes.low.size == tiling.object_count <= max_objects,
    releases.size <= max_objects
  claim @listed.sizes == @sizes.list() and @listed.sizes.sum() <= Int.max_value()
  claim @listed.release_count() == @releases.size and have_own_names(@releases)
  claim is_layout_of(@listed, @holders, @tiling, @links, @shards)

// The listing's number for the object or release that a node stands for.
pub spec fn item_at(listed: Listed, holders: [u32], node: Int) -> Int {
  if 0 <= node < holders.size { holders[node] } else { listed.sizes.size + node - holders.size }
}

// Every reference of the listing is a link if it leads to a holder, and else is in a shard. There
// are no other links and nothing else is in a shard, and no object that refers to any is a leaf.
pub spec fn is_layout_of(
  listed: Listed,
  holders: [u32],
  tiling: Tiling,
  links: Links,
  shards: [Shard],
) -> Bool {
  opaque
  links.is_valid()
    and bits.is_ascending(holders)
    and (every holder in holders { holder < tiling.object_count })
    and (every shard in shards { shard.fits(tiling, links.node_count()) })
    and (every from: Int, to: Int {
      if listed.refers(from, to) {
        0 <= to < tiling.object_count and (from >= tiling.object_count or is_member(holders, from))
      }
    })
    and (every node: Int, next: Int {
      links.has(node, next)
        == (0 <= node < links.node_count()
          and 0 <= next < holders.size
          and listed.refers(item_at(listed, holders, node), holders[next]))
    })
    and every tile: Int, node: Int, leaf: Int {
      tiles.holds(shards, tile, node, leaf)
        == (0 <= node < links.node_count()
          and 0 <= leaf < tiling.size()
          and listed.refers(item_at(listed, holders, node), tiling.object_at(tile, leaf))
          and not is_member(holders, tiling.object_at(tile, leaf)))
    }
}

pub spec fn rows_of(parts: [Part]) -> List<List<u32>> { parts.flat_map(part => part.rows) }

// Whether this is the graph in which the holders and then the releases have these rows, and the
// other objects refer to nothing.
pub spec fn is_graph_of(listed: Listed, holders: [u32], rows: [List<u32>]) -> Bool {
  listed.release_count() == rows.size - holders.size >= 0
    and (every node, row in rows { listed.references.get(item_at(listed, holders, node)) == row })
    and every object in 0..listed.sizes.size {
      is_member(holders, object) or listed.references[object].size == 0
    }
}

// Returns the parts' links as one list, and where each part's begin.
fn join_targets(parts: [Part]) -> (List<u32>, List<Int>) {
  claim are_joined(parts, result.0, result.1)

  var firsts: List<Int> = [0]
  for i, part in parts {
    invariant firsts.size == i + 1 and firsts[0] == 0 and are_bounds(firsts, firsts[i])

    firsts.push(firsts[i] + part.links.targets.size)
  }

  var targets = List.filled(firsts[parts.size], u32(0))
  parallel.parts(edit targets, firsts, (i, edit into) => {
    invariant every k in 0..i { targets[firsts[k]..firsts[k + 1]] == parts[k].links.targets }

    into.copy_from(parts[i].links.targets)
  })

  (targets, firsts)
}

inline fn add_bounds(edit bounds: List<u32>, more: [u32], first_link: Int) {
  claim bounds.size == old bounds.size + more.size and bounds[..old bounds.size] == old bounds
  claim every i, bound in more { bounds[old bounds.size + i] == first_link + bound }

  for bound in more { bounds.push(u32(first_link + bound)) }
}

inline fn renumbered(take shards: List<Shard>, first_node: Size) -> List<Shard> {
  claim are_renumbered(shards, result, first_node)

  var moved = shards
  for edit shard in moved { shard.first_node += first_node }
  moved
}

// The parts have to cover the holders and then the releases, in order.
pub fn Store.new(
  take sizes: Sizes,
  take releases: List<Release>,
  take holders: Subset,
  tiling: Tiling,
  take parts: List<Part>,
) -> Store {
  require holders.limit == tiling.object_count == sizes.low.size, sizes.low.size <= max_objects
  require sizes.has_total_that_fits(), check_names(releases)
  proved require every part in parts { part.is_for(holders, tiling) }
  claim result.releases == releases and result.listed.sizes == sizes.list()
  claim is_graph_of(result.listed, holders.members, rows_of(parts))

  spec given = parts
  (targets, first_links) = join_targets(parts)
  node_count = holders.members.size + releases.size
  var bounds: List<u32> = [0], least_leaves = List<u32>(), shards = List<Shard>()
  bounds.reserve_exact(node_count)
  least_leaves.reserve_exact(node_count)
  rows: ProofOnly<List<List<u32>>> = proof_only(rows_of(parts))
  for i, part in take parts {
    spec so_far = Links { bounds, targets: targets[..first_links[i]] }

    invariant least_leaves.size == rows_of(given[..i]).size == bounds.size - 1
    invariant is_part(rows_of(given[..i]), holders.members, tiling, so_far, shards)

    spec (before, whole) = (so_far, part)
    add_bounds(edit bounds, part.links.bounds[1..], first_links[i])
    first_node = least_leaves.size
    least_leaves.extend(part.least_leaves)
    moved = renumbered(take part.shards, first_node)
    proof adds_part(
      rows_of(given[..i]),
      before,
      shards,
      whole,
      Links { bounds, targets: targets[..first_links[i + 1]] },
      moved,
    )
    shards.append(moved)
  }

  if least_leaves.size != node_count { panic("the parts have a row for each holder and release") }
  links = Links { bounds, targets }
  listed: ProofOnly<Listed> = proof_only(graph_of(sizes.list(), holders.members, rows))
  proof makes_store(listed, rows, holders.members, tiling, links, shards)
  Store {
    sizes,
    releases,
    holders: holders.into_members(),
    links,
    least_leaves,
    tiling,
    shards,
    listed,
  }
}

// This is 0 for a release that's protected or isn't in the store, so that a proposed plan can be
// priced before it's verified. No plan that passes has such a release.
pub fn Store.cost(self, release: Size) -> Int { @releases.get(release)?.cost else 0 }

// A cost would end a release's protection, so a protected one can't be given any.
pub fn Store.set_cost(edit self, release: Size, cost: Amount) {
  require not @releases[release].is_protected()

  @releases[release].cost = cost
}

pub spec fn Store.item_of(self, node: Int) -> Int { item_at(@listed, @holders, node) }

pub spec fn Store.keeps(self, release: Int, node: Int) -> Bool {
  @listed.keeps(release, @item_of(node))
}

pub inline fn Store.node_of(self, release: Size) -> Size { @holders.size + release }
