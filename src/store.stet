// The object graph, and the releases that are its roots, laid out for speed.
//
// An object that refers to others is a holder, and the rest are leaves. The holders and then the
// releases are the nodes of a much smaller graph, and the references to leaves are kept apart.
import parallel
import ./bits { Subset }
import ./tiles { Shard, Tiling }

pub type Amount = Int where it >= 0

// A protected release has no cost, since it can't be dropped at any price.
pub data Release { name: Text, cost: Amount? }

pub fn Release.is_protected(self) -> Bool { @cost is none }

// The objects' sizes, in halves. `high` ends after the last size that needs it, so it's usually
// empty.
pub data Sizes { low: List<u32> = [], high: List<u32> = [] }

pub spec fn Sizes.exact(self, object: Int) -> Int {
  Int(@low.get(object) else 0) + Int(@high.get(object) else 0) * (1 << 32)
}

pub inline fn Sizes.of(self, object: Size) -> Int {
  Int(@low[object]) + if object < @high.size { Int(@high[object]) * (1 << 32) } else { 0 }
}

pub inline fn Sizes.push(edit self, size: Amount) {
  if size >= 1 << 32 {
    @high.grow_to(@low.size, 0)
    @high.push(u32(size >> 32))
  }

  @low.push(u32.wrap(size))
}

// For each of some nodes, the nodes that it refers to.
pub data Links { bounds: List<u32> = [0], targets: List<u32> = [] }

pub inline fn Links.node_count(self) -> Int { @bounds.size - 1 }

pub inline fn Links.successors(self, node: Size) -> [u32] {
  @targets[@bounds[node]..@bounds[node + 1]]
}

// The objects that some consecutive nodes refer to. The nth's are
// `targets[bounds[n]..bounds[n + 1]]`.
pub data References { bounds: List<Size> = [0], targets: List<u32> = [] }

pub const no_leaf = u32.max_value()

// Some consecutive nodes of a store, which can be laid out on a core of their own.
pub type Part { links: Links, least_leaves: List<u32>, shards: List<Shard> }

pub simd fn Part.new(holders: Subset, tiling: Tiling, take references: References) -> Part {
  var links = Links {}, least_leaves = List<u32>(), from: Size = 0, leaf_count: Size = 0
  links.bounds.reserve(references.bounds.size)
  least_leaves.reserve(references.bounds.size)

  // The references to leaves move to the front.
  edit targets = references.targets[..]
  for edit bound in references.bounds[1..] {
    var least = no_leaf
    if holders.members.is_empty() {
      for target in targets[from..bound] { least = min(least, target) }
      leaf_count = bound
    } else {
      for at in from..bound {
        target = targets[at]
        if holders.position_of(target) is some(node) {
          links.targets.push(node)
        } else {
          least = min(least, target)
          targets[leaf_count] = target
          leaf_count += 1
        }
      }
    }

    links.bounds.push(u32(links.targets.size))
    least_leaves.push(least)
    (from, bound) = (bound, leaf_count)
  }

  links.targets.shrink_to_fit()
  Part { links, least_leaves, shards: tiles.sort(tiling, references.bounds, references.targets) }
}

pub data Store {
  sizes: Sizes,
  releases: List<Release>,
  holders: List<u32>,       // The object that each of the first nodes stands for.
  links: Links,             // Nothing links to a release's node.
  least_leaves: List<u32>,  // For each node, the first leaf in the listing that it refers to.
  tiling: Tiling,
  shards: List<Shard>,
} where links.bounds.size == holders.size + releases.size + 1, sizes.low.size == tiling.object_count

// The parts have to cover the holders and then the releases, in order.
pub fn Store.new(
  take sizes: Sizes,
  take releases: List<Release>,
  take holders: Subset,
  tiling: Tiling,
  take parts: List<Part>,
) -> Store {
  var first_links: List<Int> = [0]
  for i, part in parts { first_links.push(first_links[i] + part.links.targets.size) }
  var links = Links { targets: List.filled(first_links[parts.size], 0) }
  parallel.parts(
    edit links.targets,
    first_links,
    (i, edit into) => into.copy_from(parts[i].links.targets),
  )

  node_count = holders.members.size + releases.size
  var least_leaves = List<u32>(), shards = List<Shard>()
  links.bounds.reserve_exact(node_count)
  least_leaves.reserve_exact(node_count)
  for i, edit part in parts {
    for edit shard in part.shards { shard.first_node += least_leaves.size }
    shards.append(part.shards.take())
    for bound in part.links.bounds[1..] { links.bounds.push(u32(first_links[i] + bound)) }
    least_leaves.extend(part.least_leaves)
  }

  Store { sizes, releases, holders: holders.into_members(), links, least_leaves, tiling, shards }
}

pub inline fn Store.node_of(self, release: Size) -> Size { @holders.size + release }
