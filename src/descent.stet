// An order of a store's nodes in which each comes after all that refer to it, apart from cycles.
// One pass in that order carries a fact from the releases to all the nodes that they reach.
part proofs/descent

import graph { Graph }
import parallel
import ./bits { Subset }
import ./claim_terms/listed
import ./store {
  Links, Store, covers, follows_link, keeps_own_node, layout_is_well_formed, link_refers,
}
import ./tiles

// It leaves out the nodes that link to no other, which is most of them, as those can all come last.
// The rest are `forks`, and the graph and its components are of positions in that list. `cycles`
// has the same components, as the nodes in each.
pub type Descent {
  forks: List<u32>,
  among_forks: Graph,
  components: graph.Components,
  cycles: Links,
}

pub fn Descent.new(links: Links) -> Descent {
  claim result.fits(links)

  var nodes = List<u32>()
  for node in 0..links.node_count() {
    if not links.successors(node).is_empty() { nodes.push(u32(node)) }
  }

  forks = Subset(links.node_count(), nodes)
  among_forks = Graph.parallel_filled_by(forks.members.size, (edit successors, fork) => {
    for next in links.successors(forks.members[fork]) {
      if forks.position_of(next) is some(position) { successors.push(position) }
    }
  })

  components = among_forks.strongly_connected_components()
  var cycles = Links {}
  cycles.bounds.reserve_exact(components.count)
  cycles.targets.reserve_exact(forks.members.size)
  for c in 0..components.count {
    invariant cycles.is_valid() and every node in cycles.targets { node < links.node_count() }

    for fork in components.members(c) {
      invariant tiles.are_bounds(cycles.bounds, cycles.targets.size) and cycles.bounds[0] == 0
      invariant every node in cycles.targets { node < links.node_count() }

      cycles.targets.push(forks.members[fork])
    }

    cycles.bounds.push(u32(cycles.targets.size))
  }

  Descent { forks: forks.into_members(), among_forks, components, cycles }
}

// This much is enough for spreading to be safe, though not for it to be right.
pub spec fn Descent.fits(self, links: Links) -> Bool {
  @cycles.is_valid() and every node in @cycles.targets { node < links.node_count() }
}

// Whether each node that has links is in a cycle, which may be just that node, no link leads to a
// later cycle, and the members of a cycle all reach each other.
pub spec fn Descent.is_right_for(self, store: Store) -> Bool {
  has_all_forks(store.links, @cycles.targets)
    and @cycles.is_valid()
    and every c in 0..@cycles.node_count() {
      is_cycle(store, @cycles.targets, @cycles.bounds[c], @cycles.bounds[c + 1])
    }
}

// Returns one more than each node's position in `order`, or 0 for a node that isn't there. Returns
// none if a node is there twice, or one that has links is missing.
fn find_places(links: Links, order: [u32]) -> List<u32>? {
  proved require links.is_valid()
  claim if result is some(places) {
    are_places(order, places) and places.size == links.node_count() and has_all_forks(links, order)
  }

  if order.size > u32.max_value() { return none }
  var places = List.filled(links.node_count(), u32(0))
  for at, node in order {
    if places.get(node) != 0 { return none }
    places[node] = u32(at + 1)
  }

  for node, place in places {
    if place == 0 and not links.successors(node).is_empty() { return none }
  }

  places
}

// Tests `order[from..to]`, which should be in the reverse of the order that a depth-first search
// entered it. Then each member but the last has a link from a later one, and reaches a later one.
// `has_parent` and `highest` note that by position.
inline fn check_cycle(
  store: Store,
  order: [u32],
  places: [u32],
  from: Size,
  to: Size,
  edit has_parent: [Bool],
  edit highest: [u32],
) -> Bool {
  proved require are_places(order, places) and places.size == store.links.node_count()
  proved require from <= to <= order.size and has_parent.size == highest.size == order.size
  claim if result { is_cycle(store, order, from, to) }

  for at in from..to {
    invariant stays_below(store.links, order, from, at, to)
    invariant has_parents(store, order, has_parent, from, at)
    invariant climbs(store, order, highest, from, at, to)

    var high = at
    has_parent[at] = false
    proof listed.reaches_itself(store.listed, store.item_of(order[at]))
    for i, next in store.links.successors(order[at]) {
      invariant at <= high < to and leads(store, order, at, high)
      invariant has_parents(store, order, has_parent, from, at + 1)
      invariant every done in store.links.successors(order[at])[..i] {
        done < places.size and places[done] <= to
      }

      prove store.links.has(order[at], next)
      place = Int(places[next]) - 1
      if place >= to { return false }
      if place < from { continue }
      proof leads_by_link(store, order, at, place)
      if place < at {
        proof leads_onward(store, order, at, place, highest[place])
        has_parent[place] = true
        high = max(high, highest[place])
      } else {
        high = max(high, place)
      }
    }

    if high == at and at + 1 < to { return false }
    highest[at] = u32(high)
  }

  for at in from..to {
    if at + 1 < to and not has_parent[at] { return false }
  }

  proof is_connected(store, order, has_parent, highest, from, to)
  true
}

// The graph library's search for cycles isn't proved, so this checks its answer, in one pass.
pub fn Descent.check(self, store: Store) -> Bool {
  proved require @fits(store.links)
  claim never panics
  claim if result { @is_right_for(store) }

  (bounds, order) = (@cycles.bounds, @cycles.targets)
  places = find_places(store.links, order) else return false
  var has_parent = List.filled(order.size, false), highest = List.filled(order.size, u32(0))
  for c in 0..bounds.size - 1 {
    if not check_cycle(
      store,
      order,
      places,
      bounds[c],
      bounds[c + 1],
      edit has_parent,
      edit highest,
    ) {
      return false
    }
  }

  true
}

// Whether bit n of each node's word is set just if `releases[n]` reaches it in the listing.
pub spec fn are_marks_of(store: Store, releases: [Int], marks: [u64]) -> Bool {
  marks.size == store.links.node_count() and every node, word in marks {
    every bit in 0..64 {
      has_bit(word, bit) == (bit < releases.size and store.keeps(releases[bit], node))
    }
  }
}

// Gives all that the members link to the marks that any of them has.
inline fn pass_on(links: Links, members: [u32], edit marks: [u64]) {
  proved require links.is_valid() and marks.size == links.node_count()
  proved require every node: Int, next: Int { not links.has(node, next) or next < marks.size }
  proved require every member in members { member < marks.size }
  claim never panics
  claim is_passed_on(links, members, old marks, marks)

  var mark: u64 = 0
  for i, member in members {
    invariant every bit in 0..64 { has_bit(mark, bit) == is_on_any(members[..i], marks, bit) }

    mark |= marks[member]
  }

  if mark == 0 { return }
  for i, member in members {
    invariant every node, word in marks {
      word
        == if is_linked_from(links, members[..i], node) {
          (old marks)[node] | mark
        } else {
          (old marks)[node]
        }
    }

    spec before = marks
    for j, next in links.successors(member) {
      invariant every node, word in marks {
        word
          == if tiles.has_between(
            links.targets,
            links.bounds[member],
            links.bounds[member] + j,
            node,
          ) {
            before[node] | mark
          } else {
            before[node]
          }
      }

      prove links.has(member, next)
      marks[next] |= mark
    }
  }
}

fn Descent.spread_word(self, store: Store, releases: [Size]) -> List<u64> {
  require releases.size <= 64
  proved require @fits(store.links) and every release in releases { release < store.releases.size }
  spec is_valid = @is_right_for(store)
  claim never panics
  claim if is_valid { are_marks_of(store, releases, result) }

  var marks = List.filled(store.links.node_count(), u64(0))
  for bit, release in releases {
    invariant if is_valid { is_spreading(store, releases[..bit], marks) }

    proof keeps_own_node(store, release)
    marks[store.node_of(release)] |= u64(1) << bit
  }

  for c in reverse 0..@cycles.node_count() {
    // No mark is wrong, and the cycles that are done have passed on all of theirs.
    invariant if is_valid {
      is_spreading(store, releases, marks)
        and is_settled(store.links, @cycles.targets, @cycles.bounds[c], marks)
    }

    spec before = marks
    pass_on(store.links, @cycles.successors(c), edit marks)
    proof if is_valid {
      settles(
        store,
        releases,
        @cycles.targets,
        @cycles.bounds[c],
        @cycles.bounds[c + 1],
        before,
        marks,
      )
    }
  }

  proof if is_valid { ends_right(store, releases, @cycles.targets, marks) }
  marks
}

// More releases than this should be spread a batch at a time, since each takes a bit for every
// node.
pub const batch_size = 1024

// Marks from each of these releases. Bit n of `result[k][node]` says whether `releases[64 * k + n]`
// reaches the node.
pub fn Descent.spread(self, store: Store, releases: [Size]) -> List<List<u64>> {
  proved require @fits(store.links) and every release in releases { release < store.releases.size }
  claim never panics
  claim result.size == releases.size.ceil_div(64)
  claim if @is_right_for(store) {
    every k, marks in result {
      are_marks_of(store, releases[64 * k..min(64 * k + 64, releases.size)], marks)
    }
  }

  parallel.filled_by(
    releases.size.ceil_div(64),
    k => @spread_word(store, releases[64 * k..min(64 * k + 64, releases.size)]),
  )
}

// Lowers each node's value to the least among the nodes that it reaches.
pub fn Descent.gather_least(self, links: Links, edit values: [u32]) {
  var leasts = parallel.map(@forks, fork => {
    var least = values[fork]
    for next in links.successors(fork) { least = min(least, values[next]) }
    least
  })

  for component in 0..@components.count {
    members = @components.members(component)
    var least = u32.max_value()
    for member in members {
      least = min(least, leasts[member])
      for next in @among_forks.successors(member) { least = min(least, leasts[next]) }
    }

    for member in members { (leasts[member], values[@forks[member]]) = (least, least) }
  }
}
