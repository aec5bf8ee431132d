// An order of a store's nodes in which each comes after all that refer to it, apart from cycles.
// One pass in that order carries a fact from the releases to all the nodes that they reach.
import graph { Graph }
import parallel
import ./bits { Subset }
import ./store { Links, Store }

// It leaves out the nodes that link to no other, which is most of them, as those can all come last.
// The rest are `forks`, and the graph and its cycles are of positions in that list.
pub type Descent { forks: List<u32>, among_forks: Graph, components: graph.Components }

pub fn Descent.new(links: Links) -> Descent {
  var nodes = List<u32>()
  for node in 0..links.node_count() {
    if not links.successors(node).is_empty() { nodes.push(u32(node)) }
  }

  forks = Subset(links.node_count(), nodes)
  among_forks = Graph.parallel_filled_by(forks.members.size, (edit successors, fork) => {
    for next in links.successors(forks.members[fork]) {
      if forks.position_of(next) is some(position) { successors.push(position) }
    }
  })

  Descent {
    forks: forks.into_members(),
    components: among_forks.strongly_connected_components(),
    among_forks,
  }
}

// Gives each node a word, with bit n set if `releases[n]` reaches the node.
fn Descent.spread_word(self, store: Store, releases: [Size]) -> List<u64> {
  require releases.size <= 64

  var marks = List.filled(store.links.node_count(), u64(0))
  for bit, release in releases { marks[store.node_of(release)] = u64(1) << bit }
  for component in reverse 0..@components.count {
    members = @components.members(component)
    var mark: u64 = 0
    for member in members { mark |= marks[@forks[member]] }
    if mark == 0 { continue }
    for member in members {
      for next in store.links.successors(@forks[member]) { marks[next] |= mark }
    }
  }

  marks
}

// More releases than this should be spread a batch at a time, since each takes a bit for every
// node.
pub const batch_size = 1024

// Marks from each of these releases. Bit n of `result[k][node]` says whether `releases[64 * k + n]`
// reaches the node.
pub fn Descent.spread(self, store: Store, releases: [Size]) -> List<List<u64>> {
  parallel.filled_by(
    releases.size.ceil_div(64),
    k => @spread_word(store, releases.chunk_up_to(k, 64)),
  )
}

// Lowers each node's value to the least among the nodes that it reaches.
pub fn Descent.gather_least(self, links: Links, edit values: [u32]) {
  var leasts = parallel.map(@forks, fork => {
    var least = values[fork]
    for next in links.successors(fork) { least = min(least, values[next]) }
    least
  })

  for component in 0..@components.count {
    members = @components.members(component)
    var least = u32.max_value()
    for member in members {
      least = min(least, leasts[member])
      for next in @among_forks.successors(member) { least = min(least, leasts[next]) }
    }

    for member in members { (leasts[member], values[@forks[member]]) = (least, least) }
  }
}
