// The object graph, and the releases that are its roots.
import graph { Graph }

pub type Amount = Int where it >= 0

// A protected release has no cost, since it can't be dropped at any price.
pub data Release { name: Text, cost: Amount? }

pub fn Release.is_protected(self) -> Bool { @cost is none }

// The first nodes of `links` are the objects, in the order of `sizes`. After them comes a node for
// each release, which links to that release's roots and has no link to it.
pub data Store { sizes: List<Amount>, releases: List<Release>, links: Graph }
  where links.node_count == sizes.size + releases.size

pub fn Store.node_of(self, release: Size) -> Size { @sizes.size + release }

// The links reversed, and the cycles among them. Every component comes after all those that refer
// to it, so one pass in that order carries a fact from the releases to all that they reach.
pub data Ancestry { parents: Graph, components: graph.Components }

pub fn Store.ancestry(self) -> Ancestry {
  parents = @links.reversed()
  components = parents.strongly_connected_components()
  Ancestry { parents, components }
}
