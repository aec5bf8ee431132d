// Ranks the objects, for the search to break its ties by. A group has its first object's rank.
//
// The order is the one in which a depth-first search finishes with them, if it starts from each
// object of the listing in turn and goes up to all that refers to it. The releases come before all.
// That search would visit every reference at random, so this works out the same order without it.
//
// An object is finished in the turn of the first object that it reaches, which may be itself. A
// leaf ends its own turn, and only the references within a turn can affect the order of the rest.
import graph { Graph }
import parallel
import ./descent { Descent }
import ./store { Store }

inline fn rank(turn: Int, place: u32) -> u64 { (u64(turn + 1) << 32) | u64(place) }

pub inline fn of_leaf(object: Size) -> u64 { rank(object, u32.max_value()) }

pub fn of_nodes(store: Store, descent: Descent) -> List<u64> {
  // A holder is where its turn's search begins if the turn is its own, or one of its leaves'.
  var own_turns = store.least_leaves
  for node, object in store.holders { own_turns[node] = min(own_turns[node], object) }
  var turns = copy own_turns
  descent.gather_least(store.links, edit turns)

  // The holders are numbered from 1 here, and the search begins at 0, which is below those holders.
  within_turns = Graph.parallel_filled_by(store.holders.size + 1, (edit below, number) => {
    if number == 0 { return }
    turn = turns[number - 1]
    if turn == own_turns[number - 1] { below.push(0) }
    for next in store.links.successors(number - 1) {
      if turns[next] == turn { below.push(next + 1) }
    }
  })

  places = within_turns.reversed().strongly_connected_components().labels
  parallel.filled_by(turns.size, node => {
    if node < store.holders.size {
      rank(turns[node], places[node + 1])
    } else {
      u64(node - store.holders.size)
    }
  })
}
