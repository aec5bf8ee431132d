import ./model
import ./parsing

// The proof only says that the check accepts no wrong order.
test "the check accepts the order that's found, among many paths and cycles" (seed: u64) {
  for world in [model.tangled_world(seed), model.random_world(seed, root_count: Int(seed % 40))] {
    store = parsing.parse(world.listing()).to_store()
    expect Descent(store.links).check(store)
  }
}

test "the check accepts the order of every graph of three objects" {
  for edges in 0..1 << 9 {
    objects = List.filled_by(3, from => model.Object {
      size: 1,
      references: List
        .filled_by(3, to => Size(to))
        .filter(to => (edges >> (3 * from + to)) & 1 == 1),
    })

    store = parsing.parse(model.World { objects, roots: [] }.listing()).to_store()
    expect Descent(store.links).check(store)
  }
}

test "the check refuses each kind of wrong order" {
  // The nodes are a, b, c and r.
  store = parsing.parse("object a 1 b\nobject b 1 a\nobject c 1 a\nrelease r 1 c").to_store()
  found = Descent(store.links)
  expect found.cycles == Links { bounds: [0, 2, 3, 4], targets: [1, 0, 2, 3] }

  cycles = each(
    Links { bounds: [0, 1, 2, 3, 4], targets: [1, 0, 2, 3] },  // A cycle is split.
    Links { bounds: [0, 3, 4], targets: [1, 0, 2, 3] },  // Its members don't reach the last.
    Links { bounds: [0, 3, 4], targets: [2, 1, 0, 3] },  // The last doesn't reach its members.
    Links { bounds: [0, 2, 3, 4], targets: [1, 0, 3, 2] },  // A link leads to a later cycle.
    Links { bounds: [0, 2, 3], targets: [1, 0, 2] },  // A node is missing.
    Links { bounds: [0, 2, 3, 4, 5], targets: [1, 0, 2, 3, 2] },  // A node is there twice.
  )
  expect not Descent { ..found, cycles }.check(store)
}
