import ./model
import ./samples

// The bytes for each set of releases. Garbage is under the empty set.
fn bytes_by_label(text: Str) -> Map<List<Size>, Int> {
  store = listing.parse(text)
  sharing = find_sharing(store, store.ancestry())
  listed = samples.groups_in(sharing.pages)
  var found = Map.of(listed, group => (group.releases.list(), group.bytes))
  expect found.size == listed.size and not found.has([])
  if sharing.garbage > 0 { found.put([], sharing.garbage) }
  found
}

test "objects that the same releases reach are merged, by whatever path" {
  found = bytes_by_label("""
    release a 1 x own live
    release b 1 y
    release c protected live
    object x 1 y
    object y 2 x z
    object z 4
    object own 8
    object live 16
    object garbage 32 z
    """)
  expect found == Map.of_pairs([([0, 1], 7), ([0], 8), ([], 32)])
}

// The larger worlds have labels of several words.
test "every object is in the group of exactly the releases that reach it" (seed: u64, large: Bool) {
  world = model.random_world(seed, root_count: if large { 140 } else { Int(seed % 9) })
  reached = List.filled_by(world.roots.size, root => world.reached_by([root]))
  var expected = Map<List<Size>, Int>()
  for i, object in world.objects {
    label = world.roots_where(root => reached[root].has(i))
    if object.size > 0 and label.all(root => world.roots[root].cost is not none) {
      expected.get_or_insert(label, 0) += object.size
    }
  }

  expect bytes_by_label(world.listing()) == expected
}
