import ./model
import ./parsing
import ./plain_labels
import ./samples

// The bytes for each set of releases. Garbage is under the empty set.
fn bytes_by_label(text: Str) -> Map<List<Size>, Int> {
  store = parsing.parse(text).to_store()
  sharing = find_sharing(store, Descent(store.links), cores: 2)
  listed = samples.groups_in(sharing.pages)
  var found = Map.of(listed, group => (group.releases.list(), group.bytes))
  expect found.size == listed.size and not found.has([])
  if sharing.garbage > 0 { found.put([], sharing.garbage) }
  found
}

test "objects that the same releases reach are merged, by whatever path" {
  found = bytes_by_label("""
    release a 1 x own live
    release b 1 y
    release c protected live
    object x 1 y
    object y 2 x z
    object z 4
    object own 8
    object live 16
    object garbage 32 z
    """)
  expect found == Map.of_pairs([([0, 1], 7), ([0], 8), ([], 32)])
}

// The larger worlds have labels of several words.
test "every object is in the group of exactly the releases that reach it" (seed: u64, large: Bool) {
  world = model.random_world(seed, root_count: if large { 140 } else { Int(seed % 9) })
  reached = List.filled_by(world.roots.size, root => world.reached_by([root]))
  var expected = Map<List<Size>, Int>()
  for i, object in world.objects {
    label = world.roots_where(root => reached[root].has(i))
    if object.size > 0 and label.all(root => world.roots[root].cost is not none) {
      expected.get_or_insert(label, 0) += object.size
    }
  }

  expect bytes_by_label(world.listing()) == expected
}

fn expect_plain_groups(world: model.World, tile_bits: tiles.Bits, cores: Size) {
  given = parsing.parse(world.listing())
  store = given.to_store(tile_bits)
  sharing = find_sharing(store, Descent(store.links), cores)
  plain = plain_labels.find_sharing(given)
  expect sharing.garbage == plain.garbage
  expect samples.groups_in(sharing.pages).map(group => (group.releases.list(), group.bytes))
    == plain.groups.map(group => (group.releases.list(), group.bytes))
}

test "finds the plain labeling's groups, ranked in its order" (
  seed: u64,
  tile_bits: u8,
  cores: u8,
) {
  world = model.random_world(seed, root_count: Int(seed % 70))
  expect_plain_groups(world, tile_bits % 8, cores % 5 + 1)
}

test "ranks the groups in the plain order among many paths and cycles" (seed: u64, tile_bits: u8) {
  expect_plain_groups(model.tangled_world(seed), tile_bits % 8, cores: 3)
}

test "finds the plain groups with more releases than a batch" {
  expect_plain_groups(model.random_world(each(1, 2), root_count: 2100), tile_bits: 8, cores: 3)
}

test "merges thousands of groups that two cores have both found" {
  var world = model.World {
    objects: [],
    roots: List.filled(150, model.Root { cost: 1, references: [] }),
  }

  for _copy in 0..2 {
    for a in 0..150 {
      for b in 0..a {
        for root in [a, b] { world.roots[root].references.push(world.objects.size) }
        world.objects.push(model.Object { size: a + b, references: [] })
      }
    }
  }

  expect_plain_groups(world, tile_bits: 12, cores: 2)
}
