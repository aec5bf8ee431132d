import ./model
import ./parsing

fn freed_by(store: Store, dropped: [Size]) -> Freed { collect(store, dropped).freed }

test "a shared cycle is freed only when both of its releases go, and garbage always is" {
  store = parsing.parse("""
    release a 1 x
    release b 1 y
    object x 10 y
    object y 20 x
    object garbage 4 x
    """)
    .to_store()
  expect freed_by(store, []) == Freed { bytes: 4, objects: 1 }
  expect freed_by(store, [0]) == Freed { bytes: 4, objects: 1 }
  expect freed_by(store, [0, 1]) == Freed { bytes: 34, objects: 3 }
}

test "frees what the model frees, for every choice of releases" (seed: u64) {
  world = model.random_world(seed, root_count: Int(seed % 6))
  store = parsing.parse(world.listing()).to_store(tile_bits: 2)
  for dropped in world.choices() {
    objects = world.objects.size - world.left_after(dropped).size
    expect freed_by(store, dropped) == Freed { bytes: world.bytes_freed(dropped), objects }
  }
}
