import ./model
import ./parsing

fn verify_list(store: Store, dropped: [Size], target: Int) -> Plan {
  verify(store, Descent(store.links), BitSet.of(dropped), target, cores: 2)
}

test "refuses each kind of bad plan" {
  store = parsing.parse("""
    release a 1 x
    release b 1 x y
    release c protected z
    object x 10
    object y 1
    object z 100
    """)
    .to_store()
  expect verify_list(store, [0, 1], 11).freed == Freed { bytes: 11, objects: 2 }
  expect verify_list(store, [2], 100) fails :drops_protected
  expect verify_list(store, [0, 1], 12) fails :misses_target
  expect verify_list(store, [0, 1], 1) fails :can_spare
}

test "accepts exactly the plans that the model accepts" (seed: u64, share: u8) {
  world = model.random_world(seed, root_count: Int(seed % 6))
  store = parsing.parse(world.listing()).to_store(tile_bits: 2)
  target = world.bytes_freed(world.unprotected()) * share / 255
  for dropped in world.choices() {
    if world.bytes_freed(dropped) < target {
      expect verify_list(store, dropped, target) fails :misses_target
    } else if dropped.any(spared => world.bytes_freed(dropped.filter(r => r != spared)) >= target) {
      expect verify_list(store, dropped, target) fails :can_spare
    } else {
      expect verify_list(store, dropped, target).freed.bytes == world.bytes_freed(dropped)
    }
  }
}
