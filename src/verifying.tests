import ./model

fn verify_list(store: Listing, dropped: [Size], target: Int) -> Plan {
  verify(store, store.ancestry(), BitSet.of(dropped), target)
}

test "refuses each kind of bad plan" {
  store = listing.parse("""
    release a 1 x
    release b 1 x y
    release c protected z
    object x 10
    object y 1
    object z 100
    """)
  expect verify_list(store, [0, 1], 11).freed == Freed { bytes: 11, objects: 2 }
  expect verify_list(store, [2], 100) fails :drops_protected
  expect verify_list(store, [0, 1], 12) fails :misses_target
  expect verify_list(store, [0, 1], 1) fails :can_spare
}

test "accepts exactly the plans that the model accepts" (seed: u64, share: u8) {
  world = model.random_world(seed, root_count: Int(seed % 6))
  store = listing.parse(world.listing())
  target = world.bytes_freed(world.unprotected()) * share / 255
  for dropped in world.choices() {
    if world.bytes_freed(dropped) < target {
      expect verify_list(store, dropped, target) fails :misses_target
    } else if dropped.any(spared => world.bytes_freed(dropped.filter(r => r != spared)) >= target) {
      expect verify_list(store, dropped, target) fails :can_spare
    } else {
      expect verify_list(store, dropped, target).freed.bytes == world.bytes_freed(dropped)
    }
  }
}

test "finds what's at stake for each of more than 128 releases" {
  world = model.random_world(each(1, 2, 3), root_count: 160)
  store = listing.parse(world.listing())
  dropped = world.unprotected()
  expect dropped.size > 128
  is_marked = marking.mark(store, BitSet.of(dropped))
  expect find_drops(store, store.ancestry(), is_marked, dropped) == dropped.map(release => {
    if_spared = world.bytes_freed(dropped.filter(r => r != release))
    Drop { release, at_stake: world.bytes_freed(dropped) - if_spared }
  })
}
