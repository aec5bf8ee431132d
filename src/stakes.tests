import ./marking
import ./model { World }
import ./parsing

fn expect_stakes(world: World, tile_bits: tiles.Bits, dropped: [Size], checked: [Size]) {
  store = parsing.parse(world.listing()).to_store(tile_bits)
  is_kept = marking.collect(store, dropped).is_kept
  found = unmarked_bytes_reached(store, Descent(store.links), is_kept, dropped, cores: 3)
  expect found.size == dropped.size
  for i in checked {
    if_spared = world.bytes_freed(dropped.filter(release => release != dropped[i]))
    expect found[i] == world.bytes_freed(dropped) - if_spared
  }
}

fn every_position(dropped: [Size]) -> List<Size> { List.filled_by(dropped.size, i => Size(i)) }

test "finds what's at stake for each of more than 128 releases" {
  world = model.random_world(each(1, 2, 3), root_count: 160)
  dropped = world.unprotected()
  expect dropped.size > 128
  expect_stakes(world, tile_bits: 5, dropped, every_position(dropped))
}

test "finds what's at stake among many paths and cycles" (seed: u64, tile_bits: u8) {
  world = model.tangled_world(seed)
  dropped = world.unprotected().filter(release => release % 7 != 0)
  expect_stakes(world, tile_bits % 8, dropped, every_position(dropped))
}

test "finds what's at stake with more releases than a batch" {
  world = model.random_world(1, root_count: 1300)
  dropped = world.unprotected()
  expect_stakes(
    world,
    tile_bits: 8,
    dropped,
    every_position(dropped)[descent.batch_size - 10..][..20],
  )
}
