import random
import ./model
import ./parsing

test "a shared cycle goes with the later of its releases, and garbage before any" {
  store = parsing.parse("""
    release a 1 x
    release b 1 y own
    release c 1 kept
    object x 10 y kept
    object y 20 x
    object own 100
    object kept 1000
    object garbage 4 x
    """)
    .to_store()
  expect bytes_freed_along(store, []) == [4]
  expect bytes_freed_along(store, [0, 1]) == [4, 4, 134]
  expect bytes_freed_along(store, [1, 0]) == [4, 104, 134]
}

test "frees what the model frees, at each point in any line" (seed: u64, tile_bits: u8) {
  world = each(model.tangled_world(seed), model.random_world(seed, root_count: Int(seed % 20)))
  store = parsing.parse(world.listing()).to_store(tile_bits % 8)
  var rng = random.new(seed), line = world.unprotected()
  rng.shuffle(edit line)
  line.truncate(rng.below(line.size + 1))
  expect bytes_freed_along(store, line)
    == List.filled_by(line.size + 1, count => world.bytes_freed(line[..count]))
}
