import ./model
import ./parsing
import ./samples

test "keeps every size and reference, with any size of tile" (seed: u64, tile_bits: u8) {
  given = parsing.parse(model.random_world(seed, root_count: Int(seed % 40)).listing())
  samples.expect_same(given.to_store(tile_bits % 8), given)
}

test "keeps sizes of more than 32 bits, among smaller ones" {
  amounts: List<Amount> = [1, (1 << 32) - 1, 1 << 32, 0, Int.max_value(), 7]
  var sizes = Sizes {}
  for amount in amounts { sizes.push(amount) }
  for i, amount in amounts { expect sizes.of(i) == amount }
}
