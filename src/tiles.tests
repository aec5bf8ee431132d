fn references_in(tiling: Tiling, shards: [Shard]) -> List<(Int, Int)> {
  var found = List<(Int, Int)>()
  for tile in 0..tiling.count() {
    each_shard(shards, tile, shard => shard.each_reference(tile, (node, leaf) => {
      expect leaf < tiling.size()
      found.push((node, tile * tiling.size() + leaf))
    }))
  }

  found.sorted()
}

fn expect_all_kept(tiling: Tiling, rows: [List<u32>]) {
  var bounds: List<Size> = [0], expected = List<(Int, Int)>()
  for node, row in rows {
    for target in row { expected.push((node, target)) }
    bounds.push(expected.size)
  }

  expect references_in(tiling, sort(tiling, bounds, rows.flatten())) == expected.sorted()
}

test "keeps every reference, with any size of tile" (rows: List<List<u8>>, bits: u8) {
  tiling = Tiling { object_count: 256, bits: bits % 10 }
  expect_all_kept(tiling, rows.map(row => row.map(target => u32(target))))
}

test "keeps the references of more rows than a shard can number" {
  rows: List<List<u32>> = List.filled_by(66_000, row => [u32(row % 20_000)])
  expect_all_kept(Tiling { object_count: 20_000 }, rows)
}
