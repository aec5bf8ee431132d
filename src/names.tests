const sample: [u8] = "abcdefghijklmnopqrstuvwxyzabcdefghijklmnopqrstuvwxyz"

fn word(start: Size, size: Size) -> Word { Word { start, end: start + size } }

// 130 different names from the first alphabet, many of which begin with another.
fn all_names(offset: Size) -> List<Word> {
  List.filled_by(130, i => word(offset + i % 13, 1 + i / 13))
}

test "finds each name by its bytes, wherever they are" {
  names = all_names(0)
  expect Index(sample, names).find_all(all_names(26)) == List.filled_by(130, i => u32(i))
}

test "an empty index has nothing" {
  names = List<Word>()
  expect Index(sample, names).find_all([word(0, 1)]) fails Missing { .. }
}

// The largest hash starts at the last slot, so its collisions wrap around.
test "names whose hashes are equal are told apart" {
  names = all_names(0)
  hashes = List.filled(130, each(u64(0), u64.max_value()))
  index = Index.with_hashes(sample, names, hashes)
  expect index.find_hashed(all_names(26), hashes) == List.filled_by(130, i => u32(i))
  expect index.find_hashed([word(20, 1)], hashes[..1]) fails Missing { .. }

  repeated = names[..129] + [word(26, 1)]
  expect Index.with_hashes(sample, repeated, hashes) fails Repeated { word: Word { start: 26, .. } }
}
