// Why counting bits finds a member's position in a Subset.
part of bits

spec fn count_below(members: [u32], n: Int) -> Int { members.count(member => member < n) }

spec fn is_row_of(members: [u32], row: [u64]) -> Bool {
  every k in 0..row.size {
    every bit in 0..64 { has_bit(row[k], bit) == is_member(members, 64 * k + bit) }
  }
}

spec fn is_index(members: [u32], row: [u64], count_before: [u32]) -> Bool {
  opaque
  is_row_of(members, row)
    and every k, count in count_before { count == count_below(members, 64 * k) }
}

proof fn counts_member(members: [u32], n: Int) {
  require is_ascending(members)
  decreases members.size
  claim count_below(members, n + 1) == count_below(members, n) + Int(is_member(members, n))

  if members.size > 0 { counts_member(members[..members.size - 1], n) }
}

proof fn finds_member(members: [u32], n: Int) {
  require is_ascending(members)
  decreases members.size
  claim if is_member(members, n) { members.get(count_below(members, n + 1) - 1) == n }

  if members.size > 0 { finds_member(members[..members.size - 1], n) }
}

proof fn counts_bit(word: u64, bit: Int) {
  require 0 <= bit < 64
  claim ((word <<% (63 - bit)) >> 63 != 0) == has_bit(word, bit) by bits
  claim (word <<% (63 - bit)).count_ones()
    == Int(has_bit(word, bit))
      + if bit == 0 { 0 } else { (word <<% (64 - bit)).count_ones() } by bits
}

proof fn counts_word(members: [u32], row: [u64], k: Int, bit: Int) {
  require is_ascending(members), is_row_of(members, row), 0 <= k < row.size, 0 <= bit < 64
  decreases bit
  claim ((row[k] <<% (63 - bit)) >> 63 != 0) == is_member(members, 64 * k + bit)
  claim count_below(members, 64 * k + bit + 1)
    == count_below(members, 64 * k) + (row[k] <<% (63 - bit)).count_ones()

  counts_bit(row[k], bit)
  counts_member(members, 64 * k + bit)
  if bit > 0 { counts_word(members, row, k, bit - 1) }
}
