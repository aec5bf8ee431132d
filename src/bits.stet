// Sets of small numbers as rows of words, which are usually slices of one long list. Number n is
// bit n % 64 of word n / 64.
part proofs/subset

pub inline fn has(row: [u64], n: Size) -> Bool { ((row[n / 64] >> (n % 64)) & 1) == 1 }

pub inline fn add(edit row: [u64], n: Size) { row[n / 64] |= u64(1) << (n % 64) }

pub inline fn remove(edit row: [u64], n: Size) { row[n / 64] &= ~(u64(1) << (n % 64)) }

pub inline fn add_range(edit row: [u64], from: Size, to: Size) {
  for k in from / 64..to.ceil_div(64) {
    above_from = u64.max_value() <<% max(from - 64 * k, 0)
    row[k] |= above_from & (u64.max_value() >> max(64 * (k + 1) - to, 0))
  }
}

// Visits the numbers of one word, whose lowest bit stands for `first`.
pub inline fn each_in_word(word: u64, first: Size, visit: fn(Size)) {
  var left = word
  while left != 0 {
    visit(first + left.trailing_zeros())
    left &= left - 1
  }
}

// Visits the numbers in ascending order.
pub inline fn each_number(row: [u64], visit: fn(Size)) {
  for k, word in row { each_in_word(word, 64 * k, visit) }
}

// Visits each longest range `from..to` whose numbers are all in the set, in ascending order.
pub inline fn each_run(row: [u64], visit: fn(Size, Size)) {
  var from: Size = 0, carry: u64 = 0
  for k, word in row {
    after_a_member = (word <<% 1) | carry
    var starts = word & ~after_a_member, ends = ~word & after_a_member
    if (carry == 1) & (ends != 0) {
      visit(from, 64 * k + ends.trailing_zeros())
      ends &= ends -% 1
    }

    while ends != 0 {
      visit(64 * k + starts.trailing_zeros(), 64 * k + ends.trailing_zeros())
      starts &= starts -% 1
      ends &= ends - 1
    }

    if starts != 0 { from = 64 * k + starts.trailing_zeros() }
    carry = word >> 63
  }

  if carry == 1 { visit(from, 64 * row.size) }
}

pub spec fn is_member(members: [u32], n: Int) -> Bool {
  any member in members { member == n }
}

pub spec fn is_ascending(numbers: [u32]) -> Bool {
  every j in 0..numbers.size {
    every i in 0..j { numbers[i] < numbers[j] }
  }
}

pub fn check_ascending(numbers: [u32]) -> Bool {
  claim result == is_ascending(numbers)

  for i in 1..numbers.size {
    if numbers[i - 1] >= numbers[i] { return false }
  }

  true
}

// A set that can say at once where a number comes among its members.
pub type Subset {
  pub readonly members: List<u32>,
  pub readonly limit: Size,
  row: List<u64>,
  count_before: List<u32>,  // For each word of the row.
} where limit <= 64 * row.size, count_before.size == row.size
  claim is_ascending(@members) and every member in @members { member < @limit }
  claim is_index(@members, @row, @count_before)

pub fn Subset.new(limit: Size, take members: List<u32>) -> Subset {
  require limit <= u32.max_value(), check_ascending(members)
  require members.is_empty() or members[members.size - 1] < limit
  claim result.members == members and result.limit == limit

  var row = List.filled(limit.ceil_div(64), u64(0)), count = 0
  for member in members { add(edit row, member) }

  var count_before = List.filled(row.size, u32(0))
  for k, word in row {
    invariant count_before.size == row.size and count == count_below(members, 64 * k)
    invariant every j in 0..k { count_before[j] == count_below(members, 64 * j) }

    count_before[k] = u32(count)
    count += word.count_ones()
    proof counts_word(members, row, k, 63)
  }

  Subset { members, limit, row, count_before }
}

pub inline fn Subset.position_of(self, n: Size) -> u32? {
  claim if result is some(at) {
    at < @members.size and @members[at] == n
  } else {
    not is_member(@members, n)
  }

  up_to_n = @row[n / 64] <<% (63 - n % 64)
  proof {
    counts_word(@members, @row, n / 64, n % 64)
    finds_member(@members, n)
  }

  if up_to_n >> 63 == 0 { return none }
  @count_before[n / 64] + u32(up_to_n.count_ones() - 1)
}

pub fn Subset.into_members(take self) -> List<u32> { take @members }
