// A hash table of labels, each with the group of objects that has it.
import parallel
import ./groups { Group, Page }

// A label is a row of bits, one for each release, cut into pieces that fill a vector register.
pub type Quad = [u64; 4]

pub const no_quad: Quad = [0; 4]

pub inline fn add_all(edit label: [Quad], more: [Quad]) {
  require more.size == label.size

  for q, edit quad in label {
    for k in 0..4 { quad[k] |= more[q][k] }
  }
}

inline fn is_same(label: [Quad], other: [Quad]) -> Bool {
  require other.size == label.size

  var differences = no_quad
  for q, quad in label {
    for k in 0..4 { differences[k] |= quad[k] ^ other[q][k] }
  }

  (differences[0] | differences[1] | differences[2] | differences[3]) == 0
}

inline fn fold_product(a: u64, b: u64) -> u64 { a.mul_high(b) ^ (a *% b) }

pub inline fn hash_of(label: [Quad]) -> u32 {
  var hash: u64 = 0
  for quad in label {
    hash = fold_product(quad[0] ^ 0xa076_1d64_78bd_642f ^ hash, quad[1] ^ 0xe703_7ed1_a0b4_28db)
      ^ fold_product(quad[2] ^ 0x8ebc_6af0_9c88_c6e3, quad[3] ^ 0x5899_65cc_7537_4cc3)
  }

  u32.wrap(fold_product(hash, 0x9e37_79b9_7f4a_7c15))
}

// `number` is one more than the label's, and is 0 in a vacant slot.
data Slot { hash: u32 = 0, number: u32 = 0 }

// Labels are numbered in the order that they're added. Collisions go to the next slot, and at least
// half of the slots are vacant.
pub type Table {
  pub readonly width: Size,
  quads: List<Quad> = [],
  pub groups: List<Group> = [],
  slots: List<Slot>,
}

pub fn Table.new(width: Size) -> Table { Table { width, slots: List.filled(64, Slot {}) } }

pub inline fn Table.label(self, number: Size) -> [Quad] { @quads.chunk(number, @width) }

inline fn Table.home(self, hash: u32) -> Size { Int(hash) & (@slots.size - 1) }

inline fn Table.after(self, at: Size) -> Size { (at + 1) & (@slots.size - 1) }

pub inline fn Table.prefetch(self, hash: u32) { @slots.prefetch(@home(hash)) }

fn Table.grow(edit self) {
  for slot in replace(edit @slots, List.filled(2 * @slots.size, Slot {})) {
    if slot.number == 0 { continue }
    var at = @home(slot.hash)
    while @slots[at].number != 0 { at = @after(at) }
    @slots[at] = slot
  }
}

// Returns the label's number. A new label gets an empty group.
pub inline fn Table.number(edit self, label: [Quad], hash: u32) -> u32 {
  var at = @home(hash)
  while @slots[at].number != 0 {
    slot = @slots[at]
    if slot.hash == hash and is_same(label, @label(slot.number - 1)) { return slot.number - 1 }
    at = @after(at)
  }

  @quads.extend(label)
  @groups.push(Group { bytes: 0, rank: u64.max_value() })
  @slots[at] = Slot { hash, number: u32(@groups.size) }
  if 2 * @groups.size > @slots.size { @grow() }
  u32(@groups.size - 1)
}

pub inline fn Table.add(edit self, label: [Quad], hash: u32, more: Group) {
  number = @number(label, hash)
  @groups[number].absorb(more)
}

fn Table.pages(self, release_count: Size) -> List<Page> {
  numbers = List.filled_by(@groups.size, i => i).filter(i => @groups[i].bytes > 0)
  numbers.chunks(groups.page_size).list().map(part => {
    var words = List<u64>()
    words.reserve(4 * @width * part.size)
    for number in part {
      for quad in @label(number) { words.extend(quad) }
    }

    Page(release_count, part.map(number => @groups[number]), i => words.chunk(i, 4 * @width))
  })
}

// Merges the labels whose hashes fall in one of `count` equal ranges.
simd fn merge_range(tables: [Table], hashes: [List<u32>], range: Size, count: Size) -> Table {
  var merged = Table(tables[0].width), numbers = List<u32>()
  for t, table in tables {
    numbers.grow_to(hashes[t].size, 0)
    var found: Size = 0
    for number, hash in hashes[t] {
      numbers[found] = u32(number)
      found += Int((Int(hash) * count) >> 32 == range)
    }

    for i, number in numbers[..found] {
      if numbers.get(i + 8) is some(later) {
        table.quads.prefetch(later * table.width)
        table.groups.prefetch(later)
      }

      merged.add(table.label(number), hashes[t][number], table.groups[number])
    }
  }

  merged
}

fn Table.hashes(self) -> List<u32> {
  var hashes = List.filled(@groups.size, u32(0))
  for slot in @slots {
    if slot.number != 0 { hashes[slot.number - 1] = slot.hash }
  }

  hashes
}

// Merges equal labels across the tables, and leaves out the groups that have no bytes.
pub fn merge(tables: [Table], release_count: Size) -> List<Page> {
  hashes = parallel.map(tables, table => table.hashes())
  count = tables.sum(table => table.groups.size).ceil_div(2 * groups.page_size).clamp(1, 32)
  var pages = List<Page>()
  for more in take parallel.filled_by(
    count,
    range => merge_range(tables, hashes, range, count).pages(release_count),
  ) {
    pages.append(more)
  }

  pages
}
