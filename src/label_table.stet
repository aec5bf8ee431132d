// A hash table of labels, each with the group of objects that has it.
import parallel
import ./groups { Group, Page }

// A label is a row of bits, one for each release, cut into pieces that fill a vector register.
pub type Quad = [u64; 4]

pub const no_quad: Quad = [0; 4]

pub inline fn add_all(edit label: [Quad], more: [Quad]) {
  require more.size == label.size

  for q, edit quad in label {
    for k in 0..4 { quad[k] |= more[q][k] }
  }
}

inline fn is_same(label: [Quad], other: [Quad]) -> Bool {
  require other.size == label.size

  var differences = no_quad
  for q, quad in label {
    for k in 0..4 { differences[k] |= quad[k] ^ other[q][k] }
  }

  (differences[0] | differences[1] | differences[2] | differences[3]) == 0
}

inline fn fold_product(a: u64, b: u64) -> u64 { a.mul_high(b) ^ (a *% b) }

pub inline fn hash_of(label: [Quad]) -> u32 {
  var hash: u64 = 0
  for quad in label {
    hash = fold_product(quad[0] ^ 0xa076_1d64_78bd_642f ^ hash, quad[1] ^ 0xe703_7ed1_a0b4_28db)
      ^ fold_product(quad[2] ^ 0x8ebc_6af0_9c88_c6e3, quad[3] ^ 0x5899_65cc_7537_4cc3)
  }

  u32.wrap(fold_product(hash, 0x9e37_79b9_7f4a_7c15))
}

// `number` is one more than the label's, and is 0 in a vacant slot.
data Slot { hash: u32 = 0, number: u32 = 0 }

// Labels are numbered in the order that they're added. Collisions go to the next slot, and at least
// half of the slots are vacant.
pub type Table {
  pub readonly width: Size,
  quads: List<Quad> = [],
  pub groups: List<Group> = [],
  slots: List<Slot>,
}

pub fn Table.new(width: Size) -> Table { Table { width, slots: List.filled(8, Slot {}) } }

pub inline fn Table.label(self, number: Size) -> [Quad] { @quads.chunk(number, @width) }

inline fn Table.home(self, hash: u32) -> Size { Int(hash) & (@slots.size - 1) }

inline fn Table.after(self, at: Size) -> Size { (at + 1) & (@slots.size - 1) }

pub inline fn Table.prefetch_slot(self, hash: u32) { @slots.prefetch(@home(hash)) }

pub inline fn Table.prefetch_label(self, hash: u32) {
  number = Int(@slots[@home(hash)].number) - 1
  for q in 0..@width { @quads.prefetch(number * @width + q) }
  @groups.prefetch(number)
}

fn Table.grow(edit self) {
  for slot in replace(edit @slots, List.filled(2 * @slots.size, Slot {})) {
    if slot.number == 0 { continue }
    var at = @home(slot.hash)
    while @slots[at].number != 0 { at = @after(at) }
    @slots[at] = slot
  }
}

// Returns the label's number. A new label gets an empty group.
pub inline fn Table.number(edit self, label: [Quad], hash: u32) -> u32 {
  var at = @home(hash)
  while @slots[at].number != 0 {
    slot = @slots[at]
    if slot.hash == hash and is_same(label, @label(slot.number - 1)) { return slot.number - 1 }
    at = @after(at)
  }

  @quads.extend(label)
  @groups.push(Group { bytes: 0, rank: u64.max_value() })
  @slots[at] = Slot { hash, number: u32(@groups.size) }
  if 2 * @groups.size > @slots.size { @grow() }
  u32(@groups.size - 1)
}

pub inline fn Table.add(edit self, label: [Quad], hash: u32, more: Group) {
  number = @number(label, hash)
  @groups[number].absorb(more)
}

fn Table.page(self, release_count: Size) -> Page {
  numbers =
    List.filled_by(@groups.size, number => u32(number)).filter(number => @groups[number].bytes > 0)
  var words = List.filled(4 * @width, u64(0))
  Page(release_count, numbers.map(number => @groups[number]), (i, edit runs) => {
    for q, quad in @label(numbers[i]) { words.chunk(q, 4).copy_from(quad) }
    groups.add_runs(edit runs, words)
  })
}

simd fn Table.absorb(edit self, other: Table) {
  for number, group in other.groups {
    @add(other.label(number), hash_of(other.label(number)), group)
  }
}

const range_bits = 4
const range_count = 1 << range_bits

// Has a table for each range of hashes, so that several of these can be merged on many cores.
pub type Tables { by_range: List<Table> }

pub fn Tables.new(width: Size) -> Tables {
  Tables { by_range: List.filled(range_count, Table(width)) }
}

pub inline fn Tables.of(self, hash: u32) -> edit Table { @by_range[hash >> (32 - range_bits)] }

pub simd fn Tables.absorb(edit self, other: Table) {
  for number, group in other.groups {
    hash = hash_of(other.label(number))
    @of(hash).add(other.label(number), hash, group)
  }
}

// Merges equal labels, and leaves out the groups that have no bytes.
pub fn merge(take parts: List<Tables>, release_count: Size) -> List<Page> {
  var by_range = List.filled(range_count, List<Table>())
  for part in take parts {
    for range, table in take part.by_range { by_range[range].push(table) }
  }

  parallel
    .map_parts(edit by_range, List.filled_by(range_count + 1, i => i), (_, edit one) => {
      var merged = one[0].pop() else panic("there's a part")
      while one[0].pop() is some(table) { merged.absorb(table) }
      merged.page(release_count)
    })
    .into_filtered(page => not page.groups.is_empty())
}
