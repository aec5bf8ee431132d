// A hash table of names that stay where they are in the listing. With millions of names, each step
// of a lookup misses the cache, so lookups are made in batches whose misses overlap.
import parallel
import xxh

// A word of the listing, as a range of its bytes.
pub data Word { start: Size, end: Size }

pub fn Word.bytes(self, text: [u8]) -> [u8] { text[@start..@end] }

pub fn Word.is_empty(self) -> Bool { @start == @end }

pub data Repeated { word: Word }
pub data Missing { word: Word }

// The hash's high bits choose a slot, and its low bits are the tag.
data Slot { tag: u32, number: u32 }

const vacant = u32.max_value()
const batch_size = 64

// Collisions go to the next slot. At least half of the slots are vacant.
pub type Index { text: [u8], names: [Word], slots: List<Slot> }

inline fn Index.home(self, hash: u64) -> Size { Size(hash.mul_high(u64(@slots.size))) }

inline fn Index.after(self, at: Size) -> Size {
  if at + 1 == @slots.size { 0 } else { at + 1 }
}

// Returns the first slot from `from` on that is vacant or has the hash's tag.
inline fn Index.next_candidate(self, from: Size, hash: u64) -> Size {
  var at = from
  while @slots[at].number != vacant and @slots[at].tag != u32.wrap(hash) { at = @after(at) }
  at
}

// Returns the slot that has this name, or else the vacant one where it belongs.
inline fn Index.slot_of(self, word: Word, hash: u64) -> Size {
  var at = @next_candidate(@home(hash), hash)
  while @slots[at].number != vacant
      and @names[@slots[at].number].bytes(@text) != word.bytes(@text) {
    at = @next_candidate(@after(at), hash)
  }

  at
}

// Numbers the names in order.
pub fn Index.new(text: [u8], names: [Word]) -> Index {
  Index.with_hashes(text, names, parallel.map(names, name => xxh.xxh64(name.bytes(text))))
}

fn Index.with_hashes(text: [u8], names: [Word], hashes: [u64]) -> Index {
  from text, names

  slots = List.filled(2 * names.size + 1, Slot { tag: 0, number: vacant })
  var index = Index { text, names, slots }
  for number, hash in hashes {
    if hashes.get(number + 16) is some(later) { index.slots.prefetch(index.home(later)) }
    at = index.slot_of(names[number], hash)
    if index.slots[at].number != vacant { fail Repeated { word: names[number] } }
    index.slots[at] = Slot { tag: u32.wrap(hash), number: u32(number) }
  }

  index
}

// Starts loading the slot, the name's range and the name's bytes that each lookup will read.
fn Index.prefetch(self, hashes: [u64]) {
  require hashes.size <= batch_size

  var likely = [vacant; batch_size]
  for hash in hashes { @slots.prefetch(@home(hash)) }
  for i, hash in hashes {
    likely[i] = @slots[@next_candidate(@home(hash), hash)].number
    @names.prefetch(likely[i])
  }

  for number in likely {
    if number == vacant { continue }
    @text.prefetch(@names[number].start)
    @text.prefetch(@names[number].end - 1)
  }
}

// Returns the number of each of these words of the same text.
pub fn Index.find_all(self, words: [Word]) -> List<u32> {
  @find_hashed(words, words.map(word => xxh.xxh64(word.bytes(@text))))
}

fn Index.find_hashed(self, words: [Word], hashes: [u64]) -> List<u32> {
  List.filled_by(words.size, i => {
    if i % batch_size == 0 { @prefetch(hashes[i..].first_items(batch_size)) }
    number = @slots[@slot_of(words[i], hashes[i])].number
    if number == vacant { fail Missing { word: words[i] } }
    number
  })
}
