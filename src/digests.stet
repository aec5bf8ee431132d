// Names that are content hashes: lowercase hex digits, all of one width. They're kept as numbers,
// which takes half the space and loses nothing, so that equal digests still mean equal names.
import masks
import parallel

// The name's digits, two to a byte, and then zeros.
pub type Digest = [u8; 32]

pub const max_width = 64

// From MD5 to SHA-256.
pub type Width = Int where 32 <= it <= max_width

// Has all bits set in the first `width` bytes.
pub type Stencil = [u8; max_width]

pub fn stencil(width: Width) -> Stencil {
  var bytes = [u8(0); max_width]
  bytes[..width].fill(255)
  bytes
}

const hex: [u8; 16] = [
  '0', '1', '2', '3', '4', '5', '6', '7', '8', '9', 'a', 'b', 'c', 'd', 'e', 'f',
]

// Decodes the name that `text` begins with, and sets bits in `faults` if it isn't all hex digits.
pub inline fn decode(text: [u8], stencil: Stencil, edit faults: [u8; max_width]) -> Digest {
  require text.size >= max_width

  var values = [u8(0); max_width], digest = [u8(0); 32]
  for k in 0..max_width {
    values[k] = min(text[k] -% '0', text[k] -% ('a' - 10)) & stencil[k]
    faults[k] |= (hex[values[k] & 15] ^ text[k]) & stencil[k]
  }

  for k in 0..32 { digest[k] = (values[2 * k] <<% 4) | values[2 * k + 1] }
  digest
}

pub inline fn has_faults(faults: [u8; max_width]) -> Bool {
  masks.bitmask_x64(k => faults[k] != 0) != 0
}

inline fn prefix_of(digest: read Digest) -> u64 { digest.load_be64(0) }

inline fn is_before(a: read Digest, b: read Digest) -> Bool {
  if prefix_of(a) != prefix_of(b) { prefix_of(a) < prefix_of(b) } else { a.less(b) }
}

// A bucket has a byte of each of its first 12 digests, as a tag, and then the position of the
// first.
type Bucket = [u8; 16]

const tag_count = 12
const digests_per_bucket = 5

// The names of some consecutive objects. If they're in ascending order, their prefixes are spread
// evenly over the buckets, which then lead almost every lookup straight to its digest.
pub type Block {
  least: u64 = 0,
  scale: u64 = 0,
  buckets: List<Bucket> = [],
  digests: List<Digest>,
  first_position: u32 = 0,
}

// Returns the bucket's number times 256, plus the tag. For a prefix outside the block's range,
// it may return anything.
inline fn Block.spot(self, prefix: u64) -> u32 { u32.wrap((prefix -% @least).mul_high(@scale)) }

pub simd fn Block.new(take digests: List<Digest>) -> Block {
  require not digests.is_empty()

  for i in 1..digests.size {
    if not is_before(digests[i - 1], digests[i]) { return Block { digests } }
  }

  least = prefix_of(digests[0])
  range = prefix_of(digests[digests.size - 1]) - least
  count = digests.size.ceil_div(digests_per_bucket)
  scale = if u64(256 * count) < range { u64(256 * count - 1).div_wide(0, range).0 } else { 0 }
  var block = Block { least, scale, buckets: List.filled(count, [u8(0); 16]), digests: [] }

  // Each bucket's count is kept where its start will be.
  for digest in digests {
    spot = block.spot(prefix_of(digest))
    edit bucket = block.buckets[spot / 256]
    before = bucket.load_le32(tag_count)
    bucket[min(before, tag_count)] = u8(spot % 256)
    bucket.store_le32(tag_count, before + 1)
  }

  var start: u32 = 0
  for edit bucket in block.buckets {
    size = bucket.load_le32(tag_count)
    bucket.store_le32(tag_count, start)
    start += size
  }

  block.digests = digests
  block
}

fn Block.is_sorted(self) -> Bool { not @buckets.is_empty() }

fn Block.find(self, digest: read Digest) -> u32? {
  bucket = Int(@spot(prefix_of(digest)) / 256)
  from = Int((try @buckets.get(bucket)).load_le32(tag_count))
  to = @buckets.get(bucket + 1).map(next => Int(next.load_le32(tag_count))) else @digests.size
  at = from + @digests[from..to].partition_point(other => is_before(other, digest))
  if at < to and is_same(@digests[at], digest) { @first_position + u32(at) } else { none }
}

const route_shift = 48
const route_count = 1 << (64 - route_shift)

// Finds objects by their names. The blocks are in ascending order, and `numbers` has the object at
// each position among them, or is empty if they're in the listing's own order.
pub type Index {
  stencil: Stencil,
  blocks: List<Block>,
  numbers: List<u32>,
  routes: List<u16>,  // For each value of a prefix's top bits, the block that most likely has it.
}

fn are_in_order(blocks: [Block]) -> Bool {
  for i, block in blocks {
    if not block.is_sorted() { return false }
    if i > 0
        and not is_before(blocks[i - 1].digests[blocks[i - 1].digests.size - 1], block.digests[0]) {
      return false
    }
  }

  true
}

data Entry { prefix: u64, block: u32, at: u32 }

// Returns the same digests in ascending order, with their old positions.
fn sorted(blocks: [Block], block_size: Size) -> (List<Block>, List<u32>) {
  starts = blocks.map(block => Int(block.first_position)) + [count_of(blocks)]
  var entries = List.filled(count_of(blocks), Entry { prefix: 0, block: 0, at: 0 })
  parallel.parts(edit entries, starts, (b, edit part) => {
    for at, digest in blocks[b].digests {
      part[at] = Entry { prefix: prefix_of(digest), block: u32(b), at: u32(at) }
    }
  })

  parallel.sort_with(edit entries, (a, b) => {
    if a.prefix != b.prefix { return a.prefix < b.prefix }
    is_before(blocks[a.block].digests[a.at], blocks[b.block].digests[b.at])
  })

  (
    parallel.map(
      entries.chunks(block_size).list(),
      part => Block(part.map(one => blocks[one.block].digests[one.at])),
    ),
    parallel.map(entries, one => blocks[one.block].first_position + one.at),
  )
}

fn count_of(blocks: [Block]) -> Int { blocks.sum(block => block.digests.size) }

fn number_blocks(edit blocks: [Block]) {
  for i in 1..blocks.size {
    blocks[i].first_position = blocks[i - 1].first_position + u32(blocks[i - 1].digests.size)
  }
}

// The blocks have the objects' names in the listing's order. Returns none if a name is repeated.
pub fn Index.new(width: Width, take blocks: List<Block>) -> Index? {
  require not blocks.is_empty()

  var numbers = List<u32>()
  number_blocks(edit blocks)
  if not are_in_order(blocks) {
    (blocks, numbers) = sorted(blocks, count_of(blocks).ceil_div(blocks.size))
    if not are_in_order(blocks) { return none }
    number_blocks(edit blocks)
  }

  var routes = List<u16>()
  for i, block in blocks {
    last = prefix_of(block.digests[block.digests.size - 1]) >> (route_shift - 1)
    routes.grow_to(
      if i + 1 == blocks.size { route_count } else { Int(last + 1) / 2 },
      u16.of(i) else 0,
    )
  }

  Index { stencil: stencil(width), blocks, numbers, routes }
}

// Returns some object's name, and its number.
pub fn Index.first_entry(self) -> (Digest, u32) { (@blocks[0].digests[0], @numbers.first() else 0) }

simd fn Index.search(self, digest: read Digest) -> u32? {
  if @blocks[@routes[prefix_of(digest) >> route_shift]].find(digest) is some(position) {
    return position
  }

  after = @blocks.partition_point(block => {
    if block.least != prefix_of(digest) {
      block.least < prefix_of(digest)
    } else {
      not digest.less(block.digests[0])
    }
  })

  if after == 0 { none } else { @blocks[after - 1].find(digest) }
}

pub inline fn is_same(a: read Digest, b: read Digest) -> Bool {
  masks.bitmask_x32(k => a[k] == b[k]) == u32.max_value()
}

// A lookup reads a bucket and then a digest, and both miss the cache. So each step of it is taken
// `lag` names after the step that began loading what it needs.
const lag = 16
const ring_size = 4 * lag

// The lookups that are under way. A guess is first a spot, and then a position in its block.
data Ring {
  wanted: [Digest; ring_size] = [[0; 32]; ring_size],
  blocks: [u32; ring_size] = [0; ring_size],
  guesses: [u32; ring_size] = [0; ring_size],
}

inline fn Ring.load_bucket(edit self, slot: Size, blocks: [Block], routes: [u16]) {
  prefix = prefix_of(@wanted[slot])
  route = routes[prefix >> route_shift]
  spot = blocks[route].spot(prefix)
  blocks[route].buckets.prefetch(spot / 256)
  (@blocks[slot], @guesses[slot]) = (u32(route), spot)
}

inline fn Ring.load_digest(edit self, slot: Size, blocks: [Block]) {
  block = blocks[@blocks[slot]]
  bucket = block.buckets.get(@guesses[slot] / 256) else return
  tag = u8.wrap(@guesses[slot])
  guess = bucket.load_le32(tag_count)
    +% u32.wrap(masks.bitmask_x16(k => bucket[k] == tag).trailing_zeros())
  @guesses[slot] = guess
  if block.digests.get(guess) is some(digest) { digest.prefetch(0) }
}

inline fn Block.has_at(self, at: Int, digest: read Digest) -> Bool {
  @digests.get(at) is some(found) and is_same(found, digest)
}

// Looks up the names that begin at `starts`, and returns false if one isn't an object's name. The
// text has to go on for `max_width` bytes from each.
pub simd fn Index.find_all(self, text: [u8], starts: [u32], edit found: [u32]) -> Bool {
  require found.size == starts.size

  var ring = Ring {}, faults = [u8(0); max_width]
  (stencil, blocks, routes) = (@stencil, @blocks[..], @routes[..route_count])
  for step in 0..starts.size + 3 * lag {
    if starts.get(step) is some(start) {
      ring.wanted[step % ring_size] =
        decode(text[start..Int(start) + max_width], stencil, edit faults)
    }

    ring.load_bucket((step + 3 * lag) % ring_size, blocks, routes)
    ring.load_digest((step + 2 * lag) % ring_size, blocks)
    if step < 3 * lag { continue }

    slot = (step + lag) % ring_size
    (block, guess) = (blocks[ring.blocks[slot]], ring.guesses[slot])
    found[step - 3 * lag] = if block.has_at(guess, ring.wanted[slot]) {
      block.first_position +% guess
    } else if block.has_at(Int(guess) + 1, ring.wanted[slot]) {
      block.first_position + guess + 1  // The digest before it has the same tag.
    } else {
      @search(ring.wanted[slot]) else return false
    }
  }

  if not @numbers.is_empty() {
    for edit number in found { number = @numbers[number] }
  }

  not has_faults(faults)
}
