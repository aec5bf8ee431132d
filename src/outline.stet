// Reads what a listing's lines declare, and notes where their references are. It fails on any line
// that the plain reader would refuse, and on an object whose name isn't a digest. Of a `begin` or
// an `end` it only notes the place, since whether that's right depends on the other lines.
import ./chunks { Chunk, Unusual }
import ./digests { Digest, Width }
import ./store { Amount, Release, Sizes }
import ./syntax { blank }

// The references of a release or a holder, which begin at this offset in the listing.
pub data Row { offset: Size, is_release: Bool }

// A `begin` or `end` line, and how many objects and releases come before it.
pub data Marker { is_end: Bool, place: Int }

// Some consecutive lines.
pub data Outline {
  width: Width? = none,
  names: List<Digest> = [],
  sizes: Sizes = Sizes {},
  total_size: Amount = 0,
  holders: List<u32> = [],  // These are positions in `names`.
  releases: List<Release> = [],
  rows: List<Row> = [],
  markers: List<Marker> = [],
  comment_bytes: Int = 0,
}

// How many objects and releases there are.
pub fn Outline.count(self) -> Int { @sizes.low.size + @releases.size }

pub inline fn is_separator(byte: u8) -> Bool { byte == ' ' or byte == '\n' or blank.has(byte) }

pub inline fn skip_blanks(text: [u8], from: Size) -> Size {
  var at = from
  while text[at] == ' ' or (text[at] < ' ' and blank.has(text[at])) { at += 1 }
  at
}

// Returns the number that begins at `at`, and where it ends. A short one takes no branch on its
// length.
inline fn read_size(text: [u8], at: Size) -> (Amount, Size) {
  values = text.load_le64(at) ^ 0x3030_3030_3030_3030
  non_digits = (values | (values +% 0x7676_7676_7676_7676)) & 0x8080_8080_8080_8080
  length = non_digits.trailing_zeros() / 8
  if 0 < length < 8 and is_separator(text[at + length]) {
    ones = values <<% (64 - 8 * length)
    twos = ((ones *% (10 * 256 + 1)) >> 8) & 0x00ff_00ff_00ff_00ff
    fours = ((twos *% (100 * 65_536 + 1)) >> 16) & 0x0000_ffff_0000_ffff
    return (Int((fours *% (10_000 * (1 << 32) + 1)) >> 32), at + length)
  }

  word = syntax.word_at(text, at)
  (word.bytes(text).parse_digits(10) else fail Unusual {}, word.end)
}

// Reads objects for as long as the lines begin with "object" and a blank, and returns where it
// stops.
simd fn Outline.add_objects(edit self, chunk: Chunk, from: Size, width: Width) -> Size {
  (text, stencil) = (chunk.text, digests.stencil(width))
  var at = from, faults = [u8(0); digests.max_width], total_size = @total_size
  while at < chunk.size and text[at..at + 6] == "object" and is_separator(text[at + 6]) {
    name = skip_blanks(text, at + 7)
    if text[at + 6] == '\n' or not blank.has(text[name + width]) or name + width >= chunk.size {
      fail Unusual {}
    }

    @names.push(digests.decode(text[name..], stencil, edit faults))
    (size, end) = read_size(text, skip_blanks(text, name + width + 1))
    @sizes.push(size)
    total_size = total_size.checked_add(size) else fail Unusual {}

    at = end
    if text[at] != '\n' {
      at = skip_blanks(text, at)
      if text[at] != '\n' {
        @holders.push(u32(@names.size - 1))
        @rows.push(Row { offset: chunk.offset + at, is_release: false })
        at += text[at..].find_or_end('\n')
      } else if at == chunk.size {
        fail Unusual {}  // The line was cut, so it may have references yet.
      }
    }

    at += 1
  }

  if digests.has_faults(faults) { fail Unusual {} }
  @total_size = total_size
  at
}

// Reads the chunk's lines from `from` on. If the last was cut, the rest of it is references.
pub fn Outline.add_lines(edit self, chunk: Chunk, from: Size) {
  text = chunk.text
  var at = from
  while at < chunk.size {
    kind = syntax.word_at(text, at)
    name = syntax.word_at(text, kind.end)
    if kind.bytes(text) == "object" {
      width = @width else Width.of(name.end - name.start) else fail Unusual {}
      @width = width
      at = @add_objects(chunk, kind.start, width)
      continue
    }

    line_end = at + text[at..].find_or_end('\n')
    if kind.bytes(text) == "release" {
      value = syntax.word_at(text, name.end)
      @releases.push(syntax.read_release(text, name, value) catch _ { fail Unusual {} })
      @rows.push(Row { offset: chunk.offset + value.end, is_release: true })
    } else if line_end < chunk.size and (kind.is_empty() or text[kind.start] == '#') {
      syntax.check_comment(text, kind) catch _ { fail Unusual {} }
      @comment_bytes += line_end - at
    } else if line_end < chunk.size and name.is_empty() and @markers.size < 2 {
      is_end = kind.bytes(text) == "end"
      if not is_end and kind.bytes(text) != "begin" { fail Unusual {} }
      @markers.push(Marker { is_end, place: @count() })
    } else {
      fail Unusual {}
    }

    at = line_end + 1
  }
}
