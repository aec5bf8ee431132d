// Reads a range of a listing's lines through a buffer that's small enough to stay in the cache.
import io
import ./digests
import ./snapshot { Snapshot }
import ./syntax { blank }

pub type Source = file(read Snapshot) | bytes([u8])

// Fills `into`, unless the listing ends first, and returns how many bytes it read.
pub fn Source.read_at(self, at: Size, edit into: [u8]) -> Size {
  match self {
    :file(file) => file.read_at(at, edit into)
    :bytes(bytes) => {
      rest = bytes[min(at, bytes.size)..].first_items(into.size)
      into[..rest.size].copy_from(rest)
      rest.size
    }
  }
}

// The listing has a fault or a shape that the quick reader doesn't handle, so the plain one has to.
pub data Unusual {}

// A core takes the lines that begin in `job` bytes, and reads them `window` bytes at a time. A line
// of less than `margin` bytes is never cut in two.
pub data Strides { job: Size = 4 << 20, window: Size = 128 << 10, margin: Size = 4 << 10 }
  where job > 3, 0 < margin <= window / 2

// `text[..size]` is whole words, from `offset` in the listing. An extra LF follows, and then enough
// bytes of anything to read a digest.
pub data Chunk { text: [u8], size: Size, offset: Size, begins_mid_line: Bool, ends_mid_line: Bool }

const padding = 2 * digests.max_width

// Returns where to end a chunk: after the last line, or if that's too far back, the last word.
fn cut_point(text: [u8], margin: Size) -> Size {
  tail = text.last_items(margin)
  last = tail.find_last('\n')
    else tail.find_last_where(byte => blank.has(byte))
    else fail Unusual {}
  text.size - tail.size + last + 1
}

// The lines that begin in `from..to`.
pub data Range { from: Size, to: Size }

// Visits the lines, apart from a byte-order mark.
pub fn each_chunk<E>(
  source: Source,
  range: Range,
  strides: Strides,
  visit: fn(Chunk) fails E | Unusual | io.Error,
) fails E | Unusual | io.Error {
  Range { from, to } = range
  var buffer = List.filled(min(strides.window, to - from + 2 * strides.margin) + padding, u8(0))
  var offset = max(from - 1, 0), kept: Size = 0
  var is_in_earlier_line = from > 0, begins_mid_line = false
  loop {
    // The last line probably ends soon after `to`, so that not much is read twice.
    var wanted = buffer.size - padding
    if offset + kept < to { wanted = min(wanted, to - offset + strides.margin) }
    var filled = kept + source.read_at(offset + kept, edit buffer[kept..wanted])
    if filled < wanted {
      buffer[filled] = '\n'
      filled += 1

      // The file is shorter than its size said. A snapshot's checksums don't show that if it shrank
      // just before they were taken, or if its size was never true.
      if offset + filled <= to { fail Unusual {} }
    }

    var start: Size = if offset == 0 and buffer[..filled].starts_with("\u{feff}") { 3 } else { 0 }
    if is_in_earlier_line {
      start = buffer[..filled].find_or_end('\n') + 1
      if offset + min(start, filled) >= to { return }
      if start > filled {
        offset += filled
        continue
      }

      is_in_earlier_line = false
    }

    from_last_byte = (to - 1 - offset).clamp(0, filled)
    last_line_end = buffer[from_last_byte..filled].find('\n').map(at => from_last_byte + at + 1)
    end = last_line_end else cut_point(buffer[..filled], strides.margin)
    ends_mid_line = buffer[end - 1] != '\n'
    next_byte = replace(edit buffer[end], '\n')
    visit(Chunk {
      text: buffer[start..],
      size: end - start,
      offset: offset + start,
      begins_mid_line,
      ends_mid_line,
    })

    if last_line_end is not none { return }

    buffer[end] = next_byte
    buffer.copy_items(end, 0, filled - end)
    (offset, kept, begins_mid_line) = (offset + end, filled - end, ends_mid_line)
  }
}
