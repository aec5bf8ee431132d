// The quick reader's second pass, which looks up the references in a range of lines and lays them
// out.
import ./bits { Subset }
import ./chunks { Chunk, Range, Source, Strides, Unusual, each_chunk }
import ./digests { Digest, Index, Width }
import ./outline { Outline, Row, is_separator, skip_blanks }
import ./store { Part, References }
import ./tiles { Tiling }

// What the first pass found out about the objects.
pub data Objects { width: Width, index: Index, holders: Subset, tiling: Tiling }

// `skipped` has the lines that the first pass left out.
pub data Resolved {
  holders: List<Part> = [],
  releases: List<Part> = [],
  skipped: Outline = Outline {},
  reference_count: Int = 0,
}

pub spec fn Resolved.is_for(self, objects: Objects) -> Bool {
  (every part in @holders { part.is_for(objects.holders, objects.tiling) })
    and every part in @releases { part.is_for(objects.holders, objects.tiling) }
}

// Visits the start of each word from `from` to the end of its line, which it returns. A word that
// isn't as wide as a digest either fails here, or has a separator among what's taken for its
// digits.
inline fn each_word(chunk: Chunk, from: Size, width: Width, visit: fn(Size)) -> Size {
  text = chunk.text[..chunk.size + 1]
  var at = skip_blanks(text, from)
  if text[at] == '\n' { return at }
  loop {
    end = at + width
    if end + 1 >= text.size { fail Unusual {} }
    visit(at)
    at = end + 1
    if text[end] != ' ' or text[at] <= ' ' {
      if not is_separator(text[end]) { fail Unusual {} }
      at = skip_blanks(text, end)
      if text[at] == '\n' { return at }
    }
  }
}

// Returns the holders' references, and then the releases'.
fn split(take all: References, rows: [Row]) -> (References, References) {
  if rows.all(row => row.is_release) { return (References {}, all) }
  if not rows.any(row => row.is_release) { return (all, References {}) }
  var (holders, releases) = (References {}, References {})
  for i, row in rows {
    edit side = if row.is_release { releases } else { holders }
    side.targets.extend(all.targets[all.bounds[i]..all.bounds[i + 1]])
    side.bounds.push(side.targets.size)
  }

  (holders, releases)
}

// Adds the references in one chunk. `starts` is scratch space.
fn add_chunk(
  edit references: References,
  chunk: Chunk,
  rows: [Row],
  objects: Objects,
  edit starts: List<u32>,
) {
  starts.grow_to(chunk.size / objects.width, 0)
  edit words = starts[..]
  var count: Size = 0, line_end: Size = 0
  done = references.targets.size

  // The first row may have begun in an earlier chunk.
  for row in rows[references.bounds.size - 1..] {
    from = max(row.offset - chunk.offset, 0)
    if from >= chunk.size { break }

    // A `Snapshot` catches a change between the passes, unless it keeps the checksums. After one
    // that does, rows could share a line, and their words would overflow `words`.
    if from < line_end { fail Unusual {} }
    line_end = each_word(chunk, from, objects.width, at => {
      words[count] = u32(at)
      count += 1
    })

    if line_end == chunk.size { break }
    references.bounds.push(done + count)
  }

  references.targets.grow_by(count, 0)
  if not objects.index.find_all(chunk.text, words[..count], edit references.targets[done..]) {
    fail Unusual {}
  }
}

// Resolves lines whose rows the first pass has found.
pub fn resolve_rows(
  source: Source,
  range: Range,
  rows: [Row],
  objects: Objects,
  strides: Strides,
) -> Resolved {
  claim if succeeds { result.is_for(objects) }

  if rows.is_empty() { return Resolved {} }
  var references = References {}, starts = List<u32>()
  references.targets.reserve((range.to - range.from) / objects.width)
  each_chunk(
    source,
    range,
    strides,
    chunk => add_chunk(edit references, chunk, rows, objects, edit starts),
  )

  // A change that keeps the snapshot's checksums could leave rows unread, and `split` needs them
  // all.
  if references.bounds.size != rows.size + 1 { fail Unusual {} }

  reference_count = references.targets.size
  (holders, releases) = split(references, rows)
  Resolved {
    holders: [Part(objects.holders, objects.tiling, holders)],
    releases: [Part(objects.holders, objects.tiling, releases)],
    reference_count,
  }
}

// A release often names the same object as the one before did in that place, and comparing the two
// names is quicker than a lookup. `numbers[..size]` is the release that's being read, and the rest
// is left from earlier ones. While `is_comparing`, each of `names` is that of the object in
// `numbers`.
type Template {
  names: List<Digest> = [],
  numbers: List<u32> = [],
  size: Size = 0,
  is_comparing: Bool = true,
  // How many more of the names were the same than weren't, in the later releases.
  repeats: Int = 0,

  // Scratch space, for the words that have to be looked up.
  starts: List<u32> = [],
  places: List<u32> = [],
  found: List<u32> = [],
}

// Adds the references from `from` to the end of their line, which it returns.
simd fn Template.add_words(edit self, chunk: Chunk, from: Size, objects: Objects) -> Size {
  most = chunk.size / objects.width
  (any_name, its_number) = objects.index.first_entry()
  if @is_comparing { @names.grow_to(@size + most, any_name) }
  @numbers.grow_to(@size + most, its_number)
  @starts.grow_to(most, 0)
  @places.grow_to(most, 0)

  var faults = [u8(0); digests.max_width], size = @size, count: Size = 0
  (stencil, is_comparing) = (digests.stencil(objects.width), @is_comparing)
  edit names = @names[..]
  edit starts = @starts[..]
  edit places = @places[..]
  line_end = each_word(chunk, from, objects.width, at => {
    names.prefetch(size + 32)
    (starts[count], places[count]) = (u32(at), u32(size))
    is_repeat = is_comparing
      and digests.is_same(
        digests.decode(chunk.text[at..at + digests.max_width], stencil, edit faults),
        names[size],
      )
    count += Int(not is_repeat)
    size += 1
  })

  @found.grow_to(count, 0)
  if digests.has_faults(faults)
      or not objects.index.find_all(chunk.text, starts[..count], edit @found[..count]) {
    fail Unusual {}
  }

  for i, place in places[..count] {
    @numbers[place] = @found[i]
    if is_comparing {
      names[place] = digests.decode(chunk.text[starts[i]..], stencil, edit faults)
    }
  }

  @repeats += size - @size - 2 * count
  @size = size
  line_end
}

// Reads a release's references as far as the chunk goes, and lays them out if that's all of them.
fn Template.add_row(
  edit self,
  chunk: Chunk,
  from: Size,
  objects: Objects,
  edit resolved: Resolved,
) -> Size {
  claim if (old resolved).is_for(objects) { resolved.is_for(objects) }

  line_end = @add_words(chunk, from, objects)
  if line_end == chunk.size { return line_end }

  if resolved.releases.is_empty() { @repeats = 0 }
  if @repeats < 0 { @is_comparing = false }
  references = References { bounds: [0, @size], targets: @numbers[..@size] }
  resolved.releases.push(Part(objects.holders, objects.tiling, references))
  resolved.reference_count += replace(edit @size, 0)
  line_end
}

// Resolves lines that the first pass has skipped, and fails if one of them is an object.
pub fn resolve_releases(
  source: Source,
  range: Range,
  objects: Objects,
  strides: Strides,
) -> Resolved {
  claim if succeeds { result.is_for(objects) }

  var resolved = Resolved {}, template = Template {}, lines = Outline {}
  each_chunk(source, range, strides, chunk => {
    invariant resolved.is_for(objects)

    from = if chunk.begins_mid_line {
      template.add_row(chunk, 0, objects, edit resolved) + 1
    } else {
      0
    }

    lines.add_lines(chunk, from)
    if not lines.names.is_empty() { fail Unusual {} }
    for row in lines.rows.take() {
      invariant resolved.is_for(objects)

      _ = template.add_row(chunk, row.offset - chunk.offset, objects, edit resolved)
    }
  })

  resolved.skipped = lines
  resolved
}
