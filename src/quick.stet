// Reads a listing whose objects are named by digests, without holding its text in memory. It's read
// twice, on all cores: first for the names of the objects, and then for the references to them.
//
// This gives just the store that the plain reader would, or else leaves the listing to that reader,
// which also words every fault.
import cores
import parallel
import ./bits { Subset }
import ./chunks { Chunk, Source, Strides, Unusual, each_chunk }
import ./digests { Block, Index, Width }
import ./listing
import ./outline { Outline, Row, is_separator, skip_blanks }
import ./store { Part, References, Release, Sizes, Store }
import ./tiles { Tiling }

// The lines that begin in `from..to`. If they seem to be only releases, the first pass skips them.
data Job { from: Size, to: Size, is_skipped: Bool = false }

// Very long lines are usually releases. This is only a guess, which the second pass checks.
fn has_only_long_lines(source: Source, from: Size, to: Size, strides: Strides) -> Bool {
  var probe = List.filled(strides.margin, u8(0))
  for i in 0..=8 {
    if source.read_at(from + (to - from) * i / 8, edit probe) < probe.size or probe.has('\n') {
      return false
    }
  }

  true
}

fn plan_jobs(source: Source, size: Size, strides: Strides, may_skip: Bool) -> List<Job> {
  // A job reads up to a line for nothing before its first one begins, so skipped jobs are larger.
  var jobs = List<Job>()
  for from in 0..size by 4 * strides.job {
    to = min(from + 4 * strides.job, size)
    if may_skip and has_only_long_lines(source, from, to, strides) {
      jobs.push(Job { from, to, is_skipped: true })
    } else {
      for start in from..to by strides.job {
        jobs.push(Job { from: start, to: min(start + strides.job, to) })
      }
    }
  }

  jobs
}

// That of an object with the widest name. It's only a guide to how many objects to make room for.
const shortest_line = "object  0\n".size + digests.max_width

fn read_outline(source: Source, job: Job, strides: Strides) -> (Outline, Block?) {
  var lines = Outline {}
  if job.is_skipped { return (lines, none) }
  lines.names.reserve((job.to - job.from) / shortest_line)
  lines.sizes.low.reserve((job.to - job.from) / shortest_line)
  each_chunk(source, job.from, job.to, strides, chunk => {
    lines.add_lines(chunk, if chunk.begins_mid_line { chunk.text.find_or_end('\n') + 1 } else { 0 })
  })

  // These are copied to lists of just their size, so that the next job can reuse the large ones.
  // Holes in the heap would be given back to the system, which breaks up its huge pages.
  names = lines.names.take()
  lines.sizes.low = copy lines.sizes.low[..]
  (lines, if names.is_empty() { none } else { Block(copy names[..]) })
}

// What the first pass found out about the objects.
data Objects { width: Width, index: Index, firsts: List<Int>, holders: Subset, tiling: Tiling }

fn join_sizes(edit outlines: [Outline], firsts: [Int]) -> Sizes {
  var sizes = Sizes { low: List.filled(firsts[outlines.size], 0) }, total = 0
  parallel.parts(edit sizes.low, firsts, (i, edit part) => part.copy_from(outlines[i].sizes.low))
  for i, edit lines in outlines {
    total = total.checked_add(lines.total_size) else fail Unusual {}
    if not lines.sizes.high.is_empty() { sizes.high.grow_to(firsts[i], 0) }
    sizes.high.extend(lines.sizes.high)
  }

  sizes
}

fn Objects.new(
  edit outlines: [Outline],
  take blocks: List<Block>,
  tile_bits: tiles.Bits,
) -> Objects {
  widths = outlines.filter_map(lines => lines.width)
  width = widths.first() else fail Unusual {}
  if widths.any(other => other != width) { fail Unusual {} }

  var firsts: List<Int> = [0], holders = List<u32>()
  for i, lines in outlines { firsts.push(firsts[i] + lines.sizes.low.size) }
  object_count = firsts[outlines.size]
  if object_count > listing.max_words { fail Unusual {} }
  holders.reserve_exact(outlines.sum(lines => lines.holders.size))
  for i, edit lines in outlines {
    for holder in lines.holders.take() { holders.push(u32(firsts[i] + holder)) }
  }

  Objects {
    width,
    index: Index(width, blocks) else fail Unusual {},
    firsts,
    holders: Subset(object_count, holders),
    tiling: Tiling { object_count, bits: tile_bits },
  }
}

// Gathers the references of one job's rows. Those in `starts` are still to be looked up.
type Resolver { references: References = References {}, starts: List<u32> = [] }

// Notes each word from `from` to the end of its line, which it returns. A word of another width
// than a digest's either fails here, or has a separator among its digits.
fn Resolver.add_words(edit self, chunk: Chunk, from: Size, width: Width) -> Size {
  text = chunk.text[..chunk.size + 1]
  var at = skip_blanks(text, from)
  while text[at] != '\n' {
    @starts.push(u32(at))
    after = text.get(at + width) else fail Unusual {}
    if not is_separator(after) { fail Unusual {} }
    at += width
    if after == ' ' and text[at + 1] > ' ' { at += 1 } else { at = skip_blanks(text, at) }
  }

  if at < chunk.size {
    @references.bounds.push(@references.targets.size + @starts.size)
  }

  at
}

// Adds those of the job's rows that begin in this chunk, and looks up all the words.
fn Resolver.finish_chunk(edit self, chunk: Chunk, rows: [Row], objects: Objects) {
  for row in rows[min(@references.bounds.size - 1, rows.size)..] {
    if row.offset >= chunk.offset + chunk.size or row.offset < chunk.offset { break }
    _ = @add_words(chunk, row.offset - chunk.offset, objects.width)
  }

  done = @references.targets.size
  @references.targets.grow_by(@starts.size, 0)
  if not objects.index.find_all(chunk.text, @starts, edit @references.targets[done..]) {
    fail Unusual {}
  }

  @starts.clear()
}

// Returns the holders' references, and then the releases'.
fn split(take all: References, rows: [Row]) -> (References, References) {
  if rows.all(row => row.is_release) { return (References {}, all) }
  if not rows.any(row => row.is_release) { return (all, References {}) }
  var (holders, releases) = (References {}, References {})
  for i, row in rows {
    edit side = if row.is_release { releases } else { holders }
    side.targets.extend(all.targets[all.bounds[i]..all.bounds[i + 1]])
    side.bounds.push(side.targets.size)
  }

  (holders, releases)
}

// `skipped` has the lines that the first pass left out.
data Resolved { holders: Part, releases: Part, skipped: Outline, reference_count: Int }

fn resolve(
  source: Source,
  job: Job,
  known: Outline,
  objects: Objects,
  strides: Strides,
) -> Resolved {
  var resolver = Resolver {}, skipped = Outline {}
  if job.is_skipped or not known.rows.is_empty() {
    resolver.references.targets.reserve((job.to - job.from) / objects.width)
    each_chunk(source, job.from, job.to, strides, chunk => {
      from = if chunk.begins_mid_line { resolver.add_words(chunk, 0, objects.width) + 1 } else { 0 }
      if job.is_skipped { skipped.add_lines(chunk, from) }
      if not skipped.names.is_empty() { fail Unusual {} }
      resolver.finish_chunk(
        chunk,
        if job.is_skipped { skipped.rows[..] } else { known.rows[..] },
        objects,
      )
    })
  }

  rows = if job.is_skipped { skipped.rows[..] } else { known.rows[..] }
  if resolver.references.bounds.size != rows.size + 1 { fail Unusual {} }  // The file has changed.
  reference_count = resolver.references.targets.size
  (holders, releases) = split(take resolver.references, rows)
  Resolved {
    holders: Part(objects.holders, objects.tiling, holders),
    releases: Part(objects.holders, objects.tiling, releases),
    skipped,
    reference_count,
  }
}

fn check_releases(releases: [Release]) {
  var names = Set<Text>(), total_cost = 0
  for release in releases {
    if not names.add(release.name) { fail Unusual {} }
    total_cost = total_cost.checked_add(release.cost else 0) else fail Unusual {}
  }
}

fn read_jobs(
  source: Source,
  jobs: [Job],
  strides: Strides,
  tile_bits: tiles.Bits,
  max_words: Size,
) -> Store {
  var outlines = List<Outline>(), blocks = List<Block>()
  for (lines, block) in take cores.map(jobs, job => read_outline(source, job, strides)) {
    outlines.push(lines)
    if take block is some(names) { blocks.push(names) }
  }

  objects = Objects(edit outlines, blocks, tile_bits)
  resolved = cores.map(
    List.filled_by(jobs.size, i => i),
    i => resolve(source, jobs[i], outlines[i], objects, strides),
  )
  Objects { firsts, holders, tiling, index, .. } = take objects
  _ = take index
  sizes = join_sizes(edit outlines, firsts)

  var parts = List<Part>(), release_parts = List<Part>(), releases = List<Release>()
  var most_words = 3 * tiling.object_count
  for i, job in take resolved {
    lines = if jobs[i].is_skipped { job.skipped } else { outlines[i] }
    most_words += job.reference_count + 3 * lines.releases.size + lines.comment_bytes
    releases.extend(lines.releases)
    parts.push(take job.holders)
    release_parts.push(take job.releases)
  }

  if most_words > max_words { fail Unusual {} }
  check_releases(releases)
  parts.append(release_parts)
  Store(sizes, releases, holders, tiling, parts)
}

// Reads the first `size` bytes. Returns none if the plain reader has to.
pub fn read_store(
  source: Source,
  size: Size,
  strides: Strides = Strides {},
  tile_bits: tiles.Bits = tiles.best_bits,
  max_words: Size = listing.max_words,
) -> Store? {
  for may_skip in [true, false] {
    jobs = plan_jobs(source, size, strides, may_skip)
    return read_jobs(source, jobs, strides, tile_bits, max_words) catch Unusual(_) {
      if jobs.any(job => job.is_skipped) { continue }
      break
    }
  }

  none
}
