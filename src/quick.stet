// Reads a listing whose objects are named by digests, without holding its text in memory. It's read
// twice, on all cores: first for the names of the objects, and then for the references to them.
//
// This gives just the store that the plain reader would, or else leaves the listing to that reader,
// which also words every fault.
import cores
import parallel
import ./bits { Subset }
import ./chunks { Range, Source, Strides, Unusual, each_chunk }
import ./digests { Block, Index }
import ./outline { Marker, Outline }
import ./resolving { Objects, Resolved }
import ./store { Part, Release, Sizes, Store }
import ./syntax
import ./tiles { Tiling }

// If a job's lines seem to be only releases, the first pass skips them.
data Job { lines: Range, is_skipped: Bool = false }

// Very long lines are usually releases. This is only a guess, which the second pass checks.
fn has_only_long_lines(source: Source, from: Size, to: Size, strides: Strides) -> Bool {
  var probe = List.filled(strides.margin, u8(0))
  for i in 0..=8 {
    if source.read_at(from + (to - from) * i / 8, edit probe) < probe.size or probe.has('\n') {
      return false
    }
  }

  true
}

fn plan_jobs(source: Source, size: Size, strides: Strides, may_skip: Bool) -> List<Job> {
  var jobs = List<Job>()
  for from in 0..size by 4 * strides.job {
    to = min(from + 4 * strides.job, size)
    if not (may_skip and has_only_long_lines(source, from, to, strides)) {
      for start in from..to by strides.job {
        jobs.push(Job { lines: Range { from: start, to: min(start + strides.job, to) } })
      }
    } else if edit jobs.last() is some(last)
        and last.is_skipped
        and to - last.lines.from <= (size - to) / 8 {
      // A job's first long line costs much more than the others. So these jobs are large, and get
      // smaller toward the end, where the cores should finish together.
      last.lines.to = to
    } else {
      jobs.push(Job { lines: Range { from, to }, is_skipped: true })
    }
  }

  jobs
}

// That of an object with the widest name. It's only a guide to how many objects to make room for.
const shortest_line = "object  0\n".size + digests.max_width

fn read_outline(source: Source, job: Job, strides: Strides) -> (Outline, Block?) {
  var lines = Outline {}
  if job.is_skipped { return (lines, none) }
  lines.names.reserve((job.lines.to - job.lines.from) / shortest_line)
  lines.sizes.low.reserve((job.lines.to - job.lines.from) / shortest_line)
  each_chunk(source, job.lines, strides, chunk => {
    lines.add_lines(chunk, if chunk.begins_mid_line { chunk.text.find_or_end('\n') + 1 } else { 0 })
  })

  // These last until both passes are over, so they keep no room to spare. They were reserved ahead
  // since growing leaves holes in the heap, and giving those back breaks up its huge pages.
  var names = lines.names.take()
  names.shrink_to_fit()
  lines.sizes.low = copy lines.sizes.low[..]
  (lines.holders, lines.rows) = (copy lines.holders[..], copy lines.rows[..])
  (lines, if names.is_empty() { none } else { Block(names) })
}

// The first pass. Returns each job's outline, and the names of the objects.
fn read_outlines(source: Source, jobs: [Job], strides: Strides) -> (List<Outline>, List<Block>) {
  var outlines = List<Outline>(), blocks = List<Block>()
  for (lines, block) in take cores.map(jobs, job => read_outline(source, job, strides)) {
    outlines.push(lines)
    if take block is some(names) { blocks.push(names) }
  }

  (outlines, blocks)
}

// Returns the number of each outline's first object, and then how many there are in all.
fn first_objects(outlines: [Outline]) -> List<Int> {
  var firsts: List<Int> = [0]
  for i, lines in outlines { firsts.push(firsts[i] + lines.sizes.low.size) }
  firsts
}

fn join_sizes(outlines: [Outline]) -> Sizes {
  firsts = first_objects(outlines)
  var sizes = Sizes { low: List.filled(firsts[outlines.size], 0) }, total = 0
  parallel.parts(edit sizes.low, firsts, (i, edit part) => part.copy_from(outlines[i].sizes.low))
  for i, lines in outlines {
    total = total.checked_add(lines.total_size) else fail Unusual {}
    if not lines.sizes.high.is_empty() { sizes.high.grow_to(firsts[i], 0) }
    sizes.high.extend(lines.sizes.high)
  }

  sizes
}

fn index_objects(outlines: [Outline], take blocks: List<Block>, tile_bits: tiles.Bits) -> Objects {
  widths = outlines.filter_map(lines => lines.width)
  width = widths.first() else fail Unusual {}
  if widths.any(other => other != width) { fail Unusual {} }

  firsts = first_objects(outlines)
  object_count = firsts[outlines.size]
  if object_count > syntax.max_words { fail Unusual {} }
  var holders = List<u32>()
  holders.reserve_exact(outlines.sum(lines => lines.holders.size))
  for i, lines in outlines {
    for holder in lines.holders { holders.push(u32(firsts[i] + holder)) }
  }

  Objects {
    width,
    index: Index(width, blocks) else fail Unusual {},
    holders: Subset(object_count, holders),
    tiling: Tiling { object_count, bits: tile_bits },
  }
}

fn resolve(
  source: Source,
  job: Job,
  known: Outline,
  objects: Objects,
  strides: Strides,
) -> Resolved {
  claim if succeeds { result.is_for(objects) }

  if job.is_skipped {
    return resolving.resolve_releases(source, job.lines, objects, strides)
  }

  resolving.resolve_rows(source, job.lines, known.rows, objects, strides)
}

// The second pass.
fn resolve_all(
  source: Source,
  jobs: [Job],
  outlines: [Outline],
  objects: Objects,
  strides: Strides,
) -> List<Resolved> {
  claim if succeeds {
    every job in result { job.is_for(objects) }
  }

  cores.map(
    List.filled_by(jobs.size, i => i),
    i => resolve(source, jobs[i], outlines[i], objects, strides),
  )
}

// A listing that may have too many words is left to the plain reader, which counts them exactly.
// Those in comments count too. They aren't split into words here, so each byte is taken for one.
fn check_length(outlines: [Outline], resolved: [Resolved], max_words: Size) {
  // A kind, a name and a size or cost.
  before_references = 3 * outlines.sum(lines => lines.count())
  references = resolved.sum(job => job.reference_count)
  in_comments = outlines.sum(lines => lines.comment_bytes)
  if before_references + references + in_comments > max_words { fail Unusual {} }
}

// A listing has neither `begin` nor `end`, or one of each, around all its objects and releases.
fn check_markers(outlines: [Outline]) {
  var markers = List<Marker>(), count = 0
  for lines in outlines {
    markers.extend(lines.markers.map(marker => Marker { ..marker, place: count + marker.place }))
    count += lines.count()
  }

  around_all = [Marker { is_end: false, place: 0 }, Marker { is_end: true, place: count }]
  if not markers.is_empty() and markers != around_all { fail Unusual {} }
}

fn join_releases(outlines: [Outline]) -> List<Release> {
  releases = outlines.flat_map(lines => lines.releases)
  if not store.check_names(releases) { fail Unusual {} }
  var total_cost = 0
  for release in releases {
    total_cost = total_cost.checked_add(release.cost else 0) else fail Unusual {}
  }

  releases
}

// Returns the holders' parts and then the releases', which is the order of a store's nodes.
fn join_parts(take resolved: List<Resolved>) -> List<Part> {
  claim every part in result {
    any job in old resolved { job.holders.has(part) or job.releases.has(part) }
  }

  var parts = List<Part>(), release_parts = List<Part>()
  for job in take resolved {
    parts.append(take job.holders)
    release_parts.append(take job.releases)
  }

  parts.append(release_parts)
  parts
}

fn read_jobs(
  source: Source,
  jobs: [Job],
  strides: Strides,
  tile_bits: tiles.Bits,
  max_words: Size,
) -> Store {
  var (outlines, blocks) = read_outlines(source, jobs, strides)
  objects = index_objects(outlines, blocks, tile_bits)
  resolved = resolve_all(source, jobs, outlines, objects, strides)
  Objects { holders, tiling, index, .. } = take objects
  _ = take index  // The names take most of the memory, so they go before anything else is made.

  // The second pass has outlined the lines that the first one skipped.
  for i, job in jobs {
    if job.is_skipped { outlines[i] = resolved[i].skipped }
  }

  check_length(outlines, resolved, max_words)
  check_markers(outlines)
  Store(join_sizes(outlines), join_releases(outlines), holders, tiling, join_parts(resolved))
}

// Reads the first `size` bytes. Returns none if the plain reader has to.
pub fn read_store(
  source: Source,
  size: Size,
  strides: Strides = Strides {},
  tile_bits: tiles.Bits = tiles.best_bits,
  max_words: Size = syntax.max_words,
) -> Store? {
  for may_skip in [true, false] {
    jobs = plan_jobs(source, size, strides, may_skip)
    return read_jobs(source, jobs, strides, tile_bits, max_words) catch Unusual(_) {
      if jobs.any(job => job.is_skipped) { continue }
      break
    }
  }

  none
}
