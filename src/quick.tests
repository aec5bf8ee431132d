import random
import ./faults
import ./model { World }
import ./parsing
import ./samples

// How to write a world as a listing.
data Style { width: digests.Width, is_sorted: Bool, is_untidy: Bool, has_markers: Bool }

fn write(edit rng: random.Rng, world: World, style: Style) -> List<u8> {
  var names =
    world.objects.map(_ => "{List.filled_by(style.width, _ => rng.below(16).hex(1)).join("")}")
  if style.is_sorted { names.sort() }

  var lines = List.filled_by(world.objects.size, i => {
    ["object", names[i][..], "{world.objects[i].size}"].map(word => "{word}")
      + world.objects[i].references.map(to => names[to])
  })

  for i, root in world.roots {
    cost = if root.cost is some(n) { "{n}" } else { "protected" }
    at = if style.is_untidy { rng.below(lines.size + 1) } else { i }
    head: List<Text> = ["release", "r{i}", cost]
    lines.insert(at, head + root.references.map(to => names[to]))
  }

  if style.has_markers {
    lines.insert(0, ["begin"])
    lines.push(["end"])
  }

  if not style.is_untidy {
    return lines.map(words => words.join(" ") + "\n").join("").into_bytes()
  }

  var text: Text = ["", "\u{feff}"][rng.below(2)]
  for words in lines {
    text.add(["", "", "\n", " \r\n", "# object {names[0]} 1\n", "\t"][rng.below(6)])
    text.add(words.join([" ", " ", "\t", " \r "][rng.below(4)]))
    text.add(["\n", "\n", "\r\n", " \n"][rng.below(4)])
  }

  if rng.below(2) == 0 { _ = text.pop() }
  text.into_bytes()
}

// Its lines are of many lengths, and its sizes have from 1 to 16 digits.
fn varied_world(edit rng: random.Rng) -> World {
  var world = model.random_world(u64(rng.below(1 << 40)), root_count: rng.below(6))
  count = world.objects.size
  for edit object in world.objects {
    object.size = rng.below(10.pow(1 + rng.below(16)))
    if rng.below(20) == 0 {
      object.references = List.filled_by(rng.below(40), _ => Size(rng.below(count)))
    }
  }

  for edit root in world.roots {
    if rng.below(2) == 0 {
      root.references = List.filled_by(rng.below(80), _ => Size(rng.below(count)))
    }
  }

  world
}

fn any_style(edit rng: random.Rng) -> Style {
  Style {
    width: [32, 40, 63, 64][rng.below(4)],
    is_sorted: rng.below(2) == 0,
    is_untidy: rng.below(2) == 0,
    has_markers: rng.below(2) == 0,
  }
}

fn any_strides(edit rng: random.Rng) -> Strides {
  Strides {
    job: [20, 200, 9000][rng.below(3)] + rng.below(200),
    window: 400 + rng.below(600),
    margin: 200,  // A line is only cut after its first reference.
  }
}

fn read_text(text: [u8], strides: Strides = Strides {}) -> Store? {
  read_store(Source.bytes(text), text.size, strides, tile_bits: 3)
}

test "reads what the plain reader does, wherever the jobs and chunks are cut" (seed: u64) {
  var rng = random.new(seed)
  world = varied_world(edit rng)
  style = any_style(edit rng)
  text = write(edit rng, world, style)
  found = read_text(text, any_strides(edit rng)) else panic("the quick reader gave up")
  samples.expect_same(found, parsing.parse(text))
}

// If the plain reader would refuse the listing, the quick one has to give up.
fn expect_plain_store(text: [u8], strides: Strides) {
  if read_text(text, strides) is some(found) { samples.expect_same(found, parsing.parse(text)) }
}

test "never accepts a damaged listing as anything but what the plain reader makes of it" (
  seed: u64,
) {
  var rng = random.new(seed)
  world = varied_world(edit rng)
  style = any_style(edit rng)
  whole = write(edit rng, world, style)
  for _ in 0..10 {
    var text = copy whole
    at = rng.below(text.size)
    byte = if rng.below(4) == 0 { u8(rng.below(256)) } else { " \n\r\t#0af:gA"[rng.below(11)] }
    match rng.below(5) {
      0 => text[at] = byte
      1 => text.insert(at, byte)
      2 => text.remove_range(at, min(at + [1, 1, 70][rng.below(3)], text.size))
      3 => text.truncate(at)
      else => text.replace_range(at, at, List.filled(rng.below(700), byte))
    }

    expect_plain_store(text, any_strides(edit rng))
  }
}

fn any_comment(edit rng: random.Rng) -> List<u8> {
  pieces = ["\r", "\r", " ", "\t", "#", "end", "release x protected", "\u{0}", "\u{c}", "\u{a0}"]
  rest = List.filled_by(rng.below(5), _ => pieces[rng.below(pieces.size)]).join("")
  concat([["", " ", "\r", "\t\r "][rng.below(4)], "#", rest])
}

// How many lines with something on them an editor shows, if it also breaks at a carriage return.
fn lines_shown(line: [u8]) -> Int {
  line.split('\r').filter(part => part.any(byte => byte != ' ' and byte != '\t')).size
}

test "both readers skip a comment anywhere, unless it would be shown as several lines" (seed: u64) {
  var rng = random.new(seed)
  world = varied_world(edit rng)
  style = any_style(edit rng)
  marked = write(edit rng, world, style)
  bare = marked.strip_prefix("\u{feff}") else marked
  var lines = bare.split('\n').map(line => copy line)
  for _ in 0..=rng.below(3) {
    at = [0, lines.size, rng.below(lines.size)][rng.below(3)]
    lines.insert(at, any_comment(edit rng))
  }

  text = lines.join("\n")
  found = read_text(text, any_strides(edit rng))
  if lines.find_where(line => line.has('#') and lines_shown(line) > 1) is some(at) {
    expect found is none
    _ = parsing.parse(text) catch faults.Invalid(fault) {
      expect fault.line == at + 1 and fault.problem.message.contains("carriage return")
      return
    }

    panic("the listing was accepted")
  }

  samples.expect_same(parsing.parse(text).to_store(), parsing.parse(bare))
  samples.expect_same(found else panic("the quick reader gave up"), parsing.parse(bare))
}

const a = "a".repeat(64)
const b = "b".repeat(64)

test "leaves every kind of fault to the plain reader" {
  most = Int.max_value()
  fault = each(
    "blob {b} 1",
    "object",
    "object\n{b} 1",
    "object {b}",
    "object {b} -1",
    "object {b} 1x",
    "object {b} 9223372036854775808",
    "object {b} {most}",
    "object {a} 1",
    "object {b} 1 {a}a",
    "object {b} 1 {a[1..]}",
    "object {b} 1 {a.upper_ascii()}",
    "release",
    "release s",
    "release s\u{1b} 1",
    "release r 1",
    "release s {most}",
    "release s 1 {b}",
    "begin",
    "end",
    "begin\nend",
  )
  valid = "release r 1 {a}\nobject {a} 1\n"
  strides = Strides { job: each(16, 1000), window: 256, margin: 128 }
  expect read_text(valid, strides) is not none and read_text("{valid}{fault}", strides) is none
  expect parsing.parse("{valid}{fault}") fails faults.Invalid { .. }
}

// The long lines are cut between chunks.
test "accepts begin and end just where the plain reader does" {
  long = " {a}".repeat(30)
  others: List<Text> = ["begin", "end", "end x", "end{" ".repeat(600)}x", "ending", "# end", ""]
  strides = Strides { job: each(16, 400, 9000), window: 256, margin: 128 }
  entries: List<Text> = ["release r 1{long}", "object {a} 1", "release s 1{long}"]
  (first, second) = (each(0..=3), each(0..=4))
  for (one, another) in others.flat_map(one => others.map(another => (one, another))) {
    var lines = copy entries
    lines.insert(first, one)
    lines.insert(second, another)
    text = lines.join("\n")
    expected = parsing.parse(text) catch _ {
      expect read_text(text, strides) is none
      continue
    }

    samples.expect_same(read_text(text, strides) else panic("the quick reader gave up"), expected)
  }
}

test "leaves a listing that's cut at any byte before its end to the plain reader" {
  text = "begin\nobject {a} 1\nrelease r 1{" {a}".repeat(12)}\nobject {b} 2 {a}\n# end\nend"
  strides = Strides { job: each(16, 150, 9000), window: 400, margin: 200 }
  expect read_text(text, strides) is not none
  for size in 0..text.size { expect read_text(text[..size], strides) is none }
}

test "leaves names of another form, or of two widths, to the plain reader" {
  name = each("b", b[..40], "{b}b", b.upper_ascii())
  expect read_text("object {a} 1\nobject {name} 1", Strides { job: each(16, 1000) }) is none
}

test "leaves a listing with too many words to the plain reader" {
  text = "release r 1 {a} {a}\nobject {a} 1"
  expect read_store(Source.bytes(text.bytes), text.size, max_words: 8) is not none
  expect read_store(Source.bytes(text.bytes), text.size, max_words: 7) is none
  commented = "# a comment\n{text}"
  expect read_store(Source.bytes(commented.bytes), commented.size, max_words: 10) is none
}

test "skips long releases in the first pass, and still finds an object that hides among them" {
  long = " {a}".repeat(100)
  text = "release r 1{long}\n{each("", "object {b} 7\n")}release s 1{long}\nobject {a} 1\n"
  strides = Strides { job: 3000, window: 512, margin: 128 }
  expect plan_jobs(Source.bytes(text.bytes), text.size, strides, may_skip: true)[0].is_skipped
  samples.expect_same(
    read_text(text, strides) else panic("the quick reader gave up"),
    parsing.parse(text),
  )
}

test "finds a begin, an end or a faulty comment that hides among long releases" {
  long = " {a}".repeat(100)
  text = "release r 1{long}\n{each("begin", "end", "#\rx")}\nrelease s 1{long}\nobject {a} 1\n"
  strides = Strides { job: 3000, window: 512, margin: 128 }
  expect plan_jobs(Source.bytes(text.bytes), text.size, strides, may_skip: true)[0].is_skipped
  expect read_text(text, strides) is none
}

// The releases are long enough to be skipped, and each is a few changes or many from the one
// before.
test "reads long releases, whether or not they repeat the one before" (seed: u64) {
  var rng = random.new(seed)
  var world = varied_world(edit rng), references = List<Size>()
  count = world.objects.size
  changes = [2, 200][rng.below(2)]
  world.roots = List.filled_by(8, _ => {
    size = [0, 95, 100, 100, 100, 130][rng.below(6)]
    references.truncate(size)
    while references.size < size { references.push(rng.below(count)) }
    for _ in 0..min(changes, size) { references[rng.below(size)] = rng.below(count) }
    model.Root { cost: 1, references }
  })

  style = any_style(edit rng)
  var text = write(edit rng, world, style)
  strides = Strides { job: 3000 + rng.below(3000), window: 400 + rng.below(2000), margin: 200 }
  found = read_text(text, strides) else panic("the quick reader gave up")
  samples.expect_same(found, parsing.parse(text))

  text[rng.below(text.size)] = "0123456789:@`gABCDEFpqr"[rng.below(23)]
  expect_plain_store(text, strides)
}

test "leaves a file that has shrunk to the plain reader" {
  text = "release r 1 {a}\nobject {a} 1\n"
  expect read_store(Source.bytes(text.bytes), text.size + each(1, 100)) is none
}

// A snapshot misses a change that keeps its checksums, so the reader has to bear one.
test "a listing that changes between the passes never causes a panic" (seed: u64) {
  var rng = random.new(seed)
  world = varied_world(edit rng)
  style = any_style(edit rng)
  before = write(edit rng, world, style)
  strides = any_strides(edit rng)
  jobs = plan_jobs(Source.bytes(before), before.size, strides, may_skip: false)
  found = jobs.map(job => read_outline(Source.bytes(before), job, strides))
  objects = index_objects(found.map(one => one.0), found.filter_map(one => one.1), tile_bits: 3)
  for _ in 0..10 {
    var after = if rng.below(4) == 0 { write(edit rng, world, style) } else { copy before }
    at = rng.below(after.size)
    byte = " \n\r#0ag"[rng.below(7)]
    match rng.below(3) {
      0 => after[at] = byte
      1 => after.remove_range(at, min(at + [1, 70, 9000][rng.below(3)], after.size))
      else => after.replace_range(at, at, List.filled(rng.below(700), byte))
    }

    for i, job in jobs {
      _ = resolve(Source.bytes(after), job, found[i].0, objects, strides) catch Unusual(_) { break }
    }
  }
}
