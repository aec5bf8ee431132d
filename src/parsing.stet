// Reads the text that describes a store. Its lines can come in any order:
//
//     object NAME SIZE [OBJECT...]
//     release NAME COST|protected [OBJECT...]
//
// To show that none are missing, they can stand between the lines `begin` and `end`.
//
// This is the plain reader, which takes any listing. src/quick.stet is quicker for most large ones.
import graph { Graph }
import parallel
import ./begin_end
import ./claim_terms/lines
import ./faults { Empty, Invalid, Problem, invalid }
import ./listing { Listing }
import ./names { Index, Word }
import ./store { Amount, Release }
import ./syntax { check_comment, is_skipped, max_words, read_release, separators, word_at }

// The work is shared among the cores in jobs of this size.
const bytes_per_job = 1 << 20
const objects_per_job = 2048

// What each line declares, apart from its references. The names are kept to find those later.
data Entries {
  object_names: List<Word> = [],
  sizes: List<Amount> = [],
  release_names: List<Word> = [],
  releases: List<Release> = [],
}

// Reads the line that begins with `kind`.
fn Entries.add_line(edit self, text: [u8], kind: Word) {
  is_object = kind.bytes(text) == "object"
  if not is_object and kind.bytes(text) != "release" { fail invalid(text, kind, :unknown_kind) }
  name = word_at(text, kind.end)
  if name.is_empty() { fail invalid(text, name, :missing_name) }

  value = word_at(text, name.end)
  if is_object {
    @sizes.push(value.bytes(text).parse_digits(10) else fail invalid(text, value, :bad_size))
    @object_names.push(name)
  } else {
    @releases.push(read_release(text, name, value))
    @release_names.push(name)
  }
}

// Reads the lines that begin in `from..to`.
fn read_piece(text: [u8], from: Size, to: Size) -> Entries {
  var entries = Entries {}
  var at = if from == 0 { 0 } else { from + text[from - 1..to].find_or_end('\n') }
  while at < to {
    kind = word_at(text, at)
    if is_skipped(text, kind) { check_comment(text, kind) } else { entries.add_line(text, kind) }
    at += text[at..].find_or_end('\n') + 1
  }

  entries
}

fn read_entries(text: [u8], piece_size: Size, from: Size = 0) -> Entries {
  pieces = parallel.filled_by((text.size - from).ceil_div(piece_size), i => {
    read_piece(text, from + i * piece_size, min(from + (i + 1) * piece_size, text.size))
  })

  var entries = Entries {}
  for piece in take pieces {
    entries.object_names.extend(piece.object_names)
    entries.sizes.extend(piece.sizes)
    entries.release_names.extend(piece.release_names)
    entries.releases.extend(piece.releases)
  }

  entries
}

// Checks the comments among the lines that begin in `from..to`, and no other line.
fn check_comments(text: [u8], from: Size, to: Size) {
  var at = from
  while at < to {
    check_comment(text, word_at(text, at))
    at += text[at..].find_or_end('\n') + 1
  }
}

// Reads the store's lines, which are `from..to`, and checks the comments before `begin` and after
// `end`. The three parts are taken in the listing's order, so the first malformed line is reported.
fn read_lines(text: [u8], from: Size, to: Size) -> Entries {
  check_comments(text, 0, from)
  entries = read_entries(text[..to], bytes_per_job, from)
  check_comments(text, to, text.size)
  entries
}

// After this, no sum of sizes or of costs can overflow.
fn check_totals(text: [u8], entries: Entries) {
  var bytes = 0, cost = 0
  for i, size in entries.sizes {
    bytes =
      bytes.checked_add(size) else fail invalid(text, entries.object_names[i], :too_many_bytes)
  }

  for i, release in entries.releases {
    more = release.cost else continue
    cost = cost.checked_add(more) else fail invalid(text, entries.release_names[i], :too_costly)
  }
}

fn index_names(text: [u8], words: [Word], if_repeated: Problem) -> Index {
  Index(text, words) catch e { fail invalid(text, e.word, if_repeated) }
}

// Returns a node for each of the lines that declare these names, with its references as edges.
fn read_links(text: [u8], objects: Index, declared: [Word]) -> Graph {
  var references = List<Word>(), ends = List<Size>()
  for name in declared {
    var word = word_at(text, word_at(text, name.end).end)
    while not word.is_empty() {
      references.push(word)
      word = word_at(text, word.end)
    }

    ends.push(references.size)
  }

  numbers = objects.find_all(references) catch e { fail invalid(text, e.word, :missing_object) }
  var links = Graph.new()
  for end in ends {
    for number in numbers[links.targets.size..end] { links.add(number) }
    links.end_node()
  }

  links
}

fn read_all_links(text: [u8], entries: Entries) -> Graph {
  objects = index_names(text, entries.object_names, :repeated_object)

  // A release's line can be very long, so each is a job of its own.
  jobs =
    entries.object_names.chunks(objects_per_job).list() + entries.release_names.chunks(1).list()
  var links = Graph.new()
  for piece in parallel.map(jobs, declared => read_links(text, objects, declared)) {
    links.append(piece)
  }

  links
}

// Every node and edge takes a word of the listing, so this keeps them within what a Graph holds.
fn check_length(text: [u8], limit: Size, from: Size = 0) {
  if text.size <= 2 * limit { return }
  var word = Word { start: from, end: from }
  for _ in 0..=limit { word = word_at(text, text.skip(word.end, separators)) }
  if not word.is_empty() { fail invalid(text, word, :too_large) }
}

// Only one fault is reported, and the order of these calls decides which. First comes a listing
// that's empty, cut short or too long, then a malformed line, and then lines that don't fit
// together.
pub fn parse(input: [u8]) -> Listing {
  spec unmarked = input.strip_prefix("\u{feff}") else input
  claim if lines.is_empty(unmarked) { fails Empty }
  claim if lines.is_cut_short(unmarked) { fails Invalid { problem: :cut_short, .. } }

  text = input.strip_prefix("\u{feff}") else input
  (from, to) = begin_end.find_store(text)
  check_length(text[..to], max_words, from)
  entries = read_lines(text, from, to)
  check_totals(text, entries)
  _ = index_names(text, entries.release_names, :repeated_release)
  links = read_all_links(text, entries)
  Listing { sizes: entries.sizes, releases: entries.releases, links }
}
