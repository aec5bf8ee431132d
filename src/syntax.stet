// The rules for a listing's words, comments and releases, which both readers go by.
import ./faults { invalid }
import ./names { Word }
import ./store { Release }

pub const blank = ascii_set(" \t\r")
pub const separators = ascii_set(" \t\r\n")

// A Graph holds this many nodes, and this many edges.
pub const max_words = 1 << 30

// Returns the first word from `at` on, which is empty at the end of the line.
pub inline fn word_at(text: [u8], at: Size) -> Word {
  start = text.skip(at, blank)
  Word { start, end: start + (text[start..].find_in(separators) else text.size - start) }
}

// Whether the line that begins with this word is blank or a comment.
pub fn is_skipped(text: [u8], first: Word) -> Bool { first.is_empty() or text[first.start] == '#' }

// Many editors break a line at a carriage return, and would show what follows it in a comment as a
// line of the listing. `first` begins a line, and nothing is checked unless that's a comment.
pub fn check_comment(text: [u8], first: Word) {
  if not first.bytes(text).starts_with("#") { return }
  comment = text[first.start..].cut('\n').0
  hidden = word_at(text, first.start + comment.find_or_end('\r'))
  if not hidden.is_empty() { fail invalid(text, hidden, :hidden_line) }
}

// A plan names the releases to delete, so a name has to print exactly as it is, and as one word.
fn printable(name: [u8]) -> Str? {
  text = try name.utf8()
  if text.chars.any(char => char.is_unsafe_to_print() or char.is_space()) { none } else { text }
}

pub fn read_release(text: [u8], name: Word, value: Word) -> Release {
  title = printable(name.bytes(text)) else fail invalid(text, name, :bad_release_name)
  if value.bytes(text) == "protected" { return Release { name: title, cost: none } }
  cost = value.bytes(text).parse_digits(10) else fail invalid(text, value, :bad_cost)
  Release { name: title, cost }
}
