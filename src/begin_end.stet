// Finds the lines `begin` and `end`, which can stand around a store's lines to show that none are
// missing.
import ./claim_terms/lines
import ./faults { Empty, Invalid, invalid }
import ./names { Word }
import ./syntax { is_skipped, separators, word_at }

// Returns the word that begins the first line, of those that aren't skipped.
fn first_line(text: [u8]) -> Word? {
  claim if result is some(word) {
    lines.is_first(text, word.start) and word == word_at(text, word.start)
  } else {
    lines.is_empty(text)
  }

  var at: Size = 0
  while at < text.size {
    invariant at == 0 or at > text.size or text[at - 1] == '\n'
    invariant every i in 0..min(at, text.size) { not lines.starts(text, i) }

    word = word_at(text, at)
    if not is_skipped(text, word) { return word }
    at += text[at..].find_or_end('\n') + 1
  }

  none
}

// Returns the word that begins the last line, of those that aren't skipped.
fn last_line(text: [u8]) -> Word? {
  claim if result is some(word) {
    lines.is_last(text, word.start) and word == word_at(text, word.start)
  } else {
    lines.is_empty(text)
  }

  var end = text.size
  loop {
    invariant every i in end..text.size { not lines.starts(text, i) }

    line_feed = text[..end].find_last('\n')
    word = word_at(text, if line_feed is some(at) { at + 1 } else { 0 })
    if not is_skipped(text, word) { return word }
    end = try line_feed
  }
}

// Whether the line that begins with this word is just `marker`.
fn is_marker(text: [u8], first: Word, marker: [u8]) -> Bool {
  proved require first == word_at(text, first.start)
  proved require every byte in marker { not separators.has(byte) }
  claim result == lines.says(text, first.start, marker)

  first.bytes(text) == marker and word_at(text, first.end).is_empty()
}

// Returns where the store's own lines start and stop, which leaves out any `begin` and `end`.
pub fn find_store(text: [u8]) -> (Size, Size) {
  claim (fails Empty) == lines.is_empty(text)
  claim (fails Invalid { problem: :cut_short, .. }) == lines.is_cut_short(text)

  // No other line is left out.
  claim if succeeds and lines.opens(text) {
    lines.is_first(text, result.0 - "begin".size) and lines.is_last(text, result.1)
  }

  claim if succeeds and not lines.opens(text) { result == (0, text.size) }

  first = first_line(text) else fail Empty {}
  if not is_marker(text, first, "begin") { return (0, text.size) }
  last = last_line(text) else panic("there's a first line")
  if not is_marker(text, last, "end") {
    fail invalid(text, Word { start: last.start, end: last.start }, :cut_short)
  }

  (first.end, last.start)
}
