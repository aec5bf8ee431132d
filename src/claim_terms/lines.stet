// What the claims mean by a listing that's empty or cut short. Nothing here runs.

spec fn is_blank(byte: u8) -> Bool { byte == ' ' or byte == '\t' or byte == '\r' }

// Whether a line that's neither blank nor a comment has its first word here.
pub spec fn starts(text: [u8], at: Int) -> Bool {
  0 <= at < text.size
    and not is_blank(text[at])
    and text[at] != '\n'
    and text[at] != '#'
    and any from in 0..=at {
      (from == 0 or text[from - 1] == '\n') and every i in from..at { is_blank(text[i]) }
    }
}

pub spec fn is_first(text: [u8], at: Int) -> Bool {
  starts(text, at) and every i in 0..at { not starts(text, i) }
}

pub spec fn is_last(text: [u8], at: Int) -> Bool {
  starts(text, at) and every i in at + 1..text.size { not starts(text, i) }
}

// Whether the line has this word here, and then only blanks.
pub spec fn says(text: [u8], at: Int, word: [u8]) -> Bool {
  0 <= at <= text.size - word.size
    and text[at..at + word.size] == word
    and any to in at + word.size..=text.size {
      (to == text.size or text[to] == '\n') and every i in at + word.size..to { is_blank(text[i]) }
    }
}

pub spec fn is_empty(text: [u8]) -> Bool {
  every at in 0..text.size { not starts(text, at) }
}

pub spec fn opens(text: [u8]) -> Bool {
  any at in 0..text.size { is_first(text, at) and says(text, at, "begin") }
}

pub spec fn closes(text: [u8]) -> Bool {
  any at in 0..text.size { is_last(text, at) and says(text, at, "end") }
}

pub spec fn is_cut_short(text: [u8]) -> Bool { opens(text) and not closes(text) }
