// The reasons to refuse a listing, and their words.
import ./names { Word }

pub table Problem  | message: Str {
  unknown_kind     | "expected \"object\" or \"release\""
  hidden_line      | "a comment goes on after a carriage return"
  missing_name     | "expected a name"
  bad_size         | "expected a size in bytes, from 0 to 2^63 - 1"
  bad_cost         | "expected \"protected\", or a cost from 0 to 2^63 - 1"
  bad_release_name | "a release's name has to be one word of printable UTF-8"
  repeated_object  | "this object is listed twice"
  repeated_release | "this release is listed twice"
  missing_object   | "this object isn't listed"
  too_many_bytes   | "the sizes add up to more than 2^63 - 1"
  too_costly       | "the costs add up to more than 2^63 - 1"
  too_large        | "the listing has more than 2^30 words"
  cut_short        | "the listing was cut short: it opens with \"begin\", but its last line isn't \"end\""
}

// A damaged listing may be one word from end to end, so an error quotes no more than this.
const max_quoted_bytes = 256

// `word` is the one that's at fault, and is empty if the line ended too soon.
pub type Invalid { pub readonly line: Int, pub readonly problem: Problem, pub readonly word: Text }
  claim @word.size <= max_quoted_bytes + "...".size

// There's nothing but blank lines and comments, as when a writer dies before it starts.
pub data Empty {}

fn quote(word: [u8]) -> Text {
  claim result.size <= max_quoted_bytes + "...".size

  // The extra bytes keep a character that crosses the limit from being taken for a damaged one.
  start = word.first_items(max_quoted_bytes + 4).utf8_lossy()
  if start.size <= max_quoted_bytes { start } else { "{start.first_bytes(max_quoted_bytes)}..." }
}

pub fn invalid(text: [u8], word: Word, problem: Problem) -> Invalid {
  line = text[..word.start].count(byte => byte == '\n') + 1
  Invalid { line, problem, word: quote(word.bytes(text)) }
}
