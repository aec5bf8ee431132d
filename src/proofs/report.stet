// Why a script finds just the plan's names in its text.
part of report

spec fn are_lines(lines: [List<u8>]) -> Bool {
  every line in lines { not line.has('\n') }
}

// Whether the line's first word begins at `indent`, and not with a d.
spec fn is_note(line: [u8], indent: Int) -> Bool {
  0 <= indent < line.size
    and line[indent] != ' '
    and line[indent] != 'd'
    and every at in 0..indent { line[at] == ' ' }
}

spec fn are_notes(lines: [List<u8>]) -> Bool {
  are_lines(lines) and every line in lines { is_note(line, 0) or is_note(line, 2) }
}

proof fn splits_words(a: [u8], b: [u8]) {
  require not a.has(' ')
  claim words(a + " " + b) == (if a.size > 0 { [a] } else { [] }) + words(b)
}

proof fn names_nothing(line: [u8], indent: Int) {
  require is_note(line, indent)
  decreases indent
  claim words(line).first() != "drop"

  if indent > 0 {
    splits_words([], line[1..])
    names_nothing(line[1..], indent - 1)
  }
}

proof fn notes_name_nothing(lines: [List<u8>]) {
  require are_notes(lines)
  claim names_in(lines).size == 0

  prove every line in lines { named_in(line).size == 0 } by {
    names_nothing(line, if is_note(line, 0) { 0 } else { 2 })
  }
}

proof fn names_release(name: [u8], row: [u8]) {
  require name.size > 0, not name.has(' '), row.starts_with(name + " ")
  claim named_in("drop  " + row) == [name]

  splits_words("drop", " " + row)
  splits_words(name, row[name.size + 1..])
}

spec fn is_word(text: [u8]) -> Bool { text.size > 0 and not text.has(' ') }

proof fn begins_with_word(indent: [u8], word: [u8], line: [u8]) {
  require is_word(word), line.starts_with(indent + word + " "), every byte in indent { byte == ' ' }
  decreases indent.size
  claim words(line).first() == word

  if indent.size > 0 {
    splits_words([], line[1..])
    begins_with_word(indent[1..], word, line[1..])
  } else {
    splits_words(word, line[word.size + 1..])
  }
}

spec fn are_rows_for(rows: [Row], store: Store, releases: [Size]) -> Bool {
  rows.size == releases.size and every k, row in rows { row.name == name_of(store, releases[k]) }
}

spec fn have_number(rows: [Row], store: Store, releases: [Size], number: Int) -> Bool {
  every release in releases {
    any row in rows {
      row.name == name_of(store, release) and last_of(row.cells) == signed_decimal(number)
    }
  }
}

spec fn is_text_of(text: [u8], lines: [List<u8>]) -> Bool {
  (text.size == 0 or text[text.size - 1] == '\n') and text.parts('\n') == lines + [[]]
}

proof fn adds_line(text: [u8], lines: [List<u8>], line: [u8]) {
  require is_text_of(text, lines), not line.has('\n')
  claim is_text_of(text + line + "\n", lines + [line])

  if text.size > 0 {
    spec before = text[..text.size - 1]
    parts_join(before, '\n', [])
  }
}
