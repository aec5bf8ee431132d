// Words an answer. Each release to drop gets a line whose first word is "drop", for scripts.
part proofs/report

import unicode
import ./marking { Freed }
import ./planning { Answer, Breakdown }
import ./stepping { Step }
import ./store { Name, Store }
import ./verifying { Drop, Plan }

spec fn words(line: [u8]) -> List<List<u8>> { line.parts(' ').filter(word => word.size > 0) }

spec fn named_in(line: [u8]) -> List<List<u8>> {
  if words(line).first() == "drop" { [words(line).get(1) else []] } else { [] }
}

// What a script deletes: the second word of each line whose first is "drop".
pub spec fn names_in(lines: [List<u8>]) -> List<List<u8>> { lines.flat_map(line => named_in(line)) }

spec fn name_of(store: Store, release: Int) -> List<u8> {
  if store.releases.get(release) is some(found) { found.name } else { [] }
}

spec fn in_table_order(plan: Plan, steps: [Step]) -> List<Size> {
  if steps.size == 0 { plan.releases() } else { stepping.releases_in(steps) }
}

spec fn gives_bytes(line: [u8], heading: [u8], freed: Freed) -> Bool {
  line.starts_with(heading + decimal_with_commas(freed.bytes) + " ")
}

// Whether the last word of the line that drops this name is the cell.
spec fn has_drop_line(lines: [List<u8>], name: [u8], cell: [u8]) -> Bool {
  any line in lines { named_in(line) == [name] and line.ends_with(" " + cell) }
}

// Whether each release's line ends with its step's number.
spec fn gives_numbers(lines: [List<u8>], store: Store, steps: [Step]) -> Bool {
  every i, step in steps {
    every release in step.releases {
      has_drop_line(lines, name_of(store, release), signed_decimal(i + 1))
    }
  }
}

// Whether each step has a line that begins with its number, and ends with its "in all".
spec fn gives_totals(lines: [List<u8>], steps: [Step]) -> Bool {
  every i, step in steps {
    any line in lines {
      words(line).first() == signed_decimal(i + 1)
        and line.ends_with(" " + decimal_with_commas(step.in_all))
    }
  }
}

// Whether the text names just the answer's releases to drop, and gives its number of bytes. If
// there are steps, it also says which each release is in, and what a collection frees after each.
pub spec fn tells(text: [u8], store: Store, answer: Answer, steps: [Step]) -> Bool {
  are_lines_for(text.parts('\n'), store, answer, steps)
}

spec fn are_lines_for(lines: [List<u8>], store: Store, answer: Answer, steps: [Step]) -> Bool {
  names = names_in(lines)
  match answer {
    :plan(plan, _, _) => names == in_table_order(plan, steps).map(one => name_of(store, one))
      and any line in lines { gives_bytes(line, "Frees: ", plan.freed) }
      and gives_numbers(lines, store, steps)
      and gives_totals(lines, steps)
    :impossible(most) => names.size == 0
      and any line in lines { gives_bytes(line, "At most: ", most) }
  }
}

// With steps or without, a script deletes the plan's releases, once each.
pub proof fn names_the_plan(text: [u8], store: Store, answer: Answer, steps: [Step]) {
  require tells(text, store, answer, steps)
  require steps.size == 0 or stepping.are_right(store, answer, steps)
  claim if answer is :plan(plan, _, _) {
    is_permutation(names_in(text.parts('\n')), plan.releases().map(one => name_of(store, one)))
  }
}

// A script that deletes what's printed never deletes a protected release.
pub proof fn never_names_protected(
  text: [u8],
  store: Store,
  target: Int,
  answer: Answer,
  steps: [Step],
) {
  require planning.is_right(store, target, answer), tells(text, store, answer, steps)
  require steps.size == 0 or stepping.are_right(store, answer, steps)
  claim every release in store.releases {
    release.cost is not none or not names_in(text.parts('\n')).has(release.name)
  }
}

fn describe(heading: Str, freed: Freed) -> Text {
  claim gives_bytes(result, heading, freed) and (heading.has('\n') or not result.has('\n'))

  "{heading}{freed.bytes.with_noun("byte")} in {freed.objects.with_noun("object")}, verified by marking."
}

// A row's right-aligned columns.
type Cells = List<Text> where it.size > 1 and it.all(cell => not cell.has('\n'))

spec fn last_of(cells: Cells) -> List<u8> { cells[cells.size - 1] }

fn widths_of(rows: [Cells]) -> List<Int> {
  var widths = List.filled(rows[0].size, 0)
  for cells in rows {
    for i, cell in cells { widths[i] = max(widths[i], cell.size) }
  }

  widths
}

// Lays the cells out two spaces apart, in columns of these widths.
fn aligned(cells: Cells, widths: [Int]) -> Text {
  claim not result.has('\n') and result.ends_with(" " + last_of(cells))
  claim if is_word(cells[0]) { words(result).first() == cells[0].bytes }

  indent = blanks(widths[0] - cells[0].size)
  var text = "{indent}{cells[0]}"
  spec start = text.bytes
  for i in 1..cells.size {
    invariant not text.has('\n') and (i == 1 or text.ends_with(" " + cells[i - 1].bytes))
    invariant if i == 1 { text.bytes == start } else { text.starts_with(start + " ") }

    text.add("  {blanks(widths[i] - cells[i].size)}{cells[i]}")
  }

  proof if is_word(cells[0]) { begins_with_word(indent, cells[0], text) }
  text
}

// The drop table's columns after the word "drop".
data Row { name: Name, cells: Cells }

fn Row.text(self, name_width: Int, widths: [Int]) -> Text {
  claim not result.has('\n') and result.starts_with(@name + " ")
  claim result.ends_with(" " + last_of(@cells))

  "{@name}{blanks(name_width - unicode.display_width(@name))}  {aligned(@cells, widths)}"
}

fn blanks(count: Int) -> Text {
  claim every byte in result.bytes { byte == ' ' }

  "".pad_start(count)
}

fn drop_row(store: Store, parts: Breakdown, drop: Drop) -> Row {
  require not store.releases[drop.release].is_protected()

  Row {
    name: store.releases[drop.release].name,
    cells: [
      store.cost(drop.release).with_commas(),
      parts.alone[drop.release].with_commas(),
      drop.at_stake.with_commas(),
    ],
  }
}

// Returns the table's headings, and then a line for each row.
fn drop_table(headings: Cells, rows: [Row]) -> List<Text> {
  claim are_lines(result) and names_in(result) == rows.map(row => row.name.bytes)
  claim every row in rows { has_drop_line(result, row.name, last_of(row.cells)) }

  top = Row { name: "release", cells: headings }
  widths = widths_of([headings] + rows.map(row => row.cells))
  var name_width = top.name.size
  for row in rows {
    name_width = max(name_width, unicode.display_width(row.name))
  }

  var lines: List<Text> = ["      {top.text(name_width, widths)}"]
  proof names_nothing(lines[0], 6)
  for i, row in rows {
    // The lines so far name just the rows so far, and end as they do.
    invariant are_lines(lines) and names_in(lines) == rows[..i].map(done => done.name.bytes)
    invariant every done in rows[..i] { has_drop_line(lines, done.name, last_of(done.cells)) }

    text = row.text(name_width, widths)
    proof names_release(row.name, text)
    lines.push("drop  {text}")
  }

  lines
}

const drop_headings: Cells = ["cost", "frees alone", "kept if spared"]

fn plan_table(store: Store, plan: Plan, parts: Breakdown) -> List<Text> {
  claim are_lines(result)
  claim names_in(result) == plan.releases().map(release => name_of(store, release))

  var rows = List<Row>()
  for i, drop in plan.drops {
    invariant rows.size == i
      and every k, row in rows { row.name == name_of(store, plan.drops[k].release) }

    rows.push(drop_row(store, parts, drop))
  }

  drop_table(drop_headings, rows)
}

// The same table, by step, and with a column for the step's number.
fn stepped_table(store: Store, plan: Plan, parts: Breakdown, steps: [Step]) -> List<Text> {
  claim are_lines(result) and gives_numbers(result, store, steps)
  claim names_in(result) == stepping.releases_in(steps).map(release => name_of(store, release))

  var rows = List<Row>()
  for i, step in steps {
    for at, release in step.releases {
      invariant are_rows_for(rows, store, stepping.releases_in(steps[..i]) + step.releases[..at])
      invariant every k in 0..i { have_number(rows, store, steps[k].releases, k + 1) }
      invariant have_number(rows, store, step.releases[..at], i + 1)

      drop = plan.drops.first_where(one => one.release == release)
        else panic("a step has only the plan's releases")
      row = drop_row(store, parts, drop)
      rows.push(Row { ..row, cells: row.cells + ["{i + 1}"] })
    }
  }

  drop_table(drop_headings + ["step"], rows)
}

fn step_table(steps: [Step]) -> List<Text> {
  claim are_lines(result) and names_in(result).size == 0 and gives_totals(result, steps)

  var rows: List<Cells> = [["step", "releases", "cost", "frees", "only together", "in all"]]
  for i, step in steps {
    invariant rows.size == i + 1
      and every cells in rows { is_word(cells[0]) and cells[0] != "drop" }
    invariant every k in 0..i {
      rows[k + 1][0].bytes == signed_decimal(k + 1)
        and last_of(rows[k + 1]) == decimal_with_commas(steps[k].in_all)
    }

    rows.push([
      "{i + 1}",
      step.releases.size.with_commas(),
      step.value.cost.with_commas(),
      step.value.bytes.with_commas(),
      step.only_together.with_commas(),
      step.in_all.with_commas(),
    ])
  }

  widths = widths_of(rows)
  rows.map(cells => aligned(cells, widths))
}

// Each table has a blank line after it.
fn tables(store: Store, plan: Plan, parts: Breakdown, steps: [Step]) -> List<Text> {
  claim are_lines(result) and gives_numbers(result, store, steps) and gives_totals(result, steps)
  claim names_in(result) == in_table_order(plan, steps).map(release => name_of(store, release))

  if not steps.is_empty() {
    stepped_table(store, plan, parts, steps) + [""] + step_table(steps) + [""]
  } else if not plan.drops.is_empty() {
    plan_table(store, plan, parts) + [""]
  } else {
    []
  }
}

fn plan_summary(store: Store, target: Int, plan: Plan, parts: Breakdown) -> List<Text> {
  claim are_notes(result) and any line in result { gives_bytes(line, "Frees: ", plan.freed) }

  cost = plan.drops.sum(drop => store.cost(drop.release))
  alone = plan.drops.sum(drop => parts.alone[drop.release])
  shared = plan.freed.bytes - alone - parts.garbage
  releases = store.releases.size.with_noun("release")
  [
    "Plan: drop {plan.drops.size.with_commas()} of {releases}, at a cost of {cost.with_commas()}.",
    "Target: {target.with_noun("byte")}.",
    describe("Frees: ", plan.freed),
    "  {shared.with_noun("byte")} shared among the dropped releases",
    "  {alone.with_noun("byte")} held by one of them alone",
    "  {parts.garbage.with_noun("byte")} that no release reaches",
  ]
}

fn impossible_summary(target: Int, most: Freed) -> List<Text> {
  claim never panics
  claim are_notes(result) and any line in result { gives_bytes(line, "At most: ", most) }

  [
    "Impossible: even dropping every unprotected release misses the target.",
    "Target: {target.with_noun("byte")}.",
    describe("At most: ", most),
  ]
}

fn lines_for(store: Store, target: Int, answer: Answer, steps: [Step]) -> List<Text> {
  claim are_lines(result) and are_lines_for(result, store, answer, steps)

  match answer {
    :plan(plan, parts, _) => {
      summary = plan_summary(store, target, plan, parts)
      proof notes_name_nothing(summary)
      tables(store, plan, parts, steps) + summary
    }
    :impossible(most) => impossible_summary(target, most)
  }
}

pub fn render(store: Store, target: Int, answer: Answer, steps: [Step] = []) -> Text {
  claim tells(result, store, answer, steps)

  lines = lines_for(store, target, answer, steps)
  var text = ""
  for i, line in lines {
    invariant is_text_of(text, lines[..i])

    proof adds_line(text, lines[..i], line)
    text.add("{line}\n")
  }

  text
}
