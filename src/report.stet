// Words an answer. Each release to drop gets a line whose first word is "drop", for scripts.
part proofs/report

import unicode
import ./marking { Freed }
import ./planning { Answer, Breakdown }
import ./stepping { Step }
import ./store { Name, Store }
import ./verifying { Drop, Plan }

spec fn words(line: [u8]) -> List<List<u8>> { line.parts(' ').filter(word => word.size > 0) }

spec fn named_in(line: [u8]) -> List<List<u8>> {
  if words(line).first() == "drop" { [words(line).get(1) else []] } else { [] }
}

// What a script deletes: the second word of each line whose first is "drop".
pub spec fn names_in(lines: [List<u8>]) -> List<List<u8>> { lines.flat_map(line => named_in(line)) }

spec fn name_of(store: Store, release: Int) -> List<u8> {
  if store.releases.get(release) is some(found) { found.name } else { [] }
}

spec fn in_table_order(plan: Plan, steps: [Step]) -> List<Size> {
  if steps.size == 0 { plan.releases() } else { stepping.releases_in(steps) }
}

spec fn gives_bytes(line: [u8], heading: [u8], freed: Freed) -> Bool {
  line.starts_with(heading + decimal_with_commas(freed.bytes) + " ")
}

// Whether the text names just the answer's releases to drop, and gives its number of bytes.
pub spec fn tells(text: [u8], store: Store, answer: Answer, steps: [Step]) -> Bool {
  are_lines_for(text.parts('\n'), store, answer, steps)
}

spec fn are_lines_for(lines: [List<u8>], store: Store, answer: Answer, steps: [Step]) -> Bool {
  names = names_in(lines)
  match answer {
    :plan(plan, _, _) => names == in_table_order(plan, steps).map(one => name_of(store, one))
      and any line in lines { gives_bytes(line, "Frees: ", plan.freed) }
    :impossible(most) => names.size == 0
      and any line in lines { gives_bytes(line, "At most: ", most) }
  }
}

// A script that deletes what's printed never deletes a protected release.
pub proof fn never_names_protected(
  text: [u8],
  store: Store,
  target: Int,
  answer: Answer,
  steps: [Step],
) {
  require planning.is_right(store, target, answer), tells(text, store, answer, steps)
  require steps.size == 0 or stepping.are_right(store, answer, steps)
  claim every release in store.releases {
    release.cost is not none or not names_in(text.parts('\n')).has(release.name)
  }
}

fn describe(heading: Str, freed: Freed) -> Text {
  claim gives_bytes(result, heading, freed) and (heading.has('\n') or not result.has('\n'))

  "{heading}{freed.bytes.with_noun("byte")} in {freed.objects.with_noun("object")}, verified by marking."
}

fn cost_of(store: Store, release: Size) -> Int {
  store.releases[release].cost else panic("a plan drops no protected release")
}

// A row's right-aligned columns.
type Cells = List<Text> where it.size > 0 and it.all(cell => not cell.has('\n'))

fn widths_of(rows: [Cells]) -> List<Int> {
  var widths = List.filled(rows[0].size, 0)
  for cells in rows {
    for i, cell in cells { widths[i] = max(widths[i], cell.size) }
  }

  widths
}

// Lays the cells out two spaces apart, in columns of these widths.
fn aligned(cells: Cells, widths: [Int]) -> Text {
  claim not result.has('\n')

  var text = "{blanks(widths[0] - cells[0].size)}{cells[0]}"
  for i in 1..cells.size { text.add("  {blanks(widths[i] - cells[i].size)}{cells[i]}") }

  text
}

// The drop table's columns after the word "drop".
data Row { name: Name, cells: Cells }

fn Row.text(self, name_width: Int, widths: [Int]) -> Text {
  claim not result.has('\n') and result.starts_with(@name + " ")

  "{@name}{blanks(name_width - unicode.display_width(@name))}  {aligned(@cells, widths)}"
}

fn blanks(count: Int) -> Text {
  claim every byte in result.bytes { byte == ' ' }

  "".pad_start(count)
}

fn drop_row(store: Store, parts: Breakdown, drop: Drop) -> Row {
  Row {
    name: store.releases[drop.release].name,
    cells: [
      cost_of(store, drop.release).with_commas(),
      parts.alone[drop.release].with_commas(),
      drop.at_stake.with_commas(),
    ],
  }
}

// Returns the table's headings, and then a line for each row.
fn drop_table(headings: Cells, rows: [Row]) -> List<Text> {
  claim are_lines(result) and names_in(result) == rows.map(row => row.name.bytes)

  top = Row { name: "release", cells: headings }
  widths = widths_of([headings] + rows.map(row => row.cells))
  var name_width = top.name.size
  for row in rows {
    name_width = max(name_width, unicode.display_width(row.name))
  }

  var lines: List<Text> = ["      {top.text(name_width, widths)}"]
  proof names_nothing(lines[0], 6)
  for i, row in rows {
    invariant are_lines(lines) and names_in(lines) == rows[..i].map(done => done.name.bytes)

    text = row.text(name_width, widths)
    proof names_release(row.name, text)
    lines.push("drop  {text}")
  }

  lines
}

const drop_headings: Cells = ["cost", "frees alone", "kept if spared"]

fn plan_table(store: Store, plan: Plan, parts: Breakdown) -> List<Text> {
  claim are_lines(result)
  claim names_in(result) == plan.releases().map(release => name_of(store, release))

  var rows = List<Row>()
  for i, drop in plan.drops {
    invariant rows.size == i
      and every k, row in rows { row.name == name_of(store, plan.drops[k].release) }

    rows.push(drop_row(store, parts, drop))
  }

  drop_table(drop_headings, rows)
}

// The same table, by step, and with a column for the step's number.
fn stepped_table(store: Store, plan: Plan, parts: Breakdown, steps: [Step]) -> List<Text> {
  var rows = List<Row>()
  for i, step in steps {
    for release in step.releases {
      drop = plan.drops.first_where(one => one.release == release)
        else panic("a step has only the plan's releases")
      row = drop_row(store, parts, drop)
      rows.push(Row { ..row, cells: row.cells + ["{i + 1}"] })
    }
  }

  drop_table(drop_headings + ["step"], rows)
}

fn step_table(steps: [Step]) -> List<Text> {
  var rows: List<Cells> = [["step", "releases", "cost", "frees", "only together", "in all"]]
  for i, step in steps {
    rows.push([
      "{i + 1}",
      step.releases.size.with_commas(),
      step.value.cost.with_commas(),
      step.value.bytes.with_commas(),
      step.only_together.with_commas(),
      step.in_all.with_commas(),
    ])
  }

  widths = widths_of(rows)
  rows.map(cells => aligned(cells, widths))
}

// Each table has a blank line after it.
fn tables(store: Store, plan: Plan, parts: Breakdown, steps: [Step]) -> List<Text> {
  if not steps.is_empty() {
    stepped_table(store, plan, parts, steps) + [""] + step_table(steps) + [""]
  } else if not plan.drops.is_empty() {
    plan_table(store, plan, parts) + [""]
  } else {
    []
  }
}

fn plan_summary(store: Store, target: Int, plan: Plan, parts: Breakdown) -> List<Text> {
  claim are_notes(result) and any line in result { gives_bytes(line, "Frees: ", plan.freed) }

  cost = plan.drops.sum(drop => cost_of(store, drop.release))
  alone = plan.drops.sum(drop => parts.alone[drop.release])
  shared = plan.freed.bytes - alone - parts.garbage
  releases = store.releases.size.with_noun("release")
  [
    "Plan: drop {plan.drops.size.with_commas()} of {releases}, at a cost of {cost.with_commas()}.",
    "Target: {target.with_noun("byte")}.",
    describe("Frees: ", plan.freed),
    "  {shared.with_noun("byte")} shared among the dropped releases",
    "  {alone.with_noun("byte")} held by one of them alone",
    "  {parts.garbage.with_noun("byte")} that no release reaches",
  ]
}

fn refusal(target: Int, most: Freed) -> List<Text> {
  claim never panics
  claim are_notes(result) and any line in result { gives_bytes(line, "At most: ", most) }

  [
    "Impossible: even dropping every unprotected release misses the target.",
    "Target: {target.with_noun("byte")}.",
    describe("At most: ", most),
  ]
}

fn lines_for(store: Store, target: Int, answer: Answer, steps: [Step]) -> List<Text> {
  claim are_lines(result) and are_lines_for(result, store, answer, steps)

  match answer {
    :plan(plan, parts, _) => {
      summary = plan_summary(store, target, plan, parts)
      proof notes_name_nothing(summary)
      tables(store, plan, parts, steps) + summary
    }
    :impossible(most) => {
      lines = refusal(target, most)
      proof notes_name_nothing(lines)
      lines
    }
  }
}

pub fn render(store: Store, target: Int, answer: Answer, steps: [Step] = []) -> Text {
  claim tells(result, store, answer, steps)

  lines = lines_for(store, target, answer, steps)
  var text = ""
  for i, line in lines {
    invariant is_text_of(text, lines[..i])

    proof adds_line(text, lines[..i], line)
    text.add("{line}\n")
  }

  text
}
