import ./faults
import ./parsing

// The plan for a store in which each of these releases has to go.
fn plan_for(names: [Str]) -> Text {
  var text = ""
  for i, name in names {
    text.add("release {name} {1000.pow(i)} {i}\nobject {i} {1000.pow(2 * i)}\n")
  }

  store = parsing.parse(text).to_store()
  target = List.filled_by(names.size, i => 1000.pow(2 * i)).sum()
  render(store, target, planning.answer(store, target))
}

test "a name that's wide, long or itself \"drop\" is printed as it is, in its column" {
  expect plan_for(["drop", "版本一二三", "#e\u{301}"]).starts_with("""
          release          cost        frees alone     kept if spared
    drop  drop                1                  1                  1
    drop  版本一二三      1,000          1,000,000          1,000,000
    drop  #e\u{301}          1,000,000  1,000,000,000,000  1,000,000,000,000

    Plan: drop 3 of 3 releases
    """)
}

test "a name is refused, or else is the second word of the one drop line" (drawn: Char) {
  char =
    each(drawn, '\u{0}', '\u{b}', '\u{c}', '\u{1f}', '\u{7f}', '\u{85}', '\u{200e}', '\u{2028}')
  if char is ' ' | '\t' | '\r' | '\n' { return }  // These end the name.
  name = "a{char}b"
  text = plan_for([name]) catch faults.Invalid { problem: :bad_release_name, .. } { return }
  lines = text.lines().map(line => unicode.words(line).list())
  expect lines.filter(line => line.first() == "drop").map(line => line[1]) == [name[..]]
}

test "a step's number has no commas, and widens its columns if it has to" {
  store = parsing.parse("release a 1 x\nobject x 1").to_store()
  answer = planning.answer(store, 1)
  step = stepping.divide(store, answer)[0]
  lines = render(store, 1, answer, List.filled(10_000, step)).lines().map(line => "{line}")
  expect lines[0] == "      release  cost  frees alone  kept if spared   step"
  expect lines[10_000] == "drop  a           1            1               1  10000"
  expect lines[10_002] == " step  releases  cost  frees  only together  in all"
  expect lines[20_002] == "10000         1     1      1              0       1"
}
