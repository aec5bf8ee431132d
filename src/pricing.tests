import ./parsing

fn change(value: [u8]) -> Change { parse(value) else panic("the value is well formed") }

test "a value is split at its last =" {
  expect parse("v1=0") == Change { pattern: "v1", cost: 0 }
  expect parse("env=qa=007") == Change { pattern: "env=qa", cost: 7 }
  expect parse("==2") == Change { pattern: "=", cost: 2 }
}

test "a value needs a pattern, an = and digits" {
  expect parse(each("", "v1", "5", "=", "=5", "v1=5=")) is none
  cost = each("", "cheap", "protected", "-1", "-0", "+1", "1.0", "1e3", "1,000", " 1", "1 ", "٣")
  expect parse("v1={cost}") is none
}

test "a cost may have any number of digits" {
  expect change("v1={"0".repeat(30)}9223372036854775807").cost == Int.max_value()
  expect change("v1=9223372036854775808").cost is none
  expect parse("v1=9223372036854775808x") is none
}

test "only a * at the end stands for the rest of a name" {
  names: List<Text> = ["v", "v1", "v10", "V1", "xv1", "v*", "v*x", "v1x", "*"]
  (pattern, matched) = each(
    ("*", "v v1 v10 V1 xv1 v* v*x v1x *"),
    ("v1", "v1"),
    ("v1*", "v1 v10 v1x"),
    ("v*x", "v*x"),
    ("v**", "v* v*x"),
    ("**", "*"),
    ("*1", ""),
    ("v?", ""),
  )
  expect names.filter(name => change("{pattern}=1").matches(name)).join(" ") == matched
}

test "names are compared byte for byte" {
  expect not change("caf\u{e9}=1").matches("cafe\u{301}")
  expect change(concat(["caf\u{e9}".bytes[..4], "*=1"])).matches("caf\u{e8}")
}

// The costs of v1, v2, the protected v3 and w, after these changes.
fn costs_after(values: Str) -> List<Amount?> {
  given = parsing.parse("release v1 3\nrelease v2 4\nrelease v3 protected\nrelease w 5").to_store()
  apply(given, values.words().map(value => change(value))).releases.map(release => release.cost)
}

test "the last pattern that matches a release wins" {
  expect costs_after("") == [3, 4, none, 5]
  expect costs_after("v*=0 v2=9") == [0, 9, none, 5]
  expect costs_after("v2=9 v*=0") == [0, 0, none, 5]
  expect costs_after("w=1 w=2") == [3, 4, none, 2]
}

test "a protected release matches a pattern, and stays protected" {
  expect costs_after("*=1") == [1, 1, none, 1]
  expect costs_after("v3=0") == [3, 4, none, 5]
}

test "the first pattern that matches no release is refused, ahead of the total" {
  expect costs_after("v1=1 x*=1 v=1") fails :unmatched("x*")
  expect costs_after("*={Int.max_value()} v=1") fails :unmatched("v")
}

test "only the costs that releases end up with have to fit" {
  (most, huge) = (Int.max_value(), "9".repeat(30))
  expect costs_after("v1={most - 9}") == [most - 9, 4, none, 5]
  expect costs_after("v1={most - 8}") fails :too_costly
  expect costs_after("*=0 v1={huge}") fails :too_costly
  expect costs_after("*={most} v2=0 w=0") == [most, 0, none, 0]
  expect costs_after("v*={huge} v1=1 v2=2") == [1, 2, none, 5]
}
