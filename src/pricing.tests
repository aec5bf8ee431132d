fn change(value: [u8]) -> Change { parse(value) else panic("the value is well formed") }

test "a value is split at its last =" {
  expect parse("v1=0") == Change { pattern: "v1", cost: 0 }
  expect parse("env=qa=007") == Change { pattern: "env=qa", cost: 7 }
  expect parse("==2") == Change { pattern: "=", cost: 2 }
}

test "a value needs a pattern, an = and digits" {
  expect parse(each("", "v1", "5", "=", "=5", "v1=5=")) is none
  cost = each("", "cheap", "protected", "-1", "-0", "+1", "1.0", "1e3", "1,000", " 1", "1 ", "٣")
  expect parse("v1={cost}") is none
}

test "a cost may have any number of digits" {
  expect change("v1={"0".repeat(30)}9223372036854775807").cost == Int.max_value()
  expect change("v1=9223372036854775808").cost is none
  expect parse("v1=9223372036854775808x") is none
}

test "only a * at the end stands for the rest of a name" {
  names: List<Text> = ["v", "v1", "v10", "V1", "xv1", "v*", "v*x", "v1x", "*"]
  (pattern, matched) = each(
    ("*", "v v1 v10 V1 xv1 v* v*x v1x *"),
    ("v1", "v1"),
    ("v1*", "v1 v10 v1x"),
    ("v*x", "v*x"),
    ("v**", "v* v*x"),
    ("**", "*"),
    ("*1", ""),
    ("v?", ""),
  )
  expect names.filter(name => change("{pattern}=1").matches(name)).join(" ") == matched
}

test "names are compared byte for byte" {
  expect not change("caf\u{e9}=1").matches("cafe\u{301}")
  expect change(concat(["caf\u{e9}".bytes[..4], "*=1"])).matches("caf\u{e8}")
}
