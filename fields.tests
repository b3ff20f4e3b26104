fn written(fields: [(Str, Str)]) -> List<u8> {
  var writer = Writer.new()
  for (name, value) in fields { writer.add(name, copy value.bytes) }
  writer.finish()
}

test "a field is found by its whole name" {
  bytes = written([("seats", "2"), ("seat", "1"), ("ward", "")])
  expect find(bytes, "seat") == "1".bytes
  expect find(bytes, "seats") == "2".bytes
  expect find(bytes, "ward") == "".bytes
  expect find(bytes, "sea") is none
  expect find("not a record", "seat") is none
}

test "the order of the fields leaves no trace" (a: Text, b: Text, c: Text) {
  expect written([("a", a), ("b", b), ("c", c)]) == written([("c", c), ("a", a), ("b", b)])
}

test "a name can't borrow from its value" {
  expect written([("ab", "c")]) != written([("a", "bc")])
}
