test shown_text {
  `Al "Bud" \ Jr`  => `"Al \"Bud\" \\ Jr"`
  "a\nb\tc"        => `"a\u{a}b\u{9}c"`
  "Zo\u{eb}"       => "\"Zo\u{eb}\" (\"Zo\\u\{eb}\")"
  "Zoe\u{308}"     => "\"Zoe\u{308}\" (\"Zoe\\u\{308}\")"
  "\u{202e}backed" => `"\u{202e}backed"`
}

test "a text can't pass for a number, a Bool or an escape" {
  expect scalar_text("t1") != scalar_text("i1")
  expect scalar_text("ttrue") != scalar_text("b1")
  expect scalar_text("t\\u\{a}") != scalar_text("t\n")
}
