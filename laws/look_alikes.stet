// # The law of quoting
// This is proved for any two names.

part of proved

// Of two names that differ only by invisible characters, by the kind of a space or by how an accent
// is composed, at least one is quoted. Every finding and refusal prints a name as this one does.
pub proof fn look_alikes_are_quoted(a: Text, b: Text) {
  claim if a != b and as_seen(a) == as_seen(b) { is_quoted(a) or is_quoted(b) }

  is_quoted_or_as_seen(a)
  is_quoted_or_as_seen(b)
}

fn is_quoted(name: Text) -> Bool {
  "{ballot.Finding<Text>.missing(name)}" == "{spelling.shown_text(name)} is missing"
}

// What a reader can tell of a name.
spec fn as_seen(name: [u8]) -> [u8] {
  unicode.nfc_spec(unicode.utf8_of_chars(visible(utf8_chars(name))))
}

spec fn visible(points: [Int]) -> [Int] {
  points
    .filter(point => not unicode.is_default_ignorable_spec(point))
    .map(point => if is_white_space(point) { ' ' } else { point })
}

spec fn is_white_space(point: Int) -> Bool {
  0 <= point < 0x11_0000 and Char.of(u32(point)) is some(char) and char.is_space()
}

proof fn is_quoted_or_as_seen(name: Text) {
  claim is_quoted(name) or as_seen(name) == name

  unicode.utf8_round_trips_text(name)
  if not is_quoted(name) {
    points = utf8_chars(name)
    chars = name.char_list()
    prove every i, char in chars { points[i] == Int(char) }
    prove unicode.nfc_spec(name) == name
    prove every point in points { not unicode.is_default_ignorable_spec(point) }
    prove every point in points { point == ' ' or not is_white_space(point) }
    prove visible(points) == points
  }
}
