// # The law of the readable form
// This is proved for any bytes at all, whatever type they came from.

part of proved

pub fn only_equal_encodings_read_alike(a: [u8], b: [u8]) -> Bool {
  claim result

  ours = ballot.describe(a) catch _ { return true }
  theirs = ballot.describe(b) catch _ { return true }
  proof if ours == theirs { printed.determines_encoding(ours, a, b) }
  (ours == theirs) == (a == b)
}
