// The seed and the order that a record draws.

import ballot { decode, draw, seed_of }
import ./contests { Offsets, Race, Seats, Slate, printed_draw, race }

test "README.md's example has its published draw, and so does one with no candidates" {
  expect printed_draw(race()) == "499cbd7e4fd037c2ba36f0b7057d4c6a: Ben, Ada, Cleo"
  expect printed_draw(Race { ..race(), candidates: [] }) == "e6cd2d0fc9fe654b8fcc961fed742c2d: "
}

test "the seed is the start of the SHA-256 digest" {
  expect seed_of("abc").hex(32) == "ba7816bf8f01cfea414140de5dae2223"
}

test "a draw has each candidate once" (slate: Slate) {
  expect draw(slate).order.sorted() == slate.names.sorted()
}

test "an observer who decodes the bytes repeats the draw" (slate: Slate) {
  published = draw(slate)
  expect draw(decode<Slate>(published.encoding)) == published
}

test "two candidates who share a name both get a place" {
  expect draw(Slate { names: ["Lee", "Kim", "Lee"], rounds: [] }).order.count(name => name == "Lee")
    == 2
}

test "every candidate gets every place about equally often" {
  var counts = Map<(Text, Int), Int>()
  for total in 0..5000 {
    slate = Slate { names: ["A", "B", "C", "D", "E"], rounds: [[Seats { open: 0, total }]] }
    for place, name in draw(slate).order { counts.increment((name, place)) }
  }

  // A count's standard deviation is 28, so this allows four of those.
  expect counts.size == 25
  expect counts.all((_, count) => 888 <= count <= 1112)
}

test "equal configurations draw alike, however their maps were filled" (offsets: Offsets) {
  var refilled = Offsets { by_precinct: Map(), names: offsets.names }
  for entry in reverse offsets.by_precinct.entry_list() {
    refilled.by_precinct.put(entry.key, Set.of(entry.value.keys().reversed()))
  }

  expect refilled == offsets
  expect draw(refilled) == draw(offsets)
}
