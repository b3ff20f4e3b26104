import ./ballot { Difference, describe, differences, encode }
import ./tests/contests { mayor }

type Rotation = fixed | by_batch(size: Int, step: Int)
data Candidate { name: Text, is_incumbent: Bool }
data Nothing {}

data Contest {
  title: Text,
  candidates: List<Candidate>,
  rotation: Rotation,
  offsets: Map<Text, Int>,
  swaps: Map<(u8, u8), Nothing>,
  wards: Set<Int>,
  note: Text?,
}

fn sample() -> Contest {
  Contest {
    title: "Mayor",
    candidates: [Candidate { name: "Ada", is_incumbent: true }],
    rotation: :by_batch(size: 50, step: -1),
    offsets: Map.of_pairs<Text, Int>([("North", 3)]),
    swaps: Map.of_pairs([((u8(1), u8(2)), Nothing {})]),
    wards: Set.of([7, 4]),
    note: none,
  }
}

test "each value has a line, with the fields in alphabetical order" {
  expect describe(encode(sample())) == """
    candidates = list of 1
    candidates[0].is_incumbent = true
    candidates[0].name = "Ada"
    note = :none
    offsets = map of 1
    offsets["North"] = 3
    rotation = :by_batch
    rotation.size = 50
    rotation.step = -1
    swaps = map of 1
    swaps[#0].key.0 = 1
    swaps[#0].key.1 = 2
    swaps[#0].value = empty record
    title = "Mayor"
    wards = set of 2
    wards[0] = 4
    wards[1] = 7
    """
}

data Wards { wards: Set<Int>, seats: Map<Text, Int> }

test "a set and a map are listed in their encoded order" {
  seats = Map.of_pairs<Text, Int>([("Harbor", 1), ("North", 2), ("West", 3)])
  expect describe(encode(Wards { wards: Set.of([1, 2, 10]), seats })) == """
    seats = map of 3
    seats["West"] = 3
    seats["North"] = 2
    seats["Harbor"] = 1
    wards = set of 3
    wards[0] = 1
    wards[1] = 10
    wards[2] = 2
    """
}

type UnnamedFirst = | rot(Int, size: Int)
type UnnamedLast = | rot(size: Int, Int)

test "a value that has no name goes by its position among all of a case's values" {
  expect describe(encode(UnnamedFirst.rot(3, size: 50))) == ":rot\n0 = 3\nsize = 50"
  expect describe(encode(UnnamedLast.rot(size: 50, 3))) == ":rot\n1 = 3\nsize = 50"
}

test "every configuration can be described" (contest: Contest) {
  expect describe(encode(contest)) succeeds
}

fn record(fields: [(Str, Str)]) -> List<u8> {
  frames.pack('r', fields.map(((name, value)) => frames.pack('e', [
    copy name.bytes,
    copy value.bytes,
  ])))
}

test "a forged name can't pass for a path" {
  expect describe(record([("a.b", "i1")])) == `"a.b" = 1`
}

test "a value that isn't canonical is refused by its path" {
  bad = each("", "x", "b2", "b", "i", "i-", "i-0", "i01", "i+1", "i1x", "l\0", "c", "e")
  expect describe(record([("seats", bad)])) fails Malformed { path: "seats" }
}

test "text that isn't UTF-8, and items that repeat or are out of order, are refused" {
  expect describe(['t', 0xff]) fails Malformed { path: "" }
  expect describe(record([("b", "i1"), ("a", "i1")])) fails Malformed { path: "" }
  expect describe(record([("a", "i1"), ("a", "i2")])) fails Malformed { path: "" }
  expect describe(frames.pack('s', [encode(1), encode(1)])) fails Malformed { path: "" }
}

test "a refusal says where" {
  expect "{Malformed { path: "seats" }}" == "seats isn't canonical"
  expect "{Malformed { path: "" }}" == "this isn't a canonical encoding"
}

test "a refusal gives the whole path, whichever side of a dispute is damaged" {
  right = encode(mayor(:by_precinct))
  damaged = right.replace("i900", "i090")
  refusal = Malformed { path: "rotation.precincts[0].voters" }
  expect "{refusal}" == "rotation.precincts[0].voters isn't canonical"
  expect describe(damaged) fails Malformed { path: "rotation.precincts[0].voters" }
  expect differences(right, damaged) fails Malformed { path: "rotation.precincts[0].voters" }
  expect differences(damaged, right) fails Malformed { path: "rotation.precincts[0].voters" }
}

fn dispute(ours: [u8], theirs: [u8]) -> List<Text> {
  differences(ours, theirs).map(difference => "{difference}")
}

test "a dispute is traced to the field that differs" {
  var theirs = sample()
  theirs.candidates[0].name = "Ada "
  expect differences(encode(sample()), encode(theirs))
    == [Difference { path: "candidates[0].name", ours: `"Ada"`, theirs: `"Ada "` }]
}

test "a value that only one side has is a difference" {
  var theirs = sample()
  theirs.offsets = Map.of_pairs<Text, Int>([("South", 3)])
  expect dispute(encode(sample()), encode(theirs)) == [
    `offsets["North"]: we have 3, and they have no such value`,
    `offsets["South"]: we have no such value, and they have 3`,
  ]
}

test "values that aren't records can be compared too" {
  expect dispute(encode(1), encode<Text>("1")) == [`we have 1, and they have "1"`]
}

test "only equal configurations have no differences" (a: Contest, b: Contest) {
  expect differences(encode(a), encode(a)).is_empty()
  expect differences(encode(a), encode(b)).is_empty() == (a == b)
}

test "a change to any one bit is either refused or shown" {
  encoding = encode(sample())
  for at in 0..encoding.size {
    for bit in 0..8 {
      var damaged = copy encoding
      damaged[at] ^= u8(1) << bit
      found = differences(encoding, damaged) catch _ { continue }
      expect not found.is_empty()
    }
  }
}

fn text_keyed(keys: [Str]) -> List<u8> { encode(Map.of(keys, key => (Text(key), 1))) }

test "a name or a text can't forge another value's lines" {
  forgeries = [
    record([("a", "i1")]),
    record([("a = 1\nb", "i1")]),
    record([("a", "i1"), ("b", "i1")]),
    record([("a", "t\"\nb = \"")]),
    record([("a", "t"), ("b", "t")]),
    record([("", "i1")]),
    record([("a", "r")]),
    record([("a", "tempty record")]),
    encode<Text>("a = 1"),
    text_keyed(["a"]),
    text_keyed(["a\"] = 1\n[\"b"]),
    text_keyed(["#0"]),
    encode(Map.of_pairs([((0, 0), 1)])),
  ]

  for i, ours in forgeries {
    for j, theirs in forgeries {
      expect (describe(ours) == describe(theirs)) == (i == j)
      expect differences(ours, theirs).is_empty() == (i == j)
    }
  }
}
