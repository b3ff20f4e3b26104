import runtime
import sim
import tasks
import ./tests/contests { Offsets, Seats, Slate }

test "the seed is the start of the SHA-256 digest" {
  expect seed_of("abc").hex(32) == "ba7816bf8f01cfea414140de5dae2223"
}

test "a draw has each candidate once" (slate: Slate) {
  expect draw(slate).order.sorted() == slate.names.sorted()
}

test "an observer who decodes the bytes repeats the draw" (slate: Slate) {
  published = draw(slate)
  expect draw(decode<Slate>(published.encoding)) == published
}

test "two candidates who share a name both get a place" {
  expect draw(Slate { names: ["Lee", "Kim", "Lee"], rounds: [] }).order.count(name => name == "Lee")
    == 2
}

test "every candidate gets every place about equally often" {
  var counts = Map<(Text, Int), Int>()
  for total in 0..5000 {
    slate = Slate { names: ["A", "B", "C", "D", "E"], rounds: [[Seats { open: 0, total }]] }
    for place, name in draw(slate).order { counts.increment((name, place)) }
  }

  // A count's standard deviation is 28, so this allows four of those.
  expect counts.size == 25
  expect counts.all((_, count) => 888 <= count <= 1112)
}

test "equal configurations draw alike, however their maps were filled" (offsets: Offsets) {
  var refilled = Offsets { by_precinct: Map(), names: offsets.names }
  for entry in reverse offsets.by_precinct.entry_list() {
    refilled.by_precinct.put(entry.key, Set.of(entry.value.keys().reversed()))
  }

  expect refilled == offsets
  expect draw(refilled) == draw(offsets)
}

// Each of these lists its candidates by the order in which it was filled, which is a mistake.
data FirstList { lists: Map<Text, List<Text>> }
data FirstWard { wards: Box<(Int, List<Set<Text>?>)>, north: List<Text>, south: List<Text> }

FirstList is Configuration {
  fn candidates(self) -> [Text] {
    for _, list in @lists { return list }
    []
  }
}

FirstWard is Configuration {
  fn candidates(self) -> [Text] {
    if @wards.1[0] is some(set) and set.keys()[0] == "north" { @north } else { @south }
  }
}

fn first_list(keys: [Str]) -> FirstList {
  FirstList { lists: Map.of(keys, key => (Text(key), [Text("{key}1"), "{key}2"].list())) }
}

fn first_ward(wards: List<Text>) -> FirstWard {
  FirstWard { wards: Box.of((0, [some(Set.of(wards))].list())), north: ["A"], south: ["B"] }
}

test "equal records can't draw different lists from a map" {
  expect first_list(["x", "y"]) == first_list(["y", "x"])
  expect draw(first_list(["x", "y"])).order.sorted() == ["x1", "x2"]
  expect try_draw(first_list(["y", "x"])) fails :candidates_not_repeatable
}

test "nor can they choose a list by the order of a set, however deep it lies" {
  expect first_ward(["north", "south"]) == first_ward(["south", "north"])
  expect draw(first_ward(["north", "south"])).order == ["A"]
  expect try_draw(first_ward(["south", "north"])) fails :candidates_not_repeatable
}

data ByOffice { office: Text, lists: Map<Text, List<Text>> }

ByOffice is Configuration {
  fn candidates(self) -> [Text] {
    if @lists.get(@office) is some(list) { list } else { [] }
  }
}

test "a list that's found by its key is drawn, however the map was filled" {
  office: Text = each("x", "y", "z")
  a = ByOffice { office, lists: first_list(["x", "y"]).lists }
  b = ByOffice { office, lists: first_list(["y", "x"]).lists }
  if office == "z" {
    expect is_refused(a) and is_refused(b)
    return
  }

  expect draw(a) == draw(b)
  expect draw(a).order.sorted() == a.candidates()
}

test "a skipped field is refused by name" {
  expect refuse_skipped("Contest", ["memo"]) fails type_parts.Refused {
    message: "Contest can't skip memo: every field has to be encoded.",
    ..,
  }
}

type Wards = distinct Set<Int>
type Plan = fixed | in_turn(List<Plan>) | by_ward(Wards)
type Hidden { plan: Frozen<Plan> }
Hidden is Canonical { may read, build }

// This has a wrapper, a tuple, an optional and a type that contains itself, but no map or set.
type Step = Int where 1 <= it <= 99
type District = distinct Text
type Turns = fixed | swap(Int, Int) | by_batch(size: Int, step: Step) | in_turn(List<Turns>)
data Rules { district: District, turns: Turns, pinned: (Text, Int)?, note: Box<Text??> }

test "a map or a set is found inside any kind of type" {
  expect holds_map_or_set<Wards> and holds_map_or_set<Plan> and holds_map_or_set<Hidden>
  expect not holds_map_or_set<Rules>
}

test "candidates have to be in the encoding, whole and in their order" {
  encoding = encode(Slate { names: ["Ada", "Ben", "Cleo"], rounds: [] })
  expect contents.has_whole(encoding, encode<List<Text>>(["Ada", "Ben", "Cleo"]))

  others: List<Text> = each(
    ["Ada", "Ben", "Cleo", "Dana"],
    ["Ben", "Ada", "Cleo"],
    ["Ada", "Cleo"],
    ["Ada", "Ada"],
    ["Ada", "Be"],
    ["Dana"],
  )
  expect not contents.has_whole(encoding, encode(others))
}

data Entrant { name: Text, parties: Set<Text> }
data Shortlist { withdrawn: u8, qualified: u8, entrants: Box<List<Entrant>>? }

Shortlist is Configuration {
  fn candidates(self) -> [Entrant] {
    entrants = @entrants else return []
    entrants[min(Int(@withdrawn), entrants.size)..].first_items(@qualified)
  }
}

test "a slice is drawn only if it's the whole list" (shortlist: Shortlist) {
  size = shortlist.candidates().size
  if shortlist.entrants is some(entrants) and size == entrants.size {
    expect draw(shortlist).order.size == size
  } else {
    expect is_refused(shortlist)
  }
}

// Each of these has a rule that can tell equal values apart, in another kind of place.
type AscendingSet = Set<u8> where it.keys().is_sorted()
type DescendingMap = Map<u8, Bool> where it.keys().reversed().is_sorted()
data AscendingField { wards: Set<u8> } where wards.keys().is_sorted()
type AscendingCase = at_large | by_ward(List<AscendingField?>)
type AscendingPlan = by_ward(Map<Text, AscendingSet>) | in_turn(List<Box<AscendingPlan>>)
data Holding<T: Owned> { names: List<Text>, held: T }

Holding<T: Canonical + Copy> is Configuration {
  fn candidates(self) -> [Text] { @names }
}

// Returns false if `encode` and `draw` both refuse a value. Otherwise its bytes have to read back.
fn is_published<T: Canonical + Copy>(take held: T) -> Bool {
  contest = Holding { names: ["A", "B"], held }
  encoding = tasks.isolated(() => some(encode(contest))) catch _ { none }
  drawn = tasks.isolated(() => some(draw(contest).encoding)) catch _ { none }
  if encoding is some(bytes) { expect decode<Holding<T>>(bytes) == contest }
  expect drawn == encoding
  encoding is not none
}

test "whatever is encoded reads back, even if its rule depends on an order" (numbers: Set<u8>) {
  sim.allow_panics(10)
  wards = numbers.keys().sorted()
  field = AscendingField { wards: Set.of(wards) }

  // A set of numbers is read back in the order of their digits, and a map's shorter keys come
  // first.
  is_set_kept = wards.map(ward => "{ward}").is_sorted()
  expect is_published<AscendingSet>(Set.of(wards)) == is_set_kept
  expect is_published(field) == is_set_kept
  expect is_published(AscendingCase.by_ward([some(field)])) == is_set_kept
  expect is_published<DescendingMap>(Map.of(wards.reversed(), ward => (ward, true)))
    == (wards.size < 2)

  plan = AscendingPlan.by_ward(Map.of_pairs<Text, AscendingSet>([("North", Set.of(wards))]))
  expect is_published(AscendingPlan.in_turn([Box.of(plan)])) == is_set_kept
}

// Returns a draw as README.md's example prints it.
fn printed_draw<T: Configuration of Text>(contest: T) -> Text {
  drawn = draw(contest)
  "{drawn.seed.hex(32)}: {drawn.order.join(", ")}"
}

// Returns whether `draw` panics. If it does, it has to blame the list of candidates.
fn is_refused<T: Configuration + Copy>(take contest: T) -> Bool {
  sim.allow_panics(1)
  tasks.isolated(() => { _ = draw(contest) }) catch _ {
    expect runtime.last_stop() is some(stop)
      and stop.message.starts_with("the candidates aren't in the encoding")
    return true
  }

  false
}

// README.md's record. Each type that wraps it has the same bytes, and a slip in its `candidates`.
data Race { title: Text, district: Text, candidates: List<Text>, lottery: List<Int> }
type WithoutFirst = distinct Race
type WithoutLast = distinct Race
type WithoutAny = distinct Race
type TitleOnly = distinct Race
type AdaAndBen = distinct Race
type ZedOnly = distinct Race

const title_only: List<Text> = ["Mayor"]
const ada_and_ben: List<Text> = ["Ada", "Ben"]
const zed_only: List<Text> = ["Zed"]

Race is Configuration {
  fn candidates(self) -> [Text] { @candidates }
}

WithoutFirst is Configuration {
  fn candidates(self) -> [Text] { @value.candidates[1..] }
}

WithoutLast is Configuration {
  fn candidates(self) -> [Text] { @value.candidates[..2] }
}

WithoutAny is Configuration {
  fn candidates(self) -> [Text] { @value.candidates[..0] }
}

TitleOnly is Configuration {
  fn candidates(self) -> [Text] { title_only }
}

AdaAndBen is Configuration {
  fn candidates(self) -> [Text] { ada_and_ben }
}

ZedOnly is Configuration {
  fn candidates(self) -> [Text] { zed_only }
}

fn race() -> Race {
  Race {
    title: "Mayor",
    district: "Riverside",
    candidates: ["Ada", "Ben", "Cleo"],
    lottery: [4, 17, 31],
  }
}

test "README.md's example has its published draw, and so does one with no candidates" {
  expect printed_draw(race()) == "499cbd7e4fd037c2ba36f0b7057d4c6a: Ben, Ada, Cleo"
  expect printed_draw(Race { ..race(), candidates: [] }) == "e6cd2d0fc9fe654b8fcc961fed742c2d: "
}

test "part of a list isn't drawn" {
  expect is_refused(WithoutFirst(race()))
  expect is_refused(WithoutLast(race()))
  expect is_refused(WithoutAny(race()))
  expect is_refused(AdaAndBen(race()))
}

data SetOfNames { names: Set<Text> }

SetOfNames is Configuration {
  fn candidates(self) -> [Text] { ada_and_ben }
}

test "nor is a single field, a text that spells a list's bytes, or a set" {
  expect is_refused(TitleOnly(race()))

  title = "\0\0\0\0\0\0\0\x0dl\0\0\0\0\0\0\0\x04tZed"
  expect is_refused(ZedOnly(Race { ..race(), title }))
  expect is_refused(SetOfNames { names: Set.of(ada_and_ben) })
}

test "a mistyped key doesn't draw an empty ballot" {
  var lists = Map<Text, List<Text>>()
  lists.put("Mayor", ["Ada", "Ben", "Cleo"])
  lists.put("Clerk", ["Dev", "Eve"])
  expect printed_draw(ByOffice { office: "Mayor", lists })
    == "8b4143a6fc189c385edc013341e5c422: Ada, Cleo, Ben"
  expect is_refused(ByOffice { office: "mayor", lists })
}

data Withdrawals { title: Text, candidates: List<Text>, withdrawn: List<Text> }

Withdrawals is Configuration {
  fn candidates(self) -> [Text] { @candidates }
}

test "those who withdrew can be kept in a list of their own" {
  expect printed_draw(Withdrawals {
    title: "Mayor",
    candidates: ["Ben", "Cleo"],
    withdrawn: ["Ada"],
  }) == "75af0284ba622f9b2a929062848a0172: Cleo, Ben"
}

// Every kind of place where a list can be, or can seem to be. The name `l` is spelled as an empty
// list is.
type Place =
  | l
  | single(l: Bool)
  | list(List<Bool>)
  | set(Set<Bool>)
  | pair((Bool, Bool))
  | lists(Set<List<Bool>>)
  | keyed(Map<List<Bool>, Place>)
  | named(Map<Bool, Place>)
  | maybe(Box<Place>?)
  | several(List<Place>)

fn Place.has(self, wanted: [Bool]) -> Bool {
  match self {
    :l | :single(_) | :set(_) | :pair(_) => false
    :list(list) => list == wanted
    :lists(lists) => lists.any(list => list == wanted)
    :keyed(places) => places.any((key, place) => key == wanted or place.has(wanted))
    :named(places) => places.any((_, place) => place.has(wanted))
    :maybe(inner) => inner is some(place) and place.has(wanted)
    :several(places) =>
      (places.is_empty() and wanted.is_empty()) or places.any(place => place.has(wanted))
  }
}

// Every list of up to three items, so that a record can offer one whether or not it holds it.
const offers: List<List<Bool>> =
  List.filled_by(15, n => (n + 1).to_radix(2, 1).bytes[1..].map(digit => digit == '1'))

data Offering { offer: Size, spelled: Text, place: Place }

Offering is Configuration {
  fn candidates(self) -> [Bool] { offers[@offer] }
}

test "a list is drawn exactly if the record holds the whole of it" (place: Place) {
  sim.allow_panics(offers.size)
  for offer, wanted in offers {
    contest = Offering { offer, spelled: encode(wanted).utf8_lossy(), place }
    order = tasks.isolated(() => some(draw(contest).order.sorted())) catch _ { none }
    expect order == if place.has(wanted) { some(wanted.sorted()) } else { none }
  }
}

test "each of a draw's refusals can be had as a failure that says why" {
  expect try_draw(race()) == draw(race())
  expect try_draw(WithoutFirst(race())) fails :candidates_not_whole
  expect try_draw(first_list(["y", "x"])) fails :candidates_not_repeatable
  expect try_draw(Holding<AscendingSet> { names: ["A"], held: Set.of([2, 10]) }) fails :unreadable
  expect "{DrawRefusal.candidates_not_whole}"
    == "the candidates aren't one whole list in the record"
}

fn why_no_ballots<T: Rotated>(contest: T) -> Text {
  _ = draw_ballots(contest) catch refusal { return "{refusal}" }
  "it isn't refused"
}

test "a record that can't be drawn is refused for that, and not for having no plan" {
  lists = Map.of_pairs<Text, List<Text>>([("y", ["C", "D"]), ("x", ["A", "B"])])
  expect why_no_ballots(FirstList { lists })
    == "an observer who decodes the record would get other candidates"

  held = AscendingField { wards: Set.of([2, 10]) }
  expect why_no_ballots(Holding { names: ["A"], held })
    == "the record's own rules wouldn't let its bytes be decoded"
}

data MoreSeats { open: Int, total: Int, reserved: Int }
type Seating = in_case(open: Int, total: Int) | in_record(Seats)

test "a record is found whole too, but not among another's fields or as a case's values" {
  seats = Seats { open: 1, total: 3 }
  expect contents.has_whole(encode(Seating.in_record(seats)), encode(seats))
  expect not contents.has_whole(encode(Seating.in_case(open: 1, total: 3)), encode(seats))
  expect not contents.has_whole(encode(MoreSeats { open: 1, total: 3, reserved: 0 }), encode(seats))
}
