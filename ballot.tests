// The records that a draw or a build refuses. These tests use ballot.stet's private names, and
// those that only need its public ones are in tests/.

import runtime
import sim
import tasks
import ./tests/contests { WithoutFirst, lists_under, mayor, race, why_no_ballots }

// Each of these lists its candidates by the order in which it was filled, which is a mistake.
data FirstList { lists: Map<Text, List<Text>> }
data FirstWard { wards: Box<(Int, List<Set<Text>?>)>, north: List<Text>, south: List<Text> }

FirstList is Configuration {
  fn candidates(self) -> [Text] {
    for _, list in @lists { return list }
    []
  }
}

FirstWard is Configuration {
  fn candidates(self) -> [Text] {
    if @wards.1[0] is some(set) and set.keys()[0] == "north" { @north } else { @south }
  }
}

fn first_list(keys: [Str]) -> FirstList { FirstList { lists: lists_under(keys) } }

fn first_ward(wards: List<Text>) -> FirstWard {
  FirstWard { wards: Box.of((0, [some(Set.of(wards))].list())), north: ["A"], south: ["B"] }
}

test "equal records can't draw different lists from a map" {
  expect first_list(["x", "y"]) == first_list(["y", "x"])
  expect draw(first_list(["x", "y"])).order.sorted() == ["x1", "x2"]
  expect try_draw(first_list(["y", "x"])) fails :candidates_not_repeatable
}

test "nor can they choose a list by the order of a set, however deep it lies" {
  expect first_ward(["north", "south"]) == first_ward(["south", "north"])
  expect draw(first_ward(["north", "south"])).order == ["A"]
  expect try_draw(first_ward(["south", "north"])) fails :candidates_not_repeatable
}

type Wards = distinct Set<Int>
type Plan = fixed | in_turn(List<Plan>) | by_ward(Wards)
type Hidden { plan: Frozen<Plan> }
Hidden is Canonical { may read, build }

// This has a wrapper, a tuple, an optional and a type that contains itself, but no map or set.
type Step = Int where 1 <= it <= 99
type District = distinct Text
type Turns = fixed | swap(Int, Int) | by_batch(size: Int, step: Step) | in_turn(List<Turns>)
data Rules { district: District, turns: Turns, pinned: (Text, Int)?, note: Box<Text??> }

test "a map or a set is found inside any kind of type" {
  expect holds_map_or_set<Wards> and holds_map_or_set<Plan> and holds_map_or_set<Hidden>
  expect not holds_map_or_set<Rules>
}

// Each of these has a rule that can tell equal values apart, in another kind of place.
type AscendingSet = Set<u8> where it.keys().is_sorted()
type DescendingMap = Map<u8, Bool> where it.keys().reversed().is_sorted()
data AscendingField { wards: Set<u8> } where wards.keys().is_sorted()
type AscendingCase = at_large | by_ward(List<AscendingField?>)
type AscendingPlan = by_ward(Map<Text, AscendingSet>) | in_turn(List<Box<AscendingPlan>>)
data Holding<T: Owned> { names: List<Text>, held: T }

Holding<T: Canonical + Copy> is Configuration {
  fn candidates(self) -> [Text] { @names }
}

// Returns false if `encode` and `draw` both refuse a value. Otherwise its bytes have to read back.
fn is_published<T: Canonical + Copy>(take held: T) -> Bool {
  contest = Holding { names: ["A", "B"], held }
  encoding = tasks.isolated(() => some(encode(contest))) catch _ { none }
  drawn = tasks.isolated(() => some(draw(contest).encoding)) catch _ { none }
  if encoding is some(bytes) { expect decode<Holding<T>>(bytes) == contest }
  expect drawn == encoding
  encoding is not none
}

test "whatever is encoded reads back, even if its rule depends on an order" (numbers: Set<u8>) {
  sim.allow_panics(10)
  wards = numbers.keys().sorted()
  field = AscendingField { wards: Set.of(wards) }

  // A set of numbers is read back in the order of their digits, and a map's shorter keys come
  // first.
  is_set_kept = wards.map(ward => "{ward}").is_sorted()
  expect is_published<AscendingSet>(Set.of(wards)) == is_set_kept
  expect is_published(field) == is_set_kept
  expect is_published(AscendingCase.by_ward([some(field)])) == is_set_kept
  expect is_published<DescendingMap>(Map.of(wards.reversed(), ward => (ward, true)))
    == (wards.size < 2)

  plan = AscendingPlan.by_ward(Map.of_pairs<Text, AscendingSet>([("North", Set.of(wards))]))
  expect is_published(AscendingPlan.in_turn([Box.of(plan)])) == is_set_kept
}

test "each of a draw's refusals can be had as a failure that says why" {
  expect try_draw(race()) == draw(race())
  expect try_draw(WithoutFirst(mayor(:fixed))) fails :candidates_not_whole
  expect try_draw(first_list(["y", "x"])) fails :candidates_not_repeatable
  expect try_draw(Holding<AscendingSet> { names: ["A"], held: Set.of([2, 10]) }) fails :unreadable
  expect "{DrawRefusal.candidates_not_whole}"
    == "the candidates aren't one whole list in the record"
}

test "a record that can't be drawn is refused for that, and not for having no plan" {
  lists = Map.of_pairs<Text, List<Text>>([("y", ["C", "D"]), ("x", ["A", "B"])])
  expect why_no_ballots(FirstList { lists })
    == "an observer who decodes the record would get other candidates"

  held = AscendingField { wards: Set.of([2, 10]) }
  expect why_no_ballots(Holding { names: ["A"], held })
    == "the record's own rules wouldn't let its bytes be decoded"
}

fn panic_of_draw<T: Configuration + Copy>(take contest: T) -> Text {
  tasks.isolated(() => { _ = draw(contest) }) catch _ {
    stop = runtime.last_stop() else panic("it has just stopped")
    return stop.message
  }

  "it didn't panic"
}

test "a draw's panic gives the rule that the office's code broke" {
  sim.allow_panics(3)
  expect panic_of_draw(WithoutFirst(mayor(:fixed)))
    == "the candidates aren't in the encoding as one whole list: `candidates` has to return all of a list that's in the record"
  expect panic_of_draw(first_list(["y", "x"]))
    == "an equal record lists other candidates: `candidates` can't depend on a map's or a set's order"
  expect panic_of_draw(Holding<AscendingSet> { names: ["A"], held: Set.of([2, 10]) })
    == "these bytes wouldn't decode: a type's rule can't depend on a map's or a set's order"
}

test "a skipped field is refused by name" {
  expect refuse_skipped("Contest", ["memo"]) fails type_parts.Refused {
    message: "Contest can't skip memo: every field has to be encoded.",
    ..,
  }
}
