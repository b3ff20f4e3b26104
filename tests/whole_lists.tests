// `candidates` has to return one whole list that the record holds.

import ballot { Configuration, draw, encode }
import runtime
import sim
import tasks
import ./contests { Race, WithoutFirst, lists_under, mayor, printed_draw, race }

// Returns whether `draw` panics. If it does, it has to blame the list of candidates.
fn is_refused<T: Configuration + Copy>(take contest: T) -> Bool {
  sim.allow_panics(1)
  tasks.isolated(() => { _ = draw(contest) }) catch _ {
    expect runtime.last_stop() is some(stop)
      and stop.message.starts_with("the candidates aren't in the encoding")
    return true
  }

  false
}

// Like WithoutFirst, each of these has its record's bytes, and a slip in its `candidates`.
type WithoutLast = distinct Race
type WithoutAny = distinct Race
type TitleOnly = distinct Race
type AdaAndBen = distinct Race
type ZedOnly = distinct Race

const title_only: List<Text> = ["Mayor"]
const ada_and_ben: List<Text> = ["Ada", "Ben"]
const zed_only: List<Text> = ["Zed"]

WithoutLast is Configuration {
  fn candidates(self) -> [Text] { @value.candidates[..2] }
}

WithoutAny is Configuration {
  fn candidates(self) -> [Text] { @value.candidates[..0] }
}

TitleOnly is Configuration {
  fn candidates(self) -> [Text] { title_only }
}

AdaAndBen is Configuration {
  fn candidates(self) -> [Text] { ada_and_ben }
}

ZedOnly is Configuration {
  fn candidates(self) -> [Text] { zed_only }
}

test "part of a list isn't drawn" {
  expect is_refused(WithoutFirst(mayor(:fixed)))
  expect is_refused(WithoutLast(race()))
  expect is_refused(WithoutAny(race()))
  expect is_refused(AdaAndBen(race()))
}

data SetOfNames { names: Set<Text> }

SetOfNames is Configuration {
  fn candidates(self) -> [Text] { ada_and_ben }
}

test "nor is a single field, a text that spells a list's bytes, or a set" {
  expect is_refused(TitleOnly(race()))

  title = "\0\0\0\0\0\0\0\x0dl\0\0\0\0\0\0\0\x04tZed"
  expect is_refused(ZedOnly(Race { ..race(), title }))
  expect is_refused(SetOfNames { names: Set.of(ada_and_ben) })
}

data Entrant { name: Text, parties: Set<Text> }
data Shortlist { withdrawn: u8, qualified: u8, entrants: Box<List<Entrant>>? }

Shortlist is Configuration {
  fn candidates(self) -> [Entrant] {
    entrants = @entrants else return []
    entrants[min(Int(@withdrawn), entrants.size)..].first_items(@qualified)
  }
}

test "a slice is drawn only if it's the whole list" (shortlist: Shortlist) {
  size = shortlist.candidates().size
  if shortlist.entrants is some(entrants) and size == entrants.size {
    expect draw(shortlist).order.size == size
  } else {
    expect is_refused(shortlist)
  }
}

data ByOffice { office: Text, lists: Map<Text, List<Text>> }

ByOffice is Configuration {
  fn candidates(self) -> [Text] {
    if @lists.get(@office) is some(list) { list } else { [] }
  }
}

test "a list that's found by its key is drawn, however the map was filled" {
  office: Text = each("x", "y", "z")
  a = ByOffice { office, lists: lists_under(["x", "y"]) }
  b = ByOffice { office, lists: lists_under(["y", "x"]) }
  if office == "z" {
    expect is_refused(a) and is_refused(b)
    return
  }

  expect draw(a) == draw(b)
  expect draw(a).order.sorted() == a.candidates()
}

test "a mistyped key doesn't draw an empty ballot" {
  var lists = Map<Text, List<Text>>()
  lists.put("Mayor", ["Ada", "Ben", "Cleo"])
  lists.put("Clerk", ["Dev", "Eve"])
  expect printed_draw(ByOffice { office: "Mayor", lists })
    == "8b4143a6fc189c385edc013341e5c422: Ada, Cleo, Ben"
  expect is_refused(ByOffice { office: "mayor", lists })
}

data Withdrawals { title: Text, candidates: List<Text>, withdrawn: List<Text> }

Withdrawals is Configuration {
  fn candidates(self) -> [Text] { @candidates }
}

test "those who withdrew can be kept in a list of their own" {
  expect printed_draw(Withdrawals {
    title: "Mayor",
    candidates: ["Ben", "Cleo"],
    withdrawn: ["Ada"],
  }) == "75af0284ba622f9b2a929062848a0172: Cleo, Ben"
}

// Every kind of place where a list can be, or can seem to be. The name `l` is spelled as an empty
// list is.
type Place =
  | l
  | single(l: Bool)
  | list(List<Bool>)
  | set(Set<Bool>)
  | pair((Bool, Bool))
  | lists(Set<List<Bool>>)
  | keyed(Map<List<Bool>, Place>)
  | named(Map<Bool, Place>)
  | maybe(Box<Place>?)
  | several(List<Place>)

fn Place.has(self, wanted: [Bool]) -> Bool {
  match self {
    :l | :single(_) | :set(_) | :pair(_) => false
    :list(list) => list == wanted
    :lists(lists) => lists.any(list => list == wanted)
    :keyed(places) => places.any((key, place) => key == wanted or place.has(wanted))
    :named(places) => places.any((_, place) => place.has(wanted))
    :maybe(inner) => inner is some(place) and place.has(wanted)
    :several(places) =>
      (places.is_empty() and wanted.is_empty()) or places.any(place => place.has(wanted))
  }
}

// Every list of up to three items, so that a record can offer one whether or not it holds it.
const offers: List<List<Bool>> =
  List.filled_by(15, n => (n + 1).to_radix(2, 1).bytes[1..].map(digit => digit == '1'))

data Offering { offer: Size, spelled: Text, place: Place }

Offering is Configuration {
  fn candidates(self) -> [Bool] { offers[@offer] }
}

test "a list is drawn exactly if the record holds the whole of it" (place: Place) {
  sim.allow_panics(offers.size)
  for offer, wanted in offers {
    contest = Offering { offer, spelled: encode(wanted).utf8_lossy(), place }
    order = tasks.isolated(() => some(draw(contest).order.sorted())) catch _ { none }
    expect order == if place.has(wanted) { some(wanted.sorted()) } else { none }
  }
}
