// The form of each kind of value: what's written, what reads back and what's refused.

import ballot { decode, describe, encode }
import time
import ./contests { Offsets, Seats, Slate }

data Runoff { title: Text, is_runoff: Bool, seats: Seats }
data AnySeats { total: Int, open: Int }

test "single values have the published forms" {
  expect encode(true) == "b1".bytes and encode(false) == "b0".bytes
  expect encode(0) == "i0".bytes and encode(-12) == "i-12".bytes
  expect encode(Int.min_value()) == "i-9223372036854775808".bytes
  expect encode<Text>("") == "t".bytes and encode<Text>("Zoë") == "tZoë".bytes
}

test "a record has the published form" {
  expect encode(Seats { open: 1, total: 30 }) == concat([
    "r",
    "\0\0\0\0\0\0\0\x17e\0\0\0\0\0\0\0\x04open\0\0\0\0\0\0\0\x02i1",
    "\0\0\0\0\0\0\0\x19e\0\0\0\0\0\0\0\x05total\0\0\0\0\0\0\0\x03i30",
  ])
}

test "a record reads back" (contest: Runoff) { expect decode<Runoff>(encode(contest)) == contest }

test "fields go by their names, and not their positions" {
  encoding = encode(AnySeats { total: 3, open: 1 })
  expect encoding == encode(Seats { open: 1, total: 3 })
  expect decode<Seats>(encoding) == Seats { open: 1, total: 3 }
}

data OpenSeats { open: Int }
data WordedSeats { open: Text, total: Int }
data MoreSeats { open: Int, total: Int, reserved: Int }

test "bytes of another type are refused" {
  expect decode<Seats>([]) fails :wrong_type
  expect decode<Seats>(encode(OpenSeats { open: 1 })) fails :wrong_type
  expect decode<Seats>(encode(WordedSeats { open: "1", total: 3 })) fails :wrong_type
  expect decode<Seats>(encode(MoreSeats { open: 1, total: 3, reserved: 0 })) fails :not_canonical
  expect decode<Text>(['t', 0xff]) fails :wrong_type
  expect decode<Int>("i9223372036854775808") fails :wrong_type
}

data Office { title: Text, seats: Int = 1 }
data OnlyTitle { title: Text }

test "a default is encoded like any other value, and decoding doesn't fill one in" {
  expect describe(encode(Office { title: "Mayor" })) == "seats = 1\ntitle = \"Mayor\""
  expect decode<Office>(encode(OnlyTitle { title: "Mayor" })) fails :wrong_type
}

test "decoding can't break a record's rule" {
  expect decode<Seats>(encode(AnySeats { open: 4, total: 3 })) fails :wrong_type
}

test "a number has only one spelling" {
  expect decode<Int>(each("i+1", "i01", "i-0")) fails :not_canonical
}

test "no change to one byte leaves a record as it was" {
  contest = Runoff { title: "Mayor", is_runoff: true, seats: Seats { open: 1, total: 3 } }
  var damaged = encode(contest)
  damaged[each(0..damaged.size)] ^= 1
  decoded = decode<Runoff>(damaged) catch _ { return }
  expect decoded != contest
}

test "a list has the published form" {
  expect encode(List<Int>()) == "l".bytes
  expect encode<List<Int>>([2, 10]) == "l\0\0\0\0\0\0\0\x02i2\0\0\0\0\0\0\0\x03i10".bytes
}

test "lists read back" (slate: Slate) { expect decode<Slate>(encode(slate)) == slate }

test "a list's order and the ends of its items count" {
  expect encode<List<Text>>(["a", "b"]) != encode<List<Text>>(["b", "a"])
  expect encode<List<Text>>(["ab", "c"]) != encode<List<Text>>(["a", "bc"])
  expect encode<List<Text>>([""]) != encode<List<Text>>([])
}

type Step = Int where 1 <= it <= 99
type District = distinct Text
type Rotation = fixed | swap(Int, Int) | by_batch(size: Int, step: Step) | in_turn(List<Rotation>)
type ReorderedRotation = by_batch(step: Int, size: Int) | by_lot | fixed
data Rules { district: District, rotation: Rotation, pinned: (Text, Int)?, note: Box<Text??> }

test "a case and a tuple have the published forms" {
  expect encode(Rotation.fixed) == "c\0\0\0\0\0\0\0\x05fixed\0\0\0\0\0\0\0\x01r".bytes
  expect encode((true, 7)) == concat([
    "r",
    "\0\0\0\0\0\0\0\x14e\0\0\0\0\0\0\0\x010\0\0\0\0\0\0\0\x02b1",
    "\0\0\0\0\0\0\0\x14e\0\0\0\0\0\0\0\x011\0\0\0\0\0\0\0\x02i7",
  ])
}

test "variants, optionals, tuples and wrappers read back" (rules: Rules) {
  expect decode<Rules>(encode(rules)) == rules
}

test "cases and their named values go by name" {
  expect encode(Rotation.fixed) == encode(ReorderedRotation.fixed)
  expect encode(Rotation.by_batch(size: 50, step: 2))
    == encode(ReorderedRotation.by_batch(step: 2, size: 50))
}

table Runner | label: Str {
  a          | "Ada"
  b          | "Ben"
}

table TradedRunner | label: Str {
  a                | "Ben"
  b                | "Ada"
}

test "a table's columns aren't in the bytes" {
  expect Runner.a.label != TradedRunner.a.label
  expect encode(Runner.a) == encode(TradedRunner.a)
}

test "values that have no names go by position" {
  expect encode(Rotation.swap(1, 2)) != encode(Rotation.swap(2, 1))
}

test "none differs from an empty value" {
  expect encode<Text?>(none) != encode<Text?>("")
  expect encode<Text??>(none) != encode<Text??>(some(none))
}

test "a wrapper is written as what's in it" {
  expect encode(District("North")) == encode<Text>("North")
  expect encode<Step>(5) == encode(5)
}

test "an unknown case, or a number that's out of range, is refused" {
  expect decode<Rotation>(encode(ReorderedRotation.by_lot)) fails :wrong_type
  expect decode<Rotation>(encode(ReorderedRotation.by_batch(step: 100, size: 1))) fails :wrong_type
}

type Percent = Decimal(2)
data Schedule { date: time.Date, closes: Moment, lasts: Duration, share: Percent, letter: Char }
data Widths { signed: (i8, i16, i32), unsigned: (u8, u16, u32, u64) }

test "dates, times and numbers of every width read back" (schedule: Schedule, widths: Widths) {
  expect decode<Schedule>(encode(schedule)) == schedule
  expect decode<Widths>(encode(widths)) == widths
}

test "times, decimals and characters have the published forms" {
  expect encode(Moment.from_seconds(-1)) == "i-1000000".bytes
  expect encode(2ms) == "i2000".bytes
  expect encode(Percent.units(1250)) == "i1250".bytes
  expect encode<Char>('ñ') == "tñ".bytes
}

test "a number's width leaves no trace, but has to hold it" {
  expect encode(u8(200)) == encode(200)
  expect encode(u64.max_value()) == "i18446744073709551615".bytes
  expect decode<u8>(encode(each(-1, 256))) fails :wrong_type
  expect decode<Moment>(encode(Int.max_value())) fails :wrong_type
}

data Day { year: Int, month: Int, day: Int }

test "a date is a record, and has to be in the calendar" {
  expect decode<time.Date>(encode(Day { year: 2028, month: 2, day: 29 }))
    == time.Date.of(2028, 2, 29)
  expect decode<time.Date>(encode(Day { year: 2027, month: 2, day: 29 })) fails :wrong_type
}

test "a set has the published form" {
  expect encode(Set.of([2, 10])) == "s\0\0\0\0\0\0\0\x03i10\0\0\0\0\0\0\0\x02i2".bytes
}

test "a set reads back, and the order of adding to it leaves no trace" (wards: List<Text>) {
  expect decode<Set<Text>>(encode(Set.of(wards))) == Set.of(wards)
  expect encode(Set.of(wards)) == encode(Set.of(wards.reversed()))
}

test "a map has the published form" {
  expect encode(Map.of_pairs([(2, true), (1, false)])) == concat([
    "m",
    "\0\0\0\0\0\0\0\x15e\0\0\0\0\0\0\0\x02i1\0\0\0\0\0\0\0\x02b0",
    "\0\0\0\0\0\0\0\x15e\0\0\0\0\0\0\0\x02i2\0\0\0\0\0\0\0\x02b1",
  ])
}

test "a map reads back" (offsets: Offsets) { expect decode<Offsets>(encode(offsets)) == offsets }

test "whatever is encoded can be described" (
  rules: Rules,
  schedule: Schedule,
  widths: Widths,
  offsets: Offsets,
) {
  expect describe(encode((rules, schedule, widths, offsets))) succeeds
}
