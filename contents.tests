import ./ballot { encode }
import ./tests/contests { Seats, Slate }

test "candidates have to be in the encoding, whole and in their order" {
  encoding = encode(Slate { names: ["Ada", "Ben", "Cleo"], rounds: [] })
  expect has_whole(encoding, encode<List<Text>>(["Ada", "Ben", "Cleo"]))

  others: List<Text> = each(
    ["Ada", "Ben", "Cleo", "Dana"],
    ["Ben", "Ada", "Cleo"],
    ["Ada", "Cleo"],
    ["Ada", "Ada"],
    ["Ada", "Be"],
    ["Dana"],
  )
  expect not has_whole(encoding, encode(others))
}

data MoreSeats { open: Int, total: Int, reserved: Int }
type Seating = in_case(open: Int, total: Int) | in_record(Seats)

test "a record is found whole too, but not among another's fields or as a case's values" {
  seats = Seats { open: 1, total: 3 }
  expect has_whole(encode(Seating.in_record(seats)), encode(seats))
  expect not has_whole(encode(Seating.in_case(open: 1, total: 3)), encode(seats))
  expect not has_whole(encode(MoreSeats { open: 1, total: 3, reserved: 0 }), encode(seats))
}
