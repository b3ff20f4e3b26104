// # The forms of numbers
// A whole number is written in decimal, whatever its width, so widening a field changes no draw.
// Floats have no form, since 0.0 equals -0.0 and a NaN doesn't equal itself.

part of ballot

spec fn number_form(number: Int) -> [u8] { [kinds.integer] + signed_decimal(number) }

fn write_number(number: i128) -> List<u8> {
  claim result == number_form(number)

  with_kind(kinds.integer, "{number}")
}

fn read_int(bytes: [u8]) -> Int? {
  claim every number: Int {
    if bytes == number_form(number) { result == number }
  }

  (try text_after(kinds.integer, bytes)).to_int()
}

Int is Canonical {
  spec fn is_lawful() -> Bool { true }
  spec fn form(self) -> [u8] { number_form(self) }
  fn to_form(self) -> List<u8> { write_number(self) }
  fn from_form(bytes: [u8]) -> Int? { read_int(bytes) }
}

i8 is Canonical {
  spec fn is_lawful() -> Bool { true }
  spec fn form(self) -> [u8] { number_form(self) }
  fn to_form(self) -> List<u8> { write_number(self) }
  fn from_form(bytes: [u8]) -> i8? { i8.of(try read_int(bytes)) }
}

i16 is Canonical {
  spec fn is_lawful() -> Bool { true }
  spec fn form(self) -> [u8] { number_form(self) }
  fn to_form(self) -> List<u8> { write_number(self) }
  fn from_form(bytes: [u8]) -> i16? { i16.of(try read_int(bytes)) }
}

i32 is Canonical {
  spec fn is_lawful() -> Bool { true }
  spec fn form(self) -> [u8] { number_form(self) }
  fn to_form(self) -> List<u8> { write_number(self) }
  fn from_form(bytes: [u8]) -> i32? { i32.of(try read_int(bytes)) }
}

u8 is Canonical {
  spec fn is_lawful() -> Bool { true }
  spec fn form(self) -> [u8] { number_form(self) }
  fn to_form(self) -> List<u8> { write_number(self) }
  fn from_form(bytes: [u8]) -> u8? { u8.of(try read_int(bytes)) }
}

u16 is Canonical {
  spec fn is_lawful() -> Bool { true }
  spec fn form(self) -> [u8] { number_form(self) }
  fn to_form(self) -> List<u8> { write_number(self) }
  fn from_form(bytes: [u8]) -> u16? { u16.of(try read_int(bytes)) }
}

u32 is Canonical {
  spec fn is_lawful() -> Bool { true }
  spec fn form(self) -> [u8] { number_form(self) }
  fn to_form(self) -> List<u8> { write_number(self) }
  fn from_form(bytes: [u8]) -> u32? { u32.of(try read_int(bytes)) }
}

u64 is Canonical {
  spec fn is_lawful() -> Bool { true }
  spec fn form(self) -> [u8] { number_form(self) }
  fn to_form(self) -> List<u8> { write_number(self) }
  fn from_form(bytes: [u8]) -> u64? { (try text_after(kinds.integer, bytes)).to_u64() }
}

// A Moment counts microseconds from the start of 1970 in UTC, and a Duration counts them too.
Moment is Canonical {
  spec fn is_lawful() -> Bool { true }
  spec fn form(self) -> [u8] { number_form(@micros()) }
  fn to_form(self) -> List<u8> { write_number(@micros()) }
  fn from_form(bytes: [u8]) -> Moment? { Moment.checked_from_micros(try read_int(bytes)) }
}

Duration is Canonical {
  spec fn is_lawful() -> Bool { true }
  spec fn form(self) -> [u8] { number_form(@micros()) }
  fn to_form(self) -> List<u8> { write_number(@micros()) }
  fn from_form(bytes: [u8]) -> Duration? { Duration.checked_from_micros(try read_int(bytes)) }
}

// A Decimal counts units of its last place.
every Decimal is Canonical {
  spec fn is_lawful() -> Bool { true }
  spec fn form(self) -> [u8] { number_form(@units) }
  fn to_form(self) -> List<u8> { write_number(@units) }
  fn from_form(bytes: [u8]) -> Self? { Self.units(try read_int(bytes)) }
}
