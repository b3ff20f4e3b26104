// # The forms of single values

part of ballot

Bool is Canonical {
  spec fn form(self) -> [u8] {
    [kinds.boolean, if self { '1' } else { '0' }]
  }

  fn to_form(self) -> List<u8> {
    [kinds.boolean, if self { '1' } else { '0' }]
  }

  fn from_form(bytes: [u8]) -> Bool? {
    match bytes {
      [kinds.boolean, '0'] => false
      [kinds.boolean, '1'] => true
      else => none
    }
  }
}

Text is Canonical {
  spec fn form(self) -> [u8] { [kinds.text] + @bytes }
  fn to_form(self) -> List<u8> { with_kind(kinds.text, self) }
  fn from_form(bytes: [u8]) -> Text? { copy try text_after(kinds.text, bytes) }
}

Int is Canonical {
  spec fn form(self) -> [u8] { [kinds.integer] + signed_decimal(self) }
  fn to_form(self) -> List<u8> { with_kind(kinds.integer, "{self}") }
  fn from_form(bytes: [u8]) -> Int? { (try text_after(kinds.integer, bytes)).to_int() }
}

fn with_kind(kind: u8, text: Str) -> List<u8> {
  claim result == [kind] + text.bytes

  var bytes: List<u8> = [kind]
  bytes.extend(text)
  bytes
}

fn text_after(kind: u8, bytes: [u8]) -> Str? {
  if bytes.first() != kind { return none }
  bytes[1..].utf8()
}
