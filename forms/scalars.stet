// # The forms of Bools and texts

part of ballot

Bool is Canonical {
  spec fn is_lawful() -> Bool { true }

  spec fn form(self) -> [u8] {
    [kinds.boolean, if self { '1' } else { '0' }]
  }

  fn to_form(self) -> List<u8> {
    [kinds.boolean, if self { '1' } else { '0' }]
  }

  fn from_form(bytes: [u8]) -> Bool? {
    match bytes {
      [kinds.boolean, '0'] => false
      [kinds.boolean, '1'] => true
      else => none
    }
  }
}

Text is Canonical {
  spec fn is_lawful() -> Bool { true }
  spec fn form(self) -> [u8] { [kinds.text] + @bytes }
  fn to_form(self) -> List<u8> { with_kind(kinds.text, self) }
  fn from_form(bytes: [u8]) -> Text? { copy try text_after(kinds.text, bytes) }
}

Char is Canonical {
  spec fn is_lawful() -> Bool { true }
  spec fn form(self) -> [u8] { [kinds.text] + "{self}".bytes }
  fn to_form(self) -> List<u8> { with_kind(kinds.text, "{self}") }
  fn from_form(bytes: [u8]) -> Char? { (try text_after(kinds.text, bytes)).chars.first() }
}

fn with_kind(kind: u8, text: Str) -> List<u8> {
  claim result == [kind] + text.bytes

  var bytes: List<u8> = [kind]
  bytes.extend(text)
  bytes
}

fn text_after(kind: u8, bytes: [u8]) -> Str? {
  if bytes.first() != kind { return none }
  bytes[1..].utf8()
}
