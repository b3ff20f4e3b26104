// # The form of a list

part of ballot

List<T: Canonical> is Canonical {
  spec fn is_lawful() -> Bool { true }
  spec fn form(self) -> [u8] { frames.packed(kinds.list, forms_of(self)) }

  fn to_form(self) -> List<u8> {
    claim is_written<List<T>>(result, self)

    frames.pack(kinds.list, write_each(self))
  }

  fn from_form(bytes: [u8]) -> List<T>? {
    claim is_read<List<T>>(result, bytes)

    // Our samples can do without this step, but an importer's own types may need it.
    prove every list: List<T> {
      if bytes == frames.packed(kinds.list, forms_of(list)) {
        frames.unpacked(kinds.list, bytes) == forms_of(list)
      }
    }

    read_each<T>(try frames.unpack(kinds.list, bytes))
  }
}

spec fn forms_of<T: Canonical>(items: [T]) -> [[u8]] { items.map(item => item.form()) }

fn write_each<T: Canonical>(items: [T]) -> List<List<u8>> {
  claim result == forms_of(items)
  claim every others: List<T> {
    if items == others { result == forms_of(others) }
  }

  prove T.is_lawful()
  var forms = List<List<u8>>()
  for item in items { forms.push(item.to_form()) }

  forms
}

fn read_each<T: Canonical>(forms: [[u8]]) -> List<T>? {
  claim every items: List<T> {
    if forms == forms_of(items) { result is some(found) and found == items }
  }

  prove T.is_lawful()
  var found = List<T>()
  for done, form in forms {
    // Our samples can do without this invariant, but an importer's own types may need it.
    invariant every items: List<T> {
      if forms == forms_of(items) { found == items[..done] }
    }

    found.push(try T.from_form(form))
  }

  found
}
