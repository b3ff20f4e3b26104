// # Named fields
// A record is an unordered collection of entries, and an entry holds a name and a value.

import ./frames { pack, packed, unpack, unpacked }
import ./kinds
import ./unordered { bag, bagged }

// A field's name, and its value's bytes.
pub spec data Field { name: List<u8>, value: List<u8> }

pub spec fn entry_bytes(key: [u8], value: [u8]) -> [u8] { packed(kinds.entry, [key, value]) }

pub spec fn entries_of(fields: [Field]) -> [[u8]] {
  fields.map(field => entry_bytes(field.name, field.value))
}

pub spec fn record_bytes(fields: [Field]) -> [u8] {
  opaque

  bagged(kinds.record, entries_of(fields))
}

pub spec fn have_distinct_names(fields: [Field]) -> Bool {
  every j in 0..fields.size {
    every i in 0..j { fields[i].name != fields[j].name }
  }
}

// The value of the field that has this name, in a record's bytes.
pub spec fn field_in(bytes: [u8], name: [u8]) -> [u8]? {
  opaque

  if unpacked(kinds.record, bytes) is some(entries) { value_in(entries, name) } else { none }
}

pub spec fn stores_fields(bytes: [u8], fields: [Field]) -> Bool {
  every field in fields { field_in(bytes, field.name) == field.value }
}

// Collects a record's fields, in any order.
pub type Writer {
  entries: List<List<u8>> = [],
  pub readonly fields: ProofOnly<List<Field>> = proof_only([]),
}
  claim @entries == entries_of(@fields)

pub fn Writer.new() -> Writer {
  claim result.fields.size == 0

  Writer {}
}

pub fn Writer.add(edit self, name: Str, take value: List<u8>) {
  claim @fields == old @fields + [Field { name: name.bytes, value }]

  @fields = proof_only(@fields + [Field { name: name.bytes, value }])
  @entries.push(pack(kinds.entry, [copy name.bytes, value]))
}

pub fn Writer.finish(take self) -> List<u8> {
  claim result == record_bytes(@fields)

  bag(kinds.record, @entries)
}

// Returns the bytes of a field's value, or none if these aren't a record that has that field.
pub fn find(bytes: [u8], name: Str) -> [u8]? {
  from bytes
  claim result == field_in(bytes, name)

  entries = try unpack(kinds.record, bytes)
  for at, entry in entries {
    invariant value_in(entries, name) == value_in(entries[at..], name)

    if unpack(kinds.entry, entry) is some([key, value]) and key == name.bytes { return value }
  }

  none
}

// Each field that was written is found by its name.
pub proof fn finds_each(fields: [Field]) {
  claim if have_distinct_names(fields) and record_bytes(fields).size < 1 << 64 {
    stores_fields(record_bytes(fields), fields)
  }

  if not have_distinct_names(fields) or record_bytes(fields).size >= 1 << 64 { return }
  unordered.unbags(kinds.record, entries_of(fields))
  prove every field in fields {
    unpacked(kinds.entry, entry_bytes(field.name, field.value)) == [field.name, field.value]
  }

  if unpacked(kinds.record, record_bytes(fields)) is some(entries) {
    permutation_has_same_items(entries, entries_of(fields))
    prove every field in fields { value_in(entries, field.name) == field.value } by {
      finds_only_entry(entries, field.name, field.value)
    }
  }
}

// The order of the fields leaves no trace in a record's bytes.
pub proof fn order_is_ignored(a: [Field], b: [Field]) {
  claim if is_permutation(a, b) { record_bytes(a) == record_bytes(b) }

  unordered.order_is_ignored(kinds.record, entries_of(a), entries_of(b))
}

spec fn value_in(entries: [[u8]], name: [u8]) -> [u8]? {
  if entries.size == 0 { return none }
  if unpacked(kinds.entry, entries[0]) is some([key, value]) and key == name { return value }
  value_in(entries[1..], name)
}

proof fn finds_only_entry(entries: [[u8]], name: [u8], value: [u8]) {
  require any entry in entries { unpacked(kinds.entry, entry) == [name, value] }
  require every entry in entries {
    if unpacked(kinds.entry, entry) is some([key, found]) and key == name { found == value }
  }

  claim value_in(entries, name) == value

  if unpacked(kinds.entry, entries[0]) != [name, value] {
    finds_only_entry(entries[1..], name, value)
  }
}
