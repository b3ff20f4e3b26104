// # What an encoding holds
// A run of bytes may look like a value without being one, as in a text or a field's name. So a
// value is looked for by following the frames from the top.

import ./frames
import ./kinds
import ./reading/ascending { key_of, value_of }
import ./reading/outline { children_of, items_of }
import ./spelling { scalar_spelling }

// Whether `wanted` is this whole value, or one at any depth inside it, as `describe` divides it up.
pub spec fn holds(value: [u8], wanted: [u8]) -> Bool {
  opaque

  decreases value.size

  // Every child is smaller, so its size is only tested to show that the recursion ends.
  value == wanted or any child in children_of(value) {
    child.bytes.size < value.size and holds(child.bytes, wanted)
  }
}

// Returns whether a value is this list or record, or has the whole of it at any depth.
pub fn has_whole(value: [u8], wanted: [u8]) -> Bool {
  require wanted.first() is some(kinds.list | kinds.record)

  claim result == holds(value, wanted)
  claim if result { value.contains(wanted) }
  claim terminates

  // Only a larger value can have it inside, so its own items are never read.
  if value.size <= wanted.size {
    proof holds_nothing_larger(value, wanted)
    return value == wanted
  }

  for inner in values_in(value) {
    // allow(deep-input): these are a record's own bytes, and writing them took as deep a recursion.
    if has_whole(inner, wanted) { return true }
  }

  false
}

// Returns the values that are directly inside one. A map's keys are among them, but no name is.
fn values_in(value: [u8]) -> List<[u8]> {
  claim every inner in result { is_part(inner, value) }
  claim every child in children_of(value) { result.has(child.bytes) }
  claim every inner in result {
    scalar_spelling(inner) is not none or any child in children_of(value) { child.bytes == inner }
  }

  kind = value.first() else return []
  parts = items(value)
  proof has_parts(value)
  match kind {
    kinds.record => field_values(value)
    kinds.case => {
      [_, fields] = parts[..] else return []
      found = field_values(fields)
      prove every inner in found { is_part(inner, value) } by {
        contains_parts(value, fields, inner)
      }

      found
    }
    kinds.list | kinds.set => parts
    kinds.map => {
      proof has_sides(value)
      proof lists_sides(parts)
      parts.map(entry => sides(entry).0) + parts.map(entry => sides(entry).1)
    }
    else => []
  }
}

fn field_values(record: [u8]) -> List<[u8]> {
  claim result == items_of(record).map(entry => value_of(entry))
  claim every inner in result { is_part(inner, record) }

  proof has_sides(record)
  items(record).map(entry => sides(entry).1)
}

fn items(value: [u8]) -> List<[u8]> {
  claim result == items_of(value)

  kind = value.first() else return []
  frames.unpack(kind, value) else []
}

fn sides(entry: [u8]) -> ([u8], [u8]) {
  claim result.0 == key_of(entry), result.1 == value_of(entry)

  if frames.unpack(kinds.entry, entry) is some([key, value]) { (key, value) } else { ([], []) }
}

spec fn is_part(part: [u8], whole: [u8]) -> Bool { part.size < whole.size and whole.contains(part) }

proof fn holds_nothing_larger(value: [u8], wanted: [u8]) {
  decreases value.size

  claim if holds(value, wanted) { value == wanted or wanted.size < value.size }

  prove every child in children_of(value) {
    if child.bytes.size < value.size and holds(child.bytes, wanted) { wanted.size < value.size }
  } by {
    holds_nothing_larger(child.bytes, wanted)
  }
}

proof fn contains_parts(whole: [u8], part: [u8], piece: [u8]) {
  require whole.contains(part), part.contains(piece)

  claim whole.contains(piece)
}

proof fn has_parts(value: [u8]) {
  claim every item in items_of(value) { is_part(item, value) }

  if outline.is_framed(value) {
    frames.repacks(value[0], value)
    frames.holds_smaller_items(value[0], items_of(value))
    frames.contains_items(value[0], items_of(value))
  }
}

proof fn has_sides(value: [u8]) {
  claim every entry in items_of(value) {
    is_part(key_of(entry), value) and is_part(value_of(entry), value)
  } by {
    has_parts(value)
    has_parts(entry)
  }
}

// A map's children are its values, and the keys that aren't simple enough to go in a path.
proof fn lists_sides(entries: [[u8]]) {
  spec children = outline.entry_children(entries)

  claim every child in children {
    any entry in entries {
      child.bytes == key_of(entry) or child.bytes == value_of(entry)
    }
  }

  claim every entry in entries {
    any child in children { child.bytes == value_of(entry) }
  }

  claim every entry in entries {
    scalar_spelling(key_of(entry)) is not none
      or any child in children { child.bytes == key_of(entry) }
  }

  if entries.size > 0 { lists_sides(entries[..entries.size - 1]) }
}
