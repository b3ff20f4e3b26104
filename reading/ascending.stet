// # Items in ascending order
// This is only for proofs. It has what a reader can conclude from comparing each item of a set, a
// record or a map with the one before it.

import ../frames { packed, unpacked }
import ../kinds

pub spec fn is_ascending(items: [[u8]]) -> Bool {
  every i in 1..items.size { items[i - 1].less(items[i]) }
}

// Whether these are the entries of a record or a map.
pub spec fn are_entries(entries: [[u8]]) -> Bool {
  is_ascending(entries)
    and (every entry in entries { is_entry(entry) })
    and every i in 1..entries.size { key_of(entries[i - 1]) != key_of(entries[i]) }
}

pub spec fn is_entry(bytes: [u8]) -> Bool { unpacked(kinds.entry, bytes) is some([_, _]) }

pub spec fn key_of(entry: [u8]) -> [u8] {
  opaque

  if unpacked(kinds.entry, entry) is some([key, _]) { key } else { [] }
}

pub spec fn value_of(entry: [u8]) -> [u8] {
  opaque

  if unpacked(kinds.entry, entry) is some([_, value]) { value } else { [] }
}

pub proof fn is_key_and_value(entry: [u8]) {
  require is_entry(entry)

  claim entry == packed(kinds.entry, [key_of(entry), value_of(entry)])
  claim key_of(entry).size < entry.size, value_of(entry).size < entry.size

  frames.repacks(kinds.entry, entry)
}

// The same items have only one ascending order.
pub proof fn has_one_order(a: [[u8]], b: [[u8]]) {
  require is_ascending(a), is_ascending(b)
  require every item in a { b.has(item) }, every item in b { a.has(item) }

  claim a == b

  if a.size == 0 or b.size == 0 { return }
  prove every j in 1..a.size { a[0].less(a[j]) }
  has_one_order(a[1..], b[1..])
}

// An entry starts with its key, so two that shared one would be next to each other.
pub proof fn keys_differ(entries: [[u8]], i: Int, j: Int) {
  require are_entries(entries), 0 <= i < j < entries.size

  claim key_of(entries[i]) != key_of(entries[j])

  if j == i + 1 or key_of(entries[i]) != key_of(entries[j]) { return }
  head = head_of(key_of(entries[i]))

  // Both would start with the same bytes, and so would the entry between them.
  starts_with_key(entries[i])
  starts_with_key(entries[j])
  between_shares_prefix(head, entries[i], entries[i + 1], entries[j])
  head_gives_key(entries[i], entries[i + 1])
}

// The bytes of an entry up to the end of its key.
spec fn head_of(key: [u8]) -> [u8] { [kinds.entry] + big_endian_bytes(key.size, 8) + key }

proof fn starts_with_key(entry: [u8]) {
  require is_entry(entry)

  claim head_of(key_of(entry)).is_prefix_of(entry)

  is_key_and_value(entry)
}

proof fn head_gives_key(a: [u8], b: [u8]) {
  require is_entry(a), is_entry(b), head_of(key_of(a)).is_prefix_of(b)

  claim key_of(a) == key_of(b)
}

proof fn between_shares_prefix(prefix: [u8], low: [u8], middle: [u8], high: [u8]) {
  require low.less(middle), middle.less(high), prefix.is_prefix_of(low), prefix.is_prefix_of(high)

  claim prefix.is_prefix_of(middle)

  if prefix.size > 0 {
    between_shares_prefix(prefix[1..], low[1..], middle[1..], high[1..])
  }
}
