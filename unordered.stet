// # Items that have no order
// A record's fields, a set's items and a map's entries are written in the order of their bytes,
// so the order in which they were declared or added leaves no trace.

import ./frames { pack, packed, unpacked }

// The bytes of a value of this kind that holds these items, in no particular order.
pub spec fn bagged(kind: u8, items: [[u8]]) -> [u8] { packed(kind, in_order(items)) }

pub fn bag(kind: u8, take items: List<List<u8>>) -> List<u8> {
  claim result == bagged(kind, items)

  spec expected = in_order(items)
  items.sort()
  proof permutation_sorted(expected, items, (a, b) => a.less(b))
  pack(kind, items)
}

// The same items have the same bytes, whatever order they come in.
pub proof fn order_is_ignored(kind: u8, a: [[u8]], b: [[u8]]) {
  claim if is_permutation(a, b) { bagged(kind, a) == bagged(kind, b) }

  if is_permutation(a, b) {
    permutation_sorted(in_order(a), in_order(b), (x, y) => x.less(y))
  }
}

// Unpacking finds the same items, in some order, and none is larger than the whole.
pub proof fn unbags(kind: u8, items: [[u8]]) {
  claim if bagged(kind, items).size < 1 << 64 {
    unpacked(kind, bagged(kind, items)) is some(found) and is_permutation(found, items)
  }

  claim every item in items { item.size < bagged(kind, items).size }

  frames.holds_smaller_items(kind, in_order(items))
}

spec fn in_order(items: [[u8]]) -> [[u8]] {
  claim is_permutation(result, items), is_ascending(result)

  if items.size == 0 { [] } else { inserted(items[0], in_order(items[1..])) }
}

spec fn inserted(item: [u8], items: [[u8]]) -> [[u8]] {
  claim is_permutation(result, [item] + items)
  claim if is_ascending(items) { is_ascending(result) }

  if items.size == 0 or not items[0].less(item) { return [item] + items }
  [items[0]] + inserted(item, items[1..])
}

spec fn is_ascending(items: [[u8]]) -> Bool { items.sorted((a, b) => a.less(b)) }
