// # Frames
// Everything that holds other values is a byte for its kind, and then a frame for each of them. A
// frame is the number of bytes in it, as a big-endian u64, followed by those bytes.

// The bytes of a value of this kind that holds these items.
pub spec fn packed(kind: u8, items: [[u8]]) -> [u8] { [kind] + framed(items) }

// The items of a value, or none if it has another kind or isn't made of whole frames.
pub spec fn unpacked(kind: u8, bytes: [u8]) -> [[u8]]? {
  if bytes.size > 0 and bytes[0] == kind { unframed(bytes[1..]) } else { none }
}

pub fn pack(kind: u8, items: [List<u8>]) -> List<u8> {
  claim result == packed(kind, items)
  claim result.size > 0  // This spares a caller's guard on the kind's byte.

  // This is only a hint, which saves growing the list.
  var room = 1
  for item in items { room = room.saturating_add(8 + item.size) }

  var bytes = List<u8>()
  bytes.reserve(room)
  bytes.push(kind)
  for item in items {
    bytes.put_be64(u64(item.size))
    bytes.extend(item)
  }

  bytes
}

pub fn unpack(kind: u8, bytes: [u8]) -> List<[u8]>? {
  claim result == unpacked(kind, bytes)

  if bytes.first() != kind { return none }
  var items = List<[u8]>(), rest = bytes[1..]
  while not rest.is_empty() {
    invariant if unframed(rest) is some(later) {
      unpacked(kind, bytes) == items + later
    } else {
      unpacked(kind, bytes) is none
    }

    size = try rest.be64(0)
    if size > u64(rest.size - 8) { return none }
    end = 8 + Int(size)
    items.push(rest[8..end])
    rest = rest[end..]
  }

  items
}

// Unpacking undoes packing, for any bytes that a program can hold.
pub proof fn unpacks(kind: u8, items: [[u8]]) {
  about packed(kind, items)
  claim if packed(kind, items).size < 1 << 64 { unpacked(kind, packed(kind, items)) == items }

  unframes(items)
}

// Packing undoes unpacking too, so no other bytes have the same items.
pub proof fn repacks(kind: u8, bytes: [u8]) {
  claim if unpacked(kind, bytes) is some(items) { packed(kind, items) == bytes }

  if bytes.size > 0 { reframes(bytes[1..]) }
}

// No item is larger than the value that holds it.
pub proof fn holds_smaller_items(kind: u8, items: [[u8]]) {
  claim every item in items { item.size < packed(kind, items).size }

  if items.size > 0 { holds_smaller_items(kind, items[1..]) }
}

// Each item's bytes are among the value's.
pub proof fn contains_items(kind: u8, items: [[u8]]) {
  claim every item in items { packed(kind, items).contains(item) }

  prove every i in 0..items.size { packed(kind, items).contains(items[i]) } by {
    before = [kind] + framed(items[..i]) + big_endian_bytes(items[i].size, 8)
    prove appears_at(packed(kind, items), items[i], before.size)
  }
}

spec fn framed(items: [[u8]]) -> [u8] {
  items.flat_map(item => big_endian_bytes(item.size, 8) + item)
}

spec fn unframed(bytes: [u8]) -> [[u8]]? {
  if bytes.size == 0 { return [] }
  if bytes.size < 8 { return none }
  end = 8 + big_endian(bytes[..8])
  if end > bytes.size { return none }
  if unframed(bytes[end..]) is some(later) { [bytes[8..end]] + later } else { none }
}

proof fn unframes(items: [[u8]]) {
  claim if framed(items).size < 1 << 64 { unframed(framed(items)) == items }

  if items.size > 0 {
    unframes(items[1..])
    prove framed(items) == big_endian_bytes(items[0].size, 8) + items[0] + framed(items[1..])
  }
}

proof fn reframes(bytes: [u8]) {
  claim if unframed(bytes) is some(items) { framed(items) == bytes }

  if bytes.size > 0 and unframed(bytes) is some(items) {
    size = big_endian(bytes[..8])
    reframes(bytes[8 + size..])
    big_endian_order(big_endian_bytes(size, 8), bytes[..8])
  }
}
