// # The form of a map

part of ballot

Map<K: Canonical + Key + Copy, V: Canonical + Copy> is Canonical {
  spec fn is_lawful() -> Bool { true }
  spec fn form(self) -> [u8] { unordered.bagged(kinds.map, entry_forms(self, @keys())) }

  fn to_form(self) -> List<u8> {
    claim is_written(result, self)

    entries = write_entries(self)
    prove every other: Map<K, V> {
      if self == other { other.form() == unordered.bagged(kinds.map, entries) }
    } by {
      equal_maps_share_keys(self, other)
      key_order_is_ignored(other, @keys())
    }

    unordered.bag(kinds.map, entries)
  }

  fn from_form(bytes: [u8]) -> Map<K, V>? {
    claim is_read(result, bytes)

    // Our samples can do without this step, but an importer's own types may need it.
    prove every map: Map<K, V> {
      if bytes == map.form() {
        frames.unpacked(kinds.map, bytes) is some(entries)
          and is_permutation(entries, entry_forms(map, map.keys()))
      }
    }

    read_map<K, V>(try frames.unpack(kinds.map, bytes))
  }
}

spec fn entry_form<K: Canonical + Key, V: Canonical>(map: Map<K, V>, key: K) -> [u8] {
  if map.get(key) is some(value) { fields.entry_bytes(key.form(), value.form()) } else { [] }
}

spec fn entry_forms<K: Canonical + Key, V: Canonical>(map: Map<K, V>, keys: [K]) -> [[u8]] {
  keys.map(key => entry_form(map, key))
}

fn write_entries<K: Canonical + Key + Copy, V: Canonical>(map: Map<K, V>) -> List<List<u8>> {
  claim result == entry_forms(map, map.keys())
  claim every other: Map<K, V> {
    if map == other { result == entry_forms(other, map.keys()) }
  }

  prove K.is_lawful(), V.is_lawful()
  var entries = List<List<u8>>()
  spec keys = map.keys()
  for key, value in map {
    invariant entries.size + _rest.size() == map.size
    invariant entries == entry_forms(map, keys[..entries.size])
    invariant every other: Map<K, V> {
      if map == other { entries == entry_forms(other, keys[..entries.size]) }
    }

    entries.push(frames.pack(kinds.entry, [key.to_form(), value.to_form()]))
  }

  entries
}

fn read_map<K: Canonical + Key + Copy, V: Canonical + Copy>(entries: [[u8]]) -> Map<K, V>? {
  claim every map: Map<K, V> {
    if is_permutation(entries, entry_forms(map, map.keys())) {
      result is some(found) and found == map
    }
  }

  var found = Map<K, V>()
  for done, entry in entries {
    invariant every map: Map<K, V> {
      if is_permutation(entries, entry_forms(map, map.keys())) {
        (every key, value in found { map.get(key) is some(expected) and value == expected })
          and every key, _ in map {
            if entries[..done].has(entry_form(map, key)) { found.has(key) }
          }
      }
    }

    (key, value) = try read_entry<K, V>(entry)
    found.put(key, value)
  }

  found
}

fn read_entry<K: Canonical, V: Canonical>(entry: [u8]) -> (K, V)? {
  claim every key: K {
    every value: V {
      if entry == fields.entry_bytes(key.form(), value.form()) {
        result is some(found) and found.0 == key and found.1 == value
      }
    }
  }

  prove K.is_lawful(), V.is_lawful()
  [key_form, value_form] = (try frames.unpack(kinds.entry, entry))[..] else return none
  (try K.from_form(key_form), try V.from_form(value_form))
}

// These lemmas are kept small, because each importer proves them again for its own types of map.
proof fn equal_maps_share_keys<K: Key + Copy, V: Equal>(a: Map<K, V>, b: Map<K, V>) {
  require a == b

  claim is_permutation(b.keys(), a.keys())

  // Equal maps have the same keys, and neither lists one twice.
  prove every key: K { a.has(key) == b.has(key) }

  // What `keys` lists is what `has` finds.
  lists_each_key_once(a)

  // The same goes for the other map.
  lists_each_key_once(b)
  same_members_permute(b.keys(), a.keys())
}

proof fn lists_each_key_once<K: Key + Copy, V>(map: Map<K, V>) {
  claim map.keys().all_distinct(key => key)
  claim every key: K { map.keys().has(key) == map.has(key) }
}

proof fn key_order_is_ignored<K: Canonical + Key + Copy, V: Canonical>(map: Map<K, V>, keys: [K]) {
  require is_permutation(map.keys(), keys)

  claim unordered.bagged(kinds.map, entry_forms(map, map.keys()))
    == unordered.bagged(kinds.map, entry_forms(map, keys))

  unordered.order_is_ignored(kinds.map, entry_forms(map, map.keys()), entry_forms(map, keys))
}
