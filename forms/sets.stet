// # The form of a set

part of ballot

Set<K: Canonical + Key + Copy> is Canonical {
  spec fn is_lawful() -> Bool { true }
  spec fn form(self) -> [u8] { unordered.bagged(kinds.set, forms_of(@keys())) }

  fn to_form(self) -> List<u8> {
    claim is_written(result, self)

    prove every other: Set<K> {
      if self == other { other.form() == @form() }
    } by {
      equal_sets_share_items(self, other)
      unordered.order_is_ignored(kinds.set, forms_of(other.keys()), forms_of(@keys()))
    }

    unordered.bag(kinds.set, write_each(@keys()))
  }

  fn from_form(bytes: [u8]) -> Set<K>? {
    claim is_read(result, bytes)

    // Our samples can do without this step, but an importer's own types may need it.
    prove every set: Set<K> {
      if bytes == set.form() {
        frames.unpacked(kinds.set, bytes) is some(forms)
          and is_permutation(forms, forms_of(set.keys()))
      }
    }

    read_set<K>(try frames.unpack(kinds.set, bytes))
  }
}

fn read_set<K: Canonical + Key + Copy>(forms: [[u8]]) -> Set<K>? {
  claim every set: Set<K> {
    if is_permutation(forms, forms_of(set.keys())) { result is some(found) and found == set }
  }

  prove K.is_lawful()
  var found = Set<K>()
  for done, form in forms {
    invariant every set: Set<K> {
      if is_permutation(forms, forms_of(set.keys())) {
        (every key in found { set.has(key) }) and every key in set {
          if forms[..done].has(key.form()) { found.has(key) }
        }
      }
    }

    found.put(try K.from_form(form))
  }

  found
}

// These lemmas are kept small, because each importer proves them again for its own types of set.
proof fn equal_sets_share_items<K: Key + Copy>(a: Set<K>, b: Set<K>) {
  require a == b

  claim is_permutation(b.keys(), a.keys())

  prove every key: K { a.has(key) == b.has(key) }

  lists_each_item_once(a)
  lists_each_item_once(b)
  same_members_permute(b.keys(), a.keys())
}

proof fn lists_each_item_once<K: Key + Copy>(set: Set<K>) {
  claim set.keys().all_distinct(key => key)
  claim every key: K { set.keys().has(key) == set.has(key) }
}

proof fn same_members_permute<K: Key>(a: [K], b: [K]) {
  require a.all_distinct(key => key), b.all_distinct(key => key)
  require every key in a { b.has(key) }, every key in b { a.has(key) }

  claim is_permutation(a, b)
}
