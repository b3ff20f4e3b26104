// # The canonical form of each type

part of ballot

// A type that can be a configuration, or a part of one. Your own records meet it without a line,
// if their fields are public. The members are internal, so that no type can choose its own bytes.
pub trait Canonical: Equal + Owned reads, builds {
  // The one sequence of bytes that stands for this value.
  internal spec form(self) -> [u8]

  // Put no claim on these two. An office's release has to prove the claims of each member that its
  // code reaches, for each of its types, and the prover can't follow some valid ones.
  internal to_form(self) -> List<u8> uses nothing
  internal from_form(bytes: [u8]) -> Self? uses nothing

  // Their claims are here, where no code reaches, so a release only proves them if one of its own
  // relies on them. Generic code gets them by `prove T.is_lawful()`. A type that holds other values
  // claims them of its two functions as well, since the prover can't look inside a recursion.
  internal spec is_lawful() -> Bool
    claim result
    claim every value: Self {
      if value.to_form() returns bytes { is_written(bytes, value) }
    }
    claim every bytes: List<u8> {
      if Self.from_form(bytes) returns found { is_read(found, bytes) }
    }

  else "It has no canonical form. A configuration can hold texts, integers, Decimals, lists, sets, maps, variants and records."
}

// What `to_form` has to return. Equal values have the same form, even where their items were added
// in different orders.
inline spec fn is_written<T: Canonical>(bytes: [u8], value: T) -> Bool {
  bytes == value.form() and every other: T {
    if value == other { bytes == other.form() }
  }
}

// What `from_form` has to return. It may accept other bytes too, which `decode` then refuses.
inline spec fn is_read<T: Canonical>(read_value: T?, bytes: [u8]) -> Bool {
  every value: T {
    if bytes == value.form() { read_value is some(found) and found == value }
  }
}

// A type whose values remember the order that they were filled in, though `==` ignores it. Equal
// values that hold none of these are the same in every way.
trait Unordered {}

Map<K, V> is Unordered
Set<K> is Unordered

const holds_map_or_set<T: Canonical>: Bool = T.facts.leads_to<Unordered>()
