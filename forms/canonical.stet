// # The canonical form of each type

part of ballot

// A type that can be a configuration, or a part of one. Your own records meet it without a line,
// if their fields are public. The members are internal, so that no type can choose its own bytes.
pub trait Canonical: Equal + Owned reads, builds {
  // The one sequence of bytes that stands for this value.
  internal spec form(self) -> [u8]

  // Equal values have the same form, even where their items were added in different orders.
  internal to_form(self) -> List<u8> uses nothing
    claim result == @form()
    claim every other: Self {
      if self == other { result == other.form() }
    }

  // This may accept other bytes too, which `decode` then refuses.
  internal from_form(bytes: [u8]) -> Self? uses nothing
    claim every value: Self {
      if bytes == value.form() { result is some(found) and found == value }
    }

  else "It has no canonical form. A configuration can hold texts, integers, Decimals, lists, sets, maps, variants and records."
}

// A type whose values remember the order that they were filled in, though `==` ignores it. Equal
// values that hold none of these are the same in every way.
trait Unordered {}

Map<K, V> is Unordered
Set<K> is Unordered

const holds_map_or_set<T: Canonical>: Bool = T.facts.leads_to<Unordered>()
