// # One level of the readable form
// This is only for proofs. A value is shown as a summary, such as `list of 2`, and its children,
// each under a step such as `.name` or `[0]`. The summary and the children determine the value's
// bytes.

import ./ascending { are_entries, is_ascending, key_of, value_of }
import ./frames { unpacked }
import ./kinds
import ./spelling { name_spelling, scalar_spelling }
import ./words { is_whole }

pub spec data Child { step: List<u8>, bytes: List<u8> }

// Whether a value is canonical, if the values inside it are.
pub spec fn is_readable(bytes: [u8]) -> Bool {
  opaque

  if bytes.size == 0 { return false }
  items = items_of(bytes)
  match bytes[0] {
    kinds.record => is_record(bytes)
    kinds.case => is_framed(bytes) and items.size == 2 and is_utf8(items[0]) and is_record(items[1])
    kinds.list => is_framed(bytes)
    kinds.set => is_framed(bytes) and is_ascending(items)
    kinds.map => is_framed(bytes) and are_entries(items)
    else => scalar_spelling(bytes) is not none
  }
}

// What a value's own line says. A record that has fields has no line.
pub spec fn summary_of(bytes: [u8]) -> [u8]? {
  opaque

  if bytes.size == 0 { return none }
  items = items_of(bytes)
  match bytes[0] {
    kinds.record => if items.size == 0 { "empty record".bytes } else { none }
    kinds.case => if items.size == 2 { [':'] + name_spelling(items[0]) } else { none }
    kinds.list => "list of " + signed_decimal(items.size)
    kinds.set => "set of " + signed_decimal(items.size)
    kinds.map => "map of " + signed_decimal(items.size)
    else => scalar_spelling(bytes)
  }
}

pub spec fn children_of(bytes: [u8]) -> [Child] {
  opaque

  if bytes.size == 0 { return [] }
  items = items_of(bytes)
  match bytes[0] {
    kinds.record => field_children(items)
    kinds.case => if items.size == 2 { field_children(items_of(items[1])) } else { [] }
    kinds.list | kinds.set => item_children(items)
    kinds.map => entry_children(items)
    else => []
  }
}

pub spec fn is_record(bytes: [u8]) -> Bool {
  is_framed(bytes)
    and bytes[0] == kinds.record
    and are_entries(items_of(bytes))
    and every entry in items_of(bytes) { is_utf8(key_of(entry)) }
}

pub spec fn is_framed(bytes: [u8]) -> Bool {
  bytes.size > 0 and unpacked(bytes[0], bytes) is not none
}

pub spec fn items_of(bytes: [u8]) -> [[u8]] {
  if bytes.size > 0 and unpacked(bytes[0], bytes) is some(items) { items } else { [] }
}

pub spec fn field_children(entries: [[u8]]) -> [Child] { entries.map(entry => field_child(entry)) }

pub spec fn field_child(entry: [u8]) -> Child {
  Child { step: ['.'] + name_spelling(key_of(entry)), bytes: value_of(entry) }
}

pub spec fn item_children(items: [[u8]]) -> [Child] {
  claim result.size == items.size
  claim every i in 0..items.size { result[i] == item_child(i, items[i]) }

  last = items.last() else return []
  item_children(items[..items.size - 1]) + [item_child(items.size - 1, last)]
}

pub spec fn item_child(index: Int, item: [u8]) -> Child {
  Child { step: ['['] + signed_decimal(index) + [']'], bytes: item }
}

pub spec fn entry_children(entries: [[u8]]) -> [Child] {
  last = entries.last() else return []
  entry_children(entries[..entries.size - 1]) + children_of_entry(entries.size - 1, last)
}

// A simple key goes in the step. Any other is a child itself, under its entry's position.
pub spec fn children_of_entry(index: Int, entry: [u8]) -> [Child] {
  if scalar_spelling(key_of(entry)) is some(key) {
    return [Child { step: ['['] + key + [']'], bytes: value_of(entry) }]
  }

  [
    Child { step: position_step(index, "key"), bytes: key_of(entry) },
    Child { step: position_step(index, "value"), bytes: value_of(entry) },
  ]
}

pub spec fn position_step(index: Int, side: [u8]) -> [u8] {
  "[#" + signed_decimal(index) + "]." + side
}

// A step is a dot and a name, or a bracket and a word.
pub spec fn is_step(step: [u8]) -> Bool {
  step.size > 1
    and (step[0] == '[' or (step[0] == '.' and step[1] != '['))
    and is_whole(:word, step[1..])
}

// Each child is under a step, and is smaller than the value that holds it.
pub proof fn has_proper_child(bytes: [u8], child: Child) {
  require is_readable(bytes), children_of(bytes).has(child)

  claim is_step(child.step), child.bytes.size < bytes.size

  unfold is_readable(bytes)
  unfold children_of(bytes)
  items = items_of(bytes)
  holds_smaller_items(bytes)
  if bytes[0] == kinds.record {
    has_proper_field(bytes, child)
  } else if bytes[0] == kinds.case {
    has_proper_field(items[1], child)
  } else if bytes[0] == kinds.map {
    at = source_of(items, child)
    ascending.is_key_and_value(items[at])
    entry_has_steps(at, items[at])
  } else {
    prove every i in 0..items.size { is_step(item_child(i, items[i]).step) } by {
      number_is_word(i)
      brackets_make_step(signed_decimal(i))
    }
  }
}

// A summary is a phrase, and a value that has none has a child.
pub proof fn has_proper_summary(bytes: [u8]) {
  require is_readable(bytes)

  claim if summary_of(bytes) is some(text) {
    text.size > 0 and is_whole(:phrase, text)
  } else {
    children_of(bytes).size > 0
  }

  unfold is_readable(bytes)
  unfold summary_of(bytes)
  unfold children_of(bytes)
  if summary_of(bytes) is some(text) {
    if bytes[0] == kinds.case {
      spelling.name_is_word(items_of(bytes)[0])
      prove text[1..] == name_spelling(items_of(bytes)[0])
    } else if bytes[0] is kinds.record | kinds.list | kinds.set | kinds.map {
      number_is_word(items_of(bytes).size)
      words.stays(:word, :outside, text)
    } else {
      spelling.scalar_is_word(bytes)
    }

    words.word_is_phrase(:outside, text)
  }
}

// The position of the entry that a map's child comes from.
spec fn source_of(entries: [[u8]], child: Child) -> Int {
  claim if entry_children(entries).has(child) {
    0 <= result < entries.size and children_of_entry(result, entries[result]).has(child)
  }

  last = entries.last() else return 0
  at = entries.size - 1
  if children_of_entry(at, last).has(child) { at } else { source_of(entries[..at], child) }
}

proof fn holds_smaller_items(bytes: [u8]) {
  require is_framed(bytes)

  claim every item in items_of(bytes) { item.size < bytes.size }

  frames.repacks(bytes[0], bytes)
  frames.holds_smaller_items(bytes[0], items_of(bytes))
}

proof fn has_proper_field(record: [u8], child: Child) {
  require is_record(record), field_children(items_of(record)).has(child)

  claim is_step(child.step), child.bytes.size < record.size

  holds_smaller_items(record)
  prove every entry in items_of(record) {
    is_step(field_child(entry).step) and value_of(entry).size < entry.size
  } by {
    ascending.is_key_and_value(entry)
    spelling.name_is_word(key_of(entry))
  }
}

proof fn entry_has_steps(index: Int, entry: [u8]) {
  require index >= 0

  claim every child in children_of_entry(index, entry) { is_step(child.step) }

  if scalar_spelling(key_of(entry)) is some(key) {
    spelling.scalar_is_word(key_of(entry))
    brackets_make_step(key)
  } else {
    position_is_step(index, "key")
    position_is_step(index, "value")
  }
}

proof fn number_is_word(number: Int) {
  require number >= 0

  claim every byte in signed_decimal(number) { byte is '0'..='9' }
  claim is_whole(:word, signed_decimal(number))

  words.stays(:word, :outside, signed_decimal(number))
}

proof fn brackets_make_step(word: [u8]) {
  require is_whole(:word, word)

  claim is_step(['['] + word + [']'])

  words.joins(:word, :outside, word, [']'])
  prove (['['] + word + [']'])[1..] == word + [']']
}

proof fn position_is_step(index: Int, side: [u8]) {
  require index >= 0, every byte in side { byte is 'a'..='z' }

  claim is_step(position_step(index, side))

  number = signed_decimal(index) + [']']
  number_is_word(index)
  words.stays(:word, :in_position, number)
  words.stays(:word, :outside, side)
  words.joins(:word, :in_position, number, ['.'] + side)
  prove position_step(index, side)[1..] == ['#'] + (number + (['.'] + side))
}
