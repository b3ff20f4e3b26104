// # One level of the readable form
// This is only for proofs. A value is shown as a summary, such as `list of 2`, and its children,
// each under a step such as `.name` or `[0]`. The summary and the children determine the value's
// bytes.

import ./ascending { are_entries, is_ascending, key_of, value_of }
import ../frames { unpacked }
import ../kinds
import ../spelling { name_spelling, scalar_spelling }
import ./words { is_whole }

pub spec data Child { step: List<u8>, bytes: List<u8> }

// Whether a value is canonical, if the values inside it are.
pub spec fn is_readable(bytes: [u8]) -> Bool {
  opaque

  if bytes.size == 0 { return false }
  items = items_of(bytes)
  match bytes[0] {
    kinds.record => is_record(bytes)
    kinds.case => is_framed(bytes) and items.size == 2 and is_utf8(items[0]) and is_record(items[1])
    kinds.list => is_framed(bytes)
    kinds.set => is_framed(bytes) and is_ascending(items)
    kinds.map => is_framed(bytes) and are_entries(items)
    else => scalar_spelling(bytes) is not none
  }
}

// What a value's own line says. A record that has fields has no line.
pub spec fn summary_of(bytes: [u8]) -> [u8]? {
  opaque

  if bytes.size == 0 { return none }
  items = items_of(bytes)
  match bytes[0] {
    kinds.record => if items.size == 0 { "empty record".bytes } else { none }
    kinds.case => if items.size == 2 { [':'] + name_spelling(items[0]) } else { none }
    kinds.list => "list of " + signed_decimal(items.size)
    kinds.set => "set of " + signed_decimal(items.size)
    kinds.map => "map of " + signed_decimal(items.size)
    else => scalar_spelling(bytes)
  }
}

pub spec fn children_of(bytes: [u8]) -> [Child] {
  opaque

  if bytes.size == 0 { return [] }
  items = items_of(bytes)
  match bytes[0] {
    kinds.record => field_children(items)
    kinds.case => if items.size == 2 { field_children(items_of(items[1])) } else { [] }
    kinds.list | kinds.set => item_children(items)
    kinds.map => entry_children(items)
    else => []
  }
}

pub spec fn is_record(bytes: [u8]) -> Bool {
  is_framed(bytes)
    and bytes[0] == kinds.record
    and are_entries(items_of(bytes))
    and every entry in items_of(bytes) { is_utf8(key_of(entry)) }
}

pub spec fn is_framed(bytes: [u8]) -> Bool {
  bytes.size > 0 and unpacked(bytes[0], bytes) is not none
}

pub spec fn items_of(bytes: [u8]) -> [[u8]] {
  if bytes.size > 0 and unpacked(bytes[0], bytes) is some(items) { items } else { [] }
}

pub spec fn field_children(entries: [[u8]]) -> [Child] { entries.map(entry => field_child(entry)) }

pub spec fn field_child(entry: [u8]) -> Child {
  Child { step: ['.'] + name_spelling(key_of(entry)), bytes: value_of(entry) }
}

pub spec fn item_children(items: [[u8]]) -> [Child] {
  claim result.size == items.size
  claim every i in 0..items.size { result[i] == item_child(i, items[i]) }

  last = items.last() else return []
  item_children(items[..items.size - 1]) + [item_child(items.size - 1, last)]
}

pub spec fn item_child(index: Int, item: [u8]) -> Child {
  Child { step: ['['] + signed_decimal(index) + [']'], bytes: item }
}

pub spec fn entry_children(entries: [[u8]]) -> [Child] {
  last = entries.last() else return []
  entry_children(entries[..entries.size - 1]) + children_of_entry(entries.size - 1, last)
}

// A simple key goes in the step. Any other is a child itself, under its entry's position.
pub spec fn children_of_entry(index: Int, entry: [u8]) -> [Child] {
  if scalar_spelling(key_of(entry)) is some(key) {
    return [Child { step: ['['] + key + [']'], bytes: value_of(entry) }]
  }

  [
    Child { step: position_step(index, "key"), bytes: key_of(entry) },
    Child { step: position_step(index, "value"), bytes: value_of(entry) },
  ]
}

pub spec fn position_step(index: Int, side: [u8]) -> [u8] {
  "[#" + signed_decimal(index) + "]." + side
}

// A step is a dot and a name, or a bracket and a word.
pub spec fn is_step(step: [u8]) -> Bool {
  step.size > 1
    and (step[0] == '[' or (step[0] == '.' and step[1] != '['))
    and is_whole(:word, step[1..])
}

// Each child is under a step, and is smaller than the value that holds it.
pub proof fn has_proper_child(bytes: [u8], child: Child) {
  require is_readable(bytes), children_of(bytes).has(child)

  claim is_step(child.step), child.bytes.size < bytes.size

  items = items_of(bytes)
  holds_smaller_items(bytes)
  if bytes[0] == kinds.record {
    has_proper_field(bytes, child)
  } else if bytes[0] == kinds.case {
    has_proper_field(items[1], child)
  } else if bytes[0] == kinds.map {
    at = source_of(items, child)
    ascending.is_key_and_value(items[at])  // Each side is smaller than its entry.
    entry_has_steps(at, items[at])
  }
}

// A summary is a phrase, and a value that has none has a child.
pub proof fn has_proper_summary(bytes: [u8]) {
  require is_readable(bytes)

  claim if summary_of(bytes) is some(text) {
    text.size > 0 and is_whole(:phrase, text)
  } else {
    children_of(bytes).size > 0
  }

  if summary_of(bytes) is some(text) {
    if bytes[0] == kinds.case {
      spelling.name_is_word(items_of(bytes)[0])
    } else if bytes[0] is kinds.record | kinds.list | kinds.set | kinds.map {
      words.stays(:word, :outside, text)
    }

    words.word_is_phrase(:outside, text)
  }
}

// The position of the entry that a map's child comes from.
spec fn source_of(entries: [[u8]], child: Child) -> Int {
  claim if entry_children(entries).has(child) {
    0 <= result < entries.size and children_of_entry(result, entries[result]).has(child)
  }

  last = entries.last() else return 0
  at = entries.size - 1
  if children_of_entry(at, last).has(child) { at } else { source_of(entries[..at], child) }
}

proof fn holds_smaller_items(bytes: [u8]) {
  require is_framed(bytes)

  claim every item in items_of(bytes) { item.size < bytes.size }

  frames.repacks(bytes[0], bytes)
  frames.holds_smaller_items(bytes[0], items_of(bytes))
}

proof fn has_proper_field(record: [u8], child: Child) {
  require is_record(record), field_children(items_of(record)).has(child)

  claim is_step(child.step), child.bytes.size < record.size

  holds_smaller_items(record)
  prove every entry in items_of(record) {
    is_step(field_child(entry).step) and value_of(entry).size < entry.size
  } by {
    ascending.is_key_and_value(entry)
    spelling.name_is_word(key_of(entry))
  }
}

proof fn entry_has_steps(index: Int, entry: [u8]) {
  require index >= 0

  claim every child in children_of_entry(index, entry) { is_step(child.step) }

  if scalar_spelling(key_of(entry)) is some(key) {
    spelling.scalar_is_word(key_of(entry))
    brackets_make_step(key)
  } else {
    // Both sides of the entry have a step.
    position_is_step(index, "key")
    position_is_step(index, "value")
  }
}

proof fn brackets_make_step(word: [u8]) {
  require is_whole(:word, word)

  claim is_step(['['] + word + [']'])

  words.joins(:word, :outside, word, [']'])
}

proof fn position_is_step(index: Int, side: [u8]) {
  require index >= 0, every byte in side { byte is 'a'..='z' }

  claim is_step(position_step(index, side))

  number = signed_decimal(index) + [']']
  words.stays(:word, :outside, side)
  words.joins(:word, :in_position, number, ['.'] + side)
}

// No step leads to two values.
pub proof fn steps_differ(bytes: [u8], a: Child, b: Child) {
  require is_readable(bytes), children_of(bytes).has(a), children_of(bytes).has(b), a.step == b.step

  claim a == b

  items = items_of(bytes)
  if bytes[0] == kinds.record {
    field_steps_differ(bytes, a, b)
  } else if bytes[0] == kinds.case {
    field_steps_differ(items[1], a, b)
  } else if bytes[0] == kinds.map {
    i = source_of(items, a)
    j = source_of(items, b)
    step_gives_entry(i, items[i], a, j, items[j], b)
    if i != j { ascending.keys_differ(items, min(i, j), max(i, j)) }
  }
}

// Two values are the same if they have the same summary and the same children.
pub proof fn determines_value(a: [u8], b: [u8]) {
  require is_readable(a), is_readable(b), summary_of(a) == summary_of(b)
  require have_same_items(children_of(a), children_of(b))

  claim a == b

  summary_gives_kind(a)
  summary_gives_kind(b)
  if kind_shown(summary_of(a)) is none {
    spelling.scalars_differ(a, b)
    return
  }

  ours = items_of(a)
  theirs = items_of(b)
  if a[0] == kinds.record {
    fields_determine_record(a, b)
  } else if a[0] == kinds.case {
    spelling.names_differ(ours[0], theirs[0])
    fields_determine_record(ours[1], theirs[1])
  } else if a[0] == kinds.map {
    has_entries_of(ours, theirs)
    has_entries_of(theirs, ours)
    ascending.has_one_order(ours, theirs)
  } else {
    // Each list starts with the other.
    starts_with_items_of(ours, theirs)
    starts_with_items_of(theirs, ours)  // This is the step above, with the sides swapped.
  }

  // Whatever their kind, they have the same items, and those determine the bytes.
  prove ours == theirs
  frames.repacks(a[0], a)
  frames.repacks(b[0], b)
}

pub spec fn have_same_items<T: Exact + Equal>(a: [T], b: [T]) -> Bool {
  (every item in a { b.has(item) }) and every item in b { a.has(item) }
}

// The kind of value that has this summary, or none for a Bool, an integer or a text.
spec fn kind_shown(summary: [u8]?) -> u8? {
  text = summary else return kinds.record
  match text.first() else 0 {
    'e' => kinds.record
    ':' => kinds.case
    'l' => kinds.list
    's' => kinds.set
    'm' => kinds.map
    else => none
  }
}

proof fn summary_gives_kind(bytes: [u8]) {
  require is_readable(bytes)

  claim bytes.size > 0
  claim if bytes[0] is kinds.record | kinds.case | kinds.list | kinds.set | kinds.map {
    kind_shown(summary_of(bytes)) == bytes[0]
  } else {
    kind_shown(summary_of(bytes)) is none
  }
}

proof fn field_steps_differ(record: [u8], a: Child, b: Child) {
  spec entries = items_of(record)

  require is_record(record), field_children(entries).has(a), field_children(entries).has(b)
  require a.step == b.step

  claim a == b

  i = field_children(entries).find(a) else 0
  j = field_children(entries).find(b) else 0
  step_gives_name(entries[i], entries[j])
  if i != j { ascending.keys_differ(entries, min(i, j), max(i, j)) }
}

proof fn fields_determine_record(a: [u8], b: [u8]) {
  require is_record(a), is_record(b)
  require have_same_items(field_children(items_of(a)), field_children(items_of(b)))

  claim a == b

  prove every entry in items_of(a) { items_of(b).has(entry) } by { has_field(b, entry) }

  // The same goes the other way round.
  prove every entry in items_of(b) { items_of(a).has(entry) } by {
    has_field(a, entry)  // This is the step above, with the sides swapped.
  }

  ascending.has_one_order(items_of(a), items_of(b))
  frames.repacks(kinds.record, a)
  frames.repacks(kinds.record, b)
}

proof fn has_field(record: [u8], entry: [u8]) {
  spec entries = items_of(record)

  require is_record(record), ascending.is_entry(entry), is_utf8(key_of(entry))
  require field_children(entries).has(field_child(entry))

  claim entries.has(entry)

  found = entries[field_children(entries).find(field_child(entry)) else 0]
  step_gives_name(entry, found)
  ascending.is_key_and_value(entry)
}

proof fn starts_with_items_of(a: [[u8]], b: [[u8]]) {
  require every child in item_children(a) { item_children(b).has(child) }

  claim every i in 0..a.size { i < b.size and a[i] == b[i] }
}

proof fn has_entries_of(a: [[u8]], b: [[u8]]) {
  require are_entries(a), are_entries(b)
  require every child in entry_children(a) { entry_children(b).has(child) }

  claim every i in 0..a.size { b.has(a[i]) } by {
    has_children_of_entry(a, i)
    has_entry(b, i, a[i])
  }
}

proof fn has_children_of_entry(entries: [[u8]], index: Int) {
  require 0 <= index < entries.size

  claim every child in children_of_entry(index, entries[index]) {
    entry_children(entries).has(child)
  }

  if index < entries.size - 1 { has_children_of_entry(entries[..entries.size - 1], index) }
}

proof fn has_entry(entries: [[u8]], index: Int, entry: [u8]) {
  spec children = children_of_entry(index, entry)

  require are_entries(entries), ascending.is_entry(entry), index >= 0
  require every child in children { entry_children(entries).has(child) }

  claim entries.has(entry)

  first = children[0]
  last = children[children.size - 1]
  i = source_of(entries, first)
  j = source_of(entries, last)
  step_gives_entry(index, entry, first, i, entries[i], first)
  step_gives_entry(index, entry, last, j, entries[j], last)
  ascending.is_key_and_value(entry)
  ascending.is_key_and_value(entries[j])
}

proof fn step_gives_name(a: [u8], b: [u8]) {
  require is_utf8(key_of(a)), is_utf8(key_of(b)), field_child(a).step == field_child(b).step

  claim key_of(a) == key_of(b)

  spelling.names_differ(key_of(a), key_of(b))
}

// A step in a map says which key it's for, or else which position and which side of the entry.
proof fn step_gives_entry(i: Int, a: [u8], a_child: Child, j: Int, b: [u8], b_child: Child) {
  require children_of_entry(i, a).has(a_child), children_of_entry(j, b).has(b_child)
  require a_child.step == b_child.step

  claim if scalar_spelling(key_of(a)) is not none {
    key_of(a) == key_of(b) and a_child.bytes == value_of(a) and b_child.bytes == value_of(b)
  } else {
    i == j
      and scalar_spelling(key_of(b)) is none
      and (a_child == children_of_entry(i, a)[0]) == (b_child == children_of_entry(j, b)[0])
  }

  if scalar_spelling(key_of(a)) is not none { spelling.scalars_differ(key_of(a), key_of(b)) }
}
