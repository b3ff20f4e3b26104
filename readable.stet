// # The readable form
// An encoding is shown as a line for each value in it, such as `candidates[0].name = "Ada"`. Bytes
// that differ never have the same lines, so whatever changed a seed can be seen.

import ./frames
import ./kinds
import ./spelling { name_text, scalar_text }

// The bytes at this path aren't in the canonical form. The path of the whole encoding is empty.
pub data Malformed { path: Text }

Malformed is Shown {
  fn text(self) -> Text {
    if @path.is_empty() { "this isn't a canonical encoding" } else { "{@path} isn't canonical" }
  }
}

// A value that hasn't been read yet.
type Node { path: Text, bytes: [u8] }

// Returns the text of each value in an encoding, by its path, in the order that they're shown.
pub fn values(encoding: [u8]) -> Map<Text, Text> fails Malformed {
  // This keeps its own stack, so that deeply nested bytes can't overflow the program's.
  var found = Map<Text, Text>(), pending: List<Node> = [Node { path: "", bytes: encoding }]
  while pending.pop() is some(node) {
    (summary, children) = read_node(node.path, node.bytes) else fail Malformed { path: node.path }
    if summary is some(text) { found.put(node.path, text) }
    pending.append(children.reversed())
  }

  found
}

// Returns what to show for a value itself, and the values inside it. A record shows only its
// fields.
fn read_node(path: Str, bytes: [u8]) -> (Text?, List<Node>)? {
  from bytes

  match try bytes.first() {
    kinds.record => {
      fields = try field_nodes(path, bytes)
      (if fields.is_empty() { "empty record" } else { none }, fields)
    }
    kinds.case => {
      [name, fields] = (try frames.unpack(kinds.case, bytes))[..] else return none
      (":{try name_text(name)}", try field_nodes(path, fields))
    }
    kinds.list => {
      items = try frames.unpack(kinds.list, bytes)
      ("list of {items.size}", item_nodes(path, items))
    }
    kinds.set => {
      items = try unpack_in_order(kinds.set, bytes)
      ("set of {items.size}", item_nodes(path, items))
    }
    kinds.map => {
      entries = try unpack_entries(kinds.map, bytes)
      ("map of {entries.size}", entry_nodes(path, entries))
    }
    else => (try scalar_text(bytes), [])
  }
}

fn field_nodes(path: Str, record: [u8]) -> List<Node>? {
  from record

  var nodes = List<Node>()
  for (name, bytes) in try unpack_entries(kinds.record, record) {
    field = try name_text(name)
    nodes.push(Node { path: if path.is_empty() { field } else { "{path}.{field}" }, bytes })
  }

  nodes.sort_by(node => node.path[..])
  nodes
}

fn item_nodes(path: Str, items: [[u8]]) -> List<Node> {
  from items

  var nodes = List<Node>()
  for index, bytes in items { nodes.push(Node { path: "{path}[{index}]", bytes }) }
  nodes
}

// A simple key goes in the path. Any other has lines of its own, under its entry's position.
fn entry_nodes(path: Str, entries: [([u8], [u8])]) -> List<Node> {
  from entries

  var nodes = List<Node>()
  for index, (key, value) in entries {
    if scalar_text(key) is some(text) {
      nodes.push(Node { path: "{path}[{text}]", bytes: value })
    } else {
      nodes.push(Node { path: "{path}[#{index}].key", bytes: key })
      nodes.push(Node { path: "{path}[#{index}].value", bytes: value })
    }
  }

  nodes
}

// Returns the keys and values of a record or a map, or none if a key is there twice.
fn unpack_entries(kind: u8, bytes: [u8]) -> List<([u8], [u8])>? {
  var entries = List<([u8], [u8])>()
  for entry in try unpack_in_order(kind, bytes) {
    [key, value] = (try frames.unpack(kinds.entry, entry))[..] else return none

    // An entry starts with its key, so two that share one are next to each other.
    if entries.last() is some(previous) and previous.0 == key { return none }
    entries.push((key, value))
  }

  entries
}

fn unpack_in_order(kind: u8, bytes: [u8]) -> List<[u8]>? {
  items = try frames.unpack(kind, bytes)
  if every i in 1..items.size { items[i - 1].less(items[i]) } { items } else { none }
}
