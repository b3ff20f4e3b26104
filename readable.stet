// # The readable form
// An encoding is shown as a line for each value in it, such as `candidates[0].name = "Ada"`. Bytes
// that differ never have the same lines, so whatever changed a seed can be seen.

import ./reading/ascending { are_entries, is_ascending, key_of, value_of }
import ./frames { unpacked }
import ./kinds
import ./reading/lines { Value, lines_of, lines_of_each, placed }
import ./reading/outline { Child, items_of }
import ./spelling { name_text, scalar_text }

// The bytes at this path aren't in the canonical form. The path of the whole encoding is empty.
pub data Malformed { path: Text }

Malformed is Shown {
  fn text(self) -> Text {
    if @path.is_empty() { "this isn't a canonical encoding" } else { "{@path} isn't canonical" }
  }
}

// What's shown for the value at a path.
pub data Line { path: Text, text: Text }

// A value that hasn't been read yet.
type Node { path: Text, bytes: [u8] }

// Whether some bytes are canonical throughout, as every configuration's encoding is meant to be.
pub spec fn is_encoding(bytes: [u8]) -> Bool { lines.is_canonical(whole(bytes)) }

// Whether these are all the lines of a canonical encoding, in some order.
pub spec fn are_lines_of(found: [Line], encoding: [u8]) -> Bool {
  is_encoding(encoding) and is_permutation(modeled(found), lines_of(whole(encoding)))
}

pub spec fn whole(encoding: [u8]) -> Value { Value { path: [], bytes: encoding } }

pub spec fn modeled(found: [Line]) -> [lines.Line] { found.map(line => model_of(line)) }

spec fn model_of(line: Line) -> lines.Line {
  lines.Line { path: in_steps(line.path), text: line.text.bytes }
}

// A path with its first dot, which isn't printed.
pub spec fn in_steps(path: [u8]) -> [u8] {
  if path.size == 0 or path[0] == '[' { path } else { ['.'] + path }
}

// Returns a line for each value in an encoding, in the order that they're shown.
pub fn values(encoding: [u8]) -> List<Line> fails Malformed {
  claim succeeds == is_encoding(encoding)
  claim if succeeds { are_lines_of(result, encoding) }

  // This keeps its own stack, so that deeply nested bytes can't overflow the program's.
  var found = List<Line>(), pending: List<Node> = [Node { path: "", bytes: encoding }]
  while pending.pop() is some(node) {
    invariant every line in found { line.text.size > 0 }
    invariant is_permutation(
      modeled(found) + lines_of_each(values_at(pending)),
      lines_of(whole(encoding)),
    )

    spec value = Value { path: in_steps(node.path), bytes: node.bytes }
    spec shown = modeled(found)
    spec later = values_at(pending)
    prove is_permutation(shown + lines_of_each(later + [value]), lines_of(whole(encoding)))
    proof lines.has_unreadable_line(shown, later, value, whole(encoding))

    (summary, children) = read_node(node.path, node.bytes) else fail Malformed { path: node.path }
    proof outline.has_proper_summary(node.bytes)
    if summary is some(text) { found.push(Line { path: node.path, text }) }
    pending.append(children.reversed())

    spec inner = values_at(children.reversed())
    prove modeled(found) == shown + lines.own_line(value), values_at(pending) == later + inner
    prove is_permutation(inner, values_at(children))
    proof lines.reads_one_level(shown, later, value, inner)
  }

  found
}

// Returns the same lines, for looking one up by its path.
pub fn by_path(encoding: [u8]) -> Map<Text, Text> fails Malformed {
  claim succeeds == is_encoding(encoding)
  claim if succeeds { is_table_of(result, encoding) }

  found = values(encoding)
  proof reads_each_path(found, encoding)
  var table = Map<Text, Text>()
  for done, line in found {
    invariant every path, text in table { text_at(encoding, path) == text }
    invariant every i in 0..done { table.has(found[i].path) }

    table.put(line.path, line.text)
  }

  table
}

// What an encoding's line at this path says, if it has one.
pub spec fn text_at(encoding: [u8], path: [u8]) -> [u8]? {
  opaque

  all = lines_of(whole(encoding))
  if all.find_where(line => line.path == in_steps(path)) is some(at) { all[at].text } else { none }
}

pub spec fn is_table_of(table: Map<Text, Text>, encoding: [u8]) -> Bool {
  is_encoding(encoding)
    and (every path: Text { table.get(path) == text_at(encoding, path) })
    and every line in lines_of(whole(encoding)) {
      any path, text in table { line.path == in_steps(path) and line.text == text.bytes }
    }
}

// No two encodings have the same text at every path.
pub proof fn tables_differ(a_table: Map<Text, Text>, a: [u8], b_table: Map<Text, Text>, b: [u8]) {
  require is_table_of(a_table, a), is_table_of(b_table, b)
  require every path: Text { text_at(a, path) == text_at(b, path) }

  claim a == b

  has_lines_of(a_table, a, b)
  has_lines_of(b_table, b, a)
  lines.determine_value(whole(a), whole(b))
}

// Returns what to show for a value itself, and the values inside it. A record shows only its
// fields.
fn read_node(path: Str, bytes: [u8]) -> (Text?, List<Node>)? {
  from bytes
  claim (result is not none) == outline.is_readable(bytes)
  claim if result is some((summary, nodes)) {
    summary == outline.summary_of(bytes) and are_nodes_of(nodes, path, outline.children_of(bytes))
  }

  match try bytes.first() {
    kinds.record => {
      fields = try field_nodes(path, bytes)
      (if fields.is_empty() { "empty record" } else { none }, fields)
    }
    kinds.case => {
      [name, fields] = (try frames.unpack(kinds.case, bytes))[..] else return none
      (":{try name_text(name)}", try field_nodes(path, fields))
    }
    kinds.list => {
      items = try frames.unpack(kinds.list, bytes)
      ("list of {items.size}", item_nodes(path, items))
    }
    kinds.set => {
      items = try unpack_in_order(kinds.set, bytes)
      ("set of {items.size}", item_nodes(path, items))
    }
    kinds.map => {
      entries = try unpack_entries(kinds.map, bytes)
      ("map of {entries.size}", entry_nodes(path, entries))
    }
    else => (try scalar_text(bytes), [])
  }
}

fn field_nodes(path: Str, record: [u8]) -> List<Node>? {
  from record
  claim (result is not none) == outline.is_record(record)
  claim if result is some(nodes) {
    are_nodes_of(nodes, path, outline.field_children(items_of(record)))
  }

  var nodes = List<Node>()
  for done, (name, bytes) in try unpack_entries(kinds.record, record) {
    invariant values_at(nodes) == placed_at(path, outline.field_children(items_of(record)[..done]))

    field = try name_text(name)
    nodes.push(Node { path: if path.is_empty() { field } else { "{path}.{field}" }, bytes })
  }

  nodes.sort_by(node => node.path[..])
  nodes
}

fn item_nodes(path: Str, items: [[u8]]) -> List<Node> {
  from items
  claim values_at(result) == placed_at(path, outline.item_children(items))

  var nodes = List<Node>()
  for index, bytes in items {
    invariant values_at(nodes) == placed_at(path, outline.item_children(items[..index]))

    nodes.push(Node { path: "{path}[{index}]", bytes })
  }

  nodes
}

// A simple key goes in the path. Any other has lines of its own, under its entry's position.
fn entry_nodes(path: Str, entries: [([u8], [u8])]) -> List<Node> {
  from entries
  claim every map: List<u8> {
    if are_split(entries, items_of(map)) {
      values_at(result) == placed_at(path, outline.entry_children(items_of(map)))
    }
  }

  var nodes = List<Node>()
  for index, (key, value) in entries {
    invariant every map: List<u8> {
      if are_split(entries, items_of(map)) {
        values_at(nodes) == placed_at(path, outline.entry_children(items_of(map)[..index]))
      }
    }

    if scalar_text(key) is some(text) {
      nodes.push(Node { path: "{path}[{text}]", bytes: value })
    } else {
      nodes.push(Node { path: "{path}[#{index}].key", bytes: key })
      nodes.push(Node { path: "{path}[#{index}].value", bytes: value })
    }
  }

  nodes
}

// Returns the keys and values of a record or a map, or none if a key is there twice.
fn unpack_entries(kind: u8, bytes: [u8]) -> List<([u8], [u8])>? {
  claim (result is not none) == (unpacked(kind, bytes) is some(items) and are_entries(items))
  claim if result is some(entries) { are_split(entries, items_of(bytes)) }

  var entries = List<([u8], [u8])>()
  for done, entry in try unpack_in_order(kind, bytes) {
    invariant are_split(entries, items_of(bytes)[..done]), are_entries(items_of(bytes)[..done])

    [key, value] = (try frames.unpack(kinds.entry, entry))[..] else return none

    // An entry starts with its key, so two that share one are next to each other.
    if entries.last() is some(previous) and previous.0 == key { return none }
    entries.push((key, value))
  }

  entries
}

fn unpack_in_order(kind: u8, bytes: [u8]) -> List<[u8]>? {
  claim result
    == if unpacked(kind, bytes) is some(items) and is_ascending(items) { some(items) } else { none }

  items = try frames.unpack(kind, bytes)
  if every i in 1..items.size { items[i - 1].less(items[i]) } { items } else { none }
}

spec fn are_split(pairs: [([u8], [u8])], entries: [[u8]]) -> Bool {
  pairs.size == entries.size and every i, entry in entries {
    pairs[i].0 == key_of(entry) and pairs[i].1 == value_of(entry)
  }
}

spec fn values_at(nodes: [Node]) -> [Value] {
  nodes.map(node => Value { path: in_steps(node.path), bytes: node.bytes })
}

spec fn placed_at(path: [u8], children: [Child]) -> [Value] {
  children.map(child => placed(in_steps(path), child))
}

spec fn are_nodes_of(nodes: [Node], path: [u8], children: [Child]) -> Bool {
  is_permutation(values_at(nodes), placed_at(path, children))
}

proof fn reads_each_path(found: [Line], encoding: [u8]) {
  require are_lines_of(found, encoding)

  claim every line in found { text_at(encoding, line.path) == line.text } by {
    finds_line(encoding, line.path, line.text)
  }

  claim every line in lines_of(whole(encoding)) {
    any each in found { model_of(each) == line }
  }

  claim every path: Text {
    text_at(encoding, path) is none or any line in found { line.path == path }
  }
}

proof fn has_lines_of(table: Map<Text, Text>, ours: [u8], theirs: [u8]) {
  require is_table_of(table, ours),
    every path: Text { text_at(ours, path) == text_at(theirs, path) }

  claim every line in lines_of(whole(ours)) { lines_of(whole(theirs)).has(line) }
}

proof fn finds_line(encoding: [u8], path: [u8], text: [u8]) {
  spec line = lines.Line { path: in_steps(path), text }

  require is_encoding(encoding), lines_of(whole(encoding)).has(line)

  claim text_at(encoding, path) == text

  if text_at(encoding, path) is some(first) {
    lines.paths_differ(whole(encoding), line, lines.Line { path: in_steps(path), text: first })
  }
}
