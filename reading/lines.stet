// # All the lines of the readable form
// This is only for proofs. It says which lines an encoding has, and shows that no other has them.
// A path here is a run of whole steps, so it has a first dot that the printed one leaves out.

import ./outline { Child, children_of, have_same_items, is_readable, is_step, summary_of }
import ./words { is_whole }

pub spec data Value { path: List<u8>, bytes: List<u8> }

// The text is empty where the bytes aren't canonical.
pub spec data Line { path: List<u8>, text: List<u8> }

pub spec fn lines_of(value: Value) -> [Line] {
  opaque

  decreases (value.bytes.size, 1, 0)

  if not is_readable(value.bytes) { return [Line { path: value.path, text: [] }] }
  own_line(value) + lines_of_smaller(value.bytes.size, values_in(value))
}

// Every child is smaller than its parent, so `size` is only here to show that the recursion ends.
spec fn lines_of_smaller(size: Int, values: [Value]) -> [Line] {
  require size >= 0
  decreases (size, 0, values.size)

  first = values.first() else return []
  if first.bytes.size < size { lines_of(first) + lines_of_smaller(size, values[1..]) } else { [] }
}

pub spec fn own_line(value: Value) -> [Line] {
  if summary_of(value.bytes) is some(text) { [Line { path: value.path, text }] } else { [] }
}

pub spec fn values_in(value: Value) -> [Value] {
  children_of(value.bytes).map(child => placed(value.path, child))
}

pub spec fn placed(path: [u8], child: Child) -> Value {
  Value { path: path + child.step, bytes: child.bytes }
}

pub spec fn is_canonical(value: Value) -> Bool {
  every line in lines_of(value) { line.text.size > 0 }
}

pub spec fn lines_of_each(values: [Value]) -> [Line] { values.flat_map(value => lines_of(value)) }

proof fn unfolds(value: Value) {
  require is_readable(value.bytes)

  claim lines_of(value) == own_line(value) + lines_of_each(values_in(value))

  prove every child in children_of(value.bytes) { child.bytes.size < value.bytes.size } by {
    outline.has_proper_child(value.bytes, child)
  }

  skips_none(value.bytes.size, values_in(value))
}

// A reader keeps the lines that it has shown, and the values that it has yet to read. It loses no
// line by swapping the last of those for its own line and the values inside it, in any order.
pub proof fn reads_one_level(shown: [Line], later: [Value], value: Value, inner: [Value]) {
  require is_readable(value.bytes), is_permutation(inner, values_in(value))

  claim is_permutation(
    shown + own_line(value) + lines_of_each(later + inner),
    shown + lines_of_each(later + [value]),
  )

  unfolds(value)
  order_is_ignored(inner, values_in(value))
}

// If that value can't be read, the whole isn't canonical.
pub proof fn has_unreadable_line(shown: [Line], later: [Value], value: Value, whole: Value) {
  require is_permutation(shown + lines_of_each(later + [value]), lines_of(whole))

  claim if is_canonical(whole) { is_readable(value.bytes) }

  shows_readable(value)
}

// Canonical values that have the same lines, in any order, are the same.
pub proof fn determine_value(a: Value, b: Value) {
  require is_canonical(a), is_canonical(b), a.path == b.path
  require have_same_items(lines_of(a), lines_of(b))
  decreases a.bytes.size + b.bytes.size

  claim a.bytes == b.bytes

  shows_summary(a)
  shows_summary(b)
  prove every child in children_of(a.bytes) { children_of(b.bytes).has(child) } by {
    other = counterpart(a, child, b)
    has_counterpart(a, child, b)
    determine_value(placed(a.path, child), placed(b.path, other))
  }

  prove every child in children_of(b.bytes) { children_of(a.bytes).has(child) } by {
    other = counterpart(b, child, a)
    has_counterpart(b, child, a)
    determine_value(placed(b.path, child), placed(a.path, other))
  }

  outline.determines_value(a.bytes, b.bytes)
}

// No path has two different lines.
pub proof fn paths_differ(value: Value, a: Line, b: Line) {
  require is_canonical(value), lines_of(value).has(a), lines_of(value).has(b), a.path == b.path
  decreases value.bytes.size

  claim a == b

  shows_summary(value)
  if a.path == value.path { return }
  child = source_of(value, a)
  comes_from_source(value, a)
  has_child(value, child)
  is_in_child(value, child, b)
  paths_differ(placed(value.path, child), a, b)
}

// Whether a path is a phrase that's empty or starts with a step.
pub spec fn is_path(path: [u8]) -> Bool {
  is_whole(:phrase, path)
    and (path.size == 0 or path[0] == '[' or (path.size > 1 and path[0] == '.' and path[1] != '['))
}

pub proof fn is_made_of_phrases(value: Value, line: Line) {
  require is_canonical(value), is_path(value.path), lines_of(value).has(line)
  decreases value.bytes.size

  claim is_path(line.path), is_whole(:phrase, line.text)

  outline.has_proper_summary(value.bytes)
  comes_from_source(value, line)
  if own_line(value).has(line) { return }
  child = source_of(value, line)
  has_child(value, child)
  words.word_is_phrase(:outside, child.step[1..])
  words.joins(:phrase, :outside, value.path, child.step)
  is_made_of_phrases(placed(value.path, child), line)
}

// The child that a line of a value comes from, unless it's the value's own.
spec fn source_of(value: Value, line: Line) -> Child {
  opaque

  children = children_of(value.bytes)
  at = children.find_where(child => lines_of(placed(value.path, child)).has(line))
  if at is some(found) { children[found] } else { Child { step: [], bytes: [] } }
}

// The child of `theirs` that has the same step as a child of `ours`.
spec fn counterpart(ours: Value, child: Child, theirs: Value) -> Child {
  line = lines_of(placed(ours.path, child)).first() else return child
  source_of(theirs, line)
}

// Whether a path is another one, or goes on from it by whole steps.
spec fn is_under(path: [u8], start: [u8]) -> Bool {
  start.is_prefix_of(path) and (path.size == start.size or path[start.size] is '.' | '[')
}

proof fn has_counterpart(ours: Value, child: Child, theirs: Value) {
  spec other = counterpart(ours, child, theirs)
  spec inner = placed(ours.path, child)
  spec other_inner = placed(theirs.path, other)

  require is_canonical(ours), is_canonical(theirs), ours.path == theirs.path
  require have_same_items(lines_of(ours), lines_of(theirs)), children_of(ours.bytes).has(child)

  claim children_of(theirs.bytes).has(other), other.step == child.step
  claim child.bytes.size < ours.bytes.size, other.bytes.size < theirs.bytes.size
  claim is_canonical(inner), is_canonical(other_inner)
  claim have_same_items(lines_of(inner), lines_of(other_inner))

  has_child(ours, child)
  has_a_line(inner)
  first = lines_of(inner)[0]
  comes_from_source(theirs, first)
  has_child(theirs, other)
  takes_one_step(first.path, ours.path, child.step, other.step)
  prove every line in lines_of(inner) { lines_of(other_inner).has(line) } by {
    is_in_child(theirs, other, line)
  }

  // The same goes the other way round.
  prove every line in lines_of(other_inner) { lines_of(inner).has(line) } by {
    is_in_child(ours, child, line)  // This is the step above, with the sides swapped.
  }
}

// A line whose path goes through a child's step is one of that child's.
proof fn is_in_child(value: Value, child: Child, line: Line) {
  require is_canonical(value), children_of(value.bytes).has(child)
  require lines_of(value).has(line), is_under(line.path, value.path + child.step)

  claim lines_of(placed(value.path, child)).has(line)

  source = source_of(value, line)
  has_child(value, child)
  comes_from_source(value, line)
  takes_one_step(line.path, value.path, child.step, source.step)
  outline.steps_differ(value.bytes, child, source)
}

proof fn takes_one_step(path: [u8], start: [u8], a: [u8], b: [u8]) {
  require is_step(a), is_step(b), is_under(path, start + a), is_under(path, start + b)

  claim a == b

  a_rest = path[start.size + a.size..]
  b_rest = path[start.size + b.size..]
  words.has_one_end(:word, a[1..], a_rest, b[1..], b_rest)
}

proof fn skips_none(size: Int, values: [Value]) {
  require size >= 0, every value in values { value.bytes.size < size }

  claim lines_of_smaller(size, values) == lines_of_each(values)

  if values.size > 0 { skips_none(size, values[1..]) }
}

proof fn order_is_ignored(a: [Value], b: [Value]) {
  require is_permutation(a, b)

  claim is_permutation(lines_of_each(a), lines_of_each(b))

  if a.size == 0 { return }
  at = b.find(a[0]) else 0
  prove b == b[..at] + [a[0]] + b[at + 1..]
  order_is_ignored(a[1..], b[..at] + b[at + 1..])
  prove lines_of_each(a) == lines_of(a[0]) + lines_of_each(a[1..])
}

proof fn shows_readable(value: Value) {
  claim if is_canonical(value) { is_readable(value.bytes) }
}

// The only line at a value's own path is its summary.
proof fn shows_summary(value: Value) {
  require is_canonical(value)

  claim is_readable(value.bytes), every line in own_line(value) { lines_of(value).has(line) }
  claim every line in lines_of(value) {
    if line.path == value.path { summary_of(value.bytes) == line.text }
  } by {
    comes_from_source(value, line)
    if not own_line(value).has(line) { has_child(value, source_of(value, line)) }
  }
}

proof fn has_child(value: Value, child: Child) {
  spec inner = placed(value.path, child)

  require is_canonical(value), children_of(value.bytes).has(child)

  claim is_readable(value.bytes), is_step(child.step), child.bytes.size < value.bytes.size
  claim is_canonical(inner)
  claim every line in lines_of(inner) {
    lines_of(value).has(line) and is_under(line.path, inner.path)
  }

  unfolds(value)
  outline.has_proper_child(value.bytes, child)
  prove every line in lines_of(inner) { lines_of(value).has(line) }
  prove every line in lines_of(inner) { is_under(line.path, inner.path) } by {
    stays_under(inner, line)
  }
}

proof fn comes_from_source(value: Value, line: Line) {
  spec source = source_of(value, line)

  require is_readable(value.bytes) or is_canonical(value), lines_of(value).has(line)

  claim own_line(value).has(line)
    or (children_of(value.bytes).has(source) and lines_of(placed(value.path, source)).has(line))

  unfolds(value)
  unfold source_of(value, line)
}

proof fn stays_under(value: Value, line: Line) {
  require lines_of(value).has(line)
  decreases value.bytes.size

  claim is_under(line.path, value.path)

  if not is_readable(value.bytes) or own_line(value).has(line) { return }
  child = source_of(value, line)
  comes_from_source(value, line)
  outline.has_proper_child(value.bytes, child)
  stays_under(placed(value.path, child), line)
}

pub proof fn has_a_line(value: Value) {
  require is_canonical(value)
  decreases value.bytes.size

  claim lines_of(value).size > 0

  if summary_of(value.bytes) is none {
    child = children_of(value.bytes)[0]
    has_child(value, child)  // The first child is canonical, and smaller.
    has_a_line(placed(value.path, child))
  }
}
