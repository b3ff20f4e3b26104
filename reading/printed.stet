// # The readable form as one text
// This is only for proofs. It shows that the lines can be told apart again once they're printed.

import ./lines { Line, is_path, lines_of }
import ../readable { is_encoding, whole }
import ./words { is_whole }

// Whether a text has the lines of an encoding, each once, and no others.
pub spec fn is_description(text: [u8], encoding: [u8]) -> Bool {
  is_encoding(encoding) and is_permutation(text.parts('\n'), printed_lines(encoding))
}

// No text describes two encodings.
pub proof fn determines_encoding(text: [u8], a: [u8], b: [u8]) {
  require is_description(text, a), is_description(text, b)

  claim a == b

  prove every line in lines_of(whole(a)) { lines_of(whole(b)).has(line) } by {
    is_shared(a, b, line)
  }

  prove every line in lines_of(whole(b)) { lines_of(whole(a)).has(line) } by {
    is_shared(b, a, line)
  }

  lines.determine_value(whole(a), whole(b))
}

// Printing each line that the reader found, and joining them, describes the encoding.
pub proof fn describes(found: [readable.Line], texts: [Text], encoding: [u8]) {
  require readable.are_lines_of(found, encoding), texts.size == found.size
  require every i, line in found {
    texts[i].bytes
      == if line.path.size == 0 {
        line.text.bytes
      } else {
        line.path.bytes + " = " + line.text.bytes
      }
  }

  claim is_description(texts.join("\n"), encoding)

  modeled = readable.modeled(found)
  rows = modeled.map(line => print(line))
  lines.has_a_line(whole(encoding))
  prove every line in modeled { not print(line).has('\n') } by { is_one_line(encoding, line) }
  prove every i in 0..found.size { texts[i].bytes == rows[i] }
  splits_again(rows)
}

spec fn printed_lines(encoding: [u8]) -> [[u8]] {
  lines_of(whole(encoding)).map(line => print(line))
}

spec fn print(line: Line) -> [u8] {
  if line.path.size == 0 { line.text } else { without_dot(line.path) + " = " + line.text }
}

spec fn without_dot(path: [u8]) -> [u8] {
  if path.size > 0 and path[0] == '.' { path[1..] } else { path }
}

// What's printed before a line's first `=` that isn't in quotes, or the whole line if it has none.
spec fn left_side(line: Line) -> [u8] {
  if line.path.size == 0 { line.text } else { without_dot(line.path) + " " }
}

spec fn right_side(line: Line) -> [u8] {
  if line.path.size == 0 { [] } else { "= " + line.text }
}

proof fn is_shared(ours: [u8], theirs: [u8], line: Line) {
  require is_encoding(ours), is_encoding(theirs), lines_of(whole(ours)).has(line)
  require is_permutation(printed_lines(ours), printed_lines(theirs))

  claim lines_of(whole(theirs)).has(line)

  prove printed_lines(ours).has(print(line))

  other = lines_of(whole(theirs))[printed_lines(theirs).find(print(line)) else 0]
  has_two_sides(ours, line)
  has_two_sides(theirs, other)
  words.has_one_end(:phrase, left_side(line), right_side(line), left_side(other), right_side(other))
}

proof fn has_two_sides(encoding: [u8], line: Line) {
  require is_encoding(encoding), lines_of(whole(encoding)).has(line)

  claim print(line) == left_side(line) + right_side(line), is_path(line.path)
  claim is_whole(:phrase, left_side(line)), is_whole(:phrase, line.text)

  lines.is_made_of_phrases(whole(encoding), line)
  words.joins(:phrase, :outside, without_dot(line.path), " ")
}

proof fn is_one_line(encoding: [u8], line: Line) {
  require is_encoding(encoding), lines_of(whole(encoding)).has(line)

  claim not print(line).has('\n')

  has_two_sides(encoding, line)
  words.has_no_line_break(:outside, left_side(line))
  words.has_no_line_break(:outside, line.text)
}

proof fn splits_again(rows: [[u8]]) {
  require rows.size > 0, every row in rows { not row.has('\n') }

  claim rows.join("\n").parts('\n') == rows

  earlier = rows[..rows.size - 1]
  if earlier.size > 0 { splits_again(earlier) }
}
