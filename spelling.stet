// # How names and single values are spelled in the readable form
// No two names have the same spelling, and nor do any two values.

import ./kinds
import ./reading/words { after, is_whole }

// The spelling of a Bool, an integer or a text, or none if these bytes aren't one's encoding.
pub spec fn scalar_spelling(bytes: [u8]) -> [u8]? {
  opaque

  if bytes.size == 0 or not is_utf8(bytes[1..]) { return none }
  body = bytes[1..]
  if bytes[0] == kinds.boolean and body == "0" { return "false".bytes }
  if bytes[0] == kinds.boolean and body == "1" { return "true".bytes }
  if bytes[0] == kinds.integer and is_numeral(body) { return body }
  if bytes[0] == kinds.text { text_spelling(body) } else { none }
}

pub spec fn name_spelling(name: [u8]) -> [u8] {
  opaque

  if is_identifier(name) { name } else { text_spelling(name) }
}

pub fn scalar_text(bytes: [u8]) -> Text? {
  claim result == scalar_spelling(bytes)

  kind = try bytes.first()
  body = try bytes[1..].utf8()
  match kind {
    kinds.boolean if body == "0" => "false"
    kinds.boolean if body == "1" => "true"
    kinds.integer if is_canonical_integer(body) => body
    kinds.text => shown_text(body)
    else => none
  }
}

// A name that no source could declare is quoted, so that it can't pass for a path.
pub fn name_text(bytes: [u8]) -> Text? {
  claim if result is some(text) {
    is_utf8(bytes) and text == name_spelling(bytes)
  } else {
    not is_utf8(bytes)
  }

  name = try bytes.utf8()
  is_plain = bytes.all(byte => byte.is_letter() or byte.is_digit() or byte == '_')
  if is_plain and not name.is_empty() { name } else { shown_text(name) }
}

fn is_canonical_integer(text: Str) -> Bool {
  claim result == is_numeral(text)

  digits = text.trim_prefix("-").bytes
  text == "0" or (digits.first() is some('1'..='9') and digits.all(byte => byte.is_digit()))
}

// Texts beyond ASCII can look alike and still differ, as the two ways to write "é" do. So such a
// text is followed by its exact spelling.
pub fn shown_text(text: Str) -> Text {
  claim result == text_spelling(text)

  natural = quoted(text, is_exact: false)
  exact = quoted(text, is_exact: true)
  if natural == exact { exact } else { "{natural} ({exact})" }
}

fn quoted(text: Str, is_exact: Bool) -> Text {
  claim result == in_quotes(text, is_exact)

  var out = "\""
  for char in text.chars {
    invariant out.bytes + escaped(utf8_chars(_rest), is_exact)
      == ['"'] + escaped(utf8_chars(text), is_exact)

    add_char(edit out, char, is_exact)
  }

  out + "\""
}

fn add_char(edit out: Text, char: Char, is_exact: Bool) {
  claim out.bytes == (old out).bytes + escape(Int(char), is_exact)

  needs_escape = if is_exact { char is not ' '..='~' } else { char.is_unsafe_to_print() }
  if char is '"' | '\\' {
    out.add("\\{char}")
  } else if needs_escape {
    out.add("\\u\{{Int(char).hex(1)}}")
  } else {
    out.push_char(char)
  }
}

spec fn is_numeral(text: [u8]) -> Bool {
  digits = if text.size > 0 and text[0] == '-' { text[1..] } else { text }
  text == "0"
    or (digits.size > 0 and digits[0] != '0' and every byte in digits { byte is '0'..='9' })
}

spec fn is_identifier(name: [u8]) -> Bool {
  name.size > 0 and every byte in name { byte is 'a'..='z' | 'A'..='Z' | '0'..='9' | '_' }
}

spec fn text_spelling(text: [u8]) -> [u8] {
  natural = in_quotes(text, false)
  exact = in_quotes(text, true)
  if natural == exact { natural } else { natural + " (" + exact + ")" }
}

spec fn in_quotes(text: [u8], is_exact: Bool) -> [u8] {
  ['"'] + escaped(utf8_chars(text), is_exact) + ['"']
}

spec fn escaped(points: [Int], is_exact: Bool) -> [u8] {
  if points.size == 0 { [] } else { escape(points[0], is_exact) + escaped(points[1..], is_exact) }
}

spec fn escape(point: Int, is_exact: Bool) -> [u8] {
  opaque

  if point == '"' or point == '\\' { return ['\\', u8(point)] }
  if is_shown(point, is_exact) { utf8_of(point) } else { "\\u\{" + hex_digits(point) + "}" }
}

spec fn is_shown(point: Int, is_exact: Bool) -> Bool {
  if is_exact { return ' ' <= point <= '~' }
  0 <= point < 0x11_0000 and Char.of(u32(point)) is some(char) and not char.is_unsafe_to_print()
}

spec fn hex_digits(number: Int) -> [u8] {
  claim every byte in result { byte is '0'..='9' | 'a'..='f' }
  claim if number >= 0 { value_of_digits(result, 16) == number }

  if number < 0 { return [] }
  digit = u8(if number % 16 < 10 { '0' + number % 16 } else { 'a' + number % 16 - 10 })
  if number < 16 { [digit] } else { hex_digits(number / 16) + [digit] }
}

pub proof fn scalars_differ(a: [u8], b: [u8]) {
  require scalar_spelling(a) is some(text) and scalar_spelling(b) == text

  claim a == b

  if a[0] == kinds.text and b[0] == kinds.text { texts_differ(a[1..], b[1..]) }
}

pub proof fn names_differ(a: [u8], b: [u8]) {
  require is_utf8(a), is_utf8(b), name_spelling(a) == name_spelling(b)

  claim a == b

  if not is_identifier(a) and not is_identifier(b) { texts_differ(a, b) }
}

proof fn texts_differ(a: [u8], b: [u8]) {
  require is_utf8(a), is_utf8(b), text_spelling(a) == text_spelling(b)

  claim a == b

  a_rest = text_spelling(a)[in_quotes(a, false).size..]
  b_rest = text_spelling(b)[in_quotes(b, false).size..]

  // Both texts start with their natural spelling, which is enough to tell them apart.
  has_no_negative_point(a)
  has_no_negative_point(b)
  escapes_differ(utf8_chars(a), a_rest, utf8_chars(b), b_rest)
  utf8_back(a, b)
}

proof fn has_no_negative_point(text: [u8]) {
  claim every point in utf8_chars(text) { point >= 0 }
}

// The characters can be read back up to the closing quote, whatever follows it.
proof fn escapes_differ(a: [Int], a_rest: [u8], b: [Int], b_rest: [u8]) {
  require every point in a { point >= 0 }, every point in b { point >= 0 }
  require escaped(a, false) + ['"'] + a_rest == escaped(b, false) + ['"'] + b_rest

  claim a == b

  if a.size > 0 { reads_escape(a[0], escaped(a[1..], false) + ['"'] + a_rest) }
  if b.size > 0 { reads_escape(b[0], escaped(b[1..], false) + ['"'] + b_rest) }
  if a.size > 0 and b.size > 0 { escapes_differ(a[1..], a_rest, b[1..], b_rest) }
}

// The character that some escaped text starts with, or none at the closing quote.
spec fn first_point(text: [u8]) -> Int? {
  if text.size < 2 or text[0] != '\\' {
    return if text.size == 0 or text[0] == '"' { none } else { utf8_chars(text).first() }
  }

  if text[1] != 'u' { return Int(text[1]) }
  end = text.find_where(byte => byte == '}') else return none
  if end < 3 { none } else { value_of_digits(text[3..end], 16) }
}

proof fn reads_escape(point: Int, rest: [u8]) {
  require point >= 0

  claim first_point(escape(point, false) + rest) == point

  if point == '"' or point == '\\' { return }
}

// A value is one word, whose first byte shows that it isn't a collection or a case.
pub proof fn scalar_is_word(bytes: [u8]) {
  claim if scalar_spelling(bytes) is some(text) {
    is_whole(:word, text) and text.size > 0 and text[0] is 't' | 'f' | '-' | '0'..='9' | '"'
  }

  if scalar_spelling(bytes) is some(text) {
    if bytes[0] == kinds.text {
      text_is_word(bytes[1..])
    } else {
      words.stays(:word, :outside, text)
    }
  }
}

pub proof fn name_is_word(name: [u8]) {
  claim is_whole(:word, name_spelling(name))
  claim name_spelling(name).size > 0, name_spelling(name)[0] != '['

  if is_identifier(name) { words.stays(:word, :outside, name) } else { text_is_word(name) }
}

proof fn text_is_word(text: [u8]) {
  claim is_whole(:word, text_spelling(text))

  natural = in_quotes(text, false)
  exact = in_quotes(text, true)
  quotes_close(text, false)
  quotes_close(text, true)
  words.stays(:word, :outside, ")")
  words.joins(:word, :outside, natural, " (")
  words.joins(:word, :outside, natural + " (" + exact, ")")
}

proof fn quotes_close(text: [u8], is_exact: Bool) {
  claim is_whole(:word, in_quotes(text, is_exact))

  inside = escaped(utf8_chars(text), is_exact)
  escaped_stays_in_quotes(utf8_chars(text), is_exact)
  words.joins(:word, :outside, ['"'] + inside, ['"'])
}

proof fn escaped_stays_in_quotes(points: [Int], is_exact: Bool) {
  claim after(:word, :in_quotes, escaped(points, is_exact)) is :in_quotes

  if points.size == 0 { return }
  escape_stays_in_quotes(points[0], is_exact)
  escaped_stays_in_quotes(points[1..], is_exact)
  words.joins(:word, :in_quotes, escape(points[0], is_exact), escaped(points[1..], is_exact))
}

proof fn escape_stays_in_quotes(point: Int, is_exact: Bool) {
  claim after(:word, :in_quotes, escape(point, is_exact)) is :in_quotes

  text = escape(point, is_exact)
  if point != '"' and point != '\\' and is_shown(point, is_exact) {
    words.stays(:word, :in_quotes, text)
  }
}
