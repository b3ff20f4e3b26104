// # Words and phrases
// This is only for proofs. It says where a part of a readable line ends, so that a name or a value
// can't pass for the punctuation around it. Outside quotes, a *phrase* has no `=`, and a *word*
// also has no `.` or `[`, except for the dot in `#3].key`. Neither has a line break.

pub spec type Unit = word | phrase

// Where a reader is: outside quotes, between a `#` and its dot, in quotes, after a backslash, or
// past the end of the word or the phrase.
pub spec type Place = outside | in_position | in_quotes | in_escape | past_end

pub spec fn is_whole(unit: Unit, text: [u8]) -> Bool { after(unit, :outside, text) is :outside }

// Whether a word or a phrase has to end just before this text.
pub spec fn is_boundary(unit: Unit, rest: [u8]) -> Bool {
  rest.size == 0 or after_byte(unit, :outside, rest[0]) is :past_end
}

pub spec fn after(unit: Unit, place: Place, text: [u8]) -> Place {
  if text.size == 0 { place } else { after(unit, after_byte(unit, place, text[0]), text[1..]) }
}

pub spec fn after_byte(unit: Unit, place: Place, byte: u8) -> Place {
  if byte == '\n' { return :past_end }
  match place {
    :outside => match byte {
      '"' => :in_quotes
      '#' => :in_position
      '=' => :past_end
      '.' | '[' if unit is :word => :past_end
      else => :outside
    }
    :in_position => match byte {
      '0'..='9' | ']' => :in_position
      '.' => :outside
      else => :past_end
    }
    :in_quotes => match byte {
      '"' => :outside
      '\\' => :in_escape
      else => :in_quotes
    }
    :in_escape => :in_quotes
    :past_end => :past_end
  }
}

// There's only one way to cut a word or a phrase from the front of a text.
pub proof fn has_one_end(unit: Unit, a: [u8], a_rest: [u8], b: [u8], b_rest: [u8]) {
  require is_whole(unit, a), is_boundary(unit, a_rest), is_whole(unit, b), is_boundary(unit, b_rest)
  require a + a_rest == b + b_rest

  claim a == b, a_rest == b_rest

  if a.size < b.size { cannot_go_on(unit, a, a_rest, b, b_rest) }
  if b.size < a.size { cannot_go_on(unit, b, b_rest, a, a_rest) }
}

pub proof fn joins(unit: Unit, place: Place, a: [u8], b: [u8]) {
  claim after(unit, place, a + b) == after(unit, after(unit, place, a), b)

  if a.size > 0 { joins(unit, after_byte(unit, place, a[0]), a[1..], b) }
}

pub proof fn stays(unit: Unit, place: Place, text: [u8]) {
  require every byte in text { after_byte(unit, place, byte) == place }

  claim after(unit, place, text) == place

  if text.size > 0 { stays(unit, place, text[1..]) }
}

pub proof fn word_is_phrase(place: Place, text: [u8]) {
  claim if after(:word, place, text) is :outside { after(:phrase, place, text) is :outside }

  if text.size > 0 {
    stays(:word, :past_end, text[1..])
    word_is_phrase(after_byte(:word, place, text[0]), text[1..])
  }
}

pub proof fn has_no_line_break(place: Place, text: [u8]) {
  claim if after(:phrase, place, text) is :outside { not text.has('\n') }

  if text.size > 0 {
    stays(:phrase, :past_end, text[1..])
    has_no_line_break(after_byte(:phrase, place, text[0]), text[1..])
  }
}

proof fn cannot_go_on(unit: Unit, short: [u8], short_rest: [u8], long: [u8], long_rest: [u8]) {
  require is_whole(unit, short), is_boundary(unit, short_rest)
  require short + short_rest == long + long_rest, short.size < long.size

  claim not is_whole(unit, long)

  extra = long[short.size..]
  joins(unit, :outside, short, extra)
  stays(unit, :past_end, extra[1..])
}
