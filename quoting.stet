// # A name in a sentence
// Every finding and refusal prints a precinct's or a candidate's name by this rule.

import unicode
import ./spelling

// A published name may be a stranger's. So one is quoted, as `describe` would show it, if it could
// otherwise hide a character or how an accent is composed, start a line or control a terminal.
pub fn in_sentence(name: Str) -> Text {
  is_plain = not name.is_empty()
    and name == name.trim()
    and not name.chars.any(char => char.is_unsafe_to_print() or is_hidden(char))
    and name == unicode.nfc(name)
  if is_plain { name } else { spelling.shown_text(name) }
}

// Whether a character would be taken for a plain space, or for nothing.
fn is_hidden(char: Char) -> Bool {
  (char.is_space() and char != ' ') or unicode.is_default_ignorable(char)
}
