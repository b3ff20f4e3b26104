// Which names a finding or a refusal quotes, against the rule in README.md.

import ballot { Finding, Mismatch, PlanRefusal }

// Returns each sentence that can have a name in it.
fn sentences(name: Text) -> List<Text> {
  mismatch = Mismatch<Text> { place: 1, expected: name, found: name }
  findings: List<Finding<Text>> = [
    :wrong_order(mismatch),
    :missing(name),
    :repeated(name),
    :wrong_ballot(name, mismatch),
    :not_in_plan(name),
  ]

  findings.map(finding => "{finding}") + ["{PlanRefusal.repeated_precinct(name)}"]
}

fn sentences_showing(shown: Str) -> List<Text> {
  sentences("NAME").map(sentence => sentence.replace("NAME", shown))
}

fn quoted(name: Text) -> Text { ballot.describe(ballot.encode(name)) }

// Of these, only an e composes with the accent. The angstrom sign's composed form is another Å.
table Piece      | text: Str  | is_quoted: Bool {
  e              | "e"        | false
  q              | "q"        | false
  e_acute        | "\u{e9}"   | false
  accent         | "\u{301}"  | false
  cyrillic_o     | "\u{43e}"  | false
  east           | "東"       | false
  space          | " "        | false
  angstrom_sign  | "\u{212b}" | true
  bell           | "\u{7}"    | true
  no_break_space | "\u{a0}"   | true
  soft_hyphen    | "\u{ad}"   | true
}

type Pieces = List<Piece> where it.size <= 4

test "every sentence quotes just the names that the rule says" (pieces: Pieces) {
  name = pieces.map(piece => piece.text).join("")
  is_quoted = pieces.is_empty()
    or pieces.first() == :space
    or pieces.last() == :space
    or pieces.any(piece => piece.is_quoted)
    or name.contains("e\u{301}")
  expect sentences(name) == sentences_showing(if is_quoted { quoted(name) } else { name })
}

// These are from Unicode's PropList.txt and DerivedCoreProperties.txt.
const other_white_space: List<(u32, u32)> = [
  (0x9, 0xd),
  (0x85, 0x85),
  (0xa0, 0xa0),
  (0x1680, 0x1680),
  (0x2000, 0x200a),
  (0x2028, 0x2029),
  (0x202f, 0x202f),
  (0x205f, 0x205f),
  (0x3000, 0x3000),
]

const default_ignorable: List<(u32, u32)> = [
  (0xad, 0xad),
  (0x34f, 0x34f),
  (0x61c, 0x61c),
  (0x115f, 0x1160),
  (0x17b4, 0x17b5),
  (0x180b, 0x180f),
  (0x200b, 0x200f),
  (0x202a, 0x202e),
  (0x2060, 0x206f),
  (0x3164, 0x3164),
  (0xfe00, 0xfe0f),
  (0xfeff, 0xfeff),
  (0xffa0, 0xffa0),
  (0xfff0, 0xfff8),
  (0x1_bca0, 0x1_bca3),
  (0x1_d173, 0x1_d17a),
  (0xe_0000, 0xe_0fff),
]

test "each other space and each invisible character is quoted, wherever it is" {
  for (first, last) in other_white_space + default_ignorable {
    for point in first..=last {
      char = Char.of(point) else panic("it isn't a surrogate")
      for name in ["{char}Old Town", "Old{char}Town", "Old Town{char}"] {
        expect "{Finding<Text>.missing(name)}" == "{quoted(name)} is missing"
      }
    }
  }
}
