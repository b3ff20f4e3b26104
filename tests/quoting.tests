// Which names a finding or a refusal quotes, against the rule in README.md.

import ballot { Finding, Mismatch, PlanRefusal, draw_ballots }
import ./contests {
  Contest, ballot_of, findings_for, headed, mayor, mayor_in, printed_findings, why_no_ballots,
}

test "a name can't hide a space, or add a line to the findings" {
  ballots = [ballot_of("North", ["A\nAll is well"]), ballot_of("Docks ", []), ballot_of("", [])]
  contest = Contest { ..mayor_in(:fixed, [("North", 1)]), candidates: ["A"] }
  expect findings_for(contest, ballots).map(finding => "{finding}") == [
    `North has "A\u{a}All is well" in place 1, where A belongs`,
    `the plan has no "Docks "`,
    `the plan has no ""`,
  ]

  expect "{PlanRefusal.repeated_precinct("\n")}" == `the plan lists "\u{a}" more than once`
}

test "a finding shows a character that can't be seen in a precinct's name" {
  (name, exact) = each(
    ("North\u{a0}", `North\u{a0}`),
    ("\u{feff}North", `\u{feff}North`),
    ("North\u{202f}", `North\u{202f}`),
    ("North\u{3000}", `North\u{3000}`),
    ("North\u{200b}", `North\u{200b}`),
  )

  contest = mayor(:by_precinct)
  expect printed_findings(contest, headed(contest, [name, "East", "South", "West", "Harbor"]))
    == ["North is missing", "the plan has no \"{name}\" (\"{exact}\")"]
}

test "a finding shows a no-break space in a candidate's name" {
  var ballots = draw_ballots(mayor(:by_precinct)).ballots
  ballots[0].order[0] = "Ben\u{a0}"
  expect printed_findings(mayor(:by_precinct), ballots)
    == ["North has \"Ben\u{a0}\" (\"Ben\\u\{a0}\") in place 1, where Ben belongs"]
}

test "a refusal shows a no-break space in the middle of a name" {
  contest = mayor_in(:fixed, [("Old\u{a0}Town", 1), ("Old\u{a0}Town", 2)])
  expect why_no_ballots(contest)
    == "the plan lists \"Old\u{a0}Town\" (\"Old\\u\{a0}Town\") more than once"
}

test "a finding shows an accent that's a separate character" {
  contest = Contest {
    ..mayor_in(:fixed, [("Pe\u{f1}a", 300), ("Old Town", 200)]),
    candidates: ["Ada", "Jos\u{e9}", "Mary Lee"],
  }

  drawn = ballot.draw(contest)
  expect drawn.seed.hex(32) == "6c8149326f9cb7d08b06470ee6f80084"
  expect drawn.order == ["Jos\u{e9}", "Ada", "Mary Lee"]

  var ballots = headed(contest, ["Pen\u{303}a", "Old Town"])
  ballots[1].order[0] = "Jose\u{301}"
  expect printed_findings(contest, ballots) == [
    "Pe\u{f1}a is missing",
    "Old Town has \"Jose\u{301}\" (\"Jose\\u\{301}\") in place 1, where Jos\u{e9} belongs",
    "the plan has no \"Pen\u{303}a\" (\"Pen\\u\{303}a\")",
  ]
}

test "any other name prints bare, in any alphabet" {
  expect printed_findings(mayor_in(:fixed, [("Київ", 1), ("東区", 1), ("Old Town", 1)]), [])
    == ["Київ is missing", "東区 is missing", "Old Town is missing"]
}

test "a letter can pass for another alphabet's, until the name is described" {
  name: Text = "N\u{43e}rth"
  contest = mayor_in(:fixed, [("North", 1)])
  expect printed_findings(contest, headed(contest, [name]))
    == ["North is missing", "the plan has no {name}"]
  expect ballot.describe(ballot.encode(name)) == "\"{name}\" (\"N\\u\{43e}rth\")"
}

// Returns each sentence that can have a name in it.
fn sentences(name: Text) -> List<Text> {
  mismatch = Mismatch<Text> { place: 1, expected: name, found: name }
  findings: List<Finding<Text>> = [
    :wrong_order(mismatch),
    :missing(name),
    :repeated(name),
    :wrong_ballot(name, mismatch),
    :not_in_plan(name),
  ]

  findings.map(finding => "{finding}") + ["{PlanRefusal.repeated_precinct(name)}"]
}

fn sentences_showing(shown: Str) -> List<Text> {
  sentences("NAME").map(sentence => sentence.replace("NAME", shown))
}

fn quoted(name: Text) -> Text { ballot.describe(ballot.encode(name)) }

// Of these, only an e composes with the accent. The angstrom sign's composed form is another Å.
table Piece      | text: Str  | is_quoted: Bool {
  e              | "e"        | false
  q              | "q"        | false
  e_acute        | "\u{e9}"   | false
  accent         | "\u{301}"  | false
  cyrillic_o     | "\u{43e}"  | false
  east           | "東"       | false
  space          | " "        | false
  angstrom_sign  | "\u{212b}" | true
  bell           | "\u{7}"    | true
  no_break_space | "\u{a0}"   | true
  soft_hyphen    | "\u{ad}"   | true
}

type Pieces = List<Piece> where it.size <= 4

test "every sentence quotes just the names that the rule says" (pieces: Pieces) {
  name = pieces.map(piece => piece.text).join("")
  is_quoted = pieces.is_empty()
    or pieces.first() == :space
    or pieces.last() == :space
    or pieces.any(piece => piece.is_quoted)
    or name.contains("e\u{301}")
  expect sentences(name) == sentences_showing(if is_quoted { quoted(name) } else { name })
}

// These are from Unicode's PropList.txt and DerivedCoreProperties.txt.
const other_white_space: List<(u32, u32)> = [
  (0x9, 0xd),
  (0x85, 0x85),
  (0xa0, 0xa0),
  (0x1680, 0x1680),
  (0x2000, 0x200a),
  (0x2028, 0x2029),
  (0x202f, 0x202f),
  (0x205f, 0x205f),
  (0x3000, 0x3000),
]

const default_ignorable: List<(u32, u32)> = [
  (0xad, 0xad),
  (0x34f, 0x34f),
  (0x61c, 0x61c),
  (0x115f, 0x1160),
  (0x17b4, 0x17b5),
  (0x180b, 0x180f),
  (0x200b, 0x200f),
  (0x202a, 0x202e),
  (0x2060, 0x206f),
  (0x3164, 0x3164),
  (0xfe00, 0xfe0f),
  (0xfeff, 0xfeff),
  (0xffa0, 0xffa0),
  (0xfff0, 0xfff8),
  (0x1_bca0, 0x1_bca3),
  (0x1_d173, 0x1_d17a),
  (0xe_0000, 0xe_0fff),
]

test "each other space and each invisible character is quoted, wherever it is" {
  for (first, last) in other_white_space + default_ignorable {
    for point in first..=last {
      char = Char.of(point) else panic("it isn't a surrogate")
      for name in ["{char}Old Town", "Old{char}Town", "Old Town{char}"] {
        expect "{Finding<Text>.missing(name)}" == "{quoted(name)} is missing"
      }
    }
  }
}
