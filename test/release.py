#!/usr/bin/env python3
"""Releases offices' programs that add this package, and have claims of their own.

Only a real importer shows which of the package's proofs a release has to make again for its types.
"""

from importer import new_importer, readme_program, run

IMPORTS = "import elections/ballot { Configuration }\n"

# Every program has this, and its main calls it. It has nothing to do with the package, but it takes
# just one claim to make a release start proving, and that once stopped these programs' releases.
UNRELATED_CLAIM = """
fn larger(a: Int, b: Int) -> Int {
  claim result >= a, result >= b

  if a > b { a } else { b }
}
"""

NESTED = """
type Rot = fixed | wards(Set<Int>) | in_turn(List<Rot>)
data Contest { title: Text, candidates: List<Text>, rotation: Rot }

Contest is Configuration {
  fn candidates(self) -> [Text] { @candidates }
}

fn contest() -> Contest {
  Contest {
    title: "Mayor",
    candidates: ["Ada", "Ben", "Cleo"],
    rotation: :in_turn([:fixed, :wards(Set.of([2, 10]))]),
  }
}
"""

# No call should make a release prove the package's laws for an office's types. They're too hard for
# these, and for Ascending they're false, so this fails if they're asked for in any kind of place.
UNPROVABLE = """
type Ascending = Set<Int> where it.keys().is_sorted()
data Shares { percent: Map<Text, u8> } where percent.values().sum(share => Int(share)) == 100
data Round { offsets: Map<Text, Int>, next: Box<Round>? }
type Rule = by_ward(Ascending) | in_turn(List<Rule>) | by_precinct(Map<Text, Rule>)

data Contest {
  candidates: List<Text>,
  shares: Shares?,
  first: Round?,
  rule: (Int, Frozen<Rule>)?,
  wards: Map<Text, Ascending>,
}

Contest is Configuration {
  fn candidates(self) -> [Text] { @candidates }
}

fn contest() -> Contest {
  Contest { candidates: ["Ada"], shares: none, first: none, rule: none, wards: Map() }
}
"""

# The same goes for the ballots and the check, here with such a type as the candidates too.
ROTATED = """
data Slate { contests: List<Contest>, rotation: ballot.RotationPlan }

Slate is Configuration {
  fn candidates(self) -> [Contest] { @contests }
}

Slate is ballot.Rotated {
  fn plan(self) -> ballot.RotationPlan? { @rotation }
}
"""

# The claims that README.md suggests, and one for any type, rest on the package's own.
RELIANT = """
pub data Contest { candidates: List<Text>, extra: Set<Item> }

pub Contest is Configuration {
  fn candidates(self) -> [Text] { @candidates }
}

pub fn equal_contests_draw_alike(a: Contest, b: Contest) -> Bool {
  claim result

  a != b or ballot.draw(a) == ballot.draw(b)
}

pub proof fn contest_reads_back(contest: Contest) {
  claim ballot.decode<Contest>(ballot.encode(contest)) == contest
}

pub fn anything_reads_back<T: ballot.Canonical>(value: T) -> Bool {
  claim result

  (ballot.decode<T>(ballot.encode(value)) == value) catch _ { false }
}

fn contest() -> Contest { Contest { candidates: ["Ada"], extra: Set.of(items()) } }
"""

# Each of these is tried as the items of that record's set.
ITEMS = [
    """
pub type Item = Int
fn items() -> List<Item> { [2, 10] }
""",
    """
pub type Item = time.Date
fn items() -> List<Item> { [time.Date { year: 2027, month: 3, day: 9 }] }
""",
    """
pub data Item { site: Text, booths: Int }
fn items() -> List<Item> { [Item { site: "Library", booths: 4 }] }
""",
    """
pub type Item = distinct Text
fn items() -> List<Item> { [Item("North")] }
""",
]

DRAW = """
  drawn = ballot.draw(contest())
  Console.print("{drawn.seed.hex(32)}: {drawn.order.join(", ")}")
"""

ENCODE = """
  Console.print("{ballot.encode(contest()).size}")
"""

EACH_CALL = """
  decoded = ballot.decode<Contest>(ballot.encode(contest()))
  Console.print("{ballot.draw(decoded) == ballot.draw(contest())}")
"""

CHECK = """
  precinct = ballot.Precinct { name: "North", voters: 1 }
  rotation = ballot.RotationPlan { rule: :by_voters, precincts: [precinct] }
  rotated = ballot.draw_ballots(Slate { contests: [contest()], rotation })
  drawn = rotated.draw
  plain = ballot.draw(contest())
  Console.print("{ballot.check<Slate>(drawn.encoding, drawn.seed, drawn.order, rotated.ballots).size}")
  Console.print("{ballot.check<Contest>(plain.encoding, plain.seed, plain.order).size}")
"""

# This calls the office's and the observer's functions in README.md.
OBSERVE = """
  rotated = publish()
  drawn = rotated.draw
  announced = ballot.decode<Contest>(drawn.encoding)  // test/steps.py tries other records.
  seed = drawn.seed.hex(32)
  observe(announced, drawn.encoding[1..], seed, drawn.order, rotated.ballots, rotated.tally)
  observe(announced, drawn.encoding, seed, drawn.order, rotated.ballots[1..], rotated.tally)
  observe(announced, drawn.encoding, seed, drawn.order, rotated.ballots, rotated.tally)
"""


def release_prints(declarations, body):
    main = f"fn main() {{\n  _ = larger(1, 2){body}}}\n"
    with new_importer(declarations + UNRELATED_CLAIM + main) as folder:
        run(folder, "stet", "release")
        return run(folder, folder / "out/main")


def main():
    for items in ITEMS:
        assert release_prints(IMPORTS + "import time\n" + items + RELIANT, EACH_CALL) == "true"

    drawn = release_prints(IMPORTS + NESTED, DRAW)
    assert drawn == "823fb4484a032ce545da0bcf0a2bcd0d: Ben, Ada, Cleo"
    assert release_prints(IMPORTS + NESTED, ENCODE) == "305"
    assert release_prints(IMPORTS + UNPROVABLE, EACH_CALL) == "true"
    assert release_prints(IMPORTS + UNPROVABLE + ROTATED, CHECK) == "0\n0"

    assert release_prints(readme_program("fn publish"), OBSERVE).splitlines()[-5:] == [
        "The bytes aren't those of the announced record.",
        "this isn't a canonical encoding",
        "This can't be checked: the bytes are damaged, or aren't this type of record.",
        "North is missing",
        "All is well.",
    ]


main()
