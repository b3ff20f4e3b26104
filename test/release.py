#!/usr/bin/env python3
"""Releases offices' programs that add this package, and have claims of their own.

Only a real importer shows which of the package's proofs a release has to make again for its types.
"""

import pathlib
import re
import subprocess
import tempfile

IMPORTS = "import elections/ballot { Configuration }\n"

PROGRAM = """
fn larger(a: Int, b: Int) -> Int {
  claim result >= a, result >= b

  if a > b { a } else { b }
}
"""

NESTED = """
type Rot = fixed | wards(Set<Int>) | in_turn(List<Rot>)
data Contest { title: Text, candidates: List<Text>, rotation: Rot }

Contest is Configuration {
  fn candidates(self) -> [Text] { @candidates }
}

fn contest() -> Contest {
  Contest {
    title: "Mayor",
    candidates: ["Ada", "Ben", "Cleo"],
    rotation: :in_turn([:fixed, :wards(Set.of([2, 10]))]),
  }
}
"""

# No call should make a release prove the package's laws for an office's types. They're too hard for
# these, and for Ascending they're false, so this fails if they're asked for in any kind of place.
UNPROVABLE = """
type Ascending = Set<Int> where it.keys().is_sorted()
data Shares { percent: Map<Text, u8> } where percent.values().sum(share => Int(share)) == 100
data Round { offsets: Map<Text, Int>, next: Box<Round>? }
type Rule = by_ward(Ascending) | in_turn(List<Rule>) | by_precinct(Map<Text, Rule>)

data Contest {
  candidates: List<Text>,
  shares: Shares?,
  first: Round?,
  rule: (Int, Frozen<Rule>)?,
  wards: Map<Text, Ascending>,
}

Contest is Configuration {
  fn candidates(self) -> [Text] { @candidates }
}

fn contest() -> Contest {
  Contest { candidates: ["Ada"], shares: none, first: none, rule: none, wards: Map() }
}
"""

# The same goes for the ballots and the check, here with such a type as the candidates too.
ROTATED = """
data Slate { contests: List<Contest>, rotation: ballot.RotationPlan }

Slate is Configuration {
  fn candidates(self) -> [Contest] { @contests }
}

Slate is ballot.Rotated {
  fn plan(self) -> ballot.RotationPlan? { @rotation }
}
"""

# The claims that README.md suggests, and one for any type, rest on the package's own.
RELIANT = """
pub data Contest { candidates: List<Text>, extra: Set<Item> }

pub Contest is Configuration {
  fn candidates(self) -> [Text] { @candidates }
}

pub fn equal_contests_draw_alike(a: Contest, b: Contest) -> Bool {
  claim result

  a != b or ballot.draw(a) == ballot.draw(b)
}

pub proof fn contest_reads_back(contest: Contest) {
  claim ballot.decode<Contest>(ballot.encode(contest)) == contest
}

pub fn anything_reads_back<T: ballot.Canonical>(value: T) -> Bool {
  claim result

  (ballot.decode<T>(ballot.encode(value)) == value) catch _ { false }
}

fn contest() -> Contest { Contest { candidates: ["Ada"], extra: Set.of(items()) } }
"""

# Each of these is tried as the items of that record's set.
ITEMS = [
    """
pub type Item = Int
fn items() -> List<Item> { [2, 10] }
""",
    """
pub type Item = time.Date
fn items() -> List<Item> { [time.Date { year: 2027, month: 3, day: 9 }] }
""",
    """
pub data Item { site: Text, booths: Int }
fn items() -> List<Item> { [Item { site: "Library", booths: 4 }] }
""",
    """
pub type Item = distinct Text
fn items() -> List<Item> { [Item("North")] }
""",
]

DRAW = """
  drawn = ballot.draw(contest())
  Console.print("{drawn.seed.hex(32)}: {drawn.order.join(", ")}")
"""

ENCODE = """
  Console.print("{ballot.encode(contest()).size}")
"""

EACH_CALL = """
  decoded = ballot.decode<Contest>(ballot.encode(contest()))
  Console.print("{ballot.draw(decoded) == ballot.draw(contest())}")
"""

CHECK = """
  precinct = ballot.Precinct { name: "North", voters: 1 }
  rotation = ballot.RotationPlan { rule: :by_voters, precincts: [precinct] }
  rotated = ballot.draw_ballots(Slate { contests: [contest()], rotation })
  drawn = rotated.draw
  plain = ballot.draw(contest())
  Console.print("{ballot.check<Slate>(drawn.encoding, drawn.seed, drawn.order, rotated.ballots).size}")
  Console.print("{ballot.check<Contest>(plain.encoding, plain.seed, plain.order).size}")
"""

# This calls the office's and the observer's functions in README.md.
OBSERVE = """
  rotated = publish()
  drawn = rotated.draw
  announced = ballot.decode<Contest>(drawn.encoding)  // test/steps.py tries other records.
  seed = drawn.seed.hex(32)
  observe(announced, drawn.encoding[1..], seed, drawn.order, rotated.ballots, rotated.tally)
  observe(announced, drawn.encoding, seed, drawn.order, rotated.ballots[1..], rotated.tally)
  observe(announced, drawn.encoding, seed, drawn.order, rotated.ballots, rotated.tally)
"""


def readme_program():
    """Returns the imports and the declarations of README.md's office and observer."""
    readme = pathlib.Path("README.md").read_text(encoding="utf-8")
    blocks = re.findall(r"```stet\n(.*?)```", readme, re.S)
    lines = "".join(b for b in blocks if "fn publish" in b or "fn observe" in b).splitlines(True)
    imports = "".join(line for line in lines if line.startswith("import "))
    return imports, "".join(line for line in lines if not line.startswith("import "))


def release_prints(declarations, body, imports=IMPORTS):
    package = pathlib.Path.cwd()
    with tempfile.TemporaryDirectory(prefix="office-") as name:
        folder = pathlib.Path(name)

        def run(*command):
            done = subprocess.run(command, cwd=folder, capture_output=True, text=True)
            assert done.returncode == 0, f"{command} failed:\n{done.stdout}{done.stderr}"
            return done.stdout.strip()

        run("stet", "new", ".", "tool", "empty")
        run("stet", "add", package, "elections/ballot")
        main = f"fn main() {{\n  _ = larger(1, 2){body}}}\n"
        (folder / "src/main.stet").write_text(imports + PROGRAM + declarations + main)
        run("stet", "release")
        return run(folder / "out/main")


def main():
    for items in ITEMS:
        assert release_prints(items + RELIANT, EACH_CALL, IMPORTS + "import time\n") == "true"

    assert release_prints(NESTED, DRAW) == "823fb4484a032ce545da0bcf0a2bcd0d: Ben, Ada, Cleo"
    assert release_prints(NESTED, ENCODE) == "305"
    assert release_prints(UNPROVABLE, EACH_CALL) == "true"
    assert release_prints(UNPROVABLE + ROTATED, CHECK) == "0\n0"

    imports, declarations = readme_program()
    assert release_prints(declarations, OBSERVE, imports).splitlines()[-5:] == [
        "The bytes aren't those of the announced record.",
        "this isn't a canonical encoding",
        "This can't be checked: the bytes are damaged, or aren't this type of record.",
        "North is missing",
        "All is well.",
    ]


main()
