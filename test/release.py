#!/usr/bin/env python3
"""Releases offices' programs that add this package, and have claims of their own.

Only a real importer shows which of the package's proofs a release has to make again for its types.
"""

import pathlib
import subprocess
import tempfile

PROGRAM = """
import elections/ballot { Configuration }

fn larger(a: Int, b: Int) -> Int {
  claim result >= a, result >= b

  if a > b { a } else { b }
}
"""

NESTED = """
type Rot = fixed | wards(Set<Int>) | in_turn(List<Rot>)
data Contest { title: Text, candidates: List<Text>, rotation: Rot }

Contest is Configuration {
  fn candidates(self) -> [Text] { @candidates }
}

fn contest() -> Contest {
  Contest {
    title: "Mayor",
    candidates: ["Ada", "Ben", "Cleo"],
    rotation: :in_turn([:fixed, :wards(Set.of([2, 10]))]),
  }
}
"""

# No call should make a release prove the package's laws for an office's types. They're too hard for
# these, and for Ascending they're false, so this fails if they're asked for in any kind of place.
UNPROVABLE = """
type Ascending = Set<Int> where it.keys().is_sorted()
data Shares { percent: Map<Text, u8> } where percent.values().sum(share => Int(share)) == 100
data Round { offsets: Map<Text, Int>, next: Box<Round>? }
type Rule = by_ward(Ascending) | in_turn(List<Rule>) | by_precinct(Map<Text, Rule>)

data Contest {
  candidates: List<Text>,
  shares: Shares?,
  first: Round?,
  rule: (Int, Frozen<Rule>)?,
  wards: Map<Text, Ascending>,
}

Contest is Configuration {
  fn candidates(self) -> [Text] { @candidates }
}

fn contest() -> Contest {
  Contest { candidates: ["Ada"], shares: none, first: none, rule: none, wards: Map() }
}
"""

# The claims that README.md suggests, and one for any type, rest on the package's own.
RELIANT = """
pub data Contest { candidates: List<Text>, wards: Set<Int> }

pub Contest is Configuration {
  fn candidates(self) -> [Text] { @candidates }
}

pub fn equal_contests_draw_alike(a: Contest, b: Contest) -> Bool {
  claim result

  a != b or ballot.draw(a) == ballot.draw(b)
}

pub proof fn contest_reads_back(contest: Contest) {
  claim ballot.decode<Contest>(ballot.encode(contest)) == contest
}

pub fn anything_reads_back<T: ballot.Canonical>(value: T) -> Bool {
  claim result

  (ballot.decode<T>(ballot.encode(value)) == value) catch _ { false }
}

fn contest() -> Contest { Contest { candidates: ["Ada"], wards: Set.of([2, 10]) } }
"""

DRAW = """
  drawn = ballot.draw(contest())
  Console.print("{drawn.seed.hex(32)}: {drawn.order.join(", ")}")
"""

ENCODE = """
  Console.print("{ballot.encode(contest()).size}")
"""

EACH_CALL = """
  decoded = ballot.decode<Contest>(ballot.encode(contest()))
  Console.print("{ballot.draw(decoded) == ballot.draw(contest())}")
"""


def release_prints(declarations, body):
    package = pathlib.Path.cwd()
    with tempfile.TemporaryDirectory(prefix="office-") as name:
        folder = pathlib.Path(name)

        def run(*command):
            done = subprocess.run(command, cwd=folder, capture_output=True, text=True)
            assert done.returncode == 0, f"{command} failed:\n{done.stdout}{done.stderr}"
            return done.stdout.strip()

        run("stet", "new", ".", "tool", "empty")
        run("stet", "add", package, "elections/ballot")
        main = f"fn main() {{\n  _ = larger(1, 2){body}}}\n"
        (folder / "src/main.stet").write_text(PROGRAM + declarations + main)
        run("stet", "release")
        return run(folder / "out/main")


def main():
    assert release_prints(RELIANT, EACH_CALL) == "true"
    assert release_prints(NESTED, DRAW) == "823fb4484a032ce545da0bcf0a2bcd0d: Ben, Ada, Cleo"
    assert release_prints(NESTED, ENCODE) == "305"
    assert release_prints(UNPROVABLE, EACH_CALL) == "true"


main()
