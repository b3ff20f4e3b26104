#!/usr/bin/env python3
"""Repeats draws as an observer would, from README.md alone, and compares them with the package's.

The encoder here follows README.md's table, and the draw and the ballots are README.md's own Python.
"""

import hashlib
import pathlib
import random
import subprocess
import tempfile

from importer import readme_blocks

OFFICE = """
import ballot { Configuration }
import codec
import time

type Rotation = fixed | swap(Int, Int) | by_batch(size: Int)

data Contest {
  title: Text,
  is_runoff: Bool,
  date: time.Date,
  candidates: List<Int>,
  rotation: Rotation,
  pinned: (Text, u64)?,
  wards: Map<Text, Set<Int>>,
}

Contest is Configuration {
  fn candidates(self) -> [Int] { @candidates }
}

const encodings: Str = embed "encodings.txt"

fn main() {
  for line in encodings.lines() {
    drawn = ballot.draw(ballot.decode<Contest>(codec.from_hex(line) else panic("it isn't hex")))
    _ = ballot.describe(drawn.encoding)
    Console.print("{drawn.seed.hex(32)} {drawn.order}")
  }
}
"""

ROTATING_OFFICE = """
import ballot { Configuration, Rotated, RotationPlan }
import codec

data Contest { candidates: List<Int>, rotation: RotationPlan }

Contest is Configuration {
  fn candidates(self) -> [Int] { @candidates }
}

Contest is Rotated {
  fn plan(self) -> RotationPlan? { @rotation }
}

const encodings: Str = embed "encodings.txt"

fn main() {
  for line in encodings.lines() {
    contest = ballot.decode<Contest>(codec.from_hex(line) else panic("it isn't hex"))
    ballots = ballot.draw_ballots(contest).ballots
    Console.print(ballots.map(one => "{one.precinct} {one.order}").join("; "))
  }
}
"""


def framed(letter, items):
    return letter + b"".join(len(item).to_bytes(8, "big") + item for item in items)


def integer(number):
    return b"i" + str(number).encode()


def text(string):
    return b"t" + string.encode()


def entries(letter, pairs):
    return framed(letter, sorted(framed(b"e", pair) for pair in pairs))


def record(*unnamed, **named):
    fields = [*enumerate(unnamed), *named.items()]
    return entries(b"r", [(str(name).encode(), value) for name, value in fields])


def case(name, *unnamed, **named):
    return framed(b"c", [name.encode(), record(*unnamed, **named)])


def any_text(rng):
    return "".join(rng.choices('aZ "\\\n\0é語🗳', k=rng.choice([0, 1, 2, 5, 300])))


def any_int(rng):
    return rng.choice([rng.randrange(-12, 12), rng.randrange(-(2**63), 2**63)])


def any_set(rng):
    return framed(b"s", sorted({integer(any_int(rng)) for _ in range(rng.randrange(6))}))


def any_contest(rng, candidates):
    wards = {text(any_text(rng)): any_set(rng) for _ in range(rng.randrange(6))}
    pinned = record(text(any_text(rng)), integer(rng.randrange(2**64)))
    return record(
        title=text(any_text(rng)),
        is_runoff=rng.choice([b"b0", b"b1"]),
        date=record(year=integer(2027), month=integer(rng.randint(1, 12)), day=integer(28)),
        candidates=framed(b"l", map(integer, candidates)),
        rotation=rng.choice([
            case("fixed"),
            case("swap", integer(any_int(rng)), integer(any_int(rng))),
            case("by_batch", size=integer(any_int(rng))),
        ]),
        pinned=rng.choice([case("none"), case("some", pinned)]),
        wards=entries(b"m", wards.items()),
    )


def office_prints(program, encodings):
    pathlib.Path("tmp").mkdir(exist_ok=True)
    with tempfile.TemporaryDirectory(dir="tmp", prefix="observer-") as name:
        folder = pathlib.Path(name)
        (folder / "main.stet").write_text(program)
        (folder / "encodings.txt").write_text("\n".join(each.hex() for each in encodings))
        subprocess.run(["stet", "build", folder / "main.stet", "--dev", "-o", folder / "main"], check=True)
        return subprocess.check_output([folder / "main"], text=True).splitlines()


def repeat_draws(published):
    # The sizes pass 2^8 and 2^16, where a count that's too narrow would show.
    rng = random.Random(1)
    lists = [[any_int(rng) for _ in range(size)] for size in [*range(100), 255, 256, 257, 70_000]]
    encodings = [any_contest(rng, candidates) for candidates in lists]
    lines = office_prints(OFFICE, encodings)
    assert len(lines) == len(lists)
    for candidates, encoding, line in zip(lists, encodings, lines):
        seed = hashlib.sha256(encoding).digest()[:16].hex()
        expected = f"{seed} {published['draw'](encoding, candidates)}"
        assert line == expected, f"the draws of {len(candidates)} candidates differ"


def repeat_ballots(published):
    rng = random.Random(2)
    encodings, expected = [], []
    for rule in ["fixed", "by_precinct", "by_voters"]:
        for size in [*range(1, 40), 3000]:
            candidates = [rng.randrange(20) for _ in range(rng.randint(1, 12))]
            most = rng.choice([1, 4, 10**9])
            precincts = [(f"P{n}", rng.randint(0, most)) for n in rng.sample(range(size), size)]
            listed = [record(name=text(name), voters=integer(voters)) for name, voters in precincts]
            encoding = record(
                candidates=framed(b"l", map(integer, candidates)),
                rotation=record(rule=case(rule), precincts=framed(b"l", listed)),
            )
            ballots = published["ballots"](published["draw"](encoding, candidates), rule, precincts)
            encodings.append(encoding)
            expected.append("; ".join(f"{name} {order}" for name, order in ballots))

    assert office_prints(ROTATING_OFFICE, encodings) == expected, "the ballots differ"


def main():
    published = {}
    for code in readme_blocks("python"):
        exec(code, published)

    repeat_draws(published)
    repeat_ballots(published)


main()
