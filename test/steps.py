#!/usr/bin/env python3
"""Tests README.md's steps for an observer, word for word, in a program that adds this package."""

from importer import new_importer, readme_program, run

HELPERS = """
import system { FakeStdout }

const all_is_well = "All is well."

// Returns the lines that the steps print.
fn told(announced: Contest, published: ballot.RotatedDraw<Text>) -> List<Text> {
  told_with_seed(announced, published, published.draw.seed.hex(32))
}

fn told_with_seed(
  announced: Contest,
  published: ballot.RotatedDraw<Text>,
  seed: Str,
) -> List<Text> {
  drawn = published.draw
  var stdout = FakeStdout.new()
  with Console = edit stdout {
    observe(announced, drawn.encoding, seed, drawn.order, published.ballots, published.tally)
  }

  stdout.out.utf8_lossy().lines().map(line => Text(line))
}
"""

# These are for README.md's record that has a plan.
WITH_PLAN = """
fn mayor() -> Contest {
  sizes: List<(Str, ballot.Voters)> =
    [("North", 900), ("East", 200), ("South", 400), ("West", 700), ("Harbor", 400)]
  precincts = sizes.map(((name, voters)) => Precinct { name, voters })
  rotation = RotationPlan { rule: :by_precinct, precincts }
  Contest { title: "Mayor", candidates: ["Ada", "Ben", "Cleo"], rotation }
}

test "the draw of another record than the announced one doesn't pass" {
  rigged = ballot.draw_ballots(Contest { ..mayor(), title: "Mayor " })
  drawn = rigged.draw
  expect drawn.seed.hex(32) == "a90d9febb7c864cc3e70f558bc0abeec"
  expect drawn.order == ["Cleo", "Ada", "Ben"]
  expect ballot.check<Contest>(drawn.encoding, drawn.seed, drawn.order, rigged.ballots) == []

  expect told(mayor(), rigged) == [
    "The bytes aren't those of the announced record.",
    `title: we have "Mayor", and they have "Mayor "`,
  ]
}

test "differences are shown even if the bytes can't be checked" {
  var published = ballot.draw_ballots(mayor())
  published.draw.encoding = published.draw.encoding.replace("title", "titlf")
  expect told(mayor(), published) == [
    "The bytes aren't those of the announced record.",
    `title: we have "Mayor", and they have no such value`,
    `titlf: we have no such value, and they have "Mayor"`,
    "This can't be checked: the bytes are damaged, or aren't this type of record.",
  ]
}

test "the right tally passes, and a wrong one doesn't" {
  var published = ballot.draw_ballots(mayor())
  published.tally = [
    ballot.Tally { candidate: "Ben", precincts: 2, voters: 1600 },
    ballot.Tally { candidate: "Ada", precincts: 2, voters: 600 },
    ballot.Tally { candidate: "Cleo", precincts: 1, voters: 400 },
  ]
  expect told(mayor(), published) == [all_is_well]

  published.tally[0].voters = 1500
  expect told(mayor(), published)
    == ["The tally is wrong.", "[0].voters: we have 1600, and they have 1500"]
}

test "a seed can be in capitals, but has to be 32 hex digits" {
  published = ballot.draw_ballots(mayor())
  expect told_with_seed(mayor(), published, "C22E30D7DC93F7C584FA6C583FCFA584") == [all_is_well]

  mistyped = each("c22e30d7dc93f7c584fa6c583fcfa58", "c22e30d7dc93f7c584fa6c583fcfa58g")
  expect told_with_seed(mayor(), published, mistyped) == ["A seed has 32 hex digits."]
}

type Position = Int where 0 <= it < 3

type Change =
  | extend_title(Text)
  | extend_candidate(Position, Text)
  | swap_candidates(Position, Position)
  | add_candidate(Text)
  | set_rule(ballot.RotationRule)
  | extend_precinct(Position, Text)
  | set_voters(Position, ballot.Voters)
  | swap_precincts(Position, Position)

type Changes = List<Change> where it.size <= 3

fn changed(take contest: Contest, changes: [Change]) -> Contest {
  for change in changes {
    match change {
      :extend_title(text) => contest.title.add(text)
      :extend_candidate(at, text) => contest.candidates[at].add(text)
      :swap_candidates(a, b) => contest.candidates.swap(a, b)
      :add_candidate(name) => contest.candidates.push(name)
      :set_rule(rule) => contest.rotation.rule = rule
      :extend_precinct(at, text) => contest.rotation.precincts[at].name.add(text)
      :set_voters(at, voters) => contest.rotation.precincts[at].voters = voters
      :swap_precincts(a, b) => contest.rotation.precincts.swap(a, b)
    }
  }

  contest
}

fn readable_lines(contest: Contest) -> List<Text> {
  ballot.describe(ballot.encode(contest)).lines().map(line => Text(line))
}

test "only the announced record passes, and each difference is shown" (changes: Changes) {
  used = changed(mayor(), changes)
  lines = told(mayor(), ballot.draw_ballots(used))
  expect lines.has(all_is_well) == (used == mayor())

  for line in readable_lines(used).filter(line => not readable_lines(mayor()).has(line)) {
    (path, rest) = line.cut_text(" = ")
    value = rest else panic("each of a record's lines has a path")
    expect lines.any(one => one.starts_with("{path}: ") and one.ends_with("they have {value}"))
  }
}

// There's a slip for each part of what an office publishes.
type Slip =
  | flip_byte(at: u8, bits: u8)
  | flip_seed(bits: u64)
  | swap_drawn(Position, Position)
  | swap_on_ballot(ballot: Position, Position, Position)
  | drop_ballot
  | extend_tallied_name(Position, Text)
  | add_precincts(Position, i8)
  | add_voters(Position, i8)
  | swap_rows(Position, Position)
  | repeat_row(Position)
  | drop_row

fn with_slip(take published: ballot.RotatedDraw<Text>, slip: Slip) -> ballot.RotatedDraw<Text> {
  match slip {
    :flip_byte(at, bits) => published.draw.encoding[at] ^= bits
    :flip_seed(bits) => published.draw.seed.low ^= bits
    :swap_drawn(a, b) => published.draw.order.swap(a, b)
    :swap_on_ballot(at, a, b) => published.ballots[at].order.swap(a, b)
    :drop_ballot => published.ballots.pop()
    :extend_tallied_name(at, text) => published.tally[at].candidate.add(text)
    :add_precincts(at, more) => published.tally[at].precincts += more
    :add_voters(at, more) => published.tally[at].voters += more
    :swap_rows(a, b) => published.tally.swap(a, b)
    :repeat_row(at) => published.tally.push(published.tally[at])
    :drop_row => published.tally.pop()
  }

  published
}

test "all is well exactly when nothing slipped" (rule: ballot.RotationRule, slip: Slip) {
  announced = changed(mayor(), [:set_rule(rule)])
  right = ballot.draw_ballots(announced)
  published = with_slip(right, slip)
  lines = told(announced, published)
  expect lines.has(all_is_well) == (published == right)
  expect not lines.is_empty()
  if published.draw.encoding == right.draw.encoding {
    expect lines.has("The tally is wrong.") == (published.tally != right.tally)
  }
}
"""

# These are for README.md's first record, which has a lottery's numbers and no plan.
WITH_LOTTERY = """
fn mayor(take lottery: List<Int>) -> Contest {
  Contest { title: "Mayor", district: "Riverside", candidates: ["Ada", "Ben", "Cleo"], lottery }
}

test "only the lottery's own numbers pass" (numbers: List<Int>) {
  announced = mayor([4, 17, 31])
  for used in [announced, mayor(numbers)] {
    published = ballot.RotatedDraw { draw: ballot.draw(used), ballots: [], tally: [] }
    expect told(announced, published).has(all_is_well) == (used == announced)
  }
}

test "a record with no plan has no tally" (tally: List<ballot.Tally<Text>>) {
  announced = mayor([4, 17, 31])
  published = ballot.RotatedDraw { draw: ballot.draw(announced), ballots: [], tally }
  expect told(announced, published).has(all_is_well) == tally.is_empty()
}
"""


def run_tests(program, tests):
    with new_importer(program) as folder:
        (folder / "src/main.tests").write_text(HELPERS + tests)
        run(folder, "stet", "test", "--thorough")


def main():
    run_tests(readme_program("fn publish") + "\nfn main() { _ = publish() }\n", WITH_PLAN)
    run_tests(readme_program("fn main"), WITH_LOTTERY)


main()
