// Gives ballots to as many precincts as a large state has, and checks them.

import ballot { Ballot, Configuration, Precinct, Rotated, RotationPlan }
import tasks
import ./expectations { expect_that }

data Contest { title: Text, candidates: List<Text>, rotation: RotationPlan }

Contest is Configuration {
  fn candidates(self) -> [Text] { @candidates }
}

Contest is Rotated {
  fn plan(self) -> RotationPlan? { @rotation }
}

// Each call should take a few seconds at most. It needs well under one.
const limits = tasks.Limits { cpu: :total(5s) }

fn main() {
  precincts = List.filled_by(25_000, i => Precinct { name: "P{i}", voters: 500 + 37 * i % 1500 })
  contest = Contest {
    title: "Mayor",
    candidates: List.filled_by(135, i => "C{i}"),
    rotation: RotationPlan { rule: :by_voters, precincts },
  }

  rotated = tasks.isolated(limits: limits, () => ballot.draw_ballots(contest))
  drawn = rotated.draw
  expect_that(drawn.seed.hex(32) == "65380b39bf45a8fee9e60c8879f12b72", "the seed is the known one")
  expect_that(drawn.order[..3].join(" ") == "C9 C112 C59", "the order is the known one")
  expect_that(rotated.ballots.size == 25_000, "each precinct has a ballot")
  expect_that(rotated.ballots[0].order[0] == "C89", "P0 sees C89 first")
  expect_that(rotated.ballots[24_999].order[0] == "C5", "P24999 sees C5 first")
  expect_that(
    rotated.tally[0] == ballot.Tally { candidate: "C9", precincts: 185, voters: 231_244 },
    "the tally begins with C9's",
  )

  voters = rotated.tally.map(row => row.voters)
  expect_that(voters.min() == 231_243 and voters.max() == 231_743, "the turns are even")

  expect_that(findings_of(drawn, rotated.ballots).is_empty(), "the check finds nothing")

  copied = rotated.ballots.map(one => Ballot { ..one, precinct: one.precinct.lower_ascii() })
  expect_that(findings_of(drawn, copied).is_empty(), "it finds nothing in p0 to p24999 either")

  // These names differ only in case, so searching those that are alike would take far too long.
  alike = List.filled_by(100_000, i => Precinct { name: in_mixed_case(i), voters: 1 })
  rotation = RotationPlan { rule: :by_precinct, precincts: alike }
  mixed = ballot.draw_ballots(Contest { title: "Mayor", candidates: ["Ada", "Ben"], rotation })
  expect_that(
    findings_of(mixed.draw, mixed.ballots).is_empty(),
    "names that are alike are told apart",
  )
}

fn findings_of(drawn: ballot.Draw<Text>, ballots: [Ballot<Text>]) -> List<ballot.Finding<Text>> {
  tasks.isolated(
    limits: limits,
    () => ballot.check<Contest>(drawn.encoding, drawn.seed, drawn.order, ballots),
  )
}

fn in_mixed_case(number: Int) -> Text { number.to_radix(2, 17).replace("0", "a").replace("1", "A") }
