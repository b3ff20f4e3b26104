// Gives ballots to as many precincts as a large state has, and checks them.

import ballot { Configuration, Precinct, Rotated, RotationPlan }
import tasks

data Contest { title: Text, candidates: List<Text>, rotation: RotationPlan }

Contest is Configuration {
  fn candidates(self) -> [Text] { @candidates }
}

Contest is Rotated {
  fn plan(self) -> RotationPlan? { @rotation }
}

// Each call should take a few seconds at most. It needs well under one.
const limits = tasks.Limits { cpu: :total(5s) }

fn main() {
  precincts = List.filled_by(25_000, i => Precinct { name: "P{i}", voters: 500 + 37 * i % 1500 })
  contest = Contest {
    title: "Mayor",
    candidates: List.filled_by(135, i => "C{i}"),
    rotation: RotationPlan { rule: :by_voters, precincts },
  }

  rotated = tasks.isolated(limits: limits, () => ballot.draw_ballots(contest))
  drawn = rotated.draw
  check(drawn.seed.hex(32) == "65380b39bf45a8fee9e60c8879f12b72", "the seed is the known one")
  check(drawn.order[..3].join(" ") == "C9 C112 C59", "the order is the known one")
  check(rotated.ballots.size == 25_000, "each precinct has a ballot")
  check(rotated.ballots[0].order[0] == "C89", "P0 sees C89 first")
  check(rotated.ballots[24_999].order[0] == "C5", "P24999 sees C5 first")
  check(
    rotated.tally[0] == ballot.Tally { candidate: "C9", precincts: 185, voters: 231_244 },
    "the tally begins with C9's",
  )

  voters = rotated.tally.map(row => row.voters)
  check(voters.min() == 231_243 and voters.max() == 231_743, "the turns are even")

  findings = tasks.isolated(
    limits: limits,
    () => ballot.check<Contest>(drawn.encoding, drawn.seed, drawn.order, rotated.ballots),
  )
  check(findings.is_empty(), "the check finds nothing")
}

fn check(holds: Bool, what: Str) {
  if not holds { panic("expected that {what}") }
}
