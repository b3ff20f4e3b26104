// Gives the package bytes that are made to be costly, under the limits that README.md suggests, and
// expects the program to outlive each.

import ballot { Configuration, Precinct, Rotated, RotationPlan }
import tasks
import ./expectations { expect_that }

type Plan = fixed | in_turn(List<Plan>)

data Contest { candidates: List<Int>, rotation: RotationPlan }

Contest is Configuration {
  fn candidates(self) -> [Int] { @candidates }
}

Contest is Rotated {
  fn plan(self) -> RotationPlan? { @rotation }
}

const limits = tasks.Limits { cpu: :total(2s), memory: 256 << 20 }

fn main() {
  honest = nested_plan(100)
  expect_that(not is_stopped(() => { _ = ballot.decode<Plan>(honest) }), "an honest plan decodes")
  expect_that(not is_stopped(() => { _ = ballot.describe(honest) }), "an honest plan is described")

  deep = nested_plan(500_000)
  expect_that(
    is_stopped(() => { _ = ballot.decode<Plan>(deep) }),
    "decoding a deep plan is stopped",
  )
  expect_that(is_stopped(() => { _ = ballot.describe(deep) }), "describing a deep plan is stopped")

  // This is a megabyte, and each of its lines would repeat the key.
  wide = ballot.encode(Map.of_pairs([("k".repeat(500_000), List.filled(50_000, true))]))
  expect_that(is_stopped(() => { _ = ballot.differences(honest, wide) }), "a long key is stopped")

  // These three megabytes stand for 16 gigabytes of ballots, which the check has no need to make.
  precincts = List.filled_by(10_000, at => Precinct { name: "P{at}", voters: 1 })
  rotation = RotationPlan { rule: :by_precinct, precincts }
  vast = ballot.draw(Contest { candidates: List.filled(200_000, 0), rotation })
  expect_that(
    not is_stopped(() => { _ = ballot.check<Contest>(vast.encoding, vast.seed, []) }),
    "a vast plan is checked",
  )

  // An observer's steps do make them, to get the tally.
  expect_that(
    is_stopped(() => {
      _ = ballot.draw_ballots(ballot.decode<Contest>(vast.encoding))
    }),
    "making a vast plan's ballots is stopped",
  )
}

fn is_stopped<E: Copy>(work: concurrent fn() fails E) -> Bool fails E {
  tasks.isolated(limits: limits, work) catch tasks.StopReport(_) { return true }
  false
}

// Returns the bytes of a plan that's this deep, which `encode` would need as much stack to write.
fn nested_plan(depth: Size) -> List<u8> {
  innermost = ballot.encode(Plan.fixed)
  var bytes = List<u8>()
  for level in reverse 0..depth {
    inner = u64(innermost.size + 60 * level)
    for (start, size) in [
      ("c\0\0\0\0\0\0\0\x07in_turn", inner + 36),
      ("r", inner + 27),
      ("e\0\0\0\0\0\0\0\x010", inner + 9),
      ("l", inner),
    ] {
      bytes.extend(start)
      bytes.put_be64(size)
    }
  }

  bytes + innermost
}
