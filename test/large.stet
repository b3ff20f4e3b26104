// Takes a configuration that's far larger than any real one through each of the package's calls.

import ballot { Configuration }
import ./expectations { expect_that }

const count = 200_000

data Candidate { name: Text, number: Int }
data Contest { candidates: List<Candidate>, offsets: Map<Text, Int>, wards: Set<Int> }

Contest is Configuration {
  fn candidates(self) -> [Candidate] { @candidates }
}

data Crowd { lists: Map<Text, List<Int>> }

Crowd is Configuration {
  fn candidates(self) -> [Int] { @lists["Mayor"] }
}

fn main() {
  numbers = List.filled_by(count, number => number)
  var contest = Contest {
    candidates: numbers.map(number => Candidate { name: "Candidate {number}", number }),
    offsets: Map.of(numbers, number => ("Precinct {number}", number)),
    wards: Set.of(numbers),
  }

  drawn = ballot.draw(contest)
  expect_that(drawn.order != contest.candidates, "the candidates are shuffled")
  expect_that(
    drawn.order.sorted_by(each => each.number) == contest.candidates,
    "each has one place",
  )
  expect_that(ballot.decode<Contest>(drawn.encoding) == contest, "the bytes decode")
  expect_that(
    ballot.describe(drawn.encoding).lines().size == 4 * count + 3,
    "each value has a line",
  )

  contest.offsets["Precinct 7"] = 8
  paths = ballot.differences(ballot.encode(contest), drawn.encoding).map(found => found.path)
  expect_that(paths == [`offsets["Precinct 7"]`], "one change is traced")

  // The list that's drawn has to be found beside one that differs only at its end.
  million = List.filled_by(1_000_000, number => number)
  var crowd = Crowd { lists: Map() }
  crowd.lists.put("Clerk", million + [0])
  crowd.lists.put("Mayor", million)
  expect_that(ballot.draw(crowd).order.sorted() == million, "a million candidates are drawn")
}
