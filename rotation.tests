fn plan_of(rule: Rule, voters: [Voters]) -> Plan {
  Plan {
    rule,
    precincts: List.filled_by(voters.size, at => Precinct { name: "P{at}", voters: voters[at] }),
  }
}

test "a shift moves the first names to the end" {
  expect shifted([1, 2, 3], 0) == [1, 2, 3]
  expect shifted([1, 2, 3], 1) == [2, 3, 1]
  expect shifted([1, 2, 3], 2) == [3, 1, 2]
}

test "each rule gives its shifts" {
  voters: List<Voters> = [900, 200, 400, 700, 400]
  expect plan_of(:fixed, voters).shifts(3) == [0, 0, 0, 0, 0]
  expect plan_of(:by_precinct, voters).shifts(3) == [0, 1, 2, 0, 1]
  expect plan_of(:by_voters, voters).shifts(3) == [0, 1, 2, 1, 2]
  expect plan_of(each(Rule.all), voters).shifts(1) == [0, 0, 0, 0, 0]
}

test "ties go to the precinct that's listed first, and to the lowest shift" {
  expect plan_of(:by_voters, [0, 300, 300, 0]).shifts(3) == [2, 0, 1, 2]

  // A long list may be sorted in another way than a short one.
  equals = plan_of(:by_voters, List.filled(1000, 1_000_000_000))
  expect equals.shifts(7) == List.filled_by(1000, at => at % 7)
}

// The rule as README.md words it, with no sort and no running totals.
fn slow_shifts_by_voters(voters: [Voters], count: Size) -> List<Int> {
  var given = Map<Int, Int>()
  while given.size < voters.size {
    var next = -1, best = 0
    for at, number in voters {
      if not given.has(at) and (next < 0 or number > voters[next]) { next = at }
    }

    so_far = List.filled_by(
      count,
      shift => given.keys().filter(at => given[at] == shift).sum(at => voters[at]),
    )
    for shift in 0..count {
      if so_far[shift] < so_far[best] { best = shift }
    }

    given[next] = best
  }

  List.filled_by(voters.size, at => given[at])
}

type Count = Int where 1 <= it <= 6

test "by_voters agrees with a slow model" (voters: List<Voters>, count: Count) {
  expect plan_of(:by_voters, voters).shifts(count) == slow_shifts_by_voters(voters, count)

  // These have many more ties.
  few: List<Voters> = voters.map(number => number % 3)
  expect plan_of(:by_voters, few).shifts(count) == slow_shifts_by_voters(few, count)
}
