import ballot {
  Configuration, PlanRefusal, Precinct, Rotated, RotationPlan, RotationRule, Voters, draw_ballots,
}
import ./contests { Contest, WithoutFirst, WithoutHarbor, mayor, mayor_in, race }

// Returns a line for the draw, one for each ballot, and one for the tally.
fn printed(contest: Contest) -> List<Text> {
  rotated = draw_ballots(contest)
  expect rotated.draw == ballot.draw(contest)

  var lines: List<Text> = ["{rotated.draw.seed.hex(32)}: {rotated.draw.order.join(", ")}"]
  for one in rotated.ballots { lines.push("{one.precinct}: {one.order.join(", ")}") }
  lines.push(rotated.tally.map(row => "{row.candidate} {row.precincts} {row.voters}").join(", "))
  lines
}

test "by_precinct takes the precincts as they're listed" {
  expect printed(mayor(:by_precinct)) == [
    "c22e30d7dc93f7c584fa6c583fcfa584: Ben, Ada, Cleo",
    "North: Ben, Ada, Cleo",
    "East: Ada, Cleo, Ben",
    "South: Cleo, Ben, Ada",
    "West: Ben, Ada, Cleo",
    "Harbor: Ada, Cleo, Ben",
    "Ben 2 1600, Ada 2 600, Cleo 1 400",
  ]
}

test "fixed gives every precinct the drawn order" {
  expect printed(mayor(:fixed)) == [
    "3cc3e6895a42f8f85ce3e2c5c087e29a: Ben, Cleo, Ada",
    "North: Ben, Cleo, Ada",
    "East: Ben, Cleo, Ada",
    "South: Ben, Cleo, Ada",
    "West: Ben, Cleo, Ada",
    "Harbor: Ben, Cleo, Ada",
    "Ben 5 2600, Cleo 0 0, Ada 0 0",
  ]
}

test "by_voters takes the largest precinct first" {
  expect printed(mayor(:by_voters)) == [
    "ad9dcabff4c947ceb44d1d76349a054d: Cleo, Ada, Ben",
    "North: Cleo, Ada, Ben",
    "East: Ada, Ben, Cleo",
    "South: Ben, Cleo, Ada",
    "West: Ada, Ben, Cleo",
    "Harbor: Ben, Cleo, Ada",
    "Cleo 1 900, Ada 2 900, Ben 2 800",
  ]
}

test "precincts that tie, or have no voters, get their ballots" {
  expect printed(mayor_in(:by_voters, [("South", 0), ("North", 300), ("East", 300), ("West", 0)]))
    == [
      "07fe8fe9c8abb6b0c729c09da50b15ed: Ben, Cleo, Ada",
      "South: Ada, Ben, Cleo",
      "North: Ben, Cleo, Ada",
      "East: Cleo, Ada, Ben",
      "West: Ada, Ben, Cleo",
      "Ben 1 300, Cleo 1 300, Ada 2 0",
    ]
}

test "a name that's listed twice is tallied as two candidates" {
  contest = Contest { ..mayor(:by_precinct), candidates: ["Lee", "Lee"] }
  expect printed(contest).last() == "Lee 3 1700, Lee 2 900"
}

// Returns why a record gets no ballots. Its plain draw has to work.
fn reason<T: Rotated>(contest: T) -> Text {
  expect ballot.draw(contest).order.size == contest.candidates().size
  _ = draw_ballots(contest) catch refusal { return "{refusal}" }
  "it isn't refused"
}

type WithOtherRule = distinct Contest

WithOtherRule is Configuration {
  fn candidates(self) -> [Text] { @value.candidates }
}

WithOtherRule is Rotated {
  fn plan(self) -> RotationPlan? { RotationPlan { ..@value.rotation, rule: :fixed } }
}

test "a record that can't have ballots is refused with a reason, and can still be drawn" {
  rule = each(RotationRule.all)
  north_twice = mayor_in(rule, [("East", 1), ("North", 2), ("North", 3), ("East", 4)])
  expect reason(mayor_in(rule, [])) == "the plan has no precincts"
  expect reason(north_twice) == "the plan lists North more than once"
  expect draw_ballots(north_twice) fails PlanRefusal.repeated_precinct("North")
  expect reason(Contest { ..mayor(rule), candidates: [] }) == "the contest has no candidates"
  expect reason(WithoutHarbor(mayor(rule))) == "the plan isn't one whole plan in the record"
  expect reason(WithOtherRule(mayor(:by_voters))) == "the plan isn't one whole plan in the record"
  expect reason(race()) == "the record has no rotation plan"
}

test "names that differ at all are different precincts" {
  contest = mayor_in(:fixed, [("North", 1), ("north", 1), ("North ", 1), ("", 1)])
  expect draw_ballots(contest).ballots.size == 4
}

test "what a draw refuses gets no ballots" {
  expect draw_ballots(WithoutFirst(mayor(:fixed))) fails :candidates_not_whole
}
