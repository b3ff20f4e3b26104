// The ballots and the tally that a plan gives, and the plans that are refused.

import ballot {
  Configuration, PlanRefusal, Precinct, Rotated, RotationPlan, RotationRule, Tally, Voters,
  draw_ballots,
}
import ./contests { Contest, WithoutFirst, WithoutHarbor, mayor, mayor_in, race, why_no_ballots }

// Returns a line for the draw, one for each ballot, and one for the tally.
fn published_lines(contest: Contest) -> List<Text> {
  rotated = draw_ballots(contest)
  expect rotated.draw == ballot.draw(contest)

  var lines: List<Text> = ["{rotated.draw.seed.hex(32)}: {rotated.draw.order.join(", ")}"]
  for one in rotated.ballots { lines.push("{one.precinct}: {one.order.join(", ")}") }
  lines.push(rotated.tally.map(row => "{row.candidate} {row.precincts} {row.voters}").join(", "))
  lines
}

test "by_precinct takes the precincts as they're listed" {
  expect published_lines(mayor(:by_precinct)) == [
    "c22e30d7dc93f7c584fa6c583fcfa584: Ben, Ada, Cleo",
    "North: Ben, Ada, Cleo",
    "East: Ada, Cleo, Ben",
    "South: Cleo, Ben, Ada",
    "West: Ben, Ada, Cleo",
    "Harbor: Ada, Cleo, Ben",
    "Ben 2 1600, Ada 2 600, Cleo 1 400",
  ]
}

test "fixed gives every precinct the drawn order" {
  expect published_lines(mayor(:fixed)) == [
    "3cc3e6895a42f8f85ce3e2c5c087e29a: Ben, Cleo, Ada",
    "North: Ben, Cleo, Ada",
    "East: Ben, Cleo, Ada",
    "South: Ben, Cleo, Ada",
    "West: Ben, Cleo, Ada",
    "Harbor: Ben, Cleo, Ada",
    "Ben 5 2600, Cleo 0 0, Ada 0 0",
  ]
}

test "by_voters takes the largest precinct first" {
  expect published_lines(mayor(:by_voters)) == [
    "ad9dcabff4c947ceb44d1d76349a054d: Cleo, Ada, Ben",
    "North: Cleo, Ada, Ben",
    "East: Ada, Ben, Cleo",
    "South: Ben, Cleo, Ada",
    "West: Ada, Ben, Cleo",
    "Harbor: Ben, Cleo, Ada",
    "Cleo 1 900, Ada 2 900, Ben 2 800",
  ]
}

test "precincts that tie, or have no voters, get their ballots" {
  expect published_lines(mayor_in(:by_voters, [
    ("South", 0),
    ("North", 300),
    ("East", 300),
    ("West", 0),
  ]))
    == [
      "07fe8fe9c8abb6b0c729c09da50b15ed: Ben, Cleo, Ada",
      "South: Ada, Ben, Cleo",
      "North: Ben, Cleo, Ada",
      "East: Cleo, Ada, Ben",
      "West: Ada, Ben, Cleo",
      "Ben 1 300, Cleo 1 300, Ada 2 0",
    ]
}

test "a name that's listed twice is tallied as two candidates" {
  contest = Contest { ..mayor(:by_precinct), candidates: ["Lee", "Lee"] }
  expect published_lines(contest).last() == "Lee 3 1700, Lee 2 900"
}

// Returns why a record gets no ballots. Its plain draw has to work.
fn why_plan_is_refused<T: Rotated>(contest: T) -> Text {
  expect ballot.draw(contest).order.size == contest.candidates().size
  why_no_ballots(contest)
}

type WithOtherRule = distinct Contest

WithOtherRule is Configuration {
  fn candidates(self) -> [Text] { @value.candidates }
}

WithOtherRule is Rotated {
  fn plan(self) -> RotationPlan? { RotationPlan { ..@value.rotation, rule: :fixed } }
}

test "a record that can't have ballots is refused with a reason, and can still be drawn" {
  rule = each(RotationRule.all)
  north_twice = mayor_in(rule, [("East", 1), ("North", 2), ("North", 3), ("East", 4)])
  expect why_plan_is_refused(mayor_in(rule, [])) == "the plan has no precincts"
  expect why_plan_is_refused(north_twice) == "the plan lists North more than once"
  expect draw_ballots(north_twice) fails PlanRefusal.repeated_precinct("North")
  expect why_plan_is_refused(Contest { ..mayor(rule), candidates: [] })
    == "the contest has no candidates"
  expect why_plan_is_refused(WithoutHarbor(mayor(rule)))
    == "the plan isn't one whole plan in the record"
  expect why_plan_is_refused(WithOtherRule(mayor(:by_voters)))
    == "the plan isn't one whole plan in the record"
  expect why_plan_is_refused(race()) == "the record has no rotation plan"
}

test "a fault in the plan is given before a lack of candidates" {
  expect why_plan_is_refused(Contest { ..mayor_in(:by_precinct, []), candidates: [] })
    == "the plan has no precincts"
  expect why_plan_is_refused(Contest {
    ..mayor_in(:by_precinct, [("North", 9), ("North", 2)]),
    candidates: [],
  }) == "the plan lists North more than once"
}

test "names that differ at all are different precincts" {
  contest = mayor_in(:fixed, [("North", 1), ("north", 1), ("North ", 1), ("", 1)])
  expect draw_ballots(contest).ballots.size == 4
}

test "what a draw refuses gets no ballots" {
  expect draw_ballots(WithoutFirst(mayor(:fixed))) fails :candidates_not_whole
}

// A county keeps a plan for each office, and may have none for this one.
data County { office: Text, candidates: List<Text>, plans: Map<Text, Box<RotationPlan>?> }
type ByFirstKey = distinct County

County is Configuration {
  fn candidates(self) -> [Text] { @candidates }
}

County is Rotated {
  fn plan(self) -> RotationPlan? { (try @plans[@office]).value }
}

ByFirstKey is Configuration {
  fn candidates(self) -> [Text] { @value.candidates }
}

ByFirstKey is Rotated {
  fn plan(self) -> RotationPlan? { (try @value.plans.values()[0]).value }
}

fn county(office: Str, rules: [RotationRule]) -> County {
  var plans = Map.of(rules, rule => (Text(rule.name), some(Box.of(mayor(rule).rotation))))
  plans.put("unrotated office", none)
  County { office, candidates: ["Ada", "Ben"], plans }
}

test "a plan is found at any depth, however its map was filled" {
  rotated = draw_ballots(county("by_precinct", [:fixed, :by_precinct]))
  expect rotated.tally.map(row => row.precincts) == [3, 2]
  expect draw_ballots(county("by_precinct", [:by_precinct, :fixed])) == rotated
  expect draw_ballots(county("unrotated office", [:fixed])) fails :no_plan
}

test "equal records can't choose different plans from a map" {
  expect draw_ballots(ByFirstKey(county("", [:fixed, :by_precinct]))) succeeds
  expect why_plan_is_refused(ByFirstKey(county("", [:by_precinct, :fixed])))
    == "an observer who decodes the record wouldn't get this plan"
}

data Scattered { candidates: List<Text>, rule: RotationRule, precincts: List<Precinct>, memo: Text }

Scattered is Configuration {
  fn candidates(self) -> [Text] { @candidates }
}

Scattered is Rotated {
  fn plan(self) -> RotationPlan? { RotationPlan { rule: @rule, precincts: @precincts } }
}

test "a plan isn't put together from other fields, or found in a text that spells it" {
  plan = mayor_in(:fixed, [("North", 1)]).rotation
  memo = ballot.encode(plan).utf8() else panic("its frames are short enough to be ASCII")
  contest = Scattered { candidates: ["Ada"], rule: plan.rule, precincts: plan.precincts, memo }
  expect draw_ballots(contest) fails :plan_not_whole
}

// An office's own types, which have just a plan's fields.
type OwnRule = fixed | by_precinct
data OwnPrecinct { name: Text, voters: u16 }
data OwnPlan { rule: OwnRule, precincts: List<OwnPrecinct> }
data OwnContest { title: Text, candidates: List<Text>, rotation: OwnPlan }

OwnContest is Configuration {
  fn candidates(self) -> [Text] { @candidates }
}

OwnContest is Rotated {
  fn plan(self) -> RotationPlan? {
    RotationPlan {
      rule: if @rotation.rule is :fixed { :fixed } else { :by_precinct },
      precincts: @rotation.precincts.map(own => Precinct { name: own.name, voters: own.voters }),
    }
  }
}

test "a plan may be kept in an office's own types, if they have the same bytes" {
  sizes: List<(Str, u16)> = [
    ("North", 900),
    ("East", 200),
    ("South", 400),
    ("West", 700),
    ("Harbor", 400),
  ]
  precincts = sizes.map(((name, voters)) => OwnPrecinct { name, voters })
  rotation = OwnPlan { rule: :by_precinct, precincts }
  rotated =
    draw_ballots(OwnContest { title: "Mayor", candidates: ["Ada", "Ben", "Cleo"], rotation })
  expect rotated.draw.seed.hex(32) == "c22e30d7dc93f7c584fa6c583fcfa584"
  expect rotated.draw.order == ["Ben", "Ada", "Cleo"]
  expect rotated.ballots.map(one => one.order[0]) == ["Ben", "Ada", "Cleo", "Ben", "Ada"]
  expect rotated.tally.map(row => row.voters) == [1600, 600, 400]
}

// An office that rotated by hand may have taken the name `plan`.
data ByHand { candidates: List<Text> }

ByHand is Configuration {
  fn candidates(self) -> [Text] { @candidates }
}

fn ByHand.plan(self) -> Text { "by hand" }

test "a record's own method named plan is left alone" {
  contest = ByHand { candidates: ["Ada"] }
  expect contest.plan() == "by hand"
  expect draw_ballots(contest) fails :no_plan
}

type Count = Int where 1 <= it <= 6

test "every precinct gets every candidate, and the turns are even" (
  rule: RotationRule,
  count: Count,
  first: Voters,
  others: List<Voters>,
) {
  voters = [first] + others
  precincts = List.filled_by(voters.size, at => Precinct { name: "P{at}", voters: voters[at] })
  candidates: List<Text> = List.filled_by(count, at => "C{at}")
  rotated =
    draw_ballots(Contest { title: "", candidates, rotation: RotationPlan { rule, precincts } })
  expect rotated.ballots.map(one => one.precinct) == precincts.map(precinct => precinct.name)
  expect rotated.ballots.all(one => one.order.sorted() == candidates)

  for place in 0..count {
    var seen = rotated.draw.order.map(candidate => Tally { candidate, precincts: 0, voters: 0 })
    for at, one in rotated.ballots {
      edit row =
        seen.first_where(row => row.candidate == one.order[place]) else panic("it was drawn")
      row.precincts += 1
      row.voters += voters[at]
    }

    if place == 0 { expect rotated.tally == seen }
    for a in seen {
      match rule {
        :fixed => { expect a.precincts == 0 or a.precincts == voters.size }
        :by_precinct => { expect seen.all(b => a.precincts - b.precincts <= 1) }
        :by_voters => {
          expect seen.all(b => voters.any(largest => a.voters - b.voters <= largest))
        }
      }
    }
  }
}
