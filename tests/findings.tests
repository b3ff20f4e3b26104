// What the check finds, how a finding prints, and the bytes that can't be checked.

import ballot {
  Ballot, Configuration, Finding, Mismatch, PlanRefusal, RotationRule, Undecodable, check,
  draw_ballots,
}
import u128
import ./contests {
  Contest, Race, WithoutFirst, WithoutHarbor, ballot_of, findings_for, mayor, mayor_in, race,
}

test "what the office's call gives has no findings, in any sequence" {
  contest = mayor(each(RotationRule.all))
  ballots = draw_ballots(contest).ballots
  expect findings_for(contest, ballots) == []
  expect findings_for(contest, ballots.reversed()) == []
}

test "a wrong seed is one finding, which gives the right one" {
  rotated = draw_ballots(mayor(:by_precinct))
  findings = check<Contest>(rotated.draw.encoding, u128.zero, rotated.draw.order, rotated.ballots)
  expect findings is [:wrong_seed(seed)] and seed.hex(32) == "c22e30d7dc93f7c584fa6c583fcfa584"
}

test "a record with no plan is checked on its seed and order, and has no precincts" {
  encoding = ballot.encode(race())
  seed = u128.U128 { high: 0x499c_bd7e_4fd0_37c2, low: 0xba36_f0b7_057d_4c6a }
  order: List<Text> = ["Ben", "Ada", "Cleo"]
  expect check<Race>(encoding, seed, order) == []
  expect check<Race>(encoding, u128.zero, order + ["Zed"], [ballot_of("North", order)]) == [
    :wrong_seed(seed),
    :wrong_order(Mismatch { place: 4, expected: none, found: "Zed" }),
    :not_in_plan("North"),
  ]

  empty = ballot.draw(Race { ..race(), candidates: [] })
  expect check<Race>(empty.encoding, empty.seed, []) == []
}

fn six_findings() -> List<Finding<Text>> {
  drawn = ballot.draw(mayor(:by_precinct))
  order: List<Text> = ["Ben", "Cleo", "Ada"]
  check<Contest>(drawn.encoding, drawn.seed, order, [
    ballot_of("Docks", ["Ben", "Ada", "Cleo"]),
    ballot_of("Harbor", ["Ada", "Cleo"]),
    ballot_of("West", ["Ben", "Ada", "Cleo"]),
    ballot_of("South", ["Cleo", "Ada", "Ben"]),
    ballot_of("West", ["Ben", "Ada", "Cleo"]),
    ballot_of("North", ["Ben", "Ada", "Cleo"]),
  ])
}

test "every finding is returned, in its order" {
  expect six_findings() == [
    :wrong_order(Mismatch { place: 2, expected: "Ada", found: "Cleo" }),
    :missing("East"),
    :wrong_ballot("South", Mismatch { place: 2, expected: "Ben", found: "Ada" }),
    :repeated("West"),
    :wrong_ballot("Harbor", Mismatch { place: 3, expected: "Ben", found: none }),
    :not_in_plan("Docks"),
  ]
}

test "a repeated precinct's ballots aren't compared, and an unknown name is given once" {
  names = ["Zoo", "North", "Docks", "Zoo", "North", "north", "North", "Norths"]
  expect findings_for(mayor_in(:fixed, [("North", 1)]), names.map(name => ballot_of(name, [])))
    == [:repeated("North"), :not_in_plan("Zoo"), :not_in_plan("Docks"), :not_in_plan("Norths")]
}

// Returns why some bytes can't be checked.
fn why_not_checked<T: ballot.Rotated>(encoding: [u8]) -> Text {
  _ = check<T>(encoding, ballot.seed_of(encoding), []) catch failure { return "{failure}" }
  "they were checked"
}

test "bytes that don't decode are a failure that says why" {
  encoding = ballot.encode(mayor(:by_precinct))
  cut = encoding[..encoding.size - 1]
  expect check<Contest>(cut, u128.zero, []) fails Undecodable { reason: :wrong_type }
  expect why_not_checked<Contest>(cut) == "the bytes are damaged, or aren't this type of record"
  expect why_not_checked<Contest>(encoding.replace("i900", "i090"))
    == "the bytes aren't the canonical encoding of their record"
}

test "so are the bytes of a record that would be refused" {
  north_twice = ballot.encode(mayor_in(:by_precinct, [("North", 900), ("North", 200)]))
  expect check<Contest>(north_twice, u128.zero, []) fails PlanRefusal.repeated_precinct("North")
  expect why_not_checked<Contest>(ballot.encode(mayor_in(:fixed, [])))
    == "the plan has no precincts"
  expect why_not_checked<Contest>(ballot.encode(Contest { ..mayor(:fixed), candidates: [] }))
    == "the contest has no candidates"

  encoding = ballot.encode(mayor(:by_precinct))
  expect why_not_checked<WithoutFirst>(encoding)
    == "the candidates aren't one whole list in the record"
  expect why_not_checked<WithoutHarbor>(encoding) == "the plan isn't one whole plan in the record"
}

test "a precinct can't have more than a billion voters" {
  encoding = ballot.encode(mayor_in(:by_voters, [("North", 1_000_000_000)]))
  expect why_not_checked<Contest>(encoding) == "they were checked"
  beyond = encoding.replace("i1000000000", each("i1000000001", "i-000000001"))
  expect check<Contest>(beyond, u128.zero, []) fails Undecodable { reason: :wrong_type }
}

test "no change to one byte passes the check, or stops the observer" {
  rotated = draw_ballots(mayor(:by_voters))
  for at in 0..rotated.draw.encoding.size {
    var damaged = copy rotated.draw.encoding
    damaged[at] ^= 1
    findings = check<Contest>(
      damaged, rotated.draw.seed, rotated.draw.order, rotated.ballots,
    ) catch _ {
      continue
    }

    expect findings.first() is some(:wrong_seed(_))
  }
}

test "a finding prints as a plain sentence" {
  expect six_findings().map(finding => "{finding}") == [
    "the drawn order has Cleo in place 2, where Ada belongs",
    "East is missing",
    "South has Ada in place 2, where Ben belongs",
    "West is given more than once",
    "Harbor has nobody in place 3, where Ben belongs",
    "the plan has no Docks",
  ]

  order: List<Text> = ["Ben", "Ada", "Cleo", "José Núñez"]
  expect check<Race>(ballot.encode(race()), u128.zero, order).map(finding => "{finding}") == [
    "the seed is wrong, since the bytes give 499cbd7e4fd037c2ba36f0b7057d4c6a",
    "the drawn order has José Núñez in place 4, where nobody belongs",
  ]
}

// An optional can't be printed, and this one's none mustn't be taken for nobody.
data Lines { lines: List<Set<Text>?> }

Lines is Configuration {
  fn candidates(self) -> [Set<Text>?] { @lines }
}

test "candidates that can't be printed are checked, and equal ones match" {
  drawn = ballot.draw(Lines { lines: [none] })
  expect check<Lines>(drawn.encoding, drawn.seed, [])
    == [:wrong_order(Mismatch { place: 1, expected: some(none), found: none })]

  joint = ballot.draw(Lines { lines: [Set.of<Text>(["Red", "Blu"])] })
  refilled: List<Set<Text>?> = [Set.of<Text>(each(["Red", "Blu"], ["Blu", "Red"]))]
  expect check<Lines>(joint.encoding, joint.seed, refilled) == []
}

// With so few names, random slips often meet in one precinct.
type Name = north | east | south | docks | zoo
type Who = ada | ben | cleo | zed
type Spelling = same | capitals | space_before | space_after | tab_after

type Slip =
  | drop(Name)
  | add(Name, Spelling, List<Who>)
  | reprint(Name, List<Who>)
  | swap_ends(Name)
  | respell(Name, Spelling)
  | move_first_to_end

fn spelled(name: Str, spelling: Spelling) -> Text {
  match spelling {
    :same => name
    :capitals => name.upper_ascii()
    :space_before => " {name}"
    :space_after => "{name} "
    :tab_after => "{name}\t"
  }
}

fn names_of(people: [Who]) -> List<Text> { people.map(who => Text(who.name)) }

fn with_slips(take ballots: List<Ballot<Text>>, slips: [Slip]) -> List<Ballot<Text>> {
  for slip in slips {
    match slip {
      :drop(name) => ballots.retain(one => one.precinct != name.name)
      :add(name, spelling, people) =>
        ballots.push(ballot_of(spelled(name.name, spelling), names_of(people)))
      :reprint(name, people) => for edit one in ballots {
        if one.precinct == name.name { one.order = names_of(people) }
      }
      :swap_ends(name) => for edit one in ballots {
        if one.precinct == name.name and one.order.size > 0 {
          one.order.swap(0, one.order.size - 1)
        }
      }
      :respell(name, spelling) => for edit one in ballots {
        if slow_alike(one.precinct, name.name) { one.precinct = spelled(one.precinct, spelling) }
      }
      :move_first_to_end => if ballots.size > 0 { ballots.push(ballots.remove(0)) }
    }
  }

  ballots
}

fn slow_mismatch(expected: [Text], found: [Text]) -> Mismatch<Text> {
  var place = 1
  while expected.first_items(place) == found.first_items(place) { place += 1 }
  Mismatch { place, expected: expected.get(place - 1), found: found.get(place - 1) }
}

// These names are all ASCII.
fn slow_alike(a: Str, b: Str) -> Bool {
  if a.starts_with(" ") { return slow_alike(a[1..], b) }
  if a.ends_with(" ") { return slow_alike(a[..a.size - 1], b) }
  if b.starts_with(" ") or b.ends_with(" ") { return slow_alike(b, a) }
  a.upper_ascii() == b.upper_ascii()
}

fn slow_matches(name: Str, precinct: Str, right: [Ballot<Text>]) -> Bool {
  has_twin = right.count(one => slow_alike(one.precinct, precinct)) > 1
  if has_twin { name == precinct } else { slow_alike(name, precinct) }
}

// The findings about ballots, as README.md words them.
fn slow_findings(right: [Ballot<Text>], given: [Ballot<Text>]) -> List<Finding<Text>> {
  var findings = List<Finding<Text>>()
  for one in right {
    same = given.filter(other => slow_matches(other.precinct, one.precinct, right))
    if same.size == 0 { findings.push(:missing(one.precinct)) }
    if same.size > 1 { findings.push(:repeated(one.precinct)) }
    if same.size == 1 and same[0].order != one.order {
      findings.push(:wrong_ballot(one.precinct, slow_mismatch(one.order, same[0].order)))
    }
  }

  for one in given {
    is_planned = right.any(other => slow_matches(one.precinct, other.precinct, right))
    is_reported =
      findings.any(found => found is :not_in_plan(name) and slow_alike(name, one.precinct))
    if not is_planned and not is_reported { findings.push(:not_in_plan(one.precinct)) }
  }

  findings
}

test "the check agrees with a slow model" (rule: RotationRule, twin: Spelling, slips: List<Slip>) {
  // A plan can't have the same name twice, but it can have two that are alike.
  var sizes: List<(Str, ballot.Voters)> = [("north", 200), ("east", 900), ("south", 400)]
  other_east = spelled("east", twin)
  if twin != :same { sizes.push((other_east, 300)) }
  contest = Contest { ..mayor_in(rule, sizes), candidates: ["ada", "ben", "cleo", "ada"] }

  right = draw_ballots(contest).ballots
  given = with_slips(right, slips)
  findings = findings_for(contest, given)
  expect findings == slow_findings(right, given)

  is_each_given = right.all(
    one => given.any(
      other => other.order == one.order and slow_matches(other.precinct, one.precinct, right)
    )
  )
  expect findings.is_empty() == (given.size == right.size and is_each_given)
}
