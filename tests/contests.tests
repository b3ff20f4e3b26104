// The records and helpers that several files of tests share. It has no tests of its own.

import ballot {
  Ballot, Configuration, Finding, Precinct, Rotated, RotationPlan, RotationRule, Voters,
}

pub data Contest { title: Text, candidates: List<Text>, rotation: RotationPlan }

pub Contest is Configuration {
  fn candidates(self) -> [Text] { @candidates }
}

pub Contest is Rotated {
  fn plan(self) -> RotationPlan? { @rotation }
}

// This has a Contest's bytes, and leaves out its first candidate.
pub type WithoutFirst = distinct Contest

pub WithoutFirst is Configuration {
  fn candidates(self) -> [Text] { @value.candidates[1..] }
}

pub WithoutFirst is Rotated {
  fn plan(self) -> RotationPlan? { @value.rotation }
}

// This one leaves out its last precinct.
pub type WithoutHarbor = distinct Contest

pub WithoutHarbor is Configuration {
  fn candidates(self) -> [Text] { @value.candidates }
}

pub WithoutHarbor is Rotated {
  fn plan(self) -> RotationPlan? {
    RotationPlan { ..@value.rotation, precincts: @value.rotation.precincts.first_items(4) }
  }
}

// README.md's first record, which has no plan.
pub data Race { title: Text, district: Text, candidates: List<Text>, lottery: List<Int> }

pub Race is Configuration {
  fn candidates(self) -> [Text] { @candidates }
}

pub fn race() -> Race {
  Race {
    title: "Mayor",
    district: "Riverside",
    candidates: ["Ada", "Ben", "Cleo"],
    lottery: [4, 17, 31],
  }
}

pub fn mayor(rule: RotationRule) -> Contest {
  mayor_in(rule, [("North", 900), ("East", 200), ("South", 400), ("West", 700), ("Harbor", 400)])
}

pub fn mayor_in(rule: RotationRule, sizes: [(Str, Voters)]) -> Contest {
  precincts = sizes.map(((name, voters)) => Precinct { name, voters })
  Contest {
    title: "Mayor",
    candidates: ["Ada", "Ben", "Cleo"],
    rotation: RotationPlan { rule, precincts },
  }
}

// Checks some ballots beside the right bytes, seed and order.
pub fn findings_for(contest: Contest, ballots: [Ballot<Text>]) -> List<Finding<Text>> {
  drawn = ballot.draw(contest)
  ballot.check<Contest>(drawn.encoding, drawn.seed, drawn.order, ballots)
}

pub fn ballot_of(precinct: Str, take order: List<Text>) -> Ballot<Text> {
  Ballot { precinct, order }
}

pub fn printed_findings(contest: Contest, ballots: [Ballot<Text>]) -> List<Text> {
  findings_for(contest, ballots).map(finding => "{finding}")
}

// Returns the right ballots, under these names.
pub fn headed(contest: Contest, names: [Str]) -> List<Ballot<Text>> {
  right = ballot.draw_ballots(contest).ballots
  List.filled_by(names.size, at => ballot_of(names[at], right[at].order))
}

// Returns why `draw_ballots` refuses a record.
pub fn why_no_ballots<T: Rotated>(contest: T) -> Text {
  _ = ballot.draw_ballots(contest) catch refusal { return "{refusal}" }
  "it isn't refused"
}

// The tests of the encoding and of the draw generate values of these.
pub data Seats { open: Int, total: Int } where open <= total

pub data Slate { names: List<Text>, rounds: List<List<Seats>> }

pub Slate is Configuration {
  fn candidates(self) -> [Text] { @names }
}

pub data Offsets { by_precinct: Map<Text, Set<Int>>, names: List<Text> }

pub Offsets is Configuration {
  fn candidates(self) -> [Text] { @names }
}

// Returns a draw as README.md's example prints it.
pub fn printed_draw<T: Configuration of Text>(contest: T) -> Text {
  drawn = ballot.draw(contest)
  "{drawn.seed.hex(32)}: {drawn.order.join(", ")}"
}

// Returns a map that's filled in this order, with a list of two names under each key.
pub fn lists_under(keys: [Str]) -> Map<Text, List<Text>> {
  Map.of(keys, key => (Text(key), [Text("{key}1"), "{key}2"].list()))
}
