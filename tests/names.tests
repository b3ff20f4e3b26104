// How the check matches the names on ballots to the plan's precincts.

import ballot { Ballot, Mismatch, RotationRule, draw_ballots }
import ./contests { Contest, ballot_of, findings_for, headed, mayor, mayor_in, printed_findings }

fn in_capitals() -> List<Ballot<Text>> {
  headed(mayor(:by_precinct), ["NORTH", "EAST", "SOUTH", "WEST", "HARBOR"])
}

test "case and the spaces at either end are overlooked" {
  contest = mayor(:by_precinct)
  expect findings_for(contest, in_capitals()) == []
  expect findings_for(contest, headed(contest, ["north", " East", "South  ", " wEST ", "Harbor"]))
    == []
}

test "a ballot that matches is compared, and the finding has the plan's spelling" {
  var ballots = in_capitals()
  ballots[2].order = ["Cleo", "Ada", "Ben"]
  expect printed_findings(mayor(:by_precinct), ballots)
    == ["South has Ada in place 2, where Ben belongs"]
}

test "two ballots for a precinct are repeats, however each is spelled" {
  contest = mayor(:by_precinct)
  ballots = draw_ballots(contest).ballots + [ballot_of("WEST ", ["Ben", "Ada", "Cleo"])]
  expect printed_findings(contest, ballots) == ["West is given more than once"]
}

test "a name that the plan lacks is reported once, as it was first given" {
  others = ["DOCKS", "Mill", "docks "].map(name => ballot_of(name, ["Ben", "Ada", "Cleo"]))
  expect printed_findings(mayor(:by_precinct), in_capitals() + others)
    == ["the plan has no DOCKS", "the plan has no Mill"]
}

test "candidates are compared exactly" {
  var ballots = in_capitals()
  ballots[0].order = ["BEN", "Ada", "Cleo"]
  expect printed_findings(mayor(:by_precinct), ballots)
    == ["North has BEN in place 1, where Ben belongs"]
}

test "the plan's own spaces are overlooked too, but not an accent or a space inside" {
  contest = mayor_in(:fixed, [("Ward 1 ", 500), ("Pe\u{f1}a", 300), ("Old Town", 200)])
  drawn = ballot.draw(contest)
  expect drawn.seed.hex(32) == "a58e33f931967ab85aac2c04ed0b834d"
  expect drawn.order == ["Cleo", "Ben", "Ada"]

  expect printed_findings(contest, headed(contest, ["WARD 1", "PE\u{d1}A", "OLD TOWN"])) == []
  expect printed_findings(contest, headed(contest, ["WARD 1", "PENA", "OLDTOWN"])) == [
    "Pe\u{f1}a is missing",
    "Old Town is missing",
    "the plan has no PENA",
    "the plan has no OLDTOWN",
  ]

  expect findings_for(contest, []).first() == :missing("Ward 1 ")
}

test "case is folded letter for letter, in any alphabet" {
  (planned, given) = each(
    ("Βόλος", "ΒΌΛΟΣ"),  // A final sigma.
    ("Київ", "КИЇВ"),
    ("Straße", "STRA\u{1e9e}E"),  // A capital sharp s.
    ("kiln", "\u{212a}ILN"),      // The Kelvin sign.
    ("\u{10428}", "\u{10400}"),   // Deseret.
    ("", "  "),
  )

  for (ours, theirs) in [(planned, given), (given, planned)] {
    contest = mayor_in(:fixed, [(ours, 1)])
    expect findings_for(contest, headed(contest, [theirs])) == []
  }
}

test "everything else in a name counts" {
  (planned, given) = each(
    ("North", "North\t"),
    ("North", "\nNorth"),
    ("North", "North\u{a0}"),
    ("North\t", "North \t"),
    ("Old Town", "Old  Town"),
    ("Pe\u{f1}a", "Pen\u{303}a"),
    ("Straße", "STRASSE"),
    ("izmir", "\u{130}zmir"),
    ("Iğdır", "IĞDIR"),
  )

  for (ours, theirs) in [(planned, given), (given, planned)] {
    contest = mayor_in(:fixed, [(ours, 1)])
    expect findings_for(contest, headed(contest, [theirs]))
      == [:missing(ours), :not_in_plan(theirs)]
  }
}

// Its first three precincts are alike.
fn three_norths(rule: RotationRule) -> Contest {
  mayor_in(rule, [("North", 900), ("NORTH", 200), ("North ", 400), ("West", 700)])
}

test "precincts that are alike match their exact names, and the others still match loosely" {
  contest = three_norths(each(RotationRule.all))
  ballots = headed(contest, ["North", "NORTH", "North ", each("West", " WEST")])
  expect findings_for(contest, ballots) == []
  expect findings_for(contest, ballots.reversed()) == []
  expect findings_for(contest, ballots + [ballots[1]]) == [:repeated("NORTH")]
}

test "precincts that are alike can't trade ballots, or share one" {
  rotated = three_norths(:by_precinct)
  expect findings_for(rotated, headed(rotated, ["NORTH", "North", "North ", "West"]))
    is [:wrong_ballot("North", Mismatch { place: 1, .. }), :wrong_ballot("NORTH", _)]

  fixed = three_norths(:fixed)
  expect findings_for(fixed, headed(fixed, ["NORTH", "West"]))
    == [:missing("North"), :missing("North ")]
}

test "a name that could be any of several precincts is taken for none of them" {
  contest = three_norths(:fixed)
  expect findings_for(contest, headed(contest, ["north", "NORTH", " north", "West"]))
    == [:missing("North"), :missing("North "), :not_in_plan("north")]
}
