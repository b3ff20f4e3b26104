// # Checking what was published

part of ballot

// The first place, counting from 1, where an order isn't the right one. None stands for nobody.
pub data Mismatch<Candidate: Owned> { place: Int, expected: Candidate?, found: Candidate? }

// Something that was published, or left out, and isn't what the bytes give.
pub type Finding<Candidate: Owned> =
  | wrong_seed(expected: U128)
  | wrong_order(Mismatch<Candidate>)
  | missing(precinct: Text)
  | repeated(precinct: Text)
  | wrong_ballot(precinct: Text, mismatch: Mismatch<Candidate>)
  | not_in_plan(precinct: Text)

Finding<Candidate: Owned + Shown> is Shown {
  fn text(self) -> Text {
    match self {
      :wrong_seed(expected) => "the seed is wrong, since the bytes give {expected.hex(32)}"
      :wrong_order(mismatch) => "the drawn order has {mismatch_text(mismatch)}"
      :missing(precinct) => "{in_sentence(precinct)} is missing"
      :repeated(precinct) => "{in_sentence(precinct)} is given more than once"
      :wrong_ballot(precinct, mismatch) => "{in_sentence(precinct)} has {mismatch_text(mismatch)}"
      :not_in_plan(precinct) => "the plan has no {in_sentence(precinct)}"
    }
  }
}

fn mismatch_text<C: Owned + Shown>(mismatch: Mismatch<C>) -> Text {
  "{who(mismatch.found)} in place {mismatch.place}, where {who(mismatch.expected)} belongs"
}

fn who<C: Shown>(candidate: C?) -> Text {
  if candidate is some(somebody) { in_sentence("{somebody}") } else { "nobody" }
}

// The bytes that were published don't decode as the record that the observer expects.
pub data Undecodable { reason: DecodeError }

Undecodable is Shown {
  fn text(self) -> Text {
    match @reason {
      :wrong_type => "the bytes are damaged, or aren't this type of record"
      :not_canonical => "the bytes aren't the canonical encoding of their record"
    }
  }
}

// Compares a seed, an order and ballots with what the bytes alone give, and returns every finding:
// first the seed, then the drawn order, the plan's precincts as they're listed, and the names that
// it lacks. It doesn't look at a tally, or at whether the bytes are the announced record's.
// The ballots can be in any sequence. Their precincts' names may differ from the plan's in case and
// in spaces at either end, unless only that tells two precincts apart. A record that has no plan
// has no ballots.
pub fn check<T: Rotated>(
  encoding: [u8],
  seed: U128,
  order: [T.Candidate],
  ballots: [Ballot<T.Candidate>] = [],
) -> List<Finding<T.Candidate>> fails Undecodable | DrawRefusal | PlanRefusal {
  // Nothing is found exactly when the seed, the order and the ballots are what the bytes give.
  claim if succeeds {
    record = decode<T>(encoding)
    right = generator.shuffled(record.candidates(), seed_of(encoding))
    result.is_empty()
      == (seed == seed_of(encoding) and order == right and match record.plan() {
        some(plan) => are_right_ballots(ballots, right, plan.precincts, plan.shifts(right.size))
        none => ballots.is_empty()
      })
  }

  // A finding about one of the plan's precincts spells its name as the plan does.
  claim if succeeds and decode<T>(encoding).plan() is some(plan) {
    every finding in result { is_spelled_as_planned(finding, plan.precincts) }
  }

  configuration = decode<T>(encoding) catch reason { fail Undecodable { reason } }
  drawn = try_draw(configuration)

  var findings = List<Finding<T.Candidate>>()
  if seed != drawn.seed { findings.push(:wrong_seed(drawn.seed)) }
  if first_mismatch(drawn.order, order) is some(mismatch) { findings.push(:wrong_order(mismatch)) }

  findings + match checked_plan(configuration, encoding) {
    some(plan) => check_ballots(ballots, drawn.order, plan.precincts, plan.shifts(drawn.order.size))

    // A record with no plan has no precincts, so any ballot is for a name that it lacks.
    none => not_in_plan<T.Candidate>(ballots.map(one => one.precinct))
  }
}

fn check_ballots<C: Owned + Equal + Copy>(
  ballots: [Ballot<C>],
  drawn: [C],
  precincts: [Precinct],
  shifts: [Int],
) -> List<Finding<C>> {
  spec is_distinct = precincts.all_distinct(precinct => precinct.name)

  require shifts.size == precincts.size, every shift in shifts { 0 <= shift < drawn.size }

  claim if is_distinct {
    result.is_empty() == are_right_ballots(ballots, drawn, precincts, shifts)
  }

  claim every finding in result { is_spelled_as_planned(finding, precincts) }

  matching.Matches { by_precinct, unmatched } =
    matching.match_names(ballots.map(one => one.precinct), precincts)
  var findings = List<Finding<C>>()
  for at, precinct in precincts {
    invariant if is_distinct {
      findings.is_empty() == every i in 0..at {
        is_given_once(ballots, precincts[i].name, precincts, drawn, shifts[i])
      }
    }

    invariant every finding in findings { is_spelled_as_planned(finding, precincts) }

    name = precinct.name
    match by_precinct[at] {
      [] => findings.push(:missing(name))
      [only] => {
        // The right ballots are made one at a time, as short bytes can stand for very many.
        expected = rotation.shifted(drawn, shifts[at])
        if first_mismatch(expected, ballots[only].order) is some(mismatch) {
          findings.push(:wrong_ballot(name, mismatch))
        }
      }
      else => findings.push(:repeated(name))
    }
  }

  findings + not_in_plan<C>(unmatched)
}

// Returns the findings for names that have no precinct. Names that are alike share one.
fn not_in_plan<C: Owned>(take names: List<Text>) -> List<Finding<C>> {
  claim result.is_empty() == names.is_empty()
  claim every finding in result { finding is :not_in_plan(_) }

  matching.without_repeats(names).map(name => Finding<C>.not_in_plan(name))
}

fn first_mismatch<C: Owned + Equal + Copy>(expected: [C], found: [C]) -> Mismatch<C>? {
  claim (result is none) == (expected == found)
  claim if result is some(mismatch) {
    1 <= mismatch.place <= min(expected.size, found.size) + 1
      and expected[..mismatch.place - 1] == found[..mismatch.place - 1]
      and mismatch.expected == expected.get(mismatch.place - 1)
      and mismatch.found == found.get(mismatch.place - 1)
      and mismatch.expected != mismatch.found
  }

  for at in 0..max(expected.size, found.size) {
    invariant at <= min(expected.size, found.size), every i in 0..at { expected[i] == found[i] }

    if expected.get(at) != found.get(at) {
      return Mismatch { place: at + 1, expected: expected.get(at), found: found.get(at) }
    }
  }

  none
}

// Whether these are one ballot for each precinct, with its shift, and no others.
pub spec fn are_right_ballots<C: Owned + Equal>(
  ballots: [Ballot<C>],
  drawn: [C],
  precincts: [Precinct],
  shifts: [Int],
) -> Bool {
  shifts.size == precincts.size
    and (every at, precinct in precincts {
      is_given_once(ballots, precinct.name, precincts, drawn, shifts[at])
    })
    and are_all_planned(ballots, precincts)
}

spec fn are_all_planned<C: Owned>(ballots: [Ballot<C>], precincts: [Precinct]) -> Bool {
  every one in ballots {
    precincts.any(precinct => matching.stands_for(one.precinct, precinct.name, precincts))
  }
}

// Whether just one of the ballots is for this precinct, and it has this shift.
spec fn is_given_once<C: Owned + Equal>(
  ballots: [Ballot<C>],
  name: Text,
  precincts: [Precinct],
  drawn: [C],
  shift: Int,
) -> Bool {
  0 <= shift < drawn.size
    and ballots.count(one => matching.stands_for(one.precinct, name, precincts)) == 1
    and any one in ballots {
      matching.stands_for(one.precinct, name, precincts)
        and one.order == drawn[shift..] + drawn[..shift]
    }
}

spec fn is_spelled_as_planned<C: Owned>(finding: Finding<C>, precincts: [Precinct]) -> Bool {
  match finding {
    :missing(name) | :repeated(name) | :wrong_ballot(name, _) =>
      precincts.any(precinct => precinct.name == name)
    :wrong_seed(_) | :wrong_order(_) | :not_in_plan(_) => true
  }
}
