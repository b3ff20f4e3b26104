// # Checking what was published

part of ballot

// The first place, counting from 1, where an order isn't the right one. None stands for nobody.
pub data Mismatch<Candidate: Owned> { place: Int, expected: Candidate?, found: Candidate? }

// Something that was published, or left out, and isn't what the bytes give.
pub type Finding<Candidate: Owned> =
  | wrong_seed(expected: U128)
  | wrong_order(Mismatch<Candidate>)
  | missing(precinct: Text)
  | repeated(precinct: Text)
  | wrong_ballot(precinct: Text, mismatch: Mismatch<Candidate>)
  | not_in_plan(precinct: Text)

Finding<Candidate: Owned + Shown> is Shown {
  fn text(self) -> Text {
    match self {
      :wrong_seed(expected) => "the seed is wrong, since the bytes give {expected.hex(32)}"
      :wrong_order(mismatch) => "the drawn order has {mismatch_text(mismatch)}"
      :missing(precinct) => "{in_sentence(precinct)} is missing"
      :repeated(precinct) => "{in_sentence(precinct)} is given more than once"
      :wrong_ballot(precinct, mismatch) => "{in_sentence(precinct)} has {mismatch_text(mismatch)}"
      :not_in_plan(precinct) => "the plan has no {in_sentence(precinct)}"
    }
  }
}

fn mismatch_text<C: Owned + Shown>(mismatch: Mismatch<C>) -> Text {
  "{who(mismatch.found)} in place {mismatch.place}, where {who(mismatch.expected)} belongs"
}

fn who<C: Shown>(candidate: C?) -> Text {
  if candidate is some(somebody) { in_sentence("{somebody}") } else { "nobody" }
}

// A published name may be a stranger's. So one is quoted, as `describe` would show it, if it could
// otherwise hide a space, start a line of its own or control a terminal.
fn in_sentence(name: Str) -> Text {
  is_plain = not name.is_empty()
    and name == name.trim()
    and not name.chars.any(char => char.is_unsafe_to_print())
  if is_plain { name } else { spelling.shown_text(name) }
}

// The bytes that were published don't decode as the record that the observer expects.
pub data Undecodable { reason: DecodeError }

Undecodable is Shown {
  fn text(self) -> Text {
    match @reason {
      :wrong_type => "the bytes are damaged, or aren't this type of record"
      :not_canonical => "the bytes aren't the canonical encoding of their record"
    }
  }
}

// Compares what was published with what its bytes alone give, and returns every finding: first the
// seed, then the drawn order, the plan's precincts as they're listed, and the names that it lacks.
// The ballots can be in any sequence. A record that has no plan has no ballots.
pub fn check<T: Rotated>(
  encoding: [u8],
  seed: U128,
  order: [T.Candidate],
  ballots: [Ballot<T.Candidate>] = [],
) -> List<Finding<T.Candidate>> fails Undecodable | DrawRefusal | PlanRefusal {
  configuration = decode<T>(encoding) catch reason { fail Undecodable { reason } }
  drawn = try_draw(configuration)
  plan = checked_plan(configuration, encoding)

  var findings = List<Finding<T.Candidate>>()
  if seed != drawn.seed { findings.push(:wrong_seed(drawn.seed)) }
  if first_mismatch(drawn.order, order) is some(mismatch) { findings.push(:wrong_order(mismatch)) }

  // This has the positions of each name's ballots, with the names as they're first given.
  given = List.filled_by(ballots.size, at => at).group_by(at => ballots[at].precinct)
  var planned = Set<Text>()
  if plan is some(applied) {
    shifts = applied.shifts(drawn.order.size)
    for at, precinct in applied.precincts {
      name = precinct.name
      planned.put(name)
      match given.get(name) {
        none => findings.push(:missing(name))
        some([only]) => {
          // The right ballots are made one at a time, as short bytes can stand for very many.
          expected = rotation.shifted(drawn.order, shifts[at])
          if first_mismatch(expected, ballots[only].order) is some(mismatch) {
            findings.push(:wrong_ballot(name, mismatch))
          }
        }
        else => findings.push(:repeated(name))
      }
    }
  }

  for name, _ in given {
    if not planned.has(name) { findings.push(:not_in_plan(name)) }
  }

  findings
}

fn first_mismatch<C: Owned + Equal + Copy>(expected: [C], found: [C]) -> Mismatch<C>? {
  for at in 0..max(expected.size, found.size) {
    if expected.get(at) != found.get(at) {
      return Mismatch { place: at + 1, expected: expected.get(at), found: found.get(at) }
    }
  }

  none
}
