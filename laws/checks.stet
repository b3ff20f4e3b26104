// # The laws of the check
// Each is proved for every value of the sample that it names. A lemma follows the law that uses it.

part of proved

// The check finds nothing exactly when it has the seed, the order and the ballots that the office's
// call gives for those bytes, with the ballots in any sequence, and under any names that stand for
// their precincts. It fails exactly when that call gives nothing.
pub fn only_the_right_ballots_pass(
  encoding: [u8],
  seed: U128,
  order: [Text],
  ballots: [Ballot<Text>],
) -> ProofOnly<Bool> {
  claim result

  checked = some(ballot.check<Election>(encoding, seed, order, ballots)) catch _ { none }
  election = decode<Election>(encoding) catch _ { return proof_only(checked is none) }
  right = ballot.draw_ballots(election) catch _ { return proof_only(checked is none) }
  findings = checked else return proof_only(false)

  spec shifts = election.rotation.shifts(right.draw.order.size)
  proof right_means_each_once(
    ballots, right.ballots, right.draw.order, election.rotation.precincts, shifts,
  )
  proof_only(
    findings.is_empty()
      == (seed == right.draw.seed
        and order == right.draw.order
        and has_each_once(ballots, right.ballots, election.rotation.precincts))
  )
}

spec fn has_each_once(given: [Ballot<Text>], right: [Ballot<Text>], precincts: [Precinct]) -> Bool {
  (every one in right { given.count(other => is_copy(other, one, precincts)) == 1 })
    and every other in given {
      any one in right { is_copy(other, one, precincts) }
    }
}

spec fn is_copy(given: Ballot<Text>, right: Ballot<Text>, precincts: [Precinct]) -> Bool {
  matching.stands_for(given.precinct, right.precinct, precincts) and given.order == right.order
}

// Whether `right` has each precinct's ballot, in the plan's order, as `draw_ballots` gives them.
spec fn are_planned_ballots(
  right: [Ballot<Text>],
  order: [Text],
  precincts: [Precinct],
  shifts: [Int],
) -> Bool {
  right.size == shifts.size
    and precincts.size == shifts.size
    and precincts.all_distinct(precinct => precinct.name)
    and every at, one in right {
      one.precinct == precincts[at].name and rotation.is_shifted(one.order, order, shifts[at])
    }
}

proof fn right_means_each_once(
  given: [Ballot<Text>],
  right: [Ballot<Text>],
  order: [Text],
  precincts: [Precinct],
  shifts: [Int],
) {
  require are_planned_ballots(right, order, precincts, shifts)

  claim ballot.are_right_ballots(given, order, precincts, shifts)
    == has_each_once(given, right, precincts)

  if has_each_once(given, right, precincts) {
    prove every at, one in right {
      given.count(other => matching.stands_for(other.precinct, precincts[at].name, precincts)) == 1
    }
  }
}

// This law and the next say nothing of how names are matched, and hold even if a plan's names are
// alike.
pub fn the_offices_own_ballots_pass(
  election: Election,
  ballots: [Ballot<Text>],
) -> ProofOnly<Bool> {
  claim result

  right = ballot.draw_ballots(election) catch _ { return proof_only(true) }
  drawn = right.draw
  findings = ballot.check<Election>(drawn.encoding, drawn.seed, drawn.order, ballots) catch _ {
    return proof_only(false)
  }

  spec shifts = election.rotation.shifts(drawn.order.size)
  proof if is_permutation(ballots, right.ballots) {
    any_sequence_is_right(ballots, right.ballots, drawn.order, election.rotation.precincts, shifts)
  }

  proof_only(findings.is_empty() or not is_permutation(ballots, right.ballots))
}

proof fn any_sequence_is_right(
  given: [Ballot<Text>],
  right: [Ballot<Text>],
  order: [Text],
  precincts: [Precinct],
  shifts: [Int],
) {
  require are_planned_ballots(right, order, precincts, shifts), is_permutation(given, right)

  claim ballot.are_right_ballots(given, order, precincts, shifts)

  prove every at, precinct in precincts {
    right.count(one => matching.stands_for(one.precinct, precinct.name, precincts)) == 1
  } by {
    prove every i, one in right {
      matching.stands_for(one.precinct, precinct.name, precincts) == (i == at)
    }
  }
}

// No ballot passes for two precincts, or for another than the one whose exact name it has.
pub fn no_ballot_passes_for_another(
  election: Election,
  ballots: [Ballot<Text>],
) -> ProofOnly<Bool> {
  claim result

  right = ballot.draw_ballots(election) catch _ { return proof_only(true) }
  drawn = right.draw
  findings = ballot.check<Election>(drawn.encoding, drawn.seed, drawn.order, ballots) catch _ {
    return proof_only(true)
  }

  spec shifts = election.rotation.shifts(drawn.order.size)
  proof if findings.is_empty() {
    right_ballots_pair_with_precincts(
      ballots, right.ballots, drawn.order, election.rotation.precincts, shifts,
    )
  }

  proof_only(
    not findings.is_empty()
      or (ballots.size == right.ballots.size and every given in ballots {
        every one in right.ballots { given.precinct != one.precinct or given.order == one.order }
      })
  )
}

proof fn right_ballots_pair_with_precincts(
  given: [Ballot<Text>],
  right: [Ballot<Text>],
  order: [Text],
  precincts: [Precinct],
  shifts: [Int],
) {
  require are_planned_ballots(right, order, precincts, shifts)
  require ballot.are_right_ballots(given, order, precincts, shifts)

  claim given.size == right.size
  claim every other in given {
    every one in right { other.precinct != one.precinct or other.order == one.order }
  }

  pigeonhole_in_range(
    precincts,
    precinct => given.find_where(one => matching.stands_for(one.precinct, precinct.name, precincts))
      else -1,
    0,
    given.size,
  )
  pigeonhole_in_range(
    given,
    one => precincts.find_where(
      precinct => matching.stands_for(one.precinct, precinct.name, precincts)
    ) else -1,
    0,
    precincts.size,
  )
}

// A Slate has no plan, so nothing passes but its seed and its order.
pub fn only_the_right_draw_passes(
  slate: Slate,
  seed: U128,
  order: [Candidate],
  ballots: [Ballot<Candidate>],
) -> Bool {
  claim result

  right = draw(slate)
  findings = ballot.check<Slate>(right.encoding, seed, order, ballots) catch _ { return true }
  findings.is_empty() == (seed == right.seed and order == right.order and ballots.is_empty())
}
