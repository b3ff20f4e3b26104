// # The law of the turns
// This is proved for every Election.

part of proved

// This counts the names on the ballots themselves, so it needs the candidates' names to differ.
pub fn turns_are_even(election: Election, place: Size, a: Size, b: Size) -> ProofOnly<Bool> {
  require max(place, max(a, b)) < election.candidates.size

  claim if election.candidates.all_distinct(name => name) { result }

  rotated = ballot.draw_ballots(election) catch _ { return proof_only(true) }
  order = rotated.draw.order
  precincts = election.rotation.precincts
  spec shifts = election.rotation.shifts(order.size)
  proof if election.candidates.all_distinct(name => name) {
    counts_shift(rotated.ballots, precincts, shifts, order, place, a)
    counts_shift(rotated.ballots, precincts, shifts, order, place, b)
  }

  proof_only(
    match election.rotation.rule {
      :fixed => rotated.ballots.all(one => one.order == order)
      :by_precinct => precincts_seeing(rotated.ballots, place, order[a])
          - precincts_seeing(rotated.ballots, place, order[b])
        <= 1
      :by_voters => voters_seeing(rotated.ballots, precincts, place, order[a])
          - voters_seeing(rotated.ballots, precincts, place, order[b])
        <= rotation.most_voters(precincts)
    }
  )
}

spec fn precincts_seeing(ballots: [Ballot<Text>], place: Int, name: Text) -> Int {
  ballots.count(one => one.order.get(place) == name)
}

spec fn voters_seeing(
  ballots: [Ballot<Text>],
  precincts: [Precinct],
  place: Int,
  name: Text,
) -> Int {
  range_list(0, min(ballots.size, precincts.size))
    .sum(at => if ballots[at].order.get(place) == name { precincts[at].voters } else { 0 })
}

// Just one shift puts a candidate in a place.
proof fn counts_shift(
  ballots: [Ballot<Text>],
  precincts: [Precinct],
  shifts: [Int],
  order: [Text],
  place: Int,
  drawn: Int,
) {
  spec shift = if drawn >= place { drawn - place } else { drawn - place + order.size }

  require 0 <= place < order.size, 0 <= drawn < order.size, order.all_distinct(name => name)
  require ballots.size == shifts.size, precincts.size == shifts.size
  require every at, one in ballots { rotation.is_shifted(one.order, order, shifts[at]) }

  claim precincts_seeing(ballots, place, order[drawn]) == shifts.count_of(shift)
  claim voters_seeing(ballots, precincts, place, order[drawn])
    == rotation.voters_with(precincts, shifts, shift)

  prove every at, one in ballots {
    (one.order.get(place) == order[drawn]) == (shifts[at] == shift)
  }
}
