// # Rotation
// Gives each precinct a shift. Any change here would change ballots that were already published.

pub type Rule = fixed | by_precinct | by_voters
pub type Voters = Int where 0 <= it <= 1_000_000_000
pub data Precinct { name: Text, voters: Voters }

// This has no `where`, since a plain draw has to work whatever the plan says.
pub data Plan { rule: Rule, precincts: List<Precinct> }

// Returns the first name that an earlier precinct has too.
pub fn Plan.repeated_name(self) -> Text? {
  claim (result is none) == @precincts.all_distinct(precinct => precinct.name)
  claim if result is some(name) { @precincts.count(precinct => precinct.name == name) > 1 }

  var seen = Set<Text>()
  for done, precinct in @precincts {
    invariant every name: Text {
      seen.has(name) == @precincts[..done].any(each => each.name == name)
    }

    if seen.has(precinct.name) { return precinct.name }
    seen.put(precinct.name)
  }

  none
}

// Returns the order with its first `shift` items moved to the end.
pub fn shifted<T: Copy>(order: [T], shift: Int) -> List<T> {
  require 0 <= shift < order.size

  claim is_permutation(result, order)
  claim is_shifted(result, order, shift)

  order[shift..] + order[..shift]
}

// Returns each precinct's shift, as they're listed, for a contest with `count` candidates.
pub fn Plan.shifts(self, count: Size) -> List<Int> {
  require count > 0

  claim result.size == @precincts.size, every shift in result { 0 <= shift < count }
  claim match @rule {
    :fixed => every shift in result { shift == 0 }
    :by_precinct => are_precincts_even(result, count)
    :by_voters => are_voters_even(@precincts, result, count)
  }

  proof counts_turns(@precincts.size, count)
  match @rule {
    :fixed => List.filled(@precincts.size, 0)
    :by_precinct => List.filled_by(@precincts.size, at => at % count)
    :by_voters => shifts_by_voters(@precincts, count)
  }
}

fn shifts_by_voters(precincts: [Precinct], count: Size) -> List<Int> {
  require count > 0

  claim result.size == precincts.size, every shift in result { 0 <= shift < count }
  claim are_voters_even(precincts, result, count)

  // The sort is stable, and the search finds the first of the least. That settles both ties.
  turns = List.filled_by(precincts.size, at => at).sorted_by(at => -precincts[at].voters)
  var shifts = List.filled(precincts.size, 0), totals = List.filled(count, 0)
  prove is_permutation(turns, range_list(0, precincts.size))
  proof permutation_distinct(turns, range_list(0, precincts.size), at => at)
  for done, at in turns {
    invariant every k in 0..count {
      totals[k] == voters_among(turns[..done], precincts, shifts, k)
    }

    invariant every a in 0..count {
      every b in 0..count { totals[a] - totals[b] <= most_voters(precincts) }
    }

    spec before = shifts
    shift = totals.find_min_by(total => total) else panic("there's a total for each candidate")
    shifts[at] = shift
    totals[shift] += precincts[at].voters
    prove every k in 0..count {
      voters_among(turns[..done], precincts, shifts, k)
        == voters_among(turns[..done], precincts, before, k)
    }
  }

  prove every k in 0..count { totals[k] == voters_with(precincts, shifts, k) }

  shifts
}

// Whether a plan can give ballots to a contest with `count` candidates.
pub spec fn Plan.is_usable(self, count: Int) -> Bool {
  count > 0 and @precincts.size > 0 and @precincts.all_distinct(precinct => precinct.name)
}

pub spec fn is_shifted<T: Exact>(ballot: [T], order: [T], shift: Int) -> Bool {
  0 <= shift < order.size and identical(ballot, order[shift..] + order[..shift])
}

// Whether no shift has two precincts more than another.
pub spec fn are_precincts_even(shifts: [Int], count: Int) -> Bool {
  every a in 0..count {
    every b in 0..count { shifts.count_of(a) - shifts.count_of(b) <= 1 }
  }
}

// Whether no shift leads another by more voters than the largest precinct has.
pub spec fn are_voters_even(precincts: [Precinct], shifts: [Int], count: Int) -> Bool {
  every a in 0..count {
    every b in 0..count {
      voters_with(precincts, shifts, a) - voters_with(precincts, shifts, b)
        <= most_voters(precincts)
    }
  }
}

pub spec fn most_voters(precincts: [Precinct]) -> Int {
  claim every precinct in precincts { precinct.voters <= result }
  claim result == 0 or any precinct in precincts { precinct.voters == result }

  last = precincts.last() else return 0
  max(most_voters(precincts[..precincts.size - 1]), last.voters)
}

// How many voters are in the precincts that have this shift.
pub spec fn voters_with(precincts: [Precinct], shifts: [Int], shift: Int) -> Int {
  voters_among(range_list(0, precincts.size), precincts, shifts, shift)
}

spec fn voters_among(positions: [Int], precincts: [Precinct], shifts: [Int], shift: Int) -> Int {
  positions.sum(at => voters_if(precincts, shifts, at, shift))
}

pub spec fn voters_if(precincts: [Precinct], shifts: [Int], at: Int, shift: Int) -> Int {
  if 0 <= at < min(precincts.size, shifts.size) and shifts[at] == shift {
    precincts[at].voters
  } else {
    0
  }
}

// Taking turns gives each shift the same number of precincts, and the first few one more.
proof fn counts_turns(size: Int, count: Int) {
  require size >= 0, count > 0

  decreases size

  claim every shift in 0..count {
    range_list(0, size).map(at => at % count).count_of(shift)
      == size / count + if shift < size % count { 1 } else { 0 }
  }

  if size > 0 { counts_turns(size - 1, count) }
}
