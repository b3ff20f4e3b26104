// # Rotation
// Gives each precinct a shift. Any change here would change ballots that were already published.

pub type Rule = fixed | by_precinct | by_voters
pub type Voters = Int where 0 <= it <= 1_000_000_000
pub data Precinct { name: Text, voters: Voters }

// This has no `where`, since a plain draw has to work whatever the plan says.
pub data Plan { rule: Rule, precincts: List<Precinct> }

// Returns the first name that an earlier precinct has too.
pub fn Plan.repeated_name(self) -> Text? {
  var seen = Set<Text>()
  for precinct in @precincts {
    if seen.has(precinct.name) { return precinct.name }
    seen.put(precinct.name)
  }

  none
}

// Returns the order with its first `shift` items moved to the end.
pub fn shifted<T: Copy>(order: [T], shift: Int) -> List<T> {
  require 0 <= shift < order.size

  order[shift..] + order[..shift]
}

// Returns each precinct's shift, as they're listed, for a contest with `count` candidates.
pub fn Plan.shifts(self, count: Size) -> List<Int> {
  require count > 0

  match @rule {
    :fixed => List.filled(@precincts.size, 0)
    :by_precinct => List.filled_by(@precincts.size, at => at % count)
    :by_voters => shifts_by_voters(@precincts, count)
  }
}

fn shifts_by_voters(precincts: [Precinct], count: Size) -> List<Int> {
  require count > 0

  // The sort is stable, and the search finds the first of the least. That settles both ties.
  turns = List.filled_by(precincts.size, at => at).sorted_by(at => -precincts[at].voters)
  var shifts = List.filled(precincts.size, 0), totals = List.filled(count, 0)
  for at in turns {
    shift = totals.find_min_by(total => total) else panic("there's a total for each candidate")
    shifts[at] = shift
    totals[shift] += precincts[at].voters
  }

  shifts
}
