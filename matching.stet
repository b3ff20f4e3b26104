// # Matching a ballot's name to a precinct
// Observers copy names from printed ballots, so case and the spaces at either end are overlooked.

import unicode
import ./rotation { Precinct }

// `by_precinct` has the positions of the names that stand for each precinct, and `unmatched` has
// the other names, as they were given.
pub data Matches { by_precinct: List<List<Int>>, unmatched: List<Text> }

// Sorts out some names among a plan's precincts.
pub fn match_names(names: [Text], precincts: [Precinct]) -> Matches {
  spec is_distinct = precincts.all_distinct(precinct => precinct.name)

  claim result.by_precinct.size == precincts.size
  claim every positions in result.by_precinct {
    every i in positions { 0 <= i < names.size }
  }

  claim if is_distinct {
    every at, precinct in precincts {
      result.by_precinct[at].size == names.count(name => stands_for(name, precinct.name, precincts))
        and every i in result.by_precinct[at] { stands_for(names[i], precinct.name, precincts) }
    }
  }

  claim if is_distinct {
    result.unmatched.is_empty() == every name in names {
      precincts.any(precinct => stands_for(name, precinct.name, precincts))
    }
  }

  matches = find_each(names, precincts)
  var by_precinct = List.filled(precincts.size, List<Int>()), unmatched = List<Text>()
  for done, found in matches {
    invariant unmatched.is_empty() == every i in 0..done { matches[i] is not none }
    invariant every at, positions in by_precinct {
      positions.size == matches[..done].count(each => each == at)
        and every i in positions { 0 <= i < done and matches[i] == at }
    }

    if found is some(at) { by_precinct[at].push(done) } else { unmatched.push(names[done]) }
  }

  prove every i, name in names {
    if is_distinct and matches[i] is some(at) { stands_for(name, precincts[at].name, precincts) }
  }

  Matches { by_precinct, unmatched }
}

// Returns the names, keeping just the first of any that are alike.
pub fn without_repeats(take names: List<Text>) -> List<Text> {
  claim result.is_empty() == names.is_empty()

  var firsts = Map<Text, Text>()
  for done, name in take names {
    invariant firsts.is_empty() == (done == 0)

    _ = firsts.get_or_insert(fold_name(name), name)
  }

  firsts.values()
}

// Two names are alike if they fold to the same text.
fn fold_name(name: Str) -> Text {
  claim result == folded_name(name)

  unicode.fold_simple(name.trim_chars(" "))
}

// Returns the position of the precinct that each name stands for, if there is one. A plan may have
// precincts that are alike, such as North and NORTH. Only their exact names tell those apart.
fn find_each(names: [Text], precincts: [Precinct]) -> List<Int?> {
  claim result.size == names.size
  claim every found in result {
    if found is some(at) { 0 <= at < precincts.size }
  }

  // As a `proved require`, this condition would fall to the release of every program that checks.
  claim if precincts.all_distinct(precinct => precinct.name) {
    every i, name in names {
      every at, precinct in precincts {
        (result[i] == at) == stands_for(name, precinct.name, precincts)
      }
    }
  }

  var by_name = Map<Text, Int>(), by_folded = Map<Text, Int?>()
  for at, precinct in precincts {
    invariant every i in 0..at {
      by_name.has(precincts[i].name) and by_folded.has(folded_name(precincts[i].name))
    }

    invariant every name, i in by_name { 0 <= i < at and precincts[i].name == name }
    invariant every folded, found in by_folded {
      if found is some(only) {
        0 <= only < at
          and every i in 0..at { (folded_name(precincts[i].name) == folded) == (i == only) }
      }
    }

    invariant every folded: Text {
      precincts[..at].count(each => folded_name(each.name) == folded)
        >= match by_folded.get(folded) {
          none => 0
          some(some(_)) => 1
          some(none) => 2
        }
    }

    folded = fold_name(precinct.name)
    by_name[precinct.name] = at
    by_folded[folded] = if by_folded.has(folded) { none } else { at }
  }

  names.map(name => by_name.get(name) else try by_folded.get(fold_name(name)))
}

// Whether a name is this precinct's own, or is like this precinct's and no other's.
pub spec fn stands_for(name: Text, precinct: Text, precincts: [Precinct]) -> Bool {
  name == precinct
    or (are_alike(name, precinct)
      and every other in precincts { other.name == precinct or not are_alike(name, other.name) })
}

pub spec fn are_alike(a: Text, b: Text) -> Bool { folded_name(a) == folded_name(b) }

// What `fold_name` has to return. It's written apart, so that one slip can't change both.
spec fn folded_name(name: Str) -> [u8] { unicode.folded(name.trim_chars(" ")) }
