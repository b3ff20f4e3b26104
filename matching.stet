// # Matching a ballot's name to a precinct
// Observers copy names from printed ballots, so case and the spaces at either end are overlooked.

import unicode
import ./rotation { Precinct }

// Two names are alike if they have the same key.
pub fn key_of(name: Str) -> Text {
  claim result == plain(name)

  unicode.fold_simple(name.trim_chars(" "))
}

// Returns the position of the precinct that each name stands for, if there is one. A plan may have
// precincts that are alike, such as North and NORTH. Only their exact names tell those apart.
pub fn find_each(names: [Text], precincts: [Precinct]) -> List<Int?> {
  claim result.size == names.size
  claim every found in result {
    if found is some(at) { 0 <= at < precincts.size }
  }

  // As a `proved require`, this condition would fall to the release of every program that checks.
  claim if precincts.all_distinct(precinct => precinct.name) {
    every i, name in names {
      every at, precinct in precincts {
        (result[i] == at) == stands_for(name, precinct.name, precincts)
      }
    }
  }

  var by_name = Map<Text, Int>(), by_key = Map<Text, Int?>()
  for at, precinct in precincts {
    invariant every i in 0..at {
      by_name.has(precincts[i].name) and by_key.has(plain(precincts[i].name))
    }

    invariant every name, i in by_name { 0 <= i < at and precincts[i].name == name }
    invariant every key, found in by_key {
      if found is some(only) {
        0 <= only < at and every i in 0..at { (plain(precincts[i].name) == key) == (i == only) }
      }
    }

    invariant every key: Text {
      precincts[..at].count(each => plain(each.name) == key) >= match by_key.get(key) {
        none => 0
        some(some(_)) => 1
        some(none) => 2
      }
    }

    key = key_of(precinct.name)
    by_name[precinct.name] = at
    by_key[key] = if by_key.has(key) { none } else { at }
  }

  names.map(name => by_name.get(name) else try by_key.get(key_of(name)))
}

// Whether a name is this precinct's own, or is like this precinct's and no other's.
pub spec fn stands_for(name: Text, precinct: Text, precincts: [Precinct]) -> Bool {
  name == precinct
    or (are_alike(name, precinct)
      and every other in precincts { other.name == precinct or not are_alike(name, other.name) })
}

pub spec fn are_alike(a: Text, b: Text) -> Bool { plain(a) == plain(b) }

spec fn plain(name: Str) -> [u8] { unicode.folded(name.trim_chars(" ")) }
