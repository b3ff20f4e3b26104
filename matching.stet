// # Matching a ballot's name to a precinct
// Observers copy names from printed ballots, so case and the spaces at either end are overlooked.

import unicode
import ./rotation { Precinct }

// Two names are alike if they have the same key.
pub fn key_of(name: Str) -> Text { unicode.fold_simple(name.trim_chars(" ")) }

// Returns the position of the precinct that each name stands for, if there is one. A plan may have
// precincts that are alike, such as North and NORTH. Only their exact names tell those apart.
pub fn find_each(names: [Text], precincts: [Precinct]) -> List<Int?> {
  var by_name = Map<Text, Int>(), by_key = Map<Text, Int?>()
  for at, precinct in precincts {
    key = key_of(precinct.name)
    by_name[precinct.name] = at
    by_key[key] = if by_key.has(key) { none } else { at }
  }

  names.map(name => by_name.get(name) else try by_key.get(key_of(name)))
}
