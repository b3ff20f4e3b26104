#!/bin/sh
# Builds small programs that misuse the package, and expects each to be stopped for the right
# reason. Each kind of check also has a program that passes, so none can fail for a stray cause.

set -eu
mkdir -p tmp
folder=$(mktemp -d tmp/refused-XXXXXX)
trap 'rm -rf "$folder"' EXIT

# Writes a program whose Contest has a field of the type $1, and any other declarations in $2.
contest_with() {
  cat > "$folder/main.stet" <<END
import ballot { Configuration }

data Contest { names: List<Text>, extra: List<$1> }

Contest is Configuration {
  fn candidates(self) -> [Text] { @names }
}

${2:-}

fn main() { Console.print("{ballot.draw(Contest { names: ["A"], extra: [] }).order}") }
END
}

# Writes a program whose `candidates` has the body $1, with any other declarations in $2. Its map is
# filled in another order than the one that it's encoded in.
contest_listing() {
  cat > "$folder/main.stet" <<END
import ballot { Configuration }

data Contest { lists: Map<Text, List<Text>> }

Contest is Configuration {
  fn candidates(self) -> [Text] {
    $1
  }
}

${2:-}

fn main() {
  var contest = Contest { lists: Map() }
  contest.lists.put("y", ["C", "D"])
  contest.lists.put("x", ["A", "B"])
  Console.print("{ballot.draw(contest).order}")
}
END
}

build() { stet build "$folder/main.stet" --dev -o "$folder/main"; }
run() { build && "$folder/main"; }
prove() { stet prove "$folder/main.stet"; }

give_up() {
  echo "$1"
  cat "$folder/main.stet" "$folder/said"
  exit 1
}

passes() { "$1" > "$folder/said" 2>&1 || give_up "This should $1:"; }

is_refused() {
  if "$1" > "$folder/said" 2>&1; then give_up "This shouldn't $1:"; fi
  grep -qF -- "$2" "$folder/said" || give_up "This should be refused with \"$2\":"
}

contest_with Int
passes build

# Types that have no canonical form.
for type in F64 F32 i128 '[Int; 2]' 'F64?' '(Int, F64)' 'Map<Text, F64>' 'Set<i128>'; do
  contest_with "$type"
  is_refused build "It has no canonical form."
done

contest_with Weight 'type Weight = even | by_share(F64)'
is_refused build "It has no canonical form."

contest_with Share 'type Share = distinct F64'
is_refused build "It has no canonical form."

# Borrows.
for type in Str '[Int]' 'read Text'; do
  contest_with "$type"
  is_refused build "contains a borrow"
done

# A record with private fields, which can't leave one out.
contest_with Memo 'type Memo { text: Text, draft: Text = "" }
Memo is ballot.Canonical { may read, build }'
passes build

contest_with Memo 'type Memo { text: Text, draft: Text = "" }
Memo is ballot.Canonical { may read, build; skip draft }'
is_refused build "Memo can't skip draft: every field has to be encoded."

# A title that ignores case would make "Mayor" and "MAYOR" equal, with different bytes.
title='type Title { text: Text }
Title is ballot.Canonical { may read, build }'

for line in Equal Ordered; do
  contest_with Title "$title
Title is $line"
  passes build
done

for type in Title 'Title?' '(Int, Title)' 'Map<Text, Title>' 'Box<Title>'; do
  contest_with "$type" "$title
Title is Equal {
  fn equals(self, other: Self) -> Bool { @text.lower_ascii() == other.text.lower_ascii() }
}"
  is_refused build "Title can't have its own \`equals\`"
done

# Equal maps can have different first lists.
by_key='if @lists.get("x") is some(list) { list } else { [] }'
by_order='for _, list in @lists { return list }
    []'

contest_listing "$by_key"
passes run

contest_listing "$by_order"
is_refused run "an equal record lists other candidates"

# With the claim that README.md suggests, the prover finds that before any draw.
law='pub fn equal_contests_draw_alike(a: Contest, b: Contest) -> Bool {
  claim result

  a != b or ballot.draw(a) == ballot.draw(b)
}'

contest_listing "$by_key" "$law"
passes prove

contest_listing "$by_order" "$law"
is_refused prove "other.candidates()"

# A list from outside the record could be rearranged without changing the seed.
contest_listing favored 'const favored: List<Text> = ["E", "F"]'
is_refused run "the candidates aren't in the encoding"

contest_listing favored 'const favored: List<Text> = ["B", "A"]'
is_refused run "the candidates aren't in the encoding"

# Part of a list would leave a candidate off the ballot.
contest_listing '@lists["x"][1..]'
is_refused run "has to return all of a list that's in the record"

# A type that wrote its own bytes would give a seed that no observer could work out from README.md.
# That goes for every shape of type, and for one that has no form without such a line.
for ward in 'data Ward { number: Int }' 'type Ward { number: Int }' 'type Ward = urban | rural' \
  'type Ward = distinct Int' 'type Ward = Int where it > 0' 'type Ward = distinct F64'; do
  contest_with Ward "$ward
Ward is ballot.Canonical {
  spec fn form(self) -> [u8] { ['W'] }
  fn to_form(self) -> List<u8> { ['W'] }
  fn from_form(bytes: [u8]) -> Ward? { none }
}"
  is_refused build "This member is \`internal\`"
done

# Writes a program that passes ballot.$1 a Contest whose wards have to be listed from lowest to
# highest, and are $2. Sets are encoded in the order of their bytes, which has 10 before 2.
contest_in_wards() {
  cat > "$folder/main.stet" <<END
import ballot { Configuration }

data Contest { names: List<Text>, wards: Set<Int> } where wards.keys().is_sorted()

Contest is Configuration {
  fn candidates(self) -> [Text] { @names }
}

fn main() { _ = ballot.$1(Contest { names: ["A"], wards: Set.of([$2]) }) }
END
}

for call in encode draw; do
  contest_in_wards $call '2, 3'
  passes run

  contest_in_wards $call '2, 10'
  is_refused run "a type's rule can't depend on a map's or a set's order"
done
