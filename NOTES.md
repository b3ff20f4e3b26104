# Notes

## Rules that must always hold
1. Anyone who holds an equal record gets the same bytes, the same seed and the same order.
2. Two records that differ never have the same bytes. Decoding a record's bytes gives that record
   back, and no other bytes decode to it.
3. Reordering named fields in the office's source changes nothing. A value that has no name goes by
   its position among all the values, so `rot(Int, size: Int)` and `rot(size: Int, Int)` differ.
4. A drawn order has exactly the entries of one whole list in the published record, so no candidate
   is lost, repeated or added.
5. No place on the ballot favors any candidate.
6. A published draw can always be checked again: the encoding, the seed, the generator and the
   rotation rules are the ones that README.md describes, and never change.
7. Two different encodings never have the same readable lines, so a dispute can always be traced.
8. Every precinct in the published plan gets one ballot, with every candidate once.
9. The turns are even. For any place and any two candidates, `by_precinct` keeps their counts of
   precincts within one, and `by_voters` keeps their counts of voters within the largest precinct's.
10. The check covers the seed, the order and the ballots, and no more. It finds nothing exactly when
    those are what the bytes give. It overlooks a precinct's name's case and the spaces at its ends,
    where the name still tells which precinct is meant, but a finding about one of the plan's
    precincts spells its name just as the plan does.
11. The package's own refusals never stop a program that checks what was published.
12. README.md's steps for an observer say that all is well only if the bytes are the announced
    record's, and the seed, the order, the ballots and the tally are what those bytes give.
13. Two names that both print bare in a finding or a refusal never differ only by an invisible
    (default ignorable) character, by the kind of a space, or by how an accent is composed.
14. Calling the package never stops the release of a program whose claims are about something else.

## Other rules
- The package applies only its own kind of rotation plan. Rules of an office's own design are
  encoded like any other field, so they change the seed, but applying them is left to the office.
- A precinct's name may be empty, and to the check, a name of nothing but spaces matches that one.
- If a plan repeats several names, the refusal gives the one whose repeat comes first.
- In the check of a record that has no plan, any ballot is for a name that the plan lacks.
- A published ballot is compared with the order that the bytes give, even if another was published.
- A field that has its default value is encoded like any other, and `decode` doesn't fill one in.
- Text is encoded with no trimming or Unicode normalization. `describe` follows text that isn't
  ASCII with its exact spelling, so that look-alikes can be told apart.
- `draw` compares lists by their bytes, so a list of Chars matches the same list of Texts. A list
  that's a map's key or a set's item counts as one that the record holds. A plan is found in the
  same way, so an office's own record counts if it has just a plan's fields and values.
- `describe` lists a record's fields alphabetically, and a set or a map in its encoded order. It and
  `differences` refuse bytes that aren't canonical, and say where.
