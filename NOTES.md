# Notes

## Open questions
None.

## Rules that must always hold
1. Anyone who holds an equal record gets the same bytes, the same seed and the same order.
2. Two records that differ never have the same bytes.
3. Decoding a record's bytes gives that record back, and no other bytes decode to it.
4. No candidate is lost, repeated or added by a draw.
5. Reordering the fields in the office's source changes nothing.
6. No place on the ballot favors any candidate.
7. A published draw can always be checked again: the encoding, the seed, the generator and the
   rotation rules are the ones that README.md describes, and never change.
8. Every drawn order has exactly the entries of one whole list in the published record.
9. Two different encodings never have the same readable lines, so a dispute can always be traced.
10. Calling the package never stops the release of a program whose claims are about something else.
11. Every precinct in the published plan gets one ballot, with every candidate once.
12. The turns are even. For any place and any two candidates, `by_precinct` keeps their counts of
    precincts within one, and `by_voters` keeps their counts of voters within the largest
    precinct's.
13. The check covers the seed, the order and the ballots, and no more. It finds nothing exactly when
    those are what the bytes give. It overlooks a precinct's name's case and the spaces at its ends,
    where the name still tells which precinct is meant.
14. The package's own refusals never stop a program that checks what was published.
15. A finding about one of the plan's precincts spells its name just as the plan does.
16. README.md's steps for an observer say that all is well only if the bytes are the announced
    record's, and the seed, the order, the ballots and the tally are what those bytes give.
17. Two names that both print bare in a finding or a refusal never differ only by an invisible
    (default ignorable) character, by the kind of a space, or by how an accent is composed.

## Other rules
- The package applies only its own kind of rotation plan. Rules of an office's own design are
  encoded like any other field, so they change the seed, but applying them is left to the office.
- A plain draw never looks at the plan, and may draw an empty list.
- Within a plan, names are compared byte for byte, so "North" and "north" are two precincts, and a
  name may be empty. If several names are repeated, the refusal gives the one whose repeat comes
  first.
- Where a plan's names are alike, such as North and NORTH, a third spelling, such as "north", gets
  no finding of its own. It's a name that the plan lacks.
- To the check, a name of nothing but spaces matches the empty name.
- A record with no plan gets no ballots. In its check, any ballot is for a name that the plan lacks.
- A published ballot is compared with the order that the bytes give, even if another was published.
- A name that's listed twice is drawn twice. A list in another order gives another seed.
- A type's name isn't encoded, nor an integer's width, a Decimal's number of places or a time's
  unit. Renaming a field or a case does change the draw.
- A field that has its default value is encoded like any other, and `decode` doesn't fill one in.
- Text is encoded byte for byte, with no trimming or Unicode normalization. `describe` follows text
  that isn't ASCII with its exact spelling, so that look-alikes can be told apart.
- `draw` compares lists by their bytes, so a list of Chars matches the same list of Texts. A list
  that's a map's key or a set's item counts as one that the record holds. A plan is found in the
  same way, so an office's own record counts if it has just a plan's fields and values.
- `describe` lists a record's fields alphabetically, and a set or a map in its encoded order. It and
  `differences` refuse bytes that aren't canonical, and say where.
