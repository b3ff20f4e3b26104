# Notes

## Open questions
- **Should an empty list anywhere in the record allow an empty ballot?** It does, as any whole list
  may be drawn. But an office's list of those who withdrew is often empty, and then a mistyped key
  with `else []` still draws nobody. README.md warns of that. Refusing it would need the bytes, or
  the office, to say which list is drawn.

## Rules that must always hold
1. Anyone who holds an equal record gets the same bytes, the same seed and the same order.
2. Two records that differ never have the same bytes.
3. Decoding a record's bytes gives that record back, and no other bytes decode to it.
4. No candidate is lost, repeated or added by a draw.
5. Reordering the fields in the office's source changes nothing.
6. No place on the ballot favors any candidate.
7. A published draw can always be checked again: the encoding, the seed and the generator are the
   ones that README.md describes, and never change.
8. Every drawn order has exactly the entries of one whole list in the published record.
9. Two different encodings never have the same readable lines, so a dispute can always be traced.
10. Calling the package never stops the release of a program whose claims are about something else.

## Other rules
- Rotation rules are encoded like any other field, so they change the seed. Applying them is left to
  the office.
- A name that's listed twice is drawn twice. A list in another order gives another seed.
- A type's name isn't encoded, nor an integer's width, a Decimal's number of places or a time's
  unit. Renaming a field or a case does change the draw.
- A field that has its default value is encoded like any other, and `decode` doesn't fill one in.
- Text is taken byte for byte, with no trimming or Unicode normalization. `describe` follows text
  that isn't ASCII with its exact spelling, so that look-alikes can be told apart.
- `draw` compares lists by their bytes, so a list of Chars matches the same list of Texts. A list
  that's a map's key or a set's item counts as one that the record holds.
- `describe` lists a record's fields alphabetically, and a set or a map in its encoded order. It and
  `differences` refuse bytes that aren't canonical, and say where.
