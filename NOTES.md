# Notes

## Open questions
- **Should there be a limit on depth, or on the size of the readable form?** There's none, because
  SPEC.md says that any record decodes and prints, and a limit would refuse some. But each line
  repeats its whole path, so with one long map key, 160 KB of bytes print as 640 MB. For a type that
  contains itself, 3 MB of nesting take 25 s to decode, and 24 MB overflow the stack. README.md
  shows observers how to set limits of their own. Built-in ones would protect those who don't.
- **Should the package apply rotation rules?** SPEC.md lists them as a part of the record, and
  doesn't say what one means. They're encoded like any other field, so they change the seed. The
  package draws one order, and rotating it is left to the office.
- **Is a candidate who's listed twice a mistake?** Two people can share a name, so each entry is
  drawn, and the order has that name twice.
- **Should the order of the candidate list matter?** A list in another order makes an unequal
  record, so it gives another seed.
- **What stops an office from trying records until it likes the order?** Nothing in SPEC.md, and so
  nothing in the package. README.md tells offices to put a public random number in the record.
- **Should a Decimal's places, and the unit of a time, be in the bytes?** Each is a bare integer, so
  `describe` shows 12.50 as 1250, and a type with three places decodes that as 1.250. Adding them
  would change the seed of every record that has one, against rule 7.
- **Should every office's release have to prove that its `candidates` treats equal records alike?**
  That would catch the mistake before any draw. But it would also make each release prove this
  package's claims for its own types, which fails for some valid ones. So `draw` checks as it runs,
  and README.md gives the claim for an office to add.

## Rules that must always hold
1. Anyone who holds an equal record gets the same bytes, the same seed and the same order.
2. Two records that differ never have the same bytes.
3. Decoding a record's bytes gives that record back, and no other bytes decode to it.
4. No candidate is lost, repeated or added by a draw.
5. Reordering the fields in the office's source changes nothing.
6. No place on the ballot favors any candidate.
7. A published draw can always be checked again: the encoding, the seed and the generator are the
   ones that README.md describes, and never change.
8. Every drawn order has exactly the entries of one whole list in the published record.
9. Two different encodings never have the same readable lines, so a dispute can always be traced.

## Other rules
- A type's name isn't encoded, nor an integer's width or a Decimal's number of places. Renaming a
  field or a case does change the draw.
- A field that has its default value is encoded like any other, and `decode` doesn't fill one in.
- Text is taken byte for byte, with no trimming or Unicode normalization. `describe` follows text
  that isn't ASCII with its exact spelling, so that look-alikes can be told apart.
- `draw` compares lists by their bytes, so a list of Chars matches the same list of Texts. A list
  that's a map's key or a set's item counts as one that the record holds.
- `describe` lists a record's fields alphabetically, and a set or a map in its encoded order. It and
  `differences` refuse bytes that aren't canonical, and say where.
