# Reviews

## 2027-01-07, at 913913e
One small bug, in how a finding prints. I found no wrong bytes, seed, order, ballot or tally, and no
wrong ballot that passed the check.

### Bug: a finding hides a space at the end of a name, unless it's an ASCII one
- **Input:** the record of TICKET.md's cases 1 to 5, with its right seed, order and ballots. But
  North's ballot is headed `"North\u{a0}"`. That ends in a no-break space, as a name copied from a
  PDF or a web page can.
- **Right answer:** the name doesn't match, and its finding quotes it as `describe` would, with
  `\u{a0}` spelled out. NOTES.md says that a name with "a space at either end" is quoted, and the
  tests have "a name can't hide a space". A U+0020 or a tab there is quoted.
- **What it did:** it printed `North is missing` and `the plan has no North`, and then the bare
  no-break space. The two lines seem to contradict each other, and nothing shows what to mend.
- It's the same with the space in front, and with U+202F or U+3000. A candidate `"Ben\u{a0}"` gives
  what reads as `North has Ben  in place 1, where Ben belongs`. The findings' values are right.

### For the owner to decide
Each of these is as README.md or NOTES.md says, and I saw each one.
1. **Where a plan's names are alike, names copied as printed still hide a swap.** With "North" and
   "North " under `by_precinct`, two ballots headed NORTH, one of them wrong, give two missing
   precincts and `the plan has no NORTH`. With North and NORTH, North's right ballot headed NORTH
   gives `NORTH has Ben in place 1, where Ada belongs`. Nothing says that the names are ambiguous.
   This is NOTES.md's open question.
2. **Names that look the same print the same.** With an accent as a separate character, I got
   `N has José in place 2, where José belongs`, and `Peña is missing` beside
   `the plan has no Peña`. A zero-width space or a byte order mark hides too. Should findings spell
   these as `describe` does?
3. **A mistyped key can draw an empty ballot that passes the check,** if `candidates` has `else []`
   and the record holds any empty list, such as `withdrawn`.
4. **An observer who leaves out the line for `Rotated`,** and gives no ballots, gets no findings for
   a record that has a plan. No ballot was checked.
5. **A precinct that's given twice isn't compared.** West's right ballot and a wrong one headed WEST
   give only `West is given more than once`.
6. **A Decimal's places aren't in the bytes.** 12.50 is described as 1250, and decodes as 1.250 in a
   type with three places.
7. **Nothing limits `describe`.** 160 KB with one long map key gave 640 MB of lines.
8. **Moving a case's named value past an unnamed one changes the bytes,** as from
   `rot(Int, size: Int)` to `rot(size: Int, Int)`, since the unnamed one goes by its position.

### What I tried
All of it was from separate programs that add the package.
- 20,000 random plans against a model in Python, with ties, precincts of no voters, names that are
  alike, and ballots that were respelled, missing, repeated, short or long. Every finding agreed.
- Case folding for every code point, against JavaScript's for Unicode 17. They agree.
- 100,000 damaged encodings, and dates, times and numbers at their limits. None caused a panic.
- Over 40 shapes of record, with wrappers, generics, private fields, their own `equals`, and maps
  deep in types that contain each other. Each read back, or was refused.
- About 35 releases of offices' programs with unrelated claims, some on the very function that draws
  or checks a type that the prover can't follow. All were released.
- Up to 500,000 precincts, or 3,000 with 3,000 candidates. No call took over 1.2 s.
