# Reviews

## 2027-01-07, second review, at a05ae74
One small bug, in having the laws proved for an office's own record. I found no wrong bytes, seed,
order, ballot or finding. The code hasn't changed since the first review, so its bug is still open.

### Bug: README.md's own claim stops the release of an office whose record has a set of dates
- **Input:** a program that adds the package, and has README.md's `equal_contests_draw_alike` word
  for word. Its record is `pub data Contest { candidates: List<Text>, extra: Set<time.Date> }`, and
  `candidates` returns `@candidates`. Run `stet release`.
- **Right answer:** the claim is proved, and the program is released. The claim is true, and
  README.md says to add it "to have the laws of the encoding and the draw proved for your own
  record". It names three kinds of type that the prover may not follow, and this is none of them.
- **What it did:** after 34 s, `release: FAILED: the claim at src/main.stet:12 isn't proved`, about
  a step at the package's sets.stet:12. `stet prove --thorough --fresh` fails too. README.md offers
  this claim to catch a faulty `candidates`, so the office may take its sound record for a bad one.
- It's the same for a set of the office's own records, or of a `distinct Text`. It's released with
  `List<time.Date>`, `Set<Text>` or `Set<Moment>`, or with a map whose keys are records.
- README.md's other claim, that decoding gives the record back, fails for the set of dates as well.
  It also fails for a case with 12 named values, a variant of 254 cases (Texas's counties) and a
  record with 100 more fields. The last two took two and three minutes to fail. With 8 values, 100
  cases or 60 fields, it's proved. README.md doesn't mention size.
- A record with such a set, variant or number of fields is released if the claims are left out.

### For the owner to decide
None of these breaks a rule in README.md or NOTES.md. I saw each one.
1. **An office can choose who's first, and still pass the check.** In TICKET.md's record, the title
   "Mayor" draws Ben first. With one space after it, Cleo is first, and with three, Ada. Each gives
   no findings. README.md warns the office, but its steps for an observer never compare the bytes
   with the record that was published beforehand, or with the lottery's numbers. Should they?
2. **A table's columns aren't in the bytes.** With `table Runner | label: Str`, rows of
   `a | "Ada"; b | "Ben"` and of `a | "Ben"; b | "Ada"` give the same bytes. So where the candidates
   are a table's cases, their printed names can be traded after the draw without changing the seed.
3. **`check` takes no tally,** though `draw_ballots` gives one to publish, and README.md says that
   the package can "check everything that an office has published".
4. **`by_voters` doesn't rotate precincts that have no voters.** If the counts were all left at 0,
   every precinct gets the same ballot, with no refusal and no finding.
5. **`differences` goes by position in a set, or in a map whose keys are cases.** Leaving one ward
   out of a set of 500 gave 501 differences. Leaving one party out of a map of three gave
   `seats[#1].value: we have 1, and they have 2`, which compares two different parties' seats.
6. **`differences` doesn't say whose bytes are bad.** With either side cut short, it fails with just
   `this isn't a canonical encoding`.
7. **Turkish and Greek names, as they're set in capitals, don't match.** KADIKÖY, İZMİR and ΑΘΗΝΑ
   each give a missing precinct and an unknown name, for Kadıköy, İzmir and Αθήνα. That's the
   folding that TICKET.md asks for, but those ballots aren't compared.

### What I tried
All of it was from separate programs that add the package.
- README.md's claims on about 35 kinds of record, and `stet prove deps`. Also releases under
  `must be proved` and `must only panic explicitly`, which passed even with a set of records.
- 119 draws with their tallies and findings, natively and as JavaScript and Wasm. They all agree.
  A call from Python works, and Go's `NewPCG` with README.md's shuffle gives TICKET.md's order.
- A `Rotated` line that's private, or reached through a generic, a refined type or a Frozen. None
  lost the plan, unless the type had its own line for `Configuration` (the first review's item 4).
- Out-of-range bytes for 15 kinds of number, text and time, most of them refined or distinct, and
  bytes that break a type's claim. Each was refused, with no panic.
- Sets and maps of 200,000 tuples, records, lists or dates, and records nested 2,000 deep. No call
  took over 0.9 s. Under README.md's limits, TICKET.md's case 7 plan is checked in 0.1 s, and a
  hostile `by_voters` plan is stopped.

## 2027-01-07, at 913913e
One small bug, in how a finding prints. I found no wrong bytes, seed, order, ballot or tally, and no
wrong ballot that passed the check.

### Bug: a finding hides a space at the end of a name, unless it's an ASCII one
- **Input:** the record of TICKET.md's cases 1 to 5, with its right seed, order and ballots. But
  North's ballot is headed `"North\u{a0}"`. That ends in a no-break space, as a name copied from a
  PDF or a web page can.
- **Right answer:** the name doesn't match, and its finding quotes it as `describe` would, with
  `\u{a0}` spelled out. NOTES.md says that a name with "a space at either end" is quoted, and the
  tests have "a name can't hide a space". A U+0020 or a tab there is quoted.
- **What it did:** it printed `North is missing` and `the plan has no North`, and then the bare
  no-break space. The two lines seem to contradict each other, and nothing shows what to mend.
- It's the same with the space in front, and with U+202F or U+3000. A candidate `"Ben\u{a0}"` gives
  what reads as `North has Ben  in place 1, where Ben belongs`. The findings' values are right.

### For the owner to decide
Each of these is as README.md or NOTES.md says, and I saw each one.
1. **Where a plan's names are alike, names copied as printed still hide a swap.** With "North" and
   "North " under `by_precinct`, two ballots headed NORTH, one of them wrong, give two missing
   precincts and `the plan has no NORTH`. With North and NORTH, North's right ballot headed NORTH
   gives `NORTH has Ben in place 1, where Ada belongs`. Nothing says that the names are ambiguous.
   This is NOTES.md's open question.
2. **Names that look the same print the same.** With an accent as a separate character, I got
   `N has José in place 2, where José belongs`, and `Peña is missing` beside
   `the plan has no Peña`. A zero-width space or a byte order mark hides too. Should findings spell
   these as `describe` does?
3. **A mistyped key can draw an empty ballot that passes the check,** if `candidates` has `else []`
   and the record holds any empty list, such as `withdrawn`.
4. **An observer who leaves out the line for `Rotated`,** and gives no ballots, gets no findings for
   a record that has a plan. No ballot was checked.
5. **A precinct that's given twice isn't compared.** West's right ballot and a wrong one headed WEST
   give only `West is given more than once`.
6. **A Decimal's places aren't in the bytes.** 12.50 is described as 1250, and decodes as 1.250 in a
   type with three places.
7. **Nothing limits `describe`.** 160 KB with one long map key gave 640 MB of lines.
8. **Moving a case's named value past an unnamed one changes the bytes,** as from
   `rot(Int, size: Int)` to `rot(size: Int, Int)`, since the unnamed one goes by its position.

### What I tried
All of it was from separate programs that add the package.
- 20,000 random plans against a model in Python, with ties, precincts of no voters, names that are
  alike, and ballots that were respelled, missing, repeated, short or long. Every finding agreed.
- Case folding for every code point, against JavaScript's for Unicode 17. They agree.
- 100,000 damaged encodings, and dates, times and numbers at their limits. None caused a panic.
- Over 40 shapes of record, with wrappers, generics, private fields, their own `equals`, and maps
  deep in types that contain each other. Each read back, or was refused.
- About 35 releases of offices' programs with unrelated claims, some on the very function that draws
  or checks a type that the prover can't follow. All were released.
- Up to 500,000 precincts, or 3,000 with 3,000 candidates. No call took over 1.2 s.
