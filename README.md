# ballot

This Stet package draws the order of the candidates on a ballot, so that any observer can repeat the
draw at home. An election office describes its contest in a record of its own design. The package
encodes that record field by field, hashes the bytes into a seed, and shuffles the candidates with a
published generator. It can also rotate the order among precincts, and check what was published.

The last section says [what's proved and what's only tested](#whats-proved-and-whats-only-tested).

## Running a draw
With this package in a folder named ballot, make a program beside it:

```sh
stet new office tool empty
cd office
stet add ../ballot elections/ballot
```

Put this in src/main.stet. The line for `Configuration` says which list has the candidates. A name
that's listed twice counts as two candidates.

```stet
import elections/ballot { Configuration }

data Contest { title: Text, district: Text, candidates: List<Text>, lottery: List<Int> }

Contest is Configuration {
  fn candidates(self) -> [Text] { @candidates }
}

fn main() {
  contest = Contest {
    title: "Mayor",
    district: "Riverside",
    candidates: ["Ada", "Ben", "Cleo"],
    lottery: [4, 17, 31],
  }

  drawn = ballot.draw(contest)
  Console.print(ballot.describe(drawn.encoding))
  Console.print("{drawn.seed.hex(32)}: {drawn.order.join(", ")}")
}
```

Then `stet run` prints the record's values, its seed and the order that was drawn:

```text
candidates = list of 3
candidates[0] = "Ada"
candidates[1] = "Ben"
candidates[2] = "Cleo"
district = "Riverside"
lottery = list of 3
lottery[0] = 4
lottery[1] = 17
lottery[2] = 31
title = "Mayor"
499cbd7e4fd037c2ba36f0b7057d4c6a: Ben, Ada, Cleo
```

The office publishes the encoding, the seed and the order. To see a dispute traced to a mistyped
name, run `stet run demo/main.stet` in this package's folder.

**Whoever writes the record can try variations until they like the order.** So publish the record
first, and leave one field, such as `lottery` above, for a public random number that comes later.
Publish its type and its `candidates` function too, since the bytes don't say which list is drawn.

## The calls
| Call | What it returns |
|-|-|
| `draw(configuration)` | The `encoding`, the `seed` and the `order` |
| `draw_ballots(configuration)` | That `draw`, each precinct's ballot, and a tally of first places |
| `check<T>(encoding, seed, order, ballots)` | Findings about the seed, the order and the ballots |
| `encode(configuration)` | The canonical bytes |
| `decode<T>(encoding)` | The configuration. It fails unless these are exactly its canonical bytes |
| `seed_of(encoding)` | The 128-bit seed |
| `describe(encoding)` | A line for each value, such as `candidates[0] = "Ada"` |
| `differences(ours, theirs)` | The lines on which two encodings disagree |

**Bytes from a stranger can be made costly to read.** A megabyte can have gigabytes of readable
lines, or stand for gigabytes of ballots, and deep nesting can make `decode` slow, or panic, for a
type that contains itself. The package sets no limits, so put your own around `decode`, `describe`,
`differences` and `check`, and around `draw_ballots` for a record that you've decoded:

```stet
limits = tasks.Limits { cpu: :total(2s), memory: 256 << 20 }
lines = tasks.isolated(limits: limits, () => ballot.describe(bytes))
```

## Giving each precinct its ballot
First place wins votes, so a record may hold a `RotationPlan`. It's encoded like any other field, so
the seed covers it. A line for `Rotated` says which plan in the record applies, or none.

```stet
import elections/ballot { Configuration, Precinct, Rotated, RotationPlan }

data Contest { title: Text, candidates: List<Text>, rotation: RotationPlan }

Contest is Configuration {
  fn candidates(self) -> [Text] { @candidates }
}

Contest is Rotated {
  fn plan(self) -> RotationPlan? { @rotation }
}

fn publish() -> ballot.RotatedDraw<Text> {
  precincts: List<Precinct> = [
    Precinct { name: "North", voters: 900 },
    Precinct { name: "East", voters: 200 },
  ]

  rotation = RotationPlan { rule: :by_voters, precincts }
  contest = Contest { title: "Mayor", candidates: ["Ada", "Ben", "Cleo"], rotation }
  rotated = ballot.draw_ballots(contest)
  Console.print("{rotated.draw.seed.hex(32)}: {rotated.draw.order.join(", ")}")
  for one in rotated.ballots { Console.print("{one.precinct}: {one.order.join(", ")}") }
  for row in rotated.tally {
    Console.print("{row.candidate} is first: precincts {row.precincts}, voters {row.voters}")
  }

  rotated
}
```

A precinct has from 0 to 1,000,000,000 voters, and `ballot.Voters.of(n)` tests a number that you've
read. A ballot with *shift* k is the drawn order with its first k names moved to the end. With n
candidates, shifts run from 0 to n − 1.

| Rule | Shifts |
|-|-|
| `:fixed` | Every precinct has shift 0 |
| `:by_precinct` | The precincts, as listed, have 0, 1, 2 and so on, starting again after n − 1 |
| `:by_voters` | Take the precincts from most voters to fewest, ties as listed. Each gets the shift that has the fewest voters so far, ties to the lowest shift |

The ballots follow the plan's list, and the tally follows the drawn order. Where `draw` would panic,
`draw_ballots` fails with a `DrawRefusal`. It fails with a `PlanRefusal` in these cases, though a
plain `draw` still works. Both print as a reason.
- The record has no plan, or no candidates.
- The plan isn't one whole plan that the record holds, at any depth.
- An observer who decodes the bytes wouldn't get that plan, as when `plan` takes a map's first.
- The plan has no precincts, or two of exactly the same name.

## Checking what was published
An observer needs the record's type, with its lines for `Configuration` and `Rotated`.

`announced` is the record that the office announced before the draw, with any lottery numbers filled
in from the lottery itself. **Don't decode it from the published bytes,** since it's what shows that
the office didn't change them to get an order that it likes.

The ballots can be in any sequence, each as `Ballot { precinct, order }`. The tally's rows follow
the drawn order, each as `Tally { candidate, precincts, voters }`. For a record with no plan, pass
`[]` for both. If the bytes come from a stranger, call `observe` under the limits above.

```stet
import codec
import u128 { U128 }

fn observe(
  announced: Contest,
  bytes: [u8],
  seed: Str,
  order: [Text],
  ballots: [ballot.Ballot<Text>],
  tally: List<ballot.Tally<Text>>,
) {
  digits = codec.from_hex(seed) else []
  if digits.size != 16 { return Console.print("A seed has 32 hex digits.") }
  number = U128 { high: digits.load_be64(0), low: digits.load_be64(8) }

  announced_bytes = ballot.encode(announced)
  if bytes != announced_bytes {
    Console.print("The bytes aren't those of the announced record.")
    show_differences(announced_bytes, bytes)
  }

  findings = ballot.check<Contest>(bytes, number, order, ballots) catch reason {
    return Console.print("This can't be checked: {reason}.")
  }

  for finding in findings { Console.print("{finding}") }

  record = ballot.decode<Contest>(bytes)
  right_tally = ballot.draw_ballots(record).tally catch ballot.PlanRefusal.no_plan { [] }
  if tally != right_tally {
    Console.print("The tally is wrong.")
    show_differences(ballot.encode(right_tally), ballot.encode(tally))
  }

  if bytes == announced_bytes and findings.is_empty() and tally == right_tally {
    Console.print("All is well.")
  }
}

fn show_differences(ours: [u8], theirs: [u8]) {
  differences = ballot.differences(ours, theirs) catch reason { return Console.print("{reason}") }
  for difference in differences { Console.print("{difference}") }
}
```

**`check` covers the seed, the order and the ballots, and no more.** It compares them with what the
bytes alone give, so it takes the other steps to catch a changed record or a wrong tally. Its
findings come in this order, except that those of the plan's precincts go by its list:

| Finding | How it prints, if the candidates can be printed |
|-|-|
| `:wrong_seed(expected)` | the seed is wrong, since the bytes give c22e30d7… |
| `:wrong_order(mismatch)` | the drawn order has Cleo in place 2, where Ada belongs |
| `:missing(precinct)` | East is missing |
| `:repeated(precinct)`, whose ballots aren't compared | West is given more than once |
| `:wrong_ballot(precinct, mismatch)` | Harbor has nobody in place 3, where Ben belongs |
| `:not_in_plan(precinct)`, once for names that are alike, as first given | the plan has no Docks |

A `Mismatch` has the first `place` that differs, counting from 1, who is `expected` there and who is
`found`. Either may be none, for nobody.

**A precinct's name can be given as it's printed.** A ballot matches the precinct whose name is
*alike*, which overlooks two things in either name:
- Case, in any alphabet, letter for letter, by Unicode's simple case folding. So PEÑA matches Peña,
  but STRASSE doesn't match Straße.
- Spaces (U+0020) at the start or the end.

Everything else counts, such as an accent, a tab or the spaces inside a name, and candidates are
compared exactly. Two ballots that match a precinct are a repeat, however each is spelled. A finding
about one of the plan's precincts spells its name as the plan does.

If the plan itself has names that are alike, such as North and NORTH, give those just as it spells
them, since nothing else tells them apart. Any other spelling of them is a name that the plan lacks.

**A name is quoted if it could hide something.** A finding or a refusal then shows it as `describe`
would, as in `the plan has no "Peña" ("Pen\u{303}a")`. That's a name that:
- is empty, or has a space at either end,
- holds any white space other than U+0020, a character that Unicode calls default ignorable, such as
  a zero-width space, or one that's unsafe to print, such as a control character, or
- isn't in Unicode's composed form, NFC.

Any other name prints bare, in any alphabet. So a Cyrillic о can still pass for a Latin o, and a
symbol that's drawn blank, such as U+2800, for a space. To see a name's exact spelling, print
`ballot.describe(ballot.encode(name))`, which gives `"Nоrth" ("N\u{43e}rth")`.

`check` fails with `Undecodable` if the bytes don't decode, and with a `DrawRefusal` or a
`PlanRefusal` if their record would be refused. None of the package's refusals panics there. But the
type's own code still can, as with `else panic("…")` in `candidates`, and `tasks.isolated` catches
that too.

## What a record can hold
A record can hold Text, Char, Bool, integers of up to 64 bits, Decimals, Moments, Durations, lists,
sets, maps, optionals, tuples, variants, refined and distinct types, and other records, such as
`time.Date`. If it has private fields, it needs the line
`Contest is ballot.Canonical { may read, build }`.

A float, an i128, an array, a borrow or a skipped field stops the build. So does a record that has
its own `equals`, such as a title that ignores case: store one spelling of it instead.
No type can choose its own bytes, so a line for `Canonical` that has functions stops the build too.

Renaming a field or a case changes the draw, and so does putting a list in another order. A type's
name isn't in the bytes, and nor is an integer's width, a Decimal's number of places or a time's
unit.

**A table's columns aren't in the bytes,** only its cases' names. So if the candidates are a table's
cases, the names that a column prints can be traded after the draw without changing the seed. Keep
those names in the record itself.

A map or a set is decoded in its encoded order, so a `where` can't ask for another, as
`where wards.keys().is_sorted()` does. `encode` and `draw` panic if the bytes wouldn't decode. Use a
list where the order matters.

`candidates` has two rules, and `draw` panics if it finds one broken:
- It returns, item for item, one whole list that the record holds. That list can have any name and
  lie at any depth, in a map or a case too. Part of a list doesn't count, and nor does a set or a
  single field. So keep those who withdrew in a list of their own.
- It gives equal records equal lists. So it may look a list up in a map by its key, but can't take a
  map's first.

**Where a record holds several lists, your function still chooses among them,** and `draw` can't
tell whether it chose the right one. An empty order is drawn only if the record holds an empty list,
but any will do. So if nobody has withdrawn, a mistyped key with `else []` draws an empty ballot.
Write `else panic("…")` there instead.

A record that breaks the second rule still draws if its maps and sets were filled in their encoded
order. [A claim in your program](#proving-the-rules-for-your-own-record) catches that beforehand.

## Checking a draw without this package
**The encoding.** A value is one ASCII letter and then a body. A *frame* is a count of bytes, as a
big-endian 64-bit number, and then those bytes. *Sorted* means in ascending order of the items'
bytes, before they're framed.

| Value | Letter | Body |
|-|-|-|
| Bool | `b` | The digit `0` or `1` |
| Integer | `i` | Its decimal digits with no leading zeros, after `-` if it's negative |
| Text, Char | `t` | Its UTF-8 |
| List | `l` | A frame for each item, in order |
| Set | `s` | A frame for each item, sorted |
| Record, tuple | `r` | A frame for each field's entry, sorted |
| Map | `m` | A frame for each entry, sorted |
| Entry | `e` | A frame for the field's name or the encoded key, and a frame for the value |
| Case, optional | `c` | A frame for the case's name, and a frame for a record of its values |

A name is plain UTF-8, with no letter before it. A value that has no name goes by its position
among all the values, named or not: `0`, `1` and so on. An optional's cases are `none` and `some`. A
refined or distinct type, a Box or a Frozen is the value in it. A Decimal is the integer that counts
its last place, a Duration its microseconds, and a Moment the microseconds since 1970 in UTC.

**The seed and the order.** The seed is the first 16 bytes of the encoding's SHA-256 digest. It's
the starting state of PCG-DXSM, the generator that Go's `math/rand/v2` calls `NewPCG`, which drives
a Fisher-Yates shuffle of the candidates as they're listed. In Python:

```python
import hashlib

def draw(encoding, candidates):
    state = int.from_bytes(hashlib.sha256(encoding).digest()[:16], "big")

    def word():
        nonlocal state
        state = (state * 0x2360ED051FC65DA44385DF649FCCF645
                 + 0x5851F42D4C957F2D14057B7EF767814F) % 2**128
        high, low = divmod(state, 2**64)
        mixed = (high ^ high >> 32) * 0xDA942042E4DD58B5 % 2**64
        return (mixed ^ mixed >> 48) * (low | 1) % 2**64

    order = list(candidates)
    for last in range(len(order) - 1, 0, -1):
        while (number := word()) < 2**64 % (last + 1):
            pass  # These few words would favor some choices.
        other = number % (last + 1)
        order[last], order[other] = order[other], order[last]
    return order
```

With 35 candidates or more there are more orders than seeds, so not every order can come up.

**The ballots.** A plan is a record of `rule` and `precincts`. Its rule is a case that has no
values, and each precinct is a record of `name` and `voters`. This takes the precincts as pairs of
those:

```python
def ballots(order, rule, precincts):
    shifts = [0] * len(precincts)
    if rule == "by_precinct":
        shifts = [at % len(order) for at in range(len(precincts))]
    elif rule == "by_voters":
        totals = [0] * len(order)
        for at in sorted(range(len(precincts)), key=lambda at: (-precincts[at][1], at)):
            shifts[at] = totals.index(min(totals))
            totals[shifts[at]] += precincts[at][1]
    return [(name, order[k:] + order[:k]) for (name, _), k in zip(precincts, shifts)]
```

## What's proved, and what's only tested
*Proved* means for any input. The prover works on one type of record at a time, so *proved for
samples* means for every value of some of the types in laws/samples.stet. The proofs are about calls
that return. That each call ends, and has enough stack, isn't proved.

| The encoding | How it's known |
|-|-|
| Two records of one type have the same bytes exactly when they're equal, and decoding gives the record back. | Proved for samples |
| Reordering named fields doesn't change the bytes. | Proved for one sample |
| Only canonical bytes decode, and a record with a map or a set can be read back. | Checked on every call |
| A record holds only the kinds of value that are allowed above. | Checked in your build |
| The bytes are the ones on this page. | Only tested |

| The draw | How it's known |
|-|-|
| No candidate is lost or repeated, and equal records get the same seed and order. | Proved for samples |
| The candidates and the plan are whole in the bytes, and an observer would get the same ones. So of two equal records, one may be refused, but they can't draw differently. | Checked on every call that uses them |
| The search for a list or a plan finds it exactly when it's one whole value in the bytes. | Proved |
| The lists in the bytes are just those in the record. | Only tested |
| The seed and the generator are the ones on this page, and no place favors a candidate. | Only tested |

| The ballots | How it's known |
|-|-|
| Each precinct has one shift, which is 0 under `fixed`. For any two shifts, `by_precinct` keeps their counts of precincts within one, and `by_voters` keeps their counts of voters within the largest precinct's. | Proved |
| Those two bounds also hold for any two candidates in any place, if no name is listed twice. | Proved for one sample |
| Each precinct in the published plan gets one ballot, which is the drawn order with its shift. The tally counts just those. | Proved for one sample |
| Each shift is the one that its rule gives, ties included. | Only tested |

| The check | How it's known |
|-|-|
| For any bytes, `check` finds nothing exactly when it's given the seed, the order and the ballots that `draw_ballots` gives, with the ballots in any sequence and under any names that match. It fails exactly when the bytes don't decode, or their record would be refused. | Proved for one sample |
| The office's own ballots pass, even if the plan has names that are alike. To pass, there have to be as many ballots as precincts, and one that has a precinct's exact name needs that precinct's order. | Proved for one sample |
| A finding that a precinct is missing, repeated or wrong uses one of the plan's own spellings. | Proved for one sample |
| For a record with no plan, `check` finds nothing exactly when it has `draw`'s seed and order, and no ballots. That it doesn't fail instead is only tested. | Proved for one sample |
| The findings are the right ones, about the right precincts, in the order and the words above. | Only tested |
| Matching overlooks just case and the spaces at the ends. | Only tested |
| The observer's steps say that all is well only when it is. | Only tested |

| What's printed | How it's known |
|-|-|
| `describe` never gives two encodings the same lines. `differences` lists just the paths that disagree, with what each side has, and finds none exactly when the bytes are the same. | Proved |
| Both refuse just the bytes that aren't canonical, as reading/outline.stet defines that. | Proved |
| They accept all that `encode` writes, and their order, their wording and a refusal's path are right. | Only tested |
| Of two names that differ only by default ignorable characters, the kind of a space or how an accent is composed, the "is missing" finding quotes at least one. | Proved, given Stet's Unicode tables |
| Every finding and refusal quotes just the names described above. | Only tested |

| Refusals and cost | How it's known |
|-|-|
| A record that keeps the rules is accepted, and any other gets the right reason, with no panic from `draw_ballots` or `check`. | Only tested |
| The limits above stop costly bytes, and 25,000 precincts with 135 candidates take a few seconds at most. | Only tested |

### Proving the rules for your own record
To have the rules of the encoding and the draw proved for your own record, claim them in your
program. `stet prove` and each release then refuse a `candidates` that treats equal records
differently, before any draw:

```stet
pub fn equal_contests_draw_alike(a: Contest, b: Contest) -> Bool {
  claim result

  a != b or ballot.draw(a) == ballot.draw(b)
}

pub proof fn contest_reads_back(contest: Contest) {
  claim ballot.decode<Contest>(ballot.encode(contest)) == contest
}
```

The prover can't always follow those for a type that contains both itself and a map or a set, or for
a `where` about a map's or a set's items. That only stops a release whose own claims rely on this
package's. Any other program can draw, encode and decode such a type.

**Size is a limit too,** for the second claim. It has been proved for a variant of 200 cases, a
record of 80 fields and a case of 8 values, and has failed for 254 cases, 100 fields and 10 values.
These are rough, and a release that's near one takes minutes.
