// # The package's laws
// The prover works on one type at a time, so these are proved for sample configurations that have
// every kind of field between them.

import time
import u128 { U128 }
import unicode
import ./ballot {
  Ballot, Canonical, Configuration, Precinct, Rotated, RotationPlan, decode, draw, encode,
}
import ./matching
import ./reading/printed
import ./reading/spelling
import ./rotation

pub data Seats { open: Int, total: Int } where open <= total
pub data Candidate { name: Text, ward: Int }
pub data Contest { title: Text, is_runoff: Bool, seats: Seats }
pub data Slate { candidates: List<Candidate>, offsets: Map<Text, List<Set<Int>>> }

pub type Step = Int where 1 <= it <= 99
pub type District = distinct Text

pub type Rotation =
  | fixed
  | by_precinct(Step)
  | swap(Int, Int)
  | by_batch(size: Int, step: Step)
  | in_turn(List<Rotation>)

pub data Rules { district: District, rotation: Rotation, pinned: (Text, Int)?, note: Box<Text>? }

pub type Percent = Decimal(2)
pub data Schedule { date: time.Date, closes: Moment, lasts: Duration, share: Percent, letter: Char }
pub data Widths { signed: (i8, i16, i32), unsigned: (u8, u16, u32, u64) }

// A set's proofs are made again for each type of item, so this has one of each kind.
pub data Sets {
  records: Set<Candidate>,
  dates: Set<time.Date>,
  tuples: Set<(Text, Int)>,
  variants: Set<Text?>,
  lists: Set<List<Text>>,
  wrapped: (Set<District>, Set<Step>),
  scalars: (Set<Text>, Set<Percent>, Set<Moment>),
}

pub Slate is Configuration {
  fn candidates(self) -> [Candidate] { @candidates }
}

pub fn equal_slates_draw_alike(a: Slate, b: Slate) -> Bool {
  claim result

  a != b or draw(a) == draw(b)
}

// Equal entrants needn't be identical, since their sets may have been filled in different orders.
pub data Entrant { name: Text, parties: Set<Text> }
pub data Primary { office: Text, entrants: Map<Text, List<Entrant>> }

pub Primary is Configuration {
  fn candidates(self) -> [Entrant] {
    if @entrants.get(@office) is some(listed) { listed } else { [] }
  }
}

pub fn equal_primaries_draw_alike(a: Primary, b: Primary) -> Bool {
  claim result

  a != b or draw(a) == draw(b)
}

pub fn no_candidate_is_lost(slate: Slate) -> List<Candidate> {
  claim is_permutation(result, slate.candidates)

  draw(slate).order
}

pub fn contests_keep_the_laws(a: Contest, b: Contest) -> Bool {
  claim result

  keeps_the_laws(a, b)
}

pub fn slates_keep_the_laws(a: Slate, b: Slate) -> Bool {
  claim result

  keeps_the_laws(a, b)
}

pub fn rules_keep_the_laws(a: Rules, b: Rules) -> Bool {
  claim result

  keeps_the_laws(a, b)
}

pub fn schedules_keep_the_laws(a: Schedule, b: Schedule) -> Bool {
  claim result

  keeps_the_laws(a, b)
}

pub fn widths_keep_the_laws(a: Widths, b: Widths) -> Bool {
  claim result

  keeps_the_laws(a, b)
}

pub fn sets_keep_the_laws(a: Sets, b: Sets) -> Bool {
  claim result

  keeps_the_laws(a, b)
}

fn keeps_the_laws<T: Canonical>(a: T, b: T) -> Bool {
  claim result

  // Decoding gives back what was encoded.
  encoding = encode(a)
  decoded = decode<T>(encoding) catch _ { return false }
  if decoded != a { return false }

  // Two configurations have the same bytes if they're equal, and only then.
  proof equal_to_the_same(decoded, a, b)
  (encode(b) == encoding) == (a == b)
}

proof fn equal_to_the_same<T: Equal>(value: T, a: T, b: T) {
  claim if value == a and value == b { a == b }
}

// The same fields as Seats and Contest, in other orders.
pub data ReorderedSeats { total: Int, open: Int }
pub data ReorderedContest { seats: ReorderedSeats, title: Text, is_runoff: Bool }

pub fn reordered_contests_encode_alike(contest: Contest) -> Bool {
  claim result

  seats = ReorderedSeats { total: contest.seats.total, open: contest.seats.open }
  reordered = ReorderedContest { seats, title: contest.title, is_runoff: contest.is_runoff }
  proof ballot.field_order_is_ignored(seats, contest.seats)
  proof ballot.field_order_is_ignored(reordered, contest)
  encode(reordered) == encode(contest)
}

// This one is about any bytes at all, whatever type they came from.
pub fn only_equal_encodings_read_alike(a: [u8], b: [u8]) -> Bool {
  claim result

  ours = ballot.describe(a) catch _ { return true }
  theirs = ballot.describe(b) catch _ { return true }
  proof if ours == theirs { printed.determines_encoding(ours, a, b) }
  (ours == theirs) == (a == b)
}

pub data Election { title: Text, candidates: List<Text>, rotation: RotationPlan }

pub Election is Configuration {
  fn candidates(self) -> [Text] { @candidates }
}

pub Election is Rotated {
  fn plan(self) -> RotationPlan? { @rotation }
}

// This counts the names on the ballots themselves, so it needs the candidates' names to differ.
pub fn turns_are_even(election: Election, place: Size, a: Size, b: Size) -> ProofOnly<Bool> {
  require max(place, max(a, b)) < election.candidates.size

  claim if election.candidates.all_distinct(name => name) { result }

  rotated = ballot.draw_ballots(election) catch _ { return proof_only(true) }
  order = rotated.draw.order
  precincts = election.rotation.precincts
  spec shifts = election.rotation.shifts(order.size)
  proof if election.candidates.all_distinct(name => name) {
    counts_shift(rotated.ballots, precincts, shifts, order, place, a)
    counts_shift(rotated.ballots, precincts, shifts, order, place, b)
  }

  proof_only(
    match election.rotation.rule {
      :fixed => rotated.ballots.all(one => one.order == order)
      :by_precinct => precincts_seeing(rotated.ballots, place, order[a])
          - precincts_seeing(rotated.ballots, place, order[b])
        <= 1
      :by_voters => voters_seeing(rotated.ballots, precincts, place, order[a])
          - voters_seeing(rotated.ballots, precincts, place, order[b])
        <= rotation.most_voters(precincts)
    }
  )
}

spec fn precincts_seeing(ballots: [Ballot<Text>], place: Int, name: Text) -> Int {
  ballots.count(one => one.order.get(place) == name)
}

spec fn voters_seeing(
  ballots: [Ballot<Text>],
  precincts: [Precinct],
  place: Int,
  name: Text,
) -> Int {
  range_list(0, min(ballots.size, precincts.size))
    .sum(at => if ballots[at].order.get(place) == name { precincts[at].voters } else { 0 })
}

// Just one shift puts a candidate in a place.
proof fn counts_shift(
  ballots: [Ballot<Text>],
  precincts: [Precinct],
  shifts: [Int],
  order: [Text],
  place: Int,
  drawn: Int,
) {
  spec shift = if drawn >= place { drawn - place } else { drawn - place + order.size }

  require 0 <= place < order.size, 0 <= drawn < order.size, order.all_distinct(name => name)
  require ballots.size == shifts.size, precincts.size == shifts.size
  require every at, one in ballots { rotation.is_shifted(one.order, order, shifts[at]) }

  claim precincts_seeing(ballots, place, order[drawn]) == shifts.count_of(shift)
  claim voters_seeing(ballots, precincts, place, order[drawn])
    == rotation.voters_with(precincts, shifts, shift)

  prove every at, one in ballots {
    (one.order.get(place) == order[drawn]) == (shifts[at] == shift)
  }
}

// The check finds nothing exactly when it has the seed, the order and the ballots that the office's
// call gives for those bytes, with the ballots in any sequence, and under any names that stand for
// their precincts. It fails exactly when that call gives nothing.
pub fn only_the_right_ballots_pass(
  encoding: [u8],
  seed: U128,
  order: [Text],
  ballots: [Ballot<Text>],
) -> ProofOnly<Bool> {
  claim result

  checked = some(ballot.check<Election>(encoding, seed, order, ballots)) catch _ { none }
  election = decode<Election>(encoding) catch _ { return proof_only(checked is none) }
  right = ballot.draw_ballots(election) catch _ { return proof_only(checked is none) }
  findings = checked else return proof_only(false)

  spec shifts = election.rotation.shifts(right.draw.order.size)
  proof matches_office(
    ballots, right.ballots, right.draw.order, election.rotation.precincts, shifts,
  )
  proof_only(
    findings.is_empty()
      == (seed == right.draw.seed
        and order == right.draw.order
        and has_each_once(ballots, right.ballots, election.rotation.precincts))
  )
}

// The next two say nothing of how names are matched, and hold even if a plan's names are alike.
pub fn the_offices_own_ballots_pass(
  election: Election,
  ballots: [Ballot<Text>],
) -> ProofOnly<Bool> {
  claim result

  right = ballot.draw_ballots(election) catch _ { return proof_only(true) }
  drawn = right.draw
  findings = ballot.check<Election>(drawn.encoding, drawn.seed, drawn.order, ballots) catch _ {
    return proof_only(false)
  }

  spec shifts = election.rotation.shifts(drawn.order.size)
  proof if is_permutation(ballots, right.ballots) {
    own_are_right(ballots, right.ballots, drawn.order, election.rotation.precincts, shifts)
  }

  proof_only(findings.is_empty() or not is_permutation(ballots, right.ballots))
}

// No ballot passes for two precincts, or for another than the one whose exact name it has.
pub fn no_ballot_passes_for_another(
  election: Election,
  ballots: [Ballot<Text>],
) -> ProofOnly<Bool> {
  claim result

  right = ballot.draw_ballots(election) catch _ { return proof_only(true) }
  drawn = right.draw
  findings = ballot.check<Election>(drawn.encoding, drawn.seed, drawn.order, ballots) catch _ {
    return proof_only(true)
  }

  spec shifts = election.rotation.shifts(drawn.order.size)
  proof if findings.is_empty() {
    none_is_shared(ballots, right.ballots, drawn.order, election.rotation.precincts, shifts)
  }

  proof_only(
    not findings.is_empty()
      or (ballots.size == right.ballots.size and every given in ballots {
        every one in right.ballots { given.precinct != one.precinct or given.order == one.order }
      })
  )
}

// A Slate has no plan, so nothing passes but its seed and its order.
pub fn only_the_right_draw_passes(
  slate: Slate,
  seed: U128,
  order: [Candidate],
  ballots: [Ballot<Candidate>],
) -> Bool {
  claim result

  right = draw(slate)
  findings = ballot.check<Slate>(right.encoding, seed, order, ballots) catch _ { return true }
  findings.is_empty() == (seed == right.seed and order == right.order and ballots.is_empty())
}

spec fn has_each_once(given: [Ballot<Text>], right: [Ballot<Text>], precincts: [Precinct]) -> Bool {
  (every one in right { given.count(other => is_copy(other, one, precincts)) == 1 })
    and every other in given {
      any one in right { is_copy(other, one, precincts) }
    }
}

spec fn is_copy(given: Ballot<Text>, right: Ballot<Text>, precincts: [Precinct]) -> Bool {
  matching.stands_for(given.precinct, right.precinct, precincts) and given.order == right.order
}

spec fn are_offices(
  right: [Ballot<Text>],
  order: [Text],
  precincts: [Precinct],
  shifts: [Int],
) -> Bool {
  right.size == shifts.size
    and precincts.size == shifts.size
    and precincts.all_distinct(precinct => precinct.name)
    and every at, one in right {
      one.precinct == precincts[at].name and rotation.is_shifted(one.order, order, shifts[at])
    }
}

proof fn matches_office(
  given: [Ballot<Text>],
  right: [Ballot<Text>],
  order: [Text],
  precincts: [Precinct],
  shifts: [Int],
) {
  require are_offices(right, order, precincts, shifts)

  claim ballot.are_right_ballots(given, order, precincts, shifts)
    == has_each_once(given, right, precincts)

  if has_each_once(given, right, precincts) {
    prove every at, one in right {
      given.count(other => matching.stands_for(other.precinct, precincts[at].name, precincts)) == 1
    }
  }
}

proof fn own_are_right(
  given: [Ballot<Text>],
  right: [Ballot<Text>],
  order: [Text],
  precincts: [Precinct],
  shifts: [Int],
) {
  require are_offices(right, order, precincts, shifts), is_permutation(given, right)

  claim ballot.are_right_ballots(given, order, precincts, shifts)

  prove every at, precinct in precincts {
    right.count(one => matching.stands_for(one.precinct, precinct.name, precincts)) == 1
  } by {
    prove every i, one in right {
      matching.stands_for(one.precinct, precinct.name, precincts) == (i == at)
    }
  }
}

proof fn none_is_shared(
  given: [Ballot<Text>],
  right: [Ballot<Text>],
  order: [Text],
  precincts: [Precinct],
  shifts: [Int],
) {
  require are_offices(right, order, precincts, shifts)
  require ballot.are_right_ballots(given, order, precincts, shifts)

  claim given.size == right.size
  claim every other in given {
    every one in right { other.precinct != one.precinct or other.order == one.order }
  }

  pigeonhole_in_range(
    precincts,
    precinct => given.find_where(one => matching.stands_for(one.precinct, precinct.name, precincts))
      else -1,
    0,
    given.size,
  )
  pigeonhole_in_range(
    given,
    one => precincts.find_where(
      precinct => matching.stands_for(one.precinct, precinct.name, precincts)
    ) else -1,
    0,
    precincts.size,
  )
}

// Of two names that differ only by invisible characters, by the kind of a space or by how an accent
// is composed, at least one is quoted. Every finding and refusal prints a name as this one does.
pub proof fn look_alikes_are_quoted(a: Text, b: Text) {
  claim if a != b and as_seen(a) == as_seen(b) { is_quoted(a) or is_quoted(b) }

  is_quoted_or_as_seen(a)
  is_quoted_or_as_seen(b)
}

fn is_quoted(name: Text) -> Bool {
  "{ballot.Finding<Text>.missing(name)}" == "{spelling.shown_text(name)} is missing"
}

// What a reader can tell of a name.
spec fn as_seen(name: [u8]) -> [u8] {
  unicode.nfc_spec(unicode.utf8_of_chars(visible(utf8_chars(name))))
}

spec fn visible(points: [Int]) -> [Int] {
  points
    .filter(point => not unicode.is_default_ignorable_spec(point))
    .map(point => if is_white_space(point) { ' ' } else { point })
}

spec fn is_white_space(point: Int) -> Bool {
  0 <= point < 0x11_0000 and Char.of(u32(point)) is some(char) and char.is_space()
}

proof fn is_quoted_or_as_seen(name: Text) {
  claim is_quoted(name) or as_seen(name) == name

  unicode.utf8_round_trips_text(name)
  if not is_quoted(name) {
    points = utf8_chars(name)
    chars = name.char_list()
    prove every i, char in chars { points[i] == Int(char) }
    prove unicode.nfc_spec(name) == name
    prove every point in points { not unicode.is_default_ignorable_spec(point) }
    prove every point in points { point == ' ' or not is_white_space(point) }
    prove visible(points) == points
  }
}
