// # The laws of the encoding
// Each is proved for every value of the samples that it names.

part of proved

pub fn contests_keep_the_laws(a: Contest, b: Contest) -> Bool {
  claim result

  keeps_the_laws(a, b)
}

pub fn slates_keep_the_laws(a: Slate, b: Slate) -> Bool {
  claim result

  keeps_the_laws(a, b)
}

pub fn rules_keep_the_laws(a: Rules, b: Rules) -> Bool {
  claim result

  keeps_the_laws(a, b)
}

pub fn schedules_keep_the_laws(a: Schedule, b: Schedule) -> Bool {
  claim result

  keeps_the_laws(a, b)
}

pub fn widths_keep_the_laws(a: Widths, b: Widths) -> Bool {
  claim result

  keeps_the_laws(a, b)
}

pub fn sets_keep_the_laws(a: Sets, b: Sets) -> Bool {
  claim result

  keeps_the_laws(a, b)
}

fn keeps_the_laws<T: Canonical>(a: T, b: T) -> Bool {
  claim result

  // Decoding gives back what was encoded.
  encoding = encode(a)
  decoded = decode<T>(encoding) catch _ { return false }
  if decoded != a { return false }

  // Two configurations have the same bytes if they're equal, and only then.
  proof equal_to_the_same(decoded, a, b)
  (encode(b) == encoding) == (a == b)
}

proof fn equal_to_the_same<T: Equal>(value: T, a: T, b: T) {
  claim if value == a and value == b { a == b }
}

pub fn reordered_contests_encode_alike(contest: Contest) -> Bool {
  claim result

  seats = ReorderedSeats { total: contest.seats.total, open: contest.seats.open }
  reordered = ReorderedContest { seats, title: contest.title, is_runoff: contest.is_runoff }
  proof ballot.field_order_is_ignored(seats, contest.seats)
  proof ballot.field_order_is_ignored(reordered, contest)
  encode(reordered) == encode(contest)
}
