// # Sample records
// The prover works on one type at a time, so a law about records is proved for some of these.

part of proved

// ## For the encoding
// These have every kind of field between them.

pub data Seats { open: Int, total: Int } where open <= total
pub data Candidate { name: Text, ward: Int }
pub data Contest { title: Text, is_runoff: Bool, seats: Seats }
pub data Slate { candidates: List<Candidate>, offsets: Map<Text, List<Set<Int>>> }

pub type Step = Int where 1 <= it <= 99
pub type District = distinct Text

pub type Rotation =
  | fixed
  | by_precinct(Step)
  | swap(Int, Int)
  | by_batch(size: Int, step: Step)
  | in_turn(List<Rotation>)

pub data Rules { district: District, rotation: Rotation, pinned: (Text, Int)?, note: Box<Text>? }

pub type Percent = Decimal(2)
pub data Schedule { date: time.Date, closes: Moment, lasts: Duration, share: Percent, letter: Char }
pub data Widths { signed: (i8, i16, i32), unsigned: (u8, u16, u32, u64) }

// A set's proofs are made again for each type of item, so this has one of each kind.
pub data Sets {
  records: Set<Candidate>,
  dates: Set<time.Date>,
  tuples: Set<(Text, Int)>,
  variants: Set<Text?>,
  lists: Set<List<Text>>,
  wrapped: (Set<District>, Set<Step>),
  scalars: (Set<Text>, Set<Percent>, Set<Moment>),
}

// The same fields as Seats and Contest, in other orders.
pub data ReorderedSeats { total: Int, open: Int }
pub data ReorderedContest { seats: ReorderedSeats, title: Text, is_runoff: Bool }

// ## For the draw and the check

// A Slate has no plan.
pub Slate is Configuration {
  fn candidates(self) -> [Candidate] { @candidates }
}

// Equal entrants needn't be identical, since their sets may have been filled in different orders.
pub data Entrant { name: Text, parties: Set<Text> }
pub data Primary { office: Text, entrants: Map<Text, List<Entrant>> }

pub Primary is Configuration {
  fn candidates(self) -> [Entrant] {
    if @entrants.get(@office) is some(listed) { listed } else { [] }
  }
}

// An Election has a plan, and lists its candidates as texts.
pub data Election { title: Text, candidates: List<Text>, rotation: RotationPlan }

pub Election is Configuration {
  fn candidates(self) -> [Text] { @candidates }
}

pub Election is Rotated {
  fn plan(self) -> RotationPlan? { @rotation }
}
