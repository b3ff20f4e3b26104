// # Reproducible order drawings
// Draws the order of the candidates on a ballot, so that anyone can repeat the draw.

pub module

must be proved

part forms/canonical
part forms/scalars
part forms/numbers
part forms/records
part forms/variants
part forms/lists
part forms/sets, forms/maps
part ballots, findings, disputes

import sha256
import type_parts
import u128 { U128 }
import ./contents
import ./fields
import ./frames
import ./generator
import ./kinds
import ./matching
import ./quoting { in_sentence }
import ./readable { text_at }
import ./reading/printed
import ./rotation
import ./unordered

// A record that a ballot's order can be drawn from. Its line says which field lists the candidates.
pub trait Configuration: Canonical {
  type Candidate: Canonical + Copy

  // This has to be one whole list that the record holds, at any depth. It also has to give equal
  // records equal lists, so it can't depend on the order in which a map or a set was filled. `draw`
  // checks both rules.
  candidates(self) -> [Self.Candidate] uses nothing
}

// What an office publishes: the configuration's bytes, their seed and the order that it drew.
pub data Draw<Candidate: Owned> { encoding: List<u8>, seed: U128, order: List<Candidate> }

// Why some bytes aren't the encoding of a configuration.
// - `:wrong_type`: a field is missing or damaged, holds another kind of value, or breaks a rule.
// - `:not_canonical`: there's a configuration in them, but its encoding is different, as when the
//   bytes have a field too many. Their seed wouldn't be that configuration's.
pub type DecodeError = wrong_type | not_canonical

// Why a configuration can't be drawn. `draw` panics with these, and other calls fail with them.
pub type DrawRefusal = candidates_not_whole | candidates_not_repeatable | unreadable

// Each refusal has two wordings. This one may be shown to an observer, so it says what's wrong with
// the record.
DrawRefusal is Shown {
  fn text(self) -> Text {
    match self {
      :candidates_not_whole => "the candidates aren't one whole list in the record"
      :candidates_not_repeatable => "an observer who decodes the record would get other candidates"
      :unreadable => "the record's own rules wouldn't let its bytes be decoded"
    }
  }
}

// This one is for the office's programmer, so it gives the rule that their code broke. A panic's
// message has to be a literal, so it couldn't be made from the other.
fn panic_with(refusal: DrawRefusal) -> never {
  match refusal {
    :candidates_not_whole => panic(
      "the candidates aren't in the encoding as one whole list: `candidates` has to return all of a list that's in the record"
    )
    :candidates_not_repeatable => panic(
      "an equal record lists other candidates: `candidates` can't depend on a map's or a set's order"
    )
    :unreadable =>
      panic("these bytes wouldn't decode: a type's rule can't depend on a map's or a set's order")
  }
}

// Draws the order of a configuration's candidates. It panics where `encode` does, and if
// `candidates` breaks its rules, since an observer couldn't repeat that draw.
pub fn draw<T: Configuration>(configuration: T) -> Draw<T.Candidate> {
  // No candidate is lost, repeated or added.
  claim is_permutation(result.order, configuration.candidates())

  // The seed comes from the configuration's bytes, and the order from that seed and the list.
  claim result.encoding == configuration.form(), result.seed == seed_of(result.encoding)
  claim identical(result.order, generator.shuffled(configuration.candidates(), result.seed))

  // The candidates are one whole list in those bytes. That doesn't say which one.
  spec listed = frames.packed(kinds.list, forms_of(configuration.candidates()))
  claim contents.holds(result.encoding, listed), result.encoding.contains(listed)

  // An equal configuration has the same bytes, and its candidates would be drawn in the same order.
  claim every other: T {
    if configuration == other {
      result.encoding == other.form()
        and other.candidates().size == result.order.size
        and every place, position in generator.positions(result.order.size, result.seed) {
          result.order[place] == other.candidates()[position]
        }
    }
  }

  prove T.is_lawful()  // An importer's generic claims need this step.
  try_draw(configuration) catch refusal { panic_with(refusal) }
}

// The same draw, for the calls that fail where `draw` panics.
fn try_draw<T: Configuration>(configuration: T) -> Draw<T.Candidate> fails DrawRefusal {
  encoding = configuration.to_form()
  candidates = configuration.candidates()
  list = frames.pack(kinds.list, write_each(candidates))
  match seen_by_observer<T>(list, encoding, other => other.candidates() == candidates) {
    :same => {}
    :not_whole => fail :candidates_not_whole
    :not_repeatable => fail :candidates_not_repeatable
    :unreadable => fail :unreadable
  }

  seed = seed_of(encoding)
  Draw { encoding, seed, order: generator.shuffled(candidates, seed) }
}

// What an observer, who has only a record's bytes, makes of a part that was picked from the record.
type Observed = same | not_whole | not_repeatable | unreadable

// The office's own code picks the candidates and the plan from its record. Such a part has to be
// whole in the record's bytes, and the record that they decode as has to give the same one. If
// every draw passes this, then equal configurations never get different orders or ballots.
fn seen_by_observer<T: Canonical>(
  part: [u8],
  encoding: [u8],
  gives_same: fn(T) -> Bool,
) -> Observed {
  require part.first() is some(kinds.list | kinds.record)

  if not contents.has_whole(encoding, part) { return :not_whole }

  // Decoding fills maps and sets in their encoded order, which the office's code or a `where` could
  // notice. Any other record comes back just as it was.
  if holds_map_or_set<T> {
    decoded = T.from_form(encoding) else return :unreadable
    if not gives_same(decoded) { return :not_repeatable }
  }

  :same
}

// Returns the first 16 bytes of an encoding's SHA-256 digest, as a big-endian number.
pub fn seed_of(encoding: [u8]) -> U128 {
  digest = sha256.sha256(encoding)
  U128 { high: digest.load_be64(0), low: digest.load_be64(8) }
}

// Returns a configuration's canonical bytes. It panics if one of the configuration's own rules
// would stop them from being decoded.
pub fn encode<T: Canonical>(configuration: T) -> List<u8> {
  claim result == configuration.form()
  claim every other: T {
    if configuration == other { result == other.form() }
  }

  prove T.is_lawful()  // An importer's generic claims need this step.
  encoding = configuration.to_form()
  if holds_map_or_set<T> {
    if T.from_form(encoding) is none { panic_with(:unreadable) }
  }

  encoding
}

// Returns the configuration that these bytes are the encoding of.
pub fn decode<T: Canonical>(encoding: [u8]) -> T fails DecodeError {
  claim if succeeds { result.form() == encoding }
  claim every configuration: T {
    if encoding == configuration.form() { succeeds and result == configuration }
  }

  prove T.is_lawful()  // An importer's generic claims need this step.
  configuration = T.from_form(encoding) else fail :wrong_type
  if configuration.to_form() != encoding { fail :not_canonical }
  configuration
}
