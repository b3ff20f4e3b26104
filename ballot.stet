// # Reproducible order drawings
// Draws the order of the candidates on a ballot, so that anyone can repeat the draw.

pub module

must be proved

part forms/canonical, forms/scalars, forms/records, forms/collections

import type_parts
import ./fields
import ./frames
import ./kinds

// Why some bytes aren't the encoding of a configuration.
// - `:wrong_type`: a field is missing or damaged, holds another kind of value, or breaks a rule.
// - `:not_canonical`: there's a configuration in them, but its encoding is different, as when the
//   bytes have a field too many. Their seed wouldn't be that configuration's.
pub type DecodeError = wrong_type | not_canonical

// Returns a configuration's canonical bytes.
pub fn encode<T: Canonical>(configuration: T) -> List<u8> {
  claim result == configuration.form()

  configuration.to_form()
}

// Returns the configuration that these bytes are the encoding of.
pub fn decode<T: Canonical>(encoding: [u8]) -> T fails DecodeError {
  claim if succeeds { result.form() == encoding }
  claim every configuration: T {
    if encoding == configuration.form() { succeeds and result == configuration }
  }

  configuration = T.from_form(encoding) else fail :wrong_type
  if configuration.to_form() != encoding { fail :not_canonical }
  configuration
}
