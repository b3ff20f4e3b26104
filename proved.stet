// # The package's laws
// A law is a claim about several calls. Each part has one subject's laws, with their lemmas.

// These hold for any input.
part laws/descriptions, laws/look_alikes

// The prover works on one type at a time, so these are proved for the records in laws/samples.stet.
part laws/samples
part laws/encoding, laws/draws, laws/turns, laws/checks

import time
import u128 { U128 }
import unicode
import ./ballot {
  Ballot, Canonical, Configuration, Precinct, Rotated, RotationPlan, decode, draw, encode,
}
import ./matching
import ./reading/printed
import ./rotation
import ./spelling
