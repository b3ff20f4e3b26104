// # The laws of the draw
// Each is proved for every value of the sample that it names. Calling `draw` here has its own
// claims proved for these samples too.

part of proved

pub fn equal_slates_draw_alike(a: Slate, b: Slate) -> Bool {
  claim result

  a != b or draw(a) == draw(b)
}

pub fn equal_primaries_draw_alike(a: Primary, b: Primary) -> Bool {
  claim result

  a != b or draw(a) == draw(b)
}

pub fn no_candidate_is_lost(slate: Slate) -> List<Candidate> {
  claim is_permutation(result, slate.candidates)

  draw(slate).order
}
