// # The published generator
// PCG with 128 bits of state and the DXSM output function, as Go's math/rand/v2 has it, and a
// Fisher-Yates shuffle on top of it. Any change here would change every draw that was ever made.

import u128 { U128 }

const multiplier = U128 { high: 0x2360_ed05_1fc6_5da4, low: 0x4385_df64_9fcc_f645 }
const increment = U128 { high: 0x5851_f42d_4c95_7f2d, low: 0x1405_7b7e_f767_814f }
const output_multiplier: u64 = 0xda94_2042_e4dd_58b5

type Generator { state: U128 }

// Returns the items in the order that this seed draws.
pub fn shuffled<T: Copy>(items: [T], seed: U128) -> List<T> {
  claim is_permutation(result, items)

  // Where an item goes depends only on where it was listed, and not on what it is.
  claim identical(result, positions(items.size, seed).map(position => items[position]))

  drawn = positions(items.size, seed)
  proof permutation_map(drawn, range_list(0, items.size), position => items[position])
  drawn.map(position => items[position])
}

// Returns the numbers from 0 to `count - 1` in the order that this seed draws.
pub fn positions(count: Size, seed: U128) -> List<Int> {
  claim is_permutation(result, range_list(0, count))
  claim every position in result { 0 <= position < count }

  var order = List.filled_by(count, position => position), generator = Generator { state: seed }
  for last in reverse 1..count { order.swap(last, generator.below(last + 1)) }

  order
}

fn Generator.next_word(edit self) -> u64 {
  @state = @state.wrapping_mul(multiplier).wrapping_add(increment)
  mixed = (@state.high ^ (@state.high >> 32)) *% output_multiplier
  (mixed ^ (mixed >> 48)) *% (@state.low | 1)
}

// Returns one of the numbers from 0 to `count - 1`, and favors none of them.
fn Generator.below(edit self, count: Size) -> Size {
  require count > 0
  claim result < count

  loop {
    if choice(@next_word(), count) is some(chosen) { return chosen }
  }
}

// Returns which of `count` things a word chooses, or none if it has to be drawn again. The lowest
// words are passed over, so that the rest divide evenly among the choices.
fn choice(word: u64, count: Size) -> Size? {
  require count > 0
  claim (result is none) == (word < (1 << 64) % count)
  claim if result is some(chosen) { chosen == word % count }

  if i128(word) < (i128(1) << 64) % count { return none }
  Int(word % u64(count))
}
