fn first_words(seed: U128) -> List<u64> {
  var generator = Generator { state: seed }
  [generator.next_word(), generator.next_word(), generator.next_word()]
}

test "the generator gives the words that Go's rand.NewPCG does" {
  expect first_words(u128.zero) == [0x38ffff682123e08a, 0xacfc572dc29cb1fd, 0x57ec35105c35c2db]
  expect first_words(U128 { high: 1, low: 2 })
    == [0xc4f5a58656eef510, 0x9dcec3ad077dec6c, 0xc8d04605312f8088]
  expect first_words(u128.max_value) == [0xa742558a9ed24b5a, 0xf76b1b5892bb3655, 0x3db44738aa0b6ca6]
}

test "a seed always draws the same order" {
  expect shuffled([0, 1, 2, 3, 4, 5, 6, 7, 8, 9], U128 { high: 1, low: 2 })
    == [7, 5, 3, 8, 6, 4, 2, 9, 1, 0]
}

test "a list of one item or none stays as it is" (seed: U128) {
  expect shuffled(List<Int>(), seed).is_empty()
  expect shuffled([7], seed) == [7]
}

test "no item is lost or repeated" (items: List<u8>, seed: U128) {
  expect shuffled(items, seed).sorted() == items.sorted()
}

test "an item's place depends only on where it was listed" (items: List<Text>, seed: U128) {
  numbers = shuffled(List.filled_by(items.size, number => number), seed)
  expect shuffled(items, seed) == numbers.map(number => items[number])
}

// 2^64 leaves 6 over when it's divided by 10, and nothing when it's divided by 8.
test choice {
  5, 10                     => none
  6, 10                     => 6
  0xffff_ffff_ffff_ffff, 10 => 5
  0, 8                      => 0
  0, 1                      => 0
}

test "a word that would favor a choice is drawn again" {
  // This state is followed by one whose high half is 0, which makes the word 0.
  inverse_multiplier = U128 { high: 0x7dd_a22b_9397_9860, low: 0x98ab_c8b0_716e_ac8d }
  seed = u128.zero.wrapping_sub(increment).wrapping_mul(inverse_multiplier)
  words = first_words(seed)
  var generator = Generator { state: seed }
  expect words[0] == 0 and words[1] % 7 != 0
  expect generator.below(7) == Int(words[1] % 7)
}

test "all 24 orders of four items come up about equally often" {
  var counts = Map<List<Int>, Int>()
  for n in 0..24_000 { counts.increment(shuffled([0, 1, 2, 3], u128.wrap(n))) }

  // A count's standard deviation is 31, so this allows four of those.
  expect counts.size == 24
  expect counts.all((_, count) => 876 <= count <= 1124)
}
