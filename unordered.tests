import ./ballot { decode, encode }

test "items are written in the order of their bytes, with a prefix first" {
  expect bag('s', [['b'], ['a', 'z'], ['a'], []]) == pack('s', [[], ['a'], ['a', 'z'], ['b']])
}

test "a set's items have to be in order, and not repeat" {
  expect decode<Set<Int>>(pack('s', [encode(2), encode(each(1, 2))])) fails :not_canonical
}

test "a map can't have two values for a key" {
  entries = [false, true].map(value => pack('e', [encode(1), encode(value)]))
  expect decode<Map<Int, Bool>>(pack('m', entries)) fails :not_canonical
}
