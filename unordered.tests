test "items are written in the order of their bytes, with a prefix first" {
  expect bag('s', [['b'], ['a', 'z'], ['a'], []]) == pack('s', [[], ['a'], ['a', 'z'], ['b']])
}
