test "each item follows its size" {
  expect pack('l', []) == ['l']
  expect pack('l', [['a', 'b'], []])
    == ['l', 0, 0, 0, 0, 0, 0, 0, 2, 'a', 'b', 0, 0, 0, 0, 0, 0, 0, 0]
}

test "unpacking undoes packing" (kind: u8, items: List<List<u8>>) {
  bytes = pack(kind, items)
  expect unpack(kind, bytes) is some(found) and found.map(item => copy item) == items
}

test "another kind, or a frame that's cut short, is refused" {
  bytes = pack('l', [['a', 'b']])
  expect unpack('r', bytes) is none
  expect unpack('l', []) is none
  expect unpack('l', bytes[..each(2..bytes.size)]) is none
}

test "a huge size is refused" {
  expect unpack('l', ['l', 255, 255, 255, 255, 255, 255, 255, 255, 'a']) is none
}
