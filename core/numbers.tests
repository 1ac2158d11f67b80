fn short(number: u32) -> List<u8> {
  var bytes = List<u8>()
  put_short(edit bytes, number)
  bytes
}

test "short numbers at the edge of each size, worked by hand" {
  expect short(0) == [0x80]
  expect short(0xf) == [0x8f]
  expect short(0x10) == [0x90, 0x01]
  expect short(0x7ff) == [0x9f, 0x7f]
  expect short(0x800) == [0xa0, 0x00, 0x01]
  expect short(0x3_ffff) == [0xaf, 0x7f, 0x7f]
  expect short(0x4_0000) == [0xb0, 0x00, 0x00, 0x01, 0x00]
  expect short(0xffff_ffff) == [0xbf, 0x7f, 0x7f, 0x7f, 0x7f]
}

test "a short number reads back, whatever is around it" (number: u32, around: List<u8>) {
  bytes = short(number)
  expect read_short(around + bytes + around, around.size) == (number, around.size + bytes.size)
}

test "the widest number reads back" (bits: u64) {
  var bytes = List<u8>()
  put_wide(edit bytes, bits >> 1, 9)
  expect read_wide(bytes, 0, 9) == bits >> 1
}

test "a number that's cut short, or runs into another packet, is refused" {
  expect read_short([], 0) is none
  expect read_short([0xa0, 0x00], 0) is none
  expect read_short([0xa0, 0x00, 0x80], 0) is none
  expect read_short([0x7f], 0) is none and read_short([0xc0], 0) is none
}
