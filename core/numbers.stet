// The two ways that a trace spells a number. Both keep to bytes below 0xc0, which leaves the rest
// free to mean only one thing, wherever they're found.
//
// A wide number has a fixed count of bytes, with seven bits in each, lowest first.
//
// A short number starts with the byte 10ssnnnn. That has its lowest four bits, and ss says whether
// the rest are a wide number of 0, 1, 2 or 4 bytes. So it takes 1, 2, 3 or 5 bytes for up to 4, 11,
// 18 or 32 bits.

must not panic

import ../model/format { short_at, wide }

pub const max_short_size = 5

// Nine bytes hold any Int that isn't negative.
type Width = Int where 0 <= it <= 9

pub inline fn put_wide(edit out: List<u8>, number: u64, width: Width) {
  require (number >> (7 * width)) == 0
  claim out.size == old out.size + width and out[..old out.size] == old out
  claim every at in old out.size..out.size { out[at] < 0x80 }
  claim wide(out[old out.size..]) == Int(number)

  for i in 0..width {
    invariant wide(out[old out.size..]) == Int(number) % (1 << (7 * i))

    out.push(u8((number >> (7 * i)) & 0x7f))
  }
}

// Returns none unless all of the bytes are there, and can be part of a wide number.
pub inline fn read_wide(bytes: [u8], at: Size, width: Width) -> u64? {
  claim if result is not none { at + width <= bytes.size }
  claim if at + width <= bytes.size { result == wide(bytes[at..at + width]) }

  if at + width > bytes.size { return none }
  var number: u64 = 0
  for i in 0..width {
    invariant wide(bytes[at..at + i]) == Int(number)

    byte = bytes[at + i]
    if byte >= 0x80 { return none }
    number |= u64(byte) << (7 * i)
  }

  number
}

pub fn short_size(number: u32) -> Size {
  if number < 1 << 4 { 1 } else if number < 1 << 11 { 2 } else if number < 1 << 18 { 3 } else { 5 }
}

pub fn put_short(edit out: List<u8>, number: u32) {
  claim old out.size < out.size <= old out.size + max_short_size
  claim out.size == old out.size + short_size(number)
  claim out[..old out.size] == old out
  claim every at in old out.size..out.size { out[at] < 0xc0 }
  claim read_short(out, old out.size) == (number, out.size)
  claim short_at(out, old out.size) == (number, out.size)

  low = u8(number & 0xf)
  rest = u64(number >> 4)
  if rest == 0 {
    out.push(0x80 | low)
  } else if rest < 1 << 7 {
    out.push(0x90 | low)
    put_wide(edit out, rest, 1)
  } else if rest < 1 << 14 {
    out.push(0xa0 | low)
    put_wide(edit out, rest, 2)
  } else {
    out.push(0xb0 | low)
    put_wide(edit out, rest, 4)
  }
}

// Returns the short number at an offset, and the offset after it.
pub fn read_short(bytes: [u8], at: Size) -> (u32, Size)? {
  claim if result is some(found) { at < found.1 <= bytes.size }
  claim result == short_at(bytes, at)

  first = try bytes.get(at)
  (rest, size) = match first >> 4 {
    0x8 => (u64(0), 1)
    0x9 => (try read_wide(bytes, at + 1, 1), 2)
    0xa => (try read_wide(bytes, at + 1, 2), 3)
    0xb => (try read_wide(bytes, at + 1, 4), 5)
    else => return none
  }

  ((u32(rest) << 4) | u32(first & 0xf), at + size)
}
