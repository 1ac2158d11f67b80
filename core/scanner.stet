// Finds the sound segments in a trace that arrives in chunks, and may be damaged.
//
// The bytes that begin a marker and end a seal appear nowhere else in a trace, so after any damage,
// the very next marker is found.

must only panic explicitly

import ./packets { Segment, marker_byte, read_segment, seal_byte }

// `offset` is where the segment's marker is, counting from the trace's first byte.
pub data Found { segment: Segment, offset: Int }

// The bytes before `start` have been dealt with, and there's no seal from there up to `searched`.
pub type Scanner {
  bytes: List<u8> = [],
  start: Size = 0,
  searched: Size = 0,
  discarded: Size = 0,  // How many bytes have been removed from the front.
} where start <= searched <= bytes.size

pub fn Scanner.new() -> Scanner { Scanner {} }

pub spec fn Scanner.unsearched(self) -> Int { @bytes.size - @searched }

pub fn Scanner.push(edit self, chunk: [u8]) {
  // Waiting until half of the bytes can go keeps the cost of moving the others linear.
  if @start >= @bytes.size / 2 {
    @discarded = Size.of(@discarded + @start) else panic("no trace has 2^56 bytes")
    @bytes.remove_range(0, @start)
    (@start, @searched) = (0, @searched - @start)
  }

  @bytes.extend(chunk)
}

// Returns none if it needs more bytes.
pub fn Scanner.next(edit self) -> Found? {
  claim if result is not none { 0 <= @unsearched() < (old self).unsearched() }

  while @bytes[@searched..].find(seal_byte) is some(distance) {
    (start, end) = (@start, @searched + distance + 1)
    (@start, @searched) = (end, end)
    if @bytes[start..end].find_last(marker_byte) is some(skipped)
        and read_segment(@bytes[start + skipped..end]) is some(segment) {
      return Found { segment, offset: @discarded + start + skipped }
    }
  }

  @searched = @bytes.size
  none
}
