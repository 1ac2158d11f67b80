// Finds the sound segments in a trace that arrives in chunks, and may be damaged.
//
// The bytes that begin a marker and end a seal appear nowhere else in a trace, so after any damage,
// the very next marker is found.

must only panic explicitly

import ./packets { Segment, marker_byte, max_segment_size, read_segment, seal_byte }

// `offset` is where the segment's marker is, counting from the trace's first byte.
pub data Found { segment: Segment, offset: Int }

// The bytes before `start` have been dealt with, and there's no seal from there up to `searched`.
pub type Scanner {
  bytes: List<u8> = [],
  start: Size = 0,
  searched: Size = 0,
  discarded: Size = 0,  // How many bytes have been removed from the front.
} where start <= searched <= bytes.size

pub fn Scanner.new() -> Scanner { Scanner {} }

pub spec fn Scanner.unsearched(self) -> Int { @bytes.size - @searched }

// How many bytes it holds, and how many of those it still needs.
pub spec fn Scanner.held(self) -> Int { @bytes.size }
pub spec fn Scanner.needed(self) -> Int { @bytes.size - @start }

pub fn Scanner.push(edit self, chunk: [u8]) {
  claim never panics except [trace_is_too_long]
  claim @held() <= 2 * (old self).needed() + chunk.size

  // Waiting until half of the bytes can go keeps the cost of moving the others linear.
  if @start >= @bytes.size / 2 {
    @discarded = Size.of(@discarded + @start) else trace_is_too_long()
    @bytes.remove_range(0, @start)
    (@start, @searched) = (0, @searched - @start)
  }

  @bytes.extend(chunk)
}

pub fn trace_is_too_long() -> never { panic("no trace has 2^56 bytes") }

// Returns none if it needs more bytes.
pub fn Scanner.next(edit self) -> Found? {
  claim if result is not none { 0 <= @unsearched() < (old self).unsearched() }
  claim if result is none { @needed() < max_segment_size }

  while @bytes[@searched..].find(seal_byte) is some(distance) {
    (start, end) = (@start, @searched + distance + 1)
    (@start, @searched) = (end, end)
    if @bytes[start..end].find_last(marker_byte) is some(skipped)
        and read_segment(@bytes[start + skipped..end]) is some(segment) {
      return Found { segment, offset: @discarded + start + skipped }
    }
  }

  @skip_stray_bytes()
  none
}

// With no seal in sight, only the last marker can begin a segment, and only if it's recent enough.
fn Scanner.skip_stray_bytes(edit self) {
  if @bytes[@searched..].find_last(marker_byte) is some(distance) { @start = @searched + distance }
  @searched = @bytes.size
  if @bytes.get(@start) != marker_byte or @searched - @start >= max_segment_size {
    @start = @searched
  }
}
