// Finds the sound segments in a trace that arrives in chunks, and may be damaged.
//
// The bytes that begin a marker and end a seal appear nowhere else in a trace, so after any damage,
// the very next marker is found.

must only panic explicitly

import ../model/finding {
  is_between_segments, later_bytes_lose_nothing, next_seal_adds, only_seals_add, segments_in,
  stray_bytes_begin_nothing,
}
import ../model/format { Contents }
import ./packets { Segment, marker_byte, max_segment_size, read_segment, seal_byte }

// `offset` is where the segment's marker is, counting from the trace's first byte.
pub data Found { segment: Segment, offset: Int }

// The bytes before `start` have been dealt with, and there's no seal from there up to `searched`.
pub type Scanner {
  bytes: List<u8> = [],
  start: Size = 0,
  searched: Size = 0,
  discarded: Size = 0,                         // How many bytes have been removed from the front.
  done: ProofOnly<List<u8>> = proof_only([]),  // All of the trace that's before `start`.
} where start <= searched <= bytes.size
  claim every at in @start..@searched { @bytes[at] != seal_byte }
  claim every at in @start + 1..@searched { @bytes[at] != marker_byte }
  claim if @start < @searched { @bytes[@start] == marker_byte } else { is_between_segments(@done) }

// Every byte that has been pushed.
pub spec fn Scanner.received(self) -> [u8] { @done + @bytes[@start..] }

// The segments that have been returned.
pub spec fn Scanner.found(self) -> [Contents] { segments_in(@done) }

pub proof fn found_come_first(scanner: Scanner) {
  claim scanner.found().is_prefix_of(segments_in(scanner.received()))

  later_bytes_lose_nothing(scanner.done, scanner.bytes[scanner.start..])
}

pub fn Scanner.new() -> Scanner {
  claim result.received() == [] and result.found() == []
  claim result.start == 0 and result.discarded == 0

  Scanner {}
}

pub spec fn Scanner.unsearched(self) -> Int { @bytes.size - @searched }

// How many bytes it holds, and how many of those it still needs.
pub spec fn Scanner.held(self) -> Int { @bytes.size }
pub spec fn Scanner.needed(self) -> Int { @bytes.size - @start }

pub fn Scanner.push(edit self, chunk: [u8]) {
  claim never panics except [trace_is_too_long]
  claim @held() <= 2 * (old self).needed() + chunk.size
  claim @received() == (old self).received() + chunk and @found() == (old self).found()

  // Waiting until half of the bytes can go keeps the cost of moving the others linear.
  if @start >= @bytes.size / 2 {
    @discarded = Size.of(@discarded + @start) else trace_is_too_long()
    @bytes.remove_range(0, @start)
    (@start, @searched) = (0, @searched - @start)
  }

  @bytes.extend(chunk)
}

pub fn trace_is_too_long() -> never { panic("no trace has 2^56 bytes") }

// Returns none if it needs more bytes.
pub fn Scanner.next(edit self) -> Found? {
  claim if result is not none { 0 <= @unsearched() < (old self).unsearched() }
  claim 0 <= @unsearched() <= (old self).unsearched()
  claim if result is none { @needed() < max_segment_size }
  claim @received() == (old self).received()

  // It returns the very next sound segment, and none only if there are no more.
  claim match result {
    some(next) => @found() == (old self).found() + [next.segment.contents()]
    none => @found() == (old self).found() and @found() == segments_in(@received())
  }

  while @bytes[@searched..].find(seal_byte) is some(distance) {
    invariant @received() == (old self).received() and @found() == (old self).found()
    invariant @bytes == old @bytes and @searched >= old @searched

    (start, end) = (@start, @searched + distance + 1)
    proof next_seal_adds(@done, @bytes[start..end])
    @done = proof_only(@done + @bytes[start..end])
    (@start, @searched) = (end, end)
    if @bytes[start..end].find_last(marker_byte) is some(skipped)
        and read_segment(@bytes[start + skipped..end]) is some(segment) {
      return Found { segment, offset: @discarded + start + skipped }
    }
  }

  @skip_stray_bytes()
  none
}

// With no seal in sight, only the last marker can begin a segment, and only if it's recent enough.
fn Scanner.skip_stray_bytes(edit self) {
  proved require not @bytes[@searched..].has(seal_byte)
  claim @received() == (old self).received() and @needed() < max_segment_size
  claim @found() == (old self).found() and @found() == segments_in(@received())

  if @bytes[@searched..].find_last(marker_byte) is some(distance) { @start = @searched + distance }
  @searched = @bytes.size
  if @bytes.get(@start) != marker_byte or @searched - @start >= max_segment_size {
    @start = @searched
  }

  spec skipped = @bytes[old @start..@start]
  proof only_seals_add(@done, @bytes[old @start..])
  proof only_seals_add(@done, skipped)

  // What's skipped has no marker that a later seal could still reach.
  proof if @start == @searched { stray_bytes_begin_nothing(@done, skipped) }
  @done = proof_only(@done + skipped)
}
