// Which sound segments there are in some bytes, whatever else is among them.

import ../core/packets { marker_byte, max_segment_size, seal_byte }
import ./format { Contents, contents_of, is_segment }

// Each sound segment in the bytes, in order.
pub spec fn segments_in(bytes: [u8]) -> [Contents] {
  if bytes.is_empty() { return [] }
  segments_in(bytes[..bytes.size - 1]) + segment_ending(bytes)
}

// How many instructions the segments say that they have, which is what it costs to walk them.
pub spec fn total_steps(segments: [Contents]) -> Int { segments.sum(segment => segment.steps) }

// The segment that the last byte completes, if there's one.
pub spec fn segment_ending(bytes: [u8]) -> [Contents] {
  start = bytes.find_last(marker_byte) else return []
  if bytes[start..bytes.size - 1].has(seal_byte) { return [] }
  if contents_of(bytes[start..]) is some(contents) { [contents] } else { [] }
}

// No segment that starts in these bytes could end after them.
pub spec fn is_between_segments(bytes: [u8]) -> Bool {
  start = bytes.find_last(marker_byte) else return true
  bytes[start..].has(seal_byte) or bytes.size - start >= max_segment_size
}

pub proof fn later_bytes_lose_nothing(before: [u8], more: [u8]) {
  claim segments_in(before).is_prefix_of(segments_in(before + more))

  if more.size > 0 { later_bytes_lose_nothing(before, more[..more.size - 1]) }
}

pub proof fn only_seals_add(before: [u8], more: [u8]) {
  require not more.has(seal_byte)
  claim segments_in(before + more) == segments_in(before)

  if more.size > 0 { only_seals_add(before, more[..more.size - 1]) }
}

// The bytes up to the next seal can be searched by themselves.
pub proof fn next_seal_adds(before: [u8], more: [u8]) {
  require more.last() == seal_byte, not more[..more.size - 1].has(seal_byte)
  require is_between_segments(before) or more.has(marker_byte)
  claim segments_in(before + more) == segments_in(before) + segment_ending(more)
  claim is_between_segments(before + more)

  only_seals_add(before, more[..more.size - 1])
}

// A segment whose bytes arrive intact is found, whatever came before it.
pub proof fn intact_segment_is_found(before: [u8], bytes: [u8], contents: Contents) {
  require is_segment(bytes, contents)
  claim segments_in(before + bytes) == segments_in(before) + [contents]

  next_seal_adds(before, bytes)
}

pub proof fn stray_bytes_begin_nothing(before: [u8], more: [u8]) {
  require if more.find_last(marker_byte) is some(start) {
    more.size - start >= max_segment_size
  } else {
    is_between_segments(before)
  }

  claim is_between_segments(before + more)
}

pub proof fn is_found_anywhere(bytes: [u8], from: Int, to: Int, contents: Contents) {
  require 0 <= from <= to <= bytes.size, is_segment(bytes[from..to], contents)
  claim segments_in(bytes).has(contents)

  // It's found when its seal arrives.
  intact_segment_is_found(bytes[..from], bytes[from..to], contents)

  // It then stays found.
  later_bytes_lose_nothing(bytes[..from] + bytes[from..to], bytes[to..])
}
