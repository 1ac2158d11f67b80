// How a segment's meaning grows as bytes are added to it.

import crc { crc32_of }
import ../core/packets { marker_size, max_segment_size, seal_size }
import ./format {
  Contents, Marker, Reading, contents_of, has_no_delimiter, is_segment, marker_of, short_at, wide,
}

// The bytes are a marker and some whole packets, and `read` is the state after reading them.
pub spec fn is_open_segment(bytes: [u8], marker: Marker, read: Reading) -> Bool {
  opaque

  claim if result { bytes.size == marker_size + read.at and read.at >= 0 }

  bytes.size >= marker_size
    and marker_of(bytes[..marker_size]) == marker
    and has_no_delimiter(bytes[1..])
    and Reading { address: marker.start.address }.to_end(bytes[marker_size..]) == read
}

// A short number means the same wherever its bytes are.
pub proof fn short_moves(bytes: [u8], at: Int, other: [u8], to: Int) {
  claim if short_at(bytes, at) is some((number, end)) and appears_at(other, bytes[at..end], to) {
    short_at(other, to) == (number, to + end - at)
  }

  unfold short_at(bytes, at)
  unfold short_at(other, to)
  if short_at(bytes, at) is some((_, end)) and appears_at(other, bytes[at..end], to) {
    prove other[to + 1..to + end - at] == bytes[at + 1..end]
  }
}

// So does a packet.
proof fn packet_moves(read: Reading, bytes: [u8], other: [u8], at: Int) {
  claim if read.next(bytes) is some(next) and appears_at(other, bytes[read.at..next.at], at) {
    Reading { ..read, at }.next(other) == Reading { ..next, at: at + next.at - read.at }
  }

  short_moves(bytes, read.at, other, at)
  short_moves(bytes, read.at + 1, other, at + 1)
  if short_at(bytes, read.at + 1) is some((_, middle)) {
    short_moves(bytes, middle, other, at + middle - read.at)
  }
}

proof fn reads_on(read: Reading, bytes: [u8], more: [u8]) {
  decreases bytes.size - read.at
  claim if read.to_end(bytes) is some(end) { read.to_end(bytes + more) == end.to_end(bytes + more) }

  if read.next(bytes) is some(next) {
    packet_moves(read, bytes, bytes + more, read.at)
    reads_on(next, bytes, more)
  }
}

// The packet is the end of `out`, starting at `from`.
pub proof fn adds_packet(
  bytes: [u8],
  marker: Marker,
  read: Reading,
  out: [u8],
  from: Int,
  next: Reading,
) {
  require is_open_segment(bytes, marker, read), 0 <= from <= out.size, has_no_delimiter(out[from..])
  require Reading { ..read, at: from }.next(out) == Reading { ..next, at: out.size }
  require next.at == read.at + out.size - from
  claim is_open_segment(bytes + out[from..], marker, next)

  unfold is_open_segment(bytes, marker, read)
  unfold is_open_segment(bytes + out[from..], marker, next)
  longer = bytes[marker_size..] + out[from..]
  reads_on(Reading { address: marker.start.address }, bytes[marker_size..], out[from..])
  packet_moves(Reading { ..read, at: from }, out, longer, read.at)
  prove read.next(longer) == next
  prove read.to_end(longer) == next
  prove (bytes + out[from..])[marker_size..] == longer
  prove (bytes + out[from..])[..marker_size] == bytes[..marker_size]
}

pub proof fn adds_seal(bytes: [u8], read: Reading, seal: [u8], contents: Contents) {
  require is_open_segment(bytes, contents.marker, read), read.packets == contents.packets
  require seal.size == seal_size, wide(seal[..3]) == contents.steps, seal[3] == Int(contents.ending)
  require wide(seal[4..9]) == crc32_of(0, bytes + seal[..4]), seal[9] == 0xfe
  require bytes.size + seal_size <= max_segment_size, read.after <= contents.steps
  require contents.marker.start.step + contents.steps <= Int.max_value()
  claim is_segment(bytes + seal, contents)

  whole = bytes + seal
  unfold is_open_segment(bytes, contents.marker, read)
  unfold marker_of(bytes[..marker_size])
  unfold contents_of(whole)
  prove whole[..marker_size] == bytes[..marker_size]
  prove whole[marker_size..bytes.size] == bytes[marker_size..]
  prove whole[bytes.size..bytes.size + 3] == seal[..3]
  prove whole[bytes.size + 4..bytes.size + 9] == seal[4..9]
  prove whole[..bytes.size + 4] == bytes + seal[..4]
  prove every at in 0..9 { seal[at] < 0x80 }
}
