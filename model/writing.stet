// How a segment's meaning grows as bytes are added to it.

import crc { crc32_of }
import ../core/packets { SegmentNumber, marker_size, max_segment_size, seal_size }
import ./format {
  Contents, Marker, Reading, contents_of, has_no_delimiter, is_segment, marker_of, short_at, wide,
}

// The bytes are a marker and some whole packets, and `read` is the state after reading them.
pub spec fn is_open_segment(bytes: [u8], marker: Marker, read: Reading) -> Bool {
  opaque

  claim if result { bytes.size == marker_size + read.at and read.at >= 0 }

  bytes.size >= marker_size
    and marker_of(bytes[..marker_size]) == marker
    and has_no_delimiter(bytes[1..])
    and Reading { address: marker.start.address }.to_end(bytes[marker_size..]) == read
}

// A short number means the same wherever its bytes are.
pub proof fn short_moves(bytes: [u8], at: Int, other: [u8], to: Int) {
  claim if short_at(bytes, at) is some((number, end)) and appears_at(other, bytes[at..end], to) {
    short_at(other, to) == (number, to + end - at)
  }
}

// So does a packet.
proof fn packet_moves(read: Reading, bytes: [u8], other: [u8], at: Int) {
  claim if read.next(bytes) is some(next) and appears_at(other, bytes[read.at..next.at], at) {
    Reading { ..read, at }.next(other) == Reading { ..next, at: at + next.at - read.at }
  }

  // A target is just a short number.
  short_moves(bytes, read.at, other, at)
}

proof fn reads_on(read: Reading, bytes: [u8], more: [u8]) {
  decreases bytes.size - read.at
  claim if read.to_end(bytes) is some(end) { read.to_end(bytes + more) == end.to_end(bytes + more) }

  if read.next(bytes) is some(next) {
    packet_moves(read, bytes, bytes + more, read.at)
    reads_on(next, bytes, more)
  }
}

// The packet is the end of `out`, starting at `from`.
pub proof fn adds_packet(
  bytes: [u8],
  marker: Marker,
  read: Reading,
  out: [u8],
  from: Int,
  next: Reading,
) {
  require is_open_segment(bytes, marker, read), 0 <= from <= out.size, has_no_delimiter(out[from..])
  require Reading { ..read, at: from }.next(out) == Reading { ..next, at: out.size }
  require next.at == read.at + out.size - from
  claim is_open_segment(bytes + out[from..], marker, next)

  longer = bytes[marker_size..] + out[from..]
  reads_on(Reading { address: marker.start.address }, bytes[marker_size..], out[from..])
  prove read.next(longer) == next
  prove read.to_end(longer) == next
}

pub proof fn adds_seal(bytes: [u8], read: Reading, seal: [u8], contents: Contents) {
  require is_open_segment(bytes, contents.marker, read), read.packets == contents.packets
  require seal.size == seal_size, wide(seal[..3]) == contents.steps, seal[3] == Int(contents.ending)
  require wide(seal[4..9]) == crc32_of(0, bytes + seal[..4]), seal[9] == 0xfe
  require bytes.size + seal_size <= max_segment_size, read.after <= contents.steps
  require contents.marker.start.step + contents.steps <= Int.max_value()
  claim is_segment(bytes + seal, contents)
}

// The other bytes differ only in the marker's number, and the seal's checksum.
pub proof fn renumbers(bytes: [u8], contents: Contents, other: [u8], number: SegmentNumber) {
  spec checked = bytes.size - 6

  require is_segment(bytes, contents), other.size == bytes.size
  require other[..20] == bytes[..20], wide(other[20..22]) == number
  require other[22..checked] == bytes[22..checked], other[checked + 5] == 0xfe
  require wide(other[checked..checked + 5]) == crc32_of(0, other[..checked])

  claim is_segment(other, contents.renumbered(number))

  seal = bytes.size - seal_size
  prove marker_of(other[..22]) == contents.renumbered(number).marker

  prove other[22..seal] == bytes[22..seal] and other[seal..seal + 3] == bytes[seal..seal + 3]
}
