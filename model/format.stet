// What a trace's bytes mean, for claims to refer to. core/packets.stet describes the format.

import crc { crc32_of }
import ../core/packets {
  Detour, DetourKind, Ending, Position, SegmentNumber, SegmentStep, max_segment_size,
  max_segment_steps,
}
import ../core/program { Address }

// What a segment's packets say, with a bit for each branch and for any padding after the last.
pub spec data Packets {
  bits: List<Bool> = [],
  targets: List<Address> = [],
  detours: List<Detour> = [],
}

// Fills up the last byte of branches.
pub spec fn Packets.padded(self) -> Packets {
  Packets { ..self, bits: @bits + range_list(0, (7 - @bits.size % 7) % 7).map(_ => false) }
}

// Segment numbers wrap at this. Like each number here, it's kept apart from the code's.
pub const number_modulus = 16_384

pub data Marker { start: Position, fingerprint: u32, number: SegmentNumber }

// All that a segment says.
pub spec data Contents { marker: Marker, packets: Packets, steps: SegmentStep, ending: Ending }

pub spec fn Contents.end_step(self) -> Int { @marker.start.step + @steps }

pub spec fn Contents.has_step(self, step: Int) -> Bool { @marker.start.step <= step < @end_step() }

pub spec fn Contents.renumbered(self, number: SegmentNumber) -> Contents {
  Contents { ..self, marker: Marker { ..@marker, number } }
}

// The wide number that these bytes spell.
pub spec fn wide(bytes: [u8]) -> Int? {
  claim (result is none) == bytes.any(byte => byte >= 0x80)
  claim if result is some(number) { 0 <= number < 1 << (7 * bytes.size) }

  last = bytes.last() else return 0
  if last >= 0x80 { return none }
  try wide(bytes[..bytes.size - 1]) + (Int(last) << (7 * (bytes.size - 1)))
}

// The short number at an offset, and the offset after it.
pub spec fn short_at(bytes: [u8], at: Int) -> (u32, Int)? {
  opaque

  claim if result is some((_, end)) { 0 <= at < end <= bytes.size }

  first = try bytes.get(at)
  if not (0x80 <= first < 0xc0) { return none }
  end = at + if first < 0x90 { 1 } else if first < 0xa0 { 2 } else if first < 0xb0 { 3 } else { 5 }
  if end > bytes.size { return none }
  (u32(try wide(bytes[at + 1..end]) * 16 + first % 16), end)
}

// How far the packets have been read, and what later ones are relative to.
pub spec data Reading {
  at: Int = 0,
  address: Address,
  after: SegmentStep = 0,
  packets: Packets = Packets {},
}

// Reads one packet.
pub spec fn Reading.next(self, bytes: [u8]) -> Reading? {
  claim if result is some(next) { 0 <= @at < next.at <= bytes.size and next.after >= @after }

  first = try bytes.get(@at)
  if first < 0x80 {
    packets = Packets { ..@packets, bits: @packets.bits + bits_of(first) }
    return Reading { ..self, at: @at + 1, packets }
  }

  if first < 0xc0 {
    (change, at) = try short_at(bytes, @at)
    address = @address ^ change
    packets = Packets { ..@packets, targets: @packets.targets + [address] }
    return Reading { ..self, at, address, packets }
  }

  (count, middle) = try short_at(bytes, @at + 1)
  (change, end) = try short_at(bytes, middle)
  (kind, at) = try kind_at(first, bytes, end)
  if @after + count > max_segment_steps { return none }
  detour = Detour { kind, after: @after + count, to: @address ^ change }
  packets = Packets { ..@packets, detours: @packets.detours + [detour] }
  Reading { at, address: detour.to, after: detour.after, packets }
}

// The kind of detour that begins with `first` and has its address just before `at`, and its end.
pub spec fn kind_at(first: u8, bytes: [u8], at: Int) -> (DetourKind, Int)? {
  if first == 0xc0 { return (:interrupt, at) }
  if first == 0xc1 { return (:unpredicted_return, at) }
  if not (0xd0 <= first < 0xe0 and 0 <= at <= bytes.size - 4) { return none }
  (:smash(u32(try wide(bytes[at..at + 4]) * 16 + first % 16)), at + 4)
}

// Reads all of the packets that are left.
pub spec fn Reading.to_end(self, bytes: [u8]) -> Reading? {
  decreases bytes.size - @at
  claim if result is some(end) { end.at == bytes.size and end.after >= @after }

  if @at == bytes.size { return self }
  (try @next(bytes)).to_end(bytes)
}

pub spec fn marker_of(bytes: [u8]) -> Marker? {
  opaque

  if bytes.size != 22 or bytes[0] != 0xff { return none }
  address = try wide(bytes[1..6])
  step = try wide(bytes[6..15])
  fingerprint = try wide(bytes[15..20])
  number = try wide(bytes[20..22])
  if address > u32.max_value() or fingerprint > u32.max_value() { return none }
  Marker { start: Position { step, address: u32(address) }, fingerprint: u32(fingerprint), number }
}

// None of the bytes begins a marker or ends a seal.
pub spec fn has_no_delimiter(bytes: [u8]) -> Bool {
  every byte in bytes { byte < 0xfe }
}

// The bytes are one sound segment, which says this.
pub spec fn is_segment(bytes: [u8], contents: Contents) -> Bool {
  contents_of(bytes) == contents and has_no_delimiter(bytes[1..bytes.size - 1])
}

// What the bytes from a marker to a seal say. It's none if they're damaged.
pub spec fn contents_of(bytes: [u8]) -> Contents? {
  opaque

  claim if result is not none {
    32 <= bytes.size <= max_segment_size and bytes[0] == 0xff and bytes[bytes.size - 1] == 0xfe
  }

  if not (32 <= bytes.size <= max_segment_size) or bytes[bytes.size - 1] != 0xfe { return none }
  seal = bytes.size - 10
  if try wide(bytes[seal + 4..seal + 9]) != crc32_of(0, bytes[..seal + 4]) { return none }
  marker = try marker_of(bytes[..22])
  read = try Reading { address: marker.start.address }.to_end(bytes[22..seal])
  steps = try wide(bytes[seal..seal + 3])
  if not (read.after <= steps <= max_segment_steps) { return none }
  if marker.start.step + steps > Int.max_value() { return none }
  Contents { marker, packets: read.packets, steps, ending: try Ending.all.get(bytes[seal + 3]) }
}

pub spec fn bits_of(byte: u8) -> [Bool] {
  claim result.size == 7 and every at in 0..7 { result[at] == ((byte >> at) & 1 == 1) }

  range_list(0, 7).map(at => (byte >> at) & 1 == 1)
}

pub spec fn unpacked(bytes: [u8]) -> [Bool] {
  claim result.size == 7 * bytes.size

  last = bytes.last() else return []
  unpacked(bytes[..bytes.size - 1]) + bits_of(last)
}

pub proof fn bit_is_in_its_byte(bytes: [u8], at: Int) {
  require 0 <= at < 7 * bytes.size
  claim unpacked(bytes)[at] == ((bytes[at / 7] >> (at % 7)) & 1 == 1)

  if at < 7 * (bytes.size - 1) { bit_is_in_its_byte(bytes[..bytes.size - 1], at) }
}
