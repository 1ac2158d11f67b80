// What a trace's bytes mean, for claims to refer to. core/packets.stet describes the format.

import ../core/packets { Detour, Ending, Position, SegmentNumber, SegmentStep }
import ../core/program { Address }

// What a segment's packets say, with a bit for each branch and for any padding after the last.
pub spec data Packets {
  bits: List<Bool> = [],
  targets: List<Address> = [],
  detours: List<Detour> = [],
}

// All that a segment says.
pub spec data Contents {
  start: Position,
  fingerprint: u32,
  number: SegmentNumber,
  steps: SegmentStep,
  ending: Ending,
  packets: Packets,
}

pub spec fn bits_of(byte: u8) -> [Bool] {
  claim result.size == 7 and every at in 0..7 { result[at] == ((byte >> at) & 1 == 1) }

  range_list(0, 7).map(at => (byte >> at) & 1 == 1)
}

pub spec fn unpacked(bytes: [u8]) -> [Bool] {
  claim result.size == 7 * bytes.size

  last = bytes.last() else return []
  unpacked(bytes[..bytes.size - 1]) + bits_of(last)
}

pub proof fn bit_is_in_its_byte(bytes: [u8], at: Int) {
  require 0 <= at < 7 * bytes.size
  claim unpacked(bytes)[at] == ((bytes[at / 7] >> (at % 7)) & 1 == 1)

  if at < 7 * (bytes.size - 1) { bit_is_in_its_byte(bytes[..bytes.size - 1], at) }
}
