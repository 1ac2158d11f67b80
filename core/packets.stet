// The trace's format. A trace is a series of segments, each of which can be decoded by itself: a
// marker, any number of packets, and a seal. numbers.stet describes wide and short numbers.
//
//   marker     0xff, then as wide numbers: the address of the next instruction (5 bytes), how many
//              instructions have run (9), the program's fingerprint (5), and the segment's
//              number (2)
//   branches   0bbbbbbb, for seven conditional branches, lowest bit first, with 1 for taken
//   target     an address, for an indirect jump or call
//   interrupt  0xc0, a count, and the handler's address
//   return     0xc1, a count, and the address that it went to, if that wasn't the predicted one
//   smash      1101eeee, a count and an address as for a return, and a wide number (4 bytes). It's
//              a smashed return whose call came before the marker. The address that it should have
//              gone to has eeee as its lowest four bits, and the wide number as the rest
//   seal       as wide numbers: how many instructions the segment has (3 bytes), why it ended (1),
//              and the CRC-32 of all of the segment's earlier bytes (5); then 0xfe
//
// A packet's address is a short number: its XOR with the segment's previous address, which at first
// is the marker's. Interrupts and recorded returns are called detours, since the code doesn't say
// where they happen. A detour's count does: it's a short number of the instructions that came
// before it, less those that came before the segment's previous detour.
//
// The code says whether a bit or a target is needed next, so bits needn't be sent in step with the
// other packets. They wait until there are seven, and only a segment's last byte of them is padded.
//
// A history's snapshot is a trace too. If some of its path was overwritten, it starts with an empty
// segment at step 0, whose seal says so. If the run went on after a freeze, the path's last seal
// says that, and an empty segment follows with the machine's position.

must not panic

import crc { crc32, crc32_of, crc32_of_concatenation }
import ../model/format {
  Contents, Marker, Packets, Reading, bits_of, contents_of, is_segment, marker_of, unpacked,
}
import ../model/writing { adds_packet, adds_seal, is_open_segment, renumbers, short_moves }
import ./numbers { max_short_size, put_short, put_wide, read_short, read_wide, short_size }
import ./predictor { max_depth }
import ./program { Address }

pub const marker_byte: u8 = 0xff
pub const seal_byte: u8 = 0xfe
const interrupt_byte: u8 = 0xc0
const return_byte: u8 = 0xc1
const smash_byte: u8 = 0xd0

// Each field of a marker has a width in bytes, and starts where the one before it stops.
const address_width = 5
const first_step_width = 9
const fingerprint_width = 5
const number_width = 2

const address_at = 1  // After `marker_byte`.
const first_step_at = address_at + address_width
const fingerprint_at = first_step_at + first_step_width
const number_at = fingerprint_at + fingerprint_width
pub const marker_size = number_at + number_width

// So does each field of a seal, counting from the seal's own start.
const steps_width = 3
const ending_width = 1
const checksum_width = 5

const steps_at = 0
const ending_at = steps_at + steps_width
const checksum_at = ending_at + ending_width
pub const seal_size = checksum_at + checksum_width + 1  // With `seal_byte`.

pub const branches_per_byte = 7
pub const max_target_size = max_short_size
pub const max_detour_size = 1 + 2 * max_short_size
pub const max_ending_size = 1 + seal_size  // The last few branches, and the seal.

// A smash is this much longer than another detour. These bytes don't count towards the marker
// interval, or they would add markers. With a fifth, a few segments full of smashes could be so
// long that overwriting one left the smallest history less than half full.
pub const expected_size = 4

// Even a loop that sends no packets gets markers, and a few bytes can't stand for an endless path.
pub const max_segment_steps = 1 << 20

// A segment's size has a limit too, so that a decoder knows when to stop waiting for a seal. That
// many instructions can't send this much, so it takes a storm of interrupts to reach it. It can
// have a smash for each call that's remembered at its marker.
pub const max_marker_interval = 1 << 24

pub const max_segment_size =
  marker_size + max_marker_interval + max_detour_size + max_depth * expected_size + max_ending_size

// A count of the instructions that have run, which also numbers the next one.
pub type Step = Int where it >= 0
pub type SegmentStep = Int where 0 <= it <= max_segment_steps

// Segments are numbered from 0, and wrap. That shows when one with only interrupts is lost,
// repeated or moved, which the steps wouldn't.
pub type SegmentNumber = Int where 0 <= it < segment_number_count

// There are as many as a marker has room for, at seven bits to a byte.
pub const segment_number_count = 1 << (7 * number_width)

pub fn number_after(number: SegmentNumber) -> SegmentNumber { (number + 1) % segment_number_count }

// Of the other numbers, the half that follow `earlier` count as later than it.
pub fn is_later(number: SegmentNumber, earlier: SegmentNumber) -> Bool {
  1 <= (number - earlier).floor_mod(segment_number_count) <= segment_number_count / 2
}

// The instruction at `address` is next, and `step` others have run before it.
pub data Position { step: Step, address: Address }

// A seal holds the case's position in this list. Only a history's snapshot has the last two.
pub type Ending = continued | overflowed | finished | overwritten | frozen

// A smash holds the address that the return should have gone to.
pub type DetourKind = interrupt | unpredicted_return | smash(Address)

pub fn DetourKind.expected(self) -> Address? {
  if self is :smash(address) { address } else { none }
}

// How many of its packet's bytes don't count towards the marker interval.
pub fn DetourKind.uncounted(self) -> Size {
  if self is :smash(_) { expected_size } else { 0 }
}

fn DetourKind.first_byte(self) -> u8 {
  match self {
    :interrupt => interrupt_byte
    :unpredicted_return => return_byte
    :smash(expected) => smash_byte | u8(expected & 0xf)
  }
}

// `after` counts the segment's instructions before the detour, which leaves out a return itself.
pub data Detour { kind: DetourKind, after: SegmentStep, to: Address }

// Appends one segment to a list, which its owner may empty between calls.
pub type Writer {
  pub readonly bytes_wanted: Size,  // How many more bytes make the segment long enough to end.
  checksum: u32,
  branches: u8 = 0,
  pub readonly branch_count: Int = 0,
  last_address: Address,
  pub readonly last_detour: SegmentStep = 0,
  pub readonly marker: ProofOnly<Marker>,
  pub readonly written: ProofOnly<List<u8>>,
  sent: ProofOnly<Packets> = proof_only(Packets {}),  // All but the branches that are waiting.
} where 0 <= branch_count < branches_per_byte and branches < 0x80

// All that it has been given.
pub spec fn Writer.packets(self) -> Packets {
  Packets { ..@sent, bits: @sent.bits + bits_of(@branches)[..@branch_count] }
}

// What has been written reads back as the marker and the packets that were sent.
pub spec fn Writer.is_sound(self) -> Bool {
  is_open_segment(@written, @marker, @reading())
    and @checksum == crc32_of(0, @written)
    and @branches >> @branch_count == 0
    and @sent.bits.size % branches_per_byte == 0
}

spec fn Writer.reading(self) -> Reading {
  Reading {
    at: @written.size - marker_size,
    address: @last_address,
    after: @last_detour,
    packets: @sent,
  }
}

// It has gone on with the same segment, by the bytes that were added to `out`.
pub spec fn Writer.carries_on(
  self,
  earlier: Writer,
  before: [u8],
  out: [u8],
  uncounted: Int,
) -> Bool {
  out.starts_with(before)
    and @written == earlier.written + out[before.size..]
    and @marker == earlier.marker
    and @bytes_wanted == max(earlier.bytes_wanted - (out.size - before.size - uncounted), 0)
    and (not earlier.is_sound() or @is_sound())
}

// No earlier byte was changed, and no new one could be mistaken for a marker or the end of a seal.
pub spec fn only_packets_added(before: [u8], after: [u8]) -> Bool {
  after.starts_with(before)
    and every at in before.size..after.size { after[at] != marker_byte and after[at] != seal_byte }
}

// Writes the marker.
pub fn Writer.start(
  edit out: List<u8>,
  position: Position,
  fingerprint: u32,
  number: SegmentNumber,
  bytes_wanted: Size,
) -> Writer {
  claim out.size == old out.size + marker_size
  claim result.is_sound() and out == old out + result.written and result.packets() == Packets {}
  claim result.marker == Marker { start: position, fingerprint, number }
  claim result.bytes_wanted == bytes_wanted and result.last_detour == 0

  from = out.size
  out.push(marker_byte)
  put_wide(edit out, position.address, address_width)
  put_wide(edit out, u64(position.step), first_step_width)
  put_wide(edit out, fingerprint, fingerprint_width)
  put_wide(edit out, u64(number), number_width)
  spec marker = Marker { start: position, fingerprint, number }
  spec written = out[from..]
  prove marker_of(written) == marker
  Writer {
    bytes_wanted,
    checksum: crc32(0, out[from..]),
    last_address: position.address,
    marker: proof_only(marker),
    written: proof_only(written),
  }
}

pub inline fn Writer.branch(edit self, edit out: List<u8>, is_taken: Bool) {
  claim out.size == old out.size + Int(old @branch_count == branches_per_byte - 1)
  spec earlier = (old self).packets()

  claim only_packets_added(old out, out)
  claim @carries_on(old self, old out, out, uncounted: 0) and @last_detour == old @last_detour
  claim if (old self).is_sound() {
    @packets() == Packets { ..earlier, bits: earlier.bits + [is_taken] }
  }

  @branches |= u8(Int(is_taken)) << @branch_count
  if @branch_count == branches_per_byte - 1 { @put_branches(edit out) } else { @branch_count += 1 }
}

pub fn Writer.target(edit self, edit out: List<u8>, address: Address) {
  claim old out.size < out.size <= old out.size + max_target_size
  spec earlier = (old self).packets()

  claim only_packets_added(old out, out)
  claim @carries_on(old self, old out, out, uncounted: 0) and @last_detour == old @last_detour
  claim @packets() == Packets { ..earlier, targets: earlier.targets + [address] }

  from = out.size
  put_short(edit out, address ^ @last_address)
  @last_address = address
  @sent = proof_only(Packets { ..@sent, targets: @sent.targets + [address] })
  @account_for(out[from..])
  proof if (old self).is_sound() {
    adds_packet(old @written, @marker, (old self).reading(), out, from, @reading())
  }
}

// How many bytes a detour would add.
pub fn Writer.size_of(self, detour: Detour) -> Size {
  require detour.after >= @last_detour

  count_size = short_size(u32(detour.after - @last_detour))
  1 + count_size + short_size(detour.to ^ @last_address) + detour.kind.uncounted()
}

pub fn Writer.detour(edit self, edit out: List<u8>, detour: Detour) {
  require detour.after >= @last_detour
  spec earlier = (old self).packets()
  spec uncounted = detour.kind.uncounted()

  claim @carries_on(old self, old out, out, uncounted) and @last_detour == detour.after
  claim @packets() == Packets { ..earlier, detours: earlier.detours + [detour] }
  claim old out.size + 3 <= out.size - uncounted <= old out.size + max_detour_size
  claim out.size == old out.size + (old self).size_of(detour)
  claim only_packets_added(old out, out)
  claim out[old out.size] == match detour.kind {
    :interrupt => interrupt_byte
    :unpredicted_return => return_byte
    :smash(expected) => smash_byte + u8(expected % 16)
  }

  claim read_short(out, old out.size + 1) is some((count, middle))
    and count == detour.after - old @last_detour
    and read_short(out, middle) == (detour.to ^ old @last_address, out.size - uncounted)

  from = out.size
  out.push(detour.kind.first_byte())
  put_short(edit out, u32(detour.after - @last_detour))
  spec counted = out
  put_short(edit out, detour.to ^ @last_address)
  if detour.kind is :smash(expected) { put_wide(edit out, expected >> 4, expected_size) }
  proof short_moves(counted, from + 1, out, from + 1)
  (@last_detour, @last_address) = (detour.after, detour.to)
  @sent = proof_only(Packets { ..@sent, detours: @sent.detours + [detour] })
  @account_for(out[from..], uncounted: detour.kind.uncounted())
  proof if (old self).is_sound() {
    adds_packet(old @written, @marker, (old self).reading(), out, from, @reading())
  }
}

// Writes any branches that are waiting, and the seal.
pub fn Writer.end(edit self, edit out: List<u8>, steps: SegmentStep, ending: Ending) {
  claim old out.size + seal_size <= out.size <= old out.size + max_ending_size
  claim out.starts_with(old out)

  // The segment reads back as all that the writer was given.
  claim if (old self).can_end(steps) {
    is_segment(old @written + out[old out.size..], Contents {
      marker: old @marker,
      packets: (old self).packets().padded(),
      steps,
      ending,
    })
  }

  if @branch_count > 0 { @put_branches(edit out) }
  from = out.size
  put_wide(edit out, u64(steps), steps_width)
  put_wide(edit out, u64(Int(ending)), ending_width)
  spec checked = out[from..]
  put_wide(edit out, crc32(@checksum, out[from..]), checksum_width)
  out.push(seal_byte)
  proof if (old self).can_end(steps) {
    seal = out[from..]
    crc32_of_concatenation(0, @written, checked)
    adds_seal(@written, @reading(), seal, Contents {
      marker: @marker,
      packets: @sent,
      steps,
      ending,
    })
  }
}

pub spec fn Writer.can_end(self, steps: Int) -> Bool {
  @is_sound()
    and @written.size + max_ending_size <= max_segment_size
    and @last_detour <= steps <= Int.max_value() - @marker.start.step
}

fn Writer.put_branches(edit self, edit out: List<u8>) {
  claim only_packets_added(old out, out)

  out.push(@branches)
  @sent = proof_only(Packets { ..@sent, bits: @sent.bits + bits_of(@branches) })
  @account_for([@branches])
  (@branches, @branch_count) = (0, 0)
  proof if is_open_segment(old @written, @marker, (old self).reading()) {
    adds_packet(old @written, @marker, (old self).reading(), [old @branches], 0, @reading())
  }
}

fn Writer.account_for(edit self, written: [u8], uncounted: Size = 0) {
  require uncounted <= written.size

  // A checksum can be carried on from that of the earlier bytes.
  proof crc32_of_concatenation(0, @written, written)
  @written = proof_only(@written + written)
  @checksum = crc32(@checksum, written)
  @bytes_wanted = max(@bytes_wanted - (written.size - uncounted), 0)
}

// Appends a copy of a sealed segment, with another number and the checksum to match.
pub fn put_renumbered(edit out: List<u8>, segment: [u8], number: SegmentNumber) {
  require segment.size >= marker_size + seal_size
  claim out.starts_with(old out) and out.size == old out.size + segment.size
  claim if contents_of(segment) is some(contents) and is_segment(segment, contents) {
    is_segment(out[old out.size..], contents.renumbered(number))
  }

  (from, seal) = (out.size, segment.size - seal_size)
  out.extend(segment[..number_at])
  put_wide(edit out, u64(number), number_width)
  out.extend(segment[number_at + number_width..seal + checksum_at])
  put_wide(edit out, crc32(0, out[from..]), checksum_width)
  out.push(seal_byte)
  proof if contents_of(segment) is some(contents) and is_segment(segment, contents) {
    renumbers(segment, contents, out[from..], number)
  }
}

// A segment that has been read, with each kind of packet in a list of its own.
pub data Segment {
  start: Position,
  fingerprint: u32,
  number: SegmentNumber,
  steps: SegmentStep,
  ending: Ending,
  branches: List<u8> = [],
  targets: List<Address> = [],
  detours: List<Detour> = [],
}

pub spec fn Segment.contents(self) -> Contents {
  Contents {
    marker: Marker { start: @start, fingerprint: @fingerprint, number: @number },
    steps: @steps,
    ending: @ending,
    packets: Packets { bits: unpacked(@branches), targets: @targets, detours: @detours },
  }
}

// Reads the bytes from a marker to a seal. Returns none if they're damaged.
pub fn read_segment(bytes: [u8]) -> Segment? {
  claim if result is some(segment) { segment.start.step + segment.steps <= Int.max_value() }
  claim contents_of(bytes) == if result is some(segment) { segment.contents() } else { none }

  proof if bytes.size >= marker_size { unfold marker_of(bytes[..marker_size]) }

  if not (marker_size + seal_size <= bytes.size <= max_segment_size) { return none }
  if bytes[0] != marker_byte or bytes[bytes.size - 1] != seal_byte { return none }
  seal = bytes.size - seal_size
  checksum = try read_wide(bytes, seal + checksum_at, checksum_width)
  if checksum != crc32(0, bytes[..seal + checksum_at]) { return none }

  step = try Int.of(try read_wide(bytes, first_step_at, first_step_width))
  steps = try SegmentStep.of(try Int.of(try read_wide(bytes, seal + steps_at, steps_width)))
  if step > Int.max_value() - steps { return none }
  var segment = Segment {
    start: Position { step, address: try u32.of(try read_wide(bytes, address_at, address_width)) },
    fingerprint: try u32.of(try read_wide(bytes, fingerprint_at, fingerprint_width)),
    number: Int(try read_wide(bytes, number_at, number_width)),
    steps,
    ending: try Ending.all.get(bytes[seal + ending_at]),
  }

  packets = bytes[marker_size..seal]
  var at: Size = 0, address = segment.start.address, after: SegmentStep = 0
  spec opened = segment
  prove marker_of(bytes[..marker_size]) == segment.contents().marker
  while at < packets.size {
    invariant at <= packets.size and after <= steps
    invariant Reading { address: opened.start.address }.to_end(packets)
      == Reading { at, address, after, packets: segment.contents().packets }.to_end(packets)

    first = packets[at]
    if first < 0x80 {
      segment.branches.push(first)
      at += 1
    } else if first == interrupt_byte or first == return_byte or (first & 0xf0) == smash_byte {
      (count, middle) = try read_short(packets, at + 1)
      (change, end) = try read_short(packets, middle)
      if count > steps - after { return none }
      kind = try read_kind(first, packets, end)
      (at, address, after) = (end + kind.uncounted(), address ^ change, after + count)
      segment.detours.push(Detour { kind, after, to: address })
    } else {
      (change, end) = try read_short(packets, at)
      (at, address) = (end, address ^ change)
      segment.targets.push(address)
    }
  }

  segment
}

// Which detour begins with `first`. If it's a smash, its wide number is at `at`.
inline fn read_kind(first: u8, packets: [u8], at: Size) -> DetourKind? {
  if first == interrupt_byte { return :interrupt }
  if first == return_byte { return :unpredicted_return }
  :smash((u32(try read_wide(packets, at, expected_size)) << 4) | u32(first & 0xf))
}
