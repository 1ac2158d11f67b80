// Rebuilds one segment's path, by walking the program's code alongside its packets.

must not panic

import ../model/format { Packets, bit_is_in_its_byte }
import ../model/path {
  Path, Place, Progress, detours_come_in_time, runs_in_parts, through_detours, walk_of,
}
import ./packets { Position, Segment, SegmentStep, Step, branches_per_byte }
import ./predictor { Predictor }
import ./program { Address, Program }

// A part of the path with nothing missing from it.
pub data Stretch {
  first_step: Step,
  addresses: List<Address>,  // `addresses[i]` is where the instruction of step `first_step + i` is.
  interrupts: List<Interrupt> = [],
  returns: List<RecordedReturn> = [],
}

pub spec fn path_of(stretch: Stretch) -> Path {
  Path {
    first_step: stretch.first_step,
    addresses: stretch.addresses,
    interrupts: stretch.interrupts,
    returns: stretch.returns,
  }
}

// The interrupt came just before `step`, when the instruction at `from` was about to run.
pub data Interrupt { step: Step, from: Address, handler: Address }

// The return at `step` went to `to`. If it has a `predicted` address, it should have gone there, so
// the stack was unwound, switched or overwritten. Otherwise it went back to a call from before the
// last marker, or else it has no call among the run's newest 32.
pub data RecordedReturn { step: Step, predicted: Address?, to: Address }

// At least this many addresses are written at a time, so that most blocks take one store and no
// loop.
const lanes = 8

// How far a walk has got, in the code and in each of the segment's lists.
type Cursor {
  address: Address,
  steps: SegmentStep = 0,
  branches: SegmentStep = 0,
  targets: SegmentStep = 0,
} where branches <= steps and targets <= steps

spec fn Cursor.place(self, predictor: Predictor, addresses: [Address]) -> Place {
  require @steps <= addresses.size

  Place {
    address: @address,
    addresses: addresses[..@steps],
    callers: predictor.callers(),
    bits: @branches,
    targets: @targets,
  }
}

// Returns the segment's path and the position after it, or none if its packets don't fit the code.
internal fn walk(program: Program, segment: Segment) -> (Stretch, Position)? {
  claim if result is some(found) {
    found.0.first_step == segment.start.step
      and found.0.addresses.size == segment.steps
      and found.1.step == segment.start.step + segment.steps
  }

  // It gives just what the plain walk through the program's instructions does.
  claim (result is none) == (walk_of(program, segment.contents()) is none)
  claim if result is some((stretch, position))
      and walk_of(program, segment.contents()) is some(end) {
    path_of(stretch) == end.path() and position.address == end.place.address
  }

  spec packets = segment.contents().packets
  proof unfold walk_of(program, segment.contents())
  first_step = segment.start.step
  if first_step > Int.max_value() - segment.steps { return none }
  var stretch = Stretch { first_step, addresses: List.filled(segment.steps + lanes, u32(0)) }
  var cursor = Cursor { address: segment.start.address }, predictor = Predictor.new()
  for count, detour in segment.detours {
    invariant through_detours(program, segment.start, packets, count) == Progress {
      start: segment.start,
      place: cursor.place(predictor, stretch.addresses),
      interrupts: stretch.interrupts,
      returns: stretch.returns,
    }

    proof detours_come_in_time(program, segment.start, packets, count + 1)
    if detour.after > segment.steps { return none }
    cursor =
      try advance(program, segment, cursor, detour.after, edit predictor, edit stretch.addresses)
    step = first_step + detour.after
    spec reached = Progress {
      start: segment.start,
      place: cursor.place(predictor, stretch.addresses),
      interrupts: stretch.interrupts,
      returns: stretch.returns,
    }

    prove through_detours(program, segment.start, packets, count + 1)
      == reached.detoured(program, detour)
    match detour.kind {
      :interrupt => {
        predictor.push(cursor.address)
        stretch.interrupts.push(Interrupt { step, from: cursor.address, handler: detour.to })
      }
      :unpredicted_return | :smash(_) => {
        if detour.after == segment.steps or program.flow_at(cursor.address) != :ret { return none }
        stretch.addresses[detour.after] = cursor.address
        cursor.steps = detour.after + 1
        predicted = predictor.pop() else detour.kind.expected()
        stretch.returns.push(RecordedReturn { step, predicted, to: detour.to })
      }
    }

    cursor.address = detour.to
  }

  cursor =
    try advance(program, segment, cursor, segment.steps, edit predictor, edit stretch.addresses)
  if cursor.targets != segment.targets.size { return none }
  if cursor.branches.ceil_div(branches_per_byte) != segment.branches.size { return none }
  stretch.addresses.truncate(segment.steps)
  (stretch, Position { step: first_step + segment.steps, address: cursor.address })
}

// Walks a block at a time, with every return going where it's predicted to, until `limit` of the
// segment's instructions have run. It writes their addresses, and scribbles on a few after them.
simd fn advance(
  program: Program,
  segment: Segment,
  from: Cursor,
  limit: SegmentStep,
  edit predictor: Predictor,
  edit addresses: [Address],
) -> Cursor? {
  require limit + lanes <= addresses.size
  spec packets = segment.contents().packets
  spec start = from.place(old predictor, old addresses)

  claim if result is some(cursor) { from.steps <= limit and cursor.steps == limit }
  claim if from.steps <= limit {
    start.run_to(program, packets, limit)
      == if result is some(cursor) { cursor.place(predictor, addresses) } else { none }
  }

  if from.steps > limit { return none }
  var address = from.address, steps = from.steps, branches = from.branches, targets = from.targets
  while steps < limit {
    spec here = Place {
      address,
      addresses: addresses[..steps],
      callers: predictor.callers(),
      bits: branches,
      targets,
    }

    invariant from.steps <= steps <= limit
    invariant start.run_to(program, packets, limit) == here.run_to(program, packets, limit)

    proof runs_in_parts(here, program, packets, steps + 1, limit)
    block = try program.block_at(address)
    size = min(Int(block.size), limit - steps)
    proof runs_straight(here, program, packets, min(size, block.size - 1))
    proof runs_in_parts(here, program, packets, steps + size, limit)
    write_run(edit addresses[steps..], address, size)
    prove addresses[..steps + size] == here.addresses + consecutive(address, size)
    steps += size
    address += u32(size)
    if size < block.size { break }

    match block.exit {
      :onward => {}
      :branch(target) => {
        proof if branches < packets.bits.size { bit_is_in_its_byte(segment.branches, branches) }
        byte = try segment.branches.get(branches / branches_per_byte)
        is_taken = (byte >> (branches % branches_per_byte)) & 1 == 1
        address = if is_taken { target } else { address }
        branches += 1
      }
      :jump(target) => address = target
      :jump_indirect => {
        address = try segment.targets.get(targets)
        targets += 1
      }
      :call(target) => {
        predictor.push(address)
        address = target
      }
      :call_indirect => {
        predictor.push(address)
        address = try segment.targets.get(targets)
        targets += 1
      }
      :ret => address = try predictor.pop()
    }
  }

  Cursor { address, steps, branches, targets }
}

// Writes `size` consecutive addresses. The spare ones after them may wrap, and are never kept.
inline fn write_run(edit addresses: [Address], first: Address, size: SegmentStep) {
  require size + lanes <= addresses.size
  claim every at in 0..size { addresses[at] == first +% u32(at) }

  for k in 0..lanes { addresses[k] = first +% u32(k) }
  for at in lanes..size { addresses[at] = first +% u32(at) }
}

spec fn consecutive(first: Address, size: Int) -> [Address] {
  require size >= 0 and first + size <= u32.max_value()
  claim result.size == size and every at in 0..size { result[at] == first + at }

  if size == 0 { [] } else { consecutive(first, size - 1) + [u32(first + size - 1)] }
}

// Instructions that only go onward run one after another, and use no packets.
proof fn runs_straight(from: Place, program: Program, packets: Packets, size: Int) {
  require size >= 0 and from.address + size <= u32.max_value()
  require every address in Int(from.address)..from.address + size {
    program.flow(address) == :onward
  }

  claim from.run_to(program, packets, from.addresses.size + size) == Place {
    ..from,
    address: u32(from.address + size),
    addresses: from.addresses + consecutive(from.address, size),
  }

  if size > 0 { runs_straight(from, program, packets, size - 1) }
}
