// The path that a segment stands for, worked out from the program's instructions one at a time.

import ../core/packets { Detour, Position }
import ../core/predictor { with_caller, without_caller }
import ../core/program { Address, Program }
import ../core/walk { Interrupt, RecordedReturn }
import ./format { Contents, Packets }

// Where a walk is, what has run, who is waiting for a return, and how many packets it has used.
pub spec data Place {
  address: Address,
  addresses: List<Address> = [],
  callers: List<Address> = [],
  bits: Int = 0,
  targets: Int = 0,
}

// Runs one instruction. A return goes where it's predicted to.
pub spec fn Place.next(self, program: Program, packets: Packets) -> Place? {
  instruction = try program.instruction_at(@address)
  onward = Place { ..self, address: u32(@address + 1), addresses: @addresses + [@address] }
  called = Place { ..onward, callers: with_caller(@callers, onward.address) }
  match instruction {
    :set(_, _) | :compute(_, _, _, _) | :add_constant(_, _) | :load(_, _) | :store(_, _) | :halt =>
      onward
    :branch(_, _, _, target) => {
      address = if try packets.bits.get(@bits) { target } else { onward.address }
      Place { ..onward, address, bits: @bits + 1 }
    }
    :jump(target) => Place { ..onward, address: target }
    :jump_indirect(_) => Place {
      ..onward,
      address: try packets.targets.get(@targets),
      targets: @targets + 1,
    }
    :call(target) => Place { ..called, address: target }
    :call_indirect(_) => Place {
      ..called,
      address: try packets.targets.get(@targets),
      targets: @targets + 1,
    }
    :ret => Place { ..onward, address: try @callers.first(), callers: @callers[1..] }
  }
}

// Runs instructions until `steps` of them have run in all.
pub spec fn Place.run_to(self, program: Program, packets: Packets, steps: Int) -> Place? {
  claim if result is some(place) { place.addresses.size == steps }

  if steps < @addresses.size { return none }
  if steps == @addresses.size { return self }
  (try @run_to(program, packets, steps - 1)).next(program, packets)
}

// A walk that takes detours too. `start` is its marker's position.
pub spec data Progress {
  start: Position,
  place: Place,
  interrupts: List<Interrupt> = [],
  returns: List<RecordedReturn> = [],
}

pub spec fn Progress.at(start: Position) -> Progress {
  Progress { start, place: Place { address: start.address } }
}

// The number of the instruction that's next.
pub spec fn Progress.step(self) -> Int { @start.step + @place.addresses.size }

pub spec fn Progress.run_to(self, program: Program, packets: Packets, steps: Int) -> Progress? {
  Progress { ..self, place: try @place.run_to(program, packets, steps) }
}

// Takes an interrupt, or runs a return that wasn't predicted.
pub spec fn Progress.detoured(self, program: Program, detour: Detour) -> Progress? {
  step = @step()
  Place { address, addresses, callers, .. } = @place
  if step > Int.max_value() { return none }
  match detour.kind {
    :interrupt => Progress {
      ..self,
      place: Place { ..@place, address: detour.to, callers: with_caller(callers, address) },
      interrupts: @interrupts + [Interrupt { step, from: address, handler: detour.to }],
    }
    :unpredicted_return | :smash(_) => {
      if program.instruction_at(address) != :ret { return none }
      named: Address? = if detour.kind is :smash(expected) { expected } else { none }
      predicted = callers.first() else named
      Progress {
        ..self,
        place: Place {
          ..@place,
          address: detour.to,
          addresses: addresses + [address],
          callers: without_caller(callers),
        },
        returns: @returns + [RecordedReturn { step, predicted, to: detour.to }],
      }
    }
  }
}

// Walks from a marker until it has taken `count` detours.
pub spec fn through_detours(
  program: Program,
  start: Position,
  packets: Packets,
  count: Int,
) -> Progress? {
  require 0 <= count <= packets.detours.size
  claim if result is some(progress) { progress.start == start }

  if count == 0 { return Progress.at(start) }
  detour = packets.detours[count - 1]
  before = try through_detours(program, start, packets, count - 1)
  (try before.run_to(program, packets, detour.after)).detoured(program, detour)
}

// Walks from a marker through all of the detours, until `steps` instructions have run.
pub spec fn walked(program: Program, start: Position, packets: Packets, steps: Int) -> Progress? {
  (try through_detours(program, start, packets, packets.detours.size)).run_to(
    program, packets, steps,
  )
}

// A Stretch, of any length.
pub spec data Path {
  first_step: Int,
  addresses: List<Address> = [],
  interrupts: List<Interrupt> = [],
  returns: List<RecordedReturn> = [],
}

pub spec fn Path.end_step(self) -> Int { @first_step + @addresses.size }

pub spec fn Path.has_step(self, step: Int) -> Bool { @first_step <= step < @end_step() }

pub spec fn Path.then(self, more: Path) -> Path {
  Path {
    first_step: @first_step,
    addresses: @addresses + more.addresses,
    interrupts: @interrupts + more.interrupts,
    returns: @returns + more.returns,
  }
}

pub spec fn Progress.path(self) -> Path {
  Path {
    first_step: @start.step,
    addresses: @place.addresses,
    interrupts: @interrupts,
    returns: @returns,
  }
}

// Walks a whole segment. It's none unless the code uses up the packets, apart from any padding.
pub spec fn walk_of(program: Program, segment: Contents) -> Progress? {
  opaque

  claim if result is some(end) {
    end.start == segment.marker.start
      and end.place.addresses.size == segment.steps
      and end.step() <= Int.max_value()
  }

  packets = segment.packets
  end = try walked(program, segment.marker.start, packets, segment.steps)
  if end.step() > Int.max_value() or end.place.targets != packets.targets.size { return none }
  if not (0 <= packets.bits.size - end.place.bits < 7) { return none }
  end
}

// A walk that finishes got through each of its detours in time.
pub proof fn detours_come_in_time(program: Program, start: Position, packets: Packets, count: Int) {
  require 0 <= count <= packets.detours.size
  decreases packets.detours.size - count
  claim if through_detours(program, start, packets, packets.detours.size) is some(end) {
    through_detours(program, start, packets, count) is some(middle)
      and middle.place.addresses.size <= end.place.addresses.size
  }

  if count < packets.detours.size { detours_come_in_time(program, start, packets, count + 1) }
}

// Running in two parts is the same as running in one.
pub proof fn runs_in_parts(from: Place, program: Program, packets: Packets, middle: Int, end: Int) {
  require from.addresses.size <= middle <= end
  claim from.run_to(program, packets, end)
    == if from.run_to(program, packets, middle) is some(place) {
      place.run_to(program, packets, end)
    } else {
      none
    }

  if middle < end { runs_in_parts(from, program, packets, middle, end - 1) }
}
