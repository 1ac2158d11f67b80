// The path that a segment stands for, worked out from the program's instructions one at a time.

import ../core/packets { Detour, Position }
import ../core/predictor { with_caller }
import ../core/program { Address, Program }
import ../core/walk { Interrupt, RecordedReturn }
import ./format { Contents, Packets }

// Where a walk is, what has run, who is waiting for a return, and how many packets it has used.
pub spec data Place {
  address: Address,
  addresses: List<Address> = [],
  callers: List<Address> = [],
  bits: Int = 0,
  targets: Int = 0,
}

// Runs one instruction. A return goes where it's predicted to.
pub spec fn Place.next(self, program: Program, packets: Packets) -> Place? {
  instruction = try program.instruction_at(@address)
  onward = Place { ..self, address: u32(@address + 1), addresses: @addresses + [@address] }
  called = Place { ..onward, callers: with_caller(@callers, onward.address) }
  match instruction {
    :set(_, _) | :compute(_, _, _, _) | :add_constant(_, _) | :load(_, _) | :store(_, _) | :halt =>
      onward
    :branch(_, _, _, target) => {
      address = if try packets.bits.get(@bits) { target } else { onward.address }
      Place { ..onward, address, bits: @bits + 1 }
    }
    :jump(target) => Place { ..onward, address: target }
    :jump_indirect(_) => Place {
      ..onward,
      address: try packets.targets.get(@targets),
      targets: @targets + 1,
    }
    :call(target) => Place { ..called, address: target }
    :call_indirect(_) => Place {
      ..called,
      address: try packets.targets.get(@targets),
      targets: @targets + 1,
    }
    :ret => Place { ..onward, address: try @callers.first(), callers: @callers[1..] }
  }
}

// Runs instructions until `steps` of them have run in all.
pub spec fn Place.run_to(self, program: Program, packets: Packets, steps: Int) -> Place? {
  claim if result is some(place) { place.addresses.size == steps }

  if steps < @addresses.size { return none }
  if steps == @addresses.size { return self }
  (try @run_to(program, packets, steps - 1)).next(program, packets)
}

// Running in two parts is the same as running in one.
pub proof fn runs_in_parts(from: Place, program: Program, packets: Packets, middle: Int, end: Int) {
  require from.addresses.size <= middle <= end
  claim from.run_to(program, packets, end)
    == if from.run_to(program, packets, middle) is some(place) {
      place.run_to(program, packets, end)
    } else {
      none
    }

  if middle < end { runs_in_parts(from, program, packets, middle, end - 1) }
}
