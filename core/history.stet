// Records a run with no trace port, by keeping only its newest path.

must only panic explicitly

import ./packets { Position }
import ./program { Address, Program }
import ./recorder { ImpossibleStep, can_lead }
import ./ring { Capacity, Ring }

pub type History { ring: Ring, pub readonly position: Position }

// Starts the history of a machine that's about to run the instruction at `address`.
pub fn History.new(program: Program, address: Address, capacity: Capacity) -> History {
  History { ring: Ring.new(program, address, capacity), position: Position { step: 0, address } }
}

// Records that the next instruction ran, and that the machine goes on from `next`.
pub inline fn History.ran(edit self, next: Address) fails ImpossibleStep {
  from = @position.address
  flow = @ring.program.flow_at(from) else fail ImpossibleStep { from, to: next }
  if not can_lead(flow, from + 1, next) { fail ImpossibleStep { from, to: next } }
  step = @position.step.checked_add(1) else panic("no run has 2^63 instructions")
  if not @ring.is_ready() { @ring.get_ready() }
  @ring.ran(flow, next)
  @position = Position { step, address: next }
}

// Records that an interrupt came before the next instruction, and moved the machine to `handler`.
pub fn History.interrupted(edit self, handler: Address) {
  if not @ring.is_ready() { @ring.get_ready() }
  @ring.interrupted(handler)
  @position.address = handler
}

// Returns a trace of at most the capacity, for `decode` or a Decoder.
pub fn History.snapshot(self) -> List<u8> { @ring.snapshot() }
