// Records a run with no trace port, by keeping only its newest path, until a trigger freezes it.

must only panic explicitly

import ./packets { Position, Step }
import ./predictor { Predictor }
import ./program { Address, Flow, Program }
import ./recorder { ImpossibleStep, can_lead }
import ./ring { Capacity, Ring }

pub data Triggers {
  // Fires when the instruction at this address has run.
  address: Address? = none,

  // Fires when a return goes anywhere but back to its own call or interrupt, if that's among the
  // newest 32.
  smashed_return: Bool = false,

  // How many more instructions are recorded after the first firing. The history then freezes. It
  // does so sooner if going on would overwrite the instruction that fired.
  further_steps: Size = 0,
}

// The instruction of this step fired a trigger. If it fired both, it counts as a smashed return.
pub data Firing { step: Step, cause: FiringCause }
pub type FiringCause = address | smashed_return(SmashedReturn)

// The return should have gone to `expected`.
pub data SmashedReturn { expected: Address, to: Address }

// A frozen history has been `left_behind` once any instruction or interrupt has come after it.
type Phase = recording | frozen | left_behind

pub type History {
  ring: Ring,
  triggers: Triggers,
  pub readonly position: Position,
  pub readonly firing: Firing? = none,  // The first one.
  phase: Phase = :recording,
  predictor: Predictor = Predictor.new(),  // A segment's own would forget its calls at each marker.
}
  claim @phase is :left_behind or @ring.position == @position

// Starts the history of a machine that's about to run the instruction at `address`.
pub fn History.new(
  program: Program,
  address: Address,
  capacity: Capacity,
  triggers: Triggers = Triggers {},
) -> History {
  position = Position { step: 0, address }
  History { ring: Ring.new(program, address, capacity), triggers, position }
}

// Whether it has stopped recording the path. It still counts steps, and refuses impossible ones.
pub fn History.is_frozen(self) -> Bool { @phase is not :recording }

// Records that the next instruction ran, and that the machine goes on from `next`.
pub inline fn History.ran(edit self, next: Address) fails ImpossibleStep {
  from = @position.address
  flow = @ring.program.flow_at(from) else fail ImpossibleStep { from, to: next }
  if not can_lead(flow, from + 1, next) { fail ImpossibleStep { from, to: next } }
  step = @position.step.checked_add(1) else panic("no run has 2^63 instructions")
  if @make_room() {
    @ring.ran(flow, next)
    if @firing is none and @triggers.watch(edit @predictor, flow, from, next) is some(cause) {
      @firing = Firing { step: @position.step, cause }
    }

    if @firing is some(firing) and @position.step - firing.step == @triggers.further_steps {
      @phase = :frozen
    }
  } else {
    @phase = :left_behind
  }

  @position = Position { step, address: next }
}

// Records that an interrupt came before the next instruction, and moved the machine to `handler`.
pub fn History.interrupted(edit self, handler: Address) {
  if @make_room() {
    @ring.interrupted(handler)
    @predictor.push(@position.address)
  } else {
    @phase = :left_behind
  }

  @position.address = handler
}

// Returns a trace of at most the capacity, for `decode` or a Decoder.
pub fn History.snapshot(self) -> List<u8> {
  claim result.size <= @ring.capacity

  @ring.snapshot(if @phase is :left_behind { @position } else { none })
}

// Returns whether the next instruction or interrupt is to be recorded.
inline fn History.make_room(edit self) -> Bool {
  @phase is :recording and (@ring.is_ready() or @ring.get_ready(keep: @firing?.step))
}

// Follows the instruction at `from`, and returns why it fires a trigger, if it does.
inline fn Triggers.watch(
  self,
  edit predictor: Predictor,
  flow: Flow,
  from: Address,
  next: Address,
) -> FiringCause? {
  if flow is :call(_) | :call_indirect { predictor.push(from + 1) }
  if flow is :ret and predictor.pop() is some(expected) and expected != next and @smashed_return {
    return :smashed_return(SmashedReturn { expected, to: next })
  }

  if @address == from { :address } else { none }
}
