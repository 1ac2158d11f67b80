// Records a run with no trace port, by keeping only its newest path, until a trigger freezes it.

must only panic explicitly

import ../model/finding { segments_in }
import ../model/run { Return, Run, is_possible }
import ../model/snapshot { chain_is_snapshot, is_snapshot }
import ../model/spans { Point, end_of }
import ../model/window { seals_to_chain }
import ./packets { Ending, Position, Step }
import ./predictor { SmashedReturn }
import ./program { Address, ImpossibleStep, Program }
import ./ring { Capacity, Ring }

pub data Triggers {
  // Fires when the instruction at this address has run.
  address: Address? = none,

  // Fires when a return goes anywhere but back to the latest call or interrupt that hasn't yet had
  // a return, if that's among the newest 32. Unwinding or switching stacks can cause that too.
  smashed_return: Bool = false,

  // How many more instructions are recorded after the first firing. The history then freezes. It
  // does so sooner if going on would overwrite the instruction that fired.
  further_steps: Size = 0,
}

// The instruction of this step fired a trigger. If it fired both, it counts as a smashed return.
pub data Firing { step: Step, cause: FiringCause }
pub type FiringCause = address | smashed_return(SmashedReturn)

// A frozen history has been `left_behind` once any instruction or interrupt has come after it.
type Phase = recording | frozen | left_behind

pub type History {
  ring: Ring,
  triggers: Triggers,
  pub readonly position: Position,
  pub readonly firing: Firing? = none,  // The first one.
  phase: Phase = :recording,
  run: ProofOnly<Run>,
}
  claim @run.addresses.size == @position.step and @run.address == @position.address
  // The ring has been given the run up to the freeze, and still has the last of that.
  claim if @phase is :left_behind {
    @run.follows(kept_by(self)) and end_of(@run).events() > end_of(kept_by(self)).events()
  } else {
    @run == kept_by(self)
  }
  claim start_of(self).events() < max(end_of(kept_by(self)).events(), 1)
  claim @ring.is_well_filled()
  // It keeps what fired, and freezes after the further steps, or else for want of space.
  claim if @firing is some(firing) {
    further = @ring.position.step - firing.step - 1
    @ring.holds(firing.step)
      and 0 <= further <= @triggers.further_steps
      and if further == @triggers.further_steps {
        @phase is not :recording
      } else {
        @phase is :recording or @ring.is_nearly_full()
      }
  } else {
    @phase is :recording
  }
  // No alarm is false, and no visit to the address goes by before the first.
  claim if @firing is some(firing) { firing.is_true_to(@run, @triggers) }
  claim every step, address in @run.addresses {
    if @triggers.address == address { @firing is some(firing) and firing.step <= step }
  }

spec fn Firing.is_true_to(self, run: Run, triggers: Triggers) -> Bool {
  match @cause {
    :address => @step < run.addresses.size and triggers.address == run.addresses[@step]
    :smashed_return(SmashedReturn { expected, to }) => triggers.smashed_return
      and expected != to
      and run.returns.has(Return { step: @step, caller: expected, is_remembered: true, to })
  }
}

// For other modules' claims: all that has happened, the part of that before any freeze, and the
// point up to which it has been overwritten.
pub spec fn run_of(history: History) -> Run { history.run }
pub spec fn kept_by(history: History) -> Run { history.ring.window.run }
pub spec fn start_of(history: History) -> Point { history.ring.window.start() }

// What it was made with.
pub spec data Setup { program: Program, capacity: Capacity, triggers: Triggers }

pub spec fn setup_of(history: History) -> Setup {
  Setup {
    program: history.ring.program,
    capacity: history.ring.capacity,
    triggers: history.triggers,
  }
}

// Starts the history of a machine that's about to run the instruction at `address`.
pub fn History.new(
  program: Program,
  address: Address,
  capacity: Capacity,
  triggers: Triggers = Triggers {},
) -> History {
  claim result.run == Run { address }
  claim identical(setup_of(result), Setup { program, capacity, triggers })

  position = Position { step: 0, address }
  History {
    ring: Ring.new(program, address, capacity),
    triggers,
    position,
    run: proof_only(Run { address }),
  }
}

// Whether it has stopped recording the path. It still counts steps, and refuses impossible ones.
pub fn History.is_frozen(self) -> Bool { @phase is not :recording }

// Records that the next instruction ran, and that the machine goes on from `next`.
pub inline fn History.ran(edit self, next: Address) fails ImpossibleStep {
  claim succeeds == is_possible(@ring.program, old @position.address, next)
  claim if succeeds {
    @run == (old @run).ran(@ring.program, next)
  } else {
    identical(self, old self)
  }

  claim @carries_on(old self)

  from = @position.address
  flow = @ring.program.checked_flow(from, next)
  step = @position.step.checked_add(1) else panic("no run has 2^63 instructions")
  smash = @ring.run_predictor.judge(flow, next)
  if @phase is :recording and @ring.make_room(keep: @firing?.step, smash: smash) {
    @ring.ran(flow, next)
    if @firing is none and @triggers.cause_at(from, smash) is some(cause) {
      @firing = Firing { step: @position.step, cause }
    }

    if @firing is some(firing) and @position.step - firing.step == @triggers.further_steps {
      @phase = :frozen
    }
  } else {
    @phase = :left_behind
  }

  @position = Position { step, address: next }
  @run = proof_only(@run.ran(@ring.program, next))
}

// Records that an interrupt came before the next instruction, and moved the machine to `handler`.
pub fn History.interrupted(edit self, handler: Address) {
  claim @run == (old @run).interrupted(handler) and @carries_on(old self)

  if @phase is :recording and @ring.make_room(keep: @firing?.step) {
    @ring.interrupted(handler)
  } else {
    @phase = :left_behind
  }

  @position.address = handler
  @run = proof_only(@run.interrupted(handler))
}

// Nothing changes its setup, its first firing, or a path that's frozen.
spec fn History.carries_on(self, earlier: History) -> Bool {
  identical(setup_of(self), setup_of(earlier))
    and (earlier.firing is none or @firing == earlier.firing)
    and (not earlier.is_frozen() or (@is_frozen() and identical(@ring, earlier.ring)))
}

// Returns a trace of at most the capacity, for `decode` or a Decoder.
pub fn History.snapshot(self) -> List<u8> {
  claim is_snapshot(segments_in(result), @ring.program, start_of(self), kept_by(self), @run)
  claim result.size <= @ring.capacity
  claim if @ring.has_overwritten or @ring.is_nearly_full() { 2 * result.size >= @ring.capacity }

  spec ending = if @phase is :left_behind { Ending.frozen } else { Ending.finished }
  spec spans = @ring.window.spans(@ring.program, ending)
  proof seals_to_chain(@ring.window, @ring.program, ending)
  proof chain_is_snapshot(spans, @ring.program, @ring.first_address, kept_by(self), @run)
  @ring.snapshot(if @phase is :left_behind { @position } else { none })
}

// Why the instruction at `from` fires a trigger, if it does.
inline fn Triggers.cause_at(self, from: Address, smash: SmashedReturn?) -> FiringCause? {
  if @smashed_return and smash is some(found) { return :smashed_return(found) }
  if @address == from { :address } else { none }
}
