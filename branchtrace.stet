// Records a program's whole path in about a bit per branch, and rebuilds every executed instruction
// from the trace and the code.

pub module

must only panic explicitly

import ./core/decoder
import ./core/history
import ./core/machine
import ./core/packets
import ./core/predictor
import ./core/program
import ./core/recorder
import ./core/rig as rigs
import ./core/ring
import ./core/walk
import ./model/decoding { decoding_of, joined }
import ./model/finding { segments_in, total_steps }

// The machine and its code.
pub type Address = program.Address
pub type Register = program.Register
pub type Operation = program.Operation
pub type Comparison = program.Comparison
pub type Instruction = program.Instruction
pub type Program = program.Program
pub type ProgramTooLong = program.ProgramTooLong
pub type Machine = machine.Machine
pub type Stop = machine.Stop
pub const stack_pointer: Register = machine.stack_pointer

// Recording.
pub type Recorder = recorder.Recorder
pub type Options = recorder.Options
pub type BufferSize = recorder.BufferSize
pub type MarkerInterval = recorder.MarkerInterval
pub type ImpossibleStep = program.ImpossibleStep
pub type Position = packets.Position
pub type Step = packets.Step
pub type Rig = rigs.Rig
pub type Timer = rigs.Timer
pub type Period = rigs.Period

// Runs the machine until it stops, or for `max_steps` instructions, and returns the trace. To drive
// the machine or the port yourself, use a Recorder.
pub fn record(edit machine: Machine, max_steps: Size, rig: Rig = Rig {}) -> List<u8> {
  rigs.record(edit machine, max_steps, rig)
}

// Recording only the newest path, with no port.
pub type History = history.History
pub type Capacity = ring.Capacity
pub type Triggers = history.Triggers
pub type Firing = history.Firing
pub type FiringCause = history.FiringCause
pub type SmashedReturn = predictor.SmashedReturn

// Runs the machine until it stops, or for `max_steps` instructions, even if the history freezes
// first. The history that it returns has a `snapshot()`, and a `firing` if a trigger fired.
pub fn record_history(
  edit machine: Machine,
  max_steps: Size,
  capacity: Capacity,
  triggers: Triggers = Triggers {},
  timer: Timer? = none,
) -> History {
  rigs.record_history(edit machine, max_steps, capacity, triggers, timer)
}

// Decoding.
pub type Decoder = decoder.Decoder
pub type DecodeError = decoder.DecodeError
pub type Piece = decoder.Piece
pub type Stretch = walk.Stretch
pub type Interrupt = walk.Interrupt
pub type RecordedReturn = walk.RecordedReturn
pub type Gap = decoder.Gap
pub type GapCause = decoder.GapCause
pub type PathTooLong = decoder.PathTooLong

// Decodes a whole trace. An unbroken one gives a single stretch, and then its end. A few dozen
// bytes can stand for a million instructions, and each takes 4 bytes here. So it fails as soon as
// the path would have more than `max_steps`. A Decoder has no such limit.
pub fn decode(program: Program, trace: [u8], max_steps: Size = 100_000_000) -> List<Piece>
    fails DecodeError | PathTooLong {
  spec whole = decoding_of(program, trace)

  claim terminates
  claim never panics
  claim if succeeds {
    decoder.parts_of(result) == joined(whole.closed()) and whole.refusals == 0
  }

  claim if fails DecodeError(_) { whole.refusals > 0 }
  claim if fails PathTooLong(_) { whole.step > max_steps }
  claim if succeeds { total_steps(segments_in(trace)) <= max_steps }

  decoder.decode(program, trace, max_steps)
}
