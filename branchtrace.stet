// Records a program's whole path in about a bit per branch, and rebuilds every executed instruction
// from the trace and the code.

pub module

import ./core/machine
import ./core/program

// The machine and its code.
pub type Address = program.Address
pub type Register = program.Register
pub type Operation = program.Operation
pub type Comparison = program.Comparison
pub type Instruction = program.Instruction
pub type Program = program.Program
pub type ProgramTooLong = program.ProgramTooLong
pub type Machine = machine.Machine
pub type Stop = machine.Stop
pub const stack_pointer: Register = machine.stack_pointer
