// The invented machine's instructions, and a program made of them.
//
// Each instruction takes one address. Code is separate from data, and can't be changed as it runs.

pub type Address = u32
pub type Register = u8 where it < 16

// Arithmetic is on unsigned 32-bit words, and wraps.
pub type Operation =
  | add
  | subtract
  | multiply
  | divide
  | remainder
  | bit_and
  | bit_xor
  | shift_right

pub type Comparison = equal | not_equal | less | at_least

// An instruction's first register receives its result, if it has one.
pub type Instruction =
  | set(Register, u32)
  | compute(Operation, Register, Register, Register)
  | add_constant(Register, i32)
  | load(Register, Register)   // The second register holds the word's place in memory.
  | store(Register, Register)  // So does this one's, and the first holds the value.
  | branch(Comparison, Register, Register, Address)
  | jump(Address)
  | jump_indirect(Register)
  | call(Address)
  | call_indirect(Register)
  | ret  // It ends an interrupt's handler, as well as a function.
  | halt

pub data ProgramTooLong {}

ProgramTooLong is Shown {
  fn text(self) -> Text { "the program doesn't fit below the highest address" }
}

// The address after the last instruction has to exist too, since the machine can arrive there.
// Copies of a Program share its code.
pub type Program { pub readonly base: Address, instructions: Frozen<List<Instruction>> }
  where Int(base) + instructions.size <= u32.max_value()

// Places the instructions at consecutive addresses, starting at `base`.
pub fn Program.new(base: Address, instructions: [Instruction]) -> Program fails ProgramTooLong {
  claim fails == (Int(base) + instructions.size > u32.max_value())

  if Int(base) + instructions.size > u32.max_value() { fail ProgramTooLong {} }
  Program { base, instructions: Frozen.of(copy instructions) }
}

// Returns none for an address outside the code.
pub fn Program.instruction_at(self, address: Address) -> Instruction? {
  claim if result is not none { address < u32.max_value() }

  try @instructions.get(Int(address) - @base)
}
