// The invented machine's instructions, and a program made of them.
//
// Each instruction takes one address. Code is separate from data, and can't be changed as it runs.

must not panic

import crc { crc32 }

pub type Address = u32
pub type Register = u8 where it < 16

// Arithmetic is on unsigned 32-bit words, and wraps.
pub type Operation =
  | add
  | subtract
  | multiply
  | divide
  | remainder
  | bit_and
  | bit_xor
  | shift_right

pub type Comparison = equal | not_equal | less | at_least

// An instruction's first register receives its result, if it has one.
pub type Instruction =
  | set(Register, u32)
  | compute(Operation, Register, Register, Register)
  | add_constant(Register, i32)
  | load(Register, Register)   // The second register holds the word's place in memory.
  | store(Register, Register)  // So does this one's, and the first holds the value.
  | branch(Comparison, Register, Register, Address)
  | jump(Address)
  | jump_indirect(Register)
  | call(Address)
  | call_indirect(Register)
  | ret  // It ends an interrupt's handler, as well as a function.
  | halt

// Where an instruction can lead, which is all that a trace depends on.
internal type Flow =
  | onward
  | branch(Address)
  | jump(Address)
  | jump_indirect
  | call(Address)
  | call_indirect
  | ret

fn flow_of(instruction: Instruction) -> Flow {
  match instruction {
    :set(_, _) | :compute(_, _, _, _) | :add_constant(_, _) | :load(_, _) | :store(_, _) | :halt =>
      :onward
    :branch(_, _, _, target) => :branch(target)
    :jump(target) => :jump(target)
    :jump_indirect(_) => :jump_indirect
    :call(target) => :call(target)
    :call_indirect(_) => :call_indirect
    :ret => :ret
  }
}

// The instructions from some address up to the first that may not go onward, or else to the end of
// the code. `exit` is the flow of the last of them.
internal data Block { size: u32, exit: Flow } where size > 0

pub data ProgramTooLong {}

ProgramTooLong is Shown {
  fn text(self) -> Text { "the program doesn't fit below the highest address" }
}

// There's no instruction at `from`, or it can't lead to `to`.
pub data ImpossibleStep { from: Address, to: Address }

ImpossibleStep is Shown {
  fn text(self) -> Text { "the code can't go from 0x{@from.hex(1)} to 0x{@to.hex(1)}" }
}

// The address after the last instruction has to exist too, since the machine can arrive there.
// Copies of a Program share its code.
pub type Program {
  pub readonly base: Address,
  // A checksum of the base and the flows, by which a decoder notices that it has the wrong code.
  pub readonly fingerprint: u32,
  instructions: Frozen<List<Instruction>>,
  flows: Frozen<List<Flow>>,
  blocks: Frozen<List<Block>>,  // One starts at each instruction, since a jump can land anywhere.
}
  where Int(base) + instructions.size <= u32.max_value()
    and flows.size == instructions.size
    and blocks.size == instructions.size
  claim every at, flow in @flows { flow == flow_of(@instructions[at]) }
  claim every at, block in @blocks { is_block_at(@flows, at, block) }

spec fn is_block_at(flows: [Flow], at: Int, block: Block) -> Bool {
  end = at + block.size
  0 <= at
    and end <= flows.size
    and flows[end - 1] == block.exit
    and every inside in at..end - 1 { flows[inside] is :onward }
}

// Places the instructions at consecutive addresses, starting at `base`.
pub fn Program.new(base: Address, instructions: [Instruction]) -> Program fails ProgramTooLong {
  claim fails == (Int(base) + instructions.size > u32.max_value())

  if Int(base) + instructions.size > u32.max_value() { fail ProgramTooLong {} }
  flows = instructions.map(flow_of)
  Program {
    base,
    fingerprint: fingerprint_of(base, flows),
    instructions: Frozen.of(copy instructions),
    flows: Frozen.of(copy flows),
    blocks: Frozen.of(blocks_of(flows)),
  }
}

// Returns none for an address outside the code.
pub fn Program.instruction_at(self, address: Address) -> Instruction? {
  claim if result is not none { address < u32.max_value() }

  try @instructions.get(Int(address) - @base)
}

// The flow of the instruction at an address, worked out afresh.
internal spec fn Program.flow(self, address: Int) -> Flow? {
  flow_of(try @instructions.get(address - @base))
}

internal inline fn Program.block_at(self, address: Address) -> Block? {
  claim if result is some(block) { Int(address) + block.size <= u32.max_value() }
  claim (result is none) == (@flow(address) is none)
  claim if result is some(block) {
    last = address + block.size - 1
    @flow(last) == block.exit and every inside in Int(address)..last { @flow(inside) == :onward }
  }

  try @blocks.get(Int(address) - @base)
}

internal inline fn Program.flow_at(self, address: Address) -> Flow? {
  claim if result is not none { address < u32.max_value() }
  claim result == @flow(address)

  try @flows.get(Int(address) - @base)
}

// The flow of the instruction at `from`, once it's checked that it can lead to `to`.
internal inline fn Program.checked_flow(self, from: Address, to: Address) -> Flow
    fails ImpossibleStep {
  claim if succeeds { from < u32.max_value() and result == @flow(from) }

  flow = @flow_at(from) else fail ImpossibleStep { from, to }
  if not can_lead(flow, from + 1, to) { fail ImpossibleStep { from, to } }
  flow
}

inline fn can_lead(flow: Flow, following: Address, next: Address) -> Bool {
  match flow {
    :onward => next == following
    :branch(target) => (next == target) | (next == following)
    :jump(target) | :call(target) => next == target
    :jump_indirect | :call_indirect | :ret => true
  }
}

fn blocks_of(flows: [Flow]) -> List<Block> {
  require flows.size <= u32.max_value()
  claim result.size == flows.size
  claim every at, block in result { is_block_at(flows, at, block) }

  var blocks = List.filled(flows.size, Block { size: 1, exit: :onward })
  var end = flows.size, exit = Flow.onward
  for at, flow in reverse flows {
    invariant every inside in at..end - 1 { flows[inside] is :onward }
    invariant exit == if at < end { flows[end - 1] } else { :onward }

    if flow is not :onward { (end, exit) = (at + 1, flow) }
    blocks[at] = Block { size: u32(end - at), exit }
  }

  blocks
}

fn fingerprint_of(base: Address, flows: [Flow]) -> u32 {
  var bytes = List<u8>()
  bytes.put_le32(base)
  for flow in flows {
    (kind, target) = match flow {
      :onward => (0, u32(0))
      :branch(to) => (1, to)
      :jump(to) => (2, to)
      :jump_indirect => (3, 0)
      :call(to) => (4, to)
      :call_indirect => (5, 0)
      :ret => (6, 0)
    }

    bytes.push(u8(kind))
    bytes.put_le32(target)
  }

  crc32(0, bytes)
}
