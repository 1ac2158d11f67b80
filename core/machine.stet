// The invented machine: 16 registers, and a memory of 32-bit words.
//
// Calls and interrupts keep their return addresses on a stack in that memory, so a stray store can
// send a return astray, as it can on a real processor.

import ../model/run { Event, is_possible }
import ./program { Address, Comparison, Instruction, Operation, Program, Register }

// This register holds the place of the stack's newest word. The stack grows down from the end of
// memory.
pub const stack_pointer: Register = 15

// Why the machine can't go on.
pub type Stop = halted | no_instruction | outside_memory | divided_by_zero

pub type Machine {
  pub readonly program: Program,
  pub readonly address: Address,  // Where the next instruction is.
  pub readonly stop: Stop? = none,
  pub registers: [u32; 16],
  pub memory: List<u32>,
  events: ProofOnly<List<Event>> = proof_only([]),
}

// Each instruction that it has run, and each interrupt that it has taken.
pub spec fn events_of(machine: Machine) -> [Event] { machine.events }

// Makes a machine that starts at the program's first instruction, with its memory cleared.
pub fn Machine.new(program: Program, memory_words: u32) -> Machine {
  var registers = [u32(0); 16]
  registers[stack_pointer] = memory_words
  Machine { program, address: program.base, registers, memory: List.filled(memory_words, u32(0)) }
}

// Runs one instruction, and returns whether it ran. A `halt` runs, and then stops the machine. An
// instruction that faults doesn't run, so it changes nothing, and `address` stays on it.
pub fn Machine.step(edit self) -> Bool {
  claim identical(@program, old @program)
  claim if result {
    is_possible(@program, old @address, @address) and @events == old @events + [:ran(@address)]
  } else {
    @stop is not none and @address == old @address and @events == old @events
  }

  if @stop is not none { return false }
  @address = @execute() catch fault {
    @stop = fault
    return false
  }

  @events = proof_only(@events + [:ran(@address)])
  true
}

// Saves the next instruction's address on the stack, and moves to the handler. Returns whether it
// did, since the machine may have stopped, or fault for want of stack. Interrupts may nest.
pub fn Machine.interrupt(edit self, handler: Address) -> Bool {
  claim identical(@program, old @program)
  claim if result {
    @address == handler and @events == old @events + [:interrupted(handler)]
  } else {
    @stop is not none and @address == old @address and @events == old @events
  }

  if @stop is not none { return false }
  @push(@address) catch fault {
    @stop = fault
    return false
  }

  @address = handler
  @events = proof_only(@events + [:interrupted(handler)])
  true
}

// Returns the address to go on from.
inline fn Machine.execute(edit self) -> Address fails Stop {
  instruction = @program.instruction_at(@address) else fail :no_instruction
  following = @address + 1
  match instruction {
    :set(to, value) => @registers[to] = value
    :compute(operation, to, a, b) =>
      @registers[to] = compute(operation, @registers[a], @registers[b])
    :add_constant(to, amount) => @registers[to] = @registers[to] +% u32.wrap(amount)
    :load(to, place) => @registers[to] = @load(@registers[place])
    :store(from, place) => @store(@registers[place], @registers[from])
    :branch(comparison, a, b, target) => {
      if holds(comparison, @registers[a], @registers[b]) { return target }
    }
    :jump(target) => return target
    :jump_indirect(register) => return @registers[register]
    :call(target) => {
      @push(following)
      return target
    }
    :call_indirect(register) => {
      target = @registers[register]
      @push(following)
      return target
    }
    :ret => return @pop()
    :halt => @stop = :halted
  }

  following
}

fn Machine.load(self, place: u32) -> u32 fails Stop { @memory.get(place) else fail :outside_memory }

fn Machine.store(edit self, place: u32, value: u32) fails Stop {
  if place >= @memory.size { fail :outside_memory }
  @memory[place] = value
}

fn Machine.push(edit self, value: u32) fails Stop {
  top = @registers[stack_pointer].checked_sub(1) else fail :outside_memory
  @store(top, value)
  @registers[stack_pointer] = top
}

fn Machine.pop(edit self) -> u32 fails Stop {
  value = @load(@registers[stack_pointer])
  @registers[stack_pointer] = @registers[stack_pointer] +% 1
  value
}

fn compute(operation: Operation, a: u32, b: u32) -> u32 fails Stop {
  match operation {
    :add => a +% b
    :subtract => a -% b
    :multiply => a *% b
    :divide => if b == 0 { fail :divided_by_zero } else { a / b }
    :remainder => if b == 0 { fail :divided_by_zero } else { a % b }
    :bit_and => a & b
    :bit_xor => a ^ b
    :shift_right => if b < 32 { a >> b } else { 0 }
  }
}

fn holds(comparison: Comparison, a: u32, b: u32) -> Bool {
  match comparison {
    :equal => a == b
    :not_equal => a != b
    :less => a < b
    :at_least => a >= b
  }
}
