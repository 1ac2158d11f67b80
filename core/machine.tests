fn machine_for(instructions: [Instruction]) -> Machine {
  Machine.new(Program.new(100, instructions), 4)
}

// Runs the machine until it stops, and returns the addresses of the instructions that ran.
fn run(edit machine: Machine) -> List<Address> {
  var path = List<Address>()
  loop {
    address = machine.address
    if not machine.step() { return path }
    path.push(address)
  }
}

test compute {
  :add, 0xffff_ffff, 2      => 1
  :subtract, 1, 2           => 0xffff_ffff
  :multiply, 0x8000_0001, 2 => 2
  :divide, 7, 2             => 3
  :remainder, 7, 2          => 1
  :bit_and, 0b110, 0b011    => 0b010
  :bit_xor, 0b110, 0b011    => 0b101
  :shift_right, 0b110, 1    => 0b011
  :shift_right, 0b110, 32   => 0
}

test "comparisons are unsigned" {
  expect Comparison.all.filter(c => holds(c, 1, 0xffff_ffff)) == [:not_equal, :less]
  expect Comparison.all.filter(c => holds(c, 1, 1)) == [:equal, :at_least]
  expect Comparison.all.filter(c => holds(c, 2, 1)) == [:not_equal, :at_least]
}

test "a loop counts down, and then the machine halts" {
  var machine = machine_for([:set(1, 2), :add_constant(1, -1), :branch(:less, 0, 1, 101), :halt])
  expect run(edit machine) == [100, 101, 102, 101, 102, 103]
  expect machine.stop == :halted and machine.address == 104
  expect not machine.interrupt(100)
}

test "calls return, and jumps don't" {
  var machine = machine_for([
    :set(1, 106),
    :call(106),
    :call_indirect(1),
    :add_constant(1, 1),
    :jump_indirect(1),
    :halt,
    :ret,
    :jump(105),
  ])
  expect run(edit machine) == [100, 101, 106, 102, 106, 103, 104, 107, 105]
  expect machine.registers[stack_pointer] == 4
}

test "a store over the return address sends the return elsewhere" {
  var machine = machine_for([:call(101), :load(2, 15), :set(1, 999), :store(1, 15), :ret])
  expect run(edit machine) == [100, 101, 102, 103, 104]
  expect machine.registers[2] == 101
  expect machine.stop == :no_instruction and machine.address == 999
}

test "an interrupt's handler returns to the instruction that was next" {
  var machine = machine_for([:halt, :ret])
  expect machine.interrupt(101) and machine.interrupt(101)
  expect run(edit machine) == [101, 101, 100]
}

test "an instruction that faults changes nothing" {
  (instruction, stop) = each(
    (Instruction.compute(:divide, 15, 15, 0), Stop.divided_by_zero),
    (Instruction.compute(:remainder, 15, 15, 0), Stop.divided_by_zero),
    (Instruction.load(15, 15), Stop.outside_memory),
    (Instruction.store(15, 15), Stop.outside_memory),
    (Instruction.ret, Stop.outside_memory),
  )
  var machine = machine_for([instruction])
  expect run(edit machine) == []
  expect machine.stop == stop and machine.address == 100
  expect machine.registers[stack_pointer] == 4 and machine.memory == [0, 0, 0, 0]
}

test "a full stack stops a call or an interrupt" {
  var calling = machine_for([:call(100)])
  expect run(edit calling).size == 4 and calling.stop == :outside_memory

  var interrupted = machine_for([:halt])
  for _ in 0..4 { expect interrupted.interrupt(7) }
  expect not interrupted.interrupt(8)
  expect interrupted.stop == :outside_memory and interrupted.address == 7
}
