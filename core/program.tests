test "a program's instructions start at its base" {
  program = Program.new(100, [:set(0, 7), :halt])
  expect program.instruction_at(99) is none
  expect program.instruction_at(100) == :set(0, 7)
  expect program.instruction_at(101) == :halt
  expect program.instruction_at(102) is none
}

test "a program has to end below the highest address" {
  expect Program.new(0xffff_fffe, [:halt]) succeeds
  expect Program.new(0xffff_fffe, [:halt, :halt]) fails ProgramTooLong {}
}

test "a block runs up to the next change of flow, or to the end of the code" {
  program = Program.new(100, [:set(0, 7), :load(0, 0), :call(7), :ret, :store(0, 0), :halt])
  expect program.block_at(99) is none
  expect program.block_at(100) == Block { size: 3, exit: :call(7) }
  expect program.block_at(102) == Block { size: 1, exit: :call(7) }
  expect program.block_at(103) == Block { size: 1, exit: :ret }
  expect program.block_at(104) == Block { size: 2, exit: :onward }
  expect program.block_at(106) is none
}

test "the flow at an address is its own instruction's" (instructions: List<Instruction>) {
  program = Program.new(100, instructions)
  for at, instruction in instructions {
    expect program.flow_at(u32(100 + at)) == flow_of(instruction)
  }
}

test "a fingerprint changes with anything that could change a decoded path" {
  kinds: List<Instruction> = [
    :halt,
    :branch(:less, 0, 0, 0),
    :branch(:less, 0, 0, 1),
    :jump(0),
    :jump(1),
    :jump_indirect(0),
    :call(0),
    :call(1),
    :call_indirect(0),
    :ret,
  ]

  var fingerprints = Set<u32>()
  for kind in kinds {
    fingerprints.add(Program.new(0, [kind]).fingerprint)
    fingerprints.add(Program.new(1, [kind]).fingerprint)
    fingerprints.add(Program.new(0, [kind, :halt]).fingerprint)
  }

  expect fingerprints.size == 3 * kinds.size
  expect Program.new(0, [:set(0, 1)]).fingerprint == Program.new(0, [:set(0, 2)]).fingerprint
}
