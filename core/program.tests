test "a program's instructions start at its base" {
  program = Program.new(100, [:set(0, 7), :halt])
  expect program.instruction_at(99) is none
  expect program.instruction_at(100) == :set(0, 7)
  expect program.instruction_at(101) == :halt
  expect program.instruction_at(102) is none
}

test "a program has to end below the highest address" {
  expect Program.new(0xffff_fffe, [:halt]) succeeds
  expect Program.new(0xffff_fffe, [:halt, :halt]) fails ProgramTooLong {}
}
