// Traces of real machines, compared with what they do when nothing is watching.

import branchtrace {
  Gap, Instruction, Interrupt, Machine, Options, Position, Program, RecordedReturn, Rig, Timer,
  decode, record, record_history,
}
import ./runs { Callers, Truth }
import ./samples { end, ran }

fn untraced(take machine: Machine, max_steps: Int, timer: Timer?) -> Truth {
  var addresses = List<u32>(), interrupts = List<Interrupt>()
  var callers = Callers {}, smashes = List<RecordedReturn>()
  for step in 0..max_steps {
    if timer is some(Timer { period, handler }) and step > 0 and step % period == 0 {
      from = machine.address
      if machine.interrupt(handler) {
        interrupts.push(Interrupt { step, from, handler })
        callers.push(from)
      }
    }

    address = machine.address
    if not machine.step() { continue }
    addresses.push(address)
    instruction = machine.program.instruction_at(address)
    if instruction is some(:call(_) | :call_indirect(_)) { callers.push(address + 1) }
    if instruction == :ret and callers.returned(step, machine.address) is some(smash) {
      smashes.push(smash)
    }
  }

  position = Position { step: addresses.size, address: machine.address }
  Truth { addresses, interrupts, smashes, end: position }
}

// Brings a generated target within the code, or just past it, so that runs are long enough to
// matter.
fn aimed(instruction: Instruction, size: u32) -> Instruction {
  match instruction {
    :set(register, value) => :set(register, value % size)
    :branch(comparison, a, b, target) => :branch(comparison, a, b, target % size)
    :jump(target) => :jump(target % size)
    :call(target) => :call(target % size)
    else => instruction
  }
}

test "any machine's trace decodes to what it ran, up to its halt or fault" (
  code: List<Instruction>,
  period: u8,
  handler: u32,
) {
  size = u32(code.size + 1)
  program = Program.new(0, code.map(instruction => aimed(instruction, size)))
  timer: Timer? = if period == 0 { none } else { Timer { period, handler: handler % size } }
  var machine = Machine.new(program, 100)
  truth = untraced(machine, 500, timer)
  options = Options { buffer_size: 64, marker_interval: 3 }
  pieces = decode(program, record(edit machine, 500, Rig { timer, options }))
  truth.expect_agrees_with(pieces)
  expect pieces.all(piece => piece is not :gap(_))
}

test "a history with room for a machine's whole run has the bytes that a port would carry" (
  code: List<Instruction>,
  period: u8,
  handler: u32,
) {
  size = u32(code.size + 1)
  program = Program.new(0, code.map(instruction => aimed(instruction, size)))
  timer: Timer? = if period == 0 { none } else { Timer { period, handler: handler % size } }
  var machine = Machine.new(program, 100), twin = Machine.new(program, 100)
  history = record_history(edit machine, 500, Size.largest(), timer: timer)
  expect history.snapshot() == record(edit twin, 500, Rig { timer })
}

test "a port that keeps up does so between an interrupt and its first instruction" {
  var machine = Machine.new(Program.new(0, [:set(0, 0), :ret]), 100)
  options = Options { buffer_size: 64, marker_interval: 3 }
  trace = record(edit machine, 500, Rig { timer: Timer { period: 1, handler: 1 }, options })
  expect decode(machine.program, trace) is [:ran(_), :end(_)]
}

test "an interrupt that finds no stack stops the machine, and isn't recorded" {
  program = Program.new(0, [:jump(0)])
  timer = Timer { period: 3, handler: 0 }
  var machine = Machine.new(program, 2), twin = Machine.new(program, 2)
  trace = record(edit machine, 10, Rig { timer })
  expect machine.stop == :outside_memory
  interrupts = List.filled_by(2, at => Interrupt { step: 3 * (at + 1), from: 0, handler: 0 })
  expect decode(program, trace)
    == [ran(0, List.filled(9, u32(0)), interrupts: interrupts), end(9, 0)]
  expect record_history(edit twin, 10, 512, timer: timer).snapshot() == trace
}

// Calls a function that branches on a random bit, forever.
fn coin_tosser() -> Machine {
  code: List<Instruction> = [
    :set(2, 1_664_525),
    :set(3, 0x8000_0000),
    :call(4),
    :jump(2),
    :compute(:multiply, 1, 1, 2),
    :add_constant(1, 1_013_904_223),
    :branch(:less, 1, 3, 8),
    :add_constant(4, 1),
    :ret,
  ]

  Machine.new(Program.new(0, code) catch _ { panic("it fits") }, 8)
}

test "with the default options, a branch costs under 1.2 bits, counting calls, returns and markers" {
  var machine = coin_tosser()
  truth = untraced(machine, 500_000, none)
  trace = record(edit machine, 500_000)
  truth.expect_agrees_with(decode(machine.program, trace))
  expect 10 * 8 * trace.size < 12 * truth.addresses.count(address => address == 6)
}

test "a port that's a little too slow loses part of the path, and one that's fast enough doesn't" {
  // A byte of branches takes about 45 instructions.
  (steps_per_byte, has_gaps) = each((40, false), (50, true))
  var machine = coin_tosser()
  truth = untraced(machine, 200_000, none)
  trace = record(edit machine, 200_000, Rig { steps_per_byte })
  pieces = decode(machine.program, trace)
  truth.expect_agrees_with(pieces)
  expect pieces.any(piece => piece is :gap(Gap { cause: :overflow, .. })) == has_gaps
}
