// Finds out why some firmware crashed, from nothing but its trace and its code.
//
// The firmware copies longer and longer messages to a buffer on its stack, and never checks that
// they fit. One finally overwrites a return address.

import branchtrace {
  Instruction, Machine, Piece, Program, Rig, Timer, decode, record, stack_pointer,
}

const receive: u32 = 0x105
const on_timer: u32 = 0x10d

const firmware: List<Instruction> = [
  :set(1, 0),           // 0x100: register 1 is the message's length.
  :set(4, 0xbad),       // Each of its words has this value.
  :add_constant(1, 1),  // 0x102
  :call(receive),
  :jump(0x102),

  :add_constant(stack_pointer, -200),  // 0x105, receive: make room for 200 words.
  :set(2, 0),
  :compute(:add, 3, stack_pointer, 2),  // 0x107
  :store(4, 3),
  :add_constant(2, 1),
  :branch(:less, 2, 1, 0x107),
  :add_constant(stack_pointer, 200),
  :ret,

  :add_constant(10, 1),  // 0x10d, on_timer: count a tick.
  :ret,
]

fn main() {
  program = Program.new(0x100, firmware)
  timer = Timer { period: 5000, handler: on_timer }

  var machine = Machine.new(program, memory_words: 256)
  trace = record(edit machine, max_steps: 1_000_000, rig: Rig { timer })
  Console.print("The whole trace, of {trace.size} bytes:")
  print_path(decode(program, trace))

  Console.print("\nThe same, with bytes 1500 to 1509 lost on the wire:")
  print_path(decode(program, concat([trace[..1500], trace[1510..]])))

  machine = Machine.new(program, memory_words: 256)
  slow_trace = record(edit machine, max_steps: 1_000_000, rig: Rig { timer, steps_per_byte: 32 })
  Console.print("\nThrough a port that's too slow:")
  print_path(decode(program, slow_trace))
}

fn print_path(pieces: [Piece]) {
  for piece in pieces {
    match piece {
      :ran(stretch) => {
        last = stretch.addresses.last_items(5).map(hex).join(" ")
        Console.print(
          "  step {stretch.first_step}: {stretch.addresses.size} instructions and "
            + "{stretch.interrupts.size} interrupts, ending {last}"
        )

        for recorded in stretch.returns {
          if recorded.predicted is some(caller) {
            Console.print(
              "  step {recorded.step}: a return to {hex(recorded.to)}, instead of {hex(caller)}"
            )
          }
        }
      }
      :gap(gap) => {
        missing = if gap.steps is some(steps) { "{steps} instructions" } else { "the rest" }
        Console.print("  step {gap.first_step}: {missing} lost to {gap.cause.name}")
      }
      :end(position) => Console.print("  step {position.step}: stopped at {hex(position.address)}")
    }
  }
}

fn hex(address: u32) -> Text { "0x{address.hex(3)}" }
