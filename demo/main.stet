// Finds out why some firmware crashed, from nothing but its trace and its code.

import branchtrace { Machine, Piece, Program, Rig, Timer, decode, record }
import ./firmware { firmware, on_timer }

fn main() {
  program = Program.new(0x100, firmware)
  timer = Timer { period: 5000, handler: on_timer }

  var machine = Machine.new(program, memory_words: 256)
  trace = record(edit machine, max_steps: 1_000_000, rig: Rig { timer })
  Console.print("The whole trace, of {trace.size} bytes:")
  print_path(decode(program, trace))

  Console.print("\nThe same, with bytes 1500 to 1509 lost on the wire:")
  print_path(decode(program, concat([trace[..1500], trace[1510..]])))

  machine = Machine.new(program, memory_words: 256)
  slow_trace = record(edit machine, max_steps: 1_000_000, rig: Rig { timer, steps_per_byte: 32 })
  Console.print("\nThrough a port that's too slow:")
  print_path(decode(program, slow_trace))
}

fn print_path(pieces: [Piece]) {
  for piece in pieces {
    match piece {
      :ran(stretch) => {
        last = stretch.addresses.last_items(5).map(hex).join(" ")
        Console.print(
          "  step {stretch.first_step}: {stretch.addresses.size} instructions and "
            + "{stretch.interrupts.size} interrupts, ending {last}"
        )

        for recorded in stretch.returns {
          if recorded.predicted is some(caller) {
            Console.print(
              "  step {recorded.step}: a return to {hex(recorded.to)}, instead of {hex(caller)}"
            )
          }
        }
      }
      :gap(gap) => {
        missing = if gap.steps is some(steps) { "{steps} instructions" } else { "the rest" }
        Console.print("  step {gap.first_step}: {missing} lost to {gap.cause.name}")
      }
      :end(position) => Console.print("  step {position.step}: stopped at {hex(position.address)}")
    }
  }
}

fn hex(address: u32) -> Text { "0x{address.hex(3)}" }
