// Catches a crash with no trace port, by keeping the newest path in 512 bytes.

import branchtrace { Machine, Program, Triggers, decode, record_history }
import ./firmware { firmware }

fn main() {
  program = Program.new(0x100, firmware)
  var machine = Machine.new(program, memory_words: 256)

  // A smashed return freezes the history, so that nothing can overwrite the path that led to it.
  triggers = Triggers { smashed_return: true }
  history = record_history(edit machine, max_steps: 1_000_000, capacity: 512, triggers: triggers)
  if history.firing is some(firing) and firing.cause is :smashed_return(smash) {
    Console.print("Step {firing.step} returned to {hex(smash.to)}, not {hex(smash.expected)}.")
  }

  // A snapshot is an ordinary trace, which could be saved now and decoded later.
  for piece in decode(program, history.snapshot()) {
    match piece {
      :gap(gap) => Console.print("step {gap.first_step}: a gap ({gap.cause.name})")
      :ran(stretch) => {
        last = stretch.addresses.last_items(5).map(hex).join(" ")
        Console.print("step {stretch.first_step}: a path that ends {last}")
      }
      :end(position) => Console.print("step {position.step}: stopped at {hex(position.address)}")
    }
  }
}

fn hex(address: u32) -> Text { "0x{address.hex(3)}" }
