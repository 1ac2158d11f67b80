// The firmware copies longer and longer messages to a buffer on its stack, and never checks that
// they fit. One finally overwrites a return address.

import branchtrace { Instruction, stack_pointer }

const receive: u32 = 0x105
pub const on_timer: u32 = 0x10d

pub const firmware: List<Instruction> = [
  :set(1, 0),           // 0x100: register 1 is the message's length.
  :set(4, 0xbad),       // Each of its words has this value.
  :add_constant(1, 1),  // 0x102
  :call(receive),
  :jump(0x102),

  :add_constant(stack_pointer, -200),  // 0x105, receive: make room for 200 words.
  :set(2, 0),
  :compute(:add, 3, stack_pointer, 2),  // 0x107
  :store(4, 3),
  :add_constant(2, 1),
  :branch(:less, 2, 1, 0x107),
  :add_constant(stack_pointer, 200),
  :ret,

  :add_constant(10, 1),  // 0x10d, on_timer: count a tick.
  :ret,
]
