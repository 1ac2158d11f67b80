// Which code a trace is taken to be of, and what a caller is told when a step or a program is
// refused.

import branchtrace { DecodeError, History, Instruction, Machine, Program, Recorder, decode, record }
import ./samples { code, countdown, countdown_path, end, ran }

test "a trace decodes with code that flows in the same way, and not with longer code" {
  var machine = Machine.new(countdown(), 64)
  trace = record(edit machine, 1000)
  expect decode(countdown(), trace) == [ran(0, countdown_path), end(14, 104)]

  alike: List<Instruction> = [
    :set(1, 9),
    :call(104),
    :branch(:equal, 0, 1, 101),
    :set(0, 0),
    :add_constant(1, -1),
    :ret,
  ]

  expect decode(Program.new(100, alike), trace) == decode(countdown(), trace)

  own = List.filled_by(6, at => countdown().instruction_at(u32(100 + at)) else panic("it has six"))
  expect decode(Program.new(100, own + [:halt]), trace) fails DecodeError.wrong_program(0)
}

test "a step that's refused is described by its two addresses" {
  var recorder = Recorder.new(code(), 0), history = History.new(code(), 0, 512)
  var messages = List<Text>()
  recorder.ran(0xbad) catch error { messages.push("{error}") }
  history.ran(0xbad) catch error { messages.push("{error}") }
  expect messages == List.filled(2, "the code can't go from 0x0 to 0xbad")
}

test "a program that's refused is described as not fitting" {
  var message = ""
  _ = Program.new(0xffff_ffff, [:halt]) catch error { message = "{error}" }
  expect message == "the program doesn't fit below the highest address"
}
