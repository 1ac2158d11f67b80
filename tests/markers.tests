// Markers that the caller asks for, during an overflow and outside one.

import branchtrace { Options, Recorder, decode }
import ./samples { code, end, gap, listed, ran, spins }

test "once the buffer is empty, asking for a marker ends an overflow" {
  var recorder = Recorder.new(code(), 0), trace = List<u8>()
  for next in spins(1 + 3000) { recorder.ran(next) }
  expect recorder.pending() == 245
  recorder.drain(edit trace, 244)
  expect not recorder.mark()
  expect recorder.pending() == 1 and recorder.has_overflowed()

  recorder.drain(edit trace)
  expect recorder.mark()
  expect recorder.pending() == 22 and not recorder.has_overflowed()

  for next in [u32(3), 4, 2] { recorder.ran(next) }
  recorder.finish(edit trace)
  expect decode(code(), trace) == [
    ran(0, [0] + spins(1491)),
    gap(:overflow, 1492, 1509),
    ran(3001, [3, 3, 4], [listed(3003, 1, 2)]),
    end(3004, 2),
  ]
}

test "outside an overflow, a marker is refused just if fewer than 55 bytes are free" {
  free = each(54, 55)
  var recorder = Recorder.new(code(), 0, Options { buffer_size: 22 + free })
  expect recorder.mark() == (free == 55)
}

test "a marker that ends an overflow shows how far the run got, if it's then cut off" {
  var recorder = Recorder.new(code(), 0, Options { buffer_size: each(64, 256) }), trace = List<u8>()
  for next in spins(1 + 3000) { recorder.ran(next) }
  for _ in 0..2 {
    recorder.drain(edit trace)
    expect recorder.mark()
  }

  recorder.drain(edit trace)
  pieces = decode(code(), trace)
  [:ran(stretch), ..] = pieces else panic("it starts with a stretch")
  kept = stretch.addresses.size
  expect pieces[1..] == [gap(:overflow, kept, 3001 - kept), gap(:damage, 3001, none)]
}
