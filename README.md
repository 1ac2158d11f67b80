# branchtrace

Records a program's whole path in about a bit per branch, and rebuilds every executed instruction
from the trace and the code. It's for finding the exact path to a failure through a trace port that
carries very little. The package includes the small invented machine that it traces.

Add it with `stet add DIR local/branchtrace`, where DIR is this folder.

```stet
import local/branchtrace { Machine, Program, decode, record }

fn main() {
  program = Program.new(100, [
    :set(1, 3),                  // 100
    :call(104),                  // 101
    :branch(:less, 0, 1, 101),   // 102: go around again if register 0 < register 1
    :halt,                       // 103
    :add_constant(1, -1),        // 104
    :ret,                        // 105
  ])

  var machine = Machine.new(program, memory_words: 64)
  trace = record(edit machine, max_steps: 1000)

  for piece in decode(program, trace) {
    match piece {
      :ran(stretch) => Console.print("{stretch.addresses}")
      :gap(gap) => Console.print("a gap at step {gap.first_step}, from {gap.cause.name}")
      :end(position) => Console.print("stopped at {position.address}")
    }
  }
}
```
```text
[100, 101, 104, 105, 102, 101, 104, 105, 102, 101, 104, 105, 102, 103]
stopped at 104
```

A *step* is an instruction's number in the run, from 0. A stretch also lists its interrupts, and the
returns that weren't predicted. demo/main.stet uses those to find a smashed stack, and shows what
lost bytes and a slow port do. Build it with `stet build demo/main.stet -o tmp/demo`.

## The calls

| Call | What it does |
|-|-|
| `Program.new(base, instructions)` | Places code at an address. core/program.stet lists the instructions. |
| `Machine.new(program, memory_words)` | Makes a machine, which has `step()`, `interrupt(handler)`, and `stop` for why it stopped. |
| `record(edit machine, max_steps, rig)` | Runs it and returns the trace. The optional `Rig` sets a timer interrupt, the port's speed and the recorder's `Options`. |
| `decode(program, trace, max_steps)` | Returns the path, as stretches, gaps and an end. Set the optional `max_steps` for a trace that you don't trust. |
| `Recorder.new(program, address, options)` | Records a run that you drive. Call `ran(next)` after each instruction, `interrupted(handler)` after each interrupt, `drain(edit out, max_bytes)` as the port has time, and `finish(edit out)`. `mark()` writes a marker early. |
| `Decoder.new(program)` | Decodes a trace as it arrives. `push(chunk)`, call `next()` until it returns none, and at the end `close()` and call `next()` again. |

## The trace

| What happens | What's sent |
|-|-|
| Straight code, a direct jump or call, or a predicted return | Nothing |
| A conditional branch | One bit, packed seven to a byte |
| An indirect jump or call | 1 to 5 bytes, for the part of the address that changed |
| An interrupt, or any other return | 3 to 11 bytes |
| Every 1,024 bytes (`marker_interval`), or 2^20 instructions | 32 bytes: a seal with a CRC-32, and a marker with the full position |

The top of core/packets.stet gives the format. When the recorder's 256 bytes (`buffer_size`) fill
up, it seals what it has, drops the path until the port has emptied them, and then sends a marker.
Bytes that are lost or changed later cost the path between the markers on either side. Either way
the decoder reports a gap, with the exact number of missing instructions if the trace resumes.
Damage can pass a CRC-32 about once in four billion times, and it doesn't stop a forgery.

On one core of a Xeon server, bench/main.stet records in about 7 ns an instruction, and decodes in
about 2. It has checked a run of 4.4 billion instructions, at half a bit each, in under 5 MB.

## What's proved

- **Unexpected returns.** For a return that goes anywhere but the predicted address, the recorder
  writes a packet with that address, unless the return falls in an overflow's gap. A predicted one
  adds nothing, unless a marker or a seal is due. The predictor gives back its newest 32 addresses,
  newest first. That it's given the right ones, at calls and interrupts, is only tested.
- **The buffer.** It never holds more than `buffer_size` unsent bytes, and draining takes the oldest,
  unchanged. An instruction or interrupt that finds it empty never overflows it.
- **Packets.** A shortened address reads back as it was written, and no branch, target, interrupt or
  return packet has a byte that could be taken for a marker.
- **Gaps.** The pieces from `Decoder.next` follow on from one another, with no step skipped or given
  twice. That the steps are numbered as they really ran is only tested.
- **Bad input.** No trace can make `Decoder.next` panic, or make it or `decode` loop forever, short
  of running out of memory.

## What's only tested

- An unbroken trace decodes to exactly the instructions and interrupts that happened. That's tried
  on random programs and paths and on the machine itself, and the fast walk is compared with a plain
  one.
- After overflow or damage, decoding resumes at the next marker, loses no more than it has to, and
  shows nothing that didn't run.
- With the default options, a branch costs under 1.2 bits, markers included.
- The machine's instructions do what their names say, and `decode` joins stretches correctly.
