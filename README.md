# branchtrace

This package finds the exact path that firmware took to a failure, through a trace port that carries
very little. It records a run in about a bit per branch, and rebuilds every executed instruction
from that trace and the code. It includes the small invented machine that it traces.

## Recording and decoding a run

Add the package to your program with `stet add DIR local/branchtrace`, where DIR is this folder. Put
this in src/main.stet, and run it with `stet run`.

```stet
import local/branchtrace { Machine, Program, decode, record }

fn main() {
  program = Program.new(100, [
    :set(1, 3),                  // 100
    :call(104),                  // 101
    :branch(:less, 0, 1, 101),   // 102: go around again if register 0 < register 1
    :halt,                       // 103
    :add_constant(1, -1),        // 104
    :ret,                        // 105
  ])

  var machine = Machine.new(program, memory_words: 64)
  trace = record(edit machine, max_steps: 1000)

  for piece in decode(program, trace) {
    match piece {
      :ran(stretch) => Console.print("{stretch.addresses}")
      :gap(gap) => Console.print("a gap at step {gap.first_step}, from {gap.cause.name}")
      :end(position) => Console.print("stopped at {position.address}")
    }
  }
}
```
```text
[100, 101, 104, 105, 102, 101, 104, 105, 102, 101, 104, 105, 102, 103]
stopped at 104
```

`decode` returns the path in pieces. A *stretch* has the addresses that ran, with any interrupts and
recorded returns. A *gap* says what's missing and why, and the *end* says where the machine stopped.
A *step* is an instruction's number in the run, from 0.

For a longer example, with lost bytes and a slow port, run `stet run demo/main.stet` in this folder.

## Catching a crash

With no trace port, a *history* keeps the newest path in a fixed space, and overwrites the oldest.
Firmware often runs on after going wrong, so give the history a *trigger*, which freezes it before
the evidence is lost. This one fires on a *smashed* return, which doesn't go back to its own call.

```stet
import local/branchtrace { Machine, Program, Triggers, decode, record_history, stack_pointer }

fn main() {
  program = Program.new(0, [
    :call(3),                  // 0
    :halt,                     // 1: the call should come back here
    :jump(2),                  // 2: spins forever
    :set(1, 2),                // 3
    :store(1, stack_pointer),  // 4: the bug, which overwrites the return address
    :ret,                      // 5
  ])

  var machine = Machine.new(program, memory_words: 64)
  triggers = Triggers { smashed_return: true, further_steps: 2 }
  history = record_history(edit machine, max_steps: 1_000_000, capacity: 512, triggers: triggers)
  if history.firing is some(firing) and firing.cause is :smashed_return(smash) {
    Console.print("step {firing.step} returned to {smash.to}, not {smash.expected}")
  }

  for piece in decode(program, history.snapshot()) {
    match piece {
      :ran(stretch) => Console.print("{stretch.addresses}")
      :gap(gap) => Console.print("a gap at step {gap.first_step}: {gap.cause.name}")
      :end(position) => Console.print("now at {position.address}, after {position.step} steps")
    }
  }
}
```
```text
step 3 returned to 2, not 1
[0, 3, 4, 5, 2, 2]
a gap at step 6: frozen
now at 2, after 1000000 steps
```

A *snapshot* is a trace of what the history holds. It gives an `overwritten` gap if anything was
overwritten, an unbroken path, a `frozen` gap if anything happened after the freeze, and then the
machine's position. `stet run demo/crash.stet` catches a crash 82,611 steps into a run.

| In `Triggers` | What it does |
|-|-|
| `address` | Fires when the instruction there has run. One that faults hasn't. |
| `smashed_return` | Fires on a smashed return. A step that fires both triggers counts as this. |
| `further_steps` | Sets how many more instructions are recorded after the first firing, 0 by default. The history freezes sooner if going on would overwrite the one that fired. |

## How a trace works

The recorder sends only what the code can't tell a decoder. Now and then it sends a *marker*, which
has the machine's full position, and it ends the part since the previous marker with a *seal*, which
has a CRC-32. The bytes from a marker to its seal are a *segment*, which is decoded whole or not at
all. The top of core/packets.stet gives the format.

| What happens | What's sent |
|-|-|
| Straight code, a direct jump or call, or a predicted return | Nothing |
| A conditional branch | One bit, packed seven to a byte |
| An indirect jump or call | 1 to 5 bytes, for the part of the address that changed |
| An interrupt, or any other return | 3 to 11 bytes |
| A smashed return, if a marker came after its call | 4 more, for where it should have gone |
| Every 1,024 bytes (`marker_interval`), or 2^20 instructions | 32 bytes, for a seal and a marker |

If the recorder's buffer of 256 bytes (`buffer_size`) fills up, it drops the path until the port has
emptied it, which leaves an `overflow` gap. Bytes that are lost or changed on the wire cost their
segment, which leaves a `damage` gap. A gap has its exact length if the trace resumes.

A gap's `cause` is whatever began it, except that one of known length is from `damage` if any of its
segments was lost or broken. So a trace arrived whole if it has an end and no `damage` gap.

On one core of a Xeon server, bench/main.stet records in about 7 ns an instruction and decodes in
about 2, and a history takes about 8.5. The benchmark has checked 4.4 billion instructions, at half
a bit each, in under 5 MB.

## The calls

| Call | What it does |
|-|-|
| `Program.new(base, instructions)` | Places code at an address. core/program.stet lists the instructions. |
| `Machine.new(program, memory_words)` | Makes a machine, which has `step()`, `interrupt(handler)`, and `stop` for why it stopped. |
| `record(edit machine, max_steps, rig)` | Runs it and returns the trace. The optional `Rig` sets a timer interrupt, the port's speed and the recorder's `Options`. |
| `decode(program, trace, max_steps)` | Returns the path. It fails with `wrong_program` for a trace of other code, and with `PathTooLong` beyond `max_steps` instructions outside gaps, which is 100,000,000 by default. |
| `record_history(edit machine, max_steps, capacity, triggers, timer)` | Runs the machine, even past a freeze, and returns its `History`. The capacity is 512 bytes or more, and the last two are optional. |
| `Recorder.new(program, address, options)` | Records a run that you drive. Call `ran(next)` after each instruction, `interrupted(handler)` after each interrupt, `drain(edit out, max_bytes)` as the port has time, and `finish(edit out)`. `mark()` writes a marker early, and returns whether it did. |
| `History.new(program, address, capacity, triggers)` | Keeps the history of a run that you drive, by `ran(next)` and `interrupted(handler)`. At any moment it has `snapshot()`, `firing`, `is_frozen()` and `position`. |
| `Decoder.new(program)` | Decodes a trace of any length as it arrives. Call `push(chunk)`, then `next()` until it returns none, and at the end `close()` and `next()` again. It can carry on after `wrong_program`. |

## Limits

### Recording
- **A trace that's cut off loses everything since its last marker.** So before anything risky,
  drain, `mark()` and drain again. With bytes waiting, `mark()` is refused during an overflow, or if
  fewer than 55 bytes are free. With none, it works, and ends any overflow.
- **Recording in slices restarts the timer and forgets the open calls,** since each call of `record`
  or `record_history` is a run of its own, from step 0. To keep one run across pauses, drive a
  `Recorder` or a `History` yourself.

### Histories
- **A snapshot that's saved over an older one needs its length, or an area that was cleared first.**
  Snapshots vary in size, and what's left of the older one can make decoding fail.
- **Many further steps can overwrite all of the path before the instruction that fired.** Only that
  instruction is sure to be kept.
- **A capacity limits the snapshot, and not the memory that a history takes.** A full history of
  50 MB took over 150 MB, counting one snapshot of it.

### Smashed returns
A return's *own call* is the latest call or interrupt that hasn't yet had a return.
- **Only the newest 32 are remembered.** A call is forgotten for good once 32 more are open inside
  it, even if they all return. A bad return from it is listed, but doesn't count as smashed.
- **A trace can't see the stack pointer,** so a call that's abandoned by unwinding, or left on
  another stack, still counts as open. Sound returns after that can count as smashed and fire the
  trigger, and a bad one that goes back to such a call looks sound. The path is still exact.

### Decoding
- **`decode` keeps 4 bytes for each instruction,** so by default 3 KB from an endless loop can take
  400 MB. A `Decoder` avoids that.
- **Some damage can go unseen.** It passes a CRC-32 about once in four billion times, and a forgery
  can always pass. Segments' numbers wrap, so losing an exact multiple of 16,384 in a row can leave
  no `damage` gap.
- **A trace holds one run.** If the firmware resets during a capture, decoding fails with
  `another_run` at the first marker that goes back in steps or comes after the end. A repeated or
  reordered segment can cause that too. Cut the capture at the failure's offset, decode each part by
  itself, and cut the rest again if it fails, counting from its own start.
- **A reset can go unseen** if the wire loses the first run's end, and each segment of the second
  that starts before the step where the first stopped. The second is then shown as more of the
  first, and there may be no gap.

## What's proved

proved.stet states the promises from end to end, on the real calls, and core/ has the claims about
single calls. They suppose that memory doesn't run out, and that `max_steps` allows whatever is to
be shown. A trace is *genuine* if each segment that arrives with a right checksum was written for
it, which rules out a forgery, a second run, and damage that passes the CRC-32.

- **The round trip.** If the recorder never overflows and its trace arrives unchanged, `decode`
  gives exactly the instructions and interrupts that happened, and then the end. There's no overflow
  if the buffer is emptied before each instruction and interrupt, as `record` does by default.
- **Nothing is invented.** In a genuine trace or snapshot, each instruction, interrupt, return and
  end that's shown really happened, at that step, whatever was lost, garbled, repeated or reordered.
  `decode` may fail instead, and does if a segment's instructions come again or out of order.
- **Resuming.** In a genuine trace with no segment repeated or out of order, every instruction of
  an intact segment is shown. An overflow costs only the instructions that ran during it, and
  whatever finds the buffer empty is recorded. That's proved of a `Recorder` that you drive, and
  only tested of `record` with a slow port (`steps_per_byte`).
- **Returns.** In a genuine trace or snapshot, a stretch lists each of its returns that didn't go
  back to its own call, with where it went. It may list sound ones too, as after a marker. Just the
  smashed ones have a `predicted` address, which is where they should have gone, even if the call
  was lost or overwritten.
- **Gaps.** For any bytes that decode, the pieces follow on with no step skipped or given twice, and
  the last is the end, or a gap of unknown length. If they have an end and no `damage` gap, no
  segment's number was skipped.
- **Streaming.** However the bytes are cut up, a `Decoder` gives the pieces that `decode` does,
  before their stretches are joined, and gives each as soon as its seal has arrived. After
  `another_run`, it refuses every later segment. None of that covers a `push` after `close`.
- **Cost.** In a port's trace, unless a marker or a seal is due, a conditional branch takes one of a
  byte's seven bits, and straight code, direct jumps and direct calls take nothing. Nor does a
  return to its own call, if that's remembered and came after the last marker. A smashed return's
  address takes at most 4 bytes.
- **The recorder.** It never holds more than `buffer_size` unsent bytes, and draining takes the
  oldest, unchanged. It refuses just the steps that the code can't take, counting a `halt` as
  straight code. `mark()` always works with an empty buffer, and never during an overflow with bytes
  waiting. A step or a marker that's refused changes nothing.
- **Bad input.** No trace can make `decode` or a `Decoder` loop forever or panic, apart from a check
  that the stream is under 2^56 bytes. `decode` succeeds only within `max_steps`, and fails as too
  long only for a run beyond it. One call of `next` takes on at most 2^20 instructions.
- **A `Decoder`'s memory.** If you call `next` until it returns none before each `push`, it holds at
  most the new chunk and about 32 MiB of earlier bytes. That leaves out the segment that it's
  decoding, and the longest, with 16 MiB of interrupts, took 200 MB in all.
- **Snapshots.** However a history is driven, its snapshot fits the capacity, and decodes to exactly
  the newest instructions and interrupts up to the latest or the freeze, with gaps of the exact
  length just where something is left out. It fills at least half of the capacity once anything has
  been overwritten, or after an early freeze.
- **Triggers.** Once one has fired, `firing` never changes, and every snapshot shows that
  instruction. An address fires at its first visit, unless a return already has. A smashed return
  that's reported really happened, and every snapshot lists it with both of its addresses.
- **Freezing.** A history freezes only after a firing, and keeps at most `further_steps` more
  instructions. Its path then stays as it is, and it still counts steps and refuses just the
  impossible ones.

## What's only tested

- The checksum catches damage, and a damaged byte costs a snapshot at most one segment.
- Markers come at the interval, and a smashed return's address moves none. `mark()` needs 55 free
  bytes outside an overflow, and the buffer overflows no sooner than NOTES.md says.
- With the default options, a branch costs under 1.2 bits, markers included.
- A recorder numbers its segments in turn through an overflow. Outside an intact snapshot, each gap
  has the right cause, so an intact trace that overflowed has its end and no `damage` gap.
- In a broken trace, no interrupt is shown twice or out of order, a stretch has all of its own, and
  missing ones are marked by a gap. NOTES.md gives the limit on that.
- The return trigger misses no smashed return, and outranks the address. A history keeps no
  interrupt from after its last further instruction.
- A fingerprint in each marker tells programs apart. A failure has the right kind, and the right
  offset or limit, and cutting a capture at that offset gives each run.
- Traces and snapshots from an older recorder still decode, though a smashed return has no
  `predicted` address there if a marker came after its call.
- `Program.new` puts each instruction at its address, the machine's instructions do what their names
  say, and the timer and the port keep their periods. It's proved only that the machine goes where
  its code can lead.

The times and the sizes in MB on this page were only measured. NOTES.md has the finer rules, and
AGENTS.md says where things are in the source.
