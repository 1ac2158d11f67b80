# branchtrace

Records a program's whole path in about a bit per branch, and rebuilds every executed instruction
from the trace and the code. It's for finding the exact path to a failure through a trace port that
carries very little. The package includes the small invented machine that it traces. With no port,
a *history* keeps the newest path in a fixed space.

Add it with `stet add DIR local/branchtrace`, where DIR is this folder.

```stet
import local/branchtrace { Machine, Program, decode, record }

fn main() {
  program = Program.new(100, [
    :set(1, 3),                  // 100
    :call(104),                  // 101
    :branch(:less, 0, 1, 101),   // 102: go around again if register 0 < register 1
    :halt,                       // 103
    :add_constant(1, -1),        // 104
    :ret,                        // 105
  ])

  var machine = Machine.new(program, memory_words: 64)
  trace = record(edit machine, max_steps: 1000)

  for piece in decode(program, trace) {
    match piece {
      :ran(stretch) => Console.print("{stretch.addresses}")
      :gap(gap) => Console.print("a gap at step {gap.first_step}, from {gap.cause.name}")
      :end(position) => Console.print("stopped at {position.address}")
    }
  }
}
```
```text
[100, 101, 104, 105, 102, 101, 104, 105, 102, 101, 104, 105, 102, 103]
stopped at 104
```

A *step* is an instruction's number in the run, from 0. A stretch also lists its interrupts, and the
returns that weren't predicted. A return's *own call* is the latest call or interrupt that hasn't
yet had a return. A return is *smashed* if it doesn't go back to its own call, and that's among the
run's newest 32. A call is forgotten for good once 32 more are open inside it, even if they all
return. Just the smashed returns have a `predicted` address, which is where their own call would
have led back to, wherever the markers fall. demo/main.stet uses it to find a smashed stack, and
shows what lost bytes and a slow port do. Build it with `stet build demo/main.stet -o tmp/demo`.

A trace can't see the stack pointer, so that rule misjudges firmware that unwinds or switches
stacks. A call that's abandoned, or left on another stack, still counts as waiting for its return.
So a sound return after that can be listed as smashed and fire the return trigger, as can the
returns of the calls around it. And a bad return that happens to go back to such a call looks sound.
The path itself is still exact.

## Catching a crash

A history overwrites its oldest path when it's full. Firmware often runs on after going wrong, so
give it a trigger, which freezes it before the evidence is lost.

```stet
import local/branchtrace { Machine, Program, Triggers, decode, record_history, stack_pointer }

fn main() {
  program = Program.new(0, [
    :call(3),                  // 0
    :halt,                     // 1: the call should come back here
    :jump(2),                  // 2: spins forever
    :set(1, 2),                // 3
    :store(1, stack_pointer),  // 4: the bug, which overwrites the return address
    :ret,                      // 5
  ])

  var machine = Machine.new(program, memory_words: 64)
  triggers = Triggers { smashed_return: true, further_steps: 2 }
  history = record_history(edit machine, max_steps: 1_000_000, capacity: 512, triggers: triggers)
  if history.firing is some(firing) and firing.cause is :smashed_return(smash) {
    Console.print("step {firing.step} returned to {smash.to}, not {smash.expected}")
  }

  for piece in decode(program, history.snapshot()) {
    match piece {
      :ran(stretch) => Console.print("{stretch.addresses}")
      :gap(gap) => Console.print("a gap at step {gap.first_step}: {gap.cause.name}")
      :end(position) => Console.print("now at {position.address}, after {position.step} steps")
    }
  }
}
```
```text
step 3 returned to 2, not 1
[0, 3, 4, 5, 2, 2]
a gap at step 6: frozen
now at 2, after 1000000 steps
```

A snapshot is a trace of at most the capacity, which is 512 bytes or more. It gives an `overwritten`
gap if anything was overwritten, then an unbroken path, a `frozen` gap if anything happened after the
freeze, and the machine's position. `stet run demo/crash.stet` catches a crash 82,611 steps in.

| In `Triggers` | What it does |
|-|-|
| `address` | Fires when the instruction there has run. One that faults hasn't. |
| `smashed_return` | Fires when a return doesn't go back to its own call, if that's among the newest 32. A sound return can fire it after the stack is unwound or switched. A step that fires both counts as this. |
| `further_steps` | How many more instructions are recorded after the first firing, 0 by default. The history freezes sooner if going on would overwrite the one that fired. |

## The calls

| Call | What it does |
|-|-|
| `Program.new(base, instructions)` | Places code at an address. core/program.stet lists the instructions. |
| `Machine.new(program, memory_words)` | Makes a machine, which has `step()`, `interrupt(handler)`, and `stop` for why it stopped. |
| `record(edit machine, max_steps, rig)` | Runs it and returns the trace. The optional `Rig` sets a timer interrupt, the port's speed and the recorder's `Options`. |
| `decode(program, trace, max_steps)` | Returns the path, as stretches, gaps and an end. It fails with `PathTooLong` beyond `max_steps` instructions, which is 100,000,000 by default. Those in gaps don't count. |
| `Recorder.new(program, address, options)` | Records a run that you drive. Call `ran(next)` after each instruction, `interrupted(handler)` after each interrupt, `drain(edit out, max_bytes)` as the port has time, and `finish(edit out)`. `mark()` writes a marker early, and returns whether it did. |
| `record_history(edit machine, max_steps, capacity, triggers, timer)` | Runs the machine, even past a freeze, and returns its `History`. The last two are optional. |
| `History.new(program, address, capacity, triggers)` | Keeps the newest path of a run that you drive, by `ran(next)` and `interrupted(handler)`. At any moment it has `snapshot()`, `firing`, `is_frozen()` and `position`. |
| `Decoder.new(program)` | Decodes a trace of any length as it arrives. `push(chunk)`, call `next()` until it returns none, and at the end `close()` and call `next()` again. |

## The trace

| What happens | What's sent |
|-|-|
| Straight code, a direct jump or call, or a predicted return | Nothing |
| A conditional branch | One bit, packed seven to a byte |
| An indirect jump or call | 1 to 5 bytes, for the part of the address that changed |
| An interrupt, or any other return | 3 to 11 bytes |
| A smashed return, if a marker came after its call | 4 more, for where it should have gone |
| Every 1,024 bytes (`marker_interval`), or 2^20 instructions | 32 bytes: a seal with a CRC-32, and a marker with the full position |

The top of core/packets.stet gives the format. A *segment* is the bytes from a marker to its seal.

When the recorder's 256 bytes (`buffer_size`) fill up, it seals what it has, drops the path until
the port has emptied them, and then sends a marker. Bytes that are lost or changed later cost the
path between the markers on either side. Either way the decoder reports a gap, with the exact number
of missing instructions if the trace resumes.

A gap's `cause` is whatever began it. But one of known length is from `damage` if a segment in it
was lost or broken, even if it began with an overflow, overwriting or a freeze. So a trace or a
snapshot arrived whole if it has an end and no `damage` gap. Segment numbers wrap, so losing an
exact multiple of 16,384 in a row can escape that.

A trace that's cut off loses everything since its last marker. So before anything risky, drain,
`mark()` and drain again. With an empty buffer, `mark()` always writes a marker and returns true,
and that ends an overflow. It's refused during an overflow while any bytes are waiting, and at other
times if fewer than 55 are free. It then returns false, and changes nothing.

Damage can pass a CRC-32 about once in four billion times, and it doesn't stop a forgery.

On one core of a Xeon server, bench/main.stet records in about 7 ns an instruction, and decodes in
about 2. It has checked a run of 4.4 billion instructions, at half a bit each, in under 5 MB.
A history took about 8.5 ns for each of a billion branches, at capacities from 512 bytes to 50 MB.

## Resets

A trace holds one run. If the firmware resets while the capture goes on, decoding fails with
`another_run` at the first marker that goes back in steps or comes after the end. A segment that's
repeated or out of order can do that too, and counts as another run. A `Decoder` then refuses every
later segment, each with its own offset, and `close()` gives the first run's gap of unknown length,
unless that run had ended. After `wrong_program`, it just carries on with the next segment.

To decode each run, cut the capture at the first failure's offset. The bytes before it are the first
run. Give the rest to `decode` or a new `Decoder`, and cut again if that fails, counting from the
start of the rest.

If the wire loses every sign of the reset, nothing can tell the runs apart. The signs that the
decoder goes by are the first run's end, and any segment of the second that starts before the step
where the first stopped. With neither, it shows the second as more of the first, and there may
be no gap.

## What's proved

proved.stet states the promises from end to end, on the real calls. They compare the result with a
`Run` (model/run.stet), which is a plain list of what happened. The rest of model/ says what a trace
means, and the code in core/ is proved to agree with it. The promises share these limits:

- They suppose that memory doesn't run out. `decode` keeps 4 bytes for each instruction, so with
  the default `max_steps`, 3 KB from an endless loop can take 400 MB.
- A promise that something is shown supposes that `max_steps` allows the whole run.
- A trace is *genuine* if each segment that arrives with a right checksum was written for that
  trace. Lost or garbled bytes leave it genuine, unless the damage gets past the CRC-32. A forgery
  doesn't, nor does a second run after a reset.
- A return's own call is the latest call or interrupt that hasn't yet had a return, whatever the
  stack holds. So in firmware that unwinds or switches stacks, a smashed return may be sound.
- For `record` with a slow port (`steps_per_byte`), it's proved that what's shown is true, and only
  tested that the rest of the path is kept. A `Recorder` that you drive has both proved.

These are the promises:

- **The round trip.** If the recorder never overflows and its trace arrives unchanged, `decode`
  gives exactly the instructions and interrupts that happened, with no gap, and then the end. That
  holds for any program, options and timing of the port. There's no overflow if the buffer is
  emptied before each instruction and interrupt, as `record` does by default.
- **Nothing is invented.** In a genuine trace, each instruction, interrupt, return and end that's
  shown really happened, at that step, whatever was lost, garbled, repeated or reordered. `decode`
  may fail instead, and does if a segment's instructions come again or out of order.
- **Resuming.** In a genuine trace with no segment repeated or out of order, every instruction of a
  segment that arrives intact is shown, whatever bytes are around it. An overflow costs no
  instructions but those that ran during it. An instruction or interrupt that finds the buffer
  empty is recorded.
- **Unexpected returns.** In a genuine trace, a stretch lists each of its returns that didn't go
  back to its own call, with where it went. It also lists ordinary ones whose call it can't see,
  such as one before a marker.
- **Smashed returns.** In a genuine trace or snapshot, each smashed return that's shown has the
  address that it should have gone to as `predicted`, even if the call was lost or overwritten. No
  other return has one, so a bad return whose call was forgotten looks like an ordinary one. In a
  trace from an older recorder, so does one with a marker after its call.
- **Gaps.** For any bytes that decode, the pieces follow on from one another with no step skipped or
  given twice, and the last is the end, or a gap of unknown length.
- **Losses.** If any bytes decode to a path with an end and no `damage` gap, then no number is
  skipped from segment 0 to the one that finishes the run. The numbers wrap at 16,384. That a
  recorder numbers its segments in turn through an overflow is only tested.
- **Streaming.** However the bytes are cut up, a `Decoder` gives the pieces that `decode` does,
  before their stretches are joined, and gives each as soon as its seal has arrived. That doesn't
  cover a `push` after `close`.
- **Another run.** Once a `Decoder` has failed with `another_run`, it refuses every later segment,
  and shows nothing of them.
- **Cost.** In a port's trace, unless a marker or a seal is due, a conditional branch takes one of a
  byte's seven bits, and straight code, direct jumps and direct calls take nothing. A return takes
  nothing if it goes back to its own call, and that's remembered and came after the last marker. A
  smashed return's address takes at most 4 bytes.
- **The buffer.** It never holds more than `buffer_size` unsent bytes, and draining takes the
  oldest, unchanged. The recorder refuses just the steps that the code can't take, and then changes
  nothing. It lets a `halt` lead to the next address, like any straight code.
- **Asking for a marker.** `mark()` writes one whenever the buffer is empty, and never during an
  overflow with bytes waiting. If it returns false, nothing has changed.
- **Bad input.** No trace can make `decode` or a `Decoder` loop forever or panic, apart from a check
  in `push` that the stream is under 2^56 bytes. If you call `next` until it returns none before
  each `push`, a `Decoder` holds at most the new chunk and about 32 MiB of earlier bytes, which is
  twice the longest segment, however many stray ones come. That leaves out the segment that it's
  decoding: 16 MiB of interrupts took 200 MB in all.
- **Forged lengths.** `decode` succeeds only if the trace's segments add up to at most `max_steps`
  instructions, or 100,000,000 if you give none. It fails as too long only for a run that goes
  beyond that. One call of `next` takes on at most 2^20.
- **Snapshots.** However a history is driven, its snapshot fits the capacity, and decodes to exactly
  the newest instructions and interrupts, with no hole, up to the latest or the freeze. There's an
  `overwritten` or `frozen` gap, of the exact length, just where something is left out. It fills
  at least half of the capacity once anything has been overwritten, or after an early freeze. A
  damaged one invents nothing, if it's genuine.
- **Triggers.** Once one has fired, `firing` never changes, and every snapshot shows that
  instruction. An address fires at its first visit, unless a return already has. A smashed return
  that's reported really happened, with those addresses, and every snapshot lists it with both.
  That the return trigger fires when it should is only tested.
- **Freezing.** A history freezes only after a firing. It keeps at most `further_steps` more
  instructions, and freezes sooner only if it's at least half full. Its path then stays as it is,
  and it still counts steps and refuses just the impossible ones.

## What's only tested

- The checksum catches damage. Tests lose each run of bytes and flip each bit of a sample segment,
  and damage random traces.
- Markers come at the interval, `mark()` needs 55 free bytes outside an overflow, and the buffer
  overflows no sooner than NOTES.md says. A smashed return's address moves no marker.
- A trace and a snapshot that were saved before packets had that address decode as they did.
- `PathTooLong` names the limit. The memory that `decode` takes before that failure was only
  measured: about 400 MB by default, for a trace of a billion steps.
- With the default options, a branch costs under 1.2 bits, markers included.
- In a broken trace, no interrupt is shown twice or out of order, a stretch has all of its own, and
  missing ones are marked by a gap. NOTES.md gives the limit on that.
- The return trigger misses no smashed return among the newest 32 calls and interrupts, and
  outranks the address.
- A history keeps no interrupt from after its last further instruction, and `record_history` keeps
  its timer's period. A damaged byte costs a snapshot at most one segment. A history's time and
  memory were only measured.
- Outside an intact snapshot, each gap has the right cause. So an intact trace that overflowed has
  no `damage` gap, and it still has its end.
- A fingerprint tells programs apart, an error has the right kind and offset, and cutting a capture
  there gives each run.
- `Program.new` puts each instruction at its address, the machine's instructions do what their names
  say, and `record` keeps its timer's and its port's periods. It's proved only that the machine goes
  where its code can lead.
