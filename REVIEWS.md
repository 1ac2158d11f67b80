# Reviews

## 2027-01-07, at 0aadd8f

One small bug, and six gaps for the owner. No single run decoded to a wrong instruction or address.

"The code" below is the ticket's, at 0: call 3; jump to 1; jump to 2; a conditional branch to 3;
return. A recorder starts at 0, with the default options.

### What I tried
All of it went through a separate program that added the package with `stet add`.
- 6,000 random driven runs against a model in Python, through ports and histories. They had nested
  interrupts, smashed and wild returns, code up to the highest address, the smallest and largest
  options, and snapshots along the way. Each was decoded whole and in chunks, and then garbled, cut
  short, and with segments lost, repeated and reordered. All agreed.
- The same runs on the code from before the last ticket. Triggers fired alike, and old traces decoded
  alike. With a port that kept up, no marker moved, and each address gained cost exactly 4 bytes.
- 4,000 random programs against a second machine, with timers, slow ports, faults and triggers.
- A smashed return on each side of the marker at 2^20 instructions, 7 million interrupts in a row,
  20 MB or more of stray markers and seals pushed a byte at a time, histories of 512 bytes to 100 MB,
  and the benchmark's 4.4 billion instructions. None was slow.
- README.md's two examples, and both demos.

### Bug: `mark()` finds no room in an empty buffer after an overflow
- **Input.** With the code, call `ran(3)` 3,001 times without draining, so that it overflows. Drain
  everything, so that `pending()` is 0. Call `mark()`.
- **The right answer.** It writes a marker and returns true. README.md says that it "writes one if
  there's room", its comment says that it "returns whether there was room to", and all 256 bytes are
  free.
- **What it did.** It returned false and wrote nothing, and did the same after each further drain,
  until another instruction had run. So a caller who drains until `mark()` succeeds, before something
  risky, would wait forever. No more of the path is lost.

### Gaps for the owner to decide
README.md, NOTES.md or a comment allows each of these. I saw each, and it could hurt a user.
1. **A reset can join two runs with no warning.** Run A is 10 times `ran(3)`, marked, drained and cut
   off. Run B is the same, a marker, 10 more, and then `ran(4)` and `ran(2)`. If the capture has A and
   then B without its first byte, `decode` gives one unbroken path of 22 steps, with no gap or
   error. Firmware that starts the same way each time makes the markers line up. With that byte,
   `decode` fails, and so returns nothing of A. A `Decoder` that carries on fails at B's first
   segments, and then shows the rest of B as more of A, with no gap.
2. **A refused `mark()` is easy to miss, and can cost the crash.** Call `ran(3)` 1,301 times, `ran(4)`
   and `ran(2)`. There's no overflow, and 211 bytes wait. Then `mark()` and drain, as README.md
   advised, and cut the trace off. It decodes to one gap, with none of the 1,303 steps or the smashed
   return. `mark()` had returned false, which the compiler lets a caller ignore. Draining first keeps
   them all, so README.md now says to.
3. **One deep call hides a later smash.** A function calls a helper that goes 32 calls deep and comes
   back, and then overwrites its own return address. Its call is the only one still open, but its
   return has no `predicted` address, and the return trigger doesn't fire. At 31 deep, both work. The
   ticket's case 4 asks for this, but "the newest 32" didn't make it plain, so README.md now does.
4. **A nearly full buffer drops a smashed return that it used to keep.** Call `ran(3)`, `mark()`,
   drain, 1,637 times `ran(3)`, and `ran(4)`, which leaves 22 bytes free. Then `ran(0xdeadbeef)` gives
   an overflow gap of 1 step. The code before the last ticket listed that return.
5. **`decode` has no limit by default, and an honest trace can fill memory.** A jump to itself that
   runs a billion times gives 30,528 bytes, which took 3.9 GB to decode. Firmware that hangs does
   just that. `max_steps` or a `Decoder` avoids it.
6. **Segment numbers wrap,** which the owner has already settled. Of 20,000 segments with one
   interrupt each, losing 16,384 in a row left no gap. Losing 9,000 turned the next 7,384, which were
   intact, into gaps. It takes a storm of interrupts with no instruction between them.

## 2027-01-07, second review, at ba3576b

No new bug, and six more gaps for the owner. The code hasn't changed since the review above, so its
bug in `mark()` and its gaps are still open. "The code" is the same as there.

### What I tried
I looked where that review didn't, again from separate programs that added the package.
- 1,500 random driven runs, through slow ports and histories, built four ways: native, `--dev`,
  JavaScript and Wasm. All four gave the same bytes and pieces, and the addresses were those that
  ran. Copying a recorder or a history at each step, and driving the copy, left the original alone.
- A user's `stet release`, a user's test of 2 million steps, and 500 tasks with one `Program`.
- Traces from four earlier versions, back to the first (0f3ad30). Each decoded as it did then.
- Changing one size and comparing times: code of 10 to 10 million instructions, a backlog of up to
  10 MB drained a byte at a time, marker intervals of 1 to 100 million, chunks of 1 byte to 1 MB,
  a snapshot after every step, and recursion a million deep. None was slow.
- Calls out of order. A `push` after `close` works until `next` has reported the cut, and then
  `next` fails. Two steps that a recorder was given after `finish` were lost with no gap, but the
  compiler warns of that use.
- An empty trace, a snapshot twice over, and one padded with 0x00, 0xfe or 0xff. Each gave the gap,
  failure or path that NOTES.md says.

### Gaps for the owner to decide
README.md, NOTES.md or a comment allows each of these. I saw each, and the worst is first.
1. **Unwinding the stack, as `longjmp` does, blames a sound return and uses up the trigger.** Run
   this for 10 steps, with 64 words of memory:
   ```text
   0 call 4     4 save the stack pointer     7 restore it     10 overwrite the return address
   1 call 10    5 call 7                     8 jump to 6      11 return
   2, 3 halt    6 return                     9 halt
   ```
   The return at step 5 goes to 1, which is back to its own call, and nothing has been overwritten.
   It's listed as predicted 6, to 1, since the call at 5 still counts as open. The return trigger
   fires on it, so the real smash, at step 8, is inside the `frozen` gap. The ticket says to judge
   as the trigger does, and a trace can't see the stack pointer. But README.md calls it proved that
   no other return has a `predicted` address, and doesn't say that "its own call" just means the
   latest one that hasn't returned.
2. **A damaged snapshot can lose the smash and still look intact.** Drive a history of 512 bytes on
   the code, with the return trigger and 100,000 further steps: `ran(3)` 5,501 times, `ran(4)`, and
   `ran(3)` 10,001 times. The snapshot lists the return at step 5,502. Flip the lowest bit of byte
   60, and it gives `overwritten`, a stretch with no return, `frozen` and the end, with no `damage`
   gap. That's so for 100 of its 501 bytes. A gap's cause is whatever began it, so damage to the
   oldest segment only makes the `overwritten` gap longer, and after an early freeze that's the
   segment that fired. Someone who's sent just the snapshot can't tell that it's worth sending again.
3. **Further steps can overwrite the whole path to the failure.** Do the same with 5,376 times
   `ran(3)` at first. The intact snapshot starts at the smashed return itself, with nothing before
   it. With no further steps, each of 600 such runs kept at least 1,491 instructions before it. Only
   the instruction that fired is promised, though the store that did the harm comes earlier.
4. **A snapshot that's saved over an older one may not decode at all.** Drive a history of 512 bytes
   by `ran(3)`. After the call, copy a snapshot every 100 steps to the start of the same 512 bytes,
   as to a fixed area of RAM, and decode all 512. Snapshots vary in size, so an older one's last
   segment can be left behind the new one's end. `decode` failed with `another_run` for 663 of
   1,000, first at the 20th, though each was intact. Keeping the length, or clearing the area
   first, avoids it.
5. **Recording in slices can stop the timer, and hide a smash.** With a timer of period 1,000, one
   `record` of 100,000 steps ran the handler 99 times, and 100 calls of 1,000 steps never ran it.
   With README.md's second program, `record` for 2 steps and then `record_history` with the return
   trigger fires nothing, and the return has no `predicted` address. Each call is a run of its own,
   but only NOTES.md says so.
6. **An older decoder loses just the crash.** The demonstration's trace with a marker interval of 16
   decodes whole today. The decoder from before the last ticket (8430582) stops at step 82,274 with
   a `damage` gap, without the smashed return or the end. Nothing says that the trace is of a newer
   format, so its reader would blame the wire.

Also, a capacity limits the snapshot and not the memory: a full history of 50 MB took 123 MB.
