# Reviews

## 2027-01-07, at 0aadd8f

One small bug, and six gaps for the owner. No single run decoded to a wrong instruction or address.

"The code" below is the ticket's, at 0: call 3; jump to 1; jump to 2; a conditional branch to 3;
return. A recorder starts at 0, with the default options.

### What I tried
All of it went through a separate program that added the package with `stet add`.
- 6,000 random driven runs against a model in Python, through ports and histories. They had nested
  interrupts, smashed and wild returns, code up to the highest address, the smallest and largest
  options, and snapshots along the way. Each was decoded whole and in chunks, and then garbled, cut
  short, and with segments lost, repeated and reordered. All agreed.
- The same runs on the code from before the last ticket. Triggers fired alike, and old traces decoded
  alike. With a port that kept up, no marker moved, and each address gained cost exactly 4 bytes.
- 4,000 random programs against a second machine, with timers, slow ports, faults and triggers.
- A smashed return on each side of the marker at 2^20 instructions, 7 million interrupts in a row,
  20 MB or more of stray markers and seals pushed a byte at a time, histories of 512 bytes to 100 MB,
  and the benchmark's 4.4 billion instructions. None was slow.
- README.md's two examples, and both demos.

### Bug: `mark()` finds no room in an empty buffer after an overflow
- **Input.** With the code, call `ran(3)` 3,001 times without draining, so that it overflows. Drain
  everything, so that `pending()` is 0. Call `mark()`.
- **The right answer.** It writes a marker and returns true. README.md says that it "writes one if
  there's room", its comment says that it "returns whether there was room to", and all 256 bytes are
  free.
- **What it did.** It returned false and wrote nothing, and did the same after each further drain,
  until another instruction had run. So a caller who drains until `mark()` succeeds, before something
  risky, would wait forever. No more of the path is lost.

### Gaps for the owner to decide
README.md, NOTES.md or a comment allows each of these. I saw each, and it could hurt a user.
1. **A reset can join two runs with no warning.** Run A is 10 times `ran(3)`, marked, drained and cut
   off. Run B is the same, a marker, 10 more, and then `ran(4)` and `ran(2)`. If the capture has A and
   then B without its first byte, `decode` gives one unbroken path of 22 steps, with no gap or
   error. Firmware that starts the same way each time makes the markers line up. With that byte,
   `decode` fails, and so returns nothing of A. A `Decoder` that carries on fails at B's first
   segments, and then shows the rest of B as more of A, with no gap.
2. **A refused `mark()` is easy to miss, and can cost the crash.** Call `ran(3)` 1,301 times, `ran(4)`
   and `ran(2)`. There's no overflow, and 211 bytes wait. Then `mark()` and drain, as README.md
   advised, and cut the trace off. It decodes to one gap, with none of the 1,303 steps or the smashed
   return. `mark()` had returned false, which the compiler lets a caller ignore. Draining first keeps
   them all, so README.md now says to.
3. **One deep call hides a later smash.** A function calls a helper that goes 32 calls deep and comes
   back, and then overwrites its own return address. Its call is the only one still open, but its
   return has no `predicted` address, and the return trigger doesn't fire. At 31 deep, both work. The
   ticket's case 4 asks for this, but "the newest 32" didn't make it plain, so README.md now does.
4. **A nearly full buffer drops a smashed return that it used to keep.** Call `ran(3)`, `mark()`,
   drain, 1,637 times `ran(3)`, and `ran(4)`, which leaves 22 bytes free. Then `ran(0xdeadbeef)` gives
   an overflow gap of 1 step. The code before the last ticket listed that return.
5. **`decode` has no limit by default, and an honest trace can fill memory.** A jump to itself that
   runs a billion times gives 30,528 bytes, which took 3.9 GB to decode. Firmware that hangs does
   just that. `max_steps` or a `Decoder` avoids it.
6. **Segment numbers wrap,** which the owner has already settled. Of 20,000 segments with one
   interrupt each, losing 16,384 in a row left no gap. Losing 9,000 turned the next 7,384, which were
   intact, into gaps. It takes a storm of interrupts with no instruction between them.
