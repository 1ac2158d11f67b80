# Notes

## Open questions
None.

## Rules that must always hold
1. An unbroken trace decodes to exactly the instructions that ran, in order. `decode` fails instead
   if they're more than its `max_steps`.
2. The decoder never shows an instruction or an interrupt that didn't happen, whatever was lost.
   Once it has seen a second run, it shows nothing of it.
3. Whatever is missing is marked as a gap, so a trace or snapshot that has lost a segment never
   looks intact, within the limit on segment numbers. The path picks up again at the next marker,
   unless the decoder has seen a second run.
4. A return to an unexpected address is always recorded, or else is inside a marked gap. Just the
   smashed ones have a `predicted` address, which is that of the latest call or interrupt that
   hasn't yet had a return. Only a trace from an older recorder can lack it.
5. A conditional branch costs about a bit, and a predictable return costs nothing.
6. The recorder never holds more unsent bytes than its buffer has room for, and an empty buffer
   always has room for a marker that's asked for.
7. No trace, however damaged, can crash or hang the decoder, or make a streaming one hold ever more.
8. A snapshot never exceeds the capacity. An intact one shows exactly what ran, with no hole, up to
   the latest step or the freeze, and that includes any instruction that fired a trigger. All else
   is in a marked gap.

## Other rules
- What follows the last marker of a trace that's cut off is a gap, and is never shown unchecked.
- Loss covers the wire as well as overflow, so the packets between two markers carry a checksum, and
  are used whole or not at all.
- The recorder never stalls the machine, so a return during an overflow is only inside a gap.
- A `halt` is straight code to a trace, and steps after one are accepted.
- Segment numbers wrap. If over 8,192 segments in a row have no instructions, one that's repeated
  from that far back can be shown twice, and losing a multiple of 16,384 can leave no gap. Losing
  such a multiple of any segments, just after an overflow or overwriting, leaves that as the cause.
- Returns are predicted from the newest 32 calls and interrupts since the last marker. Any other
  return is listed, with a `predicted` address only if it's smashed.
- The 4 bytes that say where a smashed return should have gone don't count towards the marker
  interval, so they add no marker and move none. They do take room in a buffer or a history.
- A decoder from before packets had those bytes takes a segment that has them for damage.
- A `halt` counts as having run. An instruction that faults doesn't, and the path's end is its
  address, even if that's outside the code.
- A run that finishes during an overflow still reports its last address and its number of steps.
- A gap has 0 steps if only interrupts can be missing. A capture that starts late counts as damage,
  as does one that's cut off, unless its last seal gives another cause.
- A segment with no instructions that comes again, or after a later one, gives a `damage` gap of 0
  steps in place of its interrupts. Segment numbers wrap, so "later" means by 1 to 8,192.
- Stray bytes between a seal and a marker, or at either end of a trace, are ignored.
- A `marker_interval` over 2^24 bytes counts as 2^24, and a segment that's longer than that allows
  counts as damage.
- Decoding fails if the trace is of code with another base or length, or other branches, jumps,
  calls or returns. Code that differs only in its arithmetic, comparisons or halts takes the same
  trace to the same path, so it's accepted.
- A segment with a right checksum whose packets don't fit the code counts as being of other code.
- After a failure for another run, a segment with another program's fingerprint still fails as being
  of other code. Every other one fails as another run.
- The recorder refuses a step that the code can't take, and records nothing of it.
- The recorder's buffer has at least 64 bytes, and it overflows when fewer than 22 are free, or when
  a marker is due and fewer than 55 are. A smashed return whose packet has 12 to 15 bytes needs 23
  to 26.
- Each call of `record` or `record_history` is a run of its own, whose steps and timer start from 0.
- Interrupts can't be masked and may nest, and a handler ends with an ordinary `ret`.
- A capacity under 512 is refused by its type, as a buffer under 64 is, so passing a computed one
  panics. `Capacity.of(n)` returns none for it.
- A history has a marker after each eighth of its capacity in packets, or 1,024 bytes if that's less,
  and overwrites a whole segment at a time.
- A history is full when it couldn't take a packet of 11 bytes, or a smashed return's longer one,
  with any marker that's due, and both gaps. So it may overwrite, or freeze early, for an
  instruction that would have cost nothing.
- An early freeze overwrites nothing, and keeps any interrupts that it has already recorded, even if
  the instruction after them is left out.
- A history counts as frozen early from the first instruction or interrupt that it leaves out.
- `record_history` runs the machine on after a freeze, until it stops or reaches `max_steps`.
