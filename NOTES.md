# Notes

## Open questions
- **What should a trace that's cut off give for its last part?** Predicted returns and quiet
  stretches send nothing, so the bytes after the last marker can't say how far the machine got, or
  whether any were lost. They're reported as a gap, and never guessed at. That can be the last
  2^20 instructions before a crash. The alternative is to show that part too, marked as unchecked.
- **Does "lost packets" cover loss after the recorder, as well as overflow?** It's taken to cover
  both, so the packets between two markers carry a checksum, and are used whole or not at all.
- **Does "always recorded" reach a return that happens during an overflow?** It's taken not to,
  since the recorder never stalls the machine. Such a return is inside a marked gap. A caller who
  can stall loses nothing by draining the buffer before each step.
- **Should a trace tell a `halt` from straight code?** It's taken not to. The recorder accepts steps
  after a halt, and code with a halt in place of arithmetic decodes the same trace to the same path.
  Telling them apart would change fingerprints, so that existing traces would be refused.
- **Should a marker count the interrupts so far?** It has a segment number that wraps instead. That
  only matters if over 8,192 segments in a row have no instructions. Then one that's repeated from
  that far back can be shown twice, and losing a multiple of 16,384 can leave no gap. A count would
  close both, but changes the format and lengthens each marker.

## Rules that must always hold
1. An unbroken trace decodes to exactly the instructions that ran, in order.
2. The decoder never shows me an instruction or an interrupt that didn't happen, whatever was lost.
3. Whatever is missing is marked as a gap, and the path picks up again at the next marker.
4. A return to an unexpected address is always recorded, or else is inside a marked gap.
5. A conditional branch costs about a bit, and a predictable return costs nothing.
6. The recorder never holds more unsent bytes than its buffer has room for.
7. No trace, however damaged, can crash or hang the decoder, or make a streaming one hold ever more.

## Other rules
- Returns are predicted from the newest 32 calls and interrupts since the last marker. Any other
  return is recorded, with no `predicted` address.
- A `halt` counts as having run. An instruction that faults doesn't, and the path's end is its
  address, even if that's outside the code.
- A run that finishes during an overflow still reports its last address and its number of steps.
- A gap has 0 steps if only interrupts can be missing. Its cause is whatever began it, and a capture
  that starts late or is cut off counts as damage.
- A segment with no instructions that comes again, or after a later one, gives a gap of 0 steps in
  place of its interrupts. Segment numbers wrap, so "later" means by 1 to 8,192.
- Stray bytes between a seal and a marker, or at either end of a trace, are ignored.
- A `marker_interval` over 2^24 bytes counts as 2^24, and a longer segment counts as damage.
- Decoding fails if the trace is of code with another base or length, or other branches, jumps,
  calls or returns. Code that differs only in its arithmetic, comparisons or halts takes the same
  trace to the same path, so it's accepted.
- A segment with a right checksum whose packets don't fit the code counts as being of other code.
  After any failure, a `Decoder` can carry on with the next segment.
- A trace holds one run. Decoding fails, with the byte's offset, at a marker that goes back in steps
  or comes after the end. A second run that shows neither sign is taken to be more of the first.
- The recorder refuses a step that the code can't take, and records nothing of it.
- The recorder's buffer has at least 64 bytes, and it overflows when fewer than 22 are free, or when
  a marker is due and fewer than 55 are.
- Each call of `record` is a run of its own, whose steps and timer start from 0.
- Interrupts can't be masked and may nest, and a handler ends with an ordinary `ret`.
