# Notes

## Open questions
None.

## Rules that must always hold
1. An unbroken trace decodes to exactly the instructions that ran, in order. `decode` fails instead
   if they're more than its `max_steps`.
2. The decoder never shows an instruction or an interrupt that didn't happen, whatever was lost.
   Once it has seen a second run, it shows nothing of it.
3. Whatever is missing is marked as a gap, so a trace or snapshot that has lost a segment never
   looks intact, within the limit on segment numbers. The path picks up again at the next marker,
   unless the decoder has seen a second run.
4. A return to an unexpected address is always recorded, or else is inside a marked gap. Just the
   smashed ones have a `predicted` address, which is that of the latest call or interrupt that
   hasn't yet had a return. Only a trace from an older recorder can lack it.
5. A conditional branch costs about a bit, and a predictable return costs nothing.
6. The recorder never holds more unsent bytes than its buffer has room for, and an empty buffer
   always has room for a marker that's asked for.
7. No trace, however damaged, can crash or hang the decoder, or make a streaming one hold ever more.
8. A snapshot never exceeds the capacity. An intact one shows exactly what ran, with no hole, up to
   the latest step or the freeze, and that includes any instruction that fired a trigger. All else
   is in a marked gap.

## Other rules
### The machine
- A `halt` counts as having run. An instruction that faults doesn't, and the path's end is its
  address, even if that's outside the code.
- Interrupts can't be masked and may nest, and a handler ends with an ordinary `ret`.

### Recording
- The recorder's buffer has at least 64 bytes, and it overflows when fewer than 22 are free, or when
  a marker is due and fewer than 55 are. A smashed return whose packet has 12 to 15 bytes needs 23
  to 26.
- A smaller buffer, or a capacity under 512, is refused by its type, so passing a computed one
  panics. `Capacity.of(n)` returns none for such a capacity.
- A `marker_interval` over 2^24 bytes counts as 2^24, and a segment that's longer than that allows
  counts as damage.
- Returns are predicted from the newest 32 calls and interrupts since the last marker. Any other
  return is recorded and listed, even if it's sound.
- The 4 bytes that say where a smashed return should have gone don't count towards the marker
  interval, but do take room in a buffer or a history. An older decoder that doesn't know them takes
  their segment for damage.

### Histories
- A history has a marker after each eighth of its capacity in packets, or 1,024 bytes if that's
  less, and overwrites a whole segment at a time.
- A history is full when it couldn't take a packet of 11 bytes, or a smashed return's longer one,
  with any marker that's due, and both gaps. So it may overwrite, or freeze early, for an
  instruction that would have cost nothing.
- An early freeze starts at the first instruction or interrupt that's left out. It overwrites
  nothing, and keeps any interrupts that are already recorded, even if the instruction after them is
  left out.

### Decoding
- Stray bytes between a seal and a marker, or at either end of a trace, are ignored.
- A gap has 0 steps if only interrupts can be missing. A capture that starts late counts as damage,
  as does one that's cut off, unless its last seal gives another cause.
- A segment with no instructions that comes again, or after a later one, gives a `damage` gap of 0
  steps in place of its interrupts. Segment numbers wrap, so "later" means by 1 to 8,192, and one
  that's repeated from further back can be shown twice.
- Losing an exact multiple of 16,384 segments can leave no gap at all if they had no instructions.
  Just after an overflow or overwriting, it leaves that as the gap's cause.
- Code counts as other code if it has another base or length, or other branches, jumps, calls or
  returns, or if a segment with a right checksum doesn't fit it. Code that differs only in its
  arithmetic, comparisons or halts takes the same trace to the same path, so it's accepted.
- After `another_run`, each later segment fails with its own offset: as `wrong_program` if it has
  another program's fingerprint, and otherwise as `another_run`. Closing the decoder then gives the
  first run's gap of unknown length, unless that run had ended.
