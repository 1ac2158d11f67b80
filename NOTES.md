# Notes

## Open questions
- **What should a trace that's cut off give for its last part?** Predicted returns and quiet
  stretches send nothing, so the bytes after the last marker can't say how far the machine got, or
  whether any were lost. They're reported as a gap, and never guessed at.
- **Does "lost packets" cover loss after the recorder, as well as overflow?** It's taken to cover
  both, so the packets between two markers carry a checksum, and are used whole or not at all.

## Rules that must always hold
1. An unbroken trace decodes to exactly the instructions that ran, in order.
2. The decoder never shows me an instruction that didn't run, whatever was lost.
3. Whatever is missing is marked as a gap, and the path picks up again at the next marker.
4. A return to an unexpected address is always recorded.
5. A conditional branch costs about a bit, and a predictable return costs nothing.
6. The recorder never holds more unsent bytes than its buffer has room for.
7. No trace, however damaged, can crash or hang the decoder.
