# Notes

## Open questions
- Should the tool ask the kernel whether two descriptors share a position (`kcmp`)? The spec speaks
  only of offsets, so it doesn't. Independent writers that are level at every sample therefore seem
  to share a position, and aren't accused.

## Rules that must always hold
1. Writers that all append are never accused of overwriting each other.
2. Every descriptor on my file is found, whichever hard link opened it, and none on another file.
3. A shared position is only suggested after the offsets were seen moving together.
4. Every suspected range cites readings that were really taken, and lies within what they show.
5. A writer on its own, or writers that take turns at one position, aren't blamed for their own
   output, however busy they are while they're read.
6. A writer is said to be beyond the end exactly when it doesn't append and its offset is past the
   file's size.
7. Looking changes nothing: the tool writes to no file and signals no process.
