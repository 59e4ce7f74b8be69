# Notes

## Open questions
- Should the tool ask the kernel whether two descriptors share a position (`kcmp`)? The spec speaks
  only of offsets, so it doesn't. Independent writers that are level at every sample therefore seem
  to share a position, and aren't accused.
- Is 250 ms long enough to wait for an unfinished write? A lone writer whose write stalls for longer
  after growing the file, as with O_SYNC on a slow disk, is blamed for it, against rule 5. Its
  readings are those of a writer that overwrites an unwatched process's line, so waiting longer
  would miss those.
- Is it right to refuse a file that has a write lease, as a file server may hold? Opening it would
  send the holder SIGIO (rule 7). And while the tool has the file open, nobody can take such a
  lease. O_PATH would avoid both, but needs foreign code.

## Rules that must always hold
1. Writers that all append are never accused of overwriting each other.
2. Every descriptor on my file is found, whichever hard link opened it, and none on another file.
3. A shared position is only suggested after the offsets were seen moving together.
4. Every suspected range cites readings that were really taken, and lies within what they show.
5. A writer on its own, or writers that take turns at one position, aren't blamed for their own
   output, however busy they are while they're read.
6. A writer is said to be beyond the end exactly when it doesn't append and its offset is past the
   file's size.
7. Looking changes nothing: the tool writes to no file and signals no process.

## Other rules
- The file is the one that FILE named at the start. It's followed through a rename or a removal, and
  a new file with its name isn't watched. It has to be a regular file that the user may read.
- A process that's missing or can't be read is named in the report, and the others are still
  watched.
- Children aren't followed. A thread with its own table of descriptors has to be given by its id.
- Sampling stops early at SIGINT or SIGTERM, or when every process has ended.
- A descriptor that's absent from a sample, or changes its mode, comes back under a new ID.
- An offset that goes back during a sample isn't compared with that sample's size, since the writer
  may have started its log again meanwhile. One that stays beyond the end shows at the next sample.
- Readers are listed, and never accused.
- Descriptors with different modes are independent, even if they never move.
- Two descriptors are accused of a range only from the sample that first told them apart.
- A writer that goes back over what it was seen to write isn't accused. One that writes over what
  was already in the file is, even if it's the only writer.
- A size that's ahead of a writer may be its own unfinished write. It counts as someone else's bytes
  only if the writer is still behind it at the next sample, another writer stopped there, or it had
  been steady for 250 ms.
- A writer that doesn't append is behind the end if the size was past its last offset for the last
  250 ms, or since the run began. That makes the run inconclusive, and accuses nobody.
- No overwriting is reported between two samples that have a truncation between them.
- A truncation is inferred if the file's disk space falls by more than half while its size doesn't
  fall. A truncation alone doesn't change the exit code.
- A sample in which disk space has gone missing is taken again, up to twice and 5 ms apart, since
  ext4 counts too few blocks while it flushes a file.
- Zeros that a watched writer later fills are left out, and filling them isn't overwriting.
