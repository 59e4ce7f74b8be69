# Notes

## Rules that must always hold
1. Writers that all append are never accused of overwriting each other.
2. Every descriptor on the file is found, whichever hard link opened it, and none on another file.
   If a process that's to be watched holds the file throughout a sample, or is seen holding it and
   runs on, then it's listed, or the report says that descriptors may have been missed. README.md
   lists the holders that no search may see.
3. A shared position is only suggested after the offsets were seen moving together, and a group's
   line suggests it of each two of its members. Any two writers that seem to share a position are
   said to, in a group's line or in a "seems to share" line. No writer is in two groups.
4. Every suspected range, probable or possible, cites readings that were really taken, lies within
   what they show, and is never put down to an appender.
5. A writer on its own, or writers that take turns at one position, aren't blamed for their own
   output, however busy they are while they're read, and however slow a write of theirs is.
   README.md lists the cases whose readings look like harm all the same.
6. A writer is said to be beyond the end exactly when it doesn't append and its offset is past the
   file's size.
7. Looking changes nothing: the tool writes to no file and signals no process.
8. Exit code 0 means that a writer was watched, that no writer was last seen asleep behind the end,
   and that the name was never seen to lead to another file.
9. Two processes' readings never join under one descriptor ID.
10. Unrelated processes that can be examined and never hold the file change no finding, however fast
    they come and go.
11. A writer never counts as asleep at a sample that found it awake, whatever becomes of it later.

## Other rules

### The file
- FILE has to be a regular file that the user may read.
- The name leads to another file if, with links followed, it has another device or inode, even a
  folder's. A name that can't be followed, as in a folder that's now denied, counts as unused.

### Finding processes
- If a process is missing or can't be read, the others are still watched.
- A search never finds a thread or a kernel thread.
- A /proc that shows no process counts as one that can't be listed.
- Under `--children`, a process whose parent can't be read may be a descendant, so it counts as one
  that couldn't be fully examined.
- A found process that has been seen holding the file has about 10 ms to end, after the sample or
  the extra search that first saw it, before it counts as missed. One that's a zombie has ended.

### Sampling
- The signals that stop the sampling are SIGINT and SIGTERM.
- The extra searches of a short run are made even after a signal. They don't wait for the interval,
  and aren't counted or printed as samples.
- When the tool finds processes itself, a sample is taken again if a process that isn't yet listed
  runs on but gave no reading, because its descriptor or its thread went meanwhile. If that happens
  in all three takes, and no other sample lists it, it couldn't be fully examined.
- A sample in which disk space has gone missing is taken again, up to twice and 5 ms apart, since
  ext4 counts too few blocks while it flushes a file.
- A descriptor that's absent from a sample, or changes its mode, comes back under a new ID.

### Overwriting
- Readers are listed, and never accused.
- A writer that goes back over bytes isn't accused if samples showed its offset passing them. One
  that writes over what was already in the file is, even if it's the only writer.
- A size that's ahead of a writer counts as someone else's bytes, with no need for README.md's two
  signs, if the writer is still behind it at the next sample, or another writer stopped there.
- A thread that has exited doesn't keep its process awake. A process whose offset moves while the
  threads are read isn't asleep.
- A process may share a writer's position if, at any sample that showed the size, it had a
  descriptor that hadn't yet been told apart from the writer's. One whose descriptors couldn't be
  read may share any position.

### Truncations and zeros
- A truncation is inferred if the file's disk space falls by more than half while its size doesn't
  fall. A truncation alone doesn't change the exit code.
- Between two samples that have a truncation between them, no overwriting is reported, and an
  appender isn't seen to write any bytes.
- An offset that goes back during a sample isn't compared with that sample's size, since the writer
  may have started its log again meanwhile. One that stays beyond the end shows at the next sample.
- A stretch of zeros that was found is left out as far as a watched writer fills it before any
  further truncation.
- An appender only moves past a skipped stretch if it ends beyond it. README.md's rule for a long
  stretch then also settles the shorter ones inside it. What a writer that doesn't append was seen
  to write there is never zeros, and one that skipped nothing is taken to have written first.

### The report
- Descriptors first seen in one sample are numbered by given PIDs first, then by rising PID.
- "Processes" has the given processes first, and then those that held the file, as they were found.
  Its last line counts processes, so a PID that was reused can be there twice.
- In a command, a character is a Unicode code point. Line separators and direction marks count as
  control characters, bytes that aren't UTF-8 show as U+FFFD, and empty arguments at the end are
  left out.
- A group's line comes first among its lowest member's lines. A "seems to share" line leaves out the
  writer's own group, and has the evidence for the first writer that's left.
