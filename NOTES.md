# Notes

## Rules that must always hold
1. Writers that all append are never accused of overwriting each other.
2. Every descriptor on my file is found, whichever hard link opened it, and none on another file.
   README.md lists the holders that no search may see.
3. A shared position is only suggested after the offsets were seen moving together. A group's line
   suggests it of each two of its members.
4. Every suspected range, probable or possible, cites readings that were really taken, lies within
   what they show, and is never put down to an appender.
5. A writer on its own, or writers that take turns at one position, aren't blamed for their own
   output, however busy they are while they're read, and however slow a write of theirs is.
   README.md lists the cases whose readings look like harm all the same.
6. A writer is said to be beyond the end exactly when it doesn't append and its offset is past the
   file's size.
7. Looking changes nothing: the tool writes to no file and signals no process.
8. Exit code 0 means that a writer was watched, and that the name was never seen to lead to another
   file.
9. If a process that's to be watched holds the file throughout a sample, it's listed, or the report
   says that descriptors may have been missed, unless no search sees it, as under rule 2.
10. Two processes' readings never join under one descriptor ID.
11. Unrelated processes that can be examined and never hold the file change no finding, however fast
    they come and go.
12. Any two writers that seem to share a position are said to, in a group's line or in a "seems to
    share" line.
13. No writer is in two groups.
14. A writer that was last seen asleep behind the end never gets exit code 0.
15. A writer never counts as asleep at a sample that found it awake, whatever becomes of it later.
16. A process that's seen holding my file, and runs on, is listed, or I'm told that descriptors may
    have been missed.

## Other rules
- The file is the one that FILE named at the start. It's followed through a rename or a removal, and
  a new file with its name isn't watched. It has to be a regular file that the user may read.
- The name leads to another file if, with links followed, it has another device or inode, even a
  folder's. A name that can't be followed, as in a folder that's now denied, counts as unused.
- A process that's missing or can't be read is named in the report, and the others are still
  watched.
- With no PID every process is watched, and with `--children` the given ones and their descendants.
  Each sample looks afresh, and never finds the tool itself, a thread or a kernel thread.
- A thread with its own table of descriptors has to be given by its id. Children belong to the
  process, so `--children` finds none under the id of a thread other than the main one.
- A process that reuses a PID is another process. They're told apart by their start times.
- The findings don't depend on when a parent waits for a process that has ended.
- PROCESS is the latest name that a sample read while the process held the file.
- A run of fewer than ten samples makes up ten searches for descriptors after its last sample, even
  at a signal. Those don't wait for the interval, and aren't counted or printed as samples.
- A watched process that any search saw holding the file, and that no sample lists, couldn't be
  fully examined.
- But a found process that's a zombie, or ends while it's read, hasn't been missed. It has about
  10 ms to end after the sample or the extra search that first saw it. A given one isn't excused.
- Under `--children`, a process whose parent can't be read may be a descendant, so it counts as one
  that couldn't be fully examined.
- When the tool finds processes itself, a sample is taken again if a process that isn't yet listed
  runs on but gave no reading, because its descriptor or its thread went meanwhile. If that happens
  in all three takes, and no other sample lists it, it couldn't be fully examined.
- If /proc can't be listed, or shows no process, descriptors may have been missed.
- Descriptors first seen in one sample are numbered by given PIDs first, then by rising PID.
- "Processes" has the given processes first, and then those that held the file, as they were found.
  Its last line counts processes, so a PID that was reused can be there twice.
- In a command, a character is a Unicode code point. Line separators and direction marks count as
  control characters, bytes that aren't UTF-8 show as U+FFFD, and empty arguments at the end are
  left out.
- Sampling stops early at SIGINT or SIGTERM, or, if PIDs were given, when every watched process has
  ended.
- A descriptor that's absent from a sample, or changes its mode, comes back under a new ID.
- An offset that goes back during a sample isn't compared with that sample's size, since the writer
  may have started its log again meanwhile. One that stays beyond the end shows at the next sample.
- Readers are listed, and never accused.
- Descriptors with different modes are independent, even if they never move.
- Groups are formed from the lowest ID up. A writer that isn't yet in one takes, by rising ID, each
  later writer that isn't either, and that seems to share a position with it and with all that it
  has taken. They're a group if that makes three or more.
- A group's line comes first among its lowest member's lines, with the evidence for its two lowest
  members. A "seems to share" line leaves out the writer's own group, and has the evidence for the
  first writer that's left.
- Two descriptors are accused of a range only from the sample that first told them apart.
- A writer that goes back over bytes isn't accused if samples showed its offset passing them. One
  that writes over what was already in the file is, even if it's the only writer.
- Its own bytes from before a truncation are at most possibly overwritten, if they lie below every
  size sampled since, and no other position was seen to write them after it did. An appender isn't
  seen to write any bytes between two samples that have a truncation between them.
- A size that's ahead of a writer may be its own unfinished write. It counts as someone else's bytes
  if the writer is still behind it at the next sample, or another writer stopped there. Otherwise
  README.md's two signs decide.
- A thread that has exited doesn't keep its process awake. A process whose offset moves while the
  threads are read isn't asleep.
- A process may share a writer's position if, at any sample that showed the size, it had a
  descriptor that hadn't yet been told apart from the writer's. One whose descriptors couldn't be
  read may share any position.
- A writer that doesn't append is behind the end if the size was past its last offset for the last
  250 ms, or since the run began, or if its own last sample found it asleep with the size ahead of
  it. That makes the run inconclusive, and accuses nobody.
- No overwriting is reported between two samples that have a truncation between them.
- A truncation is inferred if the file's disk space falls by more than half while its size doesn't
  fall. A truncation alone doesn't change the exit code.
- A sample in which disk space has gone missing is taken again, up to twice and 5 ms apart, since
  ext4 counts too few blocks while it flushes a file.
- A stretch of zeros that was found is left out as far as a watched writer fills it before any
  further truncation, and that isn't overwriting. Filling any other zeros can be called overwriting.
- An appender only moves past a skipped stretch if it ends beyond it. README.md's rule for a long
  stretch then also settles the shorter ones inside it. What a writer that doesn't append was seen
  to write there is never zeros, and one that skipped nothing is taken to have written first.
