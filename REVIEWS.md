# Reviews

## 2027-01-08, at 24a3ab5

Tried with real processes on ext4, in all three ways of choosing them: writers that are busy,
starved, short-lived or left as zombies, truncations, a rotation, a removal and a write lease. Also
the file through links, /proc and /dev/stdin, the report piped into the log, odd file and process
names, the options' edges, Ctrl-C, a full disk for the report, and bystanders that `exec` from a
thread. Nothing panicked or was slow: 3,000 separate descriptors took 7.4 s, and 5,446 samples of
eight forking shells took 67 MB. Reused PIDs and running as another user weren't tried.

### Bugs

**1. A lone writer is accused if it ends as a zombie.**
- Input: one process at `nice 19` writes 100-byte lines without appending, as fast as it can, on a
  core that two others keep busy. It ends after 7 s, and its parent doesn't wait for it until the
  run is over. Run `two-writers log -n 80`, or `two-writers --children log PARENT -n 80`.
- Right: no "Probably overwritten", and exit code 0 or 3. Nothing else wrote, and rule 5 in NOTES.md
  says that a lone writer isn't blamed, however slow its writes are.
- Seen: 10 or 11 ranges "Probably overwritten" and exit code 1, in 6 runs of 6. If the parent waits
  for it at once, all 6 runs give only possible ranges and exit code 3.
- A quicker input: a writer is at 40, 9 bytes are appended, and it computes for 1 s, writes 40
  bytes, and ends 0.4 s later. README.md makes bytes 40-48 only possible, with exit code 3. Left as
  a zombie, it gets a probable range and exit code 1.
- Its name is lost too: the PROCESS column is blank.

**2. A shell that holds the log all the time is missed, and the report is clean.**
- Input: an appender A, and a shell B that runs `exec >log; while :; do echo x >/dev/null; done`.
  Bash always has the log open without appending, on fd 1 or on a saved copy. Run
  `two-writers log A B -n 1`, or with `-n 3 -i 10ms`.
- Right: B is listed, with exit code 1, or descriptors may have been missed, with 3 (rule 9).
- Seen: only A, "No sign of writers overwriting each other" and exit code 0. Of 100 runs, that was
  48 with one sample and 12 with three, or 32 and 1 with `--children`. It wasn't seen with 50
  samples.

**3. Filling zeros is reported as overwriting.**
- Input: D1 doesn't append, is at about 1,000,000, and writes 20 bytes every 5 ms. During the run a
  second process opens the log as `>` does, which truncates it. From 0.3 s later, it writes ten
  100-byte lines, 100 ms apart. Run `two-writers --children log PARENT -n 25`.
- Right: the truncation and the zeros, but no probable range. Bytes 0-999 held only zeros, and
  NOTES.md says that filling zeros isn't overwriting.
- Seen: also "Probably overwritten: Bytes 0-999 (1,000 bytes), by D2", although the same report says
  that the zeros may start before 4096. Exit code 1 is right either way.

### For the owner to decide

Each of these was seen. All but the second were already named in README.md or NOTES.md.

- **Groups depart from the ticket.** If a server replaces just one worker during the run,
  "Positions" takes 26 lines for 12 workers, and 2,002 for 1,000. The ticket's rule gives 2. This is
  the open question in NOTES.md.
- **What's written before a descriptor's first sample isn't judged.** On a log of 45 bytes, two jobs
  in turn each ran `exec 3<>log`, wrote at once (50 bytes, then 60) and stayed for 0.7 s. Both were
  listed, and each destroyed all that was there, but the exit code was 0. Should a new writer that
  doesn't append, on a file that wasn't empty, make the run inconclusive?

Lines are lost, and the exit code is 0:
- A daemon reopens its log on the same fd without appending, and writes over all five lines that it
  was seen to write. The report doesn't mention that its offset went back.
- A job keeps emptying an appender's log with `>`, between samples. The truncations are listed, but
  the verdict doesn't mention them. If it overwrites without truncating, nothing shows.
- A log of 7,000 bytes is truncated and written to between two samples. It now begins with 7,000
  zeros, and nothing shows.
- A busy writer covers a line within 150 ms. If it had slept behind an earlier line for 0.8 s, that
  one isn't listed either.
- Two independent writers are level at every sample. They do get the "Only safe if" line.
- The writer uses `pwrite`, or, under `--children`, was orphaned before the run.

Nothing is lost, but ranges are "Probably overwritten" and the exit code is 1:
- Only a sleeping parent's PID is given, and its starved child writes through the same descriptor.
- Two writers take turns, and seek to the end before each write.
- An appender's log is followed by a reader that opened it for reading and writing.
- Two descriptors that were seen apart are joined by `dup2`.
