# Reviews

Bugs 1, 2, 4, 6, 7 and 8 have since been fixed, as far as README.md's rules go. The owner has kept
groups as they're built, and the other findings as limits, which README.md gives.

## 2027-01-08, at 24a3ab5

Tried with real processes on ext4, in all three ways of choosing them: writers that are busy,
starved, short-lived or left as zombies, truncations, a rotation, a removal and a write lease. Also
the file through links, /proc and /dev/stdin, the report piped into the log, odd file and process
names, the options' edges, Ctrl-C, a full disk for the report, and bystanders that `exec` from a
thread. Nothing panicked or was slow: 3,000 separate descriptors took 7.4 s, and 5,446 samples of
eight forking shells took 67 MB. Reused PIDs and running as another user weren't tried.

### Bugs

**1. A lone writer is accused if it ends as a zombie.**
- Input: one process at `nice 19` writes 100-byte lines without appending, as fast as it can, on a
  core that two others keep busy. It ends after 7 s, and its parent doesn't wait for it until the
  run is over. Run `two-writers log -n 80`, or `two-writers --children log PARENT -n 80`.
- Right: no "Probably overwritten", and exit code 0 or 3. Nothing else wrote, and rule 5 in NOTES.md
  says that a lone writer isn't blamed, however slow its writes are.
- Seen: 10 or 11 ranges "Probably overwritten" and exit code 1, in 6 runs of 6. If the parent waits
  for it at once, all 6 runs give only possible ranges and exit code 3.
- A quicker input: a writer is at 40, 9 bytes are appended, and it computes for 1 s, writes 40
  bytes, and ends 0.4 s later. README.md makes bytes 40-48 only possible, with exit code 3. Left as
  a zombie, it gets a probable range and exit code 1.
- Its name is lost too: the PROCESS column is blank.

**2. A shell that holds the log all the time is missed, and the report is clean.**
- Input: an appender A, and a shell B that runs `exec >log; while :; do echo x >/dev/null; done`.
  Bash always has the log open without appending, on fd 1 or on a saved copy. Run
  `two-writers log A B -n 1`, or with `-n 3 -i 10ms`.
- Right: B is listed, with exit code 1, or descriptors may have been missed, with 3 (rule 9).
- Seen: only A, "No sign of writers overwriting each other" and exit code 0. Of 100 runs, that was
  48 with one sample and 12 with three, or 32 and 1 with `--children`. It wasn't seen with 50
  samples.

**3. Filling zeros is reported as overwriting.**
- Input: D1 doesn't append, is at about 1,000,000, and writes 20 bytes every 5 ms. During the run a
  second process opens the log as `>` does, which truncates it. From 0.3 s later, it writes ten
  100-byte lines, 100 ms apart. Run `two-writers --children log PARENT -n 25`.
- Right: the truncation and the zeros, but no probable range. Bytes 0-999 held only zeros, and
  NOTES.md says that filling zeros isn't overwriting.
- Seen: also "Probably overwritten: Bytes 0-999 (1,000 bytes), by D2", although the same report says
  that the zeros may start before 4096. Exit code 1 is right either way.

### For the owner to decide

Each of these was seen. All but the second were already named in README.md or NOTES.md.

- **Groups depart from the ticket.** If a server replaces just one worker during the run,
  "Positions" takes 26 lines for 12 workers, and 2,002 for 1,000. The ticket's rule gives 2. This is
  the open question in NOTES.md.
- **What's written before a descriptor's first sample isn't judged.** On a log of 45 bytes, two jobs
  in turn each ran `exec 3<>log`, wrote at once (50 bytes, then 60) and stayed for 0.7 s. Both were
  listed, and each destroyed all that was there, but the exit code was 0. Should a new writer that
  doesn't append, on a file that wasn't empty, make the run inconclusive?

Lines are lost, and the exit code is 0:
- A daemon reopens its log on the same fd without appending, and writes over all five lines that it
  was seen to write. The report doesn't mention that its offset went back.
- A job keeps emptying an appender's log with `>`, between samples. The truncations are listed, but
  the verdict doesn't mention them. If it overwrites without truncating, nothing shows.
- A log of 7,000 bytes is truncated and written to between two samples. It now begins with 7,000
  zeros, and nothing shows.
- A busy writer covers a line within 150 ms. If it had slept behind an earlier line for 0.8 s, that
  one isn't listed either.
- Two independent writers are level at every sample. They do get the "Only safe if" line.
- The writer uses `pwrite`, or, under `--children`, was orphaned before the run.

Nothing is lost, but ranges are "Probably overwritten" and the exit code is 1:
- Only a sleeping parent's PID is given, and its starved child writes through the same descriptor.
- Two writers take turns, and seek to the end before each write.
- An appender's log is followed by a reader that opened it for reading and writing.
- Two descriptors that were seen apart are joined by `dup2`.

## 2027-01-08, at 21bd61e

A second review of the same code, so the bugs above are still open. Tried with real processes: long
intervals, long runs, a truncation under both a writer and an appender, partial truncations, punched
and reserved space, and writers that close the log or `exec`.

These were right: a PID that was really reused, a link to the file or its folder that's repointed
during the run, `..` after a link, a named pipe with a waiting writer, offsets up to 2^63 - 1 and
extreme dates on tmpfs, parallel jobs on one position, and 3,000 samples of a writer that syncs each
write. 6,000 separate moving descriptors took 37 s and 1 GB. Nothing panicked. Another user,
`hidepid`, and file systems other than ext4 and tmpfs weren't tried.

### Bugs

Worst first, and numbered on from those above. A writer doesn't append unless it says so.

**4. With a long interval, a writer that's left behind the end gets a clean report.**
- Input: start `bash -c "exec 3>log; printf '%39s\n' x >&3; exec sleep 6"`, and run
  `two-writers log PID -n 3 -i 2s`. At 2.3 s, run `echo 12345678 >>log`.
- Right: "Behind the end" and exit code 3. NOTES.md asks that the size was past the writer's offset
  for the last 250 ms, and it was for 1.7 s. The writer is asleep, and its next write would destroy
  the line. `-n 40` watches the same four seconds, and does give 3.
- Seen: `Size 40 -> 49` and D1 at 40, yet "No sign of writers overwriting each other" and exit
  code 0, in 6 runs of 6, with or without `--children`.

**5. After a long run on quiet workers, the report takes minutes.**
- Input: 1,000 `sleep` processes inherit one appending descriptor as both stdout and stderr. Run
  `two-writers log PID... -n 1000000`, and send SIGINT after 20 minutes (7,854 samples).
- Right: the report within seconds, since "Ctrl-C reports early" and no offset ever moved.
- Seen: it ended 141 s after the signal. After a run of 5.5 minutes that was 41 s, or 7.6 s for
  workers whose shared position was moving.

**6. With an appender on the log too, zeros are left out or made up.** In both inputs, writer D1 has
filled the log and appender D2 has it open. Run `two-writers log PID -n 4 -i 300ms`, truncate the
log between samples 1 and 2, and write between samples 2 and 3. Exit code 1 is right in both.
- Input: D1 is at 1,000,000. It writes 20 bytes, D2 writes 10, and D1 writes 20.
  - Right: "Probably zeros: Bytes 0-999999", which is what the file holds. Nobody filled them.
  - Seen: no "Probably zeros". The verdict only says that the file has holes, "as after an earlier
    truncation". With two writers that weren't timed to the samples, it happened in 2 runs of 80.
- Input: D1 is at 50,000. D2 writes 100,000 bytes, and then D1 writes 20.
  - Right: no zeros, since sample 3 has 102,400 bytes on disk for a size of 100,000. D1 overwrote
    bytes 50000-50019.
  - Seen: "Probably zeros: Bytes 0-49999", though the file has none, and no overwritten range.

**7. A lone writer that trims its file is accused of overwriting its own output.**
- Input: during a run, and 250 ms apart, it writes 1,000 bytes, then seeks to 0 and truncates to
  900, and then writes 100 bytes, as if to update a header.
- Right: only the truncation, and exit code 0. NOTES.md says that a writer that goes back over what
  it was seen to write isn't accused.
- Seen: "Probably overwritten: Bytes 0-99 (100 bytes), by D1", and exit code 1.

**8. "Descriptors" can name a program that never held the file.**
- Input: a Python job opens the log twice, overwrites a line, and calls `os.execvp("sleep", ...)`,
  which closes both descriptors. The run goes on for a few more samples.
- Right: PROCESS is `python3`, as it was at every sample that found the descriptors.
- Seen: `sleep`. With just PIDs, that's the only name that the report gives the culprit. With
  `--children`, "Commands" does have Python.

### For the owner to decide

Each of these was seen. Only those marked "known" are named in README.md or NOTES.md.

Harm is done, and the exit code is 0:
- **What's written after a descriptor's last sample isn't judged.** A writer slept at 40, and two
  samples showed a size of 49. It then wrote 40 bytes over that line and closed the log, as a job
  that prints its last line does. Should sleeping behind the size be enough for exit code 3?
- **Reserved space hides zeros.** A log of 1 MB was truncated and written to between two samples,
  with 4 MB reserved past its end again by `fallocate -n`. It began with a million zeros, and the
  report mentioned no truncation, zeros or holes.
- A thread with its own table of descriptors overwrote a whole log, and neither `--children` nor a
  run with no PID listed it. Nor did `--children` find a child under the id of the thread that
  started it. Both are known, but aren't in README.md's list of what's missed with no warning.

A lone writer does no harm, and the exit code is 1:
- A shell restarts its own log of 500 MB just once, with `exec >log`. It's "beyond the end" if a
  sample falls within that slow `open`, as in 9 runs of 13. Rewinding and truncating in a tight
  loop, which is known, gave 1 in 3 runs of 5.
- `fallocate -p` frees bytes 0-614399 of its 1 MB log just before it writes. It's blamed for zeros
  at bytes 389120-999999, most of which hold text.
- It keeps a JSON log valid by writing a closing `]` and seeking back over it. The next record has
  then "Probably overwritten" that byte.
