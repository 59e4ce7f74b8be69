// Overwritten ranges, truncations and zeros.
import server/scenarios
import /src/main { with_machine }
import ./machine { append_flags, read_flags, write_flags }
import ./runs { section, watch_pair }

test "an overwritten range cites its readings" with scenarios {
  with_machine(() => {
    outcome = watch_pair((write_flags, write_flags), [(10, 10, 4), (30, 30, 4), (30, 30, 25)])
    expect outcome.exit_code == 1
    expect outcome.stdout.ends_with("""
      Probably overwritten
        Bytes 4-9 (6 bytes), by D2 (pid 71, fd 1).
          The size was already 30 (sample 2).
          D2 moved 4 -> 25 (samples 2-3).
        Bytes 10-24 (15 bytes), by D2 (pid 71, fd 1).
          D1 moved 10 -> 30 (samples 1-2).
          D2 moved 4 -> 25 (samples 2-3).

      Verdict
        Set up to overwrite another writer's output: D1, D2.
        Probably overwritten: 2 ranges.
        Have every writer open the file with O_APPEND (>> in a shell).

      """)
  })
}

test "a range says what makes it less sure" with scenarios {
  with_machine(() => {
    outcome = watch_pair(("0100002", append_flags), [(10, 10, 0), (50, 50, 30)])
    expect outcome.stdout.contains("""
      Probably overwritten
        Bytes 10-29 (20 bytes), at least in part, by D1 (pid 70, fd 1).
          D2 appended, and moved 0 -> 30 (samples 1-2).
          D1 moved 10 -> 50 (samples 1-2).
          It can also read, which would move it the same way.
      """)
  })
}

test "a truncation leaves a writer beyond the end" with scenarios {
  with_machine(() => {
    outcome = watch_pair((write_flags, append_flags), [(90, 90, 0), (0, 90, 0), (20, 90, 20)])
    expect outcome.exit_code == 1
    expect outcome.stdout.contains("""
      Truncations
        The size fell 90 -> 0 (samples 1-2).

      Beyond the end
        D1 (pid 70, fd 1) was beyond the end after the truncation.
          It was at 90 and the size was 0 (sample 2).
          It was at 90 and the size was 20 (sample 3).
          A write now would leave 70 bytes of zeros before it.
      """)
  })
}

test "a writer that's already beyond the end isn't blamed on a known truncation" with scenarios {
  with_machine(() => {
    outcome = watch_pair((write_flags, "0"), [(0, 90, 90)])
    expect outcome.exit_code == 1
    expect outcome.stdout.contains("after a seek, or a truncation that wasn't seen.")
    expect outcome.stdout.contains("Seen beyond the end: D1.")
  })
}

test "a truncation doesn't trouble appenders" with scenarios {
  with_machine(() => {
    outcome = watch_pair((append_flags, append_flags), [(90, 90, 50), (0, 90, 50), (20, 90, 20)])
    expect outcome.exit_code == 0 and outcome.stdout.contains("The size fell 90 -> 0")
  })
}

test "a stretch of zeros cites its readings" with scenarios {
  with_machine(() => {
    outcome = watch_pair((write_flags, "0"), [(90, 90, 0), (0, 90, 0), (95, 95, 0)])
    expect outcome.exit_code == 1
    expect outcome.stdout.contains("""
      Probably zeros
        Bytes 0-89 (90 bytes), skipped by D1 (pid 70, fd 1).
          The size was 0 (sample 2).
          D1 moved 90 -> 95 (samples 2-3).
          The size became 95 (sample 3).
      """)
  })
}

test "a lone writer that trims its file and rewrites the header isn't accused" with scenarios {
  with_machine(() => {
    steps: List<(Size, Int, Int)> = [(0, 0, 0), (1000, 1000, 0), (900, 0, 0), (900, 100, 0)]
    outcome = watch_pair((write_flags, read_flags), steps)
    expect outcome.exit_code == 3 and not outcome.stdout.contains("Probably")
    expect section(outcome, "Truncations") == ["The size fell 1000 -> 900 (samples 2-3)."]
    expect section(outcome, "Possibly overwritten") == [
      "Bytes 0-99 (100 bytes), by D1 (pid 70, fd 1).",
      "The size was already 900 (sample 3).",
      "D1 moved 0 -> 100 (samples 3-4).",
    ]
  })
}

test "a writer that rewrites its header is accused if a sample showed the file empty before that"
    with scenarios {
  with_machine(() => {
    steps: List<(Size, Int, Int)> = [
      (0, 0, 0),
      (1000, 1000, 0),
      (0, 0, 0),
      (900, 0, 0),
      (900, 100, 0),
    ]
    outcome = watch_pair((write_flags, read_flags), steps)
    expect outcome.exit_code == 1 and not outcome.stdout.contains("Possibly")
    expect outcome.stdout.contains("Probably overwritten\n  Bytes 0-99 (100 bytes), by D1")
  })
}
