// Which writers share a position, and how they're grouped.
import server/scenarios { CommandResult }
import /src/main { with_machine, with_tool_in_proc }
import ./machine {
  append_flags, close_file, open_file, read_flags, set_offset, set_process, set_size, write_flags,
}
import ./runs { section, watch_pair, watch_steps }

// Watches a server and its workers, which have one descriptor each. Each sample is their offsets,
// or none for one that isn't open, and the file ends at the highest.
fn watch_workers(flags: [Str], samples: [List<Int?>]) -> CommandResult {
  for worker in 0..flags.size {
    set_process(70 + worker, "worker", parent: if worker == 0 { 1 } else { 70 })
    open_file(70 + worker, 2, "/other", write_flags, 0)
  }

  set_workers(flags, List.filled(flags.size, none), samples[0])
  pids = List.filled_by(flags.size, worker => "{70 + worker}").join(" ")
  arguments = each("/log {pids}", "--children /log 70", "/log")
  watch_steps(arguments, samples.size, done => set_workers(flags, samples[done - 1], samples[done]))
}

fn set_workers(flags: [Str], earlier: [Int?], offsets: [Int?]) {
  size = offsets.filter_map(offset => offset).max() else panic("no descriptor is open")
  set_size(size)
  for worker, offset in offsets {
    match (earlier[worker], offset) {
      (none, some(at)) => open_file(70 + worker, 1, "/log", flags[worker], at)
      (some(_), some(at)) => set_offset(70 + worker, 1, flags[worker], at)
      (some(_), none) => close_file(70 + worker, 1)
      (none, none) => {}
    }
  }
}

test "writers that move together seem to share a position" with scenarios {
  with_machine(() => {
    expect watch_pair((write_flags, write_flags), [(10, 10, 10), (30, 30, 30)]) == CommandResult {
      stdout: """
        2 samples over 1.0s. Size 10 -> 30.

        Descriptors
          ID  PID  PROCESS   FD  MODE   SAMPLES  OFFSET
          D1  70   dispatch  1   write  1-2      10 -> 30
          D2  71   tracker   1   write  1-2      10 -> 30

        Positions
          D1 seems to share one position with D2.
            D1 moved 10 -> 30 and D2 moved 10 -> 30 (samples 1-2).

        Verdict
          No sign of writers overwriting each other, or of one left beyond the end.
          Only safe if they really share a position: D1, D2.
          At risk if anything else writes to the file or truncates it: D1, D2.

        """,
    }
  })
}

test "appenders that move together are safe either way" with scenarios {
  with_machine(() => {
    outcome = watch_pair((append_flags, append_flags), [(10, 10, 10), (30, 30, 30)])
    expect outcome.exit_code == 0 and outcome.stdout.contains("D1 seems to share one position")
    expect not outcome.stdout.contains("Only safe")
  })
}

test "writers that stay at one offset are inconclusive, unless they append" with scenarios {
  (flags, exit_code) = each((write_flags, 3), (append_flags, 0))
  with_machine(() => {
    outcome = watch_pair((flags, flags), [(10, 10, 10), (10, 10, 10)])
    expect outcome.exit_code == exit_code
    expect outcome.stdout.contains("D1 may or may not share a position with D2.")
  })
}

test "independent appenders aren't accused" with scenarios {
  with_machine(() => {
    outcome = watch_pair((append_flags, append_flags), [(10, 0, 10), (30, 30, 20)])
    expect outcome.exit_code == 0
    expect outcome.stdout.contains("of D2.\n    D1 was at 0 and D2 was at 10 (sample 1).")
  })
}

test "beside an appender, only the writer that doesn't append is accused" with scenarios {
  with_machine(() => {
    outcome = watch_pair((append_flags, write_flags), [(10, 10, 10)])
    expect outcome.exit_code == 1
    expect outcome.stdout.contains("D1's mode was append and D2's mode was write (sample 1).")
    expect outcome.stdout.contains("Set up to overwrite another writer's output: D2.")
  })
}

test "a reader is nobody's rival" with scenarios {
  with_machine(() => {
    outcome = watch_pair((write_flags, "0100000"), [(10, 10, 0), (30, 30, 20)])
    expect outcome.exit_code == 0 and not outcome.stdout.contains("Positions")
  })
}

test "a server and its twelve workers are said once to share a position" with scenarios {
  with_tool_in_proc(() => {
    outcome = watch_workers([write_flags; 13], [List.filled(13, 1221), List.filled(13, 1443)])
    expect outcome.exit_code == 0
    expect section(outcome, "Positions") == [
      "D1-D13 seem to share one position.",
      "D1 moved 1221 -> 1443 and D2 moved 1221 -> 1443 (samples 1-2).",
    ]
    expect section(outcome, "Verdict").has("Only safe if they really share a position: D1-D13.")
  })
}

test "two writers are too few for a group" with scenarios {
  with_tool_in_proc(() => {
    outcome = watch_workers([write_flags; 2], [[0, 0], [20, 20]])
    expect outcome.exit_code == 0
    expect section(outcome, "Positions") == [
      "D1 seems to share one position with D2.",
      "D1 moved 0 -> 20 and D2 moved 0 -> 20 (samples 1-2).",
    ]
  })
}

test "appenders are grouped, without a reader" with scenarios {
  with_tool_in_proc(() => {
    flags = [append_flags, read_flags, append_flags, append_flags]
    outcome = watch_workers(flags, [[0, 0, 0, 0], [20, 20, 20, 20]])
    expect outcome.exit_code == 0
    expect section(outcome, "Positions") == [
      "D1, D3, D4 seem to share one position.",
      "D1 moved 0 -> 20 and D3 moved 0 -> 20 (samples 1-2).",
    ]
  })
}

test "each group's line comes first among its lowest member's" with scenarios {
  with_tool_in_proc(() => {
    outcome = watch_workers([write_flags; 6], [
      [0, 0, 0, 0, 0, 0],
      [20, 0, 20, 0, 20, 0],
      [20, 11, 20, 11, 20, 11],
    ])
    expect outcome.exit_code == 1
    expect section(outcome, "Positions") == [
      "D1, D3, D5 seem to share one position.",
      "D1 moved 0 -> 20 and D3 moved 0 -> 20 (samples 1-2).",
      "D1 is independent of D2, D4, D6.",
      "D1 was at 20 and D2 was at 0 (sample 2).",
      "D2, D4, D6 seem to share one position.",
      "D2 moved 0 -> 11 and D4 moved 0 -> 11 (samples 2-3).",
      "D2 is independent of D3, D5.",
      "D2 was at 0 and D3 was at 20 (sample 2).",
      "D3 is independent of D4, D6.",
      "D3 was at 20 and D4 was at 0 (sample 2).",
      "D4 is independent of D5.",
      "D4 was at 0 and D5 was at 20 (sample 2).",
      "D5 is independent of D6.",
      "D5 was at 20 and D6 was at 0 (sample 2).",
    ]
  })
}

test "sharing that no group covers is still stated" with scenarios {
  with_tool_in_proc(() => {
    outcome = watch_workers([write_flags; 4], [
      [0, 0, 0, none],
      [20, 20, 20, none],
      [none, 20, 20, 20],
      [none, 40, 40, 40],
    ])
    expect outcome.exit_code == 0
    expect section(outcome, "Positions") == [
      "D1-D3 seem to share one position.",
      "D1 moved 0 -> 20 and D2 moved 0 -> 20 (samples 1-2).",
      "D2 seems to share one position with D4.",
      "D2 moved 20 -> 40 and D4 moved 20 -> 40 (samples 3-4).",
      "D3 seems to share one position with D4.",
      "D3 moved 20 -> 40 and D4 moved 20 -> 40 (samples 3-4).",
    ]
  })
}
