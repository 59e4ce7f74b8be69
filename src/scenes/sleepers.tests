// Whether a size that's ahead of a writer is someone else's line, or its own slow write.
import sim
import server/scenarios { CommandResult, start_command }
import /src/main { with_machine, with_tool_in_proc }
import ./machine {
  close_file, deny, end_child, end_process, hide_offset, open_file, read_flags, set_offset,
  set_process, set_size, start_lone_writer, write_flags,
}
import ./runs {
  change_during, each_operation, each_way, findings_of, rows, section, wait_for_first_sample,
  watch_steps,
}

// A writer is at 40 while the size is 49, for some samples a second apart. Then it moves to 80.
fn pass_a_size(state: Str, samples: Int) -> CommandResult {
  set_process(70, "dispatch", state: state)
  open_file(70, 1, "/log", write_flags, 40)
  set_size(49)
  watch_steps("/log 70", samples + 1, done => if done == samples {
    set_size(80)
    set_offset(70, 1, write_flags, 80)
  })
}

// The state of a write that takes the file from 10 bytes to 30.
fn set_write(has_ended: Bool) {
  set_size(30)
  set_offset(70, 1, write_flags, if has_ended { 30 } else { 10 })
  set_process(70, "dispatch", state: if has_ended { "S" } else { "R" })
}

// Process 70 sleeps at 40 while the size is 49, for four samples, and then moves to 80. `step` is
// called before each of the four. Returns whether it's accused, or only has a possible range.
fn is_sleeper_accused(arguments: Str, step: fn(Int)) -> Bool {
  set_process(70, "dispatch")
  open_file(70, 1, "/log", write_flags, 40)
  set_size(49)
  step(1)
  outcome = watch_steps(arguments, 5, sample => if sample < 4 {
    step(sample + 1)
  } else {
    end_process(71)
    set_size(80)
    set_offset(70, 1, write_flags, 80)
  })

  expect outcome.stdout.contains("Possibly overwritten") == (outcome.exit_code != 1)
  outcome.exit_code == 1
}

// What happens before a sample: the writer writes, then a job appends, and the writer may sleep.
data Turn { writes: Bool, job_appends: Bool, sleeps: Bool }

// The writer has a new name at each turn. It then ends, and is a zombie for some samples.
fn watch_life(arguments: Str, turns: [Turn], zombie_samples: Int) -> CommandResult {
  end_process(71)
  start_lone_writer("R")
  var offset = 40, size = 40
  watch_steps(arguments, turns.size + 4, sample => {
    if turns.get(sample - 1) is some(turn) {
      if turn.writes { offset += 40 }
      size = max(size, offset) + if turn.job_appends { 9 } else { 0 }
      set_size(size)
      set_offset(71, 1, write_flags, offset)
      set_process(71, "turn{sample}", state: if turn.sleeps { "S" } else { "R" }, parent: 70)
    } else {
      end_child(71, is_waited_for: sample > turns.size + zombie_samples)
    }
  })
}

type ZombieSamples = Int where 1 <= it <= 3

// Process 70 sleeps at 40 while the size is 49, and 71 has its position.
fn start_sleeper_and_sharer(sharer_state: Str) {
  for pid in [70, 71] { end_process(pid) }
  start_lone_writer(sharer_state)
  open_file(70, 1, "/log", write_flags, 40)
  set_size(49)
}

test "a writer that waits a second for a core or the disk isn't accused" with scenarios {
  with_machine(() => {
    outcome = pass_a_size(each("R", "D"), samples: 2)
    expect outcome.exit_code == 3 and not outcome.stdout.contains("Probably overwritten")
  })
}

test "a writer that sleeps or is stopped for a second behind a line is accused" with scenarios {
  with_machine(() => {
    outcome = pass_a_size(each("S", "T"), samples: 2)
    expect outcome.exit_code == 1 and not outcome.stdout.contains("Possibly")
    expect outcome.stdout.contains("Probably overwritten\n  Bytes 40-48 (9 bytes), by D1")
  })
}

test "a possible range cites its readings, and is inconclusive" with scenarios {
  with_machine(() => {
    expect pass_a_size("R", samples: 2).stdout.ends_with("""
      Possibly overwritten
        Bytes 40-48 (9 bytes), by D1 (pid 70, fd 1).
          The size was already 49 (sample 2).
          D1 moved 40 -> 80 (samples 2-3).

      Verdict
        Possibly overwritten: 1 range.
        Inconclusive.
        At risk if anything else writes to the file or truncates it: D1.

      """)
  })
}

test "a line that a sleeping writer soon covers isn't cleared" with scenarios {
  with_machine(() => {
    outcome = pass_a_size("S", samples: 1)
    expect outcome.exit_code == 3 and not outcome.stdout.contains("Probably")
    expect outcome.stdout.contains("""
      Possibly overwritten
        Bytes 40-48 (9 bytes), by D1 (pid 70, fd 1).
          The size was already 49 (sample 1).
          D1 moved 40 -> 80 (samples 1-2).
      """)
  })
}

test "a write that begins or ends during a sample isn't taken for a line" with scenarios {
  with_machine(() => {
    set_process(70, "dispatch")
    open_file(70, 1, "/log", write_flags, 10)
    has_begun = each(false, true)
    if has_begun { set_write(has_ended: false) }
    tool = start_command("/log 70 -n 2 -i 1s")
    change_during(wait_for_first_sample, each_operation(), () => set_write(has_ended: has_begun))
    set_write(has_ended: true)
    expect tool.wait_for_exit(1m) == 0 and not tool.stdout().contains("overwritten")
  })
}

test "a busy bystander only saves a sleeper from blame if it can't be examined" with scenarios {
  (state, denied, is_accused) =
    each(("R", "nothing", true), ("S", "fd", true), ("R", "fd", false), ("S", "stat", false))
  with_tool_in_proc(() => {
    set_process(71, "bystander", state: state, parent: 70)
    deny(71, denied)
    arguments = each("/log", "--children /log 70", "/log 70 71")
    expect is_sleeper_accused(arguments, _ => {}) == is_accused
  })
}

test "a busy sharer's sleep before it held the file counts, as a given one's does" with scenarios {
  earlier_state = each("S", "R")
  with_tool_in_proc(() => {
    is_accused = is_sleeper_accused(each("/log", "--children /log 70", "/log 70 71"), sample => {
      set_process(71, "worker", state: if sample == 2 { earlier_state } else { "R" }, parent: 70)
      if sample == 4 { open_file(71, 1, "/log", write_flags, 40) }
    })

    expect is_accused == (earlier_state == "S")
  })
}

test "a busy child's write isn't blamed on its parent, unless it came too late or has ended"
    with scenarios {
  // One that the second sample finds may have started, and grown the file, during the first.
  (first, last, is_accused) = each((1, 4, false), (2, 4, false), (3, 4, true), (1, 3, true))
  with_tool_in_proc(() => {
    expect is_accused == is_sleeper_accused(each("/log", "--children /log 70"), sample => {
      if sample == first {
        set_process(71, "child", state: "R", parent: 70)
        open_file(71, 1, "/log", write_flags, 40)
      }

      if sample == last + 1 { end_process(71) }
    })
  })
}

test "a sharer that wakes or falls asleep during a sample counts as the sample first found it"
    with scenarios {
  (arguments, operation) = (each_way(), each_operation())
  with_tool_in_proc(() => {
    exit_codes = [("R", "S"), ("S", "R")].map(((earlier, later)) => {
      start_sleeper_and_sharer(earlier)
      hide_offset(71, 1)
      tool = start_command("{arguments} -n 3 -i 1s")
      change_during(wait_for_first_sample, operation, () => {
        set_process(71, "export", state: later, parent: 70)
      })

      set_process(71, "export", state: "R", parent: 70)
      set_offset(71, 1, write_flags, 40)
      scenarios.wait(1s)
      set_size(80)
      for pid in [70, 71] { set_offset(pid, 1, write_flags, 80) }
      tool.wait_for_exit(1m) else panic("the tool didn't end")
    })

    // At any one moment, it's asleep in just one of the two runs.
    expect exit_codes.sorted() == [1, 3]
  })
}

test "a sleeper is behind the end, though only its last sample shows that" with scenarios {
  (state, samples) = each(("S", 3), ("S", 4), ("R", 3), ("R", 4))
  with_tool_in_proc(() => {
    start_lone_writer(state)
    outcome = watch_steps(each_way(), samples, sample => {
      if sample == 2 { set_size(49) }
      if sample == 3 {
        set_size(80)
        close_file(71, 1)
      }
    })

    expect outcome.exit_code == if state == "S" { 3 } else { 0 }
    expect (state == "S") == outcome.stdout.contains("""
      Verdict
        Behind the end, where a write would overwrite: D1.
          D1 was at 40 and the size was 49 (sample 3).
      """)
  })
}

test "a sleeper isn't behind the end while a busy process may share its position" with scenarios {
  (state, flags, is_behind) =
    each(("S", write_flags, true), ("R", write_flags, false), ("R", read_flags, true))
  with_tool_in_proc(() => {
    start_lone_writer("S")
    set_process(70, "cron", state: state)
    open_file(70, 1, "/log", flags, 40)
    outcome = watch_steps(each_way(), 2, _ => set_size(49))
    expect outcome.stdout.contains("Behind the end") == is_behind
  })
}

test "a busy sharer counts if any sample of that size had its descriptor" with scenarios {
  grows_after = each(1, 2)
  with_machine(() => {
    sim.set_max_delay(0ms)  // The samples have to be less than 250 ms apart.
    start_lone_writer("S")
    set_process(70, "cron", state: "R")
    open_file(70, 1, "/log", write_flags, 40)
    tool = start_command("/log 70 71 -n 3")
    scenarios.wait(50ms)
    if grows_after == 1 { set_size(49) }
    scenarios.wait(100ms)
    set_size(49)
    close_file(70, 1)
    expect tool.wait_for_exit(1m) == 3
    expect tool.stdout().contains("Behind the end") == (grows_after == 2)
  })
}

test "a writer that never slept isn't accused, though it's left as a zombie" with scenarios {
  with_tool_in_proc(() => {
    start_lone_writer("R")
    outcome = watch_steps(each_way(), 7, sample => {
      if sample == 1 { set_size(49) }
      if sample == 3 {
        set_size(80)
        set_offset(71, 1, write_flags, 80)
      }

      if sample == 4 { end_child(71, is_waited_for: each(true, false)) }
    })

    expect outcome.exit_code == 3 and not outcome.stdout.contains("Probably")
    expect section(outcome, "Possibly overwritten")[0]
      == "Bytes 40-48 (9 bytes), by D1 (pid 71, fd 1)."
    expect rows(outcome) == ["D1 71 export 1 write 1-4 40 -> 80"]
  })
}

test "whenever its parent waits, a writer is judged and named by how it lived" (
  turns: [Turn; 4],
  zombie_samples: ZombieSamples,
) with scenarios {
  with_tool_in_proc(() => {
    arguments = each_way()
    outcome = watch_life(arguments, turns, zombie_samples)
    waited_for = watch_life(arguments, turns, zombie_samples: 0)
    expect findings_of(outcome.stdout) == findings_of(waited_for.stdout)
    expect rows(outcome)[0].starts_with("D1 71 turn4 ")
    if not turns.any(turn => turn.sleeps) { expect outcome.exit_code != 1 }
  })
}

test "no finding depends on when a parent waits for a sharer that ends during a sample"
    with scenarios {
  (arguments, operation) = (each_way(), each_operation())
  with_tool_in_proc(() => {
    reports = [true, false].map(is_waited_for => {
      start_sleeper_and_sharer("R")
      tool = start_command("{arguments} -n 2 -i 1s")
      change_during(wait_for_first_sample, operation, () => end_child(71, is_waited_for))
      set_size(80)
      set_offset(70, 1, write_flags, 80)
      (tool.wait_for_exit(1m), findings_of(tool.stdout()))
    })

    expect reports[0] == reports[1]
  })
}
