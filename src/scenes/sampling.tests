// Taking samples, and what a sample records if something changes while it's taken.
import server/scenarios { CommandResult, main_host, start_command, write_file }
import /src/main { with_machine }
import /src/stat_lines { exiting_flag }
import ./machine {
  append_flags, close_file, open_file, set_offset, set_process, set_size, write_flags,
}
import ./runs { each_operation, file_operations, first_glimpse, sample_during }

// No read counted as a failure, though the run is inconclusive if it was too late to list the one
// writer. If it had seen that writer by then, it says so.
fn expect_no_problem(outcome: CommandResult, was_seen: Bool) {
  if outcome.stdout.contains("D1 at 10\n") {
    expect outcome.exit_code == 0
  } else {
    missed = if was_seen { "  Some descriptors may have been missed.\n" } else { "" }
    expect outcome.exit_code == 3
    expect outcome.stdout.contains("70 couldn't be fully examined: it was seen holding") == was_seen
    expect outcome.stdout.ends_with(
      "Verdict\n  No writer was found on the file.\n{missed}  Inconclusive.\n"
    )
  }
}

test "descriptors are followed from sample to sample" with scenarios {
  with_machine(() => {
    set_process(70, "dispatch")
    open_file(70, 1, "/log", write_flags, 10)
    open_file(70, 2, "/other", write_flags, 0)
    tool = start_command("/log 70 -n 2 -i 1s --readings")
    scenarios.wait(500ms)
    write_file("/log", "0123456789ab")
    set_offset(70, 1, write_flags, 12)
    expect tool.wait_for_exit(1m) == 0
    expect tool.stdout().starts_with("""
      2 samples over 1.0s. Size 10 -> 12.

      Descriptors
        ID  PID  PROCESS   FD  MODE   SAMPLES  OFFSET
        D1  70   dispatch  1   write  1-2      10 -> 12

      Readings
      """)
    expect tool.stdout().contains("D1 at 10\n  sample 2 at 1.0")
  })
}

test "Ctrl-C reports on the samples so far" with scenarios {
  with_machine(() => {
    set_process(70, "dispatch")
    open_file(70, 1, "/log", append_flags, 10)
    tool = start_command("/log 70 -i 1s")
    scenarios.wait(2500ms)
    tool.signal(:int)
    expect tool.wait_for_exit(1s) == 0
    expect tool.stdout().starts_with("3 samples")
  })
}

test "a process that takes over an id isn't watched" with scenarios {
  with_machine(() => {
    set_process(70, "dispatch")
    open_file(70, 1, "/log", write_flags, 10)
    tool = start_command("/log 70 -i 1s")
    scenarios.wait(500ms)
    set_process(70, "stranger", start_time: 900)
    expect tool.wait_for_exit(2s) == 0
    expect tool.stdout().contains("dispatch  1   write  1-1")
    expect tool.stdout().contains("70 ended while it was watched.")
  })
}

test "a descriptor that's replaced during a sample never gives another file's offset"
    with scenarios {
  with_machine(() => {
    set_process(70, "dispatch")
    open_file(70, 1, "/log", write_flags, 10)
    operation = each_operation()
    outcome = sample_during("/log 70 --readings", operation, () => {
      close_file(70, 1)
      open_file(70, 1, "/other", write_flags, 777)
    })

    expect_no_problem(outcome, was_seen: operation > first_glimpse)
    expect not outcome.stdout.contains("777")
    if operation == file_operations { expect outcome.stdout.contains("D1 at 10\n") }
  })
}

test "a process that takes over an id during a sample never gives its offset" with scenarios {
  with_machine(() => {
    set_process(70, "dispatch")
    open_file(70, 1, "/log", append_flags, 10)
    outcome = sample_during("/log 70 --readings", each_operation(), () => {
      set_process(70, "stranger", start_time: 900)
      set_offset(70, 1, append_flags, 777)
    })

    expect outcome.stdout.contains("777") == outcome.stdout.contains("stranger")
  })
}

test "a descriptor that's closed during a sample is no problem" with scenarios {
  with_machine(() => {
    set_process(70, "dispatch")
    open_file(70, 1, "/log", write_flags, 10)
    operation = each_operation()
    outcome = sample_during("/log 70 --readings", operation, () => close_file(70, 1))
    expect_no_problem(outcome, was_seen: operation > first_glimpse)
  })
}

test "descriptors that share a position aren't told apart by a change during a sample"
    with scenarios {
  (flags, size) = each((write_flags, 30), (append_flags, 10))
  with_machine(() => {
    set_process(70, "dispatch")
    for fd in [1, 2] { open_file(70, fd, "/log", write_flags, 10) }
    outcome = sample_during("/log 70 --readings", each_operation(), () => {
      set_size(size)
      for fd in [1, 2] { set_offset(70, fd, flags, size) }
    })

    expect outcome.exit_code != 1 and not outcome.stdout.contains("independent")
    if flags == write_flags {
      expect outcome.stdout.contains("D1 may or may not share a position with D2.")
    }
  })
}

test "the size is read between the two offsets of a reading" with scenarios {
  with_machine(() => {
    set_process(70, "dispatch")
    open_file(70, 1, "/log", write_flags, 10)
    outcome = sample_during("/log 70 --readings", each_operation(), () => {
      set_size(30)
      set_offset(70, 1, write_flags, 30)
    })

    size = if outcome.stdout.contains("size 10,") { 10 } else { 30 }
    expect outcome.stdout.contains("D1 at {size}\n")
      or outcome.stdout.contains("D1 at 10 then 30\n")
  })
}

test "a process that starts to exit during a sample is no problem" with scenarios {
  with_machine(() => {
    set_process(70, "dispatch")
    open_file(70, 1, "/log", write_flags, 10)
    outcome = sample_during("/log 70 --readings", each_operation(), () => {
      set_process(70, "dispatch", flags: exiting_flag)
      main_host().edit_disk(disk => { disk.denied = ["/proc/70/task/70/fdinfo/1"] })
    })

    // If it had gone before it was first looked at, it's missing.
    was_missing = outcome.stdout.contains("no such process is running")
    if was_missing {
      expect outcome.exit_code == 3
    } else {
      expect_no_problem(outcome, was_seen: true)
    }
  })
}
