// When the report says that a writer wasn't found, or that descriptors may have been missed.
import io
import server/scenarios { CommandResult, main_host, run_command, start_command, write_file }
import /src/main { with_machine, with_tool_in_proc }
import /src/stat_lines { exiting_flag, kernel_thread_flag }
import ./machine {
  append_flags, close_file, deny, end_child, end_process, exit_main_thread, hide_offset, open_file,
  set_offset, set_process, start_appender, write_flags,
}
import ./runs {
  each_operation, each_way, listed_pids, report_on_missing, sample_during, section, watch_steps,
}

// Process 70 appends to the log. Process 71 is a shell, which has yet to open it.
fn start_appender_and_shell() {
  start_appender(70, "dispatch")
  set_process(71, "bash", state: "R", parent: 70)
  open_file(71, 2, "/other", write_flags, 0)
}

// The shell is listed and accused, or else the report says that it couldn't be examined.
fn expect_shell_reported(outcome: CommandResult) {
  if listed_pids(outcome).has(71) {
    expect outcome.exit_code == 1 and not outcome.stdout.contains("missed")
  } else {
    expect outcome.exit_code == 3
    expect section(outcome, "Verdict")
      == ["Some descriptors may have been missed.", "Inconclusive."]
    expect section(outcome, "Processes") is [line]
      and line.contains("71")
      and line.contains("couldn't be fully examined")
  }
}

// What a sample can see of the shell's descriptor. One that's glimpsed has gone when it's read.
type Sight = nothing | glimpse | reading

fn show_shell(sight: Sight) {
  close_file(71, 1)
  if sight is not :nothing { open_file(71, 1, "/log", write_flags, 10) }
  if sight is :glimpse { hide_offset(71, 1) }
}

test "a run that finds only a reader, or nothing, is inconclusive" with scenarios {
  (target, flags): (Path, Str) = each(("/log", "0100000"), ("/other", write_flags))
  with_machine(() => {
    set_process(70, "dispatch")
    open_file(70, 1, target, flags, 10)
    outcome = run_command("/log 70 -n 2")
    expect outcome.exit_code == 3
    expect outcome.stdout.contains("D1  70   dispatch  1   read") == (flags != write_flags)
    expect outcome.stdout.ends_with(
      "Verdict\n  No writer was found on the file.\n  Inconclusive.\n"
    )
  })
}

test "a process that's missing or can't be read is named, and the exit code is 3" with scenarios {
  with_machine(() => {
    set_process(70, "dispatch")
    open_file(70, 1, "/log", write_flags, 10)
    main_host().edit_disk(disk => { disk.denied = ["/proc/70/task/70/fdinfo/1"] })
    outcome = run_command("/log 70 71")
    expect outcome.exit_code == 3
    expect outcome.stdout.contains("70 couldn't be fully examined: /proc/70/task/70/fdinfo/1: acc")
    expect outcome.stdout.contains("71 couldn't be fully examined: no such process is running")
  })
}

test "a run whose processes are missing says first that it found no writer" with scenarios {
  with_machine(() => {
    write_file("/depot.log", "parcel 17 delivered\n")
    expect run_command("/depot.log 4194305 -n 1") == report_on_missing([4194305], size: 20)

    write_file("/logs/empty.log", "")
    expect run_command("/logs/empty.log 4194305 4194306 4194305 -n 3")
      == report_on_missing([4194305, 4194306], size: 0)
  })
}

test "--children reports on missing processes just as a plain run does" with scenarios {
  (arguments, size, pids): (Str, Int, List<Int>) = each(
    ("--children depot.log 4194305 -n 3", 20, [4194305]),
    ("logs/empty.log 4194306 4194305 4194306 --children", 0, [4194306, 4194305]),
  )

  with_tool_in_proc(() => {
    write_file("/here/depot.log", "parcel 17 delivered\n")
    write_file("/here/logs/empty.log", "")
    outcome = run_command(arguments)
    expect outcome == run_command(arguments.replace("--children", "").trim())
    expect outcome == report_on_missing(pids, size)
  })
}

test "a run on a missing process ends at once, whatever its PID, its options or the file's name"
    with scenarios {
  with_tool_in_proc(() => {
    write_file("/here/depot.log", "parcel 17 delivered\n")
    expect run_command("depot.log 2147483647 -n 1000000 -i 1h")
      == report_on_missing([2147483647], size: 20)

    write_file("/here/night shift/dépôt.log", "colis 17 livré\n")
    expect run_command("--children 'night shift/dépôt.log' 4194305")
      == report_on_missing([4194305], size: 16)
  })
}

test "missing workers give no positions" with scenarios {
  with_tool_in_proc(() => {
    write_file("/server.log", "worker 1\nworker 2\nworker 3\n")
    for (arguments, pids) in [
      ("/server.log 4194305 4194306 4194307", [4194305, 4194306, 4194307]),
      (
        "--children /server.log 4194309 4194307 4194308 --samples 2 --interval 10ms",
        [4194309, 4194307, 4194308],
      ),
    ] {
      expect run_command(arguments) == report_on_missing(pids, size: 27)
    }
  })
}

test "processes that deny access share a line, without kernel threads or zombies" with scenarios {
  (count, line) = each(
    (1, "1 other process couldn't be fully examined: 1."),
    (5, "5 other processes couldn't be fully examined: 1, 20, 31, 412, 977."),
    (7, "7 other processes couldn't be fully examined: 1, 20, 31, 412, 977 and 2 more."),
  )

  with_tool_in_proc(() => {
    set_process(70, "dispatch")
    open_file(70, 1, "/log", append_flags, 10)
    for pid in [1, 20, 31, 412, 977, 1200, 1300].first_items(count) {
      set_process(pid, "private")
      deny(pid, if pid is 31 | 412 { "stat" } else { "fd" })
    }

    for pid in 100..140 {
      set_process(pid, "kworker", flags: kernel_thread_flag)
      deny(pid, "fd")
    }

    set_process(5, "zombie", flags: exiting_flag, state: "Z")
    deny(5, "fd")
    outcome = run_command("/log -n 3")
    expect outcome.exit_code == 3 and section(outcome, "Processes") == [line]
    expect section(outcome, "Verdict")
      == ["Some descriptors may have been missed.", "Inconclusive."]
  })
}

test "if the processes can't be listed, descriptors may have been missed" with scenarios {
  with_machine(() => {
    fault = each("missing", "empty", "denied")
    if fault != "missing" { write_file("/proc/version", "") }
    outcome = if fault == "denied" {
      set_process(70, "dispatch")
      watch_steps("/log", 3, sample => {
        main_host().edit_disk(disk => {
          disk.denied = if sample == 1 { ["/proc"] } else { [] }
        })
      })
    } else {
      run_command("/log -n 3")
    }

    expect outcome.exit_code == 3 and outcome.stdout.starts_with("3 samples")
    expect section(outcome, "Verdict").has("Some descriptors may have been missed.")
  })
}

test "a process whose parent can't be read may be a descendant" with scenarios {
  (name, exit_code) = each(("stat", 3), ("fd", 0))
  with_tool_in_proc(() => {
    start_appender(70, "supervisor")
    set_process(80, "private")
    deny(80, name)
    expect run_command("--children /log 70 -n 2").exit_code == exit_code
  })
}

test "a found process that ends while it's read hasn't been missed" with scenarios {
  with_tool_in_proc(() => {
    start_appender(70, "dispatch")
    set_process(71, "job", parent: 70)
    open_file(71, 1, "/other", write_flags, 0)
    becomes_zombie = each(false, true)
    arguments = each("/log", "--children /log 70")
    outcome = sample_during(arguments, each_operation(), () => if becomes_zombie {
      set_process(71, "job", flags: exiting_flag, state: "Z", parent: 70)
      for name in ["fdinfo/1", "fd/1", "fd"] { deny(71, name) }
    } else {
      end_process(71)
    })

    expect outcome.exit_code == 0 and not outcome.stdout.contains("71")
  })
}

test "a found holder that ends while it's read hasn't been missed, in any search" with scenarios {
  arguments = each("/log", "--children /log 70")
  with_tool_in_proc(() => {
    start_appender(70, "dispatch")
    start_appender(71, "job", parent: 70)
    is_waited_for = each(true, false)
    outcome = sample_during(arguments, each_operation(), () => end_child(71, is_waited_for))
    expect outcome.exit_code == 0
  })
}

test "a found holder that's glimpsed as it exits hasn't been missed, whenever its parent waits"
    with scenarios {
  arguments = each("/log", "--children /log 70")
  with_tool_in_proc(() => {
    start_appender_and_shell()
    exit_main_thread(71)
    write_file("/proc/71/task/72/stat", scenarios.read_file("/proc/71/task/71/stat") else "")
    show_shell(:glimpse)
    expect sample_during(arguments, each_operation(), () => end_process(71)).exit_code == 0
  })
}

test "a holder is listed though its thread exits or its mode changes during the sample"
    with scenarios {
  with_tool_in_proc(() => {
    set_process(70, "cron")
    start_appender(71, "job", parent: 70)
    changes_mode = each(false, true)
    arguments = each("/log", "--children /log 70")
    outcome = sample_during(arguments, each_operation(), () => if changes_mode {
      set_offset(71, 1, write_flags, 10)
    } else {
      start_appender(72, "job", parent: 70)
      main_host().run_function(() => {
        io.rename("/proc/72/task/72", "/proc/71/task/72") catch e { panic("{e}") }
      })

      end_process(72)
      exit_main_thread(71)
    })

    expect outcome.exit_code == 0 and listed_pids(outcome) == [71]
  })
}

test "a process whose running thread is never caught may have been missed" with scenarios {
  with_tool_in_proc(() => {
    start_appender(70, "dispatch")
    exit_main_thread(71)
    is_ending = each(false, true)
    if is_ending {
      write_file("/proc/71/task/72/stat", scenarios.read_file("/proc/71/task/71/stat") else "")
    }

    outcome = run_command("{each("/log", "--children /log 70")} -n 2")
    expect outcome.exit_code == if is_ending { 0 } else { 3 }
    expect outcome.stdout.contains("1 other process couldn't be fully examined: 71.") != is_ending
  })
}

test "a shell that moves the log to another descriptor during the only sample isn't missed"
    with scenarios {
  (arguments, operation) = (each_way(), each_operation())
  with_tool_in_proc(() => {
    start_appender_and_shell()
    holds_log = each(true, false)
    target: Path = if holds_log { "/log" } else { "/other" }
    open_file(71, 1, target, write_flags, 10)
    outcome = sample_during(arguments, operation, () => {
      open_file(71, 10, target, write_flags, 10)
      close_file(71, 1)
    })

    expect outcome.stdout.starts_with("1 sample ")
    if holds_log { expect_shell_reported(outcome) } else { expect outcome.exit_code == 0 }
  })
}

test "a process that was seen holding the file is reported, whatever it does later" (
  sights: [Sight; 3],
  ends: Bool,
) with scenarios {
  (arguments, samples) = (each_way(), each(1..=3))
  with_tool_in_proc(() => {
    start_appender_and_shell()
    show_shell(sights[0])
    outcome = watch_steps(arguments, if ends { samples + 2 } else { samples }, done => {
      if done < samples { show_shell(sights[done]) } else { end_process(71) }
    })

    expect listed_pids(outcome).has(71) == sights[..samples].has(:reading)
    if sights[..samples].all(sight => sight is :nothing) {
      expect outcome.exit_code == 0
    } else {
      expect_shell_reported(outcome)
    }
  })
}

test "the extra searches wait for no interval, and show in no reading" with scenarios {
  with_tool_in_proc(() => {
    start_appender_and_shell()
    tool = start_command("{each_way()} -n 1 -i 1h --readings")
    expect tool.wait_for_exit(1m) == 0
    expect tool.stdout().starts_with("1 sample over 0.0s.")
      and not tool.stdout().contains("sample 2")
  })
}

test "the extra searches don't change the report on processes that are missing" with scenarios {
  lines = "{"x".pad_start(39)}\n12345678\n"
  (arguments, log, pids): (Str, Text, List<Int>) = each(
    ("depot.log 4194305 -n 3 -i 2s", lines, [4194305]),
    ("--children depot.log 4194305 4194306 -n 1 -i 2s", lines, [4194305, 4194306]),
    ("depot.log 4194305 -n 4 -i 300ms", "\u{0}".repeat(8) + "van 4 left\n", [4194305]),
  )

  with_tool_in_proc(() => {
    write_file("/here/depot.log", log)
    expect run_command(arguments) == report_on_missing(pids, log.size)
  })
}
