// The names, parents and commands that the report gives processes.
import server/scenarios { run_command }
import /src/main { with_machine, with_tool_in_proc }
import ./machine {
  append_flags, close_file, deny, open_file, read_flags, set_command, set_process, start_appender,
  start_lone_writer, write_flags,
}
import ./runs {
  each_operation, each_way, first_glimpse, listed_pids, rows, sample_during, section, watch_steps,
}

test "a process's name can't control the terminal" with scenarios {
  with_machine(() => {
    set_process(70, "a\u{1b}[2J\nb")
    open_file(70, 1, "/log", write_flags, 10)
    expect run_command("/log 70").stdout.contains("a\u{fffd}[2J\u{fffd}b")
  })
}

test "a program that begins as the file is closed doesn't give the process its name"
    with scenarios {
  with_tool_in_proc(() => {
    start_lone_writer("S")
    outcome = watch_steps(each_way(), 3, sample => {
      if sample == 2 { close_file(71, 1) }
      set_process(71, if sample == 1 { "python3" } else { "sleep" }, parent: 70)
    })

    expect rows(outcome) == ["D1 71 python3 1 write 1-2 40 -> 40"]
  })
}

test "a writer's line has its first parent, and its last command while it held the file"
    with scenarios {
  with_tool_in_proc(() => {
    set_process(70, "cron")
    start_appender(71, "sh", parent: 70)
    set_command(71, ["/bin/sh", "export.sh"])
    outcome = watch_steps(each("/log", "--children /log 70"), 4, sample => {
      set_process(71, "python3", parent: 1)
      if sample == 1 { set_command(71, ["python3", "export.py", "a\nb"]) }
      if sample == 2 { set_command(71, []) }
      if sample == 3 {
        close_file(71, 1)
        set_command(71, ["cleanup"])
      }
    })

    expect outcome.stdout.contains(
      "10 -> 10\n\nCommands\n  71 (child of 70): python3 export.py a?b\n\n"
    )
  })
}

test "commands are only shown for writers, in the order of their first writing descriptors"
    with scenarios {
  with_tool_in_proc(() => {
    for pid in [60, 70] {
      set_process(pid, "tail")
      open_file(pid, 0, "/log", read_flags, 0)
    }

    start_appender(80, "a\nb")
    deny(80, "cmdline")
    outcome = watch_steps("/log", 2, _ => {
      for pid in [70, 80] { open_file(pid, 2, "/log", append_flags, 10) }
    })

    expect outcome.exit_code == 0 and listed_pids(outcome) == [60, 70, 80, 70, 80]
    expect section(outcome, "Commands") == ["80 (child of 1): [a?b]", "70 (child of 1): [tail]"]
  })
}

test "a command that begins after the file was closed is never shown" with scenarios {
  with_tool_in_proc(() => {
    start_appender(70, "sh")
    (arguments, glimpse) = each(("/log", first_glimpse + 3), ("--children /log 70", first_glimpse))
    operation = each_operation()
    outcome = sample_during(arguments, operation, () => {
      close_file(70, 1)
      set_command(70, ["cleanup"])
    })

    expect not outcome.stdout.contains("cleanup")
    is_unlisted = listed_pids(outcome).is_empty()
    expect outcome.stdout.contains("missed") == (operation > glimpse and is_unlisted)
  })
}
