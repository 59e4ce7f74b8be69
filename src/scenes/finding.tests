// Which processes are watched, with no PID and with --children.
import server/scenarios { CommandResult, run_command }
import /src/main { with_tool_in_proc }
import /src/stat_lines { exiting_flag }
import ./machine {
  append_flags, deny, end_process, open_file, set_offset, set_process, start_appender,
  start_lone_writer, write_flags,
}
import ./runs { listed_pids, rows, section, watch_steps }

// With so few PIDs, they're often reused. Process 70 is the given one.
type FewPids = Int where 68 <= it <= 72

type Role = bystander | appender | private

// Ends the process that has the PID, if any, and may start another under it.
data Turnover { pid: FewPids, starts: (Role, FewPids)? }

data Modeled { name: Text, start_time: Int, parent: Int, role: Role, is_watched: Bool = false }

// README.md's rules for who's watched. It uses none of the tool's code.
data FamilyModel {
  alive: Map<Int, Modeled> = Map(),
  clock: Int = 500,
  seen: Map<(Int, Text), (Int, Int)> = Map(),  // By PID and name, the first and the last sample.
  missed: Set<Text> = Set(),
}

fn FamilyModel.apply(edit self, turnover: Turnover) {
  pid = turnover.pid
  end_process(pid)
  _ = @alive.swap_remove(pid)
  for orphan in @alive.keys() {
    edit process = @alive.get(orphan) else continue
    if process.parent != pid { continue }
    process.parent = 1
    set_process(orphan, process.name, process.start_time)
  }

  (role, wanted_parent) = turnover.starts else return
  parent = if @alive.has(wanted_parent) { wanted_parent } else { 1 }
  @clock += 1
  @alive[pid] = Modeled { name: "job{@clock}", start_time: @clock, parent, role }
  set_process(pid, "job{@clock}", @clock, parent: parent)
  open_file(pid, 1, if role is :bystander { "/other" } else { "/log" }, append_flags, 10)
  if role is :private { deny(pid, "fd") }
}

fn FamilyModel.sample(edit self, number: Int, watches_all: Bool) {
  for _ in 0..@alive.size {
    for pid in @alive.keys() {
      has_watched_parent = @alive.get(@alive.get(pid)?.parent else 1)?.is_watched == true
      edit process = @alive.get(pid) else continue
      if watches_all or has_watched_parent { process.is_watched = true }
    }
  }

  for pid in @alive.keys().sorted() {
    process = @alive.get(pid) else continue
    if not process.is_watched { continue }
    match process.role {
      :bystander => {}
      :appender => @seen.get_or_insert((pid, process.name), (number, number)).1 = number
      :private => @missed.add(process.name)
    }
  }
}

test "with no PID and no holder, every sample is taken and the tool isn't found" with scenarios {
  with_tool_in_proc(() => {
    expect run_command("/log -n 3") == CommandResult {
      exit_code: 3,
      stdout: """
        3 samples over 0.2s. Size 10 -> 10.

        Descriptors
          None was found on the file.

        Verdict
          No writer was found on the file.
          Inconclusive.

        """,
    }
  })
}

test "a job that starts during the run is found, and accused unless it appends" with scenarios {
  (flags, mode) = each((write_flags, "write"), (append_flags, "append"))
  with_tool_in_proc(() => {
    set_process(70, "dispatch")
    open_file(70, 1, "/log", append_flags, 10)
    outcome = watch_steps("/log", 5, sample => {
      set_process(200 + sample, "unrelated")
      end_process(199 + sample)
      if sample == 2 {
        set_process(60, "export")
        open_file(60, 3, "/log", flags, 0)
      }

      if sample == 3 { set_offset(60, 3, flags, 5) }
      if sample == 4 { end_process(60) }
    })

    expect rows(outcome)
      == ["D1 70 dispatch 1 append 1-5 10 -> 10", "D2 60 export 3 {mode} 3-4 0 -> 5"]
    expect section(outcome, "Processes") == ["60 ended while it was watched."]
    expect outcome.exit_code == if mode == "write" { 1 } else { 0 }
    expect section(outcome, "Probably overwritten")
        .has("Bytes 0-4 (5 bytes), by D2 (pid 60, fd 3).")
      == (mode == "write")
  })
}

test "a process that reuses a PID is found at once, under its own ID" with scenarios {
  with_tool_in_proc(() => {
    set_process(700, "first")
    open_file(700, 3, "/log", append_flags, 500)
    outcome = watch_steps("/log", 2, _ => {
      set_process(700, "second", start_time: 900)
      set_offset(700, 3, append_flags, 900)
    })

    expect rows(outcome)
      == ["D1 700 first 3 append 1-1 500 -> 500", "D2 700 second 3 append 2-2 900 -> 900"]
    expect section(outcome, "Commands")
      == ["700 (child of 1): [first]", "700 (child of 1): [second]"]
    expect section(outcome, "Processes") == ["700 ended while it was watched."]
  })
}

test "a descendant is watched until it ends, though its ancestors end first" with scenarios {
  with_tool_in_proc(() => {
    set_process(70, "supervisor")
    set_process(99, "two-writers", parent: 70)
    start_appender(80, "unrelated")
    outcome = watch_steps("--children /log 70", 50, sample => {
      if sample == 2 {
        set_process(71, "child", parent: 70)
        start_appender(30, "grandchild", parent: 71)
      }

      if sample == 5 {
        for pid in [70, 71] { end_process(pid) }
        set_process(30, "grandchild")
      }

      if sample == 9 { end_process(30) }
    })

    expect outcome.exit_code == 0 and outcome.stdout.starts_with("10 samples")
    expect rows(outcome) == ["D1 30 grandchild 1 append 3-9 10 -> 10"]
    expect section(outcome, "Processes")
      == ["70 ended while it was watched.", "30 ended while it was watched."]
  })
}

test "a process that reuses a PID is only watched, with its children, if it's a descendant"
    with scenarios {
  (parent, pids): (Int, List<Int>) = each((1, [700]), (70, [700, 700, 701]))
  with_tool_in_proc(() => {
    set_process(70, "supervisor")
    start_appender(700, "first", parent: 70)
    outcome = watch_steps("--children /log {each("70", "70 700")}", 2, _ => {
      set_process(700, "second", start_time: 900, parent: parent)
      start_appender(701, "third", parent: 700, start_time: 900)
    })

    expect outcome.exit_code == 0 and listed_pids(outcome) == pids
  })
}

test "a process isn't the child of one that started after it" with scenarios {
  with_tool_in_proc(() => {
    start_appender(70, "supervisor", start_time: 900)
    start_appender(71, "stranger", parent: 70)
    expect listed_pids(run_command("--children /log 70 -n 1")) == [70]
  })
}

test "new descriptors are numbered by given PIDs first, and then by rising PID" with scenarios {
  (arguments, pids): (Str, List<Int>) =
    each(("/log", [9, 70, 80, 100, 1000]), ("--children /log 80 70", [80, 70, 9, 100, 1000]))
  with_tool_in_proc(() => {
    for pid in [70, 80, 100] {
      set_process(pid, "early", parent: if pid == 70 { 1 } else { 70 })
    }

    outcome = watch_steps(arguments, 2, _ => {
      for pid in [70, 80, 100] { open_file(pid, 1, "/log", append_flags, 10) }
      for pid in [9, 1000] { start_appender(pid, "late", parent: 70) }
    })

    expect listed_pids(outcome) == pids
  })
}

test "a process that only seemed to end is still watched, as the same one" with scenarios {
  with_tool_in_proc(() => {
    start_lone_writer("S")
    outcome = watch_steps(each("/log", "--children /log 70"), 4, sample => {
      set_process(71, "export", flags: if sample == 1 { exiting_flag } else { 0 }, parent: 70)
    })

    expect rows(outcome).map(row => "{row.cut_text(" write").0}")
      == ["D1 71 export 1", "D2 71 export 1"]
    expect section(outcome, "Processes") == []
  })
}

test "however processes come and go, just the right ones are listed or counted as missed" (
  drawn: List<List<Turnover>>,
  watches_all: Bool,
) with scenarios {
  steps = drawn.first_items(5)
  with_tool_in_proc(() => {
    var model = FamilyModel {}
    model.apply(Turnover { pid: 70, starts: (:bystander, 70) })
    model.sample(1, watches_all: true)
    arguments = if watches_all { "/log" } else { "--children /log 70" }
    outcome = watch_steps(arguments, steps.size + 1, sample => {
      for turnover in steps[sample - 1].first_items(4) { model.apply(turnover) }
      model.sample(sample + 1, watches_all)
    })

    var expected = List<Text>()
    for (pid, name), (first, last) in model.seen {
      expected.push("D{expected.size + 1} {pid} {name} 1 append {first}-{last} 10 -> 10")
    }

    expect rows(outcome) == expected and section(outcome, "Commands").size == expected.size
    expect outcome.stdout.contains("may have been missed") == not model.missed.is_empty()
    if not model.missed.is_empty() {
      expect outcome.stdout.contains("  {model.missed.size} other process")
    }
  })
}
