// Tests that run the real main on a simulated machine. This file has those on the command line and
// on errors, and scenes/ has a file for each other subject.
import server/scenarios { CommandResult, main_host, run_command, start_command, write_file }
import ./scenes/machine { open_file, read_flags, set_process, write_flags }

pub fn with_machine(scene: fn()) {
  scenarios.run(main, autostart: false, files: [("/log", "0123456789"), ("/other", "")], scene)
}

// The tool is process 99, and has the log open.
pub fn with_tool_in_proc(scene: fn()) {
  with_machine(() => {
    set_process(99, "two-writers")
    open_file(99, 3, "/log", read_flags, 0)
    write_file("/proc/self/stat", "99 (two-writers) R")
    scene()
  })
}

test "--help lists the operands and the options" with scenarios {
  with_machine(() => {
    expect run_command("--help") == CommandResult {
      stdout: """
        usage: two-writers [options] FILE [PID...]
        Finds processes that are set up to overwrite each other's output in FILE.
          PID                  the processes to watch; with none, every process
          -n, --samples N      how many samples to take; Ctrl-C reports early (at least 1) (50 by default)
          -i, --interval TIME  how long to wait between samples (100ms by default)
          --readings           also print every reading
          --children           also watch the descendants of each PID
          -h, --help

        """,
    }
  })
}

test "a wrong command line or file exits with 2" with scenarios {
  with_machine(() => {
    for arguments in [
      "", "/log 0", "/log x", "/log 2147483648", "/log 1 -n 0", "/log 1 -i 0s", "/ 1",
    ] {
      expect run_command(arguments).exit_code == 2
    }

    expect run_command("/x 1")
      == CommandResult { exit_code: 2, stderr: "two-writers: \"/x\": no such file or folder\n" }
  })
}

test "a refusal names what was wrong, and prints no report" with scenarios {
  (arguments, named) = each(
    ("depot.log 2147483648", "2147483647"),
    ("depot.log 0", "PID"),
    ("depot.log 4194305 -i 0s", "--interval"),
    ("depot.log 4194305 -n 3 -i soon", "--interval"),
    ("depot.log 4194305 4194306 4194307 -n 0", "--samples"),
    ("--groups depot.log 4194305", "--groups"),
    ("/dev/null 4194305", "/dev/null"),
  )

  with_tool_in_proc(() => {
    write_file("/here/depot.log", "parcel 17 delivered\n")
    outcome = run_command(arguments)
    expect outcome.exit_code == 2 and outcome.stdout == "" and outcome.stderr.contains(named)
  })
}

test "--children needs a PID" with scenarios {
  with_tool_in_proc(() => {
    outcome = run_command("--children /log")
    expect outcome.exit_code == 2 and outcome.stdout == "" and outcome.stderr.contains("--children")
  })
}

test "a file that's missing or is a folder is an error" with scenarios {
  with_machine(() => {
    write_file("/depot.log.1", "van 4 left\n")
    write_file("/logs/depot.log", "van 4 left\n")
    for (file, reason) in [("/depot.log", "depot.log"), ("/logs", "folder")] {
      outcome = run_command("{file} 4194305")
      expect outcome.exit_code == 2 and outcome.stdout == "" and outcome.stderr.contains(reason)
    }
  })
}

test "with no PID, a missing file, a folder or no file is an error" with scenarios {
  with_tool_in_proc(() => {
    write_file("/here/depot.log.1", "van 4 left\n")
    write_file("/here/logs/depot.log", "van 4 left\n")
    for (arguments, reason) in [("depot.log", "depot.log"), ("logs -n 1", "folder"), ("", "FILE")] {
      outcome = run_command(arguments)
      expect outcome.exit_code == 2 and outcome.stdout == "" and outcome.stderr.contains(reason)
    }
  })
}

test "a file with a write lease isn't opened, though another file's lease is no matter"
    with scenarios {
  (leased, exit_code): (Path, Int) = each(("/log", 2), ("/other", 0))
  with_machine(() => {
    set_process(70, "dispatch")
    open_file(70, 1, "/log", write_flags, 10)
    main_host().run_function(() => {
      {
        stat = io.stat(leased) else panic("no such file")
        io.save("/proc/locks", "1: LEASE  ACTIVE    WRITE 70 fe:00:{stat.inode} 0 EOF\n")
      } catch e {
        panic("{e}")
      }
    })

    outcome = run_command("/log 70")
    expect outcome.exit_code == exit_code
    expect outcome.stderr.contains("holds a write lease") == (exit_code == 2)
  })
}

test "the tool ends quietly if the report's reader goes away" with scenarios {
  with_machine(() => {
    tool = start_command("/log 70")
    tool.close_output()
    expect tool.wait_for_exit(1m) == 141 and tool.stderr() == ""
  })
}
