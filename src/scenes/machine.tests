// Sets up the simulated machine, whose /proc is made of plain files.
import file_details
import io
import server/scenarios { main_host, write_file }
import /src/stat_lines { exiting_flag, stat_line }

pub const write_flags = "0100001"
pub const append_flags = "0102001"
pub const read_flags = "0100000"

pub fn set_process(
  pid: Int,
  name: Str,
  start_time: Int = 500,
  flags: Int = 0,
  state: Str = "S",
  parent: Int = 1,
) {
  stat = stat_line(pid, name, state, parent, flags, start_time: start_time)
  write_file("/proc/{pid}/task/{pid}/stat", stat)
}

pub fn set_command(pid: Int, arguments: [Str]) {
  write_file("/proc/{pid}/task/{pid}/cmdline", arguments.map(word => "{word}\u{0}").join(""))
}

pub fn set_offset(pid: Int, fd: Int, flags: Str, offset: Int) {
  write_file("/proc/{pid}/task/{pid}/fdinfo/{fd}", "pos:\t{offset}\nflags:\t{flags}\n")
}

pub fn open_file(pid: Int, fd: Int, target: Path, flags: Str, offset: Int) {
  set_offset(pid, fd, flags, offset)
  main_host().run_function(() => {
    {
      io.make_folders("/proc/{pid}/task/{pid}/fd")
      file_details.make_symlink(target, "/proc/{pid}/task/{pid}/fd/{fd}")
    } catch e {
      panic("{e}")
    }
  })
}

pub fn close_file(pid: Int, fd: Int) {
  main_host().run_function(() => {
    for folder in ["fd", "fdinfo"] {
      io.remove("/proc/{pid}/task/{pid}/{folder}/{fd}") catch e { panic("{e}") }
    }
  })
}

// A search still finds the descriptor, but a sample gets no reading of it.
pub fn hide_offset(pid: Int, fd: Int) {
  main_host().run_function(() => {
    io.remove("/proc/{pid}/task/{pid}/fdinfo/{fd}") catch e { panic("{e}") }
  })
}

pub fn set_size(size: Size) {
  main_host().edit_disk(disk => disk.write_file("/log", "x".repeat(size)))
}

pub fn deny(pid: Int, name: Str) {
  main_host()
    .run_function(() => io.make_folders("/proc/{pid}/task/{pid}/fd") catch e { panic("{e}") })
  main_host().edit_disk(disk => disk.denied.push("/proc/{pid}/task/{pid}/{name}"))
}

pub fn end_process(pid: Int) {
  main_host().edit_disk(disk => disk.denied.retain(path => not path.starts_with("/proc/{pid}/")))
  main_host().run_function(() => io.remove_tree("/proc/{pid}") catch e { panic("{e}") })
}

// Ends a child of process 70, which may hold the file on fd 1.
pub fn end_child(pid: Int, is_waited_for: Bool) {
  end_process(pid)
  if not is_waited_for {
    set_process(pid, "zombie", flags: exiting_flag, state: "Z", parent: 70)
  }
}

// The main thread exits, and one other thread is left.
pub fn exit_main_thread(pid: Int) {
  stat = stat_line(pid, "job", "Z", parent: 70, flags: exiting_flag, thread_count: 2)
  write_file("/proc/{pid}/task/{pid}/stat", stat)
  close_file(pid, 1)
}

pub fn start_appender(pid: Int, name: Str, parent: Int = 1, start_time: Int = 500) {
  set_process(pid, name, start_time, parent: parent)
  open_file(pid, 1, "/log", append_flags, 10)
}

// Process 71 is at 40, the file's end.
pub fn start_lone_writer(state: Str) {
  set_process(70, "cron")
  set_process(71, "export", state: state, parent: 70)
  open_file(71, 1, "/log", write_flags, 40)
  set_size(40)
}
