// Reads /proc, and keeps nothing between calls. A thread or a process may end between any two reads
// here.
import io
import system { Stat }
import ./commands
import ./proc_text { FdInfo, TaskStat }
import ./readings { Pid }

// Every process but this one, by rising PID. Linux leaves threads out of the listing.
pub fn list_others() -> List<Pid> {
  pids = list_ids("/proc")
  if pids.is_empty() { fail io.error("/proc", :unsupported) }  // It isn't mounted.

  // This is its PID as /proc numbers them, which getpid's needn't be.
  own_stat = io.read("/proc/self/stat") catch io.Error { reason: :missing, .. } { List<u8>() }
  own_pid = own_stat.cut(' ').0.to_int()
  pids.filter(pid => pid != own_pid).sorted()
}

fn list_threads(pid: Pid) -> List<Pid> { list_ids("/proc/{pid}/task") }

fn list_ids(folder: Path) -> List<Pid> {
  io.list_names(folder).filter_map(name => Pid.of(try name.to_int()))
}

// In rising order.
pub fn list_descriptors(pid: Pid, thread: Pid) -> List<Int> {
  io.list_names("/proc/{pid}/task/{thread}/fd").filter_map(name => name.to_int()).sorted()
}

// The file that a descriptor is open on, or none if it's closed.
pub fn stat_target(pid: Pid, thread: Pid, fd: Int) -> Stat? {
  link: Path = "/proc/{pid}/task/{thread}/fd/{fd}"
  io.stat(link.any_links())
}

pub fn read_fdinfo(pid: Pid, thread: Pid, fd: Int) -> FdInfo {
  path: Path = "/proc/{pid}/task/{thread}/fdinfo/{fd}"
  proc_text.parse_fdinfo(io.read(path)) else fail io.error(path, :unsupported)
}

// It's empty if it can't be read.
pub fn read_command(pid: Pid, thread: Pid) -> Text {
  cmdline = io.read("/proc/{pid}/task/{thread}/cmdline") catch _ { return "" }
  commands.from_cmdline(cmdline)
}

// Returns none if there's no such thread.
pub fn read_stat(pid: Pid, thread: Pid) -> TaskStat? {
  path: Path = "/proc/{pid}/task/{thread}/stat"
  text = io.read(path) catch e {
    // A thread that goes between the open and the read gives ESRCH, which isn't `missing`.
    if io.exists(path) { fail e }
    return none
  }

  stat = proc_text.parse_stat(text) else fail io.error(path, :unsupported)
  stat
}

fn is_running(pid: Pid, thread: Pid) -> Bool {
  read_stat(pid, thread) is some(stat) and not stat.is_exiting
}

fn is_exiting(pid: Pid, thread: Pid) -> Bool { read_stat(pid, thread)?.is_exiting == true }

// Whether the thread is known to be exiting or gone.
pub fn has_lost_thread(pid: Pid, thread: Pid) -> Bool {
  (not is_running(pid, thread)) catch _ { false }
}

// Whether the process is known to have ended and been waited for.
fn has_gone(pid: Pid) -> Bool {
  (read_stat(pid, pid) is none) catch _ { false }
}

// Returns the thread to read the descriptors through, and the main thread's stat, or none if the
// process has ended. The main thread can exit before the others, and then lists no descriptors.
// With no start time, whichever process has the PID will do.
pub fn find_live_thread(pid: Pid, start_time: u64?) -> (Pid, TaskStat)? {
  main = try read_stat(pid, pid)
  if start_time is some(time) and time != main.start_time { return none }
  if not main.is_exiting { return (pid, main) }
  threads = list_threads(pid) catch io.Error { reason: :missing, .. } { return none }
  for thread in threads {
    if is_running(pid, thread) { return (thread, main) }
  }

  // A thread may have started another and ended since the listing, so the next sample looks again.
  if main.thread_count > 1 { (pid, main) } else { none }
}

// Whether the process may still have a thread that isn't exiting. One that's waited for while its
// threads are counted seems to have a thread that wasn't listed, so that's ruled out last.
pub fn may_live_on(pid: Pid, start_time: u64?) -> Bool {
  (lives_on(pid, start_time) catch _ { true }) and not has_gone(pid)
}

fn lives_on(pid: Pid, start_time: u64?) -> Bool {
  main = read_stat(pid, pid) else return false
  if main.start_time != start_time { return false }
  if not main.is_exiting { return true }

  // A thread that's exiting both before and after the threads are counted is among them.
  exiting = list_threads(pid).filter(thread => is_exiting(pid, thread))
  counted = read_stat(pid, pid) else return false
  exiting.count(thread => is_exiting(pid, thread)) < counted.thread_count
}

// Whether each thread that's left is sleeping or stopped. One that can't be read may be neither.
// If it has just gone, Linux may also have left another out of the listing. But a process that has
// wholly gone is as asleep as it would be if its parent hadn't yet waited for it.
pub fn is_asleep(pid: Pid) -> Bool {
  list_threads(pid).all(thread => {
    stat = read_stat(pid, thread) else return has_gone(pid)
    stat.activity is :asleep | :exited
  }) catch _ {
    has_gone(pid)
  }
}
