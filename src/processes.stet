// Reads processes' descriptors from /proc. A process may close a descriptor or end between any two
// calls here, and neither is an error.
import io
import system { Stat }
import ./commands
import ./proc_text { FdInfo, TaskStat }
import ./readings { Pid, ProcessId, Stretch }

// Who a process was while it held the file. The command is empty if none was read.
pub data Origin { parent: Int, command: Text }

pub type Process {
  pub readonly pid: Pid,
  pub readonly is_given: Bool,
  pub readonly name: Text = "",         // The latest that was read while it held the file.
  pub readonly origin: Origin? = none,  // It's none until a sample has a reading of it.
  pub readonly has_ended: Bool = false,
  pub readonly problem: Text? = none,       // Why some of its descriptors may have been missed.
  pub readonly idle: List<Stretch> = [],    // Kept here, so that it's dropped with the process.
  pub readonly was_glimpsed: Bool = false,  // Some search found it on the file.
  pub readonly is_listed: Bool = false,     // Some sample has a reading of it.
  start_time: u64? = none,
  is_holding: Bool = false,  // The last search found it on the file.
  may_hold: Bool = false,    // It did, or else it lost the process's thread.
  has_eluded: Bool = false,  // It ran on after a glimpse, or slipped through all of a sample.
  latest: Origin = Origin { parent: 0, command: "" },
  latest_name: Text = "",
  thread: Pid,  // The thread through which the descriptors are read.
}
  // A glimpse is never forgotten.
  claim every method { @was_glimpsed or not old @was_glimpsed }

pub fn Process.new(pid: Pid) -> Process { Process { pid, is_given: true, thread: pid } }

pub fn Process.found(pid: Pid, stat: TaskStat, problem: Text?) -> Process {
  Process { pid, is_given: false, problem, start_time: stat.start_time, thread: pid }
}

// Whether the report may give it a line of its own.
pub fn Process.is_named(self) -> Bool { @is_given or @origin is not none }

// Follows `descriptors_on`, when the tool finds processes itself.
pub fn Process.finish_search(edit self) {
  @may_hold = @is_holding or @has_lost_thread()
  if not @is_holding { return }

  // This only counts if the sample goes on to show that the process still holds the file.
  cmdline = io.read("/proc/{@pid}/task/{@thread}/cmdline") catch _ { List<u8>() }
  @latest.command = commands.from_cmdline(cmdline)
}

// Whether it may have held the file all through a take that has no reading of it, though the report
// doesn't list it. The thread that it was read through can exit, and a descriptor can be moved.
pub fn Process.may_have_slipped(self) -> Bool {
  is_suspect = @has_unsettled_glimpse() or (@may_hold and not @is_listed and not @has_ended)
  is_suspect and @may_live_on()
}

// One that's waited for while its threads are counted seems to have a thread that wasn't listed.
fn Process.may_live_on(self) -> Bool {
  (@lives_on() catch _ { true }) and not @has_gone()
}

fn Process.lives_on(self) -> Bool {
  main = read_stat(@pid, @pid) else return false
  if main.start_time != @start_time { return false }
  if not main.is_exiting { return true }

  // A thread that's exiting both before and after the threads are counted is among them.
  exiting = list_threads(@pid).filter(thread => is_exiting(@pid, thread))
  counted = read_stat(@pid, @pid) else return false
  exiting.count(thread => is_exiting(@pid, thread)) < counted.thread_count
}

pub fn Process.note_eluded(edit self) { @has_eluded = true }

pub fn Process.note_listed(edit self) { @is_listed = true }

// A found process that has only just been glimpsed may turn out to be ending.
pub fn Process.has_unsettled_glimpse(self) -> Bool {
  @was_glimpsed and not (@is_given or @is_listed or @has_eluded or @has_ended)
}

// If it still runs at its last chance, then ending later doesn't excuse it.
pub fn Process.settle_glimpse(edit self, is_last_chance: Bool) {
  if not @has_unsettled_glimpse() { return }
  if @may_live_on() { @has_eluded = is_last_chance } else { @has_ended = true }
}

// Why it counts as not fully examined, if it does.
pub fn Process.doubt(self) -> Text? {
  if @problem is not none or @is_listed { return @problem }
  if @was_glimpsed and (@is_given or @has_eluded or not @has_ended) {
    return "it was seen holding the file, but no sample has a reading of it"
  }

  if @has_eluded {
    "its threads or descriptors changed each time that it was read"
  } else {
    none
  }
}

// Keeps the first parent, and the last command that wasn't empty.
pub fn Process.note_reading(edit self) {
  if edit @origin is some(origin) {
    if not @latest.command.is_empty() { origin.command = @latest.command }
  } else {
    @origin = @latest
  }
}

// A process can seem to have ended while one of its threads replaces the main one, as in `exec`.
pub fn Process.note_running(edit self) { (@has_ended, @may_hold) = (false, true) }

pub fn Process.note_idle(edit self, first: Int, last: Int) {
  if @idle.last()?.last == first - 1 {
    @idle[@idle.size - 1].last = last
  } else {
    @idle.push(Stretch { first, last })
  }
}

// Whether it belongs in a sample's set of sleepers, which is kept for the whole run.
pub fn Process.has_sleep_sampled(self) -> Bool {
  @is_given or @is_holding or (@is_named() and not @has_ended)
}

pub fn Process.id(self) -> ProcessId { ProcessId { pid: @pid, start_time: @start_time else 0 } }

// If so, all that has been read under its PID was its own.
pub fn Process.still_has_its_pid(edit self) -> Bool {
  main = read_stat(@pid, @pid) catch e {
    @note_failure(e)
    return false
  }

  stat = main else return false
  if stat.start_time != @start_time { return false }
  @latest_name = stat.name
  true
}

// Called if it was seen to hold the file both before and after `still_has_its_pid`.
pub fn Process.keep_name(edit self) { @name = @latest_name }

// The numbers of the descriptors that it holds on `file`.
pub fn Process.descriptors_on(edit self, file: Stat) -> List<Int> {
  claim @was_glimpsed == (old @was_glimpsed or not result.is_empty())

  var found = List<Int>()
  names = @list_descriptors() catch e {
    @note_failure(e)
    List<Text>()
  }

  for fd in names.filter_map(name => name.to_int()).sorted() {
    if @holds(fd, file) { found.push(fd) }
  }

  @is_holding = not found.is_empty()
  if @is_holding { @was_glimpsed = true }
  found
}

// Compares devices and inodes, so the name that opened the file doesn't matter.
pub fn Process.holds(edit self, fd: Int, file: Stat) -> Bool {
  claim io.stat called
  claim result == any io.stat(_) returned target {
    target is some(stat) and stat.device == file.device and stat.inode == file.inode
  }

  link: Path = "/proc/{@pid}/task/{@thread}/fd/{fd}"
  target = io.stat(link.any_links()) catch e {
    // A file that can't be examined, as on a stale mount, only matters if it may be ours.
    if @inspect(fd, file) is not none { @note_failure(e) }
    return false
  }

  target is some(stat) and stat.is_same_file(file)
}

// Returns none if the descriptor was closed, or now has another inode than `file`.
pub fn Process.inspect(edit self, fd: Int, file: Stat) -> FdInfo? {
  info = read_fdinfo(@pid, @thread, fd) catch e {
    @note_failure(e)
    return none
  }

  if info.inode is some(inode) and inode != file.inode { none } else { info }
}

// Whether each thread that's left is sleeping or stopped. One that can't be read may be neither.
// If it has just gone, Linux may also have left another out of the listing. But a process that has
// wholly gone is as asleep as it would be if its parent hadn't yet waited for it.
pub fn Process.is_asleep(self) -> Bool {
  if @has_ended { return true }
  list_threads(@pid).all(thread => {
    stat = read_stat(@pid, thread) else return @has_gone()
    stat.activity is :asleep | :exited
  }) catch _ {
    @has_gone()
  }
}

fn Process.has_gone(self) -> Bool {
  (read_stat(@pid, @pid) is none) catch _ { false }
}

fn Process.list_descriptors(edit self) -> List<Text> {
  if @has_ended { return [] }
  some((thread, main)) = @find_live_thread() else {
    @has_ended = true
    if @start_time is none { @problem = "no such process is running" }
    return []
  }

  @thread = thread
  @start_time = main.start_time
  @latest.parent = main.parent
  io.list_names("/proc/{@pid}/task/{thread}/fd")
}

// Returns the thread to read the descriptors through, and the main thread's stat, or none if the
// process has ended. The main thread can exit before the others, and then lists no descriptors.
fn Process.find_live_thread(self) -> (Pid, TaskStat)? {
  main = try read_stat(@pid, @pid)
  if @start_time is some(time) and time != main.start_time { return none }
  if not main.is_exiting { return (@pid, main) }
  threads = list_threads(@pid) catch io.Error { reason: :missing, .. } { return none }
  for thread in threads {
    if is_running(@pid, thread) { return (thread, main) }
  }

  // A thread may have started another and ended since the listing, so the next sample looks again.
  if main.thread_count > 1 { (@pid, main) } else { none }
}

fn Process.note_failure(edit self, failure: io.Error) {
  if failure.reason is :missing or @problem is not none { return }

  // Linux denies access to a thread that's exiting, which has nothing left to miss.
  if not @has_lost_thread() { @problem = failure.unquoted() }
}

fn Process.has_lost_thread(self) -> Bool {
  (not is_running(@pid, @thread)) catch _ { false }
}

// Every process but this one, by rising PID. Linux leaves threads out of the listing.
pub fn list_others() -> List<Pid> {
  pids = list_ids("/proc")
  if pids.is_empty() { fail io.error("/proc", :unsupported) }  // It isn't mounted.

  // This is its PID as /proc numbers them, which getpid's needn't be.
  own_stat = io.read("/proc/self/stat") catch io.Error { reason: :missing, .. } { List<u8>() }
  own_pid = own_stat.cut(' ').0.to_int()
  pids.filter(pid => pid != own_pid).sorted()
}

fn list_threads(pid: Pid) -> List<Pid> { list_ids("/proc/{pid}/task") }

fn list_ids(folder: Path) -> List<Pid> {
  io.list_names(folder).filter_map(name => Pid.of(try name.to_int()))
}

fn is_running(pid: Pid, thread: Pid) -> Bool {
  read_stat(pid, thread) is some(stat) and not stat.is_exiting
}

fn is_exiting(pid: Pid, thread: Pid) -> Bool { read_stat(pid, thread)?.is_exiting == true }

// Returns none if there's no such thread.
pub fn read_stat(pid: Pid, thread: Pid) -> TaskStat? {
  path: Path = "/proc/{pid}/task/{thread}/stat"
  text = io.read(path) catch e {
    // A thread that goes between the open and the read gives ESRCH, which isn't `missing`.
    if io.exists(path) { fail e }
    return none
  }

  stat = proc_text.parse_stat(text) else fail io.error(path, :unsupported)
  stat
}

fn read_fdinfo(pid: Pid, thread: Pid, fd: Int) -> FdInfo {
  path: Path = "/proc/{pid}/task/{thread}/fdinfo/{fd}"
  proc_text.parse_fdinfo(io.read(path)) else fail io.error(path, :unsupported)
}
