// What's known of one watched process. It may close a descriptor or end between any two calls here,
// and neither is an error.
import io
import system { Stat }
import ./proc_text { FdInfo, TaskStat }
import ./procfs
import ./readings { Pid, ProcessId, Stretch }

// Who a process was while it held the file. The command is empty if none was read.
pub data Origin { parent: Int, command: Text }

pub type Process {
  pub readonly pid: Pid,
  pub readonly is_given: Bool,
  pub readonly name: Text = "",         // The latest that was read while it held the file.
  pub readonly origin: Origin? = none,  // It's none until a sample has a reading of it.
  pub readonly has_ended: Bool = false,
  pub readonly problem: Text? = none,       // Why some of its descriptors may have been missed.
  pub readonly idle: List<Stretch> = [],    // Kept here, so that it's dropped with the process.
  pub readonly was_glimpsed: Bool = false,  // Some search found it on the file.
  pub readonly is_listed: Bool = false,     // Some sample has a reading of it.
  start_time: u64? = none,
  is_holding: Bool = false,  // The last search found it on the file.
  may_hold: Bool = false,    // It did, or else it lost the process's thread.
  has_eluded: Bool = false,  // It ran on after a glimpse, or slipped through all of a sample.
  latest: Origin = Origin { parent: 0, command: "" },
  latest_name: Text = "",
  thread: Pid,  // The thread through which the descriptors are read.
}
  // A glimpse is never forgotten.
  claim every method { @was_glimpsed or not old @was_glimpsed }

pub fn Process.new(pid: Pid) -> Process { Process { pid, is_given: true, thread: pid } }

pub fn Process.found(pid: Pid, stat: TaskStat, problem: Text?) -> Process {
  Process { pid, is_given: false, problem, start_time: stat.start_time, thread: pid }
}

// Whether the report may give it a line of its own.
pub fn Process.is_named(self) -> Bool { @is_given or @origin is not none }

// Follows `descriptors_on`, when the tool finds processes itself.
pub fn Process.finish_search(edit self) {
  @may_hold = @is_holding or procfs.has_lost_thread(@pid, @thread)
  if not @is_holding { return }

  // This only counts if the sample goes on to show that the process still holds the file.
  @latest.command = procfs.read_command(@pid, @thread)
}

// Whether it may have held the file all through a take that has no reading of it, though the report
// doesn't list it. The thread that it was read through can exit, and a descriptor can be moved.
pub fn Process.may_have_slipped(self) -> Bool {
  is_suspect = @has_unsettled_glimpse() or (@may_hold and not @is_listed and not @has_ended)
  is_suspect and procfs.may_live_on(@pid, @start_time)
}

pub fn Process.note_eluded(edit self) { @has_eluded = true }

pub fn Process.note_listed(edit self) { @is_listed = true }

// A found process that has only just been glimpsed may turn out to be ending.
pub fn Process.has_unsettled_glimpse(self) -> Bool {
  @was_glimpsed and not (@is_given or @is_listed or @has_eluded or @has_ended)
}

// If it still runs at its last chance, then ending later doesn't excuse it.
pub fn Process.settle_glimpse(edit self, is_last_chance: Bool) {
  if not @has_unsettled_glimpse() { return }
  if procfs.may_live_on(@pid, @start_time) {
    @has_eluded = is_last_chance
  } else {
    @has_ended = true
  }
}

// Why it counts as not fully examined, if it does.
pub fn Process.doubt(self) -> Text? {
  if @problem is not none or @is_listed { return @problem }
  if @was_glimpsed and (@is_given or @has_eluded or not @has_ended) {
    return "it was seen holding the file, but no sample has a reading of it"
  }

  if @has_eluded {
    "its threads or descriptors changed each time that it was read"
  } else {
    none
  }
}

// Keeps the first parent, and the last command that wasn't empty.
pub fn Process.note_reading(edit self) {
  if edit @origin is some(origin) {
    if not @latest.command.is_empty() { origin.command = @latest.command }
  } else {
    @origin = @latest
  }
}

// A process can seem to have ended while one of its threads replaces the main one, as in `exec`.
pub fn Process.note_running(edit self) { (@has_ended, @may_hold) = (false, true) }

pub fn Process.note_idle(edit self, first: Int, last: Int) {
  if @idle.last()?.last == first - 1 {
    @idle[@idle.size - 1].last = last
  } else {
    @idle.push(Stretch { first, last })
  }
}

// Whether it belongs in a sample's set of sleepers, which is kept for the whole run.
pub fn Process.has_sleep_sampled(self) -> Bool {
  @is_given or @is_holding or (@is_named() and not @has_ended)
}

pub fn Process.id(self) -> ProcessId { ProcessId { pid: @pid, start_time: @start_time else 0 } }

// If so, all that has been read under its PID was its own.
pub fn Process.still_has_its_pid(edit self) -> Bool {
  main = procfs.read_stat(@pid, @pid) catch e {
    @note_failure(e)
    return false
  }

  stat = main else return false
  if stat.start_time != @start_time { return false }
  @latest_name = stat.name
  true
}

// Called if it was seen to hold the file both before and after `still_has_its_pid`.
pub fn Process.keep_name(edit self) { @name = @latest_name }

// The numbers of the descriptors that it holds on `file`.
pub fn Process.descriptors_on(edit self, file: Stat) -> List<Int> {
  claim @was_glimpsed == (old @was_glimpsed or not result.is_empty())

  var found = List<Int>()
  fds = @list_descriptors() catch e {
    @note_failure(e)
    List<Int>()
  }

  for fd in fds {
    if @holds(fd, file) { found.push(fd) }
  }

  @is_holding = not found.is_empty()
  if @is_holding { @was_glimpsed = true }
  found
}

// Compares devices and inodes, so the name that opened the file doesn't matter.
pub fn Process.holds(edit self, fd: Int, file: Stat) -> Bool {
  claim io.stat called
  claim result == any io.stat(_) returned target {
    target is some(stat) and stat.device == file.device and stat.inode == file.inode
  }

  target = procfs.stat_target(@pid, @thread, fd) catch e {
    // A file that can't be examined, as on a stale mount, only matters if it may be ours.
    if @inspect(fd, file) is not none { @note_failure(e) }
    return false
  }

  target is some(stat) and stat.is_same_file(file)
}

// Returns none if the descriptor was closed, or now has another inode than `file`.
pub fn Process.inspect(edit self, fd: Int, file: Stat) -> FdInfo? {
  info = procfs.read_fdinfo(@pid, @thread, fd) catch e {
    @note_failure(e)
    return none
  }

  if info.inode is some(inode) and inode != file.inode { none } else { info }
}

pub fn Process.is_asleep(self) -> Bool { @has_ended or procfs.is_asleep(@pid) }

fn Process.list_descriptors(edit self) -> List<Int> {
  if @has_ended { return [] }
  some((thread, main)) = procfs.find_live_thread(@pid, @start_time) else {
    @has_ended = true
    if @start_time is none { @problem = "no such process is running" }
    return []
  }

  @thread = thread
  @start_time = main.start_time
  @latest.parent = main.parent
  procfs.list_descriptors(@pid, thread)
}

fn Process.note_failure(edit self, failure: io.Error) {
  if failure.reason is :missing or @problem is not none { return }

  // Linux denies access to a thread that's exiting, which has nothing left to miss.
  if not procfs.has_lost_thread(@pid, @thread) { @problem = failure.unquoted() }
}
