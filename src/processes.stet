// What's known of one watched process. It may close a descriptor or end between any two calls here,
// and neither is an error. Any other read that fails is kept as its `problem`.
//
// A sample may need several takes. Its calls come in this order, which is also this file's:
// 1. Each take begins with `search`.
// 2. It calls `inspect` twice for each descriptor that was found, and then `read_name`.
// 3. If the descriptor then still `holds` the file, the take has a reading and calls `note_name`.
// 4. `may_have_slipped` says whether another take is needed.
// 5. The take that's kept ends with any `note_asleep`, then `note_sample` and `settle_glimpse`.
// An extra search only calls `search` and `settle_glimpse`.
import io
import system { Stat }
import ./proc_text { FdInfo, TaskStat }
import ./procfs
import ./readings { Pid, ProcessId }
import ./sleep { SleepLog }

// Who a process was while it held the file. The command is empty if none was read.
pub data Origin { parent: Int, command: Text }

// The most that the run has seen of a process on the file. It only ever moves down this list.
pub type Sighting =
  | unseen          // No search has found it on the file.
  | elusive         // None has, but it slipped through every take of some sample.
  | glimpsed        // A search found it there. It's excused if it turns out to be ending.
  | missed          // A search found it there, and it was given or it ran on, so it isn't excused.
  | listed(Origin)  // Some sample has a reading of it.

type SearchResult =
  | not_holding
  | unsure           // The thread that was searched has gone, so the file may have been overlooked.
  | holding(Origin)  // The origin only counts if the sample goes on to get a reading.

pub type Process {
  pub readonly pid: Pid,
  pub readonly is_given: Bool,
  pub readonly has_ended: Bool = false,
  pub readonly sighting: Sighting = :unseen,
  pub readonly name: Text = "",        // The latest that was read while it held the file.
  pub readonly problem: Text? = none,  // Why some of its descriptors may have been missed.
  pub readonly sleep: SleepLog = SleepLog(),
  start_time: u64? = none,  // A given process's is learned by its first search.
  thread: Pid,              // The thread through which the descriptors are read.
  last_search: SearchResult = :not_holding,
}
  // A given process is never excused for ending.
  claim not (@is_given and @sighting is :glimpsed)

  // A glimpse is never forgotten, and nor is a reading.
  claim if @last_search is :holding(_) { @was_seen() }
  claim every method { @was_seen() or not (old self).was_seen() }
  claim every method { @sighting is :listed(_) or (old @sighting) is not :listed(_) }

// Some search found it on the file.
pub spec fn Process.was_seen(self) -> Bool { @sighting is :glimpsed | :missed | :listed(_) }

pub fn Process.new(pid: Pid) -> Process { Process { pid, is_given: true, thread: pid } }

pub fn Process.found(pid: Pid, stat: TaskStat, problem: Text?, take sleep: SleepLog) -> Process {
  Process { pid, is_given: false, problem, sleep, start_time: stat.start_time, thread: pid }
}

pub fn Process.id(self) -> ProcessId { ProcessId { pid: @pid, start_time: @start_time else 0 } }

// Whether the report may give it a line of its own.
pub fn Process.is_named(self) -> Bool { @is_given or @sighting is :listed(_) }

// Why it counts as not fully examined, if it does.
pub fn Process.doubt(self) -> Text? {
  if @problem is not none { return @problem }
  match @sighting {
    :unseen | :listed(_) => none
    :elusive => "its threads or descriptors changed each time that it was read"
    :glimpsed if @has_ended => none
    :glimpsed | :missed => "it was seen holding the file, but no sample has a reading of it"
  }
}

// Returns the numbers of the descriptors that it holds on `file`. Only a run that finds processes
// itself shows their commands, or takes a sample again for a lost thread, so others read neither.
pub fn Process.search(edit self, file: Stat, finds_processes: Bool) -> List<Int> {
  claim @was_seen() == ((old self).was_seen() or not result.is_empty())

  some((fds, parent)) = @descriptors_on(file) else {
    is_unsure = finds_processes and procfs.has_lost_thread(@pid, @thread)
    @last_search = if is_unsure { :unsure } else { :not_holding }
    return []
  }

  command: Text = if finds_processes { procfs.read_command(@pid, @thread) } else { "" }
  @last_search = :holding(Origin { parent, command })
  if @sighting is :unseen | :elusive {
    @sighting = if @is_given or @sighting is :elusive { :missed } else { :glimpsed }
  }

  fds
}

// Returns them with its parent, or none if it has no descriptor on `file`.
fn Process.descriptors_on(edit self, file: Stat) -> (List<Int>, Int)? {
  (fds, parent) = try (@list_descriptors() catch e {
    @note_failure(e)
    return none
  })

  var found = List<Int>()
  for fd in fds {
    if @holds(fd, file) { found.push(fd) }
  }

  if found.is_empty() { none } else { (found, parent) }
}

// Picks the thread to read through, and returns its descriptors and the process's parent. If no
// thread is left, this records that the process has ended.
fn Process.list_descriptors(edit self) -> (List<Int>, Int)? {
  some((thread, main)) = procfs.find_live_thread(@pid, @start_time) else {
    @has_ended = true
    if @start_time is none { @problem = "no such process is running" }
    return none
  }

  @thread = thread
  @start_time = main.start_time
  (procfs.list_descriptors(@pid, thread), main.parent)
}

// A process can seem to have ended while one of its threads replaces the main one, as in `exec`.
pub fn Process.note_running(edit self) { (@has_ended, @last_search) = (false, :unsure) }

// Returns none if the descriptor was closed, or now has another inode than `file`.
pub fn Process.inspect(edit self, fd: Int, file: Stat) -> FdInfo? {
  info = procfs.read_fdinfo(@pid, @thread, fd) catch e {
    @note_failure(e)
    return none
  }

  if info.inode is some(inode) and inode != file.inode { none } else { info }
}

// Returns none unless it still has its PID. If it does, all that was read under that was its own.
pub fn Process.read_name(edit self) -> Text? {
  main = try (procfs.read_stat(@pid, @pid) catch e {
    @note_failure(e)
    return none
  })

  if main.start_time == @start_time { main.name } else { none }
}

// Compares devices and inodes, so the name that opened the file doesn't matter.
pub fn Process.holds(edit self, fd: Int, file: Stat) -> Bool {
  claim io.stat called
  claim result == any io.stat(_) returned target {
    target is some(stat) and stat.device == file.device and stat.inode == file.inode
  }

  target = procfs.stat_target(@pid, @thread, fd) catch e {
    // A file that can't be examined, as on a stale mount, only matters if it may be ours.
    if @inspect(fd, file) is not none { @note_failure(e) }
    return false
  }

  target is some(stat) and stat.is_same_file(file)
}

// It has to have held the file both before and after the name was read.
pub fn Process.note_name(edit self, name: Str) { @name = name }

// Whether it may have held the file all through a take that has no reading of it, though the report
// doesn't list it. The thread that it was read through can exit, and a descriptor can be moved.
pub fn Process.may_have_slipped(self) -> Bool {
  if @has_ended or @sighting is :listed(_) { return false }
  is_suspect = @sighting is :glimpsed or @last_search is not :not_holding
  is_suspect and procfs.may_live_on(@pid, @start_time)
}

// Nothing so far connects it with the file.
pub fn Process.is_bystander(self) -> Bool {
  not @is_named() and @last_search is not :holding(_) and @problem is none
}

pub fn Process.note_asleep(edit self, sample: Size) { @sleep.add(sample) }

pub fn Process.note_sample(edit self, has_reading: Bool, slipped_every_take: Bool) {
  if has_reading {
    :holding(latest) = @last_search else panic("only descriptors that were found are read")
    @sighting = :listed(if @sighting is :listed(origin) { origin.updated(latest) } else { latest })
  } else if slipped_every_take and @sighting is :unseen | :glimpsed {
    @sighting = if @sighting is :unseen { :elusive } else { :missed }
  }
}

// Keeps the first parent, and the last command that wasn't empty.
fn Origin.updated(self, latest: Origin) -> Origin {
  if latest.command.is_empty() { self } else { Origin { ..latest, parent: @parent } }
}

pub fn Process.has_unsettled_glimpse(self) -> Bool { @sighting is :glimpsed and not @has_ended }

// If it still runs at its last chance, then ending later doesn't excuse it.
pub fn Process.settle_glimpse(edit self, is_last_chance: Bool) {
  if not @has_unsettled_glimpse() { return }
  if not procfs.may_live_on(@pid, @start_time) {
    @has_ended = true
  } else if is_last_chance {
    @sighting = :missed
  }
}

fn Process.note_failure(edit self, failure: io.Error) {
  if failure.reason is :missing or @problem is not none { return }

  // Linux denies access to a thread that's exiting, which has nothing left to miss.
  if not procfs.has_lost_thread(@pid, @thread) { @problem = failure.unquoted() }
}
