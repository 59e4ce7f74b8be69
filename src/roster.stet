// Keeps the list of the processes that are watched, and of those that may have been missed.
import system { Stat }
import ./proc_text { TaskStat }
import ./processes { Process }
import ./procfs
import ./readings { Pid, ProcessId, Sample }
import ./sleep { SleepLog }

pub type Scope = given | descendants | everyone

pub type Roster {
  pub readonly scope: Scope,
  pub processes: List<Process>,        // The given ones, and then the rest as they were found.
  unreadable: Map<Pid, Text> = Map(),  // Those in the last listing whose stat was refused, and why.
  missed: List<Pid> = [],              // Those that weren't fully examined, and have been dropped.
  listing_failed: Bool = false,
  listing_ever_failed: Bool = false,
  sample: Size = 0,            // The one that's being taken.
  last_full_search: Size = 0,  // The latest sample whose search left no process out.
}

pub fn Roster.new(scope: Scope, pids: [Pid]) -> Roster {
  Roster { scope, processes: Set.of(pids).map(pid => Process(pid)) }
}

// A descriptor on the file. Its owner is an index in `processes`, good until the next search.
pub data Held { owner: Int, fd: Int }

// Returns the descriptors in the order that they're numbered in.
pub fn Roster.search(edit self, file: Stat) -> List<Held> {
  if @scope is :given { return @search_from(0, file) }
  @drop_ended()

  // The known processes come first, since that shows which of their PIDs are free for others.
  var found = @search_from(0, file)
  known = @processes.size
  @admit_newcomers()
  found += @search_from(known, file)
  found.sorted_by(held => {
    process = @processes[held.owner]
    if process.is_given { 0 } else { process.pid }
  })
}

fn Roster.search_from(edit self, first: Size, file: Stat) -> List<Held> {
  var found = List<Held>()
  for owner in first..@processes.size {
    if @processes[owner].has_ended { continue }
    fds = @processes[owner].search(file, finds_processes: @scope is not :given)
    for fd in fds { found.push(Held { owner, fd }) }
  }

  found
}

fn Roster.drop_ended(edit self) {
  // Dropping a process never hides that it wasn't fully examined, nor loses a line of the report.
  claim @is_incomplete() == (old self).is_incomplete()
  claim every process in old @processes {
    @processes.has(process)
      == (process.is_given or process.sighting is :listed(_) or not process.has_ended)
  }

  for process in @processes {
    if process.has_ended and not process.is_named() and process.doubt() is not none {
      @missed.push(process.pid)
    }
  }

  @processes.retain(process => process.is_named() or not process.has_ended)
}

fn Roster.admit_newcomers(edit self) {
  pids = procfs.list_others() catch _ {
    @listing_failed = true
    @listing_ever_failed = true
    return
  }

  @listing_failed = false
  var were_unreadable = replace(edit @unreadable, Map())
  var newcomers = @read_newcomers(pids)
  if @scope is :descendants { newcomers = @descendants_among(newcomers) }
  ended = @ended_owners()
  for (pid, stat) in newcomers {
    // One that has ended stays in /proc until its parent waits. It mustn't get a second record.
    if ended.get(ProcessId { pid, start_time: stat.start_time }) is some(owner) {
      if not stat.is_exiting { @processes[owner].note_running() }
      continue
    }

    // It may have started, and begun a write, between that search and the end of its sample.
    sleep = SleepLog(first_possible: @last_full_search)
    @processes.push(Process.found(pid, stat, were_unreadable.swap_remove(pid), sleep))
  }

  if @unreadable.is_empty() { @last_full_search = @sample }
  @missed += were_unreadable.keys().filter(pid => not @unreadable.has(pid))
}

fn Roster.ended_owners(self) -> Map<ProcessId, Int> {
  var owners = Map<ProcessId, Int>()
  for owner, process in @processes {
    if process.has_ended { owners[process.id()] = owner }
  }

  owners
}

fn Roster.read_newcomers(edit self, pids: [Pid]) -> List<(Pid, TaskStat)> {
  running = @start_times()
  var newcomers = List<(Pid, TaskStat)>()
  for pid in pids {
    if running.has(pid) { continue }
    main = procfs.read_stat(pid, pid) catch e {
      @unreadable[pid] = e.unquoted()
      continue
    }

    if main is some(stat) and not stat.is_kernel_thread { newcomers.push((pid, stat)) }
  }

  newcomers
}

// PIDs wrap around, so a child may be listed before its parent.
fn Roster.descendants_among(self, newcomers: [(Pid, TaskStat)]) -> List<(Pid, TaskStat)> {
  var family = @start_times()
  loop {
    size = family.size
    for (pid, stat) in newcomers {
      parent_start = family.get(stat.parent) else continue
      if not family.has(pid) and has_parent(stat, parent_start) { family[pid] = stat.start_time }
    }

    if family.size == size { return newcomers.filter(((pid, _)) => family.has(pid)) }
  }
}

// Whether its parent is the process that started then, and not an earlier or a later one that had
// the same PID.
fn has_parent(child: TaskStat, start_time: u64) -> Bool {
  parent = Pid.of(child.parent) else return false
  now = procfs.read_stat(parent, parent) catch _ { none }
  was_replaced = now is some(stat) and stat.start_time != start_time
  start_time <= child.start_time and not was_replaced
}

// Of the watched processes that haven't ended.
fn Roster.start_times(self) -> Map<Int, u64> {
  var times = Map<Int, u64>()
  for process in @processes {
    if not process.has_ended { times[process.pid] = process.id().start_time }
  }

  times
}

// The unlisted processes that may have held the file all through the take that was just made.
pub fn Roster.slipped_through(self, sample: Sample) -> Set<ProcessId> {
  if @scope is :given { return Set() }
  holders = sample.holders()
  var slipped = Set<ProcessId>()
  for process in @processes {
    if not holders.has(process.id()) and process.may_have_slipped() { slipped.add(process.id()) }
  }

  slipped
}

// Called once for each sample that's kept. The elusive processes slipped through every take of it.
pub fn Roster.note_sample(
  edit self,
  sample: Sample,
  elusive: Set<ProcessId>,
  asleep: Set<ProcessId>,
) {
  holders = sample.holders()
  for edit process in @processes {
    if process.has_ended or asleep.has(process.id()) { process.note_asleep(@sample) }
    process.note_sample(holders.has(process.id()), elusive.has(process.id()))
  }

  @sample += 1
}

pub fn Roster.sleep_of_listed(self) -> Map<ProcessId, SleepLog> {
  var logs = Map<ProcessId, SleepLog>()
  for process in @processes {
    if process.sighting is :listed(_) { logs[process.id()] = process.sleep }
  }

  logs
}

// No later sample could find anything.
pub fn Roster.has_ended(self) -> Bool {
  @scope is not :everyone and @processes.all(process => process.has_ended)
}

// Whether the last search may have left a process out of `processes`.
pub fn Roster.has_unknown_processes(self) -> Bool { @listing_failed or not @unreadable.is_empty() }

// The processes that couldn't be fully examined and have no line of their own, by rising PID.
pub fn Roster.unexamined_others(self) -> List<Pid> {
  var pids = @missed + @unreadable.keys()
  for process in @processes {
    if not process.is_named() and process.doubt() is not none { pids.push(process.pid) }
  }

  pids.sorted()
}

pub fn Roster.is_incomplete(self) -> Bool {
  claim if not @unexamined_others().is_empty() { result }
  claim every process in @processes {
    if process.problem is not none { result }
  }

  // One that was seen on the file and isn't listed was missed, unless it was found and has ended.
  claim every process in @processes {
    if process.was_seen() and process.sighting is not :listed(_) {
      result or (process.has_ended and not process.is_given)
    }
  }

  @listing_ever_failed
    or not (@missed.is_empty() and @unreadable.is_empty())
    or @processes.any(process => process.doubt() is not none)
}
