// These tests sample a fake disk, whose /proc is made of plain files.
import sim
import system { FakeDisk }
import unix { Metadata }
import ./history { History }
import ./stat_lines { exiting_flag, stat_line }
import ./truncations
import ./verdicts

with Fs, Disk, FileInfo, FileControl = FakeDisk.new()

const task = "/proc/70/task/70"

fn start_process() {
  Fs.files["/log"] = []
  Fs.files["/other"] = []
  Fs.write_file("{task}/stat", stat_line(70, "dispatch"))
  io.make_folders("/proc/70/task/70/fd")
}

// Like a kernel before 5.14, this leaves the inode out of fdinfo unless it's in `more_info`.
fn open_file(fd: Int, target: Path, more_info: Str = "") {
  Fs.write_file("{task}/fdinfo/{fd}", "pos:\t0\nflags:\t01\n{more_info}")
  file_details.make_symlink(target, "/proc/70/task/70/fd/{fd}")
}

fn Sampler.sampled_fds(edit self) -> List<Int> {
  @sample().readings.keys().map(descriptor => descriptor.fd)
}

test "descriptors are found through any hard link, in order, and none on another file" {
  start_process()
  file_details.make_hard_link("/log", "/link")
  open_file(2, "/link")
  open_file(10, "/log")
  open_file(0, "/log")
  open_file(1, "/other")
  open_file(3, "/nowhere")
  var sampler = Sampler.open("/log", [70])
  expect sampler.sampled_fds() == [0, 2, 10] and sampler.roster.processes[0].problem is none
}

test "a name that can't be followed doesn't stop the sampling" {
  start_process()
  file_details.make_hard_link("/log", "/kept")
  open_file(1, "/kept")
  var sampler = Sampler.open("/log", [70])
  io.remove("/log")
  file_details.make_symlink("/log", "/log")
  sample = sampler.sample()
  expect sample.readings.size == 1 and not sample.name_leads_elsewhere
}

test "the same inode number on another device is another file" {
  start_process()
  var sampler = Sampler.open("/log", [70])
  open_file(1, "/log", "ino:\t{sampler.identity.inode}\n")
  expect sampler.sampled_fds() == [1]

  // The fake disk never gives two files one number, so it's the watched file that moves.
  sampler.identity.device += 1
  expect sampler.sampled_fds() == []
}

// A shell does this around a redirected command, so the link can be back by the time it's checked.
test "an offset isn't used if it was read while the descriptor was on another inode" {
  start_process()
  var sampler = Sampler.open("/log", [70])
  open_file(1, "/log", "ino:\t{sampler.identity.inode + 1}\n")
  expect sampler.sampled_fds() == [] and sampler.roster.processes[0].problem is none
}

test "a link that can't be followed is only a problem if it may lead to the file" {
  start_process()
  var sampler = Sampler.open("/log", [70])
  may_be_ours = each(false, true)
  open_file(1, "/other", "ino:\t{sampler.identity.inode + if may_be_ours { 0 } else { 1 }}\n")
  Fs.denied = ["{task}/fd/1"]
  expect sampler.sampled_fds() == []
  expect (sampler.roster.processes[0].problem is not none) == may_be_ours
}

test "a process is incomplete if any part of it can't be read" {
  start_process()
  open_file(1, "/log")
  name = each("stat", "fd", "fdinfo/1")
  if name == "fd" or each(true, false) {
    Fs.denied = ["{task}/{name}"]
  } else {
    Fs.write_file("{task}/{name}", "nonsense")
  }

  var sampler = Sampler.open("/log", [70])
  expect sampler.sampled_fds() == [] and not sampler.roster.processes[0].has_ended
  expect sampler.roster.processes[0].problem is some(problem)
    and problem.starts_with("{task}/{name}: ")
}

// Each thread's stat counts all of the process's threads, even those that are exiting.
fn set_thread(thread: Int, is_exiting: Bool, thread_count: Int) {
  flags = if is_exiting { exiting_flag } else { 0 }
  stat = stat_line(thread, "dispatch", flags: flags, thread_count: thread_count)
  Fs.write_file("/proc/70/task/{thread}/stat", stat)
}

test "a process hasn't ended if its one live thread began after the threads were listed" {
  start_process()
  var sampler = Sampler.open("/log", [70])
  _ = sampler.sample()
  set_thread(70, is_exiting: true, thread_count: 2)
  _ = sampler.sample()
  expect not sampler.roster.processes[0].has_ended
}

// What a sample can see of the thread that's running, once the main one has exited. Unless it's
// `running`, it has just handed over to a thread that the listing missed.
type Worker = running | exiting | gone | unlisted

test "however its threads come and go, a process is watched until the last has ended" (
  workers: List<Worker>,
) {
  start_process()
  open_file(1, "/log")
  var sampler = Sampler.open("/log", [70])
  expect sampler.sampled_fds() == [1]
  set_thread(70, is_exiting: true, thread_count: 2)
  io.remove("/proc/70/task/70/fd/1")  // A thread that has exited lists no descriptors.
  for worker in workers {
    if worker is not :unlisted { io.make_folders("/proc/70/task/71/fd") }
    if worker is :running | :exiting {
      set_thread(71, is_exiting: worker is :exiting, thread_count: 2)
      Fs.write_file("/proc/70/task/71/fdinfo/1", "pos:\t0\nflags:\t01\n")
      file_details.make_symlink("/log", "/proc/70/task/71/fd/1")
    }

    expect sampler.sampled_fds().has(1) == (worker is :running)
    expect not sampler.roster.processes[0].has_ended
    io.remove_tree("/proc/70/task/71")
  }

  set_thread(70, is_exiting: true, thread_count: 1)
  expect sampler.sampled_fds() == [] and sampler.roster.processes[0].has_ended
  expect sampler.roster.processes[0].problem is none
}

// The file with some of its blocks uncounted, as ext4 has them during a flush.
fn Sampler.metadata_without(self, blocks: Int) -> Metadata {
  real = file_details.metadata_of(@file)
  Metadata { ..real, blocks: max(real.blocks - blocks, 0) }
}

test "a file that's being flushed isn't taken for one that was truncated" {
  Fs.write_file("/log", "x".repeat(20_000))
  var sampler = Sampler.open("/log", []), history = History()
  history.add(sampler.sample())
  FileInfo.stat_of.answer_next(:ok(sampler.metadata_without(32)))
  history.add(sampler.sample())
  expect truncations.at(history, 1) is none
}

test "disk space that stays missing is recorded, and only waited for once" {
  Fs.write_file("/log", "x".repeat(20_000))
  var sampler = Sampler.open("/log", []), history = History()
  history.add(sampler.sample())
  sparse = sampler.metadata_without(32)
  for _ in 0..4 { FileInfo.stat_of.answer_next(:ok(sparse)) }
  for _ in 0..2 { history.add(sampler.sample()) }
  expect truncations.at(history, 1) == :hidden and history.files[2].has_holes()
  expect history.files[1].time - history.files[0].time >= 10ms
  expect history.files[2].time - history.files[1].time < 1ms
}

type Looks = Int where 0 <= it <= 2

// The file grows, and then the next few looks at it fall in a flush.
data Flush { growth: u16, uncounted: u8, looks: Looks }

test "however its flushes fall, a file that only grows is never truncated or sparse" (
  flushes: List<Flush>,
) {
  Fs.files["/log"] = []
  var sampler = Sampler.open("/log", []), history = History(), size = 0
  for index, flush in flushes.first_items(6) {
    size += flush.growth
    Fs.write_file("/log", "x".repeat(size))
    uncounted = sampler.metadata_without(flush.uncounted)
    for _ in 0..flush.looks { FileInfo.stat_of.answer_next(:ok(uncounted)) }
    history.add(sampler.sample())
    file = history.files[index]
    expect file.size == size and size - file.allocated < 4096
    expect truncations.at(history, index) is none

    // The flush is over by the next sample.
    for _ in 0..flush.looks { _ = file_details.metadata_of(sampler.file) }
  }
}

// Two processes that write at one position. The first has two threads, and always holds the file.
const threads = [(70, 70), (70, 72), (71, 71)]

type Thread = Int where 0 <= it <= 2
type Count = Int where 1 <= it <= 4

// How a thread can look while it's in a write.
table Busy   | state: Str {
  running    | "R"
  on_disk    | "D"
  unreadable | ""
}

// One write, and how many samples are taken after each time that it grows the file, and after it
// ends. The second process may only hold the file while it writes.
data SlowWrite { thread: Thread, busy: Busy, stalls: (Count, Count?), rest: Count?, closes: Bool }

// With no state, the stat can't be parsed.
fn set_state(thread: Thread, state: Str) {
  (pid, id) = threads[thread]
  stat = stat_line(id, "dispatch", state)
  Fs.write_file("/proc/{pid}/task/{id}/stat", if state == "" { "nonsense" } else { stat[..] })
}

fn set_shared_offset(offset: Int) {
  for pid in [70, 71] {
    Fs.write_file("/proc/{pid}/task/{pid}/fdinfo/1", "pos:\t{offset}\nflags:\t01\n")
  }
}

// The first process holds the file at 0, and the size is ahead of it.
fn start_writer_behind() {
  start_process()
  open_file(1, "/log")
  Fs.write_file("/log", "a line\n")
}

// Takes the first sample, and returns the processes that it logged as asleep.
fn Sampler.sampled_sleepers(edit self) -> List<Pid> {
  _ = @sample()
  asleep = @roster.processes.filter(process => process.sleep.has(0))
  asleep.map(process => process.pid)
}

test "a process is asleep if each of its threads is sleeping, stopped or has exited" {
  start_writer_behind()
  state = each("S", "T", "t", "Z", "X", "R", "D", "I", "P", "")
  set_state(1, "S")
  set_state(each(0, 1), state)
  var sampler = Sampler.open("/log", [70])
  expect sampler.sampled_sleepers().has(70) == (state is "S" | "T" | "t" | "Z" | "X")
}

test "a process isn't asleep if a thread's state is denied, or has gone since the listing" {
  start_writer_behind()
  io.make_folders("/proc/70/task/72")
  if each(false, true) {
    set_state(1, "S")
    Fs.denied = ["/proc/70/task/72/stat"]
  }

  var sampler = Sampler.open("/log", [70])
  expect sampler.sampled_sleepers().is_empty() and sampler.roster.processes[0].problem is none
}

test "no live process counts as asleep while one whose descriptors can't be read is awake" {
  start_writer_behind()
  (state, asleep): (Str, List<Pid>) = each(("S", [70, 71, 99]), ("R", [99]))
  set_state(2, state)
  io.make_folders("/proc/71/task/71/fd")
  Fs.denied = ["/proc/71/task/71/fd"]
  var sampler = Sampler.open("/log", [70, 71, 99])  // The last one is missing.
  expect sampler.sampled_sleepers() == asleep
}

test "threads aren't looked at unless a writer is behind" {
  start_process()
  open_file(1, "/log")
  var sampler = Sampler.open("/log", [70])
  expect sampler.sampled_sleepers().is_empty()
}

fn Sampler.add_samples(edit self, edit history: History, count: Int) {
  for _ in 0..count {
    history.add(@sample())
    _ = tasks.sleep(100ms)
  }

  history.set_sleep(@roster.sleep_of_listed())
}

test "however slow its writes are, and whichever thread makes them, one position isn't accused" (
  writes: List<SlowWrite>,
) {
  start_process()
  open_file(1, "/log")
  io.make_folders("/proc/71/task/71/fd")
  for thread in 0..threads.size { set_state(thread, "S") }
  set_shared_offset(0)
  var sampler = Sampler.open("/log", [70, 71]), history = History(), size = 0
  second_link: Path = "/proc/71/task/71/fd/1"
  for write in writes.first_items(4) {
    if write.thread == 2 and not io.exists(second_link) {
      file_details.make_symlink("/log", second_link)
    }

    set_state(write.thread, write.busy.state)
    for samples in [write.stalls.0, write.stalls.1 else 0] {
      if samples > 0 { size += 10 }
      Fs.write_file("/log", "x".repeat(size))
      sampler.add_samples(edit history, samples)
    }

    set_shared_offset(size)
    set_state(write.thread, "S")
    if write.closes { io.remove(second_link) }
    sampler.add_samples(edit history, write.rest else 0)
  }

  sampler.add_samples(edit history, 1)
  expect sampler.roster.processes.all(process => not process.has_ended)
  expect verdicts.examine(history, false).verdict() != :trouble
}

test "processes that never held the file leave nothing behind when they end" {
  start_writer_behind()
  var sampler = Sampler.open("/log", [70], each(:everyone, :descendants))
  for pid in 100..120 {
    stat = stat_line(pid, "job", parent: 70, start_time: 600)
    Fs.write_file("/proc/{pid}/task/{pid}/stat", stat)
    io.remove_tree("/proc/{pid - 1}")
    _ = sampler.sample()
    logs = sampler.roster.sleep_of_listed()
    expect logs.map((id, log) => (id.pid, log.has(pid - 100))) == [(70, true)]
  }

  expect sampler.roster.processes.map(process => process.pid) == [70, 118, 119]
  expect sampler.roster.unexamined_others() == []
}

test "a job that's only glimpsed gets a moment to end" {
  sim.set_max_delay(0ms)
  start_process()
  open_file(1, "/log")
  var sampler = Sampler.open("/log", [], :everyone)
  (lifetime, is_missed) = each((5ms, false), (15ms, true))
  _ = tasks.all(
    () => sampler.search_again(),
    () => {
      _ = tasks.sleep(lifetime)
      io.remove("/proc/70/task/70/stat")
    },
  )

  sampler.search_again()
  expect sampler.roster.is_incomplete() == is_missed
}
