// Parses the files that are read from /proc. See proc(5).
import ./readings { Mode, Offset }

// The inode is none before Linux 5.14, and if it's too large for an Int.
pub data FdInfo { offset: Offset, mode: Mode, inode: Int? }

pub type Activity = asleep | awake | exited

// A thread that's running, or waiting for a core or the disk, may be in the middle of a write.
table activity_of(state: Str) -> Activity {
  "S" or "T" or "t" => :asleep
  "Z" or "X"        => :exited
  else              => :awake
}

// The start time tells a process from a later one that reuses its id.
pub data TaskStat {
  name: Text,
  activity: Activity,
  parent: Int,  // A process, whichever of its threads started this one. It's 0 if there's none.
  start_time: u64,
  is_exiting: Bool,
  is_kernel_thread: Bool,
  thread_count: u64,
}

const pf_exiting = 0x4
const pf_kthread = 0x20_0000

// The number on the first line of an fdinfo file that starts with `label`.
fn fdinfo_number(text: [u8], label: Str, radix: Int) -> Int? {
  require 2 <= radix <= 10

  for line in text.split('\n') {
    if line.strip_prefix(label) is some(value) { return value.trim().parse_digits(radix) }
  }

  none
}

pub fn parse_fdinfo(text: [u8]) -> FdInfo? {
  FdInfo {
    offset: try Offset.of(try fdinfo_number(text, "pos:", 10)),
    mode: Mode.of_flags(try u32.of(try fdinfo_number(text, "flags:", 8))),
    inode: fdinfo_number(text, "ino:", 10),
  }
}

pub fn parse_stat(text: [u8]) -> TaskStat? {
  // A process chooses its own name, which may hold spaces, parentheses or any other bytes.
  (head, some(tail)) = text.cut_last(')') else return none
  (_, some(name)) = head.cut('(') else return none

  // proc(5) numbers the fields from 1, and the first after the name is field 3.
  fields = tail.words().list()
  activity = activity_of(try (try fields.get(3 - 3)).utf8())
  parent = try (try fields.get(4 - 3)).to_int()
  flags = try (try fields.get(9 - 3)).to_u64()
  thread_count = try (try fields.get(20 - 3)).to_u64()
  start_time = try (try fields.get(22 - 3)).to_u64()
  is_exiting = (flags & pf_exiting) != 0
  is_kernel_thread = (flags & pf_kthread) != 0
  TaskStat {
    name: name.utf8_lossy(),
    activity,
    parent,
    start_time,
    is_exiting,
    is_kernel_thread,
    thread_count,
  }
}

// The inodes that /proc/locks shows with a write lease, in lines such as
// `1: LEASE  ACTIVE    WRITE 751 fe:00:9977857 0 EOF`. Only a lease or a delegation is ever ACTIVE.
pub fn write_leased_inodes(locks: [u8]) -> List<Int> {
  locks.split('\n').filter_map(line => {
    [_, _, state, access, _, file, ..] = line.words().list() else return none
    if state != "ACTIVE" or access != "WRITE" { return none }
    (try file.cut_last(':').1).parse_digits(10)
  })
}
