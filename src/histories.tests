// Builds histories for tests straight from readings, where kernel.tests builds them from writes.
import ./history { History }
import ./readings { Descriptor, FileState, Mode, Offset, Pid, ProcessId, Reading, Sample }
import ./sleep { SleepLog }

// The process that holds every descriptor, unless a test makes its own.
pub const holder = 7

pub fn descriptor(mode: Mode, fd: Int = 1, pid: Pid = holder) -> Descriptor {
  Descriptor { process: ProcessId { pid }, fd, mode }
}

// One for each mode, numbered from 0.
pub fn descriptors(modes: [Mode]) -> List<Descriptor> {
  List.filled_by(modes.size, fd => descriptor(modes[fd], fd))
}

// The reading of an offset that didn't move while it was read.
pub fn steady(offset: Offset) -> Reading { Reading { before: offset, after: offset } }

// What one sample shows.
pub data Snapshot {
  size: Offset,
  readings: List<Reading?>,   // One for each descriptor, or none if it isn't open.
  allocated: Offset? = none,  // It's the size unless it's given.
  asleep: List<Pid> = [],
}

// Adds a sample, `interval` after the last.
pub fn add(edit history: History, held: [Descriptor], snapshot: Snapshot, interval: Duration) {
  var readings = Map<Descriptor, Reading>()
  for index, one in held { readings[one] = snapshot.readings[index] else continue }

  size = snapshot.size
  time = interval * history.files.size
  file = FileState { time, size, allocated: snapshot.allocated else size }
  var logs = history.sleep
  for pid in snapshot.asleep {
    logs.get_or_insert(ProcessId { pid }, SleepLog()).add(history.files.size)
  }

  history.add(Sample { file, readings })
  history.set_sleep(logs)
}

pub fn of_descriptors(held: [Descriptor], snapshots: [Snapshot], interval: Duration) -> History {
  var history = History()
  for snapshot in snapshots { add(edit history, held, snapshot, interval) }
  history
}

pub fn of_snapshots(modes: [Mode], snapshots: [Snapshot], interval: Duration = 1s) -> History {
  of_descriptors(descriptors(modes), snapshots, interval)
}

// One sample: the size, and each descriptor's offset, or none if it isn't open.
pub type Row = (Offset, List<Offset?>)

// The file has no holes, and no offset moves while it's read.
pub fn of_rows(
  modes: [Mode],
  rows: [Row],
  interval: Duration = 100ms,
  is_asleep: Bool = true,
) -> History {
  snapshots = rows.map(((size, offsets)) => Snapshot {
    size,
    readings: offsets.map(offset => offset.map(at => steady(at))),
    asleep: if is_asleep { [holder] } else { [] },
  })

  of_snapshots(modes, snapshots, interval)
}

// Any readings at all of up to four descriptors, as seeks and reopened descriptors could give.
pub data WildSample { size: u16, allocated: u16, readings: [Reading?; 4], is_asleep: Bool }

// Keeps the last digit of each number, so that ranges often meet.
pub fn WildSample.small(self) -> WildSample {
  var readings = @readings
  for edit reading in readings {
    reading = reading.map(wide => Reading { before: wide.before % 10, after: wide.after % 10 })
  }

  WildSample { ..self, size: @size % 10, allocated: @allocated % 10, readings }
}

pub fn of_wild_samples(modes: [Mode], samples: [WildSample]) -> History {
  snapshots = samples.map(wild => Snapshot {
    size: wild.size,
    readings: copy wild.readings[..],
    allocated: Offset(wild.allocated),
    asleep: if wild.is_asleep { [holder] } else { [] },
  })

  of_snapshots(modes, snapshots)
}
