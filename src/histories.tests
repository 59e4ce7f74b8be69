// Builds histories for tests straight from readings, where kernel.tests builds them from writes.
import ./history { History }
import ./readings { Descriptor, FileState, Mode, Offset, ProcessId, Reading, Sample }

// One sample: the size, and each descriptor's offset, or none if it isn't open.
pub type Row = (Offset, List<Offset?>)

// The file has no holes, and the process sleeps through each sample.
pub fn of_rows(modes: [Mode], rows: [Row], interval: Duration = 100ms) -> History {
  var history = History()
  for index, (size, offsets) in rows {
    readings = offsets.map(offset => offset.map(at => Reading { before: at, after: at }))
    file = FileState { time: interval * index, size, allocated: size }
    history.add(Sample { ..sample(modes, file, readings), asleep: Set.of([ProcessId { pid: 7 }]) })
  }

  history
}

pub fn sample(modes: [Mode], file: FileState, readings: [Reading?]) -> Sample {
  var open = Map<Descriptor, Reading>()
  for fd, mode in modes {
    open[Descriptor { process: ProcessId { pid: 7 }, fd, mode }] = readings[fd] else continue
  }

  Sample { file, readings: open }
}
