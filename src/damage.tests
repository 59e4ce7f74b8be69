import ./kernel { Kernel }
import ./readings { Descriptor, FileState, Mode, Offset, Reading, Sample }

type Fd = Int where 0 <= it <= 3
type Count = Int where 1 <= it <= 6
data Write { fd: Fd, count: Count }

// Three positions on a file of five bytes. The last descriptor is a dup of the first.
fn four_descriptors(appends: [Bool; 3]) -> Kernel {
  var kernel = Kernel(5)
  for index, is_append in appends {
    kernel.open(if is_append { :append_only } else { :write_only }, [5, 0, 2][index])
  }

  kernel.dup(0)
  kernel.sample(4)
  kernel
}

// Each byte that's reported, with the position that's accused of overwriting it.
fn accusations(kernel: Kernel) -> List<(Int, Int)> {
  var bytes = List<(Int, Int)>()
  for overwrite in find(kernel.history).overwrites {
    position = kernel.position_of[overwrite.writer.track]

    // Of a partial range, only the end of the appender's last write is known to be lost.
    start = if overwrite.is_partial { overwrite.span.end - 1 } else { overwrite.span.start }
    for at in start..overwrite.span.end { bytes.push((position, at)) }
  }

  bytes
}

test "with a sample after each write, exactly the overwritten bytes are reported" (
  appends: [Bool; 3],
  writes: List<Write>,
) {
  var kernel = four_descriptors(appends)
  for write in writes {
    kernel.write(write.fd, write.count)
    kernel.sample()
  }

  expect accusations(kernel).sorted() == kernel.overwritten.sorted()
}

test "however writes fall between samples, a reported byte was overwritten" (
  appends: [Bool; 3],
  bursts: List<List<Write>>,
) {
  var kernel = four_descriptors(appends)
  for burst in bursts {
    for write in burst { kernel.write(write.fd, write.count) }
    kernel.sample()
  }

  reported = Set.of(accusations(kernel).map(byte => byte.1))
  lost = Set.of(kernel.overwritten.map(byte => byte.1))
  expect lost.has_all(reported)
  if not appends.has(true) { expect reported == lost }
}

test "a writer that trails another gives one range, which names both" {
  var kernel = Kernel(0)
  for _ in 0..2 { kernel.open(:write_only) }
  kernel.sample()
  for _ in 0..5 {
    kernel.write(0, 10)
    kernel.sample()
    kernel.write(1, 7)
    kernel.sample()
  }

  [only] = find(kernel.history).overwrites else panic("expected one range")
  expect only.span == Span { start: 0, end: 35 } and only.writer.track == 1
  expect only.victim is :written(other) and (other.track, other.from, other.to) == (0, 0, 40)
}

test "a line is reported even if the process that added it isn't watched" {
  var kernel = Kernel(10)
  kernel.open(:write_only, 10)
  kernel.sample()
  kernel.append_unseen(4)
  kernel.sample(4)
  kernel.write(0, 9)
  kernel.sample()
  expect find(kernel.history).overwrites.map(found => (found.span, found.victim))
    == [(Span { start: 10, end: 14 }, Victim.existing(4, 14))]
}

test "a write that's caught halfway doesn't overwrite itself" {
  descriptor = Descriptor { pid: 7, fd: 1, mode: :write_only }
  var history = History()
  for index, (size, offset) in [(40, 0), (150, 100), (150, 100), (290, 200), (300, 300)] {
    history.add(Sample {
      file: FileState { time: 100ms * index, size, allocated: size },
      readings: Map.of_pairs([(descriptor, Reading { before: offset, after: offset })]),
    })
  }

  expect find(history).overwrites.is_empty()
}

test "bytes that a truncation removed aren't overwritten" {
  var kernel = Kernel(0)
  for _ in 0..2 { kernel.open(:write_only) }
  kernel.sample()
  kernel.write(0, 50)
  kernel.sample()
  kernel.truncate(0)
  kernel.sample()
  kernel.write(1, 10)
  kernel.sample()
  expect find(kernel.history).overwrites.is_empty()
}
