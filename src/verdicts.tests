import ./histories { Row, Snapshot, WildSample, steady }
import ./kernel { Kernel }
import ./readings { Mode, Reading }

test "holes from before the first sample only matter if a writer doesn't append" {
  (mode, verdict) =
    each((Mode.write_only, Verdict.inconclusive), (Mode.append_only, Verdict.nothing_found))
  sparse = Snapshot { size: 5_000_000, allocated: 4096, readings: [steady(5_000_000)] }
  history = histories.of_snapshots([mode], [sparse])
  expect examine(history, false).verdict() == verdict
}

test "a truncation that the size never showed is still trouble" {
  var kernel = Kernel(900)
  kernel.open(:write_only, 900)
  kernel.sample()
  kernel.truncate(0)
  kernel.write(0, 10)
  kernel.sample()
  expect examine(kernel.history, false).verdict() == :trouble
}

test "zeros that no range accounts for aren't taken for a clean run" {
  (size, cut_to, count) = each(
    (20_000, 0, 12_000),   // A burst of output takes up most of the space that was freed.
    (20_000, 12_000, 10),  // Less than half is cut off.
  )

  var kernel = Kernel(size)
  kernel.open(:write_only, size)
  kernel.sample()
  kernel.truncate(cut_to)
  kernel.write(0, count)
  kernel.sample()
  expect examine(kernel.history, false).verdict() == :inconclusive
}

test "zeros from a writer that has gone by the next sample aren't taken for a clean run" {
  full = Snapshot { size: 20_000, allocated: 20_480, readings: [steady(20_000)] }
  sparse = Snapshot { size: 20_010, allocated: 4096, readings: [none] }
  history = histories.of_snapshots([:write_only], [full, sparse])
  expect examine(history, false).verdict() == :inconclusive
}

test "a lone writer that starts its log again during a sample isn't blamed" {
  // In the second sample it rewinds, truncates and writes on, before or after the size is read.
  restart = each((100, 10, 20), (100, 100, 20))
  snapshots = [(100, 100, 100), restart, (150, 150, 150)].map(((before, size, after)) => {
    Snapshot { size, readings: [Reading { before, after }] }
  })

  findings = examine(histories.of_snapshots([:write_only], snapshots), false)
  expect findings.damage == Damage {}
  expect findings.strandings == []
}

test "appenders and readers are never in trouble, whatever is read" (
  first: WildSample,
  rest: List<WildSample>,
) {
  samples: List<WildSample> = [first] + rest
  history = histories.of_wild_samples([:append_only, :read_append, :read_only], samples)
  has_appender = samples.any(wild => wild.readings[0] is not none or wild.readings[1] is not none)
  expect examine(history, false).verdict()
    == if has_appender { :nothing_found } else { :inconclusive }
}

test "a resting writer that others have written past isn't taken for a clean run" {
  var kernel = Kernel(100)
  kernel.open(:write_only, 100)
  kernel.sample()
  kernel.append_unseen(10)  // As `echo line >> log` does, between two samples.
  kernel.sample(4)
  expect examine(kernel.history, false).verdict() == :inconclusive
}

test "a writer that has started again at the top of the last one's output isn't a clean run" {
  var rows: List<Row> = [(0, [0, none]), (100, [100, none])]
  rows.grow_by(3, (100, [none, 50]))
  history = histories.of_rows([:write_only, :write_only], rows)
  expect examine(history, false).verdict() == :inconclusive
}

test "a size that's ahead of a busy writer is its own unfinished write, for less than 250 ms" {
  (pause, verdict) = each((249ms, Verdict.nothing_found), (250ms, Verdict.inconclusive))
  rows: List<Row> = [(100, [100]), (150, [100]), (160, [100])]
  history = histories.of_rows([:write_only], rows, pause, is_asleep: false)
  expect examine(history, false).verdict() == verdict
}

test "a writer that rewinds during its last sample isn't left behind" {
  rewinding = Snapshot { size: 100, readings: [Reading { before: 100, after: 20 }] }
  history = histories.of_snapshots([:write_only], [rewinding])
  expect examine(history, false).verdict() == :nothing_found
}

type Count = Int where 1 <= it <= 6

type Step =
  | open(Mode, at_end: Bool)
  | dup(fd: u8)
  | write(fd: u8, Count)
  | append_unseen(Count)
  | truncate(size: Count)
  | sample

test "after a clean report on sleeping writers, no writer's next write does any harm" (
  mode: Mode,
  steps: List<Step>,
) {
  var kernel = Kernel(5), modes: List<Mode> = [mode]
  kernel.open(mode, 5)
  kernel.sample(each(0, 1))
  for step in steps {
    match step {
      :open(opened, at_end) => {
        kernel.open(opened, if at_end { kernel.bytes.size } else { 0 })
        modes.push(opened)
      }
      :dup(number) => {
        fd = Int(number) % modes.size
        kernel.dup(fd)
        modes.push(modes[fd])
      }
      :write(number, count) => {
        fd = Int(number) % modes.size
        if modes[fd].writes() { kernel.write(fd, count) }
      }
      :append_unseen(count) => kernel.append_unseen(count)
      :truncate(size) => kernel.truncate(size)
      :sample => kernel.sample()
    }
  }

  kernel.sample(each(1, 4))
  if examine(kernel.history, false).verdict() != :nothing_found { return }
  for fd, held in modes {
    if not held.writes() { continue }
    var next = copy kernel
    next.write(fd, 1)
    expect next.overwritten == kernel.overwritten and next.bytes.size == kernel.bytes.size + 1
  }
}
