import ./histories { Row, Snapshot, WildSample, steady }
import ./kernel { Kernel }
import ./readings { Mode, Offset, Pid, Reading }

type Fd = Int where 0 <= it <= 3
type Count = Int where 1 <= it <= 6
data Write { fd: Fd, count: Count }

// Three positions on a file of five bytes. The last descriptor is a dup of the first.
fn four_descriptors(appends: [Bool; 3]) -> Kernel {
  var kernel = Kernel(5)
  for index, is_append in appends {
    kernel.open(if is_append { :append_only } else { :write_only }, [5, 0, 2][index])
  }

  kernel.dup(0)
  kernel.sample(4)
  kernel
}

// Each byte that's reported, with the position that's accused of overwriting it.
fn accusations(kernel: Kernel) -> List<(Int, Int)> {
  bytes_of(kernel, find(kernel.history).overwrites)
}

fn bytes_of(kernel: Kernel, overwrites: [Overwrite]) -> List<(Int, Int)> {
  var bytes = List<(Int, Int)>()
  for overwrite in overwrites {
    position = kernel.position_of[overwrite.writer.track]

    // Of a partial range, only the end of the appender's last write is known to be lost.
    start = if overwrite.is_partial { overwrite.span.end - 1 } else { overwrite.span.start }
    for at in start..overwrite.span.end { bytes.push((position, at)) }
  }

  bytes
}

test "with a sample after each write, exactly the overwritten bytes are reported" (
  appends: [Bool; 3],
  writes: List<Write>,
) {
  var kernel = four_descriptors(appends)
  for write in writes {
    kernel.write(write.fd, write.count)
    kernel.sample()
  }

  expect accusations(kernel).sorted() == kernel.overwritten.sorted()
}

type Addition = watched(Write) | unwatched(Count)

test "whoever wrote a byte, and however soon it's lost, it's listed if a sample showed it" (
  appends: [Bool; 3],
  additions: List<(Addition, Count)>,
) {
  var kernel = four_descriptors(appends)
  for (addition, samples) in additions {
    match addition {
      :watched(write) => kernel.write(write.fd, write.count)
      :unwatched(count) => kernel.append_unseen(count)
    }

    kernel.sample(samples)
  }

  damage = find(kernel.history)
  listed = bytes_of(kernel, damage.overwrites + damage.possible_overwrites)
  expect listed.sorted() == kernel.overwritten.sorted()
}

test "however writes fall between samples, a reported byte was overwritten" (
  appends: [Bool; 3],
  bursts: List<List<Write>>,
) {
  var kernel = four_descriptors(appends)
  for burst in bursts {
    for write in burst { kernel.write(write.fd, write.count) }
    kernel.sample()
  }

  reported = Set.of(accusations(kernel).map(byte => byte.1))
  lost = Set.of(kernel.overwritten.map(byte => byte.1))
  expect lost.has_all(reported)
  if not appends.has(true) { expect reported == lost }
}

test "a writer that trails another gives one range, which names both" {
  var kernel = Kernel(0)
  for _ in 0..2 { kernel.open(:write_only) }
  kernel.sample()
  for _ in 0..5 {
    kernel.write(0, 10)
    kernel.sample()
    kernel.write(1, 7)
    kernel.sample()
  }

  [only] = find(kernel.history).overwrites else panic("expected one range")
  expect only.span == Span { start: 0, end: 35 } and only.writer.track == 1
  expect only.victim is :written(other) and (other.track, other.from, other.to) == (0, 0, 40)
}

test "a line is reported even if the process that added it isn't watched" {
  var kernel = Kernel(10)
  kernel.open(:write_only, 10)
  kernel.sample()
  kernel.append_unseen(4)
  kernel.sample(4)
  kernel.write(0, 9)
  kernel.sample()
  expect find(kernel.history).overwrites.map(found => (found.span, found.victim))
    == [(Span { start: 10, end: 14 }, Victim.existing(4, 14))]
}

test "a write that's caught halfway doesn't overwrite itself" {
  rows: List<Row> = [(40, [0]), (150, [100]), (150, [100]), (290, [200]), (300, [300])]
  expect find(histories.of_rows([:write_only], rows, is_asleep: false)) == Damage {}
}

// Each range's start and end, its writer, and its victim unless the bytes were already there.
fn blame(history: History) -> List<(Offset, Offset, Size, Size?)> {
  find(history).overwrites.map(found => {
    victim: Size? = if found.victim is :written(other) { other.track } else { none }
    (found.span.start, found.span.end, found.writer.track, victim)
  })
}

fn two_writers(rows: [Row]) -> History { histories.of_rows([:write_only, :write_only], rows) }

test "two descriptors aren't accused of what they wrote before they were told apart" {
  expect blame(two_writers([(0, [0, 0]), (10, [10, 10]), (20, [20, 10])])) == []
}

test "two descriptors are accused from the very sample that tells them apart" {
  expect blame(two_writers([(0, [0, 0]), (10, [10, 10]), (30, [30, 20])])) == [(10, 20, 1, 0)]
}

test "a descriptor that's reopened is accused of overwriting what the shared position wrote" {
  history = two_writers([(0, [0, 0]), (10, [10, 10]), (10, [10, 0]), (10, [10, 6])])
  expect blame(history) == [(0, 6, 1, 0)]
}

test "a writer that overwrites one that has gone is accused, unless it only carries on" {
  start = each(0, 20)
  history = two_writers([(0, [0, none]), (20, [20, none]), (20, [none, start]), (30, [none, 30])])
  expect blame(history) == if start == 0 { [(0, 20, 1, 0)] } else { [] }
}

test "a writer that goes back over what it was seen to write isn't accused" {
  expect blame(histories.of_rows([:write_only], [(0, [0]), (20, [20]), (20, [5]), (20, [9])])) == []
}

test "a size ahead of a sleeping writer is someone else's once it has been steady for 250 ms" {
  (pause, is_accused) = each((200ms, false), (249ms, false), (250ms, true))
  earlier_size = each(100, 900)  // It may have risen to 150, or have been cut back to it.
  rows: List<Row> = [(earlier_size, [100]), (150, [100]), (150, [100]), (200, [200])]
  expect blame(histories.of_rows([:write_only], rows, pause))
    == if is_accused { [(100, 150, 0, none)] } else { [] }
}

// One sample: the size, the offsets of processes 1 and 2, and those that are asleep.
type Look = (Offset, Offset?, Offset?, List<Pid>)

// The samples are 100 ms apart. Returns the probable ranges and the possible ones.
fn judged(looks: [Look], second_mode: Mode = :write_only) -> (List<Span>, List<Span>) {
  held = [histories.descriptor(:write_only, pid: 1), histories.descriptor(second_mode, pid: 2)]
  snapshots = looks.map(((size, first, second, asleep)) => {
    Snapshot { size, readings: [first, second].map(offset => offset.map(at => steady(at))), asleep }
  })

  damage = find(histories.of_descriptors(held, snapshots, 100ms))
  (damage.overwrites.map(found => found.span), damage.possible_overwrites.map(found => found.span))
}

const line = Span { start: 40, end: 49 }

test "one sample asleep is enough, if it showed the size ahead of the writer" {
  var looks: List<Look> = [(49, 49, none, [])]
  looks.grow_by(3, (49, 40, none, []))
  looks.push((80, 80, none, []))
  sleepy = each(0..looks.size)
  looks[sleepy].3 = [1]
  expect judged(looks) == if 1 <= sleepy <= 3 { ([line], []) } else { ([], [line]) }
}

test "sleep behind an earlier size doesn't count" {
  var looks: List<Look> = [(45, 40, none, [1])]
  looks.grow_by(4, (49, 40, none, []))
  expect judged(looks + [(80, 80, none, [1])]) == ([], [line])
}

test "another process has to be asleep too, exactly if it may share the position" {
  (mode, offset, may_share): (Mode, Offset?, Bool) = each(
    (:write_only, 40, true),
    (:write_only, 10, false),
    (:append_only, 40, false),
    (:read_only, 40, false),
    (:write_only, none, false),
  )

  asleep: List<Pid> = each([1], [1, 2])
  var looks: List<Look> = List.filled(4, (49, 40, offset, asleep))
  looks.push((80, 80, offset, []))  // Telling them apart only now is too late.
  expect judged(looks, mode)
    == if may_share and asleep == [1] { ([], [line]) } else { ([line], []) }
}

test "one sign makes a range possible, and with neither nothing is said" {
  (samples, asleep, ranges): (Size, List<Pid>, (List<Span>, List<Span>)) =
    each((4, [1], ([line], [])), (4, [], ([], [line])), (3, [1], ([], [line])), (3, [], ([], [])))

  var looks: List<Look> = [(40, 40, none, [1])]
  looks.grow_by(samples, (49, 40, none, asleep))
  expect judged(looks + [(80, 80, none, [1])]) == ranges
}

test "a busy reader doesn't matter, even if it had the file open first" {
  var looks: List<Look> = List.filled(3, (49, none, 0, []))
  expect judged(looks + [(49, 40, 0, [1]), (80, 80, 0, [])], :read_only) == ([line], [])
}

test "two processes at one position have to be asleep at the same sample" {
  var looks: List<Look> = List.filled(2, (49, 40, 40, [1]))
  looks.grow_by(2, (49, 40, 40, [2]))
  expect judged(looks + [(80, 80, 80, [1, 2])]) == ([], [line])
}

test "a busy process's write isn't blamed on a sleeper because one sample missed its descriptor" {
  var looks: List<Look> = List.filled(4, (49, 40, 40, [1]))
  looks[each(0..4)].2 = none
  expect judged(looks + [(80, 80, 80, [1, 2])]) == ([], [line])
}

test "a writer that's awake is accused if it stays behind the size, or another stopped there" {
  expect judged([(60, 40, none, []), (60, 49, none, [])]) == ([line], [])
  expect judged([(49, 40, 49, []), (80, 80, 49, [])]) == ([line], [])
}

test "a size is someone else's at once if the writer is still behind it at the next sample" {
  offset = each(149, 150)
  expect blame(histories.of_rows([:write_only], [(150, [100]), (150, [offset])]))
    == if offset == 149 { [(100, 149, 0, none)] } else { [] }
}

test "a size is someone else's at once if another writer stopped there, though not a reader" {
  mode = each(Mode.append_only, Mode.write_only, Mode.read_only)
  history = histories.of_rows([:write_only, mode], [(150, [100, 150]), (200, [200, 150])])
  expect blame(history) == if mode is :read_only { [] } else { [(100, 150, 0, none)] }
}

test "of two writers that cross the same bytes between samples, the one behind is accused" {
  expect blame(two_writers([(20, [15, 20]), (40, [30, 40])])) == [(15, 20, 0, none), (20, 30, 0, 1)]
}

test "each appender is named for its own bytes" {
  modes: List<Mode> = [:write_only, :append_only, :append_only]
  rows: List<Row> = [(0, [0, 0, 0]), (20, [0, 20, 10]), (20, [20, 20, 10])]
  expect blame(histories.of_rows(modes, rows)) == [(0, 10, 0, 2), (10, 20, 0, 1)]
}

test "a writer that stops where an appender did has overwritten its line" {
  history = histories.of_rows([:write_only, :append_only], [(0, [0, 0]), (20, [20, 20])])
  expect blame(history) == [(0, 20, 0, 1)]
}

test "an appender's move isn't cited for bytes from before it began" {
  // It had written 5 bytes since the first size was read.
  rows: List<Row> = [(0, [0, 5]), (20, [0, 20]), (20, [20, 20])]
  expect blame(histories.of_rows([:write_only, :append_only], rows))
    == [(0, 5, 0, none), (5, 20, 0, 1)]
}

test "what's written as the file is truncated can be overwritten, as far as the new size" {
  history = two_writers([(90, [0, 0]), (10, [30, 0]), (40, [30, 40])])
  expect blame(history) == [(0, 10, 1, 0)]
}

test "ranges from either side of a truncation aren't joined" {
  history =
    two_writers([(0, [0, 0]), (20, [20, 10]), (15, [20, 10]), (15, [10, 10]), (20, [20, 15])])
  expect blame(history) == [(0, 10, 1, 0), (10, 15, 1, 0)]
}

test "bytes that a truncation removed aren't overwritten" {
  var kernel = Kernel(0)
  for _ in 0..2 { kernel.open(:write_only) }
  kernel.sample()
  kernel.write(0, 50)
  kernel.sample()
  kernel.truncate(0)
  kernel.sample()
  kernel.write(1, 10)
  kernel.sample()
  expect find(kernel.history).overwrites.is_empty()
}

// The starts and ends of the probable ranges, and of the possible ones.
fn both_kinds(history: History) -> (List<(Offset, Offset)>, List<(Offset, Offset)>) {
  damage = find(history)
  (
    damage.overwrites.map(found => (found.span.start, found.span.end)),
    damage.possible_overwrites.map(found => (found.span.start, found.span.end)),
  )
}

test "own bytes below the lowest size give one possible range, however many samples they took" {
  var rows: List<Row> = [(0, [0]), (30, [30]), (1000, [1000]), (900, [0]), (80, [0]), (500, [0])]
  rows += [(400, [0]), (400, [50]), (400, [100])]
  expect both_kinds(histories.of_rows([:write_only], rows)) == ([(80, 100)], [(0, 80)])
}

test "what a shared position wrote before a trim is each sharer's own, though they've parted" {
  last: Row = each((900, [100, 0]), (900, [0, 100]))
  history = two_writers([(0, [0, 0]), (1000, [1000, 1000]), (900, [0, 0]), last])
  expect both_kinds(history) == ([], [(0, 100)])
}

test "what a trim spared isn't the own output of a writer that opened the file later" {
  history = two_writers([(0, [0, none]), (1000, [1000, none]), (900, [900, 0]), (900, [900, 100])])
  expect both_kinds(history) == ([(0, 100)], [])
}

type Edit = write(Write) | go_back(Write) | trim(Count) | append_unseen(Count)

test "however a file is trimmed and rewritten, only other people's bytes are probably overwritten" (
  appends: [Bool; 2],
  edits: List<Edit>,
) {
  var kernel = four_descriptors([false, appends[0], appends[1]])
  var untouched = Set<Int>()          // The bytes that nobody has written since a trim spared them.
  var own_again = List<(Int, Int)>()  // Those that their own position then wrote again.
  fill: List<Edit> = List.filled(2, :write(Write { fd: 0, count: 6 }))
  rewind: List<Edit> = List.filled(2, :go_back(Write { fd: 0, count: 6 }))
  for step in fill + edits + rewind + fill {
    match step {
      :write(write) => {
        (earlier, position) = (kernel.bytes, kernel.position_of[write.fd])
        kernel.write(write.fd, write.count)
        for at in kernel.offset(write.fd) - write.count..kernel.offset(write.fd) {
          if untouched.swap_remove(at) and earlier[at] == :by(position) {
            own_again.push((position, at))
          }
        }
      }
      :go_back(back) => if not kernel.history.tracks[back.fd].descriptor.mode.appends {
        kernel.seek(back.fd, max(kernel.offset(back.fd) - back.count, 0))
      }
      :trim(count) => {
        size = max(kernel.bytes.size - count, 0)
        for fd, track in copy kernel.history.tracks {
          if track.descriptor.mode.positioned { kernel.seek(fd, min(kernel.offset(fd), size)) }
        }

        kernel.truncate(size)
        untouched = Set.of(List.filled_by(size, at => Int(at)))
      }
      :append_unseen(count) => kernel.append_unseen(count)
    }

    kernel.sample(4)
  }

  possible = bytes_of(kernel, find(kernel.history).possible_overwrites)
  expect accusations(kernel).sorted() == kernel.overwritten.sorted()
  expect possible.sorted() == own_again.sorted()
}

fn zero_spans(kernel: Kernel) -> List<(Size, Offset, Offset)> {
  find(kernel.history).zeros.map(zeros => (zeros.track, zeros.span.start, zeros.span.end))
}

type Step = write(Write) | truncate

test "with a sample after each step, exactly the file's holes are reported" (
  appends: [Bool; 3],
  steps: List<Step>,
) {
  var kernel = four_descriptors(appends), truncated_at = 0
  for step in steps {
    match step {
      :write(write) => kernel.write(write.fd, write.count)
      :truncate => {
        kernel.truncate(0)
        truncated_at = kernel.history.files.size
      }
    }

    kernel.sample()
  }

  current = find(kernel.history).zeros.filter(zeros => zeros.sample > truncated_at)
  expect current.all(zeros => zeros.span.end <= kernel.bytes.size)
  for at, byte in kernel.bytes {
    expect current.any(zeros => zeros.span.start <= at < zeros.span.end) == (byte == :hole)
  }

  expect accusations(kernel).sorted() == kernel.overwritten.sorted()
}

test "zeros are found when the file regrows before the next sample" {
  var kernel = Kernel(900)
  kernel.open(:write_only, 900)
  kernel.sample()
  kernel.truncate(0)
  kernel.write(0, 10)
  kernel.sample()
  expect zero_spans(kernel) == [(0, 10, 900)]
}

test "two writers beyond the end each leave the zeros before them" {
  var kernel = Kernel(0)
  for offset in [100, 500] { kernel.open(:write_only, offset) }
  kernel.sample()
  for fd in 0..2 { kernel.write(fd, 10) }
  kernel.sample()
  expect zero_spans(kernel) == [(0, 0, 100), (1, 110, 500)]
}

// A sample shows the file emptied under a writer and an appender, which is the second descriptor.
fn emptied_under(offset: Size) -> Kernel {
  var kernel = Kernel(offset)
  kernel.open(:write_only, offset)
  kernel.open(:append_only)
  kernel.sample()
  kernel.truncate(0)
  kernel.sample()
  kernel
}

test "zeros are found though an appender wrote between the writer's lines" {
  var kernel = emptied_under(1_000_000)
  for (fd, count) in [(0, 20), (1, 10), (0, 20)] { kernel.write(fd, count) }
  kernel.sample()
  expect zero_spans(kernel) == [(0, 0, 1_000_000)]
}

test "what an appender filled before the writer got there isn't zeros" {
  count = each(100_000, 50_000, 10_000)
  var kernel = emptied_under(50_000)
  kernel.write(1, count)
  kernel.write(0, 20)
  kernel.sample()
  expect zero_spans(kernel) == if count == 10_000 { [(0, 10_000, 50_000)] } else { [] }
  expect blame(kernel.history) == if count == 100_000 { [(50_000, 50_020, 0, 1)] } else { [] }
}

test "disk space only decides a stretch of 16,384 bytes or more" {
  (offset, appends_first) = (each(16_383, 16_384), each(false, true))
  var kernel = emptied_under(offset)
  if not appends_first { kernel.write(0, 20) }
  kernel.write(1, if appends_first { 20_000 } else { 10 })
  kernel.write(0, 20)
  kernel.sample()
  expect zero_spans(kernel).is_empty() == (appends_first == (offset == 16_384))
}

test "a writer that skipped nothing isn't accused of what it wrote before the appender" {
  var kernel = emptied_under(50_000)
  kernel.open(:write_only)
  kernel.sample()
  for (fd, count) in [(2, 20), (1, 100_000), (0, 20)] { kernel.write(fd, count) }
  kernel.sample()
  expect zero_spans(kernel) == [] and blame(kernel.history) == [(50_000, 50_020, 0, 1)]
}

type LongSkip = Int where 16_384 <= it <= 20_000

test "whoever gets past a long stretch first, and whatever follows, its zeros are as in the file" (
  size: Small,
  skip: LongSkip,
  stale_offset: Small,
  later_writes: List<Write>,
) {
  // Two writers are beyond the end. An appender's offset may be left from before a truncation.
  var kernel = Kernel(size)
  kernel.open(:write_only, size + skip)
  kernel.open(:append_only, stale_offset * 5000)
  kernel.open(:append_only)
  kernel.open(:write_only, skip / 2)
  kernel.sample()
  is_filled_first = each(false, true)
  if is_filled_first { kernel.write(1, 50_000) }
  kernel.write(0, 20)
  for write in later_writes { kernel.write(write.fd, write.count) }
  kernel.sample()

  spans = zero_spans(kernel)
  expect spans.all(((_, start, end)) => kernel.bytes[start..end].all(byte => byte == :hole))
  expect spans.sum(((_, start, end)) => end - start) == kernel.bytes.count(byte => byte == :hole)
  if not is_filled_first { return }
  lost = blame(kernel.history)
  expect lost.sum(range => range.1 - range.0) == kernel.overwritten.size
  for (position, at) in kernel.overwritten {
    expect lost.any(((start, end, writer, _)) => writer == position and start <= at < end)
  }
}

type Small = Int where 0 <= it <= 9

test "one position that keeps writing during its samples does no damage" (gaps: List<[Small; 5]>) {
  var snapshots = List<Snapshot>(), end = 0
  for gap in gaps {
    // The five moments at which a sample reads: each offset, the size, and each offset again.
    var seen = List<Offset>()
    for count in gap {
      end += count
      seen.push(end)
    }

    readings = [0, 1].map(fd => some(Reading { before: seen[fd], after: seen[fd + 3] }))
    snapshots.push(Snapshot { size: seen[2], readings })
  }

  history = histories.of_snapshots([:write_only, :write_only], snapshots)
  expect find(history) == Damage {} and truncations.strandings(history).is_empty()
}

// Linux grows the file as a write goes on, and advances the offset when it ends.
type Progress = idle | grows(Count) | ends | ends_and_writes(Count)

// What happens before each of a sample's five reads, and which descriptors are open for it.
data BusySample { progress: [Progress; 5], is_open: [Bool; 2] }

test "one position isn't blamed, even if its writes stall and its descriptors come and go" (
  samples: List<BusySample>,
) {
  var snapshots = List<Snapshot>(), offset = 0, size = 0, grown_at = 0s
  for index, busy in samples {
    time = 100ms * index
    if time - grown_at > 200ms { offset = size }  // This is as long as Linux pauses a write.
    var offsets = List<Offset>(), size_read = size
    for moment, progress in busy.progress {
      if progress is :grows(count) | :ends_and_writes(count) {
        (size, grown_at) = (size + count, time)
      }

      if progress is :ends | :ends_and_writes(_) { offset = size }
      if moment == 2 { size_read = size }
      offsets.push(offset)
    }

    readings: List<Reading?> = [0, 1].map(fd => {
      if busy.is_open[fd] { Reading { before: offsets[fd], after: offsets[fd + 3] } } else { none }
    })

    snapshots.push(Snapshot { size: size_read, readings })
  }

  history = histories.of_snapshots([:write_only, :write_only], snapshots, 100ms)
  expect find(history) == Damage {} and truncations.strandings(history).is_empty()
}

fn was_read(history: History, move: Move) -> Bool {
  track = history.tracks[move.track]
  track.descriptor.mode == move.mode
    and track.at(move.from_sample)?.after == move.from
    and track.at(move.to_sample)?.after == move.to
}

test "whatever is read, each range cites readings that were taken" (samples: List<WildSample>) {
  modes: List<Mode> = [:write_only, :read_write, :append_only]
  history = histories.of_wild_samples(modes, samples.map(wild => wild.small()))
  damage = find(history)
  for overwrite in damage.overwrites + damage.possible_overwrites {
    expect was_read(history, overwrite.writer)
    match overwrite.victim {
      :written(other) => expect was_read(history, other)
      :existing(sample, size) => expect history.files[sample].size == size
    }
  }

  for zeros in damage.zeros {
    (before, after) = (history.files[zeros.sample - 1], history.files[zeros.sample])
    expect zeros.old_end == if zeros.follows_truncation { after.allocated } else { before.size }
  }
}
