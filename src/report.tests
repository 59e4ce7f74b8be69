import ./histories { Row, Snapshot, WildSample }
import ./readings { Mode, Offset }
import ./verdicts

fn report_on(history: History) -> Text {
  describe(history, Roster(:given, [histories.holder]), verdicts.examine(history, false), false)
}

fn section_of(report: Str, title: Str) -> Text {
  (_, some(rest)) = report.cut_text("\n{title}\n") else return ""
  "{rest.cut_text("\n\n").0}"
}

// Each sample is the size, the disk space, and the two offsets that each descriptor was read at.
fn busy(modes: [Mode], samples: [(Offset, Offset, List<(Offset, Offset)>)]) -> History {
  snapshots = samples.map(((size, allocated, offsets)) => {
    readings = offsets.map(((before, after)) => some(Reading { before, after }))
    Snapshot { size, readings, allocated }
  })

  histories.of_snapshots(modes, snapshots)
}

test "each pair of writers is shown with its own readings, from the sample that decided it" {
  history = busy(
    [:read_only, :write_only, :read_only, :write_only, :write_only],
    [
      (10, 10, [(0, 0), (10, 10), (0, 0), (10, 10), (10, 10)]),
      (32, 32, [(0, 0), (30, 33), (0, 0), (31, 34), (10, 10)]),
    ],
  )

  expect section_of(report_on(history), "Positions") == """
      D2 seems to share one position with D4.
        D2 moved 10 -> 30 then 33 and D4 moved 10 -> 31 then 34 (samples 1-2).
      D2 is independent of D5.
        D2 was at 30 then 33 and D5 was at 10 (sample 2).
      D4 is independent of D5.
        D4 was at 31 then 34 and D5 was at 10 (sample 2).
    """
}

// What "Positions" says of writers that have these offsets at each sample.
fn positions_of(samples: [List<Offset?>]) -> Text {
  modes = List.filled(samples[0].size, Mode.write_only)
  history = histories.of_rows(modes, samples.map(offsets => (100, offsets)))
  section_of(report_on(history), "Positions")
}

test "two writers that were seen apart aren't grouped, though each moved with a third" {
  expect positions_of([[0, 0, 0], [20, 20, 20], [none, 20, 30]]) == """
      D1 seems to share one position with D2, D3.
        D1 moved 0 -> 20 and D2 moved 0 -> 20 (samples 1-2).
      D2 is independent of D3.
        D2 was at 20 and D3 was at 30 (sample 3).
    """
}

test "two writers that never moved together aren't grouped, though each moved with a third" {
  expect positions_of([[0, 0, none], [20, 20, 20], [40, none, 40]]) == """
      D1 seems to share one position with D2, D3.
        D1 moved 0 -> 20 and D2 moved 0 -> 20 (samples 1-2).
      D2 may or may not share a position with D3.
        Their offsets were never seen apart, nor moving together.
    """
}

test "a worker that replaces a member is left out, and the rest are still a group" {
  expect positions_of([[0, 0, 0, none], [20, 20, 20, none], [20, 20, none, 20], [40, 40, none, 40]])
    == """
        D1-D3 seem to share one position.
          D1 moved 0 -> 20 and D2 moved 0 -> 20 (samples 1-2).
        D1 seems to share one position with D4.
          D1 moved 20 -> 40 and D4 moved 20 -> 40 (samples 3-4).
        D2 seems to share one position with D4.
          D2 moved 20 -> 40 and D4 moved 20 -> 40 (samples 3-4).
      """
}

test "a group neither takes nor cites a writer that's already in one" {
  // D3 is left out of D1's group, since it parts from D2. Its first sharer is D4, which is in it.
  lines = positions_of([
    [0, 0, 0, 0, none, none],
    [20, 20, 20, 20, none, none],
    [none, 20, 30, none, 30, 30],
    [none, 20, 40, none, 40, 40],
  ])
  expect lines.starts_with("  D1, D2, D4 seem to share one position.\n")
  expect lines.ends_with("""
      D3, D5, D6 seem to share one position.
        D3 moved 30 -> 40 and D5 moved 30 -> 40 (samples 3-4).
      D3 seems to share one position with D4.
        D3 moved 0 -> 20 and D4 moved 0 -> 20 (samples 1-2).
    """)
}

test "a range that grew over several samples cites the first and the last" {
  history = histories.of_rows([:write_only], [(50, [10]), (50, [20]), (50, [30])])
  expect section_of(report_on(history), "Probably overwritten") == """
      Bytes 10-29 (20 bytes), by D1 (pid 7, fd 0).
        The size was already 50 (sample 1).
        D1 moved 10 -> 30 (samples 1-3).
    """
  expect verdicts.examine(history, false).verdict().exit_code == 1
}

test "a writer that has since written isn't said to be about to leave zeros" {
  history = histories.of_rows([:write_only], [(0, [90]), (95, [95])])
  expect section_of(report_on(history), "Beyond the end") == """
      D1 (pid 7, fd 0) was beyond the end after a seek, or a truncation that wasn't seen.
        It was at 90 and the size was 0 (sample 1).
    """
}

test "a truncation that the size never showed cites the disk space" {
  history = busy([:write_only], [(9000, 12288, [(9000, 9000)]), (9010, 4096, [(9010, 9010)])])
  expect report_on(history).ends_with("""
    Truncations
      Probably truncated and regrown: disk space fell 12288 -> 4096 (samples 1-2).

    Probably zeros
      Bytes 4096-8999 (4,904 bytes), skipped by D1 (pid 7, fd 0).
        A truncation left only 4096 bytes on disk (sample 2), so the zeros may start earlier.
        D1 moved 9000 -> 9010 (samples 1-2).
        The size became 9010 (sample 2).

    Verdict
      Probably wrote beyond the end, leaving zeros: D1.
      Have every writer open the file with O_APPEND (>> in a shell).

    """)
}

test "a file that began with at least a block missing cites its disk space" {
  size = each(8191, 8192)
  verdict = section_of(report_on(busy([:write_only], [(size, 4096, [(size, size)])])), "Verdict")
  expect verdict.starts_with(
    if size == 8192 {
      "  The size was 8192, with only 4096 bytes on disk (sample 1).\n"
    } else {
      "  No sign of writers"
    }
  )
}

test "a file that loses a block later cites its disk space, if no range of zeros was found" {
  history = busy([:write_only], [(8192, 8192, [(8192, 8192)]), (16384, 8192, [(16384, 16384)])])
  expect section_of(report_on(history), "Verdict")
    .starts_with("  The size was 16384, with only 8192 bytes on disk (sample 2).\n")
}

test "a writer that's left behind the end cites its last reading" {
  history = histories.of_rows([:write_only], [(50, [10]), (60, [10]), (70, [none])])
  expect section_of(report_on(history), "Verdict").starts_with("""
      Behind the end, where a write would overwrite: D1.
        D1 was at 10 and the size was 60 (sample 2).
      Inconclusive.
    """)
}

test "an inconclusive verdict names just the writers that seem to share a position" {
  modes: List<Mode> = [:write_only, :write_only, :write_only]
  history = histories.of_rows(modes, [(0, [0, 0, none]), (10, [10, 10, 10])])
  expect section_of(report_on(history), "Verdict").ends_with("""
      Inconclusive.
      Only safe if they really share a position: D1, D2.
      At risk if anything else writes to the file or truncates it: D1-D3.

    """)
}

test "a verdict with exit code 1 doesn't name the writers that seem to share a position" {
  modes: List<Mode> = [:write_only, :write_only, :write_only]
  report = report_on(histories.of_rows(modes, [(0, [0, 0, 0]), (10, [10, 10, 0])]))
  expect report.contains("D1 seems to share one position with D2.")
  expect not report.contains("Only safe")
}

type Small = Int where 0 <= it <= 9

test "whatever is read, the report is made, and accuses no appender or reader" (
  modes: [Mode; 4],
  first: WildSample,
  rest: List<WildSample>,
) {
  samples: List<WildSample> = [first] + rest
  history = histories.of_wild_samples(modes, samples.map(wild => wild.small()))
  report = report_on(history)
  in_verdict = section_of(report, "Verdict").split_in(ascii_set(" ,.-")).list()
  for id, track in history.tracks {
    if track.descriptor.mode is :write_only | :read_write { continue }

    // Only the accused are named with their process.
    expect not report.contains("D{id + 1} (pid") and not in_verdict.has("D{id + 1}")
  }
}

// A descriptor misses a few samples at each end of the run. It's on the first of two positions,
// unless it moves to the second at a sample.
data Worker { late_by: Skipped, early_by: Skipped, leaves_at: Small? }
type Skipped = Int where 0 <= it <= 3

fn history_of_workers(workers: [Worker], mode: Mode) -> History {
  rows: List<Row> = List.filled_by(8, sample => {
    offsets: List<Offset?> = workers.map(worker => {
      if sample < 2 * worker.late_by or sample >= 8 - 2 * worker.early_by { return none }
      has_left = worker.leaves_at is some(at) and at <= sample

      // The first position rests at every third sample.
      some(if has_left { 100 + sample } else { sample - sample / 3 })
    })

    (200, offsets)
  })

  histories.of_rows(List.filled(workers.size, mode), rows)
}

fn seem_shared(history: History, first: Size, second: Size) -> Bool {
  positions.relation(history.tracks[first], history.tracks[second]) is :shared(_)
}

// README.md's rule for groups.
fn model_groups(history: History) -> List<List<Size>> {
  var found = List<List<Size>>()
  for id in 0..history.tracks.size {
    if found.any(group => group.has(id)) { continue }
    var members: List<Size> = [id]
    for other in id + 1..history.tracks.size {
      if found.any(group => group.has(other)) { continue }
      if members.all(member => seem_shared(history, member, other)) { members.push(other) }
    }

    if members.size >= 3 { found.push(members) }
  }

  found
}

fn model_evidence(history: History, first: Size, second: Size) -> Text {
  (a, b) = (history.tracks[first], history.tracks[second])
  :shared(sample) = positions.relation(a, b) else panic("they don't seem to share a position")
  from = a.readings[sample - 1 - a.first_sample].after
  to = a.readings[sample - a.first_sample].after
  move = "moved {from} -> {to}"
  "  D{first + 1} {move} and D{second + 1} {move} (samples {sample}-{sample + 1})."
}

fn model_sharing_lines(history: History, found: [List<Size>]) -> List<Text> {
  var lines = List<Text>()
  for id in 0..history.tracks.size {
    for group in found.filter(group => group[0] == id) {
      lines.push("{labels(group)} seem to share one position.")
      lines.push(model_evidence(history, id, group[1]))
    }

    var left = List<Size>()
    for other in id + 1..history.tracks.size {
      is_covered = found.any(group => group.has(id) and group.has(other))
      if seem_shared(history, id, other) and not is_covered { left.push(other) }
    }

    if left.is_empty() { continue }
    lines.push("D{id + 1} seems to share one position with {labels(left)}.")
    lines.push(model_evidence(history, id, left[0]))
  }

  lines
}

fn is_about_sharing(line: Str) -> Bool {
  line.contains("share one position") or line.contains(" moved ")
}

test "sharing is stated as in a model, and groups change no other line" (
  workers: [Worker; 9],
  appends: Bool,
) {
  history = history_of_workers(workers, if appends { :append_only } else { :write_only })
  findings = verdicts.examine(history, false)
  lines = position_lines(history, findings.groups)
  expected = model_groups(history)
  expect findings.groups.all.map(group => group.members) == expected
  expect lines.filter(line => is_about_sharing(line)) == model_sharing_lines(history, expected)
  expect lines.filter(line => not is_about_sharing(line))
    == position_lines(history, Groups(history)).filter(line => not is_about_sharing(line))

  // The verdict still names every writer that seems to share a position, unless it appends.
  for id in 0..history.tracks.size {
    shares = List
      .filled_by(history.tracks.size, other => other)
      .any(other => other != id and seem_shared(history, id, other))
    expect findings.sharing.has(id) == (shares and not appends)
  }
}
