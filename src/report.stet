// Words the report. People count samples and descriptors from 1.
import printf
import unicode
import ./commands
import ./evidence { Move, Overwrite, Zeros }
import ./groups { Groups }
import ./history { History }
import ./positions { Peer }
import ./processes { Process }
import ./readings { Reading }
import ./roster { Roster }
import ./spans { Span }
import ./truncations { Stranding }
import ./verdicts { Cautions, Findings }

pub fn describe(
  history: History,
  roster: Roster,
  findings: Findings,
  shows_readings: Bool,
) -> Text {
  require history.files.size > 0
  proved require findings.groups.are_shown_by(history)

  var text = summary(history)
  text += section("Descriptors", descriptor_lines(history, roster.processes))
  text += section("Commands", command_lines(history, roster))
  text += section("Processes", process_lines(roster))
  if shows_readings { text += section("Readings", reading_lines(history)) }
  text += section("Positions", position_lines(history, findings.groups))
  text += section(
    "Probably overwritten",
    findings.damage.overwrites.flat_map(found => overwrite_lines(history, found)),
  )
  text += section(
    "Possibly overwritten",
    findings.damage.possible_overwrites.flat_map(found => overwrite_lines(history, found)),
  )
  text += section("Truncations", truncation_lines(history))
  text += section(
    "Beyond the end",
    findings.strandings.flat_map(found => stranding_lines(history, found)),
  )
  text += section(
    "Probably zeros",
    findings.damage.zeros.flat_map(found => zeros_lines(history, found)),
  )
  text + section("Verdict", verdict_lines(history, findings))
}

fn section(title: Str, lines: [Text]) -> Text {
  if lines.is_empty() { return "" }
  "\n{title}\n" + lines.map(line => "  {line}\n").join("")
}

fn label(track: Int) -> Text { "D{track + 1}" }

fn full_label(history: History, track: Int) -> Text {
  descriptor = history.tracks[track].descriptor
  "{label(track)} (pid {descriptor.process.pid}, fd {descriptor.fd})"
}

// Shortens each run of three or more tracks, since a server may have hundreds of workers.
fn labels(tracks: [Size]) -> Text {
  var parts = List<Text>(), start = 0
  while start < tracks.size {
    var end = start + 1
    while end < tracks.size and tracks[end] == tracks[end - 1] + 1 { end += 1 }
    if end - start >= 3 {
      parts.push("{label(tracks[start])}-{label(tracks[end - 1])}")
    } else {
      parts += tracks[start..end].map(track => label(track))
    }

    start = end
  }

  parts.join(", ")
}

expect labels([0, 1, 3, 4, 5, 9]) == "D1, D2, D4-D6, D10"

fn reading_of(history: History, track: Int, sample: Int) -> Reading {
  history.tracks[track].at(sample) else panic("only readings that were taken are cited")
}

fn offset_text(reading: Reading) -> Text {
  if reading.before == reading.after { return "{reading.after}" }
  "{reading.before} then {reading.after}"
}

fn summary(history: History) -> Text {
  first = history.files[0]
  last = history.files[history.files.size - 1]
  seconds = (last.time - first.time).float_seconds().to_fixed(1)
  count = history.files.size.with_noun("sample", "samples")
  "{count} over {seconds}s. Size {first.size} -> {last.size}.\n"
}

fn descriptor_lines(history: History, processes: [Process]) -> List<Text> {
  if history.tracks.is_empty() { return ["None was found on the file."] }
  names = Map.of(processes, process => (process.id(), process.name))
  var rows: List<List<Text>> = [["ID", "PID", "PROCESS", "FD", "MODE", "SAMPLES", "OFFSET"]]
  for id, track in history.tracks {
    descriptor = track.descriptor
    rows.push([
      label(id),
      "{descriptor.process.pid}",
      names.get(descriptor.process) else panic("a process with a reading is kept"),
      "{descriptor.fd}",
      descriptor.mode.label,
      "{track.first_sample + 1}-{track.end_sample()}",
      "{track.readings[0].after} -> {track.readings[track.readings.size - 1].after}",
    ])
  }

  unicode.format_table(rows, []).lines().map(line => "{line}")
}

fn command_lines(history: History, roster: Roster) -> List<Text> {
  if roster.scope is :given { return [] }
  lines =
    Map.of_pairs(roster.processes.filter_map(process => (process.id(), try command_line(process))))
  descriptors = history.tracks.map(track => track.descriptor)
  writers = descriptors.filter(descriptor => descriptor.mode.writes())
  Set.of(writers.map(writer => writer.process)).filter_map(process => "{try lines.get(process)}")
}

fn command_line(process: Process) -> Text? {
  :listed(origin) = process.sighting else return none
  command: Text = if origin.command.is_empty() {
    "[{commands.printable(process.name)}]"
  } else {
    origin.command
  }

  "{process.pid} (child of {origin.parent}): {command}"
}

const max_pids_shown = 5

fn process_lines(roster: Roster) -> List<Text> {
  var lines = roster.processes.filter_map(process => process_line(process))
  others = roster.unexamined_others()
  if not others.is_empty() {
    count = others.size.with_noun("other process", "other processes")
    shown = others.first_items(max_pids_shown).map(pid => "{pid}")
    more: Text = if others.size > shown.size { " and {others.size - shown.size} more" } else { "" }
    lines.push("{count} couldn't be fully examined: {shown.join(", ")}{more}.")
  }

  lines
}

fn process_line(process: Process) -> Text? {
  if not process.is_named() { return none }
  if process.doubt() is some(problem) {
    return "{process.pid} couldn't be fully examined: {printf.replace_control_chars(problem)}"
  }

  if process.has_ended { "{process.pid} ended while it was watched." } else { none }
}

fn reading_lines(history: History) -> List<Text> {
  var lines = List<Text>()
  for sample, file in history.files {
    seconds = file.time.float_seconds().to_fixed(3)
    var line = "sample {sample + 1} at {seconds}s: size {file.size}, allocated {file.allocated}"
    for id in history.open_at(sample) {
      line += ", {label(id)} at {offset_text(reading_of(history, id, sample))}"
    }

    lines.push(line)
  }

  lines
}

// Each statement is followed by the evidence for the first pair that it covers.
fn position_lines(history: History, groups: Groups) -> List<Text> {
  proved require groups.are_shown_by(history)

  var lines = List<Text>()
  for id in 0..history.tracks.size {
    if groups.led_by(id) is some(group) {
      second = Peer { track: group.members[1], sample: group.sample }
      lines.push("{labels(group.members)} seem to share one position.")
      lines.push("  {sharing_evidence(history, id, second)}")
    }

    peers = positions.later_peers(history, id, groups)
    if peers.shared.first() is some(first) {
      others = labels(peers.shared.map(peer => peer.track))
      lines.push("{label(id)} seems to share one position with {others}.")
      lines.push("  {sharing_evidence(history, id, first)}")
    }

    if peers.independent.first() is some(first) {
      others = labels(peers.independent.map(peer => peer.track))
      lines.push("{label(id)} is independent of {others}.")
      lines.push("  {independence_evidence(history, id, first)}")
    }

    if not peers.undecided.is_empty() {
      lines.push("{label(id)} may or may not share a position with {labels(peers.undecided)}.")
      lines.push("  Their offsets were never seen apart, nor moving together.")
    }
  }

  lines
}

fn sharing_evidence(history: History, id: Size, peer: Peer) -> Text {
  steps = [id, peer.track].map(track => {
    from = offset_text(reading_of(history, track, peer.sample - 1))
    to = offset_text(reading_of(history, track, peer.sample))
    "{label(track)} moved {from} -> {to}"
  })

  "{steps.join(" and ")} (samples {peer.sample}-{peer.sample + 1})."
}

fn independence_evidence(history: History, id: Size, peer: Peer) -> Text {
  modes_differ = history.tracks[id].descriptor.mode != history.tracks[peer.track].descriptor.mode
  facts = [id, peer.track].map(track => if modes_differ {
    "{label(track)}'s mode was {history.tracks[track].descriptor.mode.label}"
  } else {
    "{label(track)} was at {offset_text(reading_of(history, track, peer.sample))}"
  })

  "{facts.join(" and ")} (sample {peer.sample + 1})."
}

fn span_text(span: Span) -> Text {
  "Bytes {span.start}-{span.end - 1} ({(span.end - span.start).with_noun("byte", "bytes")})"
}

fn move_text(move: Move) -> Text {
  verb = if move.mode.appends { "appended, and moved" } else { "moved" }
  samples = "samples {move.from_sample + 1}-{move.to_sample + 1}"
  "{label(move.track)} {verb} {move.from} -> {move.to} ({samples})."
}

fn overwrite_lines(history: History, overwrite: Overwrite) -> List<Text> {
  writer = overwrite.writer
  extent = if overwrite.is_partial { "at least in part, " } else { "" }
  victim: Text = match overwrite.victim {
    :written(other) => move_text(other)
    :existing(sample, size) => "The size was already {size} (sample {sample + 1})."
  }

  var lines: List<Text> = [
    "{span_text(overwrite.span)}, {extent}by {full_label(history, writer.track)}.",
    "  {victim}",
    "  {move_text(writer)}",
  ]
  if writer.mode is :read_write {
    lines.push("  It can also read, which would move it the same way.")
  }

  lines
}

fn truncation_lines(history: History) -> List<Text> {
  var lines = List<Text>()
  for sample in 1..history.files.size {
    truncation = truncations.at(history, sample) else continue
    (before, after) = (history.files[sample - 1], history.files[sample])
    change: Text = match truncation {
      :shrank => "The size fell {before.size} -> {after.size}"
      :hidden =>
        "Probably truncated and regrown: disk space fell {before.allocated} -> {after.allocated}"
    }

    lines.push("{change} (samples {sample}-{sample + 1}).")
  }

  lines
}

fn stranding_lines(history: History, stranding: Stranding) -> List<Text> {
  Stranding { track, first_sample: first, last_sample: last } = stranding
  cause = if truncations.at(history, first) is none {
    "after a seek, or a truncation that wasn't seen"
  } else {
    "after the truncation"
  }

  var lines: List<Text> = ["{full_label(history, track)} was beyond the end {cause}."]
  for sample in Set.of([first, last]) {
    offset = offset_text(reading_of(history, track, sample))
    size = history.files[sample].size
    lines.push("  It was at {offset} and the size was {size} (sample {sample + 1}).")
  }

  if last == history.files.size - 1 {
    gap = reading_of(history, track, last).after - history.files[last].size
    lines.push("  A write now would leave {gap.with_noun("byte", "bytes")} of zeros before it.")
  }

  lines
}

fn zeros_lines(history: History, zeros: Zeros) -> List<Text> {
  (earlier, later) = (zeros.sample, zeros.sample + 1)
  old_end: Text = if zeros.follows_truncation {
    "A truncation left only {zeros.old_end} bytes on disk (sample {later}), so the zeros may start earlier."
  } else {
    "The size was {zeros.old_end} (sample {earlier})."
  }

  [
    "{span_text(zeros.span)}, skipped by {full_label(history, zeros.track)}.",
    "  {old_end}",
    "  {label(zeros.track)} moved {zeros.from} -> {zeros.to} (samples {earlier}-{later}).",
    "  The size became {zeros.new_size} (sample {later}).",
  ]
}

fn verdict_lines(history: History, findings: Findings) -> List<Text> {
  cautions = findings.cautions()
  var lines = harm_lines(findings)
  lines += hole_lines(history, findings)
  lines += behind_lines(history, cautions.behind)
  lines += doubt_lines(findings)
  lines.push(findings.verdict().conclusion)
  lines + risk_lines(cautions)
}

fn harm_lines(findings: Findings) -> List<Text> {
  damage = findings.damage
  stranded = Set.of(findings.strandings.map(stranding => stranding.track)).keys()
  skippers = Set.of(damage.zeros.map(zeros => zeros.track)).keys().sorted()
  track_lines("Set up to overwrite another writer's output", findings.colliding)
    + count_lines("Probably overwritten", damage.overwrites)
    + count_lines("Possibly overwritten", damage.possible_overwrites)
    + track_lines("Seen beyond the end", stranded)
    + track_lines("Probably wrote beyond the end, leaving zeros", skippers)
}

// Holes that appeared during the run needn't be mentioned if ranges of zeros are listed.
fn hole_lines(history: History, findings: Findings) -> List<Text> {
  sample = findings.sparse_sample else return []
  if sample > 0 and not findings.damage.zeros.is_empty() { return [] }
  file = history.files[sample]
  [
    "The size was {file.size}, with only {file.allocated} bytes on disk (sample {sample + 1}).",
    "  Unless it's compressed, the rest is zeros, as after an earlier truncation under a",
    "  writer that doesn't append.",
  ]
}

fn behind_lines(history: History, behind: [Size]) -> List<Text> {
  track = behind.first() else return []
  last = history.tracks[track].end_sample() - 1
  offset = offset_text(reading_of(history, track, last))
  size = history.files[last].size
  [
    "Behind the end, where a write would overwrite: {labels(behind)}.",
    "  {label(track)} was at {offset} and the size was {size} (sample {last + 1}).",
  ]
}

// What the run couldn't see.
fn doubt_lines(findings: Findings) -> List<Text> {
  var lines = List<Text>()
  if not findings.has_writer { lines.push("No writer was found on the file.") }
  if findings.has_undecided_pair {
    lines.push("Some writers are only safe if they share a position. Sample while they write.")
  }

  if findings.name_passed_at is some(sample) {
    lines.push("The name passed to another file, which wasn't watched (sample {sample + 1}).")
  }

  if findings.is_incomplete { lines.push("Some descriptors may have been missed.") }
  lines
}

// Independent writers in lockstep have the same readings as sharers, and lose lines.
fn risk_lines(cautions: Cautions) -> List<Text> {
  track_lines("Only safe if they really share a position", cautions.sharing)
    + track_lines("At risk if anything else writes to the file or truncates it", cautions.at_risk)
}

// One line that names the tracks, if there are any.
fn track_lines(finding: Str, tracks: [Size]) -> List<Text> {
  if tracks.is_empty() { [] } else { ["{finding}: {labels(tracks)}."] }
}

// One line that counts the ranges, if there are any.
fn count_lines(finding: Str, ranges: [Overwrite]) -> List<Text> {
  if ranges.is_empty() { [] } else { ["{finding}: {ranges.size.with_noun("range", "ranges")}."] }
}
