// Words the report. People count samples and descriptors from 1.
import printf
import unicode
import ./history { History }
import ./processes { Process }
import ./readings { Reading }

pub data Report { text: Text, exit_code: u8 }

pub fn describe(history: History, processes: [Process], shows_readings: Bool) -> Report {
  require history.files.size > 0

  var text = summary(history)
  text += section("Descriptors", descriptor_lines(history, processes))
  text += section("Processes", processes.filter_map(process => process_line(process)))
  if shows_readings { text += section("Readings", reading_lines(history)) }
  is_incomplete = processes.any(process => process.problem is not none)
  Report { text, exit_code: if is_incomplete { 3 } else { 0 } }
}

fn section(title: Str, lines: [Text]) -> Text {
  if lines.is_empty() { return "" }
  "\n{title}\n" + lines.map(line => "  {line}\n").join("")
}

fn label(track: Int) -> Text { "D{track + 1}" }

fn offset_text(reading: Reading) -> Text {
  if reading.before == reading.after { return "{reading.after}" }
  "{reading.before} then {reading.after}"
}

fn summary(history: History) -> Text {
  first = history.files[0]
  last = history.files[history.files.size - 1]
  seconds = (last.time - first.time).float_seconds().to_fixed(1)
  count = history.files.size.with_noun("sample", "samples")
  "{count} over {seconds}s. Size {first.size} -> {last.size}.\n"
}

fn descriptor_lines(history: History, processes: [Process]) -> List<Text> {
  if history.tracks.is_empty() { return ["None was found on the file."] }
  names = Map.of(processes, process => (process.pid, process.name))
  var rows: List<List<Text>> = [["ID", "PID", "PROCESS", "FD", "MODE", "SAMPLES", "OFFSET"]]
  for id, track in history.tracks {
    descriptor = track.descriptor
    rows.push([
      label(id),
      "{descriptor.pid}",
      names.get(descriptor.pid) else panic("only the given processes are sampled"),
      "{descriptor.fd}",
      descriptor.mode.label,
      "{track.first_sample + 1}-{track.end_sample()}",
      "{track.readings[0].after} -> {track.readings[track.readings.size - 1].after}",
    ])
  }

  unicode.format_table(rows, []).lines().map(line => "{line}")
}

fn process_line(process: Process) -> Text? {
  if process.problem is some(problem) {
    return "{process.pid} couldn't be fully examined: {printf.replace_control_chars(problem)}"
  }

  if process.has_ended { "{process.pid} ended while it was watched." } else { none }
}

fn reading_lines(history: History) -> List<Text> {
  var lines = List<Text>()
  for sample, file in history.files {
    seconds = file.time.float_seconds().to_fixed(3)
    var line = "sample {sample + 1} at {seconds}s: size {file.size}, allocated {file.allocated}"
    for id in history.open_at(sample) {
      reading = history.tracks[id].at(sample) else panic("an open track has a reading")
      line += ", {label(id)} at {offset_text(reading)}"
    }

    lines.push(line)
  }

  lines
}
