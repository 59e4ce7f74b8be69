// Finds truncations, and the writers that are left beyond the end of the file.
import ./history { History }
import ./readings { FileState, Mode, Offset, Reading }

pub type Truncation =
  | shrank
  | hidden  // A writer restored the size before the next sample, but the disk space is gone.

// Space that's reserved past the end holds none of the file.
fn stored(file: FileState) -> Offset { min(file.size, file.allocated) }

fn between(before: FileState, after: FileState) -> Truncation? {
  claim (result == :shrank) == (after.size < before.size)

  // A file that grows and has no holes is never said to have been truncated.
  claim if before.size <= after.size <= after.allocated { result is none }

  if after.size < before.size { return :shrank }

  // File systems revise their count of blocks as they write data out, so a small fall means
  // nothing.
  if stored(after) < stored(before) / 2 { :hidden } else { none }
}

// Whether the file was truncated since the sample before.
pub fn at(history: History, sample: Int) -> Truncation? {
  require 0 <= sample < history.files.size

  if sample == 0 { none } else { between(history.files[sample - 1], history.files[sample]) }
}

// The earlier offset is the one to compare, since a write after the size was read puts the later
// one past it.
fn is_beyond_end(mode: Mode, reading: Reading, size: Offset) -> Bool {
  claim if mode.appends or not mode.writes() or reading.before <= size { not result }
  claim if mode.positioned and size < reading.before <= reading.after { result }

  // A writer that may have rewound into the file isn't accused.
  claim if reading.after < reading.before { not result }

  mode.positioned and not reading.went_back() and reading.before > size
}

// An unbroken run of samples at which a writer was beyond the end.
pub data Stranding { track: Size, first_sample: Int, last_sample: Int }

pub fn strandings(history: History) -> List<Stranding> {
  var found = List<Stranding>()
  for id, track in history.tracks {
    for index, reading in track.readings {
      sample = track.first_sample + index
      if not is_beyond_end(track.descriptor.mode, reading, history.files[sample].size) { continue }
      if found.last() is some(last) and last.track == id and last.last_sample == sample - 1 {
        found[found.size - 1].last_sample = sample
      } else {
        found.push(Stranding { track: id, first_sample: sample, last_sample: sample })
      }
    }
  }

  found
}
