// Finds truncations, and the writers that are left beyond the end of the file.
import ./history { History }
import ./readings { FileState, Mode, Offset, Reading }

pub type Truncation =
  | shrank
  | hidden  // A writer restored the size before the next sample, but the disk space is gone.

// Space that's reserved past the end holds none of the file.
fn stored(file: FileState) -> Offset { min(file.size, file.allocated) }

fn between(before: FileState, after: FileState) -> Truncation? {
  claim (result == :shrank) == (after.size < before.size)

  // A file that grows and has no holes is never said to have been truncated.
  claim if before.size <= after.size <= after.allocated { result is none }

  if after.size < before.size { return :shrank }

  // File systems revise their count of blocks as they write data out, so a small fall means
  // nothing.
  if stored(after) < stored(before) / 2 { :hidden } else { none }
}

// Whether the file was truncated since the sample before.
pub fn at(history: History, sample: Int) -> Truncation? {
  require 0 <= sample < history.files.size

  if sample == 0 { none } else { between(history.files[sample - 1], history.files[sample]) }
}

// The earlier offset is the one to compare, since a write after the size was read puts the later
// one past it.
fn is_beyond_end(mode: Mode, reading: Reading, size: Offset) -> Bool {
  claim if mode.appends or not mode.writes() or reading.before <= size { not result }
  claim if mode.positioned and size < reading.before <= reading.after { result }

  // A writer that may have rewound into the file isn't accused.
  claim if reading.after < reading.before { not result }

  mode.positioned and not reading.went_back() and reading.before > size
}

// An unbroken run of samples at which a writer was beyond the end.
pub data Stranding { track: Size, first_sample: Int, last_sample: Int }

// The rule in terms of the readings alone, for the claims.
pub spec fn was_beyond_end(history: History, id: Int, sample: Int) -> Bool {
  history.tracks.get(id) is some(track)
    and track.descriptor.mode is :write_only | :read_write
    and track.at(sample) is some(reading)
    and history.files.get(sample) is some(file)
    and file.size < reading.before <= reading.after
}

// The writer was beyond the end at every sample of the run.
pub spec fn Stranding.is_in(self, history: History) -> Bool {
  @first_sample <= @last_sample
    and was_beyond_end(history, @track, @first_sample)
    and every sample in @first_sample..=@last_sample { was_beyond_end(history, @track, sample) }
}

spec fn covers(runs: [Stranding], id: Int, sample: Int) -> Bool {
  any run in runs {
    run.track == id and run.first_sample <= sample <= run.last_sample
  }
}

// A writer is in one of the runs at exactly the samples at which it was beyond the end.
pub spec fn are_strandings_of(runs: [Stranding], history: History) -> Bool {
  (every run in runs { run.is_in(history) }) and every id in 0..history.tracks.size {
    every sample in 0..history.files.size {
      if was_beyond_end(history, id, sample) { covers(runs, id, sample) }
    }
  }
}

pub fn strandings(history: History) -> List<Stranding> {
  claim are_strandings_of(result, history)

  var found = List<Stranding>()
  for id, track in history.tracks {
    invariant every run in found { run.is_in(history) }
    invariant every done in 0..id {
      every at in 0..history.files.size {
        if was_beyond_end(history, done, at) { covers(found, done, at) }
      }
    }

    for index, reading in track.readings {
      invariant every done in 0..=id {
        every at in 0..history.files.size {
          if was_beyond_end(history, done, at) and (done < id or at < track.first_sample + index) {
            covers(found, done, at)
          }
        }
      }

      sample = track.first_sample + index
      if not is_beyond_end(track.descriptor.mode, reading, history.files[sample].size) { continue }
      if found.last() is some(last) and last.track == id and last.last_sample == sample - 1 {
        found[found.size - 1].last_sample = sample
      } else {
        found.push(Stranding { track: id, first_sample: sample, last_sample: sample })
      }
    }
  }

  found
}
