// Every reading of a run. Samples and tracks are known by their indexes here.
import ./readings { Descriptor, FileState, ProcessId, Reading, Sample }
import ./sleep { SleepLog }

// One descriptor over an unbroken run of samples. If it's missing from a sample or changes its
// mode, it may have been reopened, so it starts a new track.
pub data Track { descriptor: Descriptor, first_sample: Size, readings: List<Reading> }

// The sample after its last.
pub fn Track.end_sample(self) -> Int {
  claim every sample: Int {
    (@at(sample) is not none) == (@first_sample <= sample < result)
  }

  @first_sample + @readings.size
}

pub fn Track.at(self, sample: Int) -> Reading? {
  claim if @first_sample <= sample < @first_sample + @readings.size {
    result == @readings[sample - @first_sample]
  } else {
    result is none
  }

  if sample < @first_sample { none } else { @readings.get(sample - @first_sample) }
}

pub type History {
  pub readonly files: List<FileState> = [],  // One for each sample.
  pub readonly sleep: Map<ProcessId, SleepLog> = Map(),
  pub readonly tracks: List<Track> = [],
  pub readonly name_passed_at: Size? = none,  // When the name first led to another file.
  open_tracks: List<List<Size>> = [],         // Those with a reading, for each sample.
  latest_track: Map<Descriptor, Size> = Map(),
}
  // Each track has a reading, and none for a sample that wasn't taken.
  claim every track in @tracks { track.first_sample < track.end_sample() <= @files.size }

  // No track is left out of a sample at which it has a reading.
  claim @open_tracks.size == @files.size
  claim every id, track in @tracks {
    every sample in track.first_sample..track.end_sample() { @open_tracks[sample].has(id) }
  }

  // Nor is one listed at any other.
  claim every sample, open in @open_tracks {
    every id in open {
      @tracks.get(id) is some(track) and track.at(sample) is not none
    }
  }

  // A descriptor's latest track is its own.
  claim every descriptor, id in @latest_track { @tracks.get(id)?.descriptor == descriptor }

  // Tracks are in the order they began.
  claim every later in 0..@tracks.size {
    every id in 0..later { @tracks[id].first_sample <= @tracks[later].first_sample }
  }

pub fn History.new() -> History { History {} }

pub fn History.add(edit self, sample: Sample) {
  // Two processes' readings never join: a track keeps its descriptor, and only gains that one's.
  claim every id, track in old @tracks { @tracks.get(id)?.descriptor == track.descriptor }
  claim every track in @tracks {
    if track.at(old @files.size) is some(reading) {
      sample.readings.get(track.descriptor) == reading
    }
  }

  if sample.name_leads_elsewhere and @name_passed_at is none { @name_passed_at = @files.size }
  var open = List<Size>()
  for descriptor, reading in sample.readings {
    if @latest_track.get(descriptor) is some(id) and @tracks[id].end_sample() == @files.size {
      @tracks[id].readings.push(reading)
      open.push(id)
    } else {
      @latest_track[descriptor] = @tracks.size
      open.push(@tracks.size)
      @tracks.push(Track { descriptor, first_sample: @files.size, readings: [reading] })
    }
  }

  @open_tracks.push(open)
  @files.push(sample.file)
}

pub fn History.set_sleep(edit self, take logs: Map<ProcessId, SleepLog>) { @sleep = logs }

pub fn History.was_asleep(self, process: ProcessId, sample: Int) -> Bool {
  @sleep.get(process) is some(log) and log.has(sample)
}

pub fn History.open_at(self, sample: Int) -> [Size] {
  claim every id, track in @tracks {
    if track.at(sample) is not none { result.has(id) }
  }

  claim every id in result {
    @tracks.get(id) is some(track) and track.at(sample) is not none
  }

  @open_tracks[sample]
}
