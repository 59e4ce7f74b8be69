import ./histories
import ./readings { Mode }

data Held { is_stderr: Bool, appends: Bool, reading: Reading }

fn sample_of(held: [Held]) -> Sample {
  readings = Map.of(held, one => {
    mode: Mode = if one.appends { :append_only } else { :write_only }
    (histories.descriptor(mode, fd: if one.is_stderr { 2 } else { 1 }), one.reading)
  })

  Sample { file: FileState { time: 0s, size: 0, allocated: 0 }, readings }
}

test "the tracks hold exactly the readings that were taken" (steps: List<List<Held>>) {
  samples = steps.map(held => sample_of(held))
  var history = History()
  for sample in samples { history.add(sample) }

  for index, sample in samples {
    kept = history.tracks.filter_map(track => (track.descriptor, try track.at(index)))
    expect kept.size == sample.readings.size and Map.of_pairs(kept) == sample.readings
    expect history.open_at(index).map(id => history.tracks[id].descriptor) == sample.readings.keys()
  }
}

test "a gap or a change of mode starts a new track" {
  plain = Held { is_stderr: false, appends: false, reading: Reading { before: 0, after: 0 } }
  steps: List<List<Held>> = [[plain], [plain], [], [plain], [Held { ..plain, appends: true }]]
  var history = History()
  for held in steps { history.add(sample_of(held)) }
  expect history.tracks.map(track => (track.first_sample, track.end_sample()))
    == [(0, 2), (3, 4), (4, 5)]
}
