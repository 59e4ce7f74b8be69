// Linux grows a file before it advances the writer's offset. So a size that's a little ahead of a
// writer may only be its own unfinished write, and it takes other signs to trust it.
import ./evidence { Move }
import ./history { History, Track }
import ./positions { Peer, Relations }
import ./slow_write_spec {
  is_logged_asleep, last_seen_asleep_behind, may_share, rules_out_own_write, slept_behind,
}

// Linux pauses a heavy writer in the middle of a write for up to 200 ms at a time. One that has to
// wait for a core or the disk can take longer.
const longest_write_pause = 250ms

pub type Likelihood = probable | possible

table likelihood(was_steady: Bool, was_asleep: Bool) -> Likelihood? {
  true  | true  => :probable
  false | false => none
  _     | _     => :possible
}

// How likely it is that the size before a write was someone else's bytes.
pub fn judge_size_ahead_of(
  history: History,
  write: Move,
  edit relations: Relations,
) -> Likelihood? {
  proved require write.is_step_forward_in(history) and relations.are_of(history)
  claim relations.are_of(history)
  claim if result == :probable {
    rules_out_own_write(
      history,
      history.tracks[write.track],
      write.from_sample,
      history.files[write.from_sample].size,
    )
  }

  sample = write.from_sample
  file = history.files[sample]

  // It may have truncated the file as it rewound, after the size was read.
  if history.tracks[write.track].at(sample) is some(start) and start.went_back() { return none }
  is_still_behind = write.to < file.size
  if is_still_behind or has_writer_at_end(history, sample) { return :probable }
  since = size_since(history, sample)
  was_steady = file.time - history.files[since].time >= longest_write_pause
  likelihood(was_steady, slept_behind_size(history, write.track, since, sample, edit relations))
}

fn has_writer_at_end(history: History, sample: Size) -> Bool {
  history.open_at(sample).any(id => {
    track = history.tracks[id]
    track.descriptor.mode.writes() and track.at(sample)?.before == history.files[sample].size
  })
}

// The writers that don't append, and were still short of the file's end at their last sample.
pub fn left_behind(history: History) -> List<Size> {
  claim every id in result {
    history.tracks.get(id) is some(track) and track.descriptor.mode is :write_only | :read_write
  }

  claim every id, track in history.tracks {
    if last_seen_asleep_behind(history, track) { result.has(id) }
  }

  var behind = List<Size>()
  for id, track in history.tracks {
    if not track.descriptor.mode.positioned { continue }
    if stayed_behind(history, track) or was_left_asleep_behind(history, id) { behind.push(id) }
  }

  behind
}

// Whether the size was past the track's last offset for longer than a write is taken to pause, or
// else for the whole run until then. It may have been its own long write, so it's only a doubt.
fn stayed_behind(history: History, track: Track) -> Bool {
  last = track.end_sample() - 1
  reading = track.readings[last - track.first_sample]
  if reading.went_back() { return false }
  for file in reverse history.files[..=last] {
    if file.size <= reading.after { return false }
    if history.files[last].time - file.time >= longest_write_pause { break }
  }

  true
}

// However new the size was at the writer's last sample, it then wasn't an unfinished write.
fn was_left_asleep_behind(history: History, writer: Size) -> Bool {
  require writer < history.tracks.size
  claim if last_seen_asleep_behind(history, history.tracks[writer]) { result }

  last = history.tracks[writer].end_sample() - 1
  var relations = Relations()
  slept_behind_size(history, writer, last, last, edit relations)
}

// Whether one of the samples from `first` to `last`, which all have the same size, showed it ahead
// of the writer while nobody was writing at the writer's position.
fn slept_behind_size(
  history: History,
  writer: Size,
  first: Size,
  last: Size,
  edit relations: Relations,
) -> Bool {
  proved require writer < history.tracks.size and history.tracks[writer].at(last) is not none
  proved require first <= last and has_one_size(history, first, last) and relations.are_of(history)
  claim relations.are_of(history)
  claim if result {
    any seen in 0..=last {
      slept_behind(history, history.tracks[writer], seen, history.files[last].size)
    }
  }

  claim if last_seen_asleep_behind(history, history.tracks[writer]) {
    result or last != history.tracks[writer].end_sample() - 1
  }

  track = history.tracks[writer]
  naps = naps_behind(history, track, max(first, track.first_sample), last)
  spec ends_asleep = last == track.end_sample() - 1 and last_seen_asleep_behind(history, track)
  prove if ends_asleep { naps.has(last) } by { prove may_share(track, track, last) }
  if naps.is_empty() { return false }

  // A descriptor may have had the position if it hadn't been told apart at any sample that showed
  // the size. One sample isn't enough to go by, since it can miss one that's being written through.
  since = max(size_since(history, last), track.first_sample)
  others = open_during(history, since, last)
  for done, nap in naps {
    invariant if ends_asleep { not naps[..done].has(last) }

    if sharers_slept(history, writer, others, nap, edit relations) { return true }
  }

  false
}

// Those of the samples at which the writer was behind the size and its own process was asleep.
fn naps_behind(history: History, writer: Track, first: Size, last: Size) -> List<Size> {
  claim every sample: Size {
    result.has(sample)
      == (first <= sample <= last
        and writer.at(sample) is some(reading)
        and history.files.get(sample) is some(file)
        and reading.before <= reading.after < file.size
        and is_logged_asleep(history, writer.descriptor.process, sample))
  }

  var naps = List<Size>()
  for sample in first..last + 1 {
    is_behind = writer.readings[sample - writer.first_sample].is_behind(history.files[sample].size)
    if is_behind and history.was_asleep(writer.descriptor.process, sample) { naps.push(sample) }
  }

  naps
}

// Sleep is looked up first, since comparing two descriptors can take every reading of theirs.
fn sharers_slept(
  history: History,
  writer: Size,
  others: [Peer],
  sample: Size,
  edit relations: Relations,
) -> Bool {
  proved require writer < history.tracks.size and relations.are_of(history)
  proved require every other in others {
    other.track < history.tracks.size
      and history.tracks[other.track].at(other.sample) is not none
      and history.tracks[writer].at(other.sample) is not none
  }

  claim relations.are_of(history)
  claim result == every other in others {
    if may_share(history.tracks[other.track], history.tracks[writer], other.sample) {
      is_logged_asleep(history, history.tracks[other.track].descriptor.process, sample)
    }
  }

  for other in others {
    if history.was_asleep(history.tracks[other.track].descriptor.process, sample) { continue }
    if not relations.are_apart_by(history, other.track, writer, other.sample) { return false }
  }

  true
}

// The tracks that were open at any of these samples, each with the first at which it was.
fn open_during(history: History, first: Size, last: Size) -> List<Peer> {
  claim every peer in result {
    first <= peer.sample <= last
      and history.tracks.get(peer.track) is some(track)
      and track.at(peer.sample) is not none
  }

  claim every id, track in history.tracks {
    if first < track.end_sample() and max(first, track.first_sample) <= last {
      result.has(Peer { track: id, sample: max(first, track.first_sample) })
    }
  }

  var open = List<Peer>()
  for sample in first..last + 1 {
    for track in history.open_at(sample) {
      if sample == max(first, history.tracks[track].first_sample) {
        open.push(Peer { track, sample })
      }
    }
  }

  open
}

// The sample at which the size last changed, as of this one.
fn size_since(history: History, sample: Size) -> Size {
  require sample < history.files.size
  claim result <= sample and has_one_size(history, result, sample)
  claim result == 0 or history.files[result - 1].size != history.files[sample].size

  var since = sample
  while since > 0 and history.files[since - 1].size == history.files[sample].size { since -= 1 }
  since
}

spec fn has_one_size(history: History, first: Int, last: Int) -> Bool {
  every sample in first..=last {
    history.files.get(sample)?.size == history.files.get(last)?.size
  }
}
