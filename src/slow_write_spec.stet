// What it takes to tell a size that's ahead of a writer from its own slow write, in terms of the
// readings alone. These are only for the claims, and mustn't call slow_writes.stet, which they
// judge.
import ./history { History, Track }
import ./positions { told_apart }
import ./readings { ProcessId }

// While a write is unfinished, its offset hasn't moved, nobody has reached the size that it made,
// and its thread is awake. The readings show that one of those wasn't so.
pub spec fn rules_out_own_write(history: History, writer: Track, sample: Int, size: Int) -> Bool {
  (writer.at(sample) is some(from)
      and writer.at(sample + 1) is some(to)
      and from.after < to.after < size)
    or (any track in history.tracks {
      track.descriptor.mode is not :no_access | :read_only and track.at(sample)?.before == size
    })
    or any seen in 0..=sample { slept_behind(history, writer, seen, size) }
}

// The sample showed the size ahead of the writer, and each process was asleep that had a descriptor
// which hadn't been told apart from it. That includes its own.
pub spec fn slept_behind(history: History, writer: Track, sample: Int, size: Int) -> Bool {
  history.files.get(sample)?.size == size
    and writer.at(sample) is some(reading)
    and reading.before <= reading.after < size
    and every track in history.tracks {
      if may_share(track, writer, sample) {
        is_logged_asleep(history, track.descriptor.process, sample)
      }
    }
}

// The writer's last sample showed the size ahead of it, and found each process asleep that may have
// had its position at any sample that showed that size.
pub spec fn last_seen_asleep_behind(history: History, writer: Track) -> Bool {
  last = writer.first_sample + writer.readings.size - 1
  writer.descriptor.mode is :write_only | :read_write
    and history.files.get(last) is some(file)
    and writer.at(last) is some(reading)
    and reading.before <= reading.after < file.size
    and every sample in 0..=last {
      every track in history.tracks {
        if history.files[sample].size == file.size and may_share(track, writer, sample) {
          is_logged_asleep(history, track.descriptor.process, last)
        }
      }
    }
}

pub spec fn is_logged_asleep(history: History, process: ProcessId, sample: Int) -> Bool {
  history.sleep.get(process) is some(log)
    and any stretch in log.stretches { stretch.first <= sample <= stretch.last }
}

pub spec fn may_share(track: Track, writer: Track, sample: Int) -> Bool {
  track.at(sample) is not none
    and writer.at(sample) is not none
    and every earlier in track.first_sample..=sample { not told_apart(track, writer, earlier) }
}
