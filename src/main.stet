// two-writers FILE [PID...]
// two-writers --children FILE PID...
//
// Samples the descriptors that the processes hold on the file, and then reports on them.
import cli
import file_details
import io
import sockets
import ./history { History }
import ./readings { Pid }
import ./report
import ./roster { Scope }
import ./sampler { Sampler }
import ./slow_write_spec
import ./truncations
import ./verdicts

// Looking changes nothing. The limits in package.stet only go by how a file is opened, so they'd
// still allow a lock on it, which could hold up its writers.
claim never uses files except [
  file_details.open_regular_file,
  file_details.metadata_of,
  io.File.stat,
  io.stat,
  io.exists,
  io.read,
  io.list_names,
]

// Opening a file makes the kernel signal whoever holds a write lease on it, which may kill them.
claim before file_details.open_regular_file(path) { sampler.has_write_lease(path) returned false }

type SampleCount = Int where it >= 1
type Interval = Duration where it > 0s, "must be more than 0"

// Finds processes that are set up to overwrite each other's output in FILE.
data Options {
  file: cli.File,
  pids: List<Pid>,             // the processes to watch; with none, every process
  samples: SampleCount = 50,   // how many samples to take; Ctrl-C reports early
  interval: Interval = 100ms,  // how long to wait between samples
  readings: Bool,              // also print every reading
  children: Bool,              // also watch the descendants of each PID
} where not (children and pids.is_empty()), "--children needs at least one PID"

Options is cli.Cli {
  file as "FILE", pids as "PID", samples as "-n --samples", interval as "-i --interval"
}

fn Options.scope(self) -> Scope {
  if @pids.is_empty() { :everyone } else if @children { :descendants } else { :given }
}

// One search can miss a process that's moving the file from one descriptor to another.
const min_searches = 10

// Stops early at a signal, or once no process is left.
fn watch(
  edit sampler: Sampler,
  samples: SampleCount,
  interval: Interval,
  signals: sockets.SignalQueue,
) -> History {
  // However few the samples, the descriptors are searched for at least ten times.
  claim if succeeds { roster.Roster.search.calls.size >= 10 }

  var history = History()
  loop {
    invariant roster.Roster.search.calls.size >= history.files.size

    history.add(sampler.sample())
    if history.files.size == samples or sampler.roster.has_ended() { break }

    if signals.next(wait: interval) is not none { break }
  }

  for searches in history.files.size..min_searches {
    invariant roster.Roster.search.calls.size >= searches

    sampler.search_again()
  }

  history.set_sleep(sampler.roster.sleep_of_listed())
  history
}

fn run(path: Path, options: Options) -> u8 {
  var sampler = Sampler.open(path, options.pids, options.scope())
  history = sockets.receive_signals([:int, :term], signals => {
    watch(edit sampler, options.samples, options.interval, signals)
  })

  findings = verdicts.examine(history, sampler.roster.is_incomplete())
  text = report.describe(history, sampler.roster, findings, options.readings)
  io.with_stdout(add => add(text))
  findings.verdict().exit_code
}

fn main() -> u8 {
  // Writers that all append never get exit code 1.
  claim if result == 1 {
    any watch returned history { not verdicts.all_append_or_read(history) }
  }

  // A writer that was beyond the end always does, unless the report couldn't be printed.
  claim every watch returned history {
    every id in 0..history.tracks.size {
      every sample in 0..history.files.size {
        if truncations.was_beyond_end(history, id, sample) { result is 1 | 2 }
      }
    }
  }

  // A run only gets exit code 0 if it watched a writer, and the name never led to another file.
  claim every watch returned history {
    if result == 0 { verdicts.watched_the_log(history) }
  }

  // It never does if a writer was last seen asleep behind the end.
  claim every watch returned history {
    every track in history.tracks {
      if slow_write_spec.last_seen_asleep_behind(history, track) { result != 0 }
    }
  }

  // Nor does it if a process may have been missed.
  claim if result == 0 { roster.Roster.is_incomplete returned false }

  options = cli.read<Options>("two-writers") catch e { return cli.report(e) }
  run(options.file.path(), options) catch e { io.report(2, "two-writers: {e}") }
}
