// Takes samples of a file's size and of the descriptors that some processes hold on it.
import error
import file_details
import io
import system { Stat }
import tasks
import ./proc_text
import ./procfs
import ./readings { Descriptor, FileState, Pid, ProcessId, Reading, Sample }
import ./roster { Held, Roster, Scope }

const bytes_per_block = 512  // The unit of st_blocks.

// While ext4 flushes a file, st_blocks leaves out the blocks that are being flushed. That lasts up
// to about a millisecond, and a file that's synced after each write may soon be flushed again.
const flush_pause = 5ms
const max_retakes = 2

pub type Sampler {
  path: Path,
  identity: Stat,
  pub readonly roster: Roster,
  file: io.File,  // Held open, so that it can be followed through a rename or a removal.
  start: MonotonicTime,
  latest: FileState = FileState { time: 0s, size: 0, allocated: 0 },
}

// This goes by the inode alone, since on btrfs /proc/locks gives another device than stat does.
fn has_write_lease(path: Path) -> Bool {
  stat = io.stat(path) else return false
  locks = io.read("/proc/locks") catch io.Error { reason: :missing, .. } { return false }
  proc_text.write_leased_inodes(locks).has(stat.inode)
}

pub fn Sampler.open(path: Path, pids: [Pid], scope: Scope = :given) -> Sampler {
  if has_write_lease(path) {
    fail error.other("a process holds a write lease on the file, and opening it would signal them")
  }

  file = file_details.open_regular_file(path)
  Sampler {
    path,
    identity: file.stat(),
    roster: Roster(scope, pids),
    file,
    start: Clock.monotonic(),
  }
}

// Disk space that goes missing is only believed if it stays missing. Likewise a process that slips
// through one take may only be ending, or closing the file.
pub fn Sampler.sample(edit self) -> Sample {
  claim Roster.search.calls.size >= 1

  var sample = @read_sample()
  var slipped = @roster.slipped_through(sample), elusive = slipped
  for _ in 0..max_retakes {
    if slipped.is_empty() and not lost_space(@latest, sample.file) { break }
    _ = tasks.sleep(flush_pause)
    sample = @read_sample()
    slipped = @roster.slipped_through(sample)
    elusive = elusive.intersection(slipped)
  }

  @latest = sample.file
  asleep = @find_sleepers(sample)
  @roster.note_sample(sample, elusive, asleep)
  @settle_glimpses()
  Sample { ..sample, name_leads_elsewhere: @name_leads_elsewhere() }
}

// Looks for holders that the samples missed, and takes no readings.
pub fn Sampler.search_again(edit self) {
  _ = @roster.search(@identity)
  @settle_glimpses()
}

// A short job that was only just seen gets as long to end as a sample's retakes would give it.
fn Sampler.settle_glimpses(edit self) {
  for edit process in @roster.processes { process.settle_glimpse(is_last_chance: false) }
  if not @roster.processes.any(process => process.has_unsettled_glimpse()) { return }
  _ = tasks.sleep(flush_pause * max_retakes)
  for edit process in @roster.processes { process.settle_glimpse(is_last_chance: true) }
}

// A name that can't be followed, such as a loop of links, isn't seen to lead anywhere.
fn Sampler.name_leads_elsewhere(self) -> Bool {
  named = io.stat(@path) catch _ { return false }
  named is some(stat) and not stat.is_same_file(@identity)
}

fn lost_space(before: FileState, after: FileState) -> Bool {
  after.allocated < min(before.allocated, after.size)
    or (after.has_holes() and not before.has_holes())
}

fn Sampler.read_sample(edit self) -> Sample {
  // The slow search comes first, so that the offsets are read close together.
  found = @roster.search(@identity)
  first_pass = found.map(held => @roster.processes[held.owner].inspect(held.fd, @identity))
  file = @file_state()
  second_pass = found.map(held => @roster.processes[held.owner].inspect(held.fd, @identity))

  // A descriptor that was closed or replaced meanwhile has no reading in this sample, and nor has
  // one whose PID may have passed to another process.
  owners = Set.of(found.map(held => held.owner))
  names =
    Map.of_pairs(owners.filter_map(owner => (owner, try @roster.processes[owner].read_name())))
  var readings = Map<Descriptor, Reading>()
  for index, held in found {
    Held { owner, fd } = held
    name = names.get(owner) else continue
    before = first_pass[index] else continue
    after = second_pass[index] else continue
    edit process = @roster.processes[owner]
    if before.mode != after.mode or not process.holds(fd, @identity) { continue }
    process.note_name(name)
    descriptor = Descriptor { process: process.id(), fd, mode: after.mode }
    readings[descriptor] = Reading { before: before.offset, after: after.offset }
  }

  Sample { file, readings }
}

// The processes that are known to be asleep. That only matters while a writer is asleep behind the
// size, so this stops reading threads as soon as it's clear that none is.
//
// The order matters. If a write had grown the file when the size was read, and its process is
// asleep after that, then the write has ended, and an offset that's read later still has moved.
fn Sampler.find_sleepers(edit self, sample: Sample) -> Set<ProcessId> {
  behind = sample.writers_behind()
  if behind.is_empty() or @roster.has_unknown_processes() { return Set() }
  var owners = Map<ProcessId, Size>(), bystanders = List<ProcessId>()
  for owner, process in @roster.processes {
    if process.has_ended { continue }
    if process.is_bystander() {
      bystanders.push(process.id())
    } else if procfs.is_asleep(process.pid) {
      owners[process.id()] = owner
    } else if process.problem is not none {
      return Set()  // It may be writing through a descriptor that was missed, at any position.
    }
  }

  for (writer, offset) in behind {
    owner = owners.get(writer.process) else continue
    has_moved = @roster.processes[owner].inspect(writer.fd, @identity)?.offset != offset
    if has_moved { _ = owners.swap_remove(writer.process) }
  }

  // The bystanders come last, since there may be thousands, and they rarely turn out to matter.
  var asleep = Set.of(owners.keys())
  if behind.any(((writer, _)) => asleep.has(writer.process)) {
    asleep.extend(bystanders.filter(process => procfs.is_asleep(process.pid)))
  }

  asleep
}

fn Sampler.file_state(self) -> FileState {
  metadata = file_details.metadata_of(@file)
  FileState {
    time: Clock.monotonic() - @start,
    size: metadata.size,
    allocated: metadata.blocks * bytes_per_block,
  }
}
