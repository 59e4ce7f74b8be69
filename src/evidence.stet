// Suspected ranges, each with the readings behind it. Only this module can make one, so its claims
// hold for every range that's reported.
import ./history { History }
import ./positions { never_open_together, told_apart }
import ./readings { Mode, Offset }
import ./slow_write_spec { rules_out_own_write }
import ./spans { Span }
import ./truncations

// One descriptor's offset at two samples.
pub type Move {
  pub readonly track: Size,
  pub readonly mode: Mode,
  pub readonly from_sample: Size,
  pub readonly from: Offset,
  pub readonly to_sample: Size,
  pub readonly to: Offset,
}
  claim @from_sample < @to_sample

// How the track moved since the sample before, if it did.
pub fn Move.into(history: History, track: Size, sample: Size) -> Move? {
  require track < history.tracks.size and sample >= 1
  claim if result is some(move) { move.is_in(history) and move.to_sample == sample }
  claim if result is some(move) { move.from_sample == sample - 1 and move.from != move.to }

  from = (try history.tracks[track].at(sample - 1)).after
  to = (try history.tracks[track].at(sample)).after
  if from == to { return none }
  mode = history.tracks[track].descriptor.mode
  Move { track, mode, from_sample: sample - 1, from, to_sample: sample, to }
}

pub spec fn Move.is_in(self, history: History) -> Bool {
  history.tracks.get(@track) is some(track)
    and track.descriptor.mode == @mode
    and track.at(@from_sample)?.after == @from
    and track.at(@to_sample)?.after == @to
}

// It went forward, from one sample to the next.
pub spec fn Move.is_step_forward_in(self, history: History) -> Bool {
  @is_in(history) and @from < @to and @to_sample == @from_sample + 1
}

// Whether its descriptor was known to have another position than `earlier`'s by the time it ended.
pub spec fn Move.is_apart_from(self, earlier: Move, history: History) -> Bool {
  history.tracks.get(earlier.track) is some(a)
    and history.tracks.get(@track) is some(b)
    and (never_open_together(a, b)
      or any sample in a.first_sample..=@to_sample { told_apart(a, b, sample) })
}

fn Move.joined(self, later: Move) -> Move? {
  claim every history: History {
    if result is some(move) and @is_in(history) and later.is_in(history) { move.is_in(history) }
  }

  if later.track != @track or later.to_sample < @to_sample { return none }
  Move { ..self, to_sample: later.to_sample, to: later.to }
}

// Why a range is thought to have held something.
pub type Victim =
  | written(Move)                         // Another descriptor was seen writing it.
  | existing(sample: Size, size: Offset)  // The file was already that long.

pub spec fn Victim.is_in(self, history: History) -> Bool {
  match self {
    :written(other) => other.is_in(history)
    :existing(sample, size) => history.files.get(sample)?.size == size
  }
}

pub type Overwrite {
  pub readonly span: Span,
  pub readonly writer: Move,
  pub readonly victim: Victim,
  // The two took turns between the same samples, so some of the range may be the writer's own.
  pub readonly is_partial: Bool,
}
  // A writer that appends is never accused.
  claim @writer.mode.positioned and not @writer.mode.appends

  // The range lies within what its readings show.
  claim @writer.from <= @span.start and @span.end <= @writer.to
  claim match @victim {
    :written(other) => other.track != @writer.track
      and @span.end <= other.to
      and (other.mode.appends or other.from <= @span.start)
    :existing(sample, size) => sample <= @writer.from_sample and @span.end <= size
  }

// Every reading that it cites was taken.
pub spec fn Overwrite.is_in(self, history: History) -> Bool {
  @writer.is_in(history) and @victim.is_in(history)
}

// Its victim was seen writing, but may have had the same position as its writer.
pub spec fn Overwrite.blames_own_output(self, history: History) -> Bool {
  @victim is :written(other) and not @writer.is_apart_from(other, history)
}

// It cites a size that may have been an unfinished write at its writer's own position.
pub spec fn Overwrite.blames_slow_write(self, history: History) -> Bool {
  @victim is :existing(sample, size)
    and history.tracks.get(@writer.track) is some(writer)
    and not rules_out_own_write(history, writer, sample, size)
}

// The part of `suspect` that the readings support.
pub fn Overwrite.supported(suspect: Span, writer: Move, victim: Victim) -> Overwrite? {
  claim if result is some(overwrite) { overwrite.writer == writer and overwrite.victim == victim }

  if not writer.mode.positioned { return none }
  covered = try suspect.within(writer.from, writer.to)
  span = match victim {
    :written(other) if other.track == writer.track => return none

    // An appender jumps to the end before it writes, so its earlier offset isn't a bound.
    :written(other) => try covered.within(if other.mode.appends { 0 } else { other.from }, other.to)
    :existing(sample, _) if sample > writer.from_sample => return none
    :existing(_, size) => try covered.within(0, size)
  }

  is_partial =
    victim is :written(other) and other.mode.appends and other.to_sample > writer.from_sample
  Overwrite { span, writer, victim, is_partial }
}

// One range for both, if `later` carries on from this one with the same descriptors.
pub fn Overwrite.joined(self, later: Overwrite) -> Overwrite? {
  claim if result is some(both) {
    both.span.start == @span.start
      and @span.end == later.span.start
      and both.span.end == later.span.end
  }

  claim every history: History {
    if result is some(both) and @is_in(history) and later.is_in(history) { both.is_in(history) }
  }

  claim every history: History {
    if result is some(both) and both.blames_own_output(history) { @blames_own_output(history) }
  }

  if @span.end != later.span.start or @is_partial != later.is_partial { return none }
  victim: Victim = match (@victim, later.victim) {
    (:written(first), :written(second)) => :written(try first.joined(second))
    (:existing(_, size), :existing(_, _)) if later.span.end <= size => @victim
    else => return none
  }

  span = Span { start: @span.start, end: later.span.end }
  Overwrite { span, writer: try @writer.joined(later.writer), victim, is_partial: @is_partial }
}

// Bytes that a writer skipped by writing beyond the end, between `sample - 1` and `sample`.
pub type Zeros {
  pub readonly span: Span,
  pub readonly track: Size,
  pub readonly sample: Size,
  pub readonly from: Offset,
  pub readonly to: Offset,
  pub readonly new_size: Offset,
  // Where the file ended before the write: the earlier size or, if it was truncated between the
  // same samples, the disk space that was left.
  pub readonly old_end: Offset,
  pub readonly follows_truncation: Bool,
}
  // The range lies within what its readings show.
  claim @old_end <= @span.start and @span.end <= @from and @from < @to and @from < @new_size

// Every reading that it cites was taken, and its writer doesn't append.
pub spec fn Zeros.is_in(self, history: History) -> Bool {
  history.tracks.get(@track) is some(track)
    and history.files.get(@sample - 1) is some(earlier)
    and history.files.get(@sample) is some(later)
    and track.descriptor.mode.positioned
    and track.at(@sample - 1)?.before == @from
    and track.at(@sample)?.after == @to
    and later.size == @new_size
    and @old_end == if @follows_truncation { later.allocated } else { earlier.size }
}

fn Zeros.left_by(history: History, track: Size, sample: Size) -> Zeros? {
  require track < history.tracks.size and 1 <= sample < history.files.size
  claim if result is some(zeros) {
    zeros.track == track and zeros.sample == sample and zeros.is_in(history)
  }

  if not history.tracks[track].descriptor.mode.positioned { return none }

  earlier = try history.tracks[track].at(sample - 1)
  if earlier.went_back() { return none }

  // The offset that was read after the size may have passed it by an ordinary write.
  from = earlier.before
  to = (try history.tracks[track].at(sample)).after
  file = history.files[sample]
  if to <= from or file.size <= from { return none }
  follows_truncation = truncations.at(history, sample) is not none
  old_end = if follows_truncation { file.allocated } else { history.files[sample - 1].size }
  span = try Span.between(old_end, from)
  Zeros { span, track, sample, from, to, new_size: file.size, old_end, follows_truncation }
}

// The stretches that writers skipped on the way to the sample. They all start at the same byte.
pub fn skipped_stretches(history: History, sample: Size) -> List<Zeros> {
  claim every zeros in result { zeros.is_in(history) }

  history.open_at(sample).filter_map(track => Zeros.left_by(history, track, sample))
}

pub fn Zeros.part(self, span: Span) -> Zeros {
  require @span.start <= span.start and span.end <= @span.end
  claim result == Zeros { ..self, span }

  Zeros { ..self, span }
}
