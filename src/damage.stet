// Replays a history one sample at a time, keeping a map of who last wrote each byte, to find what
// was probably lost. An offset that moves forward is taken for a write.
import ./appends
import ./evidence { Move, Overwrite, Victim, Zeros }
import ./history { History }
import ./positions { Relations }
import ./slow_writes
import ./spans { Extent, Span, SpanMap }
import ./trims { Spared }
import ./truncations

pub data Damage {
  overwrites: List<Overwrite> = [],
  possible_overwrites: List<Overwrite> = [],  // These accuse nobody.
  zeros: List<Zeros> = [],
}

pub fn Damage.accuses_anyone(self) -> Bool { not (@overwrites.is_empty() and @zeros.is_empty()) }

// Every range cites only readings that were taken.
pub spec fn Damage.is_in(self, history: History) -> Bool {
  (every overwrite in @overwrites { overwrite.is_in(history) })
    and (every overwrite in @possible_overwrites { overwrite.is_in(history) })
    and every zeros in @zeros { zeros.is_in(history) }
}

pub spec fn Damage.blames_own_output(self, history: History) -> Bool {
  any overwrite in @overwrites { overwrite.blames_own_output(history) }
}

pub spec fn Damage.blames_slow_write(self, history: History) -> Bool {
  any overwrite in @overwrites { overwrite.blames_slow_write(history) }
}

type Content = written(Move) | hole(Zeros)

spec fn Content.is_in(self, history: History) -> Bool {
  match self {
    :written(move) => move.is_in(history)
    :hole(zeros) => zeros.is_in(history)
  }
}

// Overwritten ranges, in which each joins its writer's last if it carries on from that.
type Ranges {
  all: List<Overwrite> = [],
  latest: Map<Size, Size> = Map(),  // By track, where the range that its next may join is in `all`.
}

fn Ranges.add(edit self, overwrite: Overwrite) {
  track = overwrite.writer.track
  if @latest.get(track) is some(index) and @all[index].joined(overwrite) is some(both) {
    @all[index] = both
  } else {
    @latest[track] = @all.size
    @all.push(overwrite)
  }
}

// No later range will join one of these.
fn Ranges.close(edit self) { @latest = Map() }

type Replay {
  history: read History,
  contents: SpanMap<Content> = SpanMap.new(),  // Since the last truncation.
  spared: Spared = Spared(),
  relations: Relations = Relations(),
  probable: Ranges = Ranges {},
  possible: Ranges = Ranges {},
  zeros: List<Zeros> = [],
}
  claim every overwrite in @probable.all { is_accusation_in(overwrite, @history) }
  claim every overwrite in @possible.all { overwrite.is_in(@history) }
  claim every zeros in @zeros { zeros.is_in(@history) }
  claim @relations.are_of(@history)

  claim every content: Content {
    if @contents.has(content) { content.is_in(@history) }
  }

spec fn is_accusation_in(overwrite: Overwrite, history: History) -> Bool {
  overwrite.is_in(history)
    and not overwrite.blames_own_output(history)
    and not overwrite.blames_slow_write(history)
}

pub fn find(history: History) -> Damage {
  claim result.is_in(history)
  claim not result.blames_own_output(history)
  claim not result.blames_slow_write(history)

  var replay = Replay { history }
  for sample in 1..history.files.size { replay.advance_to(sample) }
  replay.close_contents()
  Damage {
    overwrites: replay.probable.all,
    possible_overwrites: replay.possible.all,
    zeros: replay.zeros,
  }
}

fn Replay.advance_to(edit self, sample: Size) {
  moves = @history.open_at(sample).filter_map(track => Move.into(@history, track, sample))
  writes = @distinct_writes(moves)
  if truncations.at(@history, sample) is none {
    @record_holes(sample)
    for append in appends.credit(@history, sample, moves, writes) {
      @contents.put(append.span, :written(append.value))
    }

    for write in writes { @record_write(write) }
  } else {
    @spared.note_truncation(@written_extents(), @history.files[sample].size)
    @close_contents()
    @record_holes(sample)

    // There's no telling which of these came before the truncation, so none is accused.
    for write in writes {
      span = Span.between(write.from, min(write.to, @history.files[sample].size)) else continue
      @contents.put(span, :written(write))
    }
  }
}

fn Replay.written_extents(self) -> List<Extent<Move>> {
  @contents.extents().filter_map(extent => {
    :written(move) = extent.value else return none
    Extent { span: extent.span, value: move }
  })
}

// Reports the holes that nobody was seen to fill, and starts again with an empty map.
fn Replay.close_contents(edit self) {
  for extent in replace(edit @contents, SpanMap.new()).extents() {
    if extent.value is :hole(zeros) { @zeros.push(zeros.part(extent.span)) }
  }

  @probable.close()
  @possible.close()
}

// The furthest goes first, so that each stretch is put down to the writer that's just after it.
fn Replay.record_holes(edit self, sample: Size) {
  holes = evidence.skipped_stretches(@history, sample)
  for hole in holes.sorted_by(zeros => -zeros.span.end) { @contents.put(hole.span, :hole(hole)) }
}

// One forward move for each position that doesn't append. Whoever started furthest on probably
// reached any common bytes first, and so comes first.
fn Replay.distinct_writes(edit self, moves: [Move]) -> List<Move> {
  claim every write in result { moves.has(write) and write.from <= write.to }

  var writes = List<Move>()
  for move in moves {
    if not move.mode.positioned or move.to < move.from { continue }
    if writes.all(other => @is_from_another_position(other, move)) { writes.push(move) }
  }

  writes.sorted_by(write => -write.from)
}

fn Replay.is_from_another_position(edit self, earlier: Move, move: Move) -> Bool {
  claim result == move.is_apart_from(earlier, @history)

  @relations.are_apart_by(@history, earlier.track, move.track, move.to_sample)
}

fn Replay.record_write(edit self, write: Move) {
  proved require write.is_step_forward_in(@history)

  span = Span { start: write.from, end: write.to }
  for piece in @contents.pieces(span) {
    match piece.value {
      some(:written(other)) if @is_from_another_position(other, write) => {
        @probable.add(Overwrite.supported(piece.span, write, :written(other)) else continue)
      }
      some(_) => {}  // Its own output, or a hole.
      none => @record_existing_bytes(piece.span, write)
    }
  }

  @contents.put(span, :written(write))
}

// Nobody was seen to write `span` since any truncation, so only the size can show that it held
// something.
fn Replay.record_existing_bytes(edit self, span: Span, write: Move) {
  proved require write.is_step_forward_in(@history)

  victim = Victim.existing(write.from_sample, @history.files[write.from_sample].size)
  whole = Overwrite.supported(span, write, victim) else return
  by_size = slow_writes.judge_size_ahead_of(@history, write, edit @relations) else return
  for piece in @spared.own_pieces(@history, whole.span, write, edit @relations) {
    overwrite = Overwrite.supported(piece.span, write, victim) else continue
    may_be_own = piece.value
    if by_size is :probable and not may_be_own {
      @probable.add(overwrite)
    } else {
      @possible.add(overwrite)
    }
  }
}
