// A file that was trimmed looks like one that was emptied and refilled between two samples. So
// bytes that a truncation may have spared may still be the output of whoever wrote them before it.
import ./evidence { Move }
import ./history { History }
import ./positions { Relations }
import ./readings { Offset }
import ./spans { Extent, Span, SpanMap }

// Who was last seen to write each byte that lies below every size since.
pub type Spared { writes: SpanMap<Move> }

pub fn Spared.new() -> Spared { Spared { writes: SpanMap.new() } }

// `written` is what was seen to be written since any earlier truncation.
pub fn Spared.note_truncation(edit self, written: [Extent<Move>], new_size: Offset) {
  for extent in written { @writes.put(extent.span, extent.value) }
  if Span.between(new_size, Int.max_value()) is some(cut) { @writes.remove(cut) }
}

// Cuts `span` into consecutive pieces, each with whether it may be the output of the write's own
// position.
pub fn Spared.own_pieces(
  self,
  history: History,
  span: Span,
  write: Move,
  edit relations: Relations,
) -> List<Extent<Bool>> {
  proved require relations.are_of(history)
  claim relations.are_of(history)

  var pieces = List<Extent<Bool>>()
  for piece in @writes.pieces(span) {
    may_be_own =
      piece.value is some(earlier) and was_at_position(history, earlier, write, edit relations)
    pieces.push(Extent { span: piece.span, value: may_be_own })
  }

  pieces
}

// One move stands for all the descriptors that then had its position, even if they've parted since.
fn was_at_position(
  history: History,
  earlier: Move,
  write: Move,
  edit relations: Relations,
) -> Bool {
  proved require relations.are_of(history)

  was_open = history.tracks[write.track].first_sample <= earlier.from_sample
  sample = if was_open { earlier.to_sample } else { write.to_sample }
  not relations.are_apart_by(history, earlier.track, write.track, sample)
}
