// Works out which new bytes each appender wrote between two samples. Its offset only shows where
// its last write ended, so the start has to be inferred.
import ./evidence { Move }
import ./history { History }
import ./readings { Offset }
import ./spans { Extent, Span }

// A stretch this long would show in the file's disk space if it had been left as a hole.
const long_stretch = 16_384

// Each appender is credited with the new bytes back to where another writer stopped, since it may
// have waited for those. `writes` has one move for each position that doesn't append.
pub fn credit(history: History, sample: Size, moves: [Move], writes: [Move]) -> List<Extent<Move>> {
  claim every extent in result { moves.has(extent.value) }

  appends = moves.filter(move => move.mode.appends).sorted_by(move => move.to)
  furthest = appends.last() else return []
  bounds = bounds_at(history, sample, writes, furthest.to)
  var credits = List<Extent<Move>>(), credited_to = 0
  for append in appends {
    if Span.between(max(credited_to, bounds.start_of(append)), append.to) is some(span) {
      credits.push(Extent { span, value: append })
    }

    credited_to = append.to
  }

  credits
}

// What limits how far back the appenders' bytes can go.
data Bounds {
  earliest: Offset,
  awaited: List<Move>,  // The writes that may have come before an appender's.
  trusts_earlier_offset: Bool = true,
}

fn Bounds.start_of(self, append: Move) -> Offset {
  var start = @earliest
  if @trusts_earlier_offset and append.from < append.to { start = max(start, append.from) }
  for write in @awaited {
    if write.to < append.to { start = max(start, write.to) }
  }

  start
}

// If a writer skipped a stretch and an appender moved past it, the offsets can be the same
// whichever got there first. But the disk space shows whether a long stretch is a hole.
fn bounds_at(history: History, sample: Size, writes: [Move], furthest: Offset) -> Bounds {
  old_end = history.files[sample - 1].size
  passed = evidence.skipped_stretches(history, sample)
    .map(zeros => zeros.span)
    .filter(span => span.end - span.start >= long_stretch and span.end < furthest)
  stretch_end = passed.map(span => span.end).max()
    else return Bounds { earliest: old_end, awaited: copy writes }

  // The writer was first, so the appenders wrote nothing in the stretch.
  if history.files[sample].has_holes() {
    return Bounds { earliest: stretch_end, awaited: copy writes }
  }

  // An appender filled it first. So it didn't wait for the writers that skipped, and its earlier
  // offset may predate a truncation.
  awaited = writes.filter(write => write.from <= old_end)
  Bounds { earliest: old_end, awaited, trusts_earlier_offset: false }
}
