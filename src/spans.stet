// Ranges of a file's bytes, and a map that remembers a value for each range.
import sorted { SortedMap }
import ./readings { Offset }

// From `start` up to but not including `end`.
pub data Span { start: Offset, end: Offset } where start < end

pub fn Span.between(start: Offset, end: Offset) -> Span? {
  if start < end { Span { start, end } } else { none }
}

pub fn Span.within(self, start: Offset, end: Offset) -> Span? {
  Span.between(max(@start, start), min(@end, end))
}

pub data Extent<T> { span: Span, value: T }

// The extents never overlap.
pub type SpanMap<T> { by_end: SortedMap<Int, Extent<T>> }

pub fn SpanMap.new<T>() -> SpanMap<T> { SpanMap { by_end: SortedMap.new() } }

// Gives `span` a value, in place of any that its bytes had.
pub fn SpanMap.put<T: Plain>(edit self, span: Span, value: T) {
  for extent in @overlapping(span) {
    _ = @by_end.remove(extent.span.end)
    if Span.between(extent.span.start, span.start) is some(left) { @insert(left, extent.value) }
    if Span.between(span.end, extent.span.end) is some(right) { @insert(right, extent.value) }
  }

  @insert(span, value)
}

// Cuts `span` into consecutive pieces, each with its value if it has one.
pub fn SpanMap.pieces<T: Plain>(self, span: Span) -> List<Extent<T?>> {
  var pieces = List<Extent<T?>>(), done = span.start
  for extent in @overlapping(span) {
    piece = Span { start: max(extent.span.start, span.start), end: min(extent.span.end, span.end) }
    if Span.between(done, piece.start) is some(gap) {
      pieces.push(Extent { span: gap, value: none })
    }

    pieces.push(Extent { span: piece, value: extent.value })
    done = piece.end
  }

  if Span.between(done, span.end) is some(gap) { pieces.push(Extent { span: gap, value: none }) }
  pieces
}

// In the order of their offsets.
pub fn SpanMap.extents<T: Plain>(self) -> List<Extent<T>> { @by_end.values() }

fn SpanMap.insert<T: Plain>(edit self, span: Span, value: T) {
  _ = @by_end.put(span.end, Extent { span, value })
}

fn SpanMap.overlapping<T: Plain>(self, span: Span) -> List<Extent<T>> {
  var found = List<Extent<T>>()
  for entry in @by_end.iter().greater_than(span.start) {
    if entry.value.span.start >= span.end { break }
    found.push(entry.value)
  }

  found
}
