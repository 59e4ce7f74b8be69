// Ranges of a file's bytes, and a map that remembers a value for each range.
import sorted { SortedMap }
import ./readings { Offset }

// From `start` up to but not including `end`.
pub data Span { start: Offset, end: Offset } where start < end

pub fn Span.between(start: Offset, end: Offset) -> Span? {
  if start < end { Span { start, end } } else { none }
}

pub fn Span.within(self, start: Offset, end: Offset) -> Span? {
  Span.between(max(@start, start), min(@end, end))
}

pub data Extent<T> { span: Span, value: T }

// The extents never overlap.
pub type SpanMap<T> { by_end: SortedMap<Int, Extent<T>> }
  claim @by_end.is_valid()

// Whether any bytes have the value.
pub spec fn SpanMap.has<T: Plain>(self, value: T) -> Bool {
  any entry in @by_end.entries() { identical(entry.value.value, value) }
}

pub fn SpanMap.new<T: Plain>() -> SpanMap<T> {
  claim every value: T { not result.has(value) }

  SpanMap { by_end: SortedMap.new() }
}

// Gives `span` a value, in place of any that its bytes had.
pub fn SpanMap.put<T: Plain>(edit self, span: Span, value: T) {
  // It holds no value but this one and those that it had.
  claim every held: T {
    if @has(held) { identical(held, value) or (old self).has(held) }
  }

  @remove(span)
  @insert(span, value)
}

// Leaves the bytes of `span` with no value.
pub fn SpanMap.remove<T: Plain>(edit self, span: Span) {
  claim every held: T {
    if @has(held) { (old self).has(held) }
  }

  for extent in @overlapping(span) {
    _ = @by_end.remove(extent.span.end)
    if Span.between(extent.span.start, span.start) is some(left) { @insert(left, extent.value) }
    if Span.between(span.end, extent.span.end) is some(right) { @insert(right, extent.value) }
  }
}

// Cuts `span` into consecutive pieces, each with its value if it has one.
pub fn SpanMap.pieces<T: Plain>(self, span: Span) -> List<Extent<T?>> {
  claim every piece in result {
    if piece.value is some(value) { @has(value) }
  }

  var pieces = List<Extent<T?>>(), done = span.start
  for extent in @overlapping(span) {
    piece = Span { start: max(extent.span.start, span.start), end: min(extent.span.end, span.end) }
    if Span.between(done, piece.start) is some(gap) {
      pieces.push(Extent { span: gap, value: none })
    }

    pieces.push(Extent { span: piece, value: extent.value })
    done = piece.end
  }

  if Span.between(done, span.end) is some(gap) { pieces.push(Extent { span: gap, value: none }) }
  pieces
}

// In the order of their offsets.
pub fn SpanMap.extents<T: Plain>(self) -> List<Extent<T>> {
  claim every extent in result { @has(extent.value) }

  @by_end.values()
}

fn SpanMap.insert<T: Plain>(edit self, span: Span, value: T) {
  _ = @by_end.put(span.end, Extent { span, value })
}

fn SpanMap.overlapping<T: Plain>(self, span: Span) -> List<Extent<T>> {
  claim every extent in result { @has(extent.value) }

  var found = List<Extent<T>>()
  for entry in @by_end.iter().greater_than(span.start) {
    if entry.value.span.start >= span.end { break }
    found.push(entry.value)
  }

  found
}
