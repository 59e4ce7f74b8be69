type Place = Int where 0 <= it <= 12

test "a SpanMap agrees with a value for each byte" (steps: List<(Place, Place)>) {
  var map = SpanMap.new<Int>()
  var model: List<Int?> = List.filled(12, none)
  for value, (a, b) in steps {
    span = Span.between(min(a, b), max(a, b)) else continue
    var found = List<Int?>()
    for piece in map.pieces(span) {
      expect piece.span.start == span.start + found.size
      found.grow_by(piece.span.end - piece.span.start, piece.value)
    }

    expect found == model[span.start..span.end]
    map.put(span, value)
    for byte in span.start..span.end { model[byte] = value }
  }
}
