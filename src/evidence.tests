import ./kernel { Kernel }

// The first descriptor goes 20, 30, 40, and the second goes 15, 30, 35.
fn two_writers(first_mode: Mode) -> History {
  var kernel = Kernel(20)
  kernel.open(first_mode, 20)
  kernel.open(:write_only, 15)
  kernel.sample()
  for count in [15, 5] {
    kernel.write(0, 10)
    kernel.write(1, count)
    kernel.sample()
  }

  kernel.history
}

fn overwrite(history: History, writer: Size, sample: Size) -> Overwrite? {
  victim = try Move.into(history, 1 - writer, sample)
  Overwrite.supported(
    Span { start: 0, end: 99 },
    try Move.into(history, writer, sample),
    :written(victim),
  )
}

test "a range is cut down to its readings, and joins the next one" {
  history = two_writers(:write_only)
  first = overwrite(history, 1, 1) else panic("no range")
  second = overwrite(history, 1, 2) else panic("no range")
  expect first.span == Span { start: 20, end: 30 } and second.span == Span { start: 30, end: 35 }

  both = first.joined(second) else panic("not joined")
  expect both.span == Span { start: 20, end: 35 }
  expect (both.writer.from, both.writer.to) == (15, 35)
  expect second.joined(first) is none
}

test "an appender's move supports no range" {
  expect overwrite(two_writers(:append_only), 0, 1) is none
}
