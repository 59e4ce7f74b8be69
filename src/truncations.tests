import ./kernel { Kernel }

fn file(size: Offset, allocated: Offset) -> FileState { FileState { time: 0s, size, allocated } }

test "a truncation shows in the size, or else in the disk space" {
  expect between(file(100, 4096), file(99, 4096)) == :shrank
  expect between(file(900_000, 901_120), file(900_050, 4096)) == :hidden
}

test "the disk space has to fall by more than half" {
  expect between(file(8000, 8000), file(8000, 4000)) is none
  expect between(file(8000, 8000), file(8000, 3999)) == :hidden
}

test "space that's freed late, or was only reserved, isn't a truncation" {
  expect between(file(0, 901_120), file(900_050, 4096)) is none
  expect between(file(5000, 1_000_000), file(5000, 8192)) is none
}

test "only a writer that doesn't append is left beyond the end, each time until it writes" {
  var kernel = Kernel(50)
  for mode in [Mode.append_only, Mode.read_only, Mode.write_only] { kernel.open(mode, 50) }
  kernel.open(:write_only, 10)  // This one is left exactly at the end.
  kernel.sample()
  kernel.truncate(10)
  kernel.sample(2)
  kernel.write(2, 5)
  kernel.sample()
  kernel.truncate(10)
  kernel.sample()
  expect strandings(kernel.history) == [
    Stranding { track: 2, first_sample: 1, last_sample: 2 },
    Stranding { track: 2, first_sample: 4, last_sample: 4 },
  ]
}
