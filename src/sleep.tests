test "a log has the samples before the process started, those that were added, and no others" (
  first_possible: u8,
  sleeps: List<Bool>,
) {
  var log = SleepLog(first_possible)
  for index, is_asleep in sleeps {
    if is_asleep { log.add(first_possible + index) }
  }

  expected = List.filled(first_possible, true) + sleeps + [false]
  expect List.filled_by(expected.size, sample => log.has(sample)) == expected
}

test "an unbroken sleep takes one stretch, however long it is" {
  var log = SleepLog(3)
  for sample in 3..1000 { log.add(sample) }
  expect log.stretches == [Stretch { first: 0, last: 999 }]
}
