import ./histories
import ./readings { Mode, Offset }

fn busy(readings: [(Offset, Offset)], mode: Mode = :write_only, first_sample: Size = 0) -> Track {
  Track {
    descriptor: histories.descriptor(mode),
    first_sample,
    readings: readings.map(((before, after)) => Reading { before, after }),
  }
}

fn calm(offsets: [Offset], mode: Mode = :write_only, first_sample: Size = 0) -> Track {
  busy(offsets.map(offset => (offset, offset)), mode, first_sample)
}

test "equal offsets only seem shared once they move" {
  expect relation(calm([5, 5, 5]), calm([5, 5, 5])) == :undecided
  expect relation(calm([5, 5, 9]), calm([5, 5, 9])) == :shared(2)
  expect relation(calm([5, 0]), calm([5, 0])) == :shared(1)
}

test "one sample apart outweighs moving together" {
  expect relation(calm([0, 5, 10, 15]), calm([0, 5, 5, 15])) == :independent(2)
}

test "equal steps at different offsets are independent" {
  expect relation(calm([0, 5]), calm([100, 105])) == :independent(0)
}

test "different modes are independent, even in step" {
  expect relation(calm([0, 5]), calm([0, 5], :append_only)) == :independent(0)
}

test "a position that moves while it's read is still one position" {
  expect relation(busy([(10, 30), (500, 520)]), busy([(20, 40), (510, 530)])) == :shared(1)
  expect relation(busy([(90, 0)]), busy([(5, 5)])) == :undecided
}

test "only the samples in which both were open count" {
  expect relation(calm([0, 5]), calm([5, 9], first_sample: 1)) == :undecided
  expect relation(calm([0, 5, 9]), calm([5, 9], first_sample: 1)) == :shared(2)
  expect relation(calm([0, 5]), calm([0, 5], first_sample: 2)) == :not_concurrent
}
