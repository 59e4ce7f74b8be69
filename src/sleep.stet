// When a process was known not to be in the middle of a write. That counts as asleep, whether it
// was sleeping or stopped, had ended, or hadn't yet started.
//
// Any process may go on to share a writer's position, and then its earlier sleep matters too. So
// each one keeps its own log, which is dropped with it if it ends without being listed. The history
// only gets the logs of those that were listed.

// The samples from `first` to `last`, by their indexes.
pub data Stretch { first: Int, last: Int } where first <= last

pub type SleepLog { pub readonly stretches: List<Stretch> = [] }
  // The stretches are in order, and don't overlap.
  claim every later in 0..@stretches.size {
    every at in 0..later { @stretches[at].last < @stretches[later].first }
  }

// For a process that's known not to have started before the sample `first_possible`.
pub fn SleepLog.new(first_possible: Int = 0) -> SleepLog {
  if first_possible <= 0 { return SleepLog {} }
  SleepLog { stretches: [Stretch { first: 0, last: first_possible - 1 }] }
}

pub fn SleepLog.add(edit self, sample: Size) {
  require @stretches.is_empty() or @stretches[@stretches.size - 1].last < sample

  if @stretches.last()?.last == sample - 1 {
    @stretches[@stretches.size - 1].last = sample
  } else {
    @stretches.push(Stretch { first: sample, last: sample })
  }
}

// A busy writer's log can have a stretch for every other sample, so this is a binary search.
pub fn SleepLog.has(self, sample: Int) -> Bool {
  claim result == any stretch in @stretches { stretch.first <= sample <= stretch.last }

  index = @stretches.partition_point(stretch => stretch.last < sample)
  @stretches.get(index) is some(stretch) and stretch.first <= sample
}
