// A model of Linux for tests: one file that remembers who wrote each byte, and the open file
// descriptions on it. It follows write(2) and truncate(2), and uses none of the analysis.
import ./histories { Snapshot, steady }
import ./history { History }
import ./readings { Mode }

pub type Byte = hole | original | by(position: Int)

data Position { mode: Mode, offset: Size }

pub type Kernel {
  pub readonly bytes: List<Byte>,
  pub readonly history: History = History(),
  // Each write over somebody else's byte, as the position that wrote and the offset.
  pub readonly overwritten: List<(Int, Int)> = [],
  pub readonly position_of: List<Int> = [],  // For each descriptor.
  positions: List<Position> = [],
}

pub fn Kernel.new(size: Size) -> Kernel { Kernel { bytes: List.filled(size, Byte.original) } }

pub fn Kernel.open(edit self, mode: Mode, offset: Size = 0) {
  @position_of.push(@positions.size)
  @positions.push(Position { mode, offset })
}

pub fn Kernel.dup(edit self, fd: Int) { @position_of.push(@position_of[fd]) }

pub fn Kernel.seek(edit self, fd: Int, offset: Size) {
  @positions[@position_of[fd]].offset = offset
}

pub fn Kernel.write(edit self, fd: Int, count: Size) {
  id = @position_of[fd]
  start = if @positions[id].mode is :append_only | :read_append {
    @bytes.size
  } else {
    @positions[id].offset
  }

  if @bytes.size < start + count { @bytes.grow_to(start + count, :hole) }
  for at in start..start + count {
    if @bytes[at] != :hole and @bytes[at] != :by(id) { @overwritten.push((id, at)) }
    @bytes[at] = :by(id)
  }

  @seek(fd, start + count)
}

// A process that isn't watched adds to the file.
pub fn Kernel.append_unseen(edit self, count: Size) { @bytes.grow_by(count, :original) }

pub fn Kernel.truncate(edit self, size: Size) { @bytes.truncate(size) }

// Samples are 100 ms apart and find the process asleep, and disk space is allocated by the byte.
pub fn Kernel.sample(edit self, times: Int = 1) {
  held = histories.descriptors(@position_of.map(id => @positions[id].mode))
  snapshot = Snapshot {
    size: @bytes.size,
    readings: @position_of.map(id => some(steady(@positions[id].offset))),
    allocated: @bytes.count(byte => byte != :hole),
    asleep: [histories.holder],
  }

  for _ in 0..times { histories.add(edit @history, held, snapshot, 100ms) }
}

pub fn Kernel.offset(self, fd: Int) -> Size { @positions[@position_of[fd]].offset }
