// What one look at the file and its descriptors yields.

pub type Pid = Int where 1 <= it <= 0x7fff_ffff  // The positive values of pid_t.
pub type Offset = Int where 0 <= it

// How a descriptor was opened. A mode is `positioned` if its writes land at the descriptor's
// offset, and it `appends` if they land at the end of the file, wherever the offset is.
pub table Mode | label: Str    | positioned: Bool | appends: Bool {
  no_access    | "no access"   | false            | false
  read_only    | "read"        | false            | false
  write_only   | "write"       | true             | false
  read_write   | "read+write"  | true             | false
  append_only  | "append"      | false            | true
  read_append  | "read+append" | false            | true
}

claim every mode: Mode { not (mode.positioned and mode.appends) }

pub fn Mode.writes(self) -> Bool { @positioned or @appends }

// Linux's open flags, which are the same on x86, Arm and RISC-V.
const o_accmode = 0o3
const o_append = 0o2000
const o_path = 0o10000000

pub fn Mode.of_flags(flags: u32) -> Mode {
  claim if (flags & 0o2000) != 0 { not result.positioned } else { not result.appends }

  // A descriptor that writes is never taken for one that doesn't, nor the other way around.
  claim (result.positioned or result.appends)
    == ((flags & 0o3) is 1 | 2 and (flags & 0o10000000) == 0)

  if (flags & o_path) != 0 { return :no_access }
  appends = (flags & o_append) != 0
  match flags & o_accmode {
    0 => :read_only
    1 => if appends { :append_only } else { :write_only }
    2 => if appends { :read_append } else { :read_write }
    else => :no_access
  }
}

// The start time tells a process from a later one that reuses its PID.
pub data ProcessId { pid: Pid, start_time: u64 = 0 }

pub data Descriptor { process: ProcessId, fd: Int, mode: Mode }

// Writers keep running while they're sampled, so each offset is read twice: once before the file's
// size and once after it. Unless it went back, it lay between the two when the size was read.
pub data Reading { before: Offset, after: Offset }

// If so, it doesn't say where the offset was meanwhile, which may have been lower than either.
pub fn Reading.went_back(self) -> Bool { @after < @before }

// Whether the size was ahead of the offset, and still was once it had been read.
pub fn Reading.is_behind(self, size: Offset) -> Bool { not @went_back() and @after < size }

// The file at one sample. `time` counts from the run's start, and `allocated` is its disk space.
pub data FileState { time: Duration, size: Offset, allocated: Offset }

// Small files can be stored in their inode, with no blocks at all.
const smallest_hole = 4096

pub fn FileState.has_holes(self) -> Bool { @size - @allocated >= smallest_hole }

pub data Sample {
  file: FileState,
  readings: Map<Descriptor, Reading>,
  name_leads_elsewhere: Bool = false,  // The name that the file was given by leads to another.
}

pub fn Sample.holders(self) -> Set<ProcessId> {
  Set.of(@readings.map((descriptor, _) => descriptor.process))
}

// The writers that don't append and are short of the size, each with its offset.
pub fn Sample.writers_behind(self) -> List<(Descriptor, Offset)> {
  @readings.filter_map((descriptor, reading) => {
    is_behind = descriptor.mode.positioned and reading.is_behind(@file.size)
    if is_behind { (descriptor, reading.after) } else { none }
  })
}
