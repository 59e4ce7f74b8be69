// two-writers FILE PID...
import cli
import io
import ./readings { Pid }
import ./sampler { Sampler }

type Pids = List<Pid> where it.size > 0

// Finds processes that are set up to overwrite each other's output in FILE.
data Options { file: cli.File, pids: Pids }

Options is cli.Cli { file as "FILE", pids as "PID" }

fn run(path: Path, options: Options) -> u8 {
  var sampler = Sampler.open(path, options.pids)
  for descriptor, reading in sampler.sample().readings {
    Console.print("pid {descriptor.pid} fd {descriptor.fd} {descriptor.mode.label} {reading.after}")
  }

  0
}

fn main() -> u8 {
  options = cli.read<Options>("two-writers") catch e { return cli.report(e) }
  run(options.file.path(), options) catch e { io.report(2, "two-writers: {e}") }
}
