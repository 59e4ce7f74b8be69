// two-writers FILE PID...
import cli
import ./readings { Pid }

type Pids = List<Pid> where it.size > 0

// Finds processes that are set up to overwrite each other's output in FILE.
data Options { file: cli.File, pids: Pids }

Options is cli.Cli { file as "FILE", pids as "PID" }

fn main() -> u8 {
  _ = cli.read<Options>("two-writers") catch e { return cli.report(e) }
  0
}
