// Runs the tool on the simulated machine, and takes its report apart.
import sim
import server/scenarios { CommandResult, run_command, start_command }
import ./machine { open_file, set_offset, set_process, set_size }

// Process 71 has to be a child of 70.
pub fn each_way() -> Str { each("/log 70 71", "--children /log 70", "/log") }

// Waits until halfway between the first two samples of a run with `-i 1s`.
pub fn wait_for_first_sample() { scenarios.wait(500ms) }

// Runs the tool, and calls `step` after each sample but the last, with its number.
pub fn watch_steps(arguments: Str, samples: Int, step: fn(Int)) -> CommandResult {
  tool = start_command("{arguments} -n {samples} -i 1s")
  wait_for_first_sample()
  for sample in 1..samples {
    step(sample)
    scenarios.wait(1s)
  }

  exit_code = tool.wait_for_exit(1m) else panic("the tool didn't end")
  CommandResult { exit_code, stdout: tool.stdout(), stderr: tool.stderr() }
}

// Runs the tool on two processes. Each step is the file's size and their offsets at one sample.
pub fn watch_pair(flags: (Str, Str), steps: [(Size, Int, Int)]) -> CommandResult {
  set_process(70, "dispatch")
  set_process(71, "tracker")
  open_file(70, 1, "/log", flags.0, steps[0].1)
  open_file(71, 1, "/log", flags.1, steps[0].2)
  set_size(steps[0].0)
  watch_steps("/log 70 71", steps.size, done => {
    (size, first, second) = steps[done]
    set_size(size)
    set_offset(70, 1, flags.0, first)
    set_offset(71, 1, flags.1, second)
  })
}

// More than any test here makes for one sample, even with retakes and extra searches.
pub const file_operations = 300

pub fn each_operation() -> Int { each(1..=file_operations) }

// The one that first follows a link of the first given process.
pub const first_glimpse = 9

// Makes the change just before one of the tool's file operations during `run`, or else after it.
pub fn change_during<T>(run: fn() -> T, operation: Int, change: fn()) -> T {
  (outcome, changed) = sim.pause_at_file_operation(operation, 1m, () => run(), _ => change())
  if operation == 1 { expect changed is not none }
  if operation == file_operations { expect changed is none }
  if changed is none { change() }
  outcome
}

// Runs the tool for one sample, and makes the change just before one of its file operations.
pub fn sample_during(arguments: Str, operation: Int, change: fn()) -> CommandResult {
  change_during(() => run_command("{arguments} -n 1"), operation, change)
}

pub fn section(outcome: CommandResult, title: Str) -> List<Text> {
  (_, some(rest)) = outcome.stdout.cut_text("\n{title}\n") else return []
  rest.cut_text("\n\n").0.lines().map(line => "{line.trim_start()}")
}

// Each row of "Descriptors", with one space between its cells.
pub fn rows(outcome: CommandResult) -> List<Text> {
  section(outcome, "Descriptors")[1..].map(line => line.words().list().join(" "))
}

pub fn listed_pids(outcome: CommandResult) -> List<Int> {
  rows(outcome).filter_map(row => (try row.words().get(1)).to_int())
}

// The report without its first line, which says how long the run took.
pub fn findings_of(stdout: Str) -> Text { stdout.lines()[1..].join("\n") }

// The whole outcome of a run whose given processes are all missing.
pub fn report_on_missing(pids: [Int], size: Int) -> CommandResult {
  missing = pids.map(pid => "{pid} couldn't be fully examined: no such process is running")
  CommandResult {
    exit_code: 3,
    stdout: """
      1 sample over 0.0s. Size {size} -> {size}.

      Descriptors
        None was found on the file.

      Processes
        {missing.join("\n  ")}

      Verdict
        No writer was found on the file.
        Some descriptors may have been missed.
        Inconclusive.

      """,
  }
}
