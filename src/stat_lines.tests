// Writes the stat file of a process or a thread, for the tests that fake /proc. See proc(5).

pub const exiting_flag = 4
pub const kernel_thread_flag = 0x20_0000

pub fn stat_line(
  id: Int,
  name: Str,
  state: Str = "S",
  parent: Int = 1,
  flags: Int = 0,
  thread_count: Int = 1,
  start_time: Int = 500,
) -> Text {
  head = "{id} ({name}) {state} {parent} 1 1 0 -1 {flags}"
  "{head} 0 0 0 0 0 0 0 0 20 0 {thread_count} 0 {start_time} 0\n"
}
