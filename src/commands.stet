// Turns a process's arguments into the one line that the report shows.

const max_chars = 200
const max_bytes_per_char = 4

// Each argument ends with a NUL, and a program that rewrites them may pad them with more.
pub fn from_cmdline(cmdline: [u8]) -> Text {
  last = cmdline.find_last_where(byte => byte != 0) else return ""

  // The arguments can take megabytes, and are read at every sample.
  start = cmdline[..=last].first_items((max_chars + 1) * max_bytes_per_char)
  command = printable(start.utf8_lossy().replace("\u{0}", " "))
  if command.char_count() > max_chars { "{command.first_chars(max_chars)}..." } else { command }
}

pub fn printable(text: Str) -> Text {
  var shown = ""
  for char in text.chars {
    shown.push_char(if char.is_unsafe_to_print() { '?' } else { char })
  }

  shown
}
