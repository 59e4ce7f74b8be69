test from_cmdline {
  ""                                    => ""
  "\u{0}\u{0}"                          => ""
  "python3\u{0}export.py\u{0}a\nb\u{0}" => "python3 export.py a?b"
  "sh\u{0}\u{0}x\u{0}"                  => "sh  x"
  "nginx: worker\u{0}\u{0}\u{0}"        => "nginx: worker"
  "\t\u{1b}[2J\u{7f}\u{9b}\u{202e}é"    => "??[2J???é"
}

test "a command is cut beyond 200 characters, however many bytes each takes" {
  char = each("x", "é", "\u{1f69a}")
  count = each(199, 200, 201, 5000)
  expect from_cmdline(char.repeat(count) + "\u{0}")
    == if count <= 200 { char.repeat(count) } else { char.repeat(200) + "..." }
}

test "no bytes make a command that could control the terminal" (cmdline: List<u8>) {
  command = from_cmdline(cmdline)
  expect not command.has_controls() and command.char_count() <= 203
}
