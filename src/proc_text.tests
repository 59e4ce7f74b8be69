fn mode_of(flags: Str) -> Mode? { parse_fdinfo("pos:\t0\nflags:\t{flags}\n")?.mode }

test "fdinfo gives the offset, the mode and the inode" {
  expect parse_fdinfo("pos:\t5000000000\nflags:\t0102001\nmnt_id:\t32\nino:\t99\n")
    == FdInfo { offset: 5_000_000_000, mode: :append_only, inode: 99 }
  expect parse_fdinfo("pos:\t0\nflags:\t01\nmnt_id:\t32\n")
    == FdInfo { offset: 0, mode: :write_only, inode: none }
}

test "only the access mode, O_APPEND and O_PATH decide the mode" {
  expect mode_of("0100000") == :read_only
  expect mode_of("0102000") == :read_only
  expect mode_of("02100001") == :write_only
  expect mode_of("0104002") == :read_write
  expect mode_of("02102001") == :append_only
  expect mode_of("0102002") == :read_append
  expect mode_of("010000000") == :no_access
  expect mode_of("0100003") == :no_access
}

test "damaged fdinfo is refused" {
  text = each("", "pos:\t1\n", "pos:\t1\nflags:\t9\n", "pos:\t9223372036854775808\nflags:\t1\n")
  expect parse_fdinfo(text) is none
}

test "a process's name can't shift the fields of its stat" (name: Text, is_exiting: Bool) {
  flags = if is_exiting { 4194372 } else { 4194368 }
  text = "85 (a) Z ({name}) S 84 85 27 0 -1 {flags} 686 104 0 66 0 0 4098 106 20 0 1 0 45840 52\n"
  expect parse_stat(text) == TaskStat {
    name: "a) Z ({name}",
    activity: :asleep,
    parent: 84,
    start_time: 45840,
    is_exiting,
    is_kernel_thread: false,
    thread_count: 1,
  }
}

test "a stat that's cut short is refused" {
  expect parse_stat(each("", "85 (bash", "85 (bash) S 84 85")) is none
}

test "of the locks, only write leases that still stand are listed" {
  locks = """
    1: POSIX  ADVISORY  WRITE 750 fe:00:11 0 EOF
    2: LEASE  ACTIVE    WRITE 751 fe:00:12 0 EOF
    3: LEASE  ACTIVE    READ 751 fe:00:13 0 EOF
    4: LEASE  BREAKING  READ 751 fe:00:14 0 EOF
    4: -> LEASE  BREAKER   WRITE 755 <none>:0 0 EOF
    5: DELEG  ACTIVE    WRITE 752 103:02:15 0 EOF

    """
  expect write_leased_inodes(locks) == [12, 15]
}
