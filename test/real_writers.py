#!/usr/bin/env python3
"""Runs the built program against real writers, and checks its report against the file's bytes."""
import os
import re
import resource
import signal
import subprocess
import sys
import time
import unittest

from helpers import ME, PROGRAM, LogTest, contents, let_it_sample, section, state, wait_until


def ranges(report, title):
    found = re.findall(r"Bytes (\d+)-(\d+)", "\n".join(section(report, title)))
    return [(int(first), int(last) + 1) for first, last in found]


class RealWriters(LogTest):
    def open(self, flags=0, path=None):
        fd = os.open(path or self.log, os.O_WRONLY | os.O_CREAT | flags)
        self.addCleanup(os.close, fd)
        return fd

    def start(self, pids, samples, interval_ms=5):
        return super().start(pids, samples, interval_ms)

    def finish(self, tool, exit_code):
        report = tool.communicate(timeout=60)[0]
        self.assertEqual(tool.returncode, exit_code, report)
        return report

    def watch(self, *steps, exit_code, pid=ME):
        """Takes the steps in this process, with samples before and after each."""
        tool = self.start([pid], 20_000)
        for step in steps:
            let_it_sample(tool)
            step()
        let_it_sample(tool)
        tool.send_signal(signal.SIGINT)
        return self.finish(tool, exit_code)

    def test_overwritten_through_a_hard_link_and_a_rename(self):
        a = self.open()
        os.link(self.log, "link")
        b = self.open(path="link")
        report = self.watch(
            lambda: os.write(a, b"a" * 100),
            lambda: os.rename(self.log, "rotated"),
            lambda: os.write(b, b"b" * 60),
            exit_code=1,
        )
        self.assertEqual(contents("rotated"), b"b" * 60 + b"a" * 40)
        self.assertEqual(ranges(report, "Probably overwritten"), [(0, 60)])

    def test_a_rename_that_leaves_the_name_unused(self):
        self.open(os.O_APPEND)
        self.watch(lambda: os.rename(self.log, "renamed"), exit_code=0)

    def test_a_new_file_takes_the_name(self):
        self.open(os.O_APPEND)
        report = self.watch(lambda: os.rename(self.log, "old"), self.open, exit_code=3)
        self.assertIn("The name passed to another file, which wasn't watched (sample ", report)

    def test_the_name_is_a_link_that_is_pointed_elsewhere(self):
        self.open(os.O_APPEND, "monday")
        self.open(os.O_APPEND, "tuesday")
        os.symlink("monday", self.log)
        os.symlink(os.path.abspath("tuesday"), "next")
        report = self.watch(lambda: os.rename("next", self.log), exit_code=3)
        self.assertIn("The name passed to another file", report)

    def test_megabytes_of_zeros(self):
        fd = self.open()
        os.write(fd, b"x" * 3_000_000)
        report = self.watch(
            lambda: os.truncate(self.log, 0), lambda: os.write(fd, b"line\n"), exit_code=1
        )
        self.assertEqual(contents(self.log), bytes(3_000_000) + b"line\n")
        self.assertIn("was beyond the end after the truncation", report)
        self.assertEqual(ranges(report, "Probably zeros"), [(0, 3_000_000)])

    def test_truncated_and_regrown_between_samples(self):
        fd = self.open()
        os.write(fd, os.urandom(3_000_000))
        os.fsync(fd)
        tool = self.start([ME], 20_000)
        let_it_sample(tool)
        tool.send_signal(signal.SIGSTOP)
        wait_until(lambda: state(tool.pid) == b"T")
        os.truncate(self.log, 0)
        os.write(fd, b"line\n")
        tool.send_signal(signal.SIGCONT)
        let_it_sample(tool)
        tool.terminate()
        [(start, end)] = ranges(self.finish(tool, 1), "Probably zeros")
        self.assertEqual((start, end), (os.fstat(fd).st_blocks * 512, 3_000_000))

    def test_a_header_that_is_rewritten_after_a_trim(self):
        fd = self.open()
        report = self.watch(
            lambda: os.write(fd, b"x" * 1000),
            lambda: (os.lseek(fd, 0, os.SEEK_SET), os.ftruncate(fd, 900)),
            lambda: os.write(fd, b"h" * 100),
            exit_code=3,
        )
        self.assertEqual(ranges(report, "Possibly overwritten"), [(0, 100)])

    def write_after_emptying(self, offset, *writes):
        """Makes the writes, by a writer at the offset or an appender, between samples 2 and 3."""
        fds = {"writer": self.open(), "appender": self.open(os.O_APPEND)}
        os.write(fds["writer"], b"x" * offset)
        tool = self.start([ME], 3, interval_ms=2000)
        let_it_sample(tool, samples=1)
        os.truncate(self.log, 0)
        let_it_sample(tool, samples=1)
        for who, count in writes:
            os.write(fds[who], os.urandom(count))
        report = self.finish(tool, 1)
        return ranges(report, "Probably zeros"), ranges(report, "Probably overwritten")

    def test_zeros_that_an_appender_passes(self):
        writes = ("writer", 20), ("appender", 10), ("writer", 20)
        self.assertEqual(self.write_after_emptying(1_000_000, *writes)[0], [(0, 1_000_000)])

    def test_a_stretch_that_an_appender_fills_first(self):
        found = self.write_after_emptying(50_000, ("appender", 100_000), ("writer", 20))
        self.assertEqual(found, ([], [(50_000, 50_020)]))

    def busy_writers(self, fds):
        loop = "import os, signal\nsignal.alarm(60)\nwhile True: os.write(1, b'a line\\n')"
        pids = [self.spawn(sys.executable, "-c", loop, stdout=fd).pid for fd in fds]
        wait_until(lambda: all(os.lseek(fd, 0, os.SEEK_CUR) > 0 for fd in fds))
        return pids

    def test_busy_writers_that_share_a_position(self):
        report = self.finish(self.start(self.busy_writers([self.open()] * 2), 200), 0)
        self.assertIn("D1 seems to share one position with D2.", report)

    def test_independent_writers_in_lockstep(self):
        fds = [self.open(), self.open()]
        tool = self.start([ME], 2, interval_ms=2000)
        let_it_sample(tool, samples=1)
        for fd in fds:
            os.write(fd, b"ten bytes\n")
        self.assertIn("Only safe if they really share a position: D1, D2.", self.finish(tool, 0))

    def test_busy_appenders(self):
        pids = self.busy_writers([self.open(os.O_APPEND), self.open(os.O_APPEND)])
        self.finish(self.start(pids, 200), 0)

    def test_a_lone_writer_that_is_starved_of_its_core(self):
        core = min(os.sched_getaffinity(0))
        start = f"import os, signal\nsignal.alarm(60)\nos.sched_setaffinity(0, [{core}])\n"
        for _ in range(2):
            self.spawn(sys.executable, "-c", start + "while True: pass")
        fd = self.open()
        loop = "os.nice(19)\nwhile True: os.write(1, b'x' * 99 + b'\\n')"
        writer = self.spawn(sys.executable, "-c", start + loop, stdout=fd)
        wait_until(lambda: os.fstat(fd).st_size > 0)
        tool = self.start([writer.pid], 80, interval_ms=100)
        report = tool.communicate(timeout=60)[0]
        self.assertNotIn("Probably overwritten", report)
        self.assertIn(tool.returncode, (0, 3), report)  # It depends on where the writes stall.

    def writer_behind_a_line(self, wait):
        """Starts a writer at 40, and appends 9 bytes. Returns its id, and how to make it write 40."""
        code = (
            "import os, select, signal, sys\n"
            "signal.alarm(60)\n"
            "os.write(1, b'a' * 40)\n"
            f"while not select.select([0], [], [], {wait})[0]: pass\n"
            "os.write(1, b'b' * 40)\n"
            "signal.pause()"
        )
        fd = self.open()
        writer = self.spawn(sys.executable, "-c", code, stdout=fd)
        wait_until(lambda: os.lseek(fd, 0, os.SEEK_CUR) == 40)
        if wait is None:
            wait_until(lambda: state(writer.pid) == b"S")
        os.write(self.open(os.O_APPEND), b"job done\n")

        def cover():
            print(file=writer.stdin, flush=True)
            wait_until(lambda: os.lseek(fd, 0, os.SEEK_CUR) == 80)

        return writer.pid, cover

    def cover_after_a_second(self, wait, exit_code):
        pid, cover = self.writer_behind_a_line(wait)
        return self.watch(lambda: time.sleep(1), cover, exit_code=exit_code, pid=pid)

    def test_a_writer_that_slept_behind_a_line(self):
        report = self.cover_after_a_second(wait=None, exit_code=1)
        self.assertEqual(ranges(report, "Probably overwritten"), [(40, 49)])

    def test_a_writer_that_computed_behind_a_line(self):
        report = self.cover_after_a_second(wait=0, exit_code=3)
        self.assertEqual(ranges(report, "Possibly overwritten"), [(40, 49)])

    def test_a_line_that_only_one_sample_shows(self):
        pid, cover = self.writer_behind_a_line(wait=None)
        tool = self.start([pid], 2, interval_ms=2000)
        let_it_sample(tool, samples=1)
        cover()
        self.assertEqual(ranges(self.finish(tool, 3), "Possibly overwritten"), [(40, 49)])

    def test_a_sleeper_that_only_the_last_sample_shows_behind(self):
        fd = self.open()
        os.write(fd, b"a" * 40)
        writer = self.spawn("cat", stdout=fd)
        wait_until(lambda: state(writer.pid) == b"S")
        tool = self.start([writer.pid], 2, interval_ms=2000)
        let_it_sample(tool, samples=1)
        os.write(self.open(os.O_APPEND), b"job done\n")
        self.assertIn("D1 was at 40 and the size was 49 (sample 2).", self.finish(tool, 3))

    def test_a_lone_writer_that_naps_after_each_line(self):
        loop = (
            "import os, signal, time\n"
            "signal.alarm(60)\n"
            "while True: os.write(1, b'a line\\n'); time.sleep(0.0002)"
        )
        writer = self.spawn(sys.executable, "-c", loop, stdout=self.open())
        report = self.finish(self.start([writer.pid], 3000, interval_ms=1), 0)
        self.assertNotIn("overwritten", report)

    def test_a_process_whose_main_thread_has_exited(self):
        code = (
            "import ctypes, sys, threading\n"
            "threading.Thread(target=sys.stdin.read).start()\n"
            "ctypes.CDLL(None).pthread_exit(None)"
        )
        child = self.spawn(sys.executable, "-c", code, stdout=self.open())
        wait_until(lambda: state(child.pid) == b"Z")
        report = self.finish(self.start([child.pid], 2), 0)
        self.assertRegex(report, rf"D1 +{child.pid} .* 1 +write +1-2")

    def test_it_stops_when_the_processes_have_ended(self):
        child = self.spawn("cat", stdout=self.open())
        tool = self.start([child.pid], 20_000)
        let_it_sample(tool)
        child.kill()
        self.assertIn(f"{child.pid} ended while it was watched.", self.finish(tool, 0))

    def test_a_writer_with_a_lease_is_not_signalled(self):
        code = (
            "import fcntl, sys\n"
            "log = open(sys.argv[1], 'w')\n"
            "fcntl.fcntl(log, fcntl.F_SETLEASE, fcntl.F_WRLCK)\n"
            "print(flush=True)\n"
            "sys.stdin.read()"
        )
        child = self.spawn(sys.executable, "-c", code, self.log)
        child.stdout.readline()
        tool = subprocess.run([PROGRAM, self.log, str(child.pid), "-n", "1"], capture_output=True)
        child.communicate(timeout=60)
        self.assertEqual(child.returncode, 0)
        self.assertEqual(tool.returncode, 2)
        self.assertIn(b"holds a write lease", tool.stderr)

    def test_a_thousand_descriptors(self):
        hard_limit = resource.getrlimit(resource.RLIMIT_NOFILE)[1]
        resource.setrlimit(resource.RLIMIT_NOFILE, (hard_limit, hard_limit))
        for _ in range(1000):
            os.write(self.open(os.O_APPEND), b"line\n")
        report = self.finish(self.start([ME], 50), 0)
        self.assertIn("D1 is independent of D2-D1000.", report)


unittest.main()
