"""What the scripts share. This file has no #! line, so it isn't run as a script itself."""
import os
import re
import subprocess
import time
import unittest

PROGRAM = os.environ["PROGRAM"]
ME = os.getpid()


def wait_until(condition):
    deadline = time.monotonic() + 60
    while not condition():
        assert time.monotonic() < deadline, "timed out"
        time.sleep(0.005)


def contents(path):
    with open(path, "rb") as file:
        return file.read()


def state(pid):
    return contents(f"/proc/{pid}/stat").rpartition(b")")[2].split()[0]


def section(report, title):
    text = report.partition(f"\n{title}\n")[2].partition("\n\n")[0]
    return [line.strip() for line in text.splitlines()]


def let_it_sample(tool, samples=3):
    """Waits for that many more bursts of reads, with a rest after each.

    They're counted from the last rest that was waited for, so the first may be over already.
    """
    def reads():
        return int(re.search(rb"syscr: (\d+)", contents(f"/proc/{tool.pid}/io"))[1])

    def rests_again():
        count = reads()
        time.sleep(min(0.4 * tool.interval, 0.2))
        if count == tool.reads_at_rest or state(tool.pid) != b"S" or reads() != count:
            return False
        tool.reads_at_rest = count
        return True

    for _ in range(samples):
        wait_until(rests_again)


class LogTest(unittest.TestCase):
    """Each test has a log of its own, and its children are killed when it ends."""

    def setUp(self):
        self.log = self._testMethodName

    def spawn(self, *command, stdout=subprocess.PIPE):
        child = subprocess.Popen(command, stdin=subprocess.PIPE, stdout=stdout, text=True)
        self.addCleanup(child.__exit__, None, None, None)
        self.addCleanup(child.kill)
        return child

    def start(self, arguments, samples, interval_ms):
        """Starts the tool on the log."""
        options = ["-n", str(samples), "-i", f"{interval_ms}ms"]
        tool = self.spawn(PROGRAM, self.log, *map(str, arguments), *options)
        tool.interval, tool.reads_at_rest = interval_ms / 1000, 0
        return tool
