#!/usr/bin/env python3
"""Has the built program find real writers, with no PID and with --children."""
import os
import signal
import sys
import unittest

from helpers import ME, LogTest, let_it_sample, section, wait_until

FORMS = [[], ["--children", str(ME)]]
PRELUDE = "import ctypes, os, signal, sys, threading, time\nsignal.alarm(100)\n"


def listed(report):
    return [int(row.split()[1]) for row in section(report, "Descriptors")[1:]]


class FoundWriters(LogTest):
    def setUp(self):
        super().setUp()
        open(self.log, "w").close()

    def python(self, code):
        """Returns once the code has printed a line."""
        child = self.spawn(sys.executable, "-uc", f"{PRELUDE}log = '{self.log}'\n{code}")
        child.stdout.readline()
        return child

    def step(self, child):
        print(file=child.stdin, flush=True)
        return child.stdout.readline()

    def holder(self, mode):
        return self.python(f"file = open(log, '{mode}'); print(); signal.pause()")

    def start(self, form, samples=2000, interval_ms=50):
        return super().start(form, samples, interval_ms)

    def finish(self, tool, *exit_codes):
        report = tool.communicate(timeout=90)[0]

        # With no PID, the machine may have processes that can't be examined.
        if exit_codes == (0,) and "--children" not in tool.args and "other process" in report:
            exit_codes = (3,)
            verdict = ["Some descriptors may have been missed.", "Inconclusive."]
            self.assertEqual(section(report, "Verdict"), verdict)
        self.assertIn(tool.returncode, exit_codes, report)
        return report

    def test_a_job_that_overwrites_the_first_lines(self):
        with open(self.log, "w") as file:
            file.write("parcel 17 delivered\n" * 5)
        daemon = self.holder("a")
        tool = self.start([])
        let_it_sample(tool)
        job = self.python(
            "fd = os.open(log, os.O_WRONLY)\n"
            "while True: input('\\n'); os.write(fd, b'van 4 left\\n')"
        )
        for _ in range(5):
            let_it_sample(tool)
            self.step(job)
        let_it_sample(tool)
        job.kill()
        let_it_sample(tool)
        tool.send_signal(signal.SIGINT)
        report = self.finish(tool, 1)
        self.assertEqual(listed(report), [daemon.pid, job.pid])
        self.assertIn(f"Bytes 0-54 (55 bytes), by D2 (pid {job.pid}, fd 3).", report)
        self.assertIn("Set up to overwrite another writer's output: D2.", report)
        self.assertIn(f"{job.pid} ended while it was watched.", report)
        self.assertEqual(
            [line.partition(" -uc import")[0] for line in section(report, "Commands")],
            [f"{child.pid} (child of {ME}): {sys.executable}" for child in (daemon, job)],
        )

    def test_unrelated_processes_that_come_and_go(self):
        writer, reader = self.holder("a"), self.holder("r")
        self.python(
            "print()\n"
            "while os.fork(): os.wait()\n"
            "for _ in range(3): threading.Thread(target=signal.pause).start()\n"
            "os._exit(0)"
        )
        for form in FORMS:
            report = self.finish(self.start(form, 100, interval_ms=1), 0)
            self.assertCountEqual(listed(report), [writer.pid, reader.pid])
            [command] = section(report, "Commands")
            self.assertTrue(command.startswith(f"{writer.pid} "), report)
            self.assertNotIn("ended while", report)

    def test_an_orphaned_grandchild_whose_parent_a_thread_started(self):
        self.holder("a")
        supervisor = self.python(
            "import subprocess\n"
            "input('\\n')\n"
            "job = f'sleep 100 >> {log} & echo $!; read line'\n"
            "threading.Thread(target=subprocess.run, args=[['sh', '-c', job]]).start()"
        )
        tool = self.start(["--children", str(supervisor.pid)])
        let_it_sample(tool)
        grandchild = int(self.step(supervisor))
        try:
            let_it_sample(tool)
            supervisor.communicate("\n")
            let_it_sample(tool)
        finally:
            os.kill(grandchild, signal.SIGKILL)
        report = self.finish(tool, 0)
        self.assertEqual(listed(report), [grandchild])
        self.assertRegex(report, rf"{grandchild} \(child of \d+\): sleep 100\n")

    def test_short_children_that_write_through_their_shells_descriptor(self):
        jobs = "for nap in 0 0.003 0.01 0.03 0.3; do (echo a; sleep $nap; /bin/echo b); done"
        loop = f"exec > $0; while kill -0 $PPID; do {jobs}; done"
        self.spawn("sh", "-c", loop, self.log)
        wait_until(lambda: os.path.getsize(self.log) > 0)
        for form in FORMS:
            report = self.finish(self.start(form, 100, interval_ms=2), 0, 3)
            self.assertGreater(len(listed(report)), 1, report)

    def test_a_shell_that_becomes_the_job(self):
        with open("export.py", "w") as file:
            file.write("input('\\n')")
        script = "exec 3>> $0; echo; read line; exec $1 export.py 'a\nb'"
        shell = self.spawn("sh", "-c", script, self.log, sys.executable)
        shell.stdout.readline()
        tool = self.start(["--children", str(shell.pid)])
        for _ in range(2):
            let_it_sample(tool)
            self.step(shell)
        self.assertEqual(
            section(self.finish(tool, 0), "Commands"),
            [f"{shell.pid} (child of {ME}): {sys.executable} export.py a?b"],
        )

    def test_a_holder_whose_threads_keep_handing_over(self):
        self.holder("a")
        child = self.python(
            "import _thread\n"
            "file = open(log, 'a')\n"
            "def hand_over(): _thread.start_new_thread(hand_over, ())\n"
            "hand_over(); print(); ctypes.CDLL(None).pthread_exit(None)"
        )
        for _ in range(100):
            report = self.finish(self.start(["--children", str(ME)], 1), 0, 3)
            self.assertTrue(child.pid in listed(report) or "may have been missed" in report, report)

    def watch_a_shell(self, first):
        """Yields single samples of an appender, and of a shell that keeps moving its output."""
        loop = "while ((SECONDS < 100)); do echo x >/dev/null; done"
        script = f"{first}; : >{self.log}.ready; {loop}"
        appender, shell = self.holder("a"), self.spawn("bash", "-c", script)
        wait_until(lambda: os.path.exists(f"{self.log}.ready"))
        for form in [[], ["--children"]] * 50:
            yield shell.pid, self.start([*form, str(appender.pid), str(shell.pid)], 1)

    def test_a_shell_that_keeps_moving_the_log(self):
        for pid, tool in self.watch_a_shell(f"exec >{self.log}"):
            report = self.finish(tool, 1, 3)
            self.assertTrue(report.startswith("1 sample "), report)
            self.assertEqual(pid in listed(report), tool.returncode == 1, report)
            self.assertEqual("may have been missed" in report, tool.returncode == 3, report)

    def test_a_shell_that_never_opens_the_log(self):
        for _, tool in self.watch_a_shell(":"):
            self.finish(tool, 0)

    def test_a_starved_writer_that_is_left_as_a_zombie(self):
        pin = f"os.sched_setaffinity(0, [{min(os.sched_getaffinity(0))}])\n"
        for _ in range(2):
            self.python(f"{pin}print()\nwhile True: pass")
        writer = self.python(
            f"fd = os.open(log, os.O_WRONLY); print(); os.nice(19); {pin}"
            "end = time.monotonic() + 7\n"
            "while time.monotonic() < end: os.write(fd, b'x' * 99 + b'\\n')\n"
            "os._exit(0)"
        )
        report = self.finish(self.start(["--children", str(ME)], 80, interval_ms=100), 0, 3)
        self.assertNotIn("Probably overwritten", report)
        self.assertRegex(report, rf"D1 +{writer.pid} +python")

    def test_a_thousand_processes_of_twenty_descriptors(self):
        crowd = self.python(
            "files = [open(os.devnull) for _ in range(17)]\n"
            "for _ in range(1000):\n"
            "    if os.fork() == 0: os.read(0, 1); os._exit(0)\n"
            "print()\n"
            "for _ in range(1000): os.wait()"
        )
        self.addCleanup(crowd.communicate)
        writer = self.holder("a")
        for form in FORMS:
            report = self.finish(self.start(form, 5, interval_ms=1), 0)
            self.assertEqual(listed(report), [writer.pid])

    def test_a_thousand_workers_on_one_position(self):
        server = self.python(
            "fd = os.open(log, os.O_WRONLY)\n"
            "for _ in range(999):\n"
            "    if os.fork() == 0: os.read(0, 1); os._exit(0)\n"
            "def write():\n"
            "    while True: os.write(fd, b'a line\\n'); time.sleep(0.01)\n"
            "threading.Thread(target=write, daemon=True).start()\n"
            "print()\n"
            "for _ in range(999): os.wait()"
        )
        self.addCleanup(server.communicate)
        report = self.finish(self.start(["--children", str(server.pid)], 10, interval_ms=100), 0)
        [statement, evidence] = section(report, "Positions")
        self.assertEqual(statement, "D1-D1000 seem to share one position.")
        self.assertRegex(evidence, "^D1 moved .* and D2 moved ")
        self.assertIn("Only safe if they really share a position: D1-D1000.", report)


unittest.main()
