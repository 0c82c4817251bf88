#!/usr/bin/env python3
"""Follows reloads of a real pre-forking server, through the real /proc."""
import os
import re
import signal
import subprocess
import sys
import time
import unittest
from pathlib import Path

from harness import ServerTest

# It prints a line and starts two workers for each HUP.
SIGWAIT_MASTER = """
import signal, subprocess
signal.pthread_sigmask(signal.SIG_BLOCK, [signal.SIGHUP, signal.SIGTERM])
print("ready", flush=True)
while signal.sigwait([signal.SIGHUP, signal.SIGTERM]) == signal.SIGHUP:
    print("HUP", flush=True)
    workers = [subprocess.Popen(["sleep", "60"], stdout=subprocess.DEVNULL) for _ in range(2)]
for worker in workers:
    worker.kill()
"""


class Reloads(ServerTest):
    def setUp(self):
        self.start_server(workers=2)

    def test_success_takes_the_whole_trial(self):
        began = time.monotonic()
        output = self.handover(0, "--quiet", trial="1s")
        self.assertGreater(time.monotonic() - began, 1)
        self.assertEqual(output.splitlines(), [
            "complete: generation 1 has taken over, and every old worker is gone",
            "  generation 1: 2 running, 2 of 2 past the 1s trial, 0 died in it",
        ])

    def test_success_waits_for_the_last_client(self):
        client, worker = self.connect()
        run = self.start_handover()
        time.sleep(1.5)
        self.assertIsNone(run.poll())
        client.close()
        self.assertIn(f"worker {worker} (generation 0) is gone", self.finish(run, 0))

    def test_a_stalled_drain(self):
        client, worker = self.connect()
        output = self.handover(3, timeout="3s")
        self.assertIn("stalled drain: 1 worker ", output)
        self.assertIn(f"worker {worker} (generation 0) is still there", output)

        # The kernel's own table says which socket is the server's end of the connection.
        rows = [line.split() for line in Path("/proc/net/tcp").read_text().splitlines()[1:]]
        ends = [f"0100007F:{port:04X}" for port in (self.port, client.getsockname()[1])]
        [inode] = [row[9] for row in rows if row[1:3] == ends]
        self.assertIn(f"1 connection (ino:{inode}), and 1 socket shared with the master", output)

        client.close()
        self.assertIn("complete: generation 1 ", self.handover(0, "--no-signal"))

    def test_a_reload_that_was_sent_some_other_way(self):
        self.handover(0, trial="1s")
        clients = self.occupy_workers()
        os.kill(self.master.pid, signal.SIGHUP)
        time.sleep(2)
        at_once = {"trial": "1s", "timeout": "0s"}
        self.assertIn("incomplete: generation 1 has 4 workers, more than the 2 allowed\n",
                      self.handover(5, "--no-signal", **at_once))
        self.assertIn("the 3 allowed", self.handover(5, "--no-signal", "--max-workers=3", **at_once))
        self.handover(0, "--no-signal", "--max-workers=4", **at_once)

        run = self.start_handover("--no-signal", trial="1s")
        for client in clients.values():
            time.sleep(0.5)
            self.assertIsNone(run.poll())
            client.close()
        self.assertIn("generation 1: 2 running", self.finish(run, 0))

    def test_a_new_worker_that_is_stopped(self):
        run = self.start_handover(trial="2s", timeout="4s")
        worker = int(re.search(r"worker (\d+) .* started", self.read_until(run, "started"))[1])
        os.kill(worker, signal.SIGSTOP)
        self.assertEqual(self.finish(run, 5).splitlines()[-2:], [
            "  generation 1: 1 running, 1 of 2 past the 2s trial, 0 died in it",
            f"  worker {worker} (generation 1) is stopped",
        ])

        run = self.start_handover("--no-signal", trial="2s")
        time.sleep(0.5)
        self.assertIsNone(run.poll())
        os.kill(worker, signal.SIGCONT)
        self.assertIn("2 running, 2 of 2", self.finish(run, 0))

    def test_a_generation_that_keeps_dying(self):
        self.configure("crash")
        self.assertIn("dying: ", self.handover(4, trial="5s"))

    def test_workers_that_die_between_looks(self):
        self.configure("vanish")
        self.assertIn("too quickly to be seen", self.handover(4, timeout="3s"))

    def test_a_rejected_reload(self):
        self.configure("reject")
        self.assertIn("generation 1: 0 running, 0 of 2", self.handover(5, timeout="1s"))

    def test_a_helper_that_outlasts_reloads(self):
        self.configure("helper")
        self.handover(0, "--ignore", "sleep 60")
        self.configure("")
        self.handover(0, "--ignore", "sleep 60")
        self.assertIn("stalled drain: 1 worker ", self.handover(3, timeout="2s"))

    def test_a_master_that_dies(self):
        run = self.start_handover(trial="20s")
        self.read_until(run, "started")
        os.kill(self.master.pid, signal.SIGKILL)
        self.assertIn("the master isn't running", self.finish(run, 6))

    def test_a_signal_that_the_master_does_not_handle(self):
        output = self.handover(1, "-s", "USR2")
        self.assertIn("SIGUSR2", output)
        self.assertIn("--signal-anyway", output)
        self.assertIsNone(self.master.poll())
        self.assertIn("which has 2 workers: generation 1 begins", self.handover(0))

    def test_a_master_that_waits_in_sigwait(self):
        master = self.start([sys.executable, "-c", SIGWAIT_MASTER], stdout=subprocess.PIPE, text=True)
        self.read_until(master, "ready")
        time.sleep(0.5)
        (self.folder / "pid").write_text(f"{master.pid}\n")
        self.assertIn("--signal-anyway", self.handover(1))
        self.assertIn("complete: generation 1 ", self.handover(0, "--signal-anyway"))
        master.terminate()
        self.assertEqual(self.finish(master, 0), "HUP\n")

    def test_a_process_that_is_not_ready_for_the_signal_is_not_sent_it(self):
        bystander = self.start(["sleep", "60"])
        (self.folder / "pid").write_text(f"{bystander.pid}\n")
        self.assertIn("so it wasn't signaled", self.handover(1))
        self.assertIsNone(bystander.poll())

    def test_a_stale_pid_file_that_names_a_busy_script(self):
        script = self.start(["sh", "-c", "sleep 60; exit"])
        time.sleep(0.2)
        pid_file = self.folder / "pid"
        pid_file.write_text(f"{script.pid}\n")
        yesterday = time.time() - 86_400
        os.utime(pid_file, (yesterday, yesterday))
        self.assertIn("is stale", self.handover(1))
        self.assertIsNone(script.poll())

    def test_overlapping_reloads(self):
        oldest_client, oldest = self.connect()
        first = self.start_handover()
        first_output = self.read_until(first, "(generation 0) is gone")
        time.sleep(0.5)
        middle_client, middle = self.connect()
        second = self.start_handover()
        first_output += self.read_until(first, "now following generation 2")

        oldest_client.close()
        time.sleep(1.5)
        self.assertEqual((first.poll(), second.poll()), (None, None))
        middle_client.close()
        outputs = [first_output + self.finish(first, 0), self.finish(second, 0)]

        generations = {str(oldest): "0", str(middle): "1"}
        for output in outputs:
            self.assertIn("complete: generation 2 ", output)
            for pid, generation in re.findall(r"worker (\d+) \(generation (\d+)\)", output):
                self.assertEqual(generations.setdefault(pid, generation), generation)
        self.assertEqual(sorted(generations.values()), list("001122"))


unittest.main()
