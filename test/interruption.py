#!/usr/bin/env python3
"""Interrupts runs that are evicting the workers of a real server."""
import os
import signal
import time
import unittest

from harness import ServerTest, sent_line


class Interruptions(ServerTest):
    def setUp(self):
        self.start_server(workers=2)
        self.configure("stubborn")
        self.handover(0)
        self.old_workers = list(self.occupy_workers())

    def start_evicting(self, *options, trial="500ms"):
        return self.start_handover("--evict-after=0s", "--kill-after=3s", *options, trial=trial)

    def assert_reports(self, run, number, count):
        """Checks that a run ends by this signal, and then prints just `count` workers' lines."""
        lines = self.finish(run, -number).splitlines()
        self.assertEqual(len(set(lines)), count, lines)
        self.assertEqual(len(lines), count, lines)
        for line in lines:
            self.assertIn(line, [sent_line(worker, generation=1) for worker in self.old_workers])
        for worker in self.old_workers:
            os.kill(worker, 0)

    def interrupt(self, number, count, *options, trial="500ms"):
        run = self.start_evicting("-q", *options, trial=trial)
        time.sleep(2)
        began = time.monotonic()
        run.send_signal(number)
        self.assert_reports(run, number, count)
        self.assertLess(time.monotonic() - began, 1)

    def test_each_signal_ends_the_run_with_its_report(self):
        for number in signal.SIGINT, signal.SIGTERM, signal.SIGHUP:
            self.interrupt(number, 2)

    def test_a_worker_that_was_still_waiting_is_left_out(self):
        self.interrupt(signal.SIGINT, 1, "--evict-gap=5s")
        self.interrupt(signal.SIGINT, 0, trial="5s")

    def test_a_suspended_run_that_is_ended_does_not_catch_up_on_its_signals(self):
        run = self.start_evicting("-q")
        time.sleep(2)
        run.send_signal(signal.SIGSTOP)
        time.sleep(2.5)
        run.send_signal(signal.SIGTERM)
        run.send_signal(signal.SIGCONT)
        self.assert_reports(run, signal.SIGTERM, 2)

    def test_a_run_under_nohup_carries_on(self):
        signal.signal(signal.SIGHUP, signal.SIG_IGN)
        self.addCleanup(signal.signal, signal.SIGHUP, signal.SIG_DFL)
        run = self.start_evicting()
        self.read_until(run, "SIGTERM")
        run.send_signal(signal.SIGHUP)
        self.assertEqual(self.finish(run, 0).count(", and then SIGKILL"), 2)


unittest.main()
