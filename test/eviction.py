#!/usr/bin/env python3
"""Evicts the old workers of a real server, with real signals."""
import os
import re
import signal
import time
import unittest

from harness import ServerTest, sent_line, signals_in


class Evictions(ServerTest):
    def setUp(self):
        self.start_server(workers=2)

    def hold_stubborn_worker(self):
        self.configure("stubborn")
        self.handover(0)
        return self.connect()[1]

    def test_a_worker_that_stays_is_cut_off_once_it_is_due(self):
        clients = self.occupy_workers()
        busy, idle = clients
        clients[idle].close()
        os.kill(idle, signal.SIGSTOP)
        for _ in range(2):
            self.assertEqual(self.connect()[1], busy)
        os.kill(idle, signal.SIGCONT)

        began = time.monotonic()
        run = self.start_handover("--evict-after", "2s", "-q", trial="1s")
        self.assertEqual(clients[busy].recv(1), b"")
        self.assertGreater(time.monotonic() - began, 2)
        self.assertEqual(self.finish(run, 0).splitlines()[1:], [
            "  generation 1: 2 running, 2 of 2 past the 1s trial, 0 died in it",
            sent_line(busy, "3 connections"),
        ])

    def test_a_worker_that_ignores_sigterm_is_killed(self):
        worker = self.hold_stubborn_worker()
        output = self.handover(0, "--evict-after", "2s", "--kill-after", "1s")
        self.assertEqual([sent[1:] for sent in signals_in(output)],
                         [("TERM", worker), ("KILL", worker)])
        self.assertEqual(output.splitlines()[-1],
                         sent_line(worker, generation=1) + ", and then SIGKILL")

    def test_a_worker_that_is_stopped_is_killed(self):
        _, worker = self.connect()
        os.kill(worker, signal.SIGSTOP)
        output = self.handover(0, "--evict-after", "2s", "--kill-after", "500ms")
        self.assertEqual(output.splitlines()[-1], sent_line(worker) + ", and then SIGKILL")

    def test_sigkill_waits_while_a_new_worker_is_stopped(self):
        self.hold_stubborn_worker()
        run = self.start_handover("--evict-after", "2s", "--kill-after", "2s")
        newcomer = int(re.search(r"worker (\d+) .* started", self.read_until(run, "SIGTERM"))[1])
        os.kill(newcomer, signal.SIGSTOP)
        time.sleep(3)
        self.assertIsNone(run.poll())
        os.kill(newcomer, signal.SIGCONT)
        self.assertIn(", and then SIGKILL", self.finish(run, 0))

    def test_a_run_that_loses_its_master_still_reports(self):
        worker = self.hold_stubborn_worker()
        run = self.start_handover("--evict-after", "2s", "--kill-after", "20s")
        self.read_until(run, "SIGTERM")
        os.kill(self.master.pid, signal.SIGKILL)
        self.assertEqual(self.finish(run, 6).splitlines()[-2:],
                         [sent_line(worker, generation=1), "handover: the master isn't running"])

    def test_a_bad_configuration_costs_no_old_worker(self):
        workers = self.occupy_workers()
        for config, exit_code in ("reject", 5), ("crash", 4):
            self.configure(config)
            output = self.handover(exit_code, "--evict-after", "0s", trial="2s", timeout="3s")
            for worker in workers:
                self.assertIn(f"worker {worker} (generation 0) is due for eviction, but was sent "
                              "nothing", output)

    def test_a_rejected_reload_does_not_shorten_the_old_workers_time(self):
        clients = self.occupy_workers()
        self.configure("reject")
        self.handover(5, timeout="3s")
        self.configure("")
        began = time.monotonic()
        run = self.start_handover("--evict-after", "2s")
        for client in clients.values():
            self.assertEqual(client.recv(1), b"")
            self.assertGreater(time.monotonic() - began, 2)
        self.assertCountEqual(self.finish(run, 0).splitlines()[-2:], map(sent_line, clients))

    def test_a_nightly_job_keeps_the_gap_and_spares_a_helper(self):
        self.configure("helper")
        self.handover(0, "--ignore", "sleep 60")
        self.configure("")
        first, second = self.occupy_workers()
        self.handover(3, "--ignore", "sleep 60", timeout="2s")

        nightly = ["--no-signal", "--ignore", "sleep 60", "--evict-after=0s", "--evict-gap=1s"]
        preview = self.handover(3, *nightly, timeout="0s")
        due = [int(pid) for pid in re.findall(r"worker (\d+) .* is due", preview)]
        self.assertCountEqual(due, [first, second])
        sent = signals_in(self.handover(0, *nightly))
        self.assertEqual([each[1:] for each in sent], [("TERM", pid) for pid in due])
        self.assertGreaterEqual(round(sent[1][0] - sent[0][0], 1), 1)

        # The helper is the one old child that's left.
        self.assertIn("stalled drain: 1 worker ", self.handover(3, "--no-signal", timeout="0s"))


unittest.main()
