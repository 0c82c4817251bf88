#!/usr/bin/env python3
"""Evicts the idle workers of a real server, whose old workers stay until they're ended."""
import os
import time
import unittest

from harness import ServerTest, sent_line, signals_in


def eviction_lines(output):
    return [line for line in output.splitlines() if " was sent " in line]


class IdleWorkers(ServerTest):
    def reload(self, *options, timeout, config="linger"):
        """Starts a run on two workers with a connection each, and closes A's 2 s into it."""
        self.start_server(workers=2)
        self.configure(config)
        self.handover(0)
        clients = self.occupy_workers()
        self.a, self.b = clients
        self.a_line = sent_line(self.a, "0 connections", generation=1)
        run = self.start_handover(*options, timeout=timeout)
        time.sleep(2)
        os.kill(self.a, 0)
        clients[self.a].close()
        return run

    def assert_only_a_is_evicted(self, *options):
        run = self.reload("--evict-idle", *options, timeout="5s")
        closed = time.monotonic()
        while os.path.exists(f"/proc/{self.a}"):
            self.assertLess(time.monotonic() - closed, 1.5)
            time.sleep(0.01)
        self.assertEqual(eviction_lines(self.finish(run, 3)), [self.a_line])
        os.kill(self.b, 0)

    def test_a_worker_is_evicted_once_its_last_connection_has_closed(self):
        self.assert_only_a_is_evicted()

    def test_a_quiet_run_notices_an_idle_worker(self):
        self.assert_only_a_is_evicted("-q")

    def test_a_busy_worker_is_evicted_once_it_has_had_its_time(self):
        output = self.finish(self.reload("--evict-idle", "--evict-after", "4s", timeout="9s"), 0)
        first, second = signals_in(output)
        self.assertEqual([first[1:], second[1:]], [("TERM", self.a), ("TERM", self.b)])
        self.assertTrue(first[0] < 3.5 and 4 <= second[0] < 5, output)
        self.assertCountEqual(eviction_lines(output), [self.a_line, sent_line(self.b, generation=1)])

    def test_a_preview_lists_an_idle_worker_and_a_nightly_job_evicts_it(self):
        self.finish(self.reload(timeout="3s"), 3)
        nightly = ["--no-signal", "--evict-idle"]
        self.assertEqual(eviction_lines(self.handover(3, *nightly, timeout="0s")), [
            f"  worker {self.a} (generation 1) is due for eviction, but was sent nothing",
        ])
        self.assertEqual(eviction_lines(self.handover(3, *nightly, timeout="3s")), [self.a_line])
        os.kill(self.b, 0)

    def outlast_sigterm(self, config):
        options = ["--evict-idle", "--kill-after", "2s"]
        return self.finish(self.reload(*options, timeout="7s", config=config), 3)

    def test_an_idle_worker_that_ignores_sigterm_is_killed(self):
        output = self.outlast_sigterm("stuck")
        term, kill = signals_in(output)
        self.assertEqual([term[1:], kill[1:]], [("TERM", self.a), ("KILL", self.a)])
        self.assertTrue(2 <= round(kill[0] - term[0], 1) < 3, output)
        self.assertEqual(eviction_lines(output), [self.a_line + ", and then SIGKILL"])

    def test_a_worker_that_opens_a_connection_at_sigterm_is_not_killed(self):
        self.assertEqual(eviction_lines(self.outlast_sigterm("farewell")), [self.a_line])
        os.kill(self.a, 0)


unittest.main()
