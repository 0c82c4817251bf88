#!/usr/bin/env python3
"""Follows reloads of a large server, and of one on a machine where processes come and go."""
import os
import re
import resource
import signal
import time
import unittest

from harness import ServerTest


def raise_descriptor_limit():
    _, limit = resource.getrlimit(resource.RLIMIT_NOFILE)
    resource.setrlimit(resource.RLIMIT_NOFILE, (limit, limit))
    return limit


class UnderLoad(ServerTest):
    def start_large_server(self, config=None):
        """Opens 10,000 connections to 32 workers, and returns them by the worker's pid."""
        limit = raise_descriptor_limit()
        self.start_server(workers=32)
        if config:
            self.configure(config)
            self.handover(0)
        clients = {}
        for _ in range(min(10_000, limit - 100)):
            client, worker = self.connect()
            clients.setdefault(worker, []).append(client)
        return clients

    def test_every_connection_of_a_large_server_is_counted(self):
        expected = {worker: len(clients) for worker, clients in self.start_large_server().items()}
        output = self.handover(3, "--quiet", timeout="8s")
        found = re.findall(r"worker (\d+) .*\n +([\d,]+) connection.*, and 1 socket shared", output)
        self.assertEqual({int(pid): int(count.replace(",", "")) for pid, count in found}, expected)

    def test_every_connection_of_one_busy_worker_is_counted(self):
        if raise_descriptor_limit() < 6_100:
            self.skipTest("no process may hold 6,000 connections here")
        self.start_server(workers=2)
        clients = self.occupy_workers()
        busy, idle = clients
        clients[idle].close()
        os.kill(idle, signal.SIGSTOP)
        for _ in range(5_999):
            self.assertEqual(self.connect()[1], busy)
        os.kill(idle, signal.SIGCONT)

        output = self.handover(3, trial="1s", timeout="3s")
        self.assertIn("stalled drain: 1 worker ", output)
        self.assertRegex(output, rf"worker {busy} .*\n +6,000 connections .*, and 1 socket shared")

    def test_every_worker_of_a_large_server_is_evicted_and_reported(self):
        expected = {worker: len(clients) for worker, clients in self.start_large_server().items()}
        output = self.handover(0, "--quiet", "--evict-after", "3s")
        found = re.findall(r"worker (\d+) .* was sent SIGTERM with ([\d,]+) connection", output)
        counts = {int(pid): int(count.replace(",", "")) for pid, count in found}

        # An idle worker that's slow to leave may be evicted too.
        self.assertEqual({pid: count for pid, count in counts.items() if count}, expected)

    def test_only_the_idle_workers_of_a_large_server_are_evicted(self):
        clients = self.start_large_server(config="linger")
        run = self.start_handover("--quiet", "--evict-idle", timeout="8s")
        time.sleep(2)
        drained, busy = list(clients)[::2], list(clients)[1::2]
        for worker in drained:
            for client in clients[worker]:
                client.close()

        output = self.finish(run, 3)
        self.assertCountEqual(map(int, re.findall(r"worker (\d+) .* is still there", output)), busy)
        self.assertEqual(output.count("was sent SIGTERM with 0 connections"), 32 - len(busy))

    def test_an_interruption_among_the_evictions_reports_exactly_those_so_far(self):
        workers = set(self.start_large_server())
        run = self.start_handover("--evict-after", "3s")
        output = self.read_until(run, "sent SIGTERM")
        run.send_signal(signal.SIGINT)
        output += self.finish(run, -signal.SIGINT)

        time.sleep(1)
        reported = {int(pid) for pid in re.findall(r"worker (\d+) .* was sent SIGTERM", output)}
        gone = {worker for worker in workers if not os.path.exists(f"/proc/{worker}")}
        self.assertEqual(reported & workers, gone)

    def test_processes_and_connections_may_vanish_while_they_are_read(self):
        self.start_server(workers=2)
        for _ in range(2):
            self.start(["timeout", "--foreground", "60", "sh", "-c", "while :; do /bin/true; done"])
        clients = [self.connect()[0] for _ in range(500)]
        run = self.start_handover(timeout="60s")
        for client in clients:
            client.close()
            time.sleep(0.01)
        self.assertIn("complete: ", self.finish(run, 0))


unittest.main()
