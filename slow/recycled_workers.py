#!/usr/bin/env python3
"""Follows real servers whose masters keep replacing their new workers."""
import sys
import unittest
from pathlib import Path

sys.path.insert(0, str(Path(__file__).resolve().parent.parent / "test"))
from harness import ServerTest


class RecycledWorkers(ServerTest):
    def reload_large_server(self, new_life, exit_code, *options):
        old = ["--old-sockets=10000", "--old-life=25"]
        self.stage_server(16, *old, f"--new-life={new_life}", "--replace")
        output = self.handover(exit_code, *options, timeout="60s")
        self.doCleanups()
        return output

    def test_workers_that_outlive_their_trial_during_a_slow_count_have_not_died(self):
        for options in [], ["-q"]:
            self.assertIn(", 0 died in it", self.reload_large_server(1.2, 0, *options))

    def test_workers_that_die_within_their_trial_during_a_slow_count_are_dying(self):
        for options in [], ["-q"]:
            self.reload_large_server(0.2, 4, *options)


unittest.main()
