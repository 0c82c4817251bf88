#!/usr/bin/env python3
"""Follows a master that crashes. It takes 4 GB of memory, and as much disk for the core."""
import sys
import time
import unittest
from pathlib import Path

sys.path.insert(0, str(Path(__file__).resolve().parent.parent / "test"))
from harness import ServerTest, is_alive, status_of


class CrashedMaster(ServerTest):
    def is_dumping_core(self):
        return "CoreDumping:\t1" in status_of(self.master.pid)

    def test_a_master_that_is_dumping_core_is_not_running(self):
        self.stage_server(2, "--crash-after=4.7")
        run = self.start_handover("-q", "--evict-after=0s", trial="5s")
        while not self.is_dumping_core():
            self.assertTrue(is_alive(self.master.pid), "no core was dumped")
            time.sleep(0.01)

        (record,) = (self.folder / "state").iterdir()
        reloads = record.read_text()
        outputs = [self.finish(run, 6), self.handover(6, "--no-signal", timeout="0s"), self.handover(6)]
        self.assertTrue(self.is_dumping_core(), "the core was written too quickly to tell")
        self.assertEqual(set(outputs), {"handover: the master isn't running\n"})
        self.assertEqual(record.read_text(), reloads)
        self.assertTrue(all(map(is_alive, self.old_workers)))


unittest.main()
