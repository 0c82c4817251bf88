#!/usr/bin/env python3
"""Follows a real server whose workers keep exiting while they're read. It needs a C compiler."""
import subprocess
import sys
import tempfile
import unittest
from pathlib import Path

HERE = Path(__file__).resolve().parent
sys.path.insert(0, str(HERE.parent / "test"))
from harness import ServerTest


class BriefWorkers(ServerTest):
    def test_no_run_fails_because_a_worker_exits(self):
        with tempfile.TemporaryDirectory() as folder:
            server = Path(folder) / "server"
            subprocess.run(["cc", "-pthread", HERE / "brief_workers.c", "-o", server], check=True)
            self.start_master([server], 24)

        self.handover(4, "-q", trial="5s", timeout="10s")
        patient = ["-q", "--no-signal", "--max-deaths=100000000"]
        runs = [self.start_handover(*patient, trial="5s", timeout="100s") for _ in range(24)]
        for run in runs:
            self.finish(run, 4)


unittest.main()
