#!/usr/bin/env python3
"""Pauses and suspends runs, while the workers of a real server come and go."""
import os
import signal
import time
import unittest

from harness import ServerTest, is_alive

CTRL_S, CTRL_Q = b"\x13", b"\x11"


class HeldUp(ServerTest):
    def wait_for_reload(self):
        while not any((self.folder / "state").glob("*.json")):
            time.sleep(0.005)
        self.reloaded = time.monotonic()

    def wait_until(self, seconds):
        time.sleep(max(self.reloaded + seconds - time.monotonic(), 0))

    def pause_at_a_progress_line(self):
        """Returns the exit code of a run that takes a look at 1.6 s, and can't say so until 4.6 s."""
        keyboard, screen = os.openpty()
        for descriptor in keyboard, screen:
            self.addCleanup(os.close, descriptor)
        run = self.start_handover("--evict-after=0s", trial="1s", timeout="8s", stdout=screen)
        self.wait_for_reload()
        self.wait_until(0.6)
        os.write(keyboard, CTRL_S)
        run.send_signal(signal.SIGSTOP)
        os.kill(self.old_workers[0], signal.SIGKILL)
        self.wait_until(1.6)
        run.send_signal(signal.SIGCONT)
        self.wait_until(4.6)
        os.write(keyboard, CTRL_Q)
        return run.wait(30)

    def test_a_paused_run_spares_the_last_worker_if_the_new_ones_have_died(self):
        self.stage_server(2, "--new-life=3")
        self.assertEqual(self.pause_at_a_progress_line(), 5)
        self.assertTrue(is_alive(self.old_workers[1]))

    def test_a_paused_run_evicts_the_last_worker_if_the_new_ones_have_not_died(self):
        self.stage_server(2)
        self.assertEqual(self.pause_at_a_progress_line(), 0)
        self.assertFalse(is_alive(self.old_workers[1]))

    def test_workers_that_are_recycled_while_a_run_is_suspended_have_not_died(self):
        self.stage_server(2, "--new-life=2", "--replace")
        run = self.start_handover("-q", trial="1s", timeout="4500ms")
        self.wait_for_reload()
        self.wait_until(0.5)
        run.send_signal(signal.SIGSTOP)
        self.wait_until(4.6)
        run.send_signal(signal.SIGCONT)
        self.assertIn(", 0 died in it", self.finish(run, 3))


unittest.main()
