#!/usr/bin/env python3
"""Follows a real server whose record of reloads is missing, sound or damaged."""
import subprocess
import time
import unittest

from harness import ServerTest, children_of


class Record(ServerTest):
    def setUp(self):
        self.start_server(workers=2)

    def run_without_a_signal(self, exit_code, *options, trial="1s"):
        """Returns the standard output and error of a run, which has to leave the workers as they are."""
        before = children_of(self.master.pid)
        self.assertEqual(len(before), 2)
        run = self.start_handover(*options, trial=trial, timeout="60s", stderr=subprocess.PIPE)
        streams = self.finish(run, exit_code), run.stderr.read()
        time.sleep(0.5)  # The master would have started new workers by now.
        self.assertEqual(children_of(self.master.pid), before)
        return streams

    def test_there_is_nothing_to_follow_before_the_first_reload(self):
        self.assertEqual(self.run_without_a_signal(1, "--no-signal", trial="5s"),
                         ("", "handover: no reload of this master has been recorded\n"))

    def test_a_complete_reload_can_be_followed_again(self):
        self.handover(0, trial="1s")
        output, errors = self.run_without_a_signal(0, "--no-signal")
        self.assertEqual(errors, "")
        self.assertEqual(output.splitlines(), [
            f"  0.0s  following generation 1 of master {self.master.pid}, which has 2 workers",
            "complete: generation 1 has taken over, and every old worker is gone",
            "  generation 1: 2 running, 2 of 2 past the 1s trial, 0 died in it",
        ])

    def test_a_damaged_record_stops_reloads_until_it_is_removed(self):
        self.handover(0, trial="1s")
        (record,) = (self.folder / "state").iterdir()
        record.write_text("")
        _, errors = self.run_without_a_signal(1, "-q")
        self.assertIn(str(record), errors)
        self.assertIn("is damaged, so remove it to start again from generation 0", errors)

        record.unlink()
        self.assertIn("generation 1 has taken over", self.handover(0, "-q", trial="1s"))


unittest.main()
