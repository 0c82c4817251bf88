#!/usr/bin/env python3
"""Evicts idle workers on a real server whose old workers keep opening and closing descriptors."""
import unittest

from harness import ServerTest, is_alive


class ChangingDescriptors(ServerTest):
    def test_workers_that_are_never_without_a_connection_get_nothing(self):
        self.stage_server(4, "--old-files=200", "--reconnect=0.005")
        self.assertNotIn(" was sent ", self.handover(3, "-q", "--evict-idle", timeout="30s"))
        self.assertTrue(all(map(is_alive, self.old_workers)))

    def test_workers_that_keep_reconnecting_are_evicted_once_they_have_had_their_time(self):
        self.stage_server(4, "--old-files=200", "--reconnect=0.005")
        output = self.handover(0, "-q", "--evict-idle", "--evict-after=2s")
        self.assertEqual(output.count(" was sent SIGTERM "), 4)
        self.assertNotIn(" 0 connections", output)

    def test_workers_that_open_a_file_once_a_second_are_idle(self):
        self.stage_server(4, "--old-files=200", "--reopen=1")
        output = self.handover(0, "-q", "--evict-idle")
        self.assertEqual(output.count(" was sent SIGTERM with 0 connections open"), 4)


unittest.main()
